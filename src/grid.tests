import ./helpers { is_inside }

const sample = """
  ncols 3
  nrows 2
  xllcorner 89.5
  yllcorner 25.0
  cellsize 0.001
  NODATA_value -99
  18.299999 19 20
  -1.5 22 23
  """

fn problem_with(text: Str) -> Text {
  _ = parse(text) catch e { return e.problem }
  "none"
}

test "heights are read from the north-west, to the nearest centimetre" {
  grid = parse(sample)
  expect grid.ground == [18.30, 19, 20, -1.5, 22, 23]
  expect grid.point_of(Position { latitude: 25.0005, longitude: 89.5025 }) == grid.centre(5)
}

test "a grid may be placed by a cell's centre" {
  grid = parse(
    sample
      .replace("xllcorner 89.5", "XLLCENTER 89.5005")
      .replace("yllcorner 25.0", "yllcenter 25.0005")
  )
  expect grid.point_of(Position { latitude: 25.0015, longitude: 89.5005 }) == grid.centre(0)
}

test "neighbours don't wrap around the edge" {
  grid = parse(sample)
  expect grid.neighbours(2) == [1, 4, 5] and grid.neighbours(4) == [0, 1, 2, 3, 5]
}

test "a grid with a hole or a wrong header is refused" {
  expect problem_with(sample.replace("22", each("-99", "nan", "9001", "x")))
    == "the grid has no usable height in row 2, column 2"
  expect problem_with(sample.replace(" 23", "")) == "the grid has 5 heights for 6 cells"
  expect problem_with(sample.replace("ncols 3", "ncols 2.5")).contains("whole number")
  expect problem_with(sample.replace("89.5", "750000")).contains("degrees")
  expect problem_with(sample.replace("0.001", "0")).contains("degrees")
  expect problem_with("ncols 1001 nrows 1000") == "the grid has over 1000000 cells"
  expect problem_with("") == "the grid's header has no ncols"
}

test "no position far from the grid is placed on it" (latitude: F64, longitude: F64) {
  grid = parse(sample)
  is_placed =
    grid.point_of(Position { latitude, longitude }) is some(point) and grid.contains(point)
  expect not is_placed or (24.99 < latitude < 25.01 and 89.49 < longitude < 89.51)
}

fn flat(side: Int) -> Grid {
  Grid { ..parse(sample), ground: List.filled(side * side, Level(0)), columns: side, rows: side }
}

test "a long river's cells are found quickly, however finely its banks are drawn" {
  west_bank = List.filled_by(20_001, i => Point { x: 50 * i - 1_200, y: 50 * i })
  east_bank = west_bank.reversed().map(point => Point { ..point, x: point.x + 2_400 })
  expect flat(1_000).cells_inside(west_bank + east_bank).size == 3 * 1_000 - 2
}

// A quarter of a cell, so that corners and sides often fall on centres. Some are off the grid.
type Quarters = Int where -4 <= it <= 20
type Shift = Int where -1 <= it <= 1

test "the cells inside any outline are those whose centres are" (
  ring: List<(Quarters, Quarters)>,
  shift: Shift,
) {
  (grid, corners) = (flat(4), ring.map(((x, y)) => Point { x: 250 * x + shift, y: 250 * y }))
  expect grid.cells_inside(corners)
    == List.filled_by(16, cell => cell).filter(cell => is_inside(grid.centre(cell), corners))
}
