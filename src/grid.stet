// The height of the ground, cell by cell, read from an ESRI ASCII grid in degrees. Cells are
// numbered row by row from the north-west corner.
import ./geometry { Point, Segment }
import ./units { Level, Metres }

pub const max_cells = 1_000_000

// The width of a cell, in a Point's units.
pub const cell_size = 1_000

// How far a Point may be from the grid's corner, in cells. An embankment may run off the map.
const max_distance = 100_000

pub data Position { latitude: F64, longitude: F64 }

pub type Grid {
  pub readonly ground: List<Level>,
  pub readonly columns: Int,
  pub readonly rows: Int,
  north_west: Position,
  cell_degrees: F64,
}

// Something is wrong with one of the operator's files.
pub data BadMap { problem: Text }

BadMap is Shown {
  fn text(self) -> Text { @problem }
}

fn header_value(header: Map<Text, F64>, name: Str) -> F64 {
  header.get(name) else fail BadMap { problem: "the grid's header has no {name}" }
}

fn header_count(header: Map<Text, F64>, name: Str) -> Int {
  value = header_value(header, name)
  if value.to_int(1, max_distance) is some(count) and F64(count) == value { return count }
  fail BadMap { problem: "the grid's {name} has to be a whole number from 1 to {max_distance}" }
}

// The header places the grid by either the corner or the centre of its south-western cell.
fn header_edge(header: Map<Text, F64>, axis: Str, cell_degrees: F64) -> F64 {
  if header.get("{axis}llcenter") is some(centre) { return centre - cell_degrees / 2.0 }
  header_value(header, "{axis}llcorner")
}

fn parse_height(word: Str, no_data: F64?) -> Level? {
  height = try word.to_float()

  // A hole in the survey could hide a low path, so it isn't guessed at.
  if height == no_data { return none }
  Level.of(try Metres.from_float(height, :half_even))
}

pub fn parse(text: Str) -> Grid fails BadMap {
  words = text.words().list()
  var header = Map<Text, F64>(), at = 0
  while at + 1 < words.size and words[at][0].is_letter() {
    header[words[at].lower_ascii()] = words[at + 1].to_float()
      else fail BadMap { problem: "the grid's {words[at]} isn't a number" }
    at += 2
  }

  columns = header_count(header, "ncols")
  rows = header_count(header, "nrows")
  if columns * rows > max_cells {
    fail BadMap { problem: "the grid has over {max_cells} cells" }
  }

  if words.size - at != columns * rows {
    fail BadMap { problem: "the grid has {words.size - at} heights for {columns * rows} cells" }
  }

  cell_degrees = header_value(header, "cellsize")
  north_west = Position {
    latitude: header_edge(header, "y", cell_degrees) + F64(rows) * cell_degrees,
    longitude: header_edge(header, "x", cell_degrees),
  }

  is_in_degrees =
    cell_degrees > 0.0 and north_west.latitude.abs() <= 90.0 and north_west.longitude.abs() <= 180.0
  if not is_in_degrees {
    fail BadMap { problem: "the grid's corner and cellsize have to be in degrees" }
  }

  no_data = header.get("nodata_value")
  var ground = List<Level>()
  for cell, word in words[at..] {
    height = parse_height(word, no_data) else fail BadMap {
      problem: "the grid has no usable height in row {cell / columns + 1}, column {cell % columns + 1}",
    }

    ground.push(height)
  }

  Grid { ground, columns, rows, north_west, cell_degrees }
}

// Returns none for a position that's nowhere near the grid.
pub fn Grid.point_of(self, position: Position) -> Point? {
  scale = F64(cell_size) / @cell_degrees
  limit = max_distance * cell_size
  Point {
    x: try ((position.longitude - @north_west.longitude) * scale).round().to_int(-limit, limit),
    y: try ((@north_west.latitude - position.latitude) * scale).round().to_int(-limit, limit),
  }
}

pub fn Grid.contains(self, point: Point) -> Bool {
  0 <= point.x <= @columns * cell_size and 0 <= point.y <= @rows * cell_size
}

pub fn Grid.cell_holding(self, point: Point) -> Size {
  require @contains(point)

  // The eastern and southern edges belong to the last column and row.
  min(point.y / cell_size, @rows - 1) * @columns + min(point.x / cell_size, @columns - 1)
}

pub fn Grid.centre(self, cell: Size) -> Point {
  Point {
    x: cell % @columns * cell_size + cell_size / 2,
    y: cell / @columns * cell_size + cell_size / 2,
  }
}

// Returns a cell's north-western and south-eastern corners.
pub fn Grid.corners(self, cell: Size) -> (Point, Point) {
  (x, y) = (cell % @columns * cell_size, cell / @columns * cell_size)
  (Point { x, y }, Point { x: x + cell_size, y: y + cell_size })
}

// Returns the cell's nearest point to this one. Its eastern and southern edges aren't in it.
pub fn Grid.nearest_in(self, cell: Size, point: Point) -> Point {
  (north_west, south_east) = @corners(cell)
  Point {
    x: point.x.clamp(north_west.x, south_east.x - 1),
    y: point.y.clamp(north_west.y, south_east.y - 1),
  }
}

// Returns the cells whose centres are in this box, edges included.
fn Grid.cells_between(self, north_west: Point, south_east: Point) -> List<Size> {
  half = cell_size / 2
  first_column = max((north_west.x - half).ceil_div(cell_size), 0)
  last_column = min((south_east.x - half).floor_div(cell_size), @columns - 1)
  first_row = max((north_west.y - half).ceil_div(cell_size), 0)
  last_row = min((south_east.y - half).floor_div(cell_size), @rows - 1)
  var cells = List<Size>()
  for row in first_row..=last_row {
    for column in first_column..=last_column { cells.push(row * @columns + column) }
  }

  cells
}

// Returns the cells whose centres are no further than `distance` from the point, on either axis.
pub fn Grid.cells_near(self, point: Point, distance: Int) -> List<Size> {
  @cells_between(
    Point { x: point.x - distance, y: point.y - distance },
    Point { x: point.x + distance, y: point.y + distance },
  )
}

// Returns every cell whose centre is within a cell's width of the line, and some a little further.
pub fn Grid.cells_beside(self, line: Segment) -> Set<Size> {
  Set.of(
    line.samples(cell_size / 2).flat_map(sample => @cells_near(sample, cell_size + cell_size / 2))
  )
}

// Returns the cells that share a side or a corner with this one.
pub fn Grid.neighbours(self, cell: Size) -> List<Size> {
  @cells_near(@centre(cell), cell_size).filter(other => other != cell)
}

// Returns the cells whose centres are inside the polygon that has these corners.
pub fn Grid.cells_inside(self, corners: [Point]) -> List<Size> {
  geometry.spans_inside(corners, cell_size / 2, cell_size, @rows)
    .flat_map(span => @cells_between(span.from, Point { ..span.to, x: span.to.x - 1 }))
}

// Rules the grid with lines that run east and south, and returns the parts inside this polygon.
pub fn Grid.spans_across(self, corners: [Point], spacing: Int) -> List<Segment> {
  eastward = geometry.spans_inside(corners, spacing / 2, spacing, @rows * cell_size / spacing)
  transposed = corners.map(corner => corner.transposed())
  southward = geometry.spans_inside(
    transposed,
    spacing / 2,
    spacing,
    @columns * cell_size / spacing,
  ).map(span => Segment { from: span.from.transposed(), to: span.to.transposed() })
  eastward + southward
}

// Returns the cells that share a side with this one.
pub fn Grid.side_neighbours(self, cell: Size) -> List<Size> {
  @neighbours(cell)
    .filter(other => other / @columns == cell / @columns or other % @columns == cell % @columns)
}
