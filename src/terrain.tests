import ./barriers
import ./helpers { grid_text }

// The river runs down the western column, and home is in the middle of the eastern side.
const flat = ["10 12 11", "10 12 11", "10 12 11"]
const home = 5

fn wall(from: (Int, Int), to: (Int, Int), crest: Level = 15) -> Wall {
  line = Segment { from: Point { x: from.0, y: from.1 }, to: Point { x: to.0, y: to.1 } }
  Wall { line, crest }
}

fn terrain_of(rows: [Str], walls: List<Wall>) -> Terrain {
  Terrain(grid.parse(grid_text(rows)), walls)
}

fn barrier_at_home(walls: List<Wall>, culverts: [Culvert] = [], rows: [Str] = flat) -> Level? {
  river: List<Size> = [0, 3, 6]
  links = terrain_of(rows, walls).links(culverts, Set.of(river))
  barriers.lowest_barriers(links, river)[home]
}

test "a hollow is protected by the higher ground around it, unless that has a gap at a corner" {
  expect barrier_at_home([]) == 12
  expect barrier_at_home([], rows: ["10 11.5 20", "10 20 11", "10 20 20"]) == 11.5
}

test "an embankment holds wherever it runs, even through the centres of cells" {
  x = each(1_001, 1_500, 2_000, 2_499)
  expect barrier_at_home([wall((x, 0), (x, 1_500)), wall((x, 1_500), (x, 3_000))]) == 15
}

test "a ring holds whatever its shape" (west: Offset, north: Offset, east: Offset, south: Offset) {
  corners = [
    (2_499 - west, 1_500),
    (2_500, 1_499 - north),
    (2_501 + east, 1_500),
    (2_500, 1_501 + south),
  ]
  expect barrier_at_home(List.filled_by(4, i => wall(corners[i], corners[(i + 1) % 4]))) == 15
}

type Offset = Int where 0 <= it <= 1_500

test "water goes around the end of an embankment" {
  expect barrier_at_home([wall((2_000, 0), (2_000, 2_200))]) == 12
}

test "an embankment that ends against high ground has no way around" {
  rows = ["10 12 11", "10 12 11", "10 20 20"]
  expect barrier_at_home([wall((2_000, 0), (2_000, 2_000))], rows: rows) == 15
}

test "a breach or a dip is found even if it's a hundredth of a cell wide" {
  y = each(0..29) * 100 + 37
  sides: List<Wall> = [wall((2_000, 0), (2_000, y)), wall((2_000, y + 10), (2_000, 3_000))]
  expect barrier_at_home(sides) == 12
  expect barrier_at_home(sides + [wall((2_000, y), (2_000, y + 10), crest: 13)]) == 13
}

test "a culvert lets water under an embankment" {
  culvert = each(Culvert { from: 3, to: 2, sill: 11.5 }, Culvert { from: 2, to: 3, sill: 11.5 })
  expect barrier_at_home([wall((2_000, 0), (2_000, 3_000))], [culvert]) == 11.5
}

test "water from one river doesn't cross another" {
  links = terrain_of(flat, []).links([], Set.of<Size>([0, 1, 4, 7]))
  found = barriers.lowest_barriers(links, [0])
  expect found[6] == 10 and found[home] is none
}

test "a house on the river's side of an embankment isn't counted as behind it" {
  terrain = terrain_of(flat, [wall((2_300, 0), (2_300, 3_000))])
  expect terrain.cell_at(Point { x: 2_290, y: 1_400 }) == 4
  expect terrain.cell_at(Point { x: 2_310, y: 1_400 }) == home
  expect terrain.cell_at(Point { x: 3_001, y: 1_400 }) is none
}
