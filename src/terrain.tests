import random
import ./barriers
import ./helpers { grid_text, wall }

// The river runs down the western column, and home is in the middle of the eastern side.
const flat = ["10 12 11", "10 12 11", "10 12 11"]
const home = 5

fn terrain_of(rows: [Str], walls: List<Wall>) -> Terrain {
  Terrain(grid.parse(grid_text(rows)), walls)
}

fn barrier_at_home(walls: List<Wall>, culverts: [Culvert] = [], rows: [Str] = flat) -> Level? {
  river: List<Size> = [0, 3, 6]
  links = terrain_of(rows, walls).links(culverts)
  barriers.lowest_barriers(links, river)[home]
}

test "a hollow is protected by the higher ground around it, unless that has a gap at a corner" {
  expect barrier_at_home([]) == 12
  expect barrier_at_home([], rows: ["10 11.5 20", "10 20 11", "10 20 20"]) == 11.5
}

test "an embankment holds wherever it runs, even through the centres of cells" {
  x = each(1_001, 1_500, 2_000, 2_499)
  expect barrier_at_home([wall((x, 0), (x, 1_500)), wall((x, 1_500), (x, 3_000))]) == 15
}

test "a ring holds whatever its shape" (west: Offset, north: Offset, east: Offset, south: Offset) {
  corners = [
    (2_499 - west, 1_500),
    (2_500, 1_499 - north),
    (2_501 + east, 1_500),
    (2_500, 1_501 + south),
  ]
  expect barrier_at_home(List.filled_by(4, i => wall(corners[i], corners[(i + 1) % 4]))) == 15
}

type Offset = Int where 0 <= it <= 1_500

test "water goes around the end of an embankment" {
  expect barrier_at_home([wall((2_000, 0), (2_000, 2_200))]) == 12
}

test "an embankment that ends against high ground has no way around" {
  rows = ["10 12 11", "10 12 11", "10 20 20"]
  expect barrier_at_home([wall((2_000, 0), (2_000, 2_000))], rows: rows) == 15
}

test "a breach or a dip is found even if it's a hundredth of a cell wide" {
  y = each(0..29) * 100 + 37
  sides: List<Wall> = [wall((2_000, 0), (2_000, y)), wall((2_000, y + 10), (2_000, 3_000))]
  expect barrier_at_home(sides) == 12
  expect barrier_at_home(sides + [wall((2_000, y), (2_000, y + 10), crest: 13)]) == 13
}

test "a culvert lets water under an embankment" {
  culvert = each(Culvert { from: 3, to: 2, sill: 11.5 }, Culvert { from: 2, to: 3, sill: 11.5 })
  expect barrier_at_home([wall((2_000, 0), (2_000, 3_000))], [culvert]) == 11.5
}

test "water gets into a culvert on the river's side of an embankment, in a cell that's high" {
  rows = ["10 20 11"; 3]
  walls: List<Wall> = [wall((1_200, 0), (1_200, 3_000))]
  inlet = terrain_of(rows, walls).patch_at(Point { x: 1_100, y: 1_500 })
  expect barrier_at_home(walls, [Culvert { from: inlet, to: home, sill: 11.5 }], rows) == 11.5
}

test "a house on the river's side of an embankment isn't counted as behind it" {
  terrain = terrain_of(flat, [wall((2_300, 0), (2_300, 3_000))])
  expect terrain.cell_at(Point { x: 2_290, y: 1_400 }) == 4
  expect terrain.cell_at(Point { x: 2_310, y: 1_400 }) == home
  expect terrain.cell_at(Point { x: 3_001, y: 1_400 }) is none
}

// A model for embankments of any shape, in units of its own. Its walls run north, east or
// diagonally between corners of squares that are 4 units wide. Each square is cut into 4 triangles,
// which a wall can only pass between.
type Dot = (Int, Int)

data ModelWall { from: Dot, to: Dot, crest: Level }

// The triangles around a square's corner, clockwise, and a dot on the side that follows each.
const triangles_around = [(2, 1), (1, 2), (-1, 2), (-2, 1), (-2, -1), (-1, -2), (1, -2), (2, -1)]
const sides_around = [(1, 1), (0, 2), (-1, 1), (-2, 0), (-1, -1), (0, -2), (1, -1), (2, 0)]

// Embankments that wander in and out of the map, and cross, touch and overlap each other.
fn wandering_walls(edit rng: random.Rng, width: Int) -> List<ModelWall> {
  var walls = List<ModelWall>()
  for _ in 0..=rng.below(6) {
    var from = (4 * rng.below(width / 4 + 1), 4 * rng.below(width / 4 + 1))
    for _ in 0..=rng.below(6) {
      length = 4 * (1 + rng.below(width / 6))
      to = (from.0 + length * (rng.below(3) - 1), from.1 + length * (rng.below(3) - 1))
      walls.push(ModelWall { from, to, crest: Level(3 + rng.below(5)) })
      from = to
    }
  }

  walls
}

fn crests_by_dot(walls: [ModelWall]) -> Map<Dot, Level> {
  var crests = Map<Dot, Level>()
  for ModelWall { from, to, crest } in walls {
    (east, south) = (to.0 - from.0, to.1 - from.1)
    for step in 0..max(east.abs(), south.abs()) {
      dot = (from.0 + step * east.sign(), from.1 + step * south.sign())
      crests[dot] = max(crests.get(dot) else crest, crest)
    }
  }

  crests
}

// Returns the level above which water from `source` covers each triangle.
fn model_levels(
  walls: [ModelWall],
  width: Int,
  cell_width: Int,
  source: Dot,
  ground: fn(Dot) -> Level,
) -> Map<Dot, Level> {
  crests = crests_by_dot(walls)
  var exits = Map<Dot, List<(Dot, Level)>>()
  for x in 0..=width by 4 {
    for y in 0..=width by 4 {
      around = triangles_around.map(offset => (x + offset.0, y + offset.1))
      sills = sides_around.map(offset => crests.get((x + offset.0, y + offset.1)) else 0)
      for i, a in around {
        var ways: List<(Dot, Level)> = [(around[(i + 1) % 8], sills[i])]

        // At a cell's corner, water may skip the two triangles of a cell that's in between.
        if x % cell_width == 0 and y % cell_width == 0 and i % 2 == 1 {
          ways.push(
            (around[(i + 3) % 8], max(sills[i], max(sills[(i + 1) % 8], sills[(i + 2) % 8])))
          )
        }

        for (b, sill) in ways {
          if not [a.0, a.1, b.0, b.1].all(at => 0 < at < width) { continue }
          exits.get_or_insert(a, []).push((b, sill))
          exits.get_or_insert(b, []).push((a, sill))
        }
      }
    }
  }

  var levels = Map.of_pairs([(source, ground(source))]), risen: List<Dot> = [source]
  while risen.pop() is some(from) {
    for (to, sill) in exits[from] {
      level = max(levels[from], max(sill, ground(to)))
      if levels.get(to) is some(known) and known <= level { continue }
      levels[to] = level
      risen.push(to)
    }
  }

  levels
}

fn rough_rows(edit rng: random.Rng, size: Int) -> List<Text> {
  List.filled_by(size, _ => List.filled_by(size, _ => "{[1, 1, 2, 5, 9][rng.below(5)]}").join(" "))
}

// Returns the level above which water from one point covers each of some others.
fn Terrain.levels_at(self, source: Point, points: [Point]) -> List<Level?> {
  start = @patch_at(source)
  found = barriers.lowest_barriers(@links([]), [start])
  points.map(point => found[@patch_at(point)].map(barrier => max(barrier, @ground_of(start))))
}

fn point_at(at: (Int, Int)) -> Point { Point { x: at.0, y: at.1 } }

test "on rough ground, every spot floods at the model's level, whatever the embankments" (
  seed: u32,
) {
  var rng = random.new(seed)
  unit = each(125, 50)
  (width, cell_width) = (3_000 / unit, 1_000 / unit)
  walls = wandering_walls(edit rng, width)
  terrain = terrain_of(
    rough_rows(edit rng, 3).map(row => row[..]),
    walls.map(
      w => wall((w.from.0 * unit, w.from.1 * unit), (w.to.0 * unit, w.to.1 * unit), w.crest)
    ),
  )

  source = (4 * rng.below(width / 4) + 2, 4 * rng.below(width / 4) + 1)
  model = model_levels(walls, width, cell_width, source, ((x, y)) => {
    terrain.grid.ground[y / cell_width * 3 + x / cell_width]
  })

  spots = model.keys().map(((x, y)) => point_at((x * unit, y * unit)))
  expect spots.size == width * width / 4
  expect terrain.levels_at(point_at((source.0 * unit, source.1 * unit)), spots)
    == model.values().map(level => some(level))
}

// Takes the model's square of 24 units to a parallelogram, in the middle of a grid of 4 by 4 cells.
data Skew { across: (Int, Int), down: (Int, Int) }

fn Skew.of(self, dot: Dot) -> (Int, Int) {
  (x, y) = (dot.0 - 12, dot.1 - 12)
  (2_001 + x * @across.0 + y * @down.0, 1_993 + x * @across.1 + y * @down.1)
}

test "on flat ground, turning and skewing the embankments changes no spot's level" (seed: u32) {
  var rng = random.new(seed)
  skew = Skew {
    across: (rng.below(161) - 80, rng.below(161) - 80),
    down: (rng.below(161) - 80, rng.below(161) - 80),
  }

  if skew.across.0 * skew.down.1 == skew.across.1 * skew.down.0 { return }

  // A high ring stands in for the edge of the model's map.
  corners = [(0, 0), (24, 0), (24, 24), (0, 24)]
  ring = List.filled_by(4, i => ModelWall { from: corners[i], to: corners[(i + 1) % 4], crest: 9 })
  walls = wandering_walls(edit rng, 24) + ring
  terrain =
    terrain_of(["1 1 1 1"; 4], walls.map(w => wall(skew.of(w.from), skew.of(w.to), w.crest)))
  model = model_levels(walls, 24, 24, (10, 9), _ => 1)
  expect terrain.levels_at(
    point_at(skew.of((10, 9))),
    model.keys().map(dot => point_at(skew.of(dot))),
  ) == model.values().map(level => some(level))
}

fn anywhere(edit rng: random.Rng) -> (Int, Int) { (rng.below(3_000), rng.below(3_000)) }

test "a winding path is never overlooked, however closely it's hemmed in" (seed: u32) {
  var rng = random.new(seed)
  bends = List.filled_by(4, _ => point_at(anywhere(edit rng)))
  path = List.filled_by(3, i => Segment { from: bends[i], to: bends[i + 1] })

  // Every cell that the path misses is high, and walls stand anywhere but across it.
  heights = List.filled_by(9, cell => {
    (x, y) = (cell % 3 * 1_000, cell / 3 * 1_000)
    is_on_path = path.any(leg => leg.touches(point_at((x, y)), point_at((x + 1_000, y + 1_000))))
    if is_on_path { "1" } else { "9" }
  })

  walls = List
    .filled_by(40, _ => wall(anywhere(edit rng), anywhere(edit rng)))
    .filter(
      each => not path.any(leg => leg.crosses(each.line) or leg.meeting_x(each.line) is not none)
    )
  rows = heights.chunks(3).map(row => row.join(" "))
  expect terrain_of(rows.map(row => row[..]), walls).levels_at(bends[0], [bends[3]]) == [some(1)]
}
