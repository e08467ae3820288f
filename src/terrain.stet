// The ground and its embankments, and the links that water can run along.
//
// An embankment is much thinner than a cell, so it doesn't raise any ground. It splits cells into
// patches, and raises the sill of each link that crosses it. The patch at a cell's centre has the
// cell's number, and the other patches are numbered after the last cell.
import ./barriers { Link, Links }
import ./channel { Water }
import ./geometry { Point, Segment, slack }
import ./grid { cell_size, Grid }
import ./patches { Passage, Patches, Wall }
import ./units { Level, min_level }

// A sluice, a pipe or a canal that's too narrow to show in the grid. Water runs either way.
pub data Culvert { from: Size, to: Size, sill: Level }

// A point, the patches whose water wets it, and the cell whose centre a walk from there makes for.
pub data Site { point: Point, patches: List<Size>, cell: Size }

pub type Terrain {
  pub readonly grid: Grid,
  walls_near: Map<Size, List<Wall>>,  // every wall that passes within a cell's width of its centre
  walled: Map<Size, Patches>,         // the cells that a wall touches
  extra_cells: List<Size>,            // the cell of each patch that isn't at a centre
}

fn walls_by_cell(grid: Grid, walls: [Wall]) -> Map<Size, List<Wall>> {
  var walls_near = Map<Size, List<Wall>>()
  for wall in walls {
    for cell in grid.cells_beside(wall.line) { walls_near.get_or_insert(cell, []).push(wall) }
  }

  walls_near
}

// Whether this short step, from the end of a wall, gets to the side of another that slants.
fn reaches_side_of(step: Segment, line: Segment) -> Bool {
  Segment { from, to } = line
  from.x != to.x
    and from.y != to.y
    and step.to != from
    and step.to != to
    and not line.touches(step.from, step.from)
    and step.meeting_x(line) is not none
}

// Rounding to whole units can leave a wall just short of a slanting one that it ends on. Returns
// the pieces that close those gaps, which are at most a unit wide on either axis.
pub fn joints(grid: Grid, walls: [Wall]) -> List<Wall> {
  walls_near = walls_by_cell(grid, walls)
  var found = List<Wall>()
  for Wall { line, crest } in walls {
    for end in [line.from, line.to].filter(point => grid.contains(point)) {
      for (east, south) in [(-1, -1), (-1, 1), (1, -1), (1, 1)] {
        step = Segment { from: end, to: Point { x: end.x + east, y: end.y + south } }
        if walls_near[grid.cell_holding(end)].any(other => reaches_side_of(step, other.line)) {
          found.push(Wall { line: step, crest })
        }
      }
    }
  }

  found
}

pub fn Terrain.new(take grid: Grid, walls: [Wall]) -> Terrain {
  walls_near = walls_by_cell(grid, walls)
  var walled = Map<Size, Patches>(), extra_cells = List<Size>()
  for cell, near in walls_near {
    (north_west, south_east) = grid.corners(cell)
    touching = near.filter(wall => wall.line.touches(north_west, south_east))
    if touching.is_empty() { continue }
    split = Patches(grid.centre(cell), touching, cell, grid.ground.size + extra_cells.size)
    extra_cells.grow_by(split.extra_count, cell)
    walled[cell] = split
  }

  Terrain { grid, walls_near, walled, extra_cells }
}

pub fn Terrain.patch_count(self) -> Size { @grid.ground.size + @extra_cells.size }

pub fn Terrain.cell_of(self, patch: Size) -> Size {
  if patch < @grid.ground.size { patch } else { @extra_cells[patch - @grid.ground.size] }
}

pub fn Terrain.ground_of(self, patch: Size) -> Level { @grid.ground[@cell_of(patch)] }

pub fn Terrain.patch_at(self, point: Point) -> Size {
  require @grid.contains(point)

  cell = @grid.cell_holding(point)
  if @walled.get(cell) is some(split) { split.at(point) } else { cell }
}

pub fn Terrain.is_walled(self, cell: Size) -> Bool { @walled.has(cell) }

pub fn Terrain.wall_lines_near(self, cell: Size) -> List<Segment> {
  (@walls_near.get(cell) else return []).map(wall => wall.line)
}

// Returns the patches that a step passes through.
pub fn Terrain.patches_along(self, step: Segment) -> List<Size> {
  @grid.cells_near(step.from, step.span() + cell_size / 2).flat_map(cell => {
    if @walled.get(cell) is some(split) { return split.along(step) }
    Patches.undivided(@grid.centre(cell), cell).along(step)
  })
}

// Returns the highest crest between a cell's centre and a point that's within a cell's width of it.
fn Terrain.crest_between(self, cell: Size, point: Point) -> Level? {
  step = Segment { from: @grid.centre(cell), to: point }
  (try @walls_near.get(cell)).filter(wall => step.crosses(wall.line)).map(wall => wall.crest).max()
}

// Returns the highest crest that's crossed by a step, which may end a little way off the map.
pub fn Terrain.crest_along(self, step: Segment) -> Level? {
  step.samples(cell_size)
    .filter_map(point => {
      if not @grid.contains(point) { return none }
      walls = try @walls_near.get(@grid.cell_holding(point))
      walls.filter(wall => step.crosses(wall.line)).map(wall => wall.crest).max()
    })
    .max()
}

// Whether no embankment stands between two points on the map.
pub fn Terrain.is_open(self, from: Point, to: Point) -> Bool {
  @crest_along(Segment { from, to }) is none
}

// Returns the highest crest whose line a point on the map is on, allowing for rounding.
pub fn Terrain.crest_at(self, point: Point) -> Level? {
  walls = try @walls_near.get(@grid.cell_holding(point))
  walls.filter(wall => wall.line.runs_through(point)).map(wall => wall.crest).max()
}

// Returns the points at which a culvert's end opens. One that's on an embankment's line doesn't say
// which side is meant, so it opens on both.
pub fn Terrain.openings_at(self, end: Point) -> List<Point> {
  require @grid.contains(end)

  if @crest_at(end) is none { return [end] }
  end.ring(slack + 1).filter(point => @grid.contains(point))
}

// Returns the nearest cell that's on the point's own side of every embankment. The cell that the
// point lies in won't do, since a house on the river's side may share it with protected land.
pub fn Terrain.cell_at(self, point: Point) -> Size? {
  if not @grid.contains(point) { return none }
  same_side = @grid.cells_near(point, cell_size).filter(cell => @crest_between(cell, point) is none)
  try same_side.min_by(cell => @grid.centre(cell).squared_distance(point))
}

// The grid doesn't say which side of an embankment a cell's height was measured on. So in a cell
// that a wall touches, a point counts both its own patch and the nearest cell on its side. But the
// land in a channel's cell isn't as low as the riverbed. Returns none off the map.
pub fn Terrain.site_at(self, point: Point, water: Water) -> Site? {
  if not @grid.contains(point) { return none }
  (own_cell, patch) = (@grid.cell_holding(point), @patch_at(point))
  cell = @cell_at(point) else return Site { point, patches: [patch], cell: own_cell }
  is_riverside = water.holds(own_cell) and patch != own_cell
  if patch == cell or is_riverside or not @walled.has(own_cell) {
    return Site { point, patches: [cell], cell }
  }

  Site { point, patches: [patch, cell], cell }
}

// Returns the ways from one cell to a neighbour, or none if no wall touches either.
fn Terrain.walled_passages(self, from: Size, to: Size) -> List<Passage>? {
  if @walled.get(from) is some(near) {
    if @walled.get(to) is some(far) { return near.passages_to(far) }
    return near.passages_to(Patches.undivided(@grid.centre(to), to))
  }

  far = try @walled.get(to)
  Patches.undivided(@grid.centre(from), from).passages_to(far)
}

// Returns the height above which water gets into each patch. However high a cell is, its ground
// dips to the sill of any culvert that opens there.
pub fn Terrain.floors(self, culverts: [Culvert]) -> List<Level> {
  var floors = List.filled_by(@patch_count(), patch => @ground_of(patch))
  for Culvert { from, to, sill } in culverts {
    for end in [from, to] { floors[end] = min(floors[end], sill) }
  }

  floors
}

fn add_links(edit links: Links, passages: [Passage], floors: [Level]) {
  for Passage { from, to, crest } in passages {
    links[from].push_unique(Link { to, sill: max(floors[to], crest else min_level) })
  }
}

// Returns the links that leave each patch.
pub fn Terrain.links(self, culverts: [Culvert]) -> Links {
  floors = @floors(culverts)
  var links = List.filled(floors.size, List<Link>())
  for from in 0..@grid.ground.size {
    neighbours = @grid.neighbours(from)
    links[from].reserve(neighbours.size)
    for to in neighbours {
      if @walled_passages(from, to) is some(passages) {
        add_links(edit links, passages, floors)
      } else {
        links[from].push(Link { to, sill: floors[to] })
      }
    }
  }

  for _, split in @walled { add_links(edit links, split.overflows, floors) }

  for Culvert { from, to, sill } in culverts {
    links[from].push(Link { to, sill })
    links[to].push(Link { to: from, sill })
  }

  links
}
