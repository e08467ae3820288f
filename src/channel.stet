// Where a station's part of the river lies on the grid. A river can be narrower than a cell, so the
// cells whose centres it holds don't tell all of it.
import ./geometry { Point, Segment }
import ./grid { cell_size, Grid }
import ./terrain { Terrain }

// How far apart the middle of a river is looked for.
const survey_spacing = cell_size / 4

// `cells` are those whose centres are inside the outline.
pub data Channel { station: Size, outline: List<Point>, cells: List<Size> }

// The sides of channels' outlines, by each cell whose centre they pass within a cell's width of.
pub type Banks { near: Map<Size, List<Segment>> }

pub fn Banks.new(grid: Grid, channels: [Channel]) -> Banks {
  var near = Map<Size, List<Segment>>()
  for channel in channels {
    for side in geometry.sides_of(channel.outline) {
      for cell in grid.cells_beside(side) { near.get_or_insert(cell, []).push(side) }
    }
  }

  Banks { near }
}

// Whether a walk goes into a river and out again. It has to stay within a cell's width of the
// centre of `cell`.
pub fn Banks.lie_across(self, walk: Segment, cell: Size) -> Bool {
  @near.get(cell) is some(sides) and sides.count(side => walk.crosses(side)) >= 2
}

// Returns how far the water goes from one point toward another, which is half a cell away at most.
fn Banks.water_toward(self, grid: Grid, from: Point, to: Point) -> Point {
  var way = Segment { from, to }
  if @near.get(grid.cell_holding(from)) is some(sides) {
    for side in sides { way = way.stopped_by(side) }
  }

  way.to
}

// Returns a point in the middle of the river, given a line from one bank to another.
fn Banks.midstream(self, grid: Grid, span: Segment) -> Point? {
  middle = span.point_at(1, 2)
  if span.span() < 2 or not grid.contains(middle) { return none }

  // The line may just graze one bank, so the point is centred the other way too.
  (east, south) = if span.from.y == span.to.y { (0, cell_size / 2) } else { (cell_size / 2, 0) }
  across = Segment {
    from: @water_toward(grid, middle, Point { x: middle.x - east, y: middle.y - south }),
    to: @water_toward(grid, middle, Point { x: middle.x + east, y: middle.y + south }),
  }

  centred = across.point_at(1, 2)
  if grid.contains(centred) { centred } else { none }
}

// Whether a bank runs through this cell, and not just along its edge.
fn Banks.run_through(self, grid: Grid, cell: Size) -> Bool {
  (north_west, south_east) = grid.corners(cell)
  @near.get(cell) is some(sides) and sides.any(side => {
    side.touches(north_west.moved(1, 1), south_east.moved(-1, -1))
  })
}

// The patches that a channel lies on. Near an embankment just the river's middle counts, since a
// bank that's drawn along one may stray behind it.
pub type Course {
  pub readonly patches: Set<Size>,  // its own cells, and all else that it runs through
  pub readonly touched: Set<Size>,  // what it runs through or beside, and floods above their ground
}

pub fn Course.new(channel: Channel, terrain: Terrain) -> Course {
  grid = terrain.grid
  banks = Banks(grid, [channel])
  var patches = Set.of(channel.cells), touched = Set<Size>()
  for cell, sides in banks.near {
    if terrain.has_wall_near(cell) { continue }
    (north_west, south_east) = grid.corners(cell)
    if sides.any(side => side.touches(north_west, south_east)) { touched.add(cell) }
    if banks.run_through(grid, cell) { patches.add(cell) }
  }

  for span in grid.spans_across(channel.outline, survey_spacing) {
    patch = terrain.patch_at(banks.midstream(grid, span) else continue)
    patches.add(patch)
    touched.add(patch)
  }

  Course { patches, touched }
}
