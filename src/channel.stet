// Where a station's part of the river lies on the grid. A river can be narrower than a cell, so the
// cells whose centres it holds don't tell all of it.
import ./geometry { Point, Segment }
import ./grid { cell_size, Grid }
import ./terrain { Terrain }
import ./units { Level, lowest_level }

// How far apart the middle of a river is looked for.
const survey_spacing = cell_size / 4

// Rounding can leave an outline this far short of a slanting one that it ends on.
const slack = 2

// `cells` are those whose centres are inside the outline.
pub data Channel { station: Size, outline: List<Point>, cells: List<Size> }

// The sides of channels' outlines, by each cell whose centre they pass within a cell's width of.
pub type Banks { near: Map<Size, List<Segment>> }

pub fn Banks.new(grid: Grid, channels: [Channel]) -> Banks {
  var near = Map<Size, List<Segment>>()
  for channel in channels {
    for side in geometry.sides_of(channel.outline) {
      for cell in grid.cells_beside(side) { near.get_or_insert(cell, []).push(side) }
    }
  }

  Banks { near }
}

// Whether a walk goes into a river and out again. It has to stay within a cell's width of the
// centre of `cell`.
pub fn Banks.lie_across(self, walk: Segment, cell: Size) -> Bool {
  @near.get(cell) is some(sides) and sides.count(side => walk.crosses(side)) >= 2
}

// Returns how far the water goes from one point toward another, which is half a cell away at most.
fn Banks.water_toward(self, grid: Grid, from: Point, to: Point) -> Point {
  var way = Segment { from, to }
  if @near.get(grid.cell_holding(from)) is some(sides) {
    for side in sides { way = way.stopped_by(side) }
  }

  way.to
}

// Returns a point in the middle of the river, given a line from one bank to another.
fn Banks.midstream(self, grid: Grid, span: Segment) -> Point? {
  middle = span.point_at(1, 2)
  if span.span() < 2 or not grid.contains(middle) { return none }

  // The line may just graze one bank, so the point is centred the other way too.
  (east, south) = if span.from.y == span.to.y { (0, cell_size / 2) } else { (cell_size / 2, 0) }
  across = Segment {
    from: @water_toward(grid, middle, Point { x: middle.x - east, y: middle.y - south }),
    to: @water_toward(grid, middle, Point { x: middle.x + east, y: middle.y + south }),
  }

  centred = across.point_at(1, 2)
  if grid.contains(centred) { centred } else { none }
}

// Whether a bank runs through this cell, and not just along its edge.
fn Banks.run_through(self, grid: Grid, cell: Size) -> Bool {
  (north_west, south_east) = grid.corners(cell)
  @near.get(cell) is some(sides) and sides.any(side => {
    side.touches(north_west.moved(1, 1), south_east.moved(-1, -1))
  })
}

// Returns the points at which a short step, which starts on the map, crosses or touches a bank.
fn Banks.meetings(self, grid: Grid, step: Segment) -> List<Point> {
  var points = List<Point>()
  sides = @near.get(grid.cell_holding(step.from)) else return points
  for side in sides {
    if step.crosses(side) { points.push(step.stopped_by(side).to) }
    for point in [step.from, step.point_at(1, 2)] {
      if side.touches(point.moved(-slack, -slack), point.moved(slack, slack)) {
        points.push_unique(point)
      }
    }
  }

  points.filter(point => grid.contains(point))
}

// The patches that a channel lies on. Near an embankment just the river's middle counts, since a
// bank that's drawn along one may stray behind it.
pub type Course {
  pub readonly patches: Set<Size>,  // its own cells, and all else that it runs through
  pub readonly touched: Set<Size>,  // what it runs through or beside, and floods above their ground
  banks: Banks,
  steps: List<Segment>,                // its outline, in short pieces that start on the map
  open_water: Map<Size, List<Point>>,  // points in the river and clear of its banks, by their cell
}

pub fn Course.new(channel: Channel, terrain: Terrain) -> Course {
  grid = terrain.grid
  banks = Banks(grid, [channel])
  var patches = Set.of(channel.cells), touched = Set<Size>()
  for cell, sides in banks.near {
    if terrain.has_wall_near(cell) { continue }
    (north_west, south_east) = grid.corners(cell)
    if sides.any(side => side.touches(north_west, south_east)) { touched.add(cell) }
    if banks.run_through(grid, cell) { patches.add(cell) }
  }

  var open_water = Map<Size, List<Point>>()
  for cell in channel.cells {
    if banks.near.has(cell) { open_water[cell] = [grid.centre(cell)] }
  }

  for span in grid.spans_across(channel.outline, survey_spacing) {
    point = banks.midstream(grid, span) else continue
    patch = terrain.patch_at(point)
    patches.add(patch)
    touched.add(patch)
    open_water.get_or_insert(grid.cell_holding(point), []).push(point)
  }

  steps = geometry.sides_of(channel.outline).flat_map(side => {
    points = side.samples(survey_spacing)
    List
      .filled_by(points.size - 1, i => Segment { from: points[i], to: points[i + 1] })
      .filter(step => grid.contains(step.from))
  })

  Course { patches, touched, banks, steps, open_water }
}

// Returns the cell with the river's nearest open water to a point on its outline, and what water
// has to top between the two, or none if there's no open water near it. A cell's height is only
// surely the riverbed's if no bank runs through it.
fn Course.sill_at(self, point: Point, terrain: Terrain) -> (Size, Level)? {
  grid = terrain.grid
  nearby = grid.cells_near(point, cell_size).flat_map(cell => @open_water.get(cell) else [])
  nearest = try nearby.min_by(other => other.squared_distance(point))
  cell = grid.cell_holding(nearest)
  bed = if @banks.run_through(grid, cell) { lowest_level } else { terrain.ground_of(cell) }
  (cell, max(bed, terrain.crest_along(Segment { from: nearest, to: point }) else lowest_level))
}

// Water passes either way between these cells of two channels, once it's above the sill.
pub data Junction { cell: Size, other_cell: Size, sill: Level }

// Returns the places where this outline runs into the other.
pub fn Course.junctions_with(self, other: Course, terrain: Terrain) -> Set<Junction> {
  meetings = @steps.flat_map(step => other.banks.meetings(terrain.grid, step))
  Set.of(meetings.filter_map(point => {
    (cell, sill) = try @sill_at(point, terrain)
    (other_cell, other_sill) = try other.sill_at(point, terrain)
    Junction { cell, other_cell, sill: max(sill, other_sill) }
  }))
}
