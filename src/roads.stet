// The way from each cell to a shelter: on foot to the nearest road, and then along it to its end.
import ./channel { Water }
import ./geometry { Point, Segment }
import ./grid { cell_size, Grid }
import ./terrain { Site, Terrain }
import ./units { Level }
import ./walks

// A walk ends this far short of a road's line. Rounding can move the line by nearly as much, and
// would otherwise take the walk over an embankment that the road is on.
const verge = 5

// How far a walk may go along a spit of land, inside a river's bend, to get to a cell's centre.
const longest_spit = 4 * cell_size

// A patch on the way, and the height at which people cross it.
pub data Footing { patch: Size, surface: Level }

pub data Way { shelter: Text, footings: List<Footing> }

// A part of a road that's at most half a cell long, and how many of the road's footings lie behind
// its end.
data Leg { line: Segment, surface: Level, passed: Size }

// The straight walk to a road, and what's left of the leg that it gets to.
data Approach { walk: Segment, squared_distance: Int, rest: Leg }

// `approaches` has each cell whose centre is within a cell's width of the road, on the same bank.
// So a walk from centre to centre never crosses a road.
pub type Road { way: Way, legs: List<Leg>, approaches: Map<Size, Approach> }

// Returns none if the leg is too far away, or across a river.
fn approach_to(leg: Leg, from: Point, grid: Grid, water: Water) -> Approach? {
  direct = Segment { from, to: leg.line.nearest_to(from) }
  squared_distance = from.squared_distance(direct.to)
  distance = squared_distance.isqrt()
  if distance > cell_size + verge { return none }

  end = if distance > verge { direct.point_at(distance - verge, distance) } else { from }
  walk = Segment { from, to: end }
  if walks.crosses_two_banks(walk, grid.cell_holding(walk.point_at(1, 2)), water) { return none }
  if walks.ends_on_far_bank(direct, grid, water) { return none }
  Approach {
    walk,
    squared_distance,
    rest: Leg { ..leg, line: Segment { ..leg.line, from: direct.to } },
  }
}

// In a corner between embankments, no cell may be on the road's side. Then all those near count.
fn cells_under(terrain: Terrain, point: Point) -> List<Size> {
  if terrain.cell_at(point) is some(cell) {
    [cell]
  } else {
    terrain.grid.cells_near(point, cell_size)
  }
}

// A strip between embankments, or the corner of a cell, can lie between a leg's ends.
fn footings_under(line: Segment, surface: Level, terrain: Terrain) -> List<Footing> {
  var patches =
    cells_under(terrain, line.from) + terrain.patches_along(line) + cells_under(terrain, line.to)
  patches.dedup()
  patches.map(patch => Footing { patch, surface })
}

// Returns a road, from straight pieces that have to be on the map.
pub fn lay_road(terrain: Terrain, water: Water, shelter: Str, pieces: [(Segment, Level)]) -> Road {
  var footings = List<Footing>(), legs = List<Leg>(), approaches = Map<Size, Approach>()
  for (line, surface) in pieces {
    points = line.samples(cell_size / 2)
    for i in 1..points.size {
      step = Segment { from: points[i - 1], to: points[i] }
      for footing in footings_under(step, surface, terrain) { tread(edit footings, footing) }

      leg = Leg { line: step, surface, passed: footings.size }
      legs.push(leg)
      for cell in terrain.grid.cells_near(step.point_at(1, 2), cell_size + cell_size / 2) {
        approach = approach_to(leg, terrain.grid.centre(cell), terrain.grid, water) else continue
        if approaches.get(cell) is some(best)
            and best.squared_distance < approach.squared_distance {
          continue
        }

        approaches[cell] = approach
      }
    }
  }

  Road { way: Way { shelter, footings }, legs, approaches }
}

fn tread(edit footings: List<Footing>, footing: Footing) {
  if footings.last() != footing { footings.push(footing) }
}

fn on_the_ground(terrain: Terrain, patch: Size) -> Footing {
  Footing { patch, surface: terrain.ground_of(patch) }
}

// Returns the other patches that a straight walk to or from a cell's centre passes through. The
// height of a channel's cell is the riverbed's, so its bank is taken to be as high as this cell.
fn footings_on(walk: Segment, cell: Size, terrain: Terrain, water: Water) -> List<Footing> {
  terrain.patches_along(walk).filter(patch => patch != cell).map(patch => {
    ground = terrain.ground_of(patch)
    is_bank = water.holds(terrain.cell_of(patch))
    Footing { patch, surface: if is_bank { max(ground, terrain.ground_of(cell)) } else { ground } }
  })
}

// Returns the other patches on the way from a cell to the end of the leg that it joins.
fn Approach.footings(self, cell: Size, terrain: Terrain, water: Water) -> List<Footing> {
  footings_on(@walk, cell, terrain, water) + footings_under(@rest.line, @rest.surface, terrain)
}

// Where a walk gets onto a road, and how many of the road's footings lie behind it there.
data Entrance { road: Size, passed: Size }

type Step = walk_to(Size) | join(Entrance)

pub type Roads {
  ways: List<Way>,
  // The legs whose middles are in each cell, with their roads' numbers.
  legs: Map<Size, List<(Size, Leg)>>,
  next_steps: List<Step?>,
  // The other patches on a cell's step, if it leads to a road or may cross an embankment.
  crossed: Map<Size, List<Footing>>,
}

// Searches outward from the roads. Nobody walks through a channel's cell or from bank to bank,
// though a road may be a bridge. Where roads overlap, the first is taken.
pub fn Roads.new(terrain: Terrain, roads: [Road], water: Water) -> Roads {
  var approaches = List<(Size, Size, Approach)>(), legs = Map<Size, List<(Size, Leg)>>()
  for number, road in roads {
    for leg in road.legs {
      legs.get_or_insert(terrain.grid.cell_holding(leg.line.point_at(1, 2)), []).push((number, leg))
    }

    for cell, approach in road.approaches { approaches.push((cell, number, approach)) }
  }

  // Starting with the shortest keeps the whole search in order of distance.
  approaches.sort_by_int(((_, _, approach)) => approach.squared_distance)
  var next_steps: List<Step?> = List.filled(terrain.grid.ground.size, none), reached = Deque<Size>()
  var crossed = Map<Size, List<Footing>>()
  for (cell, number, approach) in approaches {
    if next_steps[cell] is not none { continue }
    next_steps[cell] = :join(Entrance { road: number, passed: approach.rest.passed })
    crossed[cell] = approach.footings(cell, terrain, water)
    if not water.holds(cell) { reached.push_back(cell) }
  }

  while reached.pop_front() is some(cell) {
    for beside in terrain.grid.side_neighbours(cell) {
      if next_steps[beside] is not none or water.holds(beside) { continue }
      walk = Segment { from: terrain.grid.centre(beside), to: terrain.grid.centre(cell) }
      if walks.crosses_two_banks(walk, cell, water) { continue }
      next_steps[beside] = :walk_to(cell)
      if terrain.is_walled(beside) or terrain.is_walled(cell) {
        crossed[beside] = footings_on(walk, beside, terrain, water)
      }

      reached.push_back(beside)
    }
  }

  Roads { ways: roads.map(road => road.way), legs, next_steps, crossed }
}

// Returns the cells of land within this distance of a point, nearest first.
fn land_near(grid: Grid, water: Water, point: Point, distance: Int) -> List<Size> {
  grid.cells_near(point, distance)
    .filter(cell => not water.holds(cell))
    .sorted_by(cell => grid.centre(cell).squared_distance(point))
}

// Whether a point can get straight to a nearby cell's centre, with no river in between.
fn is_on_same_side(cell: Size, point: Point, grid: Grid, water: Water) -> Bool {
  not walks.crosses_two_banks(Segment { from: point, to: grid.centre(cell) }, cell, water)
}

// Returns the nearest cell of land on the point's own side, if one is within a cell's width.
fn nearest_land(grid: Grid, water: Water, point: Point) -> Size? {
  land_near(grid, water, point, cell_size)
    .first_where(cell => is_on_same_side(cell, point, grid, water))
}

// Returns the site's cell, or if a river is in the way, the nearest land.
fn nearest_cell(grid: Grid, water: Water, start: Site) -> Size? {
  if is_on_same_side(start.cell, start.point, grid, water) { return start.cell }
  nearest_land(grid, water, start.point)
}

fn Roads.leads_to_road(self, cell: Size) -> Bool { @next_steps[cell] is not none }

// Returns the nearest cell that leads to a road, and that a point on land can get straight to.
fn Roads.cell_along_bank(self, grid: Grid, water: Water, point: Point) -> Size? {
  land_near(grid, water, point, longest_spit).first_where(cell => {
    @leads_to_road(cell)
      and not walks.crosses_any_bank(Segment { from: point, to: grid.centre(cell) }, grid, water)
  })
}

// Returns the nearest road's number and the straight walk to it, if one is within a cell's width.
fn Roads.road_near(self, grid: Grid, water: Water, point: Point) -> (Size, Approach)? {
  approaches = grid.cells_near(point, 2 * cell_size)
    .flat_map(cell => @legs.get(cell) else [])
    .filter_map(((number, leg)) => (number, try approach_to(leg, point, grid, water)))
  try approaches.min_by(((number, approach)) => (approach.squared_distance, number))
}

// What a walk makes for first: a cell's centre, or a road.
type Outset = to_centre(Size) | to_road(Size, Approach)

fn Roads.outset_from(self, grid: Grid, water: Water, start: Site) -> Outset? {
  if water.covers(grid, start.point) { return :to_centre(try nearest_cell(grid, water, start)) }

  // Nobody on land makes for the centre of a channel's cell.
  nearest = if water.holds(start.cell) {
    nearest_land(grid, water, start.point)
  } else {
    nearest_cell(grid, water, start)
  }

  if nearest is some(cell) and @leads_to_road(cell) { return :to_centre(cell) }

  // A narrow strip of bank may hold no cell's centre, or none that leads to a road.
  if @road_near(grid, water, start.point) is some((number, approach)) {
    return :to_road(number, approach)
  }

  :to_centre(try @cell_along_bank(grid, water, start.point))
}

// Walks from a cell's centre to a road, and adds the footings on the way.
fn Roads.walk_from(self, first: Size, terrain: Terrain, edit footings: List<Footing>) -> Entrance? {
  var cell = first
  loop {
    tread(edit footings, on_the_ground(terrain, cell))
    if @crossed.get(cell) is some(others) { footings.extend(others) }
    match try @next_steps[cell] {
      :walk_to(next) => cell = next
      :join(entrance) => return entrance
    }
  }
}

// Returns none if no road can be reached on foot.
pub fn Roads.way_from(self, terrain: Terrain, water: Water, start: Site) -> Way? {
  // **The way begins at the door,** on the ground, however near or high the road is.
  claim if result is some(way) {
    every patch in start.patches {
      way.footings.has(Footing { patch, surface: terrain.ground_of(patch) })
    }
  }

  var footings = start.patches.map(patch => on_the_ground(terrain, patch))
  entrance = match try @outset_from(terrain.grid, water, start) {
    :to_centre(cell) => {
      walk = Segment { from: start.point, to: terrain.grid.centre(cell) }
      footings.append(footings_on(walk, cell, terrain, water))
      try @walk_from(cell, terrain, edit footings)
    }
    :to_road(number, approach) => {
      footings.append(approach.footings(start.cell, terrain, water))
      footings.push(on_the_ground(terrain, start.cell))
      Entrance { road: number, passed: approach.rest.passed }
    }
  }

  road = @ways[entrance.road]
  footings.extend(road.footings[entrance.passed..])
  Way { shelter: road.shelter, footings }
}
