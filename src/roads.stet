// The way from each cell to a shelter: on foot to the nearest road, and then along it to its end.
import ./geometry { Segment }
import ./grid { cell_size }
import ./terrain { Site, Terrain }
import ./units { Level }

// A patch on the way, and the height at which people cross it.
pub data Footing { patch: Size, surface: Level }

pub data Way { shelter: Text, footings: List<Footing> }

// `entries` has each cell from which the road is joined, and how many footings lie behind it.
pub data Road { way: Way, entries: Map<Size, Size> }

// Returns a road, from straight pieces that have to be on the map.
pub fn lay_road(terrain: Terrain, shelter: Str, pieces: [(Segment, Level)]) -> Road {
  var footings = List<Footing>(), entries = Map<Size, Size>()
  for (line, surface) in pieces {
    points = line.samples(cell_size / 2)
    for index, point in points {
      // In a corner between embankments, no cell may be on the road's side. Then all those near
      // count.
      cells: List<Size> = if terrain.cell_at(point) is some(cell) {
        [cell]
      } else {
        terrain.grid.cells_near(point, cell_size)
      }

      for cell in cells {
        tread(edit footings, Footing { patch: cell, surface })
        _ = entries.get_or_insert(cell, footings.size - 1)
      }

      // A strip between embankments, or the corner of a cell, can lie between two samples.
      if points.get(index + 1) is some(next) {
        for patch in terrain.patches_along(Segment { from: point, to: next }) {
          tread(edit footings, Footing { patch, surface })
        }
      }
    }
  }

  Road { way: Way { shelter, footings }, entries }
}

fn tread(edit footings: List<Footing>, footing: Footing) {
  if footings.last() != footing { footings.push(footing) }
}

fn on_the_ground(terrain: Terrain, patch: Size) -> Footing {
  Footing { patch, surface: terrain.ground_of(patch) }
}

// A climb is a walk that passes through other patches than those at the two cells' centres.
type Step = walk_to(Size) | climb_to(Size) | join(road: Size, footing: Size)

pub type Roads {
  ways: List<Way>,
  next_steps: List<Step?>,
  climbs: Map<Size, List<Footing>>,  // those other patches, by the cell that the climb starts from
}

fn footings_between(terrain: Terrain, from: Size, to: Size) -> List<Footing> {
  if not terrain.is_walled(from) and not terrain.is_walled(to) { return [] }
  terrain.patches_along(Segment { from: terrain.grid.centre(from), to: terrain.grid.centre(to) })
    .filter(patch => patch != from and patch != to)
    .map(patch => on_the_ground(terrain, patch))
}

// Searches outward from the roads. Nobody walks through `river`, though a road may bridge it. Where
// roads overlap, the first is taken.
pub fn Roads.new(terrain: Terrain, roads: [Road], river: Set<Size>) -> Roads {
  var next_steps: List<Step?> = List.filled(terrain.grid.ground.size, none), reached = Deque<Size>()
  for number, road in roads {
    for cell, index in road.entries {
      if next_steps[cell] is not none { continue }
      next_steps[cell] = :join(number, index)
      if not river.has(cell) { reached.push_back(cell) }
    }
  }

  var climbs = Map<Size, List<Footing>>()
  while reached.pop_front() is some(cell) {
    for beside in terrain.grid.side_neighbours(cell) {
      if next_steps[beside] is not none or river.has(beside) { continue }
      between = footings_between(terrain, beside, cell)
      next_steps[beside] = if between.is_empty() { :walk_to(cell) } else { :climb_to(cell) }
      if not between.is_empty() { climbs[beside] = between }
      reached.push_back(beside)
    }
  }

  Roads { ways: roads.map(road => road.way), next_steps, climbs }
}

// Returns none if no road can be reached on foot.
pub fn Roads.way_from(self, terrain: Terrain, start: Site) -> Way? {
  // **The way begins at the door,** on the ground, however near or high the road is.
  claim if result is some(way) {
    every patch in start.patches {
      way.footings.has(Footing { patch, surface: terrain.ground_of(patch) })
    }
  }

  var cell = start.cell
  var footings =
    start.patches.filter(patch => patch != start.cell).map(patch => on_the_ground(terrain, patch))
  loop {
    match try @next_steps[cell] {
      :walk_to(next) => {
        footings.push(on_the_ground(terrain, cell))
        cell = next
      }
      :climb_to(next) => {
        footings.push(on_the_ground(terrain, cell))
        footings.extend(@climbs[cell])
        cell = next
      }
      :join(number, index) => {
        road = @ways[number]
        footings.extend(road.footings[index..])
        return Way { shelter: road.shelter, footings }
      }
    }
  }
}
