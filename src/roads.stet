// The way from each cell to a shelter: on foot to the nearest road, and then along it to its end.
import ./geometry { Segment }
import ./grid { cell_size }
import ./terrain { Terrain }
import ./units { Level }

// A cell on the way, and the height at which people cross it.
pub data Footing { cell: Size, surface: Level }

pub data Way { shelter: Text, footings: List<Footing> }

// Returns a road, from straight pieces that have to be on the map.
pub fn lay_road(terrain: Terrain, shelter: Str, pieces: [(Segment, Level)]) -> Way {
  var footings = List<Footing>()
  for (line, surface) in pieces {
    for point in line.samples(cell_size / 2) {
      // In a corner between embankments, no cell may be on the road's side. Then all those near
      // count.
      cells: List<Size> = if terrain.cell_at(point) is some(cell) {
        [cell]
      } else {
        terrain.grid.cells_near(point, cell_size)
      }

      for cell in cells { footings.push(Footing { cell, surface }) }
    }
  }

  footings.dedup()
  Way { shelter, footings }
}

type Step = walk_to(Size) | join(road: Size, footing: Size)

pub type Roads { roads: List<Way>, next_steps: List<Step?> }

// Searches outward from the roads. Nobody walks through `river`, though a road may bridge it. Where
// roads overlap, the first is taken.
pub fn Roads.new(terrain: Terrain, take roads: List<Way>, river: Set<Size>) -> Roads {
  var next_steps: List<Step?> = List.filled(terrain.grid.ground.size, none), reached = Deque<Size>()
  for number, road in roads {
    for index, Footing { cell, .. } in road.footings {
      if next_steps[cell] is not none { continue }
      next_steps[cell] = :join(number, index)
      if not river.has(cell) { reached.push_back(cell) }
    }
  }

  while reached.pop_front() is some(cell) {
    for beside in terrain.grid.side_neighbours(cell) {
      if next_steps[beside] is not none or river.has(beside) { continue }
      next_steps[beside] = :walk_to(cell)
      reached.push_back(beside)
    }
  }

  Roads { roads, next_steps }
}

// Returns none if no road can be reached on foot.
pub fn Roads.way_from(self, terrain: Terrain, start: Size) -> Way? {
  var footings = List<Footing>(), cell = start
  loop {
    match try @next_steps[cell] {
      :walk_to(next) => {
        footings.push(Footing { cell, surface: terrain.grid.ground[cell] })
        cell = next
      }
      :join(number, index) => {
        road = @roads[number]
        footings.extend(road.footings[index..])
        return Way { shelter: road.shelter, footings }
      }
    }
  }
}
