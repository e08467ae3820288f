// Whether a river is in the way of a straight walk.
import ./channel { Water }
import ./geometry { Point, Segment, slack }
import ./grid { cell_size, Grid }

// A road that's drawn along a bank may be this far into the water. Further out it's a bridge.
const road_allowance = cell_size / 50

// Whether a walk goes into a river and out again. It has to stay within a cell's width of the
// centre of `cell`.
pub fn crosses_two_banks(walk: Segment, cell: Size, water: Water) -> Bool {
  water.banks_near.get(cell) is some(banks) and banks.count(bank => walk.crosses(bank.side)) >= 2
}

// Whether a walk goes into a river or out of one at all. It may be of any length on the map.
pub fn crosses_any_bank(walk: Segment, grid: Grid, water: Water) -> Bool {
  walk.samples(cell_size).any(point => {
    water.banks_near.get(grid.cell_holding(point)) is some(banks)
      and banks.any(bank => walk.crosses(bank.side))
  })
}

fn is_land(point: Point, grid: Grid, water: Water) -> Bool {
  grid.contains(point) and not water.covers(grid, point)
}

// Whether a walk from the land to a road finds that road on another bank. A road at the water's
// edge belongs to that bank, but a bridge belongs to neither.
pub fn ends_on_far_bank(walk: Segment, grid: Grid, water: Water) -> Bool {
  if not crosses_any_bank(walk, grid, water) or not is_land(walk.from, grid, water) { return false }
  if is_land(walk.to, grid, water) { return true }
  edge = water.nearest_edge(grid, walk.to) else return false
  if edge.squared_distance(walk.to) > road_allowance * road_allowance { return false }
  ashore = edge.ring(slack).first_where(each => is_land(each, grid, water)) else return true
  crosses_any_bank(Segment { ..walk, to: ashore }, grid, water)
}
