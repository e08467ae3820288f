// Finds the open water between one channel's banks, and where those banks run.
import ./channel { Bank, Water }
import ./geometry { Point, Segment, slack }
import ./grid { cell_size, Grid }

// An embankment that's drawn along a bank may stray into the water. A point that's this far from
// the banks is taken to be in front of it.
const wanted_clearance = cell_size / 50

// A point is centred at most twice on each axis. The first try is nearly always enough, but in a
// river that's too narrow for `wanted_clearance`, none ever is.
const centring_tries = 4

// A step of this length takes a point clear of a line that it was on. Rounding may have left it
// `slack` to the wrong side, so it goes that far and as far again.
pub const past_rounding = 2 * slack

// Returns how far the water goes from one point toward another, which is half a cell away at most.
fn water_toward(from: Point, to: Point, grid: Grid, water: Water) -> Point {
  var way = Segment { from, to }
  if water.banks_near.get(grid.cell_holding(from)) is some(banks) {
    for bank in banks { way = way.stopped_by(bank.side) }
  }

  way.to
}

// Returns the middle of the water that's within half a cell of a point, on one axis.
fn centred(point: Point, is_upright: Bool, grid: Grid, water: Water) -> Point {
  (east, south) = if is_upright { (0, cell_size / 2) } else { (cell_size / 2, 0) }
  across = Segment {
    from: water_toward(point, point.moved(-east, -south), grid, water),
    to: water_toward(point, point.moved(east, south), grid, water),
  }

  across.point_at(1, 2)
}

// Returns how far a point is from the nearest bank, or 0 if it's on land.
fn clearance_at(point: Point, grid: Grid, water: Water) -> Int {
  if not water.covers(grid, point) { return 0 }
  edge = water.nearest_edge(grid, point) else return cell_size / 2
  edge.squared_distance(point).isqrt()
}

// Returns a point in the middle of the river, given a line from one bank to another.
pub fn midstream(span: Segment, grid: Grid, water: Water) -> Point? {
  middle = span.point_at(1, 2)
  if span.span() < 2 or not grid.contains(middle) { return none }

  // The line may just graze one bank, so the point is centred the other way too. At a bend or a
  // corner that can still leave it by a bank, so it's centred again until it's well clear.
  var tried = List<(Point, Int)>(), point = middle, is_upright = span.from.y == span.to.y
  for _ in 0..centring_tries {
    point = centred(point, is_upright, grid, water)
    if not grid.contains(point) { break }
    clearance = clearance_at(point, grid, water)
    if clearance >= wanted_clearance { return point }
    tried.push((point, clearance))
    is_upright = not is_upright
  }

  tried.max_by(((_, clearance)) => clearance)?.0
}

// Returns a point that's straight out from a point on a bank, at most halfway across the river. By
// the map's edge, the water may lie off it.
pub fn offshore(point: Point, side: Segment, grid: Grid, water: Water) -> Point {
  if side.span() == 0 { return point }
  var off_map: Point? = none
  for reach in [cell_size / 2, -cell_size / 2] {
    to = point.moved(
      (side.from.y - side.to.y) * reach / side.span(),
      (side.to.x - side.from.x) * reach / side.span(),
    )
    afloat = Segment { from: point, to }.point_at(past_rounding, cell_size / 2)
    if not grid.contains(afloat) {
      off_map = Segment { from: point, to }.point_at(1, 2)
    } else if water.covers(grid, afloat) {
      return Segment { from: point, to: water_toward(afloat, to, grid, water) }.point_at(1, 2)
    }
  }

  off_map else point
}

// Whether a bank runs through this cell, and not just along its edge.
pub fn runs_through(side: Segment, cell: Size, grid: Grid) -> Bool {
  (north_west, south_east) = grid.corners(cell)
  side.touches(north_west.moved(1, 1), south_east.moved(-1, -1))
}

pub fn any_bank_runs_through(cell: Size, grid: Grid, water: Water) -> Bool {
  water.banks_near.get(cell) is some(banks)
    and banks.any(bank => runs_through(bank.side, cell, grid))
}

// Returns the points at which a short step, which starts on the map, crosses or touches a bank.
pub fn meetings(step: Segment, grid: Grid, water: Water) -> List<Point> {
  var points = List<Point>()
  banks = water.banks_near.get(grid.cell_holding(step.from)) else return points
  for Bank { side, .. } in banks {
    if step.crosses(side) { points.push(step.stopped_by(side).to) }
    for point in [step.from, step.point_at(1, 2)] {
      if side.runs_through(point) { points.push_unique(point) }
    }
  }

  // A point on the map's eastern or southern edge would be past an embankment that ends there.
  points
    .filter(point => grid.contains(point))
    .map(point => grid.nearest_in(grid.cell_holding(point), point))
}
