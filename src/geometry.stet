// Exact geometry on the map, in whole numbers, so that rounding can't open a leak in an embankment.
import ./fraction { Fraction }

// This limit keeps the products in `turn` from overflowing.
const max_coordinate = 1_000_000_000

// Rounding can leave a point this far from a slanting line that it was drawn on.
pub const slack = 2

pub type Coordinate = Int where -max_coordinate <= it <= max_coordinate

// x grows to the east, and y to the south.
pub data Point { x: Coordinate, y: Coordinate }

pub data Segment { from: Point, to: Point }

// Positive if the point is to one side of the segment's line, negative if it's to the other, and 0
// if it's on it.
fn Segment.turn(self, point: Point) -> Int {
  (@to.x - @from.x) * (point.y - @from.y) - (@to.y - @from.y) * (point.x - @from.x)
}

// A point that's on the line is first nudged along the x axis, and far less along the y axis. The
// sign of `nudge` says which way.
fn Segment.has_on_right(self, point: Point, nudge: Int) -> Bool {
  turn = @turn(point)
  if turn != 0 { return turn > 0 }
  if @to.y != @from.y { (@from.y - @to.y) * nudge > 0 } else { (@to.x - @from.x) * nudge > 0 }
}

// Whether this step goes from one side of the wall to the other. The step is taken to be a hair to
// the south-east of where it is, so nothing is ever exactly on a wall, and nothing slips through a
// corner where two walls meet.
pub fn Segment.crosses(self, wall: Segment) -> Bool {
  wall.has_on_right(@from, 1) != wall.has_on_right(@to, 1)
    and @has_on_right(wall.from, -1) != @has_on_right(wall.to, -1)
}

// Returns as much of this step as comes before it crosses the wall.
pub fn Segment.stopped_by(self, wall: Segment) -> Segment {
  if not @crosses(wall) { return self }
  (before, after) = (wall.turn(@from).abs(), wall.turn(@to).abs())
  Segment { from: @from, to: @point_at(before, before + after) }
}

// The same segment, with its western end first.
pub fn Segment.eastward(self) -> Segment {
  if @from.x <= @to.x { self } else { Segment { from: @to, to: @from } }
}

// Whether the point is south of the segment's line, once it's moved a hair to the south-east.
pub fn Segment.is_north_of(self, point: Point) -> Bool {
  require @from.x < @to.x

  @has_on_right(point, 1)
}

// Returns the y of the segment's line at this x.
pub fn Segment.y_at(self, x: Fraction) -> Fraction {
  require @from.x != @to.x

  width = x.denominator * (@to.x - @from.x)
  along = x.numerator - x.denominator * @from.x
  fraction.ratio(width * @from.y + along * (@to.y - @from.y), width)
}

// Returns the x at which two segments meet, or none if they don't or if they're parallel.
pub fn Segment.meeting_x(self, other: Segment) -> Fraction? {
  (before, after) = (i128(other.turn(@from)), i128(other.turn(@to)))
  are_apart = before.sign() == after.sign() or @turn(other.from).sign() == @turn(other.to).sign()
  if are_apart { return none }
  fraction.ratio(before * @to.x - after * @from.x, before - after)
}

// Whether the segment has any point in this box, edges included.
pub fn Segment.touches(self, north_west: Point, south_east: Point) -> Bool {
  north_east = Point { x: south_east.x, y: north_west.y }
  south_west = Point { x: north_west.x, y: south_east.y }
  corners = [north_west, north_east, south_west, south_east]
  min(@from.x, @to.x) <= south_east.x
    and max(@from.x, @to.x) >= north_west.x
    and min(@from.y, @to.y) <= south_east.y
    and max(@from.y, @to.y) >= north_west.y
    and corners.any(corner => @turn(corner) <= 0)
    and corners.any(corner => @turn(corner) >= 0)
}

// Whether the point is on the segment, allowing for rounding.
pub fn Segment.runs_through(self, point: Point) -> Bool {
  @touches(point.moved(-slack, -slack), point.moved(slack, slack))
}

// The larger of its width and its height.
pub fn Segment.span(self) -> Int { max((@to.x - @from.x).abs(), (@to.y - @from.y).abs()) }

// Returns the point that's `part / whole` of the way along, which may be past the end.
pub fn Segment.point_at(self, part: Int, whole: Int) -> Point {
  require whole > 0

  Point {
    x: @from.x + Int(i128(@to.x - @from.x) * part / whole),
    y: @from.y + Int(i128(@to.y - @from.y) * part / whole),
  }
}

pub fn Segment.nearest_to(self, point: Point) -> Point {
  whole = @from.squared_distance(@to)
  part = (point.x - @from.x) * (@to.x - @from.x) + (point.y - @from.y) * (@to.y - @from.y)
  if whole == 0 { @from } else { @point_at(part.clamp(0, whole), whole) }
}

// Returns a point in each piece of this segment that's in a box, once it's cut wherever one of the
// lines crosses it or ends beside it.
pub fn Segment.points_in(
  self,
  north_west: Point,
  south_east: Point,
  lines: [Segment],
) -> List<Point> {
  edges = sides_of([
    north_west,
    Point { x: south_east.x, y: north_west.y },
    south_east,
    Point { x: north_west.x, y: south_east.y },
  ])

  var cuts: List<Point> = [@from, @to]
  for line in edges + lines {
    cuts.extend([@stopped_by(line).to, @nearest_to(line.from), @nearest_to(line.to)])
  }

  cuts.retain(
    cut => north_west.x <= cut.x <= south_east.x and north_west.y <= cut.y <= south_east.y
  )
  cuts.sort_by_int(cut => cut.squared_distance(@from))
  cuts.dedup()
  if cuts.size < 2 { return cuts }
  List.filled_by(cuts.size - 1, i => Segment { from: cuts[i], to: cuts[i + 1] }.point_at(1, 2))
}

// Returns evenly spaced points from one end to the other, at most `spacing` apart on either axis.
pub fn Segment.samples(self, spacing: Int) -> List<Point> {
  require spacing > 0

  steps = max(@span().ceil_div(spacing), 1)
  List.filled_by(steps + 1, step => @point_at(step, steps))
}

pub fn Point.moved(self, east: Int, south: Int) -> Point { Point { x: @x + east, y: @y + south } }

// Returns the points that are just this far away on one axis, and no further on the other.
pub fn Point.ring(self, distance: Size) -> List<Point> {
  List.filled_by(2 * distance, i => i - distance).flat_map(at => {
    [@moved(at, -distance), @moved(distance, at), @moved(-at, distance), @moved(-distance, -at)]
  })
}

pub fn Point.transposed(self) -> Point { Point { x: @y, y: @x } }

pub fn Point.squared_distance(self, other: Point) -> Int {
  (@x - other.x) * (@x - other.x) + (@y - other.y) * (@y - other.y)
}

// Returns the sides of the polygon that has these corners.
pub fn sides_of(corners: [Point]) -> List<Segment> {
  List.filled_by(corners.size, i => {
    Segment { from: corners[i], to: corners[(i + 1) % corners.size] }
  })
}

// Returns the parts that lie inside a polygon of `count` lines, which run east at y = `first` and
// every `spacing` after it. A part holds its western end but not its eastern one, since a point is
// taken to be a hair to the south-east.
pub fn spans_inside(corners: [Point], first: Int, spacing: Int, count: Int) -> List<Segment> {
  require spacing > 0

  var crossings = List<Point>()
  for side in sides_of(corners) {
    (top, bottom) = if side.from.y < side.to.y {
      (side.from, side.to)
    } else {
      (side.to, side.from)
    }

    first_line = max((top.y - first).ceil_div(spacing), 0)
    end_line = min((bottom.y - first).ceil_div(spacing), count)
    for line in first_line..end_line {
      y = first + line * spacing
      x = top.x + ((bottom.x - top.x) * (y - top.y)).ceil_div(bottom.y - top.y)
      crossings.push(Point { x, y })
    }
  }

  // Each line goes in as often as it comes out.
  crossings.sort_by(point => (point.y, point.x))
  crossings.chunks(2)
    .map(pair => Segment { from: pair[0], to: pair[1] })
    .filter(span => span.from != span.to)
}
