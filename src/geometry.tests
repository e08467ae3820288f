import ./helpers { is_inside }

// So few values that points often fall on one another's lines and corners.
type Small = Int where 0 <= it <= 4

fn point(at: (Small, Small)) -> Point { Point { x: at.0, y: at.1 } }

fn segment(from: (Small, Small), to: (Small, Small)) -> Segment {
  Segment { from: point(from), to: point(to) }
}

test "a step crosses a wall only if it gets to the other side, within the wall's length" {
  wall = segment((2, 0), (2, 3))
  expect segment((0, 1), (4, 2)).crosses(wall)
  expect not segment((0, 1), (1, 1)).crosses(wall)
  expect not segment((0, 4), (4, 4)).crosses(wall)
  expect not segment((2, 1), (2, 2)).crosses(wall)
}

test "a ring of walls is crossed an odd number of times exactly by a step that goes in or out" (
  ring: List<(Small, Small)>,
  from: (Small, Small),
  to: (Small, Small),
) {
  corners = ring.map(corner => point(corner))
  var crossings = 0
  for index, corner in ring {
    if segment(from, to).crosses(segment(corner, ring[(index + 1) % ring.size])) { crossings += 1 }
  }

  expect (crossings % 2 == 1) == (is_inside(point(from), corners) != is_inside(point(to), corners))
}

test "a polygon holds the points within it" {
  triangle = [point((0, 0)), point((4, 0)), point((0, 4))]
  expect is_inside(point((1, 1)), triangle) and not is_inside(point((3, 3)), triangle)
}

test "samples include both ends" {
  expect segment((0, 4), (4, 0)).samples(3) == [point((0, 4)), point((2, 2)), point((4, 0))]
}

test "segments meet where they cross or touch, and not where only their lines would" {
  diagonal = segment((0, 0), (3, 3))
  expect diagonal.meeting_x(segment((0, 1), (2, 0))) is some(x)
    and x.equals(fraction.ratio(2, 3))
    and diagonal.y_at(x).equals(x)
  expect diagonal.meeting_x(segment((4, 0), (2, 2))) is some(x) and x.equals(fraction.whole(2))
  expect diagonal.meeting_x(each(segment((4, 0), (3, 1)), segment((1, 1), (4, 4)))) is none
}

test "a segment touches a box even at a corner, but not by passing near it" {
  (north_west, south_east) = (point((2, 2)), point((3, 3)))
  expect segment((0, 4), (4, 0)).touches(north_west, south_east)
  expect not segment((0, 3), (3, 0)).touches(north_west, south_east)
  expect not segment((0, 0), (1, 1)).touches(north_west, south_east)
}
