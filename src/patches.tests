import ./helpers { wall }

// The grid's first cell. The patch at its centre is 0, and the others are numbered from 100.
fn split_by(walls: List<Wall>) -> Patches { Patches(Point { x: 500, y: 500 }, walls, 0, 100) }

fn Patches.lowest_overflow(self) -> Level? { @overflows.filter_map(each => each.crest).min() }

test "a wall splits a cell only if it leaves no way around" {
  expect split_by([]).extra_count == 0
  expect split_by([wall((200, 0), (300, 999))]).extra_count == 0
  expect split_by([wall((0, 0), (1_000, 0)), wall((0, 0), (0, 1_000))]).extra_count == 0

  split = split_by([wall((200, 0), (300, 1_000))])
  expect split.at(Point { x: 249, y: 500 }) == 100 and split.at(Point { x: 250, y: 500 }) == 0
  expect Set.of(split.overflows)
    == Set.of([Passage { from: 0, to: 100, crest: 15 }, Passage { from: 100, to: 0, crest: 15 }])
}

test "walls that cross enclose what's between them, even if that's far smaller than a unit" {
  far = 99_999_999
  triangle: List<Wall> = [
    wall((-far, 300 - far), (far, 300 + far)),
    wall((-far, 901 + far), (far, 901 - far)),
    wall((-far, 600), (far, 601)),
  ]
  expect split_by(triangle).extra_count == 6
}

test "where walls coincide the highest counts, and along a line the lowest" {
  (x, y) = each((0, 100), (100, 0), (100, 100), (100, 37))
  whole_way = wall((400 - 9 * x, 400 - 9 * y), (400 + 9 * x, 400 + 9 * y), crest: 12)
  first_half = wall((400, 400), whole_way.line.from.pair(), crest: 14)
  second_half = wall((400, 400), whole_way.line.to.pair(), crest: 13)
  expect split_by([first_half, whole_way]).lowest_overflow() == 12
  expect split_by([first_half, whole_way, second_half]).lowest_overflow() == 13
}

fn Point.pair(self) -> (Int, Int) { (@x, @y) }

// So few values that lines often run along the walls and through their ends.
type Fifth = Int where 0 <= it <= 5
type Stroke = (Fifth, Fifth, Fifth, Fifth)

fn wall_of(stroke: Stroke) -> Wall {
  wall((200 * stroke.0, 200 * stroke.1), (200 * stroke.2, 200 * stroke.3))
}

test "a line passes through the patch of each point along it" (strokes: [Stroke; 5], path: Stroke) {
  split = split_by(strokes.map(stroke => wall_of(stroke)))
  line = wall_of(path).line
  passed = split.along(line)
  for step in 1..200 {
    point = line.point_at(step, 200)
    is_on_a_wall = split.walls.any(each => each.line.touches(point, point))
    if point.x < 1_000 and point.y < 1_000 and not is_on_a_wall {
      expect passed.has(split.at(point))
    }
  }
}

test "a line doesn't pass through a patch that it only touches, or has on its north-west" {
  split = split_by([wall((0, 400), (1_000, 400)), wall((400, 0), (400, 1_000))])
  expect split.along(wall((400, 400), each((900, 400), (400, 900), (900, 900))).line) == [0]
  expect split.along(wall((100, 100), (900, 900)).line).size == 2
}
