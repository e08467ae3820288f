// Which road a house walks to, and what cuts its way.
import random
import ./sketch {
  box, Dot, dots_along, dry, filling, narrow_river, patchy_rows, plain, Sketch, Winding,
  winding_river,
}

const open = "CLEAR age=0m for=0m road=open shelter=S0"

test "a raised road isn't open to someone who would have to wade to it" {
  district = Sketch {
    rows: List.filled(3, "15 19 19 23"),
    channel: filling(0, 0, rows: 3),
    roads: [[(2_500, 500), (2_500, 2_500)]],
  }

  expect district.reply((3_500, 1_500)) == "CLEAR age=0m for=0m road=cut:now shelter=S0"
  expect district.reply((2_100, 1_500)).ends_with("depth=3.00m road=cut:now shelter=S0")
}

test "a road along the river is reached from the land, on an embankment or on the bare bank" {
  on_embankment = Sketch {
    rows: List.filled(3, "19 19 15"),
    channel: filling(2, 0, rows: 3),
    crests: [[(2_000, 0), (2_000, 3_000)]],
    roads: [[(2_000, 500), (2_000, 2_500)]],
  }

  expect on_embankment.reply((500, 1_500)) == open

  on_bank = Sketch {
    rows: List.filled(3, "19 19 15"),
    channel: box((2_300, 0), (3_000, 3_000)),
    roads: [[(2_100, 500), (2_100, 2_500)]],
  }

  expect on_bank.reply((500, 1_500), level: 17) == open
}

test "a raised road is open exactly when all the ground from the house to it is dry" (seed: u32) {
  var rng = random.new(seed)
  rows = patchy_rows(edit rng, high: 23)
  road_column = 1 + rng.below(5)
  road_x = 1_000 * road_column + 10 + rng.below(980)
  district = Sketch {
    rows,
    channel: filling(0, 0, rows: 6),
    roads: [[(road_x, 0), (road_x, 6_000)]],
  }

  houses = List.filled_by(30, i => {
    (1_000 * (1 + i % 5) + 1 + rng.below(999), 1_000 * (i / 5) + 1 + rng.below(999))
  })

  replies = district.replies(houses)
  for i, reply in replies {
    (row, column) = (i / 5, 1 + i % 5)
    on_the_way = replies[5 * row + min(column, road_column) - 1..5 * row + max(column, road_column)]
    status = if on_the_way.any(other => other.starts_with("FLOOD")) { "cut:now" } else { "open" }
    expect reply.ends_with(" road={status} shelter=S0")
  }
}

// A winding river with an embankment on each side, and a road along the whole of one of them.
// `side` is -1 for the western one, and 1 for the eastern.
fn with_crest_road(river: Winding, setback: Int, side: Int) -> Sketch {
  Sketch {
    rows: plain,
    channel: river.outline(),
    crests: [river.beside(-setback), river.beside(setback)],
    roads: [river.beside(side * setback)],
  }
}

test "a road on an embankment is open to all the land behind it, whichever way it runs" (
  seed: u32,
) {
  var rng = random.new(seed)
  river = winding_river(edit rng).within_grid()
  (setback, side) = (river.half_width + each(0, 40, 700), each(-1, 1))
  houses = river.centres_beyond(side * (setback + 1))
  expect with_crest_road(river, setback, side).replies(houses).all(reply => reply == open)
}

test "a road beyond a narrow river can't be reached on foot, and one on this side can" {
  west: List<Dot> = [(200, 3_500), (200, 4_500)]
  one_road = Sketch { ..narrow_river, roads: [west] }
  expect one_road.reply((2_500, 3_500), level: 18) == dry

  // This house is on the eastern bank, though its cell's centre is on the western one.
  two_roads = Sketch { ..narrow_river, roads: [west, [(3_000, 0), (3_000, 100)]] }
  expect two_roads.reply((1_950, 3_500), level: 18).ends_with("road=open shelter=S1")
}

test "with no bridge, a road is reached from its own side of any river, and never from the other" (
  seed: u32,
) {
  var rng = random.new(seed)
  river = winding_river(edit rng).within_grid()
  district = Sketch { rows: plain, channel: river.outline(), roads: [[(200, 0), (200, 6_000)]] }

  this_side = river.centres_beyond(-river.half_width - 1)
  expect district.replies(this_side, level: 18).all(reply => reply == open)

  far_side =
    river.centres_beyond(river.half_width + 1) + dots_along(river.beside(river.half_width + 20))
  expect district.replies(far_side, level: 18).all(reply => reply == dry)
}

test "a house by any river is sent to the road on its own bank, however near the other is" (
  seed: u32,
) {
  var rng = random.new(seed)
  river = winding_river(edit rng).within_grid()
  side = each(-1, 1)

  // Its own road runs along the bank, or along the edge of the map.
  own = each(river.beside(side * (river.half_width + 100)), [
    (3_000 + 2_900 * side, 0),
    (3_000 + 2_900 * side, 6_000),
  ])
  other = river.beside(-side * (river.half_width + 100))
  district = Sketch { rows: plain, channel: river.outline() }
  houses = [20, 200].flat_map(back => dots_along(river.beside(side * (river.half_width + back))))
  expect Sketch { ..district, roads: [own, other] }.replies(houses, level: 18)
    .all(reply => reply == open)
  expect Sketch { ..district, roads: [other] }.replies(houses, level: 18).all(reply => reply == dry)
}

test "a road along any river's edge is reached from that side, and never from the other" (
  seed: u32,
) {
  var rng = random.new(seed)
  river = winding_river(edit rng).within_grid()
  side = each(-1, 1)

  // It's drawn on the bank's line, or a little to either side of that, but well short of the
  // middle.
  inland = [-min(river.half_width / 5, 10), -1, 0, 1, 10][rng.below(5)]
  district = Sketch {
    rows: plain,
    channel: river.outline(),
    roads: [river.beside(side * (river.half_width + inland))],
  }

  for (bank, reply) in [(side, open), (-side, dry)] {
    houses = river.centres_beyond(bank * (river.half_width + 1))
      + dots_along(river.beside(bank * (river.half_width + 20)))
    expect district.replies(houses, level: 18).all(each => each == reply)
  }
}

// The western bank is too narrow to hold a cell's centre.
const by_the_edge = Sketch {
  rows: List.filled(3, "19 19"),
  channel: box((400, 0), (600, 3_000)),
  roads: [[(100, 500), (100, 2_500)], [(700, 500), (700, 2_500)]],
}

test "a house on a strip of bank that holds no cell's centre goes straight to the road there" {
  expect by_the_edge.reply((300, 1_500), level: 18) == open
  expect by_the_edge.reply((300, 1_500)).ends_with("road=cut:now shelter=S0")
  expect Sketch { ..by_the_edge, roads: by_the_edge.roads[1..] }.reply((300, 1_500), level: 18)
    == dry
}

test "a position in a river has the road that's nearest its cell's centre, even where channels overlap" {
  overlapping = box((450, 1_000), (750, 2_000))
  district = Sketch { ..by_the_edge, khals: each<List<List<Dot>>>([], [overlapping]) }
  expect district.reply((420, 1_500), level: 18).ends_with("road=open shelter=S1")
}

test "a road on the far bank is out of reach, even if it's within a cell's width" {
  district = Sketch { ..narrow_river, roads: [[(2_000, 3_000), (2_000, 5_000)]] }
  expect district.reply((1_500, 3_500), level: 18) == dry
  expect district.reply((2_500, 3_500), level: 18) == open
}

test "a road on the very line of a narrow river's bank is reached from that bank alone" {
  district = Sketch {
    rows: List.filled(3, "23 23 23 23"),
    channel: [
      (2_100, 3_000),
      (2_300, 3_000),
      (2_300, 1_000),
      (2_800, 0),
      (2_600, 0),
      (2_100, 1_000),
    ],
    roads: [[(2_300, 3_000), (2_300, 2_000)]],
  }

  expect district.replies([(500, 2_500), (3_500, 2_500)]) == [dry, open]
}

test "a road between two channels that touch isn't reached across either" {
  district = Sketch {
    rows: List.filled(3, "23 23 23 23"),
    channel: box((2_000, 0), (2_600, 3_000)),
    khals: [[(1_400, 0), (2_000, 0), (2_000, 3_000), (1_800, 3_000), (1_800, 800), (1_400, 800)]],
    roads: [[(2_000, 1_500), (2_000, 2_500)]],
  }

  expect district.replies([(500, 2_500), (3_500, 2_500)]).all(reply => reply == dry)
}

test "the nearer of two roads is taken, even if it's nearer by less than a cell" {
  (x, shelter) = each((7_300, "S1"), (7_450, "S0"))
  district = Sketch {
    rows: ["15 19 19 19 19 19 19 19"],
    channel: filling(0, 0),
    roads: [[(1_600, 0), (1_600, 1_000)], [(x, 0), (x, 1_000)]],
  }

  expect district.reply((4_500, 500), level: 18).ends_with("shelter={shelter}")
}

test "water between a house and its own cell's centre cuts its way" {
  // The house is hemmed in, and a strip just south of it is open to the river.
  district = Sketch {
    rows: List.filled(3, "15 19 19"),
    channel: filling(0, 0, rows: 3),
    crests: [
      [(1_000, 900), (3_000, 900)],
      [(1_000, 0), (1_000, 1_100), (3_000, 1_100)],
      [(1_000, 3_000), (1_000, 1_200), (3_000, 1_200)],
    ],
    roads: [[(1_500, 2_500), (2_500, 2_500)]],
  }

  expect district.reply((2_500, 1_050)) == "CLEAR age=0m for=0m road=cut:now shelter=S0"
  expect district.reply((2_500, 1_300)) == open
}
