// What a river floods along its banks, however narrow it is, with and without embankments on them.
import random
import ./sketch {
  centre_by, Dot, dots_along, dry, flooded, flooded_to, is_low, narrow_river, patchy_rows, plain,
  Sketch, Winding, winding_river,
}

test "a river floods its banks where it's too narrow to hold a cell's centre" {
  expect narrow_river.reply((2_500, 3_500)) == flooded
  expect narrow_river.reply((2_500, 3_500), level: 19) == dry
}

test "however narrow a river is, it floods all the low ground that it runs through" (seed: u32) {
  var rng = random.new(seed)
  river = winding_river(edit rng)
  rows = patchy_rows(edit rng, high: 23)
  district = Sketch { rows, channel: river.outline() }
  houses = [-1, 0, 1].flat_map(side => dots_along(river.beside(side * (river.half_width - 10))))
  for i, reply in district.replies(houses) {
    expect reply == if is_low(rows, houses[i]) { flooded } else { dry }
  }
}

test "however narrow a river is, it floods the land between its embankments, and none behind" (
  seed: u32,
) {
  var rng = random.new(seed)
  river = winding_river(edit rng)

  // The embankments may stand on the very banks. Ridges run across the map, in every other row.
  setback = river.half_width + each(0, 40)
  district = Sketch {
    rows: List.filled_by(6, row => ["23 ", "19 "][row % 2].repeat(6)),
    channel: river.outline(),
    crests: [river.beside(-setback), river.beside(setback)],
  }

  between = dots_along(river.course).filter(((_, y)) => y / 1_000 % 2 == 1)
  expect district.replies(between).all(reply => reply == flooded)

  behind = [-1, 1].flat_map(side => dots_along(river.beside(side * (setback + 20))))
  expect district.replies(behind).all(reply => reply == dry)
}

test "a river floods all the low ground along an open bank, whatever stands on the other" (
  seed: u32,
) {
  var rng = random.new(seed)
  river = winding_river(edit rng)
  (rows, side) = (patchy_rows(edit rng, high: 23), each(-1, 1))

  // The embankment stands back from the far bank, or on it, or a little way into the river.
  setback = river.half_width + [300, 40, 0, -10][rng.below(4)]
  district = Sketch { rows, channel: river.outline(), crests: [river.beside(-side * setback)] }

  // A cell whose centre is then behind it gives its height to no house in front of it.
  astray = river.centres_astray(-side * setback)
  houses = dots_along(river.beside(side * (river.half_width - 10)))
    .filter(dot => is_low(rows, dot) and not astray.has(centre_by(dot)))
  expect district.replies(houses).all(reply => reply == flooded)
}

test "once an embankment along a river's edge is topped, all the low ground behind it floods" (
  seed: u32,
) {
  var rng = random.new(seed)
  river = winding_river(edit rng)
  (rows, side) = (patchy_rows(edit rng, high: 30), each(-1, 1))
  setback = river.half_width + [0, 0, -1, -10][rng.below(4)]
  district = Sketch { rows, channel: river.outline(), crests: [river.beside(side * setback)] }

  // These are in low cells of land that the bank runs through.
  land = river.centres_beyond(side * (river.half_width + 1))
  houses = dots_along(river.beside(side * (river.half_width + 20))).filter(dot => {
    centre = centre_by(dot)
    is_low(rows, centre) and land.has(centre) and (dot.0 - centre.0).abs() < 450
  })

  expect district.replies(houses, level: 25).all(reply => reply == flooded_to("6.00"))
}

test "an embankment along a narrow river's edge holds at the inside of a bend" {
  course: List<Dot> = [
    (2_500, 0),
    (2_500, 500),
    (2_066, 1_543),
    (2_748, 2_553),
    (2_961, 3_516),
    (4_416, 4_552),
    (3_866, 5_676),
    (3_866, 6_000),
  ]
  river = Winding { course, half_width: 59 }
  district = Sketch { rows: plain, channel: river.outline(), crests: [river.beside(-49)] }

  expect district.reply((500, 500)) == dry
}

test "an embankment along a wide river's edge holds where the two slant off the map" {
  course: List<Dot> = [(2_500, -1_000), (2_500, 500), (2_252, 5_599), (4_124, 6_519)]
  river = Winding { course, half_width: 443 }
  district = Sketch { rows: plain, channel: river.outline(), crests: [river.beside(433)] }

  expect district.reply((5_500, 500)) == dry
}

test "an embankment along a river's edge holds, even where the bank strays behind it" (seed: u32) {
  var rng = random.new(seed)
  winding = winding_river(edit rng)
  river = if rng.below(2) == 0 { winding } else { winding.within_grid() }
  side = each(-1, 1)

  // The river's middle and its cells' centres have to stay in front of the embankment.
  setback = river.half_width - [0, 1, min(river.half_width / 3, 10)][rng.below(3)]
  if not river.centres_astray(side * setback).is_empty() { return }

  district = Sketch {
    rows: plain,
    channel: river.outline(),
    crests: [river.beside(side * setback)],
  }

  behind = dots_along(river.beside(side * (river.half_width + 20)))
  expect district.replies(behind, level: 24).all(reply => reply == dry)
}

// The river's western bank runs through low ground, which its middle and its only cell are clear
// of.
fn clipping_low_ground(bank: Int) -> Sketch {
  Sketch {
    rows: ["23 23 23", "19 19 23", "23 23 23", "23 23 23"],
    channel: [(bank, 0), (2_400, 0), (2_400, 3_000), (2_700, 3_200), (2_700, 4_000), (bank, 4_000)],
  }
}

test "a river floods its own side of an embankment along its edge" {
  x = 1_800 + each(0, 10)
  district = Sketch { ..clipping_low_ground(1_800), crests: [[(x, 0), (x, 4_000)]] }
  expect district.replies([(1_900, 1_500), (1_700, 1_500)]) == [flooded, dry]
}

test "a river gets through a narrow breach in an embankment along its edge" {
  (bank, y) = (each(1_800, 2_000), 1_037 + 100 * each(0..10))
  x = bank + each(0, 10)
  district = Sketch {
    ..clipping_low_ground(bank),
    crests: [[(x, 0), (x, y)], [(x, y + 10), (x, 4_000)]],
  }

  expect district.reply((500, 1_500)) == flooded
}

test "an embankment along a river's edge holds if it ends just where the high ground begins" {
  bank = each(1_800, 1_950, 2_000)
  x = bank + each(0, 10)
  district = Sketch { ..clipping_low_ground(bank), crests: [[(x, 1_000), (x, 2_000)]] }
  expect district.reply((500, 1_500)) == dry
}

test "a narrow channel that's drawn a little over an embankment doesn't flood what's behind it" {
  // The bend's tip moves across a quarter of a cell.
  tip = 2_000 + 5 * each(0..50)
  course: List<(Int, Int)> = [(500, -1_000), (500, 500), (tip, 2_070), (500, 3_700), (500, 6_000)]
  river = Winding { course, half_width: 100 }
  district = Sketch {
    rows: List.filled(5, "19 19 19 19 19"),
    channel: river.beside(-100) + river.beside(110).reversed(),
    crests: [river.beside(100)],
  }

  expect district.reply((4_500, 4_500)) == dry
}
