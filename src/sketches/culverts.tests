// Where a culvert's ends open, in a channel or on an embankment.
import random
import ./sketch {
  box, Dot, dots_along, dry, filling, flooded, plain, Sketch, Winding, winding_river,
}

fn any_dot_along(line: [Dot], edit rng: random.Rng) -> Dot {
  dots = dots_along(line)
  dots[rng.below(dots.size)]
}

// Returns a dot between two lines that run east of the river's middle. It's often close to one.
fn any_dot_between(river: Winding, near: Int, far: Int, edit rng: random.Rng) -> Dot {
  east = [near + 19, far - 19, near + 19 + rng.below(far - near - 38)][rng.below(3)]
  any_dot_along(river.beside(east), edit rng)
}

// A khal runs through high ground, from `near` to `far` east of the river's middle. In the north it
// turns east to the only low cell, which has `by_the_khal` in it.
fn with_khal_beside(river: Winding, wall: Int, near: Int, far: Int) -> Sketch {
  turn: List<Dot> = [(2_500 + far, 100), (5_400, 100), (5_400, 600), (5_600, 600), (5_600, 0)]
  Sketch {
    rows: List.filled_by(6, row => "23 23 23 23 23 {if row == 0 { 19 } else { 23 }}"),
    channel: river.outline(),
    crests: [river.beside(wall)],
    khals: [river.beside(near) + river.beside(far)[1..].reversed() + turn],
  }
}

const by_the_khal = (5_900, 900)

test "a sluice from anywhere in a river to anywhere in a khal fills it, just above its sill" (
  seed: u32,
) {
  var rng = random.new(seed)
  river = winding_river(edit rng).within_grid()
  wall = river.half_width + [0, 40, 200][rng.below(3)]
  near = wall + [0, 40][rng.below(2)]
  width = 50 + rng.below(900)
  from = any_dot_between(river, -river.half_width, river.half_width, edit rng)
  to = any_dot_between(river, near, near + width, edit rng)
  district = Sketch {
    ..with_khal_beside(river, wall, near, near + width),
    culverts: [each((from, to), (to, from))],
  }

  expect district.reply(by_the_khal) == flooded
  expect district.reply(by_the_khal, level: 20) == dry
}

test "a culvert that ends on a khal's very edge fills it, and one that stops short doesn't" {
  (x, reply) = each((3_000, flooded), (4_000, flooded), (2_990, dry), (4_010, dry))
  district = Sketch {
    rows: ["15 23 23 23 23", "15 23 23 23 23", "15 23 23 19 23"],
    channel: filling(0, 0, rows: 3),
    khals: [filling(3, 0, rows: 3)],
    culverts: [((500, 500), (x, 500))],
  }

  expect district.reply((3_500, 2_500)) == reply
}

test "a culvert behind an embankment isn't in the river, though the bank is drawn over its end" {
  district = Sketch {
    rows: List.filled(3, "15 19 19"),
    channel: box((0, 0), (1_250, 3_000)),
    crests: [[(1_200, 0), (1_200, 3_000)]],
    culverts: [((1_220, 1_500), (2_500, 1_500))],
  }

  expect district.reply((2_500, 500)) == dry
}

test "a culvert's end on an embankment opens on both sides, whichever way the embankment runs" (
  seed: u32,
) {
  var rng = random.new(seed)
  line = winding_river(edit rng).course
  end = any_dot_along(line, edit rng)

  // The river is along one edge of the grid, and the house is at the other.
  (bank, house, toward_river) = each((0, (5_900, 900), -1), (5, (100, 900), 1))
  district = Sketch { rows: plain, channel: filling(bank, 0), crests: [line] }

  // The other end is in the river, or behind the embankment, or at the very same spot.
  other = each((1_000 * bank + 500, 500), house, end)
  sluiced = Sketch { ..district, culverts: [(other, end)] }
  expect sluiced.reply(house) == flooded
  expect sluiced.reply(house, level: 20) == dry

  // The embankment slants by up to five to one, so this is at least three units from it.
  in_front = (end.0 + 25 * toward_river, end.1)
  short = Sketch { ..district, culverts: [((1_000 * bank + 500, 500), in_front)] }
  expect short.reply(house) == dry
}

test "a culvert's end is on an embankment's line if it's within two thousandths of a cell" {
  (wall, offset) = (each(2_000, 2_200, 2_500), each(-4..=4))
  district = Sketch {
    rows: ["15 19 19 19"],
    channel: filling(0, 0),
    crests: [[(wall, 0), (wall, 1_000)]],
  }

  from_river = Sketch { ..district, culverts: [((500, 500), (wall + offset, 500))] }
  expect from_river.reply((3_500, 500)) == if offset >= -2 { flooded } else { dry }

  from_land = Sketch { ..district, culverts: [((3_500, 500), (wall + offset, 500))] }
  expect from_land.reply((3_500, 500)) == if offset <= 2 { flooded } else { dry }
}

test "a sluice that ends on an embankment fills a khal that runs along it through high ground" (
  seed: u32,
) {
  var rng = random.new(seed)
  river = winding_river(edit rng).within_grid()
  wall = river.half_width + each(0, 200)
  from = any_dot_between(river, -river.half_width, river.half_width, edit rng)
  district = Sketch {
    ..with_khal_beside(river, wall, wall, wall + 50 + rng.below(900)),
    culverts: [(from, any_dot_along(river.beside(wall), edit rng))],
  }

  expect district.reply(by_the_khal) == flooded
  expect district.reply(by_the_khal, level: 20) == dry
}
