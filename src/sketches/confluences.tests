// How a flood gets from one channel into another, such as a khal.
import random
import ./sketch { box, Dot, dots_along, dry, filling, flooded, Sketch, Winding, winding_river }

test "a flood gets into a khal by an open bank, whatever stands on the other" {
  district = Sketch {
    rows: ["15 19 23 23", "23 23 23 23", "23 23 19 23"],
    channel: filling(0, 0),
    khals: [box((1_800, 0), (2_700, 3_000))],
    crests: each<List<List<Dot>>>([], [[(2_800, 0), (2_800, 3_000)]]),
  }

  expect district.reply((2_500, 2_500)) == flooded
}

test "a flood fills the whole of any khal that it meets, and cuts the roads along it" (seed: u32) {
  var rng = random.new(seed)
  khal = winding_river(edit rng)

  // The main river is one cell in the west, and floods that whole row. Ridges lie between the rows.
  row = rng.below(6)
  (north, south) = (1_000 * row, 1_000 * row + 1_000)
  district = Sketch {
    rows: List.filled_by(6, other => ["19 ", "23 "][(other + row) % 2].repeat(6)),
    channel: box((0, north), (800, south)),
    khals: [khal.outline()],
  }

  houses = dots_along(khal.course)
  for i, reply in district.replies(houses) {
    expect reply == if (houses[i].1 / 1_000 + row) % 2 == 0 { flooded } else { dry }
  }

  // This house is on a ridge, and the walk to its road goes down into a row that only the khal
  // floods.
  (ridge, hollow) = ((north + 3_500) % 6_000, (north + 2_000) % 6_000 + 500)
  with_road = Sketch { ..district, roads: [[(5_400, hollow), (5_600, hollow)]] }
  expect with_road.reply((5_500, ridge)) == "CLEAR age=0m for=0m road=cut:now shelter=S0"
}

// A khal leaves the river, whose eastern bank is at `bank`, and cuts through a ridge to the
// lowland.
fn khal_through_ridge(bank: Int, mouth: Int) -> Sketch {
  Sketch {
    rows: List.filled(3, "15 23 23 19"),
    channel: box((0, 0), (bank, 3_000)),
    khals: [
      [
        (mouth, 1_400),
        (1_450, 1_100),
        (3_600, 1_450),
        (3_600, 1_550),
        (1_450, 1_200),
        (mouth, 1_500),
      ],
    ],
  }
}

test "a river backs up a narrow khal that joins it in high ground, but not one that stops short" {
  bank = each(1_000, 1_200)
  house = (3_500, 2_500)
  expect khal_through_ridge(bank, bank - each(0, 50)).reply(house) == flooded
  expect khal_through_ridge(bank, bank + 20).reply(house) == dry
}

test "however narrow a river is, a flood backs up it from one channel into the next" (seed: u32) {
  var rng = random.new(seed)
  (north, south) = winding_river(edit rng).cut_at(2 + rng.below(4))
  whole = Winding { ..north, course: north.course + south.course[1..] }
  setback = whole.half_width + each(0, 40, 9_000)
  district = Sketch {
    rows: List.filled_by(6, row => ["19 ", "23 ", "23 ", "23 ", "23 ", "23 "][row].repeat(6)),
    channel: south.outline(),
    khals: [north.outline()],
    crests: [whole.beside(-setback), whole.beside(setback)],
  }

  expect district.reply((2_500, 500)) == flooded
}

test "a khal that ends on a slanting bank is joined to it, unless an embankment is between" (
  seed: u32,
) {
  var rng = random.new(seed)
  (top, bottom) = (1_000 + rng.below(400), 1_000 + rng.below(400))
  bank: List<Dot> = [(top, 0), (bottom, 3_000)]
  (y, width) = (1_100 + rng.below(600), 20 + rng.below(200))
  mouth = [y + width, y].map(at => (top + (bottom - top) * at / 3_000 + rng.below(2), at))
  district = Sketch {
    rows: List.filled(3, "15 23 23 19"),
    channel: bank + [(0, 3_000), (0, 0)],
    khals: [mouth + [(3_600, 1_450), (3_600, 1_550)]],
  }

  house = (3_500, 2_500)
  expect district.reply(house) == flooded

  // The river's bank may be drawn a little behind the embankment.
  shift = each(-10, 0)
  closed = Sketch { ..district, crests: [bank.map(((x, at)) => (x + shift, at))] }
  expect closed.reply(house) == dry

  // One that leaves a gap at the mouth doesn't close it.
  gapped = Sketch { ..district, crests: [[bank[0], mouth[1]], [mouth[0], bank[1]]] }
  expect gapped.reply(house) == flooded
}

test "an embankment across a khal's mouth holds until the river is above it" {
  district = Sketch {
    ..khal_through_ridge(1_200, 1_200),
    rows: List.filled(3, "15 30 30 19"),
    crests: [[(1_200, 0), (1_200, 3_000)]],
  }

  expect district.reply((3_500, 2_500), level: 24) == dry
  expect district.reply((3_500, 2_500), level: 25).starts_with("FLOOD")
}

test "a khal that ends on a slanting embankment lets nothing through at its corners" {
  district = Sketch {
    rows: List.filled(8, "19 19 19 19 19 19 19 19"),
    channel: [(4_484, 9_000), (3_669, -1_000), (5_669, -1_000), (6_484, 9_000)],
    khals: [[(400, 4_550), (4_230, 5_876), (4_221, 5_776), (400, 4_450)]],
    crests: [[(4_484, 9_000), (3_669, -1_000)]],
  }

  expect district.reply((500, 7_500)) == dry
}

test "an embankment between two channels holds where all three end at the edge of the map" {
  district = Sketch {
    rows: List.filled(2, "23 19 19"),
    channel: box((300, 0), (700, 2_000)),
    khals: [box((700, 0), (1_700, 2_000))],
    crests: [[(700, 0), (700, 2_000)]],
  }

  expect district.reply((2_500, 500)) == dry
}

test "a flood in a khal doesn't go straight down it, where its narrow channels join" {
  upper = box((1_400, 400), (3_300, 600))
  lower = box((3_300, 400), (5_600, 600))
  district = Sketch { rows: ["15 19 23 23 23 19"], channel: filling(0, 0), khals: [upper, lower] }

  expect district.reply((5_500, 900)) == flooded
  expect Sketch { ..district, stretches: [(1, 2)] }.reply((5_500, 900)) == dry
}
