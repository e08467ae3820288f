// Which channel's level a place or an embankment has, with `follow_valley`.
import ../units { Level }
import ./sketch { box, Dot, dry, filling, flooded, flooded_to, Sketch }

// The river has a channel at each end of the row, and the eastern one is a metre lower.
fn falling_east(row: Str, wall_x: Int) -> Sketch {
  Sketch {
    rows: [row],
    channel: filling(0, 0),
    khals: [filling(row.words().count() - 1, 0)],
    stretches: [(0, 1)],
    fall: 1,
    crests: [[(wall_x, -1_000), (wall_x, 2_000)]],
  }
}

test "a house beside an embankment has the level of the cell that gives it its ground" {
  (row, reply) = each(
    ("15 19 18 30", flooded_to("3.00", ponded: "4.00")),
    ("15 18 19 30", flooded_to("4.00")),
    ("15 19 19 30", flooded_to("2.00", ponded: "3.00")),
  )
  expect falling_east(row, 2_200).reply((2_100, 500)) == reply
}

test "an embankment is judged by the level in the cell that the water goes over it into" {
  // It stands within the last cell that's beside the first channel, or at its edge, or in the next.
  (wall_x, holds_until) = each((2_900, Level(24)), (3_000, Level(25)), (3_100, Level(25)))
  district = falling_east("15 19 19 19 30 15", wall_x)
  expect not district.reply((3_500, 500), holds_until).starts_with("FLOOD")
  expect district.reply((3_500, 500), holds_until + 0.01).starts_with("FLOOD")
}

test "where two narrow channels join, an embankment is judged by the level in the one that's entered" {
  upper = box((1_400, 400), (3_000, 600))
  lower = box((3_000, 400), (5_600, 600))
  district = Sketch {
    rows: ["15 19 30 30 30 19", "30 30 30 30 30 30", "30 30 30 30 15 30"],
    channel: filling(0, 0),
    khals: [upper, lower, filling(4, 2)],
    stretches: [(0, 3)],
    fall: 1,
    crests: [[(3_000, -1_000), (3_000, 3_000)]],
  }

  watch = "WATCH age=0m road=none ponded=6.00m"
  expect district.reply((5_500, 900), level: 25) == watch

  flood = flooded_to("5.01", ponded: "6.01")
  expect district.reply((5_500, 900), level: 25.01) == flood
}

test "land is beside a narrow channel even where that holds no cell's centre" {
  // The next channel holds a centre only in the far east, and runs west from there to the third
  // cell.
  district = Sketch {
    rows: ["15 19 19 19 19 19 19 19"],
    channel: filling(0, 0),
    khals: [[(2_100, 100), (7_900, 100), (7_900, 900), (7_100, 900), (7_100, 200), (2_100, 200)]],
    stretches: [(0, 1)],
    fall: 1,
  }

  lowered = flooded_to("2.00", ponded: "3.00")
  expect district.replies([(1_500, 500), (2_500, 500)]) == [flooded, lowered]
}

test "an embankment doesn't change which channel a cell is beside" {
  // Both channels run through the middle row, and the tie goes to the first.
  district = Sketch {
    rows: List.filled(3, "24 15 19 19"),
    channel: box((1_000, 0), (2_000, 1_300)),
    khals: [box((1_000, 1_300), (2_000, 3_000))],
    stretches: [(0, 1)],
    fall: 1,
    crests: each<List<List<Dot>>>([], [[(900, -1_000), (900, 4_000)]]),
  }

  expect district.reply((3_500, 1_500)) == flooded
}

test "a barrier that's higher than any level, once the fall is added, still lets nothing past" {
  district = Sketch { ..falling_east("15 19 9000 30", -500), fall: 9_500 }
  expect district.reply((2_500, 500), level: 9_000) == dry
}
