// How a flood gets lower and later down the valley, with `follow_valley`.
import server/scenarios { move_clock }
import ../map_file { Embankment, RoadEntry }
import ./plan { channel_at, Gauge, gauge_at, Plan, stretch }
import ./scene { restart_with, send, supply, with_plan }

with scenarios

// Its six rows and four columns are counted from 1, and from the north-west.
const valley = Plan {
  rows: ["10 20 20 20", "10 20 20 20", "10 19 19 19", "10 19 19 19", "10 18 18 18", "10 18 18 18"],
  follow_valley: true,
  stations: [
    gauge_at("up"),
    channel_at("top", 1, north: 25.006, south: 25.004),
    channel_at("mid", 1, north: 25.004, south: 25.002),
    channel_at("low", 1, north: 25.002, south: 25.0),
  ],
  stretches: [
    stretch("up", "top"),
    stretch("top", "mid", (120, 180), fall: 1),
    stretch("mid", "low", (120, 180), fall: 1),
  ],
}

// Lets 33 hours of low water go by, with a reading every three hours, and the crest if there's one.
fn live_through_history(has_khal: Bool, crest_hours_ago: Int? = none) {
  for step in 0..11 {
    level = if 33 - 3 * step == crest_hours_ago { "21.00" } else { "17.00" }
    supply("up", 0m, level)
    if has_khal { supply("hill", 0m, "16.00") }
    move_clock(3h)
  }
}

fn with_valley(plan: Plan, newest: Str?, scenario: fn()) {
  with_plan(plan, () => {
    live_through_history(has_khal: plan.stations.any(station => station.name == "khal"))
    if newest is some(metres) { supply("up", 0m, metres) }
    scenario()
  })
}

fn ask_in_valley(row: Int, column: Int, limit: Str = "") -> Text {
  send("WHEN 25.00{6 - row}5 89.00{column - 1}5{limit}")
}

const at_the_bottom = "FLOOD age=0m arrives=11h-18h depth=1.00m"

test "a flood is lower and later down the valley, for as long as the map says so" {
  with_valley(valley, none, () => {
    expect ask_in_valley(6, 2) == "CLEAR age=3h for=11h road=none"

    supply("up", 0m, "21.00")
    expect ask_in_valley(1, 2) == "FLOOD age=0m arrives=7h-12h depth=1.00m road=none"
    expect ask_in_valley(3, 2) == "FLOOD age=0m arrives=9h-15h depth=1.00m road=none ponded=2.00m"
    expect ask_in_valley(6, 2) == "{at_the_bottom} road=none ponded=3.00m"
    expect ask_in_valley(6, 2, " 60") == "{at_the_bottom} road=none"

    restart_with(Plan { ..valley, follow_valley: false })
    expect ask_in_valley(6, 2) == "FLOOD age=0m arrives=7h-12h depth=3.00m road=none"

    restart_with(valley)
    expect ask_in_valley(6, 2) == "{at_the_bottom} road=none ponded=3.00m"
  })
}

test "a mound that only ponded water would cover is to be watched, and a higher one is clear" {
  with_valley(Plan { ..valley, rows: valley.rows[..5] + ["10 18 19 21.5"] }, "21.00", () => {
    expect ask_in_valley(6, 3) == "WATCH age=0m road=none ponded=2.00m"
    expect ask_in_valley(6, 4) == "CLEAR age=0m for=14h road=none"
  })
}

test "an embankment down the valley holds until the lowered water tops it" {
  upper: List<Text> = ["10 20 24 24", "10 20 24 24", "10 19 24 24", "10 19 24 24"]
  plan = Plan {
    ..valley,
    rows: upper + valley.rows[4..],
    embankments: [Embankment { crest: [(24.9, 89.002, 19.5), (25.1, 89.002, 19.5)] }],
  }

  (metres, reply) = each(
    ("21.00", "WATCH age=0m road=none ponded=3.00m"),
    ("21.60", "FLOOD age=0m arrives=11h-18h depth=1.60m road=none ponded=3.60m"),
  )
  with_valley(plan, metres, () => { expect ask_in_valley(6, 3) == reply })
}

const high_bank = Plan {
  ..valley,
  rows: ["10 20 20 20", "10 20 20 20", "10 24 19 19", "10 24 19 19", "10 24 18 18", "10 24 18 18"],
}

test "water that leaves the river at the top still falls as it comes down over the land" {
  with_valley(high_bank, "21.00", () => {
    expect ask_in_valley(6, 3) == "{at_the_bottom} road=none ponded=3.00m"
  })
}

test "a crest stays until it has passed that part of the valley and drained" {
  with_plan(high_bank, () => {
    live_through_history(has_khal: false, crest_hours_ago: 30)
    expect ask_in_valley(6, 3) == "FLOOD age=30h arrives=now depth=1.00m road=none"

    // It stands for 4 hours, travels for up to 18, and takes 12 more to drain.
    for wait in [1h, 3h] {
      move_clock(wait)
      supply("up", 0m, "17.00")
    }

    expect ask_in_valley(6, 3) == "FLOOD age=34h arrives=now depth=1.00m road=none"
    move_clock(1m)
    expect ask_in_valley(6, 3) == "CLEAR age=1m for=13h59m road=none"
  })
}

const up_the_valley = RoadEntry {
  shelter: "School",
  surface: [(25.0005, 89.0025, 20.5), (25.0055, 89.0025, 20.5)],
}

test "a road up the valley is cut before the home floods" {
  with_valley(Plan { ..valley, roads: [up_the_valley] }, "21.00", () => {
    expect ask_in_valley(6, 3) == "{at_the_bottom} road=cut:7h shelter=School ponded=3.00m"
    expect ask_in_valley(6, 3, " 79") == "{at_the_bottom} road=cut:7h shelter=School"
    expect ask_in_valley(6, 3, " 66") == "{at_the_bottom} road=cut:7h"
  })
}

test "a road that only ponded water would cut is to be watched" {
  road = RoadEntry {
    shelter: "School",
    surface: [(25.0005, 89.0035, 19.5), (25.0005, 89.0015, 19.5)],
  }

  plan = Plan { ..valley, rows: valley.rows[..5] + ["10 18 18 21.5"], roads: [road] }
  with_valley(plan, "21.00", () => {
    expect ask_in_valley(6, 4) == "CLEAR age=0m for=14h road=watch shelter=School"
  })
}

test "a suspect reading ponds no deeper than the highest level, and cuts the road as that would" {
  var plan = Plan { ..valley, roads: [up_the_valley] }
  plan.stations[0].gauge = Gauge { highest_level: 21 }
  with_valley(plan, "210.00", () => {
    expect ask_in_valley(6, 3) == "{at_the_bottom} road=cut:7h shelter=School ponded=3.00m"
  })
}

test "a flood that comes down a khal still falls with its own valley" {
  plan = Plan {
    ..valley,
    rows: [
      "10 20 15 20", "10 20 15 20", "10 19 15 19", "10 19 15 19", "10 18 15 18", "10 18 15 18",
    ],
    stations: valley.stations + [gauge_at("hill"), channel_at("khal", 3, north: 25.006)],
    stretches: valley.stretches + [stretch("hill", "khal")],
  }

  with_valley(plan, "21.00", () => {
    expect ask_in_valley(6, 4) == "{at_the_bottom} road=none ponded=3.00m"
  })
}

test "a cell that's as near to two channels is beside the one that's listed first" {
  var plan = copy valley
  plan.rows[2] = "24 19 19 19"
  plan.stations[2] = channel_at("mid", 1, north: 25.003, south: 25.002)
  with_valley(plan, "21.00", () => {
    expect ask_in_valley(3, 2) == "FLOOD age=0m arrives=7h-12h depth=2.00m road=none"
    expect ask_in_valley(4, 2) == "FLOOD age=0m arrives=9h-15h depth=1.00m road=none ponded=2.00m"
  })
}
