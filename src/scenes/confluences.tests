// How a flood gets from one channel into another.
import server/scenarios
import ./plan { channel_at, gauge_at, Plan, stretch }
import ./scene { send, supply, supply_spate, supply_steady, with_low_water, with_plan, with_spate }

with scenarios

// Each map here has three equal rows. Its columns are counted from 1.
fn ask_about(column: Int) -> Text { send("WHEN 25.0015 89.00{column - 1}5") }

test "a gauge with no channel of its own is used once a stretch leads to one" {
  plan = Plan {
    rows: List.filled(3, "15 19 19"),
    stations: [gauge_at("up"), gauge_at("lost"), channel_at("main", 1)],
    stretches: [stretch("up", "main"), stretch("lost", "main")],
  }

  with_plan(plan, () => {
    supply("lost", 0m, "25.00")
    expect ask_about(2).starts_with("FLOOD")
  })
}

// A khal lies between the main river and the fourth column, and a ridge between that and the sixth.
fn with_khal(scenario: fn()) {
  plan = Plan {
    rows: List.filled(3, "15 19 15 19 24 18"),
    stations: [gauge_at("up"), gauge_at("hill"), channel_at("main", 1), channel_at("khal", 3)],
    stretches: [stretch("up", "main"), stretch("hill", "khal")],
  }

  with_plan(plan, () => {
    supply_steady("hill", "16.00")
    scenario()
  })
}

test "a small river doesn't stop a big flood, though a ridge does" {
  with_khal(() => {
    supply_steady("up", "17.00")
    expect ask_about(4) == "CLEAR age=3h for=7h road=none"

    supply_spate()
    expect ask_about(4) == "FLOOD age=0m arrives=7h-12h depth=3.00m road=none"
    expect ask_about(6) == "CLEAR age=3h for=7h road=none"
  })
}

test "land beyond a small river isn't clear until the big one has been heard from" {
  with_khal(() => {
    expect ask_about(4) == "UNKNOWN age=unknown readings=missing road=none"
  })
}

test "the main river backs up its tributary" {
  plan = Plan {
    rows: List.filled(3, "15 15 19"),
    stations: [gauge_at("up"), gauge_at("hill"), channel_at("khal", 2), channel_at("main", 1)],
    stretches: [stretch("up", "main"), stretch("hill", "khal"), stretch("khal", "main", (60, 60))],
  }

  with_spate(plan, () => {
    supply_steady("hill", "16.00")
    expect ask_about(3) == "FLOOD age=0m arrives=7h-12h depth=3.00m road=none"
  })
}

test "water that backs up to a fork goes down the other branch only by its stretch" {
  plan = Plan {
    rows: List.filled(3, "15 15 15 16"),
    stations: [
      gauge_at("up"),
      channel_at("fork", 2),
      channel_at("main", 1),
      channel_at("branch", 3),
    ],
    stretches: [
      stretch("up", "fork"),
      stretch("fork", "main", (60, 60)),
      stretch("fork", "branch", (60, 60), fall: 2),
    ],
  }

  with_low_water(plan, () => {
    expect ask_about(4) == "CLEAR age=3h for=8h road=none"

    supply_spate()
    expect ask_about(4) == "FLOOD age=0m arrives=8h-13h depth=4.00m road=none"
  })
}
