// Readings that are lost, overdue or too far apart.
import server/scenarios { move_clock }
import ./plan { Gauge, lowland, Plan, small_map }
import ./scene {
  report, report_quiet_day, school, send, supply, supply_spate, time_ago, village, with_example,
  with_low_water,
}
import ./two_rivers { town, with_two_rivers }

with scenarios

test "a lost reading or a silent gauge takes away the all-clear" {
  with_example(() => {
    report_quiet_day(except: 4)
    expect send(village) == "UNKNOWN age=1h readings=missing road=unknown {school}"

    _ = report("border", time_ago(13h), "21")
    expect send(village).starts_with("CLEAR")

    move_clock(3h + 1m)
    expect send(village) == "UNKNOWN age=4h1m readings=missing road=unknown {school}"
  })
}

test "each gauge is overdue by its own limit" {
  with_two_rivers(() => {
    expect send(town) == "CLEAR age=1h for=10m road=none"
    move_clock(1m)
    expect send(town) == "UNKNOWN age=1h1m readings=missing road=none"

    // The first of these is a minute late, and the second fills the gap that it leaves.
    _ = report("hill", time_ago(0m), "16")
    expect send(town) == "UNKNOWN age=1h1m readings=missing road=none"
    _ = report("hill", time_ago(1m), "16")
    expect send(town) == "CLEAR age=1h1m for=19m road=none"
  })
}

// The gauge has been read every hour until an hour ago, but the reading of five hours ago is lost.
const one_lost = List.filled_by(25, i => 1h * (i + 1)).filter(age => age != 5h)

fn allowing(gap: Int) -> Plan { small_map(Gauge { max_gap_minutes: gap }).either_way() }

test "readings that are a minute too far apart leave a gap, until the lost one is sent" {
  with_low_water(allowing(119), one_lost, () => {
    supply("up", 0m, "17.00")
    expect send(lowland) == "UNKNOWN age=0m readings=missing road=none"

    supply("up", 5h, "17.00")
    expect send(lowland) == "CLEAR age=0m for=10h road=none"
  })
}

test "readings that are exactly as far apart as is allowed leave no gap" {
  with_low_water(allowing(120), one_lost, () => {
    supply("up", 0m, "17.00")
    expect send(lowland) == "CLEAR age=0m for=10h road=none"
  })
}

test "a flood is told with a gap of one minute, as with any other" {
  with_low_water(allowing(119), one_lost, () => {
    supply_spate()
    expect send(lowland) == "FLOOD age=0m readings=missing arrives=9h-12h depth=2.00m road=none"
  })
}
