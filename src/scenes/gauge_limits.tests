// Readings that are below a gauge's `lowest_level`, and suspect ones above its `highest_level`.
import server/scenarios { move_clock, power_loss, set_disk_fault, start }
import ../units { Level }
import ./plan { Gauge, hill, lowland, Plan, small_map }
import ./scene {
  every_three_hours, report, report_quiet_day, restart_with, school, send, signed, supply, time_ago,
  village, with_example, with_low_water, with_plan,
}

with scenarios

fn down_to(lowest: Level) -> Plan { small_map(Gauge { lowest_level: lowest }) }

fn up_to(highest: Level) -> Plan {
  small_map(Gauge { lowest_level: 15, highest_level: highest })
}

const until_six_hours_ago = every_three_hours(newest: 6)

test "a dead sensor's report is refused, and gives no all-clear" {
  with_low_water(down_to(12), until_six_hours_ago, () => {
    at = time_ago(3h)
    for metres in ["-99.99", "11.99"] { expect report("up", at, metres) == "ERR low" }
    expect send(lowland) == "UNKNOWN age=6h readings=missing road=none"

    expect report("up", at, "12.00") == "OK up {at}"
    expect send(lowland) == "CLEAR age=3h for=7h road=none"
  })
}

test "a saved reading counts as missing for as long as the map puts it too low" {
  with_low_water(small_map(), until_six_hours_ago, () => {
    at = time_ago(3h)
    expect report("up", at, "0.00") == "OK up {at}"
    expect send(lowland) == "CLEAR age=3h for=7h road=none"

    restart_with(down_to(12))
    expect send(lowland) == "UNKNOWN age=6h readings=missing road=none"

    // It's still saved, even once the gauge's readings have been written again.
    expect report("up", at, "17.00") == "ERR conflict"
    supply("up", 7h, "17.00")
    restart_with(small_map())
    expect send(lowland) == "CLEAR age=3h for=7h road=none"
  })
}

test "a report that's too low corrects nothing, and only a conflict is found after that" {
  with_low_water(down_to(12), until_six_hours_ago, () => {
    at = time_ago(3h)
    expect report("up", at, "22.00") == "OK up {at}"
    for revision in [0, 1] { expect report("up", at, "0.00", revision) == "ERR low" }
    expect send(lowland).starts_with("FLOOD")

    expect send("LEVEL up {at} 0.00 1 00") == "ERR signature"
    expect report("up", at, "-500.01") == "ERR malformed"
    expect report("river", at, "0.00") == "ERR gauge"
    expect report("up", time_ago(-2m), "0.00") == "ERR future"
    expect report("up", time_ago(29h), "0.00") == "ERR expired"
  })
}

fn report_suspect(age: Duration, metres: Str, revision: Int = 0) {
  at = time_ago(age)
  expect report("up", at, metres, revision) == "OK up {at} suspect"
}

test "a reading that's exactly at the highest level isn't suspect" {
  with_low_water(up_to(25), () => {
    at = time_ago(0m)
    expect report("up", at, "25.00") == "OK up {at}"
    expect send(lowland) == "FLOOD age=0m arrives=7h-12h depth=5.00m road=none"
    expect send(hill) == "CLEAR age=0m for=10h road=none"
  })
}

test "a suspect report is saved, and is repeated and corrected like any other" {
  with_low_water(up_to(25), () => {
    at = time_ago(0m)
    for _ in 0..2 { report_suspect(0m, "210.00") }

    power_loss()
    start([])
    expect report("up", at, "21.00") == "ERR conflict"
    expect report("up", at, "21.00", revision: 1) == "OK up {at}"
    expect report("up", at, "210.00") == "ERR conflict"
    expect send(lowland) == "FLOOD age=0m arrives=7h-12h depth=1.00m road=none"
    expect send(hill) == "CLEAR age=0m for=10h road=none"
  })
}

test "a report that's too high gets any refusal that it would otherwise" {
  with_low_water(up_to(25), () => {
    at = time_ago(0m)
    expect report("up", time_ago(-1h), "210.00") == "ERR future"
    expect report("up", time_ago(30h), "210.00") == "ERR expired"
    expect send(signed("LEVEL up {at} 210.00 0", key: "somebody else's key")) == "ERR signature"
    expect report("up", at, "14.99") == "ERR low"
    expect report("up", at, "9000.01") == "ERR malformed"
    expect report("river", at, "210.00") == "ERR gauge"
    expect report("up", time_ago(3h), "210.00") == "ERR conflict"
    set_disk_fault(:full)
    expect report("up", at, "210.00") == "ERR unsaved"
    expect send(lowland) == "CLEAR age=3h for=7h road=none"
  })
}

test "a highest level may equal the lowest, or stand alone, or be left out" {
  (plan, metres, ending) = each<(Plan, Str, Str)>(
    (up_to(15), "15.00", ""),
    (up_to(15), "15.01", " suspect"),
    (small_map(Gauge { highest_level: 25 }), "-500.00", ""),
    (small_map(Gauge { highest_level: 25 }), "25.01", " suspect"),
    (small_map(), "9000.00", ""),
  )
  with_plan(plan, () => {
    at = time_ago(0m)
    expect report("up", at, metres) == "OK up {at}{ending}"
  })
}

test "suspect readings count as missing" {
  with_low_water(up_to(25), until_six_hours_ago, () => {
    report_suspect(3h, "25.01")
    report_suspect(0m, "210.00")
    expect send(hill) == "UNKNOWN age=6h readings=missing road=none"
    expect send(lowland) == "FLOOD age=0m readings=missing arrives=4h-9h depth=5.00m road=none"
  })
}

test "a river above the highest level is no shallower than at it, and no deeper" {
  with_low_water(up_to(25), () => {
    report_suspect(0m, each("25.01", "210.00", "9000.00"))
    expect send(lowland) == "FLOOD age=0m arrives=7h-12h depth=5.00m road=none"

    // The hill is answered as if that reading had never come.
    expect send(hill) == "CLEAR age=3h for=7h road=none"
    move_clock(1h + 1m)
    expect send(hill) == "UNKNOWN age=4h1m readings=missing road=none"
  })
}

test "a mistyped correction doesn't turn a warning into an all-clear" {
  (highest, warning) = each<(Level, Str)>(
    (20, "WATCH age=0m road=none"),
    (22, "FLOOD age=0m arrives=7h-12h depth=2.00m road=none"),
  )
  with_low_water(up_to(highest), () => {
    supply("up", 0m, "{highest}")
    expect send(lowland) == warning

    report_suspect(0m, "220.00", revision: 1)
    expect send(lowland) == warning
  })
}

test "a saved reading is judged by the highest level of the map in use" {
  with_low_water(down_to(15), until_six_hours_ago, () => {
    at = time_ago(0m)
    flooded = "FLOOD age=0m readings=missing arrives=4h-12h depth=5.00m road=none"
    expect report("up", at, "35.00") == "OK up {at}"
    expect send(hill) == flooded

    restart_with(up_to(25))
    expect send(hill) == "UNKNOWN age=6h readings=missing road=none"
    report_suspect(0m, "35.00")

    restart_with(up_to(40))
    expect send(hill) == flooded
  })
}

test "a gauge that's stuck too high is still as old as its last believed reading" {
  with_low_water(up_to(25), () => {
    for hours in 3..=48 by 3 {
      report_suspect(0m, "99.99")
      if hours > 4 {
        expect send(hill) == "UNKNOWN age={hours}h readings=missing road=none"
      }

      move_clock(3h)
    }
  })
}

test "in the example, a slipped decimal point is pointed out, and leaves the upland dry" {
  with_example(() => {
    report_quiet_day()
    at = time_ago(20m)
    expect report("border", at, "236.5") == "OK border {at} suspect"
    expect send(village) == "FLOOD age=20m arrives=9h-11h40m depth=3.60m road=cut:9h {school}"
    expect send("WHEN 25.308 89.604") == "WATCH age=20m road=watch {school}"

    expect report("border", at, "23.65", revision: 1) == "OK border {at}"
    expect send(village) == "FLOOD age=20m arrives=9h-11h40m depth=1.25m road=cut:9h {school}"
  })
}
