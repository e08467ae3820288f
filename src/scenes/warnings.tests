// How a warning comes and goes as a crest travels down the river.
import server/scenarios { move_clock }
import ./scene { report, report_quiet_day, school, send, time_ago, village, with_example }
import ./two_rivers { far_village, report_both_low, town, with_two_rivers }

with scenarios

test "a flood comes, passes the gauge, arrives and drains" {
  with_example(() => {
    expect send(village) == "UNKNOWN age=unknown readings=missing road=unknown {school}"
    report_quiet_day()
    expect send(village) == "CLEAR age=1h for=9h road=open {school}"

    _ = report("border", time_ago(30m), "23.20")
    expect send(village) == "WATCH age=30m road=cut:9h {school}"

    _ = report("border", time_ago(0m), "23.65")
    expect send(village) == "FLOOD age=0m arrives=9h30m-12h depth=1.25m road=cut:9h {school}"

    // The hollow in the upland is lower than the village, but the water has no way in.
    expect send("WHEN 25.308 89.604") == "CLEAR age=0m for=10h road=open {school}"

    for hours in 3..=27 by 3 {
      move_clock(3h)
      _ = report("border", time_ago(0m), "21")
      expect send(village).starts_with("FLOOD age={hours}h ")
    }

    expect send(village) == "FLOOD age=27h arrives=now depth=1.25m road=cut:now {school}"
    move_clock(2h)
    expect send(village) == "CLEAR age=2h for=8h road=open {school}"
  })
}

test "the road can be cut while the village stays dry" {
  with_example(() => {
    report_quiet_day()
    _ = report("border", time_ago(30m), "22.60")
    expect send(village) == "CLEAR age=30m for=9h30m road=watch {school}"

    _ = report("border", time_ago(0m), "22.61")
    expect send(village) == "CLEAR age=0m for=10h road=cut:9h30m {school}"
    expect send("WHEN 25.315 89.639").ends_with(" road=none")
  })
}

test "a crest is kept until it has passed the furthest village, though it has left the nearest" {
  with_two_rivers(() => {
    _ = report("border", time_ago(1m), "22")
    for hours in 0..=17 {
      report_both_low(0m)
      expect send(town).starts_with(if hours < 4 + 2 + 1 { "FLOOD" } else { "CLEAR" })
      expect send(far_village).starts_with(if hours < 4 + 12 + 1 { "FLOOD" } else { "CLEAR" })
      move_clock(1h)
    }
  })
}

test "a gauge's reading travels by its own stretches" {
  with_two_rivers(() => {
    _ = report("hill", time_ago(0m), "23.50")
    expect send(town) == "FLOOD age=0m arrives=10m-1h30m depth=1.50m road=none"
    expect send(far_village) == "FLOOD age=0m arrives=9h10m-11h30m depth=1.50m road=none"
  })
}
