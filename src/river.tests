fn station(name: Str, gauge: Size? = none) -> Station { Station { name, gauge } }

fn stretch(
  from: Str,
  to: Str,
  fastest: Minutes = 60,
  slowest: Minutes = 90,
  fall: Drop = 1,
) -> Stretch {
  Stretch { from, to, fastest_minutes: fastest, slowest_minutes: slowest, fall }
}

fn problem_with(stations: [Station], stretches: [Stretch]) -> Text {
  _ = trace_feeds(stations, stretches) catch e { return e.problem }
  "none"
}

test "times and falls add up downstream, from every gauge above" {
  feeds = trace_feeds(
    [station("top", 0), station("middle", 1), station("bottom")],
    [stretch("middle", "bottom", 10, 20, 0.25), stretch("top", "middle")],
  )
  expect feeds[0].keys() == [0]
  expect feeds[1].get(1) == no_travel
  expect feeds[2].get(0) == Travel { fastest: 70, slowest: 110, fall: 1.25 }
  expect feeds[2].get(1) == Travel { fastest: 10, slowest: 20, fall: 0.25 }
}

test "where two branches join, the window spans both and the level is the higher" {
  feeds = trace_feeds(
    [station("top", 0), station("loop"), station("bottom")],
    [stretch("top", "loop"), stretch("loop", "bottom"), stretch("top", "bottom", 30, 40, 2.5)],
  )
  expect feeds[2].get(0) == Travel { fastest: 30, slowest: 180, fall: 2 }
}

test "a river that makes no sense is refused" {
  top = station("top", 0)
  expect problem_with([top, top], []) == "two stations are called top"
  expect problem_with([top, station("side")], []) == "there's no gauge at or above side"
  expect problem_with([top], [stretch("top", "sea")]).contains("sea, which isn't a station")
  expect problem_with([top], [stretch("top", "top")]).contains("listed before")
  expect problem_with(
    [top, station("a"), station("b")],
    [stretch("top", "a", slowest: 525_600), stretch("a", "b")],
  ).contains("too long")
}
