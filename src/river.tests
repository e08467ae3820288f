fn station(name: Str, gauge: Size? = none) -> Station { Station { name, gauge } }

fn stretch(
  from: Str,
  to: Str,
  fastest: Minutes = 60,
  slowest: Minutes = 90,
  fall: Drop = 1,
) -> Stretch {
  Stretch { from, to, fastest_minutes: fastest, slowest_minutes: slowest, fall }
}

fn problem_with(stations: [Station], stretches: [Stretch]) -> Text {
  _ = trace_feeds(stations, stretches) catch e { return e.problem }
  "none"
}

test "times and falls add up downstream, from every gauge above" {
  feeds = trace_feeds(
    [station("top", 0), station("middle", 1), station("bottom")],
    [stretch("middle", "bottom", 10, 20, 0.25), stretch("top", "middle")],
  )
  expect feeds[0].keys() == [0]
  expect feeds[1].get(1) == no_travel
  expect feeds[2].get(0) == Travel { fastest: 70, slowest: 110, fall: 1.25 }
  expect feeds[2].get(1) == Travel { fastest: 10, slowest: 20, fall: 0.25 }
}

test "where two branches join, the window spans both and the level is the higher" {
  feeds = trace_feeds(
    [station("top", 0), station("loop"), station("bottom")],
    [stretch("top", "loop"), stretch("loop", "bottom"), stretch("top", "bottom", 30, 40, 2.5)],
  )
  expect feeds[2].get(0) == Travel { fastest: 30, slowest: 180, fall: 2 }
}

test "a river that makes no sense is refused" {
  top = station("top", 0)
  expect problem_with([top, top], []) == "two stations are called top"
  expect problem_with([top, station("side")], []) == "there's no gauge at or above side"
  expect problem_with([top], [stretch("top", "sea")]).contains("sea, which isn't a station")
  expect problem_with([top], [stretch("top", "top")]).contains("listed before")
  expect problem_with(
    [top, station("a"), station("b")],
    [stretch("top", "a", slowest: 525_600), stretch("a", "b")],
  ).contains("too long")
}

const fork_and_loop: List<Station> = [
  station("top", 0),
  station("fork"),
  station("loop"),
  station("bottom"),
]

fn descents_from_fork(stretches: [Stretch]) -> Map<Text, Descent> {
  feeds = trace_feeds(fork_and_loop, stretches)
  descents_from(fork_and_loop[1], feeds[1], fork_and_loop, stretches)
}

test "water that has passed a station goes on by the least fall and the widest window from there" {
  descents = descents_from_fork([
    stretch("loop", "bottom"),
    stretch("fork", "loop"),
    stretch("fork", "bottom", 30, 40, 2.5),
    stretch("top", "fork"),
    stretch("top", "bottom", 1, 999, 0),
  ])
  expect descents.keys() == ["fork", "loop", "bottom"]
  expect descents.values().map(descent => descent.fall) == [0, 1, 2]
  expect descents["fork"].feeds.get(0) == Travel { fastest: 60, slowest: 90, fall: 1 }
  expect descents["bottom"].feeds.get(0) == Travel { fastest: 90, slowest: 270, fall: 3 }
}

test "a descent that falls too far is refused, though another way there falls less" {
  stretches = [
    stretch("top", "fork", fall: 9_000),
    stretch("fork", "loop"),
    stretch("top", "loop"),
    stretch("loop", "bottom", fall: 500),
  ]
  expect problem_with(fork_and_loop, stretches) == "none"
  expect descents_from_fork(stretches) fails BadMap { .. }
}
