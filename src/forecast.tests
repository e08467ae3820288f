import ./flood { Gauge, Travel }
import ./helpers { conditions_at, gauge_with, village }
import ./units { Level }

// Hourly readings, which end at minute 1,000 and go back far enough for the village.
fn steady(level: Level) -> List<(Minute, Level)> {
  List.filled_by(7, hour => (Minute(640 + 60 * hour), level))
}

fn forecast_at(now: Minute, gauges: List<Gauge>, place: Place = village) -> Forecast {
  for_place(place, conditions_at(now, gauges), 0.30)
}

const between_rivers = Place {
  ..village,
  threats: village.threats
    + [Threat { gauge: 1, travel: Travel { fastest: 30, slowest: 50, fall: 0 }, barrier: 25 }],
}

test "a low river is clear for as long as its next rise would take to come" {
  expect forecast_at(1_010, [gauge_with(steady(20.7))])
    == Forecast { outlook: :clear(1_180), read_at: 1_000, is_complete: true }
}

test "a river within the margin is to be watched" {
  expect forecast_at(1_010, [gauge_with(steady(each(20.71, 21)))]).outlook == :watch
}

test "the all-clear ends as soon as a reading is overdue" {
  expect forecast_at(1_060, [gauge_with(steady(19))]).outlook is :clear(_)
  expect forecast_at(1_061, [gauge_with(steady(19))])
    == Forecast { outlook: :unknown, read_at: 1_000, is_complete: false }
}

test "losing any one reading takes away the all-clear, since it might have been a crest" {
  var levels = steady(19)
  _ = levels.remove(each(0..7))
  expect forecast_at(1_010, [gauge_with(levels)]).outlook == :unknown
}

test "a gap of any length matters until its water would have passed and drained" {
  // The village's water takes up to 240 minutes to come, and 100 to drain.
  (apart, ended_ago) = (each(59..=63), each(0, 1, 200, 339, 340, 341))
  now = 1_000 + apart + ended_ago
  resumed =
    List.filled_by(ended_ago / 60 + 1, hour => (Minute(1_000 + apart + 60 * hour), Level(19)))
  levels = steady(19) + resumed
  expect (forecast_at(now, [gauge_with(levels)]).outlook is :clear(_))
    == (apart <= 60 or ended_ago >= 340)
}

test "a gauge that has never been read leaves the outlook unknown, but hides no flood" {
  expect forecast_at(1_010, [gauge_with(steady(19)), gauge_with([])], between_rivers)
    == Forecast { outlook: :unknown, read_at: none, is_complete: false }
  expect forecast_at(1_010, [gauge_with(steady(22)), gauge_with([])], between_rivers)
    is Forecast { outlook: :flood(_), read_at: some(1_000), is_complete: false, ponded: none }
}

test "an all-clear is as old as its quietest gauge" {
  gauges: List<Gauge> = [gauge_with(steady(19)), gauge_with(steady(19) + [(1_030, 19)])]
  expect forecast_at(1_040, gauges, between_rivers)
    == Forecast { outlook: :clear(1_060), read_at: 1_000, is_complete: true }
}

test "there's no all-clear after the clock is set back, or for a place that no gauge watches" {
  expect forecast_at(999, [gauge_with(steady(19))]).outlook == :unknown
  expect forecast_at(1_010, [], Place { ground: 18, threats: [] }).outlook == :unknown
}

test "a suspect reading in place of any one takes away the all-clear" {
  var levels = steady(19)
  levels[each(0..7)].1 = 20.01
  expect forecast_at(1_010, [gauge_with(levels, highest: 20)]).outlook == :unknown
}

test "a gauge whose only readings are suspect has no age" {
  expect forecast_at(1_010, [gauge_with(steady(190), highest: 20)])
    == Forecast { outlook: :unknown, read_at: none, is_complete: false }
}

// Saving it may have deleted a crest that matters again at the earlier time.
test "there's no all-clear while the clock is behind a suspect reading" {
  gauges: List<Gauge> = [gauge_with(steady(19) + [(1_020, 190)], highest: 20)]
  expect forecast_at(1_019, gauges).outlook == :unknown
  expect forecast_at(1_020, gauges)
    == Forecast { outlook: :clear(1_180), read_at: 1_000, is_complete: true }
}

// The village's water is a metre lower here, and two hours later. The gauge has to read over 22.
const down_the_valley = Place {
  ..village,
  threats: [
    Threat { gauge: 0, travel: Travel { fastest: 300, slowest: 360, fall: 2 }, barrier: 20 },
  ],
}

// Hourly readings of 19 up to minute 1,000, apart from those that are given.
fn valley_forecast(changes: [(Minute, Level)], valley_water: Place = down_the_valley) -> Forecast {
  levels = List.filled_by(10, hour => {
    at = Minute(460 + 60 * hour)
    changes.first_where(change => change.0 == at) else (at, Level(19))
  })

  exposure = Exposure { level_water: village, valley_water }
  for_exposure(exposure, conditions_at(1_000, [gauge_with(levels)]), 0.30)
}

test "the valley gives the flood and the time to wait, and level water the ponded depth" {
  expect valley_forecast([]).outlook == :clear(1_300)

  forecast = valley_forecast([(1_000, 23)])
  expect forecast.outlook
    == :flood(Flood { earliest: 1_240, latest: 1_360, depth: 3, read_at: 1_000 })
  expect forecast.ponded == 4
  expect valley_forecast([(1_000, 23)], valley_water: village).ponded is none
}

test "what only level water would flood or come near is to be watched" {
  watch = Forecast { outlook: :watch, read_at: 1_000, is_complete: true }
  expect valley_forecast([(1_000, 20.71)]) == watch
  expect valley_forecast([(1_000, 22)]) == Forecast { ..watch, ponded: 3 }

  // A newer reading that only comes within the margin gives the age.
  expect valley_forecast([(880, 22), (940, 21)]) == Forecast { ..watch, read_at: 940, ponded: 3 }
}

test "a crest stays for the valley's times, after it would have drained without them" {
  expect valley_forecast([(520, 23)]) is Forecast { outlook: :flood(_), ponded: none, .. }
  expect valley_forecast([(520, 22)])
    == Forecast { outlook: :watch, read_at: 520, is_complete: true }
  expect valley_forecast([(520, 22), (700, 21)]).read_at == 700
  expect valley_forecast([(460, 23)]).outlook is :clear(_)
}

test "a gap matters for the valley's times" {
  conditions = conditions_at(1_000, [gauge_with(steady(19))])
  exposure = Exposure { level_water: village, valley_water: down_the_valley }
  expect for_exposure(Exposure { ..exposure, valley_water: none }, conditions, 0.30).outlook
    is :clear(_)
  expect for_exposure(exposure, conditions, 0.30)
    == Forecast { outlook: :unknown, read_at: 1_000, is_complete: false }
}
