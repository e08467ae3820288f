import ./flood { Gauge, Travel }
import ./helpers { conditions_at, gauge_with, village }
import ./units { Level }

// Hourly readings, which end at minute 1,000 and go back far enough for the village.
fn steady(level: Level) -> List<(Minute, Level)> {
  List.filled_by(7, hour => (Minute(640 + 60 * hour), level))
}

fn forecast_at(now: Minute, gauges: List<Gauge>, place: Place = village) -> Forecast {
  for_place(place, conditions_at(now, gauges), 0.30)
}

const between_rivers = Place {
  ..village,
  threats: village.threats
    + [Threat { gauge: 1, travel: Travel { fastest: 30, slowest: 50, fall: 0 }, barrier: 25 }],
}

test "a low river is clear for as long as its next rise would take to come" {
  expect forecast_at(1_010, [gauge_with(steady(20.7))])
    == Forecast { outlook: :clear(1_180), read_at: 1_000, is_complete: true }
}

test "a river within the margin is to be watched" {
  expect forecast_at(1_010, [gauge_with(steady(each(20.71, 21)))]).outlook == :watch
}

test "the all-clear ends as soon as a reading is overdue" {
  expect forecast_at(1_060, [gauge_with(steady(19))]).outlook is :clear(_)
  expect forecast_at(1_061, [gauge_with(steady(19))])
    == Forecast { outlook: :unknown, read_at: 1_000, is_complete: false }
}

test "losing any one reading takes away the all-clear, since it might have been a crest" {
  var levels = steady(19)
  _ = levels.remove(each(0..7))
  expect forecast_at(1_010, [gauge_with(levels)]).outlook == :unknown
}

test "a gauge that has never been read leaves the outlook unknown, but hides no flood" {
  expect forecast_at(1_010, [gauge_with(steady(19)), gauge_with([])], between_rivers)
    == Forecast { outlook: :unknown, read_at: none, is_complete: false }
  expect forecast_at(1_010, [gauge_with(steady(22)), gauge_with([])], between_rivers)
    is Forecast { outlook: :flood(_), read_at: some(1_000), is_complete: false }
}

test "an all-clear is as old as its quietest gauge" {
  gauges: List<Gauge> = [gauge_with(steady(19)), gauge_with(steady(19) + [(1_030, 19)])]
  expect forecast_at(1_040, gauges, between_rivers)
    == Forecast { outlook: :clear(1_060), read_at: 1_000, is_complete: true }
}

test "there's no all-clear after the clock is set back, or for a place that no gauge watches" {
  expect forecast_at(999, [gauge_with(steady(19))]).outlook == :unknown
  expect forecast_at(1_010, [], Place { ground: 18, threats: [] }).outlook == :unknown
}
