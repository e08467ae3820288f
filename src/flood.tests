import ./helpers { conditions_at, gauge_with, village }

fn flood_at(now: Minute, levels: [(Minute, Level)], place: Place = village) -> Flood? {
  find(place, conditions_at(now, [gauge_with(levels)]), 0)
}

test "low ground stays dry until the river tops its barrier, and then fills to the river's level" {
  expect flood_at(1_000, [(1_000, 21)]) is none
  expect flood_at(1_000, [(1_000, 21.01)])?.depth == 2.01
}

test "ground that's higher than its barrier stays dry until the river tops the ground" {
  mound = Place { ..village, ground: 22 }
  expect flood_at(1_000, [(1_000, 23)], mound) is none
  expect flood_at(1_000, [(1_000, 23.01)], mound)?.depth == 0.01
}

test "the window runs from the last low reading at its fastest to the first high one at its slowest" {
  expect flood_at(1_000, [(820, 20), (880, 20.9), (940, 21.2), (1_000, 21.5)])
    == Flood { earliest: 880 + 180, latest: 940 + 240, depth: 2.5, read_at: 1_000 }
}

test "with no earlier reading, the water may be there already" {
  expect flood_at(1_000, [(1_000, 22)]) is some(flood) and flood.earliest < 1_000
}

test "a crest that has left the gauge counts until it has passed the place and drained" {
  levels: List<(Minute, Level)> = [(940, 20), (1_000, 22), (1_060, 19)]
  expect flood_at(1_000 + 60 + 240 + 100, levels)?.depth == 3
  expect flood_at(1_000 + 60 + 240 + 101, levels) is none
}

test "of two rivers, the nearer sets the time and the higher sets the depth" {
  side_stream = Threat {
    gauge: 1,
    travel: Travel { fastest: 30, slowest: 50, fall: 0 },
    barrier: 19,
  }

  place = Place { ..village, threats: village.threats + [side_stream] }
  gauges: List<Gauge> = [gauge_with([(940, 20), (1_000, 23)]), gauge_with([(930, 18), (990, 19.5)])]
  expect find(place, conditions_at(1_000, gauges), 0)
    == Flood { earliest: 960, latest: 1_040, depth: 4, read_at: 1_000 }
}
