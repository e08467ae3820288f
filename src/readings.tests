test "readings are kept in order of time, however they arrive" (minutes: List<u8>) {
  var series = Series {}
  for minute in minutes { series.record(Reading { at: minute, level: 20 }) }

  expect series.readings.map(reading => Int(reading.at))
    == Set.of(minutes).keys().sorted().map(minute => Int(minute))
}

test "only a higher revision changes a reading" {
  mistyped = Reading { at: 60, level: 210.5 }
  corrected = Reading { at: 60, level: 21.05, revision: 1 }
  var series = Series {}
  series.record(mistyped)
  expect series.record(Reading { at: 60, level: 21.05 }) fails Conflict {}

  series.record(corrected)
  series.record(corrected)
  expect series.record(mistyped) fails Conflict {}
  expect series.readings == [corrected]
}

test "a gap begins when a reading is overdue, even if later ones came" {
  var series = Series {}
  for at in [100, 160, 300] { series.record(Reading { at, level: 20 }) }

  expect series.first_gap(99, max_gap: 60, highest: 20) == 99
  expect series.first_gap(100, max_gap: 60, highest: 20) == 221
  expect series.first_gap(300, max_gap: 60, highest: 20) == 361
}

test "a reading above the highest level fills no gap" {
  var series = Series {}
  for (at, level) in [(100, Level(20)), (160, Level(20.01)), (220, Level(20))] {
    series.record(Reading { at, level })
  }

  expect series.first_gap(100, max_gap: 60, highest: 20) == 161
  expect series.first_gap(100, max_gap: 60, highest: 20.01) == 281
}
