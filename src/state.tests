test "a gauge keeps just the readings that can still matter" {
  var state = State {}
  for at in [100, 101, 200, 150] {
    state.record("border", Reading { at, level: 20 }, memory: 99, highest: 25)
  }

  expect state.series("border").readings.map(reading => reading.at) == [101, 150, 200]
  expect state.series("other").readings.is_empty()
}

test "suspect readings don't pile up, and only the last believed one outlasts them" {
  var state = State.new()
  for at in 0..100 {
    level: Level = if at <= 5 { 17 } else { 170 }
    state.record("up", Reading { at, level }, memory: 2, highest: 25)
  }

  expect state.series("up").readings.map(reading => reading.at) == [5, 97, 98, 99]
}
