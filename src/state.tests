test "a gauge keeps just the readings that can still matter" {
  var state = State {}
  for at in [100, 101, 200, 150] {
    state.record("border", Reading { at, level: 20 }, memory: 99)
  }

  expect state.series("border").readings.map(reading => reading.at) == [101, 150, 200]
  expect state.series("other").readings.is_empty()
}
