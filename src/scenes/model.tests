// Compares the whole server, from the map to the reply, with the slow model of a basin.
import random
import server/scenarios { checkpoint, move_clock, power_loss, start }
import ../basin_model { Basin }
import ../helpers { grid_text }
import ./scene { report, send, start_server, time_ago, with_files }

with scenarios

fn minute_now() -> Int { checkpoint().at / 60_000 }

// Reports a reading to both the server and the model. It's mostly low water, and mostly on time.
fn report_at_random(edit basin: Basin, station: Int, edit rng: random.Rng) {
  oldest = basin.oldest_accepted(station)
  age = if rng.below(10) == 0 { [rng.below(oldest), oldest, oldest + 1][rng.below(3)] } else { 0 }
  level = if rng.below(12) == 0 { 12 + rng.below(7) } else { [8, 9].get(rng.below(16)) else 10 }
  at = minute_now() - age
  if basin.readings.any(reading => reading.station == station and reading.at == at) { return }

  stamp = time_ago(1m * age)
  reply = report("s{station}", stamp, "{level}")
  if age > oldest {
    expect reply == "ERR expired"
  } else if basin.is_too_low(station, level) {
    expect reply == "ERR low"
  } else {
    ending = if basin.is_suspect(station, level) { " suspect" } else { "" }
    expect reply == "OK s{station} {stamp}{ending}"
    basin.record(station, at, level)
  }
}

// Each power failure may bring another map.
fn compare_with_model(seed: u32, may_follow_valley: Bool) {
  var rng = random.new(seed)
  var basin = basin_model.random_basin(edit rng)
  while basin.lost_gauge() is not none { basin = basin_model.random_basin(edit rng) }

  basin.draw_limits(edit rng)
  basin.follows_valley = may_follow_valley
  ground = grid_text([basin.ground.map(height => "{height}").join(" ")])
  with_files(ground, basin.map_text(), () => {
    start_server()
    for _ in 0..30 {
      for station, entry in copy basin.stations {
        if entry.max_gap is not none and rng.below(15) > 0 {
          report_at_random(edit basin, station, edit rng)
        }
      }

      if rng.below(30) == 0 {
        power_loss()
        basin.draw_limits(edit rng)
        if may_follow_valley { basin.follows_valley = not basin.follows_valley }
        scenarios.write_file("map.json", basin.map_text())
        start([])
      }

      move_clock(1m * rng.below(32))
      for cell in [rng.below(10), rng.below(10)] {
        expect send("WHEN 25.0005 89.00{cell}5") == basin.reply(cell, minute_now())
      }
    }
  })
}

test "with any gauges and reaches, every reply agrees with a model that forgets nothing" (
  seed: u32,
) {
  set_time_limit(120s)
  compare_with_model(seed, may_follow_valley: false)
}

test "every reply agrees with that model as following the valley is turned on and off" (seed: u32) {
  set_time_limit(120s)
  compare_with_model(seed, may_follow_valley: true)
}
