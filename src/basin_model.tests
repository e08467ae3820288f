// A slow model of a whole district, written from NOTES.md, which shares nothing with the server. It
// never deletes a reading. Its map is one row of cells, and its heights are whole metres.
import random

// `max_gap`, `lowest` and `highest` are its gauge's, and `column` is its channel's.
pub data ModelStation { max_gap: Int?, column: Int?, lowest: Int? = none, highest: Int? = none }

pub data ModelStretch { from: Int, to: Int, fastest: Int, slowest: Int, fall: Int }

// The server may have deleted a reading that `is_spent`. That may only show in the age of UNKNOWN,
// if a new map leaves the gauge with no later reading to believe.
pub data ModelReading { station: Int, at: Int, level: Int, is_spent: Bool = false }

// One road runs east along the whole row, at the height `road`.
pub data Basin {
  ground: List<Int>,
  stations: List<ModelStation>,
  stretches: List<ModelStretch>,
  drain: Int,
  road: Int,
  follows_valley: Bool = false,
  readings: List<ModelReading> = [],
}

const margin = 1

// Five stations on rivers that may join and split, with gauges and channels here and there.
pub fn random_basin(edit rng: random.Rng) -> Basin {
  var stations = List<ModelStation>(), stretches = List<ModelStretch>()
  var columns = List.filled_by(10, column => column)
  rng.shuffle(edit columns)
  for to in 0..5 {
    for from in 0..to {
      if rng.below(5) >= 2 { continue }
      fastest = rng.below(60)
      slowest = fastest + rng.below(60)
      stretches.push(ModelStretch { from, to, fastest, slowest, fall: rng.below(2) })
    }

    has_gauge = rng.below(3) == 0 or not stretches.any(stretch => stretch.to == to)
    stations.push(ModelStation {
      max_gap: if has_gauge { [30, 55, 130][rng.below(3)] } else { none },
      column: if to == 4 or rng.below(2) == 0 { columns[to] } else { none },
    })
  }

  ground = List.filled_by(10, _ => 12 + rng.below(4))
  Basin { ground, stations, stretches, drain: rng.below(60), road: 12 + rng.below(4) }
}

pub fn Basin.draw_limits(edit self, edit rng: random.Rng) {
  for edit station in @stations {
    station.lowest = if rng.below(3) == 0 { none } else { 8 + rng.below(3) }
    station.highest = if rng.below(3) == 0 { none } else { 10 + rng.below(8) }
  }
}

pub fn Basin.is_too_low(self, station: Int, level: Int) -> Bool {
  @stations[station].lowest is some(lowest) and level < lowest
}

pub fn Basin.is_suspect(self, station: Int, level: Int) -> Bool {
  @stations[station].highest is some(highest) and level > highest
}

pub fn Basin.map_text(self) -> Text {
  var stations = List<Text>()
  for index, ModelStation { max_gap, column, lowest, highest } in @stations {
    var fields = "\"name\": \"s{index}\""
    floor = if lowest is some(level) { ", \"lowest_level\": {level}" } else { "" }
    ceiling = if highest is some(level) { ", \"highest_level\": {level}" } else { "" }
    if max_gap is some(gap) {
      fields.add(", \"gauge\": \{\"max_gap_minutes\": {gap}{floor}{ceiling}}")
    }

    if column is some(x) {
      (west, east) = ("89.00{x}1", "89.00{x}9")
      fields.add(", \"channel\": [[25, {west}], [26, {west}], [26, {east}], [25, {east}]]")
    }

    stations.push("\{{fields}}")
  }

  stretches = @stretches.map(each => """
    \{"from": "s{each.from}", "to": "s{each.to}", "fall": {each.fall},
     "fastest_minutes": {each.fastest}, "slowest_minutes": {each.slowest}}
    """)

  """
    \{"drain_minutes": {@drain}, "margin": {margin}, "follow_valley": {@follows_valley},
     "stations": [{stations.join(", ")}], "stretches": [{stretches.join(", ")}],
     "roads": [\{"shelter": "S", "surface": [[25.0005, 89.0005, {@road}], [25.0005, 89.0095, {@road}]]}]}
    """
}

// Returns each way down the river from one station to another, as one stretch.
fn Basin.routes(self, from: Int, to: Int) -> List<ModelStretch> {
  if from == to {
    return [ModelStretch { from, to, fastest: 0, slowest: 0, fall: 0 }]
  }

  @stretches.filter(first => first.from == from).flat_map(first => {
    @routes(first.to, to).map(rest => ModelStretch {
      from,
      to,
      fastest: first.fastest + rest.fastest,
      slowest: first.slowest + rest.slowest,
      fall: first.fall + rest.fall,
    })
  })
}

// Returns the first station whose gauge has no way down to a channel.
pub fn Basin.lost_gauge(self) -> Int? {
  for from, station in @stations {
    is_used = any to, other in @stations {
      other.column is not none and not @routes(from, to).is_empty()
    }

    if station.max_gap is not none and not is_used { return from }
  }

  none
}

// How many minutes old a reading may be when it's reported.
pub fn Basin.oldest_accepted(self, station: Int) -> Int {
  var slowest = 0
  for to, other in @stations {
    if other.column is none { continue }
    for route in @routes(station, to) { slowest = max(slowest, route.slowest) }
  }

  (@stations[station].max_gap else panic("it has a gauge")) + slowest + @drain
}

pub fn Basin.record(edit self, station: Int, at: Int, level: Int) {
  @readings.push(ModelReading { station, at, level })
  too_old = at - @oldest_accepted(station)
  last_heard = @readings
    .filter(
      each => each.station == station and not each.is_spent and not @is_suspect(station, each.level)
    )
    .map(each => each.at)
    .max()
  for edit each in @readings {
    if each.station == station and each.at < too_old and each.at != last_heard {
      each.is_spent = true
    }
  }
}

// Whether both columns are channels, and the second is downstream of the first.
fn Basin.flows_down(self, top: Int, bottom: Int) -> Bool {
  from = @stations.find_where(station => station.column == top) else return false
  to = @stations.find_where(station => station.column == bottom) else return false
  not @routes(from, to).is_empty()
}

// Returns the least fall and the widest window of the ways from one station to another.
fn Basin.travel(self, from: Int, to: Int) -> ModelStretch? {
  routes = @routes(from, to)
  ModelStretch {
    from,
    to,
    fastest: try routes.map(route => route.fastest).min(),
    slowest: try routes.map(route => route.slowest).max(),
    fall: try routes.map(route => route.fall).min(),
  }
}

// Returns the way from a station's channel to the one that a cell is beside.
fn Basin.descent(self, from: Int, cell: Int) -> ModelStretch {
  var nearest = (Int.max_value(), from)
  for to, station in @stations {
    if @follows_valley and station.column is some(column) and @travel(from, to) is not none {
      nearest = min(nearest, ((column - cell).abs(), to))
    }
  }

  @travel(from, nearest.1) else panic("it's the same station, or one downstream")
}

// Returns the level that a station's channel has to be above for its water to get to a cell, or
// none if the way goes down a river.
fn Basin.barrier(self, station: Int, cell: Int) -> Int? {
  channel = try @stations[station].column
  var highest = 0, column = channel
  while column != cell {
    next = column + (cell - column).sign()
    if @flows_down(channel, next) or @flows_down(column, next) { return none }
    highest = max(highest, @ground[next] + @descent(station, next).fall)
    column = next
  }

  highest
}

// A gauge whose water can get to a place, if it reads more than `floods_above`.
data Source { station: Int, max_gap: Int, fastest: Int, slowest: Int, fall: Int, floods_above: Int }

// Each of the spots is a cell, and the height of what's stood on there.
fn Basin.sources(self, spots: [(Int, Int)]) -> List<Source> {
  var sources = List<Source>()
  for to in 0..@stations.size {
    for (cell, height) in spots {
      barrier = @barrier(to, cell) else continue
      onward = @descent(to, cell)
      for station, gauge in @stations {
        down = @travel(station, to) else continue
        sources.push(Source {
          station,
          max_gap: gauge.max_gap else continue,
          fastest: down.fastest + onward.fastest,
          slowest: down.slowest + onward.slowest,
          fall: down.fall + onward.fall,
          floods_above: max(barrier, height + onward.fall) + down.fall,
        })
      }
    }
  }

  // Of those that differ in nothing else, the lowest is enough.
  sources.sort_by(source => source.floods_above)
  sources.group_by(source => Source { ..source, floods_above: 0 }).map((_, alike) => alike[0])
}

fn Basin.believed(self, source: Source) -> List<ModelReading> {
  @readings.filter(
    each => each.station == source.station
      and not @is_too_low(each.station, each.level)
      and not @is_suspect(each.station, each.level)
  )
}

// A higher river is never shallower, so a suspect reading warns as one at the highest level would.
fn Basin.warning_readings(self, source: Source) -> List<ModelReading> {
  highest = @stations[source.station].highest else return @believed(source)
  @believed(source)
    + @readings
      .filter(each => each.station == source.station and @is_suspect(each.station, each.level))
      .map(each => ModelReading { ..each, level: highest })
}

fn Basin.times_read(self, source: Source) -> List<Int> {
  @believed(source).map(reading => reading.at)
}

data Surge { opens: Int, closes: Int, level: Int, read_at: Int }

fn Basin.surges(self, sources: [Source], rise: Int, now: Int) -> List<Surge> {
  sources.flat_map(source => {
    @warning_readings(source)
      .filter(
        reading => reading.level + rise > source.floods_above
          and now - reading.at <= source.max_gap + source.slowest + @drain
      )
      .map(reading => Surge {
        opens: (@times_read(source).filter(at => at < reading.at).max() else 0) + source.fastest,
        closes: reading.at + source.slowest,
        level: reading.level - source.fall,
        read_at: reading.at,
      })
  })
}

// Each reading has to be followed in time by another, or by now, back to the first that matters.
fn Basin.lacks_readings(self, sources: [Source], now: Int) -> Bool {
  for source in sources {
    since = now - source.slowest - @drain
    times = @times_read(source).sorted()
    first = times.find_last_where(at => at <= since) else return true
    for i in first..times.size {
      if (times.get(i + 1) else now) - times[i] > source.max_gap { return true }
    }
  }

  false
}

fn spell(minutes: Int) -> Text {
  hours = if minutes >= 60 { "{minutes / 60}h" } else { "" }
  if minutes > 0 and minutes % 60 == 0 { hours } else { "{hours}{minutes % 60}m" }
}

fn spell_wait(minutes: Int) -> Text {
  if minutes > 0 { spell(minutes) } else { "now" }
}

fn least(numbers: [Int]) -> Int { numbers.min() else panic("there's at least one") }

fn Basin.without_valley(self) -> Basin { Basin { ..self, follows_valley: false } }

// Returns the ages of the readings that come within the margin, with the valley or without it.
fn Basin.near_misses(self, spots: [(Int, Int)], now: Int) -> List<Int> {
  sources = @sources(spots) + @without_valley().sources(spots)
  @surges(sources, margin, now).map(surge => now - surge.read_at)
}

fn Basin.depth(self, cell: Int, now: Int) -> Int {
  surges = @surges(@sources([(cell, @ground[cell])]), 0, now)
  surges.map(surge => surge.level - @ground[cell]).max() else 0
}

fn Basin.about_home(self, cell: Int, now: Int) -> Text {
  sources = @sources([(cell, @ground[cell])])
  caveat = if @lacks_readings(sources, now) { " readings=missing" } else { "" }
  surges = @surges(sources, 0, now)
  if surges.max_by(surge => surge.level) is some(highest) {
    age = least(surges.map(surge => now - surge.read_at))
    opens = spell_wait(least(surges.map(surge => surge.opens - now)))
    closes = spell_wait(least(surges.map(surge => surge.closes - now)))
    window = if closes == "now" { closes } else { "{opens}-{closes}" }
    return "FLOOD age={spell(age)}{caveat} arrives={window} depth={highest.level - @ground[cell]}.00m"
  }

  if @near_misses([(cell, @ground[cell])], now).min() is some(age) {
    return "WATCH age={spell(age)}{caveat}"
  }

  var age = 0, waits = List<Int>()
  for source in sources {
    kept = @believed(source).filter(reading => not reading.is_spent)
    newest = kept.map(reading => reading.at).max() else return "UNKNOWN age=unknown{caveat}"
    age = max(age, now - newest)
    waits.push(max(newest + source.fastest - now, 0))
  }

  if caveat != "" { return "UNKNOWN age={spell(age)}{caveat}" }
  "CLEAR age={spell(age)} for={spell(least(waits))}"
}

fn Basin.about_road(self, cell: Int, now: Int) -> Text {
  along_road = List.filled_by(@ground.size - cell, step => (cell + step, @road))
  spots = [(cell, @ground[cell])] + along_road
  sources = @sources(spots)
  is_unsure = @lacks_readings(sources, now)
  if @surges(sources, 0, now).map(surge => surge.opens - now).min() is some(wait) {
    return if is_unsure and wait > 0 {
      "cut:{spell(wait)}-or-sooner"
    } else {
      "cut:{spell_wait(wait)}"
    }
  }

  if not @near_misses(spots, now).is_empty() { return "watch" }
  if is_unsure { "unknown" } else { "open" }
}

pub fn Basin.reply(self, cell: Int, now: Int) -> Text {
  ponded = @without_valley().depth(cell, now)
  ending = if ponded > @depth(cell, now) { " ponded={ponded}.00m" } else { "" }
  "{@about_home(cell, now)} road={@about_road(cell, now)} shelter=S{ending}"
}
