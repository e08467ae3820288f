// The river as stations joined by stretches, and which gauges' water passes each station.
import json { Json }
import ./flood { Travel }
import ./grid { BadMap }
import ./units { Drop, Minutes }

// A name is one word of a datagram.
pub type Name = Text where is_name(it), "has to be one word of at most 40 bytes"

fn is_name(text: Str) -> Bool {
  1 <= text.size <= 40 and text.bytes.all(byte => byte > ' ' and byte != 0x7f)
}

pub data Stretch is Json {
  from: Name,
  to: Name,
  fastest_minutes: Minutes,
  slowest_minutes: Minutes,
  fall: Drop,
} where fastest_minutes <= slowest_minutes, "fastest_minutes can't be more than slowest_minutes"

// `gauge` is the number of the station's own gauge, if it has one.
pub data Station { name: Name, gauge: Size? }

// The travel from each gauge whose water passes a station, by the gauge's number.
pub type Feeds = Map<Size, Travel>

const no_travel = Travel { fastest: 0, slowest: 0, fall: 0 }

fn followed_by(travel: Travel, stretch: Stretch) -> Travel? {
  Travel {
    fastest: try Minutes.of(travel.fastest + stretch.fastest_minutes),
    slowest: try Minutes.of(travel.slowest + stretch.slowest_minutes),
    fall: try Drop.of(travel.fall + stretch.fall),
  }
}

// Where a river splits and joins again, allow for the water coming by either branch.
fn either(a: Travel, b: Travel) -> Travel {
  Travel {
    fastest: min(a.fastest, b.fastest),
    slowest: max(a.slowest, b.slowest),
    fall: min(a.fall, b.fall),
  }
}

// Returns the feeds of each station. Stations are listed from upstream down, so there's no cycle.
pub fn trace_feeds(stations: [Station], stretches: [Stretch]) -> List<Feeds> fails BadMap {
  if stretches.first_where(stretch => not stations.any(station => station.name == stretch.to))
      is some(stray) {
    fail BadMap { problem: "a stretch leads to {stray.to}, which isn't a station" }
  }

  var traced = Map<Text, Feeds>()
  for Station { name, gauge } in stations {
    if traced.has(name) { fail BadMap { problem: "two stations are called {name}" } }
    var feeds = Feeds()
    if gauge is some(own) { feeds[own] = no_travel }

    for stretch in stretches.filter(stretch => stretch.to == name) {
      upstream = traced.get(stretch.from) else fail BadMap {
        problem: "{stretch.from} has to be a station that's listed before {name}",
      }

      for source, so_far in upstream {
        travel = followed_by(so_far, stretch)
          else fail BadMap { problem: "the stretches down to {name} take too long or fall too far" }
        feeds[source] = either(travel, feeds.get(source) else travel)
      }
    }

    // A river that nobody measures would never raise a warning.
    if feeds.is_empty() {
      fail BadMap { problem: "there's no gauge at or above {name}" }
    }

    traced[name] = feeds
  }

  traced.values()
}
