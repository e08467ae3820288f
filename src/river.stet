// The river as stations joined by stretches, and which gauges' water passes each station.
import json { Json }
import ./flood { Travel }
import ./grid { BadMap }
import ./units { Drop, Minutes }

// A name is one word of a datagram.
pub type Name = Text where is_name(it), "has to be one word of at most 40 bytes"

fn is_name(text: Str) -> Bool {
  1 <= text.size <= 40 and text.bytes.all(byte => byte > ' ' and byte != 0x7f)
}

pub data Stretch is Json {
  from: Name,
  to: Name,
  fastest_minutes: Minutes,
  slowest_minutes: Minutes,
  fall: Drop,
} where fastest_minutes <= slowest_minutes, "fastest_minutes can't be more than slowest_minutes"

// `gauge` is the number of the station's own gauge, if it has one.
pub data Station { name: Name, gauge: Size? }

// The travel from each gauge whose water passes a station, by the gauge's number.
pub type Feeds = Map<Size, Travel>

const no_travel = Travel { fastest: 0, slowest: 0, fall: 0 }

fn Stretch.travel(self) -> Travel {
  Travel { fastest: @fastest_minutes, slowest: @slowest_minutes, fall: @fall }
}

fn followed_by(travel: Travel, next: Travel) -> Travel? {
  Travel {
    fastest: try Minutes.of(travel.fastest + next.fastest),
    slowest: try Minutes.of(travel.slowest + next.slowest),
    fall: try Drop.of(travel.fall + next.fall),
  }
}

fn too_far_to(station: Str) -> BadMap {
  BadMap { problem: "the stretches down to {station} take too long or fall too far" }
}

// Where a river splits and joins again, allow for the water coming by either branch.
fn either(a: Travel, b: Travel) -> Travel {
  Travel {
    fastest: min(a.fastest, b.fastest),
    slowest: max(a.slowest, b.slowest),
    fall: min(a.fall, b.fall),
  }
}

// Whether each gauge that feeds the top of a stretch feeds the bottom too, with a window that's
// wide enough for water that comes this way, and with no more fall than that water has.
pub spec fn is_carried(top: Feeds, stretch: Stretch, bottom: Feeds) -> Bool {
  every gauge, so_far in top { allows_for(bottom, gauge, so_far, stretch) }
}

pub spec fn allows_for(feeds: Feeds, gauge: Size, so_far: Travel, stretch: Stretch) -> Bool {
  feeds.get(gauge) is some(travel)
    and travel.fastest <= so_far.fastest + stretch.fastest_minutes
    and travel.slowest >= so_far.slowest + stretch.slowest_minutes
    and travel.fall <= so_far.fall + stretch.fall
}

spec fn is_widened(before: Feeds, after: Feeds) -> Bool {
  every gauge, was in before {
    after.get(gauge) is some(travel)
      and travel.fastest <= was.fastest
      and travel.slowest >= was.slowest
      and travel.fall <= was.fall
  }
}

fn carry_down(top: Feeds, stretch: Stretch, edit bottom: Feeds) fails BadMap {
  claim if succeeds {
    is_carried(top, stretch, bottom) and is_widened(old bottom, bottom)
  }

  for gauge, so_far in top {
    invariant every done, its in top { _rest.has(done) or allows_for(bottom, done, its, stretch) }

    travel = followed_by(so_far, stretch.travel()) else fail too_far_to(stretch.to)
    bottom[gauge] = either(travel, bottom.get(gauge) else travel)
  }
}

// Returns a station's feeds, given those of the stations that are listed before it.
fn feeds_at(station: Station, earlier: [Station], traced: [Feeds], stretches: [Stretch]) -> Feeds
    fails BadMap {
  require traced.size == earlier.size

  claim if succeeds {
    every other in earlier { other.name != station.name }
  }

  claim if succeeds and station.gauge is some(own) {
    result.get(own) is some(travel) and travel.fastest == 0 and travel.fall == 0
  }

  claim if succeeds {
    every stretch in stretches {
      if stretch.to == station.name {
        any from, top in earlier {
          top.name == stretch.from and is_carried(traced[from], stretch, result)
        }
      }
    }
  }

  name = station.name
  if earlier.any(other => other.name == name) {
    fail BadMap { problem: "two stations are called {name}" }
  }

  var feeds = Feeds()
  if station.gauge is some(own) { feeds[own] = no_travel }

  for done, stretch in stretches {
    invariant every other in stretches[..done] {
      if other.to == name {
        any from, top in earlier {
          top.name == other.from and is_carried(traced[from], other, feeds)
        }
      }
    }

    if stretch.to != name { continue }
    from = earlier.find_where(other => other.name == stretch.from)
      else fail BadMap { problem: "{stretch.from} has to be a station that's listed before {name}" }

    carry_down(traced[from], stretch, edit feeds)
  }

  // A river that nobody measures would never raise a warning.
  if feeds.is_empty() {
    fail BadMap { problem: "there's no gauge at or above {name}" }
  }

  feeds
}

// Returns the feeds of each station. Stations are listed from upstream down, so there's no cycle.
pub fn trace_feeds(stations: [Station], stretches: [Stretch]) -> List<Feeds> fails BadMap {
  claim if succeeds {
    result.size == stations.size and every index, station in stations {
      if station.gauge is some(own) {
        result[index].get(own) is some(travel) and travel.fastest == 0 and travel.fall == 0
      }
    }
  }

  // **Every stretch carries every gauge above it.**
  claim if succeeds {
    every stretch in stretches {
      every from, top in stations {
        every to, bottom in stations {
          if top.name == stretch.from and bottom.name == stretch.to {
            is_carried(result[from], stretch, result[to])
          }
        }
      }
    }
  }

  if stretches.first_where(stretch => not stations.any(station => station.name == stretch.to))
      is some(stray) {
    fail BadMap { problem: "a stretch leads to {stray.to}, which isn't a station" }
  }

  var traced = List<Feeds>()
  for index, station in stations {
    invariant every i in 0..index {
      every j in 0..i { stations[i].name != stations[j].name }
    }

    invariant every to in 0..index {
      every stretch in stretches {
        if stretch.to == stations[to].name {
          any from in 0..to {
            stations[from].name == stretch.from and is_carried(traced[from], stretch, traced[to])
          }
        }
      }
    }

    traced.push(feeds_at(station, stations[..index], traced, stretches))
  }

  traced
}

// Returns the stations that one or more stretches lead down to from this one. They have to be
// listed from upstream down.
pub fn stations_below(top: Size, stations: [Station], stretches: [Stretch]) -> Set<Size> {
  var below = Set<Size>(), passed = Set.of<Text>([stations[top].name])
  for index, station in stations {
    if stretches.any(stretch => stretch.to == station.name and passed.has(stretch.from)) {
      below.add(index)
      passed.add(station.name)
    }
  }

  below
}

// The water that has passed one station, when it gets to another. `fall` is from the first station,
// and `feeds` has the whole travel from each gauge.
pub data Descent { fall: Drop, feeds: Feeds }

// Returns the descent from the station `top`, which has these feeds, to itself and to each station
// below it, by name. Stations have to be listed from upstream down.
pub fn descents_from(
  top: Station,
  feeds: Feeds,
  stations: [Station],
  stretches: [Stretch],
) -> Map<Text, Descent> fails BadMap {
  var travels = Map.of_pairs<Text, Travel>([(top.name, no_travel)])
  for Station { name, .. } in stations {
    for stretch in stretches {
      if stretch.to != name { continue }
      so_far = travels.get(stretch.from) else continue
      travel = followed_by(so_far, stretch.travel()) else fail too_far_to(name)
      travels[name] = either(travel, travels.get(name) else travel)
    }
  }

  var descents = Map<Text, Descent>()
  for name, onward in travels {
    var carried = Feeds()
    for gauge, so_far in feeds {
      carried[gauge] = followed_by(so_far, onward) else fail too_far_to(name)
    }

    descents[name] = Descent { fall: onward.fall, feeds: carried }
  }

  descents
}
