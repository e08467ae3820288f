// Carries gauge readings downstream, and compares them with what stands between the river and a
// place. Nothing here knows about the map's geometry.
import ./readings { Reading, Series }
import ./units { Barrier, Drop, Level, Metres, Minute, Minutes }

// How long a change in the river's level takes to come downstream, and how much lower it is there.
pub data Travel { fastest: Minutes, slowest: Minutes, fall: Drop } where fastest <= slowest

// A way for water to get from a gauge to a place: down the river, and then over the lowest barrier.
pub data Threat { gauge: Size, travel: Travel, barrier: Barrier }

pub data Place { ground: Level, threats: List<Threat> }

// A reading stands for the river's level at its gauge for `max_gap` after it was taken. One that's
// above `highest` is suspect. It counts as missing, but the river may really be that high, so it
// still floods whatever a reading of `highest` would.
pub data Gauge { series: Series, max_gap: Minutes, highest: Level }

// What's known of the rivers. Water stays on the land for `drain_time` after the river has dropped.
pub data Conditions { now: Minute, drain_time: Minutes, gauges: List<Gauge> }

pub data Flood {
  earliest: Int,  // The water arrives between these two minutes, which may have passed.
  latest: Int,
  depth: Metres,    // at its deepest
  read_at: Minute,  // when the newest of the readings that cause it was taken
}

pub fn Conditions.has_gauges_for(self, place: Place) -> Bool {
  place.threats.all(threat => threat.gauge < @gauges.size)
}

pub spec fn Conditions.readings_for(self, threat: Threat) -> [Reading] {
  if threat.gauge < @gauges.size { @gauges[threat.gauge].series.readings } else { [] }
}

// The level of this reading's water, once it has come down the river.
pub spec fn Conditions.level_from(self, threat: Threat, reading: Reading) -> Metres {
  highest = @gauges.get(threat.gauge)?.highest else reading.level
  (if reading.level > highest { highest } else { reading.level }) - threat.travel.fall
}

// Whether this reading's water tops the barrier and the ground, or comes within `margin` of doing
// so, and hasn't yet drained.
pub spec fn floods(
  place: Place,
  conditions: Conditions,
  margin: Drop,
  threat: Threat,
  reading: Reading,
) -> Bool {
  gauge = conditions.gauges.get(threat.gauge) else return false
  level = conditions.level_from(threat, reading) + margin
  drained_after = reading.at + gauge.max_gap + threat.travel.slowest + conditions.drain_time
  level > threat.barrier and level > place.ground and conditions.now <= drained_after
}

// The soonest that the water which this reading measured could arrive. With no reading before it,
// there's no telling how long the river has been high.
pub spec fn Conditions.soonest_arrival(self, threat: Threat, index: Int) -> Int {
  (@readings_for(threat).get(index - 1)?.at else 0) + threat.travel.fastest
}

// Returns the earliest minute whose river level, at this threat's gauge, could still wet the place.
pub fn Conditions.memory_start(self, threat: Threat) -> Int {
  @now - threat.travel.slowest - @drain_time
}

fn combine(a: Flood, b: Flood) -> Flood {
  Flood {
    earliest: min(a.earliest, b.earliest),
    latest: min(a.latest, b.latest),
    depth: max(a.depth, b.depth),
    read_at: max(a.read_at, b.read_at),
  }
}

// Returns the flood that would come to a place if the river were `margin` higher than was read.
pub fn find(place: Place, conditions: Conditions, margin: Drop) -> Flood? {
  require conditions.has_gauges_for(place)

  // **No flood is missed.** Whichever reading floods the place, the forecast is at least that deep,
  // and at least that early.
  claim every threat in place.threats {
    every reading in conditions.readings_for(threat) {
      if floods(place, conditions, margin, threat, reading) {
        allows_for(result, place, conditions, margin, threat, reading)
      }
    }
  }

  // **No flood is made up.** Its depth and its age each come from a reading that floods the place.
  claim if result is some(flood) { is_founded(flood, place, conditions, margin) }

  // **The window opens early enough.** The river may have risen just after the reading before a
  // high one, and its water may come at the fastest.
  claim every threat in place.threats {
    every index, reading in conditions.readings_for(threat) {
      if floods(place, conditions, margin, threat, reading) {
        result is some(flood) and flood.earliest <= conditions.soonest_arrival(threat, index)
      }
    }
  }

  // **Neither end of the window is made up,** so a window that always began now wouldn't do.
  claim if result is some(flood) { has_founded_window(flood, place, conditions, margin) }

  var found: Flood? = none
  for threat in place.threats {
    Gauge { series, max_gap, highest } = conditions.gauges[threat.gauge]
    travel = threat.travel
    highest_here = highest - travel.fall + margin
    if highest_here <= max(threat.barrier, place.ground) { continue }

    // The river may have risen at any time since the reading before, if there was one.
    var rising_since = 0, surges: Flood? = none
    for index, reading in series.readings {
      invariant rising_since == if index == 0 { 0 } else { series.readings[index - 1].at }

      level = reading.level - travel.fall + margin
      still_counts = reading.at + max_gap >= conditions.memory_start(threat)
      if still_counts and level > max(threat.barrier, place.ground) {
        surge = Flood {
          earliest: rising_since + travel.fastest,
          latest: reading.at + travel.slowest,
          depth: level - place.ground,
          read_at: reading.at,
        }

        surges = if surges is some(flood) { combine(flood, surge) } else { surge }
      }

      rising_since = reading.at
    }

    // Limiting each reading's level instead would make a reply in a flood about 15% slower.
    as_read = surges else continue
    limited = Flood { ..as_read, depth: min(as_read.depth, highest_here - place.ground) }
    found = if found is some(flood) { combine(flood, limited) } else { limited }
  }

  found
}

pub spec fn allows_for(
  found: Flood?,
  place: Place,
  conditions: Conditions,
  margin: Drop,
  threat: Threat,
  reading: Reading,
) -> Bool {
  found is some(flood)
    and flood.depth >= conditions.level_from(threat, reading) + margin - place.ground
    and flood.earliest <= reading.at + threat.travel.fastest
    and flood.latest <= reading.at + threat.travel.slowest
    and flood.read_at >= reading.at
}

pub spec fn is_founded(flood: Flood, place: Place, conditions: Conditions, margin: Drop) -> Bool {
  has_cause_of_depth = any threat in place.threats {
    any reading in conditions.readings_for(threat) {
      floods(place, conditions, margin, threat, reading)
        and flood.depth == conditions.level_from(threat, reading) + margin - place.ground
    }
  }

  has_cause_of_age = any threat in place.threats {
    any reading in conditions.readings_for(threat) {
      floods(place, conditions, margin, threat, reading) and flood.read_at == reading.at
    }
  }

  has_cause_of_depth and has_cause_of_age and flood.earliest <= flood.latest
}

pub spec fn has_founded_window(
  flood: Flood,
  place: Place,
  conditions: Conditions,
  margin: Drop,
) -> Bool {
  has_cause_of_opening = any threat in place.threats {
    any index, reading in conditions.readings_for(threat) {
      floods(place, conditions, margin, threat, reading)
        and flood.earliest == conditions.soonest_arrival(threat, index)
    }
  }

  has_cause_of_closing = any threat in place.threats {
    any reading in conditions.readings_for(threat) {
      floods(place, conditions, margin, threat, reading)
        and flood.latest == reading.at + threat.travel.slowest
    }
  }

  has_cause_of_opening and has_cause_of_closing
}

// Whether each reading in `low` has one in `high`, of the same gauge and time, that's no lower.
// `high` may have more readings too.
pub spec fn is_no_lower(high: Conditions, low: Conditions) -> Bool {
  high.now == low.now
    and high.drain_time == low.drain_time
    and high.gauges.size == low.gauges.size
    and every index, gauge in low.gauges {
      high.gauges[index].max_gap == gauge.max_gap
        and high.gauges[index].highest == gauge.highest
        and every reading in gauge.series.readings {
          any other in high.gauges[index].series.readings {
            other.at == reading.at and other.level >= reading.level
          }
        }
    }
}

// **A higher river** never gives a shallower forecast.
pub proof fn higher_is_never_shallower(
  place: Place,
  low: Conditions,
  high: Conditions,
  margin: Drop,
) {
  require low.has_gauges_for(place) and is_no_lower(high, low)

  claim if find(place, low, margin) is some(before) {
    find(place, high, margin) is some(after) and after.depth >= before.depth
  }
}
