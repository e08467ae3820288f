// Decides what to tell someone about a place, and says how old that news is.
import ./flood { Conditions, Flood, Place, Threat }
import ./readings { Reading }
import ./units { Drop, Level, Metres, Minute }

pub type Outlook =
  | flood(Flood)
  | watch              // The river comes within the margin of flooding the place.
  | unknown            // No reading floods the place, but a missing one might have.
  | clear(until: Int)  // Water that the gauges haven't seen yet can't arrive before this minute.

pub data Forecast {
  outlook: Outlook,
  read_at: Minute?,        // when the reading behind the outlook was taken
  is_complete: Bool,       // whether no reading is missing
  ponded: Metres? = none,  // how deep trapped water could get, if that's more than the outlook says
}

// Whether readings cover all the time whose water could be at the place now or on its way there. A
// reading from the future means that the clock has been set back, and then no age can be trusted.
pub spec fn is_observed(conditions: Conditions, threat: Threat) -> Bool {
  gauge = conditions.gauges.get(threat.gauge) else return false
  since = conditions.now - threat.travel.slowest - conditions.drain_time
  gauge.series.covers(conditions.now, gauge.max_gap, gauge.highest)
    and (every minute in since..=conditions.now {
      gauge.series.covers_up_to(minute, since, gauge.max_gap, gauge.highest)
    })
    and gauge.series.readings.last() is some(newest)
    and newest.at <= conditions.now
}

pub spec fn is_fully_observed(place: Place, conditions: Conditions) -> Bool {
  place.threats.size > 0 and every threat in place.threats { is_observed(conditions, threat) }
}

pub spec fn any_reading_floods(place: Place, conditions: Conditions, margin: Drop) -> Bool {
  any threat in place.threats {
    any reading in conditions.readings_for(threat) {
      flood.floods(place, conditions, margin, threat, reading)
    }
  }
}

// Whether no reading is missing, and none comes near a flood.
pub spec fn is_safe(place: Place, conditions: Conditions, margin: Drop) -> Bool {
  is_fully_observed(place, conditions) and not any_reading_floods(place, conditions, margin)
}

// When this threat's gauge last gave a reading that isn't suspect.
pub spec fn last_believed(conditions: Conditions, threat: Threat) -> Minute? {
  gauge = try conditions.gauges.get(threat.gauge)
  gauge.series.last_read_at(gauge.highest)
}

// The river may have risen just after that reading, and its water may come at the fastest.
pub spec fn next_rise_arrives(conditions: Conditions, threat: Threat) -> Int {
  (last_believed(conditions, threat) else 0) + threat.travel.fastest
}

pub spec fn is_soonest(until: Int, threats: [Threat], conditions: Conditions) -> Bool {
  (every threat in threats { until <= next_rise_arrives(conditions, threat) })
    and any threat in threats { until == next_rise_arrives(conditions, threat) }
}

// Whether each of these gauges has been read since `at`, and one was last read just then.
pub spec fn is_quietest(at: Int, threats: [Threat], conditions: Conditions) -> Bool {
  (every threat in threats {
    last_believed(conditions, threat) is some(newest) and at <= newest
  }) and any threat in threats { last_believed(conditions, threat) == at }
}

fn last_read_at(conditions: Conditions, threat: Threat) -> Minute? {
  gauge = conditions.gauges[threat.gauge]
  gauge.series.last_read_at(gauge.highest)
}

fn has_no_gap(conditions: Conditions, threat: Threat) -> Bool {
  require threat.gauge < conditions.gauges.size

  claim result == is_observed(conditions, threat)

  gauge = conditions.gauges[threat.gauge]
  gauge.series.first_gap(conditions.memory_start(threat), gauge.max_gap, gauge.highest)
      > conditions.now
    and gauge.series.readings.last() is some(newest)
    and newest.at <= conditions.now
}

// The news of a place is only as recent as its quietest gauge. Returns when that was last read, and
// the soonest that any gauge's next rise could arrive, or none if a gauge has never been read.
// Suspect readings don't count.
fn last_heard(place: Place, conditions: Conditions) -> (Minute, Int)? {
  require conditions.has_gauges_for(place)

  claim (result is none)
    == (place.threats.is_empty()
      or any threat in place.threats { last_believed(conditions, threat) is none })
  claim if result is some((at, _)) { is_quietest(at, place.threats, conditions) }
  claim if result is some((_, until)) { is_soonest(until, place.threats, conditions) }

  var heard: (Minute, Int)? = none
  for threat in place.threats {
    at = try last_read_at(conditions, threat)
    next_rise = at + threat.travel.fastest
    heard = if heard is some((stalest, soonest)) {
      (min(stalest, at), min(soonest, next_rise))
    } else {
      (at, next_rise)
    }
  }

  heard
}

pub fn for_place(place: Place, conditions: Conditions, margin: Drop) -> Forecast {
  require conditions.has_gauges_for(place)

  // A flood is forecast exactly when a reading causes one, whatever else is missing.
  claim (result.outlook is :flood(_)) == any_reading_floods(place, conditions, 0)
  claim if result.outlook is :flood(found) {
    flood.find(place, conditions, 0) == found and result.read_at == found.read_at
  }

  // **The all-clear** is given exactly when no reading is missing, and none comes near a flood.
  claim result.is_complete == is_fully_observed(place, conditions)
  claim (result.outlook is :clear(_))
    == (is_fully_observed(place, conditions) and not any_reading_floods(place, conditions, margin))

  claim result.ponded is none

  // It never looks fresher than the last reading of any gauge that it relies on.
  claim if result.outlook is :clear(_) {
    result.read_at is some(at) and every threat in place.threats {
      any reading in conditions.readings_for(threat) {
        reading.level <= conditions.gauges[threat.gauge].highest and at <= reading.at
      }
    }
  }

  // **The age** is that of the quietest gauge, or with a warning, of the newest reading behind it.
  claim if result.outlook is :clear(_) | :unknown and result.read_at is some(at) {
    is_quietest(at, place.threats, conditions)
  }

  claim if result.outlook is :watch {
    flood.find(place, conditions, margin) is some(near_miss) and result.read_at == near_miss.read_at
  }

  // **The time to wait** ends exactly when the first rise that no gauge has seen yet could arrive.
  claim if result.outlook is :clear(until) { is_soonest(until, place.threats, conditions) }

  is_complete =
    not place.threats.is_empty() and place.threats.all(threat => has_no_gap(conditions, threat))
  if flood.find(place, conditions, 0) is some(found) {
    return Forecast { outlook: :flood(found), read_at: found.read_at, is_complete }
  }

  if flood.find(place, conditions, margin) is some(near_miss) {
    return Forecast { outlook: :watch, read_at: near_miss.read_at, is_complete }
  }

  (read_at, until) = last_heard(place, conditions)
    else return Forecast { outlook: :unknown, read_at: none, is_complete }

  Forecast { outlook: if is_complete { :clear(until) } else { :unknown }, read_at, is_complete }
}

// A home or a way, as each of two waters threatens it. Level water keeps the level and the times of
// the channel that it left. Valley water gets lower and later as it goes, and is none unless the
// map follows the valley. Level water is then a worst case, which trapped water can rise to.
pub data Exposure { level_water: Place, valley_water: Place? }

// The place for the water that's expected, and so gives the flood and the time to wait.
pub spec fn Exposure.expected(self) -> Place { @valley_water else @level_water }

pub fn Exposure.has_gauges_in(self, conditions: Conditions) -> Bool {
  conditions.has_gauges_for(@level_water)
    and if @valley_water is some(place) { conditions.has_gauges_for(place) } else { true }
}

// Returns the forecast that's told, which allows for both waters.
pub fn for_exposure(exposure: Exposure, conditions: Conditions, margin: Drop) -> Forecast {
  require exposure.has_gauges_in(conditions)

  spec level_water = exposure.level_water
  spec expected_water = exposure.expected()
  spec for_level = for_place(level_water, conditions, margin)
  spec for_expected = for_place(expected_water, conditions, margin)

  claim if exposure.valley_water is none { result == for_level }

  // **Following the valley never gives an all-clear** where there'd be none without.
  claim if result.outlook is :clear(_) { for_level.outlook is :clear(_) }
  claim (result.outlook is :clear(_))
    == (is_safe(level_water, conditions, margin) and is_safe(expected_water, conditions, margin))
  claim result.is_complete == (for_level.is_complete and for_expected.is_complete)

  // **A flood and the time to wait** are the expected water's, with its age.
  claim (result.outlook is :flood(_)) == any_reading_floods(expected_water, conditions, 0)
  claim if result.outlook is :flood(_) | :clear(_) { result.outlook == for_expected.outlook }
  claim if result.outlook is not :watch { result.read_at == for_expected.read_at }

  // **Any other near miss,** of either water, is to be watched, and is as old as the newest.
  claim (result.outlook is :flood(_) | :watch)
    == (any_reading_floods(level_water, conditions, margin)
      or any_reading_floods(expected_water, conditions, margin))
  claim if result.outlook is :watch {
    result.read_at is some(at)
      and [level_water, expected_water].all(
        each => (flood.find(each, conditions, margin)?.read_at else 0) <= at
      )
      and [level_water, expected_water].any(
        each => flood.find(each, conditions, margin)?.read_at == at
      )
  }

  // **Ponded water** is as deep as level water's flood, unless the outlook says as much.
  claim if for_level.outlook is :flood(pond)
      and not (result.outlook is :flood(found) and found.depth >= pond.depth) {
    result.ponded == pond.depth
  } else {
    result.ponded is none
  }

  level = for_place(exposure.level_water, conditions, margin)
  valley = for_place(exposure.valley_water else return level, conditions, margin)
  is_complete = level.is_complete and valley.is_complete
  pond: Metres? = if level.outlook is :flood(found) { found.depth } else { none }
  if valley.outlook is :flood(found) {
    ponded = if pond is some(depth) and depth > found.depth { pond } else { none }
    return Forecast { ..valley, is_complete, ponded }
  }

  if flood.find(exposure.level_water, conditions, margin) is some(near_miss) {
    read_at = if valley.outlook is :watch and valley.read_at is some(at) {
      max(at, near_miss.read_at)
    } else {
      near_miss.read_at
    }

    return Forecast { outlook: :watch, read_at, is_complete, ponded: pond }
  }

  outlook: Outlook = if valley.outlook is :clear(_) and not is_complete {
    :unknown
  } else {
    valley.outlook
  }

  Forecast { outlook, read_at: valley.read_at, is_complete }
}

// The greatest depth that a forecast tells of.
pub spec fn deepest(forecast: Forecast) -> Metres {
  max(forecast.ponded else 0, if forecast.outlook is :flood(found) { found.depth } else { 0 })
}

// **A higher river** never takes away a flood warning, or makes it or the ponded water shallower.
pub proof fn higher_river_keeps_the_warning(
  exposure: Exposure,
  low: Conditions,
  high: Conditions,
  margin: Drop,
) {
  require exposure.has_gauges_in(low) and flood.is_no_lower(high, low)

  claim if for_exposure(exposure, low, margin).outlook is :flood(before) {
    for_exposure(exposure, high, margin).outlook is :flood(after) and after.depth >= before.depth
  }

  claim deepest(for_exposure(exposure, high, margin))
    >= deepest(for_exposure(exposure, low, margin))

  // The ponded depth is that of level water.
  flood.higher_is_never_shallower(exposure.level_water, low, high, 0)
}

// **Silence** from any gauge whose water could reach the place rules out an all-clear, and suspect
// readings don't break it.
pub proof fn silence_is_never_clear(
  place: Place,
  conditions: Conditions,
  margin: Drop,
  threat: Threat,
) {
  require conditions.has_gauges_for(place) and place.threats.has(threat)
  require every reading in conditions.readings_for(threat) {
    reading.at + conditions.gauges[threat.gauge].max_gap < conditions.now
      or reading.level > conditions.gauges[threat.gauge].highest
  }

  claim for_place(place, conditions, margin).outlook is not :clear(_)
}

// **Readings that are too far apart** rule out an all-clear, for a home or a road, until the water
// between them would have passed and drained. Only suspect readings lie between these two.
pub proof fn a_gap_is_never_safe(
  place: Place,
  conditions: Conditions,
  margin: Drop,
  threat: Threat,
  earlier: Reading,
  later: Reading,
) {
  require conditions.has_gauges_for(place) and place.threats.has(threat)
  require conditions.readings_for(threat).has(later)
  require later.at - earlier.at > conditions.gauges[threat.gauge].max_gap
  require later.at + threat.travel.slowest + conditions.drain_time > conditions.now
  require every reading in conditions.readings_for(threat) {
    reading.at <= earlier.at
      or reading.at >= later.at
      or reading.level > conditions.gauges[threat.gauge].highest
  }

  claim not is_safe(place, conditions, margin)

  // No reading covers the time just before the later one.
  spec gauge = conditions.gauges[threat.gauge]
  prove not gauge.series.covers_up_to(
    later.at,
    conditions.memory_start(threat),
    gauge.max_gap,
    gauge.highest,
  )
}

// Whether a reading from one of the place's gauges floods it, and that gauge's highest level could
// give this depth there.
pub spec fn could_give(depth: Metres, place: Place, conditions: Conditions) -> Bool {
  any threat in place.threats {
    threat.gauge < conditions.gauges.size
      and depth <= conditions.gauges[threat.gauge].highest - threat.travel.fall - place.ground
      and any reading in conditions.readings_for(threat) {
        flood.floods(place, conditions, 0, threat, reading)
      }
  }
}

// **No water is deeper** than the highest level of a gauge that it comes from could give.
pub proof fn no_depth_is_beyond_the_highest_level(
  exposure: Exposure,
  conditions: Conditions,
  margin: Drop,
) {
  require exposure.has_gauges_in(conditions)

  spec told = for_exposure(exposure, conditions, margin)
  claim if told.outlook is :flood(found) {
    could_give(found.depth, exposure.expected(), conditions)
  }

  claim if told.ponded is some(depth) { could_give(depth, exposure.level_water, conditions) }
}

// Whether `after` is `before` with more readings that are above `highest`, which may have replaced
// others.
pub spec fn has_gained_suspects(after: [Reading], before: [Reading], highest: Level) -> Bool {
  (every reading in after { reading.level > highest or before.has(reading) })
    and every reading in before {
      any other in after {
        other == reading or (other.at == reading.at and other.level > highest)
      }
    }
}

pub spec fn differs_by_suspects(after: Conditions, before: Conditions) -> Bool {
  after.now == before.now
    and after.drain_time == before.drain_time
    and after.gauges.size == before.gauges.size
    and every index, gauge in before.gauges {
      after.gauges[index].max_gap == gauge.max_gap
        and after.gauges[index].highest == gauge.highest
        and has_gained_suspects(
          after.gauges[index].series.readings,
          gauge.series.readings,
          gauge.highest,
        )
    }
}

// **A suspect reading never helps** to make a home or a road safe, even by replacing another.
pub proof fn suspects_never_make_safe(
  place: Place,
  before: Conditions,
  after: Conditions,
  margin: Drop,
) {
  require differs_by_suspects(after, before)

  claim if is_safe(place, after, margin) { is_safe(place, before, margin) }
}

// Whether `later` is what's known after time has passed. Each gauge still has its newest reading of
// `before`, and any reading that's new to it was taken since that one.
pub spec fn has_moved_on(later: Conditions, before: Conditions) -> Bool {
  later.now >= before.now
    and later.drain_time == before.drain_time
    and later.gauges.size == before.gauges.size
    and every index, gauge in before.gauges {
      later.gauges[index].max_gap == gauge.max_gap
        and later.gauges[index].highest == gauge.highest
        and if gauge.series.readings.last() is some(newest) {
          later.gauges[index].series.readings.has(newest)
            and every reading in later.gauges[index].series.readings {
              gauge.series.readings.has(reading) or reading.at > newest.at
            }
        }
    }
}

// **An all-clear's time is safe to wait.** Whatever the gauges read next, no later forecast has the
// water arriving before that time is up.
pub proof fn no_flood_comes_sooner_than_promised(
  place: Place,
  before: Conditions,
  later: Conditions,
  margin: Drop,
) {
  require before.has_gauges_for(place) and has_moved_on(later, before)

  claim if for_place(place, before, margin).outlook is :clear(until)
      and for_place(place, later, margin).outlook is :flood(found) {
    found.earliest >= until
  }

  if for_place(place, before, margin).outlook is :clear(until) {
    prove every threat in place.threats {
      before.readings_for(threat).last() is some(newest)
        and until <= newest.at + threat.travel.fastest
    }

    prove every threat in place.threats {
      every index, reading in later.readings_for(threat) {
        if flood.floods(place, later, 0, threat, reading) {
          later.soonest_arrival(threat, index) >= until
        }
      }
    }
  }
}

// The same holds of the forecast that's told, whether or not the flood follows the valley.
pub proof fn no_flood_is_told_sooner_than_promised(
  exposure: Exposure,
  before: Conditions,
  later: Conditions,
  margin: Drop,
) {
  require exposure.has_gauges_in(before) and has_moved_on(later, before)

  claim if for_exposure(exposure, before, margin).outlook is :clear(until)
      and for_exposure(exposure, later, margin).outlook is :flood(found) {
    found.earliest >= until
  }

  no_flood_comes_sooner_than_promised(exposure.expected(), before, later, margin)
}
