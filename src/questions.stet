// Answers someone who asks about a place: `WHEN latitude longitude [max_bytes]`.
import ./district { District }
import ./flood { Conditions, Gauge, Place, Threat }
import ./forecast { Exposure, Forecast }
import ./grid { Position }
import ./readings { Reading }
import ./reply
import ./state { State }
import ./terrain { Site }
import ./units { Minute }

// What IPv4 and UDP add to each datagram.
const header_size = 28

data Question { position: Position, max_size: Int? }

fn parse_position(latitude: Str, longitude: Str) -> Position? {
  Position { latitude: try latitude.to_float(), longitude: try longitude.to_float() }
}

fn parse(line: Str) -> Question? {
  spaced = line.replace(",", " ")  // A phone's map app writes a position with a comma in it.
  match spaced.words().list() {
    [_, north, east] => Question { position: try parse_position(north, east), max_size: none }
    [_, north, east, size] => {
      // A comma after the longitude may be a decimal one, and then this is another place.
      size_start = spaced.trim_end().size - size.size
      if line[..size_start].trim_end().ends_with(",") { return none }
      Question { position: try parse_position(north, east), max_size: try size.parse_digits(10) }
    }
    else => none
  }
}

// A sender's address can be forged. So that the server is of little use for swamping someone else,
// a reply takes at most three times as many bytes on the network as its request did.
fn size_allowed(request_size: Size) -> Int { 3 * (request_size + header_size) - header_size }

fn conditions_in(district: District, state: State, now: Minute) -> Conditions {
  // Each gauge has its own highest level, and its own limit on the gaps between its readings. Those
  // are just the saved ones that aren't below its lowest level.
  claim result.now == now and result.drain_time == district.drain_time
  claim result.gauges.size == district.gauges.size
  claim every number, gauge in district.gauges {
    result.gauges[number].max_gap == gauge.max_gap
      and result.gauges[number].highest == gauge.highest
      and result.gauges[number].series.readings
        == state.series(gauge.name).readings.filter(reading => reading.level >= gauge.lowest)
  }

  claim every number, gauge in result.gauges {
    gauge.series.covers(now, gauge.max_gap, gauge.highest)
      == is_up_to_date(district, state, number, now)
  }

  gauges = district.gauges.map(gauge => Gauge {
    series: state.series(gauge.name).at_or_above(gauge.lowest),
    max_gap: gauge.max_gap,
    highest: gauge.highest,
  })

  Conditions { now, drain_time: district.drain_time, gauges }
}

fn road_details(district: District, site: Site, conditions: Conditions) -> List<Text> {
  // **A road is open** exactly when no reading of its own gauges is missing, or comes near wetting
  // it, both for level water and for any that follows the valley.
  claim (result.first() == "road=open")
    == (district.way_to_shelter(site) is some(way)
      and forecast.is_safe(way.exposure.level_water, conditions, district.margin)
      and if way.exposure.valley_water is some(place) {
        forecast.is_safe(place, conditions, district.margin)
      })

  route = district.way_to_shelter(site) else return ["road=none"]
  on_the_way = forecast.for_exposure(route.exposure, conditions, district.margin)
  ["road={reply.road_status(on_the_way, conditions.now)}", "shelter={route.shelter}"]
}

// Even a refusal begins as a forecast does, so that no client can take it for an all-clear.
fn refuse(reason: Str, now: Minute, max_size: Int) -> Text {
  no_news = Forecast { outlook: :unknown, read_at: none, is_complete: false }
  reply.compose(no_news, now, ["error={reason}"], max_size)
}

pub spec fn is_up_to_date(district: District, state: State, number: Size, now: Minute) -> Bool {
  district.gauges.get(number) is some(gauge) and any reading in state.series(gauge.name).readings {
    gauge.lowest <= reading.level <= gauge.highest
      and reading.at <= now <= reading.at + gauge.max_gap
  }
}

pub fn respond(line: Str, district: District, state: State, now: Minute) -> Text {
  // **Every reply** begins with the warning for the place that was asked about, and its age.
  claim if parse(line) is some(question) and district.site_at(question.position) is some(site) {
    here = forecast.for_exposure(
      Exposure {
        level_water: district.level_place(site),
        valley_water: district.valley_place(site),
      },
      conditions_in(district, state, now),
      district.margin,
    )
    result.starts_with("{reply.warning(here.outlook)} age={reply.age(here.read_at, now)}")
  } else {
    result.starts_with("UNKNOWN age=unknown")
  }

  // **No all-clear is sent** while a gauge that threatens the place is overdue by its own limit,
  // whatever it has sent from below its lowest level or above its highest.
  claim if result.starts_with("CLEAR") {
    parse(line) is some(question)
      and district.site_at(question.position) is some(site)
      and every threat in district.level_place(site).threats {
        is_up_to_date(district, state, threat.gauge, now)
      }
  }

  // **Following the valley** never sends an all-clear that level water wouldn't get.
  claim if result.starts_with("CLEAR") {
    parse(line) is some(question)
      and district.site_at(question.position) is some(site)
      and forecast.is_safe(
        district.level_place(site),
        conditions_in(district, state, now),
        district.margin,
      )
  }

  allowed = size_allowed(line.size)
  question = parse(line) else return refuse("malformed", now, allowed)
  max_size = min(question.max_size else allowed, allowed)
  site = district.site_at(question.position) else return refuse("off-map", now, max_size)

  conditions = conditions_in(district, state, now)
  here = forecast.for_exposure(district.exposure_of(site), conditions, district.margin)
  var details = reply.place_details(here, now) + road_details(district, site, conditions)
  if here.ponded is some(depth) { details.push("ponded={depth}m") }
  reply.compose(here, now, details, max_size)
}

// **A higher river** is still no lower once the readings that are too low have been left out.
pub proof fn higher_readings_stay_higher(district: District, low: State, high: State, now: Minute) {
  require every gauge in district.gauges {
    every reading in low.series(gauge.name).readings {
      any other in high.series(gauge.name).readings {
        other.at == reading.at and other.level >= reading.level
      }
    }
  }

  claim flood.is_no_lower(conditions_in(district, high, now), conditions_in(district, low, now))
}

// **Suspect readings** that are saved never give CLEAR or an open road where there was none before.
pub proof fn saved_suspects_never_make_safe(
  district: District,
  before: State,
  after: State,
  now: Minute,
  place: Place,
) {
  require every gauge in district.gauges {
    forecast.has_gained_suspects(
      after.series(gauge.name).readings,
      before.series(gauge.name).readings,
      gauge.highest,
    )
  }

  spec with_them = conditions_in(district, after, now)
  spec without = conditions_in(district, before, now)
  claim if forecast.is_safe(place, with_them, district.margin) {
    forecast.is_safe(place, without, district.margin)
  }

  forecast.suspects_never_make_safe(place, without, with_them, district.margin)
}

// **A crest is kept until it has passed.** A reading that's older than its gauge's memory floods no
// place in the district, and fills no gap that matters to one, so deleting it takes away neither.
pub proof fn old_readings_are_spent(
  district: District,
  state: State,
  now: Minute,
  place: Place,
  threat: Threat,
  reading: Reading,
) {
  require threat.gauge < district.gauges.size
  require district.carries(threat.gauge, threat.travel)
    or district.carries_in_valley(threat.gauge, threat.travel)
  require reading.at < now - district.memory(threat.gauge)

  spec conditions = conditions_in(district, state, now)
  claim not flood.floods(place, conditions, district.margin, threat, reading)
  claim reading.at + conditions.gauges[threat.gauge].max_gap < conditions.memory_start(threat)
}
