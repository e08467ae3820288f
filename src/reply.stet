// Words a forecast as one line, with what matters most first, so that it can be cut short.
import ./forecast { Forecast, Outlook }
import ./units { Minute }

pub fn warning(outlook: Outlook) -> Str {
  claim (result == "CLEAR") == (outlook is :clear(_))
  claim (result == "FLOOD") == (outlook is :flood(_))

  match outlook {
    :flood(_) => "FLOOD"
    :watch => "WATCH"
    :unknown => "UNKNOWN"
    :clear(_) => "CLEAR"
  }
}

fn length_of_time(minutes: Size) -> Text {
  if minutes < 60 { return "{minutes}m" }
  if minutes % 60 == 0 { "{minutes / 60}h" } else { "{minutes / 60}h{minutes % 60}m" }
}

// A reading that's dated after `now` has no age to give, since the clock must have been set back.
pub fn age(read_at: Minute?, now: Minute) -> Text {
  if read_at is some(at) and at <= now { length_of_time(now - at) } else { "unknown" }
}

fn time_until(minute: Int, now: Minute) -> Text {
  if minute <= now { "now" } else { length_of_time(minute - now) }
}

// Returns what a reply says of the place itself, after the warning and its age.
pub fn place_details(forecast: Forecast, now: Minute) -> List<Text> {
  // **The times** that are worded are the forecast's own, counted from now.
  claim if forecast.outlook is :clear(until) {
    result.last() == "for={length_of_time(max(until - now, 0))}"
  }

  claim if forecast.outlook is :flood(flood) {
    result.has(
      if flood.latest <= now {
        "arrives=now"
      } else {
        "arrives={time_until(flood.earliest, now)}-{time_until(flood.latest, now)}"
      }
    ) and result.last() == "depth={flood.depth}m"
  }

  // **A missing reading** is the first thing that's said, so no cut keeps a figure without it.
  claim if not forecast.is_complete { result.first() == "readings=missing" }

  // This comes first, since with readings missing the water may be sooner or deeper than is said.
  var details: List<Text> = if forecast.is_complete { [] } else { ["readings=missing"] }
  match forecast.outlook {
    :flood(flood) => {
      latest = time_until(flood.latest, now)
      window = if flood.latest <= now {
        latest
      } else {
        "{time_until(flood.earliest, now)}-{latest}"
      }

      details.push("arrives={window}")
      details.push("depth={flood.depth}m")
    }
    :clear(until) => details.push("for={length_of_time(max(until - now, 0))}")
    :watch | :unknown => {}
  }

  details
}

// `way` is the forecast for the way to a shelter. It counts as cut from the earliest that any water
// may be on it.
pub fn road_status(way: Forecast, now: Minute) -> Text {
  claim (result == "open") == (way.outlook is :clear(_))

  match way.outlook {
    :flood(flood) => {
      may_be_sooner = not way.is_complete and flood.earliest > now
      "cut:{time_until(flood.earliest, now)}{if may_be_sooner { "-or-sooner" } else { "" }}"
    }
    :watch => "watch"
    :unknown => "unknown"
    :clear(_) => "open"
  }
}

// Returns the warning and its age, and then as many of the details as fit in `max_size` bytes.
pub fn compose(forecast: Forecast, now: Minute, details: [Text], max_size: Int) -> Text {
  spec headline = "{warning(forecast.outlook)} age={age(forecast.read_at, now)}"

  // **The shortest reply** still has the warning and its age, and only they may go over the size.
  claim result.starts_with(headline)
  claim result.starts_with("CLEAR") == (forecast.outlook is :clear(_))
  claim result.size <= max_size or result == headline

  var reply = "{warning(forecast.outlook)} age={age(forecast.read_at, now)}"
  for detail in details {
    if reply.size + 1 + detail.size > max_size { break }
    reply.add(" {detail}")
  }

  reply
}
