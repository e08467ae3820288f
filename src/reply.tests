import ./flood { Flood }

const coming = Flood { earliest: 1_045, latest: 1_200, depth: 1.2, read_at: 980 }

fn reply_for(
  outlook: Outlook,
  now: Minute = 1_000,
  is_complete: Bool = true,
  max_size: Int = 160,
) -> Text {
  forecast = Forecast { outlook, read_at: 980, is_complete }
  compose(forecast, now, place_details(forecast, now), max_size)
}

test "a flood's window closes in as time passes" {
  expect reply_for(:flood(coming)) == "FLOOD age=20m arrives=45m-3h20m depth=1.20m"
  expect reply_for(:flood(coming), now: 1_080) == "FLOOD age=1h40m arrives=now-2h depth=1.20m"
  expect reply_for(:flood(coming), now: 1_200) == "FLOOD age=3h40m arrives=now depth=1.20m"
}

test "the other outlooks" {
  expect reply_for(:watch) == "WATCH age=20m"
  expect reply_for(:unknown, is_complete: false) == "UNKNOWN age=20m readings=missing"
  expect reply_for(:clear(1_300)) == "CLEAR age=20m for=5h"
  expect reply_for(:clear(990)) == "CLEAR age=20m for=0m"
}

test "a reading has no age if there's none, or if it's from the future" {
  expect age(none, 1_000) == "unknown" and age(1_001, 1_000) == "unknown"
  expect age(1_000, 1_000) == "0m"
}

fn short(max_size: Int) -> Text {
  reply_for(:flood(coming), is_complete: false, max_size: max_size)
}

test "a short reply drops whole details from the end, and never a caveat before what it qualifies" {
  for size in 0..30 { expect short(size) == "FLOOD age=20m" }
  for size in 30..48 { expect short(size) == "FLOOD age=20m readings=missing" }
  expect short(48) == "FLOOD age=20m readings=missing arrives=45m-3h20m"
}

test "a road's time is qualified when readings are missing" {
  way = Forecast { outlook: :flood(coming), read_at: 980, is_complete: true }
  expect road_status(way, 1_000) == "cut:45m"
  expect road_status(Forecast { ..way, is_complete: false }, 1_000) == "cut:45m-or-sooner"
  expect road_status(Forecast { ..way, is_complete: false }, 1_045) == "cut:now"
}

// Reads "2h", "5m" or "2h5m".
fn minutes_in(text: Str) -> Int? {
  (hours, rest) = text.cut('h')
  minutes = rest else return (try text.strip_suffix("m")).to_int()
  60 * (try hours.to_int())
    + if minutes == "" { 0 } else { try (try minutes.strip_suffix("m")).to_int() }
}

test "a time reads back as the minutes that it stands for" (from: Minute, minutes: u16) {
  expect minutes_in(length_of_time(minutes)) == Int(minutes)
  wait = time_until(from + minutes, from)
  expect if minutes == 0 { wait == "now" } else { minutes_in(wait) == Int(minutes) }
  expect time_until(from - minutes, from) == "now"
}
