// These tests run the real main on a simulated network, disk and clock.
import server/scenarios {
  checkpoint, power_loss, send_sigterm, set_disk_fault, start, move_clock, udp_connect_to,
  write_bytes,
}
import ./helpers { example_ground, example_map, grid_text }
import ./scenes/scene {
  report, report_quiet_day, school, send, signed, start_server, time_ago, village, with_example,
  with_files,
}

with scenarios

test "the server won't start without a long enough key" {
  with_files(example_ground, example_map, () => {
    since = checkpoint()
    start_server(each("", "fifteen bytes.."))
    expect since.exit_codes() == [2] and since.was_logged("GAUGE_KEY")
  })
}

test "the server won't start with a wrong map, or one with a misspelled field" {
  (from, to, problem) = each(("culverts", "culvert", "culvert"), ("89.629]", "89.7]", "culvert at"))
  with_files(example_ground, example_map.replace(from, to), () => {
    since = checkpoint()
    start_server()
    expect since.exit_codes() == [2] and since.was_logged(problem)
  })
}

test "the server stops cleanly when it's told to" {
  with_example(() => {
    since = checkpoint()
    send_sigterm()
    expect since.exit_codes() == [0]
  })
}

// The tests from here on have a grid of three equal rows, and channels that fill whole columns.
// Those are counted from 1. `more` is any other field, with a comma after it.
fn channel_at(name: Str, column: Int, more: Str = "") -> Text {
  (west, east) = ("89.00{column - 1}", "89.00{column}")
  outline = "[[25, {west}], [25.003, {west}], [25.003, {east}], [25, {east}]]"
  "\{\"name\": \"{name}\", {more} \"channel\": {outline}}"
}

// `more` is any other field of the gauge, with a comma after it.
fn gauge_at(name: Str, more: Str = "") -> Text {
  "\{\"name\": \"{name}\", \"gauge\": \{{more} \"max_gap_minutes\": 240}}"
}

fn stretch(from: Str, to: Str, minutes: (Int, Int) = (600, 720), fall: Int = 0) -> Text {
  """
    \{"from": "{from}", "to": "{to}", "fall": {fall},
     "fastest_minutes": {minutes.0}, "slowest_minutes": {minutes.1}}
    """
}

fn map_of(stations: [Text], stretches: [Text]) -> Text {
  """
    \{"drain_minutes": 720, "margin": 0.30,
     "stations": [{stations.join(", ")}], "stretches": [{stretches.join(", ")}]}
    """
}

fn with_columns(row: Str, stations: [Text], stretches: [Text], scenario: fn()) {
  with_files(grid_text([row, row, row]), map_of(stations, stretches), scenario)
}

fn ask_about(column: Int) -> Text { send("WHEN 25.0015 89.00{column - 1}5") }

// Reports a level every three hours.
fn report_steady(gauge: Str, metres: Str, until_hours_ago: Int = 3, from_hours_ago: Int = 27) {
  for hours in until_hours_ago..=from_hours_ago by 3 {
    expect report(gauge, time_ago(1h * hours), metres).starts_with("OK")
  }
}

test "a decimal comma in the longitude doesn't get another place's answer" {
  gauged = channel_at("main", 3, `"gauge": {"max_gap_minutes": 240},`)
  with_columns("24 19 15", [gauged], [], () => {
    start_server()

    // Older readings than these have expired, since the gauge is in the channel itself.
    for hours in 3..=15 by 3 {
      expect report("main", time_ago(1h * hours), "17").starts_with("OK")
    }

    expect report("main", time_ago(0m), "22.00").starts_with("OK")
    for question in ["WHEN 25.0015 89,0015", "WHEN 25.0015 89, 0015", "WHEN 25.0015,89.0015,60"] {
      expect send(question) == "UNKNOWN age=unknown error=malformed"
    }

    expect send("WHEN 25.0015, 89.0015 0") == "FLOOD age=0m"
  })
}

test "the server won't start with a gauge whose water gets to no channel" {
  stations: List<Text> = [
    gauge_at("up"),
    gauge_at("lost"),
    `{"name": "sink"}`,
    channel_at("main", 1),
  ]
  to_main = stretch("up", "main")
  dead_end = each<List<Text>>([], [stretch("lost", "sink")])
  with_columns("15 19 19", stations, [to_main, stretch("up", "sink")] + dead_end, () => {
    since = checkpoint()
    start_server()
    expect since.exit_codes() == [2] and since.was_logged("lost")
  })
}

test "a gauge with no channel of its own is used once a stretch leads to one" {
  stations: List<Text> = [gauge_at("up"), gauge_at("lost"), channel_at("main", 1)]
  with_columns("15 19 19", stations, [stretch("up", "main"), stretch("lost", "main")], () => {
    start_server()
    expect report("lost", time_ago(0m), "25.00").starts_with("OK")
    expect ask_about(2).starts_with("FLOOD")
  })
}

fn one_river(more: Str) -> Text {
  map_of([gauge_at("up", more), channel_at("main", 1)], [stretch("up", "main")])
}

fn restart_with(map: Str) {
  send_sigterm()
  scenarios.write_file("map.json", map)
  start([])
}

// A khal lies between the main river and the fourth column, and a ridge between that and the sixth.
fn with_khal(scenario: fn()) {
  stations: List<Text> = [
    gauge_at("up"),
    gauge_at("hill"),
    channel_at("main", 1),
    channel_at("khal", 3),
  ]
  stretches: List<Text> = [stretch("up", "main"), stretch("hill", "khal")]
  with_columns("15 19 15 19 24 18", stations, stretches, () => {
    start_server()
    report_steady("hill", "16.00")
    scenario()
  })
}

fn report_spate() { expect report("up", time_ago(0m), "22.00").starts_with("OK") }

test "a small river doesn't stop a big flood, though a ridge does" {
  with_khal(() => {
    report_steady("up", "17.00")
    expect ask_about(4) == "CLEAR age=3h for=7h road=none"

    report_spate()
    expect ask_about(4) == "FLOOD age=0m arrives=7h-12h depth=3.00m road=none"
    expect ask_about(6) == "CLEAR age=3h for=7h road=none"
  })
}

test "land beyond a small river isn't clear until the big one has been heard from" {
  with_khal(() => {
    expect ask_about(4) == "UNKNOWN age=unknown readings=missing road=none"
  })
}

test "the main river backs up its tributary" {
  stations: List<Text> = [
    gauge_at("up"),
    gauge_at("hill"),
    channel_at("khal", 2),
    channel_at("main", 1),
  ]
  stretches: List<Text> = [
    stretch("up", "main"),
    stretch("hill", "khal"),
    stretch("khal", "main", (60, 60)),
  ]
  with_columns("15 15 19", stations, stretches, () => {
    start_server()
    report_steady("up", "17.00")
    report_steady("hill", "16.00")
    report_spate()
    expect ask_about(3) == "FLOOD age=0m arrives=7h-12h depth=3.00m road=none"
  })
}

test "water that backs up to a fork goes down the other branch only by its stretch" {
  stations: List<Text> = [
    gauge_at("up"),
    channel_at("fork", 2),
    channel_at("main", 1),
    channel_at("branch", 3),
  ]
  stretches: List<Text> = [
    stretch("up", "fork"),
    stretch("fork", "main", (60, 60)),
    stretch("fork", "branch", (60, 60), fall: 2),
  ]
  with_columns("15 15 15 16", stations, stretches, () => {
    start_server()
    report_steady("up", "17.00")
    expect ask_about(4) == "CLEAR age=3h for=8h road=none"

    report_spate()
    expect ask_about(4) == "FLOOD age=0m arrives=8h-13h depth=4.00m road=none"
  })
}

// The tests from here on have a valley of six rows and four columns, which are counted from 1 and
// from the north-west. The channels `top`, `mid` and `low` run down its first column.
const sloping = [
  "10 20 20 20",
  "10 20 20 20",
  "10 19 19 19",
  "10 19 19 19",
  "10 18 18 18",
  "10 18 18 18",
]

fn valley_channel(name: Str, rows: (Int, Int), column: Int = 1) -> Text {
  (north, south) = ("25.00{7 - rows.0}", "25.00{6 - rows.1}")
  (west, east) = ("89.00{column - 1}", "89.00{column}")
  outline = "[[{south}, {west}], [{north}, {west}], [{north}, {east}], [{south}, {east}]]"
  "\{\"name\": \"{name}\", \"channel\": {outline}}"
}

// `more` is any other field of the map, with a comma after it.
fn valley_map(more: Str = "", mid_rows: (Int, Int) = (3, 4), has_khal: Bool = false) -> Text {
  var stations: List<Text> = [
    gauge_at("up"),
    valley_channel("top", (1, 2)),
    valley_channel("mid", mid_rows),
    valley_channel("low", (5, 6)),
  ]
  var stretches: List<Text> = [
    stretch("up", "top"),
    stretch("top", "mid", (120, 180), fall: 1),
    stretch("mid", "low", (120, 180), fall: 1),
  ]
  if has_khal {
    stations.extend([gauge_at("hill"), valley_channel("khal", (1, 6), column: 3)])
    stretches.push(stretch("hill", "khal"))
  }

  map_of(stations, stretches).replace(`"margin"`, "\"follow_valley\": true, {more} \"margin\"")
}

// Lets 33 hours of low water go by, with a reading every three hours, and the crest if there's one.
fn live_through_history(has_khal: Bool, crest_hours_ago: Int? = none) {
  for step in 0..11 {
    level = if 33 - 3 * step == crest_hours_ago { "21.00" } else { "17.00" }
    expect report("up", time_ago(0m), level).starts_with("OK")
    if has_khal {
      expect report("hill", time_ago(0m), "16.00").starts_with("OK")
    }

    move_clock(3h)
  }
}

fn with_valley(rows: [Str], map: Str, newest: Str?, scenario: fn()) {
  with_files(grid_text(rows), map, () => {
    start_server()
    live_through_history(has_khal: map.contains("khal"))
    if newest is some(metres) { expect report("up", time_ago(0m), metres).starts_with("OK") }
    scenario()
  })
}

fn ask_in_valley(row: Int, column: Int, limit: Str = "") -> Text {
  send("WHEN 25.00{6 - row}5 89.00{column - 1}5{limit}")
}

const at_the_bottom = "FLOOD age=0m arrives=11h-18h depth=1.00m"

test "a flood is lower and later down the valley, for as long as the map says so" {
  with_valley(sloping, valley_map(), none, () => {
    expect ask_in_valley(6, 2) == "CLEAR age=3h for=11h road=none"

    expect report("up", time_ago(0m), "21.00").starts_with("OK")
    expect ask_in_valley(1, 2) == "FLOOD age=0m arrives=7h-12h depth=1.00m road=none"
    expect ask_in_valley(3, 2) == "FLOOD age=0m arrives=9h-15h depth=1.00m road=none ponded=2.00m"
    expect ask_in_valley(6, 2) == "{at_the_bottom} road=none ponded=3.00m"
    expect ask_in_valley(6, 2, " 60") == "{at_the_bottom} road=none"

    restart_with(valley_map().replace("true", "false"))
    expect ask_in_valley(6, 2) == "FLOOD age=0m arrives=7h-12h depth=3.00m road=none"

    restart_with(valley_map())
    expect ask_in_valley(6, 2) == "{at_the_bottom} road=none ponded=3.00m"
  })
}

test "the server won't start unless follow_valley is true or false" {
  map = valley_map().replace("true", each(`"yes"`, `"true"`, "1", "null", "[]"))
  with_files(grid_text(sloping), map, () => {
    since = checkpoint()
    start_server()
    expect since.exit_codes() == [2] and since.was_logged("follow_valley")
  })
}

test "a mound that only ponded water would cover is to be watched, and a higher one is clear" {
  with_valley(sloping[..5] + ["10 18 19 21.5"], valley_map(), "21.00", () => {
    expect ask_in_valley(6, 3) == "WATCH age=0m road=none ponded=2.00m"
    expect ask_in_valley(6, 4) == "CLEAR age=0m for=14h road=none"
  })
}

test "an embankment down the valley holds until the lowered water tops it" {
  rows = ["10 20 24 24", "10 20 24 24", "10 19 24 24", "10 19 24 24"] + sloping[4..]
  map = valley_map(`"embankments": [{"crest": [[24.9, 89.002, 19.5], [25.1, 89.002, 19.5]]}],`)
  (metres, reply) = each(
    ("21.00", "WATCH age=0m road=none ponded=3.00m"),
    ("21.60", "FLOOD age=0m arrives=11h-18h depth=1.60m road=none ponded=3.60m"),
  )
  with_valley(rows, map, metres, () => { expect ask_in_valley(6, 3) == reply })
}

const high_bank = [
  "10 20 20 20",
  "10 20 20 20",
  "10 24 19 19",
  "10 24 19 19",
  "10 24 18 18",
  "10 24 18 18",
]

test "water that leaves the river at the top still falls as it comes down over the land" {
  with_valley(high_bank, valley_map(), "21.00", () => {
    expect ask_in_valley(6, 3) == "{at_the_bottom} road=none ponded=3.00m"
  })
}

test "a crest stays until it has passed that part of the valley and drained" {
  with_files(grid_text(high_bank), valley_map(), () => {
    start_server()
    live_through_history(has_khal: false, crest_hours_ago: 30)
    expect ask_in_valley(6, 3) == "FLOOD age=30h arrives=now depth=1.00m road=none"

    // It stands for 4 hours, travels for up to 18, and takes 12 more to drain.
    for wait in [1h, 3h] {
      move_clock(wait)
      expect report("up", time_ago(0m), "17.00").starts_with("OK")
    }

    expect ask_in_valley(6, 3) == "FLOOD age=34h arrives=now depth=1.00m road=none"
    move_clock(1m)
    expect ask_in_valley(6, 3) == "CLEAR age=1m for=13h59m road=none"
  })
}

fn with_school_road(surface: Str) -> Text {
  valley_map("\"roads\": [\{\"shelter\": \"School\", \"surface\": {surface}}],")
}

test "a road up the valley is cut before the home floods" {
  map = with_school_road("[[25.0005, 89.0025, 20.5], [25.0055, 89.0025, 20.5]]")
  with_valley(sloping, map, "21.00", () => {
    expect ask_in_valley(6, 3) == "{at_the_bottom} road=cut:7h shelter=School ponded=3.00m"
    expect ask_in_valley(6, 3, " 79") == "{at_the_bottom} road=cut:7h shelter=School"
    expect ask_in_valley(6, 3, " 66") == "{at_the_bottom} road=cut:7h"
  })
}

test "a road that only ponded water would cut is to be watched" {
  map = with_school_road("[[25.0005, 89.0035, 19.5], [25.0005, 89.0015, 19.5]]")
  with_valley(sloping[..5] + ["10 18 18 21.5"], map, "21.00", () => {
    expect ask_in_valley(6, 4) == "CLEAR age=0m for=14h road=watch shelter=School"
  })
}

test "a flood that comes down a khal still falls with its own valley" {
  rows = [
    "10 20 15 20",
    "10 20 15 20",
    "10 19 15 19",
    "10 19 15 19",
    "10 18 15 18",
    "10 18 15 18",
  ]
  with_valley(rows, valley_map(has_khal: true), "21.00", () => {
    expect ask_in_valley(6, 4) == "{at_the_bottom} road=none ponded=3.00m"
  })
}

test "a cell that's as near to two channels is beside the one that's listed first" {
  rows = sloping[..2] + ["24 19 19 19"] + sloping[3..]
  with_valley(rows, valley_map(mid_rows: (4, 4)), "21.00", () => {
    expect ask_in_valley(3, 2) == "FLOOD age=0m arrives=7h-12h depth=2.00m road=none"
    expect ask_in_valley(4, 2) == "FLOOD age=0m arrives=9h-15h depth=1.00m road=none ponded=2.00m"
  })
}

const lowest_is_15 = `"lowest_level": 15.00,`

fn up_to(highest: Str) -> Text { one_river("{lowest_is_15} \"highest_level\": {highest},") }

test "the server won't start with a highest level that's below the lowest" {
  with_files(grid_text(["10 20 30"]), up_to("14.99"), () => {
    since = checkpoint()
    start_server()
    expect since.exit_codes() == [2] and since.was_logged("highest_level can't be below")
  })
}

test "a suspect reading ponds no deeper than the highest level, and cuts the road as that would" {
  map = with_school_road("[[25.0005, 89.0025, 20.5], [25.0055, 89.0025, 20.5]]")
  with_valley(
    sloping,
    map.replace(`"max_gap`, `"highest_level": 21.00, "max_gap`),
    "210.00",
    () => {
      expect ask_in_valley(6, 3) == "{at_the_bottom} road=cut:7h shelter=School ponded=3.00m"
    },
  )
}

// The tests from here on run with and without `follow_valley`. `more` is any other fields of the
// map, each with a comma after it.
fn either_way(map: Str, more: Str = "") -> Text {
  map.replace(`"margin"`, "\"follow_valley\": {each(false, true)}, {more} \"margin\"")
}

// Each line of longitude has an embankment along it, which is 25 m high.
fn embankments_at(longitudes: [Str]) -> Text {
  lines = longitudes.map(east => "\{\"crest\": [[24.999, {east}, 25], [25.006, {east}, 25]]}")
  "\"embankments\": [{lines.join(", ")}],"
}

fn culvert(from: Str, to: Str, sill: Str) -> Text {
  "\"culverts\": [\{\"from\": {from}, \"to\": {to}, \"sill\": {sill}}],"
}

// The outline of a river that runs from the grid's northern edge to its southern.
fn between(west: Str, east: Str, rows: Int) -> Text {
  "[[25, {west}], [25.00{rows}, {west}], [25.00{rows}, {east}], [25, {east}]]"
}

// The river has just risen to 22 m. Any khal has its own gauge, which last read low 3 hours ago.
fn with_spate(rows: [Str], river: Str, khal: Str?, more: Str, scenario: fn()) {
  var stations: List<Text> = [gauge_at("up"), "\{\"name\": \"river\", \"channel\": {river}}"]
  if khal is some(outline) {
    stations.push(gauge_at("khal").replace(`"gauge"`, "\"channel\": {outline}, \"gauge\""))
  }

  with_files(grid_text(rows), either_way(map_of(stations, [stretch("up", "river")]), more), () => {
    start_server()
    report_steady("up", "17.00")

    // The khal's older readings have expired, since its water takes no time to come.
    if khal is not none { report_steady("khal", "16.00", from_hours_ago: 15) }
    report_spate()
    scenario()
  })
}

const three_metres_under = "FLOOD age=0m arrives=7h-12h depth=3.00m"

fn reply_behind_sluice(is_open: Bool) -> Text {
  "{if is_open { three_metres_under } else { "CLEAR age=3h for=0m" }} road=none"
}

test "a sluice fills a khal that shares a high cell with the river" {
  khal = `
    [[25.0004, 89.0021], [25.0004, 89.0022], [25.0036, 89.0022], [25.0036, 89.0002],
     [25.0034, 89.0002], [25.0034, 89.0021]]
    `
  sill = each("18", "22.50")
  more = embankments_at(["89.0023"]) + culvert("[25.0005, 89.0027]", "[25.0005, 89.00215]", sill)
  rows = ["19 23 23 15", "23 23 23 15", "23 23 23 15", "23 23 23 15"]
  with_spate(rows, between("89.0024", "89.004", 4), khal, more, () => {
    expect send("WHEN 25.0038 89.0005") == reply_behind_sluice(is_open: sill == "18")
  })
}

test "a sluice fills a khal from one side of it, in a high cell that the khal's middle misses" {
  khal = "[[25.0019, 89.0002], [25.0019, 89.0032], [25.0026, 89.0032], [25.0026, 89.0002]]"
  sill = each("18", "22.50")
  more = embankments_at(["89.0032"]) + culvert("[25.00195, 89.0045]", "[25.00195, 89.0031]", sill)
  rows = ["19 23 23 23 15", "23 23 23 23 15", "23 23 23 23 15", "23 23 23 23 15"]
  with_spate(rows, between("89.004", "89.005", 4), khal, more, () => {
    expect send("WHEN 25.0038 89.0005") == reply_behind_sluice(is_open: sill == "18")
  })
}

test "a sluice that ends on its embankment's line opens behind it, but not one that stops short" {
  khal = "[[25.0014, 89.0002], [25.0014, 89.0032], [25.0016, 89.0032], [25.0016, 89.0002]]"
  (end, sill, is_open) = each(
    ("[25.0015, 89.0032]", "18", true),
    ("[25.0015, 89.0032]", "22.50", false),
    ("[25.0015, 89.0033]", "18", false),
  )
  in_river = "[25.0015, 89.0045]"
  more =
    embankments_at(["89.0032"]) + each(culvert(in_river, end, sill), culvert(end, in_river, sill))
  with_spate(["19 19 19 19 15"; 3], between("89.004", "89.005", 3), khal, more, () => {
    expect send("WHEN 25.0005 89.0005") == reply_behind_sluice(is_open)
  })
}

test "an embankment on the far bank hides no flood, and one along the river's edge still holds" {
  river = `
    [[25.0, 89.0018], [25.0, 89.0024], [25.003, 89.0024], [25.004, 89.0028], [25.005, 89.0028],
     [25.005, 89.0022], [25.004, 89.0022], [25.003, 89.0018]]
    `
  (longitudes, warning) = each<(List<Str>, Str)>(
    ([], three_metres_under),
    (["89.0029"], three_metres_under),
    (["89.0018"], "CLEAR age=0m for=10h"),
    (["89.0018", "89.0029"], "CLEAR age=0m for=10h"),
  )
  rows = ["23 23 23 23", "23 23 23 23", "23 23 23 23", "19 19 23 23", "19 19 23 23"]
  with_spate(rows, river, none, embankments_at(longitudes), () => {
    expect send("WHEN 25.0005 89.0005") == "{warning} road=none"
  })
}

// A narrow river runs through the centres of the third column, with no bridge.
fn with_narrow_river(row: Str, shelters: [Str], scenario: fn()) {
  roads = shelters.map(shelter => {
    (east, height) = if shelter == "West" { ("89.0005", 19) } else { ("89.0032", 24) }
    surface = "[[25.0005, {east}, {height}], [25.0025, {east}, {height}]]"
    "\{\"shelter\": \"{shelter}\", \"surface\": {surface}}"
  })

  more = "\"roads\": [{roads.join(", ")}],"
  with_spate([row; 3], between("89.0024", "89.0026", 3), none, more, scenario)
}

const on_west_bank = "WHEN 25.0015 89.0021"
const on_east_bank = "WHEN 25.0015 89.0029"

test "a house beside a narrow river is sent to the shelter on its own side, or to none" {
  (shelters, west, east) = each<(List<Str>, Str, Str)>(
    (["West", "East"], "cut:7h shelter=West", "cut:7h shelter=East"),
    (["West"], "cut:7h shelter=West", "none"),
    (["East"], "none", "cut:7h shelter=East"),
  )
  with_narrow_river("19 19 19 19", shelters, () => {
    expect send(on_west_bank) == "{three_metres_under} road={west}"
    expect send(on_east_bank) == "{three_metres_under} road={east}"
  })
}

test "a dry house beside a narrow river is told that its own way will be cut" {
  with_narrow_river("19 19 23 23", ["West", "East"], () => {
    expect send(on_west_bank) == "CLEAR age=0m for=10h road=cut:7h shelter=West"
    expect send(on_east_bank) == "CLEAR age=0m for=10h road=open shelter=East"
  })
}
