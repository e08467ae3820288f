// What the scenes share. A scene runs the real main on a simulated network, disk and clock.
import codec
import sha256
import time
import server/scenarios { checkpoint, send_sigterm, start, udp_connect_to, write_bytes }
import ../helpers { example_ground, example_map }
import ../main
import ./plan { Plan }

pub const test_key = "a key for the tests"

// Installs the server, without starting it.
pub fn with_files(ground: Str, map: Str, scenario: fn()) {
  files: List<(Str, [u8])> = [("ground.asc", ground), ("map.json", map)]
  scenarios.run(main.main, autostart: false, files: files, scenario)
}

pub fn start_server(key: Str = test_key) {
  start([
    "GAUGE_KEY={key}",
    "--listen",
    "127.0.0.1:8090",
    "--ground",
    "ground.asc",
    "--map",
    "map.json",
  ])
}

pub fn with_plan(plan: Plan, scenario: fn()) {
  with_files(plan.ground_text(), plan.map_text(), () => {
    start_server()
    scenario()
  })
}

pub fn restart_with(plan: Plan) {
  send_sigterm()
  scenarios.write_file("map.json", plan.map_text())
  start([])
}

// Sends a datagram, and returns the reply, which is empty if there wasn't one.
pub fn send(request: [u8], client: Str = "phone", patience: Duration = 2s) -> Text {
  udp_connect_to(client, 8090)
  write_bytes(client, request, patience).bytes().utf8_lossy()
}

// The start of the minute that it was on the server's clock that long ago.
pub fn time_ago(age: Duration) -> Text {
  time.format(Moment.from_ms(checkpoint().at / 60_000 * 60_000) - age)
}

pub fn signed(message: Str, key: Str = test_key) -> Text {
  "{message} {codec.hex(sha256.hmac_bytes(key, message))}"
}

// This waits longer than a question does, since a simulated disk may take seconds to sync.
pub fn report(gauge: Str, at: Str, metres: Str, revision: Int = 0, client: Str = "gauge") -> Text {
  send(signed("LEVEL {gauge} {at} {metres} {revision}"), client, patience: 10s)
}

// Reports a reading that was taken that long ago, and has to be saved.
pub fn supply(gauge: Str, age: Duration, metres: Str) {
  expect report(gauge, time_ago(age), metres).starts_with("OK")
}

// Returns the ages of readings that are three hours apart, from `newest` to `oldest` hours ago.
pub fn every_three_hours(newest: Int = 3, oldest: Int = 27) -> List<Duration> {
  List.filled_by((oldest - newest) / 3 + 1, i => 1h * (newest + 3 * i))
}

pub fn supply_steady(gauge: Str, metres: Str, ages: [Duration] = every_three_hours()) {
  for age in ages { supply(gauge, age, metres) }
}

// Starts the server, and has the gauge `up` read 17.00 at each of these ages.
pub fn with_low_water(plan: Plan, ages: [Duration] = every_three_hours(), scenario: fn()) {
  with_plan(plan, () => {
    supply_steady("up", "17.00", ages)
    scenario()
  })
}

pub fn supply_spate() { supply("up", 0m, "22.00") }

// Starts the server just after `up` has risen from low water to 22.00.
pub fn with_spate(plan: Plan, scenario: fn()) {
  with_low_water(plan, () => {
    supply_spate()
    scenario()
  })
}

// What that spate does to ground that's 20 m and 19 m high.
pub const two_metres_under = "FLOOD age=0m arrives=7h-12h depth=2.00m"
pub const three_metres_under = "FLOOD age=0m arrives=7h-12h depth=3.00m"

// Starts the server on the district in example/.
pub fn with_example(scenario: fn()) {
  with_files(example_ground, example_map, () => {
    start_server()
    scenario()
  })
}

// The example's village floods when the gauge at the border reads over 23.40, and its road is cut
// over 22.60.
pub const village = "WHEN 25.315 89.623"
pub const school = "shelter=High-School"

// Reports a day of low water, every three hours until an hour ago.
pub fn report_quiet_day(except: Int? = none) {
  for i in 0..9 {
    if i != except { supply("border", 1h + 3h * i, "21") }
  }
}
