// What the scenes share. A scene runs the real main on a simulated network, disk and clock.
import codec
import sha256
import time
import server/scenarios { checkpoint, start, udp_connect_to, write_bytes }
import ../helpers { example_ground, example_map }
import ../main

pub const test_key = "a key for the tests"

// Installs the server, without starting it.
pub fn with_files(ground: Str, map: Str, scenario: fn()) {
  files: List<(Str, [u8])> = [("ground.asc", ground), ("map.json", map)]
  scenarios.run(main.main, autostart: false, files: files, scenario)
}

pub fn start_server(key: Str = test_key) {
  start([
    "GAUGE_KEY={key}",
    "--listen",
    "127.0.0.1:8090",
    "--ground",
    "ground.asc",
    "--map",
    "map.json",
  ])
}

// Sends a datagram, and returns the reply, which is empty if there wasn't one.
pub fn send(request: [u8], client: Str = "phone", patience: Duration = 2s) -> Text {
  udp_connect_to(client, 8090)
  write_bytes(client, request, patience).bytes().utf8_lossy()
}

// The start of the minute that it was on the server's clock that long ago.
pub fn time_ago(age: Duration) -> Text {
  time.format(Moment.from_ms(checkpoint().at / 60_000 * 60_000) - age)
}

pub fn signed(message: Str, key: Str = test_key) -> Text {
  "{message} {codec.hex(sha256.hmac_bytes(key, message))}"
}

// This waits longer than a question does, since a simulated disk may take seconds to sync.
pub fn report(gauge: Str, at: Str, metres: Str, revision: Int = 0, client: Str = "gauge") -> Text {
  send(signed("LEVEL {gauge} {at} {metres} {revision}"), client, patience: 10s)
}

// Starts the server on the district in example/.
pub fn with_example(scenario: fn()) {
  with_files(example_ground, example_map, () => {
    start_server()
    scenario()
  })
}

// The example's village floods when the gauge at the border reads over 23.40, and its road is cut
// over 22.60.
pub const village = "WHEN 25.315 89.623"
pub const school = "shelter=High-School"

// Reports a day of low water, every three hours until an hour ago.
pub fn report_quiet_day(except: Int? = none) {
  for i in 0..9 {
    if i != except {
      expect report("border", time_ago(1h + 3h * i), "21").starts_with("OK")
    }
  }
}
