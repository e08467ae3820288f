// These tests run the real main on a simulated network, disk and clock.
import codec
import sha256
import time
import server/scenarios {
  checkpoint, power_loss, send_sigterm, set_disk_fault, start, udp_connect_to, write_bytes,
}

with scenarios

const test_key = "a key for the tests"

fn with_server(scenario: fn()) {
  scenarios.run(main, settings: ["GAUGE_KEY={test_key}", "--listen", "127.0.0.1:8090"], scenario)
}

// Sends a datagram, and returns the reply, which is empty if there wasn't one.
fn send(request: [u8], client: Str = "phone") -> Text {
  udp_connect_to(client, 8090)
  write_bytes(client, request, 2s).bytes().utf8_lossy()
}

// The start of the minute that it was on the server's clock that long ago.
fn time_ago(age: Duration) -> Text {
  time.format(Moment.from_ms(checkpoint().at / 60_000 * 60_000) - age)
}

fn signed(message: Str, key: Str = test_key) -> Text {
  "{message} {codec.hex(sha256.hmac_bytes(key, message))}"
}

fn report(gauge: Str, at: Str, metres: Str, revision: Int = 0, client: Str = "gauge") -> Text {
  send(signed("LEVEL {gauge} {at} {metres} {revision}"), client)
}

test "a confirmed reading survives a power failure" {
  with_server(() => {
    at = time_ago(1h)
    expect report("upper", at, "21.50") == "OK upper {at}"

    power_loss()
    start([])
    expect report("upper", at, "21.40") == "ERR conflict"
    expect report("upper", at, "21.50") == "OK upper {at}"
  })
}

test "whatever fails while a reading is saved, it's kept if it was confirmed" {
  with_server(() => {
    at = time_ago(1h)
    reply = simulate(() => report("upper", at, "21.50"))
    if reply.starts_with("OK") {
      expect report("upper", at, "21.40", client: "other") == "ERR conflict"
    }
  })
}

test "a reading that can't be saved isn't confirmed" {
  with_server(() => {
    set_disk_fault(:full)
    expect report("upper", time_ago(1h), "21.50") == "ERR unsaved"
  })
}

test "of two different levels that are reported at once, just one is confirmed" {
  with_server(() => {
    at = time_ago(1h)
    replies = simulate(
      only: [],
      () => tasks.map(["21", "22"], level => report("upper", at, level, client: level)),
    )
    expect replies.sorted() == ["ERR conflict", "OK upper {at}"]
  })
}

test "a reading that's malformed or from the future is refused" {
  with_server(() => {
    for metres in ["", "high", "21.505", "9000.01", "-500.01", "21 22"] {
      expect report("upper", time_ago(1h), metres) == "ERR malformed"
    }

    expect report("upper", "1969-12-31T23:59:00Z", "21") == "ERR malformed"
    expect report("upper", time_ago(1h), "21", revision: 65_536) == "ERR malformed"
    expect report("upper", time_ago(-2m), "21") == "ERR future"
  })
}

test "a reading that's unsigned, altered or signed with another key changes nothing" {
  with_server(() => {
    at = time_ago(1h)
    message = "LEVEL upper {at} 21.50 0"
    genuine = signed(message)
    forgeries: List<Text> = [
      "LEVEL",
      message,
      signed(message, key: "somebody else's key"),
      genuine.replace("21.50", "11.50"),
      genuine[..genuine.size - 2],
    ]
    for forgery in forgeries { expect send(forgery) == "ERR signature" }

    expect send("{signed("LEVEL upper {at} 22.00 0")}\r\n") == "OK upper {at}"
  })
}

test "the server won't start without a long enough key" {
  scenarios.run(main, autostart: false, () => {
    since = checkpoint()
    start(["GAUGE_KEY={each("", "fifteen bytes..")}", "--listen", "127.0.0.1:8090"])
    expect since.exit_codes() == [2] and since.was_logged("GAUGE_KEY")
  })
}

test "a datagram that isn't a request gets no reply" {
  with_server(() => {
    for datagram in ["ERR malformed", " ", "LEVEL ".repeat(100)] { expect send(datagram) == "" }
    expect send([0xff, 0xfe]) == ""
  })
}

test "the server stops cleanly when it's told to" {
  with_server(() => {
    since = checkpoint()
    send_sigterm()
    expect since.exit_codes() == [0]
  })
}
