// Which reports are accepted, and what their senders are told.
import time
import server/scenarios { checkpoint, move_clock }
import ../helpers { example_ground, example_map }
import ./plan { lowland, small_map }
import ./scene {
  supply_steady, with_plan, report, report_quiet_day, school, send, signed, start_server, test_key,
  time_ago, village, with_example, with_files,
}

with scenarios

test "a reading that's malformed or from the future is refused" {
  with_example(() => {
    for metres in ["", "high", "21.505", "9000.01", "-500.01", "21 22"] {
      expect report("border", time_ago(1h), metres) == "ERR malformed"
    }

    expect report("border", "1969-12-31T23:59:00Z", "21") == "ERR malformed"
    expect report("border", time_ago(1h), "21", revision: 65_536) == "ERR malformed"
    expect report("border", time_ago(-2m), "21") == "ERR future"
  })
}

test "a reading is refused if it's of no gauge on the map, or too old to matter" {
  with_example(() => {
    expect report(each("ferry", "nowhere"), time_ago(1h), "21") == "ERR gauge"

    // It stands for 4 hours, travels for up to 12, and takes 12 more to drain.
    expect report("border", time_ago(28h), "21").starts_with("OK")
    expect report("border", time_ago(28h + 1m), "21") == "ERR expired"
  })
}

test "correcting a mistyped reading ends its false alarm, and a replay doesn't bring it back" {
  with_example(() => {
    report_quiet_day()
    at = time_ago(0m)
    _ = report("border", at, "27")
    expect send(village).starts_with("FLOOD")

    _ = report("border", at, "21", revision: 1)
    expect report("border", at, "27") == "ERR conflict"
    expect send(village).starts_with("CLEAR")
  })
}

test "a reading that's unsigned, altered or signed with another key changes nothing" {
  with_example(() => {
    at = time_ago(1h)
    message = "LEVEL border {at} 21.50 0"
    genuine = signed(message)
    forgeries: List<Text> = [
      "LEVEL",
      message,
      signed(message, key: "somebody else's key"),
      genuine.replace("21.50", "11.50"),
      genuine[..genuine.size - 2],
    ]
    for forgery in forgeries { expect send(forgery) == "ERR signature" }

    expect send("{signed("LEVEL border {at} 22.00 0")}\r\n") == "OK border {at}"
  })
}

test "whatever the key is, someone without it gets the same replies" {
  key = each(test_key, "another key, which is longer")
  with_files(example_ground, example_map, () => {
    since = checkpoint()
    start_server(key)
    message = "LEVEL border {time_ago(1h)} 25.00 0"
    for forgery in [
      message,
      "{message} 00",
      signed(message, key: key[..15]),
      signed("LEVEL x", key: ""),
    ] {
      expect send(forgery) == "ERR signature"
    }

    expect send(village) == "UNKNOWN age=unknown readings=missing road=unknown {school}"
    expect not since.was_logged(key)
  })
}

test "a report may be typed loosely and in any time zone, and counts for its minute" {
  with_plan(small_map(), () => {
    noon = time.parse("2027-01-09T12:00:00Z") else panic("it's a time")
    move_clock(noon - Moment.from_ms(checkpoint().at))
    supply_steady("up", "17.00")

    expect send(signed("level up 2027-01-09T17:00:45+06:00 22 0"))
      == "OK up 2027-01-09T11:00:00.000Z"
    expect send(lowland) == "FLOOD age=1h arrives=7h-11h depth=2.00m road=none"
    expect send(signed("LEVEL up 2027-01-09T11:00:00Z 21.00 0")) == "ERR conflict"
  })
}
