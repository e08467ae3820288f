// How a question may be written, and how long its reply may be.
import json
import server/scenarios
import ../helpers { example_ground, example_map }
import ../map_file { MapFile }
import ./plan { channel_at, Gauge, lowland, Plan, small_map, Station }
import ./scene {
  with_low_water, every_three_hours, supply, supply_steady, with_plan, report, report_quiet_day,
  send, start_server, time_ago, village, with_example, with_files,
}

with scenarios

test "a question may ask for a short reply, and be typed loosely" {
  with_example(() => {
    _ = report("border", time_ago(20m), "23.65")
    expect send("{village} 0") == "FLOOD age=20m"
    expect send("when 25.315000001, 89.623 30\r\n") == "FLOOD age=20m readings=missing"
  })
}

test "a question that can't be answered still gets a warning and an age" {
  with_example(() => {
    report_quiet_day()
    for question in ["WHEN", "WHEN 25.315", "WHEN here now", "{village} -1", "{village} 9 9"] {
      expect send(question) == "UNKNOWN age=unknown error=malformed"
    }

    for question in ["WHEN 89.623 25.315", "WHEN 25.3321 89.623", "WHEN 1e300 0"] {
      expect send(question) == "UNKNOWN age=unknown error=off-map"
    }
  })
}

test "a datagram that isn't a request gets no reply" {
  with_example(() => {
    for datagram in ["ERR malformed", " ", "LEVEL ".repeat(100)] { expect send(datagram) == "" }
    expect send([0xff, 0xfe]) == ""
  })
}

test "a reply is at most three times its request on the network" {
  var map = json.decode<MapFile>(example_map)
  map.roads[0].shelter = "S".repeat(40)
  with_files(example_ground, json.encode(map), () => {
    start_server()
    _ = report("border", time_ago(20m), "23.65")
    for padding in 0..10 {
      question = "{village} 999{" ".repeat(padding)}"
      reply = send(question)
      expect reply.size + 28 <= 3 * (question.size + 28) and reply.contains("road=cut:now")
      expect reply.contains("shelter") == (padding >= 1)
    }
  })
}

test "a decimal comma in the longitude doesn't get another place's answer" {
  gauged = Station { ..channel_at("main", 3), gauge: Gauge {} }
  with_plan(Plan { rows: List.filled(3, "24 19 15"), stations: [gauged] }, () => {
    // Older readings than these have expired, since the gauge is in the channel itself.
    supply_steady("main", "17", every_three_hours(oldest: 15))
    supply("main", 0m, "22.00")
    for question in ["WHEN 25.0015 89,0015", "WHEN 25.0015 89, 0015", "WHEN 25.0015,89.0015,60"] {
      expect send(question) == "UNKNOWN age=unknown error=malformed"
    }

    expect send("WHEN 25.0015, 89.0015 0") == "FLOOD age=0m"
  })
}

test "a question of 512 bytes is answered, and a longer one isn't" {
  with_low_water(small_map(), () => {
    supply("up", 1h, "22")
    expect send(lowland.pad_end(512)) == "FLOOD age=1h arrives=7h-11h depth=2.00m road=none"
    expect send(lowland.pad_end(513)) == ""
  })
}
