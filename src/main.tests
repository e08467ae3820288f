// How the server starts and stops. The other scenes are in scenes/, by subject.
import json
import server/scenarios { checkpoint, send_sigterm }
import ./helpers { example_ground, example_map }
import ./river { Stretch }
import ./scenes/plan { channel_at, Gauge, gauge_at, lowland, Plan, small_map, Station, stretch }
import ./scenes/scene {
  send, start_server, test_key, two_metres_under, with_example, with_files, with_spate,
}

with scenarios

// Expects the server to exit with 2, and to name the problem.
fn expect_refusal(ground: Str, map: Str, problem: Str, key: Str = test_key) {
  with_files(ground, map, () => {
    since = checkpoint()
    start_server(key)
    expect since.exit_codes() == [2] and since.was_logged(problem)
  })
}

test "the server won't start without a long enough key" {
  expect_refusal(example_ground, example_map, "GAUGE_KEY", key: each("", "fifteen bytes.."))
}

test "the server won't start with a wrong map, or one with a misspelled field" {
  (right, wrong, problem) =
    each(("culverts", "culvert", "culvert"), ("89.629]", "89.7]", "culvert at"))
  expect_refusal(example_ground, example_map.replace(right, wrong), problem)
}

test "the server won't start with a gauge whose water gets to no channel" {
  dead_end = each<List<Stretch>>([], [stretch("lost", "sink")])
  plan = Plan {
    rows: List.filled(3, "15 19 19"),
    stations: [gauge_at("up"), gauge_at("lost"), Station { name: "sink" }, channel_at("main", 1)],
    stretches: [stretch("up", "main"), stretch("up", "sink")] + dead_end,
  }

  expect_refusal(plan.ground_text(), plan.map_text(), "lost")
}

test "the server won't start unless follow_valley is true or false" {
  var map = json.decode<json.Tree>(example_map)
  _ = map.put("follow_valley", json.decode<json.Tree>(each(`"yes"`, `"true"`, "1", "null", "[]")))
  expect_refusal(example_ground, map.json(), "follow_valley")
}

test "the server won't start with a highest level that's below the lowest" {
  plan = small_map(Gauge { lowest_level: 15, highest_level: 14.99 })
  expect_refusal(plan.ground_text(), plan.map_text(), "highest_level can't be below")
}

// The small map's two stations, and more below the river that have no gauge or channel.
fn small_map_plus(count: Int) -> Plan {
  var plan = small_map()
  for i in 0..count {
    plan.stations.push(Station { name: "s{i}" })
    plan.stretches.push(stretch("river", "s{i}", (60, 60)))
  }

  plan
}

test "a map may have 64 stations" {
  with_spate(small_map_plus(62), () => { expect send(lowland) == "{two_metres_under} road=none" })
}

test "the server won't start with 65 stations" {
  plan = small_map_plus(63)
  expect_refusal(plan.ground_text(), plan.map_text(), "at most 64")
}

test "the server stops cleanly when it's told to" {
  with_example(() => {
    since = checkpoint()
    send_sigterm()
    expect since.exit_codes() == [0]
  })
}
