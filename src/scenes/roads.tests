// Which road a house by a river is sent to, with and without `follow_valley`.
import server/scenarios
import ../map_file { RoadEntry }
import ../units { Level }
import ./plan { box, one_river, Plan }
import ./scene { send, three_metres_under, with_spate }

with scenarios

fn road_north(shelter: Str, longitude: F64, height: Level) -> RoadEntry {
  RoadEntry { shelter, surface: [(25.0005, longitude, height), (25.0025, longitude, height)] }
}

const to_west = road_north("West", 89.0005, 19)
const to_east = road_north("East", 89.0032, 24)

// A narrow river runs through the centres of the third column, and is in spate.
fn with_narrow_river(row: Str, roads: List<RoadEntry>, scenario: fn()) {
  plan = Plan { ..one_river(List.filled(3, row), box(89.0024, 89.0026)), roads }
  with_spate(plan.either_way(), scenario)
}

const on_west_bank = "WHEN 25.0015 89.0021"
const on_east_bank = "WHEN 25.0015 89.0029"

test "a house beside a narrow river is sent to the shelter on its own side, or to none" {
  (roads, west, east) = each<(List<RoadEntry>, Str, Str)>(
    ([to_west, to_east], "cut:7h shelter=West", "cut:7h shelter=East"),
    ([to_west], "cut:7h shelter=West", "none"),
    ([to_east], "none", "cut:7h shelter=East"),
  )
  with_narrow_river("19 19 19 19", roads, () => {
    expect send(on_west_bank) == "{three_metres_under} road={west}"
    expect send(on_east_bank) == "{three_metres_under} road={east}"
  })
}

test "a dry house beside a narrow river is told that its own way will be cut" {
  with_narrow_river("19 19 23 23", [to_west, to_east], () => {
    expect send(on_west_bank) == "CLEAR age=0m for=10h road=cut:7h shelter=West"
    expect send(on_east_bank) == "CLEAR age=0m for=10h road=open shelter=East"
  })
}

const clear = "CLEAR age=0m for=10h"

test "a road that's over a fiftieth of a cell into the water is a bridge, and reached from either bank" {
  (longitude, from_the_west) = each((89.00258, "none"), (89.00257, "open shelter=East"))
  with_narrow_river("23 23 23 23", [road_north("East", longitude, 24)], () => {
    expect send(on_east_bank) == "{clear} road=open shelter=East"
    expect send(on_west_bank) == "{clear} road={from_the_west}"
  })
}

test "a house on a strip of bank has a road only if a centre of land is within four cells" {
  (rows, question, road) =
    each((5, "WHEN 25.0044 89.0001", "open shelter=School"), (6, "WHEN 25.0054 89.0001", "none"))
  river = box(89.00049, 89.002, north: 25.0 + F64(rows) / 1e3, south: 25.001)
  plan = Plan {
    ..one_river(List.filled(rows, "23 23"), river),
    roads: [
      RoadEntry { shelter: "School", surface: [(25.0002, 89.0001, 24), (25.0002, 89.0019, 24)] },
    ],
  }

  with_spate(plan.either_way(), () => { expect send(question) == "{clear} road={road}" })
}
