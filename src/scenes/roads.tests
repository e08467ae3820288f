// Which road a house by a river is sent to, with and without `follow_valley`.
import server/scenarios
import ../map_file { RoadEntry }
import ../units { Level }
import ./plan { box, one_river, Plan }
import ./scene { send, three_metres_under, with_spate }

with scenarios

fn road_north(shelter: Str, longitude: F64, height: Level) -> RoadEntry {
  RoadEntry { shelter, surface: [(25.0005, longitude, height), (25.0025, longitude, height)] }
}

const to_west = road_north("West", 89.0005, 19)
const to_east = road_north("East", 89.0032, 24)

// A narrow river runs through the centres of the third column, and is in spate.
fn with_narrow_river(row: Str, roads: List<RoadEntry>, scenario: fn()) {
  plan = Plan { ..one_river(List.filled(3, row), box(89.0024, 89.0026)), roads }
  with_spate(plan.either_way(), scenario)
}

const on_west_bank = "WHEN 25.0015 89.0021"
const on_east_bank = "WHEN 25.0015 89.0029"

test "a house beside a narrow river is sent to the shelter on its own side, or to none" {
  (roads, west, east) = each<(List<RoadEntry>, Str, Str)>(
    ([to_west, to_east], "cut:7h shelter=West", "cut:7h shelter=East"),
    ([to_west], "cut:7h shelter=West", "none"),
    ([to_east], "none", "cut:7h shelter=East"),
  )
  with_narrow_river("19 19 19 19", roads, () => {
    expect send(on_west_bank) == "{three_metres_under} road={west}"
    expect send(on_east_bank) == "{three_metres_under} road={east}"
  })
}

test "a dry house beside a narrow river is told that its own way will be cut" {
  with_narrow_river("19 19 23 23", [to_west, to_east], () => {
    expect send(on_west_bank) == "CLEAR age=0m for=10h road=cut:7h shelter=West"
    expect send(on_east_bank) == "CLEAR age=0m for=10h road=open shelter=East"
  })
}
