// Embankments beside a river, with and without `follow_valley`.
import server/scenarios
import ../map_file { Spot }
import ./plan { embankment_at, one_river, Plan }
import ./scene { send, three_metres_under, with_spate }

with scenarios

test "an embankment on the far bank hides no flood, and one along the river's edge still holds" {
  river: List<Spot> = [
    (25.0, 89.0018),
    (25.0, 89.0024),
    (25.003, 89.0024),
    (25.004, 89.0028),
    (25.005, 89.0028),
    (25.005, 89.0022),
    (25.004, 89.0022),
    (25.003, 89.0018),
  ]
  (longitudes, warning) = each<(List<F64>, Str)>(
    ([], three_metres_under),
    ([89.0029], three_metres_under),
    ([89.0018], "CLEAR age=0m for=10h"),
    ([89.0018, 89.0029], "CLEAR age=0m for=10h"),
  )
  plan = Plan {
    ..one_river(["23 23 23 23", "23 23 23 23", "23 23 23 23", "19 19 23 23", "19 19 23 23"], river),
    embankments: longitudes.map(longitude => embankment_at(longitude)),
  }

  with_spate(plan.either_way(), () => {
    expect send("WHEN 25.0005 89.0005") == "{warning} road=none"
  })
}
