// Embankments beside a river, with and without `follow_valley`.
import server/scenarios
import ../map_file { Embankment, Spot }
import ../units { Level }
import ./plan { embankment_at, lowland, one_river, Plan, small_map }
import ./scene { send, three_metres_under, two_metres_under, with_spate }

with scenarios

test "an embankment on the far bank hides no flood, and one along the river's edge still holds" {
  river: List<Spot> = [
    (25.0, 89.0018),
    (25.0, 89.0024),
    (25.003, 89.0024),
    (25.004, 89.0028),
    (25.005, 89.0028),
    (25.005, 89.0022),
    (25.004, 89.0022),
    (25.003, 89.0018),
  ]
  (longitudes, warning) = each<(List<F64>, Str)>(
    ([], three_metres_under),
    ([89.0029], three_metres_under),
    ([89.0018], "CLEAR age=0m for=10h"),
    ([89.0018, 89.0029], "CLEAR age=0m for=10h"),
  )
  plan = Plan {
    ..one_river(["23 23 23 23", "23 23 23 23", "23 23 23 23", "19 19 23 23", "19 19 23 23"], river),
    embankments: longitudes.map(longitude => embankment_at(longitude)),
  }

  with_spate(plan.either_way(), () => {
    expect send("WHEN 25.0005 89.0005") == "{warning} road=none"
  })
}

test "an embankment is as high as its lower end, whichever that is" {
  (lower, warning) = each<(Level, Str)>(
    (21.99, two_metres_under),
    (22.00, "WATCH age=0m"),
    (22.30, "CLEAR age=0m for=10h"),
  )
  (south, north) = each<(Level, Level)>((lower, 25), (25, lower))
  embankment = Embankment { crest: [(24.999, 89.0012, south), (25.006, 89.0012, north)] }
  with_spate(Plan { ..small_map(), embankments: [embankment] }.either_way(), () => {
    expect send(lowland) == "{warning} road=none"
  })
}
