// Sluices from a river into a khal, with and without `follow_valley`.
import server/scenarios
import ../map_file { CulvertEntry, Spot }
import ../units { Level }
import ./plan { box, embankment_at, Gauge, one_river, Plan, Station }
import ./scene { every_three_hours, send, supply_steady, three_metres_under, with_spate }

with scenarios

// The river is in spate. The khal has its own gauge, which last read low 3 hours ago.
fn with_khal(river: Plan, khal: List<Spot>, scenario: fn()) {
  stations = river.stations + [Station { name: "khal", gauge: Gauge {}, channel: khal }]
  with_spate(Plan { ..river, stations }.either_way(), () => {
    // The khal's older readings have expired, since its water takes no time to come.
    supply_steady("khal", "16.00", every_three_hours(oldest: 15))
    scenario()
  })
}

fn reply_behind_sluice(is_open: Bool) -> Text {
  "{if is_open { three_metres_under } else { "CLEAR age=3h for=0m" }} road=none"
}

test "a sluice fills a khal that shares a high cell with the river" {
  khal: List<Spot> = [
    (25.0004, 89.0021),
    (25.0004, 89.0022),
    (25.0036, 89.0022),
    (25.0036, 89.0002),
    (25.0034, 89.0002),
    (25.0034, 89.0021),
  ]
  rows: List<Text> = ["19 23 23 15", "23 23 23 15", "23 23 23 15", "23 23 23 15"]
  sill = each<Level>(18, 22.50)
  plan = Plan {
    ..one_river(rows, box(89.0024, 89.004, north: 25.004)),
    embankments: [embankment_at(89.0023)],
    culverts: [CulvertEntry { from: (25.0005, 89.0027), to: (25.0005, 89.00215), sill }],
  }

  with_khal(plan, khal, () => {
    expect send("WHEN 25.0038 89.0005") == reply_behind_sluice(is_open: sill == 18)
  })
}

test "a sluice fills a khal from one side of it, in a high cell that the khal's middle misses" {
  khal = box(89.0002, 89.0032, north: 25.0026, south: 25.0019)
  rows: List<Text> = ["19 23 23 23 15", "23 23 23 23 15", "23 23 23 23 15", "23 23 23 23 15"]
  sill = each<Level>(18, 22.50)
  plan = Plan {
    ..one_river(rows, box(89.004, 89.005, north: 25.004)),
    embankments: [embankment_at(89.0032)],
    culverts: [CulvertEntry { from: (25.00195, 89.0045), to: (25.00195, 89.0031), sill }],
  }

  with_khal(plan, khal, () => {
    expect send("WHEN 25.0038 89.0005") == reply_behind_sluice(is_open: sill == 18)
  })
}

test "a sluice that ends on its embankment's line opens behind it, but not one that stops short" {
  khal = box(89.0002, 89.0032, north: 25.0016, south: 25.0014)
  (end, sill, is_open) = each<(Spot, Level, Bool)>(
    ((25.0015, 89.0032), 18, true),
    ((25.0015, 89.0032), 22.50, false),
    ((25.0015, 89.0033), 18, false),
  )
  in_river = (25.0015, 89.0045)
  (from, to) = each((in_river, end), (end, in_river))
  plan = Plan {
    ..one_river(List.filled(3, "19 19 19 19 15"), box(89.004, 89.005)),
    embankments: [embankment_at(89.0032)],
    culverts: [CulvertEntry { from, to, sill }],
  }

  with_khal(plan, khal, () => {
    expect send("WHEN 25.0005 89.0005") == reply_behind_sluice(is_open)
  })
}
