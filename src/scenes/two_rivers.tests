// Two gauges feed the town's reach, and the village's is ten hours further down. The first gauge
// may be silent for four hours, but the second for just one, and a station without one lies
// between.
import ./plan { box, Gauge, gauge_at, Plan, Station, stretch }
import ./scene { supply, with_plan }

const district = Plan {
  rows: ["15 19 30 30 15 18"],
  drain_minutes: 60,
  margin: 0,
  stations: [
    gauge_at("border"),
    Station { name: "ferry" },
    gauge_at("hill", Gauge { max_gap_minutes: 60 }),
    Station { name: "town", channel: box(89.0, 89.001) },
    Station { name: "village", channel: box(89.004, 89.005) },
  ],
  stretches: [
    stretch("border", "ferry", (40, 60), fall: 0.5),
    stretch("ferry", "town", (40, 60), fall: 0.5),
    stretch("hill", "town", (70, 90), fall: 3),
    stretch("town", "village", (540, 600), fall: 1),
  ],
}

pub const town = "WHEN 25.0005 89.0015"
pub const far_village = "WHEN 25.0005 89.0055"

pub fn report_both_low(age: Duration) {
  for gauge in ["border", "hill"] { supply(gauge, age, "16") }
}

// Starts the server with 13 hours of low water, of which the last reading is an hour old.
pub fn with_two_rivers(scenario: fn()) {
  with_plan(district, () => {
    for hours in reverse 1..14 { report_both_low(1h * hours) }

    scenario()
  })
}
