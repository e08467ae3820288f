// The operator's description of a district, as it's written in JSON. README.md explains each field.
import json { Json }
import ./river { Name, Stretch }
import ./units { Drop, Level, Minutes }

const max_stations = 64

// A latitude and a longitude.
pub type Spot = (F64, F64)

// A line along the ground, with a height at each point.
pub type Profile = List<(F64, F64, Level)> where it.size >= 2, "needs at least two points"

// A level below `lowest_level` is taken to come from a dead sensor, and one above
// `highest_level` may have been mistyped.
pub data GaugeEntry {
  max_gap_minutes: Minutes,
  lowest_level: Level? = none,
  highest_level: Level? = none,
} where are_in_order(lowest_level, highest_level), "highest_level can't be below lowest_level"

fn are_in_order(lowest: Level?, highest: Level?) -> Bool {
  (lowest else units.min_level) <= (highest else units.max_level)
}

// A station's `channel` is the outline of the water that's at this station's level. A station
// that's upstream of the map has none.
pub data StationEntry { name: Name, gauge: GaugeEntry?, channel: List<Spot>? }

pub data Embankment { crest: Profile }
pub data CulvertEntry { from: Spot, to: Spot, sill: Level }

// A road ends at its shelter.
pub data RoadEntry { shelter: Name, surface: Profile }

pub data MapFile is Json {
  drain_minutes: Minutes,
  margin: Drop,
  follow_valley: Bool = false,
  stations: List<StationEntry> where it.size <= max_stations,
  stretches: List<Stretch> = [],
  embankments: List<Embankment> = [],
  culverts: List<CulvertEntry> = [],
  roads: List<RoadEntry> = [],
}
