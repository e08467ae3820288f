// A district's two files, as a record that a scene can vary.
import json { Json }
import ../helpers { grid_text }
import ../map_file { CulvertEntry, Embankment, RoadEntry, Spot }
import ../river { Stretch }
import ../units { Drop, Level, Minutes }

pub data Gauge {
  max_gap_minutes: Minutes = 240,
  lowest_level: Level? = none,
  highest_level: Level? = none,
}

pub data Station { name: Text, gauge: Gauge? = none, channel: List<Spot>? = none }

// `rows` has the ground's heights from the north, on cells that are 0.001 wide and begin at 25, 89.
// The rest is the map. Unlike a MapFile, it may be one that the server refuses, and a field that's
// none is left out of the file.
pub data Plan {
  rows: List<Text> = [],
  drain_minutes: Minutes = 720,
  margin: Drop = 0.30,
  follow_valley: Bool? = none,
  stations: List<Station>,
  stretches: List<Stretch> = [],
  embankments: List<Embankment> = [],
  culverts: List<CulvertEntry> = [],
  roads: List<RoadEntry> = [],
}

Plan is Json { skip rows }

pub fn Plan.ground_text(self) -> Text { grid_text(@rows.map(row => row[..])) }
pub fn Plan.map_text(self) -> Text { json.encode(self) }

// The test that calls this runs with and without `follow_valley`.
pub fn Plan.either_way(self) -> Plan { Plan { ..self, follow_valley: each(false, true) } }

// Returns a channel's outline. By default it runs past three rows.
pub fn box(west: F64, east: F64, north: F64 = 25.003, south: F64 = 25.0) -> List<Spot> {
  [(south, west), (north, west), (north, east), (south, east)]
}

// Returns a station whose channel fills one column, counted from 1.
pub fn channel_at(name: Str, column: Int, north: F64 = 25.003, south: F64 = 25.0) -> Station {
  east = 89.0 + F64(column) / 1e3
  Station { name, channel: box(east - 0.001, east, north, south) }
}

pub fn gauge_at(name: Str, gauge: Gauge = Gauge {}) -> Station { Station { name, gauge } }

pub fn stretch(from: Str, to: Str, minutes: (Int, Int) = (600, 720), fall: Drop = 0) -> Stretch {
  Stretch { from, to, fastest_minutes: minutes.0, slowest_minutes: minutes.1, fall }
}

// Returns an embankment that runs north along this longitude, and is 25 m high.
pub fn embankment_at(longitude: F64) -> Embankment {
  Embankment { crest: [(24.999, longitude, 25), (25.006, longitude, 25)] }
}

// The gauge `up` leads to the channel `river`.
pub fn one_river(rows: List<Text>, channel: List<Spot>, gauge: Gauge = Gauge {}) -> Plan {
  Plan {
    rows,
    stations: [gauge_at("up", gauge), Station { name: "river", channel }],
    stretches: [stretch("up", "river")],
  }
}

// One row of cells: the river, some lowland that's 20 m high, and a hill.
pub fn small_map(gauge: Gauge = Gauge {}) -> Plan {
  one_river(["10 20 30"], box(89.0, 89.001), gauge)
}

pub const lowland = "WHEN 25.0005 89.0015"
pub const hill = "WHEN 25.0005 89.0025"
