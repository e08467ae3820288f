// A district that's drawn in a Point's units, and asked about by latitude and longitude.
import ./district { District }
import ./grid
import ./helpers { grid_text }
import ./map_file { Embankment, GaugeEntry, MapFile, Profile, RoadEntry, Spot, StationEntry }
import ./questions
import ./readings { Reading }
import ./state { State }
import ./units { Level }

pub type Dot = (Int, Int)

// Its embankments and roads are all 24 m high. The roads lead to the shelters S0, S1 and so on.
pub data Sketch {
  rows: List<Text>,
  channel: List<Dot>,
  crests: List<List<Dot>> = [],
  roads: List<List<Dot>> = [],
}

fn Sketch.spot(self, dot: Dot) -> Spot {
  (25.0 + F64(1_000 * @rows.size - dot.1) / 1e6, 89.0 + F64(dot.0) / 1e6)
}

fn Sketch.profile(self, line: [Dot]) -> Profile {
  line.map(dot => (@spot(dot).0, @spot(dot).1, Level(24)))
}

fn Sketch.map(self) -> MapFile {
  station = StationEntry {
    name: "ghat",
    gauge: GaugeEntry { max_gap_minutes: 60 },
    channel: @channel.map(dot => @spot(dot)),
  }

  MapFile {
    drain_minutes: 0,
    margin: 0,
    stations: [station],
    embankments: @crests.map(line => Embankment { crest: @profile(line) }),
    roads: List.filled_by(@roads.size, i => {
      RoadEntry { shelter: "S{i}", surface: @profile(@roads[i]) }
    }),
  }
}

// Returns the reply for each house, just after the river was read at this level.
pub fn Sketch.replies(self, houses: [Dot], level: Level = 22) -> List<Text> {
  district = District(grid.parse(grid_text(@rows.map(row => row[..]))), @map())
  var state = State.new()
  state.record("ghat", Reading { at: 1_000, level }, memory: 60)
  houses.map(house => {
    (latitude, longitude) = @spot(house)
    questions.respond("WHEN {latitude} {longitude}", district, state, 1_000)
  })
}

pub fn Sketch.reply(self, house: Dot, level: Level = 22) -> Text { @replies([house], level)[0] }
