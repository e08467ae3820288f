// Compares replies with a slow model, on any ground and with any culverts.
import ../district { District }
import ../map_file { CulvertEntry, Embankment, MapFile, Spot }
import ../questions
import ../state { State }
import ../units { Level, Minute }
import ./sketch { filling, Sketch }

type Height = Int where 0 <= it <= 9
type Cell = Int where 0 <= it < 12

// A culvert between the centres of two cells, which may be the same one.
data Pipe { from: Cell, to: Cell, sill: Height }

fn centre_of(cell: Int) -> Spot {
  (25.0025 - F64(cell / 4) / 1e3, 89.0005 + F64(cell % 4) / 1e3)
}

// The grid is 4 cells wide and 3 high, and a river fills its western column.
fn sketch_of(ground: [Height; 12]) -> Sketch {
  rows = ground.chunks(4).map(row => row.map(height => "{height}").join(" "))
  Sketch { rows, channel: filling(0, 0, rows: 3) }
}

// An embankment with a crest of 6 runs between the next two columns, past the first two rows.
fn district_of(sketch: Sketch, pipes: [Pipe]) -> District {
  District(sketch.grid(), MapFile {
    ..sketch.map(follow_valley: false),
    embankments: [Embankment { crest: [(25.004, 89.002, 6), (25.001, 89.002, 6)] }],
    culverts: pipes.map(pipe => {
      CulvertEntry { from: centre_of(pipe.from), to: centre_of(pipe.to), sill: Level(pipe.sill) }
    }),
  })
}

// A slow model, from the spec's words: water spreads from the river to any cell that it touches and
// is higher than. Where the embankment is in the way, it has to top that too. Water that's
// above a culvert's sill runs in at either end and out at the other, however high their cells are.
fn cells_under_water(ground: [Height; 12], level: Int, pipes: [Pipe]) -> Set<Int> {
  running = pipes.filter(pipe => level > pipe.sill)
  var reached = Set.of([0, 4, 8])
  for _ in 0..12 {
    for from in reached.keys() {
      for to in 0..12 {
        touches = (from / 4 - to / 4).abs() <= 1 and (from % 4 - to % 4).abs() <= 1
        is_walled = from % 4 + to % 4 == 3 and max(from, to) < 8
        has_room = level > ground[to] or running.any(pipe => pipe.from == to or pipe.to == to)
        is_piped = running.any(pipe => [(from, to), (to, from)].has((pipe.from, pipe.to)))
        if is_piped or (touches and has_room and (level > 6 or not is_walled)) { reached.add(to) }
      }
    }
  }

  reached.retain(cell => level > ground[cell])
  reached
}

fn ask_about(cell: Int, district: District, state: State, now: Minute) -> Text {
  (latitude, longitude) = centre_of(cell)
  questions.respond("WHEN {latitude} {longitude}", district, state, now)
}

test "every reply agrees with pouring water over the map, with or without culverts" (
  ground: [Height; 12],
  level: Height,
  drawn: [Pipe; 3],
) {
  pipes = drawn[..each(0..=3)]
  sketch = sketch_of(ground)
  (district, state) = (district_of(sketch, pipes), sketch.state(Level(level)))
  wet = cells_under_water(ground, level, pipes)
  for cell in 0..12 {
    fresh = ask_about(cell, district, state, now: 1_060)
    if wet.has(cell) {
      expect fresh == "FLOOD age=1h arrives=now depth={level - ground[cell]}.00m road=none"
    } else {
      expect fresh == "CLEAR age=1h for=0m road=none"
    }

    expect ask_about(cell, district, state, now: 1_061)
      == "UNKNOWN age=1h1m readings=missing road=none"
  }
}
