// A district that's drawn in a Point's units, and asked about by latitude and longitude.
import random
import ../district { District }
import ../geometry { Point, Segment }
import ../grid { Grid }
import ../helpers { grid_text, is_inside }
import ../map_file {
  CulvertEntry, Embankment, GaugeEntry, MapFile, Profile, RoadEntry, Spot, StationEntry,
}
import ../questions
import ../readings { Reading }
import ../river { Stretch }
import ../state { State }
import ../units { Drop, Level, max_level }

pub type Dot = (Int, Int)

// Its embankments and roads are all 24 m high. The roads lead to the shelters S0, S1 and so on.
// `khals` are the channels of other stations, whose gauges read 0. A stretch joins two stations by
// their numbers, in which the khals follow the channel's 0. If the stretches have a `fall`, the
// flood follows the valley. The culverts' sills are all 20 m high.
pub data Sketch {
  rows: List<Text>,
  channel: List<Dot>,
  crests: List<List<Dot>> = [],
  roads: List<List<Dot>> = [],
  khals: List<List<Dot>> = [],
  stretches: List<(Int, Int)> = [],
  fall: Drop = 0,
  culverts: List<(Dot, Dot)> = [],
}

fn Sketch.spot(self, dot: Dot) -> Spot {
  (25.0 + F64(1_000 * @rows.size - dot.1) / 1e6, 89.0 + F64(dot.0) / 1e6)
}

fn Sketch.profile(self, line: [Dot]) -> Profile {
  line.map(dot => (@spot(dot).0, @spot(dot).1, Level(24)))
}

pub fn Sketch.grid(self) -> Grid { grid.parse(grid_text(@rows.map(row => row[..]))) }

pub fn Sketch.map(self, follow_valley: Bool) -> MapFile {
  outlines = [@channel] + @khals
  stations = List.filled_by(outlines.size, i => StationEntry {
    name: "s{i}",
    gauge: GaugeEntry { max_gap_minutes: 60 },
    channel: outlines[i].map(dot => @spot(dot)),
  })

  MapFile {
    drain_minutes: 0,
    margin: 0,
    follow_valley,
    stations,
    stretches: @stretches.map(((from, to)) => {
      Stretch { from: "s{from}", to: "s{to}", fastest_minutes: 0, slowest_minutes: 0, fall: @fall }
    }),
    embankments: @crests.map(line => Embankment { crest: @profile(line) }),
    culverts: @culverts.map(((from, to)) => CulvertEntry {
      from: @spot(from),
      to: @spot(to),
      sill: 20,
    }),
    roads: List.filled_by(@roads.size, i => {
      RoadEntry { shelter: "S{i}", surface: @profile(@roads[i]) }
    }),
  }
}

pub fn Sketch.district(self, follow_valley: Bool = false) -> District {
  District(@grid(), @map(follow_valley))
}

// Returns the readings at minute 1,000, when the river has just been read at this level.
pub fn Sketch.state(self, level: Level) -> State {
  var state = State.new()
  state.record("s0", Reading { at: 1_000, level }, memory: 60, highest: max_level)
  for i in 1..=@khals.size {
    state.record("s{i}", Reading { at: 1_000, level: 0 }, memory: 60, highest: max_level)
  }

  state
}

fn Sketch.ask(self, houses: [Dot], level: Level, follow_valley: Bool) -> List<Text> {
  (district, state) = (@district(follow_valley), @state(level))
  houses.map(house => {
    (latitude, longitude) = @spot(house)
    questions.respond("WHEN {latitude} {longitude}", district, state, 1_000)
  })
}

fn Sketch.replies_as_drawn(self, houses: [Dot], level: Level) -> List<Text> {
  in_valley = @ask(houses, level, follow_valley: true)

  // The same paths exist either way, so a valley that doesn't fall changes nothing.
  if @fall == 0 {
    expect in_valley == @ask(houses, level, follow_valley: false)
  }

  in_valley
}

// Returns the same district with its rows as columns, so that a river runs from west to east.
fn Sketch.transposed(self) -> Sketch {
  heights = @rows.map(row => row.words().list())
  Sketch {
    rows: List.filled_by(heights[0].size, x => heights.map(row => row[x]).join(" ")),
    channel: transposed(@channel),
    crests: @crests.map(line => transposed(line)),
    roads: @roads.map(line => transposed(line)),
    khals: @khals.map(line => transposed(line)),
    stretches: @stretches,
    fall: @fall,
    culverts: @culverts.map(((from, to)) => ((from.1, from.0), (to.1, to.0))),
  }
}

fn transposed(dots: [Dot]) -> List<Dot> { dots.map(((x, y)) => (y, x)) }

// Returns the reply for each house, just after the river was read at this level. It has to be the
// same when the district is transposed.
pub fn Sketch.replies(self, houses: [Dot], level: Level = 22) -> List<Text> {
  replies = @replies_as_drawn(houses, level)
  expect replies == @transposed().replies_as_drawn(transposed(houses), level)
  replies
}

pub fn Sketch.reply(self, house: Dot, level: Level = 22) -> Text { @replies([house], level)[0] }

pub const flooded = "FLOOD age=0m arrives=now depth=3.00m road=none"
pub const dry = "CLEAR age=0m for=0m road=none"

pub fn flooded_to(depth: Str, ponded: Str? = none) -> Text {
  ending = if ponded is some(metres) { " ponded={metres}m" } else { "" }
  "FLOOD age=0m arrives=now depth={depth}m road=none{ending}"
}

pub fn box(north_west: Dot, south_east: Dot) -> List<Dot> {
  [north_west, (south_east.0, north_west.1), south_east, (north_west.0, south_east.1)]
}

// Returns the outline of a channel that fills one cell, or several from there south.
pub fn filling(column: Int, row: Int, rows: Int = 1) -> List<Dot> {
  box((1_000 * column, 1_000 * row), (1_000 * (column + 1), 1_000 * (row + rows)))
}

// A grid of 6 by 6 cells that are all low.
pub const plain: List<Text> = List.filled(6, "19 19 19 19 19 19")

// Returns a grid of 6 by 6 cells, of which about a third are low.
pub fn patchy_rows(edit rng: random.Rng, high: Int) -> List<Text> {
  ground = List.filled_by(36, _ => if rng.below(3) == 0 { "19" } else { "{high}" })
  ground.chunks(6).map(row => row.join(" "))
}

pub fn is_low(rows: [Text], dot: Dot) -> Bool {
  rows[dot.1 / 1_000].words().get(dot.0 / 1_000) == "19"
}

// The river holds the centre of just one cell, in the north. It then passes east of the centres,
// through a ridge and into the lowland.
pub const narrow_river = Sketch {
  rows: ["23 19 23", "23 23 23", "23 23 23", "19 19 19", "19 19 19"],
  channel: [(1_300, 0), (1_700, 0), (1_900, 1_500), (1_900, 5_000), (1_600, 5_000), (1_600, 1_500)],
}

// A river that winds from north to south across a grid of 6 by 6 cells. It may be much narrower
// than a cell, but it holds one centre, as a map's channel has to.
pub data Winding { course: List<Dot>, half_width: Int }

pub fn winding_river(edit rng: random.Rng) -> Winding {
  var course: List<Dot> = [(2_500, -1_000), (2_500, 500)]
  for row in 1..=6 {
    course.push((1_500 + rng.below(3_000), 1_000 * row + 300 + rng.below(400)))
  }

  Winding { course, half_width: 20 + rng.below([60, 600][rng.below(2)]) }
}

// Returns the line that runs this far east of the river's middle.
pub fn Winding.beside(self, east: Int) -> List<Dot> { @course.map(((x, y)) => (x + east, y)) }

pub fn Winding.outline(self) -> List<Dot> {
  @beside(-@half_width) + @beside(@half_width).reversed()
}

// Returns the same river, but ending at the grid's northern and southern edges.
pub fn Winding.within_grid(self) -> Winding {
  var course = copy @course[..@course.size - 1]
  course[0].1 = 0
  course.push((course[course.size - 1].0, 6_000))
  Winding { ..self, course }
}

// Returns the northern and southern parts of the river, which each hold a centre. They meet at one
// of its bends, from 2 to 5.
pub fn Winding.cut_at(self, bend: Int) -> (Winding, Winding) {
  north = Winding { ..self, course: @course[..=bend] }
  south = Winding { ..self, course: @course[bend..6] + [(2_500, 5_500), (2_500, 7_000)] }
  (north, south)
}

// Returns the cells' centres that are further from the river than the line `east` of its middle.
pub fn Winding.centres_beyond(self, east: Int) -> List<Dot> {
  far = 9_000 * east.sign()
  land = (@beside(east) + [(far, 6_000), (far, 0)]).map(((x, y)) => Point { x, y })
  List
    .filled_by(36, cell => (cell % 6 * 1_000 + 500, cell / 6 * 1_000 + 500))
    .filter(((x, y)) => is_inside(Point { x, y }, land))
}

// Returns the cells' centres that are in the river, but behind an embankment `east` of its middle.
pub fn Winding.centres_astray(self, east: Int) -> List<Dot> {
  land = @centres_beyond(east.sign() * (@half_width + 1))
  @centres_beyond(east - east.sign()).filter(centre => not land.has(centre))
}

pub fn centre_by(dot: Dot) -> Dot { (dot.0 / 1_000 * 1_000 + 500, dot.1 / 1_000 * 1_000 + 500) }

// Returns dots all along a line, but none that's off the grid or on the edge of a cell.
pub fn dots_along(line: [Dot]) -> List<Dot> {
  points = line.map(((x, y)) => Point { x, y })
  List
    .filled_by(points.size - 1, i => Segment { from: points[i], to: points[i + 1] })
    .flat_map(piece => piece.samples(300))
    .map(point => (Int(point.x), Int(point.y)))
    .filter(((x, y)) => [x, y].all(at => 0 < at < 6_000 and at % 1_000 != 0))
}
