// What several modules' tests share.
import ./flood { Conditions, Gauge, Place, Threat, Travel }
import ./geometry { Point, Segment }
import ./patches { Wall }
import ./readings { Reading, Series }
import ./units { Level, max_level, Minute }

// A gauge that's read at least hourly.
pub fn gauge_with(levels: [(Minute, Level)], highest: Level = max_level) -> Gauge {
  var series = Series.new()
  for (at, level) in levels { series.record(Reading { at, level }) }

  Gauge { series, max_gap: 60, highest }
}

pub fn conditions_at(now: Minute, gauges: List<Gauge>) -> Conditions {
  Conditions { now, drain_time: 100, gauges }
}

// Gauge 0 has to read over 21 to flood this place, and the water takes three to four hours.
pub const village = Place {
  ground: 18,
  threats: [
    Threat { gauge: 0, travel: Travel { fastest: 180, slowest: 240, fall: 1 }, barrier: 20 },
  ],
}

// A grid with these rows of heights, whose cells are a thousandth of a degree wide.
pub fn grid_text(rows: [Str]) -> Text {
  header =
    "ncols {rows[0].words().count()} nrows {rows.size} xllcorner 89 yllcorner 25 cellsize 0.001"
  "{header}\n{rows.join("\n")}"
}

pub fn line(from: (Int, Int), to: (Int, Int)) -> Segment {
  Segment { from: Point { x: from.0, y: from.1 }, to: Point { x: to.0, y: to.1 } }
}

pub fn wall(from: (Int, Int), to: (Int, Int), crest: Level = 15) -> Wall {
  Wall { line: line(from, to), crest }
}

// Whether the point is inside the polygon that has these corners.
pub fn is_inside(point: Point, corners: [Point]) -> Bool {
  way_out = Segment { from: point, to: Point { x: 1_000_000_000, y: point.y } }
  geometry.sides_of(corners).count(side => way_out.crosses(side)) % 2 == 1
}

pub const example_ground: Str = embed "../example/ground.asc"
pub const example_map: Str = embed "../example/map.json"
