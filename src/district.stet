// All that's known of a district before any reading comes. The barriers are worked out once, at
// startup, so a question only has to look them up.
import ./barriers
import ./flood { Place, Threat }
import ./geometry { Point, Segment }
import ./grid { BadMap, Grid, Position }
import ./map_file { CulvertEntry, MapFile, Profile, RoadEntry, Spot }
import ./patches { Wall }
import ./river { Feeds, Station }
import ./roads { Footing, Road, Roads }
import ./terrain { Culvert, joints, Site, Terrain }
import ./units { Drop, Level, lowest_level, Minutes }

pub data GaugeSite { name: Text, max_gap: Minutes }

// A part of the river that's on the map, and the barrier between it and each patch.
data Reach { feeds: Feeds, barriers: List<Level?> }

pub type District {
  pub readonly gauges: List<GaugeSite>,
  pub readonly drain_time: Minutes,
  pub readonly margin: Drop,
  terrain: Terrain,
  water: Set<Size>,  // the cells of every channel
  reaches: List<Reach>,
  roads: Roads,
}

fn point_of(ground: Grid, spot: Spot) -> Point {
  (latitude, longitude) = spot
  ground.point_of(Position { latitude, longitude })
    else fail BadMap { problem: "{latitude}, {longitude} is nowhere near the grid" }
}

// Splits a line into straight pieces, each as high as the lower of its ends.
fn pieces_of(ground: Grid, profile: Profile) -> List<(Segment, Level)> {
  points = profile.map(((latitude, longitude, _)) => point_of(ground, (latitude, longitude)))
  List.filled_by(profile.size - 1, i => {
    (Segment { from: points[i], to: points[i + 1] }, min(profile[i].2, profile[i + 1].2))
  })
}

fn culvert_end(terrain: Terrain, water: Set<Size>, spot: Spot) -> Site {
  terrain.site_at(point_of(terrain.grid, spot), water)
    else fail BadMap { problem: "the culvert at {spot.0}, {spot.1} doesn't open onto a cell" }
}

fn culverts_of(terrain: Terrain, water: Set<Size>, entry: CulvertEntry) -> List<Culvert> {
  inlet = culvert_end(terrain, water, entry.from)
  outlet = culvert_end(terrain, water, entry.to)
  inlet.patches.flat_map(from => outlet.patches.map(to => Culvert { from, to, sill: entry.sill }))
}

fn channel_cells(ground: Grid, station: Str, outline: [Spot]) -> List<Size> {
  cells = ground.cells_inside(outline.map(spot => point_of(ground, spot)))
  if cells.is_empty() {
    fail BadMap { problem: "the channel of {station} holds no cell's centre" }
  }

  cells
}

fn road_of(terrain: Terrain, entry: RoadEntry) -> Road {
  pieces = pieces_of(terrain.grid, entry.surface)
  if not pieces.all(
    ((line, _)) => terrain.grid.contains(line.from) and terrain.grid.contains(line.to)
  ) {
    fail BadMap { problem: "a road to {entry.shelter} leaves the map" }
  }

  roads.lay_road(terrain, entry.shelter, pieces)
}

pub fn District.new(take ground: Grid, map: MapFile) -> District fails BadMap {
  var gauges = List<GaugeSite>(), stations = List<Station>(), channels = Map<Size, List<Size>>()
  for index, entry in map.stations {
    stations.push(Station { name: entry.name, gauge: entry.gauge.map(_ => gauges.size) })
    if entry.gauge is some(gauge) {
      gauges.push(GaugeSite { name: entry.name, max_gap: gauge.max_gap_minutes })
    }

    if entry.channel is some(outline) {
      channels[index] = channel_cells(ground, entry.name, outline)
    }
  }

  if channels.is_empty() {
    fail BadMap { problem: "no station has a channel on the map" }
  }

  feeds = river.trace_feeds(stations, map.stretches)
  walls = map.embankments
    .flat_map(embankment => pieces_of(ground, embankment.crest))
    .map(((line, crest)) => Wall { line, crest })
  joined_walls = walls + joints(ground, walls)
  terrain = Terrain(ground, joined_walls)
  water = Set.of(channels.values().flat_map(cells => cells))
  culverts = map.culverts.flat_map(entry => culverts_of(terrain, water, entry))
  network = Roads(terrain, map.roads.map(entry => road_of(terrain, entry)), water)
  links = terrain.links(culverts, water)
  reaches = channels.map((station, cells) => Reach {
    feeds: feeds[station],
    barriers: barriers.lowest_barriers(links, cells),
  })

  District {
    gauges,
    drain_time: map.drain_minutes,
    margin: map.margin,
    terrain,
    water,
    reaches,
    roads: network,
  }
}

// Returns none for a position that's off the map.
pub fn District.site_at(self, position: Position) -> Site? {
  @terrain.site_at(try @terrain.grid.point_of(position), @water)
}

// Every gauge above a reach is a threat, if `barrier_from` finds a path from that reach.
fn District.threats(self, barrier_from: fn(Reach) -> Level?) -> List<Threat> {
  var threats = List<Threat>()
  for reach in @reaches {
    barrier = barrier_from(reach) else continue
    for gauge, travel in reach.feeds { threats.push(Threat { gauge, travel, barrier }) }
  }

  threats
}

pub fn District.place(self, site: Site) -> Place {
  Place {
    ground: site.patches.map(patch => @terrain.ground_of(patch)).min() else panic("it has a patch"),
    threats: @threats(reach => site.patches.filter_map(patch => reach.barriers[patch]).min()),
  }
}

// Returns the level above which this reach puts water on any of these footings.
fn Reach.level_that_cuts(self, footings: [Footing]) -> Level? {
  footings.filter_map(footing => max(try @barriers[footing.patch], footing.surface)).min()
}

// Returns the site's shelter, and the whole way there as one place, which floods when any part of
// the way does. That place has no ground of its own, so a depth there means nothing.
pub fn District.way_to_shelter(self, site: Site) -> (Text, Place)? {
  way = try @roads.way_from(@terrain, site)
  threats = @threats(reach => reach.level_that_cuts(way.footings))
  (way.shelter, Place { ground: lowest_level, threats })
}

// Returns how many minutes a reading of this gauge can go on mattering, anywhere on the map.
pub fn District.memory(self, gauge: Size) -> Int {
  travel_times = @reaches.filter_map(reach => reach.feeds.get(gauge)?.slowest)
  @gauges[gauge].max_gap + (travel_times.max() else 0) + @drain_time
}
