// Lays the map's outlines and lines out on the grid, and refuses any that don't fit it.
import ./channel { Channel, Water }
import ./geometry { Point, Segment }
import ./grid { BadMap, Grid, Position }
import ./map_file { CulvertEntry, Embankment, Profile, RoadEntry, Spot, StationEntry }
import ./patches { Wall }
import ./roads { Road, Roads }
import ./terrain { joints, Terrain }
import ./units { Level }
import ./waterways { Pipe }

fn point_of(ground: Grid, spot: Spot) -> Point {
  (latitude, longitude) = spot
  ground.point_of(Position { latitude, longitude })
    else fail BadMap { problem: "{latitude}, {longitude} is nowhere near the grid" }
}

// Splits a line into straight pieces, each as high as the lower of its ends.
fn pieces_of(ground: Grid, profile: Profile) -> List<(Segment, Level)> {
  points = profile.map(((latitude, longitude, _)) => point_of(ground, (latitude, longitude)))
  List.filled_by(profile.size - 1, i => {
    (Segment { from: points[i], to: points[i + 1] }, min(profile[i].2, profile[i + 1].2))
  })
}

pub fn channels_of(ground: Grid, entries: [StationEntry]) -> List<Channel> {
  var channels = List<Channel>()
  for station, entry in entries {
    outline = (entry.channel else continue).map(spot => point_of(ground, spot))
    cells = ground.cells_inside(outline)
    if cells.is_empty() {
      fail BadMap { problem: "the channel of {entry.name} holds no cell's centre" }
    }

    channels.push(Channel { station, outline, cells })
  }

  channels
}

pub fn terrain_of(take ground: Grid, embankments: [Embankment]) -> Terrain {
  walls = embankments
    .flat_map(embankment => pieces_of(ground, embankment.crest))
    .map(((line, crest)) => Wall { line, crest })
  joined_walls = walls + joints(ground, walls)
  Terrain(ground, joined_walls)
}

fn culvert_end(ground: Grid, spot: Spot) -> Point {
  end = point_of(ground, spot)
  if not ground.contains(end) {
    fail BadMap { problem: "the culvert at {spot.0}, {spot.1} doesn't open onto a cell" }
  }

  end
}

pub fn pipes_of(ground: Grid, entries: [CulvertEntry]) -> List<Pipe> {
  entries.map(entry => Pipe {
    from: culvert_end(ground, entry.from),
    to: culvert_end(ground, entry.to),
    sill: entry.sill,
  })
}

fn road_of(terrain: Terrain, water: Water, entry: RoadEntry) -> Road {
  pieces = pieces_of(terrain.grid, entry.surface)
  if not pieces.all(
    ((line, _)) => terrain.grid.contains(line.from) and terrain.grid.contains(line.to)
  ) {
    fail BadMap { problem: "a road to {entry.shelter} leaves the map" }
  }

  roads.lay_road(terrain, water, entry.shelter, pieces)
}

pub fn roads_of(terrain: Terrain, water: Water, entries: [RoadEntry]) -> Roads {
  Roads(terrain, entries.map(entry => road_of(terrain, water, entry)), water)
}
