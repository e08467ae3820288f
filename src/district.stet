// All that's known of a district before any reading comes. The barriers are worked out once, at
// startup, so a question only has to look them up.
import ./channel { Channel, Water }
import ./flood { Place, Threat, Travel }
import ./forecast { Exposure }
import ./grid { BadMap, Grid, Position }
import ./layout
import ./map_file { MapFile, StationEntry }
import ./network { Network, Spread }
import ./river { Descent, Feeds, Station, Stretch }
import ./roads { Footing, Roads }
import ./terrain { Site, Terrain }
import ./units { Barrier, Drop, Level, max_level, min_level, Minutes }
import ./valley { Target, Valley }
import ./waterways { Waterways }

// A reading below `lowest` counts as missing, and one above `highest` is suspect.
pub data GaugeSite { name: Text, max_gap: Minutes, lowest: Level, highest: Level }
  where lowest <= highest

// A part of the river that's on the map.
data Reach { feeds: Feeds, spread: Spread }

pub type District {
  pub readonly gauges: List<GaugeSite>,
  pub readonly drain_time: Minutes,
  pub readonly margin: Drop,
  terrain: Terrain,
  water: Water,
  reaches: List<Reach>,
  valleys: List<Valley>,  // one for each reach, or none unless the map follows the valley
  roads: Roads,
}

// Whether the station has a gauge's number just if the map gives it a gauge, and that number leads
// to its own name and its own limits.
spec fn is_numbered(station: Station, entry: StationEntry, gauges: [GaugeSite]) -> Bool {
  gauge = entry.gauge else return station.name == entry.name and station.gauge is none
  station.name == entry.name
    and station.gauge is some(number)
    and number < gauges.size
    and gauges[number].name == entry.name
    and gauges[number].max_gap == gauge.max_gap_minutes
    and gauges[number].lowest == (gauge.lowest_level else min_level)
    and gauges[number].highest == (gauge.highest_level else max_level)
}

fn number_gauges(entries: [StationEntry]) -> (List<Station>, List<GaugeSite>) {
  claim result.0.size == entries.size
  claim every index, entry in entries { is_numbered(result.0[index], entry, result.1) }

  var stations = List<Station>(), gauges = List<GaugeSite>()
  for entry in entries {
    stations.push(Station { name: entry.name, gauge: entry.gauge.map(_ => gauges.size) })
    if entry.gauge is some(gauge) {
      gauges.push(GaugeSite {
        name: entry.name,
        max_gap: gauge.max_gap_minutes,
        lowest: gauge.lowest_level else min_level,
        highest: gauge.highest_level else max_level,
      })
    }
  }

  (stations, gauges)
}

// Returns the channels that are downstream of each.
fn channels_below(
  channels: [Channel],
  stations: [Station],
  stretches: [Stretch],
) -> List<Set<Size>> {
  channels.map(top => {
    below = river.stations_below(top.station, stations, stretches)
    Set.of(below.filter_map(station => channels.find_where(each => each.station == station)))
  })
}

// Returns the descent from each channel to each, if that's itself or downstream.
fn descents_between(
  channels: [Channel],
  feeds: [Feeds],
  stations: [Station],
  stretches: [Stretch],
) -> List<List<Descent?>> {
  channels.map(top => {
    descents = river.descents_from(stations[top.station], feeds[top.station], stations, stretches)
    channels.map(each => descents.get(stations[each.station].name))
  })
}

fn reaches_of(channels: [Channel], feeds: [Feeds], network: Network) -> List<Reach> {
  var reaches = List<Reach>()
  for number, spread in take network.spreads(channels) {
    reaches.push(Reach { feeds: feeds[channels[number].station], spread })
  }

  reaches
}

// Refuses a gauge whose readings would be confirmed and then warn nobody, or a map with no river.
fn check_rivers(gauges: [GaugeSite], channels: [Channel], feeds: [Feeds]) {
  for number, gauge in gauges {
    if not channels.any(each => feeds[each.station].has(number)) {
      fail BadMap { problem: "no station has a channel at or below the gauge {gauge.name}" }
    }
  }

  if channels.is_empty() {
    fail BadMap { problem: "no station has a channel on the map" }
  }
}

pub fn District.new(take ground: Grid, map: MapFile) -> District fails BadMap {
  (stations, gauges) = number_gauges(map.stations)
  channels = layout.channels_of(ground, map.stations)
  feeds = river.trace_feeds(stations, map.stretches)
  check_rivers(gauges, channels, feeds)

  terrain = layout.terrain_of(ground, map.embankments)
  water = Water(terrain.grid, channels)
  waterways = Waterways(terrain, water, channels, layout.pipes_of(terrain.grid, map.culverts))
  roads = layout.roads_of(terrain, water, map.roads)

  network = Network(terrain, water, waterways, channels_below(channels, stations, map.stretches))
  reaches = reaches_of(channels, feeds, network)
  valleys: List<Valley> = if map.follow_valley {
    descents = descents_between(channels, feeds, stations, map.stretches)
    valley.valleys_of(terrain, waterways.courses, descents, network.joined(channels, water))
  } else {
    []
  }

  District {
    gauges,
    drain_time: map.drain_minutes,
    margin: map.margin,
    terrain,
    water,
    reaches,
    valleys,
    roads,
  }
}

// Returns none for a position that's off the map.
pub fn District.site_at(self, position: Position) -> Site? {
  @terrain.site_at(try @terrain.grid.point_of(position), @water)
}

// Whether this gauge's water passes some reach, and takes this long to get there.
pub spec fn District.carries(self, gauge: Size, travel: Travel) -> Bool {
  any reach in @reaches { reach.feeds.get(gauge) == travel }
}

pub spec fn District.carries_in_valley(self, gauge: Size, travel: Travel) -> Bool {
  any each in @valleys { each.carries(gauge, travel) }
}

// Whether the threats include each gauge above this reach, with at most this barrier.
spec fn Reach.is_among(self, threats: [Threat], barrier: Barrier) -> Bool {
  every gauge, travel in @feeds {
    any threat in threats {
      threat.gauge == gauge and threat.travel == travel and threat.barrier <= barrier
    }
  }
}

// Whether the threats include each gauge above each reach that has a path to this patch, directly
// or by filling another, with a barrier that's no higher than it takes to wet a surface there.
pub spec fn District.are_all_threats(self, threats: [Threat], patch: Size, surface: Level) -> Bool {
  every number, reach in @reaches {
    if patch < reach.spread.barriers.size and reach.spread.barriers[patch] is some(barrier) {
      reach.is_among(threats, max(barrier, surface)) and every other in @reaches {
        if number < other.spread.fills.size and other.spread.fills[number] is some(sill) {
          other.is_among(threats, max(sill, max(barrier, surface)))
        }
      }
    }
  }
}

// Returns the level above which this reach puts water on any of these footings.
fn Reach.level_that_wets(self, footings: [Footing]) -> Barrier? {
  footings.filter_map(footing => max(try @spread.barriers[footing.patch], footing.surface)).min()
}

// Returns the level above which this reach's water gets to a place, directly or by filling another.
// `own` and `levels` are those for the direct way, from this reach and from each.
fn Reach.level_by_any_way(self, own: Barrier?, levels: [Barrier?]) -> Barrier? {
  claim if own is some(level) { result is some(found) and found <= level }
  claim every number, its in levels {
    if its is some(level) and number < @spread.fills.size and @spread.fills[number] is some(sill) {
      result is some(found) and found <= max(sill, level)
    }
  }

  var lowest = own
  for number, level in levels {
    by_that_way = max(@spread.fills[number] else continue, level else continue)
    lowest = min(by_that_way, lowest else by_that_way)
  }

  lowest
}

// Every gauge above a reach is a threat, if there's a path from that reach to any of the footings.
fn District.threats(self, footings: [Footing]) -> List<Threat> {
  claim every footing in footings { @are_all_threats(result, footing.patch, footing.surface) }
  claim every threat in result { @carries(threat.gauge, threat.travel) }

  levels = @reaches.map(reach => reach.level_that_wets(footings))
  var threats = List<Threat>()
  for number, reach in @reaches {
    invariant every done in 0..number {
      if @reaches[done].level_by_any_way(levels[done], levels) is some(level) {
        @reaches[done].is_among(threats, level)
      }
    }

    barrier = reach.level_by_any_way(levels[number], levels) else continue
    for gauge, travel in reach.feeds { threats.push(Threat { gauge, travel, barrier }) }
  }

  threats
}

// Returns a site as level water threatens it.
pub fn District.level_place(self, site: Site) -> Place {
  // **No gauge is left out,** and none is given another's travel.
  claim every patch in site.patches { @are_all_threats(result.threats, patch, min_level) }
  claim every threat in result.threats { @carries(threat.gauge, threat.travel) }

  Place {
    ground: site.patches.map(patch => @terrain.ground_of(patch)).min() else panic("it has a patch"),
    threats: @threats(site.patches.map(patch => Footing { patch, surface: min_level })),
  }
}

pub spec fn District.are_all_valley_threats(self, threats: [Threat], target: Target) -> Bool {
  every each in @valleys { each.is_among(threats, target) }
}

// Returns a site as valley water threatens it, or none if the map doesn't follow the valley.
pub fn District.valley_place(self, site: Site) -> Place? {
  // **No gauge is left out,** and each has the travel to a patch that gives the place its ground.
  claim (result is none) == @valleys.is_empty()
  claim if result is some(place) {
    (every threat in place.threats { @carries_in_valley(threat.gauge, threat.travel) })
      and (every patch in site.patches { place.ground <= @terrain.ground_of(patch) })
      and any judged_in in site.patches {
        place.ground == @terrain.ground_of(judged_in) and every patch in site.patches {
          @are_all_valley_threats(place.threats, Target { patch, surface: min_level, judged_in })
        }
      }
  }

  if @valleys.is_empty() { return none }
  judged_in = site.patches.min_by(patch => @terrain.ground_of(patch)) else panic("it has a patch")
  targets = site.patches.map(patch => Target { patch, surface: min_level, judged_in })
  Place { ground: @terrain.ground_of(judged_in), threats: valley.threats(@valleys, targets) }
}

pub fn District.exposure_of(self, site: Site) -> Exposure {
  Exposure { level_water: @level_place(site), valley_water: @valley_place(site) }
}

// The whole way to a shelter counts as one place, which floods when any part of the way does. It
// has no ground of its own, so a depth there means nothing.
pub data Route { shelter: Text, exposure: Exposure }

// Returns none if no road can be reached on foot.
pub fn District.way_to_shelter(self, site: Site) -> Route? {
  claim if result is some(Route { exposure: Exposure { level_water: place, .. }, .. }) {
    @roads.way_from(@terrain, @water, site) is some(way)
      and place.ground == min_level
      and (every footing in way.footings {
        @are_all_threats(place.threats, footing.patch, footing.surface)
      })
      and every threat in place.threats { @carries(threat.gauge, threat.travel) }
  }

  // **Each part of the way** is judged in its own cell of the valley.
  claim if result is some(route) { (route.exposure.valley_water is none) == @valleys.is_empty() }
  claim if result is some(route) and route.exposure.valley_water is some(place) {
    @roads.way_from(@terrain, @water, site) is some(way)
      and place.ground == min_level
      and (every each in way.footings {
        @are_all_valley_threats(place.threats, Target {
          patch: each.patch,
          surface: each.surface,
          judged_in: each.patch,
        })
      })
      and every threat in place.threats { @carries_in_valley(threat.gauge, threat.travel) }
  }

  way = try @roads.way_from(@terrain, @water, site)
  level_water = Place { ground: min_level, threats: @threats(way.footings) }
  valley_water: Place? = if @valleys.is_empty() {
    none
  } else {
    targets = way.footings.map(each => Target {
      patch: each.patch,
      surface: each.surface,
      judged_in: each.patch,
    })

    Place { ground: min_level, threats: valley.threats(@valleys, targets) }
  }

  Route { shelter: way.shelter, exposure: Exposure { level_water, valley_water } }
}

// Returns how many minutes a reading of this gauge can go on mattering, anywhere on the map.
pub fn District.memory(self, gauge: Size) -> Int {
  claim every travel: Travel {
    if @carries(gauge, travel) or @carries_in_valley(gauge, travel) {
      result >= @gauges[gauge].max_gap + travel.slowest + @drain_time
    }
  }

  travel_times = @reaches.filter_map(reach => reach.feeds.get(gauge)?.slowest)
    + @valleys.filter_map(each => each.slowest_from(gauge))
  @gauges[gauge].max_gap + (travel_times.max() else 0) + @drain_time
}
