import json
import random
import ./basin_model
import ./helpers { example_ground, example_map, grid_text }
import ./map_file { CulvertEntry, Spot }

fn district_of(map: Str, ground: Str = example_ground) -> District {
  District(grid.parse(ground), json.decode_strict<MapFile>(map))
}

fn District.place_at(self, latitude: F64, longitude: F64) -> Place {
  @level_place(@site_at(Position { latitude, longitude }) else panic("it's on the map"))
}

fn District.in_valley_at(self, latitude: F64, longitude: F64) -> Place {
  site = @site_at(Position { latitude, longitude }) else panic("it's on the map")
  @valley_place(site) else panic("the map follows the valley")
}

fn barriers_of(place: Place) -> List<Level> { place.threats.map(threat => threat.barrier) }

test "the example's village is reached around the end of its embankment" {
  travel = Travel { fastest: 600, slowest: 720, fall: 2 }
  expect district_of(example_map).place_at(25.315, 89.623)
    == Place { ground: 20.4, threats: [Threat { gauge: 0, travel, barrier: 21.4 }] }
}

test "once the embankment is finished, the lowest way in is from the marsh, over the ridge" {
  finished = example_map.replace("[25.305, 89.630", "[25.299, 89.630")
  expect barriers_of(district_of(finished).place_at(25.315, 89.623)) == [22]
}

test "the marsh fills through its culvert, and the hollow in the upland is sheltered" {
  district = district_of(example_map)
  expect barriers_of(district.place_at(25.329, 89.615)) == [20.2]
  expect district.place_at(25.308, 89.604).ground == 18.5
  expect barriers_of(district.place_at(25.308, 89.604)) == [24]
}

test "a way is cut at its weakest point, and what lies behind the traveller doesn't count" {
  district = district_of(example_map)

  // From the village the road dips into the marsh. From the fields there's a walk first, which is
  // lower but better protected. A walk in the marsh is cut sooner, and the upland avoids it.
  cases: List<(F64, F64, Level)> = [
    (25.315, 89.623, 20.6),
    (25.311, 89.619, 20.6),
    (25.331, 89.615, 20.2),
    (25.325, 89.605, 24),
  ]
  (latitude, longitude, level) = each(cases)
  site = district.site_at(Position { latitude, longitude }) else panic("it's on the map")
  route = district.way_to_shelter(site) else panic("there's a road")
  expect route.shelter == "High-School" and route.exposure.valley_water is none
  expect barriers_of(route.exposure.level_water) == [level]
}

test "land between two rivers is threatened by both, and so is land beyond one" {
  map = `
    {"drain_minutes": 0, "margin": 0, "stations": [
    {"name": "west", "gauge": {"max_gap_minutes": 60},
     "channel": [[25, 89], [25.001, 89], [25.001, 89.001], [25, 89.001]]},
    {"name": "east", "gauge": {"max_gap_minutes": 60},
     "channel": [[25, 89.004], [25.001, 89.004], [25.001, 89.005], [25, 89.005]]}]}
    `
  district = district_of(map, grid_text(["10 14 11 13 10 12"]))
  expect district.place_at(25.0005, 89.0025).threats.map(threat => (threat.gauge, threat.barrier))
    == [(0, 14), (1, 13)]
  expect district.place_at(25.0005, 89.0055).threats.map(threat => (threat.gauge, threat.barrier))
    == [(0, 14), (1, 12)]
}

// Four stations on a grid of 5 by 5 cells. Each has a gauge, and a channel that fills a block of
// cells, which no other shares. `falls` has each stretch's fall, and `pipes` are culverts between
// two cells, with their sills.
data Delta {
  ground: List<Int>,
  blocks: List<List<Int>>,
  stretches: List<(Int, Int)>,
  falls: List<Int>,
  pipes: List<(Int, Int, Int)> = [],
  follows_valley: Bool = false,
}

fn random_delta(edit rng: random.Rng) -> Delta {
  var blocks = List<List<Int>>(), stretches = List<(Int, Int)>()
  while blocks.size < 4 {
    (length, step) = (1 + rng.below(4), [1, 5][rng.below(2)])
    first = rng.below(6 - length) * step + rng.below(5) * (6 - step)
    block = List.filled_by(length, i => first + i * step)
    if blocks.any(other => other.any(cell => block.has(cell))) { continue }
    for from in 0..blocks.size {
      if rng.below(3) == 0 { stretches.push((from, blocks.size)) }
    }

    blocks.push(block)
  }

  ground = List.filled_by(25, _ => 1 + rng.below(6))
  Delta { ground, blocks, stretches, falls: stretches.map(_ => rng.below(3)) }
}

fn centre_of(cell: Int) -> Spot {
  (25.0045 - F64(cell / 5) / 1e3, 89.0005 + F64(cell % 5) / 1e3)
}

fn Delta.district(self) -> District {
  stations = List.filled_by(@blocks.size, i => {
    (first, last) = (@blocks[i][0], @blocks[i][@blocks[i].size - 1])
    (north, south) = (25.005 - F64(first / 5) / 1e3, 25.004 - F64(last / 5) / 1e3)
    (west, east) = (89.0 + F64(first % 5) / 1e3, 89.001 + F64(last % 5) / 1e3)
    StationEntry {
      name: "s{i}",
      gauge: map_file.GaugeEntry { max_gap_minutes: 60 },
      channel: [(north, west), (north, east), (south, east), (south, west)],
    }
  })

  stretches = List.filled_by(@stretches.size, i => {
    (from, to) = @stretches[i]
    river.Stretch {
      from: "s{from}",
      to: "s{to}",
      fastest_minutes: 9,
      slowest_minutes: 9,
      fall: Drop(@falls[i]),
    }
  })

  culverts = @pipes.map(((from, to, sill)) => {
    CulvertEntry { from: centre_of(from), to: centre_of(to), sill: Level(sill) }
  })

  rows = @ground.chunks(5).map(row => row.map(height => "{height}").join(" "))
  map = MapFile {
    drain_minutes: 0,
    margin: 0,
    follow_valley: @follows_valley,
    stations,
    stretches,
    culverts,
  }

  District(grid.parse(grid_text(rows.map(row => row[..]))), map)
}

fn Delta.is_downstream(self, lower: Int, upper: Int) -> Bool {
  @stretches.any(((from, to)) => from == upper and (to == lower or @is_downstream(lower, to)))
}

// Returns the fall and the minutes of each way down the river from one station to another.
fn Delta.routes(self, from: Int, to: Int) -> List<(Int, Int)> {
  if from == to { return [(0, 0)] }
  var routes = List<(Int, Int)>()
  for i, (top, bottom) in @stretches {
    if top != from { continue }
    for (fall, minutes) in @routes(bottom, to) { routes.push((fall + @falls[i], minutes + 9)) }
  }

  routes
}

// Returns how much lower and later one channel's water is in a cell.
fn Delta.descent(self, start: Int, cell: Int) -> Travel {
  var nearest = (Int.max_value(), start)
  for number, block in @blocks {
    if not @follows_valley or @routes(start, number).is_empty() { continue }
    for to in block {
      nearest = min(nearest, ((to / 5 - cell / 5).pow(2) + (to % 5 - cell % 5).pow(2), number))
    }
  }

  routes = @routes(start, nearest.1)
  times = routes.map(route => route.1).sorted()
  fall = routes.map(route => route.0).sorted()[0]
  Travel { fastest: times[0], slowest: times[times.size - 1], fall: Drop(fall) }
}

// A slow model, from the ticket's words. Returns the cells that one channel's water gets into.
fn Delta.pour(self, start: Int, level: Int) -> Set<Int> {
  descents = List.filled_by(25, cell => @descent(start, cell))
  var reached = Set.of(@blocks[start]), spreading = copy @blocks[start]
  while spreading.pop() is some(from) {
    for to in 0..25 {
      touches = (from / 5 - to / 5).abs() <= 1 and (from % 5 - to % 5).abs() <= 1
      there = Level(level) - descents[to].fall
      running = @pipes.filter(((a, b, sill)) => (a == to or b == to) and there > Level(sill))
      has_room = there > Level(@ground[to]) or not running.is_empty()
      is_piped = running.any(((a, b, _)) => a == from or b == from)
      if not (is_piped or (touches and has_room)) or reached.has(to) { continue }
      var wetted: List<Int> = [to]
      if @blocks.find_where(block => block.has(to)) is some(entered) {
        left = @blocks.find_where(block => block.has(from)) else start
        if @is_downstream(entered, start) or @is_downstream(entered, left) { continue }
        wetted = @blocks[entered]
      }

      reached.extend(wetted)
      spreading.extend(wetted)
    }
  }

  reached
}

test "each channel's water gets to just the places that pouring it over other rivers does" (
  seed: u32,
) {
  var rng = random.new(seed)
  delta = random_delta(edit rng)
  district = delta.district()
  places = List.filled_by(25, cell => {
    district.place_at(25.0045 - F64(cell / 5) / 1e3, 89.0005 + F64(cell % 5) / 1e3)
  })

  for start in 0..4 {
    for level in 1..=7 {
      reached = delta.pour(start, level)
      for cell, place in places {
        // Just the water that starts at a gauge's own station takes no time.
        own = place.threats.filter(threat => threat.gauge == start and threat.travel.fastest == 0)
        expect own.any(threat => Level(level) > threat.barrier) == reached.has(cell)
      }
    }
  }
}

test "following the valley, each place has the level and times that pouring the water gives it" (
  seed: u32,
) {
  var rng = random.new(seed)
  pipes = List.filled_by(rng.below(3), _ => (rng.below(25), rng.below(25), rng.below(6)))
  delta = Delta { ..random_delta(edit rng), pipes, follows_valley: true }
  district = delta.district()
  for gauge in 0..4 {
    for level in 1..=13 {
      // The gauge's water comes down the stretches to each channel below it, and spreads from each.
      var expected = List.filled(25, Set<Travel>())
      for start in 0..4 {
        if delta.routes(gauge, start).is_empty() { continue }
        down = delta.descent(gauge, delta.blocks[start][0])
        for cell in delta.pour(start, level - delta.routes(gauge, start).sorted()[0].0) {
          onward = delta.descent(start, cell)
          expected[cell].add(Travel {
            fastest: down.fastest + onward.fastest,
            slowest: down.slowest + onward.slowest,
            fall: down.fall + onward.fall,
          })
        }
      }

      for cell, travels in expected {
        (latitude, longitude) = centre_of(cell)
        found = district.in_valley_at(latitude, longitude).threats.filter(threat => {
          threat.gauge == gauge and Level(level) - threat.travel.fall > threat.barrier
        })

        expect Set.of(found.map(threat => threat.travel)) == travels
      }
    }
  }
}

fn problem_with(map: Str, ground: Str = example_ground) -> Text {
  _ = district_of(map, ground) catch e { return "{e}" }
  "none"
}

test "a map that makes no sense is refused" {
  expect problem_with(example_map.replace("89.641", "89.634")).contains("holds no cell's centre")
  expect problem_with(example_map.replace("89.629]", "89.7]")).contains("doesn't open onto a cell")
  expect problem_with(example_map.replace("25.316", "1e9")).contains("nowhere near the grid")
  expect problem_with(example_map.replace("89.603", "89.599")).contains("leaves the map")
  expect problem_with(example_map.replace("360", "421")).contains("fastest_minutes")
  expect problem_with(example_map.replace("ferry", "old ferry")).contains("one word")
  expect problem_with(`{"drain_minutes": 0, "margin": 0, "stations": []}`).contains("no station")
}

test "any rivers are refused just if a gauge's water gets to no channel, and it's named" (
  seed: u32,
) {
  var rng = random.new(seed)
  basin = basin_model.random_basin(edit rng)
  problem = problem_with(basin.map_text(), grid_text(["15 ".repeat(10)]))
  if basin.lost_gauge() is some(station) {
    expect problem.ends_with(" s{station}")
  } else {
    expect problem == "none"
  }
}

// Two embankments run between the second cell and the third, with a strip between them.
const twin_banks = `
  {"drain_minutes": 0, "margin": 0,
   "stations": [{"name": "ghat", "gauge": {"max_gap_minutes": 60},
                 "channel": [[25, 89], [25.001, 89], [25.001, 89.001], [25, 89.001]]}],
   "embankments": [{"crest": [[24.9, 89.0017, 24], [25.1, 89.0017, 24]]},
                   {"crest": [[24.9, 89.0019, 25], [25.1, 89.0019, 25]]}],
   "culverts": [{"from": [25.0005, 89.0016], "to": [25.0005, 89.0018], "sill": 20}]}
  `

test "a culvert opens into the strip that its end is in" {
  district = district_of(twin_banks, grid_text(["15 19 19"]))
  expect barriers_of(district.place_at(25.0005, 89.0018)) == [20]
  expect barriers_of(district.place_at(25.0005, 89.0025)) == [25]
}

test "a culvert's inlet on the river's side is wet, even in a cell that's high" {
  map = twin_banks.replace("89.0016]", "89.0011]").replace("89.0017", "89.0012")
  expect barriers_of(district_of(map, grid_text(["15 23 19"])).place_at(25.0005, 89.0018)) == [20]
}

test "a culvert takes water through a ridge, though its inlet is in the ridge's own cell" {
  map = `
    {"drain_minutes": 0, "margin": 0,
     "stations": [{"name": "ghat", "gauge": {"max_gap_minutes": 60},
                   "channel": [[25, 89], [25.001, 89], [25.001, 89.001], [25, 89.001]]}],
     "culverts": [{"from": [25.0005, 89.0021], "to": [25.0005, OUTLET], "sill": 20}]}
    `.replace("OUTLET", each("89.0029", "89.0035"))
  district = district_of(map, grid_text(["15 19 23 19"]))
  expect barriers_of(district.place_at(25.0005, 89.0035)) == [20]
}

fn level_that_cuts_way(latitude: F64, road: Str) -> List<Level> {
  // The strip runs from east to west here, and is open to the river. The fields are shut off from
  // it.
  map = `
    {"drain_minutes": 0, "margin": 0,
     "stations": [{"name": "ghat", "gauge": {"max_gap_minutes": 60},
                   "channel": [[25, 89], [25.003, 89], [25.003, 89.001], [25, 89.001]]}],
     "embankments": [{"crest": [[25.1, 89.001, 24], [25.0019, 89.001, 24], [25.0019, 89.1, 24]]},
                     {"crest": [[24.9, 89.001, 24], [25.0018, 89.001, 24], [25.0018, 89.1, 24]]}],
     "roads": [{"shelter": "School", "surface": ROAD}]}
    `
  district = district_of(map.replace("ROAD", road), grid_text(["15 19 19"; 3]))
  site = district.site_at(Position { latitude, longitude: 89.0025 }) else panic("it's on the map")
  route = district.way_to_shelter(site) else panic("there's a road")
  barriers_of(route.exposure.level_water)
}

test "water in a narrow strip cuts a road or a walk that crosses it, and no other" {
  across = "[[25.0025, 89.0025, 20], [25.0005, 89.0025, 20]]"
  expect level_that_cuts_way(25.0025, across) == [20]
  expect level_that_cuts_way(25.0005, across) == [24]

  beyond = "[[25.0005, 89.0025, 20], [25.0005, 89.0015, 20]]"
  expect level_that_cuts_way(25.0025, beyond) == [19]
  expect level_that_cuts_way(25.00185, beyond) == [19]
  expect level_that_cuts_way(25.0015, beyond) == [24]
}
