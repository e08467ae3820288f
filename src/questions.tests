// These tests follow a question from the map's files and the readings to the words of its reply.
import json
import random
import ./helpers { grid_text }
import ./map_file { MapFile }
import ./sketch {
  box, centre_by, Dot, dots_along, dry, filling, flooded, flooded_to, is_low, patchy_rows, plain,
  Sketch, Winding, winding_river,
}
import ./units { Level }

type Height = Int where 0 <= it <= 9
type Cell = Int where 0 <= it < 12

// A culvert between the centres of two cells, which may be the same one.
data Pipe { from: Cell, to: Cell, sill: Height }

fn latitude_of(cell: Int) -> Text { "25.00{2 - cell / 4}5" }
fn longitude_of(cell: Int) -> Text { "89.00{cell % 4}5" }

fn Pipe.entry(self) -> Text {
  ends = [@from, @to].map(cell => "[{latitude_of(cell)}, {longitude_of(cell)}]")
  "\{\"from\": {ends[0]}, \"to\": {ends[1]}, \"sill\": {@sill}}"
}

// The grid is 4 cells wide and 3 high. A river fills its western column, and an embankment with a
// crest of 6 runs between the next two columns, past the first two rows.
fn district_on(ground: [Height; 12], pipes: [Pipe] = []) -> District {
  rows = ground.chunks(4).map(row => row.map(height => "{height}").join(" "))
  map = `
    {"drain_minutes": 0, "margin": 0,
     "stations": [{"name": "ghat", "gauge": {"max_gap_minutes": 60},
                   "channel": [[25, 89], [25.003, 89], [25.003, 89.001], [25, 89.001]]}],
     "embankments": [{"crest": [[25.004, 89.002, 6], [25.001, 89.002, 6]]}],
     "culverts": [PIPES]}
    `.replace("PIPES", pipes.map(pipe => pipe.entry()).join(", "))
  District(grid.parse(grid_text(rows.map(row => row[..]))), json.decode<MapFile>(map))
}

// A slow model, from the spec's words: water spreads from the river to any cell that it touches and
// is higher than. Where the embankment is in the way, it has to top that too. Water that's
// above a culvert's sill runs in at either end and out at the other, however high their cells are.
fn cells_under_water(ground: [Height; 12], level: Int, pipes: [Pipe]) -> Set<Int> {
  running = pipes.filter(pipe => level > pipe.sill)
  var reached = Set.of([0, 4, 8])
  for _ in 0..12 {
    for from in reached.keys() {
      for to in 0..12 {
        touches = (from / 4 - to / 4).abs() <= 1 and (from % 4 - to % 4).abs() <= 1
        is_walled = from % 4 + to % 4 == 3 and max(from, to) < 8
        has_room = level > ground[to] or running.any(pipe => pipe.from == to or pipe.to == to)
        is_piped = running.any(pipe => [(from, to), (to, from)].has((pipe.from, pipe.to)))
        if is_piped or (touches and has_room and (level > 6 or not is_walled)) { reached.add(to) }
      }
    }
  }

  reached.retain(cell => level > ground[cell])
  reached
}

fn ask_about(cell: Int, district: District, state: State, now: Minute) -> Text {
  respond("WHEN {latitude_of(cell)} {longitude_of(cell)}", district, state, now)
}

test "every reply agrees with pouring water over the map, with or without culverts" (
  ground: [Height; 12],
  level: Height,
  drawn: [Pipe; 3],
) {
  pipes = drawn[..each(0..=3)]
  district = district_on(ground, pipes)
  wet = cells_under_water(ground, level, pipes)
  var state = State.new()
  state.record("ghat", Reading { at: 1_000, level: Level(level) }, memory: 60)
  for cell in 0..12 {
    fresh = ask_about(cell, district, state, now: 1_060)
    if wet.has(cell) {
      expect fresh == "FLOOD age=1h arrives=now depth={level - ground[cell]}.00m road=none"
    } else {
      expect fresh == "CLEAR age=1h for=0m road=none"
    }

    expect ask_about(cell, district, state, now: 1_061)
      == "UNKNOWN age=1h1m readings=missing road=none"
  }
}

test "whatever is asked, the reply has a warning and an age, and with no readings it's not clear" (
  north: Text,
  east: F64,
  size: Int?,
) {
  district = district_on([0; 12])
  ending = if size is some(bytes) { " {bytes}" } else { "" }
  for question in ["WHEN {north} {east}{ending}", "WHEN 25.001 89.002{ending}"] {
    expect respond(question, district, State.new(), 1_000).starts_with("UNKNOWN age=unknown")
  }
}

const spacings = [" ", " \t ", ",", ", ", " ,", "\t,\t", ",,"]

test "however it's spaced, a question is about the place that was meant, or it's refused" {
  // Of the cells in this row, only the one at 89.0015 floods.
  district = district_on([9, 9, 9, 9, 9, 0, 9, 9, 9, 9, 9, 9])
  var state = State.new()
  state.record("ghat", Reading { at: 1_000, level: 5 }, memory: 60)
  (point, between) = (each(".", ",", ", ", " ,"), each(spacings))
  limit = if each(true, false) { "{each(spacings)}15" } else { "" }
  question = "WHEN 25.0015{between}89{point}0015{limit}{each("", ",", " \r\n")}"
  reply = respond(question, district, state, 1_000)
  if point == "." and not limit.has(',') {
    expect reply
      == if limit == "" { "FLOOD age=0m arrives=now depth=5.00m road=none" } else { "FLOOD age=0m" }
  } else {
    expect reply == "UNKNOWN age=unknown error=malformed"
  }
}

// The river fills the western column, and runs on off the map to the north.
fn embanked(rows: List<Text>, crests: List<List<Dot>>) -> Sketch {
  Sketch { rows, channel: box((0, -90_000), (1_000, 1_000 * rows.size)), crests }
}

test "water gets through a breach beside a bend, until it's closed" {
  rows = List.filled<Text>(12, "15 19 19 19 19 19 19 19 19 19")
  north: List<Dot> = [(4_990, -1_000), (2_420, 2_160), (2_440, 2_210)]
  south: List<Dot> = [(2_470, 2_300), (4_560, 7_820), (2_450, 13_000)]
  expect embanked(rows, [north, south]).reply((8_500, 6_500)) == flooded
  expect embanked(rows, [north + south]).reply((8_500, 6_500)) == dry
}

const short_of_upland = embanked(
  ["15 19 19 19 19", "15 19 19 19 19", "15 26 26 26 19"],
  [[(1_200, -1_000), (1_200, 1_550), (4_200, 1_550)]],
)

test "water follows a strip between an embankment and high ground, until that's closed" {
  expect short_of_upland.reply((2_500, 500)) == flooded

  spur: List<Dot> = [(3_000, 1_550), (3_000, 2_000)]
  closed = Sketch { ..short_of_upland, crests: short_of_upland.crests + [spur] }
  expect closed.reply((2_500, 500)) == dry
}

test "a house in that strip is flooded, though the nearest cell on its side is the high ground" {
  expect short_of_upland.replies([(2_500, 1_800), (2_500, 2_100)]) == [flooded, dry]
}

// Returns a line that comes from far to the north of the map.
fn due_south(x: Int, until: Int = 90_000) -> List<Dot> { [(x, -90_000), (x, until)] }

test "a house on the river's side is as low as the foreshore, though it's in a high cell" {
  district = embanked(["15 19 23 19"], [due_south(2_200)])
  expect district.replies([(2_100, 500), (2_300, 500)]) == [flooded, dry]
}

test "a house behind an embankment in the channel's cell isn't as low as the riverbed" {
  rows = List.filled<Text>(2, "15 19")
  house = (900, 500)
  expect embanked(rows, [due_south(800)]).reply(house) == dry
  expect embanked(rows, [due_south(800, until: 1_000)]).reply(house) == flooded
}

test "a house that's hemmed in between embankments floods only if its own strip does" {
  house = (2_000, 500)
  expect embanked(["15 19 19"], [due_south(1_900), due_south(2_100)]).reply(house) == dry

  breached = due_south(1_900, until: 900)
  expect embanked(["15 19 19"], [breached, due_south(2_100)]).reply(house) == flooded
}

// Rounds as the grid does when it places a position.
fn rounded(x: F64, y: F64) -> Dot {
  (x.round().to_int() else panic("it's small"), y.round().to_int() else panic("it's small"))
}

test "an embankment that ends on a slanting one is joined to it, however the two are rounded" {
  rows = List.filled<Text>(3, "15 19 19 19")
  house = (3_500, 2_900)
  slanting: List<Dot> = [rounded(1_300.4, -100.0), rounded(4_100.7, 2_700.0)]
  along = F64(each(30..=60)) / 97.0
  junction = rounded(1_300.4 + 2_800.3 * along, -100.0 + 2_800.0 * along)
  expect embanked(rows, [slanting, [(2_000, 4_000), junction]]).reply(house) == dry

  // A gap of a two-hundredth of a cell is still a breach.
  short = (junction.0, junction.1 + 5)
  expect embanked(rows, [slanting, [(2_000, 4_000), short]]).reply(house) == flooded
}

// The river holds the centre of just one cell, in the north. It then passes east of the centres,
// through a ridge and into the lowland.
const narrow_river = Sketch {
  rows: ["23 19 23", "23 23 23", "23 23 23", "19 19 19", "19 19 19"],
  channel: [(1_300, 0), (1_700, 0), (1_900, 1_500), (1_900, 5_000), (1_600, 5_000), (1_600, 1_500)],
}

test "a river floods its banks where it's too narrow to hold a cell's centre" {
  expect narrow_river.reply((2_500, 3_500)) == flooded
  expect narrow_river.reply((2_500, 3_500), level: 19) == dry
}

test "however narrow a river is, it floods all the low ground that it runs through" (seed: u32) {
  var rng = random.new(seed)
  river = winding_river(edit rng)
  rows = patchy_rows(edit rng, high: 23)
  district = Sketch { rows, channel: river.outline() }
  houses = [-1, 0, 1].flat_map(side => dots_along(river.beside(side * (river.half_width - 10))))
  for i, reply in district.replies(houses) {
    expect reply == if is_low(rows, houses[i]) { flooded } else { dry }
  }
}

test "however narrow a river is, it floods the land between its embankments, and none behind" (
  seed: u32,
) {
  var rng = random.new(seed)
  river = winding_river(edit rng)

  // The embankments may stand on the very banks. Ridges run across the map, in every other row.
  setback = river.half_width + each(0, 40)
  district = Sketch {
    rows: List.filled_by(6, row => ["23 ", "19 "][row % 2].repeat(6)),
    channel: river.outline(),
    crests: [river.beside(-setback), river.beside(setback)],
  }

  between = dots_along(river.course).filter(((_, y)) => y / 1_000 % 2 == 1)
  expect district.replies(between).all(reply => reply == flooded)

  behind = [-1, 1].flat_map(side => dots_along(river.beside(side * (setback + 20))))
  expect district.replies(behind).all(reply => reply == dry)
}

test "a river floods all the low ground along an open bank, whatever stands on the other" (
  seed: u32,
) {
  var rng = random.new(seed)
  river = winding_river(edit rng)
  (rows, side) = (patchy_rows(edit rng, high: 23), each(-1, 1))

  // The embankment stands back from the far bank, or on it, or a little way into the river.
  setback = river.half_width + [300, 40, 0, -10][rng.below(4)]
  district = Sketch { rows, channel: river.outline(), crests: [river.beside(-side * setback)] }

  // A cell whose centre is then behind it gives its height to no house in front of it.
  astray = river.centres_astray(-side * setback)
  houses = dots_along(river.beside(side * (river.half_width - 10)))
    .filter(dot => is_low(rows, dot) and not astray.has(centre_by(dot)))
  expect district.replies(houses).all(reply => reply == flooded)
}

test "once an embankment along a river's edge is topped, all the low ground behind it floods" (
  seed: u32,
) {
  var rng = random.new(seed)
  river = winding_river(edit rng)
  (rows, side) = (patchy_rows(edit rng, high: 30), each(-1, 1))
  setback = river.half_width + [0, 0, -1, -10][rng.below(4)]
  district = Sketch { rows, channel: river.outline(), crests: [river.beside(side * setback)] }

  // These are in low cells of land that the bank runs through.
  land = river.centres_beyond(side * (river.half_width + 1))
  houses = dots_along(river.beside(side * (river.half_width + 20))).filter(dot => {
    centre = centre_by(dot)
    is_low(rows, centre) and land.has(centre) and (dot.0 - centre.0).abs() < 450
  })

  expect district.replies(houses, level: 25).all(reply => reply == flooded_to("6.00"))
}

test "an embankment along a narrow river's edge holds at the inside of a bend" {
  course: List<Dot> = [
    (2_500, 0),
    (2_500, 500),
    (2_066, 1_543),
    (2_748, 2_553),
    (2_961, 3_516),
    (4_416, 4_552),
    (3_866, 5_676),
    (3_866, 6_000),
  ]
  river = Winding { course, half_width: 59 }
  district = Sketch { rows: plain, channel: river.outline(), crests: [river.beside(-49)] }

  expect district.reply((500, 500)) == dry
}

test "an embankment along a wide river's edge holds where the two slant off the map" {
  course: List<Dot> = [(2_500, -1_000), (2_500, 500), (2_252, 5_599), (4_124, 6_519)]
  river = Winding { course, half_width: 443 }
  district = Sketch { rows: plain, channel: river.outline(), crests: [river.beside(433)] }

  expect district.reply((5_500, 500)) == dry
}

test "a khal that ends on a slanting embankment lets nothing through at its corners" {
  district = Sketch {
    rows: List.filled(8, "19 19 19 19 19 19 19 19"),
    channel: [(4_484, 9_000), (3_669, -1_000), (5_669, -1_000), (6_484, 9_000)],
    khals: [[(400, 4_550), (4_230, 5_876), (4_221, 5_776), (400, 4_450)]],
    crests: [[(4_484, 9_000), (3_669, -1_000)]],
  }

  expect district.reply((500, 7_500)) == dry
}

test "an embankment along a river's edge holds, even where the bank strays behind it" (seed: u32) {
  var rng = random.new(seed)
  winding = winding_river(edit rng)
  river = if rng.below(2) == 0 { winding } else { winding.within_grid() }
  side = each(-1, 1)

  // The river's middle and its cells' centres have to stay in front of the embankment.
  setback = river.half_width - [0, 1, min(river.half_width / 3, 10)][rng.below(3)]
  if not river.centres_astray(side * setback).is_empty() { return }

  district = Sketch {
    rows: plain,
    channel: river.outline(),
    crests: [river.beside(side * setback)],
  }

  behind = dots_along(river.beside(side * (river.half_width + 20)))
  expect district.replies(behind, level: 24).all(reply => reply == dry)
}

// The river's western bank runs through low ground, which its middle and its only cell are clear
// of.
fn clipping_low_ground(bank: Int) -> Sketch {
  Sketch {
    rows: ["23 23 23", "19 19 23", "23 23 23", "23 23 23"],
    channel: [(bank, 0), (2_400, 0), (2_400, 3_000), (2_700, 3_200), (2_700, 4_000), (bank, 4_000)],
  }
}

test "a river floods its own side of an embankment along its edge" {
  x = 1_800 + each(0, 10)
  district = Sketch { ..clipping_low_ground(1_800), crests: [[(x, 0), (x, 4_000)]] }
  expect district.replies([(1_900, 1_500), (1_700, 1_500)]) == [flooded, dry]
}

test "a river gets through a narrow breach in an embankment along its edge" {
  (bank, y) = (each(1_800, 2_000), 1_037 + 100 * each(0..10))
  x = bank + each(0, 10)
  district = Sketch {
    ..clipping_low_ground(bank),
    crests: [[(x, 0), (x, y)], [(x, y + 10), (x, 4_000)]],
  }

  expect district.reply((500, 1_500)) == flooded
}

test "an embankment along a river's edge holds if it ends just where the high ground begins" {
  bank = each(1_800, 1_950, 2_000)
  x = bank + each(0, 10)
  district = Sketch { ..clipping_low_ground(bank), crests: [[(x, 1_000), (x, 2_000)]] }
  expect district.reply((500, 1_500)) == dry
}

test "a flood gets into a khal by an open bank, whatever stands on the other" {
  district = Sketch {
    rows: ["15 19 23 23", "23 23 23 23", "23 23 19 23"],
    channel: filling(0, 0),
    khals: [box((1_800, 0), (2_700, 3_000))],
    crests: each<List<List<Dot>>>([], [[(2_800, 0), (2_800, 3_000)]]),
  }

  expect district.reply((2_500, 2_500)) == flooded
}

test "a flood fills the whole of any khal that it meets, and cuts the roads along it" (seed: u32) {
  var rng = random.new(seed)
  khal = winding_river(edit rng)

  // The main river is one cell in the west, and floods that whole row. Ridges lie between the rows.
  row = rng.below(6)
  (north, south) = (1_000 * row, 1_000 * row + 1_000)
  district = Sketch {
    rows: List.filled_by(6, other => ["19 ", "23 "][(other + row) % 2].repeat(6)),
    channel: box((0, north), (800, south)),
    khals: [khal.outline()],
  }

  houses = dots_along(khal.course)
  for i, reply in district.replies(houses) {
    expect reply == if (houses[i].1 / 1_000 + row) % 2 == 0 { flooded } else { dry }
  }

  // This house is on a ridge, and the walk to its road goes down into a row that only the khal
  // floods.
  (ridge, hollow) = ((north + 3_500) % 6_000, (north + 2_000) % 6_000 + 500)
  with_road = Sketch { ..district, roads: [[(5_400, hollow), (5_600, hollow)]] }
  expect with_road.reply((5_500, ridge)) == "CLEAR age=0m for=0m road=cut:now shelter=S0"
}

// A khal leaves the river, whose eastern bank is at `bank`, and cuts through a ridge to the
// lowland.
fn khal_through_ridge(bank: Int, mouth: Int) -> Sketch {
  Sketch {
    rows: List.filled(3, "15 23 23 19"),
    channel: box((0, 0), (bank, 3_000)),
    khals: [
      [
        (mouth, 1_400),
        (1_450, 1_100),
        (3_600, 1_450),
        (3_600, 1_550),
        (1_450, 1_200),
        (mouth, 1_500),
      ],
    ],
  }
}

test "a river backs up a narrow khal that joins it in high ground, but not one that stops short" {
  bank = each(1_000, 1_200)
  house = (3_500, 2_500)
  expect khal_through_ridge(bank, bank - each(0, 50)).reply(house) == flooded
  expect khal_through_ridge(bank, bank + 20).reply(house) == dry
}

test "however narrow a river is, a flood backs up it from one channel into the next" (seed: u32) {
  var rng = random.new(seed)
  (north, south) = winding_river(edit rng).cut_at(2 + rng.below(4))
  whole = Winding { ..north, course: north.course + south.course[1..] }
  setback = whole.half_width + each(0, 40, 9_000)
  district = Sketch {
    rows: List.filled_by(6, row => ["19 ", "23 ", "23 ", "23 ", "23 ", "23 "][row].repeat(6)),
    channel: south.outline(),
    khals: [north.outline()],
    crests: [whole.beside(-setback), whole.beside(setback)],
  }

  expect district.reply((2_500, 500)) == flooded
}

test "a khal that ends on a slanting bank is joined to it, unless an embankment is between" (
  seed: u32,
) {
  var rng = random.new(seed)
  (top, bottom) = (1_000 + rng.below(400), 1_000 + rng.below(400))
  bank: List<Dot> = [(top, 0), (bottom, 3_000)]
  (y, width) = (1_100 + rng.below(600), 20 + rng.below(200))
  mouth = [y + width, y].map(at => (top + (bottom - top) * at / 3_000 + rng.below(2), at))
  district = Sketch {
    rows: List.filled(3, "15 23 23 19"),
    channel: bank + [(0, 3_000), (0, 0)],
    khals: [mouth + [(3_600, 1_450), (3_600, 1_550)]],
  }

  house = (3_500, 2_500)
  expect district.reply(house) == flooded

  // The river's bank may be drawn a little behind the embankment.
  shift = each(-10, 0)
  closed = Sketch { ..district, crests: [bank.map(((x, at)) => (x + shift, at))] }
  expect closed.reply(house) == dry

  // One that leaves a gap at the mouth doesn't close it.
  gapped = Sketch { ..district, crests: [[bank[0], mouth[1]], [mouth[0], bank[1]]] }
  expect gapped.reply(house) == flooded
}

test "an embankment across a khal's mouth holds until the river is above it" {
  district = Sketch {
    ..khal_through_ridge(1_200, 1_200),
    rows: List.filled(3, "15 30 30 19"),
    crests: [[(1_200, 0), (1_200, 3_000)]],
  }

  expect district.reply((3_500, 2_500), level: 24) == dry
  expect district.reply((3_500, 2_500), level: 25).starts_with("FLOOD")
}

test "an embankment between two channels holds where all three end at the edge of the map" {
  district = Sketch {
    rows: List.filled(2, "23 19 19"),
    channel: box((300, 0), (700, 2_000)),
    khals: [box((700, 0), (1_700, 2_000))],
    crests: [[(700, 0), (700, 2_000)]],
  }

  expect district.reply((2_500, 500)) == dry
}

test "a flood in a khal doesn't go straight down it, where its narrow channels join" {
  upper = box((1_400, 400), (3_300, 600))
  lower = box((3_300, 400), (5_600, 600))
  district = Sketch { rows: ["15 19 23 23 23 19"], channel: filling(0, 0), khals: [upper, lower] }

  expect district.reply((5_500, 900)) == flooded
  expect Sketch { ..district, stretches: [(1, 2)] }.reply((5_500, 900)) == dry
}

test "a narrow channel that's drawn a little over an embankment doesn't flood what's behind it" {
  // The bend's tip moves across a quarter of a cell.
  tip = 2_000 + 5 * each(0..50)
  course: List<(Int, Int)> = [(500, -1_000), (500, 500), (tip, 2_070), (500, 3_700), (500, 6_000)]
  river = Winding { course, half_width: 100 }
  district = Sketch {
    rows: List.filled(5, "19 19 19 19 19"),
    channel: river.beside(-100) + river.beside(110).reversed(),
    crests: [river.beside(100)],
  }

  expect district.reply((4_500, 4_500)) == dry
}

fn any_dot_along(line: [Dot], edit rng: random.Rng) -> Dot {
  dots = dots_along(line)
  dots[rng.below(dots.size)]
}

// Returns a dot between two lines that run east of the river's middle. It's often close to one.
fn any_dot_between(river: Winding, near: Int, far: Int, edit rng: random.Rng) -> Dot {
  east = [near + 19, far - 19, near + 19 + rng.below(far - near - 38)][rng.below(3)]
  any_dot_along(river.beside(east), edit rng)
}

// A khal runs through high ground, from `near` to `far` east of the river's middle. In the north it
// turns east to the only low cell, which has `by_the_khal` in it.
fn with_khal_beside(river: Winding, wall: Int, near: Int, far: Int) -> Sketch {
  turn: List<Dot> = [(2_500 + far, 100), (5_400, 100), (5_400, 600), (5_600, 600), (5_600, 0)]
  Sketch {
    rows: List.filled_by(6, row => "23 23 23 23 23 {if row == 0 { 19 } else { 23 }}"),
    channel: river.outline(),
    crests: [river.beside(wall)],
    khals: [river.beside(near) + river.beside(far)[1..].reversed() + turn],
  }
}

const by_the_khal = (5_900, 900)

test "a sluice from anywhere in a river to anywhere in a khal fills it, just above its sill" (
  seed: u32,
) {
  var rng = random.new(seed)
  river = winding_river(edit rng).within_grid()
  wall = river.half_width + [0, 40, 200][rng.below(3)]
  near = wall + [0, 40][rng.below(2)]
  width = 50 + rng.below(900)
  from = any_dot_between(river, -river.half_width, river.half_width, edit rng)
  to = any_dot_between(river, near, near + width, edit rng)
  district = Sketch {
    ..with_khal_beside(river, wall, near, near + width),
    culverts: [each((from, to), (to, from))],
  }

  expect district.reply(by_the_khal) == flooded
  expect district.reply(by_the_khal, level: 20) == dry
}

test "a culvert that ends on a khal's very edge fills it, and one that stops short doesn't" {
  (x, reply) = each((3_000, flooded), (4_000, flooded), (2_990, dry), (4_010, dry))
  district = Sketch {
    rows: ["15 23 23 23 23", "15 23 23 23 23", "15 23 23 19 23"],
    channel: filling(0, 0, rows: 3),
    khals: [filling(3, 0, rows: 3)],
    culverts: [((500, 500), (x, 500))],
  }

  expect district.reply((3_500, 2_500)) == reply
}

test "a culvert behind an embankment isn't in the river, though the bank is drawn over its end" {
  district = Sketch {
    rows: List.filled(3, "15 19 19"),
    channel: box((0, 0), (1_250, 3_000)),
    crests: [[(1_200, 0), (1_200, 3_000)]],
    culverts: [((1_220, 1_500), (2_500, 1_500))],
  }

  expect district.reply((2_500, 500)) == dry
}

test "a culvert's end on an embankment opens on both sides, whichever way the embankment runs" (
  seed: u32,
) {
  var rng = random.new(seed)
  line = winding_river(edit rng).course
  end = any_dot_along(line, edit rng)

  // The river is along one edge of the grid, and the house is at the other.
  (bank, house, toward_river) = each((0, (5_900, 900), -1), (5, (100, 900), 1))
  district = Sketch { rows: plain, channel: filling(bank, 0), crests: [line] }

  // The other end is in the river, or behind the embankment, or at the very same spot.
  other = each((1_000 * bank + 500, 500), house, end)
  sluiced = Sketch { ..district, culverts: [(other, end)] }
  expect sluiced.reply(house) == flooded
  expect sluiced.reply(house, level: 20) == dry

  // The embankment slants by up to five to one, so this is at least three units from it.
  in_front = (end.0 + 25 * toward_river, end.1)
  short = Sketch { ..district, culverts: [((1_000 * bank + 500, 500), in_front)] }
  expect short.reply(house) == dry
}

test "a culvert's end is on an embankment's line if it's within two thousandths of a cell" {
  (wall, offset) = (each(2_000, 2_200, 2_500), each(-4..=4))
  district = Sketch {
    rows: ["15 19 19 19"],
    channel: filling(0, 0),
    crests: [[(wall, 0), (wall, 1_000)]],
  }

  from_river = Sketch { ..district, culverts: [((500, 500), (wall + offset, 500))] }
  expect from_river.reply((3_500, 500)) == if offset >= -2 { flooded } else { dry }

  from_land = Sketch { ..district, culverts: [((3_500, 500), (wall + offset, 500))] }
  expect from_land.reply((3_500, 500)) == if offset <= 2 { flooded } else { dry }
}

test "a sluice that ends on an embankment fills a khal that runs along it through high ground" (
  seed: u32,
) {
  var rng = random.new(seed)
  river = winding_river(edit rng).within_grid()
  wall = river.half_width + each(0, 200)
  from = any_dot_between(river, -river.half_width, river.half_width, edit rng)
  district = Sketch {
    ..with_khal_beside(river, wall, wall, wall + 50 + rng.below(900)),
    culverts: [(from, any_dot_along(river.beside(wall), edit rng))],
  }

  expect district.reply(by_the_khal) == flooded
  expect district.reply(by_the_khal, level: 20) == dry
}

test "a raised road isn't open to someone who would have to wade to it" {
  district = Sketch {
    rows: List.filled(3, "15 19 19 23"),
    channel: filling(0, 0, rows: 3),
    roads: [[(2_500, 500), (2_500, 2_500)]],
  }

  expect district.reply((3_500, 1_500)) == "CLEAR age=0m for=0m road=cut:now shelter=S0"
  expect district.reply((2_100, 1_500)).ends_with("depth=3.00m road=cut:now shelter=S0")
}

const open = "CLEAR age=0m for=0m road=open shelter=S0"

test "a road along the river is reached from the land, on an embankment or on the bare bank" {
  on_embankment = Sketch {
    rows: List.filled(3, "19 19 15"),
    channel: filling(2, 0, rows: 3),
    crests: [[(2_000, 0), (2_000, 3_000)]],
    roads: [[(2_000, 500), (2_000, 2_500)]],
  }

  expect on_embankment.reply((500, 1_500)) == open

  on_bank = Sketch {
    rows: List.filled(3, "19 19 15"),
    channel: box((2_300, 0), (3_000, 3_000)),
    roads: [[(2_100, 500), (2_100, 2_500)]],
  }

  expect on_bank.reply((500, 1_500), level: 17) == open
}

test "a raised road is open exactly when all the ground from the house to it is dry" (seed: u32) {
  var rng = random.new(seed)
  rows = patchy_rows(edit rng, high: 23)
  road_column = 1 + rng.below(5)
  road_x = 1_000 * road_column + 10 + rng.below(980)
  district = Sketch {
    rows,
    channel: filling(0, 0, rows: 6),
    roads: [[(road_x, 0), (road_x, 6_000)]],
  }

  houses = List.filled_by(30, i => {
    (1_000 * (1 + i % 5) + 1 + rng.below(999), 1_000 * (i / 5) + 1 + rng.below(999))
  })

  replies = district.replies(houses)
  for i, reply in replies {
    (row, column) = (i / 5, 1 + i % 5)
    on_the_way = replies[5 * row + min(column, road_column) - 1..5 * row + max(column, road_column)]
    status = if on_the_way.any(other => other.starts_with("FLOOD")) { "cut:now" } else { "open" }
    expect reply.ends_with(" road={status} shelter=S0")
  }
}

// A winding river with an embankment on each side, and a road along the whole of one of them.
// `side` is -1 for the western one, and 1 for the eastern.
fn with_crest_road(river: Winding, setback: Int, side: Int) -> Sketch {
  Sketch {
    rows: plain,
    channel: river.outline(),
    crests: [river.beside(-setback), river.beside(setback)],
    roads: [river.beside(side * setback)],
  }
}

test "a road on an embankment is open to all the land behind it, whichever way it runs" (
  seed: u32,
) {
  var rng = random.new(seed)
  river = winding_river(edit rng).within_grid()
  (setback, side) = (river.half_width + each(0, 40, 700), each(-1, 1))
  houses = river.centres_beyond(side * (setback + 1))
  expect with_crest_road(river, setback, side).replies(houses).all(reply => reply == open)
}

test "a road beyond a narrow river can't be reached on foot, and one on this side can" {
  west: List<Dot> = [(200, 3_500), (200, 4_500)]
  one_road = Sketch { ..narrow_river, roads: [west] }
  expect one_road.reply((2_500, 3_500), level: 18) == dry

  // This house is on the eastern bank, though its cell's centre is on the western one.
  two_roads = Sketch { ..narrow_river, roads: [west, [(3_000, 0), (3_000, 100)]] }
  expect two_roads.reply((1_950, 3_500), level: 18).ends_with("road=open shelter=S1")
}

test "with no bridge, a road is reached from its own side of any river, and never from the other" (
  seed: u32,
) {
  var rng = random.new(seed)
  river = winding_river(edit rng).within_grid()
  district = Sketch { rows: plain, channel: river.outline(), roads: [[(200, 0), (200, 6_000)]] }

  this_side = river.centres_beyond(-river.half_width - 1)
  expect district.replies(this_side, level: 18).all(reply => reply == open)

  far_side =
    river.centres_beyond(river.half_width + 1) + dots_along(river.beside(river.half_width + 20))
  expect district.replies(far_side, level: 18).all(reply => reply == dry)
}

test "a house by any river is sent to the road on its own bank, however near the other is" (
  seed: u32,
) {
  var rng = random.new(seed)
  river = winding_river(edit rng).within_grid()
  side = each(-1, 1)

  // Its own road runs along the bank, or along the edge of the map.
  own = each(river.beside(side * (river.half_width + 100)), [
    (3_000 + 2_900 * side, 0),
    (3_000 + 2_900 * side, 6_000),
  ])
  other = river.beside(-side * (river.half_width + 100))
  district = Sketch { rows: plain, channel: river.outline() }
  houses = [20, 200].flat_map(back => dots_along(river.beside(side * (river.half_width + back))))
  expect Sketch { ..district, roads: [own, other] }.replies(houses, level: 18)
    .all(reply => reply == open)
  expect Sketch { ..district, roads: [other] }.replies(houses, level: 18).all(reply => reply == dry)
}

test "a road along any river's edge is reached from that side, and never from the other" (
  seed: u32,
) {
  var rng = random.new(seed)
  river = winding_river(edit rng).within_grid()
  side = each(-1, 1)

  // It's drawn on the bank's line, or a little to either side of that, but well short of the
  // middle.
  inland = [-min(river.half_width / 5, 10), -1, 0, 1, 10][rng.below(5)]
  district = Sketch {
    rows: plain,
    channel: river.outline(),
    roads: [river.beside(side * (river.half_width + inland))],
  }

  for (bank, reply) in [(side, open), (-side, dry)] {
    houses = river.centres_beyond(bank * (river.half_width + 1))
      + dots_along(river.beside(bank * (river.half_width + 20)))
    expect district.replies(houses, level: 18).all(each => each == reply)
  }
}

// The western bank is too narrow to hold a cell's centre.
const by_the_edge = Sketch {
  rows: List.filled(3, "19 19"),
  channel: box((400, 0), (600, 3_000)),
  roads: [[(100, 500), (100, 2_500)], [(700, 500), (700, 2_500)]],
}

test "a house on a strip of bank that holds no cell's centre goes straight to the road there" {
  expect by_the_edge.reply((300, 1_500), level: 18) == open
  expect by_the_edge.reply((300, 1_500)).ends_with("road=cut:now shelter=S0")
  expect Sketch { ..by_the_edge, roads: by_the_edge.roads[1..] }.reply((300, 1_500), level: 18)
    == dry
}

test "a position in a river has the road that's nearest its cell's centre, even where channels overlap" {
  overlapping = box((450, 1_000), (750, 2_000))
  district = Sketch { ..by_the_edge, khals: each<List<List<Dot>>>([], [overlapping]) }
  expect district.reply((420, 1_500), level: 18).ends_with("road=open shelter=S1")
}

test "a road on the far bank is out of reach, even if it's within a cell's width" {
  district = Sketch { ..narrow_river, roads: [[(2_000, 3_000), (2_000, 5_000)]] }
  expect district.reply((1_500, 3_500), level: 18) == dry
  expect district.reply((2_500, 3_500), level: 18) == open
}

test "a road on the very line of a narrow river's bank is reached from that bank alone" {
  district = Sketch {
    rows: List.filled(3, "23 23 23 23"),
    channel: [
      (2_100, 3_000),
      (2_300, 3_000),
      (2_300, 1_000),
      (2_800, 0),
      (2_600, 0),
      (2_100, 1_000),
    ],
    roads: [[(2_300, 3_000), (2_300, 2_000)]],
  }

  expect district.replies([(500, 2_500), (3_500, 2_500)]) == [dry, open]
}

test "a road between two channels that touch isn't reached across either" {
  district = Sketch {
    rows: List.filled(3, "23 23 23 23"),
    channel: box((2_000, 0), (2_600, 3_000)),
    khals: [[(1_400, 0), (2_000, 0), (2_000, 3_000), (1_800, 3_000), (1_800, 800), (1_400, 800)]],
    roads: [[(2_000, 1_500), (2_000, 2_500)]],
  }

  expect district.replies([(500, 2_500), (3_500, 2_500)]).all(reply => reply == dry)
}

test "the nearer of two roads is taken, even if it's nearer by less than a cell" {
  (x, shelter) = each((7_300, "S1"), (7_450, "S0"))
  district = Sketch {
    rows: ["15 19 19 19 19 19 19 19"],
    channel: filling(0, 0),
    roads: [[(1_600, 0), (1_600, 1_000)], [(x, 0), (x, 1_000)]],
  }

  expect district.reply((4_500, 500), level: 18).ends_with("shelter={shelter}")
}

test "water between a house and its own cell's centre cuts its way" {
  // The house is hemmed in, and a strip just south of it is open to the river.
  district = Sketch {
    rows: List.filled(3, "15 19 19"),
    channel: filling(0, 0, rows: 3),
    crests: [
      [(1_000, 900), (3_000, 900)],
      [(1_000, 0), (1_000, 1_100), (3_000, 1_100)],
      [(1_000, 3_000), (1_000, 1_200), (3_000, 1_200)],
    ],
    roads: [[(1_500, 2_500), (2_500, 2_500)]],
  }

  expect district.reply((2_500, 1_050)) == "CLEAR age=0m for=0m road=cut:now shelter=S0"
  expect district.reply((2_500, 1_300)) == open
}

// The river has a channel at each end of the row, and the eastern one is a metre lower.
fn falling_east(row: Str, wall_x: Int) -> Sketch {
  Sketch {
    rows: [row],
    channel: filling(0, 0),
    khals: [filling(row.words().count() - 1, 0)],
    stretches: [(0, 1)],
    fall: 1,
    crests: [[(wall_x, -1_000), (wall_x, 2_000)]],
  }
}

test "a house beside an embankment has the level of the cell that gives it its ground" {
  (row, reply) = each(
    ("15 19 18 30", flooded_to("3.00", ponded: "4.00")),
    ("15 18 19 30", flooded_to("4.00")),
    ("15 19 19 30", flooded_to("2.00", ponded: "3.00")),
  )
  expect falling_east(row, 2_200).reply((2_100, 500)) == reply
}

test "an embankment is judged by the level in the cell that the water goes over it into" {
  // It stands within the last cell that's beside the first channel, or at its edge, or in the next.
  (wall_x, holds_until) = each((2_900, Level(24)), (3_000, Level(25)), (3_100, Level(25)))
  district = falling_east("15 19 19 19 30 15", wall_x)
  expect not district.reply((3_500, 500), holds_until).starts_with("FLOOD")
  expect district.reply((3_500, 500), holds_until + 0.01).starts_with("FLOOD")
}

test "where two narrow channels join, an embankment is judged by the level in the one that's entered" {
  upper = box((1_400, 400), (3_000, 600))
  lower = box((3_000, 400), (5_600, 600))
  district = Sketch {
    rows: ["15 19 30 30 30 19", "30 30 30 30 30 30", "30 30 30 30 15 30"],
    channel: filling(0, 0),
    khals: [upper, lower, filling(4, 2)],
    stretches: [(0, 3)],
    fall: 1,
    crests: [[(3_000, -1_000), (3_000, 3_000)]],
  }

  watch = "WATCH age=0m road=none ponded=6.00m"
  expect district.reply((5_500, 900), level: 25) == watch

  flood = flooded_to("5.01", ponded: "6.01")
  expect district.reply((5_500, 900), level: 25.01) == flood
}

test "land is beside a narrow channel even where that holds no cell's centre" {
  // The next channel holds a centre only in the far east, and runs west from there to the third
  // cell.
  district = Sketch {
    rows: ["15 19 19 19 19 19 19 19"],
    channel: filling(0, 0),
    khals: [[(2_100, 100), (7_900, 100), (7_900, 900), (7_100, 900), (7_100, 200), (2_100, 200)]],
    stretches: [(0, 1)],
    fall: 1,
  }

  lowered = flooded_to("2.00", ponded: "3.00")
  expect district.replies([(1_500, 500), (2_500, 500)]) == [flooded, lowered]
}

test "an embankment doesn't change which channel a cell is beside" {
  // Both channels run through the middle row, and the tie goes to the first.
  district = Sketch {
    rows: List.filled(3, "24 15 19 19"),
    channel: box((1_000, 0), (2_000, 1_300)),
    khals: [box((1_000, 1_300), (2_000, 3_000))],
    stretches: [(0, 1)],
    fall: 1,
    crests: each<List<List<Dot>>>([], [[(900, -1_000), (900, 4_000)]]),
  }

  expect district.reply((3_500, 1_500)) == flooded
}

test "a barrier that's higher than any level, once the fall is added, still lets nothing past" {
  district = Sketch { ..falling_east("15 19 9000 30", -500), fall: 9_500 }
  expect district.reply((2_500, 500), level: 9_000) == dry
}
