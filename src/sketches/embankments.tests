// Ways through and around embankments, and the houses that stand beside them.
import ./sketch { box, Dot, dry, flooded, Sketch }

// The river fills the western column, and runs on off the map to the north.
fn embanked(rows: List<Text>, crests: List<List<Dot>>) -> Sketch {
  Sketch { rows, channel: box((0, -90_000), (1_000, 1_000 * rows.size)), crests }
}

test "water gets through a breach beside a bend, until it's closed" {
  rows = List.filled<Text>(12, "15 19 19 19 19 19 19 19 19 19")
  north: List<Dot> = [(4_990, -1_000), (2_420, 2_160), (2_440, 2_210)]
  south: List<Dot> = [(2_470, 2_300), (4_560, 7_820), (2_450, 13_000)]
  expect embanked(rows, [north, south]).reply((8_500, 6_500)) == flooded
  expect embanked(rows, [north + south]).reply((8_500, 6_500)) == dry
}

const short_of_upland = embanked(
  ["15 19 19 19 19", "15 19 19 19 19", "15 26 26 26 19"],
  [[(1_200, -1_000), (1_200, 1_550), (4_200, 1_550)]],
)

test "water follows a strip between an embankment and high ground, until that's closed" {
  expect short_of_upland.reply((2_500, 500)) == flooded

  spur: List<Dot> = [(3_000, 1_550), (3_000, 2_000)]
  closed = Sketch { ..short_of_upland, crests: short_of_upland.crests + [spur] }
  expect closed.reply((2_500, 500)) == dry
}

test "a house in that strip is flooded, though the nearest cell on its side is the high ground" {
  expect short_of_upland.replies([(2_500, 1_800), (2_500, 2_100)]) == [flooded, dry]
}

// Returns a line that comes from far to the north of the map.
fn due_south(x: Int, until: Int = 90_000) -> List<Dot> { [(x, -90_000), (x, until)] }

test "a house on the river's side is as low as the foreshore, though it's in a high cell" {
  district = embanked(["15 19 23 19"], [due_south(2_200)])
  expect district.replies([(2_100, 500), (2_300, 500)]) == [flooded, dry]
}

test "a house behind an embankment in the channel's cell isn't as low as the riverbed" {
  rows = List.filled<Text>(2, "15 19")
  house = (900, 500)
  expect embanked(rows, [due_south(800)]).reply(house) == dry
  expect embanked(rows, [due_south(800, until: 1_000)]).reply(house) == flooded
}

test "a house that's hemmed in between embankments floods only if its own strip does" {
  house = (2_000, 500)
  expect embanked(["15 19 19"], [due_south(1_900), due_south(2_100)]).reply(house) == dry

  breached = due_south(1_900, until: 900)
  expect embanked(["15 19 19"], [breached, due_south(2_100)]).reply(house) == flooded
}

// Rounds as the grid does when it places a position.
fn rounded(x: F64, y: F64) -> Dot {
  (x.round().to_int() else panic("it's small"), y.round().to_int() else panic("it's small"))
}

test "an embankment that ends on a slanting one is joined to it, however the two are rounded" {
  rows = List.filled<Text>(3, "15 19 19 19")
  house = (3_500, 2_900)
  slanting: List<Dot> = [rounded(1_300.4, -100.0), rounded(4_100.7, 2_700.0)]
  along = F64(each(30..=60)) / 97.0
  junction = rounded(1_300.4 + 2_800.3 * along, -100.0 + 2_800.0 * along)
  expect embanked(rows, [slanting, [(2_000, 4_000), junction]]).reply(house) == dry

  // A gap of a two-hundredth of a cell is still a breach.
  short = (junction.0, junction.1 + 5)
  expect embanked(rows, [slanting, [(2_000, 4_000), short]]).reply(house) == flooded
}
