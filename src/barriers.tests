type SmallCell = Int where 0 <= it < 8
type SmallSill = Int where 0 <= it < 6

fn links_of(edges: [(SmallCell, SmallCell, SmallSill)]) -> List<List<Link>> {
  var links = List.filled(8, List<Link>())
  for (from, to, sill) in edges { links[from].push(Link { to, sill: Level(sill) }) }

  links
}

test "the barrier is the highest point of the lowest path" {
  // Cell 3 is behind a sill of 5, but there's a way around by cells 1 and 2.
  barriers = lowest_barriers(links_of([(0, 3, 5), (0, 1, 1), (1, 2, 3), (2, 3, 2), (4, 0, 0)]), [0])
  expect barriers[1] == 1 and barriers[2] == 3 and barriers[3] == 3
  expect barriers[4] is none
}

test "the barriers agree with pouring water in at each height" (
  edges: List<(SmallCell, SmallCell, SmallSill)>,
  river: List<SmallCell>,
) {
  barriers = lowest_barriers(links_of(edges), river.map(cell => Size(cell)))
  for height in 0..6 {
    var wet = Set.of(river)
    for _ in 0..8 {
      for (from, to, sill) in edges {
        if wet.has(from) and sill <= height { wet.add(to) }
      }
    }

    for cell in 0..8 {
      expect wet.has(cell) == (barriers[cell] is some(barrier) and barrier <= Level(height))
    }
  }
}
