type SmallCell = Int where 0 <= it < 8
type SmallSill = Int where 0 <= it < 6

fn links_of(edges: [(SmallCell, SmallCell, SmallSill)]) -> List<List<Link>> {
  var links = List.filled(8, List<Link>())
  for (from, to, sill) in edges { links[from].push(Link { to, sill: Level(sill) }) }

  links
}

test "the barrier is the highest point of the lowest path" {
  // Cell 3 is behind a sill of 5, but there's a way around by cells 1 and 2.
  barriers = lowest_barriers(links_of([(0, 3, 5), (0, 1, 1), (1, 2, 3), (2, 3, 2), (4, 0, 0)]), [0])
  expect barriers[1] == 1 and barriers[2] == 3 and barriers[3] == 3
  expect barriers[4] is none
}

test "the barriers agree with pouring water in at each height" (
  edges: List<(SmallCell, SmallCell, SmallSill)>,
  river: List<SmallCell>,
) {
  barriers = lowest_barriers(links_of(edges), river.map(cell => Size(cell)))
  for height in 0..6 {
    var wet = Set.of(river)
    for _ in 0..8 {
      for (from, to, sill) in edges {
        if wet.has(from) and sill <= height { wet.add(to) }
      }
    }

    for cell in 0..8 {
      expect wet.has(cell) == (barriers[cell] is some(barrier) and barrier <= Level(height))
    }
  }
}

test "each step is judged by the fall in the cell that it enters" {
  // The way to cell 3 is by cell 1, or over a higher sill by cell 2, where the water falls less.
  links = links_of([(0, 1, 2), (1, 3, 0), (0, 2, 4), (2, 3, 0), (3, 4, 0), (4, 5, 0)])
  expect lowest_barriers(links, [0], [0, 3, 0.5, 1, none, 0, 0, 0])[..6]
    == [min_level, 5, 4.5, 4.5, none, none]
}

test "the barriers agree with pouring water that's lower in some cells, and kept out of others" (
  edges: List<(SmallCell, SmallCell, SmallSill)>,
  falls: [SmallSill?; 8],
) {
  barriers = lowest_barriers(links_of(edges), [0], falls.map(fall => fall.map(it => Drop(it))))
  for height in 0..11 {
    var wet = Set.of([0])
    for _ in 0..8 {
      for (from, to, sill) in edges {
        if wet.has(from) and falls[to] is some(fall) and sill <= height - fall { wet.add(to) }
      }
    }

    for cell in 0..8 {
      expect wet.has(cell) == (barriers[cell] is some(barrier) and barrier <= Level(height))
    }
  }
}
