type SmallNode = Int where 0 <= it < 8
type SmallSill = Int where 0 <= it < 6

fn links_of(edges: [(SmallNode, SmallNode, SmallSill)]) -> List<List<Link>> {
  var links = List.filled(8, List<Link>())
  for (from, to, sill) in edges { links[from].push(Link { to, sill: Level(sill) }) }

  links
}

test "the barrier is the highest point of the lowest path" {
  // Node 3 is behind a sill of 5, but there's a way around by nodes 1 and 2.
  barriers = lowest_barriers(links_of([(0, 3, 5), (0, 1, 1), (1, 2, 3), (2, 3, 2), (4, 0, 0)]), [0])
  expect barriers[1] == 1 and barriers[2] == 3 and barriers[3] == 3
  expect barriers[4] is none
}

test "the barriers agree with pouring water in at each height" (
  edges: List<(SmallNode, SmallNode, SmallSill)>,
  starts: List<SmallNode>,
) {
  barriers = lowest_barriers(links_of(edges), starts.map(node => Size(node)))
  for height in 0..6 {
    var wet = Set.of(starts)
    for _ in 0..8 {
      for (from, to, sill) in edges {
        if wet.has(from) and sill <= height { wet.add(to) }
      }
    }

    for node in 0..8 {
      expect wet.has(node) == (barriers[node] is some(barrier) and barrier <= Level(height))
    }
  }
}

test "each step is judged by the fall in the node that it enters" {
  // The way to node 3 is by node 1, or over a higher sill by node 2, where the water falls less.
  links = links_of([(0, 1, 2), (1, 3, 0), (0, 2, 4), (2, 3, 0), (3, 4, 0), (4, 5, 0)])
  expect lowest_barriers(links, [0], [0, 3, 0.5, 1, none, 0, 0, 0])[..6]
    == [min_level, 5, 4.5, 4.5, none, none]
}

test "the barriers agree with pouring water that's lower in some nodes, and kept out of others" (
  edges: List<(SmallNode, SmallNode, SmallSill)>,
  falls: [SmallSill?; 8],
) {
  barriers = lowest_barriers(links_of(edges), [0], falls.map(fall => fall.map(it => Drop(it))))
  for height in 0..11 {
    var wet = Set.of([0])
    for _ in 0..8 {
      for (from, to, sill) in edges {
        if wet.has(from) and falls[to] is some(fall) and sill <= height - fall { wet.add(to) }
      }
    }

    for node in 0..8 {
      expect wet.has(node) == (barriers[node] is some(barrier) and barrier <= Level(height))
    }
  }
}
