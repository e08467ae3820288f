// Why the search is exact. Each barrier that it records has a path. It ends with every link
// followed, and then no path can be lower, by induction along that path.
part of barriers

spec fn have_paths(links: Links, falls: [Drop?], starts: [Size], barriers: [Barrier?]) -> Bool {
  every node in 0..barriers.size {
    if barriers[node] is some(barrier) { has_path(links, falls, starts, node, barrier) }
  }
}

spec fn is_at_most(barriers: [Barrier?], node: Int, height: Barrier) -> Bool {
  0 <= node < barriers.size and barriers[node] is some(barrier) and barrier <= height
}

// Whether these links, from a node with this barrier, lead to no lower path than those recorded.
spec fn are_followed(
  outgoing: [Link],
  falls: [Drop?],
  barrier: Barrier,
  barriers: [Barrier?],
) -> Bool {
  every link in outgoing {
    if link.to >= falls.size {
      is_at_most(barriers, link.to, max(barrier, link.sill))
    } else if falls[link.to] is some(fall) {
      is_at_most(barriers, link.to, max(barrier, link.sill + fall))
    } else {
      true
    }
  }
}

// If the search has reached this node, its links have been followed or are waiting to be.
spec fn is_in_hand(
  links: Links,
  falls: [Drop?],
  barriers: [Barrier?],
  waiting: [Visit],
  node: Size,
) -> Bool {
  node < links.size
    and node < barriers.size
    and if barriers[node] is some(barrier) {
      waiting.has(Visit { node, barrier }) or are_followed(links[node], falls, barrier, barriers)
    }
}

proof fn path_is_witness(
  links: Links,
  falls: [Drop?],
  starts: [Size],
  path: Trail,
  node: Int,
  height: Barrier,
) {
  require is_path(links, falls, starts, path.nodes, node, height)
  claim has_path(links, falls, starts, node, height)
}

proof fn path_starts(links: Links, falls: [Drop?], starts: [Size], node: Size) {
  require starts.has(node)
  claim has_path(links, falls, starts, node, min_level)

  path_is_witness(links, falls, starts, Trail { nodes: [node] }, node, min_level)
}

proof fn path_extends(
  links: Links,
  falls: [Drop?],
  starts: [Size],
  node: Size,
  height: Barrier,
  link: Link,
  next: Barrier,
) {
  require node < links.size
    and links[node].has(link)
    and has_path(links, falls, starts, node, height)
  require next >= height and passes(link, falls, next)
  claim has_path(links, falls, starts, link.to, next)
  prove every path: Trail {
    if is_path(links, falls, starts, path.nodes, node, height) {
      has_path(links, falls, starts, link.to, next)
    }
  } by {
    path_is_witness(links, falls, starts, Trail { nodes: path.nodes + [link.to] }, link.to, next)
  }
}

spec fn is_finished(links: Links, falls: [Drop?], starts: [Size], barriers: [Barrier?]) -> Bool {
  barriers.size == links.size
    and (every start in starts { is_at_most(barriers, start, min_level) })
    and every node in 0..links.size {
      if barriers[node] is some(barrier) { are_followed(links[node], falls, barrier, barriers) }
    }
}

proof fn no_path_is_lower(
  links: Links,
  falls: [Drop?],
  starts: [Size],
  barriers: [Barrier?],
  path: [Size],
  node: Int,
  height: Barrier,
) {
  require is_finished(links, falls, starts, barriers)
    and is_path(links, falls, starts, path, node, height)
  claim is_at_most(barriers, node, height)

  if path.size > 1 {
    no_path_is_lower(
      links,
      falls,
      starts,
      barriers,
      path[..path.size - 1],
      path[path.size - 2],
      height,
    )
  }
}

proof fn is_exact_at(
  links: Links,
  falls: [Drop?],
  starts: [Size],
  barriers: [Barrier?],
  node: Int,
  height: Barrier,
) {
  require is_finished(links, falls, starts, barriers) and have_paths(links, falls, starts, barriers)
  require 0 <= node < links.size
  claim is_at_most(barriers, node, height) == has_path(links, falls, starts, node, height)
  prove every path: Trail {
    if is_path(links, falls, starts, path.nodes, node, height) {
      is_at_most(barriers, node, height)
    }
  } by {
    no_path_is_lower(links, falls, starts, barriers, path.nodes, node, height)
  }
}

proof fn search_is_exact(links: Links, falls: [Drop?], starts: [Size], barriers: [Barrier?]) {
  require is_finished(links, falls, starts, barriers) and have_paths(links, falls, starts, barriers)
  claim every node in 0..links.size {
    every height: Barrier {
      is_at_most(barriers, node, height) == has_path(links, falls, starts, node, height)
    }
  } by {
    is_exact_at(links, falls, starts, barriers, node, height)
  }
}
