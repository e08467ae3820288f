// Why the search is exact. Each barrier that it records has a path. It ends with every link
// followed, and then no path can be lower, by induction along that path.
part of barriers

spec fn have_paths(links: Links, river: [Size], barriers: [Level?]) -> Bool {
  every cell in 0..barriers.size {
    if barriers[cell] is some(barrier) { has_path(links, river, cell, barrier) }
  }
}

spec fn is_at_most(barriers: [Level?], cell: Int, height: Level) -> Bool {
  0 <= cell < barriers.size and barriers[cell] is some(barrier) and barrier <= height
}

// Whether these links, from a cell with this barrier, lead to no lower path than those recorded.
spec fn are_followed(outgoing: [Link], barrier: Level, barriers: [Level?]) -> Bool {
  every link in outgoing { is_at_most(barriers, link.to, max(barrier, link.sill)) }
}

// If the search has reached this cell, its links have been followed or are waiting to be.
spec fn is_in_hand(links: Links, barriers: [Level?], waiting: [Visit], cell: Size) -> Bool {
  cell < links.size
    and cell < barriers.size
    and if barriers[cell] is some(barrier) {
      waiting.has(Visit { cell, barrier }) or are_followed(links[cell], barrier, barriers)
    }
}

proof fn path_is_witness(links: Links, river: [Size], path: Trail, cell: Int, height: Level) {
  require is_path(links, river, path.cells, cell, height)
  claim has_path(links, river, cell, height)
}

proof fn path_starts(links: Links, river: [Size], cell: Size) {
  require river.has(cell)
  claim has_path(links, river, cell, lowest_level)

  path_is_witness(links, river, Trail { cells: [cell] }, cell, lowest_level)
}

proof fn path_extends(links: Links, river: [Size], cell: Size, height: Level, link: Link) {
  require cell < links.size and links[cell].has(link) and has_path(links, river, cell, height)
  claim has_path(links, river, link.to, max(height, link.sill))
  prove every path: Trail {
    if is_path(links, river, path.cells, cell, height) {
      has_path(links, river, link.to, max(height, link.sill))
    }
  } by {
    path_is_witness(
      links,
      river,
      Trail { cells: path.cells + [link.to] },
      link.to,
      max(height, link.sill),
    )
  }
}

spec fn is_finished(links: Links, river: [Size], barriers: [Level?]) -> Bool {
  barriers.size == links.size
    and (every source in river { is_at_most(barriers, source, lowest_level) })
    and every cell in 0..links.size {
      if barriers[cell] is some(barrier) { are_followed(links[cell], barrier, barriers) }
    }
}

proof fn no_path_is_lower(
  links: Links,
  river: [Size],
  barriers: [Level?],
  path: [Size],
  cell: Int,
  height: Level,
) {
  require is_finished(links, river, barriers) and is_path(links, river, path, cell, height)
  claim is_at_most(barriers, cell, height)

  if path.size > 1 {
    no_path_is_lower(links, river, barriers, path[..path.size - 1], path[path.size - 2], height)
  }
}

proof fn is_exact_at(links: Links, river: [Size], barriers: [Level?], cell: Int, height: Level) {
  require is_finished(links, river, barriers) and have_paths(links, river, barriers)
  require 0 <= cell < links.size
  claim is_at_most(barriers, cell, height) == has_path(links, river, cell, height)
  prove every path: Trail {
    if is_path(links, river, path.cells, cell, height) { is_at_most(barriers, cell, height) }
  } by {
    no_path_is_lower(links, river, barriers, path.cells, cell, height)
  }
}

proof fn search_is_exact(links: Links, river: [Size], barriers: [Level?]) {
  require is_finished(links, river, barriers) and have_paths(links, river, barriers)
  claim every cell in 0..links.size {
    every height: Level {
      is_at_most(barriers, cell, height) == has_path(links, river, cell, height)
    }
  } by {
    is_exact_at(links, river, barriers, cell, height)
  }
}
