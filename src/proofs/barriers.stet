// Why the search is exact. Each barrier that it records has a path. It ends with every link
// followed, and then no path can be lower, by induction along that path.
part of barriers

spec fn have_paths(links: Links, falls: [Drop?], river: [Size], barriers: [Barrier?]) -> Bool {
  every cell in 0..barriers.size {
    if barriers[cell] is some(barrier) { has_path(links, falls, river, cell, barrier) }
  }
}

spec fn is_at_most(barriers: [Barrier?], cell: Int, height: Barrier) -> Bool {
  0 <= cell < barriers.size and barriers[cell] is some(barrier) and barrier <= height
}

// Whether these links, from a cell with this barrier, lead to no lower path than those recorded.
spec fn are_followed(
  outgoing: [Link],
  falls: [Drop?],
  barrier: Barrier,
  barriers: [Barrier?],
) -> Bool {
  every link in outgoing {
    if link.to >= falls.size {
      is_at_most(barriers, link.to, max(barrier, link.sill))
    } else if falls[link.to] is some(fall) {
      is_at_most(barriers, link.to, max(barrier, link.sill + fall))
    } else {
      true
    }
  }
}

// If the search has reached this cell, its links have been followed or are waiting to be.
spec fn is_in_hand(
  links: Links,
  falls: [Drop?],
  barriers: [Barrier?],
  waiting: [Visit],
  cell: Size,
) -> Bool {
  cell < links.size
    and cell < barriers.size
    and if barriers[cell] is some(barrier) {
      waiting.has(Visit { cell, barrier }) or are_followed(links[cell], falls, barrier, barriers)
    }
}

proof fn path_is_witness(
  links: Links,
  falls: [Drop?],
  river: [Size],
  path: Trail,
  cell: Int,
  height: Barrier,
) {
  require is_path(links, falls, river, path.cells, cell, height)
  claim has_path(links, falls, river, cell, height)
}

proof fn path_starts(links: Links, falls: [Drop?], river: [Size], cell: Size) {
  require river.has(cell)
  claim has_path(links, falls, river, cell, min_level)

  path_is_witness(links, falls, river, Trail { cells: [cell] }, cell, min_level)
}

proof fn path_extends(
  links: Links,
  falls: [Drop?],
  river: [Size],
  cell: Size,
  height: Barrier,
  link: Link,
  next: Barrier,
) {
  require cell < links.size
    and links[cell].has(link)
    and has_path(links, falls, river, cell, height)
  require next >= height and passes(link, falls, next)
  claim has_path(links, falls, river, link.to, next)
  prove every path: Trail {
    if is_path(links, falls, river, path.cells, cell, height) {
      has_path(links, falls, river, link.to, next)
    }
  } by {
    path_is_witness(links, falls, river, Trail { cells: path.cells + [link.to] }, link.to, next)
  }
}

spec fn is_finished(links: Links, falls: [Drop?], river: [Size], barriers: [Barrier?]) -> Bool {
  barriers.size == links.size
    and (every source in river { is_at_most(barriers, source, min_level) })
    and every cell in 0..links.size {
      if barriers[cell] is some(barrier) { are_followed(links[cell], falls, barrier, barriers) }
    }
}

proof fn no_path_is_lower(
  links: Links,
  falls: [Drop?],
  river: [Size],
  barriers: [Barrier?],
  path: [Size],
  cell: Int,
  height: Barrier,
) {
  require is_finished(links, falls, river, barriers)
    and is_path(links, falls, river, path, cell, height)
  claim is_at_most(barriers, cell, height)

  if path.size > 1 {
    no_path_is_lower(
      links,
      falls,
      river,
      barriers,
      path[..path.size - 1],
      path[path.size - 2],
      height,
    )
  }
}

proof fn is_exact_at(
  links: Links,
  falls: [Drop?],
  river: [Size],
  barriers: [Barrier?],
  cell: Int,
  height: Barrier,
) {
  require is_finished(links, falls, river, barriers) and have_paths(links, falls, river, barriers)
  require 0 <= cell < links.size
  claim is_at_most(barriers, cell, height) == has_path(links, falls, river, cell, height)
  prove every path: Trail {
    if is_path(links, falls, river, path.cells, cell, height) { is_at_most(barriers, cell, height) }
  } by {
    no_path_is_lower(links, falls, river, barriers, path.cells, cell, height)
  }
}

proof fn search_is_exact(links: Links, falls: [Drop?], river: [Size], barriers: [Barrier?]) {
  require is_finished(links, falls, river, barriers) and have_paths(links, falls, river, barriers)
  claim every cell in 0..links.size {
    every height: Barrier {
      is_at_most(barriers, cell, height) == has_path(links, falls, river, cell, height)
    }
  } by {
    is_exact_at(links, falls, river, barriers, cell, height)
  }
}
