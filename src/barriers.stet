// Finds the lowest barrier along any path from the river to each cell of the map. A path's barrier
// is its highest sill, so an embankment is only as good as the lowest way around it. Where
// embankments split a cell, each of its patches is a cell of its own here.
part proofs/barriers

import ./units { Barrier, Drop, Level, min_level }

// Water can run along a link, to the cell `to`, once it's above the sill.
pub data Link { to: Size, sill: Level }

// The links that leave each cell.
pub type Links = List<List<Link>>

// `falls` has how much lower the water is in each cell than in the river, or none for a cell that
// it never enters. If it's empty, the water is level everywhere.
spec fn passes(link: Link, falls: [Drop?], height: Barrier) -> Bool {
  if link.to >= falls.size { return link.sill <= height }
  falls[link.to] is some(fall) and link.sill <= height - fall
}

pub spec fn is_linked(links: Links, falls: [Drop?], from: Int, to: Int, height: Barrier) -> Bool {
  0 <= from < links.size
    and any link in links[from] { link.to == to and passes(link, falls, height) }
}

// Whether these cells lead from the river to `cell`, with no sill above `height`, less the fall in
// the cell that it leads to.
pub spec fn is_path(
  links: Links,
  falls: [Drop?],
  river: [Size],
  path: [Size],
  cell: Int,
  height: Barrier,
) -> Bool {
  path.size > 0
    and river.has(path[0])
    and path[path.size - 1] == cell
    and every step in 1..path.size { is_linked(links, falls, path[step - 1], path[step], height) }
}

pub spec data Trail { cells: List<Size> }

pub spec fn has_path(
  links: Links,
  falls: [Drop?],
  river: [Size],
  cell: Int,
  height: Barrier,
) -> Bool {
  any path: Trail { is_path(links, falls, river, path.cells, cell, height) }
}

data Visit { cell: Size, barrier: Barrier }

fn is_lower(a: Visit, b: Visit) -> Bool { a.barrier < b.barrier }

// Returns each cell's barrier, or none if no path leads there. This is Dijkstra's search, with
// `max` in place of a sum.
pub fn lowest_barriers(links: Links, river: [Size], falls: [Drop?] = []) -> List<Barrier?> {
  require falls.is_empty() or falls.size == links.size
  require every cell in river { cell < links.size }
  require every outgoing in links {
    every link in outgoing { link.to < links.size }
  }

  // **Paths.** A cell's barrier is at or below a height exactly when some path gets there without
  // going above that height. Each step is judged by the fall in the cell that it enters.
  claim result.size == links.size
  claim every cell in 0..links.size {
    every height: Barrier {
      (result[cell] is some(barrier) and barrier <= height)
        == has_path(links, falls, river, cell, height)
    }
  }

  var barriers: List<Barrier?> = List.filled(links.size, none), waiting = Heap<Visit>()
  for done, cell in river {
    invariant every source in river[..done] { barriers[source] == min_level }

    proof path_starts(links, falls, river, cell)
    barriers[cell] = min_level
    waiting.push(Visit { cell, barrier: min_level }, is_lower)
  }

  while waiting.pop(is_lower) is some(visit) {
    invariant barriers.size == links.size and have_paths(links, falls, river, barriers)
    invariant every source in river { barriers[source] == min_level }
    invariant every other in 0..links.size {
      is_in_hand(links, falls, barriers, waiting.items(), other)
    }

    if barriers[visit.cell] != visit.barrier { continue }  // A lower path has been found since.

    for done, link in links[visit.cell] {
      invariant every other in 0..links.size {
        other == visit.cell or is_in_hand(links, falls, barriers, waiting.items(), other)
      }

      invariant barriers[visit.cell] == visit.barrier
      invariant are_followed(links[visit.cell][..done], falls, visit.barrier, barriers)

      fall = if falls.is_empty() { 0 } else { falls[link.to] else continue }
      barrier = max(visit.barrier, link.sill + fall)
      if barriers[link.to] is some(known) and known <= barrier { continue }
      proof path_extends(links, falls, river, visit.cell, visit.barrier, link, barrier)
      barriers[link.to] = barrier
      waiting.push(Visit { cell: link.to, barrier }, is_lower)
    }
  }

  proof search_is_exact(links, falls, river, barriers)
  barriers
}
