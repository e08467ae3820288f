// Finds the lowest barrier along any path from where water starts to each node of a graph. A path's
// barrier is its highest sill, so an embankment is only as good as the lowest way around it. A node
// is whatever water can get to: a patch of ground, a channel's source or a gate into a channel.
part proofs/barriers

import ./units { Barrier, Drop, Level, min_level }

// Water can run along a link, to the node `to`, once it's above the sill.
pub data Link { to: Size, sill: Level }

// The links that leave each node.
pub type Links = List<List<Link>>

// `falls` has how much lower the water is in each node than at its start, or none for a node that
// it never enters. If it's empty, the water is level everywhere.
spec fn passes(link: Link, falls: [Drop?], height: Barrier) -> Bool {
  if link.to >= falls.size { return link.sill <= height }
  falls[link.to] is some(fall) and link.sill <= height - fall
}

pub spec fn is_linked(links: Links, falls: [Drop?], from: Int, to: Int, height: Barrier) -> Bool {
  0 <= from < links.size
    and any link in links[from] { link.to == to and passes(link, falls, height) }
}

// Whether these nodes lead from a start to `node`, with no sill above `height`, less the fall in
// the node that it leads to.
pub spec fn is_path(
  links: Links,
  falls: [Drop?],
  starts: [Size],
  path: [Size],
  node: Int,
  height: Barrier,
) -> Bool {
  path.size > 0
    and starts.has(path[0])
    and path[path.size - 1] == node
    and every step in 1..path.size { is_linked(links, falls, path[step - 1], path[step], height) }
}

pub spec data Trail { nodes: List<Size> }

pub spec fn has_path(
  links: Links,
  falls: [Drop?],
  starts: [Size],
  node: Int,
  height: Barrier,
) -> Bool {
  any path: Trail { is_path(links, falls, starts, path.nodes, node, height) }
}

data Visit { node: Size, barrier: Barrier }

fn is_lower(a: Visit, b: Visit) -> Bool { a.barrier < b.barrier }

// Returns each node's barrier, or none if no path leads there. This is Dijkstra's search, with
// `max` in place of a sum.
pub fn lowest_barriers(links: Links, starts: [Size], falls: [Drop?] = []) -> List<Barrier?> {
  require falls.is_empty() or falls.size == links.size
  require every node in starts { node < links.size }
  require every outgoing in links {
    every link in outgoing { link.to < links.size }
  }

  // **Paths.** A node's barrier is at or below a height exactly when some path gets there without
  // going above that height. Each step is judged by the fall in the node that it enters.
  claim result.size == links.size
  claim every node in 0..links.size {
    every height: Barrier {
      (result[node] is some(barrier) and barrier <= height)
        == has_path(links, falls, starts, node, height)
    }
  }

  var barriers: List<Barrier?> = List.filled(links.size, none), waiting = Heap<Visit>()
  for done, node in starts {
    invariant every start in starts[..done] { barriers[start] == min_level }

    proof path_starts(links, falls, starts, node)
    barriers[node] = min_level
    waiting.push(Visit { node, barrier: min_level }, is_lower)
  }

  while waiting.pop(is_lower) is some(visit) {
    invariant barriers.size == links.size and have_paths(links, falls, starts, barriers)
    invariant every start in starts { barriers[start] == min_level }
    invariant every other in 0..links.size {
      is_in_hand(links, falls, barriers, waiting.items(), other)
    }

    if barriers[visit.node] != visit.barrier { continue }  // A lower path has been found since.

    for done, link in links[visit.node] {
      invariant every other in 0..links.size {
        other == visit.node or is_in_hand(links, falls, barriers, waiting.items(), other)
      }

      invariant barriers[visit.node] == visit.barrier
      invariant are_followed(links[visit.node][..done], falls, visit.barrier, barriers)

      fall = if falls.is_empty() { 0 } else { falls[link.to] else continue }
      barrier = max(visit.barrier, link.sill + fall)
      if barriers[link.to] is some(known) and known <= barrier { continue }
      proof path_extends(links, falls, starts, visit.node, visit.barrier, link, barrier)
      barriers[link.to] = barrier
      waiting.push(Visit { node: link.to, barrier }, is_lower)
    }
  }

  proof search_is_exact(links, falls, starts, barriers)
  barriers
}
