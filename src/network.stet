// The links that water can run along, and how one channel's water gets into others, over land or
// straight from one into the next. It fills each that it gets into, and goes on from there just as
// that channel's own water would.
import ./barriers { Link, Links }
import ./channel { Channel, Water }
import ./course { Course, Junction }
import ./terrain { Terrain }
import ./units { Barrier, Drop, Level, min_level }
import ./waterways { Waterways }

// How the nodes are numbered. The patches come first, and then each channel's source, which stands
// for the water in the whole channel. Any gates come last.
type Nodes { patch_count: Size }

fn Nodes.source_of(self, channel: Size) -> Size { @patch_count + channel }

// Returns the channel whose source this is, or none for a patch.
fn Nodes.channel_of(self, node: Size) -> Size? { Size.of(node - @patch_count) }

// Water that has got to `from` runs into a channel, at the patch `to`, once it's above the sill.
// `from` is a patch or a source, and `is_on_land` says that it's in no channel.
data Inlet { from: Size, to: Size, sill: Level, is_on_land: Bool }

// No link leads into a channel, so a search from one channel stops at the others. The ways in are
// kept apart, since which of them water may take depends on where it started.
pub type Network {
  nodes: Nodes,
  links: Links,
  inlets: List<List<Inlet>>,    // the ways into each channel
  downstream: List<Set<Size>>,  // the channels that are below each
}

// Returns the links that leave each patch, and then each source.
fn all_links(terrain: Terrain, waterways: Waterways) -> Links {
  var links = terrain.links(waterways.culverts)
  floors = terrain.floors(waterways.culverts)
  for each in waterways.courses {
    links.push(each.can_flood.map((to, crest) => {
      Link { to, sill: max(floors[to], crest else min_level) }
    }))
  }

  links
}

// Takes out every link into a channel's cell, and returns the ways into each channel.
fn cut_inlets(
  edit links: Links,
  nodes: Nodes,
  water: Water,
  courses: [Course],
) -> List<List<Inlet>> {
  var inlets = courses.map(course => {
    course.lies_on.map((from, crest) => Inlet {
      from,
      to: from,
      sill: crest else min_level,
      is_on_land: not water.holds(from),
    })
  })

  for from, edit outgoing in links {
    for Link { to, sill } in outgoing {
      entered = water.owners.get(to) else continue
      left: read List<Size>? = water.owners.get(from)
      is_on_land = left is none and nodes.channel_of(from) is none
      for number in entered {
        if left is some(others) and others.has(number) { continue }
        inlets[number].push(Inlet { from, to, sill, is_on_land })
      }
    }

    outgoing.retain(link => not water.holds(link.to))
  }

  inlets
}

// Channels whose outlines meet are open to each other, however high the land around them is.
fn add_junctions(
  edit inlets: List<List<Inlet>>,
  nodes: Nodes,
  courses: [Course],
  terrain: Terrain,
) {
  for one, course in courses {
    for another, other in courses {
      if one == another { continue }
      for Junction { cell, other_cell, sill } in course.junctions_with(other, terrain) {
        for (left, entered, to) in [(one, another, other_cell), (another, one, cell)] {
          inlets[entered].push(Inlet { from: nodes.source_of(left), to, sill, is_on_land: false })
        }
      }
    }
  }
}

pub fn Network.new(
  terrain: Terrain,
  water: Water,
  waterways: Waterways,
  take downstream: List<Set<Size>>,
) -> Network {
  nodes = Nodes { patch_count: terrain.patch_count() }
  var links = all_links(terrain, waterways)
  var inlets = cut_inlets(edit links, nodes, water, waterways.courses)
  add_junctions(edit inlets, nodes, waterways.courses, terrain)
  Network { nodes, links, inlets, downstream }
}

// Returns a link to each channel that one channel's water gets into without crossing a third.
// `reached` is that channel's barriers.
fn Network.links_from(self, start: Size, reached: [Barrier?]) -> List<Link> {
  var links = List<Link>()
  for to, ways_in in @inlets {
    is_downstream = @downstream[start].has(to)
    sills = ways_in.filter_map(inlet => {
      // The way straight down a river is left to the stretches.
      if is_downstream and not inlet.is_on_land { return none }
      max(try reached[inlet.from], inlet.sill)
    })

    if sills.min() is some(sill) { links.push(Link { to, sill }) }
  }

  links
}

// Returns the level above which the water that starts in one channel fills each, or none if it
// never does. `links` lead from channel to channel, and `downstream` has those below the first.
fn filling_levels(links: Links, start: Size, downstream: Set<Size>) -> List<Barrier?> {
  claim result.size == links.size

  // **No water is taken down its own river** without the stretches' fall and time.
  claim every channel, level in result {
    if downstream.has(channel) and channel != start { level is none }
  }

  // **No other channel stops it.** It goes on from each that it fills, by every link.
  claim result[start] == min_level
  claim every from, outgoing in links {
    every link in outgoing {
      if result[from] is some(level) and not downstream.has(link.to) {
        result[link.to] is some(next) and next <= max(level, link.sill)
      }
    }
  }

  allowed = links.map(outgoing => outgoing.filter(link => not downstream.has(link.to)))
  barriers.lowest_barriers(allowed, [start])
}

// Where one channel's water gets to, if it stays level.
pub data Spread {
  barriers: List<Barrier?>,  // between it and each patch, on paths that enter no other channel
  fills: List<Barrier?>,     // the level above which it fills each channel
}

pub fn Network.spreads(self, channels: [Channel]) -> List<Spread> {
  var spreads = List<Spread>(), between = Links()
  for start, each in channels {
    reached = barriers.lowest_barriers(@links, each.cells + [@nodes.source_of(start)])
    between.push(@links_from(start, reached))
    spreads.push(Spread { barriers: reached, fills: [] })
  }

  for start, edit spread in spreads {
    spread.fills = filling_levels(between, start, @downstream[start])
  }

  spreads
}

// A network with its inlets back among the links, so that one search can follow water from channel
// to channel. Each inlet leads to a gate, and from there to its channel's source.
pub type JoinedNetwork {
  nodes: Nodes,
  links: Links,
  gates: List<Size>,  // the patch at which each enters its channel
  downstream: List<Set<Size>>,
}

// Returns the nodes from which water may take an inlet into this channel.
fn starts_of(
  inlet: Inlet,
  entered: Size,
  nodes: Nodes,
  water: Water,
  downstream: [Set<Size>],
) -> List<Size> {
  if inlet.is_on_land { return [inlet.from] }

  // The way straight down a river is left to the stretches. A cell can be in several channels, so a
  // way on from it is given to each of their sources that may take it.
  left: List<Size> = if nodes.channel_of(inlet.from) is some(number) {
    [number]
  } else {
    water.owners[inlet.from]
  }

  left
    .filter(number => number != entered and not downstream[number].has(entered))
    .map(number => nodes.source_of(number))
}

// This uses the network up, to save copying its links.
pub fn Network.joined(take self, channels: [Channel], water: Water) -> JoinedNetwork {
  Network { nodes, links: cut_links, inlets, downstream } = take self
  var links = cut_links, gates = List<Size>()
  for entered, channel in channels {
    source = nodes.source_of(entered)
    links[source].append(channel.cells.map(to => Link { to, sill: min_level }))
    var gate_at = Map<Size, Size>()
    for inlet in inlets[entered] {
      for start in starts_of(inlet, entered, nodes, water, downstream) {
        gate = gate_at.get_or_insert(inlet.to, links.size)
        if gate == links.size {
          links.push([Link { to: source, sill: min_level }])
          gates.push(inlet.to)
        }

        links[start].push(Link { to: gate, sill: inlet.sill })
      }
    }
  }

  JoinedNetwork { nodes, links, gates, downstream }
}

// Returns the level in one channel above which its water gets to each patch, given how much lower
// it is in each. It never enters a channel that's downstream of its own.
pub fn JoinedNetwork.barriers_from(self, start: Size, take falls: List<Drop?>) -> List<Barrier?> {
  require falls.size == @nodes.patch_count

  for channel in 0..@downstream.size {
    falls.push(if @downstream[start].has(channel) { none } else { 0 })
  }

  for patch in @gates { falls.push(falls[patch]) }

  barriers.lowest_barriers(@links, [@nodes.source_of(start)], falls)
}
