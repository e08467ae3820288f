// How one channel's water gets into others, over land or straight from one into the next. It fills
// each that it gets into, and goes on from there just as that channel's own water would.
import ./barriers { Link, Links }
import ./channel { Channel, Water }
import ./course { Course, Junction }
import ./terrain { Terrain }
import ./units { Barrier, Level, min_level }

// Water that has got to `from` runs into a channel, at the patch `to`, once it's above the sill.
// `from` is a patch or a channel's source, as in `Terrain.links`, and `is_on_land` says that it's
// in no channel.
pub data Inlet { from: Size, to: Size, sill: Level, is_on_land: Bool }

// Takes out every link into a channel's cell, and returns the ways into each channel.
pub fn cut_inlets(edit links: Links, water: Water, courses: [Course]) -> List<List<Inlet>> {
  first_source = links.size - courses.size
  var inlets = courses.map(course => {
    course.lies_on.map((from, crest) => Inlet {
      from,
      to: from,
      sill: crest else min_level,
      is_on_land: not water.holds(from),
    })
  })

  for from, edit outgoing in links {
    for Link { to, sill } in outgoing {
      entered = water.owners.get(to) else continue
      left: read List<Size>? = water.owners.get(from)
      for number in entered {
        if left is some(others) and others.has(number) { continue }
        inlets[number].push(Inlet {
          from,
          to,
          sill,
          is_on_land: from < first_source and left is none,
        })
      }
    }

    outgoing.retain(link => not water.holds(link.to))
  }

  inlets
}

// Channels whose outlines meet are open to each other, however high the land around them is.
pub fn add_junctions(edit inlets: List<List<Inlet>>, courses: [Course], terrain: Terrain) {
  for one, course in courses {
    for another, other in courses {
      if one == another { continue }
      for Junction { cell, other_cell, sill } in course.junctions_with(other, terrain) {
        for (left, entered, to) in [(one, another, other_cell), (another, one, cell)] {
          inlets[entered].push(Inlet {
            from: terrain.patch_count() + left,
            to,
            sill,
            is_on_land: false,
          })
        }
      }
    }
  }
}

// Returns a link to each channel that one channel's water gets into without crossing a third.
// `reached` is that channel's barriers, and `downstream` has the channels below it.
pub fn links_from(reached: [Barrier?], downstream: Set<Size>, inlets: [List<Inlet>]) -> List<Link> {
  var links = List<Link>()
  for to, ways_in in inlets {
    is_downstream = downstream.has(to)
    sills = ways_in.filter_map(inlet => {
      // The way straight down a river is left to the stretches.
      if is_downstream and not inlet.is_on_land { return none }
      max(try reached[inlet.from], inlet.sill)
    })

    if sills.min() is some(sill) { links.push(Link { to, sill }) }
  }

  links
}

// Returns the level above which the water that starts in one channel fills each, or none if it
// never does. `links` lead from channel to channel, and `downstream` has those below the first.
pub fn filling_levels(links: Links, start: Size, downstream: Set<Size>) -> List<Barrier?> {
  claim result.size == links.size

  // **No water is taken down its own river** without the stretches' fall and time.
  claim every channel, level in result {
    if downstream.has(channel) and channel != start { level is none }
  }

  // **No other channel stops it.** It goes on from each that it fills, by every link.
  claim result[start] == min_level
  claim every from, outgoing in links {
    every link in outgoing {
      if result[from] is some(level) and not downstream.has(link.to) {
        result[link.to] is some(next) and next <= max(level, link.sill)
      }
    }
  }

  allowed = links.map(outgoing => outgoing.filter(link => not downstream.has(link.to)))
  barriers.lowest_barriers(allowed, [start])
}

// Puts the inlets back among the links, so that one search can follow water from channel to
// channel. Each leads to a gate, which is numbered after the sources, and from there to its
// channel's source. Returns the patch at which each gate enters its channel.
pub fn join_channels(
  edit links: Links,
  channels: [Channel],
  water: Water,
  downstream: [Set<Size>],
  inlets: [List<Inlet>],
) -> List<Size> {
  first_source = links.size - channels.size
  var gates = List<Size>()
  for entered, channel in channels {
    source = first_source + entered
    links[source].append(channel.cells.map(to => Link { to, sill: min_level }))
    var gate_at = Map<Size, Size>()
    for Inlet { from, to, sill, is_on_land } in inlets[entered] {
      // The way straight down a river is left to the stretches. A cell can be in several channels,
      // so a way on from it is given to each of their sources that may take it.
      starts: List<Size> = if is_on_land {
        [from]
      } else {
        left: List<Size> = water.owners.get(from) else [from - first_source]
        left
          .filter(number => number != entered and not downstream[number].has(entered))
          .map(number => first_source + number)
      }

      for start in starts {
        gate = gate_at.get_or_insert(to, links.size)
        if gate == links.size {
          links.push([Link { to: source, sill: min_level }])
          gates.push(to)
        }

        links[start].push(Link { to: gate, sill })
      }
    }
  }

  gates
}
