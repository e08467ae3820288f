// Follows one channel's water down its valley. In each cell it's lower and later by the stretches
// to the channel that the cell is beside. That depends on where the water started, so it's searched
// for all the way, and can't share the search from another channel that it gets into.
import parallel
import ./barriers { Links }
import ./channel { Course }
import ./flood { Threat, Travel }
import ./nearest
import ./river { Descent }
import ./terrain { Terrain }
import ./units { Barrier, Drop, Level }

pub type Valley {
  descents: List<Descent>,   // to the water's own channel, and to each that's downstream
  beside: List<u8>,          // which of those each patch is beside
  barriers: List<Barrier?>,  // the level in its own channel above which it gets to each patch
}

// A surface that's at risk once water gets to `patch`. It has the water's level and times in the
// patch `judged_in`.
pub data Target { patch: Size, surface: Level, judged_in: Size }

// Returns each channel's valley. `links` and `gates` are from `crossings.join_channels`, and
// `descents` lead from each channel to each, if that's itself or downstream.
pub fn valleys_of(
  terrain: Terrain,
  courses: [Course],
  descents: [List<Descent?>],
  links: Links,
  gates: [Size],
) -> List<Valley> {
  cells = courses.map(course => course.patches.map(patch => terrain.cell_of(patch)))
  parallel.filled_by(courses.size, start => {
    var onward = List<Descent>(), groups = List<List<Size>>(), source_falls = List<Drop?>()
    for number, descent in descents[start] {
      // The water never enters a channel that's downstream of its own.
      source_falls.push(if descent is none or number == start { 0 } else { none })
      onward.push(descent else continue)
      groups.push(cells[number])
    }

    by_cell = nearest.groups_by_cell(terrain.grid.columns, terrain.grid.rows, groups)
    beside = List.filled_by(terrain.patch_count(), patch => by_cell[terrain.cell_of(patch)])
    var falls: List<Drop?> = beside.map(number => onward[number].fall)
    falls.append(source_falls)
    for patch in gates { falls.push(falls[patch]) }

    reached = barriers.lowest_barriers(links, [terrain.patch_count() + start], falls)
    Valley { descents: onward, beside, barriers: reached }
  })
}

// Returns the lowest level, beside each of the valley's channels, that wets a target there.
fn Valley.levels_that_wet(self, targets: [Target]) -> List<Barrier?> {
  var levels: List<Barrier?> = List.filled(@descents.size, none)
  for Target { patch, surface, judged_in } in targets {
    barrier = @barriers[patch] else continue
    number = @beside[judged_in]
    level = max(barrier - @descents[number].fall, surface)
    levels[number] = min(level, levels[number] else level)
  }

  levels
}

// Returns the threats to any of the targets. A gauge's water mostly gets to a target with the same
// travel whichever channel it left, and then just the lowest barrier is kept.
pub fn threats(valleys: [Valley], targets: [Target]) -> List<Threat> {
  var lowest = Map<(Size, Travel), Barrier>()
  for valley in valleys {
    for number, level in valley.levels_that_wet(targets) {
      barrier = level else continue
      for gauge, travel in valley.descents[number].feeds {
        edit known = lowest.get_or_insert((gauge, travel), barrier)
        known = min(known, barrier)
      }
    }
  }

  lowest.map(((gauge, travel), barrier) => Threat { gauge, travel, barrier })
}
