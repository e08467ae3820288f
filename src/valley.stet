// Follows one channel's water down its valley. In each cell it's lower and later by the stretches
// to the channel that the cell is beside. That depends on where the water started, so it's searched
// for all the way, and can't share the search from another channel that it gets into.
import parallel
import ./course { Course }
import ./flood { Threat, Travel }
import ./nearest
import ./network { JoinedNetwork }
import ./river { Descent, Feeds }
import ./terrain { Terrain }
import ./units { Barrier, Drop, Level, Metres, Minutes }

pub type Valley {
  descents: List<Descent>,   // to the water's own channel, and to each that's downstream
  beside: List<u8>,          // which of those each patch is beside
  barriers: List<Barrier?>,  // the level in its own channel above which it gets to each patch
}

// A surface that's at risk once water gets to `patch`. It has the water's level and times in the
// patch `judged_in`.
pub data Target { patch: Size, surface: Level, judged_in: Size }

// Returns each channel's valley. `descents` lead from each channel to each, if that's itself or
// downstream.
pub fn valleys_of(
  terrain: Terrain,
  courses: [Course],
  descents: [List<Descent?>],
  joined: JoinedNetwork,
) -> List<Valley> {
  cells = courses.map(course => course.lies_on.map((patch, _) => terrain.cell_of(patch)))
  parallel.filled_by(courses.size, start => {
    var onward = List<Descent>(), groups = List<List<Size>>()
    for number, descent in descents[start] {
      onward.push(descent else continue)
      groups.push(cells[number])
    }

    by_cell = nearest.groups_by_cell(terrain.grid.columns, terrain.grid.rows, groups)
    beside = List.filled_by(terrain.patch_count(), patch => by_cell[terrain.cell_of(patch)])
    falls: List<Drop?> = beside.map(number => onward[number].fall)
    Valley { descents: onward, beside, barriers: joined.barriers_from(start, falls) }
  })
}

// Whether this gauge's water gets to some part of the valley with this travel.
pub spec fn Valley.carries(self, gauge: Size, travel: Travel) -> Bool {
  any descent in @descents { descent.feeds.get(gauge) == travel }
}

// Returns the longest that this gauge's water takes to get to any part of the valley.
pub fn Valley.slowest_from(self, gauge: Size) -> Minutes? {
  claim every travel: Travel {
    if @carries(gauge, travel) { result is some(slowest) and slowest >= travel.slowest }
  }

  @descents.filter_map(descent => descent.feeds.get(gauge)?.slowest).max()
}

// The lowest barrier for each gauge and travel. A gauge's water mostly gets to a target with the
// same travel whichever channel it left, so this is far shorter than a list of every way.
type Lowest = Map<(Size, Travel), Barrier>

// Whether the threats include each gauge whose water gets to the target by this valley, with the
// travel to the target's own part of it, and a barrier that's no higher than it takes to wet it.
pub spec fn Valley.is_among(self, threats: [Threat], target: Target) -> Bool {
  if @level_that_wets(target) is some((number, level)) {
    every gauge, travel in @descents[number].feeds {
      any threat in threats {
        threat.gauge == gauge and threat.travel == travel and threat.barrier <= level
      }
    }
  }
}

// Returns the channel that a target is beside, and the level there above which it's wet.
spec fn Valley.level_that_wets(self, target: Target) -> (Size, Metres)? {
  if target.patch >= @barriers.size or target.judged_in >= @beside.size { return none }
  barrier = @barriers[target.patch] else return none
  number = @beside[target.judged_in]
  descent = @descents.get(number) else return none
  (Size(number), max(barrier - descent.fall, target.surface))
}

// Returns the lowest level, beside each of the valley's channels, that wets a target there.
fn Valley.levels_that_wet(self, targets: [Target]) -> List<Barrier?> {
  claim result.size == @descents.size
  claim every target in targets {
    if @level_that_wets(target) is some((number, level)) {
      result[number] is some(found) and found <= level
    }
  }

  var levels: List<Barrier?> = List.filled(@descents.size, none)
  for Target { patch, surface, judged_in } in targets {
    barrier = @barriers[patch] else continue
    number = @beside[judged_in]
    level = max(barrier - @descents[number].fall, surface)
    levels[number] = min(level, levels[number] else level)
  }

  levels
}

spec fn holds(lowest: Lowest, feeds: Feeds, level: Metres) -> Bool {
  every gauge, travel in feeds {
    lowest.get((gauge, travel)) is some(found) and found <= level
  }
}

spec fn is_lowered(before: Lowest, after: Lowest) -> Bool {
  every key, was in before { after.get(key) is some(found) and found <= was }
}

fn add_feeds(edit lowest: Lowest, feeds: Feeds, barrier: Barrier) {
  claim holds(lowest, feeds, barrier) and is_lowered(old lowest, lowest)
  claim every key, _ in lowest { (old lowest).has(key) or feeds.get(key.0) == key.1 }

  for gauge, travel in feeds {
    edit known = lowest.get_or_insert((gauge, travel), barrier)
    known = min(known, barrier)
  }
}

spec fn Valley.is_held(self, lowest: Lowest, target: Target) -> Bool {
  if @level_that_wets(target) is some((number, level)) {
    holds(lowest, @descents[number].feeds, level)
  }
}

fn Valley.add_threats(self, edit lowest: Lowest, targets: [Target]) {
  claim is_lowered(old lowest, lowest) and every target in targets { @is_held(lowest, target) }
  claim every key, _ in lowest { (old lowest).has(key) or @carries(key.0, key.1) }

  levels = @levels_that_wet(targets)
  for number, level in levels {
    invariant every done in 0..number {
      if levels[done] is some(barrier) { holds(lowest, @descents[done].feeds, barrier) }
    }

    add_feeds(edit lowest, @descents[number].feeds, level else continue)
  }
}

// Returns the threats to any of the targets.
pub fn threats(valleys: [Valley], targets: [Target]) -> List<Threat> {
  claim every valley in valleys {
    every target in targets { valley.is_among(result, target) }
  }

  claim every threat in result {
    any valley in valleys { valley.carries(threat.gauge, threat.travel) }
  }

  var lowest = Lowest()
  for done, valley in valleys {
    invariant every other in valleys[..done] {
      every target in targets { other.is_held(lowest, target) }
    }

    valley.add_threats(edit lowest, targets)
  }

  lowest.map(((gauge, travel), barrier) => Threat { gauge, travel, barrier })
}
