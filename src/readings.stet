// The readings of one gauge, which may arrive late, twice or out of order.
import server/store
import ./units { Level, Minute, Minutes }

// A reading is corrected by sending it again with a higher revision.
pub data Reading { at: Minute, level: Level, revision: u16 = 0 }

// The readings are in order of time, with at most one for each minute.
pub type Series { pub readonly readings: List<Reading> = [] }
  claim every i in 1..@readings.size { @readings[i - 1].at < @readings[i].at }

pub Series is store.Row

pub fn Series.new() -> Series { Series {} }

// The series already has a later revision for that minute, or another level for the same revision.
pub data Conflict {}

// Adds or corrects a reading. Repeating one changes nothing, and neither does replaying one that
// has since been corrected.
pub fn Series.record(edit self, reading: Reading) fails Conflict {
  claim if succeeds { @readings.has(reading) }
  claim every held in old @readings {
    @readings.has(held) or (succeeds and held.at == reading.at and held.revision < reading.revision)
  }

  index = @readings.find_where(held => held.at >= reading.at) else @readings.size
  if index == @readings.size or @readings[index].at > reading.at {
    @readings.insert(index, reading)
  } else if reading.revision > @readings[index].revision {
    @readings[index] = reading
  } else if reading != @readings[index] {
    fail Conflict {}
  }
}

// When the newest reading that isn't above `highest` was taken.
pub fn Series.last_read_at(self, highest: Level) -> Minute? {
  claim (result is none) == every held in @readings { held.level > highest }
  claim if result is some(at) {
    (any held in @readings { held.level <= highest and held.at == at })
      and every held in @readings { held.level > highest or held.at <= at }
  }

  @readings.last_where(held => held.level <= highest)?.at
}

// Keeps the newest reading that isn't above `highest`, however old, since it gives the gauge's age.
pub fn Series.forget_before(edit self, minute: Int, highest: Level) {
  claim every held in old @readings {
    @readings.has(held) == (held.at >= minute or held.at == (old self).last_read_at(highest))
  }

  spared = @last_read_at(highest)
  @readings.retain(held => held.at >= minute or held.at == spared)
}

pub fn Series.at_or_above(take self, lowest: Level) -> Series {
  claim result.readings == (old @readings).filter(reading => reading.level >= lowest)

  @readings.retain(reading => reading.level >= lowest)
  self
}

// Whether a reading that isn't above `highest` was taken at this minute, or at most `max_gap`
// before it.
pub spec fn Series.covers(self, minute: Int, max_gap: Int, highest: Level) -> Bool {
  any reading in @readings {
    reading.level <= highest and reading.at <= minute <= reading.at + max_gap
  }
}

// Whether this minute is covered, and so is all the time that leads up to it from the minute
// before, unless that's before `since`. A reading that's a minute late covers its own minute, but
// not that.
pub spec fn Series.covers_up_to(
  self,
  minute: Int,
  since: Int,
  max_gap: Int,
  highest: Level,
) -> Bool {
  any reading in @readings {
    reading.level <= highest
      and reading.at <= max(minute - 1, since)
      and minute <= reading.at + max_gap
  }
}

// Returns the first minute, from `since` on, for which a reading is missing or came too late. One
// that's above `highest` counts as missing.
pub fn Series.first_gap(self, since: Int, max_gap: Minutes, highest: Level) -> Int {
  claim result >= since and not @covers_up_to(result, since, max_gap, highest)
  claim every minute in since..result { @covers_up_to(minute, since, max_gap, highest) }

  var gap = since
  for reading in @readings {
    if reading.at >= gap and reading.at > since { break }
    if reading.level <= highest { gap = max(gap, reading.at + max_gap + 1) }
  }

  gap
}
