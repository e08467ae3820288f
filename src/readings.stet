// The readings of one gauge, which may arrive late, twice or out of order.
import server/store
import ./units { Level, Minute }

// A reading is corrected by sending it again with a higher revision.
pub data Reading { at: Minute, level: Level, revision: u16 = 0 }

// The readings are in order of time, with at most one for each minute.
pub type Series { pub readonly readings: List<Reading> = [] }

pub Series is store.Row

pub fn Series.new() -> Series { Series {} }

// The series already has a later revision for that minute, or another level for the same revision.
pub data Conflict {}

// Adds or corrects a reading. Repeating one changes nothing, and neither does replaying one that
// has since been corrected.
pub fn Series.record(edit self, reading: Reading) fails Conflict {
  index = @readings.find_where(held => held.at >= reading.at) else @readings.size
  if index == @readings.size or @readings[index].at > reading.at {
    @readings.insert(index, reading)
  } else if reading.revision > @readings[index].revision {
    @readings[index] = reading
  } else if reading != @readings[index] {
    fail Conflict {}
  }
}
