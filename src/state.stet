// The saved data, which is each gauge's readings.
import server/saved_state
import server/store
import ./readings { Reading, Series }
import ./units { Level }

pub type State { gauges: store.Table<Text, Series> = store.Table() }

pub State is store.Tables

pub State is saved_state.Stored {
  fn rules(_before: State, _after: State, edit _tx: saved_state.Tx) {}
}

pub const database = saved_state.Database<State>.new()

pub fn State.new() -> State { State {} }

pub fn State.series(self, gauge: Str) -> Series { @gauges.get(gauge) else Series.new() }

// Also drops the readings that are more than `memory` minutes older than this one, but for the
// newest that isn't above `highest`.
pub fn State.record(edit self, gauge: Str, reading: Reading, memory: Int, highest: Level) {
  // **Nothing else is lost.** A reading goes only if it's that old, or if this one corrects it.
  claim if succeeds and memory >= 0 { @series(gauge).readings.has(reading) }
  claim every held in (old self).series(gauge).readings {
    @series(gauge).readings.has(held)
      or held.at < reading.at - memory
      or (held.at == reading.at and held.revision < reading.revision)
  }

  claim every other: Text { other == gauge or @series(other) == (old self).series(other) }

  var series = @series(gauge)
  series.record(reading)
  series.forget_before(reading.at - memory, highest)
  @gauges.put(gauge, series)
}
