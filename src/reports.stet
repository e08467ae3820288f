// Takes in a gauge's reading: `LEVEL gauge time metres revision`.
import error
import time
import server/rules
import ./readings { Conflict, Reading }
import ./state { database }
import ./units { Level, Metres, Minute }

type Refusal = malformed | future | conflict | unsaved

data Report { gauge: Text, reading: Reading }

fn parse(line: Str) -> Report? {
  [_, gauge, timestamp, metres, revision] = line.words().list() else return none
  reading = Reading {
    at: try units.minute_of(try time.parse(timestamp)),
    level: try Level.of(try Metres.read(metres)),
    revision: try u16.of(try revision.parse_digits(10)),
  }

  Report { gauge, reading }
}

fn save(report: Report) fails Refusal {
  database.change(
    rules.no_caller(),
    (state, _) => state.record(report.gauge, report.reading),
  ) catch e {
    match e {
      Conflict(_) => fail Refusal.conflict
      error.Error(failure) => {
        Log.line("can't save a reading: {failure}")
        fail Refusal.unsaved
      }
    }
  }
}

fn accept(line: Str, now: Minute) -> Report fails Refusal {
  report = parse(line) else fail :malformed

  // A reading with a mistyped date would otherwise pass for a fresh one when that date came.
  if report.reading.at > now { fail :future }
  save(report)
  report
}

// Replies OK only once the reading is on disk.
pub fn respond(line: Str, now: Minute) -> Text {
  report = accept(line, now) catch refusal { return "ERR {refusal.name}" }
  "OK {report.gauge} {time.format(Moment.from_seconds(report.reading.at * 60))}"
}
