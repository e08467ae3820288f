// Takes in a gauge's reading: `LEVEL gauge time metres revision signature`.
import codec
import error
import settings
import sha256
import time
import server/rules
import server/saved_state
import ./district { District }
import ./readings { Conflict, Reading }
import ./state { database, State }
import ./units { Level, Metres, Minute }

type Refusal = signature | malformed | gauge | future | expired | low | conflict | unsaved

data Report { gauge: Text, reading: Reading }

// A report's last word is the HMAC-SHA-256, in hex, of all that comes before that word's space.
// Returns the part that was signed, or none if the signature is wrong.
fn signed_part(line: Str, key: settings.Secret) -> Str? {
  claim if result is some(message) {
    line.trim_end().cut_last(' ').1 is some(word)
      and codec.from_hex(word) is some(signature)
      and sha256.verify(key.expose(), message, signature)
  }

  (message, last_word) = line.trim_end().cut_last(' ')
  signature = try codec.from_hex(try last_word)
  if sha256.verify(key.expose(), message, signature) { message } else { none }
}

fn parse(line: Str) -> Report? {
  [_, gauge, timestamp, metres, revision] = line.words().list() else return none
  reading = Reading {
    at: try units.minute_of(try time.parse(timestamp)),
    level: try Level.of(try Metres.read(metres)),
    revision: try u16.of(try revision.parse_digits(10)),
  }

  Report { gauge, reading }
}

fn save(report: Report, memory: Int, highest: Level) fails Refusal {
  claim before State.record(_, gauge, reading, kept_for, limit) {
    gauge == report.gauge and reading == report.reading and kept_for == memory and limit == highest
  }

  claim if succeeds { saved_state.Database.change returned _ }

  database.change(
    rules.no_caller(),
    (state, _) => state.record(report.gauge, report.reading, memory, highest),
  ) catch e {
    match e {
      Conflict(_) => fail Refusal.conflict
      error.Error(failure) => {
        Log.line("can't save a reading: {failure}")
        fail Refusal.unsaved
      }
    }
  }
}

// Returns the report that was saved, and whether it's suspect.
fn accept(line: Str, key: settings.Secret, district: District, now: Minute) -> (Report, Bool)
    fails Refusal {
  // **What's saved** is what the signed part says. It's of a gauge on the map, isn't from the
  // future or below that gauge's lowest level, and is kept for that gauge's own memory.
  claim before save(report, memory, highest) {
    signed_part(line, key) is some(message)
      and parse(message) == report
      and report.reading.at <= now
      and any number, gauge in district.gauges {
        gauge.name == report.gauge
          and report.reading.level >= gauge.lowest
          and memory == district.memory(number)
          and highest == gauge.highest
      }
  }

  claim if succeeds { save(result.0, _, _) returned _ }
  claim if succeeds {
    any gauge in district.gauges {
      gauge.name == result.0.gauge and result.1 == (result.0.reading.level > gauge.highest)
    }
  }

  claim if signed_part(line, key) is none { fails Refusal.signature }

  message = signed_part(line, key) else fail :signature
  report = parse(message) else fail :malformed
  gauge = district.gauges.find_where(site => site.name == report.gauge) else fail :gauge
  memory = district.memory(gauge)
  if report.reading.at < now - memory { fail :expired }

  // A reading with a mistyped date would otherwise pass for a fresh one when that date came.
  if report.reading.at > now { fail :future }
  if report.reading.level < district.gauges[gauge].lowest { fail :low }
  highest = district.gauges[gauge].highest
  save(report, memory, highest)
  (report, report.reading.level > highest)
}

// Replies OK only once the reading is on disk.
pub fn respond(line: Str, key: settings.Secret, district: District, now: Minute) -> Text {
  claim if result.starts_with("OK") { accept returned _ }

  // **The key stays secret.** Whatever it is, a report that's wrongly signed gets the same reply.
  claim if signed_part(line, key) is none { result == "ERR signature" }

  (report, is_suspect) = accept(line, key, district, now) catch refusal {
    return "ERR {refusal.name}"
  }

  at = time.format(Moment.from_seconds(report.reading.at * 60))
  "OK {report.gauge} {at}{if is_suspect { " suspect" } else { "" }}"
}
