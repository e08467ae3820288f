// How a question is read. The tests of its answer are in sketches/ and scenes/, by subject.
import ./sketches/sketch { filling, Sketch }

// Only the cell at 25.0015, 89.0015 is low.
const one_hollow = Sketch {
  rows: ["9 9 9 9", "9 0 9 9", "9 9 9 9"],
  channel: filling(0, 0, rows: 3),
  crests: [[(2_000, -1_000), (2_000, 2_000)]],
}

test "whatever is asked, the reply has a warning and an age, and with no readings it's not clear" (
  north: Text,
  east: F64,
  size: Int?,
) {
  district = one_hollow.district()
  ending = if size is some(bytes) { " {bytes}" } else { "" }
  for question in ["WHEN {north} {east}{ending}", "WHEN 25.001 89.002{ending}"] {
    expect respond(question, district, State.new(), 1_000).starts_with("UNKNOWN age=unknown")
  }
}

const spacings = [" ", " \t ", ",", ", ", " ,", "\t,\t", ",,"]

test "however it's spaced, a question is about the place that was meant, or it's refused" {
  (district, state) = (one_hollow.district(), one_hollow.state(level: 5))
  (point, between) = (each(".", ",", ", ", " ,"), each(spacings))
  limit = if each(true, false) { "{each(spacings)}15" } else { "" }
  question = "WHEN 25.0015{between}89{point}0015{limit}{each("", ",", " \r\n")}"
  reply = respond(question, district, state, 1_000)
  if point == "." and not limit.has(',') {
    expect reply
      == if limit == "" { "FLOOD age=0m arrives=now depth=5.00m road=none" } else { "FLOOD age=0m" }
  } else {
    expect reply == "UNKNOWN age=unknown error=malformed"
  }
}
