// Heights and times. Each one's range is checked where it's read, from a datagram or a file.

pub type Metres = Decimal(2)

// A height above the map's datum, of water, ground or anything that's built on it.
pub type Level = Metres where min_level <= it <= 9_000

// The ends of that range.
pub const min_level: Metres = -500
pub const max_level: Metres = 9_000

// How far one level is below another.
pub type Drop = Metres where 0 <= it <= 9_500

// A level that water has to be above. If the water falls on its way, it may be past the highest
// Level.
pub type Barrier = Metres where min_level <= it <= 18_500

// A whole minute, counted from 1970 in UTC. The range ends with the year 9999.
pub type Minute = Int where 0 <= it <= 4_223_371_679

// A length of time of up to a year.
pub type Minutes = Int where 0 <= it <= 525_600

// Returns the minute that a moment falls in.
pub fn minute_of(moment: Moment) -> Minute? { Minute.of(moment.ms().floor_div(60_000)) }

expect minute_of(Moment.from_ms(119_999)) == 1
expect minute_of(Moment.from_ms(-1)) is none
