// Recorded positions, and the segments that join them.

// Seven places are about a centimeter on the ground.
pub type Degrees = Decimal(7)
pub type Latitude = Degrees where -90 <= it <= 90
pub type Longitude = Degrees where -180 <= it <= 180

// A longitude that keeps counting past the antimeridian, so that 181 is one degree east of 180.
pub type Unwrapped = Degrees where -900 <= it <= 900

pub data Position { time: Moment, lat: Latitude, lon: Longitude }

// A straight flight at a steady speed. Every position starts exactly one segment. If it isn't
// joined to a later one, that segment has no length, so a lone position needs no special case.
pub type Segment { pub readonly start: Position, pub readonly end: Position }
  claim @start.time <= @end.time

pub fn are_joined(earlier: Position, later: Position, max_silence: Duration) -> Bool {
  claim result == (0 < later.time.micros() - earlier.time.micros() <= max_silence.micros())

  earlier.time < later.time and later.time - earlier.time <= max_silence
}

// Returns the segment that begins at `start`, where `next` is the bird's next position. There's no
// other way to make a Segment.
pub fn Segment.new(start: Position, next: Position?, max_silence: Duration) -> Segment {
  claim result.start == start
  claim result.end == start or result.end == next
  claim if next is some(end) and are_joined(start, end, max_silence) { result.end == end }

  // No segment spans too long a silence.
  claim result.end == start
    or result.end.time.micros() - start.time.micros() <= max_silence.micros()

  if next is some(end) and are_joined(start, end, max_silence) { return Segment { start, end } }
  Segment { start, end: start }
}

// Returns the longitude where the segment ends, reached the short way round from its start.
pub fn Segment.end_lon(self) -> Unwrapped {
  claim -180 <= result - @start.lon <= 180
  claim result == @end.lon or result == @end.lon + 360 or result == @end.lon - 360

  eastward = @end.lon - @start.lon
  if eastward > 180 { @end.lon - 360 } else if eastward < -180 { @end.lon + 360 } else { @end.lon }
}

pub fn parse_latitude(text: Str) -> Latitude? { Latitude.of(try parse_degrees(text)) }
pub fn parse_longitude(text: Str) -> Longitude? { Longitude.of(try parse_degrees(text)) }

// Other programs often print more places than a position has, so those are rounded away.
fn parse_degrees(text: Str) -> Degrees? {
  Degrees.read(text) else Degrees.from_float(try text.to_float(), :half_even)
}
