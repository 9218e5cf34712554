// Finds the part of a segment that's inside a box. It uses exact fractions, so that rounding can't
// lose a flight that only grazes a corner.
import ./bounds { Bounds }
import ./position { Segment }

// How far along a segment a point is, from 0 at its start to 1 at its end.
pub data Fraction { part: Int, whole: Int } where 0 <= part <= whole and whole > 0

// The points of a segment from one fraction to another, both included.
pub data Stretch { first: Fraction, last: Fraction }

fn Fraction.is_at_most(self, other: Fraction) -> Bool {
  claim result == (@part * other.whole <= other.part * @whole)

  i128(@part) * other.whole <= i128(other.part) * @whole
}

pub spec fn Stretch.has(self, point: Fraction) -> Bool {
  opaque
  @first.is_at_most(point) and point.is_at_most(@last)
}

// Says whether a value that moves steadily from `start` to `end` is within the limits at `point`.
spec fn is_between(low: Int, high: Int, start: Int, end: Int, point: Fraction) -> Bool {
  opaque
  low * point.whole <= start * point.whole + (end - start) * point.part <= high * point.whole
}

// Says whether the bird is inside the box at this point of the segment.
pub spec fn is_inside(segment: Segment, point: Fraction, box: Bounds) -> Bool {
  (start, end) = (segment.start, segment.end)
  is_between(box.since.micros(), box.until.micros(), start.time.micros(), end.time.micros(), point)
    and is_between(box.south.units, box.north.units, start.lat.units, end.lat.units, point)
    and is_between(box.west.units, box.east.units, start.lon.units, segment.end_lon().units, point)
}

pub fn clip(segment: Segment, box: Bounds) -> Stretch? {
  // The result has every point of the flight that's inside the box, and no other.
  claim every point: Fraction {
    (result is some(stretch) and stretch.has(point)) == is_inside(segment, point, box)
  }

  claim if result is some(stretch) { stretch.has(stretch.first) }

  // Most segments are nowhere near the box.
  if not Bounds.around(segment).overlaps(box) { return none }

  (start, end) = (segment.start, segment.end)
  var kept = Stretch { first: Fraction { part: 0, whole: 1 }, last: Fraction { part: 1, whole: 1 } }
  kept = try kept.between(box.south.units, box.north.units, start.lat.units, end.lat.units)
  kept = try kept.between(box.west.units, box.east.units, start.lon.units, segment.end_lon().units)
  kept.between(box.since.micros(), box.until.micros(), start.time.micros(), end.time.micros())
}

// Keeps the part where a value that moves steadily from `start` to `end` is within the limits.
fn Stretch.between(self, low: Int, high: Int, start: Int, end: Int) -> Stretch? {
  claim every point: Fraction {
    (result is some(kept) and kept.has(point))
      == (@has(point) and is_between(low, high, start, end, point))
  }

  claim if result is some(kept) { kept.has(kept.first) }

  not_below = try @cut(start - low, end - low)
  not_below.cut(high - start, high - end)
}

// Cuts off whatever is beyond one edge of a box. `start` and `end` say how far inside that edge the
// segment's ends are, and are negative outside it.
fn Stretch.cut(self, start: Int, end: Int) -> Stretch? {
  claim every point: Fraction {
    (result is some(kept) and kept.has(point))
      == (@has(point) and start * point.whole + (end - start) * point.part >= 0)
  }

  claim if result is some(kept) { kept.has(kept.first) }

  if start < 0 and end < 0 { return none }

  var first = @first, last = @last
  if start < 0 {
    entry = Fraction { part: -start, whole: end - start }
    if first.is_at_most(entry) { first = entry }
  } else if end < 0 {
    exit = Fraction { part: start, whole: start - end }
    if exit.is_at_most(last) { last = exit }
  }

  if first.is_at_most(last) { Stretch { first, last } } else { none }
}

// A search may skip a segment whose bounds don't overlap its box.
pub proof fn bounds_hide_no_crossing(segment: Segment, point: Fraction, box: Bounds) {
  claim if is_inside(segment, point, box) { Bounds.around(segment).overlaps(box) }
}

// Returns when the bird reaches `point`, rounded up to a microsecond.
pub fn time_at(segment: Segment, point: Fraction) -> Moment {
  spec flight = segment.end.time.micros() - segment.start.time.micros()
  spec flown = result.micros() - segment.start.time.micros()
  claim (flown - 1) * point.whole < flight * point.part <= flown * point.whole

  // Rounding never takes it outside the flight.
  claim segment.start.time <= result <= segment.end.time

  span = (segment.end.time - segment.start.time).micros()
  elapsed = span.mul_div(point.part, point.whole, :ceiling) else panic("a fraction is at most 1")
  segment.start.time + 1us * elapsed
}
