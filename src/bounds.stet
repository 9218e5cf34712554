// Boxes in space and time.
import ./position { Latitude, Segment, Unwrapped }

// Every edge is included.
pub data Bounds {
  since: Moment,
  until: Moment,
  south: Latitude,
  north: Latitude,
  west: Unwrapped,
  east: Unwrapped,
}

pub fn Bounds.around(segment: Segment) -> Bounds {
  Bounds {
    since: segment.start.time,
    until: segment.end.time,
    south: min(segment.start.lat, segment.end.lat),
    north: max(segment.start.lat, segment.end.lat),
    west: min(segment.start.lon, segment.end_lon()),
    east: max(segment.start.lon, segment.end_lon()),
  }
}

pub fn Bounds.union(self, other: Bounds) -> Bounds {
  claim result.contains(self) and result.contains(other)

  Bounds {
    since: min(@since, other.since),
    until: max(@until, other.until),
    south: min(@south, other.south),
    north: max(@north, other.north),
    west: min(@west, other.west),
    east: max(@east, other.east),
  }
}

pub fn Bounds.overlaps(self, other: Bounds) -> Bool {
  in_time = @since <= other.until and other.since <= @until
  in_latitude = @south <= other.north and other.south <= @north
  in_longitude = @west <= other.east and other.west <= @east
  in_time and in_latitude and in_longitude
}

pub spec fn Bounds.contains(self, other: Bounds) -> Bool {
  in_time = @since <= other.since and other.until <= @until
  in_latitude = @south <= other.south and other.north <= @north
  in_longitude = @west <= other.west and other.east <= @east
  in_time and in_latitude and in_longitude
}

// A search that would reach a box also reaches every box around it.
pub proof fn outer_bounds_hide_nothing(outer: Bounds, inner: Bounds, wanted: Bounds) {
  claim if outer.contains(inner) and inner.overlaps(wanted) { outer.overlaps(wanted) }
}
