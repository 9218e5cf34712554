// Boxes in space and time.
import ./position { Latitude, Segment, Unwrapped }

// Every edge is included.
pub data Bounds {
  since: Moment,
  until: Moment,
  south: Latitude,
  north: Latitude,
  west: Unwrapped,
  east: Unwrapped,
}

pub fn Bounds.around(segment: Segment) -> Bounds {
  Bounds {
    since: segment.start.time,
    until: segment.end.time,
    south: min(segment.start.lat, segment.end.lat),
    north: max(segment.start.lat, segment.end.lat),
    west: min(segment.start.lon, segment.end_lon()),
    east: max(segment.start.lon, segment.end_lon()),
  }
}

pub fn Bounds.union(self, other: Bounds) -> Bounds {
  // A search that would reach either box also reaches their union.
  claim every wanted: Bounds {
    if @overlaps(wanted) or other.overlaps(wanted) { result.overlaps(wanted) }
  }

  Bounds {
    since: min(@since, other.since),
    until: max(@until, other.until),
    south: min(@south, other.south),
    north: max(@north, other.north),
    west: min(@west, other.west),
    east: max(@east, other.east),
  }
}

pub fn Bounds.overlaps(self, other: Bounds) -> Bool {
  in_time = @since <= other.until and other.since <= @until
  in_latitude = @south <= other.north and other.south <= @north
  in_longitude = @west <= other.east and other.west <= @east
  in_time and in_latitude and in_longitude
}
