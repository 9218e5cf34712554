// What a search asks about: an area of the globe during a period.
import ./bounds { Bounds }
import ./clip { Fraction, Stretch }
import ./position { Degrees, Latitude, Longitude, Segment, Unwrapped }

// It runs eastward from `west` to `east`, and so spans the antimeridian if `east` is the smaller.
pub data Area { west: Longitude, south: Latitude, east: Longitude, north: Latitude }
  where south <= north

pub Area is Shown, FromText {
  misfit = "must be WEST,SOUTH,EAST,NORTH in degrees, with SOUTH at most NORTH"

  fn text(self) -> Text { "{@west},{@south},{@east},{@north}" }

  fn read(text: Str) -> Area? {
    edges = text.split(',').map(edge => edge.trim())
    if edges.size != 4 { return none }

    (west, east) = (try position.parse_longitude(edges[0]), try position.parse_longitude(edges[2]))
    (south, north) = (try position.parse_latitude(edges[1]), try position.parse_latitude(edges[3]))
    if south <= north { Area { west, south, east, north } } else { none }
  }
}

// Says whether the area has this meridian, by either of its names.
spec fn Area.spans(self, lon: Unwrapped) -> Bool {
  @has_longitude(lon) or @has_longitude(lon + 360) or @has_longitude(lon - 360)
}

spec fn Area.has_longitude(self, lon: Degrees) -> Bool {
  if @west <= @east { @west <= lon <= @east } else { @west <= lon <= 180 or -180 <= lon <= @east }
}

// Both ends are included.
pub data Period { since: Moment = earliest, until: Moment = latest } where since <= until

// These are beyond any time that RFC 3339 can write.
pub const earliest = Moment.from_seconds(-500_000_000_000)
pub const latest = Moment.from_seconds(500_000_000_000)

// A segment's longitudes are unwrapped, so the area is repeated for each turn of the globe that a
// segment could reach. The boxes are in order from west to east, and don't touch.
pub type Region { pub readonly boxes: List<Bounds> }

pub fn Region.new(area: Area, period: Period = Period {}) -> Region {
  // The boxes cover the area's longitudes and no others, wherever a segment can reach.
  claim every lon: Unwrapped {
    if -360 <= lon <= 360 {
      result.boxes.any(copied => copied.west <= lon <= copied.east) == area.spans(lon)
    }
  }

  claim every copied in result.boxes {
    (copied.south, copied.north, copied.since, copied.until)
      == (area.south, area.north, period.since, period.until)
  }

  box = Bounds {
    since: period.since,
    until: period.until,
    south: area.south,
    north: area.north,
    west: area.west,
    east: if area.east < area.west { area.east + 360 } else { area.east },
  }

  // Copies of a band around the whole globe would touch, and would cut one crossing in two.
  if box.east - box.west == 360 {
    return Region { boxes: [Bounds { ..box, west: -360, east: 360 }] }
  }

  turns: List<Degrees> = [-720, -360, 0, 360]
  Region {
    boxes: turns.map(turn => Bounds { ..box, west: box.west + turn, east: box.east + turn }),
  }
}

pub fn Region.overlaps(self, bounds: Bounds) -> Bool {
  claim result == any box in @boxes { bounds.overlaps(box) }

  @boxes.any(box => bounds.overlaps(box))
}

// A search never skips bounds that contain a flight through the region.
pub proof fn pruning_hides_no_crossing(
  region: Region,
  bounds: Bounds,
  segment: Segment,
  point: Fraction,
) {
  require bounds.contains(Bounds.around(segment))
  claim every box in region.boxes {
    if clip.is_inside(segment, point, box) { region.overlaps(bounds) }
  } by {
    clip.bounds_hide_no_crossing(segment, point, box)
  }
}

// Returns the parts of the segment that are inside the region, in the order that they're flown.
// There can be two, if the area is so wide that the bird leaves by one side and enters by the
// other.
pub fn Region.stretches(self, segment: Segment) -> List<Stretch> {
  claim every point: Fraction {
    result.any(stretch => stretch.has(point))
      == @boxes.any(box => clip.is_inside(segment, point, box))
  }

  var found = @boxes.filter_map(box => clip.clip(segment, box))
  if segment.end_lon() < segment.start.lon { found.reverse() }
  found
}
