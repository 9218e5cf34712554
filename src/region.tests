import ./samples { at, flight, minute }

fn visits(west: Longitude, east: Longitude, segment: Segment) -> List<(Moment, Moment)> {
  Region(Area { west, south: -1, east, north: 1 })
    .stretches(segment)
    .map(stretch => (clip.time_at(segment, stretch.first), clip.time_at(segment, stretch.last)))
}

const eastbound = flight(at(0, 0, 170), at(20, 0, -170))
const westbound = flight(at(0, 0, -170), at(20, 0, 170))

test "a flight over the antimeridian meets areas on either side of it" {
  expect visits(172, 174, eastbound) == [(minute(2), minute(4))]
  expect visits(-174, -172, eastbound) == [(minute(16), minute(18))]
  expect visits(172, 174, westbound) == [(minute(16), minute(18))]
}

test "a flight over the antimeridian doesn't cross the rest of the globe" {
  expect visits(-160, 160, each(eastbound, westbound)).is_empty()
}

test "an area can span the antimeridian" {
  expect visits(178, -178, each(eastbound, westbound)) == [(minute(8), minute(12))]
}

test "a band around the globe has no seam" {
  expect visits(-180, 180, each(eastbound, westbound)) == [(minute(0), minute(20))]
}

test "a bird can leave a wide area and enter it again in one segment" {
  expect visits(174, 172, eastbound) == [(minute(0), minute(2)), (minute(4), minute(20))]
  expect visits(174, 172, westbound) == [(minute(0), minute(16)), (minute(18), minute(20))]
}

test "180 east and 180 west are the same place" {
  expect visits(-180, -179, Segment(at(5, 0, 180), none, 1h)) == [(minute(5), minute(5))]
  expect visits(179, 180, Segment(at(5, 0, -180), none, 1h)) == [(minute(5), minute(5))]
}
