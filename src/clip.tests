import ./samples { at, flight, minute }

const marsh = Bounds { since: minute(0), until: minute(100), south: 4, north: 6, west: 4, east: 6 }

fn times_inside(segment: Segment, box: Bounds) -> (Moment, Moment)? {
  stretch = try clip(segment, box)
  (time_at(segment, stretch.first), time_at(segment, stretch.last))
}

test "a flight over a box is found, though both of its ends are outside" {
  expect times_inside(flight(at(0, 0, 0), at(100, 10, 10)), marsh) == (minute(40), minute(60))
  expect times_inside(flight(at(0, 10, 5), at(50, 0, 5)), marsh) == (minute(20), minute(30))
}

test "touching a corner counts, and missing it by a centimeter doesn't" {
  expect times_inside(flight(at(0, 8, 0), at(100, 0, 8)), marsh) == (minute(50), minute(50))
  expect times_inside(flight(at(0, 8, 0), at(100, 0, 7.9999999)), marsh) is none
}

test "the bird has to be in the place during the box's time" {
  segment = flight(at(0, 0, 0), at(100, 10, 10))
  expect times_inside(segment, Bounds { ..marsh, until: minute(39) }) is none
  expect times_inside(segment, Bounds { ..marsh, since: minute(55) }) == (minute(55), minute(60))
}

test "a lone position is inside for an instant" {
  expect times_inside(Segment(at(7, 5, 5), none, 1h), marsh) == (minute(7), minute(7))
  expect times_inside(Segment(at(7, 5, 7), none, 1h), marsh) is none
}
