import ./samples { at, flight }

test "a silence of exactly the limit is joined, and a longer one isn't" {
  start = at(0, 1, 1)
  end = at(60, 2, 2)
  expect Segment(start, end, 1h).end == end
  expect Segment(start, end, 1h - 1us).end == start
  expect Segment(start, none, 1h).end == start
}

test "a segment goes the short way round" {
  expect flight(at(0, 0, 179), at(1, 0, -179)).end_lon() == 181
  expect flight(at(0, 0, -179), at(1, 0, 179)).end_lon() == -181
}

test "between opposite longitudes, a segment doesn't cross the antimeridian" {
  expect flight(at(0, 0, 90), at(1, 0, -90)).end_lon() == -90
  expect flight(at(0, 0, -90), at(1, 0, 90)).end_lon() == 90
}
