import system { FakeDisk }
import ./region
import ./samples { at, blank_pages, minute }

test "a late position replaces one segment with two" {
  (first, late, last) = (at(0, 0, 0), at(5, 9, 9), at(10, 1, 1))
  leaf = Leaf { bird: 0, positions: merge([first, last], [late]) }
  expect leaf.segment(0, none, 1h).end == late
  expect leaf.segment(1, none, 1h).end == last
}

test "a repeated position is kept once" {
  expect merge([at(0, 1, 1)], [at(0, 1, 1), at(5, 2, 2), at(5, 2, 2)]) == [at(0, 1, 1), at(5, 2, 2)]
}

test "two places at one time are refused" {
  expect merge([at(5, 1, 1)], [at(5, 1, 2)]) fails Conflict { .. }
  expect merge([], [at(5, 1, 1), at(5, 2, 1)]) fails Conflict { .. }
}

test "a leaf's bounds reach the next leaf, unless a silence separates them" {
  leaf = Leaf { bird: 0, positions: [at(0, 2, 2), at(10, 1, 3)] }
  own = Bounds { since: minute(0), until: minute(10), south: 1, north: 2, west: 2, east: 3 }
  expect leaf.bounds(at(70, 9, 3), 1h) == Bounds { ..own, until: minute(70), north: 9 }
  expect leaf.bounds(at(71, 9, 3), 1h) == own
}

test "a split packs its leaves, or shares the positions evenly" {
  positions = List.filled_by(9, index => at(index, 0, 0))
  expect split(positions, 4, :packed).map(bundle => bundle.size) == [4, 4, 1]
  expect split(positions, 4, :even).map(bundle => bundle.size) == [3, 3, 3]
  expect split(positions, 9, each(Filling.all)).size == 1
}

test "the largest leaf fits in a page" with Fs, Disk, FileInfo, FileControl = FakeDisk.new() {
  var pages = blank_pages()
  positions = List.filled_by(max_capacity, index => Position {
    time: region.earliest + 1s * index,
    lat: -90,
    lon: -180,
  })

  leaf = Leaf { bird: 1 << 56, positions, previous: 1 << 56, next: 1 << 56, parent: 1 << 56 }
  pages.store(pager.root_page, leaf)
  expect pages.load<Leaf>(pager.root_page) == leaf
}
