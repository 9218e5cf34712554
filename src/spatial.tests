import system { FakeDisk }
import ./position { Degrees }
import ./region { Area, Period }
import ./samples { at, blank_pages, minute }

with Fs, Disk, FileInfo, FileControl = FakeDisk.new()

type Coordinate = Int where 0 <= it <= 9
type Corner = (Coordinate, Coordinate, Coordinate)

fn box_at(corner: Corner) -> Bounds {
  (time, lat, lon) = (corner.0, Degrees(corner.1), Degrees(corner.2))
  Bounds {
    since: minute(time),
    until: minute(time + 2),
    south: lat,
    north: lat + 2,
    west: lon,
    east: lon + 2,
  }
}

fn SpatialTree.discard(edit self, edit pages: Pager, page: PageId) {
  @remove(edit pages, page, pages.load<Leaf>(page).parent)
  pages.free(page)
}

type Step = add(Corner) | change(leaf: u8, Corner, Placement) | remove(leaf: u8)

test "a search matches a scan, as leaves are added, changed and removed" (
  steps: List<Step>,
  corner: Corner,
) {
  var pages = blank_pages(), tree = SpatialTree(3), leaves = List<Child>()
  for step in steps {
    match step {
      :add(place) => {
        page = pages.allocate()
        tree.put(edit pages, page, Leaf { bird: 0, positions: [at(0, 0, 0)] }, box_at(place))
        leaves.push(Child { bounds: box_at(place), page })
      }
      :change(choice, place, placement) => if not leaves.is_empty() {
        edit changed = leaves[choice % leaves.size]
        changed.bounds = box_at(place)
        tree.put(
          edit pages,
          changed.page,
          pages.load<Leaf>(changed.page),
          changed.bounds,
          placement,
        )
      }
      :remove(choice) => if not leaves.is_empty() {
        tree.discard(edit pages, leaves.remove(choice % leaves.size).page)
      }
    }
  }

  box = box_at(corner)
  region = Region(
    Area { west: box.west, south: box.south, east: box.east, north: box.north },
    Period { since: box.since, until: box.until },
  )
  expect tree.search(pages, region).sorted_by(found => found.page)
    == leaves.filter(leaf => leaf.bounds.overlaps(box)).sorted_by(leaf => leaf.page)

  filed = tree.contents(pages).leaves
  expect filed.size == leaves.size
  for (page, filing) in filed { expect pages.load<Leaf>(page).parent == filing.parent }

  for leaf in leaves { tree.discard(edit pages, leaf.page) }
  expect tree.root is none and pages.count_free() == pages.page_count - 2
}

test "a split separates two flocks" {
  children = List.filled_by(6, page => Child { bounds: box_at((page, 0, page % 2 * 9)), page })
  (western, eastern) = packing.split(children)
  expect western.map(child => child.page) == [0, 2, 4]
  expect eastern.map(child => child.page) == [1, 3, 5]
}

test "the largest node fits in a page" {
  var pages = blank_pages()
  bounds = Bounds {
    since: region.earliest,
    until: region.latest,
    south: -90,
    north: 90,
    west: -900,
    east: 900,
  }

  children = List.filled(max_fanout, Child { bounds, page: 1 << 56 })
  node = Node { level: 1 << 56, children, parent: 1 << 56 }
  pages.store(pager.root_page, node)
  expect pages.load<Node>(pager.root_page) == node
}
