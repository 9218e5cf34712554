import system { FakeDisk }
import ./position { Degrees }
import ./region
import ./samples { at, blank_pages }

with Fs, Disk, FileInfo, FileControl = FakeDisk.new()

type FewBirds = Int where 0 <= it <= 2
type Small = Int where -1 <= it <= 1

data Step { update: Update, bird: FewBirds, places: List<(Small, Small, Small)> }

fn Withdrawn.all_of(self, pages: Pager, bird: BirdId) -> List<Position> {
  var listed = List<Position>()
  @list(pages, bird, position => listed.push(position))
  listed
}

test "the tree matches a set, and loses no page" (steps: List<Step>) {
  var pages = blank_pages(), tree = Withdrawn(none, 2, 3), sets = List.filled(3, Set<Position>())
  for step in steps {
    positions = step.places.map(((time, lat, lon)) => at(time, Degrees(lat), Degrees(lon)))
    edit set = sets[step.bird]
    expect tree.among(pages, step.bird, positions) == set.intersection(Set.of(positions))

    tree.update(edit pages, step.update, step.bird, positions)
    match step.update {
      :insert => set.extend(positions)
      :remove => set.remove_all(Set.of(positions))
    }
  }

  for bird, set in sets {
    contents = tree.contents(pages)
    expect contents.birds.has(bird) == not set.is_empty()
    expect contents.page_count + pages.count_free() == pages.page_count - 2
    expect tree.all_of(pages, bird)
      == set.keys().sorted_by(position => (position.time, position.lat, position.lon))
    tree.update(edit pages, :remove, bird, set.keys())
  }

  expect tree.is_empty() and pages.count_free() == pages.page_count - 2
}

type Fault = wrong_first_key | repeated_key | wrong_level

test "a node that doesn't fit its place is noticed" {
  var pages = blank_pages(), tree = Withdrawn(none, 2, 3)
  tree.update(edit pages, :insert, 0, List.filled_by(12, time => at(time, 0, 0)))

  // This is the last node below the root's first child, so only the root knows where it has to end.
  root = pages.load<Node>(tree.root else panic("the tree isn't empty"))
  page = root.load_child(pages, 0).children[2]
  var node = pages.load<Node>(page)
  match each(Fault.all) {
    :wrong_first_key => node.keys[0].lat = 1
    :repeated_key => node.keys[1] = root.keys[1]
    :wrong_level => node = Node { ..node, level: 1, children: [page, page] }
  }

  pages.store(page, node)
  var damage: Damaged? = none
  _ = tree.contents(pages) catch Damaged(found) { damage = found }
  expect damage == misplaced(page)
}

test "the largest nodes fit in a page" {
  var pages = blank_pages()
  keys = keys_of(1 << 56, List.filled_by(max_capacity, index => Position {
    time: region.earliest + 1s * index,
    lat: -90,
    lon: -180,
  }))

  children = List.filled(spatial.max_fanout, PageId(1 << 56))
  node = each(
    Node { level: 0, keys, children: [] },
    Node { level: 1 << 56, keys: keys[..children.size], children },
  )
  pages.store(pager.root_page, node)
  expect pages.load<Node>(pager.root_page) == node
}
