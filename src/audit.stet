// Reads a whole store, and checks that its chains and its trees agree with each other.
import ./chain { PagedLeaf, head_time }
import ./directory
import ./flight_store { Store }
import ./pager { Damaged, PageId }
import ./roster { BirdId }
import ./spatial { Filing }

pub data Summary { birds: Size, positions: Size, leaves: Size, pages: Size }

// What the trees ought to hold, going by the chains.
data Expected {
  entries: List<directory.Entry> = [],
  filings: Map<PageId, Filing> = Map(),
  positions: Size = 0,
}

// Fails with the first damage that it finds.
pub fn check(store: Store) -> Summary {
  withdrawn = store.withdrawn.contents(store.pages)
  if withdrawn.birds.any(bird => bird >= store.roster.names.size) {
    fail Damaged { page: pager.root_page, problem: "a withdrawn position belongs to no bird" }
  }

  // A bird that has nothing withdrawn has to have a chain.
  var expected = Expected {}, birds = 0
  for bird in 0..store.roster.names.size {
    if withdrawn.birds.has(bird) and not store.has_chain(bird) { continue }
    follow_chain(store, bird, edit expected)
    birds += 1
  }

  listed = store.directory.contents(store.pages)
  if listed.entries != expected.entries {
    fail Damaged { page: pager.root_page, problem: "its directory doesn't match the chains" }
  }

  filed = store.spatial.contents(store.pages)
  for (page, filing) in filed.leaves {
    if expected.filings.swap_remove(page) != filing {
      fail Damaged { page, problem: "the spatial tree has it filed wrongly" }
    }
  }

  if expected.filings.keys().first() is some(page) {
    fail Damaged { page, problem: "it's missing from the spatial tree" }
  }

  leaves = expected.entries.size
  used = pager.root_page
    + 1
    + store.pages.ledger.page_count()
    + store.pages.count_free()
    + store.roster.pages.size
    + listed.node_pages.size
    + filed.node_pages.size
    + withdrawn.page_count
    + leaves
  if used != store.pages.page_count {
    fail Damaged { page: pager.root_page, problem: "it doesn't lead to every page" }
  }

  Summary { birds, positions: expected.positions, leaves, pages: used }
}

// Reading a leaf checks the order of its positions, and `leaf_after` checks the order of the
// leaves. Each key is worked out here, so that a slip in `PagedLeaf.entry` would be noticed.
fn follow_chain(store: Store, bird: BirdId, edit expected: Expected) {
  var PagedLeaf { page, leaf } = store.leaf_for(bird, head_time)
  var previous: PageId? = none
  loop {
    if leaf.previous != previous {
      fail Damaged { page, problem: "it links back to the wrong leaf" }
    }

    since = if previous is none { head_time } else { leaf.positions[0].time }
    if store.directory.find(store.pages, bird, since) != page {
      fail Damaged { page, problem: "the directory doesn't lead to it" }
    }

    if not store.withdrawn.among(store.pages, bird, leaf.positions).is_empty() {
      fail Damaged { page, problem: "it has a position that's both in use and withdrawn" }
    }

    next = store.leaf_after(leaf)
    bounds = leaf.bounds(next?.positions.first(), store.settings.max_silence)
    expected.entries.push(directory.Entry { bird, since, page })
    expected.filings[page] = Filing { bounds, parent: leaf.parent }
    expected.positions += leaf.positions.size

    previous = page
    page = leaf.next else return
    leaf = next else panic("a leaf that links onward has a leaf after it")
  }
}
