// Keeps a chain linked when one of its leaves outgrows its page.
import ./directory
import ./leaf { Capacity, Filling, Leaf }
import ./pager { PageId, Pager }
import ./position { Position }

// One of the leaves that take the place of one that has grown, and its page.
pub data Part { page: PageId, leaf: Leaf }

// Cuts the leaf at `page` into parts that fit, and allocates their pages. It stores nothing.
pub fn divide(edit pages: Pager, page: PageId, grown: Leaf, capacity: Capacity) -> List<Part> {
  // The parts hold the same positions in the same order.
  claim if succeeds {
    result.flat_map(part => part.leaf.positions) == grown.positions
  }

  claim if succeeds {
    every part in result {
      part.leaf.bird == grown.bird and part.leaf.positions.size <= capacity
    }
  }

  // They take the leaf's place in its chain, and are linked to each other both ways.
  claim if succeeds {
    result.size > 0 and result[0].page == page and result[0].leaf.previous == grown.previous
  }

  claim if succeeds { result[result.size - 1].leaf.next == grown.next }
  claim if succeeds {
    every i in 1..result.size {
      result[i - 1].leaf.next == result[i].page and result[i].leaf.previous == result[i - 1].page
    }
  }

  // Each but the first has a newly allocated page to itself. Only allocating those can fail.
  claim if succeeds {
    every i in 1..result.size {
      is_allocated(result[i].page) and every j in 1..i { result[j].page != result[i].page }
    }
  }

  claim if succeeds { Pager.allocate.calls.size == result.size - 1 }
  claim if fails { Pager.allocate failed _ }

  filling = if grown.next is none { Filling.packed } else { Filling.even }
  bundles = leaf.split(grown.positions, capacity, filling)
  var homes: List<PageId> = [page]
  for count in 1..bundles.size {
    invariant homes.size == count and homes[0] == page
    invariant every i in 1..homes.size {
      is_allocated(homes[i])
        and pages.allocated.has(homes[i])
        and every j in 1..i { homes[j] != homes[i] }
    }

    homes.push(pages.allocate())
  }

  var parts = List<Part>()
  for index, positions in bundles {
    invariant parts.size == index
    invariant every i, part in parts {
      part.page == homes[i]
        and part.leaf.bird == grown.bird
        and part.leaf.positions.size <= capacity
        and part.leaf.previous == (homes.get(i - 1) else grown.previous)
        and part.leaf.next == (homes.get(i + 1) else grown.next)
    }

    parts.push(Part {
      page: homes[index],
      leaf: Leaf {
        bird: grown.bird,
        positions,
        previous: homes.get(index - 1) else grown.previous,
        next: homes.get(index + 1) else grown.next,
        parent: if index == 0 { grown.parent } else { none },
      },
    })
  }

  parts
}

spec fn is_allocated(page: PageId) -> Bool { Pager.allocate returned page }

pub fn Part.entry(self) -> directory.Entry {
  directory.Entry { bird: @leaf.bird, since: @leaf.positions[0].time, page: @page }
}

// `following` is the position after all of the parts.
pub fn position_after_part(parts: [Part], index: Size, following: Position?) -> Position? {
  claim result
    == if index + 1 < parts.size { some(parts[index + 1].leaf.positions[0]) } else { following }

  parts.get(index + 1)?.leaf.positions.first() else following
}

pub fn link_back(edit pages: Pager, page: PageId, previous: PageId?) {
  // The link is all that changes.
  claim if succeeds {
    last Pager.load<Leaf>(page: page) returned was
      and last Pager.store<Leaf>(_, page, Leaf { ..was, previous }) returned _
  }

  pages.store(page, Leaf { ..pages.load<Leaf>(page), previous })
}
