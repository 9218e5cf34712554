// How leaves make up a chain: the key that the directory has each under, and the links that keep
// them together when one outgrows its page.
import ./directory
import ./leaf { Capacity, Filling, Leaf }
import ./pager { PageId, Pager }
import ./position { Position }
import ./region

// A leaf, and the page that it's stored in or is about to be.
pub data PagedLeaf { page: PageId, leaf: Leaf }

// The directory has a chain's first leaf under this time, and every other under that of its first
// position. So only a first leaf can gain a position at its front, and adding changes no key.
pub const head_time = region.earliest

pub fn PagedLeaf.entry(self) -> directory.Entry {
  since = if @leaf.previous is none { head_time } else { @leaf.positions[0].time }
  directory.Entry { bird: @leaf.bird, since, page: @page }
}

// Cuts a leaf into parts that fit, and allocates their pages. It stores nothing.
pub fn divide(edit pages: Pager, grown: PagedLeaf, capacity: Capacity) -> List<PagedLeaf> {
  // The parts hold the same positions in the same order.
  claim if succeeds {
    result.flat_map(part => part.leaf.positions) == grown.leaf.positions
  }

  claim if succeeds {
    every part in result {
      part.leaf.bird == grown.leaf.bird and part.leaf.positions.size <= capacity
    }
  }

  // They take the leaf's place in its chain, and are linked to each other both ways.
  claim if succeeds {
    result.size > 0
      and result[0].page == grown.page
      and result[0].leaf.previous == grown.leaf.previous
  }

  claim if succeeds { result[result.size - 1].leaf.next == grown.leaf.next }
  claim if succeeds {
    every i in 1..result.size {
      result[i - 1].leaf.next == result[i].page and result[i].leaf.previous == result[i - 1].page
    }
  }

  // Each but the first has a newly allocated page to itself. Only allocating those can fail.
  claim if succeeds {
    every i in 1..result.size {
      is_allocated(result[i].page) and every j in 1..i { result[j].page != result[i].page }
    }
  }

  claim if succeeds { Pager.allocate.calls.size == result.size - 1 }
  claim if fails { Pager.allocate failed _ }

  filling = if grown.leaf.next is none { Filling.packed } else { Filling.even }
  bundles = leaf.split(grown.leaf.positions, capacity, filling)
  var part_pages: List<PageId> = [grown.page]
  for count in 1..bundles.size {
    invariant part_pages.size == count and part_pages[0] == grown.page
    invariant every i in 1..part_pages.size {
      is_allocated(part_pages[i])
        and pages.allocated.has(part_pages[i])
        and every j in 1..i { part_pages[j] != part_pages[i] }
    }

    part_pages.push(pages.allocate())
  }

  var parts = List<PagedLeaf>()
  for index, positions in bundles {
    invariant parts.size == index
    invariant every i, part in parts {
      part.page == part_pages[i]
        and part.leaf.bird == grown.leaf.bird
        and part.leaf.positions.size <= capacity
        and part.leaf.previous == (part_pages.get(i - 1) else grown.leaf.previous)
        and part.leaf.next == (part_pages.get(i + 1) else grown.leaf.next)
    }

    parts.push(PagedLeaf {
      page: part_pages[index],
      leaf: Leaf {
        bird: grown.leaf.bird,
        positions,
        previous: part_pages.get(index - 1) else grown.leaf.previous,
        next: part_pages.get(index + 1) else grown.leaf.next,
        parent: if index == 0 { grown.leaf.parent } else { none },
      },
    })
  }

  parts
}

spec fn is_allocated(page: PageId) -> Bool { Pager.allocate returned page }

// `following` is the position after all of the parts.
pub fn position_after_part(parts: [PagedLeaf], index: Size, following: Position?) -> Position? {
  claim result
    == if index + 1 < parts.size { some(parts[index + 1].leaf.positions[0]) } else { following }

  parts.get(index + 1)?.leaf.positions.first() else following
}

pub fn link_back(edit pages: Pager, page: PageId, previous: PageId?) {
  // The link is all that changes.
  claim if succeeds {
    last Pager.load<Leaf>(page: page) returned was
      and last Pager.store<Leaf>(_, page, Leaf { ..was, previous }) returned _
  }

  pages.store(page, Leaf { ..pages.load<Leaf>(page), previous })
}
