// An R-tree of the leaves' bounds in space and time. Leaves and nodes point to their parents, so a
// leaf that was reached along its chain can be updated without a search.
import bytes { Bytes }
import ./bounds { Bounds }
import ./leaf { Leaf }
import ./packing { Child }
import ./pager { Damaged, PageId, Pager }
import ./region { Region }

// The most children that are sure to fit in a page.
pub const max_fanout = 64

pub type Fanout = Int where 3 <= it <= max_fanout

// The children of level 0 are leaves.
data Node is Bytes { level: Size, children: List<Child>, parent: PageId? = none }
  where children.size > 0

pub type SpatialTree { fanout: Fanout, root: PageId? = none }
pub SpatialTree is Bytes

pub fn SpatialTree.new(fanout: Fanout) -> SpatialTree { SpatialTree { fanout } }

// Returns the leaves whose bounds overlap the region.
pub fn SpatialTree.search(self, pages: Pager, region: Region) -> List<Child> {
  // It reads the root, and in no node that it reads does it pass over a child that overlaps.
  claim if succeeds and @root is some(root) { Pager.load<Node>(page: root) returned _ }
  claim if succeeds {
    every Pager.load<Node>(_, _) returned node { node.is_searched(region, result) }
  }

  var found = List<Child>()
  if @root is some(root) { pages.load<Node>(root).search(pages, region, edit found) }
  found
}

// Says whether each child that overlaps the region has been found, or if it's a node, read.
spec fn Node.is_searched(self, region: Region, found: [Child]) -> Bool {
  every child in @children {
    not region.overlaps(child.bounds)
      or if @level == 0 { found.has(child) } else { Pager.load<Node>(page: child.page) returned _ }
  }
}

fn Node.search(self, pages: Pager, region: Region, edit found: List<Child>) {
  claim every child in old found { found.has(child) }
  claim if succeeds { @is_searched(region, found) }
  claim if succeeds {
    every Pager.load<Node>(_, _) returned node { node.is_searched(region, found) }
  }

  for child in @children {
    if not region.overlaps(child.bounds) { continue }
    if @level == 0 {
      found.push(child)
    } else {
      @load_child(pages, child.page).search(pages, region, edit found)
    }
  }
}

spec fn differ_only_in_parent(one: Leaf, other: Leaf) -> Bool {
  one.positions == other.positions
    and (one.bird, one.previous, one.next) == (other.bird, other.previous, other.next)
}

// Says whether this is the leaf that was just read from `page`, apart from its parent.
spec fn is_reparented(page: PageId, leaf: Leaf) -> Bool {
  last Pager.load<Leaf>(page: page) returned was and differ_only_in_parent(leaf, was)
}

// Where a changed leaf is filed. It may fit better elsewhere, but each move can split a node, and
// nodes aren't merged. So a change that can be made and undone forever has to leave it where it is.
pub type Placement = best_fit | same_parent

// Stores a new or changed leaf, and files it under its bounds.
pub fn SpatialTree.put(
  edit self,
  edit pages: Pager,
  page: PageId,
  take leaf: Leaf,
  bounds: Bounds,
  placement: Placement = :best_fit,
) {
  // The leaf is stored, and the tree changes nothing in this or any other leaf but its parent.
  claim if succeeds {
    any Pager.store<Leaf>(_, written, stored) returned _ {
      written == page and differ_only_in_parent(stored, leaf)
    }
  }

  claim before Pager.store<Leaf>(_, written, stored) {
    (written == page and differ_only_in_parent(stored, leaf)) or is_reparented(written, stored)
  }

  (parent, node) = @choose_parent(edit pages, Child { bounds, page }, leaf.parent, placement)
  leaf.parent = parent
  pages.store(page, leaf)
  @save(edit pages, parent, node)
}

// Forgets the leaf or the node at `page`, and frees each node that's left empty.
pub fn SpatialTree.remove(edit self, edit pages: Pager, page: PageId, parent: PageId?) {
  claim before Pager.store<Leaf>(_, written, stored) { is_reparented(written, stored) }

  parent_page = parent else fail Damaged { page, problem: "it has no parent" }
  var node = pages.load<Node>(parent_page)
  slot = node.slot_of(page)
  if node.children.size > 1 {
    _ = node.children.remove(slot)
    return @save(edit pages, parent_page, node)
  }

  pages.free(parent_page)
  if @root == parent_page { @root = none } else { @remove(edit pages, parent_page, node.parent) }
}

// Returns the page that should hold the leaf's bounds, and its node with those bounds in it. An
// only child never leaves its parent.
fn SpatialTree.choose_parent(
  edit self,
  edit pages: Pager,
  leaf: Child,
  old_parent: PageId?,
  placement: Placement,
) -> (PageId, Node) {
  if old_parent is some(old_page) {
    var old_node = pages.load<Node>(old_page)
    slot = old_node.slot_of(leaf.page)
    if placement is :same_parent or old_node.children.size == 1 {
      old_node.children[slot] = leaf
      return (old_page, old_node)
    }

    _ = old_node.children.remove(slot)
    @save(edit pages, old_page, old_node)
  }

  var page = @root else return (pages.allocate(), Node { level: 0, children: [leaf] })
  var node = pages.load<Node>(page)
  while node.level > 0 {
    page = packing.best_fit(node.children, leaf.bounds).page
    node = node.load_child(pages, page)
  }

  node.children.push(leaf)
  (page, node)
}

// Stores a node, splits it if it's too full, and brings its ancestors up to date.
fn SpatialTree.save(edit self, edit pages: Pager, page: PageId, take node: Node) {
  claim before Pager.store<Leaf>(_, written, stored) { is_reparented(written, stored) }

  if node.parent is some(parent_page) {
    var parent = load_at_level(pages, parent_page, node.level + 1)
    slot = parent.slot_of(page)
    parts = @store_or_split(edit pages, page, node)
    parent.children[slot] = parts[0]
    parent.children.extend(parts[1..])
    @save(edit pages, parent_page, parent)
  } else if node.children.size > @fanout {
    (root, level) = (pages.allocate(), node.level + 1)
    node.parent = root
    children = @store_or_split(edit pages, page, node)
    @save(edit pages, root, Node { level, children })
  } else {
    pages.store(page, node)
    @root = page
  }
}

// Returns what stands for this node in its parent now: one child, or two if it was split.
fn SpatialTree.store_or_split(self, edit pages: Pager, page: PageId, node: Node) -> List<Child> {
  if node.children.size <= @fanout { return [store(edit pages, page, node)] }

  (kept, moved) = packing.split(node.children)
  sibling = pages.allocate()
  for child in moved {
    if node.level == 0 {
      pages.store(child.page, Leaf { ..pages.load<Leaf>(child.page), parent: sibling })
    } else {
      pages.store(child.page, Node { ..pages.load<Node>(child.page), parent: sibling })
    }
  }

  [
    store(edit pages, page, Node { ..node, children: kept }),
    store(edit pages, sibling, Node { ..node, children: moved }),
  ]
}

fn store(edit pages: Pager, page: PageId, node: Node) -> Child {
  pages.store(page, node)
  Child { bounds: packing.bounds_of(node.children), page }
}

fn Node.slot_of(self, page: PageId) -> Size {
  @children.find_where(child => child.page == page)
    else fail Damaged { page, problem: "its parent doesn't list it" }
}

fn Node.load_child(self, pages: Pager, page: PageId) -> Node {
  load_at_level(pages, page, @level - 1)
}

fn load_at_level(pages: Pager, page: PageId, level: Int) -> Node {
  node = pages.load<Node>(page)
  if node.level != level {
    fail Damaged { page, problem: "it's at the wrong level of the spatial tree" }
  }

  node
}

// What the tree says about one leaf.
pub data Filing { bounds: Bounds, parent: PageId? }

pub data Contents { node_pages: List<PageId> = [], leaves: List<(PageId, Filing)> = [] }

// Returns all that the tree holds, and fails if a node and its parent disagree.
pub fn SpatialTree.contents(self, pages: Pager) -> Contents {
  var contents = Contents {}
  if @root is some(root) {
    collect(pages, root, pages.load<Node>(root), none, edit contents)
  }

  contents
}

fn collect(pages: Pager, page: PageId, node: Node, parent: PageId?, edit contents: Contents) {
  if node.parent != parent { fail Damaged { page, problem: "it names the wrong parent" } }

  contents.node_pages.push(page)
  for child in node.children {
    if node.level == 0 {
      contents.leaves.push((child.page, Filing { bounds: child.bounds, parent: page }))
      continue
    }

    below = node.load_child(pages, child.page)
    if packing.bounds_of(below.children) != child.bounds {
      fail Damaged { page, problem: "it has the wrong bounds for a child" }
    }

    collect(pages, child.page, below, page, edit contents)
  }
}
