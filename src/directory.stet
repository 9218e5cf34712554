// A B+ tree that finds the leaf where a bird's position at some time belongs, so that a late
// position needn't walk the chain.
import bytes { Bytes }
import ./pager { Damaged, PageId, Pager }
import ./roster { BirdId }

// The most entries that are sure to fit in a page.
pub const max_fanout = 148

pub type Fanout = Int where 3 <= it <= max_fanout

// The leaf or the node at `page` covers this bird from this time, up to the next entry.
pub data Entry { bird: BirdId, since: Moment, page: PageId }

// The entries of level 0 point to the leaves of chains.
data Node is Bytes { level: Size, entries: List<Entry> } where entries.size > 0

pub type Directory { fanout: Fanout, root: PageId? = none }
pub Directory is Bytes

pub fn Directory.new(fanout: Fanout) -> Directory { Directory { fanout } }

// Returns the page of the bird's last entry that starts at or before `time`.
pub fn Directory.find(self, pages: Pager, bird: BirdId, time: Moment) -> PageId? {
  var node = pages.load<Node>(try @root)
  loop {
    entry = try node.entries.get(node.count_up_to(bird, time) - 1)
    if node.level == 0 {
      return if entry.bird == bird { entry.page } else { none }
    }

    node = node.load_child(pages, entry.page)
  }
}

pub fn Directory.insert(edit self, edit pages: Pager, entry: Entry) {
  root = @root else return @add_root(edit pages, Node { level: 0, entries: [entry] })
  node = pages.load<Node>(root)
  level = node.level + 1
  entries = @insert_below(edit pages, root, node, entry)
  if entries.size > 1 { @add_root(edit pages, Node { level, entries }) }
}

fn Directory.add_root(edit self, edit pages: Pager, node: Node) {
  page = pages.allocate()
  pages.store(page, node)
  @root = page
}

// Returns what stands for this node in its parent now: one entry, or two if it was split.
fn Directory.insert_below(
  self,
  edit pages: Pager,
  page: PageId,
  take node: Node,
  entry: Entry,
) -> List<Entry> {
  place = node.count_up_to(entry.bird, entry.since)
  if node.level == 0 {
    node.entries.insert(place, entry)
  } else {
    slot = max(place - 1, 0)  // An entry that's before all others goes into the first child.
    child = node.entries[slot].page
    replacements = @insert_below(edit pages, child, node.load_child(pages, child), entry)
    node.entries[slot] = replacements[0]
    if replacements is [_, sibling] { node.entries.insert(slot + 1, sibling) }
  }

  if node.entries.size <= @fanout { return [save(edit pages, page, node)] }

  upper = Node { level: node.level, entries: node.entries.split_off(node.entries.size / 2) }
  upper_page = pages.allocate()
  [save(edit pages, page, node), save(edit pages, upper_page, upper)]
}

// A node is freed once it's empty, and isn't merged with another before that.
pub fn Directory.remove(edit self, edit pages: Pager, entry: Entry) {
  root = @root else fail unlisted(entry)
  if remove_below(edit pages, root, pages.load<Node>(root), entry) is none { @root = none }
}

// Returns what stands for this node in its parent now, or none if the node is gone.
fn remove_below(edit pages: Pager, page: PageId, node: Node, entry: Entry) -> Entry? {
  slot = node.count_up_to(entry.bird, entry.since) - 1
  found = node.entries.get(slot) else fail unlisted(entry)
  var entries = node.entries
  if node.level == 0 {
    if found != entry { fail unlisted(entry) }
    _ = entries.remove(slot)
  } else {
    match remove_below(edit pages, found.page, node.load_child(pages, found.page), entry) {
      some(replacement) => entries[slot] = replacement
      none => _ = entries.remove(slot)
    }
  }

  if not entries.is_empty() { return save(edit pages, page, Node { ..node, entries }) }

  pages.free(page)
  none
}

fn unlisted(entry: Entry) -> Damaged {
  Damaged { page: entry.page, problem: "the directory doesn't lead to it" }
}

fn save(edit pages: Pager, page: PageId, node: Node) -> Entry {
  pages.store(page, node)
  Entry { ..node.entries[0], page }
}

fn Node.count_up_to(self, bird: BirdId, time: Moment) -> Size {
  @entries.partition_point(entry => (entry.bird, entry.since) <= (bird, time))
}

fn Node.load_child(self, pages: Pager, page: PageId) -> Node {
  child = pages.load<Node>(page)
  if child.level != @level - 1 {
    fail Damaged { page, problem: "it's at the wrong level of the directory" }
  }

  child
}

// All that a directory holds. The entries are in the tree's order.
pub data Contents { node_pages: List<PageId> = [], entries: List<Entry> = [] }

pub fn Directory.contents(self, pages: Pager) -> Contents {
  var contents = Contents {}
  if @root is some(root) { collect(pages, root, pages.load<Node>(root), edit contents) }
  contents
}

fn collect(pages: Pager, page: PageId, node: Node, edit contents: Contents) {
  contents.node_pages.push(page)
  if node.level == 0 { return contents.entries.extend(node.entries) }
  for entry in node.entries {
    collect(pages, entry.page, node.load_child(pages, entry.page), edit contents)
  }
}
