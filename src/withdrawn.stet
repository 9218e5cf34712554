// The positions that are out of use, in a B+ tree of their own, which no search or walk reads. It
// takes a bird's positions many at a time, and reads each node that they lead to once.
import bytes { Bytes }
import ./leaf
import ./pager { Damaged, PageId, Pager }
import ./position { Latitude, Longitude, Position }
import ./roster { BirdId }
import ./spatial

// The most keys that are sure to fit in a page of level 0.
const max_capacity = 144

// The place is part of the key, since one time may have any number of withdrawn positions.
data Key { bird: BirdId, time: Moment, lat: Latitude, lon: Longitude }
Key is Ordered

// Level 0 has the positions. Above it, each key is the first that's below the child beside it.
data Node is Bytes { level: Size, keys: List<Key>, children: List<PageId> }
  where keys.size > 0
    and is_rising(keys)
    and children.size == (if level == 0 { 0 } else { keys.size })

// What stands for a node in its parent.
data Branch { first: Key, page: PageId }

pub type Withdrawn { capacity: leaf.Capacity, fanout: spatial.Fanout, pub readonly root: PageId? }

pub fn Withdrawn.new(root: PageId?, capacity: leaf.Capacity, fanout: spatial.Fanout) -> Withdrawn {
  Withdrawn { capacity: min(capacity, max_capacity), fanout, root }
}

pub fn Withdrawn.is_empty(self) -> Bool { @root is none }

// Returns those of the positions that are withdrawn.
pub fn Withdrawn.among(self, pages: Pager, bird: BirdId, positions: [Position]) -> Set<Position> {
  var found = Set<Position>()
  if @root is some(root) {
    pages.load<Node>(root).find(pages, keys_of(bird, positions), edit found)
  }

  found
}

fn Node.find(self, pages: Pager, wanted: [Key], edit found: Set<Position>) {
  for slot, key in @keys {
    if @level == 0 {
      if has_key(wanted, key) { found.add(key.position()) }
      continue
    }

    share = @share_of(slot, wanted)
    if not share.is_empty() { @load_child(pages, slot).find(pages, share, edit found) }
  }
}

// Passes on the bird's withdrawn positions, by rising time, latitude and longitude.
pub fn Withdrawn.list<E>(self, pages: Pager, bird: BirdId, visit: fn(Position) fails E) {
  if @root is some(root) { pages.load<Node>(root).list(pages, bird, visit) }
}

fn Node.list<E>(self, pages: Pager, bird: BirdId, visit: fn(Position) fails E) {
  for slot, key in @keys {
    if @level == 0 {
      if key.bird == bird { visit(key.position()) }
    } else if key.bird <= bird and (@keys.get(slot + 1) is not some(next) or bird <= next.bird) {
      @load_child(pages, slot).list(pages, bird, visit)
    }
  }
}

pub type Update = insert | remove

pub fn Withdrawn.update(
  edit self,
  edit pages: Pager,
  update: Update,
  bird: BirdId,
  positions: [Position],
) {
  if positions.is_empty() { return }

  keys = keys_of(bird, positions)
  var level = 0, branches = List<Branch>()
  if @root is some(root) {
    node = pages.load<Node>(root)
    level = node.level
    branches = @update_below(edit pages, root, node, update, keys)
  } else {
    branches = @save(edit pages, 0, update.apply([], keys), [])
  }

  while branches.size > 1 {
    level += 1
    branches = @save_branches(edit pages, level, branches)
  }

  @root = branches.first()?.page
}

// Returns the nodes that take this one's place, of which there may be many or none.
fn Withdrawn.update_below(
  self,
  edit pages: Pager,
  page: PageId,
  node: Node,
  update: Update,
  keys: [Key],
) -> List<Branch> {
  pages.free(page)
  if node.level == 0 {
    return @save(edit pages, 0, update.apply(node.keys, keys), [])
  }

  var branches = List<Branch>()
  for slot, child in node.children {
    share = node.share_of(slot, keys)
    if share.is_empty() {
      branches.push(Branch { first: node.keys[slot], page: child })
    } else {
      branches.append(@update_below(edit pages, child, node.load_child(pages, slot), update, share))
    }
  }

  @save_branches(edit pages, node.level, branches)
}

fn Update.apply(self, stored: [Key], keys: [Key]) -> List<Key> {
  others = stored.filter(key => not has_key(keys, key))
  match self {
    :insert => (others + keys).sorted()
    :remove => others
  }
}

fn Withdrawn.save_branches(
  self,
  edit pages: Pager,
  level: Size,
  branches: [Branch],
) -> List<Branch> {
  @save(
    edit pages,
    level,
    branches.map(branch => branch.first),
    branches.map(branch => branch.page),
  )
}

// Shares the keys evenly among as few new nodes as will hold them.
fn Withdrawn.save(
  self,
  edit pages: Pager,
  level: Size,
  keys: [Key],
  children: [PageId],
) -> List<Branch> {
  capacity = if level == 0 { @capacity } else { @fanout }
  var branches = List<Branch>(), start = 0
  while start < keys.size {
    remaining = keys.size - start
    end = start + remaining.ceil_div(remaining.ceil_div(capacity))
    page = pages.allocate()
    pages.store(page, Node {
      level,
      keys: copy keys[start..end],
      children: if level == 0 { [] } else { copy children[start..end] },
    })

    branches.push(Branch { first: keys[start], page })
    start = end
  }

  branches
}

pub data Contents { page_count: Size = 0, birds: Set<BirdId> = Set() }

// Reads the whole tree, and fails unless it has each position once and in order.
pub fn Withdrawn.contents(self, pages: Pager) -> Contents {
  var contents = Contents {}
  if @root is some(root) {
    collect(pages, root, pages.load<Node>(root), none, edit contents)
  }

  contents
}

// `limit` is the first key after this node's.
fn collect(pages: Pager, page: PageId, node: Node, limit: Key?, edit contents: Contents) {
  if limit is some(next) and node.keys[node.keys.size - 1] >= next { fail misplaced(page) }

  contents.page_count += 1
  for key in node.keys { contents.birds.add(key.bird) }
  for slot, child in node.children {
    collect(
      pages,
      child,
      node.load_child(pages, slot),
      node.keys.get(slot + 1) else limit,
      edit contents,
    )
  }
}

fn Node.load_child(self, pages: Pager, slot: Size) -> Node {
  child = pages.load<Node>(@children[slot])
  if child.level != @level - 1 or child.keys[0] != @keys[slot] { fail misplaced(@children[slot]) }
  child
}

fn misplaced(page: PageId) -> Damaged {
  Damaged { page, problem: "it's out of place among the withdrawn positions" }
}

// Returns the keys that belong below one child. Those that are before all others go to the first.
fn Node.share_of(self, slot: Size, sorted: [Key]) -> [Key] {
  from sorted

  rest = if slot == 0 { sorted } else { sorted[count_before(sorted, @keys[slot])..] }
  if @keys.get(slot + 1) is some(next) { rest[..count_before(rest, next)] } else { rest }
}

fn count_before(sorted: [Key], limit: Key) -> Size { sorted.partition_point(key => key < limit) }

fn has_key(sorted: [Key], key: Key) -> Bool { sorted.get(count_before(sorted, key)) == key }

fn is_rising(keys: [Key]) -> Bool {
  every i in 1..keys.size { keys[i - 1] < keys[i] }
}

// Returns them in order, and each once.
fn keys_of(bird: BirdId, positions: [Position]) -> List<Key> {
  var keys = positions.map(position => Key {
    bird,
    time: position.time,
    lat: position.lat,
    lon: position.lon,
  })

  keys.sort()
  keys.dedup()
  keys
}

fn Key.position(self) -> Position { Position { time: @time, lat: @lat, lon: @lon } }
