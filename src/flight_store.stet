// The storage engine: a chain of leaves for each bird, and the two trees that lead into the chains.
part withdrawal

import bytes { Bytes }
import ./chain { PagedLeaf, divide, head_time, link_back, position_after_part }
import ./directory { Directory }
import ./home { Access }
import ./leaf { Leaf }
import ./pager { Damaged, PageId, Pager }
import ./position { Position }
import ./region
import ./roster { BirdId, BirdName, Roster }
import ./spatial { Placement, SpatialTree }
import ./withdrawn { Update, Withdrawn }

// These are fixed when a store is made. The saved bounds depend on `max_silence`.
pub data Settings {
  max_silence: Duration,
  leaf_capacity: leaf.Capacity,
  fanout: spatial.Fanout,  // Tests make this small, to get deep trees from a few positions.
}

data Root is Bytes {
  settings: Settings,
  last_roster_page: PageId?,
  directory: Directory,
  spatial: SpatialTree,
  withdrawn_root: PageId? = none,
}

pub type Store {
  pub readonly pages: Pager,
  pub readonly settings: Settings,
  pub readonly roster: Roster,
  pub readonly directory: Directory,
  pub readonly spatial: SpatialTree,
  pub readonly withdrawn: Withdrawn,
}

pub fn create(folder: Path, settings: Settings) {
  pager.create(folder, Root {
    settings,
    last_roster_page: none,
    directory: Directory(settings.fanout),
    spatial: SpatialTree(settings.fanout),
  })
}

pub fn open(folder: Path, access: Access) -> Store {
  pages = pager.open(folder, access)
  Root { settings, last_roster_page, directory, spatial, withdrawn_root } =
    pages.load<Root>(pager.root_page)
  names = roster.load(pages, last_roster_page)
  withdrawn = Withdrawn(withdrawn_root, settings.leaf_capacity, settings.fanout)
  Store { pages, settings, roster: names, directory, spatial, withdrawn }
}

// Saves everything that has changed since the store was opened, or none of it.
pub fn Store.commit(take self) {
  claim if succeeds and @pages.has_changes() { Pager.commit returned _ }

  if not @pages.has_changes() { return @pages.confirm() }

  root = Root {
    settings: @settings,
    last_roster_page: @roster.pages.last(),
    directory: @directory,
    spatial: @spatial,
    withdrawn_root: @withdrawn.root,
  }

  var pages = take @pages
  pages.store(pager.root_page, root)
  pages.commit()
}

// What a batch does with its rows.
pub type Action = add | withdraw | restore

// How many rows took effect, and how many `add` skipped as withdrawn. The rest were repeats.
pub data Tally { changed: Size = 0, withdrawn: Size = 0 }

// Applies one bird's rows, which may be in any order. If it fails, some may have taken effect, so
// drop the store without committing.
pub fn Store.apply(
  edit self,
  action: Action,
  name: BirdName,
  take positions: List<Position>,
) -> Tally {
  claim if succeeds and action is :add { Store.add(_, name, positions) returned _ }
  claim if succeeds and action is :withdraw { Store.withdraw(_, name, positions) returned _ }
  claim if succeeds and action is :restore { Store.restore(_, name, positions) returned _ }

  // Only a withdrawal takes a position out of use, and only a restore ends that.
  claim before Store.shorten_chain(_, _, _) { action is :withdraw }
  claim before Withdrawn.update(_, _, update, _, _) {
    action == if update is :insert { Action.withdraw } else { Action.restore }
  }

  match action {
    :add => @add(name, positions)
    :withdraw => Tally { changed: @withdraw(name, positions) }
    :restore => Tally { changed: @restore(name, positions) }
  }
}

// Adds the positions that aren't withdrawn.
pub fn Store.add(edit self, name: BirdName, take positions: List<Position>) -> Tally {
  // The whole batch but for what's withdrawn, and nothing else, goes to this bird's chain.
  claim if succeeds and not positions.is_empty() {
    last Roster.enroll(name: name) returned id
      and last Withdrawn.among(_, _, id, positions) returned skipped
      and last Store.put_in_chain(_, whose, sorted, _) returned _
      and whose == id
      and is_permutation(sorted, positions.filter(position => not skipped.has(position)))
  }

  if positions.is_empty() { return Tally {} }

  bird = @roster.enroll(edit @pages, name)
  (size, skipped) = (positions.size, @withdrawn.among(@pages, bird, positions))
  arriving = sorted_except(positions, skipped)
  Tally { changed: @put_in_chain(bird, arriving, :best_fit), withdrawn: size - arriving.size }
}

fn sorted_except(take positions: List<Position>, skipped: Set<Position>) -> List<Position> {
  if not skipped.is_empty() { positions.retain(position => not skipped.has(position)) }
  positions.sort_by_int(position => position.time.micros())
  positions
}

// Returns how many of the positions were new to the chain.
fn Store.put_in_chain(edit self, bird: BirdId, sorted: [Position], placement: Placement) -> Size {
  proved require every j in 0..sorted.size {
    every i in 0..j { sorted[i].time <= sorted[j].time }
  }

  claim if succeeds and not sorted.is_empty() {
    Store.start_chain(_, bird, sorted) returned _
      or Store.extend_chain(_, bird, sorted, _) returned _
  }

  // A bird that the directory knows never gets a second chain.
  claim before Store.start_chain(_, whose, _) {
    last Directory.find(_, _, whose, head_time) returned none
  }

  if sorted.is_empty() { return 0 }
  if @directory.find(@pages, bird, head_time) is none { return @start_chain(bird, sorted) }
  @extend_chain(bird, sorted, placement)
}

// Shares the positions out among the bird's leaves.
fn Store.extend_chain(edit self, bird: BirdId, sorted: [Position], placement: Placement) -> Size {
  proved require every j in 0..sorted.size {
    every i in 0..j { sorted[i].time <= sorted[j].time }
  }

  claim if succeeds {
    every position in sorted { is_kept(bird, position) }
  }

  // A leaf keeps its page, its links and its positions, and gains only some of these.
  claim before Store.save_grown(_, grown, _, _) {
    last Store.leaf_for returned found
      and grown.page == found.page
      and (grown.leaf.bird, grown.leaf.previous, grown.leaf.next)
        == (bird, found.leaf.previous, found.leaf.next)
      and every position in found.leaf.positions { grown.leaf.positions.has(position) }
      and every position in grown.leaf.positions {
        found.leaf.positions.has(position) or sorted.has(position)
      }
  }

  // It still ends before the next leaf begins.
  claim before Store.save_grown(_, grown, next, _) {
    last Store.leaf_for returned found
      and last Store.position_after(current: found.leaf) returned next
      and every position in grown.leaf.positions {
        next is not some(limit) or position.time < limit.time
      }
  }

  // Only a chain's first leaf gains a position at its front, so none reaches into the one before
  // it.
  claim before Store.save_grown(_, grown, _, _) {
    last Store.leaf_for returned found
      and (grown.leaf.previous is none
        or found.leaf.positions[0].time <= grown.leaf.positions[0].time)
  }

  var added = 0, done = 0
  while done < sorted.size {
    // Each round deals with one leaf's share of the positions.
    invariant every i in 0..done { is_kept(bird, sorted[i]) }
    decreases sorted.size - done

    target = @leaf_for(bird, sorted[done].time)
    following = @position_after(target.leaf)
    count = count_belonging(sorted[done..], target, following)
    merged = leaf.merge(target.leaf.positions, sorted[done..done + count])
    prove every position in merged {
      target.leaf.positions.has(position) or sorted[done..done + count].has(position)
    }

    proof leaf.all_pairs_are_in_order(target.leaf.positions)
    proof leaf.same_size_adds_nothing(target.leaf.positions, merged)
    done += count
    if merged.size == target.leaf.positions.size { continue }

    added += merged.size - target.leaf.positions.size
    grown = PagedLeaf { page: target.page, leaf: Leaf { ..target.leaf, positions: merged } }
    @save_grown(grown, following, placement)
  }

  added
}

// Returns how many of the positions belong in the leaf that the directory gave for the first.
fn count_belonging(sorted: [Position], target: PagedLeaf, following: Position?) -> Size {
  count =
    sorted.partition_point(position => following is not some(limit) or position.time < limit.time)
  if count == 0
      or (target.leaf.previous is not none and sorted[0].time < target.leaf.positions[0].time) {
    fail Damaged { page: target.page, problem: "the directory leads to it for the wrong time" }
  }

  count
}

// Says whether the position is in one of the bird's leaves that has been read or saved.
spec fn is_kept(bird: BirdId, position: Position) -> Bool {
  any Store.leaf_for(_, _, _) returned found {
    found.leaf.bird == bird and found.leaf.positions.has(position)
  }
    or any Store.save_grown(_, grown, _, _) returned _ {
      grown.leaf.bird == bird and grown.leaf.positions.has(position)
    }
}

fn Store.start_chain(edit self, bird: BirdId, sorted: [Position]) -> Size {
  // The new chain has just these positions.
  claim if succeeds {
    last Store.save_grown(_, first, _, _) returned _
      and first.leaf.bird == bird
      and first.leaf.previous is none
      and first.leaf.next is none
      and every position: Position { first.leaf.positions.has(position) == sorted.has(position) }
  }

  positions = leaf.merge([], sorted)

  // allow(slow-guard): checking the order costs less than the merge that made it.
  first = PagedLeaf { page: @pages.allocate(), leaf: Leaf { bird, positions } }
  @directory.insert(edit @pages, first.entry())
  @save_grown(first, none, :best_fit)
  first.leaf.positions.size
}

// Stores a leaf that has gained positions. What doesn't fit goes into new leaves, linked in after
// it.
fn Store.save_grown(edit self, grown: PagedLeaf, following: Position?, placement: Placement) {
  claim before divide(_, whole, _) { whole == grown }

  // Each part is stored under bounds that take in the flight to the next leaf.
  claim if succeeds {
    last divide returned parts and every index, part in parts {
      Store.save_leaf(_, part, position_after_part(parts, index, following), _) returned _
    }
  }

  // The directory learns of each new leaf, and the next leaf links back to the last of them.
  claim if succeeds {
    last divide returned parts
      and every index in 1..parts.size { Directory.insert(entry: parts[index].entry()) returned _ }
  }

  claim if succeeds and grown.leaf.next is some(next) {
    last divide returned parts
      and (parts.size == 1 or link_back(_, next, parts[parts.size - 1].page) returned _)
  }

  parts = divide(edit @pages, grown, @settings.leaf_capacity)

  // A first leaf may have grown at its front, so what stays in its page can be far from where it
  // was.
  has_moved = grown.leaf.previous is none and parts.size > 1
  for index, part in parts {
    invariant every done in 0..index {
      Store.save_leaf(_, parts[done], position_after_part(parts, done, following), _) returned _
    }

    invariant every done in 1..index { Directory.insert(entry: parts[done].entry()) returned _ }

    if index > 0 { @directory.insert(edit @pages, part.entry()) }
    @save_leaf(
      part,
      position_after_part(parts, index, following),
      if has_moved { :best_fit } else { placement },
    )
  }

  // The next leaf is read only now, since the spatial tree may just have given it a new parent.
  if parts.size > 1 and grown.leaf.next is some(next) {
    link_back(edit @pages, next, parts[parts.size - 1].page)
  }
}

// Stores a leaf that fits in its page. `following` is the next leaf's first position.
fn Store.save_leaf(edit self, saved: PagedLeaf, following: Position?, placement: Placement) {
  claim if succeeds {
    SpatialTree.put(
      _,
      _,
      saved.page,
      saved.leaf,
      saved.leaf.bounds(following, @settings.max_silence),
      _,
    ) returned _
  }

  @spatial.put(
    edit @pages,
    saved.page,
    saved.leaf,
    saved.leaf.bounds(following, @settings.max_silence),
    placement,
  )
}

// Says whether any of the bird's positions is in use. Only a withdrawal can leave it with none.
pub fn Store.has_chain(self, bird: BirdId) -> Bool {
  @withdrawn.is_empty() or @directory.find(@pages, bird, region.latest) is not none
}

// Returns the leaf where the bird's position at this time is or would be.
pub fn Store.leaf_for(self, bird: BirdId, time: Moment) -> PagedLeaf {
  page = @directory.find(@pages, bird, max(time, head_time))
    else fail Damaged { page: pager.root_page, problem: "a bird has no chain" }
  found = @pages.load<Leaf>(page)
  if found.bird != bird { fail Damaged { page, problem: "it belongs to another bird" } }
  PagedLeaf { page, leaf: found }
}

// Time has to advance along each link, so that a damaged chain can't be followed in a circle.
pub fn Store.leaf_after(self, current: Leaf) -> Leaf? {
  page = try current.next
  next = @pages.load<Leaf>(page)
  if not current.can_precede(next) { fail Damaged { page, problem: out_of_order } }
  next
}

pub fn Store.leaf_before(self, current: Leaf) -> Leaf? {
  page = try current.previous
  previous = @pages.load<Leaf>(page)
  if not previous.can_precede(current) { fail Damaged { page, problem: out_of_order } }
  previous
}

const out_of_order = "it's out of order in its chain"

pub fn Store.position_after(self, current: Leaf) -> Position? {
  // It's the first position of the leaf that's linked next, and is none only at the end of the
  // chain.
  claim if succeeds {
    match current.next {
      some(page) => last Pager.load<Leaf>(page: page) returned next
        and current.can_precede(next)
        and result == next.positions[0]
      none => result is none
    }
  }

  (try @leaf_after(current)).positions[0]
}
