// Decides which boxes share a node of the spatial tree. A poor choice here makes searches slower,
// but can't change their answers.
import ./bounds { Bounds }
import ./pager { PageId }

pub data Child { bounds: Bounds, page: PageId }

// The size of a typical search.
const search_seconds = 86_400.0
const search_degrees = 0.1

type Axis = time | latitude | longitude

pub fn bounds_of(children: [Child]) -> Bounds {
  require children.size > 0
  claim every child in children { result.contains(child.bounds) }

  var bounds = children[0].bounds
  for child in children { bounds = bounds.union(child.bounds) }
  bounds
}

// Returns the child that `added` would enlarge least, and of equals the smallest.
pub fn best_fit(children: [Child], added: Bounds) -> Child {
  require children.size > 0

  children.min_by(child => {
    before = cost(child.bounds)
    (cost(child.bounds.union(added)) - before, before)
  }) else never
}

// Divides the children in two along one axis, with at least a third of them on each side.
pub fn split(children: [Child]) -> (List<Child>, List<Child>) {
  require children.size >= 2

  fewest = children.size.ceil_div(3)
  var best_cost = F64.infinity(), best_axis = Axis.time, best_cut = fewest
  for axis in Axis.all {
    sorted = sorted_along(children, axis)
    for cut in fewest..=children.size - fewest {
      total = cost(bounds_of(sorted[..cut])) + cost(bounds_of(sorted[cut..]))
      if total < best_cost { (best_cost, best_axis, best_cut) = (total, axis, cut) }
    }
  }

  var lower = sorted_along(children, best_axis)
  upper = lower.split_off(best_cut)
  (lower, upper)
}

// This is proportional to the chance that a typical search overlaps the box. Unlike a volume, it
// isn't zero for a bird that sits still.
fn cost(box: Bounds) -> F64 {
  seconds = (box.until - box.since).float_seconds() + search_seconds
  height = F64(box.north - box.south) + search_degrees
  width = F64(box.east - box.west) + search_degrees
  seconds * height * width
}

fn sorted_along(children: [Child], axis: Axis) -> List<Child> {
  children.sorted_by(child => match axis {
    :time => child.bounds.since.micros() + child.bounds.until.micros()
    :latitude => child.bounds.south.units + child.bounds.north.units
    :longitude => child.bounds.west.units + child.bounds.east.units
  })
}
