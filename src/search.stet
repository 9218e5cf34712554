// Finds who crossed a region.
import ./clip
import ./flight_store { Store }
import ./leaf { Leaf }
import ./pager { PageId, Pager }
import ./position { Segment }
import ./region { Region }
import ./roster { BirdId }
import ./spatial

// One unbroken stay in a region, however many segments and leaves it takes.
pub data Crossing {
  bird: BirdId,
  entered: Moment,
  left: Moment,
  positions_inside: Size,  // This is 0 if the bird flew over between two positions.
  first_segment: Segment,
  last_segment: Segment,
}

// Returns the crossings in the order that they began, and for equal times, by the birds' names.
pub fn find_crossings(store: Store, region: Region) -> List<Crossing> {
  // Every leaf that the spatial tree finds is searched.
  claim if succeeds {
    last spatial.SpatialTree.search(region: region) returned reached and every child in reached {
      Collector.add_leaf(page: child.page, region: region) returned _
    }
  }

  var candidates = store.spatial.search(store.pages, region)
  candidates.sort_by_int(candidate => candidate.bounds.since.micros())

  var collector = Collector {}
  for candidate in candidates { collector.add_leaf(store, candidate.page, region) }

  var found = take collector.crossings
  found.sort_by(crossing => (crossing.entered, store.roster.names[crossing.bird][..]))
  found
}

// Joins stretches into crossings. Each bird's have to come in time order.
type Collector { crossings: List<Crossing> = [], latest_by_bird: Map<BirdId, Size> = Map() }
  // The map leads to each bird's last crossing.
  claim every bird, index in @latest_by_bird {
    index < @crossings.size and @crossings[index].bird == bird
  }
  claim every index, crossing in @crossings {
    @latest_by_bird.get(crossing.bird) is some(latest) and index <= latest
  }

fn Collector.add_leaf(edit self, store: Store, page: PageId, region: Region) {
  // Each of the leaf's segments is tried, including the flight to the next leaf.
  claim if succeeds {
    any Pager.load<Leaf>(_, loaded) returned leaf {
      loaded == page
        and last Store.position_after(current: leaf) returned following
        and every index in 0..leaf.positions.size {
          Collector.add_segment(
            _,
            leaf.bird,
            leaf.segment(index, following, store.settings.max_silence),
            region,
          ) called
        }
    }
  }

  // No crossing is made of a flight through a silence that's too long for this store.
  claim before Collector.add(_, _, segment, _) {
    segment.start == segment.end
      or position.are_joined(segment.start, segment.end, store.settings.max_silence)
  }

  leaf = store.pages.load<Leaf>(page)
  following = store.position_after(leaf)
  for index in 0..leaf.positions.size {
    invariant every done in 0..index {
      Collector.add_segment(
        _,
        leaf.bird,
        leaf.segment(done, following, store.settings.max_silence),
        region,
      ) called
    }

    @add_segment(leaf.bird, leaf.segment(index, following, store.settings.max_silence), region)
  }
}

fn Collector.add_segment(edit self, bird: BirdId, segment: Segment, region: Region) {
  // Each part of the segment that's inside the region is added, and nothing else is.
  claim every stretch in region.stretches(segment) {
    Collector.add(_, bird, segment, stretch) called
  }

  claim before Collector.add(_, whose, flight, stretch) {
    whose == bird and flight == segment and region.stretches(segment).has(stretch)
  }

  for stretch in region.stretches(segment) { @add(bird, segment, stretch) }
}

// Returns the crossing that a stretch carries on: its bird's last, if the stretch begins at the
// very position where that crossing's last segment ended.
spec fn Collector.continued_by(
  self,
  bird: BirdId,
  segment: Segment,
  stretch: clip.Stretch,
) -> Size? {
  index = @latest_by_bird.get(bird) else return none
  crossing = @crossings.get(index) else return none
  if stretch.first.part == 0 and crossing.last_segment.end == segment.start { index } else { none }
}

fn Collector.add(edit self, bird: BirdId, segment: Segment, stretch: clip.Stretch) {
  // A stretch lengthens the crossing that it carries on, or else begins one. No other is changed.
  spec earlier = old @crossings
  claim match (old self).continued_by(bird, segment, stretch) {
    some(index) => @crossings == earlier.with_item_at(index, Crossing {
      ..earlier[index],
      left: clip.time_at(segment, stretch.last),
      positions_inside: earlier[index].positions_inside + 1,
      last_segment: segment,
    })
    none => @crossings
      == earlier + [
        Crossing {
          bird,
          entered: clip.time_at(segment, stretch.first),
          left: clip.time_at(segment, stretch.last),
          positions_inside: if stretch.first.part == 0 { 1 } else { 0 },
          first_segment: segment,
          last_segment: segment,
        },
      ]
  }

  // No crossing takes in another bird's flight, or reaches over a gap between segments.
  claim every index, crossing in earlier {
    @crossings.get(index) == crossing
      or (crossing.bird == bird and crossing.last_segment.end == segment.start)
  }

  left = clip.time_at(segment, stretch.last)
  starts_inside = stretch.first.part == 0
  if starts_inside and @latest_by_bird.get(bird) is some(index) {
    edit latest = @crossings[index]
    if latest.last_segment.end == segment.start {
      latest.left = left
      latest.positions_inside += 1
      latest.last_segment = segment
      return
    }
  }

  @latest_by_bird[bird] = @crossings.size
  @crossings.push(Crossing {
    bird,
    entered: clip.time_at(segment, stretch.first),
    left,
    positions_inside: if starts_inside { 1 } else { 0 },
    first_segment: segment,
    last_segment: segment,
  })
}
