// Finds who crossed a region.
import ./clip
import ./flight_store { Store }
import ./leaf { Leaf }
import ./pager { PageId, Pager }
import ./position { Segment }
import ./region { Region }
import ./roster { BirdId }
import ./silence { Suspect }
import ./spatial

// One unbroken stay in a region, however many segments and leaves it takes.
pub data Stay {
  bird: BirdId,
  entered: Moment,
  left: Moment,
  positions_inside: Size,  // This is 0 if the bird flew over between two positions.
  first_segment: Segment,
  last_segment: Segment,
}

// Says whether the suspected silence overlaps any of the stay's flight.
pub spec fn Stay.meets(self, suspect: Suspect) -> Bool {
  suspect.overlaps(@bird, @first_segment.start.time, @last_segment.end.time)
}

pub spec fn Stay.is_within_its_segments(self) -> Bool {
  @first_segment.start.time <= @entered and @left <= @last_segment.end.time
}

// Returns each bird's stays together, in time order.
pub fn find_stays(store: Store, region: Region) -> List<Stay> {
  // Every leaf that the spatial tree finds is searched.
  claim if succeeds {
    last spatial.SpatialTree.search(region: region) returned reached and every child in reached {
      Collector.add_leaf(page: child.page, region: region) returned _
    }
  }

  // No stay's flight spans too long a silence.
  claim if succeeds {
    every stay in result { stay.is_within_its_segments() }
  }

  claim if succeeds {
    every suspect: Suspect {
      if suspect.is_longer_than(store.settings.max_silence)
          and result.any(stay => stay.meets(suspect)) {
        suspect.is_ruled_out()
      }
    }
  }

  var candidates = store.spatial.search(store.pages, region)
  candidates.sort_by_int(candidate => candidate.bounds.since.micros())

  var collector = Collector {}
  for candidate in candidates { collector.add_leaf(store, candidate.page, region) }

  var found = take collector.stays
  found.sort_by_int(stay => stay.bird)
  found
}

// Joins stretches into stays. Each bird's have to come in time order.
type Collector { stays: List<Stay> = [], latest_by_bird: Map<BirdId, Size> = Map() }
  // The map leads to each bird's last stay.
  claim every bird, index in @latest_by_bird { index < @stays.size and @stays[index].bird == bird }
  claim every index, stay in @stays {
    @latest_by_bird.get(stay.bird) is some(latest) and index <= latest
  }
  claim every stay in @stays { stay.is_within_its_segments() }

spec fn Collector.meets(self, suspect: Suspect) -> Bool {
  any stay in @stays { stay.meets(suspect) }
}

fn Collector.add_leaf(edit self, store: Store, page: PageId, region: Region) {
  // Each of the leaf's segments is tried, including the flight to the next leaf.
  claim if succeeds {
    any Pager.load<Leaf>(_, loaded) returned leaf {
      loaded == page
        and last Store.position_after(current: leaf) returned following
        and every index in 0..leaf.positions.size {
          Collector.add_segment(
            _,
            leaf.bird,
            leaf.segment(index, following, store.settings.max_silence),
            region,
          ) called
        }
    }
  }

  // No stay is made of a flight through a silence that's too long for this store.
  claim before Collector.add(_, _, segment, _) {
    segment.start == segment.end
      or position.are_joined(segment.start, segment.end, store.settings.max_silence)
  }

  // So the stays come to overlap no such silence.
  claim if succeeds {
    every suspect: Suspect {
      if suspect.is_longer_than(store.settings.max_silence) and @meets(suspect) {
        (old self).meets(suspect) or suspect.is_ruled_out()
      }
    }
  }

  leaf = store.pages.load<Leaf>(page)
  following = store.position_after(leaf)
  for index in 0..leaf.positions.size {
    invariant every done in 0..index {
      Collector.add_segment(
        _,
        leaf.bird,
        leaf.segment(done, following, store.settings.max_silence),
        region,
      ) called
    }

    @add_segment(leaf.bird, leaf.segment(index, following, store.settings.max_silence), region)
  }
}

// Says whether the stays cover no more time than they did earlier, apart from this segment's.
spec fn Collector.has_only_gained(
  self,
  earlier: Collector,
  bird: BirdId,
  segment: Segment,
) -> Bool {
  every suspect: Suspect {
    if @meets(suspect) {
      earlier.meets(suspect) or suspect.overlaps(bird, segment.start.time, segment.end.time)
    }
  }
}

fn Collector.add_segment(edit self, bird: BirdId, segment: Segment, region: Region) {
  // Each part of the segment that's inside the region is added, and nothing else is.
  claim every stretch in region.stretches(segment) {
    Collector.add(_, bird, segment, stretch) called
  }

  claim before Collector.add(_, whose, flight, stretch) {
    whose == bird and flight == segment and region.stretches(segment).has(stretch)
  }

  claim @has_only_gained(old self, bird, segment)

  for stretch in region.stretches(segment) { @add(bird, segment, stretch) }
}

// Returns the stay that a stretch carries on: its bird's last, if the stretch begins at the
// very position where that stay's last segment ended.
spec fn Collector.continued_by(
  self,
  bird: BirdId,
  segment: Segment,
  stretch: clip.Stretch,
) -> Size? {
  index = @latest_by_bird.get(bird) else return none
  stay = @stays.get(index) else return none
  if stretch.first.part == 0 and stay.last_segment.end == segment.start { index } else { none }
}

fn Collector.add(edit self, bird: BirdId, segment: Segment, stretch: clip.Stretch) {
  // A stretch lengthens the stay that it carries on, or else begins one. No other is changed.
  spec earlier = old @stays
  claim match (old self).continued_by(bird, segment, stretch) {
    some(index) => @stays == earlier.with_item_at(index, Stay {
      ..earlier[index],
      left: clip.time_at(segment, stretch.last),
      positions_inside: earlier[index].positions_inside + 1,
      last_segment: segment,
    })
    none => @stays
      == earlier + [
        Stay {
          bird,
          entered: clip.time_at(segment, stretch.first),
          left: clip.time_at(segment, stretch.last),
          positions_inside: if stretch.first.part == 0 { 1 } else { 0 },
          first_segment: segment,
          last_segment: segment,
        },
      ]
  }

  // No stay takes in another bird's flight, or reaches over a gap between segments.
  claim every index, stay in earlier {
    @stays.get(index) == stay or (stay.bird == bird and stay.last_segment.end == segment.start)
  }

  claim @has_only_gained(old self, bird, segment)

  left = clip.time_at(segment, stretch.last)
  starts_inside = stretch.first.part == 0
  if starts_inside and @latest_by_bird.get(bird) is some(index) {
    edit latest = @stays[index]
    if latest.last_segment.end == segment.start {
      latest.left = left
      latest.positions_inside += 1
      latest.last_segment = segment
      return
    }
  }

  @latest_by_bird[bird] = @stays.size
  @stays.push(Stay {
    bird,
    entered: clip.time_at(segment, stretch.first),
    left,
    positions_inside: if starts_inside { 1 } else { 0 },
    first_segment: segment,
    last_segment: segment,
  })
}
