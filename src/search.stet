// Finds who crossed a region.
import ./clip
import ./flight_store { Store }
import ./leaf { Leaf }
import ./position { Segment }
import ./region { Region }
import ./roster { BirdId }

// One unbroken stay in a region, however many segments and leaves it takes.
pub data Crossing {
  bird: BirdId,
  entered: Moment,
  left: Moment,
  positions_inside: Size,  // This is 0 if the bird flew over between two positions.
  first_segment: Segment,
  last_segment: Segment,
}

// Returns the crossings in the order that they began, and for equal times, by the birds' names.
pub fn find_crossings(store: Store, region: Region) -> List<Crossing> {
  var candidates = store.spatial.search(store.pages, region)
  candidates.sort_by_int(candidate => candidate.bounds.since.micros())

  var collector = Collector {}
  for candidate in candidates {
    leaf = store.pages.load<Leaf>(candidate.page)
    following = store.position_after(leaf)
    for index in 0..leaf.positions.size {
      segment = leaf.segment(index, following, store.settings.max_silence)
      for stretch in region.stretches(segment) { collector.add(leaf.bird, segment, stretch) }
    }
  }

  var found = take collector.crossings
  found.sort_by(crossing => (crossing.entered, store.roster.names[crossing.bird][..]))
  found
}

// Joins stretches into crossings. Each bird's have to come in time order.
type Collector { crossings: List<Crossing> = [], latest_by_bird: Map<BirdId, Size> = Map() }
  // The map leads to each bird's last crossing.
  claim every bird, index in @latest_by_bird {
    index < @crossings.size and @crossings[index].bird == bird
  }
  claim every index, crossing in @crossings {
    @latest_by_bird.get(crossing.bird) is some(latest) and index <= latest
  }

// Returns the crossing that a stretch carries on: its bird's last, if the stretch begins at the
// very position where that crossing's last segment ended.
spec fn Collector.continued_by(
  self,
  bird: BirdId,
  segment: Segment,
  stretch: clip.Stretch,
) -> Size? {
  index = @latest_by_bird.get(bird) else return none
  crossing = @crossings.get(index) else return none
  if stretch.first.part == 0 and crossing.last_segment.end == segment.start { index } else { none }
}

fn Collector.add(edit self, bird: BirdId, segment: Segment, stretch: clip.Stretch) {
  // A stretch lengthens the crossing that it carries on, or else begins one. No other is changed.
  spec earlier = old @crossings
  claim match (old self).continued_by(bird, segment, stretch) {
    some(index) => @crossings == earlier.with_item_at(index, Crossing {
      ..earlier[index],
      left: clip.time_at(segment, stretch.last),
      positions_inside: earlier[index].positions_inside + 1,
      last_segment: segment,
    })
    none => @crossings
      == earlier + [
        Crossing {
          bird,
          entered: clip.time_at(segment, stretch.first),
          left: clip.time_at(segment, stretch.last),
          positions_inside: if stretch.first.part == 0 { 1 } else { 0 },
          first_segment: segment,
          last_segment: segment,
        },
      ]
  }

  // No crossing takes in another bird's flight, or reaches over a gap between segments.
  claim every index, crossing in earlier {
    @crossings.get(index) == crossing
      or (crossing.bird == bird and crossing.last_segment.end == segment.start)
  }

  left = clip.time_at(segment, stretch.last)
  starts_inside = stretch.first.part == 0
  if starts_inside and @latest_by_bird.get(bird) is some(index) {
    edit latest = @crossings[index]
    if latest.last_segment.end == segment.start {
      latest.left = left
      latest.positions_inside += 1
      latest.last_segment = segment
      return
    }
  }

  @latest_by_bird[bird] = @crossings.size
  @crossings.push(Crossing {
    bird,
    entered: clip.time_at(segment, stretch.first),
    left,
    positions_inside: if starts_inside { 1 } else { 0 },
    first_segment: segment,
    last_segment: segment,
  })
}
