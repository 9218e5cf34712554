// Finds who crossed a region.
import ./clip
import ./flight_store { Store }
import ./leaf { Leaf }
import ./position { Segment }
import ./region { Region }
import ./roster { BirdId }

// One unbroken stay in a region, however many segments and leaves it takes.
pub data Crossing {
  bird: BirdId,
  entered: Moment,
  left: Moment,
  positions_inside: Size,  // This is 0 if the bird flew over between two positions.
  first_segment: Segment,
  last_segment: Segment,
}

// Returns the crossings in the order that they began, and for equal times, by the birds' names.
pub fn find_crossings(store: Store, region: Region) -> List<Crossing> {
  var candidates = store.spatial.search(store.pages, region)
  candidates.sort_by_int(candidate => candidate.bounds.since.micros())

  var collector = Collector {}
  for candidate in candidates {
    leaf = store.pages.load<Leaf>(candidate.page)
    following = store.position_after(leaf)
    for index in 0..leaf.positions.size {
      segment = leaf.segment(index, following, store.settings.max_silence)
      for stretch in region.stretches(segment) { collector.add(leaf.bird, segment, stretch) }
    }
  }

  var found = take collector.crossings
  found.sort_by(crossing => (crossing.entered, store.roster.names[crossing.bird][..]))
  found
}

// Joins stretches into crossings. Each bird's have to come in time order.
type Collector { crossings: List<Crossing> = [], latest_by_bird: Map<BirdId, Size> = Map() }

fn Collector.add(edit self, bird: BirdId, segment: Segment, stretch: clip.Stretch) {
  left = clip.time_at(segment, stretch.last)
  starts_inside = stretch.first.part == 0
  if starts_inside and @latest_by_bird.get(bird) is some(index) {
    edit latest = @crossings[index]
    if latest.last_segment.end == segment.start {
      latest.left = left
      latest.positions_inside += 1
      latest.last_segment = segment
      return
    }
  }

  @latest_by_bird[bird] = @crossings.size
  @crossings.push(Crossing {
    bird,
    entered: clip.time_at(segment, stretch.first),
    left,
    positions_inside: if starts_inside { 1 } else { 0 },
    first_segment: segment,
    last_segment: segment,
  })
}
