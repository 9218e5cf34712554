// The terms for claiming that something spans no long silence: whichever long time is suspected of
// being one, a leaf that was read from the store has a position of the bird's within it.
import ./leaf { Leaf }
import ./pager { Pager }
import ./roster { BirdId }

// A time when a bird may have been silent. Neither end is included.
pub data Suspect { bird: BirdId, since: Moment, until: Moment } where since < until

pub spec fn Suspect.is_longer_than(self, limit: Duration) -> Bool {
  @until.micros() - @since.micros() > limit.micros()
}

pub spec fn Suspect.overlaps(self, bird: BirdId, since: Moment, until: Moment) -> Bool {
  @bird == bird and @since < until and since < @until
}

pub spec fn Suspect.is_within(self, bird: BirdId, since: Moment, until: Moment) -> Bool {
  @bird == bird and since <= @since < @until <= until
}

pub spec fn Suspect.is_broken_by(self, leaf: Leaf) -> Bool {
  @bird == leaf.bird and any position in leaf.positions { @since < position.time < @until }
}

pub spec fn Suspect.is_ruled_out(self) -> Bool {
  any Pager.load<Leaf>(_, _) returned leaf { @is_broken_by(leaf) }
}

pub spec fn was_read(leaf: Leaf) -> Bool { Pager.load<Leaf> returned leaf }
