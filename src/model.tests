// A slow model of what the queries should answer, which watches each bird fly.
import time
import ./flight_store { Action }
import ./position { Degrees }
import ./region { Area, Period, Region }
import ./samples { minute }

// The model's globe is a coarse grid, whose columns are 60 degrees apart. No segment moves more
// than four cells, so a bird only meets a grid line at a multiple of 5 seconds. Looking at it twice
// as often therefore finds each entry and exit exactly.
pub type Row = Int where 0 <= it <= 4
pub type Column = Int where -3 <= it <= 3
pub type Minute = Int where 0 <= it <= last_minute
pub type Bird = crane | tern

pub const last_minute = 20
const ticks_per_minute = 24
const tick_length = 2500ms
pub const silent_minutes = 3

pub data Sighting { bird: Bird, minute: Minute, row: Row, column: Column }
pub data Question { minutes: [Minute; 2], rows: [Row; 2], west: Column, east: Column }
pub data Crossing { name: Text, entered: Moment, left: Moment, positions_inside: Size }

// The place is `row / scale` and `column / scale`.
fn Question.has_place(self, row: Int, column: Int, scale: Int) -> Bool {
  width = if @west <= @east { @east - @west } else { @east - @west + 6 }
  @rows[0] * scale <= row <= @rows[1] * scale
    and (column - @west * scale).floor_mod(6 * scale) <= width * scale
}

fn Question.has_bird(self, track: [Sighting], tick: Int) -> Bool {
  start = track.last_where(seen => seen.minute * ticks_per_minute <= tick) else return false
  end = track.first_where(seen => seen.minute * ticks_per_minute >= tick) else return false
  if start == end { return @has_place(start.row, start.column, 1) }
  if end.minute - start.minute > silent_minutes { return false }

  direct = end.column - start.column
  eastward = [direct, direct - 6, direct + 6].min_by(way => way.abs()) else never
  span = (end.minute - start.minute) * ticks_per_minute
  elapsed = tick - start.minute * ticks_per_minute
  @has_place(
    start.row * span + (end.row - start.row) * elapsed,
    start.column * span + eastward * elapsed,
    span,
  )
}

// Says whether a bird that's back `now` has flown here from this crossing, and soon enough.
fn Crossing.goes_on(self, track: [Sighting], now: Moment, max_absence: Duration?) -> Bool {
  limit = max_absence else return false
  now <= @left + limit
    and journeys_of(track)
      .any(journey => journey[0].time() <= @left and now <= journey[journey.size - 1].time())
}

fn Question.crossings_of(self, track: [Sighting], max_absence: Duration?) -> List<Crossing> {
  var crossings = List<Crossing>(), was_inside = false
  for tick in @minutes[0] * ticks_per_minute..=@minutes[1] * ticks_per_minute {
    is_inside = @has_bird(track, tick)
    if is_inside {
      now = minute(0) + tick_length * tick
      if not (was_inside
          or (crossings.last() is some(last) and last.goes_on(track, now, max_absence))) {
        crossings.push(Crossing {
          name: track[0].bird.name,
          entered: now,
          left: now,
          positions_inside: 0,
        })
      }

      edit crossing = crossings[crossings.size - 1]
      crossing.left = now
      crossing.positions_inside += track.count(seen => seen.minute * ticks_per_minute == tick)
    }

    was_inside = is_inside
  }

  crossings
}

pub fn Question.region(self) -> Region {
  Region(
    Area {
      west: Degrees(@west * 60),
      south: Degrees(@rows[0]),
      east: Degrees(@east * 60),
      north: Degrees(@rows[1]),
    },
    Period { since: minute(@minutes[0]), until: minute(@minutes[1]) },
  )
}

// Puts the ends of a generated question's ranges in order.
pub fn Question.ordered(take self) -> Question {
  @minutes.sort()
  @rows.sort()
  self
}

// Replaces a bird's second sighting in one minute with a repeat of the first.
pub fn without_conflicts(sightings: [Sighting]) -> List<Sighting> {
  sightings.map(
    seen => sightings.first_where(first => (first.bird, first.minute) == (seen.bird, seen.minute))
      else panic("a sighting matches itself")
  )
}

pub fn track_of(sightings: [Sighting], name: Str) -> List<Sighting> {
  var track = sightings.filter(seen => seen.bird.name == name).sorted_by(seen => seen.minute)
  track.dedup()
  track
}

pub fn Question.crossings(self, sightings: [Sighting], max_absence: Duration?) -> List<Crossing> {
  Bird.all
    .flat_map(bird => @crossings_of(track_of(sightings, bird.name), max_absence))
    .sorted_by(crossing => crossing.entered)
}

// Cuts a track at each silence that's too long.
pub fn journeys_of(track: [Sighting]) -> List<List<Sighting>> {
  var journeys = List<List<Sighting>>()
  for index, seen in track {
    if index == 0 or seen.minute - track[index - 1].minute > silent_minutes { journeys.push([]) }
    journeys[journeys.size - 1].push(seen)
  }

  journeys
}

pub fn Sighting.time(self) -> Moment { minute(@minute) }

// Returns the part of the crossing's journey that's within reach of it, or ends a segment that it
// touches.
pub fn Crossing.journey(
  self,
  sightings: [Sighting],
  before: Duration,
  after: Duration,
) -> List<Sighting> {
  journeys = journeys_of(track_of(sightings, @name))
  whole = journeys.last_where(journey => journey[0].time() <= @entered)
    else panic("a crossing is part of a journey")
  var shown = List<Sighting>()
  for index, seen in whole {
    (previous, next) = (whole.get(index - 1) else seen, whole.get(index + 1) else seen)
    touches_crossing = previous.time() <= @left and @entered <= next.time()
    if touches_crossing or @entered - before <= seen.time() <= @left + after { shown.push(seen) }
  }

  shown
}

pub fn Crossing.phase_of(self, seen: Sighting, question: Question) -> Text {
  if seen.time() < @entered { return "before" }
  if seen.time() > @left { return "after" }
  if question.has_place(seen.row, seen.column, 1) { "inside" } else { "away" }
}

// Every sighting that was ever added, and whether it's in use.
pub data History { is_in_use: Map<Sighting, Bool> = Map() }

pub type Outcome = acknowledged(Text) | refused(reasons: List<Text>)

pub fn History.in_use(self) -> List<Sighting> { @is_in_use.keys().filter(seen => @is_in_use[seen]) }

pub fn History.withdrawn(self) -> List<Sighting> {
  @is_in_use.keys()
    .filter(seen => not @is_in_use[seen])
    .sorted_by(seen => (seen.bird.name, seen.minute, seen.row, seen.column))
}

// Takes a batch a row at a time. A refusal lists each message that may be given for it.
pub fn History.apply(edit self, action: Action, batch: [Sighting]) -> Outcome {
  var after = copy self, changed = 0, repeats = 0, withdrawn = 0, reasons = List<Text>()
  for seen in batch {
    match (action, after.is_in_use.get(seen)) {
      (:add, none) | (:restore, some(false)) | (:withdraw, some(true)) => {
        after.is_in_use[seen] = action is not :withdraw
        changed += 1
      }
      (:add, some(false)) => withdrawn += 1
      (_, some(_)) => repeats += 1
      (_, none) =>
        reasons.push("no such position: {seen.bird.name} at {time.Timestamp.of(seen.time())}")
    }
  }

  for seen in after.in_use() {
    if after.in_use().count(other => (other.bird, other.minute) == (seen.bird, seen.minute)) > 1 {
      reasons.push("{seen.bird.name} can't be in two places at {time.Timestamp.of(seen.time())}")
    }
  }

  if not reasons.is_empty() { return :refused(reasons) }

  self = after
  verb = match action {
    :add => "added"
    :withdraw => "withdrew"
    :restore => "restored"
  }

  var line = "{verb} {changed.with_noun("position", "positions")}"
  line.add(", skipped {repeats.with_noun("repeat", "repeats")}")
  if withdrawn > 0 { line.add(" and {withdrawn.with_commas()} withdrawn") }
  :acknowledged(line)
}
