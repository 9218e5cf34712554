// Words each command's answer. A query's is CSV, and those of `check` and a batch are one line.
import csv
import io
import time
import ./audit
import ./crossing { crossings_of }
import ./flight_store { Action, Store, Tally }
import ./position { Position }
import ./region { Period, Region }
import ./search
import ./silence { Suspect }
import ./walk { Cursor }

pub data UnknownBird { name: Text }

pub fn birds(store: Store) {
  print_table(["bird", "first", "last"], add_row => {
    for name in store.roster.names.sorted() {
      bird = store.roster.find(name) else panic("each of the roster's names has an id")
      if not store.has_chain(bird) { continue }

      first = Cursor(store, bird, region.earliest).position()
      last = Cursor(store, bird, region.latest).position()
      add_row([name, time_cell(first.time), time_cell(last.time)])
    }
  })
}

pub fn track(store: Store, name: Str, period: Period) {
  bird = store.roster.find(name) else fail UnknownBird { name }
  if not store.has_chain(bird) { fail UnknownBird { name } }

  print_table(["bird", "journey", "time", "lat", "lon"], add_row => {
    walk.track(store, bird, period, (journey, position) => {
      (time, lat, lon) = position_cells(position)
      add_row([name, "{journey}", time, lat, lon])
    })
  })
}

// Lists one bird's withdrawn positions, or every bird's.
pub fn withdrawn(store: Store, wanted: Text?) {
  names: List<Text> = if wanted is some(name) { [name] } else { store.roster.names.sorted() }
  ids = names.map(name => store.roster.find(name) else fail UnknownBird { name })
  print_table(["bird", "time", "lat", "lon"], add_row => {
    for bird in ids {
      store.withdrawn.list(store.pages, bird, position => {
        (time, lat, lon) = position_cells(position)
        add_row([store.roster.names[bird], time, lat, lon])
      })
    }
  })
}

pub fn crossings(store: Store, region: Region, max_absence: Duration?) {
  claim before print_table(_, _) { no_crossing_spans_a_silence(store.settings.max_silence) }

  stays = search.find_stays(store, region)
  found = crossings_of(store, stays, max_absence)
  print_table(["crossing", "bird", "entered", "left", "positions_inside"], add_row => {
    for index, crossing in found {
      add_row([
        "{index + 1}",
        store.roster.names[crossing.bird()],
        time_cell(crossing.entered()),
        time_cell(crossing.left()),
        "{crossing.positions_inside()}",
      ])
    }
  })
}

// The crossings have the same numbers as in `crossings`.
pub fn journeys(
  store: Store,
  region: Region,
  max_absence: Duration?,
  before: Duration?,
  after: Duration?,
) {
  claim before print_table(_, _) { no_crossing_spans_a_silence(store.settings.max_silence) }

  stays = search.find_stays(store, region)
  found = crossings_of(store, stays, max_absence)
  print_table(["crossing", "bird", "phase", "time", "lat", "lon"], add_row => {
    for index, crossing in found {
      var period = Period {}
      if before is some(limit) { period.since = crossing.entered() - limit }
      if after is some(limit) { period.until = crossing.left() + limit }

      walk.journey(store, crossing.stays, period, (phase, position) => {
        (time, lat, lon) = position_cells(position)
        add_row(["{index + 1}", store.roster.names[crossing.bird()], phase.name, time, lat, lon])
      })
    }
  })
}

// Says whether none of the crossings that were found overlaps too long a silence, combined or not.
spec fn no_crossing_spans_a_silence(max_silence: Duration) -> Bool {
  last crossings_of returned found and every crossing in found {
    every suspect: Suspect {
      if suspect.is_longer_than(max_silence) and crossing.meets(suspect) { suspect.is_ruled_out() }
    }
  }
}

pub fn check(store: Store) {
  summary = audit.check(store)
  counts = [
    summary.birds.with_noun("bird", "birds"),
    summary.positions.with_noun("position", "positions"),
    summary.leaves.with_noun("leaf", "leaves"),
    summary.pages.with_noun("page", "pages"),
  ]
  Console.print("ok: {counts.join(", ")}, max silence {store.settings.max_silence}")
}

pub fn acknowledgment(action: Action, rows: Size, tally: Tally) -> Text {
  changed = tally.changed.with_noun("position", "positions")
  repeats = (rows - tally.changed - tally.withdrawn).with_noun("repeat", "repeats")
  line = "{past_tense(action)} {changed}, skipped {repeats}"
  if tally.withdrawn == 0 { line } else { "{line} and {tally.withdrawn.with_commas()} withdrawn" }
}

table past_tense(action: Action) -> Str {
  :add      => "added"
  :withdraw => "withdrew"
  :restore  => "restored"
}

fn print_table<E>(header: [Text], fill: fn(fn([Text]) fails io.Error) fails E | io.Error) {
  var writer = csv.Writer.for_programs(',', line_ending: :lf)
  io.with_stdout(print => {
    writer.write_row(header)
    print(writer.take_text())
    fill(cells => {
      writer.write_row(cells)
      print(writer.take_text())
    })
  })
}

fn time_cell(moment: Moment) -> Text { time.Timestamp.of(moment).text() }

fn position_cells(position: Position) -> (Text, Text, Text) {
  (
    time_cell(position.time),
    position.lat.text().without_trailing_zeros(),
    position.lon.text().without_trailing_zeros(),
  )
}
