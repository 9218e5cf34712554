// Generated batches and queries, whose whole answers have to match those of the slow model.
import time
import server/scenarios { CommandResult, run_command }
import ../flight_store { Action }
import ../model { History, Question, Sighting }
import ../samples { minute }
import ./helpers { failure, output, rows, saved_pages, with_store }

with scenarios

const model_settings = "--leaf-size 2 --max-silence {model.silent_minutes}m"

type HalfMinutes = Int where 0 <= it <= 12

// The question's period is left open at an end whose option isn't given.
data Query {
  question: Question,
  has_since: Bool,
  has_until: Bool,
  max_absence: HalfMinutes?,
  before: HalfMinutes?,
  after: HalfMinutes?,
}

fn Query.asked(self) -> Question {
  var question = @question.ordered()
  if not @has_since { question.minutes[0] = 0 }
  if not @has_until { question.minutes[1] = model.last_minute }
  question
}

fn Query.period_options(self) -> Text {
  var options = ""
  if @has_since { options.add(" --since {stamp(minute(@asked().minutes[0]))}") }
  if @has_until { options.add(" --until {stamp(minute(@asked().minutes[1]))}") }
  options
}

fn Query.search_options(self) -> Text {
  Question { west, east, rows: [south, north], .. } = @asked()
  var options = "--area {west * 60},{south},{east * 60},{north}{@period_options()}"
  if @max_absence is not none { options.add(" --max-absence {reach(@max_absence)}") }
  options
}

fn Query.journey_options(self) -> Text {
  var options = @search_options()
  if @before is not none { options.add(" --before {reach(@before)}") }
  if @after is not none { options.add(" --after {reach(@after)}") }
  options
}

fn reach(limit: HalfMinutes?) -> Duration {
  if limit is some(count) { 30s * count } else { 24h }
}

fn stamp(moment: Moment) -> Text { time.Timestamp.of(moment).text() }

fn cells(seen: Sighting) -> Text { "{stamp(seen.time())},{seen.row},{seen.column * 60}" }

fn csv_of(sightings: [Sighting]) -> Text {
  rows(sightings.map(seen => "{seen.bird.name},{cells(seen)}"))
}

fn expect_model_track(sent: [Sighting], query: Query, name: Str) {
  [since, until] = query.asked().minutes
  shown = model.track_of(sent, name).filter(seen => since <= seen.minute <= until)
  var expected = "bird,journey,time,lat,lon\n"
  for index, journey in model.journeys_of(shown) {
    for seen in journey { expected.add("{name},{index + 1},{cells(seen)}\n") }
  }

  expect output("track db {name}{query.period_options()}") == expected
}

fn expect_model_search(sent: [Sighting], query: Query) {
  var crossings = "crossing,bird,entered,left,positions_inside\n"
  var journeys = "crossing,bird,phase,time,lat,lon\n"
  for index, crossing in query.asked()
      .crossings(sent, query.max_absence.map(limit => reach(limit))) {
    label = "{index + 1},{crossing.name}"
    crossings.add(
      "{label},{stamp(crossing.entered)},{stamp(crossing.left)},{crossing.positions_inside}\n"
    )
    for seen in crossing.journey(sent, reach(query.before), reach(query.after)) {
      journeys.add("{label},{crossing.phase_of(seen, query.asked())},{cells(seen)}\n")
    }
  }

  expect output("crossings db {query.search_options()}") == crossings
  expect output("journeys db {query.journey_options()}") == journeys
}

test "tracks, crossings and journeys match the model, with any of their options" (
  sightings: List<Sighting>,
  queries: [Query; 6],
) {
  sent = model.without_conflicts(sightings)
  with_store(model_settings, () => {
    for batch in sent.chunks(10) { _ = output("add db", csv_of(batch)) }

    for query in queries {
      expect_model_search(sent, query)
      for bird in Set.of(sent.map(seen => seen.bird)) { expect_model_track(sent, query, bird.name) }
    }
  })
}

// Drawn sightings would seldom match, so a batch picks most of its rows from those that were added.
// A rival is one of those in another place.
data Step { action: Action, picks: List<u8>, rival: (u8, model.Row)? }

fn Step.batch(self, known: [Sighting]) -> List<Sighting> {
  if known.is_empty() { return [] }

  var picked = @picks.map(pick => known[pick % known.size])
  if @rival is some((pick, row)) { picked.push(Sighting { ..known[pick % known.size], row }) }
  picked
}

fn expect_model_batch(edit history: History, action: Action, sightings: [Sighting]) {
  pages = saved_pages()
  result = run_command("{action.name} db", input: csv_of(sightings))
  match history.apply(action, sightings) {
    :acknowledged(line) => expect result == CommandResult { exit_code: 0, stdout: "{line}\n" }
    :refused(reasons) => {
      expect reasons.map(reason => failure(1, reason)).has(result)
      expect saved_pages() == pages
    }
  }
}

test "after any batches, a store answers as a new one would that has just the positions in use" (
  sightings: List<Sighting>,
  steps: [Step; 10],
  query: Query,
) {
  with_store(model_settings, () => {
    var history = History {}
    expect_model_batch(edit history, :add, model.without_conflicts(sightings))
    for step in steps {
      expect_model_batch(edit history, step.action, step.batch(history.is_in_use.keys()))
    }

    expect output("withdrawn db") == csv_of(history.withdrawn())
    expect_model_search(history.in_use(), query)

    _ = output("init new {model_settings}")
    _ = output("add new", csv_of(history.in_use()))
    expect output("check db").split(',').list()[..2] == output("check new").split(',').list()[..2]
    for command in [
      "birds db",
      "track db crane",
      "track db tern",
      "journeys db --area -180,-90,180,90",
    ] {
      expect run_command(command) == run_command(command.replace("db", "new"))
    }
  })
}
