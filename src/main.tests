// These tests run the real main on a simulated machine.
import server/scenarios { CommandResult, main_host, run_command }
import ./model { History, Question, Sighting }
import ./samples { minute }
import ./scenes/helpers { failure, output, rows, saved_pages, with_spring, with_store }

test "birds are listed by name" with scenarios {
  with_spring(() => {
    expect output("birds db").lines() == [
      "bird,first,last",
      "crane,2026-04-01T08:00:00Z,2026-04-01T09:00:00Z",
      "stork,2026-04-01T00:00:00Z,2026-04-02T09:00:00Z",
    ]
  })
}

test "a late position takes its place in the track" with scenarios {
  with_spring(() => {
    expect output("add db late.csv") == "added 1 position, skipped 0 repeats\n"
    expect output("track db stork --since 2026-04-01T01:00:00Z").lines() == [
      "bird,journey,time,lat,lon",
      "stork,1,2026-04-01T02:00:00Z,0,0",
      "stork,1,2026-04-01T04:00:00Z,9,0.5",
      "stork,1,2026-04-01T07:00:00Z,10,10",
      "stork,1,2026-04-01T09:00:00Z,14,10",
      "stork,2,2026-04-02T09:00:00Z,-4,0",
    ]
  })
}

test "mistaken commands are refused" with scenarios {
  with_spring(() => {
    expect run_command("track db dodo") == failure(1, "there's no bird named dodo")
    expect run_command("add nowhere late.csv")
      == failure(3, "nowhere/pages: no such file or folder")
    expect run_command("init db").exit_code == 3
    expect run_command("init other --max-silence 0s").exit_code == 2
    expect run_command(
      "track db stork --since 2027-01-01T00:00:00Z --until 2026-01-01T00:00:00Z"
    ).exit_code == 2
  })
}

test "a second area doesn't replace the first" with scenarios {
  with_spring(() => expect_repeat("crossings db --area 0,0,2,2 --area 4,4,6,6", "--area"))
}

fn expect_repeat(command: Str, option: Str) {
  result = run_command(command)
  expect (result.exit_code, result.stdout) == (2, "")
  expect result.stderr.contains("{option} was given twice")
}

test "no command takes an option twice, even with the same value" with scenarios {
  period = "--since=2026-01-01T00:00:00Z --until=2027-01-01T00:00:00Z"
  (command, options) = each(
    ("init other", "--max-silence=1h --leaf-size=2"),
    ("track db stork", period),
    ("crossings db", "{period} --area=0,0,2,2 --max-absence=1h"),
    ("journeys db", "{period} --area=0,0,2,2 --max-absence=1h --before=1h --after=1h"),
  )
  with_spring(() => {
    for option in options.words() {
      for again in [option.replace("=", " "), option] {
        expect_repeat("{command} {again} {options}", option.cut('=').0)
      }
    }

    expect not main_host().run_function(() => io.exists("other"))
    _ = output("{command} {options}")
  })
}

test "crossings are listed, with or without a position inside" with scenarios {
  with_spring(() => {
    expect output("crossings db --area 4,4,6,6").lines() == [
      "crossing,bird,entered,left,positions_inside",
      "1,stork,2026-04-01T04:00:00Z,2026-04-01T05:00:00Z,0",
      "2,crane,2026-04-01T08:00:00Z,2026-04-01T09:00:00Z,2",
    ]
    expect output("crossings db --area 4,4,6,6 --since 2026-04-01T08:30:00Z").lines()[1..]
      == ["1,crane,2026-04-01T08:30:00Z,2026-04-01T09:00:00Z,1"]
  })
}

test "an area that isn't a box on the globe is refused" with scenarios {
  with_spring(
    () => for area in ["4,6,6,4", "4,4,6", "4,4,6,6,6", "4,4,181,6", "4,4,6,x"] {
      expect run_command("crossings db --area {area}").exit_code == 2
    }
  )
}

test "each crossing comes with the journey before and after it" with scenarios {
  with_spring(() => {
    rows = output("journeys db --area 4,4,6,6")
    expect rows.lines() == [
      "crossing,bird,phase,time,lat,lon",
      "1,stork,before,2026-04-01T00:00:00Z,-4,-4",
      "1,stork,before,2026-04-01T02:00:00Z,0,0",
      "1,stork,after,2026-04-01T07:00:00Z,10,10",
      "1,stork,after,2026-04-01T09:00:00Z,14,10",
      "2,crane,inside,2026-04-01T08:00:00Z,5,5",
      "2,crane,inside,2026-04-01T09:00:00Z,5,5",
    ]
    expect output("journeys db --area 4,4,6,6 --before 3h --after 4h").lines()[1..]
      == rows.lines()[2..]
    expect run_command("journeys db --area 4,4,6,6 --after -1h").exit_code == 2
  })
}

const model_settings = "--leaf-size 2 --max-silence {model.silent_minutes}m"

type HalfMinutes = Int where 0 <= it <= 12

// The question's period is left open at an end whose option isn't given.
data Query {
  question: Question,
  has_since: Bool,
  has_until: Bool,
  max_absence: HalfMinutes?,
  before: HalfMinutes?,
  after: HalfMinutes?,
}

fn Query.asked(self) -> Question {
  var question = @question.ordered()
  if not @has_since { question.minutes[0] = 0 }
  if not @has_until { question.minutes[1] = model.last_minute }
  question
}

fn Query.period_options(self) -> Text {
  var options = ""
  if @has_since { options.add(" --since {stamp(minute(@asked().minutes[0]))}") }
  if @has_until { options.add(" --until {stamp(minute(@asked().minutes[1]))}") }
  options
}

fn Query.search_options(self) -> Text {
  Question { west, east, rows: [south, north], .. } = @asked()
  var options = "--area {west * 60},{south},{east * 60},{north}{@period_options()}"
  if @max_absence is not none { options.add(" --max-absence {reach(@max_absence)}") }
  options
}

fn Query.journey_options(self) -> Text {
  var options = @search_options()
  if @before is not none { options.add(" --before {reach(@before)}") }
  if @after is not none { options.add(" --after {reach(@after)}") }
  options
}

fn reach(limit: HalfMinutes?) -> Duration {
  if limit is some(count) { 30s * count } else { 24h }
}

fn stamp(moment: Moment) -> Text { time.Timestamp.of(moment).text() }

fn cells(seen: Sighting) -> Text { "{stamp(seen.time())},{seen.row},{seen.column * 60}" }

fn csv_of(sightings: [Sighting]) -> Text {
  rows(sightings.map(seen => "{seen.bird.name},{cells(seen)}"))
}

fn expect_model_track(sent: [Sighting], query: Query, name: Str) {
  [since, until] = query.asked().minutes
  shown = model.track_of(sent, name).filter(seen => since <= seen.minute <= until)
  var expected = "bird,journey,time,lat,lon\n"
  for index, journey in model.journeys_of(shown) {
    for seen in journey { expected.add("{name},{index + 1},{cells(seen)}\n") }
  }

  expect output("track db {name}{query.period_options()}") == expected
}

fn expect_model_search(sent: [Sighting], query: Query) {
  var crossings = "crossing,bird,entered,left,positions_inside\n"
  var journeys = "crossing,bird,phase,time,lat,lon\n"
  for index, stay in query.asked().crossings(sent, query.max_absence.map(limit => reach(limit))) {
    label = "{index + 1},{stay.name}"
    crossings.add("{label},{stamp(stay.entered)},{stamp(stay.left)},{stay.positions_inside}\n")
    for seen in stay.journey(sent, reach(query.before), reach(query.after)) {
      journeys.add("{label},{stay.phase_of(seen, query.asked())},{cells(seen)}\n")
    }
  }

  expect output("crossings db {query.search_options()}") == crossings
  expect output("journeys db {query.journey_options()}") == journeys
}

test "tracks, crossings and journeys match the model, with any of their options" (
  sightings: List<Sighting>,
  queries: [Query; 6],
) with scenarios {
  sent = model.without_conflicts(sightings)
  with_store(model_settings, () => {
    for batch in sent.chunks(10) { _ = output("add db", csv_of(batch)) }

    for query in queries {
      expect_model_search(sent, query)
      for bird in Set.of(sent.map(seen => seen.bird)) { expect_model_track(sent, query, bird.name) }
    }
  })
}

test "a reach or a period far beyond the data changes no journey" with scenarios {
  with_spring(() => {
    search = "journeys db --area 4,4,6,6"
    expect output("{search} --before 2000000h --after 2000000h") == output(search)
    expect output("{search} --since 0000-01-01T00:00:00Z --until 9999-12-31T23:59:59Z")
      == output(search)
  })
}

// Drawn sightings would seldom match, so a batch picks most of its rows from those that were added.
// A rival is one of those in another place.
data Step { action: Action, picks: List<u8>, rival: (u8, model.Row)? }

fn Step.batch(self, known: [Sighting]) -> List<Sighting> {
  if known.is_empty() { return [] }

  var picked = @picks.map(pick => known[pick % known.size])
  if @rival is some((pick, row)) { picked.push(Sighting { ..known[pick % known.size], row }) }
  picked
}

fn expect_model_batch(edit history: History, action: Action, sightings: [Sighting]) {
  pages = saved_pages()
  result = run_command("{action.name} db", input: csv_of(sightings))
  match history.apply(action, sightings) {
    :acknowledged(line) => expect result == CommandResult { exit_code: 0, stdout: "{line}\n" }
    :refused(reasons) => {
      expect reasons.map(reason => failure(1, reason)).has(result)
      expect saved_pages() == pages
    }
  }
}

test "after any batches, a store answers as a new one would that has just the positions in use" (
  sightings: List<Sighting>,
  steps: [Step; 10],
  query: Query,
) with scenarios {
  with_store(model_settings, () => {
    var history = History {}
    expect_model_batch(edit history, :add, model.without_conflicts(sightings))
    for step in steps {
      expect_model_batch(edit history, step.action, step.batch(history.is_in_use.keys()))
    }

    expect output("withdrawn db") == csv_of(history.withdrawn())
    expect_model_search(history.in_use(), query)

    _ = output("init new {model_settings}")
    _ = output("add new", csv_of(history.in_use()))
    expect output("check db").split(',').list()[..2] == output("check new").split(',').list()[..2]
    for command in [
      "birds db",
      "track db crane",
      "track db tern",
      "journeys db --area -180,-90,180,90",
    ] {
      expect run_command(command) == run_command(command.replace("db", "new"))
    }
  })
}

// The stork has four stays in the marsh at -7,36,-6,37, with absences of 2, 2 and 10 hours.
const stopover = rows([
  "stork,2026-04-01T00:00:00Z,36.5,-7.5",
  "stork,2026-04-01T02:00:00Z,36.5,-6.5",
  "stork,2026-04-01T04:00:00Z,36.5,-5.5",
  "stork,2026-04-01T06:00:00Z,36.5,-6.5",
  "stork,2026-04-01T08:00:00Z,36.5,-5.5",
  "stork,2026-04-01T12:00:00Z,36.5,-7.5",
  "stork,2026-04-01T16:00:00Z,36.5,-8",
  "stork,2026-04-01T20:00:00Z,36.5,-7.5",
  "stork,2026-04-01T22:00:00Z,36.5,-6.5",
  "stork,2026-04-02T00:00:00Z,36.5,-5.5",
  "stork,2026-04-02T02:00:00Z,36.5,-4.5",
  "crane,2026-04-01T03:00:00Z,35.5,-6.5",
  "crane,2026-04-01T05:00:00Z,37.5,-6.5",
])

test "stays are one crossing if each absence is at most the limit" with scenarios {
  with_store(batch: stopover, () => {
    expect output("crossings db --area -7,36,-6,37 --max-absence 2h").lines() == [
      "crossing,bird,entered,left,positions_inside",
      "1,stork,2026-04-01T01:00:00Z,2026-04-01T11:00:00Z,2",
      "2,crane,2026-04-01T03:30:00Z,2026-04-01T04:30:00Z,0",
      "3,stork,2026-04-01T21:00:00Z,2026-04-01T23:00:00Z,1",
    ]
    expect output("crossings db --area -7,36,-6,37 --max-absence 119m").lines() == [
      "crossing,bird,entered,left,positions_inside",
      "1,stork,2026-04-01T01:00:00Z,2026-04-01T03:00:00Z,1",
      "2,crane,2026-04-01T03:30:00Z,2026-04-01T04:30:00Z,0",
      "3,stork,2026-04-01T05:00:00Z,2026-04-01T07:00:00Z,1",
      "4,stork,2026-04-01T09:00:00Z,2026-04-01T11:00:00Z,0",
      "5,stork,2026-04-01T21:00:00Z,2026-04-01T23:00:00Z,1",
    ]
  })
}

test "stays are combined across a silence of just the limit, but no longer" with scenarios {
  track = [
    "1T12:00:00Z,11,11", "1T14:00:00Z,11,13", "1T20:00:00Z,11,13", "1T22:00:00Z,11,11",
    "2T00:00:00Z,11,13", "2T08:00:00Z,11,13", "2T10:00:00Z,11,11",
  ]
  with_store(batch: rows(track.map(row => "stork,2026-04-0{row}")), () => {
    expect output("crossings db --area 10,10,12,12 --max-absence 24h").lines()[1..] == [
      "1,stork,2026-04-01T12:00:00Z,2026-04-01T23:00:00Z,2",
      "2,stork,2026-04-02T09:00:00Z,2026-04-02T10:00:00Z,1",
    ]
  })
}

test "the period cuts the stays before they're combined" with scenarios {
  with_store(batch: stopover, () => {
    expect output(
      "crossings db --area -7,36,-6,37 --max-absence 12h --since 2026-04-01T04:00:00Z --until 2026-04-01T22:30:00Z"
    ).lines()
      == [
        "crossing,bird,entered,left,positions_inside",
        "1,crane,2026-04-01T04:00:00Z,2026-04-01T04:30:00Z,0",
        "2,stork,2026-04-01T05:00:00Z,2026-04-01T22:30:00Z,2",
      ]
  })
}

test "a negative or malformed absence is a wrong command line" with scenarios {
  (command, absence) = (each("crossings", "journeys"), each("-1h", "2", "soon"))
  with_store(batch: stopover, () => {
    result = run_command("{command} db --area -7,36,-6,37 --max-absence {absence}")
    expect (result.exit_code, result.stdout) == (2, "")
    expect result.stderr.contains("max-absence")
  })
}

test "a combined crossing has one journey, with all of its trips" with scenarios {
  with_store(batch: stopover, () => {
    expect output("journeys db --area -7,36,-6,37 --max-absence 2h --before 0s --after 5h").lines()
      == [
        "crossing,bird,phase,time,lat,lon",
        "1,stork,before,2026-04-01T00:00:00Z,36.5,-7.5",
        "1,stork,inside,2026-04-01T02:00:00Z,36.5,-6.5",
        "1,stork,away,2026-04-01T04:00:00Z,36.5,-5.5",
        "1,stork,inside,2026-04-01T06:00:00Z,36.5,-6.5",
        "1,stork,away,2026-04-01T08:00:00Z,36.5,-5.5",
        "1,stork,after,2026-04-01T12:00:00Z,36.5,-7.5",
        "1,stork,after,2026-04-01T16:00:00Z,36.5,-8",
        "2,crane,before,2026-04-01T03:00:00Z,35.5,-6.5",
        "2,crane,after,2026-04-01T05:00:00Z,37.5,-6.5",
        "3,stork,before,2026-04-01T20:00:00Z,36.5,-7.5",
        "3,stork,inside,2026-04-01T22:00:00Z,36.5,-6.5",
        "3,stork,after,2026-04-02T00:00:00Z,36.5,-5.5",
        "3,stork,after,2026-04-02T02:00:00Z,36.5,-4.5",
      ]
    expect output(
      "journeys db --area -7,36,-6,37 --max-absence 12h --since 2026-04-01T08:00:00Z --before 3h --after 0s"
    ).lines()
      == [
        "crossing,bird,phase,time,lat,lon",
        "1,stork,before,2026-04-01T06:00:00Z,36.5,-6.5",
        "1,stork,before,2026-04-01T08:00:00Z,36.5,-5.5",
        "1,stork,away,2026-04-01T12:00:00Z,36.5,-7.5",
        "1,stork,away,2026-04-01T16:00:00Z,36.5,-8",
        "1,stork,away,2026-04-01T20:00:00Z,36.5,-7.5",
        "1,stork,inside,2026-04-01T22:00:00Z,36.5,-6.5",
        "1,stork,after,2026-04-02T00:00:00Z,36.5,-5.5",
      ]
  })
}
