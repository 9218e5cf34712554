// These tests run the real main on a simulated machine.
import file_details
import sim
import server/scenarios {
  CommandResult, check_concurrent, main_host, read_file_bytes, run_command, start_command,
  write_file,
}
import ./model { History, Question, Sighting }
import ./samples { minute }
import ./scenes/helpers {
  crane_rows, cut_short, failure, leave_a_journal, output, result_of, rows, saved_pages, spring,
  whole_state, with_machine, with_spring, with_store,
}

test "birds are listed by name" with scenarios {
  with_spring(() => {
    expect output("birds db").lines() == [
      "bird,first,last",
      "crane,2026-04-01T08:00:00Z,2026-04-01T09:00:00Z",
      "stork,2026-04-01T00:00:00Z,2026-04-02T09:00:00Z",
    ]
  })
}

test "a late position takes its place in the track" with scenarios {
  with_spring(() => {
    expect output("add db late.csv") == "added 1 position, skipped 0 repeats\n"
    expect output("track db stork --since 2026-04-01T01:00:00Z").lines() == [
      "bird,journey,time,lat,lon",
      "stork,1,2026-04-01T02:00:00Z,0,0",
      "stork,1,2026-04-01T04:00:00Z,9,0.5",
      "stork,1,2026-04-01T07:00:00Z,10,10",
      "stork,1,2026-04-01T09:00:00Z,14,10",
      "stork,2,2026-04-02T09:00:00Z,-4,0",
    ]
  })
}

test "mistaken commands are refused" with scenarios {
  with_spring(() => {
    expect run_command("track db dodo") == failure(1, "there's no bird named dodo")
    expect run_command("add nowhere late.csv")
      == failure(3, "nowhere/pages: no such file or folder")
    expect run_command("init db").exit_code == 3
    expect run_command("init other --max-silence 0s").exit_code == 2
    expect run_command(
      "track db stork --since 2027-01-01T00:00:00Z --until 2026-01-01T00:00:00Z"
    ).exit_code == 2
  })
}

test "a second area doesn't replace the first" with scenarios {
  with_spring(() => expect_repeat("crossings db --area 0,0,2,2 --area 4,4,6,6", "--area"))
}

fn expect_repeat(command: Str, option: Str) {
  result = run_command(command)
  expect (result.exit_code, result.stdout) == (2, "")
  expect result.stderr.contains("{option} was given twice")
}

test "no command takes an option twice, even with the same value" with scenarios {
  period = "--since=2026-01-01T00:00:00Z --until=2027-01-01T00:00:00Z"
  (command, options) = each(
    ("init other", "--max-silence=1h --leaf-size=2"),
    ("track db stork", period),
    ("crossings db", "{period} --area=0,0,2,2 --max-absence=1h"),
    ("journeys db", "{period} --area=0,0,2,2 --max-absence=1h --before=1h --after=1h"),
  )
  with_spring(() => {
    for option in options.words() {
      for again in [option.replace("=", " "), option] {
        expect_repeat("{command} {again} {options}", option.cut('=').0)
      }
    }

    expect not main_host().run_function(() => io.exists("other"))
    _ = output("{command} {options}")
  })
}

table Concurrent | arguments: Str {
  add_late       | "add db late.csv"
  add_mixed      | "add db mixed.csv"
  check          | "check db"
  init           | "init db"
}

test "two commands at once act as if one ran after the other" (
  first: Concurrent,
  second: Concurrent,
) with scenarios {
  with_spring(() => check_concurrent(first.arguments, second.arguments, reads: whole_state))
}

test "crossings are listed, with or without a position inside" with scenarios {
  with_spring(() => {
    expect output("crossings db --area 4,4,6,6").lines() == [
      "crossing,bird,entered,left,positions_inside",
      "1,stork,2026-04-01T04:00:00Z,2026-04-01T05:00:00Z,0",
      "2,crane,2026-04-01T08:00:00Z,2026-04-01T09:00:00Z,2",
    ]
    expect output("crossings db --area 4,4,6,6 --since 2026-04-01T08:30:00Z").lines()[1..]
      == ["1,crane,2026-04-01T08:30:00Z,2026-04-01T09:00:00Z,1"]
  })
}

test "an area that isn't a box on the globe is refused" with scenarios {
  with_spring(
    () => for area in ["4,6,6,4", "4,4,6", "4,4,6,6,6", "4,4,181,6", "4,4,6,x"] {
      expect run_command("crossings db --area {area}").exit_code == 2
    }
  )
}

test "each crossing comes with the journey before and after it" with scenarios {
  with_spring(() => {
    rows = output("journeys db --area 4,4,6,6")
    expect rows.lines() == [
      "crossing,bird,phase,time,lat,lon",
      "1,stork,before,2026-04-01T00:00:00Z,-4,-4",
      "1,stork,before,2026-04-01T02:00:00Z,0,0",
      "1,stork,after,2026-04-01T07:00:00Z,10,10",
      "1,stork,after,2026-04-01T09:00:00Z,14,10",
      "2,crane,inside,2026-04-01T08:00:00Z,5,5",
      "2,crane,inside,2026-04-01T09:00:00Z,5,5",
    ]
    expect output("journeys db --area 4,4,6,6 --before 3h --after 4h").lines()[1..]
      == rows.lines()[2..]
    expect run_command("journeys db --area 4,4,6,6 --after -1h").exit_code == 2
  })
}

const model_settings = "--leaf-size 2 --max-silence {model.silent_minutes}m"

type HalfMinutes = Int where 0 <= it <= 12

// The question's period is left open at an end whose option isn't given.
data Query {
  question: Question,
  has_since: Bool,
  has_until: Bool,
  max_absence: HalfMinutes?,
  before: HalfMinutes?,
  after: HalfMinutes?,
}

fn Query.asked(self) -> Question {
  var question = @question.ordered()
  if not @has_since { question.minutes[0] = 0 }
  if not @has_until { question.minutes[1] = model.last_minute }
  question
}

fn Query.period_options(self) -> Text {
  var options = ""
  if @has_since { options.add(" --since {stamp(minute(@asked().minutes[0]))}") }
  if @has_until { options.add(" --until {stamp(minute(@asked().minutes[1]))}") }
  options
}

fn Query.search_options(self) -> Text {
  Question { west, east, rows: [south, north], .. } = @asked()
  var options = "--area {west * 60},{south},{east * 60},{north}{@period_options()}"
  if @max_absence is not none { options.add(" --max-absence {reach(@max_absence)}") }
  options
}

fn Query.journey_options(self) -> Text {
  var options = @search_options()
  if @before is not none { options.add(" --before {reach(@before)}") }
  if @after is not none { options.add(" --after {reach(@after)}") }
  options
}

fn reach(limit: HalfMinutes?) -> Duration {
  if limit is some(count) { 30s * count } else { 24h }
}

fn stamp(moment: Moment) -> Text { time.Timestamp.of(moment).text() }

fn cells(seen: Sighting) -> Text { "{stamp(seen.time())},{seen.row},{seen.column * 60}" }

fn csv_of(sightings: [Sighting]) -> Text {
  rows(sightings.map(seen => "{seen.bird.name},{cells(seen)}"))
}

fn expect_model_track(sent: [Sighting], query: Query, name: Str) {
  [since, until] = query.asked().minutes
  shown = model.track_of(sent, name).filter(seen => since <= seen.minute <= until)
  var expected = "bird,journey,time,lat,lon\n"
  for index, journey in model.journeys_of(shown) {
    for seen in journey { expected.add("{name},{index + 1},{cells(seen)}\n") }
  }

  expect output("track db {name}{query.period_options()}") == expected
}

fn expect_model_search(sent: [Sighting], query: Query) {
  var crossings = "crossing,bird,entered,left,positions_inside\n"
  var journeys = "crossing,bird,phase,time,lat,lon\n"
  for index, stay in query.asked().crossings(sent, query.max_absence.map(limit => reach(limit))) {
    label = "{index + 1},{stay.name}"
    crossings.add("{label},{stamp(stay.entered)},{stamp(stay.left)},{stay.positions_inside}\n")
    for seen in stay.journey(sent, reach(query.before), reach(query.after)) {
      journeys.add("{label},{stay.phase_of(seen, query.asked())},{cells(seen)}\n")
    }
  }

  expect output("crossings db {query.search_options()}") == crossings
  expect output("journeys db {query.journey_options()}") == journeys
}

test "tracks, crossings and journeys match the model, with any of their options" (
  sightings: List<Sighting>,
  queries: [Query; 6],
) with scenarios {
  sent = model.without_conflicts(sightings)
  with_store(model_settings, () => {
    for batch in sent.chunks(10) { _ = output("add db", csv_of(batch)) }

    for query in queries {
      expect_model_search(sent, query)
      for bird in Set.of(sent.map(seen => seen.bird)) { expect_model_track(sent, query, bird.name) }
    }
  })
}

test "a reach or a period far beyond the data changes no journey" with scenarios {
  with_spring(() => {
    search = "journeys db --area 4,4,6,6"
    expect output("{search} --before 2000000h --after 2000000h") == output(search)
    expect output("{search} --since 0000-01-01T00:00:00Z --until 9999-12-31T23:59:59Z")
      == output(search)
  })
}

test "a bird whose track is withdrawn is unknown until it has a position again" with scenarios {
  with_spring(() => {
    expect output("withdrawn db") == rows([])
    expect output("withdraw db", output("track db crane"))
      == "withdrew 2 positions, skipped 0 repeats\n"
    expect output("add db spring.csv") == "added 0 positions, skipped 5 repeats and 2 withdrawn\n"

    expect output("birds db").lines()[1..] == ["stork,2026-04-01T00:00:00Z,2026-04-02T09:00:00Z"]
    expect run_command("track db crane") == failure(1, "there's no bird named crane")
    expect output("check db").starts_with("ok: 1 bird, 5 positions, 3 leaves, ")
    expect output("withdrawn db crane") == rows(crane_rows)
    expect output("withdrawn db stork") == rows([])
    expect run_command("withdrawn db dodo") == failure(1, "there's no bird named dodo")

    _ = output("add db", rows(["crane,2026-04-01T08:00:00Z,6,6"]))
    expect output("track db crane").lines()[1..] == ["crane,1,2026-04-01T08:00:00Z,6,6"]
  })
}

test "one time may have many withdrawn positions, which conflict with nothing" with scenarios {
  fixes = ["-10,0", "-2,-180", "-2,9", "-2,10", "-2,180", "3,0"].map(
    place => "tern,2026-04-01T00:00:00Z,{place}"
  )
  with_spring(() => {
    for index in [3, 0, 5, 1, 4, 2] {
      expect output("add db", rows([fixes[index]])) == "added 1 position, skipped 0 repeats\n"
      expect output("withdraw db", rows([fixes[index]]))
        == "withdrew 1 position, skipped 0 repeats\n"
    }

    expect output("withdrawn db") == rows(fixes)
    expect output("add db", rows(fixes + fixes))
      == "added 0 positions, skipped 0 repeats and 12 withdrawn\n"
    expect run_command("restore db", input: rows(fixes[..2]))
      == failure(1, "tern can't be in two places at 2026-04-01T00:00:00Z")
  })
}

table Unknown     | text: Str                        | message: Str {
  bird            | "dodo,2026-04-01T08:00:00Z,5,5"  | "no such position: dodo at 2026-04-01T08:00:00Z"
  time            | "crane,2026-04-01T08:30:00Z,5,5" | "no such position: crane at 2026-04-01T08:30:00Z"
  place           | "crane,2026-04-01T09:00:00Z,5,6" | "no such position: crane at 2026-04-01T09:00:00Z"
  withdrawn_place | "crane,2026-04-01T08:00:00Z,6,5" | "no such position: crane at 2026-04-01T08:00:00Z"
}

test "a row that names no position refuses the whole batch" with scenarios {
  with_spring(() => {
    _ = output("withdraw db", rows(crane_rows[..1]))
    pages = saved_pages()
    command = each("withdraw db", "restore db")
    for row in Unknown.all {
      expect run_command(command, input: "{spring}{row.text}\n") == failure(1, row.message)
    }

    expect run_command(command, input: spring.trim_end()) == cut_short(8)
    expect saved_pages() == pages
  })
}

test "a withdrawal or a restore takes turns with another command" with scenarios {
  (first, second) = each(
    ("withdraw db spring.csv", "restore db spring.csv"),
    ("withdraw db late.csv", "add db late.csv"),
    ("restore db spring.csv", "withdrawn db"),
  )
  with_spring(() => {
    _ = output("withdraw db", rows(crane_rows))
    check_concurrent(first, second, reads: whole_state)
  })
}

test "wild fixes are withdrawn, kept out, corrected and restored" with scenarios {
  wild_stork = "stork,2026-04-01T07:00:00Z,0,0"
  first_crane = "crane,2026-04-01T00:00:00Z,37,-7"
  wild_crane = "crane,2026-04-01T04:00:00Z,37,-6.3"
  tern = "tern,2026-04-01T05:00:00Z,37,-6.4"
  sent = rows([
    "stork,2026-04-01T06:00:00Z,37,-7",
    wild_stork,
    "stork,2026-04-01T08:00:00Z,37,-6",
    first_crane,
    wild_crane,
    "crane,2026-04-01T08:00:00Z,37,-6",
    tern,
  ])
  bad = rows([tern, wild_stork, wild_crane, "stork,2026-04-01T09:00:00+02:00,0.0,0.00"])
  with_store(batch: sent, () => {
    write_file("bad.csv", bad)
    expect output("withdraw db bad.csv") == "withdrew 3 positions, skipped 1 repeat\n"
    expect output("crossings db --area -6.5,36.9,-6.2,37.1").lines()[1..]
      == ["1,stork,2026-04-01T07:00:00Z,2026-04-01T07:36:00Z,0"]
    expect output("add db", sent + "stork,2026-04-01T07:00:00Z,37.05,-6.4\n")
      == "added 1 position, skipped 4 repeats and 3 withdrawn\n"

    pages = saved_pages()
    expect run_command("restore db", input: rows([wild_crane, wild_stork]))
      == failure(1, "stork can't be in two places at 2026-04-01T07:00:00Z")
    expect saved_pages() == pages

    expect output("restore db", rows([tern, first_crane]))
      == "restored 1 position, skipped 1 repeat\n"
    expect output("withdrawn db") == rows([wild_crane, wild_stork])
  })
}

// Drawn sightings would seldom match, so a batch picks most of its rows from those that were added.
// A rival is one of those in another place.
data Step { action: Action, picks: List<u8>, rival: (u8, model.Row)? }

fn Step.batch(self, known: [Sighting]) -> List<Sighting> {
  if known.is_empty() { return [] }

  var picked = @picks.map(pick => known[pick % known.size])
  if @rival is some((pick, row)) { picked.push(Sighting { ..known[pick % known.size], row }) }
  picked
}

fn expect_model_batch(edit history: History, action: Action, sightings: [Sighting]) {
  pages = saved_pages()
  result = run_command("{action.name} db", input: csv_of(sightings))
  match history.apply(action, sightings) {
    :acknowledged(line) => expect result == CommandResult { exit_code: 0, stdout: "{line}\n" }
    :refused(reasons) => {
      expect reasons.map(reason => failure(1, reason)).has(result)
      expect saved_pages() == pages
    }
  }
}

test "after any batches, a store answers as a new one would that has just the positions in use" (
  sightings: List<Sighting>,
  steps: [Step; 10],
  query: Query,
) with scenarios {
  with_store(model_settings, () => {
    var history = History {}
    expect_model_batch(edit history, :add, model.without_conflicts(sightings))
    for step in steps {
      expect_model_batch(edit history, step.action, step.batch(history.is_in_use.keys()))
    }

    expect output("withdrawn db") == csv_of(history.withdrawn())
    expect_model_search(history.in_use(), query)

    _ = output("init new {model_settings}")
    _ = output("add new", csv_of(history.in_use()))
    expect output("check db").split(',').list()[..2] == output("check new").split(',').list()[..2]
    for command in [
      "birds db",
      "track db crane",
      "track db tern",
      "journeys db --area -180,-90,180,90",
    ] {
      expect run_command(command) == run_command(command.replace("db", "new"))
    }
  })
}

// The stork has four stays in the marsh at -7,36,-6,37, with absences of 2, 2 and 10 hours.
const stopover = rows([
  "stork,2026-04-01T00:00:00Z,36.5,-7.5",
  "stork,2026-04-01T02:00:00Z,36.5,-6.5",
  "stork,2026-04-01T04:00:00Z,36.5,-5.5",
  "stork,2026-04-01T06:00:00Z,36.5,-6.5",
  "stork,2026-04-01T08:00:00Z,36.5,-5.5",
  "stork,2026-04-01T12:00:00Z,36.5,-7.5",
  "stork,2026-04-01T16:00:00Z,36.5,-8",
  "stork,2026-04-01T20:00:00Z,36.5,-7.5",
  "stork,2026-04-01T22:00:00Z,36.5,-6.5",
  "stork,2026-04-02T00:00:00Z,36.5,-5.5",
  "stork,2026-04-02T02:00:00Z,36.5,-4.5",
  "crane,2026-04-01T03:00:00Z,35.5,-6.5",
  "crane,2026-04-01T05:00:00Z,37.5,-6.5",
])

test "stays are one crossing if each absence is at most the limit" with scenarios {
  with_store(batch: stopover, () => {
    expect output("crossings db --area -7,36,-6,37 --max-absence 2h").lines() == [
      "crossing,bird,entered,left,positions_inside",
      "1,stork,2026-04-01T01:00:00Z,2026-04-01T11:00:00Z,2",
      "2,crane,2026-04-01T03:30:00Z,2026-04-01T04:30:00Z,0",
      "3,stork,2026-04-01T21:00:00Z,2026-04-01T23:00:00Z,1",
    ]
    expect output("crossings db --area -7,36,-6,37 --max-absence 119m").lines() == [
      "crossing,bird,entered,left,positions_inside",
      "1,stork,2026-04-01T01:00:00Z,2026-04-01T03:00:00Z,1",
      "2,crane,2026-04-01T03:30:00Z,2026-04-01T04:30:00Z,0",
      "3,stork,2026-04-01T05:00:00Z,2026-04-01T07:00:00Z,1",
      "4,stork,2026-04-01T09:00:00Z,2026-04-01T11:00:00Z,0",
      "5,stork,2026-04-01T21:00:00Z,2026-04-01T23:00:00Z,1",
    ]
  })
}

test "stays are combined across a silence of just the limit, but no longer" with scenarios {
  track = [
    "1T12:00:00Z,11,11", "1T14:00:00Z,11,13", "1T20:00:00Z,11,13", "1T22:00:00Z,11,11",
    "2T00:00:00Z,11,13", "2T08:00:00Z,11,13", "2T10:00:00Z,11,11",
  ]
  with_store(batch: rows(track.map(row => "stork,2026-04-0{row}")), () => {
    expect output("crossings db --area 10,10,12,12 --max-absence 24h").lines()[1..] == [
      "1,stork,2026-04-01T12:00:00Z,2026-04-01T23:00:00Z,2",
      "2,stork,2026-04-02T09:00:00Z,2026-04-02T10:00:00Z,1",
    ]
  })
}

test "the period cuts the stays before they're combined" with scenarios {
  with_store(batch: stopover, () => {
    expect output(
      "crossings db --area -7,36,-6,37 --max-absence 12h --since 2026-04-01T04:00:00Z --until 2026-04-01T22:30:00Z"
    ).lines()
      == [
        "crossing,bird,entered,left,positions_inside",
        "1,crane,2026-04-01T04:00:00Z,2026-04-01T04:30:00Z,0",
        "2,stork,2026-04-01T05:00:00Z,2026-04-01T22:30:00Z,2",
      ]
  })
}

test "a negative or malformed absence is a wrong command line" with scenarios {
  (command, absence) = (each("crossings", "journeys"), each("-1h", "2", "soon"))
  with_store(batch: stopover, () => {
    result = run_command("{command} db --area -7,36,-6,37 --max-absence {absence}")
    expect (result.exit_code, result.stdout) == (2, "")
    expect result.stderr.contains("max-absence")
  })
}

test "a combined crossing has one journey, with all of its trips" with scenarios {
  with_store(batch: stopover, () => {
    expect output("journeys db --area -7,36,-6,37 --max-absence 2h --before 0s --after 5h").lines()
      == [
        "crossing,bird,phase,time,lat,lon",
        "1,stork,before,2026-04-01T00:00:00Z,36.5,-7.5",
        "1,stork,inside,2026-04-01T02:00:00Z,36.5,-6.5",
        "1,stork,away,2026-04-01T04:00:00Z,36.5,-5.5",
        "1,stork,inside,2026-04-01T06:00:00Z,36.5,-6.5",
        "1,stork,away,2026-04-01T08:00:00Z,36.5,-5.5",
        "1,stork,after,2026-04-01T12:00:00Z,36.5,-7.5",
        "1,stork,after,2026-04-01T16:00:00Z,36.5,-8",
        "2,crane,before,2026-04-01T03:00:00Z,35.5,-6.5",
        "2,crane,after,2026-04-01T05:00:00Z,37.5,-6.5",
        "3,stork,before,2026-04-01T20:00:00Z,36.5,-7.5",
        "3,stork,inside,2026-04-01T22:00:00Z,36.5,-6.5",
        "3,stork,after,2026-04-02T00:00:00Z,36.5,-5.5",
        "3,stork,after,2026-04-02T02:00:00Z,36.5,-4.5",
      ]
    expect output(
      "journeys db --area -7,36,-6,37 --max-absence 12h --since 2026-04-01T08:00:00Z --before 3h --after 0s"
    ).lines()
      == [
        "crossing,bird,phase,time,lat,lon",
        "1,stork,before,2026-04-01T06:00:00Z,36.5,-6.5",
        "1,stork,before,2026-04-01T08:00:00Z,36.5,-5.5",
        "1,stork,away,2026-04-01T12:00:00Z,36.5,-7.5",
        "1,stork,away,2026-04-01T16:00:00Z,36.5,-8",
        "1,stork,away,2026-04-01T20:00:00Z,36.5,-7.5",
        "1,stork,inside,2026-04-01T22:00:00Z,36.5,-6.5",
        "1,stork,after,2026-04-02T00:00:00Z,36.5,-5.5",
      ]
  })
}

const replaced = failure(3, "the store was moved or replaced while this command ran")

test "a batch isn't acknowledged if a backup was restored while it waited" with scenarios {
  with_spring(() => {
    backup = saved_pages()
    lock = main_host().run_function(() => io.lock("db/"))
    waiting = start_command("add db late.csv")
    scenarios.wait(1s)

    waiting.signal(:stop)
    main_host().run_function(() => io.rename("db", "old"))
    write_file("db/pages", backup)
    _ = take lock
    waiting.signal(:cont)

    expect result_of(waiting) == replaced
    expect saved_pages() == backup and read_file_bytes("old/pages") == backup
  })
}

test "a batch that's suspended after a long wait holds nobody up" with scenarios {
  with_spring(() => {
    lock = main_host().run_function(() => io.lock("db/", shared: true))
    suspended = start_command("add db late.csv")
    scenarios.wait(1s)
    next = start_command("add db mixed.csv")
    scenarios.wait(35s)
    expect [suspended, next].all(batch => batch.stderr().contains("waiting for the lock on db"))

    suspended.signal(:stop)
    _ = take lock
    expect result_of(next).exit_code == 0
    _ = output("check db")
    suspended.signal(:cont)
    expect result_of(suspended).exit_code == 0
  })
}

// The ways for the path `db` to stop naming one store, and name the one in `new`.
type Replacement = move | relink | remove

fn Replacement.prepare(self) {
  if self is :relink {
    io.rename("db", "old")
    file_details.make_symlink("old", "db")
  }
}

fn Replacement.carry_out(self) {
  match self {
    :move => io.rename("db", "old")
    :relink => io.remove("db")
    :remove => io.remove_tree("db")
  }

  if self is :relink { file_details.make_symlink("new", "db") } else { io.rename("new", "db") }
}

const most_file_operations = 100

// Returns none if the command ends before that file operation.
fn Replacement.during(self, command: Str, operation: Int) -> CommandResult? {
  main_host().run_function(() => @prepare())
  (result, interruption) = sim.pause_at_file_operation(
    operation,
    1m,
    () => run_command(command),
    _ => main_host().run_function(() => @carry_out()),
  )

  if interruption is none { return none }
  expect operation < most_file_operations
  result
}

// Unlike `read_file_bytes`, this follows a link.
fn files_of(store: Path) -> List<(Text, List<u8>)> {
  main_host()
    .run_function(() => io.list_names(store).map(name => (name, io.read("{store}/{name}"))))
}

// Both stores have a journal, so that it shows if a command reads or removes the wrong one.
test "whenever its store is replaced, a command keeps to one of the two" with scenarios {
  command = each("add db late.csv", "add db spring.csv", "withdraw db spring.csv", "track db stork")
  (replacement, operation) = (each(Replacement.all), each(1..=most_file_operations))
  with_spring(() => {
    (pages, before) = (saved_pages(), run_command("track db stork"))
    undisturbed = run_command(command)
    after = run_command("track db stork")
    write_file("db/pages", pages)

    _ = output("init new")
    _ = output("add new spring.csv")
    for store in ["db", "new"] { leave_a_journal(store) }

    (old_files, new_files) = (files_of("db"), files_of("new"))
    result = replacement.during(command, operation) else return
    if command.starts_with("track") {
      expect result == undisturbed or (replacement is :remove and result == replaced)
      expect files_of("db") == new_files
    } else if files_of("db") != new_files {
      // It hadn't opened a store yet.
      expect result == undisturbed and run_command("track db stork") == after
      expect replacement is :remove or files_of("old") == old_files
    } else {
      expect result == replaced
      if replacement is not :remove {
        _ = output("check old")
        expect [before, after].has(run_command("track old stork"))
      }
    }
  })
}

test "whenever its folder is replaced, init puts no pages beside another's journal" with scenarios {
  (replacement, operation) = (each(Replacement.all), each(1..=most_file_operations))
  with_machine(() => {
    write_file("new/journal", "another's")
    main_host().run_function(() => io.make_folders("db"))
    new_files = files_of("new")
    _ = replacement.during("init db", operation) else return
    expect files_of("db") == new_files
  })
}
