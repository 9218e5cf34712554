// The flights command, which drives the storage engine.
import cli
import io
import system
import time
import ./audit
import ./batch
import ./flight_store { Action, Settings, Tally }
import ./home
import ./leaf
import ./pager
import ./region { Area, Period, Region }
import ./report
import ./spatial

// Nothing changes a store's files behind the journal's back.
claim never uses files except [files.read, pager.create, pager.open, pager.Pager.commit]

// Stores birds' flight paths, and finds who crossed an area and where they went.
type Command =
  | init(store: cli.File, Init)                 // make an empty store in a folder
  | add(store: cli.File, file: cli.File?)       // add CSV with the columns bird, time, lat and lon
  | withdraw(store: cli.File, file: cli.File?)  // take the positions in such CSV out of use
  | restore(store: cli.File, file: cli.File?)   // put withdrawn positions back in use
  | withdrawn(store: cli.File, bird: Text?)     // list the withdrawn positions
  | birds(store: cli.File)                      // list the birds
  | track(store: cli.File, bird: Text, Track)   // print one bird's positions
  | crossings(store: cli.File, Search)          // list who crossed an area
  | journeys(store: cli.File, Journeys)         // print the journey around each crossing
  | check(store: cli.File)                      // read every page, and report any damage

Command is cli.Cli

type Silence = Duration where it > 0s, "must be more than zero"

data Init {
  max_silence: Silence = 6h,  // never join positions that are further apart than this
  leaf_size: leaf.Capacity = leaf.max_capacity,  // the most positions in a leaf
}

Init is cli.Cli { max_silence as "--max-silence DURATION" }

data Track {
  since: Moment?,  // leave out what's before this time
  until: Moment?,  // leave out what's after this time
} where is_period(since, until), "--since is after --until"

type Reach = Duration where it >= 0s, "can't be negative"

data Search {
  area: Area,           // a box in degrees, which spans the antimeridian if EAST is less than WEST
  since: Moment?,       // look only from this time
  until: Moment?,       // look only up to this time
  max_absence: Reach?,  // count stays as one crossing if the bird flies back within this time
} where is_period(since, until), "--since is after --until"

Search is cli.Cli {
  area as "--area WEST,SOUTH,EAST,NORTH", max_absence as "--max-absence DURATION"
}

data Journeys {
  area: Area,           // a box in degrees, which spans the antimeridian if EAST is less than WEST
  since: Moment?,       // look for crossings only from this time
  until: Moment?,       // look for crossings only up to this time
  max_absence: Reach?,  // count stays as one crossing if the bird flies back within this time
  before: Reach?,       // print only this much of the journey before each crossing
  after: Reach?,        // print only this much of the journey after it
} where is_period(since, until), "--since is after --until"

Journeys is cli.Cli {
  area as "--area WEST,SOUTH,EAST,NORTH",
  max_absence as "--max-absence DURATION",
  before as "--before DURATION",
  after as "--after DURATION"
}

fn is_period(since: Moment?, until: Moment?) -> Bool {
  (since else region.earliest) <= (until else region.latest)
}

fn period(since: Moment?, until: Moment?) -> Period {
  Period { since: since else region.earliest, until: until else region.latest }
}

data InTwoPlaces { name: Text, time: Moment }
data NoSuchPosition { name: Text, time: Moment }

fn apply_batch(action: Action, folder: Path, file: Path?) {
  // A batch has one commit, which no refusal comes before, and is only acknowledged after it.
  claim flight_store.Store.commit.calls.size <= 1
  claim before flight_store.Store.commit(_) { flight_store.Store.apply never failed }
  claim before flight_store.Store.apply(_, _, _, _) { flight_store.Store.commit never called }
  claim before Console.print(_) { flight_store.Store.commit returned _ }

  // Since its last write, the path has been seen to name the store that was opened.
  claim before Console.print(_) {
    last home.Home.confirm returned _
      and after pager.Pager.write_changes(_, _) returned _ { home.Home.confirm returned _ }
  }

  // That commit has every bird's rows.
  claim before flight_store.Store.commit(_) {
    last batch.read returned rows and every name, positions in rows.by_bird {
      flight_store.Store.apply(_, action, name, positions) returned _
    }
  }

  claim if succeeds { flight_store.Store.commit returned _ }

  // The input is read before the store is locked, so that a slow pipe holds nobody up.
  batch.Batch { by_bird, size } = batch.read(io.reader_or_stdin(file))
  var store = flight_store.open(folder, :writing), total = Tally {}
  for name, positions in take by_bird {
    tally = store.apply(action, name, positions) catch failure {
      match failure {
        leaf.Conflict(conflict) => fail InTwoPlaces { name, time: conflict.time }
        leaf.Missing(missing) => fail NoSuchPosition { name, time: missing.time }
        pager.Damaged(damage) => fail damage
        io.Error(error) => fail error
      }
    }

    total.changed += tally.changed
    total.withdrawn += tally.withdrawn
  }

  store.commit()
  Console.print(acknowledgment(action, size, total))
}

fn acknowledgment(action: Action, rows: Size, tally: Tally) -> Text {
  changed = tally.changed.with_noun("position", "positions")
  repeats = (rows - tally.changed - tally.withdrawn).with_noun("repeat", "repeats")
  line = "{action.past_tense} {changed}, skipped {repeats}"
  if tally.withdrawn == 0 { line } else { "{line} and {tally.withdrawn.with_commas()} withdrawn" }
}

fn check(store: flight_store.Store) {
  summary = audit.check(store)
  counts = [
    summary.birds.with_noun("bird", "birds"),
    summary.positions.with_noun("position", "positions"),
    summary.leaves.with_noun("leaf", "leaves"),
    summary.pages.with_noun("page", "pages"),
  ]
  Console.print("ok: {counts.join(", ")}, max silence {store.settings.max_silence}")
}

fn run(command: Command) {
  // A command opens one folder, and reaches the store's files through it alone.
  claim home.Home.new.calls.size + io.Folder.open_or_create.calls.size <= 1
  claim never uses files except [
    home.Home.new,
    home.Home.open_pages,
    home.Home.confirm,
    home.Home.fail_as_replaced_or,
    io.Folder.open_or_create,
    io.Folder.lock,
    io.Folder.exists,
    io.Folder.read,
    io.Folder.save,
    io.Folder.save_new,
    io.Folder.remove,
    io.Folder.sync,
    io.File.size,
    io.File.read_exact,
    io.File.write_at,
    io.File.resize,
    io.File.sync,
    system.Disk.lock,
    system.Disk.is_locked,
    io.reader_or_stdin,
    batch.read,
  ]

  match command {
    :init(store, options) => flight_store.create(store.path(), Settings {
      max_silence: options.max_silence,
      leaf_capacity: options.leaf_size,
      fanout: spatial.max_fanout,
    })
    :add(store, file) => apply_batch(:add, store.path(), file?.path())
    :withdraw(store, file) => apply_batch(:withdraw, store.path(), file?.path())
    :restore(store, file) => apply_batch(:restore, store.path(), file?.path())
    :withdrawn(store, bird) => report.withdrawn(open_to_read(store), bird)
    :birds(store) => report.birds(open_to_read(store))
    :track(store, bird, options) =>
      report.track(open_to_read(store), bird, period(options.since, options.until))
    :crossings(store, options) => report.crossings(
      open_to_read(store),
      Region(options.area, period(options.since, options.until)),
      options.max_absence,
    )
    :journeys(store, options) => report.journeys(
      open_to_read(store),
      Region(options.area, period(options.since, options.until)),
      options.max_absence,
      options.before,
      options.after,
    )
    :check(store) => check(open_to_read(store))
  }
}

fn open_to_read(store: cli.File) -> flight_store.Store { flight_store.open(store.path(), :reading) }

// A wrong command line exits with 2.
table Trouble | exit_code: u8 {
  refused     | 1
  file        | 3
  damage      | 4
}

fn complain(trouble: Trouble, message: Str) -> u8 {
  io.report(trouble.exit_code, "flights: {system.unquoted_line(message)}")
}

pub fn main() -> u8 {
  command = cli.read<Command>("flights", reject_repeats: true) catch e { return cli.report(e) }
  run(command) catch failure {
    return match failure {
      batch.InvalidRow(row) => complain(:refused, "line {row.line}: {row.problem}")
      InTwoPlaces(bird) =>
        complain(:refused, "{bird.name} can't be in two places at {time.Timestamp.of(bird.time)}")
      NoSuchPosition(bird) =>
        complain(:refused, "no such position: {bird.name} at {time.Timestamp.of(bird.time)}")
      report.UnknownBird(bird) => complain(:refused, "there's no bird named {bird.name}")
      io.Error(error) => complain(:file, error.unquoted())
      home.Replaced(_) => complain(:file, "the store was moved or replaced while this command ran")
      pager.Damaged(damage) => complain(:damage, "page {damage.page} is damaged: {damage.problem}")
      pager.DamagedJournal(_) => complain(:damage, "the journal is damaged")
      pager.ForeignJournal(_) => complain(
        :damage,
        "the journal was made for other pages. If you copied these pages here, remove the journal",
      )
    }
  }

  0
}
