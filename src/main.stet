// The flights command. It reads the command line, passes each command on, and turns any failure
// into a message and an exit code.
import cli
import io
import system
import time
import ./batch
import ./flight_store { Settings }
import ./home
import ./leaf
import ./pager
import ./region { Area, Period, Region }
import ./report
import ./spatial
import ./transaction

// Nothing changes a store's files behind the journal's back.
claim never uses files except [files.read, pager.create, pager.open, pager.Pager.commit]

// Stores birds' flight paths, and finds who crossed an area and where they went.
type Command =
  | init(store: cli.File, Init)                 // make an empty store in a folder
  | add(store: cli.File, file: cli.File?)       // add CSV with the columns bird, time, lat and lon
  | withdraw(store: cli.File, file: cli.File?)  // take the positions in such CSV out of use
  | restore(store: cli.File, file: cli.File?)   // put withdrawn positions back in use
  | withdrawn(store: cli.File, bird: Text?)     // list the withdrawn positions
  | birds(store: cli.File)                      // list the birds
  | track(store: cli.File, bird: Text, Track)   // print one bird's positions
  | crossings(store: cli.File, Search)          // list who crossed an area
  | journeys(store: cli.File, Journeys)         // print the journey around each crossing
  | check(store: cli.File)                      // read every page, and report any damage

Command is cli.Cli

type Silence = Duration where it > 0s, "must be more than zero"

data Init {
  max_silence: Silence = 6h,  // never join positions that are further apart than this
  leaf_size: leaf.Capacity = leaf.max_capacity,  // the most positions in a leaf
}

Init is cli.Cli { max_silence as "--max-silence DURATION" }

data Track {
  since: Moment?,  // leave out what's before this time
  until: Moment?,  // leave out what's after this time
} where is_period(since, until), "--since is after --until"

type Reach = Duration where it >= 0s, "can't be negative"

data Search {
  area: Area,           // a box in degrees, which spans the antimeridian if EAST is less than WEST
  since: Moment?,       // look only from this time
  until: Moment?,       // look only up to this time
  max_absence: Reach?,  // count stays as one crossing if the bird flies back within this time
} where is_period(since, until), "--since is after --until"

Search is cli.Cli {
  area as "--area WEST,SOUTH,EAST,NORTH", max_absence as "--max-absence DURATION"
}

fn Search.region(self) -> Region { Region(@area, period(@since, @until)) }

// This lists a Search's options again, since the comments are the help, and `journeys --help` has
// to say that the period limits the crossings and not the journeys.
data Journeys {
  area: Area,           // a box in degrees, which spans the antimeridian if EAST is less than WEST
  since: Moment?,       // look for crossings only from this time
  until: Moment?,       // look for crossings only up to this time
  max_absence: Reach?,  // count stays as one crossing if the bird flies back within this time
  before: Reach?,       // print only this much of the journey before each crossing
  after: Reach?,        // print only this much of the journey after it
} where is_period(since, until), "--since is after --until"

Journeys is cli.Cli {
  area as "--area WEST,SOUTH,EAST,NORTH",
  max_absence as "--max-absence DURATION",
  before as "--before DURATION",
  after as "--after DURATION"
}

fn Journeys.search(self) -> Search {
  Search { area: @area, since: @since, until: @until, max_absence: @max_absence }
}

fn is_period(since: Moment?, until: Moment?) -> Bool {
  (since else region.earliest) <= (until else region.latest)
}

fn period(since: Moment?, until: Moment?) -> Period {
  Period { since: since else region.earliest, until: until else region.latest }
}

fn run(command: Command) {
  // A command opens one folder, and reaches the store's files through it alone.
  claim home.Home.new.calls.size + io.Folder.open_or_create.calls.size <= 1
  claim never uses files except [
    home.Home.new,
    home.Home.open_pages,
    home.Home.confirm,
    home.Home.fail_as_replaced_or,
    io.Folder.open_or_create,
    io.Folder.lock,
    io.Folder.exists,
    io.Folder.read,
    io.Folder.save,
    io.Folder.save_new,
    io.Folder.remove,
    io.Folder.sync,
    io.File.size,
    io.File.read_exact,
    io.File.write_at,
    io.File.resize,
    io.File.sync,
    system.Disk.lock,
    system.Disk.is_locked,
    io.reader_or_stdin,
    batch.read,
  ]

  match command {
    :init(store, options) => flight_store.create(store.path(), Settings {
      max_silence: options.max_silence,
      leaf_capacity: options.leaf_size,
      fanout: spatial.max_fanout,
    })
    :add(store, file) => transaction.apply_batch(:add, store.path(), file?.path())
    :withdraw(store, file) => transaction.apply_batch(:withdraw, store.path(), file?.path())
    :restore(store, file) => transaction.apply_batch(:restore, store.path(), file?.path())
    :withdrawn(store, bird) => report.withdrawn(open_to_read(store), bird)
    :birds(store) => report.birds(open_to_read(store))
    :track(store, bird, options) =>
      report.track(open_to_read(store), bird, period(options.since, options.until))
    :crossings(store, options) =>
      report.crossings(open_to_read(store), options.region(), options.max_absence)
    :journeys(store, options) => report.journeys(
      open_to_read(store),
      options.search().region(),
      options.max_absence,
      options.before,
      options.after,
    )
    :check(store) => report.check(open_to_read(store))
  }
}

fn open_to_read(store: cli.File) -> flight_store.Store { flight_store.open(store.path(), :reading) }

// A wrong command line exits with 2.
table Trouble | exit_code: u8 {
  refused     | 1
  file        | 3
  damage      | 4
}

fn complain(trouble: Trouble, message: Str) -> u8 {
  io.report(trouble.exit_code, "flights: {system.unquoted_line(message)}")
}

pub fn main() -> u8 {
  command = cli.read<Command>("flights", reject_repeats: true) catch e { return cli.report(e) }
  run(command) catch failure {
    return match failure {
      batch.InvalidRow(row) => complain(:refused, "line {row.line}: {row.problem}")
      transaction.InTwoPlaces(bird) =>
        complain(:refused, "{bird.name} can't be in two places at {time.Timestamp.of(bird.time)}")
      transaction.NoSuchPosition(bird) =>
        complain(:refused, "no such position: {bird.name} at {time.Timestamp.of(bird.time)}")
      report.UnknownBird(bird) => complain(:refused, "there's no bird named {bird.name}")
      io.Error(error) => complain(:file, error.unquoted())
      home.Replaced(_) => complain(:file, "the store was moved or replaced while this command ran")
      pager.Damaged(damage) => complain(:damage, "page {damage.page} is damaged: {damage.problem}")
      pager.DamagedJournal(_) => complain(:damage, "the journal is damaged")
      pager.ForeignJournal(_) => complain(
        :damage,
        "the journal was made for other pages. If you copied these pages here, remove the journal",
      )
    }
  }

  0
}
