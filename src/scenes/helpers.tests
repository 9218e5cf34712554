// What the scenes share. A scene is a test that runs whole commands on a simulated machine, and
// each other file in this folder has the scenes for one subject.
import server/scenarios { CommandResult, HostProcess, read_file_bytes, run_command, set_disk_fault }
import ../main

// Returns a batch that has these rows.
pub fn rows(lines: [Text]) -> Text {
  "bird,time,lat,lon\n" + lines.map(line => "{line}\n").join("")
}

// The stork flies north-east, and is then silent for a day.
const stork_rows: List<Text> = [
  "stork,2026-04-01T00:00:00Z,-4,-4",
  "stork,2026-04-01T02:00:00Z,0,0",
  "stork,2026-04-01T07:00:00Z,10,10",
  "stork,2026-04-01T09:00:00Z,14,10",
  "stork,2026-04-02T09:00:00Z,-4,0",
]

// The crane rests at 5, 5.
pub const crane_rows: List<Text> = [
  "crane,2026-04-01T08:00:00Z,5,5", "crane,2026-04-01T09:00:00Z,5,5",
]

pub const spring = rows(stork_rows + crane_rows)
pub const late = rows(["stork,2026-04-01T04:00:00Z,9,0.5"])

// This has a new bird, and positions before, inside and after a stored chain.
const mixed = rows([
  "tern,2026-04-01T00:00:00Z,70,20",
  "stork,2026-03-31T23:00:00Z,-5,-5",
  "stork,2026-04-01T08:00:00Z,12,10",
  "stork,2026-04-02T10:00:00Z,-5,0",
])

// Runs a scene on a machine that has those three batches as files, and no store.
pub fn with_machine(scene: fn()) {
  scenarios.run(
    main.main,
    autostart: false,
    files: [("spring.csv", spring), ("late.csv", late), ("mixed.csv", mixed)],
    scene,
  )
}

// Runs a scene once the store `db` has been made with these options, and given the batch if any.
pub fn with_store(options: Str = "", batch: Str? = none, scene: fn()) {
  with_machine(() => {
    expect output("init db {options}") == ""
    if batch is some(text) {
      positions = (text.lines().size - 1).with_noun("position", "positions")
      expect output("add db", text) == "added {positions}, skipped 0 repeats\n"
    }

    scene()
  })
}

// The leaves are tiny, so that the stork's chain has several.
pub fn with_spring(scene: fn()) { with_store("--leaf-size 2", spring, scene) }

// Runs a command that has to succeed.
pub fn output(command: Str, input: Str = "") -> Text {
  result = run_command(command, input: input)
  expect (result.exit_code, result.stderr) == (0, "")
  result.stdout
}

pub fn result_of(process: HostProcess) -> CommandResult {
  exit_code = process.wait_for_exit(1m) else panic("nothing holds the command up")
  CommandResult { exit_code, stdout: process.stdout(), stderr: process.stderr() }
}

pub fn failure(exit_code: Int, message: Str) -> CommandResult {
  CommandResult { exit_code, stderr: "flights: {message}\n" }
}

pub fn cut_short(line: Int) -> CommandResult {
  failure(1, "line {line}: the last line has no line break, so the file may have been cut short")
}

// Between them, these queries show what's in the spring's store.
pub const whole_state: List<Text> = [
  "check db",
  "birds db",
  "track db stork",
  "crossings db --area -180,-90,180,90",
  "withdrawn db",
]

pub fn saved_pages() -> List<u8> {
  read_file_bytes("db/pages") else panic("the store has been made")
}

// The folder and the journal are synced, and then the disk fails.
pub fn leave_a_journal(store: Str) {
  set_disk_fault(:error_after(3))
  expect run_command("add {store} mixed.csv").exit_code == 3
  set_disk_fault(:ok)
  expect read_file_bytes("{store}/journal") is not none
}
