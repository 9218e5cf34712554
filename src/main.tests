// Tests of the command line. What each command then does is tested in scenes/, by subject.
import server/scenarios { main_host, run_command }
import ./scenes/helpers { failure, output, with_spring }

with scenarios

test "mistaken commands are refused" {
  with_spring(() => {
    expect run_command("track db dodo") == failure(1, "there's no bird named dodo")
    expect run_command("add nowhere late.csv")
      == failure(3, "nowhere/pages: no such file or folder")
    expect run_command("init db").exit_code == 3
    expect run_command("init other --max-silence 0s").exit_code == 2
    expect run_command(
      "track db stork --since 2027-01-01T00:00:00Z --until 2026-01-01T00:00:00Z"
    ).exit_code == 2
  })
}

test "an area that isn't a box on the globe is refused" {
  with_spring(
    () => for area in ["4,6,6,4", "4,4,6", "4,4,6,6,6", "4,4,181,6", "4,4,6,x"] {
      expect run_command("crossings db --area {area}").exit_code == 2
    }
  )
}

test "a negative or malformed absence is a wrong command line" {
  (command, absence) = (each("crossings", "journeys"), each("-1h", "2", "soon"))
  with_spring(() => {
    result = run_command("{command} db --area -7,36,-6,37 --max-absence {absence}")
    expect (result.exit_code, result.stdout) == (2, "")
    expect result.stderr.contains("max-absence")
  })
}

fn expect_repeat(command: Str, option: Str) {
  result = run_command(command)
  expect (result.exit_code, result.stdout) == (2, "")
  expect result.stderr.contains("{option} was given twice")
}

test "a second area doesn't replace the first" {
  with_spring(() => expect_repeat("crossings db --area 0,0,2,2 --area 4,4,6,6", "--area"))
}

test "no command takes an option twice, even with the same value" {
  period = "--since=2026-01-01T00:00:00Z --until=2027-01-01T00:00:00Z"
  (command, options) = each(
    ("init other", "--max-silence=1h --leaf-size=2"),
    ("track db stork", period),
    ("crossings db", "{period} --area=0,0,2,2 --max-absence=1h"),
    ("journeys db", "{period} --area=0,0,2,2 --max-absence=1h --before=1h --after=1h"),
  )
  with_spring(() => {
    for option in options.words() {
      for again in [option.replace("=", " "), option] {
        expect_repeat("{command} {again} {options}", option.cut('=').0)
      }
    }

    expect not main_host().run_function(() => io.exists("other"))
    _ = output("{command} {options}")
  })
}
