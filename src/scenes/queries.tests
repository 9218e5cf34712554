// Examples of what `birds`, `track`, `crossings` and `journeys` answer.
import server/scenarios { run_command }
import ./helpers { output, rows, with_spring, with_store }

with scenarios

test "birds are listed by name" {
  with_spring(() => {
    expect output("birds db").lines() == [
      "bird,first,last",
      "crane,2026-04-01T08:00:00Z,2026-04-01T09:00:00Z",
      "stork,2026-04-01T00:00:00Z,2026-04-02T09:00:00Z",
    ]
  })
}

test "a late position takes its place in the track" {
  with_spring(() => {
    expect output("add db late.csv") == "added 1 position, skipped 0 repeats\n"
    expect output("track db stork --since 2026-04-01T01:00:00Z").lines() == [
      "bird,journey,time,lat,lon",
      "stork,1,2026-04-01T02:00:00Z,0,0",
      "stork,1,2026-04-01T04:00:00Z,9,0.5",
      "stork,1,2026-04-01T07:00:00Z,10,10",
      "stork,1,2026-04-01T09:00:00Z,14,10",
      "stork,2,2026-04-02T09:00:00Z,-4,0",
    ]
  })
}

test "crossings are listed, with or without a position inside" {
  with_spring(() => {
    expect output("crossings db --area 4,4,6,6").lines() == [
      "crossing,bird,entered,left,positions_inside",
      "1,stork,2026-04-01T04:00:00Z,2026-04-01T05:00:00Z,0",
      "2,crane,2026-04-01T08:00:00Z,2026-04-01T09:00:00Z,2",
    ]
    expect output("crossings db --area 4,4,6,6 --since 2026-04-01T08:30:00Z").lines()[1..]
      == ["1,crane,2026-04-01T08:30:00Z,2026-04-01T09:00:00Z,1"]
  })
}

test "each crossing comes with the journey before and after it" {
  with_spring(() => {
    rows = output("journeys db --area 4,4,6,6")
    expect rows.lines() == [
      "crossing,bird,phase,time,lat,lon",
      "1,stork,before,2026-04-01T00:00:00Z,-4,-4",
      "1,stork,before,2026-04-01T02:00:00Z,0,0",
      "1,stork,after,2026-04-01T07:00:00Z,10,10",
      "1,stork,after,2026-04-01T09:00:00Z,14,10",
      "2,crane,inside,2026-04-01T08:00:00Z,5,5",
      "2,crane,inside,2026-04-01T09:00:00Z,5,5",
    ]
    expect output("journeys db --area 4,4,6,6 --before 3h --after 4h").lines()[1..]
      == rows.lines()[2..]
    expect run_command("journeys db --area 4,4,6,6 --after -1h").exit_code == 2
  })
}

test "a reach or a period far beyond the data changes no journey" {
  with_spring(() => {
    search = "journeys db --area 4,4,6,6"
    expect output("{search} --before 2000000h --after 2000000h") == output(search)
    expect output("{search} --since 0000-01-01T00:00:00Z --until 9999-12-31T23:59:59Z")
      == output(search)
  })
}

// The godwit flies over the antimeridian. The stork's silences are of 10 hours, 12 hours, and a
// microsecond more than that.
const autumn = """
  lon,note,bird,time,lat
  -178,,"godwit, 4BBRW",2026-09-20T04:00:00Z,48
  178,,"godwit, 4BBRW",2026-09-20T12:00:00+12:00,52
  -176,,"godwit, 4BBRW",2026-09-20T08:00:00Z,44.123456789
  -6.3,dusk,stork,2026-09-20T20:00:00Z,37
  -6.3,dawn,stork,2026-09-21T06:00:00Z,37
  -6.3,,stork,2026-09-21T18:00:00Z,37
  -6.3,,stork,2026-09-22T06:00:00.000001Z,37

  """

fn with_autumn(scene: fn()) { with_store("--max-silence 12h --leaf-size 2", autumn, scene) }

test "a store keeps the limit on a silence that it was made with" {
  with_autumn(() => {
    again = run_command("init db --max-silence 24h")
    expect (again.exit_code, again.stdout) == (3, "") and again.stderr.contains("exists")

    expect output("track db stork --since 2026-09-21T06:00:00Z").lines()[1..] == [
      "stork,1,2026-09-21T06:00:00Z,37,-6.3",
      "stork,1,2026-09-21T18:00:00Z,37,-6.3",
      "stork,2,2026-09-22T06:00:00.000001Z,37,-6.3",
    ]
    expect output("crossings db --area -6.5,36.9,-6.2,37.1 --max-absence 24h").lines()[1..] == [
      "1,stork,2026-09-20T20:00:00Z,2026-09-21T18:00:00Z,3",
      "2,stork,2026-09-22T06:00:00.000001Z,2026-09-22T06:00:00.000001Z,1",
    ]
  })
}

test "the list of birds quotes a name that needs it, and gives exact times in UTC" {
  with_autumn(() => {
    expect output("birds db").lines()[1..] == [
      `"godwit, 4BBRW",2026-09-20T00:00:00Z,2026-09-20T08:00:00Z`,
      "stork,2026-09-20T20:00:00Z,2026-09-22T06:00:00.000001Z",
    ]
  })
}

test "a flight over the antimeridian crosses an area that spans it" {
  with_autumn(() => {
    expect output("crossings db --area 179,49.5,-179,55").lines()[1..]
      == [`1,"godwit, 4BBRW",2026-09-20T01:00:00Z,2026-09-20T02:30:00Z,0`]
    expect output("journeys db --area 179,49.5,-179,55").lines()[1..] == [
      `1,"godwit, 4BBRW",before,2026-09-20T00:00:00Z,52,178`,
      `1,"godwit, 4BBRW",after,2026-09-20T04:00:00Z,48,-178`,
      `1,"godwit, 4BBRW",after,2026-09-20T08:00:00Z,44.1234568,-176`,
    ]
  })
}
