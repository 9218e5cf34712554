// How a batch is read: the layouts that are accepted, bad rows, and files that are cut short.
import server/scenarios { run_command, write_file }
import ./helpers { cut_short, failure, late, output, rows, saved_pages, with_spring, with_store }

with scenarios

test "unusual rows are read, and a printed track reads back as the same positions" {
  input = """
    lon,note,lat,time,bird
    -180,"two\nlines",90,9999-12-31T23:59:59.999999Z,"a,b"\r
    1e2,, 0.123456789 ,2026-04-01 02:00:00.5+02:00,"a,b"
    180,,-90,0000-01-01T00:00:00Z,"a,b"

    """
  with_spring(() => {
    expect output("add db", input) == "added 3 positions, skipped 0 repeats\n"
    track = output("track db a,b")
    expect track.lines()[1..] == [
      `"a,b",1,0000-01-01T00:00:00Z,-90,180`,
      `"a,b",2,2026-04-01T00:00:00.5Z,0.1234568,100`,
      `"a,b",3,9999-12-31T23:59:59.999999Z,90,-180`,
    ]
    expect output("add db", track) == "added 0 positions, skipped 3 repeats\n"
  })
}

table Layout     | header: Str                   | row: Str {
  spaced_names   | "bird, time, lat, lon "       | "tern, 2026-04-01T00:00:00Z, 1, 2 "
  spaced_quotes  | "bird,time,lat,lon"           | `" tern "," 2026-04-01T00:00:00Z",1,2`
  repeated_extra | "bird,time,lat,lon,note,note" | "tern,2026-04-01T00:00:00Z,1,2,a,b"
}

test "spaces around a cell's text are dropped, and other columns may share a name" {
  layout = each(Layout.all)
  with_spring(() => {
    _ = output("add db", "{layout.header}\n{layout.row}\n")
    expect output("track db tern").lines()[1..] == ["tern,1,2026-04-01T00:00:00Z,1,2"]
  })
}

test "a batch with CRLF endings and spaces is read to its last digit" {
  input = """
    bird, time, lat, lon\r
    " stork ", 2026-04-01T06:00:00Z , 37.01, -6.91\r
    stork,2026-04-01T07:00:00Z,37.02,-6.53\r

    """
  with_store(() => {
    expect output("add db", input) == "added 2 positions, skipped 0 repeats\n"
    expect output("track db stork").lines()[1..]
      == ["stork,1,2026-04-01T06:00:00Z,37.01,-6.91", "stork,1,2026-04-01T07:00:00Z,37.02,-6.53"]
  })
}

table BadRow | text: Str                          | message: Str {
  no_zone    | "tern,2026-04-01T00:00:00,0,0"     | "line 3: time must be like 2026-04-01T06:00:00Z"
  past_pole  | "tern,2026-04-01T00:00:00Z,90.1,0" | "line 3: lat must be from -90 to 90"
  no_number  | "tern,2026-04-01T00:00:00Z,0,NaN"  | "line 3: lon must be from -180 to 180"
  no_name    | ",2026-04-01T00:00:00Z,0,0"        | "line 3: bird must be a printable name"
  conflict   | "crane,2026-04-01T08:00:00Z,5,6"   | "crane can't be in two places at 2026-04-01T08:00:00Z"
}

test "one bad row refuses the whole batch" {
  with_spring(() => {
    before = output("track db stork")
    for row in BadRow.all {
      expect run_command("add db", input: "{late}{row.text}\n") == failure(1, row.message)
    }

    for malformed in ["tern,1\n", "\"tern\n"] {
      expect run_command("add db", input: late + malformed).exit_code == 1
    }

    expect output("track db stork") == before
  })
}

test "rows without a header are refused, but an empty batch isn't" {
  with_spring(() => {
    for count in 1..=2 {
      expect run_command("add db", input: "tern,2026-04-01T00:00:00Z,1,2\n".repeat(count))
        == failure(1, "line 1: the header has no column named bird")
    }

    expect run_command("add db", input: "tern,2026-04-01T00:00:00Z,1,1\n").exit_code == 1
    for empty in ["", rows([])] {
      expect output("add db", empty) == "added 0 positions, skipped 0 repeats\n"
    }
  })
}

test "a space outside a cell's quotes refuses the batch" {
  with_spring(() => {
    pages = saved_pages()
    input = "time,lat,lon,bird\n2026-04-01T06:00:00Z,37.01,-6.91, \"stork\"\n"
    expect run_command("add db", input: input)
      == failure(1, "line 2: an unquoted cell contains a quote")
    expect saved_pages() == pages
  })
}

test "a download that breaks off is refused, and the whole file is then added" {
  cut = """
    bird,time,lat,lon
    stork,2026-04-01T06:00:00Z,37.01,-6.91
    stork,2026-04-01T07:00:00Z,37.02,-6
    """
  with_store(() => {
    expect run_command("add db", input: cut) == cut_short(3)
    expect output("add db", "{cut}.53\n") == "added 2 positions, skipped 0 repeats\n"
    expect output("crossings db --area -6.5,36.9,-6.2,37.1")
      == "crossing,bird,entered,left,positions_inside\n"
  })
}

test "wherever a file is cut, sending it again gives the store that it would have alone" {
  whole = "bird,time,lat,lon\r\ntern,2026-04-01T06:00:00Z,1,-6.91\r\ntern,2026-04-01T07:00:00Z,2,-6.53\r\n"
  with_spring(() => {
    pages = saved_pages()
    _ = output("add db", whole)
    expected = output("track db tern")

    for size in 1..whole.size {
      cut = whole[..size]
      write_file("db/pages", pages)
      write_file("cut.csv", cut)
      if cut.ends_with("\n") {
        _ = output("add db cut.csv")
      } else {
        refusal = cut_short(cut.count("\n") + 1)
        expect run_command("add db cut.csv") == refusal
        expect run_command("add db", input: cut) == refusal
        expect saved_pages() == pages
      }

      _ = output("add db", whole)
      expect output("track db tern") == expected
    }
  })
}

test "an unfinished last line is reported whatever else is wrong with it" {
  with_spring(() => {
    for row in BadRow.all {
      expect run_command("add db", input: late + row.text) == cut_short(3)
    }

    for malformed in ["tern,1", "\"tern", ` "tern"`, " ", "\r"] {
      expect run_command("add db", input: late + malformed) == cut_short(3)
    }

    for alone in ["bird,time,lat,lon", "bird,time,lat,lon\r", "bird,bird", "\u{feff}"] {
      expect run_command("add db", input: alone) == cut_short(1)
    }
  })
}

test "a malformed row is reported before an unfinished last line" {
  with_spring(() => {
    expect run_command("add db", input: "{late}{BadRow.past_pole.text}\ntern,2026")
      == failure(1, BadRow.past_pole.message)
    expect run_command("add db", input: "{late} \"tern\ntern,2026")
      == failure(1, "line 3: an unquoted cell contains a quote")
    expect run_command("add db", input: "bird,time,lat\ntern,2026")
      == failure(1, "line 1: the header has no column named lon")
  })
}
