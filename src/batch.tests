import system { FakeDisk }
import ./samples { at }

with Fs, Disk, FileInfo, FileControl = FakeDisk.new()

fn read_text(text: Str) -> Batch {
  io.save("batch.csv", text)
  read(io.reader("batch.csv"))
}

table Gap | text: Str {
  nothing | ""
  space   | " "
  tab     | " \t"
}

// One way to write a cell. The gaps go inside any quotes.
data Style { before: Gap, after: Gap, is_quoted: Bool }

fn Style.write(self, text: Str) -> Text {
  quote = if @is_quoted { "\"" } else { "" }
  "{quote}{@before.text}{text}{@after.text}{quote}"
}

// The columns are put in the order of their places.
data Column { place: u8, heading: Style, cell: Style }

table Extra | heading: Str {
  unnamed   | ""
  note      | "note"
  latitude  | "latitude"
}

const wanted: List<(Text, Text)> = [
  ("bird", "arctic tern"),
  ("time", "1970-01-01T00:05:00Z"),
  ("lat", "1"),
  ("lon", "2"),
]

test "a row means the same however its columns are ordered, spaced, quoted or added to" (
  own: [Column; 4],
  extras: List<(Column, Extra)>,
) {
  var columns = List<(u8, Text, Text)>()
  for index, column in own {
    (heading, cell) = wanted[index]
    columns.push((column.place, column.heading.write(heading), column.cell.write(cell)))
  }

  for (column, extra) in extras {
    columns.push((column.place, column.heading.write(extra.heading), column.cell.write("9")))
  }

  columns.sort_by(column => column.0)
  (header, row) = (columns.map(column => column.1), columns.map(column => column.2))
  batch = read_text("{header.join(",")}\n{row.join(",")}\n")
  expect batch.size == 1
  expect batch.by_bird.get("arctic tern") == [at(5, 1, 2)]
}

test "a space outside any cell's quotes is refused, with its line's number" {
  var lines = [wanted.map(column => column.0), wanted.map(column => column.1)]
  lines[0].push("note")
  lines[1].push("ringed")

  (line, column) = (each(0..2), each(0..5))
  (before, after) = (each(Gap.all), each(Gap.all))
  lines[line][column] = "{before.text}\"{lines[line][column]}\"{after.text}"
  text = "{lines[0].join(",")}\n{lines[1].join(",")}\n"

  if before is not :nothing {
    expect read_text(text) fails InvalidRow {
      line: line + 1,
      problem: "an unquoted cell contains a quote",
    }
  } else if after is not :nothing {
    expect read_text(text) fails InvalidRow {
      line: line + 1,
      problem: "there's text after a cell's closing quote",
    }
  } else {
    expect read_text(text).by_bird.get("arctic tern") == [at(5, 1, 2)]
  }
}

test "a header that has one of the four columns twice is refused" {
  expect read_text("\nbird,time,lat,lon,{each("lat", " lat")}\n") fails InvalidRow {
    line: 2,
    problem: "the header has more than one column named lat",
  }
}
