import system { FakeDisk }
import ./position { Latitude, Longitude }
import ./samples { at, minute }

with Fs, Disk, FileInfo, FileControl = FakeDisk.new()

fn read_text(text: [u8]) -> Batch {
  io.save("batch.csv", text)
  read(io.reader("batch.csv"))
}

table Gap | text: Str {
  nothing | ""
  space   | " "
  tab     | " \t"
}

// One way to write a cell. The gaps go inside any quotes.
data Style { before: Gap, after: Gap, is_quoted: Bool }

fn Style.write(self, text: Str) -> Text {
  quote = if @is_quoted { "\"" } else { "" }
  "{quote}{@before.text}{text}{@after.text}{quote}"
}

// The columns are put in the order of their places.
data Column { place: u8, heading: Style, cell: Style }

table Extra | heading: Str {
  unnamed   | ""
  note      | "note"
  latitude  | "latitude"
}

const wanted: List<(Text, Text)> = [
  ("bird", "arctic tern"),
  ("time", "1970-01-01T00:05:00Z"),
  ("lat", "1"),
  ("lon", "2"),
]

test "a row means the same however its columns are ordered, spaced, quoted or added to" (
  own: [Column; 4],
  extras: List<(Column, Extra)>,
) {
  var columns = List<(u8, Text, Text)>()
  for index, column in own {
    (heading, cell) = wanted[index]
    columns.push((column.place, column.heading.write(heading), column.cell.write(cell)))
  }

  for (column, extra) in extras {
    columns.push((column.place, column.heading.write(extra.heading), column.cell.write("9")))
  }

  columns.sort_by(column => column.0)
  (header, row) = (columns.map(column => column.1), columns.map(column => column.2))
  batch = read_text("{header.join(",")}\n{row.join(",")}\n")
  expect batch.size == 1
  expect batch.by_bird.get("arctic tern") == [at(5, 1, 2)]
}

test "a space outside any cell's quotes is refused, with its line's number" {
  var lines = [wanted.map(column => column.0), wanted.map(column => column.1)]
  lines[0].push("note")
  lines[1].push("ringed")

  (line, column) = (each(0..2), each(0..5))
  (before, after) = (each(Gap.all), each(Gap.all))
  lines[line][column] = "{before.text}\"{lines[line][column]}\"{after.text}"
  text = "{lines[0].join(",")}\n{lines[1].join(",")}\n"

  if before is not :nothing {
    expect read_text(text) fails InvalidRow {
      line: line + 1,
      problem: "an unquoted cell contains a quote",
    }
  } else if after is not :nothing {
    expect read_text(text) fails InvalidRow {
      line: line + 1,
      problem: "there's text after a cell's closing quote",
    }
  } else {
    expect read_text(text).by_bird.get("arctic tern") == [at(5, 1, 2)]
  }
}

test "a header that has one of the four columns twice is refused" {
  expect read_text("\nbird,time,lat,lon,{each("lat", " lat")}\n") fails InvalidRow {
    line: 2,
    problem: "the header has more than one column named lat",
  }
}

test "a doubled byte-order mark or CR, which some exports have, is dropped" {
  text = "\u{feff}\u{feff}bird,time,lat,lon\r\r\ntern,1970-01-01T00:05:00Z,1,2\r\r\n"
  expect read_text(text).by_bird.get("tern") == [at(5, 1, 2)]
}

table Ending | text: Str {
  lf         | "\n"
  crlf       | "\r\n"
}

table Name | text: Str {
  stork    | "stork"
  stork_12 | "stork 12"
  accented | "cigüeña"
}

type Minutes = Int where 0 <= it <= 1000

data Row {
  name: Name,
  minutes: Minutes,
  lat: Latitude,
  lon: Longitude,
  style: Style,
  has_long_note: Bool,
  ending: Ending,
}

// In the order of `Download.places`.
fn Row.cells(self) -> List<Text> {
  own: List<Text> = [@name.text, "{minute(@minutes)}", "{@lat}", "{@lon}"]
  note: Text = if @has_long_note { "\"two{@ending.text}lines\"" } else { "" }
  own.map(cell => @style.write(cell)) + [note]
}

type Rows = List<Row> where it.size <= 3

// A valid file. Its columns are put in the order of their places, so any of them may come last.
data Download { has_byte_order_mark: Bool, places: [u8; 5], ending: Ending, rows: Rows }

fn Download.line(self, cells: [Text], ending: Ending) -> Text {
  order = List.filled_by(5, column => column).sorted_by(column => @places[column])
  order.map(column => cells[column]).join(",") + ending.text
}

fn Download.text_with(self, rows: [Row]) -> Text {
  var text: Text = if @has_byte_order_mark { "\u{feff}" } else { "" }
  text.add(@line(["bird", "time", "lat", "lon", "note"], @ending))
  for row in rows { text.add(@line(row.cells(), row.ending)) }
  text
}

fn batch_of(rows: [Row]) -> Batch {
  var batch = Batch { size: rows.size }
  for row in rows {
    batch.by_bird.get_or_insert(row.name.text, []).push(at(row.minutes, row.lat, row.lon))
  }

  batch
}

const no_line_break = "the last line has no line break, so the file may have been cut short"

test "wherever a file is cut, it's read as its first whole rows or refused" (file: Download) {
  whole = file.text_with(file.rows)
  row_ends = List.filled_by(file.rows.size + 1, count => file.text_with(file.rows[..count]).size)
  for size in 1..=whole.size {
    cut = whole.bytes[..size]
    if row_ends.find(size) is some(count) {
      expect read_text(cut) == batch_of(file.rows[..count])
    } else if cut.ends_with("\n") {
      expect read_text(cut) fails InvalidRow { problem: "a quote isn't closed", .. }
    } else {
      last_line = cut.split('\n').count()
      expect read_text(cut) fails InvalidRow { line: last_line, problem: no_line_break }
    }
  }
}
