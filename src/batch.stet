// Reads a batch of positions from CSV.
import csv
import io
import streams
import system
import time
import ./position { Position, parse_latitude, parse_longitude }
import ./roster { BirdName }

pub data Batch { by_bird: Map<BirdName, List<Position>> = Map(), size: Size = 0 }

pub data InvalidRow { line: Int, problem: Text }

// Where each of these is in a row.
data Columns { bird: Size, time: Size, lat: Size, lon: Size }

// The columns bird, time, lat and lon may be in any order, and others are ignored.
pub fn read(take input: io.Reader) -> Batch {
  // Any `leniency` here would make a bulk add about 45% slower, even one with no quotes.
  var rows = csv.named_line_reader_with(csv.Options {
    // `find_column` refuses what matters.
    header_rules: csv.HeaderRules { duplicate_names: :first },
    max_row_bytes: system.no_limit,
  })

  var batch = Batch {}, columns: Columns? = none, line = List<u8>()
  each_finished_line(input, text => {
    line.clear()
    line.extend(text)
    line.push('\n')
    outcome = rows.add_line(line)
    if columns is none and not rows.names.is_empty() { columns = find_columns(rows) }
    batch.accept(outcome, rows, columns)
  })

  ending = rows.end()
  batch.accept(ending, rows, columns)
  batch
}

// Like `io.Reader.each_line`, but refuses a last line that has no line break. What's left of a line
// that was cut short may be a valid row, such as one that ends in -6 instead of -6.53.
fn each_finished_line(take input: io.Reader, handle: fn([u8]) fails InvalidRow) {
  var lines = streams.LineReader.new(system.no_limit)
  while lines.next(() => input.next()) catch streams.LineTooLong(_) { panic("there's no limit") } {
    if not lines.line_with_ending().ends_with("\n") {
      fail InvalidRow {
        line: lines.number,
        problem: "the last line has no line break, so the file may have been cut short",
      }
    }

    text = lines.line()
    handle(if lines.number == 1 { text.strip_prefix("\u{feff}") else text } else { text })
  }
}

fn find_columns(header: csv.LineReader) -> Columns {
  Columns {
    bird: find_column(header, "bird"),
    time: find_column(header, "time"),
    lat: find_column(header, "lat"),
    lon: find_column(header, "lon"),
  }
}

fn find_column(header: csv.LineReader, name: Str) -> Size {
  if header.names.count(heading => heading.trim() == name) > 1 {
    fail invalid(header, "the header has more than one column named {name}")
  }

  header.names.find_where(heading => heading.trim() == name)
    else fail invalid(header, "the header has no column named {name}")
}

fn Batch.accept(edit self, outcome: csv.LineResult, rows: csv.LineReader, columns: Columns?) {
  match outcome {
    :need_input => {}
    :invalid(reason) => fail InvalidRow { line: rows.error_line(), problem: "{reason.message()}" }
    :row => @add_row(rows, columns else panic("the header comes before any row"))
  }
}

fn Batch.add_row(edit self, row: csv.LineReader, columns: Columns) {
  name = cell(row, columns.bird)
  position = Position {
    time: time.parse(cell(row, columns.time))
      else fail invalid(row, "time must be like 2026-04-01T06:00:00Z"),
    lat: parse_latitude(cell(row, columns.lat))
      else fail invalid(row, "lat must be from -90 to 90"),
    lon: parse_longitude(cell(row, columns.lon))
      else fail invalid(row, "lon must be from -180 to 180"),
  }

  if edit @by_bird.get(name) is some(positions) {
    positions.push(position)
  } else if roster.is_bird_name(name) {
    @by_bird[name] = [position]
  } else {
    fail invalid(row, "bird must be a printable name")
  }

  @size += 1
}

fn cell(row: csv.LineReader, column: Size) -> Str {
  from row

  row.row[column].trim()
}

fn invalid(row: csv.LineReader, problem: Str) -> InvalidRow {
  InvalidRow { line: row.line, problem }
}
