// Reads a batch of positions from CSV.
import csv
import io
import system
import time
import ./position { Position, parse_latitude, parse_longitude }
import ./roster { BirdName }

pub data Batch { by_bird: Map<BirdName, List<Position>> = Map(), size: Size = 0 }

pub data InvalidRow { line: Int, problem: Text }

// The columns bird, time, lat and lon may be in any order, and others are ignored.
pub fn read(take input: io.Reader) -> Batch {
  var batch = Batch {}, rows = csv.named_line_reader(',')
  rows.max_row_bytes = system.no_limit
  var line = List<u8>()
  input.each_line(text => {
    line.clear()
    line.extend(text)
    line.push('\n')
    outcome = rows.add_line(line)
    batch.accept(outcome, rows)
  })

  ending = rows.end()
  batch.accept(ending, rows)

  // A lone row without a header would otherwise be taken for the header of an empty batch.
  if batch.size == 0 and not rows.names.is_empty() {
    for column in ["bird", "time", "lat", "lon"] {
      if not rows.names.has(column) { fail missing_column(column) }
    }
  }

  batch
}

fn Batch.accept(edit self, outcome: csv.LineResult, rows: csv.LineReader) {
  match outcome {
    :need_input => {}
    :invalid(reason) => fail InvalidRow { line: rows.error_line(), problem: "{reason.message()}" }
    :row => @add_row(rows)
  }
}

fn Batch.add_row(edit self, row: csv.LineReader) {
  name = cell(row, "bird")
  position = Position {
    time: time.parse(cell(row, "time"))
      else fail invalid(row, "time must be like 2026-04-01T06:00:00Z"),
    lat: parse_latitude(cell(row, "lat")) else fail invalid(row, "lat must be from -90 to 90"),
    lon: parse_longitude(cell(row, "lon")) else fail invalid(row, "lon must be from -180 to 180"),
  }

  if edit @by_bird.get(name) is some(positions) {
    positions.push(position)
  } else if roster.is_bird_name(name) {
    @by_bird[name] = [position]
  } else {
    fail invalid(row, "bird must be a printable name")
  }

  @size += 1
}

fn cell(row: csv.LineReader, column: Str) -> Str {
  from row

  text = row.get(column) else fail missing_column(column)
  text.trim()
}

fn invalid(row: csv.LineReader, problem: Str) -> InvalidRow {
  InvalidRow { line: row.line, problem }
}

fn missing_column(column: Str) -> InvalidRow {
  InvalidRow { line: 1, problem: "the header has no column named {column}" }
}
