// Reading the CSV file of reviews that a code host exports.
import calls
import csv
import time { Date }
import unicode
import zone
import ../share/import_limits { max_bytes, max_rows, too_many_bytes }

// A row's cells, without the spaces around them. `line` is where it starts in the file.
pub data Row { line: Int, reviewer: Text, module: Text, day: Text, subject: Text, link: Text }

// Where each of those cells is in a row.
data Header { width: Int, reviewer: Int, module: Int, day: Int, subject: Int, link: Int? }

// Refuses a file that's too large, isn't CSV or lacks a column.
pub fn rows_of(file: Str) -> List<Row> {
  if file.size > max_bytes { fail calls.invalid(too_many_bytes) }

  text = csv.repair(file, ',', csv.Leniency { trim_around_quotes: true })
  var reader = csv.reader(text, ','), rows = List<Row>()
  names = next_cells(edit reader) else fail calls.invalid("That file is empty.")
  header = header_of(names.map(name => name.lower_ascii()))
  while next_cells(edit reader) is some(cells) {
    if rows.size == max_rows {
      fail calls.invalid("That file is too large. It may have up to {max_rows.with_commas()} rows.")
    }

    // This is often the only sign that a comma has put the cells in the wrong columns.
    if cells.size != header.width {
      count = cells.size.with_noun("cell", "cells")
      fail not_csv(reader.line, "it has {count}, but the header has {header.width}")
    }

    rows.push(Row {
      line: reader.line,
      reviewer: cells[header.reviewer],
      module: cells[header.module],
      day: cells[header.day],
      subject: cells[header.subject],
      link: if header.link is some(position) { cells[position] } else { "" },
    })
  }

  rows
}

// Passes over blank lines, which a spreadsheet writes as a row of commas.
fn next_cells(edit reader: csv.Reader) -> List<Text>? {
  loop {
    has_row = reader.next() catch e { fail not_csv(e.line, "{e.kind.message()}") }
    if not has_row { return none }
    cells = reader.row.map(cell => Text(unicode.trim(cell)))
    if cells.any(cell => not cell.is_empty()) { return cells }
  }
}

fn not_csv(line: Int, reason: Str) -> calls.CallError {
  calls.invalid("That file isn't CSV. On line {line}, {reason}.")
}

fn header_of(names: [Text]) -> Header {
  Header {
    width: names.size,
    reviewer: required_column(names, "reviewer"),
    module: required_column(names, "module"),
    day: required_column(names, "day"),
    subject: required_column(names, "subject"),
    link: column(names, "link"),
  }
}

fn required_column(names: [Text], name: Str) -> Int {
  column(names, name) else fail calls.invalid("That file has no “{name}” column.")
}

fn column(names: [Text], name: Str) -> Int? {
  if names.count(it => it == name) > 1 {
    fail calls.invalid("That file has more than one “{name}” column.")
  }

  names.find_where(it => it == name)
}

// Reads a date, or a time with its zone, which counts for its day in UTC. Besides ISO 8601, code
// hosts write times such as "2027-02-21 09:00:00 +0100" and "2027-02-21 09:00:00 UTC".
pub fn day_of(cell: Str) -> Date? {
  if Date.parse(cell) is some(day) { return day }

  written = try (zone.parse_iso8601(cell)
    else zone.parse("%F %T%.f %z", cell)
    else zone.parse("%F %T%.f %Z", cell))
  time.date(try written.moment())
}
