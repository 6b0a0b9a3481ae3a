// Reads the clerk's parcels from CSV. A bad row gets a reason, and doesn't hold up the others.
import csv
import ./fraction { Fraction, Positive }
import ./rating { Parcel }
import ./sides { Sides }
import ./tariff { zone_name }

pub data Row { line: Int, id: Text, contents: Contents }

pub type Contents = parcel(Parcel) | unreadable(reason: Text)

// A mistake that leaves no row to be trusted, such as a missing column or an unclosed quote.
pub data ParcelFileError { line: Int, message: Text }

type BadRow { reason: Text }

// Where each column is, and how many there are in all. Columns with other names are ignored.
type Columns {
  count: Size,
  id: Size,
  weight: Size,
  length: Size,
  width: Size,
  height: Size,
  zone: Size,
  marks: Size?,
}

// If the tariff charges for marks, pass `needs_marks`, so that a misspelled heading is an error and
// doesn't drop every parcel's surcharges.
pub fn read_parcels(text: Str, needs_marks: Bool = false) -> List<Row> {
  read_rows(text, needs_marks) catch csv.ParseError(e) {
    fail ParcelFileError { line: e.line, message: "{e.kind.message()}" }
  }
}

fn read_rows(text: Str, needs_marks: Bool) -> List<Row> {
  var reader = csv.reader(text, ',')
  if not reader.next() {
    fail ParcelFileError { line: 1, message: "there's no header row" }
  }

  columns = find_columns(reader.row, reader.line, needs_marks)

  var rows = List<Row>()
  while reader.next() {
    cells = reader.row.map(cell => Text(cell.trim()))
    if cells.all(cell => cell.is_empty()) { continue }  // Spreadsheets save empty rows as commas.
    contents = Contents.parcel(read_parcel(columns, cells)) catch bad {
      Contents.unreadable(bad.reason)
    }

    rows.push(Row { line: reader.line, id: cells.get(columns.id) else "", contents })
  }

  rows
}

fn find_columns(header: [Text], line: Int, needs_marks: Bool) -> Columns {
  names = header.map(name => name.trim().lower_ascii())
  Columns {
    count: names.size,
    id: find_column(names, "id", line),
    weight: find_column(names, "weight", line),
    length: find_column(names, "length", line),
    width: find_column(names, "width", line),
    height: find_column(names, "height", line),
    zone: find_column(names, "zone", line),
    marks: if needs_marks or names.has("marks") { find_column(names, "marks", line) } else { none },
  }
}

fn find_column(names: [Text], name: Str, line: Int) -> Size {
  if names.count(other => other == name) > 1 {
    fail ParcelFileError { line, message: "the header has more than one \"{name}\" column" }
  }

  names.find_where(other => other == name)
    else fail ParcelFileError { line, message: "the header has no \"{name}\" column" }
}

fn read_parcel(columns: Columns, cells: [Text]) -> Parcel {
  // A stray or missing comma shifts the cells, so none of them can be believed.
  if cells.size != columns.count {
    found = cells.size.with_noun("cell", "cells")
    fail BadRow { reason: "the row has {found}, but the header has {columns.count}" }
  }

  weight = read_measure("weight", cells[columns.weight])
  sides = Sides {
    first: read_measure("length", cells[columns.length]),
    second: read_measure("width", cells[columns.width]),
    third: read_measure("height", cells[columns.height]),
  }

  if cells[columns.zone].is_empty() { fail BadRow { reason: "the zone is blank" } }
  marks: List<Text> = if columns.marks is some(column) { read_marks(cells[column]) } else { [] }
  Parcel { sides, weight, zone: zone_name(cells[columns.zone]), marks }
}

fn read_marks(cell: Str) -> List<Text> { cell.words().map(word => word.lower_ascii()) }

fn read_measure(column: Str, cell: Str) -> Positive {
  if cell.is_empty() { fail BadRow { reason: "the {column} is blank" } }
  number = Fraction.read(cell)
    else fail BadRow { reason: "the {column} \"{cell}\" isn't a number such as 12 or 0.5" }
  Positive.of(number) else fail BadRow { reason: "the {column} has to be more than 0" }
}
