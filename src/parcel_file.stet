// Reads the clerk's parcels from CSV. A bad row gets a reason, and doesn't hold up the others.
import csv
import ./fraction { Fraction, Positive, decimal_value, is_decimal }
import ./parcel_header { Columns, Header, Needs, compared, has_three_headings }
import ./rating { Parcel }
import ./sides { Sides }
import ./tariff { is_zone_name, zone_name }

// A row runs from `line` to `last_line`, which is later if a quoted cell has line breaks in it.
pub data Row { line: Int, last_line: Int, id: Text, contents: Contents }

pub type Contents = parcel(Parcel) | unreadable(reason: Text)

// A mistake that leaves no row to be trusted, such as a missing column or an unclosed quote.
pub data ParcelFileError { line: Int, message: Text }

type BadRow { reason: Text }

pub fn read_parcels(text: Str, needs: Needs = Needs {}) -> List<Row> {
  // No parcel goes missing, and none is read from below a different header.
  claim if succeeds { are_read_from(result, counted_text(text), needs) }

  // Line numbers and mistakes come from that same text, with no line's leading byte-order marks.
  claim before read_rows(read, _) { read == counted_text(text) }

  read_rows(without_boms(text), needs) catch csv.ParseError(e) {
    fail ParcelFileError { line: e.line, message: "{e.kind.message()}" }
  }
}

pub const bom = "\u{feff}"

// Each export in a joined file may bring its own byte-order mark, and an empty one nothing else.
fn without_boms(text: Str) -> Text {
  claim result == counted_text(text)

  text.split('\n').map(line => trim_boms(line)).join("\n")
}

fn trim_boms(line: Str) -> Str {
  claim result == past_boms(line)

  var rest = line
  while rest.strip_prefix(bom) is some(after) {
    invariant past_boms(rest) == past_boms(line)

    rest = after
  }

  rest
}

fn read_rows(text: Str, needs: Needs) -> List<Row> {
  claim if succeeds { are_read_from(result, text, needs) }

  var reader = csv.reader(text, ',')
  skip_to_header(edit reader)
  reject_split_heading(reader.row, reader.line)
  header = Header.read(reader.row, reader.line, needs)
  read_below(header, edit reader)
}

fn skip_to_header(edit reader: csv.Reader) {
  proved require is_plain(reader)

  // It stops at a record that has only empty ones above it.
  claim if succeeds {
    records = records_left(old reader)
    is_plain(reader) and any at in 0..records.size {
      reader.row == records[at]
        and records_left(reader) == records[at + 1..]
        and every above in 0..at { is_empty_record(records[above]) }
    }
  }

  spec records = records_left(reader)
  spec var skipped = 0
  while reader.next() {
    invariant records_left(reader) == records[skipped..]
    invariant every above in 0..skipped { is_empty_record(records[above]) }

    prove reader.row == records[skipped]
    if not is_empty_row(reader.row) { return }
    spec skipped += 1
  }

  fail ParcelFileError { line: 1, message: "there's no header row" }
}

// Reads the rest of the file, from a reader that's at the header.
fn read_below(header: Header, edit reader: csv.Reader) -> List<Row> {
  proved require is_plain(reader) and header.has_key_of(reader.row)
  claim if succeeds {
    are_rows_for(result, records_left(old reader), (old reader).row, header.columns)
  }

  spec records = records_left(reader)
  spec var done = 0
  var rows = List<Row>()
  while reader.next() {
    invariant records_left(reader) == records[done..]

    // The rows are right for the records so far.
    invariant are_rows_for(rows, records[..done], (old reader).row, header.columns)

    prove reader.row == records[done]
    spec done += 1
    if read_record(header, reader.row, reader.line) is some(row) { rows.push(row) }
  }

  rows
}

// Returns none for a record that's skipped, and fails at one that casts doubt on the others.
fn read_record(header: Header, record: [Text], line: Size) -> Row? {
  claim if succeeds {
    (result is none) == (is_empty_record(record) or header.has_key_of(record))
  }

  claim if succeeds and result is some(row) {
    not has_three_headings(compared(record)) and is_row_for(row, record, header.columns)
  }

  kind = header.kind_of(record)
  if kind is :different_header {
    message = "this looks like a different header. Price each export by itself"
    fail ParcelFileError { line, message }
  }

  reject_hidden_row(record, line, header.columns.count)
  if kind is :same_header or is_empty_row(record) { return none }
  row_for(header.columns, record, line)
}

// Spreadsheets save an empty row as commas.
fn is_empty_row(record: [Text]) -> Bool { record.all(cell => cell.trim().is_empty()) }

const line_breaks = ascii_set("\r\n")
const stray_quote_hint = "Look for a stray \" mark"

fn reject_split_heading(record: [Text], line: Int) {
  if record.any(heading => heading.find_in(line_breaks) is not none) {
    fail ParcelFileError { line, message: "a heading spans lines. {stray_quote_hint}" }
  }
}

// A quoted cell may span lines, as an address does. But so does all that's between two stray
// quotes, such as ditto marks, and then more than one of the lines has a whole row's commas.
fn reject_hidden_row(record: [Text], line: Int, column_count: Size) {
  text = record.join(",")
  if text.split_in(line_breaks).filter(part => part.count(",") + 1 >= column_count).size > 1 {
    message = "a quoted cell runs on into another row. {stray_quote_hint}"
    fail ParcelFileError { line, message }
  }
}

fn row_for(columns: Columns, record: [Text], line: Size) -> Row {
  claim is_row_for(result, record, columns)

  cells = record.map(cell => Text(cell.trim()))
  contents = Contents.parcel(read_parcel(columns, cells)) catch bad {
    Contents.unreadable(bad.reason)
  }

  // This can't use `cells`, since trimming drops the line breaks at either end of one.
  last_line = line + record.sum(cell => cell.count("\n"))
  Row { line, last_line, id: cells.get(columns.id) else "", contents }
}

fn read_parcel(columns: Columns, cells: [Text]) -> Parcel {
  // A row with a typo is never taken for a parcel, and a row without one always is.
  claim succeeds == hold_a_parcel(cells, columns)
  claim if succeeds { is_parcel_for(result, cells, columns) }

  // A stray or missing comma shifts the cells, so none of them can be believed.
  if cells.size != columns.count {
    found = cells.size.with_noun("cell", "cells")
    fail BadRow { reason: "the row has {found}, but the header has {columns.count}" }
  }

  weight = read_measure("weight", cells[columns.weight])
  sides = Sides {
    first: read_measure("length", cells[columns.length]),
    second: read_measure("width", cells[columns.width]),
    third: read_measure("height", cells[columns.height]),
  }

  zone: Text = if columns.zone is some(column) { zone_name(cells[column]) } else { "" }
  postcode: Text = if columns.postcode is some(column) { cells[column] } else { "" }
  marks: List<Text> = if columns.marks is some(column) { read_marks(cells[column]) } else { [] }
  Parcel { sides, weight, zone, postcode, marks }
}

fn read_marks(cell: Str) -> List<Text> {
  claim are_marks_in(result, cell)

  cell.words().map(word => word.lower_ascii())
}

fn read_measure(column: Str, cell: Str) -> Positive {
  claim succeeds == is_measure(cell)
  claim if succeeds { result.is_written(cell) }

  if cell.is_empty() { fail BadRow { reason: "the {column} is blank" } }
  number = Fraction.read(cell)
    else fail BadRow { reason: "the {column} \"{cell}\" isn't a number such as 12 or 0.5" }
  Positive.of(number) else fail BadRow { reason: "the {column} has to be more than 0" }
}

// The rest of this file defines the terms that the claims use.

// All of the text but the byte-order marks at the starts of its lines.
spec fn counted_text(text: [u8]) -> [u8] {
  text.parts('\n').map(line => past_boms(line)).join("\n")
}

spec fn past_boms(line: [u8]) -> [u8] {
  decreases line.size

  if line.starts_with("\u{feff}") { past_boms(line[3..]) } else { line }
}

// The cells of each line, as the CSV library defines them.
spec fn records_in(text: [u8]) -> [[[u8]]] { csv.table_of(csv.without_bom(text, true), ',') }

spec fn records_left(reader: csv.Reader) -> [[[u8]]] { csv.table_of(reader.remaining(), ',') }

// Whether the reader splits at commas and skips blank lines, as `records_left` supposes.
spec fn is_plain(reader: csv.Reader) -> Bool {
  reader.separator_byte() == ',' and not reader.is_exact()
}

// Whether the header is the first record that isn't empty, and the rows are those below it.
spec fn are_read_from(rows: [Row], text: [u8], needs: Needs) -> Bool {
  records = records_in(text)
  any header in 0..records.size {
    (every above in 0..header { is_empty_record(records[above]) }) and any columns: Columns {
      columns.are_from(records[header], needs)
        and are_rows_for(rows, records[header + 1..], records[header], columns)
    }
  }
}

// Whether there's a row for each record that isn't empty or a repeat of the header, in order, and
// no other row, and none of those records looks like a header.
spec fn are_rows_for(rows: [Row], records: [[[u8]]], header: [[u8]], columns: Columns) -> Bool {
  record = records.last() else return rows.is_empty()
  earlier = records[..records.size - 1]
  if is_empty_record(record) or compared(record) == compared(header) {
    return are_rows_for(rows, earlier, header, columns)
  }

  row = rows.last() else return false
  not has_three_headings(compared(record))
    and is_row_for(row, record, columns)
    and are_rows_for(rows[..rows.size - 1], earlier, header, columns)
}

spec fn is_empty_record(record: [[u8]]) -> Bool {
  every cell in record { cell.trim().is_empty() }
}

spec fn trimmed(record: [[u8]]) -> [[u8]] { record.map(cell => cell.trim()) }

// CR LF is one line break, like LF.
spec fn line_breaks_in(record: [[u8]]) -> Int { record.sum(cell => cell.count_occurrences("\n")) }

spec fn is_row_for(row: Row, record: [[u8]], columns: Columns) -> Bool {
  cells = trimmed(record)
  row.last_line - row.line == line_breaks_in(record)
    and row.id == cell_at(cells, columns.id)
    and match row.contents {
      :parcel(parcel) => hold_a_parcel(cells, columns) and is_parcel_for(parcel, cells, columns)
      :unreadable(_) => not hold_a_parcel(cells, columns)
    }
}

spec fn cell_at(cells: [[u8]], column: Size?) -> [u8] {
  if column is some(at) and at < cells.size { cells[at] } else { [] }
}

spec fn is_measure(cell: [u8]) -> Bool { is_decimal(cell) and decimal_value(cell).top > 0 }

spec fn hold_a_parcel(cells: [[u8]], columns: Columns) -> Bool {
  cells.size == columns.count
    and is_measure(cell_at(cells, columns.weight))
    and is_measure(cell_at(cells, columns.length))
    and is_measure(cell_at(cells, columns.width))
    and is_measure(cell_at(cells, columns.height))
}

// Whether each part of the parcel is just what's in its own column.
spec fn is_parcel_for(parcel: Parcel, cells: [[u8]], columns: Columns) -> Bool {
  parcel.weight.is_written(cell_at(cells, columns.weight))
    and parcel.sides.first.is_written(cell_at(cells, columns.length))
    and parcel.sides.second.is_written(cell_at(cells, columns.width))
    and parcel.sides.third.is_written(cell_at(cells, columns.height))
    and is_zone_name(parcel.zone, cell_at(cells, columns.zone))
    and parcel.postcode == cell_at(cells, columns.postcode)
    and are_marks_in(parcel.marks, cell_at(cells, columns.marks))
}

spec fn are_marks_in(marks: [Text], cell: [u8]) -> Bool {
  words = cell.word_list()
  marks.size == words.size and every at in 0..words.size { marks[at] == words[at].lower_ascii() }
}
