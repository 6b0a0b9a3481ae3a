// Reads the clerk's parcels from CSV. A bad row gets a reason, and doesn't hold up the others.
import csv
import ./fraction { Fraction, Positive, decimal_value, is_decimal }
import ./rating { Parcel }
import ./sides { Sides }
import ./tariff { is_zone_name, zone_name }

// A row runs from `line` to `last_line`, which is later if a quoted cell has line breaks in it.
pub data Row { line: Int, last_line: Int, id: Text, contents: Contents }

pub type Contents = parcel(Parcel) | unreadable(reason: Text)

// A mistake that leaves no row to be trusted, such as a missing column or an unclosed quote.
pub data ParcelFileError { line: Int, message: Text }

type BadRow { reason: Text }

// Where each column is, and how many there are in all. Columns with other names are ignored.
type Columns {
  count: Size,
  id: Size,
  weight: Size,
  length: Size,
  width: Size,
  height: Size,
  zone: Size?,
  postcode: Size?,
  marks: Size?,
}

// Which of these columns are required, so that a misspelled heading is an error and doesn't drop
// every parcel's surcharges. A zone or a postcode that isn't needed is ignored, but marks are
// always read.
pub data Needs { zone: Bool = true, postcode: Bool = false, marks: Bool = false }

pub fn read_parcels(text: Str, needs: Needs = Needs {}) -> List<Row> {
  // No parcel goes missing, and none is read from below a different header.
  claim if succeeds { are_read_from(result, counted_text(text), needs) }

  // Line numbers and mistakes come from that same text, with no line's leading byte-order marks.
  claim before read_rows(read, _) { read == counted_text(text) }

  read_rows(without_boms(text), needs) catch csv.ParseError(e) {
    fail ParcelFileError { line: e.line, message: "{e.kind.message()}" }
  }
}

// All of the text but the byte-order marks at the starts of its lines.
spec fn counted_text(text: [u8]) -> [u8] {
  text.parts('\n').map(line => past_boms(line)).join("\n")
}

spec fn past_boms(line: [u8]) -> [u8] {
  decreases line.size

  if line.starts_with("\u{feff}") { past_boms(line[3..]) } else { line }
}

// Each export in a joined file may bring its own byte-order mark, and an empty one nothing else.
fn without_boms(text: Str) -> Text {
  claim result == counted_text(text)

  text.split('\n').map(line => trim_boms(line)).join("\n")
}

fn trim_boms(line: Str) -> Str {
  claim result == past_boms(line)

  var rest = line
  while rest.strip_prefix(bom) is some(after) {
    invariant past_boms(rest) == past_boms(line)

    rest = after
  }

  rest
}

// The cells of each line, as the CSV library defines them.
spec fn records_in(text: [u8]) -> [[[u8]]] { csv.table_of(csv.without_bom(text, true), ',') }

spec fn is_row_for(row: Row, cells: [[u8]], columns: Columns) -> Bool {
  row.id == cell_at(cells, columns.id) and match row.contents {
    :parcel(parcel) => columns.accept(cells) and columns.give(cells, parcel)
    :unreadable(_) => not columns.accept(cells)
  }
}

// Whether there's a row for each record that isn't empty or a repeat of the header, in order, and
// no other row, and none of those records looks like a header.
spec fn are_rows_for(rows: [Row], records: [[[u8]]], header: [[u8]], columns: Columns) -> Bool {
  record = records.last() else return rows.is_empty()
  earlier = records[..records.size - 1]
  if is_empty_record(record) or compared(record) == compared(header) {
    return are_rows_for(rows, earlier, header, columns)
  }

  row = rows.last() else return false
  not has_three_headings(compared(record))
    and is_row_for(row, trimmed(record), columns)
    and row.last_line - row.line == line_breaks_in(record)
    and are_rows_for(rows[..rows.size - 1], earlier, header, columns)
}

spec fn trimmed(record: [[u8]]) -> [[u8]] { record.map(cell => cell.trim()) }

// CR LF is one line break, like LF.
spec fn line_breaks_in(record: [[u8]]) -> Int { record.sum(cell => cell.count_occurrences("\n")) }

spec fn is_empty_record(record: [[u8]]) -> Bool {
  every cell in record { cell.trim().is_empty() }
}

// The cells without capitals, spaces around them, or a byte-order mark at the start of the row.
spec fn compared(record: [[u8]]) -> [[u8]] {
  first = record.first() else return []
  ([csv.without_bom(first, true)] + record[1..]).map(cell => cell.trim().lower_ascii())
}

spec fn has_three_headings(cells: [[u8]]) -> Bool {
  names: [[u8]] = ["id", "weight", "length", "width", "height", "zone", "postcode", "marks"]
  names.count(name => cells.has(name)) >= 3
}

// Whether the header is the first record that isn't empty, and the rows are those below it.
spec fn are_read_from(rows: [Row], text: [u8], needs: Needs) -> Bool {
  records = records_in(text)
  any header in 0..records.size {
    (every above in 0..header { is_empty_record(records[above]) }) and any columns: Columns {
      columns.are_from(records[header], needs)
        and are_rows_for(rows, records[header + 1..], records[header], columns)
    }
  }
}

fn read_rows(text: Str, needs: Needs) -> List<Row> {
  claim if succeeds { are_read_from(result, text, needs) }

  spec records = records_in(text)
  spec var header = 0
  var reader = csv.reader(text, ',')
  loop {
    invariant reader.separator_byte() == ',' and not reader.is_exact()
    invariant 0 <= header <= records.size
    invariant csv.table_of(reader.remaining(), ',') == records[header..]
    invariant every above in 0..header { is_empty_record(records[above]) }

    if not reader.next() {
      fail ParcelFileError { line: 1, message: "there's no header row" }
    }

    prove reader.row == records[header]
    if not is_empty_row(reader.row) { break }
    spec header += 1
  }

  if reader.row.any(heading => heading.find_in(line_breaks) is not none) {
    fail ParcelFileError { line: reader.line, message: "a heading spans lines. {stray_quote_hint}" }
  }

  columns = find_columns(reader.row, reader.line, needs)
  first_header = as_headings(reader.row)

  spec var done = header + 1
  var rows = List<Row>()
  while reader.next() {
    invariant reader.separator_byte() == ',' and not reader.is_exact()
    invariant header < done <= records.size
    invariant csv.table_of(reader.remaining(), ',') == records[done..]
    invariant are_rows_for(rows, records[header + 1..done], records[header], columns)

    names = as_headings(reader.row)
    is_repeat = names == first_header
    if not is_repeat and looks_like_header(names) {
      message = "this looks like a different header. Price each export by itself"
      fail ParcelFileError { line: reader.line, message }
    }

    if hides_a_row(reader.row, columns.count) {
      message = "a quoted cell runs on into another row. {stray_quote_hint}"
      fail ParcelFileError { line: reader.line, message }
    }

    prove reader.row == records[done]
    prove is_repeat == (compared(records[done]) == compared(records[header]))
    prove looks_like_header(names) == has_three_headings(compared(records[done]))
    cells = reader.row.map(cell => Text(cell.trim()))
    prove cells == trimmed(records[done])
    spec done += 1
    if is_repeat or is_empty_row(reader.row) { continue }
    contents = Contents.parcel(read_parcel(columns, cells)) catch bad {
      Contents.unreadable(bad.reason)
    }

    // This can't use `cells`, since trimming drops the line breaks at either end of one.
    last_line = reader.line + reader.row.sum(cell => cell.count("\n"))
    prove last_line - reader.line == line_breaks_in(records[done - 1])
    rows.push(Row { line: reader.line, last_line, id: cells.get(columns.id) else "", contents })
  }

  rows
}

// Spreadsheets save an empty row as commas.
fn is_empty_row(record: [Text]) -> Bool { record.all(cell => cell.trim().is_empty()) }

const bom = "\u{feff}"

const headings: List<Text> = [
  "id", "weight", "length", "width", "height", "zone", "postcode", "marks",
]

// A later header's byte-order mark may be inside its first quote, and so not at a line's start.
fn as_headings(record: [Text]) -> List<Text> {
  claim result == compared(record)

  var names = record.map(cell => cell.trim().lower_ascii())
  if record.first() is some(first) { names[0] = first.trim_prefix(bom).trim().lower_ascii() }
  names
}

// A parcel's id or note may happen to be a heading, so one or two don't make a header.
fn looks_like_header(names: [Text]) -> Bool {
  claim result == has_three_headings(names)

  headings.count(heading => names.has(heading)) >= 3
}

const line_breaks = ascii_set("\r\n")
const stray_quote_hint = "Look for a stray \" mark"

// A quoted cell may span lines, as an address does. But so does all that's between two stray
// quotes, such as ditto marks, and then more than one of the lines has a whole row's commas.
fn hides_a_row(record: [Text], column_count: Size) -> Bool {
  text = record.join(",")
  text.split_in(line_breaks).filter(line => line.count(",") + 1 >= column_count).size > 1
}

// Whether the column has this heading, and no other does.
spec fn is_headed(header: [[u8]], column: Size, name: [u8]) -> Bool {
  column < header.size
    and every at in 0..header.size { (header[at].trim().lower_ascii() == name) == (at == column) }
}

spec fn is_headed_if(is_needed: Bool, header: [[u8]], column: Size?, name: [u8]) -> Bool {
  if column is some(at) { is_needed and is_headed(header, at, name) } else { not is_needed }
}

spec fn Columns.are_from(self, header: [[u8]], needs: Needs) -> Bool {
  has_marks_right = if @marks is some(column) {
    is_headed(header, column, "marks")
  } else {
    not needs.marks and every name in header { name.trim().lower_ascii() != "marks" }
  }

  @count == header.size
    and is_headed(header, @id, "id")
    and is_headed(header, @weight, "weight")
    and is_headed(header, @length, "length")
    and is_headed(header, @width, "width")
    and is_headed(header, @height, "height")
    and is_headed_if(needs.zone, header, @zone, "zone")
    and is_headed_if(needs.postcode, header, @postcode, "postcode")
    and has_marks_right
}

fn find_columns(header: [Text], line: Int, needs: Needs) -> Columns {
  claim if succeeds { result.are_from(header, needs) }

  names = header.map(name => name.trim().lower_ascii())
  Columns {
    count: names.size,
    id: find_column(names, "id", line),
    weight: find_column(names, "weight", line),
    length: find_column(names, "length", line),
    width: find_column(names, "width", line),
    height: find_column(names, "height", line),
    zone: if needs.zone { find_column(names, "zone", line) } else { none },
    postcode: if needs.postcode { find_column(names, "postcode", line) } else { none },
    marks: if needs.marks or names.has("marks") { find_column(names, "marks", line) } else { none },
  }
}

fn find_column(names: [Text], name: Str, line: Int) -> Size {
  claim if succeeds {
    result < names.size and every at in 0..names.size { (names[at] == name) == (at == result) }
  }

  if names.count(other => other == name) > 1 {
    fail ParcelFileError { line, message: "the header has more than one \"{name}\" column" }
  }

  names.find_where(other => other == name)
    else fail ParcelFileError { line, message: "the header has no \"{name}\" column" }
}

spec fn cell_at(cells: [[u8]], column: Size?) -> [u8] {
  if column is some(at) and at < cells.size { cells[at] } else { [] }
}

spec fn is_measure(cell: [u8]) -> Bool { is_decimal(cell) and decimal_value(cell).top > 0 }

spec fn Columns.accept(self, cells: [[u8]]) -> Bool {
  cells.size == @count
    and is_measure(cell_at(cells, @weight))
    and is_measure(cell_at(cells, @length))
    and is_measure(cell_at(cells, @width))
    and is_measure(cell_at(cells, @height))
}

// Whether each part of the parcel is just what's in its own column.
spec fn Columns.give(self, cells: [[u8]], parcel: Parcel) -> Bool {
  parcel.weight.is_written(cell_at(cells, @weight))
    and parcel.sides.first.is_written(cell_at(cells, @length))
    and parcel.sides.second.is_written(cell_at(cells, @width))
    and parcel.sides.third.is_written(cell_at(cells, @height))
    and is_zone_name(parcel.zone, cell_at(cells, @zone))
    and parcel.postcode == cell_at(cells, @postcode)
    and are_marks_in(parcel.marks, cell_at(cells, @marks))
}

spec fn are_marks_in(marks: [Text], cell: [u8]) -> Bool {
  words = cell.word_list()
  marks.size == words.size and every at in 0..words.size { marks[at] == words[at].lower_ascii() }
}

fn read_parcel(columns: Columns, cells: [Text]) -> Parcel {
  // A row with a typo is never taken for a parcel, and a row without one always is.
  claim succeeds == columns.accept(cells)
  claim if succeeds { columns.give(cells, result) }

  // A stray or missing comma shifts the cells, so none of them can be believed.
  if cells.size != columns.count {
    found = cells.size.with_noun("cell", "cells")
    fail BadRow { reason: "the row has {found}, but the header has {columns.count}" }
  }

  weight = read_measure("weight", cells[columns.weight])
  sides = Sides {
    first: read_measure("length", cells[columns.length]),
    second: read_measure("width", cells[columns.width]),
    third: read_measure("height", cells[columns.height]),
  }

  zone: Text = if columns.zone is some(column) { zone_name(cells[column]) } else { "" }
  postcode: Text = if columns.postcode is some(column) { cells[column] } else { "" }
  marks: List<Text> = if columns.marks is some(column) { read_marks(cells[column]) } else { [] }
  Parcel { sides, weight, zone, postcode, marks }
}

fn read_marks(cell: Str) -> List<Text> {
  claim are_marks_in(result, cell)

  cell.words().map(word => word.lower_ascii())
}

fn read_measure(column: Str, cell: Str) -> Positive {
  claim succeeds == is_measure(cell)
  claim if succeeds { result.is_written(cell) }

  if cell.is_empty() { fail BadRow { reason: "the {column} is blank" } }
  number = Fraction.read(cell)
    else fail BadRow { reason: "the {column} \"{cell}\" isn't a number such as 12 or 0.5" }
  Positive.of(number) else fail BadRow { reason: "the {column} has to be more than 0" }
}
