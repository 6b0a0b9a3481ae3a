// The parcels' header: which column is which, and whether a later row is a header too.
import csv
import ./parcel_file { ParcelFileError, bom }

// A later row repeats the header if it has the same `key`.
pub type Header { pub readonly columns: Columns, key: List<Text> }

// Where each column is, and how many there are in all. Columns with other names are ignored.
pub data Columns {
  count: Size,
  id: Size,
  weight: Size,
  length: Size,
  width: Size,
  height: Size,
  zone: Size?,
  postcode: Size?,
  marks: Size?,
}

// Which of these columns are required, so that a misspelled heading is an error and doesn't drop
// every parcel's surcharges. A zone or a postcode that isn't needed is ignored, but marks are
// always read.
pub data Needs { zone: Bool = true, postcode: Bool = false, marks: Bool = false }

// What a row below the header is.
pub type RowKind = same_header | different_header | ordinary

pub fn Header.read(record: [Text], line: Int, needs: Needs) -> Header {
  claim if succeeds {
    result.columns.are_from(record, needs) and result.has_key_of(record)
  }

  Header { columns: find_columns(record, line, needs), key: key_of(record) }
}

pub fn Header.kind_of(self, record: [Text]) -> RowKind {
  claim (result is :same_header) == @has_key_of(record)
  claim (result is :different_header)
    == (not @has_key_of(record) and has_three_headings(compared(record)))

  key = key_of(record)
  if key == @key { return :same_header }
  if looks_like_header(key) { :different_header } else { :ordinary }
}

fn as_heading(cell: Str) -> Text { cell.trim().lower_ascii() }

// A row's cells as headings, without a byte-order mark that's just inside its first quote. Only
// the key drops that mark. Columns are found with it left in, so an "id" that has one is fine in a
// repeat of the header, but leaves the first header with no "id" column.
fn key_of(record: [Text]) -> List<Text> {
  claim result == compared(record)

  var names = record.map(cell => as_heading(cell))
  if record.first() is some(first) { names[0] = as_heading(first.trim_prefix(bom)) }
  names
}

const headings: List<Text> = [
  "id", "weight", "length", "width", "height", "zone", "postcode", "marks",
]

// A parcel's id or note may happen to be a heading, so one or two don't make a header.
fn looks_like_header(names: [Text]) -> Bool {
  claim result == has_three_headings(names)

  headings.count(heading => names.has(heading)) >= 3
}

fn find_columns(header: [Text], line: Int, needs: Needs) -> Columns {
  claim if succeeds { result.are_from(header, needs) }

  names = header.map(cell => as_heading(cell))
  Columns {
    count: names.size,
    id: find_column(names, "id", line),
    weight: find_column(names, "weight", line),
    length: find_column(names, "length", line),
    width: find_column(names, "width", line),
    height: find_column(names, "height", line),
    zone: if needs.zone { find_column(names, "zone", line) } else { none },
    postcode: if needs.postcode { find_column(names, "postcode", line) } else { none },
    marks: if needs.marks or names.has("marks") { find_column(names, "marks", line) } else { none },
  }
}

fn find_column(names: [Text], name: Str, line: Int) -> Size {
  claim if succeeds {
    result < names.size and every at in 0..names.size { (names[at] == name) == (at == result) }
  }

  if names.count(other => other == name) > 1 {
    fail ParcelFileError { line, message: "the header has more than one \"{name}\" column" }
  }

  names.find_where(other => other == name)
    else fail ParcelFileError { line, message: "the header has no \"{name}\" column" }
}

// The rest of this file defines the terms that the claims use.

pub spec fn Header.has_key_of(self, record: [[u8]]) -> Bool { @key == compared(record) }

// The cells without capitals, spaces around them, or a byte-order mark at the start of the row.
pub spec fn compared(record: [[u8]]) -> [[u8]] {
  first = record.first() else return []
  ([csv.without_bom(first, true)] + record[1..]).map(cell => cell.trim().lower_ascii())
}

pub spec fn has_three_headings(cells: [[u8]]) -> Bool {
  names: [[u8]] = ["id", "weight", "length", "width", "height", "zone", "postcode", "marks"]
  names.count(name => cells.has(name)) >= 3
}

pub spec fn Columns.are_from(self, header: [[u8]], needs: Needs) -> Bool {
  has_marks_right = if @marks is some(column) {
    is_headed(header, column, "marks")
  } else {
    not needs.marks and every name in header { name.trim().lower_ascii() != "marks" }
  }

  @count == header.size
    and is_headed(header, @id, "id")
    and is_headed(header, @weight, "weight")
    and is_headed(header, @length, "length")
    and is_headed(header, @width, "width")
    and is_headed(header, @height, "height")
    and is_headed_if(needs.zone, header, @zone, "zone")
    and is_headed_if(needs.postcode, header, @postcode, "postcode")
    and has_marks_right
}

// Whether the column has this heading, and no other does.
spec fn is_headed(header: [[u8]], column: Size, name: [u8]) -> Bool {
  column < header.size
    and every at in 0..header.size { (header[at].trim().lower_ascii() == name) == (at == column) }
}

spec fn is_headed_if(is_needed: Bool, header: [[u8]], column: Size?, name: [u8]) -> Bool {
  if column is some(at) { is_needed and is_headed(header, at, name) } else { not is_needed }
}
