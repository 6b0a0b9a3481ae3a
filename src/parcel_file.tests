const header = "id,weight,length,width,height,zone\n"

fn summaries(text: Str) -> List<Text> {
  read_parcels(text).map(row => match row.contents {
    :parcel(parcel) =>
      "{row.line} {row.id}: {parcel.weight.text()}, {parcel.sides.text()}, {parcel.zone}"
    :unreadable(reason) => "{row.line} {row.id}: {reason}"
  })
}

test "columns are found by name, and others are ignored" {
  expect summaries(
    "\u{feff}Zone, Height ,note,width,length,weight,ID\r\neu,3,\"fragile, 12\"\" tall\",2, 1.50 ,4,A\r\n"
  ) == ["2 A: 4, 1.5 x 2 x 3, EU"]
}

test "empty rows are skipped, and still count as lines" {
  expect summaries("{header}\n,,,,,\n  \nA,1,2,3,4,5") == ["5 A: 1, 2 x 3 x 4, 5"]
  expect summaries(header) == []
}

test "a bad row gets a reason, and the next is still read" {
  (row, reason) = each(
    ("A,1,5,2,3,4,5", "the row has 7 cells, but the header has 6"),
    ("A", "the row has 1 cell, but the header has 6"),
    ("A,,2,3,4,5", "the weight is blank"),
    ("A,1,-2,3,4,5", `the length "-2" isn't a number such as 12 or 0.5`),
    ("A,1,2,3in,4,5", `the width "3in" isn't a number such as 12 or 0.5`),
    ("A,1,2,3,0.00,5", "the height has to be more than 0"),
  )

  expect summaries("{header}{row}\nB,1,2,3,4,5") == ["2 A: {reason}", "3 B: 1, 2 x 3 x 4, 5"]
}

test "a row that ends before its id is still reported" {
  expect summaries("weight,length,width,height,zone,id\n1,2")
    == ["2 : the row has 2 cells, but the header has 6"]
}

test "a header that's missing or ambiguous is an error" {
  expect read_parcels("") fails ParcelFileError { line: 1, message: "there's no header row" }
  expect read_parcels("id,weight,length,width,zone") fails ParcelFileError {
    line: 1,
    message: `the header has no "height" column`,
  }

  expect read_parcels("Weight,{header}") fails ParcelFileError {
    line: 1,
    message: `the header has more than one "weight" column`,
  }
}

test "an unclosed quote is an error, and doesn't swallow the rows below it" {
  expect read_parcels("{header}\"A,1,2,3,4,5\nB,1,2,3,4,5\n") fails ParcelFileError { line: 2, .. }
}

test "marks are words, in any case" {
  rows = read_parcels("marks,{header}Home  signed,A,1,2,3,4,5\n,B,1,2,3,4,5")
  expect rows[0].contents is :parcel(parcel) and parcel.marks == ["home", "signed"]
  expect rows[1].contents is :parcel(parcel) and parcel.marks.is_empty()
}

test "two ditto marks don't swallow a parcel" {
  expect read_parcels(
    "note,{header}glass,A,1,2,3,4,5\n\",B,1,2,3,4,5\n\",C,9,2,3,4,5\n"
  ) fails ParcelFileError { line: 3, .. }
}

type Place = Int where 0 <= it < 8
type Slip = before | after | instead
data StrayQuote { line: Place, column: Place, slip: Slip }

// A header and three parcels, with two columns that are ignored.
fn sheet() -> List<List<Text>> {
  [
    "id,weight,length,width,height,zone,name,note", "A,1,2,3,4,5,x,", "B,1,2,3,4,5,,y",
    "C,1,2,3,4,5,,",
  ].map(line => line.split(',').map(cell => Text(cell)))
}

test "wherever stray quotes are, each line gets a row or the file is refused" (
  first: StrayQuote,
  others: List<StrayQuote>,
) {
  var lines = sheet()
  for quote in [first] + others.first_items(3) {
    edit cell = lines[quote.line % 4][quote.column]
    cell = match quote.slip {
      :before => "\"{cell}"
      :after => "{cell}\""
      :instead => "\""
    }
  }

  text = lines.map(cells => cells.join(",")).join(each("\n", "\r\n"))
  rows = read_parcels(text) catch _ { return }
  expect rows.map(row => row.line) == [2, 3, 4]
}

test "an address can span lines, in any column" {
  column = each(0..=8)
  address = each("Ann Lee\n12 High St\nLeeds", "Lee, Ann,\r\nFlat 2, 12 High St,\r\nLeeds, UK\r\n")
  var lines = sheet()
  for at, edit cells in lines {
    cells.insert(column, if at == 0 { "to" } else { "\"{address}\"" })
  }

  rows = read_parcels(lines.map(cells => cells.join(",")).join("\n"))
  expect rows.map(row => row.id) == ["A", "B", "C"]
  expect rows.all(row => row.contents is :parcel(_))

  height = address.count("\n") + 1
  expect rows.map(row => row.line) == [2, 2 + height, 2 + 2 * height]
}

test "a stray quote in the header doesn't swallow the only parcel" {
  expect read_parcels(
    "id,weight,length,width,height,zone,\"note\nA\",1,2,3,4,5,x"
  ) fails ParcelFileError { line: 1, message: `a heading spans lines. Look for a stray " mark` }
}

test "a spreadsheet's empty first row isn't taken for the header" {
  expect summaries(",,,,,\n{header}A,1,2,3,4,5") == ["3 A: 1, 2 x 3 x 4, 5"]
}

type EmptyRow = nothing | spaces | commas | quoted

test "empty rows change only the line numbers, wherever they are" (added: List<(Place, EmptyRow)>) {
  var lines = sheet().map(cells => cells.join(","))
  for (place, row) in added {
    lines.insert(place % (lines.size + 1), match row {
      :nothing => ""
      :spaces => " \t"
      :commas => ",,, ,,,,"
      :quoted => `"",""`
    })
  }

  var expected = List<Text>()
  for at, line in lines {
    if line.contains(",1,2,3,4,5") { expected.push("{at + 1} {line[..1]}: 1, 2 x 3 x 4, 5") }
  }

  expect summaries(lines.join("\n")) == expected
}

type Dress = plain | capitals | spaces | quotes
data Style { has_bom: Bool, dresses: List<Dress> }

// Writes a header in any of the ways that make no difference to it.
fn dressed(cells: [Text], style: Style) -> Text {
  var written = List<Text>()
  for at, cell in cells {
    written.push(match style.dresses.get(at) else :plain {
      :plain => cell
      :capitals => cell.upper_ascii()
      :spaces => " {cell}\t"
      :quotes => "\"{cell}\""
    })
  }

  "{if style.has_bom { "\u{feff}" } else { "" }}{written.join(",")}"
}

test "repeats of the header change only the line numbers" (added: List<(Place, Style)>) {
  var lines = sheet().map(cells => cells.join(","))
  for (place, style) in added {
    lines.insert(1 + place % lines.size, dressed(sheet()[0], style))
  }

  var expected = List<Text>()
  for at, line in lines {
    if line.contains(",1,2,3,4,5") { expected.push("{at + 1} {line[..1]}: 1, 2 x 3 x 4, 5") }
  }

  expect summaries(lines.join(each("\n", "\r\n"))) == expected
}

fn stops_at_header(text: Str, line: Int) -> Bool {
  _ = read_parcels(text) catch e {
    return e.line == line and e.message.contains("different header")
  }

  false
}

test "no parcel is read by the columns of another export" (
  swaps: List<(Place, Place)>,
  style: Style,
) {
  var second = sheet()
  for edit cells in second {
    for (one, other) in swaps { cells.swap(one, other) }
  }

  lines = (sheet() + second).map(cells => cells.join(","))
  text = (lines[..4] + [dressed(second[0], style)] + lines[5..]).join(each("\n", "\r\n"))
  if second == sheet() {
    expect summaries(text)
      == ["2 A", "3 B", "4 C", "6 A", "7 B", "8 C"].map(row => "{row}: 1, 2 x 3 x 4, 5")
  } else {
    expect stops_at_header(text, 5)
  }
}

type Word = id | weight | length | width | height | zone | postcode | marks | note | ids | nothing

test "three different headings stop the run, and fewer make a row" (
  words: List<Word>,
  style: Style,
) {
  cells: List<Text> = words.map(word => if word is :nothing { "" } else { Text(word.name) }) + ["x"]
  text = "{header}{dressed(cells, style)}\nB,1,2,3,4,5"
  if Set.of(words.filter(word => word is not :note | :ids | :nothing)).size >= 3 {
    expect stops_at_header(text, 2)
  } else {
    expect read_parcels(text).map(row => row.line) == [2, 3]
  }
}

test "a header with a cell more or less isn't a repeat" {
  later = each(
    "{header.trim()},",
    ",{header}",
    "id,weight,length,width,height",
    "id,\u{feff}{header[3..]}",
  )
  expect stops_at_header("{header}{later}", 2)
}

test "a byte-order mark may come before a later header's quote, or a parcel's" {
  quoted = `"id","weight","length","width","height","zone"`
  export = "\u{feff}{quoted}\r\nA,1,2,3,4,5\r\n"
  expect summaries(export + export) == ["2 A: 1, 2 x 3 x 4, 5", "4 A: 1, 2 x 3 x 4, 5"]
  expect stops_at_header("{export}\u{feff}\"date\",{quoted}", 3)
  expect summaries("{export}\u{feff}\"B\",1,2,3,4,5")
    == ["2 A: 1, 2 x 3 x 4, 5", "3 B: 1, 2 x 3 x 4, 5"]
}

test "a byte-order mark inside a quoted cell is kept, unless it starts a line" {
  expect read_parcels("{header}\"\u{feff}A\n\u{feff}B\u{feff}\",1,2,3,4,5").map(row => row.id)
    == ["\u{feff}A\nB\u{feff}"]
}

test "a zone or postcode column is required if it's needed, and otherwise ignored" {
  (needs, needed, other) = each(
    (Needs {}, "zone", "postcode"),
    (Needs { zone: false, postcode: true }, "postcode", "zone"),
  )

  start = "id,weight,length,width,height"
  rows = read_parcels("{start},{other},{needed},{other}\nA,1,2,3,4,x, 02-1 ,y", needs)
  expect rows[0].contents is :parcel(parcel)
    and (parcel.zone, parcel.postcode) == if needs.zone { ("02-1", "") } else { ("", "02-1") }
  expect read_parcels("{start},{other}", needs) fails ParcelFileError {
    line: 1,
    message: "the header has no \"{needed}\" column",
  }

  expect read_parcels("{start},{needed},{needed}", needs) fails ParcelFileError {
    line: 1,
    message: "the header has more than one \"{needed}\" column",
  }
}
