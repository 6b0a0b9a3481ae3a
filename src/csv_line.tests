import csv

test "a cell with a comma or a quote is quoted, and its quotes are doubled" {
  expect csv_line(["Lee, A", `12" pan`, `"`, ""]) == `"Lee, A","12"" pan","""",` + "\n"
}

test "no other cell is quoted" {
  cell = each("", " A ", "a; b", "it's", "=1+1", "\u{feff}A", "Zoë 📦")
  expect csv_line([cell, cell]) == "{cell},{cell}\n"
}

test "a line break in a cell can't end the line" {
  expect csv_line(["a\r\nb", "c,\u{2028}d"]) == "a\u{fffd}\u{fffd}b,\"c,\u{fffd}d\"\n"
}

table Piece | text: Str {
  letter    | "é"
  space     | " "
  comma     | ","
  quote     | "\""
  lf        | "\n"
  cr        | "\r"
}

test "the csv library reads back the same cells" (drawn: [List<Piece>; 6]) {
  cells = drawn.map(pieces => pieces.map(piece => piece.text).join(""))
  shown = cells.map(cell => cell.replace("\n", "\u{fffd}").replace("\r", "\u{fffd}"))
  expect csv.rows(csv_line(cells).repeat(2), ',') == [shown, shown]
}
