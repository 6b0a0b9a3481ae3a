import csv
import ./helpers { Piece, cell_of }

test "a cell with a comma or a quote is quoted, and its quotes are doubled" {
  expect csv_line(["Lee, A", `12" pan`, `"`, ""]) == `"Lee, A","12"" pan","""",` + "\n"
}

test "no other cell is quoted" {
  cell = each("", " A ", "a; b", "it's", "=1+1", "\u{feff}A", "Zoë 📦")
  expect csv_line([cell, cell]) == "{cell},{cell}\n"
}

test "a line break in a cell can't end the line" {
  expect csv_line(["a\r\nb", "c,\u{2028}d"]) == "a\u{fffd}\u{fffd}b,\"c,\u{fffd}d\"\n"
}

test "the csv library reads back the same cells" (drawn: [List<Piece>; 6]) {
  cells = drawn.map(pieces => cell_of(pieces))
  shown = drawn.map(pieces => {
    pieces.map(piece => if piece is :lf | :cr | :escape { "\u{fffd}" } else { piece.text }).join("")
  })

  // The library drops one byte-order mark at the start of its text, which mustn't be a cell's own.
  expect csv.rows("\u{feff}" + csv_line(cells).repeat(2), ',') == [shown, shown]
}
