// Short ways for tests to write numbers and awkward cells.
import ./fraction { Fraction, Positive }

pub fn number(text: Str) -> Fraction { Fraction.read(text) else panic("a test's number is valid") }

pub fn positive(text: Str) -> Positive { number(text) }

pub table Piece | text: Str {
  letter        | "é"
  space         | " "
  comma         | ","
  quote         | "\""
  semicolon     | "; "
  lf            | "\n"
  cr            | "\r"
  escape        | "\u{1b}"
  bom           | "\u{feff}"
}

pub fn cell_of(pieces: [Piece]) -> Text { pieces.map(piece => piece.text).join("") }
