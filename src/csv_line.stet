// Writes a line of CSV. The csv library's writers would also quote a cell that starts with a
// byte-order mark, as an id from a joined export can, but the list quotes just commas and quotes.
import printf { replace_control_chars }

// Control characters are replaced as they are in the report, so no cell can end the line.
pub fn csv_line(cells: [Text]) -> Text {
  cells.map(cell => quoted_if_needed(replace_control_chars(cell))).join(",") + "\n"
}

fn quoted_if_needed(cell: Str) -> Text {
  if cell.has(',') or cell.has('"') { "\"{cell.replace("\"", "\"\"")}\"" } else { cell }
}
