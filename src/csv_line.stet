// Writes a line of CSV. The csv library's writers would also quote a cell that starts with a
// byte-order mark, as an id does if it has one just inside its quotes. But the list quotes a cell
// only for a comma or a quote.
part proofs/csv_line

import printf { replace_control_chars }

// Control characters are replaced as they are in the report, so no cell can end the line.
pub fn csv_line(cells: [Text]) -> Text {
  // Whatever is in the cells, they read back as one line of just those cells.
  claim if cells.size > 0 {
    is_line_of(result, cells.map(cell => replace_control_chars(cell)))
  }

  shown = cells.map(cell => replace_control_chars(cell))
  texts = shown.map(cell => quoted_if_needed(cell))
  proof if cells.size > 0 { line_reads_back(shown, texts) }
  texts.join(",") + "\n"
}

fn quoted_if_needed(cell: Str) -> Text {
  claim result == written(cell)

  if cell.has(',') or cell.has('"') { "\"{cell.replace("\"", "\"\"")}\"" } else { cell }
}
