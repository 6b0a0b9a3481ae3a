// How a line of CSV is read, by RFC 4180, and why each cell that's written reads back as itself.
part of csv_line

spec type Place = cell_start | unquoted | quoted | after_quote | malformed

// The cells that a comma has ended so far, and the one that's being read.
spec data Reading { ended: List<List<u8>>, cell: List<u8>, place: Place }

spec fn Reading.after_byte(self, byte: u8) -> Reading {
  if @place is :malformed or byte is '\r' | '\n' { return Reading { ..self, place: :malformed } }
  match (@place, byte) {
    (:quoted, '"') => Reading { ..self, place: :after_quote }
    (:quoted, _) | (:after_quote, '"') => Reading { ..self, cell: @cell + [byte], place: :quoted }
    (_, ',') => Reading { ended: @ended + [@cell], cell: [], place: :cell_start }
    (:cell_start, '"') => Reading { ..self, place: :quoted }
    (:unquoted, '"') | (:after_quote, _) => Reading { ..self, place: :malformed }
    else => Reading { ..self, cell: @cell + [byte], place: :unquoted }
  }
}

spec fn Reading.after(self, text: [u8]) -> Reading {
  last = text.last() else return self
  @after(text[..text.size - 1]).after_byte(last)
}

spec fn Reading.has_read(self, cells: [[u8]]) -> Bool {
  @place is :cell_start | :unquoted | :after_quote and @ended + [@cell] == cells
}

spec fn start_after(ended: [[u8]]) -> Reading { Reading { ended, cell: [], place: :cell_start } }

// Whether the text is just one line, which ends with LF, is well formed and has these cells.
pub spec fn is_line_of(text: [u8], cells: [[u8]]) -> Bool {
  text.last() == some('\n') and start_after([]).after(text[..text.size - 1]).has_read(cells)
}

// A cell is quoted just when it has a comma or a quote, and its quotes are doubled.
spec fn written(cell: [u8]) -> [u8] {
  if cell.has(',') or cell.has('"') { "\"" + cell.replace("\"", "\"\"") + "\"" } else { cell }
}

spec fn is_unbroken(cell: [u8]) -> Bool {
  every byte in cell { byte != '\r' and byte != '\n' }
}

proof fn line_reads_back(cells: [[u8]], texts: [[u8]]) {
  require 0 < cells.size == texts.size
  require every at, cell in cells { is_unbroken(cell) and texts[at] == written(cell) }
  claim start_after([]).after(texts.join(",")).has_read(cells)
  decreases cells.size

  last = cells.size - 1
  cell_reads_back(cells[..last], cells[last])
  if last > 0 {
    line_reads_back(cells[..last], texts[..last])
    reads_in_turn(start_after([]), texts[..last].join(",") + ",", texts[last])
  }
}

proof fn cell_reads_back(ended: [[u8]], cell: [u8]) {
  require is_unbroken(cell)
  claim start_after(ended).after(written(cell)).has_read(ended + [cell])

  if cell.has(',') or cell.has('"') {
    doubled_quotes_read_back(start_after(ended).after("\""), cell)
    reads_in_turn(start_after(ended), "\"", cell.replace("\"", "\"\""))
  } else {
    plain_text_reads_back(start_after(ended), cell)
  }
}

proof fn doubled_quotes_read_back(from: Reading, text: [u8]) {
  require from.place is :quoted, is_unbroken(text)
  claim from.after(text.replace("\"", "\"\"")) == Reading { ..from, cell: from.cell + text }
  decreases text.size

  if text.find_bytes("\"") is some(at) {
    plain_text_reads_back(from, text[..at])
    doubled_quotes_read_back(from.after(text[..at] + "\"\""), text[at + 1..])

    // The text up to the first doubled quote reads back, and so does the rest, so all of it does.
    reads_in_turn(from, text[..at] + "\"\"", text[at + 1..].replace("\"", "\"\""))
  } else {
    plain_text_reads_back(from, text)
  }
}

proof fn plain_text_reads_back(from: Reading, text: [u8]) {
  require is_unbroken(text), not text.has('"')
  require from.place is :quoted or from.place is :cell_start and not text.has(',')
  claim from.after(text) == Reading {
    ..from,
    cell: from.cell + text,
    place: if from.place is :quoted or text.is_empty() { from.place } else { :unquoted },
  }

  if not text.is_empty() { plain_text_reads_back(from, text[..text.size - 1]) }
}

proof fn reads_in_turn(from: Reading, first: [u8], second: [u8]) {
  claim from.after(first + second) == from.after(first).after(second)

  if not second.is_empty() { reads_in_turn(from, first, second[..second.size - 1]) }
}
