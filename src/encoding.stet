// Turns a file's bytes into text.

// Some spreadsheets save in Windows-1252, and a name in a column that's ignored shouldn't stop the
// run or change how the rest is read. So only a byte that isn't UTF-8 is taken for Windows-1252.
pub fn decode(bytes: [u8]) -> Text {
  var text = "", at = 0
  while at < bytes.size {
    (char, size) = bytes.decode_char(at) else (from_windows_1252(bytes[at]), 1)
    text.push_char(char)
    at += size
  }

  text
}

fn from_windows_1252(byte: u8) -> Char {
  if byte is 0x80..=0x9f { windows_extras[byte - 0x80] } else { Char(byte) }
}

// Windows-1252 differs from Latin-1 only from 0x80 to 0x9F. The five of those that it leaves
// undefined stay as they are.
const windows_extras: [Char; 32] = [
  '\u{20ac}', '\u{0081}', '\u{201a}', '\u{0192}', '\u{201e}', '\u{2026}', '\u{2020}', '\u{2021}',
  '\u{02c6}', '\u{2030}', '\u{0160}', '\u{2039}', '\u{0152}', '\u{008d}', '\u{017d}', '\u{008f}',
  '\u{0090}', '\u{2018}', '\u{2019}', '\u{201c}', '\u{201d}', '\u{2022}', '\u{2013}', '\u{2014}',
  '\u{02dc}', '\u{2122}', '\u{0161}', '\u{203a}', '\u{0153}', '\u{009d}', '\u{017e}', '\u{0178}',
]
