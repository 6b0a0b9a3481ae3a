// What a tariff's marks and zones may hold. They're matched exactly, so a stray character in one
// would keep it from the parcels that it's meant for.
import unicode
import ./rules { reject }

// Whether it's a control character, or shows as a blank or as nothing. README.md has the same list.
fn is_unseen(char: Char) -> Bool {
  match Int(char) {
    0..=0x1f | 0x7f..=0x9f => true
    // Blanks and layout controls that Unicode classes as neither spaces nor ignorable.
    0x2800 | 0x303f | 0xfff9..=0xfffc | 0x13430..=0x13442 | 0x16fe4 | 0x1d159 => true
    else => char.is_space() or unicode.is_default_ignorable(char)
  }
}

pub spec fn is_legible(word: [u8]) -> Bool {
  every char: Char {
    if char == ',' or is_unseen(char) { not utf8_chars(word).has(Int(char)) }
  }
}

// `kind` is what the message calls the word.
pub fn reject_illegible(kind: Str, word: Str) {
  claim succeeds == is_legible(word)

  reject_unseen("a {kind}", word)
  if word.char_list().has(',') { reject("the {kind} \"{word}\" can't have a comma in it") }
}

// The message starts with `subject`.
pub fn reject_unseen(subject: Str, text: Str) {
  if text.char_list().first_where(char => is_unseen(char)) is some(char) {
    reject("{subject} has {code_of(char)} in it, which can't be seen. Type the line again")
  }
}

pub fn code_of(char: Char) -> Text { "U+{Int(char).hex(4).upper_ascii()}" }
