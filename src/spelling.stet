// Which ways of typing a name count as the same one.
import unicode

// Returns what a name is compared by, which is empty if the name is missing. Invisible characters
// are dropped first. Then case and the spaces around the name are ignored, and a run of spaces
// inside it counts as one.
pub fn key(name: Str) -> Text {
  if may_need_tidying(name) { return unicode.name_key(tidied(name)) }
  if name.bytes.is_ascii() { name.trim().lower_ascii() } else { unicode.name_key(name) }
}

// Most names don't. Every invisible character and unusual space begins with one of these bytes.
fn may_need_tidying(name: [u8]) -> Bool {
  name.contains("  ") or name.any(byte => byte is '\t'..='\r' | 0xc2 | 0xe1..=0xe3 | 0xef)
}

fn tidied(name: Str) -> Text {
  var tidy = Text(), follows_space = false
  tidy.reserve(name.size)
  for letter in name.chars {
    if is_invisible(letter) { continue }
    is_space = letter.is_space()
    if not is_space { tidy.push_char(letter) } else if not follows_space { tidy.push(' ') }
    follows_space = is_space
  }

  tidy
}

// A soft hyphen, a zero-width space, the two direction marks, a word joiner or a byte-order mark.
fn is_invisible(letter: Char) -> Bool {
  letter is '\u{ad}' | '\u{200b}' | '\u{200e}' | '\u{200f}' | '\u{2060}' | '\u{feff}'
}
