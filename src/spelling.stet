// Which ways of typing a name count as the same one.
import unicode

// Returns what a name is compared by. It ignores case and the spaces around the name, and counts a
// run of spaces inside it as one. It's empty if the name is missing.
pub fn key(name: Str) -> Text {
  var tidy = Text(), follows_space = false
  tidy.reserve(name.size)
  for letter in name.chars {
    is_space = letter.is_space()
    if not is_space { tidy.push_char(letter) } else if not follows_space { tidy.push(' ') }
    follows_space = is_space
  }

  unicode.name_key(tidy)
}
