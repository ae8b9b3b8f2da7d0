// Says when two names on the roster are one.
import unicode

// Names that differ only in case, in spacing or in characters that don't show are the same name.
pub fn key_of(name: Str) -> Text {
  var shown = ""
  for c in name.chars {
    if c.is_space() or c == braille_blank {
      shown.push(' ')
    } else if not unicode.is_default_ignorable(c) and unicode.category(c) is not :control {
      shown.push_char(c)
    }
  }

  unicode.name_key(shown.words().list().join(" "))
}

// This is drawn as a space, though Unicode doesn't count it as one.
const braille_blank: Char = '\u{2800}'
