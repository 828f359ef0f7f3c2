// Puts invisible characters in names.

pub const invisibles: List<Char> = [
  '\u{ad}', '\u{200b}', '\u{200c}', '\u{200d}', '\u{200e}', '\u{200f}', '\u{202a}', '\u{202b}',
  '\u{202c}', '\u{202d}', '\u{202e}', '\u{2060}', '\u{2066}', '\u{2067}', '\u{2068}', '\u{2069}',
  '\u{feff}',
]

// One of `invisibles`, and how many characters come before it. Both numbers wrap around.
pub data Mark { which: u8, place: u8 }

pub type Marks = List<Mark> where it.size <= 4

pub fn with_marks(name: Str, marks: Marks) -> Text {
  var chars = name.char_list()
  for mark in marks {
    chars.insert(mark.place % (chars.size + 1), invisibles[mark.which % invisibles.size])
  }

  Text.from_chars(chars)
}
