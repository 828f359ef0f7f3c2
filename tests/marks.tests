// Puts invisible characters and white space in names, for other tests.

pub const invisibles: List<Char> = [
  '\u{ad}', '\u{200b}', '\u{200c}', '\u{200d}', '\u{200e}', '\u{200f}', '\u{202a}', '\u{202b}',
  '\u{202c}', '\u{202d}', '\u{202e}', '\u{2060}', '\u{2066}', '\u{2067}', '\u{2068}', '\u{2069}',
  '\u{feff}',
]

// One of `invisibles`, and how many characters come before it. Both numbers wrap around.
pub data Mark { which: u8, place: u8 }

pub type Marks = List<Mark> where it.size <= 4

pub fn with_marks(name: Str, marks: Marks) -> Text {
  var chars = name.char_list()
  for mark in marks {
    chars.insert(mark.place % (chars.size + 1), invisibles[mark.which % invisibles.size])
  }

  Text.from_chars(chars)
}

// Unicode's White_Space characters.
pub const spaces: List<Char> = [
  ' ', '\t', '\n', '\u{b}', '\u{c}', '\r', '\u{85}', '\u{a0}', '\u{1680}', '\u{2000}', '\u{2001}',
  '\u{2002}', '\u{2003}', '\u{2004}', '\u{2005}', '\u{2006}', '\u{2007}', '\u{2008}', '\u{2009}',
  '\u{200a}', '\u{2028}', '\u{2029}', '\u{202f}', '\u{205f}', '\u{3000}',
]

// A run of white space, as positions in `spaces` that wrap around.
pub type Gap = List<u8> where 1 <= it.size <= 3

// Puts a gap in place of each space.
pub fn with_gaps(name: Str, gap: Gap) -> Text {
  name.replace(" ", Text.from_chars(gap.map(which => spaces[which % spaces.size])))
}
