// Puts runs of white space in names.

// Unicode's White_Space characters.
pub const spaces: List<Char> = [
  ' ', '\t', '\n', '\u{b}', '\u{c}', '\r', '\u{85}', '\u{a0}', '\u{1680}', '\u{2000}', '\u{2001}',
  '\u{2002}', '\u{2003}', '\u{2004}', '\u{2005}', '\u{2006}', '\u{2007}', '\u{2008}', '\u{2009}',
  '\u{200a}', '\u{2028}', '\u{2029}', '\u{202f}', '\u{205f}', '\u{3000}',
]

// A run of white space, as positions in `spaces` that wrap around.
pub type Gap = List<u8> where 1 <= it.size <= 3

// Puts a gap in place of each space.
pub fn with_gaps(name: Str, gap: Gap) -> Text {
  name.replace(" ", Text.from_chars(gap.map(which => spaces[which % spaces.size])))
}
