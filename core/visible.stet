// Removes the characters that files and editors leave in a name, and that a teacher can't see.

// README.md gives this list. It's shorter than Unicode's list of ignorable characters.
pub spec fn is_ignored(code: Int) -> Bool {
  code is 0xad | 0x200b..=0x200f | 0x202a..=0x202e | 0x2060 | 0x2066..=0x2069 | 0xfeff
}

pub spec fn visible_chars(text: [u8]) -> [Int] {
  utf8_chars(text).filter(code => not is_ignored(code))
}

// The UTF-8 of `visible_chars`.
pub spec fn visible_bytes(text: [u8]) -> [u8] {
  require is_utf8(text)
  decreases text.size

  claim result.size <= text.size and is_utf8(result) and utf8_chars(result) == visible_chars(text)
  claim result.has(0) == text.has(0)
  claim if (every byte in text { not may_begin_invisible(byte) }) { result == text }

  if text.size == 0 { return [] }
  proof utf8_rest(text)
  width = utf8_width(text[0])
  rest = visible_bytes(text[width..])
  proof utf8_chars_cut(text, width)
  proof utf8_chars_join(text[..width], rest)
  proof utf8_join(text[..width], rest)
  if is_ignored(utf8_point(text, 0)) { rest } else { text[..width] + rest }
}

table is_invisible(c: Char) -> Bool {
  '\u{ad}'                => true  // Soft hyphen
  '\u{200b}'..='\u{200f}' => true  // Zero-width space, joiners and direction marks
  '\u{202a}'..='\u{202e}' => true  // Direction embeddings and overrides
  '\u{2060}'              => true  // Word joiner
  '\u{2066}'..='\u{2069}' => true  // Direction isolates
  '\u{feff}'              => true  // Byte order mark
  else                    => false
}

// Each invisible character begins with one of these bytes, and no Greek or ASCII letter does.
pub fn may_begin_invisible(byte: u8) -> Bool { byte is 0xc2 | 0xe2 | 0xef }

pub fn without_invisibles(text: Str) -> Text {
  claim result.bytes == visible_bytes(text)

  var visible = ""
  for c in text.chars {
    invariant utf8_chars(visible) + visible_chars(_rest) == visible_chars(text)

    if not is_invisible(c) { visible.push_char(c) }
  }

  proof utf8_back(visible, visible_bytes(text))
  visible
}
