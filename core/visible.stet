// Says which characters of a name count. Files and editors add others, which a teacher can't see.

// README.md gives this list. It's shorter than Unicode's list of ignorable characters.
pub spec fn is_ignored(code: Int) -> Bool {
  code is 0xad | 0x200b..=0x200f | 0x202a..=0x202e | 0x2060 | 0x2066..=0x2069 | 0xfeff
}

pub spec fn visible_chars(text: [u8]) -> [Int] {
  utf8_chars(text).filter(code => not is_ignored(code))
}

// The UTF-8 of `visible_chars`.
pub spec fn visible_bytes(text: [u8]) -> [u8] {
  require is_utf8(text)
  decreases text.size

  claim result.size <= text.size and is_utf8(result) and utf8_chars(result) == visible_chars(text)

  if text.size == 0 { return [] }
  proof utf8_rest(text)
  width = utf8_width(text[0])
  rest = visible_bytes(text[width..])
  proof utf8_chars_cut(text, width)
  proof utf8_chars_join(text[..width], rest)
  proof utf8_join(text[..width], rest)
  if is_ignored(utf8_point(text, 0)) { rest } else { text[..width] + rest }
}
