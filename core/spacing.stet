// Makes each run of white space in a name one ordinary space, since a teacher can't tell them
// apart.

// Unicode's White_Space characters, which are those that `unicode.trim` drops.
pub spec fn is_white(code: Int) -> Bool {
  code is 0x9..=0xd | 0x20 | 0x85 | 0xa0 | 0x1680 | 0x2000..=0x200a | 0x2028 | 0x2029 | 0x202f
    | 0x205f | 0x3000
}

pub spec fn is_gap(chars: [Int]) -> Bool {
  chars.size > 0 and every code in chars { is_white(code) }
}

// Says whether all of the white space is ordinary spaces, with no two together.
pub spec fn is_single_spaced(chars: [Int]) -> Bool {
  every at, code in chars {
    if is_white(code) { code == 0x20 and chars.get(at + 1) != 0x20 }
  }
}

// `in_gap` says whether white space came just before these characters.
pub spec fn spaced_chars(chars: [Int], in_gap: Bool) -> [Int] {
  decreases chars.size

  claim if is_single_spaced(chars) and not (in_gap and chars.first() == 0x20) { result == chars }

  first = chars.first() else return []
  rest = spaced_chars(chars[1..], is_white(first))
  if not is_white(first) { [first] + rest } else if in_gap { rest } else { [0x20] + rest }
}

// The UTF-8 of `spaced_chars`.
pub spec fn spaced_bytes(text: [u8], in_gap: Bool) -> [u8] {
  require is_utf8(text)
  decreases text.size

  claim result.size <= text.size and is_utf8(result)
  claim utf8_chars(result) == spaced_chars(utf8_chars(text), in_gap)
  claim result.has(0) == text.has(0)
  claim if looks_single_spaced(text) and not (in_gap and text.first() == ' ') { result == text }

  if text.size == 0 { return [] }
  proof utf8_rest(text)
  width = utf8_width(text[0])
  is_space = is_white(utf8_point(text, 0))
  kept: [u8] = if not is_space { text[..width] } else if in_gap { [] } else { [' '] }
  rest = spaced_bytes(text[width..], is_space)
  proof utf8_chars_cut(text, width)
  proof utf8_chars_join(kept, rest)
  proof utf8_join(kept, rest)
  kept + rest
}

// Any white space but a lone ordinary space shows in one byte of its UTF-8, or in two. 0x9 to 0xd
// are the tabs and line breaks. 0xc2 begins U+0085 and U+00A0, 0xe2 begins those from U+2000 to
// U+205F, and 0xe3 begins U+3000. Many Greek letters begin with 0xe1, as U+1680 does, so its second
// byte is needed.
pub fn may_be_odd_space(previous: u8, byte: u8) -> Bool {
  byte is 0x9..=0xd | 0xc2 | 0xe2 | 0xe3
    or (previous == ' ' and byte == ' ')
    or (previous == 0xe1 and byte == 0x9a)
}

pub spec fn looks_single_spaced(text: [u8]) -> Bool {
  every at, byte in text {
    not may_be_odd_space(if at == 0 { 0 } else { text[at - 1] }, byte)
  }
}

pub fn with_single_spaces(text: Str) -> Text {
  claim result.bytes == spaced_bytes(text, false)

  var spaced = "", in_gap = false
  for c in text.chars {
    invariant utf8_chars(spaced) + spaced_chars(utf8_chars(_rest), in_gap)
      == spaced_chars(utf8_chars(text), false)

    if not c.is_space() { spaced.push_char(c) } else if not in_gap { spaced.push_char(' ') }
    in_gap = c.is_space()
  }

  proof utf8_back(spaced, spaced_bytes(text, false))
  spaced
}

// Whatever is around it, a run of white space reads as one space would.
pub proof fn a_gap_is_one_space(before: [Int], gap: [Int], after: [Int], in_gap: Bool) {
  require is_gap(gap)
  decreases before.size + gap.size

  claim spaced_chars(before + gap + after, in_gap) == spaced_chars(before + [0x20] + after, in_gap)

  if before.first() is some(first) {
    a_gap_is_one_space(before[1..], gap, after, is_white(first))
  } else if gap.size > 1 {
    a_gap_is_one_space([], gap[1..], after, true)
  }
}
