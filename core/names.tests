import ../tests/support/gaps { Gap, spaces, with_gaps }
import ../tests/support/marks { Marks, invisibles, with_marks }

fn word(name: Str) -> Item { read_item(:word, name) }

test "the encodings of one accent make the same name" {
  // These have a tonos, an oxia and a combining accent.
  expect word(each("λ\u{3cc}γος", "λ\u{1f79}γος", "λο\u{301}γος")).name == "λ\u{3cc}γος"
}

test "a breathing, an accent and an iota subscript can be typed apart from their letter" {
  expect word(each("\u{1f84}δω", "α\u{313}\u{301}\u{345}δω", "α\u{345}\u{313}\u{301}δω")).name
    == "\u{1f84}δω"
}

// NFKC would change each of these, and so merge two names that a corpus keeps apart.
test "a homograph's raised number, a letter's other shape and a spacing accent are kept" {
  name = each("δέω²", "\u{3d0}ίος", "λόγο\u{3f2}", "δ\u{1fbd}")
  expect read_item(each(Kind.all), name).name == name
}

test "a long name is kept whole" {
  name = "λοπαδοτεμαχοσελαχογαλεο".repeat(3000)
  expect read_item(each(Kind.all), name).name == name
}

// The caller passes a footnote's or a suggestion's name back to `teach`.
test "a name that the library gives out means the same item" (kind: Kind, typed: List<Piece>) {
  item = read_item(kind, typed.map(piece => piece.text).join("")) catch :blank {
    expect typed.all(piece => piece is :space | :en_quad)
    return
  }

  expect read_item(kind, item.name) == item
}

test "invisible characters change no name" (kind: Kind, typed: List<Piece>, marks: Marks) {
  plain = typed.map(piece => piece.text).join("")
  item = read_item(kind, plain) catch :blank {
    expect read_item(kind, with_marks(plain, marks)) fails :blank
    return
  }

  expect read_item(kind, with_marks(plain, marks)) == item
}

test "any white space between a name's words is one space" (
  kind: Kind,
  typed: List<Piece>,
  gap: Gap,
  marks: Marks,
) {
  plain = typed.map(piece => piece.text).join("")
  words = unicode.words(plain)
  if words.is_empty() { return }
  expect read_item(kind, with_marks(with_gaps(plain, gap), marks)).name
    == unicode.nfc(words.join(" "))
}

test "the white space that's dropped around a name is one space inside it" {
  gap = "{each(spaces)}{each(spaces)}"
  expect word("{gap}ὁ{gap}ὤν{gap}").name == "ὁ ὤν"
}

test "a zero byte is refused anywhere, unless the name isn't UTF-8" (
  kind: Kind,
  before: Text,
  after: Text,
  marks: Marks,
) {
  name = with_marks("{before}\u{0}{after}", marks)
  expect read_item(kind, name) fails :zero_byte
  expect read_item(kind, concat([name, [0xff]])) fails :not_utf8
}

test "just the listed characters are ignored or become a space, and NFC never makes one of them" {
  for code in 1..=0x10ffff {
    c = Char.of(u32(code)) else continue
    name = word("α{c}β").name
    expect name
      == if invisibles.has(c) { "αβ" } else if spaces.has(c) { "α β" } else { unicode.nfc("α{c}β") }
    expect not name.char_list().any(kept => invisibles.has(kept))
    expect name.char_list().any(kept => spaces.has(kept)) == spaces.has(c)
    expect unicode.trim("{c}").is_empty() == spaces.has(c)
  }
}

// NFC changes some of these alone, and others by what they're next to.
table Piece | text: Str {
  alpha     | "α"
  with_oxia | "\u{1f71}"
  acute     | "\u{301}"
  breathing | "\u{313}"
  subscript | "\u{345}"
  lone_oxia | "\u{1ffd}"
  space     | " "
  en_quad   | "\u{2000}"
}

expect word("εἰς") != word("εἷς")
expect word("τίς") != word("τις")
expect word("Στέφανος") != word("στέφανος")
expect word(" λόγος\r\n") == word("λόγος")
expect word("\u{a0}λόγος\u{2003}") == word("λόγος")
expect word("λόγος") != word("λόγoς")  // The second has a Latin o.
expect word("ὁ ὤν") != word("ὁὤν")
expect word("") fails :blank
expect word(" \u{a0}\t") fails :blank

// This is λόγος in ISO 8859-7.
expect read_item(:word, [0xeb, 0xfc, 0xe3, 0xef, 0xf2]) fails :not_utf8

// This is λ with a soft hyphen between its two bytes. Removing that mustn't mend it.
expect read_item(:word, [0xce, 0xc2, 0xad, 0xbb]) fails :not_utf8
