// Reads the caller's bytes as a name, so that spellings that a teacher can't tell apart are equal.

import unicode
import ./catalog { Item, Kind }
import ./ordinary { is_ordinary }
import ./spacing { a_gap_is_one_space, is_gap, is_single_spaced, spaced_bytes, with_single_spaces }
import ./visible { is_ignored, visible_bytes, visible_chars, without_invisibles }

// A name is refused if it isn't UTF-8, has nothing but white space and invisible characters, or has
// a zero byte, which means that a C program passed a wrong size.
pub type BadName = not_utf8 | blank | zero_byte

// Returns a name without its invisible characters, and then with one space for each run of white
// space. Returns none if it isn't UTF-8.
spec fn tidied_text(name: [u8]) -> Str? {
  if is_utf8(name) { spaced_bytes(visible_bytes(name), false).utf8() } else { none }
}

// Returns why a name has to be refused, or none if it has to be accepted.
pub spec fn problem_with(name: [u8]) -> BadName? {
  text = tidied_text(name) else return :not_utf8
  if name.has(0) { return :zero_byte }
  if unicode.trim(text).is_empty() { :blank } else { none }
}

// Says whether the caller's bytes mean this item: all of their tidied text, apart from the white
// space around it, in NFC.
pub spec fn means(kind: Kind, name: [u8], item: Item) -> Bool {
  item.kind == kind
    and tidied_text(name) is some(text)
    and item.name == unicode.nfc_spec(unicode.trim(text))
}

// **Rule 9.** Two names that differ only in invisible characters get the same refusal, or mean the
// same item.
pub proof fn invisibles_change_nothing(kind: Kind, a: Str, b: Str, item: Item) {
  require visible_chars(a) == visible_chars(b)

  claim problem_with(a) == problem_with(b)
  claim means(kind, a, item) == means(kind, b, item)

  utf8_back(visible_bytes(a), visible_bytes(b))
}

// **Rule 9.** Two names that differ only in a run of white space, and in invisible characters, get
// the same refusal or mean the same item.
pub proof fn white_space_changes_nothing(
  kind: Kind,
  a: Str,
  b: Str,
  before: [Int],
  gap_a: [Int],
  gap_b: [Int],
  after: [Int],
  item: Item,
) {
  require is_gap(gap_a), visible_chars(a) == before + gap_a + after
  require is_gap(gap_b), visible_chars(b) == before + gap_b + after

  claim problem_with(a) == problem_with(b)
  claim means(kind, a, item) == means(kind, b, item)

  a_gap_is_one_space(before, gap_a, after, false)
  a_gap_is_one_space(before, gap_b, after, false)
  utf8_back(spaced_bytes(visible_bytes(a), false), spaced_bytes(visible_bytes(b), false))
}

// A name with no invisible character, no zero byte and only single spaces loses nothing but the
// space around it.
pub proof fn other_characters_are_kept(kind: Kind, name: Str, item: Item) {
  require every code in utf8_chars(name) { not is_ignored(code) }
  require not name.has(0), is_single_spaced(utf8_chars(name))

  claim problem_with(name) == if unicode.trim(name).is_empty() { :blank } else { none }
  claim means(kind, name, item)
    == (item.kind == kind and item.name == unicode.nfc_spec(unicode.trim(name)))

  filter_all(utf8_chars(name), code => not is_ignored(code))
  utf8_back(visible_bytes(name), name)
  utf8_back(spaced_bytes(name, false), name)
}

// Greek has several encodings that look the same, such as ό with a tonos, with an oxia or with a
// combining accent. A corpus and a keyboard often differ in that, so names are compared in NFC.
// Accents, breathings and capitals are kept, since they tell words such as εἰς and εἷς apart.
pub fn read_item(kind: Kind, name: [u8]) -> Item fails BadName {
  claim if succeeds { problem_with(name) is none and means(kind, name, result) }
  claim if fails problem { problem_with(name) == problem }

  typed = name.utf8() else fail :not_utf8
  if name.has(0) { fail :zero_byte }

  // Invisible characters go first, since one would stop the trimming, split a run of white space or
  // part a letter and its accent.
  tidy: Str = if is_ordinary(typed) { typed } else { with_single_spaces(without_invisibles(typed)) }
  text = unicode.trim(tidy)
  if text.is_empty() { fail :blank }
  Item { kind, name: unicode.nfc(text) }
}
