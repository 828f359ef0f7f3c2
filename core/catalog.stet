// Gives a number to each dictionary form and grammar topic, so that the index never compares text.

import unicode
import ./ordinary { is_ordinary }
import ./passage { has_no_repeats }
import ./plan { ItemId }
import ./spacing { a_gap_is_one_space, is_gap, is_single_spaced, spaced_bytes, with_single_spaces }
import ./visible { is_ignored, visible_bytes, visible_chars, without_invisibles }

// A word and a topic are different items, even if they have the same name.
pub type Kind = word | topic

// Something that can be taught.
pub data Item { kind: Kind, name: Text }

// A name is refused if it isn't UTF-8, has nothing but white space and invisible characters, or has
// a zero byte, which means that a C program passed a wrong size.
pub type BadName = not_utf8 | blank | zero_byte

// Returns a name without its invisible characters, and then with one space for each run of white
// space. Returns none if it isn't UTF-8.
spec fn visible_text(name: [u8]) -> Str? {
  if is_utf8(name) { spaced_bytes(visible_bytes(name), false).utf8() } else { none }
}

// Returns why a name has to be refused, or none if it has to be accepted.
pub spec fn problem_with(name: [u8]) -> BadName? {
  text = visible_text(name) else return :not_utf8
  if name.has(0) { return :zero_byte }
  if unicode.trim(text).is_empty() { :blank } else { none }
}

// Says whether the caller's bytes mean this item: all of their visible text, apart from the white
// space around it, in NFC.
pub spec fn means(kind: Kind, name: [u8], item: Item) -> Bool {
  item.kind == kind
    and visible_text(name) is some(text)
    and item.name == unicode.nfc_spec(unicode.trim(text))
}

// **Rule 9.** Two names that differ only in invisible characters get the same refusal, or mean the
// same item.
pub proof fn invisibles_change_nothing(kind: Kind, a: Str, b: Str, item: Item) {
  require visible_chars(a) == visible_chars(b)

  claim problem_with(a) == problem_with(b)
  claim means(kind, a, item) == means(kind, b, item)

  utf8_back(visible_bytes(a), visible_bytes(b))
}

// **Rule 9.** Two names that differ only in a run of white space, and in invisible characters, get
// the same refusal or mean the same item.
pub proof fn white_space_changes_nothing(
  kind: Kind,
  a: Str,
  b: Str,
  before: [Int],
  gap_a: [Int],
  gap_b: [Int],
  after: [Int],
  item: Item,
) {
  require is_gap(gap_a), visible_chars(a) == before + gap_a + after
  require is_gap(gap_b), visible_chars(b) == before + gap_b + after

  claim problem_with(a) == problem_with(b)
  claim means(kind, a, item) == means(kind, b, item)

  a_gap_is_one_space(before, gap_a, after, false)
  a_gap_is_one_space(before, gap_b, after, false)
  utf8_back(spaced_bytes(visible_bytes(a), false), spaced_bytes(visible_bytes(b), false))
}

// A name with no invisible character, no zero byte and only single spaces loses nothing but the
// space around it.
pub proof fn other_characters_are_kept(kind: Kind, name: Str, item: Item) {
  require every code in utf8_chars(name) { not is_ignored(code) }
  require not name.has(0), is_single_spaced(utf8_chars(name))

  claim problem_with(name) == if unicode.trim(name).is_empty() { :blank } else { none }
  claim means(kind, name, item)
    == (item.kind == kind and item.name == unicode.nfc_spec(unicode.trim(name)))

  filter_all(utf8_chars(name), code => not is_ignored(code))
  utf8_back(visible_bytes(name), name)
  utf8_back(spaced_bytes(name, false), name)
}

// Greek has several encodings that look the same, such as ό with a tonos, with an oxia or with a
// combining accent. A corpus and a keyboard often differ in that, so names are compared in NFC.
// Accents, breathings and capitals are kept, since they tell words such as εἰς and εἷς apart.
pub fn read_item(kind: Kind, name: [u8]) -> Item fails BadName {
  claim if succeeds { problem_with(name) is none and means(kind, name, result) }
  claim if fails problem { problem_with(name) == problem }

  typed = name.utf8() else fail :not_utf8
  if name.has(0) { fail :zero_byte }

  // Invisible characters go first, since one would stop the trimming, split a run of white space or
  // part a letter and its accent.
  tidy: Str = if is_ordinary(typed) { typed } else { with_single_spaces(without_invisibles(typed)) }
  text = unicode.trim(tidy)
  if text.is_empty() { fail :blank }
  Item { kind, name: unicode.nfc(text) }
}

// An item's id is its position in `items`.
pub type Catalog {
  // The present names, by which the teacher teaches, unteaches and renames.
  pub readonly items: List<Item>,
  ids: Map<Item, ItemId>,

  // The names that accepted passages came with. Each keeps its id, whatever that's now called.
  pub readonly corpus_names: Map<Item, ItemId>,
}
  claim every id, item in @items { @ids.get(item) == id }
  claim every item, id in @ids { id < @items.size and @items[id] == item }
  claim every name, id in @corpus_names { id < @items.size and @items[id].kind == name.kind }

pub fn Catalog.new() -> Catalog {
  claim result.items.is_empty() and result.corpus_names.is_empty()

  Catalog { items: [], ids: Map(), corpus_names: Map() }
}

pub fn Catalog.find(self, item: Item) -> ItemId? {
  claim if result is some(id) {
    id < @items.size and @items[id] == item
  } else {
    not @items.has(item)
  }

  @ids.get(item)
}

pub fn Catalog.find_or_add(edit self, item: Item) -> ItemId {
  claim result < @items.size and @items[result] == item
  claim @items == if (old @items).has(item) { old @items } else { old @items + [item] }
  claim identical(@corpus_names, old @corpus_names)

  if @find(item) is some(id) { return id }
  id = @items.size
  @ids[item] = id
  @items.push(item)
  id
}

// Returns the id that a name stands for in a passage. The first time, that's the item that has the
// name now, and after that it never changes.
pub fn Catalog.find_or_add_corpus_name(edit self, name: Item) -> ItemId {
  claim @corpus_names.get(name) == result and only_adds_corpus_names(old self, self)
  claim every other: Item {
    other == name or @corpus_names.has(other) == (old @corpus_names).has(other)
  }

  if @corpus_names.get(name) is some(id) { return id }
  id = @find_or_add(name)
  @corpus_names[name] = id
  id
}

pub spec fn keeps_corpus_names(before: Catalog, after: Catalog) -> Bool {
  every name, id in before.corpus_names { after.corpus_names.get(name) == id }
}

// Says that no present name or corpus name changed, and that each new corpus name stands for the
// item that has that name now.
pub spec fn only_adds_corpus_names(before: Catalog, after: Catalog) -> Bool {
  before.items.is_prefix_of(after.items)
    and keeps_corpus_names(before, after)
    and every name, id in after.corpus_names {
      before.corpus_names.has(name) or after.items[id] == name
    }
}

// Gives an id another name. If a second id had that name, it gets the first one's in exchange, so
// that no two ids share a name.
pub fn Catalog.rename(edit self, id: ItemId, renamed: Item) {
  proved require id < @items.size and @items[id].kind == renamed.kind

  claim @items.size == (old @items).size and @items[id] == renamed
  claim identical(@corpus_names, old @corpus_names)
  claim every other, item in old @items {
    other == id or @items[other] == if item == renamed { (old @items)[id] } else { item }
  }

  former = @items[id]
  if @ids.get(renamed) is some(other) {
    @items[other] = former
    @ids[former] = other
  } else {
    @ids.swap_remove(former)
  }

  @items[id] = renamed
  @ids[renamed] = id
}

// Words come before topics, and each are sorted by their bytes. No item comes before itself.
pub spec fn comes_before(a: Item, b: Item) -> Bool {
  if a.kind == b.kind { a.name < b.name } else { a.kind == :word }
}

pub fn Catalog.in_name_order(self, ids: [ItemId]) -> List<ItemId> {
  proved require every id in ids { id < @items.size }
  proved require has_no_repeats(ids)

  claim every id in result { id < @items.size }
  claim every id: ItemId { result.has(id) == ids.has(id) }
  claim every i in 0..result.size {
    every j in 0..i { comes_before(@items[result[j]], @items[result[i]]) }
  }

  ids.sorted_by(id => (@items[id].kind == :topic, @items[id].name[..]))
}
