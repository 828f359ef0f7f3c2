// Gives a number to each dictionary form and grammar topic, so that the index never compares text.

import ./passage { has_no_repeats }
import ./plan { ItemId }

// A word and a topic are different items, even if they have the same name.
pub type Kind = word | topic

// Something that can be taught.
pub data Item { kind: Kind, name: Text }

// An item's id is its position in `items`.
pub type Catalog {
  // The present names, by which the teacher teaches, unteaches and renames.
  pub readonly items: List<Item>,
  ids: Map<Item, ItemId>,

  // The names that accepted passages came with. Each keeps its id, whatever that's now called.
  pub readonly corpus_names: Map<Item, ItemId>,
}
  claim every id, item in @items { @ids.get(item) == id }
  claim every item, id in @ids { id < @items.size and @items[id] == item }
  claim every name, id in @corpus_names { id < @items.size and @items[id].kind == name.kind }

pub fn Catalog.new() -> Catalog {
  claim result.items.is_empty() and result.corpus_names.is_empty()

  Catalog { items: [], ids: Map(), corpus_names: Map() }
}

pub fn Catalog.find(self, item: Item) -> ItemId? {
  claim if result is some(id) {
    id < @items.size and @items[id] == item
  } else {
    not @items.has(item)
  }

  @ids.get(item)
}

pub fn Catalog.find_or_add(edit self, item: Item) -> ItemId {
  claim result < @items.size and @items[result] == item
  claim @items == if (old @items).has(item) { old @items } else { old @items + [item] }
  claim identical(@corpus_names, old @corpus_names)

  if @find(item) is some(id) { return id }
  id = @items.size
  @ids[item] = id
  @items.push(item)
  id
}

// Returns the id that a name stands for in a passage. The first time, that's the item that has the
// name now, and after that it never changes.
pub fn Catalog.find_or_add_corpus_name(edit self, name: Item) -> ItemId {
  claim @corpus_names.get(name) == result and only_adds_corpus_names(old self, self)
  claim every other: Item {
    other == name or @corpus_names.has(other) == (old @corpus_names).has(other)
  }

  if @corpus_names.get(name) is some(id) { return id }
  id = @find_or_add(name)
  @corpus_names[name] = id
  id
}

pub spec fn keeps_corpus_names(before: Catalog, after: Catalog) -> Bool {
  every name, id in before.corpus_names { after.corpus_names.get(name) == id }
}

// Says that no present name or corpus name changed, and that each new corpus name stands for the
// item that has that name now.
pub spec fn only_adds_corpus_names(before: Catalog, after: Catalog) -> Bool {
  before.items.is_prefix_of(after.items)
    and keeps_corpus_names(before, after)
    and every name, id in after.corpus_names {
      before.corpus_names.has(name) or after.items[id] == name
    }
}

// Says that two present names changed places, and that nothing else changed. A name that no id had
// just takes the other's place.
pub spec fn swaps_names(before: Catalog, after: Catalog, a: Item, b: Item) -> Bool {
  after.items.size == before.items.size
    and (every id, was in before.items {
      after.items[id] == if was == a { b } else if was == b { a } else { was }
    })
    and identical(after.corpus_names, before.corpus_names)
}

// Swaps an id's present name with another name, whether or not a second id has that one.
//
// Ids are never removed, so a name that was taught and then untaught still has an id, which is in
// no passage and no lesson. An id like that shows in no answer, and acts just as a new one would.
// So giving it the name that's left over is as good as removing it, and no two ids share a name.
// To rename just one item, first make sure that any second id is such a one.
pub fn Catalog.swap_names(edit self, id: ItemId, other_name: Item) {
  proved require id < @items.size and @items[id].kind == other_name.kind

  claim swaps_names(old self, self, (old @items)[id], other_name)

  former = @items[id]
  if @ids.get(other_name) is some(other) {
    @items[other] = former
    @ids[former] = other
  } else {
    @ids.swap_remove(former)
  }

  @items[id] = other_name
  @ids[other_name] = id
}

// Words come before topics, and each are sorted by their bytes. No item comes before itself.
pub spec fn comes_before(a: Item, b: Item) -> Bool {
  if a.kind == b.kind { a.name < b.name } else { a.kind == :word }
}

pub fn Catalog.in_name_order(self, ids: [ItemId]) -> List<ItemId> {
  proved require every id in ids { id < @items.size }
  proved require has_no_repeats(ids)

  claim every id in result { id < @items.size }
  claim every id: ItemId { result.has(id) == ids.has(id) }
  claim every i in 0..result.size {
    every j in 0..i { comes_before(@items[result[j]], @items[result[i]]) }
  }

  ids.sorted_by(id => (@items[id].kind == :topic, @items[id].name[..]))
}
