// Gives a number to each dictionary form and grammar topic, so that the index never compares text.

import ./passage { has_no_repeats }
import ./plan { ItemId }

// A word and a topic are different items, even if they have the same name.
pub type Kind = word | topic

// Something that can be taught.
pub data Item { kind: Kind, name: Text }

// An item's id is its position in `items`.
pub type Catalog {
  // The present names, by which the teacher teaches, unteaches and renames.
  pub readonly items: List<Item>,
  ids: Map<Item, ItemId>,

  // The names that accepted passages came with. Each keeps its id, whatever that's now called.
  pub readonly corpus_names: Map<Item, ItemId>,
}
  claim every id, item in @items { @ids.get(item) == id }
  claim every item, id in @ids { id < @items.size and @items[id] == item }
  claim every name, id in @corpus_names { id < @items.size and @items[id].kind == name.kind }

pub fn Catalog.new() -> Catalog {
  claim result.items.is_empty() and result.corpus_names.is_empty()

  Catalog { items: [], ids: Map(), corpus_names: Map() }
}

pub fn Catalog.find(self, item: Item) -> ItemId? {
  claim if result is some(id) {
    id < @items.size and @items[id] == item
  } else {
    not @items.has(item)
  }

  @ids.get(item)
}

pub fn Catalog.find_or_add(edit self, item: Item) -> ItemId {
  claim result < @items.size and @items[result] == item
  claim @items == if (old @items).has(item) { old @items } else { old @items + [item] }
  claim identical(@corpus_names, old @corpus_names)

  if @find(item) is some(id) { return id }
  id = @items.size
  @ids[item] = id
  @items.push(item)
  id
}

// Returns the id that a name stands for in a passage. The first time, that's the item that has the
// name now, and after that it never changes.
pub fn Catalog.find_or_add_corpus_name(edit self, name: Item) -> ItemId {
  claim @corpus_names.get(name) == result and only_adds_corpus_names(old self, self)
  claim every other: Item {
    other == name or @corpus_names.has(other) == (old @corpus_names).has(other)
  }

  if @corpus_names.get(name) is some(id) { return id }
  id = @find_or_add(name)
  @corpus_names[name] = id
  id
}

pub spec fn keeps_corpus_names(before: Catalog, after: Catalog) -> Bool {
  every name, id in before.corpus_names { after.corpus_names.get(name) == id }
}

// Says that no present name or corpus name changed, and that each new corpus name stands for the
// item that has that name now.
pub spec fn only_adds_corpus_names(before: Catalog, after: Catalog) -> Bool {
  before.items.is_prefix_of(after.items)
    and keeps_corpus_names(before, after)
    and every name, id in after.corpus_names {
      before.corpus_names.has(name) or after.items[id] == name
    }
}

// Gives an id another name. If a second id had that name, it gets the first one's in exchange, so
// that no two ids share a name.
pub fn Catalog.rename(edit self, id: ItemId, renamed: Item) {
  proved require id < @items.size and @items[id].kind == renamed.kind

  claim @items.size == (old @items).size and @items[id] == renamed
  claim identical(@corpus_names, old @corpus_names)
  claim every other, item in old @items {
    other == id or @items[other] == if item == renamed { (old @items)[id] } else { item }
  }

  former = @items[id]
  if @ids.get(renamed) is some(other) {
    @items[other] = former
    @ids[former] = other
  } else {
    @ids.swap_remove(former)
  }

  @items[id] = renamed
  @ids[renamed] = id
}

// Words come before topics, and each are sorted by their bytes. No item comes before itself.
pub spec fn comes_before(a: Item, b: Item) -> Bool {
  if a.kind == b.kind { a.name < b.name } else { a.kind == :word }
}

pub fn Catalog.in_name_order(self, ids: [ItemId]) -> List<ItemId> {
  proved require every id in ids { id < @items.size }
  proved require has_no_repeats(ids)

  claim every id in result { id < @items.size }
  claim every id: ItemId { result.has(id) == ids.has(id) }
  claim every i in 0..result.size {
    every j in 0..i { comes_before(@items[result[j]], @items[result[i]]) }
  }

  ids.sorted_by(id => (@items[id].kind == :topic, @items[id].name[..]))
}
