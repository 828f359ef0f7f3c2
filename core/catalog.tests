fn word(name: Str) -> Item { Item { kind: :word, name } }

test "an item keeps its id, and shares it with no other" {
  var catalog = Catalog.new()
  topic = Item { kind: :topic, name: "εἰμί" }
  expect catalog.find_or_add(word("εἰμί")) == 0
  expect catalog.find(topic) is none
  expect catalog.find_or_add(topic) == 1
  expect catalog.find_or_add(word("εἰμί")) == 0
}

test "a renamed item keeps its id, and trades names with any that had the new one" {
  var catalog = Catalog.new()
  for name in ["φώς", "καί"] { _ = catalog.find_or_add(word(name)) }
  catalog.swap_names(0, word("φῶς"))
  expect catalog.find(word("φῶς")) == 0 and catalog.find(word("φώς")) is none

  catalog.swap_names(0, word("καί"))
  expect catalog.items == [word("καί"), word("φῶς")]
  expect catalog.find(word("καί")) == 0 and catalog.find(word("φῶς")) == 1
}
