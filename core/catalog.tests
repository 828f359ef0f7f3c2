fn word(name: Str) -> Item { read_item(:word, name) }

test "the encodings of one accent make the same name" {
  // These have a tonos, an oxia and a combining accent.
  expect word(each("λ\u{3cc}γος", "λ\u{1f79}γος", "λο\u{301}γος")).name == "λ\u{3cc}γος"
}

expect word("εἰς") != word("εἷς")
expect word("τίς") != word("τις")
expect word("Στέφανος") != word("στέφανος")
expect word(" λόγος\r\n") == word("λόγος")
expect word("") fails :blank
expect word(" \u{a0}\t") fails :blank

// This is λόγος in ISO 8859-7.
expect read_item(:word, [0xeb, 0xfc, 0xe3, 0xef, 0xf2]) fails :not_utf8

test "an item keeps its id, and shares it with no other" {
  var catalog = Catalog.new()
  topic = read_item(:topic, "εἰμί")
  expect catalog.find_or_add(word("εἰμί")) == 0
  expect catalog.find(topic) is none
  expect catalog.find_or_add(topic) == 1
  expect catalog.find_or_add(word("εἰμί")) == 0
}
