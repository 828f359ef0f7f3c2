// Turns the words that a caller has tagged with names into words that are tagged with ids.

import ./catalog { BadName, Catalog, Item, means, problem_with, read_item }
import ./passage { Word }

// One word of a passage, such as λόγον, whose dictionary form is "λόγος" and whose grammar might be
// "accusative" and "singular". The topics can come in any order, and there may be none.
pub data TaggedWord { dictionary_form: [u8], grammar: [[u8]] }

// A word whose names have been read.
pub data NamedWord { dictionary_form: Item, grammar: List<Item> }

// Says whether every name in a word can be read.
pub spec fn is_well_tagged(word: TaggedWord) -> Bool {
  problem_with(word.dictionary_form) is none
    and every name in word.grammar { problem_with(name) is none }
}

pub spec fn has_problem(word: TaggedWord, problem: BadName) -> Bool {
  problem_with(word.dictionary_form) == problem
    or any name in word.grammar { problem_with(name) == problem }
}

// Says whether `named` has each of the caller's names, and no others.
pub spec fn is_read_from(named: NamedWord, word: TaggedWord) -> Bool {
  means(:word, word.dictionary_form, named.dictionary_form)
    and named.grammar.size == word.grammar.size
    and every at, topic in named.grammar { means(:topic, word.grammar[at], topic) }
}

// Says whether a stored word has the caller's dictionary form, every topic that the caller gave it,
// and no other topic.
pub spec fn is_tagged_as(word: Word, tagged: TaggedWord, items: [Item]) -> Bool {
  word.dictionary_form < items.size
    and means(:word, tagged.dictionary_form, items[word.dictionary_form])
    and (every id in word.grammar {
      id < items.size and any name in tagged.grammar { means(:topic, name, items[id]) }
    })
    and every name in tagged.grammar {
      any id in word.grammar { id < items.size and means(:topic, name, items[id]) }
    }
}

pub fn read_word(word: TaggedWord) -> NamedWord fails BadName {
  claim if succeeds { is_well_tagged(word) and is_read_from(result, word) }
  claim if fails problem { has_problem(word, problem) }

  NamedWord {
    dictionary_form: read_item(:word, word.dictionary_form),
    grammar: word.grammar.map(name => read_item(:topic, name)),
  }
}

// Says whether a word has exactly the tags of `named`.
pub spec fn stands_for(word: Word, named: NamedWord, items: [Item]) -> Bool {
  word.dictionary_form < items.size
    and items[word.dictionary_form] == named.dictionary_form
    and (every id in word.grammar { id < items.size and named.grammar.has(items[id]) })
    and every topic in named.grammar {
      any id in word.grammar { id < items.size and items[id] == topic }
    }
}

fn number_word(edit catalog: Catalog, named: NamedWord) -> Word {
  claim (old catalog.items).is_prefix_of(catalog.items)
  claim stands_for(result, named, catalog.items)

  dictionary_form = catalog.find_or_add(named.dictionary_form)
  var grammar = List<Size>()
  for at, topic in named.grammar {
    invariant (old catalog.items).is_prefix_of(catalog.items)
    invariant catalog.items.get(dictionary_form) == named.dictionary_form
    invariant grammar.size == at
    invariant every i, id in grammar {
      id < catalog.items.size and catalog.items[id] == named.grammar[i]
    }

    grammar.push(catalog.find_or_add(topic))
  }

  Word(dictionary_form, grammar)
}

pub fn number_words(edit catalog: Catalog, named: [NamedWord]) -> List<Word> {
  claim (old catalog.items).is_prefix_of(catalog.items)
  claim result.size == named.size
  claim every at, word in result { stands_for(word, named[at], catalog.items) }

  var words = List<Word>()
  for word in named { words.push(number_word(edit catalog, word)) }
  words
}
