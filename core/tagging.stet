// Turns the words that a caller has tagged with names into words that are tagged with ids.

import ./catalog { BadName, Catalog, Item, Kind, means, only_adds_tags, problem_with, read_item }
import ./passage { Word, same_tags_make_the_same_word }
import ./plan { ItemId }

// One word of a passage, such as λόγον, whose dictionary form is "λόγος" and whose grammar might be
// "accusative" and "singular". The topics can come in any order, and there may be none.
pub data TaggedWord { dictionary_form: [u8], grammar: [[u8]] }

// A word whose names have been read.
pub data NamedWord { dictionary_form: Item, grammar: List<Item> }

// Says whether every name in a word can be read.
pub spec fn is_well_tagged(word: TaggedWord) -> Bool {
  problem_with(word.dictionary_form) is none
    and every name in word.grammar { problem_with(name) is none }
}

pub spec fn has_problem(word: TaggedWord, problem: BadName) -> Bool {
  problem_with(word.dictionary_form) == problem
    or any name in word.grammar { problem_with(name) == problem }
}

// Says whether `named` has each of the caller's names, and no others.
pub spec fn is_read_from(named: NamedWord, word: TaggedWord) -> Bool {
  means(:word, word.dictionary_form, named.dictionary_form)
    and named.grammar.size == word.grammar.size
    and every at, topic in named.grammar { means(:topic, word.grammar[at], topic) }
}

// Says whether one of the caller's names is a tag that stands for this id.
spec fn is_tag_for(kind: Kind, name: [u8], id: ItemId, catalog: Catalog) -> Bool {
  any tag, tagged in catalog.tags { tagged == id and means(kind, name, tag) }
}

// Says whether a stored word has the caller's dictionary form, every topic that the caller gave it,
// and no other topic.
pub spec fn is_tagged_as(word: Word, tagged: TaggedWord, catalog: Catalog) -> Bool {
  is_tag_for(:word, tagged.dictionary_form, word.dictionary_form, catalog)
    and (every id in word.grammar {
      any name in tagged.grammar { is_tag_for(:topic, name, id, catalog) }
    })
    and every name in tagged.grammar {
      any id in word.grammar { is_tag_for(:topic, name, id, catalog) }
    }
}

pub proof fn tags_decide_the_word(a: Word, b: Word, tagged: TaggedWord, catalog: Catalog) {
  require is_tagged_as(a, tagged, catalog), is_tagged_as(b, tagged, catalog)

  claim a == b

  same_tags_make_the_same_word(a, b)
}

pub spec fn comes_with(word: TaggedWord, tag: Item) -> Bool {
  means(:word, word.dictionary_form, tag) or any name in word.grammar { means(:topic, name, tag) }
}

pub fn read_word(word: TaggedWord) -> NamedWord fails BadName {
  claim if succeeds { is_well_tagged(word) and is_read_from(result, word) }
  claim if fails problem { has_problem(word, problem) }

  NamedWord {
    dictionary_form: read_item(:word, word.dictionary_form),
    grammar: word.grammar.map(name => read_item(:topic, name)),
  }
}

// Says whether a word has exactly the tags of `named`.
pub spec fn stands_for(word: Word, named: NamedWord, catalog: Catalog) -> Bool {
  catalog.tags.get(named.dictionary_form) == word.dictionary_form
    and (every id in word.grammar {
      any topic in named.grammar { catalog.tags.get(topic) == id }
    })
    and every topic in named.grammar {
      catalog.tags.get(topic) is some(id) and word.grammar.has(id)
    }
}

pub proof fn numbering_keeps_the_tags(
  word: Word,
  named: NamedWord,
  tagged: TaggedWord,
  catalog: Catalog,
) {
  require is_read_from(named, tagged), stands_for(word, named, catalog)

  claim is_tagged_as(word, tagged, catalog)
}

spec fn has_name(named: NamedWord, tag: Item) -> Bool {
  named.dictionary_form == tag or named.grammar.has(tag)
}

fn number_word(edit catalog: Catalog, named: NamedWord) -> Word {
  claim only_adds_tags(old catalog, catalog)
  claim every tag, _ in catalog.tags { (old catalog.tags).has(tag) or has_name(named, tag) }
  claim stands_for(result, named, catalog)

  dictionary_form = catalog.find_or_add_tag(named.dictionary_form)
  var grammar = List<Size>()
  for at, topic in named.grammar {
    invariant catalog.tags.get(named.dictionary_form) == dictionary_form
    invariant grammar.size == at
    invariant every i, id in grammar { catalog.tags.get(named.grammar[i]) == id }

    grammar.push(catalog.find_or_add_tag(topic))
  }

  Word(dictionary_form, grammar)
}

pub fn number_words(edit catalog: Catalog, named: [NamedWord]) -> List<Word> {
  claim only_adds_tags(old catalog, catalog)
  claim every tag, _ in catalog.tags {
    (old catalog.tags).has(tag) or any word in named { has_name(word, tag) }
  }

  claim result.size == named.size
  claim every at, word in result { stands_for(word, named[at], catalog) }

  var words = List<Word>()
  for word in named { words.push(number_word(edit catalog, word)) }
  words
}
