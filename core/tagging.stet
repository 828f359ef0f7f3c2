// Turns a caller's tagged words into words that hold ids. A tag is the caller's bytes for a
// dictionary form or a topic. It's read as a name, and the catalog says which id that stands for.

import ./catalog { Catalog, Item, Kind, only_adds_corpus_names }
import ./names { BadName, means, problem_with, read_item }
import ./passage { Word, same_items_make_the_same_word }
import ./plan { ItemId }

// One word of a passage, such as λόγον, whose dictionary form is "λόγος" and whose grammar might be
// "accusative" and "singular". The topics can come in any order, and there may be none.
pub data TaggedWord { dictionary_form: [u8], grammar: [[u8]] }

// The word at this position, counted from 0, has a dictionary form or a topic that can't be read.
pub data BadTag { position: Size, problem: BadName }

pub type BadPassage = no_words | bad_tag(BadTag)

// A word whose tags have been read as names.
pub data NamedWord { dictionary_form: Item, grammar: List<Item> }

// Says whether every tag of a word can be read.
spec fn is_well_tagged(word: TaggedWord) -> Bool {
  problem_with(word.dictionary_form) is none
    and every tag in word.grammar { problem_with(tag) is none }
}

spec fn has_problem(word: TaggedWord, problem: BadName) -> Bool {
  problem_with(word.dictionary_form) == problem
    or any tag in word.grammar { problem_with(tag) == problem }
}

pub spec fn is_acceptable(words: [TaggedWord]) -> Bool {
  words.size > 0 and every word in words { is_well_tagged(word) }
}

// Says whether a refusal is true of a passage. A bad tag has to be in its first word that has one.
pub spec fn is_reason(refusal: BadPassage, words: [TaggedWord]) -> Bool {
  match refusal {
    :no_words => words.size == 0
    :bad_tag(bad) => {
      bad.position < words.size
        and has_problem(words[bad.position], bad.problem)
        and every word in words[..bad.position] { is_well_tagged(word) }
    }
  }
}

// Says whether `named` has a name for each of the caller's tags, and no others.
pub spec fn is_read_from(named: NamedWord, word: TaggedWord) -> Bool {
  means(:word, word.dictionary_form, named.dictionary_form)
    and named.grammar.size == word.grammar.size
    and every at, topic in named.grammar { means(:topic, word.grammar[at], topic) }
}

// Says whether a tag means a corpus name that stands for this id.
spec fn tag_stands_for(kind: Kind, tag: [u8], id: ItemId, catalog: Catalog) -> Bool {
  any name, its_id in catalog.corpus_names { its_id == id and means(kind, tag, name) }
}

// Says whether a stored word has the caller's dictionary form, every topic that the caller gave it,
// and no other topic.
pub spec fn is_tagged_as(word: Word, tagged: TaggedWord, catalog: Catalog) -> Bool {
  tag_stands_for(:word, tagged.dictionary_form, word.dictionary_form, catalog)
    and (every id in word.grammar {
      any tag in tagged.grammar { tag_stands_for(:topic, tag, id, catalog) }
    })
    and every tag in tagged.grammar {
      any id in word.grammar { tag_stands_for(:topic, tag, id, catalog) }
    }
}

pub proof fn tags_decide_the_word(a: Word, b: Word, tagged: TaggedWord, catalog: Catalog) {
  require is_tagged_as(a, tagged, catalog), is_tagged_as(b, tagged, catalog)

  claim a == b

  same_items_make_the_same_word(a, b)
}

pub spec fn has_tag_meaning(word: TaggedWord, name: Item) -> Bool {
  means(:word, word.dictionary_form, name) or any tag in word.grammar { means(:topic, tag, name) }
}

fn read_word(word: TaggedWord) -> NamedWord fails BadName {
  claim if succeeds { is_well_tagged(word) and is_read_from(result, word) }
  claim if fails problem { has_problem(word, problem) }

  NamedWord {
    dictionary_form: read_item(:word, word.dictionary_form),
    grammar: word.grammar.map(tag => read_item(:topic, tag)),
  }
}

pub fn read_passage(words: [TaggedWord]) -> List<NamedWord> fails BadPassage {
  claim succeeds == is_acceptable(words)
  claim if fails refusal { is_reason(refusal, words) }
  claim if succeeds {
    result.size == words.size and every at, word in result { is_read_from(word, words[at]) }
  }

  // An empty passage would be offered as readable in every lesson.
  if words.is_empty() { fail :no_words }

  var named = List<NamedWord>()
  for position, word in words {
    named.push(read_word(word) catch problem { fail :bad_tag(BadTag { position, problem }) })
  }

  named
}

// Says whether a word has exactly the ids that the names in `named` stand for.
pub spec fn is_numbered_from(word: Word, named: NamedWord, catalog: Catalog) -> Bool {
  catalog.corpus_names.get(named.dictionary_form) == word.dictionary_form
    and (every id in word.grammar {
      any topic in named.grammar { catalog.corpus_names.get(topic) == id }
    })
    and every topic in named.grammar {
      catalog.corpus_names.get(topic) is some(id) and word.grammar.has(id)
    }
}

pub proof fn numbering_keeps_the_tags(
  word: Word,
  named: NamedWord,
  tagged: TaggedWord,
  catalog: Catalog,
) {
  require is_read_from(named, tagged), is_numbered_from(word, named, catalog)

  claim is_tagged_as(word, tagged, catalog)
}

spec fn mentions(named: NamedWord, name: Item) -> Bool {
  named.dictionary_form == name or named.grammar.has(name)
}

fn number_word(edit catalog: Catalog, named: NamedWord) -> Word {
  claim only_adds_corpus_names(old catalog, catalog)
  claim every name, _ in catalog.corpus_names {
    (old catalog.corpus_names).has(name) or mentions(named, name)
  }

  claim is_numbered_from(result, named, catalog)

  dictionary_form = catalog.find_or_add_corpus_name(named.dictionary_form)
  var grammar = List<Size>()
  for at, topic in named.grammar {
    invariant catalog.corpus_names.get(named.dictionary_form) == dictionary_form
    invariant grammar.size == at
    invariant every i, id in grammar { catalog.corpus_names.get(named.grammar[i]) == id }

    grammar.push(catalog.find_or_add_corpus_name(topic))
  }

  Word(dictionary_form, grammar)
}

pub fn number_words(edit catalog: Catalog, named: [NamedWord]) -> List<Word> {
  claim only_adds_corpus_names(old catalog, catalog)
  claim every name, _ in catalog.corpus_names {
    (old catalog.corpus_names).has(name) or any word in named { mentions(word, name) }
  }

  claim result.size == named.size
  claim every at, word in result { is_numbered_from(word, named[at], catalog) }

  var words = List<Word>()
  for word in named { words.push(number_word(edit catalog, word)) }
  words
}
