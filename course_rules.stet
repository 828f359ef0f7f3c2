// The terms in which the calls in readiness.stet make their claims. None of this is ever run.

part of readiness

import ./core/catalog { keeps_corpus_names }
import ./core/passage { has_item }
import ./core/plan { is_reached }

spec fn is_catalogued(word: Word, items: [Item]) -> Bool {
  word.dictionary_form < items.size
    and items[word.dictionary_form].kind == :word
    and every id in word.grammar { id < items.size and items[id].kind == :topic }
}

spec fn keeps_passages(before: Course, after: Course) -> Bool {
  before.index.passages.size <= after.index.passages.size
    and (every number, passage in before.index.passages {
      after.index.passages[number].words == passage.words
    })
    and keeps_corpus_names(before.catalog, after.catalog)
}

// Says whether a passage has all of the caller's words, each with just the tags that it was given.
spec fn Course.came_with(self, number: PassageNumber, words: [TaggedWord]) -> Bool {
  number < @index.passages.size
    and @index.passages[number].words.size == words.size
    and every at, word in @index.passages[number].words { is_tagged_as(word, words[at], @catalog) }
}

spec fn Course.lesson_of(self, item: Item) -> Lesson? {
  @index.plan.lesson_of(try @catalog.find(item))
}

spec fn Course.has_taught(self, kind: Kind, name: Text, lesson: Lesson) -> Bool {
  is_reached(@lesson_of(Item { kind, name }), lesson)
}

spec fn Course.passages_with(self, item: Item) -> Int {
  id = @catalog.find(item) else return 0
  @index.passages.count(passage => any word in passage.words { has_item(word, id) })
}

spec fn Course.is_in_use(self, item: Item) -> Bool {
  @lesson_of(item) is not none or @passages_with(item) > 0
}

spec fn Course.would_merge(self, item: Item, renamed: Item) -> Bool {
  item != renamed and @is_in_use(item) and @is_in_use(renamed)
}

// Says whether a refusal is true of a rename. If both names are bad, it has to blame the old one.
spec fn is_rename_reason(refusal: BadRename, old_name: [u8], new_name: [u8]) -> Bool {
  match refusal {
    :bad_old_name(problem) => problem_with(old_name) == problem
    :bad_new_name(problem) => problem_with(old_name) is none and problem_with(new_name) == problem
    :name_in_use | :old_name_not_in_use =>
      problem_with(old_name) is none and problem_with(new_name) is none
  }
}

// Says whether a footnote names a word's dictionary form, says truly whether that's new, and lists
// exactly the word's untaught topics, once each and in order.
spec fn Course.explains(self, note: Footnote, word: Word, lesson: Lesson) -> Bool {
  items = @catalog.items
  is_catalogued(word, items)
    and note.dictionary_form == items[word.dictionary_form].name
    and note.is_new_word == not @has_taught(:word, note.dictionary_form, lesson)
    and (every name in note.new_grammar {
      not @has_taught(:topic, name, lesson) and any id in word.grammar { items[id].name == name }
    })
    and (every id in word.grammar {
      @has_taught(:topic, items[id].name, lesson) or note.new_grammar.has(items[id].name)
    })
    and every i in 0..note.new_grammar.size {
      every j in 0..i { note.new_grammar[j] < note.new_grammar[i] }
    }
}
