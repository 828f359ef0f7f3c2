// A passage's words, and which of them a class knows.

import ./plan { ItemId, Lesson, Plan, is_reached }

// Two words are the same if they have the same dictionary form and the same grammar topics. The
// topics are kept in order, with no repeats, so that `==` says just that.
pub type Word { pub readonly dictionary_form: ItemId, pub readonly grammar: List<ItemId> }
  claim is_rising(@grammar)

Word is Equal

pub spec fn is_rising(numbers: [Int]) -> Bool {
  every i in 0..numbers.size {
    every j in 0..i { numbers[j] < numbers[i] }
  }
}

// How a word's topics were listed never gets it a second footnote.
pub proof fn same_items_make_the_same_word(a: Word, b: Word) {
  require a.dictionary_form == b.dictionary_form
  require every topic: ItemId { a.grammar.has(topic) == b.grammar.has(topic) }

  claim a == b
}

pub fn Word.new(dictionary_form: ItemId, take grammar: List<ItemId>) -> Word {
  claim result.dictionary_form == dictionary_form
  claim every topic: ItemId { result.grammar.has(topic) == (old grammar).has(topic) }

  grammar.sort()
  grammar.dedup()
  Word { dictionary_form, grammar }
}

pub fn Word.is_known(self, plan: Plan, lesson: Lesson) -> Bool {
  claim result == knows(plan, lesson, self)

  plan.has_taught(@dictionary_form, lesson) and @has_known_grammar(plan, lesson)
}

pub fn Word.has_known_grammar(self, plan: Plan, lesson: Lesson) -> Bool {
  @grammar.all(topic => plan.has_taught(topic, lesson))
}

// **Rule 1.** A word counts as known only when both its dictionary form and all its grammar have
// been taught.
pub spec fn knows(plan: Plan, lesson: Lesson, word: Word) -> Bool {
  is_reached(plan.lesson_of(word.dictionary_form), lesson)
    and every topic in word.grammar { is_reached(plan.lesson_of(topic), lesson) }
}

pub spec fn has_item(word: Word, item: ItemId) -> Bool {
  word.dictionary_form == item or word.grammar.has(item)
}

pub spec fn is_first_occurrence(words: [Word], position: Int) -> Bool {
  0 <= position < words.size and not words[..position].has(words[position])
}

pub type Passage {
  pub readonly words: List<Word>,

  // Where each different word first occurs, in reading order.
  pub readonly first_positions: List<Size>,

  // The dictionary forms and topics that its words have, once each.
  pub readonly needs: List<ItemId>,
}
  claim every at in @first_positions { is_first_occurrence(@words, at) }
  claim every word in @words {
    any at in @first_positions { @words[at] == word }
  }
  claim is_rising(@first_positions)
  claim every item: ItemId {
    @needs.has(item) == any word in @words { has_item(word, item) }
  }
  claim has_no_repeats(@needs)

pub spec fn has_no_repeats(items: [ItemId]) -> Bool {
  every at, item in items { not items[..at].has(item) }
}

pub fn Passage.new(take words: List<Word>) -> Passage {
  claim result.words == old words

  var seen = Set<Word>(), first_positions = List<Size>()
  for position, word in words {
    invariant every other: Word { seen.has(other) == words[..position].has(other) }
    invariant every at in first_positions { at < position and is_first_occurrence(words, at) }

    if seen.add(word) { first_positions.push(position) }
  }

  needs = items_of(words)
  Passage { words, first_positions, needs }
}

fn items_of(words: [Word]) -> List<ItemId> {
  claim every item: ItemId {
    result.has(item) == any word in words { has_item(word, item) }
  }

  claim has_no_repeats(result)

  var items = Set<ItemId>()
  for position, word in words {
    invariant every item: ItemId {
      items.has(item) == any done in words[..position] { has_item(done, item) }
    }

    items.add(word.dictionary_form)
    items.extend(word.grammar)
  }

  items.keys()
}

// A passage is readable when every one of its words is known.
pub spec fn is_readable(passage: Passage, plan: Plan, lesson: Lesson) -> Bool {
  every word in passage.words { knows(plan, lesson, word) }
}

// Returns none if the passage needs something that's in no lesson.
pub fn Passage.first_lesson(self, plan: Plan) -> Lesson? {
  claim every lesson: Lesson {
    is_reached(result, lesson) == is_readable(self, plan, lesson)
  }

  plan.first_lesson_with(@needs)
}

// **Rule 2.** Only unknown words get a footnote, and each of them gets just one. It's on the word's
// first occurrence, so a student never meets an unknown word before its footnote.
pub spec fn are_footnotes(positions: [Int], passage: Passage, plan: Plan, lesson: Lesson) -> Bool {
  words = passage.words
  (every at in positions {
    is_first_occurrence(words, at) and not knows(plan, lesson, words[at])
  })
    and (every word in words {
      knows(plan, lesson, word) or any at in positions { words[at] == word }
    })
    and every i in 0..positions.size {
      every j in 0..i {
        positions[j] < positions[i] and words[positions[j]] != words[positions[i]]
      }
    }
}

// Returns the position of each word that needs a footnote, in reading order.
pub fn Passage.footnotes(self, plan: Plan, lesson: Lesson) -> List<Size> {
  claim are_footnotes(result, self, plan, lesson)

  @first_positions.filter(at => not @words[at].is_known(plan, lesson))
}

pub fn Passage.count_footnotes(self, plan: Plan, lesson: Lesson) -> Size {
  claim result == @footnotes(plan, lesson).size
  claim (result == 0) == is_readable(self, plan, lesson)

  @first_positions.count(at => not @words[at].is_known(plan, lesson))
}
