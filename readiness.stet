// An index of Greek passages against a class's growing vocabulary and grammar. The caller keeps the
// texts. It adds each passage's tags, says which lesson teaches what, and asks what can be read.
//
// This file has every call that the library offers, each with its claims. To read it without them,
// run `stet doc readiness.stet --code`.

part course_helpers, course_rules, laws

// A panic would end the caller's whole program.
must only panic explicitly

import ./core/advice { Gain, has_taught_every_form, is_most_useful, most_useful_word }
import ./core/assignments {
  AssignedReading, Assignment, Assignments, are_assigned, assigned_readings,
}
import ./core/catalog { Catalog, Item, Kind, only_adds_corpus_names }
import ./core/index { Index, PassageNumber, is_first_lesson, is_no_later }
import ./core/names { BadName, problem_with, read_item }
import ./core/passage { Passage, Word, are_footnotes }
import ./core/plan { ItemId, Lesson }
import ./core/readings {
  Reading, are_easiest_first, are_suitable, count_suitable, suitable_passages,
}
import ./core/setting { Request, Setting }
import ./core/sheet { Sheet, choose_sheet, is_filled, reports_each_item, starts_with_assigned }
import ./core/tagging {
  BadPassage, TaggedWord, has_tag_meaning, is_acceptable, is_reason, is_tagged_as, number_words,
  numbering_keeps_the_tags, read_passage,
}

// A name is in use if an item of that kind has it now, and is in a passage or a lesson.
// `name_in_use` is about the new name.
pub type BadRename =
  | bad_old_name(BadName)
  | bad_new_name(BadName)
  | name_in_use
  | old_name_not_in_use

pub data NoSuchPassage { number: Int }

// A word that the class doesn't know yet, and why.
pub data Footnote {
  // Where the word first occurs in its passage, counted from 0.
  position: Size,
  dictionary_form: Text,

  // This is false if the dictionary form has been taught, and only grammar is missing.
  is_new_word: Bool,

  // The word's topics that haven't been taught, sorted by their bytes.
  new_grammar: List<Text>,
}

// A word to teach, and what teaching it would do.
pub data Suggestion { dictionary_form: Text, gain: Gain }

// One class's passages, lessons and assigned readings.
pub type Course { catalog: Catalog, index: Index, assignments: Assignments }
  // A name that's seen for the first time hasn't been taught.
  claim every id: ItemId {
    id < @catalog.items.size or @index.plan.lesson_of(id) is none
  }

  // Every id in a passage is in the catalog, as an item of the right kind.
  claim every passage in @index.passages {
    every word in passage.words { is_catalogued(word, @catalog.items) }
  }

  claim every number, _ in @assignments { number < @index.passages.size }

  // No call changes a passage, or what a name that it came with means in the next.
  claim every method { keeps_passages(old self, self) }

// Makes a course with no passages, in which nothing is taught.
export fn Course.new() -> Course {
  claim never panics
  claim result.index.passages.is_empty() and every item: Item { result.lesson_of(item) is none }
  claim result.assignments.is_empty() and result.catalog.corpus_names.is_empty()

  Course { catalog: Catalog.new(), index: Index.new(), assignments: Map() }
}

// Adds a passage, given its words in reading order, and returns its number. Passages are numbered
// from 0 in the order that they're accepted. Nothing of the caller's memory is kept.
//
// A name that an accepted passage came with means the same item in every later passage, whatever
// that item is now called. Any other name means the item that has it now, or else a new one.
export fn Course.add_passage(edit self, words: [TaggedWord]) -> PassageNumber fails BadPassage {
  claim never panics
  claim if fails { identical(self, old self) }
  claim every item: Item { @lesson_of(item) == (old self).lesson_of(item) }
  claim only_adds_corpus_names(old @catalog, @catalog)
  claim identical(@assignments, old @assignments)
  claim if succeeds {
    result == (old @index.passages).size
      and @index.passages.size == result + 1
      and identical(@index.passages[..result], old @index.passages)
  }

  claim succeeds == is_acceptable(words)
  claim if fails refusal { is_reason(refusal, words) }
  claim if succeeds { @came_with(result, words) }

  // Only this passage's tags become corpus names.
  claim every name, _ in @catalog.corpus_names {
    (old @catalog.corpus_names).has(name) or any word in words { has_tag_meaning(word, name) }
  }

  named = read_passage(words)
  numbered = number_words(edit @catalog, named)
  prove every at, word in numbered { is_tagged_as(word, words[at], @catalog) } by {
    numbering_keeps_the_tags(word, named[at], words[at], @catalog)
  }

  @index.add(Passage(numbered))
}

// Puts a dictionary form or a grammar topic in a lesson, or moves it there from the lesson that it
// was in. Returns how many passages have it so far, so 0 may mean that the name is misspelled.
export fn Course.teach(edit self, kind: Kind, name: [u8], lesson: Lesson) -> Size fails BadName {
  claim never panics
  claim succeeds == (problem_with(name) is none)
  claim if fails problem { problem_with(name) == problem }
  claim if fails { identical(self, old self) }
  claim if read_item(kind, name) returns item { succeeds and is_move(old self, self, item, lesson) }
  claim if read_item(kind, name) returns item { succeeds and result == @passages_with(item) }
  claim identical(@assignments, old @assignments)

  // Moving an item earlier never makes any passage become readable later.
  claim if read_item(kind, name) returns item {
    if is_no_later(lesson, (old self).lesson_of(item)) {
      every number, first in @index.first_lessons {
        is_no_later(first, (old @index.first_lessons)[number])
      }
    }
  }

  id = @catalog.find_or_add(read_item(kind, name))
  @index.move(id, lesson)
  @index.count_passages_that_need(id)
}

// Takes a dictionary form or a grammar topic out of its lesson, if it's in one. Returns how many
// passages have it.
export fn Course.unteach(edit self, kind: Kind, name: [u8]) -> Size fails BadName {
  claim never panics
  claim succeeds == (problem_with(name) is none)
  claim if fails problem { problem_with(name) == problem }
  claim if fails { identical(self, old self) }
  claim if read_item(kind, name) returns item { succeeds and is_move(old self, self, item, none) }
  claim if read_item(kind, name) returns item { succeeds and result == @passages_with(item) }
  claim identical(@assignments, old @assignments)

  id = @catalog.find(read_item(kind, name)) else return 0
  @index.move(id, none)
  @index.count_passages_that_need(id)
}

// Gives a dictionary form or a grammar topic a new name, in every passage and lesson that has it.
// Returns how many passages have it. The old name is then free to be taught or given to another
// item, but if a passage came with it, it still means this item in later passages.
//
// It's refused if the old name is in no passage and no lesson, or else if another item of that kind
// has the new name, in a passage or a lesson.
export fn Course.rename(edit self, kind: Kind, old_name: [u8], new_name: [u8]) -> Size
    fails BadRename {
  claim never panics
  claim if fails refusal { is_rename_reason(refusal, old_name, new_name) }
  claim if succeeds {
    problem_with(old_name) is none and problem_with(new_name) is none
  }

  claim if fails { identical(self, old self) }

  // **Rule 14.** Passages, the plan and first lessons hold no names, so they stay as they are.
  claim identical(@index, old @index) and identical(@assignments, old @assignments)

  claim if read_item(kind, old_name) returns item and read_item(kind, new_name) returns renamed {
    if not (old self).is_in_use(item) {
      fails :old_name_not_in_use
    } else if (old self).would_merge(item, renamed) {
      fails :name_in_use
    } else {
      succeeds
    }
  }

  // **Rule 14.** Whatever is accepted is a real renaming, which laws.stet shows can be undone.
  claim if read_item(kind, old_name) returns item and read_item(kind, new_name) returns renamed {
    if succeeds {
      result == (old self).passages_with(item) and is_renaming(old self, self, item, renamed)
    }
  }

  item = read_item(kind, old_name) catch problem { fail :bad_old_name(problem) }
  renamed = read_item(kind, new_name) catch problem { fail :bad_new_name(problem) }
  id = @find_in_use(item) else fail :old_name_not_in_use
  prove @index.count_passages_that_need(id) == @passages_with(item)

  // Merging two items could change what's readable, and renaming back wouldn't part them.
  if renamed != item and @find_in_use(renamed) is not none { fail :name_in_use }
  @catalog.swap_names(id, renamed)
  @index.count_passages_that_need(id)
}

// Returns the first lesson at which a passage can be read with no footnotes. Returns none if it has
// a dictionary form or a topic that's in no lesson.
export fn Course.first_lesson(self, passage: Int) -> Lesson? fails NoSuchPassage {
  claim never panics
  claim succeeds == (0 <= passage < @index.passages.size)
  claim if fails refusal { refusal.number == passage }
  claim if succeeds {
    is_first_lesson(result, @index.passages[passage], @index.plan)
  }

  @index.first_lessons.get(passage) else fail NoSuchPassage { number: passage }
}

// Returns a footnote for each different word of a passage that isn't known at a lesson, in reading
// order. Words are the same if they have the same dictionary form and the same grammar.
export fn Course.footnotes(self, passage: Int, lesson: Lesson) -> List<Footnote>
    fails NoSuchPassage {
  claim never panics
  claim succeeds == (0 <= passage < @index.passages.size)
  claim if fails refusal { refusal.number == passage }
  claim if succeeds {
    are_footnotes(result.map(note => note.position), @index.passages[passage], @index.plan, lesson)
  }

  claim if succeeds {
    every note in result {
      @explains(note, @index.passages[passage].words[note.position], lesson)
    }
  }

  // There are as many as the other calls count.
  claim if succeeds {
    result.size == @index.passages[passage].count_footnotes(@index.plan, lesson)
  }

  // A student is never shown a footnote with nothing new in it.
  claim if succeeds {
    every note in result { note.is_new_word or note.new_grammar.size > 0 }
  }

  found = @index.passages.get(passage) else fail NoSuchPassage { number: passage }
  found.footnotes(@index.plan, lesson).map(at => @footnote(found.words[at], at, lesson))
}

// Returns the passages that need at most `max_footnotes` footnotes at a lesson. Those with the
// fewest come first, and ties are in the order that the passages were added.
export fn Course.suitable_passages(self, lesson: Lesson, max_footnotes: u32) -> List<Reading> {
  claim never panics
  claim are_suitable(result, @index.passages, @index.plan, lesson, max_footnotes)
  claim are_easiest_first(result)
  claim result.size == count_suitable(@index.passages, @index.plan, lesson, max_footnotes)

  suitable_passages(@index.passages, @index.plan, lesson, max_footnotes)
}

// Returns the untaught dictionary form that would make the most passages suitable if it were added
// to a lesson. A tie goes to the one that removes the most footnotes, then to the one that's in the
// most passages, and then to the one that comes first in them. Returns none if all are taught.
export fn Course.next_word(self, lesson: Lesson, max_footnotes: u32) -> Suggestion? {
  // Its counts are checked for overflow, which would take more words than fit in memory.
  claim never panics except [advice.add_gains]

  claim if result is some(next) {
    @catalog.find(Item { kind: :word, name: next.dictionary_form }) is some(form)
      and is_most_useful(form, next.gain, @index.passages, @index.plan, lesson, max_footnotes)
  } else {
    has_taught_every_form(@index.passages, @index.plan, lesson)
  }

  (form, gain) = try most_useful_word(@index.passages, @index.plan, lesson, max_footnotes)
  Suggestion { dictionary_form: @name_of(form), gain }
}

// Assigns a passage to a lesson with an allowance of footnotes, in place of any lesson and
// allowance that it had. Returns how many footnotes it needs there, which may be more than are
// allowed.
export fn Course.assign(edit self, passage: Int, lesson: Lesson, max_footnotes: u32) -> Size
    fails NoSuchPassage {
  claim never panics
  claim succeeds == (0 <= passage < @index.passages.size)
  claim if fails refusal { refusal.number == passage and identical(self, old self) }
  claim if succeeds {
    is_reassignment(old self, self, passage, Assignment { lesson, max_footnotes })
      and result == @index.passages[passage].count_footnotes(@index.plan, lesson)
  }

  found = @index.passages.get(passage) else fail NoSuchPassage { number: passage }
  @assignments[passage] = Assignment { lesson, max_footnotes }
  found.count_footnotes(@index.plan, lesson)
}

// Takes a passage out of its lesson, if it's assigned to one.
export fn Course.unassign(edit self, passage: Int) fails NoSuchPassage {
  claim never panics
  claim succeeds == (0 <= passage < @index.passages.size)
  claim if fails refusal { refusal.number == passage and identical(self, old self) }
  claim if succeeds { is_reassignment(old self, self, passage, none) }

  if not (0 <= passage < @index.passages.size) { fail NoSuchPassage { number: passage } }
  @assignments.swap_remove(passage)
}

// Returns every assigned passage, by lesson and then by number, with the footnotes that it needs as
// the lessons stand now.
export fn Course.assigned_readings(self) -> List<AssignedReading> {
  claim never panics
  claim are_assigned(result, @assignments, @index.passages, @index.plan)

  assigned_readings(@assignments, @index.passages, @index.plan)
}

// Returns a page of reading that practises a lesson's items, which are the dictionary forms and
// topics that are in exactly that lesson. It starts with the passages that are assigned to the
// lesson, by number. This changes nothing, and assigns nothing.
//
// A passage is eligible if it's assigned to no lesson, needs at most `max_footnotes`, and has at
// least `min_length` words. Of those that keep the total within `max_total_length`, the one that
// practises the most new items is added, until none practises any. A tie goes to the fewest
// footnotes, then to the shortest, and then to the lowest number.
export fn Course.reading_sheet(
  self,
  lesson: Lesson,
  max_footnotes: u32,
  min_length: u64,
  max_total_length: u64,
) -> Sheet {
  // This is written out apart from `setting`, so that a slip there can't change the claims too.
  spec asked = Setting {
    request: Request { lesson, max_footnotes, min_length, max_total_length },
    passages: @index.passages,
    plan: @index.plan,
    assignments: @assignments,
    catalog: @catalog,
  }

  // Its total length is checked for overflow, which would take more words than fit in memory.
  claim never panics except [sheet.Draft.add]
  claim terminates
  claim reports_each_item(asked, result)
  claim starts_with_assigned(asked, result.passages) and is_filled(asked, result.passages)

  choose_sheet(@setting(Request { lesson, max_footnotes, min_length, max_total_length }))
}
