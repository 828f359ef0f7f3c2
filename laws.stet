// What a teacher can count on when she compares her course before and after a change. The three
// kinds of change come first. `teach` and `unteach` claim `is_move`, `assign` and `unassign` claim
// `is_reassignment`, and `rename` claims `is_renaming`, so the laws hold of each accepted call.

part of readiness

import ./core/advice { footnotes_with, knows_with }
import ./core/catalog { swaps_names }
import ./core/index { one_first_lesson }
import ./core/passage { knows }
import ./core/sheet { additions_are_useful }
import ./core/tagging { tags_decide_the_word }

// Says that one item went to a lesson, and that no other item or passage changed. A passage holds
// ids, so each id has to keep its name too.
spec fn is_move(before: Course, after: Course, item: Item, lesson: Lesson?) -> Bool {
  after.lesson_of(item) == lesson
    and (every other: Item {
      other == item or after.lesson_of(other) == before.lesson_of(other)
    })
    and identical(after.index.passages, before.index.passages)
    and before.catalog.items.is_prefix_of(after.catalog.items)
    and identical(after.catalog.corpus_names, before.catalog.corpus_names)
}

// Says that one passage got this assignment, or none, and that nothing else in the course changed.
spec fn is_reassignment(
  before: Course,
  after: Course,
  passage: PassageNumber,
  assignment: Assignment?,
) -> Bool {
  after.assignments.get(passage) == assignment
    and (every other: PassageNumber {
      other == passage or after.assignments.get(other) == before.assignments.get(other)
    })
    and identical(after.index, before.index)
    and identical(after.catalog, before.catalog)
}

// Says that an item that was in use took a name that was free, and that nothing else changed.
spec fn is_renaming(before: Course, after: Course, item: Item, renamed: Item) -> Bool {
  before.is_in_use(item)
    and not before.would_merge(item, renamed)
    and swaps_names(before.catalog, after.catalog, item, renamed)
    and identical(after.index, before.index)
    and identical(after.assignments, before.assignments)
}

// A teacher who takes the advice gets as many more suitable passages as she was told.
pub proof fn a_suggestion_keeps_its_promise(
  before: Course,
  after: Course,
  lesson: Lesson,
  max_footnotes: u32,
  next: Suggestion,
) {
  require before.next_word(lesson, max_footnotes) == next
  require is_move(before, after, Item { kind: :word, name: next.dictionary_form }, lesson)

  claim after.suitable_passages(lesson, max_footnotes).size
    == before.suitable_passages(lesson, max_footnotes).size + next.gain.passages_opened

  if before.catalog.find(Item { kind: :word, name: next.dictionary_form }) is some(form) {
    prove every id in 0..before.catalog.items.size {
      after.index.plan.lesson_of(id) == after.lesson_of(before.catalog.items[id])
        and before.index.plan.lesson_of(id) == before.lesson_of(before.catalog.items[id])
    }

    prove every passage in before.index.passages {
      every word in passage.words {
        knows(after.index.plan, lesson, word) == knows_with(form, before.index.plan, lesson, word)
      }
    }

    prove every passage in before.index.passages {
      passage.count_footnotes(after.index.plan, lesson)
        == footnotes_with(form, passage, before.index.plan, lesson)
        <= passage.count_footnotes(before.index.plan, lesson)
    }
  }
}

// Moving an item earlier never gives a student a footnote that wasn't needed before, in any lesson.
pub proof fn earlier_never_takes_a_word_away(
  before: Course,
  after: Course,
  item: Item,
  earlier: Lesson,
  lesson: Lesson,
) {
  require is_move(before, after, item, earlier), is_no_later(earlier, before.lesson_of(item))

  claim every passage in before.index.passages {
    every word in passage.words {
      if knows(before.index.plan, lesson, word) { knows(after.index.plan, lesson, word) }
    }
  }

  prove every id in 0..before.catalog.items.size {
    after.index.plan.lesson_of(id) == after.lesson_of(before.catalog.items[id])
      and before.index.plan.lesson_of(id) == before.lesson_of(before.catalog.items[id])
  }
}

// **Rule 13.** Assigning and unassigning change no first lesson, footnote, suitable passage or next
// word.
pub proof fn assigning_changes_no_other_answer(
  before: Course,
  after: Course,
  passage: PassageNumber,
  assignment: Assignment?,
  lesson: Lesson,
  max_footnotes: u32,
) {
  require is_reassignment(before, after, passage, assignment)

  claim every number in 0..before.index.passages.size {
    after.first_lesson(number) == before.first_lesson(number)
      and after.footnotes(number, lesson) == before.footnotes(number, lesson)
  }

  claim after.suitable_passages(lesson, max_footnotes)
    == before.suitable_passages(lesson, max_footnotes)
  claim after.next_word(lesson, max_footnotes) == before.next_word(lesson, max_footnotes)
}

// A student never gets a passage twice on a sheet, or one that's set for another lesson. What the
// library adds is never too hard, too short or there for nothing, and never runs over the page.
pub proof fn a_sheet_does_no_harm(
  course: Course,
  lesson: Lesson,
  max_footnotes: u32,
  min_length: u64,
  max_total_length: u64,
  sheet: Sheet,
) {
  require course.reading_sheet(lesson, max_footnotes, min_length, max_total_length) == sheet

  claim every i in 0..sheet.passages.size {
    every j in 0..i { sheet.passages[j].passage != sheet.passages[i].passage }
  }

  claim every entry in sheet.passages {
    if course.assignments.get(entry.passage) is some(assignment) {
      assignment.lesson == lesson
    } else {
      course.footnotes(entry.passage, lesson).size <= max_footnotes
        and course.index.passages[entry.passage].words.size >= min_length
        and entry.new_items.size > 0
        and sheet.total_length <= max_total_length
    }
  }

  asked = course.setting(Request { lesson, max_footnotes, min_length, max_total_length })
  additions_are_useful(asked, sheet)
  prove every entry in sheet.passages {
    entry.passage < course.index.passages.size
      and entry.is_assigned == course.assignments.has(entry.passage)
  }

  prove every entry in sheet.passages {
    if entry.is_assigned { course.assignments.get(entry.passage)?.lesson == lesson }
  }
}

// `add_passage` claims `came_with`, and every call claims `keeps_passages`, so it stays true.
pub proof fn a_passage_keeps_its_tags(
  before: Course,
  after: Course,
  number: PassageNumber,
  words: [TaggedWord],
) {
  require before.came_with(number, words), keeps_passages(before, after)

  claim after.came_with(number, words)
}

// **Rule 15.** Two passages that came with the same tags have the same first lesson and footnotes.
pub proof fn same_tags_read_alike(
  course: Course,
  first: PassageNumber,
  second: PassageNumber,
  words: [TaggedWord],
  lesson: Lesson,
) {
  require course.came_with(first, words), course.came_with(second, words)

  claim course.first_lesson(first) == course.first_lesson(second)
  claim course.footnotes(first, lesson) == course.footnotes(second, lesson)

  (a, b) = (course.index.passages[first], course.index.passages[second])
  prove every at, word in a.words { word == b.words[at] } by {
    tags_decide_the_word(word, b.words[at], words[at], course.catalog)
  }

  prove a.words == b.words
  prove a.first_positions == b.first_positions
  one_first_lesson(
    course.index.first_lessons[first],
    course.index.first_lessons[second],
    a,
    course.index.plan,
  )
}

// The new name has the old one's lesson and passages, the old name has none, and no other item is
// touched.
pub proof fn a_rename_only_changes_a_label(
  before: Course,
  after: Course,
  item: Item,
  renamed: Item,
  other: Item,
) {
  require is_renaming(before, after, item, renamed)

  claim after.lesson_of(renamed) == before.lesson_of(item)
  claim after.passages_with(renamed) == before.passages_with(item)
  claim item == renamed or not after.is_in_use(item)
  claim if other != item and other != renamed {
    after.lesson_of(other) == before.lesson_of(other)
      and after.passages_with(other) == before.passages_with(other)
  }
}

// **Rule 14.** No passage becomes readable earlier or later, or gains or loses a footnote or an
// assignment.
pub proof fn renaming_moves_no_passage(
  before: Course,
  after: Course,
  item: Item,
  renamed: Item,
  lesson: Lesson,
  max_footnotes: u32,
) {
  require is_renaming(before, after, item, renamed)

  claim every number in 0..before.index.passages.size {
    after.first_lesson(number) == before.first_lesson(number)
      and after.footnotes(number, lesson).size == before.footnotes(number, lesson).size
  }

  claim after.suitable_passages(lesson, max_footnotes)
    == before.suitable_passages(lesson, max_footnotes)
  claim after.assigned_readings() == before.assigned_readings()
}

// A rename can always be taken back straight away.
pub proof fn renaming_back_is_accepted(before: Course, after: Course, item: Item, renamed: Item) {
  require is_renaming(before, after, item, renamed)

  claim after.is_in_use(renamed) and not after.would_merge(renamed, item)
}

// **Rule 14.** Renaming an item and then renaming it back leaves every answer as it was.
pub proof fn renaming_back_restores_every_answer(
  before: Course,
  between: Course,
  after: Course,
  item: Item,
  renamed: Item,
  lesson: Lesson,
  max_footnotes: u32,
  min_length: u64,
  max_total_length: u64,
) {
  require is_renaming(before, between, item, renamed), is_renaming(between, after, renamed, item)

  // Later changes and later passages find the same items, in the same lessons and passages.
  claim after.catalog.items == before.catalog.items
  claim identical(after.catalog.corpus_names, before.catalog.corpus_names)
  claim every other: Item { after.catalog.find(other) == before.catalog.find(other) }
  claim identical(after.index, before.index) and identical(after.assignments, before.assignments)

  claim every number in 0..before.index.passages.size {
    after.first_lesson(number) == before.first_lesson(number)
      and after.footnotes(number, lesson) == before.footnotes(number, lesson)
  }

  claim after.suitable_passages(lesson, max_footnotes)
    == before.suitable_passages(lesson, max_footnotes)
  claim after.next_word(lesson, max_footnotes) == before.next_word(lesson, max_footnotes)
  claim after.assigned_readings() == before.assigned_readings()
  claim if before.reading_sheet(lesson, max_footnotes, min_length, max_total_length) returns was
      and after.reading_sheet(lesson, max_footnotes, min_length, max_total_length) returns sheet {
    sheet == was
  }
}
