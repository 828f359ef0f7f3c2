// Adding passages and teaching items, and the first lessons that follow.

import ../readiness { Course, NoSuchPassage, Suggestion }
import ../core/advice { Gain }
import ../core/tagging { BadTag, TaggedWord }
import ./support/answers { first_lessons, noted, written }
import ./support/courses { add, course_of }

test "a passage's first lesson follows its words and topics as they're moved" {
  var course = Course.new()
  expect add(edit course, "ὁ:nominative λόγος:nominative") == 0
  expect course.teach(:word, "ὁ", 1) == 1 and course.teach(:word, "λόγος", 2) == 1
  expect course.first_lesson(0) is none

  _ = course.teach(:topic, "nominative", 5)
  expect course.first_lesson(0) == 5
  _ = course.teach(:topic, "nominative", 1)
  expect course.first_lesson(0) == 2
  expect course.unteach(:word, "ὁ") == 1
  expect course.first_lesson(0) is none
}

test "a verb isn't known while any one of its tags is untaught" {
  topics = ["aorist", "passive", "participle", "genitive", "masculine", "plural"]
  missing = each(topics)
  var course = Course.new()
  _ = add(edit course, "λύω:{topics.join(":")}")
  _ = course.teach(:word, "λύω", 1)
  for topic in topics {
    if topic != missing { _ = course.teach(:topic, topic, 1) }
  }

  expect course.first_lesson(0) is none
  expect course.teach(:topic, missing, 2) == 1
  expect course.first_lesson(0) == 2
}

test "lessons can be arranged before the passages are added" {
  var course = Course.new()
  expect course.teach(:word, "καί", 3) == 0
  expect course.first_lesson(add(edit course, "καί")) == 3
}

test "teaching a word again for revision moves it" {
  var course = course_of(["λόγος"])
  expect course.teach(:word, "λόγος", 1) == 1 and course.teach(:word, "λόγος", 20) == 1
  expect course.first_lesson(0) == 20
  expect noted(course, 0, 5) == ["0 new λόγος (none)"]
  expect course.next_word(5, 0) == Suggestion {
    dictionary_form: "λόγος",
    gain: Gain { passages_opened: 1, footnotes_removed: 1, passages_with_word: 1 },
  }

  expect written(course.reading_sheet(1, 0, 0, 100)) == "none; total 0; left none"
}

test "the least and the greatest numbers are lessons like any other" {
  (least, greatest) = (Int.min_value(), Int.max_value())
  var course = course_of(["καί", "καί ἀμήν"])
  _ = course.teach(:word, "καί", least)
  _ = course.teach(:word, "ἀμήν", greatest)
  expect first_lessons(course) == [least, greatest]
  expect course.suitable_passages(greatest - 1, 0).map(reading => reading.passage) == [0]
  expect course.suitable_passages(greatest, 0).map(reading => reading.passage) == [0, 1]
  expect written(course.reading_sheet(least, 0, 0, 100)) == "0 [0: καί]; total 1; left none"
  expect written(course.reading_sheet(greatest, 0, 0, 100)) == "1 [0: ἀμήν]; total 2; left none"
}

test "a refused passage takes no number" {
  var course = Course.new()
  expect add(edit course, "") fails :no_words
  expect add(edit course, "καί λόγος:") fails :bad_tag(BadTag { position: 1, problem: :blank })
  expect add(edit course, ":dative") fails :bad_tag(BadTag { position: 0, problem: :blank })
  expect add(edit course, "καί") == 0
  expect course.first_lesson(each(-1, 1, Int.max_value())) fails NoSuchPassage { .. }
}

test "a passage is refused for its first bad word, and leaves none of its names behind" {
  var course = Course.new()
  grammar: List<[u8]> = ["nom", " "]
  kai = TaggedWord { dictionary_form: "καί", grammar: [] }
  blank = TaggedWord { dictionary_form: "λόγος", grammar }
  broken = TaggedWord { dictionary_form: [0xff], grammar: [] }
  expect course.add_passage([kai, blank, broken]) fails :bad_tag(BadTag {
    position: 1,
    problem: :blank,
  })

  expect course.add_passage([kai, broken, blank]) fails :bad_tag(BadTag {
    position: 1,
    problem: :not_utf8,
  })

  expect course.teach(:word, "καί", 1) == 0
  expect course.rename(:word, "λόγος", "ῥῆμα") fails :old_name_not_in_use
  expect add(edit course, "καί") == 0
}
