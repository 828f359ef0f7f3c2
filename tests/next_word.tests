// Which word is suggested next.

import ../readiness { Course, Suggestion }
import ../core/advice { Gain }
import ./support/answers { noted }
import ./support/courses { add, course_of }

test "a rare word that opens a passage beats a common one that opens none" {
  course = course_of(["καί ὁ θεός", "καί ὁ λόγος", "ἀμήν ἀμήν"])
  expect course.next_word(1, 0) == Suggestion {
    dictionary_form: "ἀμήν",
    gain: Gain { passages_opened: 1, footnotes_removed: 1, passages_with_word: 1 },
  }

  // With two footnotes allowed, the last passage is open already. καί comes before ὁ.
  expect course.next_word(1, 2) == Suggestion {
    dictionary_form: "καί",
    gain: Gain { passages_opened: 2, footnotes_removed: 2, passages_with_word: 2 },
  }
}

test "a word opens nothing until its grammar is taught" {
  var course = course_of(["λύω:aorist", "λύω:aorist", "ἀμήν"])
  _ = course.teach(:topic, "aorist", 2)
  expect course.next_word(1, 0)?.dictionary_form == "ἀμήν"
  expect course.next_word(2, 0)?.dictionary_form == "λύω"
}

test "if no word helps yet, the one in the most passages is suggested" {
  course = course_of(["θεός:dative θεός:genitive θεός:vocative", "ὁ:dative", "ὁ:dative"])
  expect course.next_word(1, 0)?.dictionary_form == "ὁ"
}

test "a full tie goes to the word that comes first, whatever was planned or named before it" {
  var course = Course.new()
  forms = List.filled_by(100, at => "λόγος{at * 37 % 100}")
  for form in forms.sorted() { _ = course.teach(:word, form, 9) }
  for half in forms.chunks(50) { _ = add(edit course, half.join(" ")) }
  for form in forms {
    expect course.next_word(1, 100)?.dictionary_form == form
    _ = course.teach(:word, form, 1)
  }
}

test "a word from a later lesson is suggested, but never one that's taught or in no passage" {
  var course = course_of(["λύω:aorist"])
  _ = course.teach(:word, "καί", 9)
  _ = course.teach(:word, "λύω", 5)
  expect course.next_word(4, 0)?.dictionary_form == "λύω"
  expect course.next_word(5, 0) is none
  expect Course.new().next_word(1, 0) is none
}

test "a suggested word may open no passage, and a topic is never suggested" {
  var course = course_of(["λύω:aor"])
  expect course.next_word(1, 0) == Suggestion {
    dictionary_form: "λύω",
    gain: Gain { passages_opened: 0, footnotes_removed: 0, passages_with_word: 1 },
  }

  _ = course.teach(:word, "λύω", 1)
  expect course.next_word(1, 0) is none and course.first_lesson(0) is none
  expect noted(course, 0, 1) == ["0 known λύω (aor)"]
}
