// How every call reads a name. core/names.tests tries the reading itself on many more spellings.

import ../readiness { Course }
import ../core/tagging { BadTag, TaggedWord }
import ./support/answers { noted }
import ./support/courses { add, add_words, course_of, fully_taught_course }

test "long names that differ only at their ends are different" {
  var course = Course.new()
  _ = add(edit course, "προσκαρτέρησις:third-declension-singular")
  expect course.teach(:word, "προσκαρτερέω", 1) == 0
  expect course.teach(:topic, "third-declension-plural", 1) == 0
  expect course.teach(:word, "προσκαρτέρησις", 2) == 1
  expect course.teach(:topic, "third-declension-singular", 3) == 1
  expect course.first_lesson(0) == 3
}

test "teaching a topic doesn't teach the word of that name" {
  var course = Course.new()
  _ = add(edit course, "εἰμί")
  expect course.teach(:topic, "εἰμί", 1) == 0 and course.unteach(:word, "λέγω") == 0
  expect course.first_lesson(0) is none
}

test "a word that's typed with another encoding of its accent is still taught" {
  var course = Course.new()
  _ = add(edit course, "λ\u{1f79}γος")
  expect course.teach(:word, "λ\u{3cc}γος", 1) == 1
  expect course.first_lesson(0) == 1
}

test "a word that's taught with a byte order mark is known" {
  var course = course_of(["καί"])
  expect course.teach(:word, "\u{feff}καί", 1) == 1
  expect course.first_lesson(0) == 1
  expect course.footnotes(0, 1).is_empty()
  expect course.next_word(1, 0) is none
}

test "every call ignores invisible characters, in words and in topics" {
  var course = course_of(["λό\u{ad}γος:nominative λόγος:nominative"])
  expect course.footnotes(0, 1).map(note => (note.position, note.dictionary_form)) == [(0, "λόγος")]
  expect course.next_word(1, 0)?.dictionary_form == "λόγος"
  expect course.teach(:word, "λόγος", 2) == 1
  expect course.teach(:topic, "nominative\u{200e}", 3) == 1
  expect course.first_lesson(0) == 3
  expect course.unteach(:word, "\u{2066}λόγος\u{2069}") == 1
  expect course.first_lesson(0) is none
}

test "an invisible character can be outside the white space, or between a letter and its accent" {
  var course = course_of(["λόγος"])
  expect course.teach(:word, "\u{feff} λο\u{200b}\u{301}γος \u{200f}", 4) == 1
  expect course.first_lesson(0) == 4
}

test "a zero-width space isn't a space, and a lunate sigma isn't a final one" {
  var course = Course.new()
  for name in ["λόγος", "λόγο\u{3f2}", "οὐ μή", "οὐ\u{200b}μή"] {
    _ = course.add_passage([TaggedWord { dictionary_form: name, grammar: [] }])
  }

  expect course.teach(:word, "λόγος", 1) == 1 and course.teach(:word, "οὐμή", 1) == 1
  expect course.suitable_passages(1, 0).map(reading => reading.passage) == [0, 3]
}

test "a topic is taught by its name, whatever white space is between the words" {
  var course = fully_taught_course()
  _ = course.rename(:topic, "aor", "simple past")
  expect course.teach(:topic, "simple\u{a0}past", 5) == 1 and course.first_lesson(0) == 5
  expect course.teach(:topic, "simple \u{200b}\tpast", 6) == 1 and course.first_lesson(0) == 6
  expect course.teach(:topic, "simple\u{200b}past", 7) == 0 and course.first_lesson(0) == 6
}

test "renames, passages and results have one space for any white space inside a name" {
  var course = fully_taught_course()
  _ = course.rename(:topic, "aor", "simple  past")
  expect noted(course, 0, 1) == ["0 known γίγνομαι (mid, simple past)"]
  expect course.rename(:topic, "impf", "simple\u{2009}past") fails :name_in_use
  expect add_words(edit course, ["οὐ μή", "οὐ\u{a0}μή", "οὐμή"]) == 2
  expect noted(course, 2, 1) == ["0 new οὐ μή (none)", "2 new οὐμή (none)"]
}

test "a name that can't be read is refused" {
  var course = Course.new()
  expect course.teach(:word, " ", 1) fails :blank
  expect course.unteach(:topic, [0xff]) fails :not_utf8
}

test "a name with only invisible characters and white space is blank" {
  var course = Course.new()
  expect course.teach(:word, each("\u{feff}", "\u{200b} \u{ad}"), 1) fails :blank
  expect add(edit course, "καί λόγος:\u{2060}") fails :bad_tag(BadTag {
    position: 1,
    problem: :blank,
  })

  expect add(edit course, "καί") == 0
}

test "a name with a zero byte is refused, and changes nothing" {
  var course = course_of(["καί"])
  _ = course.teach(:word, "καί", 5)
  expect course.teach(:word, "καί\u{0}", 1) fails :zero_byte
  expect course.unteach(:word, "κ\u{0}αί") fails :zero_byte
  expect course.teach(:word, "\u{0}", 1) fails :zero_byte
  expect course.teach(:word, [0x00, 0xff], 1) fails :not_utf8
  expect add(edit course, "καί λόγος\u{0}") fails :bad_tag(BadTag {
    position: 1,
    problem: :zero_byte,
  })

  expect course.first_lesson(0) == 5
  expect add(edit course, "καί") == 1
}
