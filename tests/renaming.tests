// What a rename changes, when it's refused, and how it's undone.

import ../readiness { Suggestion }
import ../core/advice { Gain }
import ./support/answers { all_answers, first_lessons, listed, noted, written }
import ./support/courses { add, fully_taught_course, partly_taught_course }

test "a renamed word keeps its lesson, and its footnotes show the new name" {
  var course = partly_taught_course()
  expect first_lessons(course) == [3, none, 3, 1]
  expect course.rename(:word, "γίγνομαι", "γίνομαι") == 2
  expect first_lessons(course) == [3, none, 3, 1]
  expect noted(course, 2, 2) == ["0 new γίνομαι (aor, mid)"]
}

test "footnotes and sheets are sorted by a topic's new name" {
  var course = partly_taught_course()
  expect course.rename(:topic, "aor", "simple past") == 2
  expect noted(course, 2, 2) == ["0 new γίγνομαι (mid, simple past)"]
  expect written(course.reading_sheet(3, 0, 0, 100))
    == "2 [0: γίγνομαι, mid, simple past], 0 [0: impf]; total 7; left none"
}

test "a renamed word is suggested, taught and untaught by its new name" {
  var course = partly_taught_course()
  expect course.rename(:word, "σάρξ", "σάρξ, ἡ") == 1
  expect course.first_lesson(1) is none
  expect course.next_word(3, 0) == Suggestion {
    dictionary_form: "σάρξ, ἡ",
    gain: Gain { passages_opened: 1, footnotes_removed: 1, passages_with_word: 1 },
  }

  expect course.teach(:word, "σάρξ, ἡ", 4) == 1 and course.first_lesson(1) == 4
  expect course.unteach(:word, "σάρξ") == 0 and course.first_lesson(1) == 4
  expect course.unteach(:word, "σάρξ, ἡ") == 1 and course.first_lesson(1) is none
}

test "a word that's in a lesson but in no passage can be renamed" {
  var course = partly_taught_course()
  expect course.rename(:word, "φώς", "φῶς") == 0
  expect written(course.reading_sheet(2, 1, 0, 100))
    == "0 [1: ἀρχή, ἐν, dat]; total 5; left εἰμί 0, φῶς 0"
  expect course.first_lesson(add(edit course, "φῶς:nom")) == 2
}

test "a word that's only in a lesson can be renamed until it's untaught" {
  var course = fully_taught_course()
  _ = course.teach(:word, "φώς", 2)
  expect course.rename(:word, "φώς", "φῶς") == 0
  _ = course.unteach(:word, "φῶς")
  expect course.rename(:word, "φῶς", "φώς") fails :old_name_not_in_use
}

test "a topic can take a word's name, and they stay two items" {
  var course = partly_taught_course()
  expect course.rename(:topic, "mid", "γίγνομαι") == 2
  expect course.teach(:topic, "γίγνομαι", 1) == 2
  expect noted(course, 2, 2) == ["0 new γίγνομαι (aor)"]
}

test "renaming a name to itself changes nothing" {
  var course = partly_taught_course()
  expect course.rename(:word, "λόγος", " λόγος\u{200b}") == 3
  expect noted(course, 3, 0) == ["0 new ὁ (nom)", "1 new λόγος (nom)"]
  expect all_answers(course) == all_answers(partly_taught_course())
}

test "renaming a mistyped or unused word is refused, so there's nothing to undo" {
  var course = partly_taught_course()
  expect course.rename(:word, "γινομαι", "γίγνομαι") fails :old_name_not_in_use
  expect course.rename(:word, "γινομαι", "γινομαι") fails :old_name_not_in_use
  expect course.rename(:word, "nom", "nominative") fails :old_name_not_in_use
  expect course.rename(:word, "κόσμος", " ") fails :bad_new_name(:blank)

  // With nothing to rename, it doesn't matter that the new name is in use.
  _ = course.teach(:word, "ἀμήν", 1)
  _ = course.unteach(:word, "ἀμήν")
  expect course.rename(:word, each("κόσμος", "ἀμήν"), "λόγος") fails :old_name_not_in_use
  expect all_answers(course) == all_answers(partly_taught_course())
}

test "a refused rename says which name is bad, and changes nothing" {
  var course = partly_taught_course()
  expect course.rename(:word, "λόγος", " ") fails :bad_new_name(:blank)
  expect course.rename(:word, [0xff], "") fails :bad_old_name(:not_utf8)
  expect course.rename(:word, "κόσμος", "a\u{0}") fails :bad_new_name(:zero_byte)
  expect all_answers(course) == all_answers(partly_taught_course())
}

test "a rename never merges two items" {
  // These are in a lesson and a passage, in just a passage, and in just a lesson.
  names = ["λόγος", "σάρξ", "φώς"]
  var course = partly_taught_course()
  for from in names {
    for to in names.filter(name => name != from) {
      expect course.rename(:word, from, "\u{feff}{to} ") fails :name_in_use
    }
  }

  // Even in one lesson, merging could take a footnote away.
  expect course.rename(:topic, "aor", "impf") fails :name_in_use
  expect all_answers(course) == all_answers(partly_taught_course())
}

test "a name that's in no passage is free once it's untaught" {
  var course = partly_taught_course()
  expect course.teach(:word, "γίνομαι", 1) == 0
  expect course.rename(:word, "γίγνομαι", "γίνομαι") fails :name_in_use
  _ = course.unteach(:word, "γίνομαι")
  expect course.rename(:word, "γίγνομαι", "γίνομαι") == 2
  expect noted(course, 2, 2) == ["0 new γίνομαι (aor, mid)"]
  expect course.unteach(:word, "γίγνομαι") == 0 and course.first_lesson(2) == 3

  expect course.rename(:word, "γίνομαι", "γίγνομαι") == 2
  expect all_answers(course) == all_answers(partly_taught_course())
}

test "an assignment outlasts a rename, and renaming back restores every answer" {
  var course = partly_taught_course()
  _ = course.assign(0, 2, 0)
  answers = all_answers(course)
  expect course.rename(:topic, "impf", "imperfect") == 1
  expect listed(course) == ["0 in 2: 1 of 0 over"]
  expect noted(course, 0, 2) == ["2 known εἰμί (imperfect)"]

  expect course.rename(:topic, "imperfect", "impf") == 1
  expect noted(course, 0, 2) == ["2 known εἰμί (impf)"]
  expect all_answers(course) == answers
}

// The next test has each of these topics in a passage and a lesson, in only one of them, or in
// neither.
type Trial = aor | impf | unplanned | unread | untaught | unknown

test "any rename that's accepted can be undone by swapping its names" (
  earlier: List<(Trial, Trial)>,
  from: Trial,
  to: Trial,
) {
  var course = fully_taught_course()
  _ = add(edit course, "λόγος:unplanned")
  for topic in ["unread", "untaught"] { _ = course.teach(:topic, topic, 2) }
  _ = course.unteach(:topic, "untaught")
  for (a, b) in earlier {
    _ = course.rename(:topic, a.name, b.name) catch _ { continue }
  }

  var undone = copy course
  count = undone.rename(:topic, from.name, to.name) catch _ { return }
  expect undone.rename(:topic, to.name, from.name) == count
  expect all_answers(undone) == all_answers(course)

  // Later passages are read as they would have been.
  for topic in Trial.all {
    expect add(edit undone, "λόγος:{topic.name}") == add(edit course, "λόγος:{topic.name}")
  }

  expect all_answers(undone) == all_answers(course)
}
