// What a name means once its item has been renamed.

import ../core/tagging { BadTag }
import ./support/answers { first_lessons, noted }
import ./support/courses { add, add_words, course_of, fully_taught_course, partly_taught_course }

test "a passage that's added after a rename has the renamed topic" {
  var course = fully_taught_course()
  _ = course.rename(:topic, "aor", "simple past")
  expect add(edit course, "γίγνομαι:aor:mid ἄνθρωπος:nom") == 2
  expect first_lessons(course) == [2, 3, 2]
  expect noted(course, 2, 1) == ["0 known γίγνομαι (mid, simple past)"]
  expect course.teach(:topic, "simple past", 5) == 2
  expect first_lessons(course) == [5, 3, 5]
  expect course.rename(:topic, "simple past", "aor") == 2
}

test "after a rename, the old name is a different item in a lesson, but not in a passage" {
  var course = partly_taught_course()
  _ = course.rename(:word, "γίγνομαι", "γίνομαι")
  expect course.teach(:word, "γίγνομαι", 1) == 0 and course.first_lesson(2) == 3
  expect add(edit course, "γίγνομαι") == 4 and course.first_lesson(4) == 3
  expect course.teach(:word, "γίνομαι", 5) == 3
  expect course.first_lesson(2) == 5 and course.first_lesson(4) == 5
  expect course.rename(:word, "γίνομαι", "γίγνομαι") fails :name_in_use
}

test "a word's former and present names are one word in a passage, even if the former is taught" {
  var course = fully_taught_course()
  _ = course.rename(:word, "γίγνομαι", "γίνομαι")
  expect course.teach(:word, "γίγνομαι", 7) == 0
  expect course.first_lesson(add(edit course, "γίγνομαι:aor γίνομαι:aor")) == 2
  expect noted(course, 2, 0) == ["0 new γίνομαι (aor)"]
  expect course.teach(:word, "γίγνομαι", 7) == 0
}

test "a passage's name keeps its item when another takes it, and a name in between doesn't" {
  var course = fully_taught_course()
  for (from, to) in [("aor", "past"), ("past", "simple past"), ("impf", "aor")] {
    _ = course.rename(:topic, from, to)
  }

  for text in ["λόγος:aor", "λόγος:impf", "λόγος:past"] { _ = add(edit course, text) }
  expect first_lessons(course) == [2, 3, 2, 3, none]
  expect noted(course, 2, 1) == ["0 known λόγος (simple past)"]
  expect noted(course, 3, 1) == ["0 known λόγος (aor)"]
  expect noted(course, 4, 1) == ["0 known λόγος (past)"]
}

test "after two topics swap names, a passage uses the former ones and a lesson the present ones" {
  var course =
    course_of(["λύω:aor", "εἰμί:impf"], [(1, "λύω εἰμί", ""), (2, "", "aor"), (3, "", "impf")])
  for (from, to) in [("aor", "spare"), ("impf", "aor"), ("spare", "impf")] {
    expect course.rename(:topic, from, to) == 1
  }

  _ = add(edit course, "εἰμί:aor")
  expect first_lessons(course) == [2, 3, 2]
  expect noted(course, 2, 1) == ["0 known εἰμί (impf)"]
  expect course.teach(:topic, "aor", 7) == 1
  expect first_lessons(course) == [2, 7, 2]
}

test "a refused passage ties no name to an item" {
  var course = fully_taught_course()
  _ = course.rename(:topic, "aor", "simple past")
  expect add_words(edit course, ["λόγος:simple past", ""]) fails :bad_tag(BadTag {
    position: 1,
    problem: :blank,
  })

  _ = course.rename(:topic, "simple past", "aor")
  expect add_words(edit course, ["λόγος:simple past"]) == 2 and course.first_lesson(2) is none
  expect course.teach(:topic, "aor", 2) == 1
}

test "a former name can't be renamed, though a passage came with it" {
  var course = fully_taught_course()
  _ = course.rename(:topic, "aor", "simple past")
  expect course.rename(:topic, "aor", each("simple past", "past")) fails :old_name_not_in_use
}
