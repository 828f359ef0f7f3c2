// Which passages go on a lesson's reading sheet, and what it reports.

import ../readiness { Course }
import ../core/catalog { Item }
import ./support/answers { written }
import ./support/courses { course_of, fully_taught_course, johannine_course }

test "a sheet adds the passage that practises the most, and asking assigns nothing" {
  course = johannine_course()
  sheet = course.reading_sheet(2, 1, 0, 100)
  expect written(sheet) == "3 [0: ἀρχή, ἐν, dative], 4 [1: εἰμί, θεός]; total 6; left φῶς 0"
  expect course.reading_sheet(2, 1, 0, 100) == sheet
  expect course.assigned_readings().is_empty()
}

test "a tie on a sheet goes to the shortest passage, and then to the lowest number" {
  var course = johannine_course()
  _ = course.teach(:word, "κόσμος", 2)
  expect written(course.reading_sheet(3, 0, 0, 100)) == "2 [0: imperfect]; total 4; left none"
  expect written(course.reading_sheet(3, 0, 5, 100)) == "0 [0: imperfect]; total 5; left none"
}

test "fewer footnotes beat a shorter passage, and more practice beats both" {
  var course = course_of(["ὁ ἀμήν", "ὁ ὁ ὁ", "καί ἐν ἀμήν ναί"])
  for word in ["ὁ", "καί", "ἐν"] { _ = course.teach(:word, word, 1) }
  expect written(course.reading_sheet(1, 2, 0, 100))
    == "2 [2: καί, ἐν], 1 [0: ὁ]; total 7; left none"
}

test "passages that overlap can share a sheet" {
  var course = course_of(["ὁ λόγος", "ὁ λόγος σάρξ"], [(1, "ὁ λόγος σάρξ", "")])
  expect written(course.reading_sheet(1, 0, 0, 100)) == "1 [0: λόγος, σάρξ, ὁ]; total 3; left none"

  _ = course.assign(0, 1, 0)
  expect written(course.reading_sheet(1, 0, 0, 100))
    == "0* [0: λόγος, ὁ], 1 [0: σάρξ]; total 5; left none"
}

test "a sheet keeps to the allowance and the least length" {
  course = johannine_course()
  expect written(course.reading_sheet(2, 0, 0, 100))
    == "3 [0: ἀρχή, ἐν, dative], 6 [0: θεός]; total 6; left εἰμί 0, φῶς 0"
  expect written(course.reading_sheet(2, 1, 3, 9))
    == "0 [1: ἀρχή, ἐν, dative], 4 [1: εἰμί, θεός]; total 9; left φῶς 0"
}

test "a sheet passes over a passage that doesn't fit" {
  course = johannine_course()
  expect written(course.reading_sheet(2, 1, 3, 8))
    == "0 [1: ἀρχή, ἐν, dative]; total 5; left εἰμί 1, θεός 3, φῶς 0"
  expect written(course.reading_sheet(2, 1, 3, 4))
    == "4 [1: εἰμί, θεός]; total 4; left φῶς 0, ἀρχή 1, ἐν 1, dative 1"
}

test "a sheet with no room says how many eligible passages practise each item" {
  expect written(johannine_course().reading_sheet(2, 1, 0, 0))
    == "none; total 0; left εἰμί 1, θεός 3, φῶς 0, ἀρχή 2, ἐν 2, dative 2"
}

test "a sheet gets the least length and the greatest total as they're given, even 0" {
  course = fully_taught_course()
  expect written(course.reading_sheet(2, 0, 0, 2)) == "0 [0: aor, mid]; total 2; left none"
  expect written(course.reading_sheet(2, 0, 3, 100)) == "none; total 0; left aor 0, mid 0"
  expect written(course.reading_sheet(2, 0, 0, 0)) == "none; total 0; left aor 1, mid 1"
}

test "a sheet takes the greatest limits that C can pass" {
  course = johannine_course()
  unlimited = u64.max_value()
  expect written(course.reading_sheet(2, u32.max_value(), 0, unlimited))
    == "3 [0: ἀρχή, ἐν, dative], 4 [1: εἰμί, θεός]; total 6; left φῶς 0"
  expect written(course.reading_sheet(2, 1, unlimited, unlimited))
    == "none; total 0; left εἰμί 0, θεός 0, φῶς 0, ἀρχή 0, ἐν 0, dative 0"
  expect written(Course.new().reading_sheet(1, 0, 0, unlimited)) == "none; total 0; left none"
}

test "assigned passages are on the sheet by number, whatever their footnotes or length" {
  var course = johannine_course()
  for passage in [5, 3] { _ = course.assign(passage, 2, 0) }
  expect written(course.reading_sheet(2, 0, 3, 5))
    == "3* [0: ἀρχή, ἐν, dative], 5* [2: none]; total 6; left εἰμί 0, θεός 1, φῶς 0"
  expect course.suitable_passages(2, 0).map(reading => reading.passage) == [1, 3, 6]
}

test "a sheet builds on its own assigned passages, and leaves another lesson's alone" {
  var course = johannine_course()
  expect course.assign(3, 1, 0) == 2 and course.assign(6, 2, 0) == 0
  expect written(course.reading_sheet(2, 1, 0, 100))
    == "6* [0: θεός], 0 [1: ἀρχή, ἐν, dative], 4 [1: εἰμί]; total 13; left φῶς 0"

  course.unassign(3)
  expect written(course.reading_sheet(2, 1, 0, 100))
    == "6* [0: θεός], 3 [0: ἀρχή, ἐν, dative], 4 [1: εἰμί]; total 10; left φῶς 0"
}

test "a lesson with no items has only its assigned passages" {
  var course = johannine_course()
  expect written(course.reading_sheet(9, 0, 0, 100)) == "none; total 0; left none"
  _ = course.assign(1, 9, 0)
  expect written(course.reading_sheet(9, 0, 0, 100)) == "1* [0: none]; total 2; left none"
}

test "a word and a topic with the same name are two items, and the word comes first" {
  var course = course_of(["καί:καί:aorist"])
  for topic in ["καί", "aorist"] { _ = course.teach(:topic, topic, 1) }
  _ = course.teach(:word, "καί", 1)
  items = [
    Item { kind: :word, name: "καί" },
    Item { kind: :topic, name: "aorist" },
    Item { kind: :topic, name: "καί" },
  ]

  expect course.reading_sheet(1, 0, 0, 0).unpractised.map(entry => entry.item) == items
  _ = course.assign(0, 1, 0)
  expect course.reading_sheet(1, 0, 0, 0).passages[0].new_items == items
}
