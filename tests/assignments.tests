// Assigning passages to lessons, and listing them.

import ../readiness { NoSuchPassage }
import ../core/readings { Reading }
import ./support/answers { first_lessons, listed, written }
import ./support/courses { course_of, johannine_course }

test "the list of assignments shows which readings a change of plan has spoiled" {
  var course = johannine_course()
  expect course.assign(0, 3, 0) == 0 and course.assign(3, 2, 0) == 0 and course.assign(1, 2, 0) == 0
  expect listed(course) == ["1 in 2: 0 of 0", "3 in 2: 0 of 0", "0 in 3: 0 of 0"]

  _ = course.teach(:topic, "dative", 4)
  expect listed(course) == ["1 in 2: 0 of 0", "3 in 2: 1 of 0 over", "0 in 3: 1 of 0 over"]

  expect course.assign(3, 4, 2) == 0
  before = listed(course)
  expect before == ["1 in 2: 0 of 0", "0 in 3: 1 of 0 over", "3 in 4: 0 of 2"]

  expect course.assign(7, 1, 0) fails NoSuchPassage { number: 7 }
  expect course.unassign(-1) fails NoSuchPassage { number: -1 }
  course.unassign(2)
  expect listed(course) == before
}

test "a passage can be assigned before it's suitable, and unassigned again" {
  var course = johannine_course()
  expect course.assign(3, 1, 0) == 2 and course.assign(5, Int.min_value(), u32.max_value()) == 4
  expect listed(course) == ["5 in {Int.min_value()}: 4 of 4294967295", "3 in 1: 2 of 0 over"]

  course.unassign(5)
  expect listed(course) == ["3 in 1: 2 of 0 over"]
  expect course.unassign(each(7, Int.max_value())) fails NoSuchPassage { .. }
}

test "assigning a wrongly tagged passage keeps it off other sheets, but it's still suitable" {
  var course = course_of(["λύω", "λύω:aor"], [(1, "λύω", ""), (9, "", "aor")])
  expect first_lessons(course) == [1, 9]
  expect written(course.reading_sheet(1, 0, 0, 100)) == "0 [0: λύω]; total 1; left none"

  _ = course.assign(0, 99, 0)
  expect written(course.reading_sheet(1, 0, 0, 100)) == "none; total 0; left λύω 0"
  expect course.suitable_passages(1, 0) == [Reading { passage: 0, footnote_count: 0 }]
}
