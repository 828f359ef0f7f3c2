// Which passages suit a lesson, and in what order.

import ../readiness { Course }
import ../core/readings { Reading }
import ./support/courses { add }

test "suitable passages come with the fewest footnotes first" {
  var course = Course.new()
  for text in ["ὁ θεός ἀγάπη", "ὁ λόγος ὁ λόγος", "ὁ", "ὁ θεός"] { _ = add(edit course, text) }
  _ = course.teach(:word, "ὁ", 1)
  expect course.suitable_passages(0, 0).is_empty()
  expect course.suitable_passages(1, 0) == [Reading { passage: 2, footnote_count: 0 }]
  expect course.suitable_passages(1, 1).map(reading => reading.passage) == [2, 1, 3]
  expect course.suitable_passages(1, u32.max_value()).map(reading => reading.passage)
    == [2, 1, 3, 0]
}

test "the order holds for passages with many footnotes, and among many ties" {
  sizes = List.filled_by(200, number => 1 + number * 17 % 40)
  var course = Course.new()
  for size in sizes {
    _ = add(edit course, List.filled_by(size, at => "λόγος{at}").join(" "))
  }

  var expected = List<Reading>()
  for count in 1..=35 {
    for passage, size in sizes {
      if size == count { expected.push(Reading { passage, footnote_count: count }) }
    }
  }

  expect course.suitable_passages(1, 35) == expected
}
