// Which words of a passage get a footnote, and what it says.

import ../readiness { Course, Footnote, NoSuchPassage }
import ../core/readings { Reading }
import ./support/courses { add, course_of }

test "a footnote says whether the word, its grammar or both are new" {
  var course = Course.new()
  _ = add(edit course, "λέγω:present:active καί λόγος:singular:dative ὁ λέγω:active:present")
  for word in ["λόγος", "ὁ"] { _ = course.teach(:word, word, 1) }
  _ = course.teach(:topic, "singular", 1)
  _ = course.teach(:topic, "dative", 2)
  expect course.footnotes(0, 1) == [
    Footnote {
      position: 0,
      dictionary_form: "λέγω",
      is_new_word: true,
      new_grammar: ["active", "present"],
    },
    Footnote { position: 1, dictionary_form: "καί", is_new_word: true, new_grammar: [] },
    Footnote { position: 2, dictionary_form: "λόγος", is_new_word: false, new_grammar: ["dative"] },
  ]

  expect course.footnotes(0, 2).map(note => note.position) == [0, 1]
  expect course.footnotes(each(-1, 1), 1) fails NoSuchPassage { .. }
}

test "a footnote lists every untaught topic of a verb, once each" {
  var course = Course.new()
  _ = add(edit course, "λύω:aorist:passive:participle:genitive:masculine:plural:aorist")
  expect course.footnotes(0, 1)[0].new_grammar
    == ["aorist", "genitive", "masculine", "participle", "passive", "plural"]

  _ = course.teach(:topic, "masculine", 1)
  _ = course.teach(:word, "plural", 1)
  expect course.footnotes(0, 1)[0].new_grammar
    == ["aorist", "genitive", "participle", "passive", "plural"]
}

test "a word gets a footnote for each set of topics that it has" {
  // These are the tags of ὁ τοῦ τῷ οὐ οὐκ.
  var course = course_of(["ὁ:nominative ὁ:genitive ὁ:dative οὐ οὐ"])
  for topic in ["nominative", "genitive", "dative"] { _ = course.teach(:topic, topic, 1) }
  expect course.footnotes(0, 1).map(note => note.position) == [0, 1, 2, 3]
  expect course.suitable_passages(1, 3).is_empty()
  expect course.suitable_passages(1, 4) == [Reading { passage: 0, footnote_count: 4 }]
}

test "the last word of a long passage counts" {
  var course = Course.new()
  _ = add(edit course, "καί ".repeat(5000) + "ἀμήν")
  _ = course.teach(:word, "καί", 1)
  expect course.first_lesson(0) is none
  expect course.footnotes(0, 1).map(note => note.position) == [5000]
}
