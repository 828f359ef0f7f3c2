// Short ways to build a course, and the three that several tests start from.

import /readiness { Course }
import /core/index { PassageNumber }
import /core/plan { Lesson }
import /core/tagging { TaggedWord }

// Adds a passage that's written like "λόγος:nominative:singular καί".
pub fn add(edit course: Course, text: Str) -> PassageNumber {
  add_words(edit course, text.words().list())
}

// Takes the words one by one, so that their names can have spaces.
pub fn add_words(edit course: Course, words: [Str]) -> PassageNumber {
  tagged = words.map(word => word.bytes.split(':').list())
  course.add_passage(tagged.map(tags => TaggedWord {
    dictionary_form: tags[0],
    grammar: tags[1..],
  }))
}

// Each row of the plan has a lesson, its words and its topics.
pub fn course_of(passages: [Str], plan: [(Lesson, Str, Str)] = []) -> Course {
  var course = Course.new()
  for text in passages { _ = add(edit course, text) }
  for (lesson, words, topics) in plan {
    for word in words.words() { _ = course.teach(:word, word, lesson) }
    for topic in topics.words() { _ = course.teach(:topic, topic, lesson) }
  }

  course
}

// Seven short passages from John, which gives a sheet several to choose from.
pub fn johannine_course() -> Course {
  passages = [
    "ἐν ἀρχή:dative εἰμί:imperfect ὁ:nominative λόγος:nominative",
    "ὁ:nominative λόγος:nominative",
    "θεός:nominative εἰμί:imperfect ὁ:nominative λόγος:nominative",
    "ἐν ἀρχή:dative",
    "ὁ:nominative θεός:nominative ἀγάπη:nominative εἰμί:present",
    "ἐν ὁ:dative κόσμος:dative εἰμί:imperfect",
    "ὁ:nominative θεός:nominative ὁ:nominative θεός:nominative",
  ]

  course_of(passages, [
    (1, "ὁ λόγος", "nominative present"),
    (2, "ἀρχή ἐν εἰμί θεός φῶς", "dative"),
    (3, "κόσμος", "imperfect"),
  ])
}

// Four passages. σάρξ is in a passage but no lesson, and φώς is in a lesson but no passage.
pub fn partly_taught_course() -> Course {
  passages = [
    "ἐν ἀρχή:dat εἰμί:impf ὁ:nom λόγος:nom",
    "ὁ:nom λόγος:nom σάρξ:nom γίγνομαι:aor:mid",
    "γίγνομαι:aor:mid ἄνθρωπος:nom",
    "ὁ:nom λόγος:nom",
  ]

  course_of(passages, [
    (1, "ὁ λόγος ἄνθρωπος", "nom"),
    (2, "ἐν ἀρχή εἰμί φώς", "dat"),
    (3, "γίγνομαι", "aor impf mid"),
  ])
}

// Two passages, whose first lessons are 2 and 3. The lessons teach just what the passages have.
pub fn fully_taught_course() -> Course {
  course_of(
    ["γίγνομαι:aor:mid ἄνθρωπος:nom", "εἰμί:impf λόγος:nom"],
    [(1, "γίγνομαι ἄνθρωπος εἰμί λόγος", "nom"), (2, "", "aor mid"), (3, "", "impf")],
  )
}
