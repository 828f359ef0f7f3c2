import ./core/tagging { BadTag }
import ./tests/support/answers { all_answers, first_lessons, listed, noted, written }
import ./tests/support/courses {
  add, add_words, course_of, fully_taught_course, partly_taught_course,
}

test "a passage's first lesson follows its words and topics as they're moved" {
  var course = Course.new()
  expect add(edit course, "ὁ:nominative λόγος:nominative") == 0
  expect course.teach(:word, "ὁ", 1) == 1 and course.teach(:word, "λόγος", 2) == 1
  expect course.first_lesson(0) is none

  _ = course.teach(:topic, "nominative", 5)
  expect course.first_lesson(0) == 5
  _ = course.teach(:topic, "nominative", 1)
  expect course.first_lesson(0) == 2
  expect course.unteach(:word, "ὁ") == 1
  expect course.first_lesson(0) is none
}

test "a verb isn't known while any one of its tags is untaught" {
  topics = ["aorist", "passive", "participle", "genitive", "masculine", "plural"]
  missing = each(topics)
  var course = Course.new()
  _ = add(edit course, "λύω:{topics.join(":")}")
  _ = course.teach(:word, "λύω", 1)
  for topic in topics {
    if topic != missing { _ = course.teach(:topic, topic, 1) }
  }

  expect course.first_lesson(0) is none
  expect course.teach(:topic, missing, 2) == 1
  expect course.first_lesson(0) == 2
}

test "lessons can be arranged before the passages are added" {
  var course = Course.new()
  expect course.teach(:word, "καί", 3) == 0
  expect course.first_lesson(add(edit course, "καί")) == 3
}

test "a refused passage takes no number" {
  var course = Course.new()
  expect add(edit course, "") fails :no_words
  expect add(edit course, "καί λόγος:") fails :bad_tag(BadTag { position: 1, problem: :blank })
  expect add(edit course, ":dative") fails :bad_tag(BadTag { position: 0, problem: :blank })
  expect add(edit course, "καί") == 0
  expect course.first_lesson(each(-1, 1, Int.max_value())) fails NoSuchPassage { .. }
}

test "a renamed word keeps its lesson, and its footnotes show the new name" {
  var course = partly_taught_course()
  expect first_lessons(course) == [3, none, 3, 1]
  expect course.rename(:word, "γίγνομαι", "γίνομαι") == 2
  expect first_lessons(course) == [3, none, 3, 1]
  expect noted(course, 2, 2) == ["0 new γίνομαι (aor, mid)"]
}

test "footnotes and sheets are sorted by a topic's new name" {
  var course = partly_taught_course()
  expect course.rename(:topic, "aor", "simple past") == 2
  expect noted(course, 2, 2) == ["0 new γίγνομαι (mid, simple past)"]
  expect written(course.reading_sheet(3, 0, 0, 100))
    == "2 [0: γίγνομαι, mid, simple past], 0 [0: impf]; total 7; left none"
}

test "a renamed word is suggested, taught and untaught by its new name" {
  var course = partly_taught_course()
  expect course.rename(:word, "σάρξ", "σάρξ, ἡ") == 1
  expect course.first_lesson(1) is none
  expect course.next_word(3, 0) == Suggestion {
    dictionary_form: "σάρξ, ἡ",
    gain: Gain { passages_opened: 1, footnotes_removed: 1, passages_with_word: 1 },
  }

  expect course.teach(:word, "σάρξ, ἡ", 4) == 1 and course.first_lesson(1) == 4
  expect course.unteach(:word, "σάρξ") == 0 and course.first_lesson(1) == 4
  expect course.unteach(:word, "σάρξ, ἡ") == 1 and course.first_lesson(1) is none
}

test "after a rename, the old name is a different item in a lesson, but not in a passage" {
  var course = partly_taught_course()
  _ = course.rename(:word, "γίγνομαι", "γίνομαι")
  expect course.teach(:word, "γίγνομαι", 1) == 0 and course.first_lesson(2) == 3
  expect add(edit course, "γίγνομαι") == 4 and course.first_lesson(4) == 3
  expect course.teach(:word, "γίνομαι", 5) == 3
  expect course.first_lesson(2) == 5 and course.first_lesson(4) == 5
  expect course.rename(:word, "γίνομαι", "γίγνομαι") fails :name_in_use
}

test "a word that's in a lesson but in no passage can be renamed" {
  var course = partly_taught_course()
  expect course.rename(:word, "φώς", "φῶς") == 0
  expect written(course.reading_sheet(2, 1, 0, 100))
    == "0 [1: ἀρχή, ἐν, dat]; total 5; left εἰμί 0, φῶς 0"
  expect course.first_lesson(add(edit course, "φῶς:nom")) == 2
}

test "an assignment outlasts a rename, and renaming back restores every answer" {
  var course = partly_taught_course()
  _ = course.assign(0, 2, 0)
  answers = all_answers(course)
  expect course.rename(:topic, "impf", "imperfect") == 1
  expect listed(course) == ["0 in 2: 1 of 0 over"]
  expect noted(course, 0, 2) == ["2 known εἰμί (imperfect)"]

  expect course.rename(:topic, "imperfect", "impf") == 1
  expect noted(course, 0, 2) == ["2 known εἰμί (impf)"]
  expect all_answers(course) == answers
}

test "renaming an unused name, or a name to itself, changes nothing" {
  var course = partly_taught_course()
  expect course.rename(:word, "nom", "nominative") fails :old_name_not_in_use
  expect course.rename(:word, "λόγος", " λόγος\u{200b}") == 3
  expect noted(course, 3, 0) == ["0 new ὁ (nom)", "1 new λόγος (nom)"]

  // With nothing to rename, it doesn't matter that the new name is in use.
  _ = course.teach(:word, "ἀμήν", 1)
  _ = course.unteach(:word, "ἀμήν")
  expect course.rename(:word, each("κόσμος", "ἀμήν"), "λόγος") fails :old_name_not_in_use
  expect all_answers(course) == all_answers(partly_taught_course())
}

test "a refused rename says which name is bad, and changes nothing" {
  var course = partly_taught_course()
  expect course.rename(:word, "λόγος", " ") fails :bad_new_name(:blank)
  expect course.rename(:word, [0xff], "") fails :bad_old_name(:not_utf8)
  expect course.rename(:word, "κόσμος", "a\u{0}") fails :bad_new_name(:zero_byte)
  expect all_answers(course) == all_answers(partly_taught_course())
}

test "a rename never merges two items" {
  // These are in a lesson and a passage, in just a passage, and in just a lesson.
  names = ["λόγος", "σάρξ", "φώς"]
  var course = partly_taught_course()
  for from in names {
    for to in names.filter(name => name != from) {
      expect course.rename(:word, from, "\u{feff}{to} ") fails :name_in_use
    }
  }

  // Even in one lesson, merging could take a footnote away.
  expect course.rename(:topic, "aor", "impf") fails :name_in_use
  expect all_answers(course) == all_answers(partly_taught_course())
}

test "a name that's in no passage is free once it's untaught" {
  var course = partly_taught_course()
  expect course.teach(:word, "γίνομαι", 1) == 0
  expect course.rename(:word, "γίγνομαι", "γίνομαι") fails :name_in_use
  _ = course.unteach(:word, "γίνομαι")
  expect course.rename(:word, "γίγνομαι", "γίνομαι") == 2
  expect noted(course, 2, 2) == ["0 new γίνομαι (aor, mid)"]
  expect course.unteach(:word, "γίγνομαι") == 0 and course.first_lesson(2) == 3

  expect course.rename(:word, "γίνομαι", "γίγνομαι") == 2
  expect all_answers(course) == all_answers(partly_taught_course())
}

test "a topic can take a word's name, and they stay two items" {
  var course = partly_taught_course()
  expect course.rename(:topic, "mid", "γίγνομαι") == 2
  expect course.teach(:topic, "γίγνομαι", 1) == 2
  expect noted(course, 2, 2) == ["0 new γίγνομαι (aor)"]
}

test "a passage that's added after a rename has the renamed topic" {
  var course = fully_taught_course()
  _ = course.rename(:topic, "aor", "simple past")
  expect add(edit course, "γίγνομαι:aor:mid ἄνθρωπος:nom") == 2
  expect first_lessons(course) == [2, 3, 2]
  expect noted(course, 2, 1) == ["0 known γίγνομαι (mid, simple past)"]
  expect course.teach(:topic, "simple past", 5) == 2
  expect first_lessons(course) == [5, 3, 5]
  expect course.rename(:topic, "simple past", "aor") == 2
}

test "a word's former and present names are one word in a passage, even if the former is taught" {
  var course = fully_taught_course()
  _ = course.rename(:word, "γίγνομαι", "γίνομαι")
  expect course.teach(:word, "γίγνομαι", 7) == 0
  expect course.first_lesson(add(edit course, "γίγνομαι:aor γίνομαι:aor")) == 2
  expect noted(course, 2, 0) == ["0 new γίνομαι (aor)"]
  expect course.teach(:word, "γίγνομαι", 7) == 0
}

test "a passage's name keeps its item when another takes it, and a name in between doesn't" {
  var course = fully_taught_course()
  for (from, to) in [("aor", "past"), ("past", "simple past"), ("impf", "aor")] {
    _ = course.rename(:topic, from, to)
  }

  for text in ["λόγος:aor", "λόγος:impf", "λόγος:past"] { _ = add(edit course, text) }
  expect first_lessons(course) == [2, 3, 2, 3, none]
  expect noted(course, 2, 1) == ["0 known λόγος (simple past)"]
  expect noted(course, 3, 1) == ["0 known λόγος (aor)"]
  expect noted(course, 4, 1) == ["0 known λόγος (past)"]
}

test "a refused passage ties no name to an item" {
  var course = fully_taught_course()
  _ = course.rename(:topic, "aor", "simple past")
  expect add_words(edit course, ["λόγος:simple past", ""]) fails :bad_tag(BadTag {
    position: 1,
    problem: :blank,
  })

  _ = course.rename(:topic, "simple past", "aor")
  expect add_words(edit course, ["λόγος:simple past"]) == 2 and course.first_lesson(2) is none
  expect course.teach(:topic, "aor", 2) == 1
}

test "renaming a mistyped word is refused, so there's nothing to undo" {
  var course = fully_taught_course()
  expect course.rename(:word, "γινομαι", "γίγνομαι") fails :old_name_not_in_use
  expect course.rename(:word, "γινομαι", "γινομαι") fails :old_name_not_in_use
  expect course.rename(:word, "nom", "nominative") fails :old_name_not_in_use
  expect course.rename(:word, "κόσμος", " ") fails :bad_new_name(:blank)
  expect all_answers(course) == all_answers(fully_taught_course())
}

test "a word that's only in a lesson can be renamed until it's untaught" {
  var course = fully_taught_course()
  _ = course.teach(:word, "φώς", 2)
  expect course.rename(:word, "φώς", "φῶς") == 0
  _ = course.unteach(:word, "φῶς")
  expect course.rename(:word, "φῶς", "φώς") fails :old_name_not_in_use
}

test "a former name can't be renamed, though a passage came with it" {
  var course = fully_taught_course()
  _ = course.rename(:topic, "aor", "simple past")
  expect course.rename(:topic, "aor", each("simple past", "past")) fails :old_name_not_in_use
}

// The next test has each of these topics in a passage and a lesson, in only one of them, or in
// neither.
type Trial = aor | impf | unplanned | unread | untaught | unknown

test "any rename that's accepted can be undone by swapping its names" (
  earlier: List<(Trial, Trial)>,
  from: Trial,
  to: Trial,
) {
  var course = fully_taught_course()
  _ = add(edit course, "λόγος:unplanned")
  for topic in ["unread", "untaught"] { _ = course.teach(:topic, topic, 2) }
  _ = course.unteach(:topic, "untaught")
  for (a, b) in earlier {
    _ = course.rename(:topic, a.name, b.name) catch _ { continue }
  }

  var undone = copy course
  count = undone.rename(:topic, from.name, to.name) catch _ { return }
  expect undone.rename(:topic, to.name, from.name) == count
  expect all_answers(undone) == all_answers(course)

  // Later passages are read as they would have been.
  for topic in Trial.all {
    expect add(edit undone, "λόγος:{topic.name}") == add(edit course, "λόγος:{topic.name}")
  }

  expect all_answers(undone) == all_answers(course)
}

test "teaching a word again for revision moves it" {
  var course = course_of(["λόγος"])
  expect course.teach(:word, "λόγος", 1) == 1 and course.teach(:word, "λόγος", 20) == 1
  expect course.first_lesson(0) == 20
  expect noted(course, 0, 5) == ["0 new λόγος (none)"]
  expect course.next_word(5, 0) == Suggestion {
    dictionary_form: "λόγος",
    gain: Gain { passages_opened: 1, footnotes_removed: 1, passages_with_word: 1 },
  }

  expect written(course.reading_sheet(1, 0, 0, 100)) == "none; total 0; left none"
}

test "after two topics swap names, a passage uses the former ones and a lesson the present ones" {
  var course =
    course_of(["λύω:aor", "εἰμί:impf"], [(1, "λύω εἰμί", ""), (2, "", "aor"), (3, "", "impf")])
  for (from, to) in [("aor", "spare"), ("impf", "aor"), ("spare", "impf")] {
    expect course.rename(:topic, from, to) == 1
  }

  _ = add(edit course, "εἰμί:aor")
  expect first_lessons(course) == [2, 3, 2]
  expect noted(course, 2, 1) == ["0 known εἰμί (impf)"]
  expect course.teach(:topic, "aor", 7) == 1
  expect first_lessons(course) == [2, 7, 2]
}

test "a passage is refused for its first bad word, and leaves none of its names behind" {
  var course = Course.new()
  grammar: List<[u8]> = ["nom", " "]
  kai = TaggedWord { dictionary_form: "καί", grammar: [] }
  blank = TaggedWord { dictionary_form: "λόγος", grammar }
  broken = TaggedWord { dictionary_form: [0xff], grammar: [] }
  expect course.add_passage([kai, blank, broken]) fails :bad_tag(BadTag {
    position: 1,
    problem: :blank,
  })

  expect course.add_passage([kai, broken, blank]) fails :bad_tag(BadTag {
    position: 1,
    problem: :not_utf8,
  })

  expect course.teach(:word, "καί", 1) == 0
  expect course.rename(:word, "λόγος", "ῥῆμα") fails :old_name_not_in_use
  expect add(edit course, "καί") == 0
}

test "the least and the greatest numbers are lessons like any other" {
  (least, greatest) = (Int.min_value(), Int.max_value())
  var course = course_of(["καί", "καί ἀμήν"])
  _ = course.teach(:word, "καί", least)
  _ = course.teach(:word, "ἀμήν", greatest)
  expect first_lessons(course) == [least, greatest]
  expect course.suitable_passages(greatest - 1, 0).map(reading => reading.passage) == [0]
  expect course.suitable_passages(greatest, 0).map(reading => reading.passage) == [0, 1]
  expect written(course.reading_sheet(least, 0, 0, 100)) == "0 [0: καί]; total 1; left none"
  expect written(course.reading_sheet(greatest, 0, 0, 100)) == "1 [0: ἀμήν]; total 2; left none"
}
