// Writes a course's answers in short forms that are easy to compare.

import /readiness { Course, NoSuchPassage }
import /core/plan { Lesson }
import /core/sheet { Sheet }

// Returns the first lesson of every passage, by number.
pub fn first_lessons(course: Course) -> List<Lesson?> {
  var firsts = List<Lesson?>()
  loop {
    first = course.first_lesson(firsts.size) catch NoSuchPassage(_) { return firsts }
    firsts.push(first)
  }
}

// Writes each footnote like "0 new γίγνομαι (aor, mid)", with its position and its new grammar.
pub fn noted(course: Course, passage: Int, lesson: Lesson) -> List<Text> {
  course.footnotes(passage, lesson).map(note => {
    status = if note.is_new_word { "new" } else { "known" }
    "{note.position} {status} {note.dictionary_form} ({listing(note.new_grammar)})"
  })
}

// Writes each assignment like "3 in 2: 1 of 0 over", with the footnotes that it needs and is
// allowed.
pub fn listed(course: Course) -> List<Text> {
  course.assigned_readings().map(reading => {
    "{reading.passage} in {reading.lesson}: {reading.footnote_count} of {reading.max_footnotes}"
      + if reading.is_within_allowance { "" } else { " over" }
  })
}

// Writes a sheet like "6* [0: θεός], 3 [0: ἀρχή, ἐν]; total 6; left φῶς 0". Each passage has a star
// if it's assigned, then its footnote count and its new items.
pub fn written(sheet: Sheet) -> Text {
  passages = sheet.passages.map(entry => {
    star = if entry.is_assigned { "*" } else { "" }
    names = entry.new_items.map(item => item.name)
    "{entry.passage}{star} [{entry.footnote_count}: {listing(names)}]"
  })

  left = sheet.unpractised.map(entry => "{entry.item.name} {entry.eligible_passages}")
  "{listing(passages)}; total {sheet.total_length}; left {listing(left)}"
}

// Writes out what each question answers, at each lesson from 0 to 4.
pub fn all_answers(course: Course) -> List<Text> {
  firsts = first_lessons(course)
  var answers = listed(course) + firsts.map(first => "{first else -1}")
  for lesson in 0..=4 {
    for passage in 0..firsts.size { answers.append(noted(course, passage, lesson)) }
    answers.push("{course.suitable_passages(lesson, 1)}")
    answers.push(course.next_word(lesson, 1).map(next => "{next}") else "none")
    answers.push(written(course.reading_sheet(lesson, 1, 0, 100)))
  }

  answers
}

fn listing(parts: [Text]) -> Text {
  if parts.is_empty() { "none" } else { parts.join(", ") }
}
