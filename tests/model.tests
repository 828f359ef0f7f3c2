// Compares the library's answers with the slow model's, after random steps.

import random
import ../readiness { Course }
import ../core/setting { Request }
import ./support/model { Model, lessons }
import ./support/steps {
  Form, LessonChoice, Step, StepPassage, StepWord, Steps, Topic, Typing, add_typed, allowances,
  take_step,
}

fn expect_same_footnotes(course: Course, model: Model, number: Int, lesson: Int) {
  passage = model.passages[number]
  notes = course.footnotes(number, lesson)
  expect notes.map(note => note.position) == model.footnotes(passage, lesson)
  for note in notes {
    word = passage[note.position]
    new_topics = Set.of(word.topics).keys().filter(topic => not model.has_taught(topic, lesson))
    expect note.dictionary_form == word.form.name
    expect note.is_new_word == not model.has_taught(word.form, lesson)
    expect note.new_grammar == new_topics.map(topic => topic.name).sorted()
  }
}

fn expect_same_advice(course: Course, model: Model, lesson: Int, allowance: u32) {
  readings = course.suitable_passages(lesson, allowance)
  expect readings.map(reading => (Int(reading.passage), Int(reading.footnote_count)))
    == model.suitable(lesson, allowance)

  suggestion = course.next_word(lesson, allowance).map(next => {
    gain: (Int, Int, Int) =
      (next.gain.passages_opened, next.gain.footnotes_removed, next.gain.passages_with_word)
    (next.dictionary_form, gain)
  })

  expect suggestion == model.next_word(lesson, allowance)
}

fn expect_same_sheet(course: Course, model: Model, request: Request) {
  Request { lesson, max_footnotes, min_length, max_total_length } = request
  expect course.reading_sheet(lesson, max_footnotes, min_length, max_total_length)
    == model.sheet(request)
}

test "a course agrees with the model" (steps: Steps) {
  var course = Course.new(), model = Model {}
  for (step, typing) in steps {
    take_step(edit course, edit model, step, typing)
    for number, passage in model.passages {
      expect course.first_lesson(number) == model.first_lesson(passage)
    }

    expect course.assigned_readings() == model.assigned_readings()
  }

  for lesson in lessons + [0] {
    for number in 0..model.passages.size { expect_same_footnotes(course, model, number, lesson) }
    for allowance in allowances { expect_same_advice(course, model, lesson, allowance) }
  }
}

// Random steps seldom make a sheet of several passages. So this course has many short passages, and
// most of its items are in the sheet's lesson.
test "a busy lesson's sheets agree with the model" (seed: u64) {
  var rng = random.new(seed), course = Course.new(), model = Model {}, steps = List<Step>()
  choices: List<LessonChoice?> = [none, 2, 3, 3, 3, 3, 3, 3, 3, 4]
  for form in Form.all {
    steps.push(:move_word(form, choices[rng.below(choices.size)]))
  }

  for topic in Topic.all {
    steps.push(:move_topic(topic, choices[rng.below(choices.size)]))
  }

  for _ in 0..12 {
    words = List.filled_by(1 + rng.below(4), _ => {
      topics = List.filled_by(rng.below(3), _ => Topic.all[rng.below(Topic.all.size)])
      StepWord { form: Form.all[rng.below(Form.all.size)], topics }
    })

    steps.push(:add(StepPassage { words }))
  }

  for _ in 0..rng.below(4) {
    steps.push(:assign(rng.below(6), 2 + rng.below(3), rng.below(5)))
  }

  for step in steps { take_step(edit course, edit model, step, Typing {}) }

  for max_total_length in [u64(rng.below(6)), u64(rng.below(16)), u64.max_value()] {
    expect_same_sheet(course, model, Request {
      lesson: lessons[3],
      max_footnotes: u32(rng.below(4)),
      min_length: u64(rng.below(4)),
      max_total_length,
    })
  }
}

// Random steps soon use every name, and then each rename is refused. So these add only a few words,
// and often unteach an item, which frees its name.
fn renaming_step(edit rng: random.Rng) -> Step {
  choices: List<LessonChoice?> = [none, none, 2, 3]
  forms = List.filled_by(2, _ => Form.all[rng.below(Form.all.size)])
  topics = List.filled_by(2, _ => Topic.all[rng.below(Topic.all.size)])
  match rng.below(10) {
    0 => :add(StepPassage { words: [StepWord { form: forms[0], topics }] })
    1 => :assign(rng.below(3), 2 + rng.below(2), rng.below(2))
    2 | 3 => :move_word(forms[0], choices[rng.below(choices.size)])
    4 | 5 => :move_topic(topics[0], choices[rng.below(choices.size)])
    6 | 7 => :rename_word(forms[0], forms[1])
    else => :rename_topic(topics[0], topics[1])
  }
}

test "a course that's often renamed agrees with the model" (seed: u64) {
  var rng = random.new(seed), course = Course.new(), model = Model {}
  for _ in 0..30 {
    take_step(edit course, edit model, renaming_step(edit rng), Typing {})
    expect course.assigned_readings() == model.assigned_readings()
    for number, passage in model.passages {
      expect course.first_lesson(number) == model.first_lesson(passage)
      expect_same_footnotes(course, model, number, lessons[2])
    }

    expect_same_advice(course, model, lessons[2], 0)
    request = Request { lesson: lessons[3], max_footnotes: 1, min_length: 0, max_total_length: 9 }
    expect_same_sheet(course, model, request)
  }
}

// This compares the library with itself, so it doesn't depend on how the model reads a passage.
test "a passage that's added again reads like the first, whatever came between" (seed: u64) {
  var rng = random.new(seed), course = Course.new(), model = Model {}
  for _ in 0..30 {
    take_step(edit course, edit model, renaming_step(edit rng), Typing {})
    for number, original in model.originals {
      var longer = copy course
      again = add_typed(edit longer, original, Typing {}, [])
      expect longer.first_lesson(again) == longer.first_lesson(number)
      for lesson in lessons {
        expect longer.footnotes(again, lesson) == longer.footnotes(number, lesson)
      }
    }
  }
}
