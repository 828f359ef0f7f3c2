// Compares the library with a slow model that's written from the spec's words. The model keeps no
// index, and finds the next word by trying each one. Only the library sees the invisible characters
// in a step's names, so they mustn't change any answer.

import ../readiness { BadPassage, Course, NoSuchPassage }
import ../core/assignments { AssignedReading }
import ../core/catalog { Kind }
import ../core/tagging { TaggedWord }
import ./marks { Marks, with_marks }

// There are few of each, so that random steps often meet.
type Form = logos | theos | kai | lego

// There are enough for a participle. Two begin alike, and one has the name of a word.
type Topic = dative | plural | aorist | passive | third_declension_i | third_declension_u | kai

// These are in order, and include the lowest and the highest that a caller can pass.
const lessons: List<Int> = [Int.min_value(), -1, 1, 2, Int.max_value()]
type LessonChoice = Int where 0 <= it < 5

const allowances: List<u32> = [0, 1, 2, 5, u32.max_value()]
type AllowanceChoice = Int where 0 <= it < 5

// Some of these are past the last passage, or before the first.
type PassageChoice = Int where -1 <= it < 6

data ModelWord { form: Form, topics: List<Topic> } where topics.size <= 9
data ModelPassage { words: List<ModelWord> } where 1 <= words.size <= 10

type Step =
  | add(ModelPassage)
  | add_with_bad_tag(ModelPassage)
  | move_word(Form, LessonChoice?)
  | move_with_zero_byte(Form, LessonChoice?)
  | move_topic(Topic, LessonChoice?)
  | move_all_topics(LessonChoice)  // Without this, few words with many topics would get known.
  | assign(PassageChoice, LessonChoice, AllowanceChoice)
  | unassign(PassageChoice)

type Steps = List<(Step, Marks)> where it.size <= 30

data ModelAssignment { number: Int, lesson: Int, allowance: u32 }

data Model {
  passages: List<ModelPassage> = [],
  word_lessons: Map<Form, Int?> = Map(),
  topic_lessons: Map<Topic, Int?> = Map(),
  assignments: List<ModelAssignment> = [],
}

fn Model.has_word(self, form: Form, lesson: Int) -> Bool {
  @word_lessons.get(form) is some(some(taught)) and taught <= lesson
}

fn Model.has_topic(self, topic: Topic, lesson: Int) -> Bool {
  @topic_lessons.get(topic) is some(some(taught)) and taught <= lesson
}

fn is_same_word(a: ModelWord, b: ModelWord) -> Bool {
  a.form == b.form and Topic.all.all(topic => a.topics.has(topic) == b.topics.has(topic))
}

fn Model.footnotes(self, passage: ModelPassage, lesson: Int) -> List<Int> {
  var positions = List<Int>()
  for position, word in passage.words {
    is_known = @has_word(word.form, lesson) and word.topics.all(topic => @has_topic(topic, lesson))
    is_noted = positions.any(earlier => is_same_word(passage.words[earlier], word))
    if not is_known and not is_noted { positions.push(position) }
  }

  positions
}

fn Model.first_lesson(self, passage: ModelPassage) -> Int? {
  for lesson in lessons {
    if @footnotes(passage, lesson).is_empty() { return lesson }
  }

  none
}

// Returns the number of each suitable passage, and how many footnotes it has.
fn Model.suitable(self, lesson: Int, allowance: Int) -> List<(Int, Int)> {
  var found = List<(Int, Int)>()
  for count in 0..=min(allowance, @passages.map(passage => passage.words.size).max() else 0) {
    for number, passage in @passages {
      if @footnotes(passage, lesson).size == count { found.push((number, count)) }
    }
  }

  found
}

fn Model.all_footnotes(self, lesson: Int) -> Int {
  @passages.sum(passage => @footnotes(passage, lesson).size)
}

fn Model.passages_with(self, form: Form) -> Int {
  @passages.count(passage => passage.words.any(word => word.form == form))
}

fn Model.next_word(self, lesson: Int, allowance: Int) -> (Text, (Int, Int, Int))? {
  var best: (Text, (Int, Int, Int))? = none
  for word in @passages.flat_map(passage => passage.words) {
    if @has_word(word.form, lesson) { continue }
    var after = copy self
    after.word_lessons[word.form] = lesson
    gain = (
      after.suitable(lesson, allowance).size - @suitable(lesson, allowance).size,
      @all_footnotes(lesson) - after.all_footnotes(lesson),
      @passages_with(word.form),
    )

    if best is some((_, best_gain)) and gain <= best_gain { continue }
    best = (word.form.name, gain)
  }

  best
}

fn Model.assigned_readings(self) -> List<AssignedReading> {
  var readings = List<AssignedReading>()
  for lesson in lessons {
    for number, passage in @passages {
      assigned =
        @assignments.first_where(it => it.number == number and it.lesson == lesson) else continue
      needed = @footnotes(passage, lesson).size
      readings.push(AssignedReading {
        passage: number,
        lesson,
        max_footnotes: assigned.allowance,
        footnote_count: needed,
        is_within_allowance: needed <= assigned.allowance,
      })
    }
  }

  readings
}

// Adds a passage's words, followed by `ending`.
fn add(edit course: Course, passage: ModelPassage, marks: Marks, ending: [TaggedWord]) -> Int {
  forms = passage.words.map(word => with_marks(word.form.name, marks))
  names = passage.words.map(word => word.topics.map(topic => with_marks(topic.name, marks)))
  topics = names.map(grammar => grammar.map(name => name.bytes))
  var words = List<TaggedWord>()
  for at, form in forms {
    words.push(TaggedWord { dictionary_form: form, grammar: topics[at] })
  }

  words.extend(ending)
  course.add_passage(words)
}

fn move(edit course: Course, kind: Kind, name: Str, to: Int?) -> Int {
  if to is some(lesson) { course.teach(kind, name, lesson) } else { course.unteach(kind, name) }
}

fn move_topic(edit course: Course, edit model: Model, topic: Topic, marks: Marks, to: Int?) {
  expect move(edit course, :topic, with_marks(topic.name, marks), to)
    == model.passages.count(passage => passage.words.any(word => word.topics.has(topic)))
  model.topic_lessons[topic] = to
}

fn take_step(edit course: Course, edit model: Model, step: Step, marks: Marks) {
  match step {
    :add(passage) => {
      expect add(edit course, passage, marks, []) == model.passages.size
      model.passages.push(passage)
    }
    :add_with_bad_tag(passage) => {
      expect add(edit course, passage, marks, [
        TaggedWord { dictionary_form: with_marks(" ", marks), grammar: [] },
      ]) fails BadPassage.bad_tag(_)
    }
    :move_word(form, choice) => {
      to = choice.map(at => lessons[at])
      expect move(edit course, :word, with_marks(form.name, marks), to) == model.passages_with(form)
      model.word_lessons[form] = to
    }
    :move_with_zero_byte(form, choice) => {
      name = with_marks("{form.name}\u{0}", marks)
      expect move(edit course, :word, name, choice.map(at => lessons[at])) fails :zero_byte
    }
    :move_topic(topic, choice) =>
      move_topic(edit course, edit model, topic, marks, choice.map(at => lessons[at]))
    :move_all_topics(choice) => {
      for topic in Topic.all {
        move_topic(edit course, edit model, topic, marks, lessons[choice])
      }
    }
    :assign(number, _, _) if model.passages.get(number) is none => {
      expect course.assign(number, 1, 0) fails NoSuchPassage { .. }
    }
    :assign(number, choice, allowed) => {
      lesson = lessons[choice]
      allowance = allowances[allowed]
      expect course.assign(number, lesson, allowance)
        == model.footnotes(model.passages[number], lesson).size
      model.assignments.retain(assigned => assigned.number != number)
      model.assignments.push(ModelAssignment { number, lesson, allowance })
    }
    :unassign(number) if model.passages.get(number) is none => {
      expect course.unassign(number) fails NoSuchPassage { .. }
    }
    :unassign(number) => {
      course.unassign(number)
      model.assignments.retain(assigned => assigned.number != number)
    }
  }
}

fn expect_same_footnotes(course: Course, model: Model, number: Int, lesson: Int) {
  passage = model.passages[number]
  notes = course.footnotes(number, lesson)
  expect notes.map(note => note.position) == model.footnotes(passage, lesson)
  for note in notes {
    word = passage.words[note.position]
    new_topics =
      Topic.all.filter(topic => word.topics.has(topic) and not model.has_topic(topic, lesson))
    expect note.dictionary_form == word.form.name
    expect note.is_new_word == not model.has_word(word.form, lesson)
    expect note.new_grammar == new_topics.map(topic => "{topic.name}").sorted()
  }
}

fn expect_same_advice(course: Course, model: Model, lesson: Int, allowance: u32) {
  readings = course.suitable_passages(lesson, allowance)
  expect readings.map(reading => (Int(reading.passage), Int(reading.footnote_count)))
    == model.suitable(lesson, allowance)

  suggestion = course.next_word(lesson, allowance).map(next => {
    gain: (Int, Int, Int) =
      (next.gain.passages_opened, next.gain.footnotes_removed, next.gain.passages_with_word)
    (next.dictionary_form, gain)
  })

  expect suggestion == model.next_word(lesson, allowance)
}

test "a course agrees with the model" (steps: Steps) {
  var course = Course.new(), model = Model {}
  for (step, marks) in steps {
    take_step(edit course, edit model, step, marks)
    for number, passage in model.passages {
      expect course.first_lesson(number) == model.first_lesson(passage)
    }

    expect course.assigned_readings() == model.assigned_readings()
  }

  for lesson in lessons + [0] {
    for number in 0..model.passages.size { expect_same_footnotes(course, model, number, lesson) }
    for allowance in allowances { expect_same_advice(course, model, lesson, allowance) }
  }
}
