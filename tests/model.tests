// Compares the library with a slow model that's written from the spec's words. The model keeps no
// index, and finds the next word by trying each one. Only the library sees the invisible characters
// and the odd white space in a step's names, so they mustn't change any answer.

import random
import ../readiness { Course, NoSuchPassage }
import ../core/assignments { AssignedReading }
import ../core/catalog { Item, Kind }
import ../core/setting { Request }
import ../core/sheet { Sheet, SheetPassage, UnpractisedItem }
import ../core/tagging { BadPassage, TaggedWord }
import ./support/gaps { Gap, with_gaps }
import ./support/marks { Marks, with_marks }

// There are few of each, so that random steps often meet.
type Form = logos | theos | kai | ou_me

// There are enough for a participle. Two begin alike, and one has the name of a word.
type Topic = dative | plural | aorist | passive | third_declension_i | third_declension_u | kai

fn Form.text(self) -> Text { @name.replace("_", " ") }
fn Topic.text(self) -> Text { @name.replace("_", " ") }

// How a step's names are typed.
data Typing { marks: Marks = [], gap: Gap = [0] }

fn Typing.typed(self, name: Str) -> Text { with_marks(with_gaps(name, @gap), @marks) }

fn Typing.reversed(self) -> Typing { Typing { marks: @marks.reversed(), gap: @gap.reversed() } }

// These are in order, and include the lowest and the highest that a caller can pass.
const lessons: List<Int> = [Int.min_value(), -1, 1, 2, Int.max_value()]
type LessonChoice = Int where 0 <= it < 5

const allowances: List<u32> = [0, 1, 2, 5, u32.max_value()]
type AllowanceChoice = Int where 0 <= it < 5

// Some of these are past the last passage, or before the first.
type PassageChoice = Int where -1 <= it < 6

data ModelWord { form: Form, topics: List<Topic> } where topics.size <= 9
data ModelPassage { words: List<ModelWord> } where 1 <= words.size <= 10

type Step =
  | add(ModelPassage)
  | add_with_bad_tag(ModelPassage)
  | move_word(Form, LessonChoice?)
  | move_with_zero_byte(Form, LessonChoice?)
  | move_topic(Topic, LessonChoice?)
  | move_all_topics(LessonChoice)  // Without this, few words with many topics would get known.
  | assign(PassageChoice, LessonChoice, AllowanceChoice)
  | unassign(PassageChoice)
  | rename_word(Form, Form)
  | rename_topic(Topic, Topic)

type Steps = List<(Step, Typing)> where it.size <= 30

data ModelAssignment { number: Int, lesson: Int, allowance: u32 }

data Model {
  passages: List<ModelPassage> = [],

  // The same passages, with the names that they came with.
  originals: List<ModelPassage> = [],
  word_lessons: Map<Form, Int?> = Map(),
  topic_lessons: Map<Topic, Int?> = Map(),
  assignments: List<ModelAssignment> = [],
}

fn Model.has_word(self, form: Form, lesson: Int) -> Bool {
  @word_lessons.get(form) is some(some(taught)) and taught <= lesson
}

fn Model.has_topic(self, topic: Topic, lesson: Int) -> Bool {
  @topic_lessons.get(topic) is some(some(taught)) and taught <= lesson
}

fn is_same_word(a: ModelWord, b: ModelWord) -> Bool {
  a.form == b.form and Topic.all.all(topic => a.topics.has(topic) == b.topics.has(topic))
}

fn Model.knows(self, word: ModelWord, lesson: Int) -> Bool {
  @has_word(word.form, lesson) and word.topics.all(topic => @has_topic(topic, lesson))
}

fn Model.footnotes(self, passage: ModelPassage, lesson: Int) -> List<Int> {
  var positions = List<Int>()
  for position, word in passage.words {
    is_noted = positions.any(earlier => is_same_word(passage.words[earlier], word))
    if not @knows(word, lesson) and not is_noted { positions.push(position) }
  }

  positions
}

fn Model.first_lesson(self, passage: ModelPassage) -> Int? {
  for lesson in lessons {
    if @footnotes(passage, lesson).is_empty() { return lesson }
  }

  none
}

// Returns the number of each suitable passage, and how many footnotes it has.
fn Model.suitable(self, lesson: Int, allowance: Int) -> List<(Int, Int)> {
  var found = List<(Int, Int)>()
  for count in 0..=min(allowance, @passages.map(passage => passage.words.size).max() else 0) {
    for number, passage in @passages {
      if @footnotes(passage, lesson).size == count { found.push((number, count)) }
    }
  }

  found
}

fn Model.all_footnotes(self, lesson: Int) -> Int {
  @passages.sum(passage => @footnotes(passage, lesson).size)
}

fn Model.passages_with(self, form: Form) -> Int {
  @passages.count(passage => passage.words.any(word => word.form == form))
}

fn Model.passages_with_topic(self, topic: Topic) -> Int {
  @passages.count(passage => passage.words.any(word => word.topics.has(topic)))
}

fn Model.uses_word(self, form: Form) -> Bool {
  @passages_with(form) > 0 or @word_lessons.get(form) is some(some(_))
}

fn Model.uses_topic(self, topic: Topic) -> Bool {
  @passages_with_topic(topic) > 0 or @topic_lessons.get(topic) is some(some(_))
}

// A name that an earlier passage came with means whatever is now in its place there.
fn Model.add(edit self, passage: ModelPassage) {
  var forms = Map<Form, Form>(), topics = Map<Topic, Topic>()
  for number, original in @originals {
    for position, word in original.words {
      now = @passages[number].words[position]
      forms[word.form] = now.form
      for at, topic in word.topics { topics[topic] = now.topics[at] }
    }
  }

  words = passage.words.map(word => ModelWord {
    form: forms.get(word.form) else word.form,
    topics: word.topics.map(topic => topics.get(topic) else topic),
  })

  @passages.push(ModelPassage { words })
  @originals.push(passage)
}

fn Model.replace_words(edit self, replacement: fn(ModelWord) -> ModelWord) {
  @passages = @passages.map(passage => ModelPassage { words: passage.words.map(replacement) })
}

fn Model.next_word(self, lesson: Int, allowance: Int) -> (Text, (Int, Int, Int))? {
  var best: (Text, (Int, Int, Int))? = none
  for word in @passages.flat_map(passage => passage.words) {
    if @has_word(word.form, lesson) { continue }
    var after = copy self
    after.word_lessons[word.form] = lesson
    gain = (
      after.suitable(lesson, allowance).size - @suitable(lesson, allowance).size,
      @all_footnotes(lesson) - after.all_footnotes(lesson),
      @passages_with(word.form),
    )

    if best is some((_, best_gain)) and gain <= best_gain { continue }
    best = (word.form.text(), gain)
  }

  best
}

fn Model.assigned_readings(self) -> List<AssignedReading> {
  var readings = List<AssignedReading>()
  for lesson in lessons {
    for number, passage in @passages {
      assigned =
        @assignments.first_where(it => it.number == number and it.lesson == lesson) else continue
      needed = @footnotes(passage, lesson).size
      readings.push(AssignedReading {
        passage: number,
        lesson,
        max_footnotes: assigned.allowance,
        footnote_count: needed,
        is_within_allowance: needed <= assigned.allowance,
      })
    }
  }

  readings
}

fn Model.items(self, lesson: Int) -> List<Item> {
  words = Form.all.filter(form => @word_lessons.get(form) is some(some(at)) and at == lesson)
  topics = Topic.all.filter(topic => @topic_lessons.get(topic) is some(some(at)) and at == lesson)
  words.map(form => form.text()).sorted().map(name => Item { kind: :word, name })
    + topics.map(topic => topic.text()).sorted().map(name => Item { kind: :topic, name })
}

fn Model.practises(self, number: Int, item: Item, lesson: Int) -> Bool {
  @passages[number].words.any(word => {
    has_item = match item.kind {
      :word => word.form.text() == item.name
      :topic => word.topics.any(topic => topic.text() == item.name)
    }

    has_item and @knows(word, lesson)
  })
}

fn Model.length(self, number: Int) -> Int { @passages[number].words.size }

// Returns a passage as it would be if it came next on a sheet.
fn Model.entry(self, number: Int, sheet: [SheetPassage], lesson: Int) -> SheetPassage {
  SheetPassage {
    passage: number,
    footnote_count: @footnotes(@passages[number], lesson).size,
    is_assigned: @assignments.any(assigned => assigned.number == number),
    new_items: @left_by(sheet, lesson).filter(item => @practises(number, item, lesson)),
  }
}

fn Model.left_by(self, sheet: [SheetPassage], lesson: Int) -> List<Item> {
  @items(lesson).filter(item => not sheet.any(entry => @practises(entry.passage, item, lesson)))
}

fn Model.sheet(self, request: Request) -> Sheet {
  lesson = request.lesson
  var sheet = List<SheetPassage>()
  for reading in @assigned_readings() {
    if reading.lesson == lesson { sheet.push(@entry(reading.passage, sheet, lesson)) }
  }

  eligible = @suitable(lesson, request.max_footnotes).map(found => found.0).filter(number => {
    @assignments.all(assigned => assigned.number != number)
      and @length(number) >= request.min_length
  })

  loop {
    total_length = sheet.sum(entry => @length(entry.passage))
    var choices = eligible
      .filter(number => total_length + @length(number) <= request.max_total_length)
      .map(number => @entry(number, sheet, lesson))

    // Each sort keeps the order of its ties, so the last one matters most.
    choices.sort_by(entry => entry.passage)
    choices.sort_by(entry => @length(entry.passage))
    choices.sort_by(entry => entry.footnote_count)
    choices.sort_by(entry => -entry.new_items.size)
    if choices.first() is some(best) and best.new_items.size > 0 {
      sheet.push(best)
      continue
    }

    unpractised = @left_by(sheet, lesson).map(item => {
      eligible_passages = eligible.count(number => @practises(number, item, lesson))
      UnpractisedItem { item, eligible_passages }
    })

    return Sheet { passages: sheet, total_length, unpractised }
  }
}

// Adds a passage's words, followed by `ending`.
fn add(edit course: Course, passage: ModelPassage, typing: Typing, ending: [TaggedWord]) -> Int {
  forms = passage.words.map(word => typing.typed(word.form.text()))
  names = passage.words.map(word => word.topics.map(topic => typing.typed(topic.text())))
  topics = names.map(grammar => grammar.map(name => name.bytes))
  var words = List<TaggedWord>()
  for at, form in forms {
    words.push(TaggedWord { dictionary_form: form, grammar: topics[at] })
  }

  words.extend(ending)
  course.add_passage(words)
}

fn move(edit course: Course, kind: Kind, name: Str, to: Int?) -> Int {
  if to is some(lesson) { course.teach(kind, name, lesson) } else { course.unteach(kind, name) }
}

fn move_topic(edit course: Course, edit model: Model, topic: Topic, typing: Typing, to: Int?) {
  expect move(edit course, :topic, typing.typed(topic.text()), to)
    == model.passages_with_topic(topic)
  model.topic_lessons[topic] = to
}

// The model has no ids, so it writes the new name into every passage and lesson that had the old.
fn rename_word(edit course: Course, edit model: Model, from: Form, to: Form, typing: Typing) {
  (old_name, new_name) = (typing.typed(from.text()), typing.reversed().typed(to.text()))
  if not model.uses_word(from) {
    expect course.rename(:word, old_name, new_name) fails :old_name_not_in_use
    return
  }

  if from != to and model.uses_word(to) {
    expect course.rename(:word, old_name, new_name) fails :name_in_use
    return
  }

  expect course.rename(:word, old_name, new_name) == model.passages_with(from)
  model.replace_words(word => if word.form == from { ModelWord { ..word, form: to } } else { word })
  if model.word_lessons.swap_remove(from) is some(some(lesson)) { model.word_lessons[to] = lesson }
}

fn rename_topic(edit course: Course, edit model: Model, from: Topic, to: Topic, typing: Typing) {
  (old_name, new_name) = (typing.typed(from.text()), typing.reversed().typed(to.text()))
  if not model.uses_topic(from) {
    expect course.rename(:topic, old_name, new_name) fails :old_name_not_in_use
    return
  }

  if from != to and model.uses_topic(to) {
    expect course.rename(:topic, old_name, new_name) fails :name_in_use
    return
  }

  expect course.rename(:topic, old_name, new_name) == model.passages_with_topic(from)
  model.replace_words(word => {
    ModelWord { ..word, topics: word.topics.map(topic => if topic == from { to } else { topic }) }
  })

  if model.topic_lessons.swap_remove(from) is some(some(lesson)) {
    model.topic_lessons[to] = lesson
  }
}

fn take_step(edit course: Course, edit model: Model, step: Step, typing: Typing) {
  match step {
    :add(passage) => {
      expect add(edit course, passage, typing, []) == model.passages.size
      model.add(passage)
    }
    :add_with_bad_tag(passage) => {
      expect add(edit course, passage, typing, [
        TaggedWord { dictionary_form: typing.typed(" "), grammar: [] },
      ]) fails BadPassage.bad_tag(_)
    }
    :move_word(form, choice) => {
      to = choice.map(at => lessons[at])
      expect move(edit course, :word, typing.typed(form.text()), to) == model.passages_with(form)
      model.word_lessons[form] = to
    }
    :move_with_zero_byte(form, choice) => {
      name = typing.typed("{form.text()}\u{0}")
      expect move(edit course, :word, name, choice.map(at => lessons[at])) fails :zero_byte
    }
    :move_topic(topic, choice) =>
      move_topic(edit course, edit model, topic, typing, choice.map(at => lessons[at]))
    :move_all_topics(choice) => {
      for topic in Topic.all {
        move_topic(edit course, edit model, topic, typing, lessons[choice])
      }
    }
    :assign(number, _, _) if model.passages.get(number) is none => {
      expect course.assign(number, 1, 0) fails NoSuchPassage { .. }
    }
    :assign(number, choice, allowed) => {
      lesson = lessons[choice]
      allowance = allowances[allowed]
      expect course.assign(number, lesson, allowance)
        == model.footnotes(model.passages[number], lesson).size
      model.assignments.retain(assigned => assigned.number != number)
      model.assignments.push(ModelAssignment { number, lesson, allowance })
    }
    :unassign(number) if model.passages.get(number) is none => {
      expect course.unassign(number) fails NoSuchPassage { .. }
    }
    :unassign(number) => {
      course.unassign(number)
      model.assignments.retain(assigned => assigned.number != number)
    }
    :rename_word(from, to) => rename_word(edit course, edit model, from, to, typing)
    :rename_topic(from, to) => rename_topic(edit course, edit model, from, to, typing)
  }
}

fn expect_same_footnotes(course: Course, model: Model, number: Int, lesson: Int) {
  passage = model.passages[number]
  notes = course.footnotes(number, lesson)
  expect notes.map(note => note.position) == model.footnotes(passage, lesson)
  for note in notes {
    word = passage.words[note.position]
    new_topics =
      Topic.all.filter(topic => word.topics.has(topic) and not model.has_topic(topic, lesson))
    expect note.dictionary_form == word.form.text()
    expect note.is_new_word == not model.has_word(word.form, lesson)
    expect note.new_grammar == new_topics.map(topic => topic.text()).sorted()
  }
}

fn expect_same_advice(course: Course, model: Model, lesson: Int, allowance: u32) {
  readings = course.suitable_passages(lesson, allowance)
  expect readings.map(reading => (Int(reading.passage), Int(reading.footnote_count)))
    == model.suitable(lesson, allowance)

  suggestion = course.next_word(lesson, allowance).map(next => {
    gain: (Int, Int, Int) =
      (next.gain.passages_opened, next.gain.footnotes_removed, next.gain.passages_with_word)
    (next.dictionary_form, gain)
  })

  expect suggestion == model.next_word(lesson, allowance)
}

fn expect_same_sheet(course: Course, model: Model, request: Request) {
  Request { lesson, max_footnotes, min_length, max_total_length } = request
  expect course.reading_sheet(lesson, max_footnotes, min_length, max_total_length)
    == model.sheet(request)
}

test "a course agrees with the model" (steps: Steps) {
  var course = Course.new(), model = Model {}
  for (step, typing) in steps {
    take_step(edit course, edit model, step, typing)
    for number, passage in model.passages {
      expect course.first_lesson(number) == model.first_lesson(passage)
    }

    expect course.assigned_readings() == model.assigned_readings()
  }

  for lesson in lessons + [0] {
    for number in 0..model.passages.size { expect_same_footnotes(course, model, number, lesson) }
    for allowance in allowances { expect_same_advice(course, model, lesson, allowance) }
  }
}

// Random steps seldom make a sheet of several passages. So this course has many short passages, and
// most of its items are in the sheet's lesson.
test "a busy lesson's sheets agree with the model" (seed: u64) {
  var rng = random.new(seed), course = Course.new(), model = Model {}, steps = List<Step>()
  choices: List<LessonChoice?> = [none, 2, 3, 3, 3, 3, 3, 3, 3, 4]
  for form in Form.all {
    steps.push(:move_word(form, choices[rng.below(choices.size)]))
  }

  for topic in Topic.all {
    steps.push(:move_topic(topic, choices[rng.below(choices.size)]))
  }

  for _ in 0..12 {
    words = List.filled_by(1 + rng.below(4), _ => {
      topics = List.filled_by(rng.below(3), _ => Topic.all[rng.below(Topic.all.size)])
      ModelWord { form: Form.all[rng.below(Form.all.size)], topics }
    })

    steps.push(:add(ModelPassage { words }))
  }

  for _ in 0..rng.below(4) {
    steps.push(:assign(rng.below(6), 2 + rng.below(3), rng.below(5)))
  }

  for step in steps { take_step(edit course, edit model, step, Typing {}) }

  for max_total_length in [u64(rng.below(6)), u64(rng.below(16)), u64.max_value()] {
    expect_same_sheet(course, model, Request {
      lesson: lessons[3],
      max_footnotes: u32(rng.below(4)),
      min_length: u64(rng.below(4)),
      max_total_length,
    })
  }
}

// Random steps soon use every name, and then each rename is refused. So these add only a few words,
// and often unteach an item, which frees its name.
fn renaming_step(edit rng: random.Rng) -> Step {
  choices: List<LessonChoice?> = [none, none, 2, 3]
  forms = List.filled_by(2, _ => Form.all[rng.below(Form.all.size)])
  topics = List.filled_by(2, _ => Topic.all[rng.below(Topic.all.size)])
  match rng.below(10) {
    0 => :add(ModelPassage { words: [ModelWord { form: forms[0], topics }] })
    1 => :assign(rng.below(3), 2 + rng.below(2), rng.below(2))
    2 | 3 => :move_word(forms[0], choices[rng.below(choices.size)])
    4 | 5 => :move_topic(topics[0], choices[rng.below(choices.size)])
    6 | 7 => :rename_word(forms[0], forms[1])
    else => :rename_topic(topics[0], topics[1])
  }
}

test "a course that's often renamed agrees with the model" (seed: u64) {
  var rng = random.new(seed), course = Course.new(), model = Model {}
  for _ in 0..30 {
    take_step(edit course, edit model, renaming_step(edit rng), Typing {})
    expect course.assigned_readings() == model.assigned_readings()
    for number, passage in model.passages {
      expect course.first_lesson(number) == model.first_lesson(passage)
      expect_same_footnotes(course, model, number, lessons[2])
    }

    expect_same_advice(course, model, lessons[2], 0)
    request = Request { lesson: lessons[3], max_footnotes: 1, min_length: 0, max_total_length: 9 }
    expect_same_sheet(course, model, request)
  }
}

// This compares the library with itself, so it doesn't depend on how the model reads a passage.
test "a passage that's added again reads like the first, whatever came between" (seed: u64) {
  var rng = random.new(seed), course = Course.new(), model = Model {}
  for _ in 0..30 {
    take_step(edit course, edit model, renaming_step(edit rng), Typing {})
    for number, original in model.originals {
      var longer = copy course
      again = add(edit longer, original, Typing {}, [])
      expect longer.first_lesson(again) == longer.first_lesson(number)
      for lesson in lessons {
        expect longer.footnotes(again, lesson) == longer.footnotes(number, lesson)
      }
    }
  }
}
