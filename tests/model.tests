// Compares the library with a slow model that's written from the spec's words. The model keeps no
// index, and finds the next word by trying each one. Only the library sees the invisible characters
// and the odd white space in a step's names, so they mustn't change any answer.

import random
import ../readiness { Course, NoSuchPassage }
import ../core/assignments { AssignedReading }
import ../core/catalog { Item, Kind }
import ../core/setting { Request }
import ../core/sheet { Sheet, SheetPassage, UnpractisedItem }
import ../core/tagging { BadPassage, TaggedWord }
import ./support/gaps { Gap, with_gaps }
import ./support/marks { Marks, with_marks }

// There are few of each, so that random steps often meet.
type Form = logos | theos | kai | ou_me

// There are enough for a participle. Two begin alike, and one has the name of a word.
type Topic = dative | plural | aorist | passive | third_declension_i | third_declension_u | kai

fn Form.item(self) -> Item { Item { kind: :word, name: @name.replace("_", " ") } }
fn Topic.item(self) -> Item { Item { kind: :topic, name: @name.replace("_", " ") } }

// How a step's names are typed.
data Typing { marks: Marks = [], gap: Gap = [0] }

fn Typing.typed(self, name: Str) -> Text { with_marks(with_gaps(name, @gap), @marks) }

fn Typing.reversed(self) -> Typing { Typing { marks: @marks.reversed(), gap: @gap.reversed() } }

// These are in order, and include the lowest and the highest that a caller can pass.
const lessons: List<Int> = [Int.min_value(), -1, 1, 2, Int.max_value()]
type LessonChoice = Int where 0 <= it < 5

const allowances: List<u32> = [0, 1, 2, 5, u32.max_value()]
type AllowanceChoice = Int where 0 <= it < 5

// Some of these are past the last passage, or before the first.
type PassageChoice = Int where -1 <= it < 6

data StepWord { form: Form, topics: List<Topic> } where topics.size <= 9
data StepPassage { words: List<StepWord> } where 1 <= words.size <= 10

fn StepPassage.for_model(self) -> ModelPassage {
  @words.map(word => ModelWord {
    form: word.form.item(),
    topics: word.topics.map(topic => topic.item()),
  })
}

type Step =
  | add(StepPassage)
  | add_with_bad_tag(StepPassage)
  | move_word(Form, LessonChoice?)
  | move_with_zero_byte(Form, LessonChoice?)
  | move_topic(Topic, LessonChoice?)
  | move_all_topics(LessonChoice)  // Without this, few words with many topics would get known.
  | assign(PassageChoice, LessonChoice, AllowanceChoice)
  | unassign(PassageChoice)
  | rename_word(Form, Form)
  | rename_topic(Topic, Topic)

type Steps = List<(Step, Typing)> where it.size <= 30

data ModelWord { form: Item, topics: List<Item> }

type ModelPassage = List<ModelWord>

data ModelAssignment { number: Int, lesson: Int, allowance: u32 }

data Model {
  passages: List<ModelPassage> = [],

  // The same passages, with the names that they came with.
  originals: List<ModelPassage> = [],
  plan: Map<Item, Int> = Map(),
  assignments: List<ModelAssignment> = [],
}

fn ModelWord.has(self, item: Item) -> Bool { @form == item or @topics.has(item) }

fn Model.has_taught(self, item: Item, lesson: Int) -> Bool {
  @plan.get(item) is some(taught) and taught <= lesson
}

fn is_same_word(a: ModelWord, b: ModelWord) -> Bool {
  a.form == b.form and a.topics.all(topic => b.has(topic)) and b.topics.all(topic => a.has(topic))
}

fn Model.knows(self, word: ModelWord, lesson: Int) -> Bool {
  @has_taught(word.form, lesson) and word.topics.all(topic => @has_taught(topic, lesson))
}

fn Model.footnotes(self, passage: ModelPassage, lesson: Int) -> List<Int> {
  var positions = List<Int>()
  for position, word in passage {
    is_noted = positions.any(earlier => is_same_word(passage[earlier], word))
    if not @knows(word, lesson) and not is_noted { positions.push(position) }
  }

  positions
}

fn Model.first_lesson(self, passage: ModelPassage) -> Int? {
  for lesson in lessons {
    if @footnotes(passage, lesson).is_empty() { return lesson }
  }

  none
}

// Returns the number of each suitable passage, and how many footnotes it has.
fn Model.suitable(self, lesson: Int, allowance: Int) -> List<(Int, Int)> {
  var found = List<(Int, Int)>()
  for count in 0..=min(allowance, @passages.map(passage => passage.size).max() else 0) {
    for number, passage in @passages {
      if @footnotes(passage, lesson).size == count { found.push((number, count)) }
    }
  }

  found
}

fn Model.all_footnotes(self, lesson: Int) -> Int {
  @passages.sum(passage => @footnotes(passage, lesson).size)
}

fn Model.passages_with(self, item: Item) -> Int {
  @passages.count(passage => passage.any(word => word.has(item)))
}

fn Model.is_in_use(self, item: Item) -> Bool { @passages_with(item) > 0 or @plan.has(item) }

// A name that an earlier passage came with means whatever is now in its place there.
fn Model.add(edit self, passage: ModelPassage) {
  var meanings = Map<Item, Item>()
  for number, original in @originals {
    for position, word in original {
      now = @passages[number][position]
      meanings[word.form] = now.form
      for at, topic in word.topics { meanings[topic] = now.topics[at] }
    }
  }

  @passages.push(with_names(passage, item => meanings.get(item) else item))
  @originals.push(passage)
}

fn Model.move(edit self, item: Item, to: Int?) {
  if to is some(lesson) { @plan[item] = lesson } else { @plan.swap_remove(item) }
}

// The model has no ids, so it writes the new name into every passage and lesson that had the old.
fn Model.rename(edit self, from: Item, to: Item) {
  @passages =
    @passages.map(passage => with_names(passage, item => if item == from { to } else { item }))
  if @plan.swap_remove(from) is some(lesson) { @plan[to] = lesson }
}

fn with_names(passage: ModelPassage, new_name: fn(Item) -> Item) -> ModelPassage {
  passage.map(word => ModelWord { form: new_name(word.form), topics: word.topics.map(new_name) })
}

fn Model.next_word(self, lesson: Int, allowance: Int) -> (Text, (Int, Int, Int))? {
  var best: (Text, (Int, Int, Int))? = none
  for word in @passages.flat_map(passage => passage) {
    if @has_taught(word.form, lesson) { continue }
    var after = copy self
    after.move(word.form, lesson)
    gain = (
      after.suitable(lesson, allowance).size - @suitable(lesson, allowance).size,
      @all_footnotes(lesson) - after.all_footnotes(lesson),
      @passages_with(word.form),
    )

    if best is some((_, best_gain)) and gain <= best_gain { continue }
    best = (word.form.name, gain)
  }

  best
}

fn Model.assigned_readings(self) -> List<AssignedReading> {
  var readings = List<AssignedReading>()
  for lesson in lessons {
    for number, passage in @passages {
      assigned =
        @assignments.first_where(it => it.number == number and it.lesson == lesson) else continue
      needed = @footnotes(passage, lesson).size
      readings.push(AssignedReading {
        passage: number,
        lesson,
        max_footnotes: assigned.allowance,
        footnote_count: needed,
        is_within_allowance: needed <= assigned.allowance,
      })
    }
  }

  readings
}

fn Model.items(self, lesson: Int) -> List<Item> {
  taught = @plan.keys().filter(item => @plan.get(item) == lesson).sorted_by(item => item.name[..])
  taught.filter(item => item.kind == :word) + taught.filter(item => item.kind == :topic)
}

fn Model.practises(self, number: Int, item: Item, lesson: Int) -> Bool {
  @passages[number].any(word => word.has(item) and @knows(word, lesson))
}

fn Model.length(self, number: Int) -> Int { @passages[number].size }

// Returns a passage as it would be if it came next on a sheet.
fn Model.entry(self, number: Int, entries: [SheetPassage], lesson: Int) -> SheetPassage {
  SheetPassage {
    passage: number,
    footnote_count: @footnotes(@passages[number], lesson).size,
    is_assigned: @assignments.any(assigned => assigned.number == number),
    new_items: @left_by(entries, lesson).filter(item => @practises(number, item, lesson)),
  }
}

fn Model.left_by(self, entries: [SheetPassage], lesson: Int) -> List<Item> {
  @items(lesson).filter(item => not entries.any(entry => @practises(entry.passage, item, lesson)))
}

fn Model.sheet(self, request: Request) -> Sheet {
  lesson = request.lesson
  var entries = List<SheetPassage>()
  for reading in @assigned_readings() {
    if reading.lesson == lesson { entries.push(@entry(reading.passage, entries, lesson)) }
  }

  eligible = @suitable(lesson, request.max_footnotes).map(found => found.0).filter(number => {
    @assignments.all(assigned => assigned.number != number)
      and @length(number) >= request.min_length
  })

  loop {
    total_length = entries.sum(entry => @length(entry.passage))
    var choices = eligible
      .filter(number => total_length + @length(number) <= request.max_total_length)
      .map(number => @entry(number, entries, lesson))

    // Each sort keeps the order of its ties, so the last one matters most.
    choices.sort_by(entry => entry.passage)
    choices.sort_by(entry => @length(entry.passage))
    choices.sort_by(entry => entry.footnote_count)
    choices.sort_by(entry => -entry.new_items.size)
    if choices.first() is some(best) and best.new_items.size > 0 {
      entries.push(best)
      continue
    }

    unpractised = @left_by(entries, lesson).map(item => {
      eligible_passages = eligible.count(number => @practises(number, item, lesson))
      UnpractisedItem { item, eligible_passages }
    })

    return Sheet { passages: entries, total_length, unpractised }
  }
}

// Adds a passage's words, followed by `ending`.
fn add(edit course: Course, passage: ModelPassage, typing: Typing, ending: [TaggedWord]) -> Int {
  forms = passage.map(word => typing.typed(word.form.name))
  names = passage.map(word => word.topics.map(topic => typing.typed(topic.name)))
  topics = names.map(grammar => grammar.map(name => name.bytes))
  var words = List<TaggedWord>()
  for at, form in forms {
    words.push(TaggedWord { dictionary_form: form, grammar: topics[at] })
  }

  words.extend(ending)
  course.add_passage(words)
}

fn teach_or_unteach(edit course: Course, kind: Kind, name: Str, to: Int?) -> Int {
  if to is some(lesson) { course.teach(kind, name, lesson) } else { course.unteach(kind, name) }
}

fn move(edit course: Course, edit model: Model, item: Item, choice: LessonChoice?, typing: Typing) {
  to = choice.map(at => lessons[at])
  expect teach_or_unteach(edit course, item.kind, typing.typed(item.name), to)
    == model.passages_with(item)
  model.move(item, to)
}

fn rename(edit course: Course, edit model: Model, from: Item, to: Item, typing: Typing) {
  (old_name, new_name) = (typing.typed(from.name), typing.reversed().typed(to.name))
  if not model.is_in_use(from) {
    expect course.rename(from.kind, old_name, new_name) fails :old_name_not_in_use
  } else if from != to and model.is_in_use(to) {
    expect course.rename(from.kind, old_name, new_name) fails :name_in_use
  } else {
    expect course.rename(from.kind, old_name, new_name) == model.passages_with(from)
    model.rename(from, to)
  }
}

fn take_step(edit course: Course, edit model: Model, step: Step, typing: Typing) {
  match step {
    :add(passage) => {
      expect add(edit course, passage.for_model(), typing, []) == model.passages.size
      model.add(passage.for_model())
    }
    :add_with_bad_tag(passage) => {
      expect add(edit course, passage.for_model(), typing, [
        TaggedWord { dictionary_form: typing.typed(" "), grammar: [] },
      ]) fails BadPassage.bad_tag(_)
    }
    :move_word(form, choice) => move(edit course, edit model, form.item(), choice, typing)
    :move_with_zero_byte(form, choice) => {
      name = typing.typed("{form.item().name}\u{0}")
      expect teach_or_unteach(
        edit course,
        :word,
        name,
        choice.map(at => lessons[at]),
      ) fails :zero_byte
    }
    :move_topic(topic, choice) => move(edit course, edit model, topic.item(), choice, typing)
    :move_all_topics(choice) => {
      for topic in Topic.all { move(edit course, edit model, topic.item(), choice, typing) }
    }
    :assign(number, _, _) if model.passages.get(number) is none => {
      expect course.assign(number, 1, 0) fails NoSuchPassage { .. }
    }
    :assign(number, choice, allowed) => {
      lesson = lessons[choice]
      allowance = allowances[allowed]
      expect course.assign(number, lesson, allowance)
        == model.footnotes(model.passages[number], lesson).size
      model.assignments.retain(assigned => assigned.number != number)
      model.assignments.push(ModelAssignment { number, lesson, allowance })
    }
    :unassign(number) if model.passages.get(number) is none => {
      expect course.unassign(number) fails NoSuchPassage { .. }
    }
    :unassign(number) => {
      course.unassign(number)
      model.assignments.retain(assigned => assigned.number != number)
    }
    :rename_word(from, to) => rename(edit course, edit model, from.item(), to.item(), typing)
    :rename_topic(from, to) => rename(edit course, edit model, from.item(), to.item(), typing)
  }
}

fn expect_same_footnotes(course: Course, model: Model, number: Int, lesson: Int) {
  passage = model.passages[number]
  notes = course.footnotes(number, lesson)
  expect notes.map(note => note.position) == model.footnotes(passage, lesson)
  for note in notes {
    word = passage[note.position]
    new_topics = Set.of(word.topics).keys().filter(topic => not model.has_taught(topic, lesson))
    expect note.dictionary_form == word.form.name
    expect note.is_new_word == not model.has_taught(word.form, lesson)
    expect note.new_grammar == new_topics.map(topic => topic.name).sorted()
  }
}

fn expect_same_advice(course: Course, model: Model, lesson: Int, allowance: u32) {
  readings = course.suitable_passages(lesson, allowance)
  expect readings.map(reading => (Int(reading.passage), Int(reading.footnote_count)))
    == model.suitable(lesson, allowance)

  suggestion = course.next_word(lesson, allowance).map(next => {
    gain: (Int, Int, Int) =
      (next.gain.passages_opened, next.gain.footnotes_removed, next.gain.passages_with_word)
    (next.dictionary_form, gain)
  })

  expect suggestion == model.next_word(lesson, allowance)
}

fn expect_same_sheet(course: Course, model: Model, request: Request) {
  Request { lesson, max_footnotes, min_length, max_total_length } = request
  expect course.reading_sheet(lesson, max_footnotes, min_length, max_total_length)
    == model.sheet(request)
}

test "a course agrees with the model" (steps: Steps) {
  var course = Course.new(), model = Model {}
  for (step, typing) in steps {
    take_step(edit course, edit model, step, typing)
    for number, passage in model.passages {
      expect course.first_lesson(number) == model.first_lesson(passage)
    }

    expect course.assigned_readings() == model.assigned_readings()
  }

  for lesson in lessons + [0] {
    for number in 0..model.passages.size { expect_same_footnotes(course, model, number, lesson) }
    for allowance in allowances { expect_same_advice(course, model, lesson, allowance) }
  }
}

// Random steps seldom make a sheet of several passages. So this course has many short passages, and
// most of its items are in the sheet's lesson.
test "a busy lesson's sheets agree with the model" (seed: u64) {
  var rng = random.new(seed), course = Course.new(), model = Model {}, steps = List<Step>()
  choices: List<LessonChoice?> = [none, 2, 3, 3, 3, 3, 3, 3, 3, 4]
  for form in Form.all {
    steps.push(:move_word(form, choices[rng.below(choices.size)]))
  }

  for topic in Topic.all {
    steps.push(:move_topic(topic, choices[rng.below(choices.size)]))
  }

  for _ in 0..12 {
    words = List.filled_by(1 + rng.below(4), _ => {
      topics = List.filled_by(rng.below(3), _ => Topic.all[rng.below(Topic.all.size)])
      StepWord { form: Form.all[rng.below(Form.all.size)], topics }
    })

    steps.push(:add(StepPassage { words }))
  }

  for _ in 0..rng.below(4) {
    steps.push(:assign(rng.below(6), 2 + rng.below(3), rng.below(5)))
  }

  for step in steps { take_step(edit course, edit model, step, Typing {}) }

  for max_total_length in [u64(rng.below(6)), u64(rng.below(16)), u64.max_value()] {
    expect_same_sheet(course, model, Request {
      lesson: lessons[3],
      max_footnotes: u32(rng.below(4)),
      min_length: u64(rng.below(4)),
      max_total_length,
    })
  }
}

// Random steps soon use every name, and then each rename is refused. So these add only a few words,
// and often unteach an item, which frees its name.
fn renaming_step(edit rng: random.Rng) -> Step {
  choices: List<LessonChoice?> = [none, none, 2, 3]
  forms = List.filled_by(2, _ => Form.all[rng.below(Form.all.size)])
  topics = List.filled_by(2, _ => Topic.all[rng.below(Topic.all.size)])
  match rng.below(10) {
    0 => :add(StepPassage { words: [StepWord { form: forms[0], topics }] })
    1 => :assign(rng.below(3), 2 + rng.below(2), rng.below(2))
    2 | 3 => :move_word(forms[0], choices[rng.below(choices.size)])
    4 | 5 => :move_topic(topics[0], choices[rng.below(choices.size)])
    6 | 7 => :rename_word(forms[0], forms[1])
    else => :rename_topic(topics[0], topics[1])
  }
}

test "a course that's often renamed agrees with the model" (seed: u64) {
  var rng = random.new(seed), course = Course.new(), model = Model {}
  for _ in 0..30 {
    take_step(edit course, edit model, renaming_step(edit rng), Typing {})
    expect course.assigned_readings() == model.assigned_readings()
    for number, passage in model.passages {
      expect course.first_lesson(number) == model.first_lesson(passage)
      expect_same_footnotes(course, model, number, lessons[2])
    }

    expect_same_advice(course, model, lessons[2], 0)
    request = Request { lesson: lessons[3], max_footnotes: 1, min_length: 0, max_total_length: 9 }
    expect_same_sheet(course, model, request)
  }
}

// This compares the library with itself, so it doesn't depend on how the model reads a passage.
test "a passage that's added again reads like the first, whatever came between" (seed: u64) {
  var rng = random.new(seed), course = Course.new(), model = Model {}
  for _ in 0..30 {
    take_step(edit course, edit model, renaming_step(edit rng), Typing {})
    for number, original in model.originals {
      var longer = copy course
      again = add(edit longer, original, Typing {}, [])
      expect longer.first_lesson(again) == longer.first_lesson(number)
      for lesson in lessons {
        expect longer.footnotes(again, lesson) == longer.footnotes(number, lesson)
      }
    }
  }
}
