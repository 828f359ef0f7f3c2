// Takes a step in both the library and the model, and expects the call to return what the model
// says. Only the library sees the invisible characters and the odd white space in a step's names,
// so they mustn't change any answer.

import /readiness { Course, NoSuchPassage }
import /core/catalog { Item, Kind }
import /core/tagging { BadPassage, TaggedWord }
import ./gaps { Gap, with_gaps }
import ./marks { Marks, with_marks }
import ./model { Model, ModelAssignment, ModelPassage, ModelWord, lessons }

// There are few of each, so that random steps often meet.
pub type Form = logos | theos | kai | ou_me

// There are enough for a participle. Two begin alike, and one has the name of a word.
pub type Topic = dative | plural | aorist | passive | third_declension_i | third_declension_u | kai

fn Form.item(self) -> Item { Item { kind: :word, name: @name.replace("_", " ") } }
fn Topic.item(self) -> Item { Item { kind: :topic, name: @name.replace("_", " ") } }

// How a step's names are typed.
pub data Typing { marks: Marks = [], gap: Gap = [0] }

fn Typing.typed(self, name: Str) -> Text { with_marks(with_gaps(name, @gap), @marks) }

fn Typing.reversed(self) -> Typing { Typing { marks: @marks.reversed(), gap: @gap.reversed() } }

// A position in the model's `lessons`.
pub type LessonChoice = Int where 0 <= it < 5

pub const allowances: List<u32> = [0, 1, 2, 5, u32.max_value()]
pub type AllowanceChoice = Int where 0 <= it < 5

// Some of these are past the last passage, or before the first.
pub type PassageChoice = Int where -1 <= it < 6

pub data StepWord { form: Form, topics: List<Topic> } where topics.size <= 9
pub data StepPassage { words: List<StepWord> } where 1 <= words.size <= 10

fn StepPassage.for_model(self) -> ModelPassage {
  @words.map(word => ModelWord {
    form: word.form.item(),
    topics: word.topics.map(topic => topic.item()),
  })
}

pub type Step =
  | add(StepPassage)
  | add_with_bad_tag(StepPassage)
  | move_word(Form, LessonChoice?)
  | move_with_zero_byte(Form, LessonChoice?)
  | move_topic(Topic, LessonChoice?)
  | move_all_topics(LessonChoice)  // Without this, few words with many topics would get known.
  | assign(PassageChoice, LessonChoice, AllowanceChoice)
  | unassign(PassageChoice)
  | rename_word(Form, Form)
  | rename_topic(Topic, Topic)

pub type Steps = List<(Step, Typing)> where it.size <= 30

// Adds a passage's words, followed by `ending`.
pub fn add_typed(
  edit course: Course,
  passage: ModelPassage,
  typing: Typing,
  ending: [TaggedWord],
) -> Int {
  forms = passage.map(word => typing.typed(word.form.name))
  names = passage.map(word => word.topics.map(topic => typing.typed(topic.name)))
  topics = names.map(grammar => grammar.map(name => name.bytes))
  var words = List<TaggedWord>()
  for at, form in forms {
    words.push(TaggedWord { dictionary_form: form, grammar: topics[at] })
  }

  words.extend(ending)
  course.add_passage(words)
}

fn teach_or_unteach(edit course: Course, kind: Kind, name: Str, to: Int?) -> Int {
  if to is some(lesson) { course.teach(kind, name, lesson) } else { course.unteach(kind, name) }
}

fn move(edit course: Course, edit model: Model, item: Item, choice: LessonChoice?, typing: Typing) {
  to = choice.map(at => lessons[at])
  expect teach_or_unteach(edit course, item.kind, typing.typed(item.name), to)
    == model.passages_with(item)
  model.move(item, to)
}

fn rename(edit course: Course, edit model: Model, from: Item, to: Item, typing: Typing) {
  (old_name, new_name) = (typing.typed(from.name), typing.reversed().typed(to.name))
  if not model.is_in_use(from) {
    expect course.rename(from.kind, old_name, new_name) fails :old_name_not_in_use
  } else if from != to and model.is_in_use(to) {
    expect course.rename(from.kind, old_name, new_name) fails :name_in_use
  } else {
    expect course.rename(from.kind, old_name, new_name) == model.passages_with(from)
    model.rename(from, to)
  }
}

pub fn take_step(edit course: Course, edit model: Model, step: Step, typing: Typing) {
  match step {
    :add(passage) => {
      expect add_typed(edit course, passage.for_model(), typing, []) == model.passages.size
      model.add(passage.for_model())
    }
    :add_with_bad_tag(passage) => {
      expect add_typed(edit course, passage.for_model(), typing, [
        TaggedWord { dictionary_form: typing.typed(" "), grammar: [] },
      ]) fails BadPassage.bad_tag(_)
    }
    :move_word(form, choice) => move(edit course, edit model, form.item(), choice, typing)
    :move_with_zero_byte(form, choice) => {
      name = typing.typed("{form.item().name}\u{0}")
      expect teach_or_unteach(
        edit course,
        :word,
        name,
        choice.map(at => lessons[at]),
      ) fails :zero_byte
    }
    :move_topic(topic, choice) => move(edit course, edit model, topic.item(), choice, typing)
    :move_all_topics(choice) => {
      for topic in Topic.all { move(edit course, edit model, topic.item(), choice, typing) }
    }
    :assign(number, _, _) if model.passages.get(number) is none => {
      expect course.assign(number, 1, 0) fails NoSuchPassage { .. }
    }
    :assign(number, choice, allowed) => {
      lesson = lessons[choice]
      allowance = allowances[allowed]
      expect course.assign(number, lesson, allowance)
        == model.footnotes(model.passages[number], lesson).size
      model.assignments.retain(assigned => assigned.number != number)
      model.assignments.push(ModelAssignment { number, lesson, allowance })
    }
    :unassign(number) if model.passages.get(number) is none => {
      expect course.unassign(number) fails NoSuchPassage { .. }
    }
    :unassign(number) => {
      course.unassign(number)
      model.assignments.retain(assigned => assigned.number != number)
    }
    :rename_word(from, to) => rename(edit course, edit model, from.item(), to.item(), typing)
    :rename_topic(from, to) => rename(edit course, edit model, from.item(), to.item(), typing)
  }
}
