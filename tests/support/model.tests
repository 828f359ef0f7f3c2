// A slow model of the library, written from the spec's words. It keeps no index, and finds the next
// word by trying each one. It uses the library's plain data types, and none of its code.

import /core/assignments { AssignedReading }
import /core/catalog { Item }
import /core/setting { Request }
import /core/sheet { Sheet, SheetPassage, UnpractisedItem }

// The only lessons that the model can teach in. They're in order, and include the lowest and the
// highest that a caller can pass.
pub const lessons: List<Int> = [Int.min_value(), -1, 1, 2, Int.max_value()]

pub data ModelWord { form: Item, topics: List<Item> }

pub type ModelPassage = List<ModelWord>

pub data ModelAssignment { number: Int, lesson: Int, allowance: u32 }

pub data Model {
  passages: List<ModelPassage> = [],

  // The same passages, with the names that they came with.
  originals: List<ModelPassage> = [],
  plan: Map<Item, Int> = Map(),
  assignments: List<ModelAssignment> = [],
}

fn ModelWord.has(self, item: Item) -> Bool { @form == item or @topics.has(item) }

pub fn Model.has_taught(self, item: Item, lesson: Int) -> Bool {
  @plan.get(item) is some(taught) and taught <= lesson
}

fn is_same_word(a: ModelWord, b: ModelWord) -> Bool {
  a.form == b.form and a.topics.all(topic => b.has(topic)) and b.topics.all(topic => a.has(topic))
}

fn Model.knows(self, word: ModelWord, lesson: Int) -> Bool {
  @has_taught(word.form, lesson) and word.topics.all(topic => @has_taught(topic, lesson))
}

pub fn Model.footnotes(self, passage: ModelPassage, lesson: Int) -> List<Int> {
  var positions = List<Int>()
  for position, word in passage {
    is_noted = positions.any(earlier => is_same_word(passage[earlier], word))
    if not @knows(word, lesson) and not is_noted { positions.push(position) }
  }

  positions
}

pub fn Model.first_lesson(self, passage: ModelPassage) -> Int? {
  for lesson in lessons {
    if @footnotes(passage, lesson).is_empty() { return lesson }
  }

  none
}

// Returns the number of each suitable passage, and how many footnotes it has.
pub fn Model.suitable(self, lesson: Int, allowance: Int) -> List<(Int, Int)> {
  var found = List<(Int, Int)>()
  for count in 0..=min(allowance, @passages.map(passage => passage.size).max() else 0) {
    for number, passage in @passages {
      if @footnotes(passage, lesson).size == count { found.push((number, count)) }
    }
  }

  found
}

fn Model.all_footnotes(self, lesson: Int) -> Int {
  @passages.sum(passage => @footnotes(passage, lesson).size)
}

pub fn Model.passages_with(self, item: Item) -> Int {
  @passages.count(passage => passage.any(word => word.has(item)))
}

pub fn Model.is_in_use(self, item: Item) -> Bool { @passages_with(item) > 0 or @plan.has(item) }

// A name that an earlier passage came with means whatever is now in its place there.
pub fn Model.add(edit self, passage: ModelPassage) {
  var meanings = Map<Item, Item>()
  for number, original in @originals {
    for position, word in original {
      now = @passages[number][position]
      meanings[word.form] = now.form
      for at, topic in word.topics { meanings[topic] = now.topics[at] }
    }
  }

  @passages.push(with_names(passage, item => meanings.get(item) else item))
  @originals.push(passage)
}

pub fn Model.move(edit self, item: Item, to: Int?) {
  if to is some(lesson) { @plan[item] = lesson } else { @plan.swap_remove(item) }
}

// The model has no ids, so it writes the new name into every passage and lesson that had the old.
pub fn Model.rename(edit self, from: Item, to: Item) {
  @passages =
    @passages.map(passage => with_names(passage, item => if item == from { to } else { item }))
  if @plan.swap_remove(from) is some(lesson) { @plan[to] = lesson }
}

fn with_names(passage: ModelPassage, new_name: fn(Item) -> Item) -> ModelPassage {
  passage.map(word => ModelWord { form: new_name(word.form), topics: word.topics.map(new_name) })
}

pub fn Model.next_word(self, lesson: Int, allowance: Int) -> (Text, (Int, Int, Int))? {
  var best: (Text, (Int, Int, Int))? = none
  for word in @passages.flat_map(passage => passage) {
    if @has_taught(word.form, lesson) { continue }
    var after = copy self
    after.move(word.form, lesson)
    gain = (
      after.suitable(lesson, allowance).size - @suitable(lesson, allowance).size,
      @all_footnotes(lesson) - after.all_footnotes(lesson),
      @passages_with(word.form),
    )

    if best is some((_, best_gain)) and gain <= best_gain { continue }
    best = (word.form.name, gain)
  }

  best
}

pub fn Model.assigned_readings(self) -> List<AssignedReading> {
  var readings = List<AssignedReading>()
  for lesson in lessons {
    for number, passage in @passages {
      assigned =
        @assignments.first_where(it => it.number == number and it.lesson == lesson) else continue
      needed = @footnotes(passage, lesson).size
      readings.push(AssignedReading {
        passage: number,
        lesson,
        max_footnotes: assigned.allowance,
        footnote_count: needed,
        is_within_allowance: needed <= assigned.allowance,
      })
    }
  }

  readings
}

fn Model.items(self, lesson: Int) -> List<Item> {
  taught = @plan.keys().filter(item => @plan.get(item) == lesson).sorted_by(item => item.name[..])
  taught.filter(item => item.kind == :word) + taught.filter(item => item.kind == :topic)
}

fn Model.practises(self, number: Int, item: Item, lesson: Int) -> Bool {
  @passages[number].any(word => word.has(item) and @knows(word, lesson))
}

fn Model.length(self, number: Int) -> Int { @passages[number].size }

// Returns a passage as it would be if it came next on a sheet.
fn Model.entry(self, number: Int, entries: [SheetPassage], lesson: Int) -> SheetPassage {
  SheetPassage {
    passage: number,
    footnote_count: @footnotes(@passages[number], lesson).size,
    is_assigned: @assignments.any(assigned => assigned.number == number),
    new_items: @left_by(entries, lesson).filter(item => @practises(number, item, lesson)),
  }
}

fn Model.left_by(self, entries: [SheetPassage], lesson: Int) -> List<Item> {
  @items(lesson).filter(item => not entries.any(entry => @practises(entry.passage, item, lesson)))
}

pub fn Model.sheet(self, request: Request) -> Sheet {
  lesson = request.lesson
  var entries = List<SheetPassage>()
  for reading in @assigned_readings() {
    if reading.lesson == lesson { entries.push(@entry(reading.passage, entries, lesson)) }
  }

  eligible = @suitable(lesson, request.max_footnotes).map(found => found.0).filter(number => {
    @assignments.all(assigned => assigned.number != number)
      and @length(number) >= request.min_length
  })

  loop {
    total_length = entries.sum(entry => @length(entry.passage))
    var choices = eligible
      .filter(number => total_length + @length(number) <= request.max_total_length)
      .map(number => @entry(number, entries, lesson))

    // Each sort keeps the order of its ties, so the last one matters most.
    choices.sort_by(entry => entry.passage)
    choices.sort_by(entry => @length(entry.passage))
    choices.sort_by(entry => entry.footnote_count)
    choices.sort_by(entry => -entry.new_items.size)
    if choices.first() is some(best) and best.new_items.size > 0 {
      entries.push(best)
      continue
    }

    unpractised = @left_by(entries, lesson).map(item => {
      eligible_passages = eligible.count(number => @practises(number, item, lesson))
      UnpractisedItem { item, eligible_passages }
    })

    return Sheet { passages: entries, total_length, unpractised }
  }
}
