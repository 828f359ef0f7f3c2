// Keeps each passage's first readable lesson up to date as the plan changes.

import ./passage { Passage, has_no_repeats, is_readable }
import ./plan { ItemId, Lesson, Plan, is_reached }

// Passages are numbered from 0, in the order that they were added.
pub type PassageNumber = Size

pub type Index {
  pub readonly plan: Plan,
  pub readonly passages: List<Passage>,
  pub readonly first_lessons: List<Lesson?>,

  // The passages that need each item, so that a move visits no others.
  needed_by: Map<ItemId, List<PassageNumber>>,
}
  claim @first_lessons.size == @passages.size

  // **Rule 3.** A passage is readable from its first lesson on, and at no lesson before it.
  claim every number, passage in @passages {
    is_first_lesson(@first_lessons[number], passage, @plan)
  }

  claim every item: ItemId {
    every number in users_of(@needed_by, item) {
      number < @passages.size and @passages[number].needs.has(item)
    }
  }

  claim every number, passage in @passages {
    every item in passage.needs { users_of(@needed_by, item).has(number) }
  }

  claim every item: ItemId {
    users_of(@needed_by, item).size == @passages.count(passage => passage.needs.has(item))
  }

pub spec fn is_first_lesson(first: Lesson?, passage: Passage, plan: Plan) -> Bool {
  every lesson: Lesson {
    is_reached(first, lesson) == is_readable(passage, plan, lesson)
  }
}

pub proof fn one_first_lesson(a: Lesson?, b: Lesson?, passage: Passage, plan: Plan) {
  require is_first_lesson(a, passage, plan), is_first_lesson(b, passage, plan)

  claim a == b

  if a is some(lesson) { prove is_reached(a, lesson) == is_reached(b, lesson) }
  if b is some(lesson) { prove is_reached(a, lesson) == is_reached(b, lesson) }
}

// None stands for never, which is later than any lesson.
pub spec fn is_no_later(a: Lesson?, b: Lesson?) -> Bool {
  if b is some(lesson) { is_reached(a, lesson) } else { true }
}

fn users_of(needed_by: Map<ItemId, List<PassageNumber>>, item: ItemId) -> [PassageNumber] {
  if needed_by.get(item) is some(numbers) { numbers } else { [] }
}

fn add_user(
  edit needed_by: Map<ItemId, List<PassageNumber>>,
  items: [ItemId],
  user: PassageNumber,
) {
  proved require has_no_repeats(items)

  claim every item: ItemId {
    users_of(needed_by, item).size == users_of(old needed_by, item).size + Int(items.has(item))
  }

  claim every item: ItemId {
    every number: PassageNumber {
      users_of(needed_by, item).has(number)
        == (users_of(old needed_by, item).has(number) or (number == user and items.has(item)))
    }
  }

  for at, needed in items {
    invariant every item: ItemId {
      users_of(needed_by, item).size
        == users_of(old needed_by, item).size + Int(items[..at].has(item))
    }

    invariant every item: ItemId {
      every number: PassageNumber {
        users_of(needed_by, item).has(number)
          == (users_of(old needed_by, item).has(number)
            or (number == user and items[..at].has(item)))
      }
    }

    needed_by.get_or_insert(needed, []).push(user)
  }
}

pub fn Index.new() -> Index {
  claim result.passages.is_empty()
  claim every item: ItemId { result.plan.lesson_of(item) is none }

  Index { plan: Plan.new(), passages: [], first_lessons: [], needed_by: Map() }
}

pub fn Index.add(edit self, take passage: Passage) -> PassageNumber {
  claim result == (old @passages).size
  claim identical(@passages, old @passages + [old passage]) and identical(@plan, old @plan)

  number = @passages.size
  add_user(edit @needed_by, passage.needs, number)
  @first_lessons.push(passage.first_lesson(@plan))
  @passages.push(passage)
  number
}

// Puts an item in a lesson, or with none takes it out of the plan.
pub fn Index.move(edit self, item: ItemId, lesson: Lesson?) {
  claim @plan.lesson_of(item) == lesson
  claim every other: ItemId {
    other == item or @plan.lesson_of(other) == (old @plan).lesson_of(other)
  }

  claim identical(@passages, old @passages)

  // **Rule 4.** Moving an item earlier never makes any passage become readable later.
  claim if is_no_later(lesson, (old @plan).lesson_of(item)) {
    every number, first in @first_lessons { is_no_later(first, (old @first_lessons)[number]) }
  }

  @plan.move(item, lesson)
  users = users_of(@needed_by, item)

  // A passage that doesn't need the item is still right, so only those that do are visited.
  prove every number, passage in @passages {
    users.has(number) or is_first_lesson(@first_lessons[number], passage, @plan)
  }

  for at, number in users {
    invariant @first_lessons.size == @passages.size
    invariant every other, passage in @passages {
      users[at..].has(other) or is_first_lesson(@first_lessons[other], passage, @plan)
    }

    @first_lessons[number] = @passages[number].first_lesson(@plan)
  }
}

pub fn Index.count_passages_that_need(self, item: ItemId) -> Size {
  claim result == @passages.count(passage => passage.needs.has(item))

  users_of(@needed_by, item).size
}
