// Says which lesson teaches each dictionary form and each grammar topic.

// Any whole number is a lesson. Only their order matters.
pub type Lesson = Int

// The number that stands for something that can be taught: a dictionary form or a grammar topic.
pub type ItemId = Size

// An item that's past the end of the list is in no lesson.
pub type Plan { lessons: List<Lesson?> }

pub fn Plan.new() -> Plan {
  claim every item: ItemId { result.lesson_of(item) is none }

  Plan { lessons: [] }
}

pub fn Plan.lesson_of(self, item: ItemId) -> Lesson? {
  if item < @lessons.size { @lessons[item] } else { none }
}

// Puts an item in a lesson, or with none takes it out of the plan.
pub fn Plan.move(edit self, item: ItemId, lesson: Lesson?) {
  claim @lesson_of(item) == lesson
  claim every other: ItemId {
    other == item or @lesson_of(other) == (old self).lesson_of(other)
  }

  @lessons.grow_to(item + 1, none)
  @lessons[item] = lesson
}

// What a lesson teaches can be used in that same lesson.
pub fn Plan.has_taught(self, item: ItemId, lesson: Lesson) -> Bool {
  @lesson_of(item) is some(taught) and taught <= lesson
}

// Returns the first lesson by which all of the items have been taught, or none if there isn't one.
pub fn Plan.first_lesson_with(self, items: [ItemId]) -> Lesson? {
  claim every lesson: Lesson {
    is_reached(result, lesson) == every item in items { @has_taught(item, lesson) }
  }

  var latest = Int.min_value()
  for item in items { latest = max(latest, try @lesson_of(item)) }
  latest
}

// Says whether a class at `lesson` has come to `first`. It never comes to none.
pub spec fn is_reached(first: Lesson?, lesson: Lesson) -> Bool {
  first is some(number) and number <= lesson
}
