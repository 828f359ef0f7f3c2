// Items and plans for the tests in core/ that work with ids and not names.

import /core/plan { ItemId, Lesson, Plan }

pub const logos = 0
pub const theos = 1
pub const nominative = 2
pub const genitive = 3
pub const singular = 4

pub fn plan_of(lessons: [(ItemId, Lesson)]) -> Plan {
  var plan = Plan.new()
  for (item, lesson) in lessons { plan.move(item, lesson) }
  plan
}

// Teaches one item in each lesson, beginning with lesson 1.
pub fn one_per_lesson(items: [ItemId]) -> Plan {
  plan_of(List.filled_by(items.size, at => (items[at], at + 1)))
}
