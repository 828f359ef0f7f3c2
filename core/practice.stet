// Finds which of a lesson's items a passage practises.

import ./passage { Passage, has_tag, knows }
import ./plan { ItemId, Lesson, Plan }

// A lesson's items are those that are in exactly that lesson. A word that needs a footnote
// practises nothing, not even the parts of it that have been taught.
pub spec fn practises(passage: Passage, item: ItemId, plan: Plan, lesson: Lesson) -> Bool {
  plan.lesson_of(item) == lesson
    and any word in passage.words { has_tag(word, item) and knows(plan, lesson, word) }
}

// Returns each item once.
pub fn practised_items(passage: Passage, plan: Plan, lesson: Lesson) -> List<ItemId> {
  var practised = Set<ItemId>()
  for word in passage.words {
    if not word.is_known(plan, lesson) { continue }
    if plan.lesson_of(word.dictionary_form) == lesson { practised.add(word.dictionary_form) }
    for topic in word.grammar {
      if plan.lesson_of(topic) == lesson { practised.add(topic) }
    }
  }

  practised.keys()
}
