// Finds which of a lesson's items a passage practises.

import ./passage { Passage, has_no_repeats, has_item, knows }
import ./plan { ItemId, Lesson, Plan }

// A lesson's items are those that are in exactly that lesson. A word that needs a footnote
// practises nothing, not even the parts of it that have been taught.
pub spec fn practises(passage: Passage, item: ItemId, plan: Plan, lesson: Lesson) -> Bool {
  plan.lesson_of(item) == lesson
    and any word in passage.words { has_item(word, item) and knows(plan, lesson, word) }
}

pub fn practised_items(passage: Passage, plan: Plan, lesson: Lesson) -> List<ItemId> {
  claim every item: ItemId { result.has(item) == practises(passage, item, plan, lesson) }
  claim has_no_repeats(result)

  var practised = Set<ItemId>()
  for position, word in passage.words {
    invariant every item: ItemId {
      practised.has(item)
        == (plan.lesson_of(item) == lesson and any done in passage.words[..position] {
          has_item(done, item) and knows(plan, lesson, done)
        })
    }

    if not word.is_known(plan, lesson) { continue }
    if plan.lesson_of(word.dictionary_form) == lesson { practised.add(word.dictionary_form) }
    spec before = practised
    for at, topic in word.grammar {
      invariant every item: ItemId {
        practised.has(item)
          == (before.has(item) or (plan.lesson_of(item) == lesson and word.grammar[..at].has(item)))
      }

      if plan.lesson_of(topic) == lesson { practised.add(topic) }
    }
  }

  practised.keys()
}
