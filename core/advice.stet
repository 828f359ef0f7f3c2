// Finds the dictionary form that's most useful to teach next.

import ./passage { Passage, Word }
import ./plan { ItemId, Lesson, Plan }

// What the class would gain at a lesson, if that lesson taught one more dictionary form.
pub data Gain {
  // The passages that aren't suitable now, and then would be.
  passages_opened: Size,

  // The footnotes that would no longer be needed, in all passages, whether suitable or not.
  footnotes_removed: Size,

  // The passages that have the word in any form, even one whose grammar hasn't been taught.
  passages_with_word: Size,
}

const no_gain = Gain { passages_opened: 0, footnotes_removed: 0, passages_with_word: 0 }

// Returns none if every dictionary form in the passages has been taught. Gains are compared by
// their fields in order, and a tie goes to the word that comes first in the passages.
pub fn most_useful_word(
  passages: [Passage],
  plan: Plan,
  lesson: Lesson,
  max_footnotes: u32,
) -> (ItemId, Gain)? {
  candidates = gains(passages, plan, lesson, max_footnotes).into_list()
  candidates.max_by(
    ((_, gain)) => (gain.passages_opened, gain.footnotes_removed, gain.passages_with_word)
  )
}

// Works out the gain from each untaught dictionary form, in one pass over the passages.
fn gains(passages: [Passage], plan: Plan, lesson: Lesson, max_footnotes: u32) -> Map<ItemId, Gain> {
  var totals = Map<ItemId, Gain>()
  for passage in passages {
    excess = passage.count_footnotes(plan, lesson) - max_footnotes
    for form, removed in removable_footnotes(passage, plan, lesson) {
      edit gain = totals.get_or_insert(form, no_gain)
      if 0 < excess <= removed { gain.passages_opened += 1 }
      gain.footnotes_removed += removed
      gain.passages_with_word += 1
    }
  }

  totals
}

// Returns each untaught dictionary form in a passage, with the number of footnotes that teaching it
// would remove. A form of it whose grammar hasn't been taught keeps its footnote.
fn removable_footnotes(passage: Passage, plan: Plan, lesson: Lesson) -> Map<ItemId, Size> {
  var counts = Map<ItemId, Size>()
  for position in passage.first_positions {
    word = passage.words[position]
    if plan.has_taught(word.dictionary_form, lesson) { continue }
    counts.get_or_insert(word.dictionary_form, 0) += Int(word.has_known_grammar(plan, lesson))
  }

  counts
}
