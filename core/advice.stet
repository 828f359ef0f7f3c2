// Finds the dictionary form that's most useful to teach next.

import ./passage { Passage, Word, knows }
import ./plan { ItemId, Lesson, Plan, is_reached }

// What the class would gain at a lesson, if that lesson taught one more dictionary form.
pub data Gain {
  // The passages that aren't suitable now, and then would be.
  passages_opened: Size,

  // The footnotes that would no longer be needed, in all passages, whether suitable or not.
  footnotes_removed: Size,

  // The passages that have the word in any form, even one whose grammar hasn't been taught.
  passages_with_word: Size,
}

const no_gain = Gain { passages_opened: 0, footnotes_removed: 0, passages_with_word: 0 }

// Says whether a word would be known if one more dictionary form were taught.
pub spec fn knows_with(form: ItemId, plan: Plan, lesson: Lesson, word: Word) -> Bool {
  (word.dictionary_form == form or is_reached(plan.lesson_of(word.dictionary_form), lesson))
    and every topic in word.grammar { is_reached(plan.lesson_of(topic), lesson) }
}

pub spec fn footnotes_with(form: ItemId, passage: Passage, plan: Plan, lesson: Lesson) -> Int {
  passage.first_positions.count(at => not knows_with(form, plan, lesson, passage.words[at]))
}

// How many passages need too many footnotes now, and wouldn't if a dictionary form were taught.
spec fn opened_by(
  form: ItemId,
  passages: [Passage],
  plan: Plan,
  lesson: Lesson,
  max_footnotes: Int,
) -> Int {
  passages.count(passage => {
    footnotes_with(form, passage, plan, lesson)
      <= max_footnotes
      < passage.count_footnotes(plan, lesson)
  })
}

spec fn is_new_in(form: ItemId, passage: Passage, plan: Plan, lesson: Lesson) -> Bool {
  not plan.has_taught(form, lesson) and any word in passage.words { word.dictionary_form == form }
}

// How many footnotes would go, in all passages, if a dictionary form were taught.
spec fn removed_by(form: ItemId, passages: [Passage], plan: Plan, lesson: Lesson) -> Int {
  passages.sum(passage => {
    passage.count_footnotes(plan, lesson) - footnotes_with(form, passage, plan, lesson)
  })
}

// The three counts of a Gain, in the order that they're compared.
spec fn usefulness(
  form: ItemId,
  passages: [Passage],
  plan: Plan,
  lesson: Lesson,
  max_footnotes: Int,
) -> (Int, Int, Int) {
  (
    opened_by(form, passages, plan, lesson, max_footnotes),
    removed_by(form, passages, plan, lesson),
    passages.count(passage => is_new_in(form, passage, plan, lesson)),
  )
}

spec fn counts_of(gain: Gain) -> (Int, Int, Int) {
  (gain.passages_opened, gain.footnotes_removed, gain.passages_with_word)
}

// **Rule 6.** The word is untaught and in a passage, all three of its counts are right, and no word
// has better ones. So none would open more passages, and the other two counts break a tie.
pub spec fn is_most_useful(
  form: ItemId,
  gain: Gain,
  passages: [Passage],
  plan: Plan,
  lesson: Lesson,
  max_footnotes: Int,
) -> Bool {
  (any passage in passages { is_new_in(form, passage, plan, lesson) })
    and counts_of(gain) == usefulness(form, passages, plan, lesson, max_footnotes)
    and every other: ItemId {
      usefulness(other, passages, plan, lesson, max_footnotes) <= counts_of(gain)
    }
}

// This is the only reason for there to be no suggestion.
pub spec fn has_taught_every_form(passages: [Passage], plan: Plan, lesson: Lesson) -> Bool {
  every passage in passages {
    every word in passage.words { plan.has_taught(word.dictionary_form, lesson) }
  }
}

// Returns none if every dictionary form in the passages has been taught. Gains are compared by
// their fields in order, and a tie goes to the word that comes first in the passages.
pub fn most_useful_word(
  passages: [Passage],
  plan: Plan,
  lesson: Lesson,
  max_footnotes: u32,
) -> (ItemId, Gain)? {
  claim if result is some((best, gain)) {
    is_most_useful(best, gain, passages, plan, lesson, max_footnotes)
  } else {
    has_taught_every_form(passages, plan, lesson)
  }

  candidates = gains(passages, plan, lesson, max_footnotes).into_list()
  candidates.max_by(
    ((_, gain)) => (gain.passages_opened, gain.footnotes_removed, gain.passages_with_word)
  )
}

// Works out the gain from each untaught dictionary form, in one pass over the passages.
fn gains(passages: [Passage], plan: Plan, lesson: Lesson, max_footnotes: u32) -> Map<ItemId, Gain> {
  claim every form: ItemId {
    result.has(form) == any passage in passages { is_new_in(form, passage, plan, lesson) }
  }

  claim every form: ItemId {
    counts_of(gain_in(result, form)) == usefulness(form, passages, plan, lesson, max_footnotes)
  }

  var totals = Map<ItemId, Gain>()
  for passage in passages {
    excess = passage.count_footnotes(plan, lesson) - max_footnotes
    add_gains(edit totals, removable_footnotes(passage, plan, lesson), excess)
  }

  totals
}

spec fn gain_in(totals: Map<ItemId, Gain>, form: ItemId) -> Gain { totals.get(form) else no_gain }

// Adds the gains from one passage, which needs `excess` more footnotes than are allowed.
fn add_gains(edit totals: Map<ItemId, Gain>, removable: Map<ItemId, Size>, excess: Int) {
  claim every form: ItemId {
    totals.has(form) == ((old totals).has(form) or removable.has(form))
  }

  claim every form: ItemId {
    before = gain_in(old totals, form)
    after = gain_in(totals, form)
    removed = removable.get(form) else 0
    after.passages_opened == before.passages_opened + Int(0 < excess <= removed)
      and after.footnotes_removed == before.footnotes_removed + removed
      and after.passages_with_word == before.passages_with_word + Int(removable.has(form))
  }

  for form, removed in removable {
    edit gain = totals.get_or_insert(form, no_gain)
    if 0 < excess <= removed { gain.passages_opened += 1 }
    gain.footnotes_removed = Size.of(gain.footnotes_removed + removed)
      else panic("there are no more footnotes than words in memory")
    gain.passages_with_word += 1
  }
}

// Returns each untaught dictionary form in a passage, with the number of footnotes that teaching it
// would remove. A form of it whose grammar hasn't been taught keeps its footnote.
fn removable_footnotes(passage: Passage, plan: Plan, lesson: Lesson) -> Map<ItemId, Size> {
  claim every form: ItemId { result.has(form) == is_new_in(form, passage, plan, lesson) }
  claim every form: ItemId {
    (result.get(form) else 0)
      == passage.count_footnotes(plan, lesson) - footnotes_with(form, passage, plan, lesson)
  }

  var counts = Map<ItemId, Size>()
  for step, position in passage.first_positions {
    invariant every form: ItemId {
      counts.has(form)
        == (not plan.has_taught(form, lesson) and any at in passage.first_positions[..step] {
          passage.words[at].dictionary_form == form
        })
    }

    invariant every form: ItemId {
      done = passage.first_positions[..step]
      (counts.get(form) else 0)
        == done.count(at => not passage.words[at].is_known(plan, lesson))
          - done.count(at => not knows_with(form, plan, lesson, passage.words[at]))
    }

    word = passage.words[position]
    if plan.has_taught(word.dictionary_form, lesson) { continue }
    counts.get_or_insert(word.dictionary_form, 0) += Int(word.has_known_grammar(plan, lesson))
  }

  counts
}
