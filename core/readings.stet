// Chooses the passages that a class can read with a few footnotes.

import ./index { PassageNumber }
import ./passage { Passage }
import ./plan { Lesson, Plan }

// A suitable passage, and how many footnotes it needs.
pub data Reading { passage: PassageNumber, footnote_count: Size }

// **Rule 5.** The readings are exactly the passages that need no more footnotes than are allowed.
pub spec fn are_suitable(
  readings: [Reading],
  passages: [Passage],
  plan: Plan,
  lesson: Lesson,
  max_footnotes: Int,
) -> Bool {
  (every reading in readings {
    reading.passage < passages.size
      and reading.footnote_count == passages[reading.passage].count_footnotes(plan, lesson)
      and reading.footnote_count <= max_footnotes
  })
    and every number, passage in passages {
      passage.count_footnotes(plan, lesson) > max_footnotes
        or any reading in readings { reading.passage == number }
    }
}

// Fewer footnotes come first, and then lower numbers. No passage is listed twice.
pub spec fn are_easiest_first(readings: [Reading]) -> Bool {
  every i in 0..readings.size {
    every j in 0..i {
      earlier = readings[j]
      later = readings[i]
      earlier.passage != later.passage
        and (earlier.footnote_count, earlier.passage) < (later.footnote_count, later.passage)
    }
  }
}

pub spec fn count_suitable(
  passages: [Passage],
  plan: Plan,
  lesson: Lesson,
  max_footnotes: Int,
) -> Int {
  passages.count(passage => passage.count_footnotes(plan, lesson) <= max_footnotes)
}

// Returns the readings with the fewest footnotes first, and ties in the passages' own order.
pub fn suitable_passages(
  passages: [Passage],
  plan: Plan,
  lesson: Lesson,
  max_footnotes: u32,
) -> List<Reading> {
  claim are_suitable(result, passages, plan, lesson, max_footnotes)
  claim are_easiest_first(result)
  claim result.size == count_suitable(passages, plan, lesson, max_footnotes)

  var readings = List<Reading>()
  for number, passage in passages {
    invariant are_suitable(readings, passages[..number], plan, lesson, max_footnotes)

    footnote_count = passage.count_footnotes(plan, lesson)
    if footnote_count <= max_footnotes {
      readings.push(Reading { passage: number, footnote_count })
    }
  }

  sort_easiest_first(edit readings)
  readings
}

spec fn are_in_passage_order(readings: [Reading]) -> Bool {
  every i in 0..readings.size {
    every j in 0..i { readings[j].passage < readings[i].passage }
  }
}

// The sort is stable, so it keeps ties in the passages' order.
fn sort_easiest_first(edit readings: List<Reading>) {
  proved require are_in_passage_order(readings)

  claim is_permutation(readings, old readings) and are_easiest_first(readings)

  readings.sort_by_int(reading => reading.footnote_count)
}
