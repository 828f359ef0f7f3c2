// Holds all that a sheet depends on, and finds the passages that may go on it.

import ./assignments { Assignments }
import ./catalog { Catalog }
import ./index { PassageNumber }
import ./passage { Passage }
import ./plan { ItemId, Lesson, Plan }
import ./practice { practised_items }

// What the teacher asks for. A length counts all of a passage's words, repeats too.
pub data Request { lesson: Lesson, max_footnotes: u32, min_length: u64, max_total_length: u64 }

pub data Setting {
  request: Request,
  passages: [Passage],
  plan: read Plan,
  assignments: read Assignments,
  catalog: read Catalog,
}

// A passage as it stands at the sheet's lesson, with the items that it practises there.
pub data Candidate {
  passage: PassageNumber,
  footnote_count: Size,
  length: Size,
  items: List<ItemId>,
}

pub fn Setting.candidate(self, number: PassageNumber) -> Candidate {
  passage = @passages[number]
  Candidate {
    passage: number,
    footnote_count: passage.count_footnotes(@plan, @request.lesson),
    length: passage.words.size,
    items: practised_items(passage, @plan, @request.lesson),
  }
}

pub fn Setting.eligible_candidates(self) -> List<Candidate> {
  var eligible = List<Candidate>()
  for number, passage in @passages {
    if not @assignments.has(number)
        and passage.words.size >= @request.min_length
        and passage.count_footnotes(@plan, @request.lesson) <= @request.max_footnotes {
      eligible.push(@candidate(number))
    }
  }

  eligible
}

// Returns how many of the candidates practise each item.
pub fn count_by_item(candidates: [Candidate], item_count: Size) -> List<Size> {
  var counts: List<Size> = List.filled(item_count, 0)
  for candidate in candidates {
    for id in candidate.items { counts[id] += 1 }
  }

  counts
}
