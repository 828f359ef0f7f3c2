// Holds all that a sheet depends on, and finds the passages that may go on it.

import ./assignments { Assignments }
import ./catalog { Catalog }
import ./index { PassageNumber }
import ./passage { Passage, has_no_repeats }
import ./plan { ItemId, Lesson, Plan }
import ./practice { practised_items, practises }

// What the teacher asks for. A length counts all of a passage's words, repeats too.
pub data Request { lesson: Lesson, max_footnotes: u32, min_length: u64, max_total_length: u64 }

pub data Setting {
  request: Request,
  passages: [Passage],
  plan: read Plan,
  assignments: read Assignments,
  catalog: read Catalog,
}

// Says that every item that's in a lesson is in the catalog.
pub spec fn Setting.has_catalogued_plan(self) -> Bool {
  every id: ItemId { id < @catalog.items.size or @plan.lesson_of(id) is none }
}

pub spec fn Setting.practises(self, number: Int, id: ItemId) -> Bool {
  0 <= number < @passages.size and practises(@passages[number], id, @plan, @request.lesson)
}

pub spec fn Setting.is_eligible(self, number: Int) -> Bool {
  0 <= number < @passages.size
    and not @assignments.has(number)
    and @passages[number].count_footnotes(@plan, @request.lesson) <= @request.max_footnotes
    and @passages[number].words.size >= @request.min_length
}

pub spec fn Setting.count_eligible_for(self, id: ItemId) -> Int {
  range_list(0, @passages.size).count(number => @is_eligible(number) and @practises(number, id))
}

// A passage as it stands at the sheet's lesson, with the items that it practises there.
pub data Candidate {
  passage: PassageNumber,
  footnote_count: Size,
  length: Size,
  items: List<ItemId>,
}

pub spec fn Setting.is_true(self, candidate: Candidate) -> Bool {
  number = candidate.passage
  number < @passages.size
    and candidate.footnote_count == @passages[number].count_footnotes(@plan, @request.lesson)
    and candidate.length == @passages[number].words.size
    and has_no_repeats(candidate.items)
    and every id: ItemId { candidate.items.has(id) == @practises(number, id) }
}

pub fn Setting.candidate(self, number: PassageNumber) -> Candidate {
  proved require number < @passages.size

  claim result.passage == number and @is_true(result)

  passage = @passages[number]
  Candidate {
    passage: number,
    footnote_count: passage.count_footnotes(@plan, @request.lesson),
    length: passage.words.size,
    items: practised_items(passage, @plan, @request.lesson),
  }
}

pub fn Setting.eligible_candidates(self) -> List<Candidate> {
  claim every candidate in result { @is_true(candidate) and @is_eligible(candidate.passage) }
  claim every number in 0..@passages.size {
    if @is_eligible(number) {
      any candidate in result { candidate.passage == number }
    }
  }

  claim every id: ItemId {
    result.count(candidate => candidate.items.has(id)) == @count_eligible_for(id)
  }

  var eligible = List<Candidate>()
  for number, passage in @passages {
    invariant every id: ItemId {
      eligible.count(candidate => candidate.items.has(id))
        == range_list(0, number).count(done => @is_eligible(done) and @practises(done, id))
    }

    if not @assignments.has(number)
        and passage.words.size >= @request.min_length
        and passage.count_footnotes(@plan, @request.lesson) <= @request.max_footnotes {
      eligible.push(@candidate(number))
    }
  }

  eligible
}

// Returns how many of the candidates practise each item.
pub fn count_by_item(candidates: [Candidate], item_count: Size) -> List<Size> {
  proved require every candidate in candidates {
    has_no_repeats(candidate.items) and every id in candidate.items { id < item_count }
  }

  claim never panics
  claim result.size == item_count
  claim every id, count in result {
    count == candidates.count(candidate => candidate.items.has(id))
  }

  var counts: List<Size> = List.filled(item_count, 0)
  for at, candidate in candidates {
    for step, practised in candidate.items {
      invariant every id, count in counts {
        count
          == candidates[..at].count(done => done.items.has(id))
            + Int(candidate.items[..step].has(id))
      }

      counts[practised] += 1
    }
  }

  counts
}
