// Holds all that a sheet depends on, and finds the passages that may go on it.

import ./assignments { Assignments }
import ./catalog { Catalog }
import ./index { PassageNumber }
import ./passage { Passage, has_no_repeats }
import ./plan { ItemId, Lesson, Plan }
import ./practice { practised_items, practises }

// What the teacher asks for. A length counts all of a passage's words, repeats too.
pub data Request { lesson: Lesson, max_footnotes: u32, min_length: u64, max_total_length: u64 }

pub data Setting {
  request: Request,
  passages: [Passage],
  plan: read Plan,
  assignments: read Assignments,
  catalog: read Catalog,
}

// Says that every item that's in a lesson is in the catalog.
pub spec fn Setting.has_catalogued_plan(self) -> Bool {
  every id: ItemId { id < @catalog.items.size or @plan.lesson_of(id) is none }
}

pub spec fn Setting.practises(self, number: Int, id: ItemId) -> Bool {
  0 <= number < @passages.size and practises(@passages[number], id, @plan, @request.lesson)
}

pub spec fn Setting.is_eligible(self, number: Int) -> Bool {
  0 <= number < @passages.size
    and not @assignments.has(number)
    and @passages[number].count_footnotes(@plan, @request.lesson) <= @request.max_footnotes
    and @passages[number].words.size >= @request.min_length
}

pub spec fn Setting.count_eligible_for(self, id: ItemId) -> Int {
  range_list(0, @passages.size).count(number => @is_eligible(number) and @practises(number, id))
}

// A passage as it stands at the sheet's lesson, with the items that it practises there.
pub data Candidate {
  passage: PassageNumber,
  footnote_count: Size,
  length: Size,
  items: List<ItemId>,
}

// Says that a candidate has the footnote count, the length and the items that its passage has.
pub spec fn Candidate.describes_its_passage(self, setting: Setting) -> Bool {
  @passage < setting.passages.size
    and @footnote_count
      == setting.passages[@passage].count_footnotes(setting.plan, setting.request.lesson)
    and @length == setting.passages[@passage].words.size
    and has_no_repeats(@items)
    and every id: ItemId { @items.has(id) == setting.practises(@passage, id) }
}

pub fn Setting.candidate(self, number: PassageNumber) -> Candidate {
  proved require number < @passages.size

  claim result.passage == number and result.describes_its_passage(self)

  passage = @passages[number]
  Candidate {
    passage: number,
    footnote_count: passage.count_footnotes(@plan, @request.lesson),
    length: passage.words.size,
    items: practised_items(passage, @plan, @request.lesson),
  }
}

pub fn Setting.eligible_candidates(self) -> List<Candidate> {
  claim every candidate in result {
    candidate.describes_its_passage(self) and @is_eligible(candidate.passage)
  }

  claim every number in 0..@passages.size {
    if @is_eligible(number) {
      any candidate in result { candidate.passage == number }
    }
  }

  claim every id: ItemId {
    result.count(candidate => candidate.items.has(id)) == @count_eligible_for(id)
  }

  var eligible = List<Candidate>()
  for number, passage in @passages {
    invariant every id: ItemId {
      eligible.count(candidate => candidate.items.has(id))
        == range_list(0, number).count(done => @is_eligible(done) and @practises(done, id))
    }

    if not @assignments.has(number)
        and passage.words.size >= @request.min_length
        and passage.count_footnotes(@plan, @request.lesson) <= @request.max_footnotes {
      eligible.push(@candidate(number))
    }
  }

  eligible
}
