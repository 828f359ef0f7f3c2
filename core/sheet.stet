// Chooses the passages for a lesson's reading sheet, and says which of its items they practise.

part sheet_rules, sheet_proofs

import ./catalog { Item, comes_before }
import ./index { PassageNumber }
import ./passage { has_no_repeats }
import ./plan { ItemId }
import ./setting { Candidate, Setting }

pub data SheetPassage {
  passage: PassageNumber,
  footnote_count: Size,
  is_assigned: Bool,

  // The lesson's items that it's the first on the sheet to practise.
  new_items: List<Item>,
}

pub data UnpractisedItem {
  item: Item,

  // How many eligible passages practise it, whether or not they fit. If none does, a longer sheet
  // won't help.
  eligible_passages: Size,
}

// Its lists of items have words before topics, each sorted by their bytes.
pub data Sheet {
  passages: List<SheetPassage>,
  total_length: Size,
  unpractised: List<UnpractisedItem>,
}

// A sheet so far. `is_practised` has a place for each item in the catalog.
data Draft { passages: List<SheetPassage>, total_length: Size, is_practised: List<Bool> }

// Says that each entry, the total length and the practised items are right for the passages so far.
spec fn Draft.reports_its_passages(self, setting: Setting) -> Bool {
  setting.has_catalogued_plan()
    and @is_practised.size == setting.catalog.items.size
    and (every id, is_done in @is_practised { is_done == is_practised_on(setting, @passages, id) })
    and @total_length == length_of(setting, @passages)
    and every at, entry in @passages { is_reported(setting, @passages[..at], entry) }
}

pub fn choose_sheet(setting: Setting) -> Sheet {
  proved require setting.has_catalogued_plan()

  claim never panics except [Draft.add]
  claim terminates
  claim reports_each_item(setting, result)
  claim starts_with_assigned(setting, result.passages) and is_filled(setting, result.passages)

  var draft = assigned_part(setting), candidates = setting.eligible_candidates()
  counts = count_by_item(candidates, setting.catalog.items.size)
  loop {
    decreases draft.is_practised.count_of(false)

    // The draft is reported truly, and no passage that could be added has been dropped.
    invariant draft.reports_its_passages(setting) and are_open(setting, draft.passages, candidates)

    // Each addition was the best when it was made.
    invariant every at, entry in draft.passages {
      entry.is_assigned or is_best_addition(setting, draft.passages[..at], entry.passage)
    }

    draft.drop_unaddable(edit candidates, setting)
    best = draft.best_of(candidates, setting) else break
    spec before = draft
    draft.add(best, setting)
    proof fewer_are_left(setting, before, draft, best.passage)
    proof still_open(setting, before.passages, draft.passages, candidates)
  }

  unpractised = draft.unpractised(counts, setting)
  Sheet { passages: draft.passages, total_length: draft.total_length, unpractised }
}

// A sheet starts with the passages that are assigned to its lesson, whatever their footnotes or
// length.
fn assigned_part(setting: Setting) -> Draft {
  proved require setting.has_catalogued_plan()

  claim result.reports_its_passages(setting) and starts_with_assigned(setting, result.passages)
  claim every entry in result.passages { entry.is_assigned }

  is_practised = List.filled(setting.catalog.items.size, false)
  var draft = Draft { passages: [], total_length: 0, is_practised }
  for number in 0..setting.passages.size {
    invariant every entry in draft.passages { entry.is_assigned and entry.passage < number }

    if setting.assignments.get(number)?.lesson == setting.request.lesson {
      draft.add(setting.candidate(number), setting)
    }
  }

  draft
}

// A sheet only grows, so a candidate that can't be added now never can again.
fn Draft.drop_unaddable(self, edit candidates: List<Candidate>, setting: Setting) {
  proved require @reports_its_passages(setting) and are_open(setting, @passages, candidates)

  claim never panics
  claim are_open(setting, @passages, candidates)
  claim are_addable(setting, @passages, candidates)

  proof draft_follows_the_rules(self, candidates, setting)
  candidates.retain(candidate => @can_add(candidate, setting))
  prove every candidate in candidates {
    (old candidates).has(candidate) and @can_add(candidate, setting)
  }
}

// Says whether a candidate fits, and would practise another item.
fn Draft.can_add(self, candidate: Candidate, setting: Setting) -> Bool {
  proved require every id in candidate.items { id < @is_practised.size }

  claim never panics

  @total_length + candidate.length <= setting.request.max_total_length
    and candidate.items.any(id => not @is_practised[id])
}

// Returns the candidate to add next, or none if there are no candidates.
fn Draft.best_of(self, candidates: [Candidate], setting: Setting) -> Candidate? {
  proved require @reports_its_passages(setting) and are_open(setting, @passages, candidates)
  proved require are_addable(setting, @passages, candidates)

  claim never panics
  claim if result is some(best) {
    best.describes_its_passage(setting)
      and setting.is_eligible(best.passage)
      and is_best_addition(setting, @passages, best.passage)
  } else {
    every number in 0..setting.passages.size { not is_addable(setting, @passages, number) }
  }

  proof draft_follows_the_rules(self, candidates, setting)
  ranks = candidates.map(candidate => @rank(candidate))
  at = try ranks.find_min_by(rank => rank)
  proof lowest_rank_is_best(setting, @passages, candidates, ranks, at)
  candidates[at]
}

// The candidate with the lowest rank is added first.
fn Draft.rank(self, candidate: Candidate) -> (Int, Int, Int, Int) {
  proved require every id in candidate.items { id < @is_practised.size }

  claim never panics

  new_count = candidate.items.count(id => not @is_practised[id])
  (-new_count, candidate.footnote_count, candidate.length, candidate.passage)
}

fn Draft.add(edit self, candidate: Candidate, setting: Setting) {
  proved require @reports_its_passages(setting) and candidate.describes_its_passage(setting)

  claim @reports_its_passages(setting)
  claim @passages.size == (old @passages).size + 1 and (old @passages).is_prefix_of(@passages)
  claim @passages[@passages.size - 1].passage == candidate.passage
  claim @passages[@passages.size - 1].is_assigned == setting.assignments.has(candidate.passage)

  @passages.push(@entry_for(candidate, setting))
  @total_length = Size.of(@total_length + candidate.length)
    else panic("a sheet has no more words than are in memory")
  for at, practised in candidate.items {
    invariant every id, is_done in @is_practised {
      is_done == ((old @is_practised)[id] or candidate.items[..at].has(id))
    }

    @is_practised[practised] = true
  }
}

// Returns a candidate as it's reported if it comes next on the sheet.
fn Draft.entry_for(self, candidate: Candidate, setting: Setting) -> SheetPassage {
  proved require @reports_its_passages(setting) and candidate.describes_its_passage(setting)

  claim result.passage == candidate.passage and is_reported(setting, @passages, result)

  new_ids = setting.catalog.in_name_order(@new_ids(candidate))
  prove every id: ItemId {
    new_ids.has(id) == is_new(setting, @passages, candidate.passage, id)
  }

  new_items = new_ids.map(id => setting.catalog.items[id])
  prove every id, item in setting.catalog.items { new_items.has(item) == new_ids.has(id) }
  SheetPassage {
    passage: candidate.passage,
    footnote_count: candidate.footnote_count,
    is_assigned: setting.assignments.has(candidate.passage),
    new_items,
  }
}

fn Draft.new_ids(self, candidate: Candidate) -> List<ItemId> {
  proved require every id in candidate.items { id < @is_practised.size }

  claim never panics

  candidate.items.filter(id => not @is_practised[id])
}

// Returns how many of the candidates practise each item.
fn count_by_item(candidates: [Candidate], item_count: Size) -> List<Size> {
  proved require every candidate in candidates {
    has_no_repeats(candidate.items) and every id in candidate.items { id < item_count }
  }

  claim never panics
  claim result.size == item_count
  claim every id, count in result {
    count == candidates.count(candidate => candidate.items.has(id))
  }

  var counts: List<Size> = List.filled(item_count, 0)
  for at, candidate in candidates {
    for step, practised in candidate.items {
      invariant every id, count in counts {
        count
          == candidates[..at].count(done => done.items.has(id))
            + Int(candidate.items[..step].has(id))
      }

      counts[practised] += 1
    }
  }

  counts
}

// `counts` says how many eligible passages practise each item.
fn Draft.unpractised(self, counts: [Size], setting: Setting) -> List<UnpractisedItem> {
  proved require @reports_its_passages(setting) and counts.size == @is_practised.size
  proved require every id, count in counts { count == setting.count_eligible_for(id) }

  claim are_left(setting, @passages, result)

  var left = List<ItemId>()
  for id, is_done in @is_practised {
    invariant has_no_repeats(left)
    invariant every other: ItemId {
      left.has(other)
        == (other < id
          and setting.plan.lesson_of(other) == setting.request.lesson
          and not @is_practised[other])
    }

    if setting.plan.lesson_of(id) == setting.request.lesson and not is_done { left.push(id) }
  }

  setting.catalog.in_name_order(left).map(id => {
    UnpractisedItem { item: setting.catalog.items[id], eligible_passages: counts[id] }
  })
}
