// Chooses the passages for a lesson's reading sheet, and says which of its items they practise.

import ./assignments { Assignments }
import ./catalog { Catalog, Item }
import ./index { PassageNumber }
import ./passage { Passage }
import ./plan { ItemId, Lesson, Plan }
import ./practice { practised_items }

// What the teacher asks for. A length counts all of a passage's words, repeats too.
pub data Request { lesson: Lesson, max_footnotes: u32, min_length: u64, max_total_length: u64 }

pub data SheetPassage {
  passage: PassageNumber,
  footnote_count: Size,
  is_assigned: Bool,

  // The lesson's items that it's the first on the sheet to practise.
  new_items: List<Item>,
}

pub data UnpractisedItem {
  item: Item,

  // How many eligible passages practise it, whether or not they fit. If none does, a longer sheet
  // won't help.
  eligible_passages: Size,
}

// Its lists of items have words before topics, each sorted by their bytes.
pub data Sheet {
  passages: List<SheetPassage>,
  total_length: Size,
  unpractised: List<UnpractisedItem>,
}

// A passage as it stands at the sheet's lesson, with the items that it practises there.
data Candidate { passage: PassageNumber, footnote_count: Size, length: Size, items: List<ItemId> }

fn Candidate.new(number: PassageNumber, passage: Passage, plan: Plan, lesson: Lesson) -> Candidate {
  Candidate {
    passage: number,
    footnote_count: passage.count_footnotes(plan, lesson),
    length: passage.words.size,
    items: practised_items(passage, plan, lesson),
  }
}

// A sheet so far. `is_practised` has a place for each item in the catalog.
data Draft { passages: List<SheetPassage>, total_length: Size, is_practised: List<Bool> }

fn Draft.add(edit self, candidate: Candidate, is_assigned: Bool, catalog: Catalog) {
  new_ids = candidate.items.filter(id => not @is_practised[id])
  for id in new_ids { @is_practised[id] = true }
  @total_length = Size.of(@total_length + candidate.length)
    else panic("a sheet has no more words than are in memory")
  @passages.push(SheetPassage {
    passage: candidate.passage,
    footnote_count: candidate.footnote_count,
    is_assigned,
    new_items: catalog.in_name_order(new_ids).map(id => catalog.items[id]),
  })
}

// Says whether a candidate fits, and would practise another item.
fn Draft.can_add(self, candidate: Candidate, max_total_length: u64) -> Bool {
  @total_length + candidate.length <= max_total_length
    and candidate.items.any(id => not @is_practised[id])
}

// The candidate with the lowest rank is added first.
fn Draft.rank(self, candidate: Candidate) -> (Int, Int, Int, Int) {
  new_count = candidate.items.count(id => not @is_practised[id])
  (-new_count, candidate.footnote_count, candidate.length, candidate.passage)
}

pub fn choose_sheet(
  request: Request,
  passages: [Passage],
  plan: Plan,
  assignments: Assignments,
  catalog: Catalog,
) -> Sheet {
  var draft = assigned_part(request.lesson, passages, plan, assignments, catalog)
  var candidates = eligible_candidates(request, passages, plan, assignments)
  counts = count_by_item(candidates, catalog.items.size)
  loop {
    // A sheet only grows, so a candidate that can't be added now never can.
    candidates.retain(candidate => draft.can_add(candidate, request.max_total_length))
    best = candidates.min_by(candidate => draft.rank(candidate)) else break
    draft.add(best, is_assigned: false, catalog: catalog)
  }

  unpractised = unpractised_items(draft.is_practised, counts, plan, request.lesson, catalog)
  Sheet { passages: draft.passages, total_length: draft.total_length, unpractised }
}

// A sheet starts with the passages that are assigned to its lesson, whatever their footnotes or
// length.
fn assigned_part(
  lesson: Lesson,
  passages: [Passage],
  plan: Plan,
  assignments: Assignments,
  catalog: Catalog,
) -> Draft {
  is_practised = List.filled(catalog.items.size, false)
  var draft = Draft { passages: [], total_length: 0, is_practised }
  for number, passage in passages {
    if assignments.get(number)?.lesson == lesson {
      draft.add(Candidate(number, passage, plan, lesson), is_assigned: true, catalog: catalog)
    }
  }

  draft
}

fn eligible_candidates(
  request: Request,
  passages: [Passage],
  plan: Plan,
  assignments: Assignments,
) -> List<Candidate> {
  var eligible = List<Candidate>()
  for number, passage in passages {
    if not assignments.has(number)
        and passage.words.size >= request.min_length
        and passage.count_footnotes(plan, request.lesson) <= request.max_footnotes {
      eligible.push(Candidate(number, passage, plan, request.lesson))
    }
  }

  eligible
}

fn unpractised_items(
  is_practised: [Bool],
  counts: [Size],
  plan: Plan,
  lesson: Lesson,
  catalog: Catalog,
) -> List<UnpractisedItem> {
  var left = List<ItemId>()
  for id, is_done in is_practised {
    if plan.lesson_of(id) == lesson and not is_done { left.push(id) }
  }

  catalog.in_name_order(left).map(id => {
    UnpractisedItem { item: catalog.items[id], eligible_passages: counts[id] }
  })
}

// Returns how many of the candidates practise each item.
fn count_by_item(candidates: [Candidate], item_count: Size) -> List<Size> {
  var counts: List<Size> = List.filled(item_count, 0)
  for candidate in candidates {
    for id in candidate.items { counts[id] += 1 }
  }

  counts
}
