// Chooses the passages for a lesson's reading sheet, and says which of its items they practise.

import ./catalog { Item }
import ./index { PassageNumber }
import ./plan { ItemId }
import ./setting { Candidate, Setting, count_by_item }

pub data SheetPassage {
  passage: PassageNumber,
  footnote_count: Size,
  is_assigned: Bool,

  // The lesson's items that it's the first on the sheet to practise.
  new_items: List<Item>,
}

pub data UnpractisedItem {
  item: Item,

  // How many eligible passages practise it, whether or not they fit. If none does, a longer sheet
  // won't help.
  eligible_passages: Size,
}

// Its lists of items have words before topics, each sorted by their bytes.
pub data Sheet {
  passages: List<SheetPassage>,
  total_length: Size,
  unpractised: List<UnpractisedItem>,
}

// A sheet so far. `is_practised` has a place for each item in the catalog.
data Draft { passages: List<SheetPassage>, total_length: Size, is_practised: List<Bool> }

fn Draft.add(edit self, candidate: Candidate, setting: Setting) {
  new_ids = candidate.items.filter(id => not @is_practised[id])
  for id in new_ids { @is_practised[id] = true }
  @total_length = Size.of(@total_length + candidate.length)
    else panic("a sheet has no more words than are in memory")
  @passages.push(SheetPassage {
    passage: candidate.passage,
    footnote_count: candidate.footnote_count,
    is_assigned: setting.assignments.has(candidate.passage),
    new_items: setting.catalog.in_name_order(new_ids).map(id => setting.catalog.items[id]),
  })
}

// Says whether a candidate fits, and would practise another item.
fn Draft.can_add(self, candidate: Candidate, setting: Setting) -> Bool {
  @total_length + candidate.length <= setting.request.max_total_length
    and candidate.items.any(id => not @is_practised[id])
}

// The candidate with the lowest rank is added first.
fn Draft.rank(self, candidate: Candidate) -> (Int, Int, Int, Int) {
  new_count = candidate.items.count(id => not @is_practised[id])
  (-new_count, candidate.footnote_count, candidate.length, candidate.passage)
}

pub fn choose_sheet(setting: Setting) -> Sheet {
  var draft = assigned_part(setting), candidates = setting.eligible_candidates()
  counts = count_by_item(candidates, setting.catalog.items.size)
  loop {
    // A sheet only grows, so a candidate that can't be added now never can.
    candidates.retain(candidate => draft.can_add(candidate, setting))
    best = candidates.min_by(candidate => draft.rank(candidate)) else break
    draft.add(best, setting)
  }

  unpractised = draft.unpractised(counts, setting)
  Sheet { passages: draft.passages, total_length: draft.total_length, unpractised }
}

// A sheet starts with the passages that are assigned to its lesson, whatever their footnotes or
// length.
fn assigned_part(setting: Setting) -> Draft {
  is_practised = List.filled(setting.catalog.items.size, false)
  var draft = Draft { passages: [], total_length: 0, is_practised }
  for number in 0..setting.passages.size {
    if setting.assignments.get(number)?.lesson == setting.request.lesson {
      draft.add(setting.candidate(number), setting)
    }
  }

  draft
}

// `counts` says how many eligible passages practise each item.
fn Draft.unpractised(self, counts: [Size], setting: Setting) -> List<UnpractisedItem> {
  var left = List<ItemId>()
  for id, is_done in @is_practised {
    if setting.plan.lesson_of(id) == setting.request.lesson and not is_done { left.push(id) }
  }

  setting.catalog.in_name_order(left).map(id => {
    UnpractisedItem { item: setting.catalog.items[id], eligible_passages: counts[id] }
  })
}
