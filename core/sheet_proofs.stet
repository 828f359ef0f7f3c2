// What the sheet's claims need along the way: terms for its candidates, and lemmas.

part of sheet

// Says whether the candidates are eligible, and include every passage that could be added.
spec fn are_open(setting: Setting, entries: [SheetPassage], candidates: [Candidate]) -> Bool {
  (every candidate in candidates {
    candidate.describes_its_passage(setting) and setting.is_eligible(candidate.passage)
  })
    and every number in 0..setting.passages.size {
      if is_addable(setting, entries, number) {
        any candidate in candidates { candidate.passage == number }
      }
    }
}

spec fn are_addable(setting: Setting, entries: [SheetPassage], candidates: [Candidate]) -> Bool {
  every candidate in candidates { is_addable(setting, entries, candidate.passage) }
}

// Counting through a list of ids gives the same as counting through all ids.
proof fn count_through_all_ids(ids: [ItemId], is_practised: [Bool]) {
  require has_no_repeats(ids), every id in ids { id < is_practised.size }
  decreases ids.size

  claim ids.count(id => not is_practised[id])
    == range_list(0, is_practised.size).count(id => ids.has(id) and not is_practised[id])

  if ids.last() is some(last) {
    rest = ids[..ids.size - 1]
    count_through_all_ids(rest, is_practised)
    count_differs_at(
      range_list(0, is_practised.size),
      last,
      id => ids.has(id) and not is_practised[id],
      id => rest.has(id) and not is_practised[id],
    )
  }
}

proof fn candidate_is_judged_by_the_rules(draft: Draft, candidate: Candidate, setting: Setting) {
  require draft.reports_its_passages(setting),
    candidate.describes_its_passage(setting),
    setting.is_eligible(candidate.passage)

  claim every id in candidate.items { id < draft.is_practised.size }
  claim draft.can_add(candidate, setting) == is_addable(setting, draft.passages, candidate.passage)
  claim draft.rank(candidate) == place_of(setting, draft.passages, candidate.passage)

  prove every id in candidate.items {
    setting.practises(candidate.passage, id) and id < draft.is_practised.size
  }

  prove every id: ItemId {
    is_new(setting, draft.passages, candidate.passage, id)
      == (candidate.items.has(id) and not draft.is_practised[id])
  }

  count_through_all_ids(candidate.items, draft.is_practised)
}

// A draft judges each candidate as the rules do.
proof fn draft_follows_the_rules(draft: Draft, candidates: [Candidate], setting: Setting) {
  require draft.reports_its_passages(setting), are_open(setting, draft.passages, candidates)

  claim every candidate in candidates {
    (every id in candidate.items { id < draft.is_practised.size })
      and draft.can_add(candidate, setting)
        == is_addable(setting, draft.passages, candidate.passage)
      and draft.rank(candidate) == place_of(setting, draft.passages, candidate.passage)
  } by {
    candidate_is_judged_by_the_rules(draft, candidate, setting)
  }
}

// The candidates are just the passages that could be added, so the best of them is the best of all.
proof fn lowest_rank_is_best(
  setting: Setting,
  entries: [SheetPassage],
  candidates: [Candidate],
  ranks: [(Int, Int, Int, Int)],
  best: Int,
) {
  require are_open(setting, entries, candidates), are_addable(setting, entries, candidates)
  require ranks.size == candidates.size, 0 <= best < ranks.size
  require every at, rank in ranks { rank == place_of(setting, entries, candidates[at].passage) }
  require every rank in ranks { ranks[best] <= rank }

  claim is_best_addition(setting, entries, candidates[best].passage)
}

// A passage that can't be added to a sheet can't be added to a longer one.
proof fn still_open(
  setting: Setting,
  before: [SheetPassage],
  after: [SheetPassage],
  candidates: [Candidate],
) {
  require are_open(setting, before, candidates)
  require after.size == before.size + 1, before.is_prefix_of(after)

  claim are_open(setting, after, candidates)
}

// Practising something new leaves fewer items to practise, which is why the additions end.
proof fn fewer_are_left(setting: Setting, before: Draft, after: Draft, number: PassageNumber) {
  require before.reports_its_passages(setting), after.reports_its_passages(setting)
  require is_best_addition(setting, before.passages, number)
  require before.passages.is_prefix_of(after.passages)
  require any entry in after.passages { entry.passage == number }

  claim after.is_practised.count_of(false) < before.is_practised.count_of(false)

  prove any id, is_done in before.is_practised { not is_done and after.is_practised[id] }
}

// An added passage has something listed under it, and the whole sheet is then within its length.
pub proof fn additions_are_useful(setting: Setting, sheet: Sheet) {
  require setting.has_catalogued_plan(), reports_each_item(setting, sheet)
  require starts_with_assigned(setting, sheet.passages), is_filled(setting, sheet.passages)

  claim every entry in sheet.passages {
    if not entry.is_assigned {
      setting.is_eligible(entry.passage)
        and entry.new_items.size > 0
        and sheet.total_length <= setting.request.max_total_length
    }
  }

  entries = sheet.passages
  prove every at, entry in entries {
    if not entry.is_assigned { is_addable(setting, entries[..at], entry.passage) }
  }

  prove every at, entry in entries {
    if not entry.is_assigned { entry.new_items.size > 0 }
  } by {
    prove any id in 0..setting.catalog.items.size {
      is_new(setting, entries[..at], entry.passage, id)
    }
  }

  if entries.last() is some(last) and not last.is_assigned {
    prove entries == entries[..entries.size - 1] + [last]
    prove is_addable(setting, entries[..entries.size - 1], last.passage)
    prove sheet.total_length <= setting.request.max_total_length
  }
}
