// Lemmas for the sheet's claims.

part of sheet

// Counting through a list of ids gives the same as counting through all ids.
proof fn count_through_all_ids(ids: [ItemId], is_practised: [Bool]) {
  require has_no_repeats(ids), every id in ids { id < is_practised.size }
  decreases ids.size

  claim ids.count(id => not is_practised[id])
    == range_list(0, is_practised.size).count(id => ids.has(id) and not is_practised[id])

  if ids.last() is some(last) {
    rest = ids[..ids.size - 1]
    count_through_all_ids(rest, is_practised)
    count_differs_at(
      range_list(0, is_practised.size),
      last,
      id => ids.has(id) and not is_practised[id],
      id => rest.has(id) and not is_practised[id],
    )
  }
}

// A draft judges a candidate as the rules do.
proof fn draft_follows_the_rules(draft: Draft, candidate: Candidate, setting: Setting) {
  require draft.is_true(setting), setting.is_true(candidate), setting.is_eligible(candidate.passage)

  claim every id in candidate.items { id < draft.is_practised.size }
  claim draft.can_add(candidate, setting) == is_addable(setting, draft.passages, candidate.passage)
  claim draft.rank(candidate) == place_of(setting, draft.passages, candidate.passage)

  prove every id in candidate.items {
    setting.practises(candidate.passage, id) and id < draft.is_practised.size
  }

  prove every id: ItemId {
    is_new(setting, draft.passages, candidate.passage, id)
      == (candidate.items.has(id) and not draft.is_practised[id])
  }

  count_through_all_ids(candidate.items, draft.is_practised)
}

// A passage that can't be added to a sheet can't be added to a longer one.
proof fn still_open(
  setting: Setting,
  before: [SheetPassage],
  after: [SheetPassage],
  candidates: [Candidate],
) {
  require are_open(setting, before, candidates)
  require after.size == before.size + 1, before.is_prefix_of(after)

  claim are_open(setting, after, candidates)

  prove after == before + [after[before.size]]
  prove length_of(setting, before) <= length_of(setting, after)
  prove every id: ItemId {
    if is_practised_on(setting, before, id) { is_practised_on(setting, after, id) }
  }

  prove every number in 0..setting.passages.size {
    if is_addable(setting, after, number) { is_addable(setting, before, number) }
  }
}
