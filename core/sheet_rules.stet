// What a sheet has to be.

part of sheet

spec fn is_practised_on(setting: Setting, entries: [SheetPassage], id: ItemId) -> Bool {
  any entry in entries { setting.practises(entry.passage, id) }
}

// Says whether a passage practises an item that none of the entries does.
spec fn is_new(setting: Setting, entries: [SheetPassage], number: Int, id: ItemId) -> Bool {
  setting.practises(number, id) and not is_practised_on(setting, entries, id)
}

spec fn length_of(setting: Setting, entries: [SheetPassage]) -> Int {
  entries.sum(entry => setting.passages.get(entry.passage)?.words.size else 0)
}

// Says whether a passage is described truly, given those that come before it on the sheet.
spec fn is_reported(setting: Setting, earlier: [SheetPassage], entry: SheetPassage) -> Bool {
  items = setting.catalog.items
  entry.passage < setting.passages.size
    and entry.footnote_count
      == setting.passages[entry.passage].count_footnotes(setting.plan, setting.request.lesson)
    and entry.is_assigned == setting.assignments.has(entry.passage)
    and (every item in entry.new_items { items.has(item) })
    and (every id, item in items {
      entry.new_items.has(item) == is_new(setting, earlier, entry.passage, id)
    })
    and every i in 0..entry.new_items.size {
      every j in 0..i { comes_before(entry.new_items[j], entry.new_items[i]) }
    }
}

// Says whether `left` has just the lesson's items that no entry practises, with true counts.
spec fn are_left(setting: Setting, entries: [SheetPassage], left: [UnpractisedItem]) -> Bool {
  items = setting.catalog.items
  (every entry in left {
    any id, item in items {
      entry.item == item and entry.eligible_passages == setting.count_eligible_for(id)
    }
  })
    and (every id, item in items {
      (any entry in left { entry.item == item })
        == (setting.plan.lesson_of(id) == setting.request.lesson
          and not is_practised_on(setting, entries, id))
    })
    and every i in 0..left.size {
      every j in 0..i { comes_before(left[j].item, left[i].item) }
    }
}

// **Rule 11.** Each of the lesson's items is under the first passage that practises it, or else is
// unpractised. The lists have nothing else, and their order leaves no room for a repeat.
pub spec fn reports_each_item(setting: Setting, sheet: Sheet) -> Bool {
  (every at, entry in sheet.passages { is_reported(setting, sheet.passages[..at], entry) })
    and are_left(setting, sheet.passages, sheet.unpractised)
    and sheet.total_length == length_of(setting, sheet.passages)
}

// Says whether the entries start with all of the passages that are assigned to the lesson, by
// number, and have no other assigned passage.
pub spec fn starts_with_assigned(setting: Setting, entries: [SheetPassage]) -> Bool {
  (every number in 0..setting.passages.size {
    (setting.assignments.get(number)?.lesson == setting.request.lesson)
      == any entry in entries { entry.is_assigned and entry.passage == number }
  })
    and every i in 0..entries.size {
      every j in 0..i {
        if entries[i].is_assigned {
          entries[j].is_assigned and entries[j].passage < entries[i].passage
        }
      }
    }
}

spec fn count_new(setting: Setting, entries: [SheetPassage], number: Int) -> Int {
  range_list(0, setting.catalog.items.size).count(id => is_new(setting, entries, number, id))
}

// Says whether a passage is eligible, fits, and practises something new.
spec fn is_addable(setting: Setting, entries: [SheetPassage], number: Int) -> Bool {
  setting.is_eligible(number)
    and length_of(setting, entries) + setting.passages[number].words.size
      <= setting.request.max_total_length
    and any id: ItemId { is_new(setting, entries, number, id) }
}

// The most new items come first, then the fewest footnotes, the shortest and the lowest number.
spec fn place_of(setting: Setting, entries: [SheetPassage], number: Int) -> (Int, Int, Int, Int) {
  passage = setting.passages.get(number) else return (0, 0, 0, number)
  footnote_count = passage.count_footnotes(setting.plan, setting.request.lesson)
  (-count_new(setting, entries, number), footnote_count, passage.words.size, number)
}

spec fn is_best_addition(setting: Setting, entries: [SheetPassage], number: Int) -> Bool {
  opaque
  is_addable(setting, entries, number) and every other in 0..setting.passages.size {
    if is_addable(setting, entries, other) {
      place_of(setting, entries, number) <= place_of(setting, entries, other)
    }
  }
}

// **Rule 12.** Each passage that the library adds is the best of those that are eligible, fit and
// practise something new. It stops only when no such passage is left.
pub spec fn is_filled(setting: Setting, entries: [SheetPassage]) -> Bool {
  (every at, entry in entries {
    entry.is_assigned or is_best_addition(setting, entries[..at], entry.passage)
  }) and every number in 0..setting.passages.size { not is_addable(setting, entries, number) }
}
