import ./passage { Word }
import ../tests/support/ids { genitive, logos, nominative, theos }

// Its passages are λόγος, and λόγος θεοῦ.
fn two_passages() -> Index {
  var index = Index.new()
  _ = index.add(Passage([Word(logos, [nominative])]))
  _ = index.add(Passage([Word(logos, [nominative]), Word(theos, [genitive])]))
  index
}

test "a passage has no first lesson until all that it needs is in the plan" {
  var index = two_passages()
  index.move(logos, 1)
  expect index.first_lessons == [none, none]
  index.move(nominative, 2)
  expect index.first_lessons == [2, none]
  index.move(logos, none)
  expect index.first_lessons == [none, none]
}

test "moving an item earlier helps only until something else holds the passage back" {
  var index = two_passages()
  for (item, lesson) in [(logos, 1), (nominative, 2), (theos, 4), (genitive, 9)] {
    index.move(item, lesson)
  }

  expect index.first_lessons == [2, 9]
  index.move(genitive, 1)
  expect index.first_lessons == [2, 4]
  index.move(logos, 6)
  expect index.first_lessons == [6, 6]
}

test "a passage that's added later is placed by the plan so far" {
  var index = two_passages()
  index.move(theos, 3)
  expect index.add(Passage([Word(theos, [])])) == 2
  expect index.first_lessons[2] == 3
}

test "a passage counts once for an item, however often it has it" {
  var index = two_passages()
  _ = index.add(Passage([Word(theos, [nominative]), Word(theos, [genitive])]))
  expect index.count_passages_that_need(theos) == 2
  expect index.count_passages_that_need(99) == 0
}
