import ./passage { Word }
import ../tests/support/ids { genitive, logos, nominative, plan_of, theos }

test "a passage practises only what's in exactly that lesson, and each item once" {
  passage = Passage([Word(logos, [nominative]), Word(theos, [nominative]), Word(theos, [])])
  plan = plan_of([(logos, 1), (theos, 2), (nominative, 2), (genitive, 2)])
  expect practised_items(passage, plan, 2).sorted() == [theos, nominative]
  expect practised_items(passage, plan, 3).is_empty()
}

test "a word that needs a footnote practises neither its dictionary form nor its topics" {
  passage = Passage([Word(logos, [genitive]), Word(theos, [nominative])])
  expect practised_items(passage, plan_of([(logos, 1), (nominative, 1)]), 1).is_empty()
}

test "a known form of a word practises it, even after a form that needs a footnote" {
  passage = Passage([Word(logos, [genitive]), Word(logos, [nominative])])
  expect practised_items(passage, plan_of([(nominative, 1), (logos, 2)]), 2) == [logos]
}
