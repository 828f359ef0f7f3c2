import ../tests/support/ids { genitive, logos, nominative, one_per_lesson, singular, theos }

test "a word needs its dictionary form and every one of its topics" {
  word = Word(logos, [nominative, singular])
  plan = one_per_lesson(
    each(
      [logos, nominative, singular],
      [singular, logos, nominative],
      [nominative, singular, logos],
    )
  )
  expect not word.is_known(plan, 2) and word.is_known(plan, 3)
}

test "a word with no grammar needs only its dictionary form" {
  expect Word(logos, []).is_known(one_per_lesson([logos]), 1)
}

test "a repeated word gets one footnote, however its topics are listed" {
  passage = Passage([
    Word(logos, [nominative, singular]),
    Word(theos, [nominative, singular]),
    Word(logos, [singular, nominative, singular]),
  ])

  expect passage.footnotes(Plan.new(), 1) == [0, 1]
}

test "each form of a word has its own footnote, until that form is known" {
  passage = Passage([Word(logos, [nominative]), Word(logos, [genitive])])
  plan = one_per_lesson([logos, nominative, genitive])
  expect passage.footnotes(plan, 1) == [0, 1]
  expect passage.footnotes(plan, 2) == [1]
  expect passage.footnotes(plan, 3).is_empty()
}
