const logos = 0
const theos = 1
const nominative = 2
const genitive = 3
const singular = 4

// Teaches one item in each lesson, beginning with lesson 1.
fn plan_of(items: [ItemId]) -> Plan {
  var plan = Plan.new()
  for at, item in items { plan.move(item, at + 1) }
  plan
}

test "a word needs its dictionary form and every one of its topics" {
  word = Word(logos, [nominative, singular])
  plan = plan_of(
    each(
      [logos, nominative, singular],
      [singular, logos, nominative],
      [nominative, singular, logos],
    )
  )
  expect not word.is_known(plan, 2) and word.is_known(plan, 3)
}

test "a word with no grammar needs only its dictionary form" {
  expect Word(logos, []).is_known(plan_of([logos]), 1)
}

test "a repeated word gets one footnote, however its topics are listed" {
  passage = Passage([
    Word(logos, [nominative, singular]),
    Word(theos, [nominative, singular]),
    Word(logos, [singular, nominative, singular]),
  ])

  expect passage.footnotes(Plan.new(), 1) == [0, 1]
}

test "each form of a word has its own footnote, until that form is known" {
  passage = Passage([Word(logos, [nominative]), Word(logos, [genitive])])
  plan = plan_of([logos, nominative, genitive])
  expect passage.footnotes(plan, 1) == [0, 1]
  expect passage.footnotes(plan, 2) == [1]
  expect passage.footnotes(plan, 3).is_empty()
}
