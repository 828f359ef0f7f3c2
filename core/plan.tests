test "an item is taught from its lesson on" {
  var plan = Plan.new()
  plan.move(4, 3)
  expect not plan.has_taught(4, 2) and plan.has_taught(4, 3) and plan.has_taught(4, 9)
}

test "an item that's in no lesson is never taught" {
  var plan = Plan.new()
  plan.move(4, 3)
  plan.move(4, none)
  expect not plan.has_taught(each(0, 4, 5), Int.max_value())
}

test "several items are complete at the latest of their lessons" {
  var plan = Plan.new()
  plan.move(0, 7)
  plan.move(2, -1)
  expect plan.first_lesson_with([2]) == -1
  expect plan.first_lesson_with([0, 2]) == 7
  expect plan.first_lesson_with([0, 1, 2]) is none
}
