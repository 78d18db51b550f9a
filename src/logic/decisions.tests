import ../assumptions { exactly_one_of }
import ../questions { is_yes }
import ./conditions { at_least }
import ./samples { no, open }

fn settles(asked: [Size], condition: Condition, assumed: Condition = all_of([])) -> Bool {
  is_sure_to_settle(asked, condition, assumed, [open, open, open])
}

test "with nothing assumed, it takes every question that bears on a condition to settle it" {
  condition = any_of([is_yes(0), is_yes(1)])
  expect settles([0, 1], condition)
  expect not settles([0, 2], condition) and not settles([1, 2], condition)
  expect settles([], any_of([is_yes(0), is_yes(0).negated()]))
  expect is_sure_to_settle([1], condition, all_of([]), [no, open])
}

test "an assumption can let one question stand in for others" {
  condition = any_of([is_yes(0), is_yes(1)])
  expect settles([2], condition, exactly_one_of([0, 1, 2]))
  expect not settles([0], condition, exactly_one_of([0, 1, 2]))
  expect settles([], condition, exactly_one_of([0, 1]))
}

test "a number that's asked is the same on both sides of every threshold" {
  ranges = [Range { low: 0, high: 99, guess: 0 }, open]
  assumed = any_of([all_of([is_yes(1), at_least(0, 20)]), is_yes(1).negated()])
  condition = any_of([is_yes(1), at_least(0, 10)])
  expect is_sure_to_settle([0], condition, assumed, ranges)
  expect not is_sure_to_settle([1], condition, assumed, ranges)
}
