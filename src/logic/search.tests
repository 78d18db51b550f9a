import random
import ./conditions { all_of, any_of }
import ./samples { cases_in, plainly_holds, random_condition, random_range, zero_to_three }

test "the search agrees with trying every case" (seed: u64) {
  var rng = random.new(seed)
  goal = random_condition(edit rng, 3)
  ranges = List.filled_by(4, _ => random_range(edit rng))
  examples = cases_in(ranges).filter(case => plainly_holds(goal, case))
  match find_example(goal, ranges) {
    some(case) => expect examples.has(case)
    none => expect examples.is_empty()
  }
}

test "thresholds on one question are compared with each other" {
  expect find_example(all_of([at_least(0, 2), below(0, 3)]), [zero_to_three]) == [2]
  expect find_example(all_of([at_least(0, 2), below(0, 2)]), [zero_to_three]) is none
}

test "a dead end doesn't retry the choices that had no part in it" {
  // There are 2^60 ways to meet these, and none of them helps with the four that follow.
  var parts = List.filled_by(60, i => any_of([at_least(2 * i + 2, 1), at_least(2 * i + 3, 1)]))
  for first in [at_least(0, 1), below(0, 1)] {
    for second in [at_least(1, 1), below(1, 1)] { parts.push(any_of([first, second])) }
  }

  expect find_example(all_of(parts), List.filled(122, zero_to_three)) is none
}
