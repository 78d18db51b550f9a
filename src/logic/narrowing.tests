import random
import ../assumptions { if_then }
import ./conditions { at_least, below }
import ./samples { cases_in, plainly_holds, random_condition, random_range }

test "a plain consequence narrows a range, and leaves its condition with nothing to say" {
  digit = Range { low: 0, high: 9, guess: 5 }
  either = any_of([at_least(2, 7), below(2, 3)])
  goal = all_of([below(0, 4), if_then(at_least(1, 1), at_least(0, 8)), either])
  var ranges = List.filled(3, digit)
  expect narrow(edit ranges, goal)
  expect ranges == [Range { low: 0, high: 3, guess: 3 }, Range.exactly(0), digit]
  expect trimmed(goal, ranges) == either
  expect not narrow(edit ranges, at_least(1, 1))
}

test "narrowing and trimming leave just the cases that met the goal" (seed: u64) {
  var rng = random.new(seed)
  goal = random_condition(edit rng, 3)
  var ranges = List.filled_by(4, _ => random_range(edit rng))
  before = cases_in(ranges).filter(case => plainly_holds(goal, case))
  expect narrow(edit ranges, goal) or before.is_empty()
  expect cases_in(ranges).filter(case => plainly_holds(trimmed(goal, ranges), case)) == before
}
