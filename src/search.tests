import random
import ./conditions { all_of, any_of }
import ./samples { plainly_holds, random_condition, random_range }

const open_range = Range { low: 0, high: 3, guess: 0 }

test "the search agrees with trying every case" (seed: u64) {
  var rng = random.new(seed)
  goal = random_condition(edit rng, 3)
  ranges = List.filled_by(4, _ => random_range(edit rng))
  questions = [0, 1, 2, 3]
  match find_example(goal, ranges) {
    some(case) => {
      expect plainly_holds(goal, case)
      expect questions.all(at => ranges[at].low <= case[at] <= ranges[at].high)
    }
    none => for n in 0..256 {
      case = [n % 4, n / 4 % 4, n / 16 % 4, n / 64]
      if questions.all(at => ranges[at].low <= case[at] <= ranges[at].high) {
        expect not plainly_holds(goal, case)
      }
    }
  }
}

test "thresholds on one question are compared with each other" {
  expect find_example(all_of([at_least(0, 2), below(0, 3)]), [open_range]) == [2]
  expect find_example(all_of([at_least(0, 2), below(0, 2)]), [open_range]) is none
}

test "a dead end doesn't retry the choices that had no part in it" {
  // There are 2^60 ways to meet these, and none of them helps with the four that follow.
  var parts = List.filled_by(60, i => any_of([at_least(2 * i + 2, 1), at_least(2 * i + 3, 1)]))
  for first in [at_least(0, 1), below(0, 1)] {
    for second in [at_least(1, 1), below(1, 1)] { parts.push(any_of([first, second])) }
  }

  expect find_example(all_of(parts), List.filled(122, open_range)) is none
}
