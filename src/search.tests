import random
import ./conditions { all_of, any_of }

const open_range = Range { low: 0, high: 3, guess: 0 }

fn random_condition(edit rng: random.Rng, depth: Int) -> Condition {
  if depth == 0 or rng.below(5) == 0 {
    question = rng.below(4)
    threshold = rng.below(5)
    return if rng.below(2) == 0 {
      at_least(question, threshold)
    } else {
      below(question, threshold)
    }
  }

  var parts = List<Condition>()
  for _ in 0..rng.below(5) { parts.push(random_condition(edit rng, depth - 1)) }
  if depth % 2 == 1 { all_of(parts) } else { any_of(parts) }
}

fn random_range(edit rng: random.Rng) -> Range {
  ends = [rng.below(4), rng.below(4), rng.below(4)].sorted()
  Range { low: ends[0], guess: ends[1], high: ends[2] }
}

fn plainly_holds(condition: Condition, case: [Int]) -> Bool {
  match condition {
    :compare(it) if it.is_at_least => case[it.question] >= it.threshold
    :compare(it) => case[it.question] < it.threshold
    :all(parts) => parts.value.all(part => plainly_holds(part, case))
    :any(parts) => parts.value.any(part => plainly_holds(part, case))
  }
}

test "the search agrees with trying every case" (seed: u64) {
  var rng = random.new(seed)
  goal = random_condition(edit rng, 3)
  ranges = List.filled_by(4, _ => random_range(edit rng))
  questions = [0, 1, 2, 3]
  match find_example(goal, ranges) {
    some(case) => {
      expect plainly_holds(goal, case)
      expect questions.all(at => ranges[at].low <= case[at] <= ranges[at].high)
    }
    none => for n in 0..256 {
      case = [n % 4, n / 4 % 4, n / 16 % 4, n / 64]
      if questions.all(at => ranges[at].low <= case[at] <= ranges[at].high) {
        expect not plainly_holds(goal, case)
      }
    }
  }
}

test "thresholds on one question are compared with each other" {
  expect find_example(all_of([at_least(0, 2), below(0, 3)]), [open_range]) == [2]
  expect find_example(all_of([at_least(0, 2), below(0, 2)]), [open_range]) is none
}

test "a dead end doesn't retry the choices that had no part in it" {
  // There are 2^60 ways to meet these, and none of them helps with the four that follow.
  var parts = List.filled_by(60, i => any_of([at_least(2 * i + 2, 1), at_least(2 * i + 3, 1)]))
  for first in [at_least(0, 1), below(0, 1)] {
    for second in [at_least(1, 1), below(1, 1)] { parts.push(any_of([first, second])) }
  }

  expect find_example(all_of(parts), List.filled(122, open_range)) is none
}
