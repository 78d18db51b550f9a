// Conditions and ranges for tests. The random ones are on four questions, whose answers go from 0
// to 3.
import random
import ./conditions { Condition, all_of, any_of, at_least, below }
import ./ranges { Range }

// The ranges of a yes/no question.
pub const open = Range { low: 0, high: 1, guess: 0 }
pub const yes = Range.exactly(1)
pub const no = Range.exactly(0)

pub const zero_to_three = Range { low: 0, high: 3, guess: 0 }

pub fn random_condition(edit rng: random.Rng, depth: Int) -> Condition {
  if depth == 0 or rng.below(5) == 0 {
    question = rng.below(4)
    threshold = rng.below(5)
    return if rng.below(2) == 0 {
      at_least(question, threshold)
    } else {
      below(question, threshold)
    }
  }

  var parts = List<Condition>()
  for _ in 0..rng.below(5) { parts.push(random_condition(edit rng, depth - 1)) }
  if depth % 2 == 1 { all_of(parts) } else { any_of(parts) }
}

pub fn random_range(edit rng: random.Rng) -> Range {
  ends = [rng.below(4), rng.below(4), rng.below(4)].sorted()
  Range { low: ends[0], guess: ends[1], high: ends[2] }
}

pub fn plainly_holds(condition: Condition, case: [Int]) -> Bool {
  match condition {
    :compare(it) if it.is_at_least => case[it.question] >= it.threshold
    :compare(it) => case[it.question] < it.threshold
    :all(parts) => parts.value.all(part => plainly_holds(part, case))
    :any(parts) => parts.value.any(part => plainly_holds(part, case))
  }
}

pub fn cases_in(ranges: [Range]) -> List<List<Int>> {
  all: List<List<Int>> = List.filled_by(256, n => [n % 4, n / 4 % 4, n / 16 % 4, n / 64])
  all.filter(case => every at, range in ranges { range.low <= case[at] <= range.high })
}
