// Looks for a case in which a condition holds, or shows that there is none.
//
// The search keeps a guess at every answer. While the guesses break the condition, it picks a
// comparison that they fail, and tries first the answers that pass it and then those that don't.
// A dead end says which questions were to blame, so choices that had no part in it aren't retried.
// This is satisfiability, so rules that are built to be hard can still take exponential time.
import ./conditions { Comparison, Condition, answer_in, holds }

// The answers that a question may still have. The guess is tried first, and only affects speed.
pub data Range { low: Int, high: Int, guess: Int } where low <= guess <= high

pub type Outcome =
  | example(List<Int>)
  | impossible(Set<Size>)  // The ranges of these questions are enough to rule the condition out.

pub fn Range.exactly(answer: Int) -> Range { Range { low: answer, high: answer, guess: answer } }

pub spec fn is_within(answer: Int, range: Range) -> Bool { range.low <= answer <= range.high }

// Whether a case is one of those that the ranges allow.
pub spec fn fits(case: [Int], ranges: [Range]) -> Bool {
  case.size == ranges.size and every at in 0..ranges.size { is_within(case[at], ranges[at]) }
}

// The same, looking only at some of the questions.
pub spec fn fits_on(case: [Int], ranges: [Range], questions: Set<Size>) -> Bool {
  every at in 0..ranges.size {
    if questions.has(at) { is_within(answer_in(case, at), ranges[at]) }
  }
}

// Returns the same ranges, with a case as their guesses.
pub fn guessing(ranges: [Range], case: [Int]) -> List<Range> {
  claim result.size == ranges.size
  claim every at in 0..ranges.size {
    result[at].low == ranges[at].low and result[at].high == ranges[at].high
  }

  List.filled_by(ranges.size, at => Range { ..ranges[at], guess: case[at] })
}

pub fn find_example(goal: Condition, take ranges: List<Range>) -> Outcome {
  claim if result is :example(case) { fits(case, old ranges) and holds(goal, case) }
  claim if result is :impossible(blamed) {
    every case: List<Int> {
      if fits_on(case, old ranges, blamed) { not holds(goal, case) }
    }
  }

  search(goal, edit ranges)
}

fn search(goal: Condition, edit ranges: List<Range>) -> Outcome {
  claim ranges == old ranges
  claim if result is :example(case) { fits(case, ranges) and holds(goal, case) }
  claim if result is :impossible(blamed) {
    every case: List<Int> {
      if fits_on(case, ranges, blamed) { not holds(goal, case) }
    }
  }

  if is_met(goal, ranges) { return :example(ranges.map(range => range.guess)) }
  if is_ruled_out(goal, ranges) { return :impossible(blame(goal, ranges)) }

  comparison = easiest_repair(goal, ranges).comparison
  question = comparison.question
  whole = ranges[question]
  (passing, failing) = whole.split(comparison)

  ranges[question] = passing
  first = search(goal, edit ranges)
  ranges[question] = whole
  :impossible(first_blamed) = first else return first
  if not first_blamed.has(question) { return first }

  ranges[question] = failing
  second = search(goal, edit ranges)
  ranges[question] = whole
  :impossible(second_blamed) = second else return second
  if not second_blamed.has(question) { return second }

  :impossible(first_blamed.union(second_blamed))
}

// Returns the answers that pass the comparison, and those that fail it.
fn Range.split(self, comparison: Comparison) -> (Range, Range) {
  require @low < comparison.threshold <= @high

  threshold = comparison.threshold
  lower = Range { low: @low, high: threshold - 1, guess: min(@guess, threshold - 1) }
  upper = Range { low: threshold, high: @high, guess: max(@guess, threshold) }
  if comparison.is_at_least { (upper, lower) } else { (lower, upper) }
}

// Whether the condition holds for the guesses.
fn is_met(condition: Condition, ranges: [Range]) -> Bool {
  claim result == holds(condition, ranges.map(range => range.guess))

  match condition {
    :compare(it) => it.passes(ranges[it.question].guess)
    :all(parts) => parts.value.all(part => is_met(part, ranges))
    :any(parts) => parts.value.any(part => is_met(part, ranges))
  }
}

// Whether the condition plainly can't hold, looking at each comparison by itself.
fn is_ruled_out(condition: Condition, ranges: [Range]) -> Bool {
  match condition {
    :compare(it) => {
      range = ranges[it.question]
      not it.passes(range.low) and not it.passes(range.high)
    }
    :all(parts) => parts.value.any(part => is_ruled_out(part, ranges))
    :any(parts) => parts.value.all(part => is_ruled_out(part, ranges))
  }
}

// Returns the questions whose ranges rule the condition out.
fn blame(condition: Condition, ranges: [Range]) -> Set<Size> {
  proved require is_ruled_out(condition, ranges)
  claim every case: List<Int> {
    if fits_on(case, ranges, result) { not holds(condition, case) }
  }

  match condition {
    :compare(it) => Set.of([it.question])
    :all(parts) => {
      culprit = parts.value.first_where(part => is_ruled_out(part, ranges))
        else panic("one of the parts is ruled out")
      blame(culprit, ranges)
    }
    :any(parts) => {
      var blamed = Set<Size>()
      for at, part in parts.value {
        invariant every case: List<Int> {
          if fits_on(case, ranges, blamed) {
            every i in 0..at { not holds(parts.value[i], case) }
          }
        }

        blamed.add_all(blame(part, ranges))
      }

      blamed
    }
  }
}

// A comparison that the guesses fail but could pass, and how many alternatives it's one of.
data Repair { comparison: Comparison, alternatives: Int }

// Picks what to try next for a condition that's neither met nor ruled out. The part with the fewest
// alternatives goes first, so that forced moves are made before free ones.
fn easiest_repair(condition: Condition, ranges: [Range]) -> Repair {
  match condition {
    :compare(comparison) => Repair { comparison, alternatives: 1 }
    :all(parts) => {
      repairs = repairs_of(parts.value, ranges)
      repairs.min_by(repair => repair.alternatives) else panic("one of the parts isn't met")
    }
    :any(parts) => {
      repairs = repairs_of(parts.value, ranges)
      easiest = repairs.min_by(repair => repair.alternatives) else panic("one of the parts is open")
      Repair { ..easiest, alternatives: repairs.sum(repair => repair.alternatives) }
    }
  }
}

fn repairs_of(parts: [Condition], ranges: [Range]) -> List<Repair> {
  var repairs = List<Repair>()
  for part in parts {
    if not is_met(part, ranges) and not is_ruled_out(part, ranges) {
      repairs.push(easiest_repair(part, ranges))
    }
  }

  repairs
}
