// Looks for a case in which a condition holds, or shows that there is none.
//
// The condition is turned into clauses for the solver. This is satisfiability, so rules that are
// built to be hard can take exponential time.
import ./conditions { Condition, at_least, below, holds }
import ./encoding { Encoding }

// The answers that a question may still have. The guess is tried first, and only affects speed.
pub data Range { low: Int, high: Int, guess: Int } where low <= guess <= high

pub fn Range.exactly(answer: Int) -> Range { Range { low: answer, high: answer, guess: answer } }

pub spec fn is_within(answer: Int, range: Range) -> Bool { range.low <= answer <= range.high }

// Whether a case is one of those that the ranges allow.
pub spec fn fits(case: [Int], ranges: [Range]) -> Bool {
  case.size == ranges.size and every at in 0..ranges.size { is_within(case[at], ranges[at]) }
}

// Returns the same ranges, with a case as their guesses.
pub fn guessing(ranges: [Range], case: [Int]) -> List<Range> {
  claim result.size == ranges.size
  claim every at in 0..ranges.size {
    result[at].low == ranges[at].low and result[at].high == ranges[at].high
  }

  List.filled_by(ranges.size, at => Range { ..ranges[at], guess: case[at] })
}

// How often to try mending just the broken parts of a goal, before taking on all of it.
const quick_tries = 4

pub fn find_example(goal: Condition, ranges: [Range]) -> List<Int>? {
  claim if result is some(case) { fits(case, ranges) and holds(goal, case) }
  claim if result is none {
    every case: List<Int> {
      if fits(case, ranges) { not holds(goal, case) }
    }
  }

  // Most of a large goal is usually met by the guesses, and needn't go to the solver at all.
  parts = conjuncts(goal)
  var case = ranges.map(range => range.guess), taken_on = List<Condition>()
  for _ in 0..quick_tries {
    broken = parts.filter(part => not part.is_met(case))
    if broken.is_empty() { return case }
    taken_on.extend(broken)
    case = try solve_all(taken_on, ranges)
  }

  case = try solve_all(parts, ranges)
  if not goal.is_met(case) { panic("the solver's values meet the clauses") }
  case
}

// Returns parts that all hold just when the condition does.
fn conjuncts(condition: Condition) -> List<Condition> {
  claim every case: List<Int> {
    holds(condition, case) == every part in result { holds(part, case) }
  }

  :all(parts) = condition else return [condition]
  var found = List<Condition>()
  for part in parts.value { found.append(conjuncts(part)) }
  found
}

fn solve_all(goals: [Condition], ranges: [Range]) -> List<Int>? {
  claim if result is some(case) { fits(case, ranges) }
  claim if result is none {
    every case: List<Int> {
      if fits(case, ranges) {
        any goal in goals { not holds(goal, case) }
      }
    }
  }

  var encoding = Encoding.new()
  for goal in goals { encoding.add_goal(goal) }

  encoding.add_order()
  for (question, threshold), _ in copy encoding.thresholds {
    invariant every case: List<Int> {
      if fits(case, ranges) and every goal in goals { holds(goal, case) } { encoding.allows(case) }
    }

    if threshold <= ranges[question].low { encoding.add_goal(at_least(question, threshold)) }
    if threshold > ranges[question].high { encoding.add_goal(below(question, threshold)) }
  }

  values = try encoding.solve(ranges.map(range => range.guess))

  // Each guess moves only as far as the thresholds make it.
  var moved = copy ranges
  for (question, threshold), variable in encoding.thresholds {
    edit range = moved[question]
    range.guess = if values[variable] {
      max(range.guess, threshold)
    } else {
      min(range.guess, threshold - 1)
    }
  }

  moved.map(range => range.guess)
}
