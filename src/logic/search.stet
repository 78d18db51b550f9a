// Looks for a case in which a condition holds, or shows that there is none.
//
// The condition is turned into clauses for the solver. This is satisfiability, so rules that are
// built to be hard can take exponential time.
import ./conditions { Condition, at_least, below, holds }
import ./encoding { Encoding }
import ./narrowing { narrow }
import ./ranges { Range, fits }

// How often to narrow the ranges, before turning to the solver. A second pass lets a list of types
// make use of what the assumptions below it ruled out.
const narrowing_passes = 2

// How often to try mending just the broken parts of a goal, before taking on all of it.
const quick_tries = 4

pub fn find_example(goal: Condition, ranges: [Range]) -> List<Int>? {
  claim if result is some(case) { fits(case, ranges) and holds(goal, case) }
  claim if result is none {
    every case: List<Int> {
      if fits(case, ranges) { not holds(goal, case) }
    }
  }

  // Most of a large goal is usually met by the guesses, or once its plain consequences are drawn,
  // and needn't go to the solver at all.
  var narrowed = copy ranges
  for _ in 0..narrowing_passes {
    case = narrowed.map(range => range.guess)
    if goal.is_met(case) { return case }
    if not narrow(edit narrowed, goal) { return none }
  }

  var case = narrowed.map(range => range.guess), taken_on = List<Condition>()
  for _ in 0..quick_tries {
    before = taken_on.size
    add_broken(goal, case, edit taken_on)
    if taken_on.size == before { return case }
    case = try solve_all(taken_on, narrowed)
  }

  case = try solve_all(conjuncts(goal), narrowed)
  if not goal.is_met(case) { panic("the solver's values meet the clauses") }
  case
}

// Adds the conjuncts of the goal that the case doesn't meet.
fn add_broken(goal: Condition, case: [Int], edit broken: List<Condition>) {
  claim broken.size >= (old broken).size
  claim if broken.size == (old broken).size { holds(goal, case) }
  claim every other: List<Int> {
    if holds(goal, other) and every it in old broken { holds(it, other) } {
      every it in broken { holds(it, other) }
    }
  }

  if goal is :all(parts) {
    for part in parts.value { add_broken(part, case, edit broken) }
  } else if not goal.is_met(case) {
    broken.push(goal)
  }
}

// Returns parts that all hold just when the condition does.
fn conjuncts(condition: Condition) -> List<Condition> {
  claim every case: List<Int> {
    holds(condition, case) == every part in result { holds(part, case) }
  }

  :all(parts) = condition else return [condition]
  var found = List<Condition>()
  for part in parts.value { found.append(conjuncts(part)) }
  found
}

fn solve_all(goals: [Condition], ranges: [Range]) -> List<Int>? {
  claim if result is some(case) { fits(case, ranges) }
  claim if result is none {
    every case: List<Int> {
      if fits(case, ranges) {
        any goal in goals { not holds(goal, case) }
      }
    }
  }

  var encoding = Encoding.new()
  for goal in goals { encoding.add_goal(goal) }

  encoding.add_order()
  thresholds = copy encoding.thresholds
  for (question, threshold), _ in thresholds {
    invariant every case: List<Int> {
      if fits(case, ranges) and every goal in goals { holds(goal, case) } {
        encoding.leaves_in(case)
      }
    }

    if threshold <= ranges[question].low { encoding.add_goal(at_least(question, threshold)) }
    if threshold > ranges[question].high { encoding.add_goal(below(question, threshold)) }
  }

  values = try encoding.solve(ranges.map(range => range.guess))

  // Each guess moves only as far as the thresholds make it.
  var moved = copy ranges
  for (question, threshold), variable in thresholds {
    edit range = moved[question]
    range.guess = if values[variable] {
      max(range.guess, threshold)
    } else {
      min(range.guess, threshold - 1)
    }
  }

  moved.map(range => range.guess)
}
