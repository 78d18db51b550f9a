// What can be said of a condition while some answers are missing.
//
// This is stronger than three-valued logic, which would call `late or not late` unknown. A
// condition is settled whenever all the cases that are still possible agree on it.
part lemmas/decisions

import ./conditions { Condition, agree_on, all_of, any_of, differ_only_in, holds }
import ./ranges { Range, fits, guessing }
import ./search { find_example }
import ./twins { can_tip, could_tip }

pub fn can_hold(condition: Condition, ranges: [Range]) -> Bool {
  claim result == any case: List<Int> { fits(case, ranges) and holds(condition, case) }

  find_example(condition, ranges) is not none
}

// Returns the condition's value if it's the same in every case where `assumed` holds, and none if
// it could go either way. With no such case, it returns false.
pub fn settled_value(
  condition: Condition,
  ranges: [Range],
  assumed: Condition = all_of([]),
) -> Bool? {
  spec is_possible = any case: List<Int> {
    fits(case, ranges) and holds(assumed, case) and holds(condition, case)
  }

  spec is_certain = every case: List<Int> {
    if fits(case, ranges) and holds(assumed, case) { holds(condition, case) }
  }

  claim (result == false) == not is_possible and (result == true) == (is_possible and is_certain)

  // The guesses are a case, so with nothing assumed there's always one.
  claim if assumed == all_of([]) { (result == true) == is_certain }

  if not can_hold(all_of([condition, assumed]), ranges) { return false }
  if not can_hold(all_of([condition.negated(), assumed]), ranges) { return true }
  none
}

// Whether changing only this question's answer could change the condition's value.
pub spec fn bears_on(question: Int, condition: Condition, ranges: [Range]) -> Bool {
  any before: List<Int> {
    any after: List<Int> { tips(question, condition, ranges, before, after) }
  }
}

pub spec fn tips(
  question: Int,
  condition: Condition,
  ranges: [Range],
  before: [Int],
  after: [Int],
) -> Bool {
  fits(before, ranges)
    and fits(after, ranges)
    and differ_only_in(question, before, after)
    and not holds(condition, before)
    and holds(condition, after)
}

// Returns the questions that bear on whether any of the alternatives holds, in order.
pub fn open_questions(alternatives: List<Condition>, ranges: [Range]) -> List<Size> {
  require any_of(alternatives).mentions_only_below(ranges.size)
  claim every question: Size {
    result.has(question) == bears_on(question, any_of(alternatives), ranges)
  }

  condition = any_of(alternatives)
  none_holds = condition.negated()
  start = find_example(none_holds, ranges) else return []

  // Each search starts from a case where none holds, and so usually has little to change.
  near_start = guessing(ranges, start)
  prove every case: List<Int> { fits(case, near_start) == fits(case, ranges) }

  prove every question: Size {
    if bears_on(question, condition, ranges) {
      condition.mentions(question)
        and question < ranges.size
        and ranges[question].low < ranges[question].high
    }
  } by {
    only_open_questions_bear(question, condition, ranges)
  }

  mentioned = condition.questions().keys().sorted()
  prove every question: Size { mentioned.has(question) == condition.mentions(question) }

  nothing_assumed = all_of([])
  var open = List<Size>()
  for at, question in mentioned {
    invariant every it: Size {
      open.has(it) == (mentioned[..at].has(it) and bears_on(it, condition, ranges))
    }

    if ranges[question].low == ranges[question].high { continue }
    proof bearing_is_tipping_alone(question, condition, near_start)
    if can_tip([question], alternatives, none_holds, nothing_assumed, near_start) {
      open.push(question)
    }
  }

  open
}

// Tests one question, where `open_questions` tests them all.
pub fn does_bear_on(question: Size, condition: Condition, ranges: [Range]) -> Bool {
  require question < ranges.size and condition.mentions_only_below(ranges.size)
  claim result == bears_on(question, condition, ranges)

  alternatives: List<Condition> = if condition is :any(parts) { parts.value } else { [condition] }
  proof bearing_is_tipping_alone(question, any_of(alternatives), ranges)
  can_tip([question], alternatives, condition.negated(), all_of([]), ranges)
}

// Whether answering these questions is sure to settle the condition, where `assumed` holds.
pub spec fn would_settle_condition(
  asked: [Size],
  condition: Condition,
  assumed: Condition,
  ranges: [Range],
) -> Bool {
  every case: List<Int> {
    every other: List<Int> {
      if fits(case, ranges)
          and fits(other, ranges)
          and holds(assumed, case)
          and holds(assumed, other)
          and agree_on(asked, case, other) {
        holds(condition, case) == holds(condition, other)
      }
    }
  }
}

// Where nothing is assumed, it's enough to ask the questions that bear on a condition.
pub proof fn bearing_questions_settle(asked: [Size], condition: Condition, ranges: [Range]) {
  require every question: Size {
    if bears_on(question, condition, ranges) { asked.has(question) }
  }

  claim would_settle_condition(asked, condition, all_of([]), ranges)

  prove every case: List<Int> {
    every other: List<Int> {
      if fits(case, ranges) and fits(other, ranges) and agree_on(asked, case, other) {
        holds(condition, case) == holds(condition, other)
      }
    }
  } by {
    one_answer_at_a_time(asked, condition, ranges, case, other, ranges.size)
  }
}

pub fn is_sure_to_settle(
  asked: [Size],
  condition: Condition,
  assumed: Condition,
  ranges: [Range],
) -> Bool {
  claim result == would_settle_condition(asked, condition, assumed, ranges)

  // With nothing asked, the two cases have nothing in common, and are quicker to find one at a
  // time than with twins.
  if asked.is_empty() { return settled_value(condition, ranges, assumed) is not none }
  not can_the_rest_tip(asked, condition, assumed, ranges)
}

fn can_the_rest_tip(
  asked: [Size],
  condition: Condition,
  assumed: Condition,
  ranges: [Range],
) -> Bool {
  require condition.mentions_only_below(ranges.size) and assumed.mentions_only_below(ranges.size)
  claim result == not would_settle_condition(asked, condition, assumed, ranges)

  rest = left_open(asked, ranges)
  alternatives = disjuncts(condition)
  proof settling_is_leaving_nothing_to_tip(asked, rest, any_of(alternatives), assumed, ranges)
  can_tip(rest, alternatives, condition.negated(), assumed, ranges)
}

// Returns the questions that would still have no answer, once these were asked.
fn left_open(asked: [Size], ranges: [Range]) -> List<Size> {
  claim every at in asked { at < ranges.size }
  claim every at: Size {
    result.has(at) == (at < ranges.size and ranges[at].low < ranges[at].high and not asked.has(at))
  }

  var is_open = ranges.map(range => range.low < range.high)
  for nth, question in asked {
    invariant is_open.size == ranges.size and every at: Size {
      at >= ranges.size
        or is_open[at] == (ranges[at].low < ranges[at].high and not asked[..nth].has(at))
    }

    is_open[question] = false
  }

  all: List<Size> = List.filled_by(ranges.size, at => at)
  all.filter(at => is_open[at])
}

// Returns parts of which one holds just when the condition does.
fn disjuncts(condition: Condition) -> List<Condition> {
  claim every limit: Size {
    if condition.mentions_only_below(limit) {
      every part in result { part.mentions_only_below(limit) }
    }
  }

  claim every case: List<Int> {
    holds(condition, case) == any part in result { holds(part, case) }
  }

  :any(parts) = condition else return [condition]
  var found = List<Condition>()
  for part in parts.value { found.append(disjuncts(part)) }
  found
}
