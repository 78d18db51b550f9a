// What can be said of a condition while some answers are missing.
//
// This is stronger than three-valued logic, which would call `late or not late` unknown. A
// condition is settled whenever all the cases that are still possible agree on it.
part lemmas/decisions

import ./conditions {
  Condition, agree_on, all_of, answers_to, any_of, differ_only_in, holds, ignores,
}
import ./ranges { Range, fits, guessing }
import ./search { find_example }

pub fn can_hold(condition: Condition, ranges: [Range]) -> Bool {
  claim result == any case: List<Int> { fits(case, ranges) and holds(condition, case) }

  find_example(condition, ranges) is not none
}

// Returns the condition's value if the ranges settle it, and none if it could go either way.
pub fn settled_value(condition: Condition, ranges: [Range]) -> Bool? {
  claim (result == true) == every case: List<Int> {
    if fits(case, ranges) { holds(condition, case) }
  }

  claim (result == false) == every case: List<Int> {
    if fits(case, ranges) { not holds(condition, case) }
  }

  // The guesses are a case, so the condition can't be both always true and always false.
  prove fits(ranges.map(range => range.guess), ranges)
  if not can_hold(condition, ranges) { return false }
  if not can_hold(condition.negated(), ranges) { return true }
  none
}

// Whether changing only this question's answer could change the condition's value.
pub spec fn bears_on(question: Int, condition: Condition, ranges: [Range]) -> Bool {
  any before: List<Int> {
    any after: List<Int> { tips(question, condition, ranges, before, after) }
  }
}

pub spec fn tips(
  question: Int,
  condition: Condition,
  ranges: [Range],
  before: [Int],
  after: [Int],
) -> Bool {
  fits(before, ranges)
    and fits(after, ranges)
    and differ_only_in(question, before, after)
    and not holds(condition, before)
    and holds(condition, after)
}

// Returns the questions that bear on whether any of the alternatives holds, in order.
pub fn open_questions(alternatives: List<Condition>, ranges: [Range]) -> List<Size> {
  require not any_of(alternatives).mentions(ranges.size)
  claim every question: Size {
    result.has(question) == bears_on(question, any_of(alternatives), ranges)
  }

  condition = any_of(alternatives)
  none_holds = condition.negated()
  start = find_example(none_holds, ranges) else return []

  // Each search starts from a case where none holds, and so usually has little to change.
  near_start = guessing(ranges, start)
  prove every case: List<Int> { fits(case, near_start) == fits(case, ranges) }

  prove every question: Size {
    if bears_on(question, condition, ranges) {
      condition.mentions(question)
        and question < ranges.size
        and ranges[question].low < ranges[question].high
    }
  } by {
    only_open_questions_bear(question, condition, ranges)
  }

  mentioned = condition.questions().keys().sorted()
  prove every question: Size { mentioned.has(question) == condition.mentions(question) }

  var open = List<Size>()
  for at, question in mentioned {
    invariant every it: Size {
      open.has(it) == (mentioned[..at].has(it) and bears_on(it, condition, ranges))
    }

    if ranges[question].low == ranges[question].high { continue }
    if can_tip(question, alternatives, none_holds, near_start) { open.push(question) }
  }

  open
}

// Tests one question, where `open_questions` tests them all.
pub fn does_bear_on(question: Size, condition: Condition, ranges: [Range]) -> Bool {
  require question < ranges.size and not condition.mentions(ranges.size)
  claim result == bears_on(question, condition, ranges)

  alternatives: List<Condition> = if condition is :any(parts) { parts.value } else { [condition] }
  can_tip(question, alternatives, condition.negated(), ranges)
}

// Gives the question a twin, and looks for a case where no alternative holds, but one would if it
// took the twin's answer.
fn can_tip(
  question: Size,
  alternatives: List<Condition>,
  none_holds: Condition,
  ranges: [Range],
) -> Bool {
  proved require question < ranges.size and not any_of(alternatives).mentions(ranges.size)
  proved require every case: List<Int> {
    holds(none_holds, case) == not holds(any_of(alternatives), case)
  }

  claim result == bears_on(question, any_of(alternatives), ranges)

  goal = tipping_goal(question, ranges.size, alternatives, none_holds)
  with_twin = ranges + [ranges[question]]
  proof twin_stands_for_change(question, any_of(alternatives), goal, ranges, with_twin)
  can_hold(goal, with_twin)
}

fn tipping_goal(
  question: Size,
  twin: Size,
  alternatives: List<Condition>,
  none_holds: Condition,
) -> Condition {
  proved require question < twin
  proved require every case: List<Int> {
    holds(none_holds, case) == not holds(any_of(alternatives), case)
  }

  claim every case: List<Int> {
    if case.size == twin + 1 {
      holds(result, case)
        == (not holds(any_of(alternatives), case)
          and holds(any_of(alternatives), case.with_item_at(question, case[twin])))
    }
  }

  // An alternative that doesn't mention the question can't be the one that starts to hold.
  affected = alternatives.filter(it => it.mentions(question))
  with_twin = affected.map(it => it.renamed(question, twin))
  prove every case: List<Int> {
    if case.size == twin + 1 and holds(none_holds, case) {
      holds(any_of(with_twin), case)
        == holds(any_of(alternatives), case.with_item_at(question, case[twin]))
    }
  } by {
    spec swapped = case.with_item_at(question, case[twin])
    prove every it in alternatives {
      if not it.mentions(question) { holds(it, case) == holds(it, swapped) }
    } by {
      ignores(it, question, case, swapped)
    }
  }

  all_of([any_of(with_twin), none_holds])
}

// Whether answering these questions is sure to settle the condition, where `assumed` holds.
pub spec fn would_settle_condition(
  asked: [Size],
  condition: Condition,
  assumed: Condition,
  ranges: [Range],
) -> Bool {
  every case: List<Int> {
    every other: List<Int> {
      if fits(case, ranges)
          and fits(other, ranges)
          and holds(assumed, case)
          and holds(assumed, other)
          and agree_on(asked, case, other) {
        holds(condition, case) == holds(condition, other)
      }
    }
  }
}

// Where nothing is assumed, it's enough to ask the questions that bear on a condition.
pub proof fn bearing_questions_settle(asked: [Size], condition: Condition, ranges: [Range]) {
  require every question: Size {
    if bears_on(question, condition, ranges) { asked.has(question) }
  }

  claim would_settle_condition(asked, condition, all_of([]), ranges)

  prove every case: List<Int> {
    every other: List<Int> {
      if fits(case, ranges) and fits(other, ranges) and agree_on(asked, case, other) {
        holds(condition, case) == holds(condition, other)
      }
    }
  } by {
    one_answer_at_a_time(asked, condition, ranges, case, other, ranges.size)
  }
}

// Gives each open question that isn't asked a twin, and looks for a case where the condition fails,
// but would hold with the twins' answers.
pub fn is_sure_to_settle(
  asked: [Size],
  condition: Condition,
  assumed: Condition,
  ranges: [Range],
) -> Bool {
  claim result == would_settle_condition(asked, condition, assumed, ranges)

  // With nothing asked, the two cases have nothing in common, and are quicker to find one at a
  // time.
  if asked.is_empty() {
    return not can_hold(all_of([condition, assumed]), ranges)
      or not can_hold(all_of([condition.negated(), assumed]), ranges)
  }

  own: List<Size> = List.filled_by(ranges.size, at => at)
  var twins: List<Size> =
    own.map(at => if ranges[at].low == ranges[at].high { at } else { ranges.size + at })
  for at in asked { twins[at] = at }

  affected = affected_alternatives(condition, own, twins)

  fails_first = all_of([condition.negated(), assumed]).renumbered(own)
  goal = all_of([any_of(affected), assumed.renumbered(twins), fails_first])
  doubled = ranges + ranges
  proof twins_stand_for_another_case(asked, condition, assumed, goal, own, twins, ranges, doubled)
  not can_hold(goal, doubled)
}

// Returns the alternatives that have twins in them, since no other can be the one that starts to
// hold.
fn affected_alternatives(condition: Condition, own: [Size], twins: [Size]) -> List<Condition> {
  claim every case: List<Int> {
    if not holds(condition, answers_to(own, case)) {
      holds(condition, answers_to(twins, case)) == any it in result { holds(it, case) }
    }
  }

  alternatives = disjuncts(condition)
  var affected = List<Condition>()
  for at, alternative in alternatives {
    invariant every case: List<Int> {
      if not holds(condition, answers_to(own, case)) {
        (any i in 0..at { holds(alternatives[i], answers_to(twins, case)) })
          == any it in affected { holds(it, case) }
      }
    }

    with_twins = alternative.renumbered(twins)
    if with_twins != alternative.renumbered(own) { affected.push(with_twins) }
  }

  affected
}

// Returns parts of which one holds just when the condition does.
fn disjuncts(condition: Condition) -> List<Condition> {
  claim every case: List<Int> {
    holds(condition, case) == any part in result { holds(part, case) }
  }

  :any(parts) = condition else return [condition]
  var found = List<Condition>()
  for part in parts.value { found.append(disjuncts(part)) }
  found
}
