// Picks out the answers and the rules that a result really rests on.
//
// Each function drops whatever it can do without, last first, so nothing that's left is spare. They
// don't call `without_spares`, since each of their tries reuses the work of the one before.
// `known` has the ranges with the answers given, and `blank` the ranges with none.
part lemmas/support

import ./conditions { Condition, all_of, answer_in, holds }
import ./decisions { bears_on, can_hold, does_bear_on, settled_value }
import ./ranges { Range, fits, guessing, is_within, is_blank_or_answered }
import ./search { find_example }

// Returns answered questions that are enough to leave the condition as it is: settled the same way,
// or else depending in the same way on the missing answers. They're in the order it mentions them.
pub fn supporting_answers(condition: Condition, known: [Range], blank: [Range]) -> List<Size> {
  proved require is_blank_or_answered(known, blank)
  claim are_enough(result, condition, known, blank)

  // Each one was answered, is listed once, and can't be left out.
  claim result.all_distinct(question => question)
  claim every question in result {
    question < known.size
      and known[question] != blank[question]
      and not are_enough(result.filter(other => other != question), condition, known, blank)
  }

  // Anyone who gave the cited answers would get the same result, whatever else they said.
  claim if settled_value(condition, known) is some(settled) {
    every case: List<Int> {
      if keeps_answers(case, result, known, blank) { holds(condition, case) == settled }
    }
  }

  value = settled_value(condition, known)
  mentioned = condition.questions().keys()

  proof known_is_as_known(condition, known)

  var ranges = copy known, needed = List<Size>()
  for at, question in reverse mentioned {
    invariant has_tried(mentioned[at..], needed, ranges, known, blank)
    invariant is_as_known(condition, ranges, known)
    invariant each_is_needed(needed, condition, ranges, known, blank)

    // Without these, the first invariant takes over a minute to prove.
    prove every it: Size {
      mentioned[at..].has(it) == (it == question or mentioned[at + 1..].has(it))
    }

    prove not mentioned[at + 1..].has(question) and not needed.has(question)

    if known[question] == blank[question] { continue }
    spec narrower = ranges
    ranges[question] = blank[question]
    is_needed = if value is none {
      does_bear_on(question, condition, ranges)
    } else {
      settled_value(condition, ranges) != value
    }

    proof taking_back(question, needed, condition, narrower, ranges, known, blank)
    if is_needed {
      ranges[question] = known[question]
      needed.push(question)
      prove ranges == narrower
    }
  }

  proof what_is_left(needed.reversed(), condition, ranges, known, blank)
  needed.reversed()
}

// Whether a case has the known answers to these questions, and any valid answers to the rest.
pub spec fn keeps_answers(case: [Int], questions: [Size], known: [Range], blank: [Range]) -> Bool {
  case.size == known.size == blank.size and every at: Size {
    if at < case.size {
      is_within(case[at], if questions.has(at) { known[at] } else { blank[at] })
    }
  }
}

// Whether the other answers make no difference. Anyone who gave these ones would get just what the
// owner would from the condition, if both answered the owner's missing questions alike.
pub spec fn are_enough(
  questions: [Size],
  condition: Condition,
  known: [Range],
  blank: [Range],
) -> Bool {
  every case: List<Int> {
    if keeps_answers(case, questions, known, blank) {
      holds(condition, case) == holds(condition, with_known(case, known))
    }
  }
}

// The same case, with each known answer put in.
pub spec fn with_known(case: [Int], known: [Range]) -> [Int] {
  range_list(0, known.size)
    .map(at => if known[at].low == known[at].high { known[at].low } else { answer_in(case, at) })
}

// Returns the positions of alternatives that, between them, hold whenever any of them does. Only
// the cases in which `assumed` holds count.
pub fn covering_alternatives(
  alternatives: [Condition],
  known: [Range],
  assumed: Condition = all_of([]),
) -> List<Size> {
  claim result.all_distinct(at => at)
  claim every at in result {
    at < alternatives.size and is_ever_alone(at, result, alternatives, known, assumed)
  }

  claim every case: List<Int> {
    if fits(case, known) and holds(assumed, case) {
      (any it in alternatives { holds(it, case) })
        == any at in result { at < alternatives.size and holds(alternatives[at], case) }
    }
  }

  var opposites = alternatives.map(alternative => alternative.negated()), needed = List<Size>()

  // Each search starts from a case where none holds, and so usually has little to change.
  start = find_example(all_of([all_of(opposites), assumed]), known)
  ranges = if start is some(case) { guessing(known, case) } else { copy known }
  for at, alternative in reverse alternatives {
    invariant opposites.size == alternatives.size
      and every i in needed { at <= i < alternatives.size }
    invariant every i in 0..alternatives.size {
      every case: List<Int> {
        holds(opposites[i], case)
          == not ((i < at or needed.has(i)) and holds(alternatives[i], case))
      }
    }

    invariant every case: List<Int> {
      if fits(case, known) and holds(assumed, case) and any it in alternatives { holds(it, case) } {
        any it in opposites { not holds(it, case) }
      }
    }

    invariant every i in needed {
      any case: List<Int> {
        fits(case, known)
          and holds(assumed, case)
          and holds(alternatives[i], case)
          and every j in 0..alternatives.size { j == i or holds(opposites[j], case) }
      }
    }

    opposite = replace(edit opposites[at], alternative)
    is_needed = can_hold(all_of([all_of(copy opposites), assumed]), ranges)
    opposites[at] = if is_needed { opposite } else { all_of([]) }
    if is_needed { needed.push(at) }
  }

  needed.reversed()
}

// Whether there's a case in which this alternative holds, and none of the other chosen ones does.
pub spec fn is_ever_alone(
  at: Size,
  chosen: [Size],
  alternatives: [Condition],
  known: [Range],
  assumed: Condition,
) -> Bool {
  any case: List<Int> {
    fits(case, known) and holds(assumed, case) and every other in chosen {
      other < alternatives.size and holds(alternatives[other], case) == (other == at)
    }
  }
}
