// Picks out the answers and the rules that a result really rests on.
//
// Each function drops whatever it can do without, last first, so nothing that's left is spare.
// `known` has the ranges with the answers given, and `blank` the ranges with none.
import ./conditions { Condition, all_of, holds }
import ./decisions { can_hold, settled_value, does_bear_on }
import ./search { Range, find_example, fits, guessing, is_within }

// Returns answered questions that are enough to leave the condition as it is: settled the same way,
// or else depending in the same way on the missing answers. They're in the order it mentions them.
pub fn needed_answers(condition: Condition, known: [Range], blank: [Range]) -> List<Size> {
  // Anyone who gave the cited answers would get the same result, whatever else they said.
  claim if settled_value(condition, known) is some(settled) {
    every case: List<Int> {
      if keeps_answers(case, result, known, blank) { holds(condition, case) == settled }
    }
  }

  value = settled_value(condition, known)
  mentioned = condition.questions().keys()

  var ranges = copy known, needed = List<Size>()
  for at, question in reverse mentioned {
    invariant ranges.size == known.size
    invariant every it in mentioned[at..] {
      it < ranges.size and ranges[it] == if needed.has(it) { known[it] } else { blank[it] }
    }

    invariant every it in needed { mentioned[at..].has(it) }
    invariant every it in 0..known.size { mentioned[at..].has(it) or ranges[it] == known[it] }
    invariant if value is some(settled) {
      every case: List<Int> {
        if fits(case, ranges) { holds(condition, case) == settled }
      }
    }

    if known[question] == blank[question] { continue }
    ranges[question] = blank[question]
    is_needed = if value is none {
      does_bear_on(question, condition, ranges)
    } else {
      settled_value(condition, ranges) != value
    }

    if is_needed {
      ranges[question] = known[question]
      needed.push(question)
    }
  }

  prove every case: List<Int> {
    if value is some(settled) and keeps_answers(case, needed, known, blank) {
      holds(condition, case) == settled
    }
  } by {
    spec inside = range_list(0, ranges.size)
      .map(at => if condition.mentions(at) { case[at] } else { ranges[at].guess })
    prove fits(inside, ranges)
    depends_on_mentions(condition, case, inside)
  }

  needed.reversed()
}

// Whether a case has the known answers to these questions, and any valid answers to the rest.
pub spec fn keeps_answers(case: [Int], questions: [Size], known: [Range], blank: [Range]) -> Bool {
  case.size == known.size == blank.size and every at: Size {
    if at < case.size {
      is_within(case[at], if questions.has(at) { known[at] } else { blank[at] })
    }
  }
}

proof fn depends_on_mentions(condition: Condition, case: [Int], other: [Int]) {
  require case.size == other.size
  require every at in 0..case.size {
    if condition.mentions(at) { case[at] == other[at] }
  }

  claim holds(condition, case) == holds(condition, other)
}

// Returns the positions of alternatives that, between them, hold whenever any of them does.
pub fn needed_alternatives(alternatives: [Condition], known: [Range]) -> List<Size> {
  claim every case: List<Int> {
    if fits(case, known) {
      (any it in alternatives { holds(it, case) })
        == any at in result { at < alternatives.size and holds(alternatives[at], case) }
    }
  }

  var opposites = alternatives.map(alternative => alternative.negated()), needed = List<Size>()

  // Each search starts from a case where none holds, and so usually has little to change.
  start = find_example(all_of(opposites), known)
  ranges = if start is some(case) { guessing(known, case) } else { copy known }
  for at, alternative in reverse alternatives {
    invariant opposites.size == alternatives.size
      and every i in needed { at <= i < alternatives.size }
    invariant every i in 0..alternatives.size {
      every case: List<Int> {
        holds(opposites[i], case)
          == not ((i < at or needed.has(i)) and holds(alternatives[i], case))
      }
    }

    invariant every case: List<Int> {
      if fits(case, known) and any it in alternatives { holds(it, case) } {
        any it in opposites { not holds(it, case) }
      }
    }

    opposite = replace(edit opposites[at], alternative)
    is_needed = can_hold(all_of(copy opposites), ranges)
    opposites[at] = if is_needed { opposite } else { all_of([]) }
    if is_needed { needed.push(at) }
  }

  needed.reversed()
}
