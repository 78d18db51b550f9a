part of support

// Whether the condition is the same throughout these ranges as it is with the known answers.
spec fn is_as_known(condition: Condition, ranges: [Range], known: [Range]) -> Bool {
  every case: List<Int> {
    if fits(case, ranges) {
      holds(condition, case) == holds(condition, with_known(case, known))
    }
  }
}

// Whether the ranges are the known ones, with some of the answers taken back.
spec fn lies_between(ranges: [Range], known: [Range], blank: [Range]) -> Bool {
  ranges.size == known.size == blank.size
    and every at, range in ranges { range == known[at] or range == blank[at] }
}

// Whether just the tried questions that weren't needed have had their answers taken back.
spec fn has_tried(
  tried: [Size],
  needed: [Size],
  ranges: [Range],
  known: [Range],
  blank: [Range],
) -> Bool {
  lies_between(ranges, known, blank)
    and needed.all_distinct(it => it)
    and (every it in needed { tried.has(it) })
    and (every it in tried { it < ranges.size })
    and every it: Size {
      if it < ranges.size {
        ranges[it] == if tried.has(it) and not needed.has(it) { blank[it] } else { known[it] }
      }
    }
}

// Whether taking back any one of these answers would change the condition.
spec fn each_is_needed(
  needed: [Size],
  condition: Condition,
  ranges: [Range],
  known: [Range],
  blank: [Range],
) -> Bool {
  ranges.size == known.size == blank.size and every it in needed {
    it < ranges.size
      and known[it] != blank[it]
      and not is_as_known(condition, ranges.with_item_at(it, blank[it]), known)
  }
}

spec fn is_settled(value: Bool, condition: Condition, ranges: [Range]) -> Bool {
  every case: List<Int> {
    if fits(case, ranges) { holds(condition, case) == value }
  }
}

// Both of the tests that `supporting_answers` makes tell whether the condition has changed, and an
// answer that was needed before still is.
proof fn taking_back(
  question: Size,
  needed: [Size],
  condition: Condition,
  narrower: [Range],
  wider: [Range],
  known: [Range],
  blank: [Range],
) {
  require is_blank_or_answered(known, blank) and lies_between(narrower, known, blank)
  require question < known.size and narrower[question] == known[question]
  require known[question] != blank[question]
    and wider == narrower.with_item_at(question, blank[question])
  require is_as_known(condition, narrower, known)
    and each_is_needed(needed, condition, narrower, known, blank)
  claim bears_on(question, condition, wider) == not is_as_known(condition, wider, known)
  claim every value: Bool {
    if is_settled(value, condition, known) {
      is_settled(value, condition, wider) == is_as_known(condition, wider, known)
    }
  }

  claim each_is_needed(needed, condition, wider, known, blank)

  changes_if_it_bears(question, condition, narrower, wider, known)
  if is_settled(true, condition, known) {
    settled_is_as_known(condition, true, wider, known, blank)
  }

  if is_settled(false, condition, known) {
    settled_is_as_known(condition, false, wider, known, blank)
  }
}

// Once every question has been tried, the answers that are left are enough, with none to spare.
proof fn what_is_left(
  needed: [Size],
  condition: Condition,
  ranges: [Range],
  known: [Range],
  blank: [Range],
) {
  require is_blank_or_answered(known, blank) and lies_between(ranges, known, blank)
  require is_as_known(condition, ranges, known)
    and each_is_needed(needed, condition, ranges, known, blank)
  require every at: Size {
    if at < ranges.size {
      ranges[at]
        == if condition.mentions(at) and not needed.has(at) { blank[at] } else { known[at] }
    }
  }

  claim are_enough(needed, condition, known, blank)
  claim every it in needed {
    not are_enough(needed.filter(other => other != it), condition, known, blank)
  }

  claim every case: List<Int> {
    if keeps_answers(case, needed, known, blank) { fits(with_known(case, known), known) }
  }

  unmentioned_answers_can_go(needed, condition, ranges, known, blank)
  prove every it in needed {
    not are_enough(needed.filter(other => other != it), condition, known, blank)
  } by {
    enough_is_as_known(
      needed.filter(other => other != it),
      condition,
      ranges.with_item_at(it, blank[it]),
      known,
      blank,
    )
  }
}

proof fn depends_on_mentions(condition: Condition, case: [Int], other: [Int]) {
  require case.size == other.size
  require every at in 0..case.size {
    if condition.mentions(at) { case[at] == other[at] }
  }

  claim holds(condition, case) == holds(condition, other)
}

proof fn known_is_as_known(condition: Condition, known: [Range]) {
  claim is_as_known(condition, known, known)
}

proof fn settled_is_as_known(
  condition: Condition,
  settled: Bool,
  ranges: [Range],
  known: [Range],
  blank: [Range],
) {
  require is_blank_or_answered(known, blank) and lies_between(ranges, known, blank)
  require every case: List<Int> {
    if fits(case, known) { holds(condition, case) == settled }
  }

  claim is_as_known(condition, ranges, known) == every case: List<Int> {
    if fits(case, ranges) { holds(condition, case) == settled }
  }

  prove every case: List<Int> {
    if fits(case, ranges) { holds(condition, with_known(case, known)) == settled }
  }
}

// Taking back one more answer changes the condition just if that question then bears on it.
proof fn changes_if_it_bears(
  question: Size,
  condition: Condition,
  narrower: [Range],
  wider: [Range],
  known: [Range],
) {
  require question < known.size and known.size == narrower.size == wider.size
  require narrower == wider.with_item_at(question, known[question])
  require known[question].low == known[question].high
    and is_within(known[question].low, wider[question])
  require is_as_known(condition, narrower, known)
  claim bears_on(question, condition, wider) == not is_as_known(condition, wider, known)

  prove every case: List<Int> {
    if fits(case, wider) and holds(condition, case) != holds(condition, with_known(case, known)) {
      bears_on(question, condition, wider)
    }
  } by {
    spec answered = case.with_item_at(question, known[question].low)
    prove fits(answered, narrower) and with_known(answered, known) == with_known(case, known)
  }
}

proof fn unmentioned_answers_can_go(
  questions: [Size],
  condition: Condition,
  ranges: [Range],
  known: [Range],
  blank: [Range],
) {
  require ranges.size == known.size == blank.size and is_as_known(condition, ranges, known)
  require every at: Size {
    if at < ranges.size and condition.mentions(at) {
      ranges[at] == if questions.has(at) { known[at] } else { blank[at] }
    }
  }

  claim are_enough(questions, condition, known, blank)

  prove every case: List<Int> {
    if keeps_answers(case, questions, known, blank) {
      holds(condition, case) == holds(condition, with_known(case, known))
    }
  } by {
    spec inside = range_list(0, ranges.size)
      .map(at => if condition.mentions(at) { case[at] } else { ranges[at].guess })
    depends_on_mentions(condition, case, inside)
    depends_on_mentions(condition, with_known(case, known), with_known(inside, known))
  }
}

proof fn enough_is_as_known(
  questions: [Size],
  condition: Condition,
  ranges: [Range],
  known: [Range],
  blank: [Range],
) {
  require is_blank_or_answered(known, blank) and lies_between(ranges, known, blank)
  require every at in questions { at < ranges.size and ranges[at] == known[at] }
  claim if are_enough(questions, condition, known, blank) { is_as_known(condition, ranges, known) }
}
