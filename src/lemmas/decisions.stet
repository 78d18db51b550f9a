part of decisions

proof fn only_open_questions_bear(question: Size, condition: Condition, ranges: [Range]) {
  require bears_on(question, condition, ranges)
  claim condition.mentions(question)
    and question < ranges.size
    and ranges[question].low < ranges[question].high
}

proof fn twin_stands_for_change(
  question: Size,
  condition: Condition,
  goal: Condition,
  ranges: [Range],
  with_twin: List<Range>,
) {
  require question < ranges.size and with_twin == ranges + [ranges[question]]
  require not condition.mentions(ranges.size)
  require every case: List<Int> {
    if case.size == ranges.size + 1 {
      holds(goal, case)
        == (not holds(condition, case)
          and holds(condition, case.with_item_at(question, case[ranges.size])))
    }
  }

  claim bears_on(question, condition, ranges)
    == any case: List<Int> { fits(case, with_twin) and holds(goal, case) }

  twin = ranges.size
  prove every case: List<Int> {
    if fits(case, with_twin) and holds(goal, case) { bears_on(question, condition, ranges) }
  } by {
    spec before = case[..twin]
    spec after = before.with_item_at(question, case[twin])
    ignores(condition, twin, case, before)
    ignores(condition, twin, case.with_item_at(question, case[twin]), after)
  }

  prove every before: List<Int> {
    every after: List<Int> {
      if tips(question, condition, ranges, before, after) {
        any case: List<Int> { fits(case, with_twin) and holds(goal, case) }
      }
    }
  } by {
    spec both = before + [after[question]]
    ignores(condition, twin, both, before)
    ignores(condition, twin, both.with_item_at(question, both[twin]), after)
  }
}

// Changes one case into the other, from the last answer that differs to the first.
proof fn one_answer_at_a_time(
  asked: [Size],
  condition: Condition,
  ranges: [Range],
  case: List<Int>,
  other: List<Int>,
  same_from: Size,
) {
  require every question: Size {
    if bears_on(question, condition, ranges) { asked.has(question) }
  }

  require fits(case, ranges) and fits(other, ranges) and agree_on(asked, case, other)
  require same_from <= ranges.size and every at in same_from..ranges.size { case[at] == other[at] }
  decreases same_from
  claim holds(condition, case) == holds(condition, other)

  if same_from == 0 {} else {
    at = same_from - 1
    next = case.with_item_at(at, other[at])
    one_answer_at_a_time(asked, condition, ranges, next, other, at)
  }
}

// Whether each question that's asked or answered is its own twin, and the others' come after them
// all.
spec fn are_twins(twins: [Size], asked: [Size], ranges: [Range]) -> Bool {
  twins.size == ranges.size and every at: Size {
    if at < ranges.size {
      twins[at]
        == if asked.has(at) or ranges[at].low == ranges[at].high {
          Int(at)
        } else {
          ranges.size + at
        }
    }
  }
}

proof fn twins_stand_for_another_case(
  asked: [Size],
  condition: Condition,
  assumed: Condition,
  goal: Condition,
  own: [Size],
  twins: [Size],
  ranges: [Range],
  doubled: List<Range>,
) {
  require own.size == ranges.size and every at in 0..own.size { own[at] == at }
  require are_twins(twins, asked, ranges) and doubled == ranges + ranges
  require every both: List<Int> {
    holds(goal, both)
      == (holds(assumed, answers_to(own, both))
        and holds(assumed, answers_to(twins, both))
        and not holds(condition, answers_to(own, both))
        and holds(condition, answers_to(twins, both)))
  }

  claim would_settle_condition(asked, condition, assumed, ranges)
    == not any both: List<Int> { fits(both, doubled) and holds(goal, both) }

  prove every case: List<Int> {
    every other: List<Int> {
      if fits(case, ranges)
          and fits(other, ranges)
          and holds(assumed, case)
          and holds(assumed, other)
          and agree_on(asked, case, other)
          and not holds(condition, case)
          and holds(condition, other) {
        any both: List<Int> { fits(both, doubled) and holds(goal, both) }
      }
    }
  } by {
    spec both = case + other
    prove answers_to(own, both) == case
    prove answers_to(twins, both) == other
  }
}
