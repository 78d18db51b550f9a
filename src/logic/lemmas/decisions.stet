part of decisions

proof fn only_open_questions_bear(question: Size, condition: Condition, ranges: [Range]) {
  require bears_on(question, condition, ranges)
  claim condition.mentions(question)
    and question < ranges.size
    and ranges[question].low < ranges[question].high
}

// Changes one case into the other, from the last answer that differs to the first.
proof fn one_answer_at_a_time(
  asked: [Size],
  condition: Condition,
  ranges: [Range],
  case: List<Int>,
  other: List<Int>,
  same_from: Size,
) {
  require every question: Size {
    if bears_on(question, condition, ranges) { asked.has(question) }
  }

  require fits(case, ranges) and fits(other, ranges) and agree_on(asked, case, other)
  require same_from <= ranges.size and every at in same_from..ranges.size { case[at] == other[at] }
  decreases same_from
  claim holds(condition, case) == holds(condition, other)

  if same_from == 0 {} else {
    at = same_from - 1
    next = case.with_item_at(at, other[at])
    one_answer_at_a_time(asked, condition, ranges, next, other, at)
  }
}

proof fn bearing_is_tipping_alone(question: Size, condition: Condition, ranges: [Range]) {
  claim bears_on(question, condition, ranges)
    == could_tip([question], condition, all_of([]), ranges)
}

proof fn settling_is_leaving_nothing_to_tip(
  asked: [Size],
  free: [Size],
  condition: Condition,
  assumed: Condition,
  ranges: [Range],
) {
  require every at in asked { at < ranges.size }
  require every at: Size {
    free.has(at) == (at < ranges.size and ranges[at].low < ranges[at].high and not asked.has(at))
  }

  claim would_settle_condition(asked, condition, assumed, ranges)
    == not could_tip(free, condition, assumed, ranges)
}
