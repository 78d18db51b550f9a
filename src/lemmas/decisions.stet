part of decisions

proof fn only_open_questions_bear(question: Size, condition: Condition, ranges: [Range]) {
  require bears_on(question, condition, ranges)
  claim condition.mentions(question)
    and question < ranges.size
    and ranges[question].low < ranges[question].high
}

proof fn twin_stands_for_change(
  question: Size,
  condition: Condition,
  goal: Condition,
  ranges: [Range],
  with_twin: List<Range>,
) {
  require question < ranges.size and with_twin == ranges + [ranges[question]]
  require not condition.mentions(ranges.size)
  require every case: List<Int> {
    if case.size == ranges.size + 1 {
      holds(goal, case)
        == (not holds(condition, case)
          and holds(condition, case.with_item_at(question, case[ranges.size])))
    }
  }

  claim bears_on(question, condition, ranges)
    == any case: List<Int> { fits(case, with_twin) and holds(goal, case) }

  twin = ranges.size
  prove every case: List<Int> {
    if fits(case, with_twin) and holds(goal, case) { bears_on(question, condition, ranges) }
  } by {
    spec before = case[..twin]
    spec after = before.with_item_at(question, case[twin])
    ignores(condition, twin, case, before)
    ignores(condition, twin, case.with_item_at(question, case[twin]), after)
  }

  prove every before: List<Int> {
    every after: List<Int> {
      if tips(question, condition, ranges, before, after) {
        any case: List<Int> { fits(case, with_twin) and holds(goal, case) }
      }
    }
  } by {
    spec both = before + [after[question]]
    ignores(condition, twin, both, before)
    ignores(condition, twin, both.with_item_at(question, both[twin]), after)
  }
}
