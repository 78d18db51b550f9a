part of guarantees

spec fn rules_in(reason: Reason) -> [CitedRule] {
  match reason {
    :applies(rule, _) | :does_not_apply(rule, _) => [rule]
    :one_must_apply(rules, _) | :may_apply(rules, _) => rules
  }
}

proof fn holds_for_both(
  rules: [CitedRule],
  answers: [CitedAnswer],
  is_required: Bool,
  mine: Interview,
  theirs: Interview,
  permit: Size,
  my_ending: [Int],
) {
  require mine.could_end_as(my_ending)
  require identical(mine.book, theirs.book) and were_given(answers, theirs)
  require bears_out(rules, answers, mine, permit)
  require every case: List<Int> {
    if mine.could_end_as(case) { mine.book.requires(permit, case) == is_required }
  }

  claim every case: List<Int> {
    if theirs.could_end_as(case) { any_applies(rules, mine.book, case) == is_required }
  }

  prove every case: List<Int> {
    if theirs.could_end_as(case) { any_applies(rules, mine.book, case) == is_required }
  } by {
    spec ending = range_list(0, case.size)
      .map(at => if mine.answers[at] is none { case[at] } else { my_ending[at] })

    prove changes_only_others(answers, mine, ending, case)
  }
}

proof fn reasons_carry_over(
  reasons: [Reason],
  is_required: Bool,
  mine: Interview,
  theirs: Interview,
  permit: Size,
  my_ending: [Int],
  case: List<Int>,
) {
  require identical(mine.book, theirs.book)
    and mine.could_end_as(my_ending)
    and theirs.could_end_as(case)
  require explains(reasons, mine, permit, is_required)
  require every reason in reasons { were_given(answers_in(reason), theirs) }
  require every ending: List<Int> {
    if mine.could_end_as(ending) { mine.book.requires(permit, ending) == is_required }
  }

  claim mine.book.requires(permit, case) == is_required

  prove every reason in reasons {
    bears_out(rules_in(reason), answers_in(reason), mine, permit)
      and any_applies(rules_in(reason), mine.book, case) == is_required
  } by {
    holds_for_both(
      rules_in(reason),
      answers_in(reason),
      is_required,
      mine,
      theirs,
      permit,
      my_ending,
    )
  }

  if is_required {
    prove every cited in rules_in(reasons[0]) {
      if is_met(cited, mine.book, case) { mine.book.requires(permit, case) }
    }
  }
}

proof fn chain_goes_on(permits: [Permit], from: Size, permit: Size, needed: Size) {
  require needed < permit < permits.size and permits[permit].prerequisites.has(needed)
  decreases from
  claim if leads_to(permits, from, permit) { leads_to(permits, from, needed) }

  prove every next in 0..from {
    if leads_to(permits, next, permit) { leads_to(permits, next, needed) }
  } by {
    chain_goes_on(permits, next, permit, needed)
  }
}
