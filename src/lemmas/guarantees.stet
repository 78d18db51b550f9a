part of guarantees

spec fn rules_cited_by(reason: Reason) -> [CitedRule] {
  match reason {
    :applies(rule, _, _) | :does_not_apply(rule, _, _) => [rule]
    :one_must_apply(rules, _, _) | :may_apply(rules, _, _) => rules
  }
}

spec fn assumptions_cited_by(reason: Reason) -> [Text] {
  match reason {
    :applies(_, _, names) | :does_not_apply(_, _, names) => names
    :one_must_apply(_, _, names) | :may_apply(_, _, names) => names
  }
}

proof fn nothing_is_missing(finding: Finding, mine: Interview, permit: Size) {
  require finding.status != :undetermined and is_status_of(finding.status, mine, permit)
  require asks_what_matters(finding, mine, permit)
    and explains(finding.reasons, finding.missing, mine, permit, finding.status)
  claim explains(finding.reasons, [], mine, permit, finding.status)

  prove finding.missing == []
}

proof fn both_go_with(
  answers: [CitedAnswer],
  assumptions: [Text],
  mine: Interview,
  theirs: Interview,
  case: List<Int>,
) {
  require identical(mine.book, theirs.book) and theirs.could_end_as(case)
  require were_given(answers, mine) and were_given(answers, theirs)
  claim goes_with(answers, assumptions, mine, case)
}

proof fn reasons_carry_over(
  reasons: [Reason],
  status: Status,
  mine: Interview,
  permit: Size,
  case: List<Int>,
) {
  spec is_required = status == :required

  require status != :undetermined and explains(reasons, [], mine, permit, status)
  require every reason in reasons {
    goes_with(answers_cited_by(reason), assumptions_cited_by(reason), mine, case)
  }

  require every ending: List<Int> {
    if mine.could_end_as(ending) { mine.book.requires(permit, ending) == is_required }
  }

  claim mine.book.requires(permit, case) == is_required

  prove every reason in reasons {
    bears_out(
      rules_cited_by(reason),
      answers_cited_by(reason),
      assumptions_cited_by(reason),
      [],
      mine,
      permit,
    )
      and goes_with(answers_cited_by(reason), assumptions_cited_by(reason), mine, mine.example)
      and any_applies(rules_cited_by(reason), mine.book, case) == is_required
  }

  if is_required {
    prove every cited in rules_cited_by(reasons[0]) {
      if rule_applies(cited, mine.book, case) { mine.book.requires(permit, case) }
    }
  }
}
