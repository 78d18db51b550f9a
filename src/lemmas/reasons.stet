part of reasons

spec fn would_answers_settle(
  missing: [Question],
  condition: Condition,
  interview: Interview,
) -> Bool {
  every case: List<Int> {
    every other: List<Int> {
      if interview.could_end_as(case)
          and interview.could_end_as(other)
          and answer_alike(missing, interview.book, case, other) {
        holds(condition, case) == holds(condition, other)
      }
    }
  }
}

// `are_enough_for`, `would_answers_do` and `are_just_enough`, for a condition in place of the rules
// that it stands for.
spec fn fixes(
  condition: Condition,
  answers: [CitedAnswer],
  assumptions: [Text],
  missing: [Question],
  interview: Interview,
) -> Bool {
  every case: List<Int> {
    every other: List<Int> {
      if goes_with(answers, assumptions, interview, case)
          and goes_with(answers, assumptions, interview, other)
          and answer_alike(missing, interview.book, case, other) {
        holds(condition, case) == holds(condition, other)
      }
    }
  }
}

spec fn answers_fix(condition: Condition, missing: [Question], interview: Interview) -> Bool {
  every case: List<Int> {
    every other: List<Int> {
      if fills_in(case, interview.book, interview.answers)
          and fills_in(other, interview.book, interview.answers)
          and answer_alike(missing, interview.book, case, other) {
        holds(condition, case) == holds(condition, other)
      }
    }
  }
}

spec fn rests_on(
  condition: Condition,
  grounds: Grounds,
  missing: [Question],
  interview: Interview,
) -> Bool {
  Grounds { answers, assumptions } = grounds
  needs_each_answer = every cited in answers {
    fewer = answers.filter(other => other.question != cited.question)
    not fixes(condition, fewer, assumptions, missing, interview)
  }

  needs_each_assumption = every name in assumptions {
    not fixes(condition, answers, assumptions.filter(other => other != name), missing, interview)
  }

  were_given(answers, interview)
    and were_made(assumptions, interview.book)
    and fixes(condition, answers, assumptions, missing, interview)
    and needs_each_answer
    and needs_each_assumption
    and (assumptions.is_empty() or not answers_fix(condition, missing, interview))
}

spec fn is_settled_as(settled: SettledRule?, condition: Condition, interview: Interview) -> Bool {
  if settled is some(it) {
    is_always(it.applies, condition, interview)
      and not is_always(not it.applies, condition, interview)
      and rests_on(condition, it.grounds, [], interview)
  } else {
    not is_always(true, condition, interview) and not is_always(false, condition, interview)
  }
}

// Whether these are all the rules that could call for the permit, each beside its position.
spec fn are_rules_for(permit: Int, rules: [(Size, CitedRule)], book: Rulebook) -> Bool {
  are_real = every it in rules {
    it.0 < book.rules.size and is_citation_of(it.1, book.rules[it.0], book, permit)
  }

  are_real and every at, rule in book.rules {
    if leads_to(book.permits, rule.permit, permit) {
      any it in rules { it.0 == at }
    }
  }
}

proof fn rules_rest_on(
  rules: [CitedRule],
  condition: Condition,
  grounds: Grounds,
  missing: [Question],
  interview: Interview,
) {
  require every case: List<Int> {
    any_applies(rules, interview.book, case) == holds(condition, case)
  }

  require rests_on(condition, grounds, missing, interview)
  claim are_just_enough(grounds.answers, grounds.assumptions, missing, rules, interview)
}

proof fn a_settled_rule_bears_out(
  cited: CitedRule,
  rule: Rule,
  grounds: Grounds,
  applies: Bool,
  interview: Interview,
  permit: Size,
) {
  require interview.book.rules.has(rule) and is_citation_of(cited, rule, interview.book, permit)
  require is_status_of(permit, applies, interview) and is_always(applies, rule.condition, interview)
  require rests_on(rule.condition, grounds, [], interview)
  claim bears_out([cited], grounds.answers, grounds.assumptions, [], interview, permit)

  rules_rest_on([cited], rule.condition, grounds, [], interview)
}
