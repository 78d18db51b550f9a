part of reasons

spec fn are_ranges_of(interview: Interview, known: [Range], blank: [Range]) -> Bool {
  known.size == interview.answers.size
    and narrows(known, blank)
    and (every case: List<Int> { fits(case, known) == interview.could_end_as(case) })
    and every at, question in interview.book.questions.list {
      blank[at].low == question.kind.lowest
        and blank[at].high == question.kind.highest
        and (known[at] == blank[at]) == (interview.answers[at] is none)
        and (known[at].low == known[at].high) == (interview.answers[at] is not none)
    }
}

// `are_enough_for` and `are_just_enough`, for a condition in place of the rules that it stands for.
spec fn fixes(condition: Condition, answers: [CitedAnswer], interview: Interview) -> Bool {
  every ending: List<Int> {
    every changed: List<Int> {
      if changes_only_others(answers, interview, ending, changed) {
        holds(condition, changed) == holds(condition, ending)
      }
    }
  }
}

spec fn rests_on(condition: Condition, answers: [CitedAnswer], interview: Interview) -> Bool {
  were_given(answers, interview)
    and fixes(condition, answers, interview)
    and every cited in answers {
      not fixes(condition, answers.filter(other => other.question != cited.question), interview)
    }
}

spec fn is_settled_as(settled: SettledRule?, condition: Condition, interview: Interview) -> Bool {
  if settled is some(it) {
    is_always(it.applies, condition, interview)
      and not is_always(not it.applies, condition, interview)
      and rests_on(condition, it.answers, interview)
  } else {
    not is_always(true, condition, interview) and not is_always(false, condition, interview)
  }
}

proof fn enough_either_way(
  answers: [CitedAnswer],
  positions: [Size],
  condition: Condition,
  interview: Interview,
  known: [Range],
  blank: [Range],
) {
  require are_ranges_of(interview, known, blank)
  require every at: Size {
    if at < known.size {
      positions.has(at) == has_answer_to(interview.book.questions.list[at].name, answers)
    }
  }

  claim fixes(condition, answers, interview) == are_enough(positions, condition, known, blank)

  prove every ending: List<Int> {
    every changed: List<Int> {
      if changes_only_others(answers, interview, ending, changed) {
        keeps_answers(changed, positions, known, blank) and with_known(changed, known) == ending
      }
    }
  }

  prove every case: List<Int> {
    if keeps_answers(case, positions, known, blank) and fixes(condition, answers, interview) {
      holds(condition, case) == holds(condition, with_known(case, known))
    }
  } by {
    prove fits(with_known(case, known), known)
    prove changes_only_others(answers, interview, with_known(case, known), case)
  }
}

proof fn names_stand_for_positions(
  answers: [CitedAnswer],
  positions: [Size],
  condition: Condition,
  interview: Interview,
  known: [Range],
  blank: [Range],
) {
  require are_ranges_of(interview, known, blank) and answers.size == positions.size
  require every nth, at in positions {
    at < known.size
      and answers[nth].question == interview.book.questions.list[at].name
      and interview.answers[at] == answers[nth].answer
  }

  require positions.all_distinct(at => at) and are_enough(positions, condition, known, blank)
  require every at in positions {
    not are_enough(positions.filter(other => other != at), condition, known, blank)
  }

  claim rests_on(condition, answers, interview)

  enough_either_way(answers, positions, condition, interview, known, blank)
  prove every nth, cited in answers {
    not fixes(condition, answers.filter(other => other.question != cited.question), interview)
  } by {
    enough_either_way(
      answers.filter(other => other.question != cited.question),
      positions.filter(other => other != positions[nth]),
      condition,
      interview,
      known,
      blank,
    )
  }
}

// Whether these are all the rules that could call for the permit, each beside its position.
spec fn are_rules_for(permit: Int, rules: [(Size, CitedRule)], book: Rulebook) -> Bool {
  are_real = every it in rules {
    it.0 < book.rules.size and is_citation_of(it.1, book.rules[it.0], book, permit)
  }

  are_real and every at, rule in book.rules {
    if leads_to(book.permits, rule.permit, permit) {
      any it in rules { it.0 == at }
    }
  }
}

proof fn rules_rest_on(
  rules: [CitedRule],
  condition: Condition,
  answers: [CitedAnswer],
  interview: Interview,
) {
  require every case: List<Int> {
    any_applies(rules, interview.book, case) == holds(condition, case)
  }

  require rests_on(condition, answers, interview)
  claim are_just_enough(answers, rules, interview)
}

proof fn a_settled_rule_bears_out(
  cited: CitedRule,
  rule: Rule,
  answers: [CitedAnswer],
  applies: Bool,
  interview: Interview,
  permit: Size,
) {
  require interview.book.rules.has(rule) and is_citation_of(cited, rule, interview.book, permit)
  require is_status_of(permit, applies, interview) and is_always(applies, rule.condition, interview)
  require rests_on(rule.condition, answers, interview)
  claim bears_out([cited], answers, interview, permit)

  rules_rest_on([cited], rule.condition, answers, interview)
}
