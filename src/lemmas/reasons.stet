part of reasons

spec fn would_answers_settle(missing: [Size], condition: Condition, interview: Interview) -> Bool {
  every case: List<Int> {
    every other: List<Int> {
      if interview.could_end_as(case)
          and interview.could_end_as(other)
          and agree_on(missing, case, other) {
        holds(condition, case) == holds(condition, other)
      }
    }
  }
}

// `are_enough_for`, `would_answers_do` and `are_just_enough`, for a condition in place of the rules
// that it stands for.
spec fn fixes(
  condition: Condition,
  answers: [CitedAnswer],
  assumptions: [Text],
  missing: [Size],
  interview: Interview,
) -> Bool {
  every case: List<Int> {
    every other: List<Int> {
      if goes_with(answers, assumptions, interview, case)
          and goes_with(answers, assumptions, interview, other)
          and agree_on(missing, case, other) {
        holds(condition, case) == holds(condition, other)
      }
    }
  }
}

spec fn answers_fix(condition: Condition, missing: [Size], interview: Interview) -> Bool {
  every case: List<Int> {
    every other: List<Int> {
      if fills_in(case, interview.book, interview.answers)
          and fills_in(other, interview.book, interview.answers)
          and agree_on(missing, case, other) {
        holds(condition, case) == holds(condition, other)
      }
    }
  }
}

spec fn rests_on(
  condition: Condition,
  grounds: Grounds,
  missing: [Size],
  interview: Interview,
) -> Bool {
  Grounds { answers, assumptions } = grounds
  needs_each_answer = every cited in answers {
    fewer = answers.filter(other => other.question != cited.question)
    not fixes(condition, fewer, assumptions, missing, interview)
  }

  needs_each_assumption = every name in assumptions {
    not fixes(condition, answers, assumptions.filter(other => other != name), missing, interview)
  }

  were_given(answers, interview)
    and were_made(assumptions, interview.book)
    and fixes(condition, answers, assumptions, missing, interview)
    and needs_each_answer
    and needs_each_assumption
    and (assumptions.is_empty() or not answers_fix(condition, missing, interview))
}

spec fn is_settled_as(value: Bool?, condition: Condition, interview: Interview) -> Bool {
  (value == true) == is_always(true, condition, interview)
    and (value == false) == is_always(false, condition, interview)
}

// Whether there's a right verdict on each rule that could call for the permit, and on no other.
pub spec fn are_verdicts_for(permit: Int, verdicts: [Verdict], interview: Interview) -> Bool {
  book = interview.book
  none_applies = every it in verdicts { it.applies == false }
  are_right = every it in verdicts {
    it.at < book.rules.size
      and is_citation_of(it.rule, book.rules[it.at], book, permit)
      and is_settled_as(it.applies, book.rules[it.at].condition, interview)
      and (it.grounds is not none) == (none_applies or it.applies == true)
      and if it.grounds is some(grounds) {
        rests_on(book.rules[it.at].condition, grounds, [], interview)
      }
  }

  are_right and every at, rule in book.rules {
    if leads_to(book.permits, rule.permit, permit) {
      any it in verdicts { it.at == at }
    }
  }
}

spec fn Evidence.settles(self, rule: Size) -> Bool {
  rule < @interview.book.rules.size
    and would_answers_settle([], @interview.book.rules[rule].condition, @interview)
}

// These say that what was cached is right, and is just what working it out again would give.
spec fn Evidence.gives_value(self, rule: Size, value: Bool?) -> Bool {
  rule < @interview.book.rules.size
    and is_settled_as(value, @interview.book.rules[rule].condition, @interview)
    and value == @value_of(rule)
}

spec fn Evidence.gives_grounds(self, rule: Size, grounds: Grounds) -> Bool {
  @settles(rule)
    and rests_on(@interview.book.rules[rule].condition, grounds, [], @interview)
    and grounds == @cite(@interview.book.rules[rule].condition, [])
}

pub spec fn Evidence.gives_verdicts(self, permit: Size, verdicts: [Verdict]) -> Bool {
  rules = rules_for(@interview.book, permit)
  verdicts.size == rules.size and every nth, it in verdicts {
    it.at == rules[nth].0
      and it.rule == rules[nth].1
      and @gives_value(it.at, it.applies)
      and if it.grounds is some(grounds) { @gives_grounds(it.at, grounds) }
  }
}

// So a permit's verdicts don't depend on which permits were worked out before it.
pub proof fn verdicts_are_unique(
  evidence: Evidence,
  permit: Size,
  one: [Verdict],
  other: [Verdict],
) {
  require are_verdicts_for(permit, one, evidence.interview) and evidence.gives_verdicts(permit, one)
  require are_verdicts_for(permit, other, evidence.interview)
    and evidence.gives_verdicts(permit, other)
  claim identical(one, other)

  prove every nth in 0..one.size { one[nth].applies == other[nth].applies }
}

// Whether the answers and the names are just those of the premises.
spec fn stand_for(
  answers: [CitedAnswer],
  assumptions: [Text],
  premises: [Premise],
  setting: Setting,
  book: Rulebook,
) -> Bool {
  has_answers = every at: Size {
    if at < book.questions.list.size {
      premises.has(:answer(at)) == has_answer_to(book.questions.list[at].name, answers)
    }
  }

  has_assumptions = every at: Size {
    if at < book.assumptions.size {
      premises.has(:assumption(at)) == assumptions.has(book.assumptions[at].name)
    }
  }

  has_answers
    and has_assumptions
    and every it in premises { setting.is_answer(it) or setting.is_assumption(it) }
}

proof fn goes_with_either_way(
  answers: [CitedAnswer],
  assumptions: [Text],
  premises: [Premise],
  setting: Setting,
  interview: Interview,
  case: List<Int>,
) {
  require is_setting_of(setting, interview.book, interview.answers)
  require stand_for(answers, assumptions, premises, setting, interview.book)
  claim goes_with(answers, assumptions, interview, case)
    == setting.both_meet_all(premises, case, case)
}

proof fn enough_either_way(
  answers: [CitedAnswer],
  assumptions: [Text],
  premises: [Premise],
  missing: [Size],
  condition: Condition,
  setting: Setting,
  interview: Interview,
) {
  require is_setting_of(setting, interview.book, interview.answers)
  require stand_for(answers, assumptions, premises, setting, interview.book)
  claim fixes(condition, answers, assumptions, missing, interview)
    == setting.fixes(condition, premises, missing)

  prove every case: List<Int> {
    goes_with(answers, assumptions, interview, case) == setting.both_meet_all(premises, case, case)
  } by {
    goes_with_either_way(answers, assumptions, premises, setting, interview, case)
  }

  prove every case: List<Int> {
    every other: List<Int> {
      setting.both_meet_all(premises, case, other)
        == (setting.both_meet_all(premises, case, case)
          and setting.both_meet_all(premises, other, other))
    }
  }
}

proof fn without_an_answer(
  answers: [CitedAnswer],
  assumptions: [Text],
  premises: [Premise],
  setting: Setting,
  book: Rulebook,
  at: Size,
  name: Text,
) {
  require stand_for(answers, assumptions, premises, setting, book)
  require at < book.questions.list.size and book.questions.list[at].name == name
  claim stand_for(
    answers.filter(other => other.question != name),
    assumptions,
    premises.filter(other => other != :answer(at)),
    setting,
    book,
  )
}

proof fn without_an_assumption(
  answers: [CitedAnswer],
  assumptions: [Text],
  premises: [Premise],
  setting: Setting,
  book: Rulebook,
  at: Size,
  name: Text,
) {
  require stand_for(answers, assumptions, premises, setting, book)
  require at < book.assumptions.size and book.assumptions[at].name == name
  claim stand_for(
    answers,
    assumptions.filter(other => other != name),
    premises.filter(other => other != :assumption(at)),
    setting,
    book,
  )
}

proof fn names_stand_for_positions(
  grounds: Grounds,
  premises: [Premise],
  missing: [Size],
  condition: Condition,
  setting: Setting,
  interview: Interview,
) {
  spec book = interview.book

  require is_setting_of(setting, book, interview.answers)
  require are_answers_of(grounds.answers, premises, book, interview.answers)
  require are_assumptions_of(grounds.assumptions, premises, book.assumptions)
  require setting.are_grounds(premises, condition, missing)
  require if decisions.would_settle_condition(missing, condition, all_of([]), setting.known) {
    every premise in premises { premise is :answer(_) }
  }

  claim rests_on(condition, grounds, missing, interview)

  Grounds { answers, assumptions } = grounds
  prove were_given(answers, interview) and were_made(assumptions, book)
  enough_either_way(answers, assumptions, premises, missing, condition, setting, interview)
  prove every cited in answers {
    every at: Size {
      if at < book.questions.list.size and book.questions.list[at].name == cited.question {
        not fixes(
          condition,
          answers.filter(other => other.question != cited.question),
          assumptions,
          missing,
          interview,
        )
      }
    }
  } by {
    without_an_answer(answers, assumptions, premises, setting, book, at, cited.question)
    prove premises.has(:answer(at))
    enough_either_way(
      answers.filter(other => other.question != cited.question),
      assumptions,
      premises.filter(other => other != :answer(at)),
      missing,
      condition,
      setting,
      interview,
    )
  }

  prove every name in assumptions {
    every at: Size {
      if at < book.assumptions.size and book.assumptions[at].name == name {
        not fixes(
          condition,
          answers,
          assumptions.filter(other => other != name),
          missing,
          interview,
        )
      }
    }
  } by {
    without_an_assumption(answers, assumptions, premises, setting, book, at, name)
    prove premises.has(:assumption(at))
    enough_either_way(
      answers,
      assumptions.filter(other => other != name),
      premises.filter(other => other != :assumption(at)),
      missing,
      condition,
      setting,
      interview,
    )
  }

  prove if answers_fix(condition, missing, interview) {
    decisions.would_settle_condition(missing, condition, all_of([]), setting.known)
  }
}

// Whether these are all the rules that could call for the permit, each beside its position.
spec fn are_rules_for(permit: Int, rules: [(Size, CitedRule)], book: Rulebook) -> Bool {
  are_real = every it in rules {
    it.0 < book.rules.size and is_citation_of(it.1, book.rules[it.0], book, permit)
  }

  are_real and every at, rule in book.rules {
    if leads_to(book.permits, rule.permit, permit) {
      any it in rules { it.0 == at }
    }
  }
}

pub spec fn questions_at(positions: [Size], book: Rulebook) -> [Question] {
  require every at in positions { at < book.questions.list.size }

  positions.map(at => book.questions.list[at])
}

// Whether the questions at these positions are just the missing ones.
spec fn are_at(asked: [Size], missing: [Question], book: Rulebook) -> Bool {
  (every at in asked { at < book.questions.list.size }) and every at: Size {
    if at < book.questions.list.size { asked.has(at) == missing.has(book.questions.list[at]) }
  }
}

proof fn alike_either_way(asked: [Size], missing: [Question], book: Rulebook) {
  require are_at(asked, missing, book)
  claim every case: List<Int> {
    every other: List<Int> {
      agree_on(asked, case, other) == answer_alike(missing, book, case, other)
    }
  }
}

proof fn rules_rest_on(
  rules: [CitedRule],
  condition: Condition,
  grounds: Grounds,
  asked: [Size],
  missing: [Question],
  interview: Interview,
) {
  require every case: List<Int> {
    any_applies(rules, interview.book, case) == holds(condition, case)
  }

  require rests_on(condition, grounds, asked, interview) and are_at(asked, missing, interview.book)
  claim are_just_enough(grounds.answers, grounds.assumptions, missing, rules, interview)

  alike_either_way(asked, missing, interview.book)
}

proof fn a_settled_rule_bears_out(
  cited: CitedRule,
  rule: Rule,
  grounds: Grounds,
  status: Status,
  interview: Interview,
  permit: Size,
) {
  require interview.book.rules.has(rule) and is_citation_of(cited, rule, interview.book, permit)
  require status != :undetermined and is_status_of(status, interview, permit)
  require is_always(status == :required, rule.condition, interview)
  require rests_on(rule.condition, grounds, [], interview)
  claim bears_out([cited], grounds.answers, grounds.assumptions, [], interview, permit)

  rules_rest_on([cited], rule.condition, grounds, [], [], interview)
}
