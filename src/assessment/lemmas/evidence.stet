part of evidence

pub spec fn would_answers_settle(
  missing: [Size],
  condition: Condition,
  interview: Interview,
) -> Bool {
  every case: List<Int> {
    every other: List<Int> {
      if interview.could_end_as(case)
          and interview.could_end_as(other)
          and agree_on(missing, case, other) {
        holds(condition, case) == holds(condition, other)
      }
    }
  }
}

// `are_enough_for`, `would_answers_do` and `are_just_enough`, for a condition in place of the rules
// that it stands for.
pub spec fn grounds_fix(
  condition: Condition,
  answers: [CitedAnswer],
  assumptions: [Text],
  missing: [Size],
  interview: Interview,
) -> Bool {
  every case: List<Int> {
    every other: List<Int> {
      if goes_with(answers, assumptions, interview, case)
          and goes_with(answers, assumptions, interview, other)
          and agree_on(missing, case, other) {
        holds(condition, case) == holds(condition, other)
      }
    }
  }
}

pub spec fn answers_fix(condition: Condition, missing: [Size], interview: Interview) -> Bool {
  every case: List<Int> {
    every other: List<Int> {
      if fills_in(case, interview.book, interview.answers)
          and fills_in(other, interview.book, interview.answers)
          and agree_on(missing, case, other) {
        holds(condition, case) == holds(condition, other)
      }
    }
  }
}

pub spec fn rests_on(
  condition: Condition,
  grounds: Grounds,
  missing: [Size],
  interview: Interview,
) -> Bool {
  Grounds { answers, assumptions } = grounds
  needs_each_answer = every cited in answers {
    fewer = answers.filter(other => other.question != cited.question)
    not grounds_fix(condition, fewer, assumptions, missing, interview)
  }

  needs_each_assumption = every name in assumptions {
    not grounds_fix(
      condition,
      answers,
      assumptions.filter(other => other != name),
      missing,
      interview,
    )
  }

  were_given(answers, interview)
    and were_made(assumptions, interview.book)
    and grounds_fix(condition, answers, assumptions, missing, interview)
    and needs_each_answer
    and needs_each_assumption
    and (assumptions.is_empty() or not answers_fix(condition, missing, interview))
}

pub spec fn is_settled_as(value: Bool?, condition: Condition, interview: Interview) -> Bool {
  (value == true) == is_always(true, condition, interview)
    and (value == false) == is_always(false, condition, interview)
}

pub spec fn Evidence.settles(self, rule: Size) -> Bool {
  rule < @interview.book.rules.size
    and would_answers_settle([], @interview.book.rules[rule].condition, @interview)
}

// These say that what was cached is right, and is just what working it out again would give.
pub spec fn Evidence.gives_value(self, rule: Size, value: Bool?) -> Bool {
  rule < @interview.book.rules.size
    and is_settled_as(value, @interview.book.rules[rule].condition, @interview)
    and value == @value_of(rule)
}

pub spec fn Evidence.gives_grounds(self, rule: Size, grounds: Grounds) -> Bool {
  @settles(rule)
    and rests_on(@interview.book.rules[rule].condition, grounds, [], @interview)
    and grounds == @cite(@interview.book.rules[rule].condition, [])
}

// Whether the answers and the names are just those of the premises.
spec fn stand_for(
  answers: [CitedAnswer],
  assumptions: [Text],
  premises: [Premise],
  setting: Setting,
  book: Rulebook,
) -> Bool {
  has_answers = every at: Size {
    if at < book.questions.list.size {
      premises.has(:answer(at)) == has_answer_to(book.questions.list[at].name, answers)
    }
  }

  has_assumptions = every at: Size {
    if at < book.assumptions.size {
      premises.has(:assumption(at)) == assumptions.has(book.assumptions[at].name)
    }
  }

  has_answers
    and has_assumptions
    and every it in premises { setting.is_answer(it) or setting.is_assumption(it) }
}

proof fn goes_with_either_way(
  answers: [CitedAnswer],
  assumptions: [Text],
  premises: [Premise],
  setting: Setting,
  interview: Interview,
  case: List<Int>,
) {
  require is_setting_of(setting, interview.book, interview.answers)
  require stand_for(answers, assumptions, premises, setting, interview.book)
  claim goes_with(answers, assumptions, interview, case)
    == setting.both_meet_all(premises, case, case)
}

proof fn fixing_either_way(
  answers: [CitedAnswer],
  assumptions: [Text],
  premises: [Premise],
  missing: [Size],
  condition: Condition,
  setting: Setting,
  interview: Interview,
) {
  require is_setting_of(setting, interview.book, interview.answers)
  require stand_for(answers, assumptions, premises, setting, interview.book)
  claim grounds_fix(condition, answers, assumptions, missing, interview)
    == setting.fixes(condition, premises, missing)

  prove every case: List<Int> {
    goes_with(answers, assumptions, interview, case) == setting.both_meet_all(premises, case, case)
  } by {
    goes_with_either_way(answers, assumptions, premises, setting, interview, case)
  }

  prove every case: List<Int> {
    every other: List<Int> {
      setting.both_meet_all(premises, case, other)
        == (setting.both_meet_all(premises, case, case)
          and setting.both_meet_all(premises, other, other))
    }
  }
}

proof fn without_an_answer(
  answers: [CitedAnswer],
  assumptions: [Text],
  premises: [Premise],
  setting: Setting,
  book: Rulebook,
  at: Size,
  name: Text,
) {
  require stand_for(answers, assumptions, premises, setting, book)
  require at < book.questions.list.size and book.questions.list[at].name == name
  claim stand_for(
    answers.filter(other => other.question != name),
    assumptions,
    premises.filter(other => other != :answer(at)),
    setting,
    book,
  )
}

proof fn without_an_assumption(
  answers: [CitedAnswer],
  assumptions: [Text],
  premises: [Premise],
  setting: Setting,
  book: Rulebook,
  at: Size,
  name: Text,
) {
  require stand_for(answers, assumptions, premises, setting, book)
  require at < book.assumptions.size and book.assumptions[at].name == name
  claim stand_for(
    answers,
    assumptions.filter(other => other != name),
    premises.filter(other => other != :assumption(at)),
    setting,
    book,
  )
}

proof fn names_stand_for_positions(
  grounds: Grounds,
  premises: [Premise],
  missing: [Size],
  condition: Condition,
  setting: Setting,
  interview: Interview,
) {
  spec book = interview.book

  require is_setting_of(setting, book, interview.answers)
  require are_answers_of(grounds.answers, premises, book, interview.answers)
  require are_assumptions_of(grounds.assumptions, premises, book.assumptions)
  require setting.are_grounds(premises, condition, missing)
  require if would_settle_condition(missing, condition, all_of([]), setting.known) {
    every premise in premises { premise is :answer(_) }
  }

  claim rests_on(condition, grounds, missing, interview)

  Grounds { answers, assumptions } = grounds
  prove were_given(answers, interview) and were_made(assumptions, book)
  fixing_either_way(answers, assumptions, premises, missing, condition, setting, interview)
  prove every cited in answers {
    every at: Size {
      if at < book.questions.list.size and book.questions.list[at].name == cited.question {
        not grounds_fix(
          condition,
          answers.filter(other => other.question != cited.question),
          assumptions,
          missing,
          interview,
        )
      }
    }
  } by {
    without_an_answer(answers, assumptions, premises, setting, book, at, cited.question)
    prove premises.has(:answer(at))
    fixing_either_way(
      answers.filter(other => other.question != cited.question),
      assumptions,
      premises.filter(other => other != :answer(at)),
      missing,
      condition,
      setting,
      interview,
    )
  }

  prove every name in assumptions {
    every at: Size {
      if at < book.assumptions.size and book.assumptions[at].name == name {
        not grounds_fix(
          condition,
          answers,
          assumptions.filter(other => other != name),
          missing,
          interview,
        )
      }
    }
  } by {
    without_an_assumption(answers, assumptions, premises, setting, book, at, name)
    prove premises.has(:assumption(at))
    fixing_either_way(
      answers,
      assumptions.filter(other => other != name),
      premises.filter(other => other != :assumption(at)),
      missing,
      condition,
      setting,
      interview,
    )
  }

  prove if answers_fix(condition, missing, interview) {
    would_settle_condition(missing, condition, all_of([]), setting.known)
  }
}
