// What makes an explanation right. These definitions are only for claims. They speak of the
// interview and of the names that a reason cites, and not of how the reasons are found.
import ../interview { Interview, fills_in, is_possible_answer }
import ../logic/conditions { Condition, answer_in, holds }
import ../questions { CitedAnswer, Question, has_answer_to }
import ../rulebook { Rule, Rulebook, is_valid, leads_to }
import ./reasons { CitedRule, Reason }
import ./statuses { Status }

// Questions are only missing for a permit that's undetermined.
pub spec fn explains(
  reasons: [Reason],
  missing: [Question],
  interview: Interview,
  permit: Int,
  status: Status,
) -> Bool {
  are_right = every reason in reasons {
    is_right_reason(reason, missing, interview, permit, status)
  }

  // Rules are only cited as a group where none settles the permit by itself.
  group_stands_alone = every reason in reasons {
    if reason is :one_must_apply(_, _, _) | :may_apply(_, _, _) { reasons.size == 1 }
  }

  are_right
    and group_stands_alone
    and (status == :not_required or not reasons.is_empty())
    and cites_each_rule_that_agrees(reasons, interview, permit, status)
}

// A required permit cites each rule that's sure to apply. One that isn't required cites each rule
// that could have called for it, since all of those are sure not to.
pub spec fn cites_each_rule_that_agrees(
  reasons: [Reason],
  interview: Interview,
  permit: Int,
  status: Status,
) -> Bool {
  if status == :undetermined { return true }
  every rule in interview.book.rules {
    if leads_to(interview.book.permits, rule.permit, permit)
        and is_always(status == :required, rule.condition, interview) {
      any reason in reasons { is_about(reason, rule.name) }
    }
  }
}

pub spec fn is_always(value: Bool, condition: Condition, interview: Interview) -> Bool {
  every ending: List<Int> {
    if interview.could_end_as(ending) { holds(condition, ending) == value }
  }
}

pub spec fn is_about(reason: Reason, rule: Str) -> Bool {
  reason is :applies(cited, _, _) | :does_not_apply(cited, _, _) and cited.name == rule
}

// Whether the reason cites enough to bear out the permit's status, and nothing else.
pub spec fn is_right_reason(
  reason: Reason,
  missing: [Question],
  interview: Interview,
  permit: Int,
  status: Status,
) -> Bool {
  match reason {
    :applies(rule, answers, assumptions) =>
      status == :required and bears_out([rule], answers, assumptions, missing, interview, permit)
    :does_not_apply(rule, answers, assumptions) => status == :not_required
      and bears_out([rule], answers, assumptions, missing, interview, permit)
    :one_must_apply(rules, answers, assumptions) => status == :required
      and bears_out(rules, answers, assumptions, missing, interview, permit)
      and has_no_spare_rule(rules, interview)
    :may_apply(rules, answers, assumptions) => status == :undetermined
      and bears_out(rules, answers, assumptions, missing, interview, permit)
      and has_no_spare_rule(rules, interview)
  }
}

// However the interview ends, the permit is required just if one of these rules applies, and the
// answers and assumptions are those that it takes to see that.
pub spec fn bears_out(
  rules: [CitedRule],
  answers: [CitedAnswer],
  assumptions: [Text],
  missing: [Question],
  interview: Interview,
  permit: Int,
) -> Bool {
  are_real = every cited in rules {
    any rule in interview.book.rules { is_citation_of(cited, rule, interview.book, permit) }
  }

  decide_permit = every ending: List<Int> {
    if interview.could_end_as(ending) {
      any_applies(rules, interview.book, ending) == interview.book.requires(permit, ending)
    }
  }

  are_real
    and decide_permit
    and were_given(answers, interview)
    and were_made(assumptions, interview.book)
    and are_just_enough(answers, assumptions, missing, rules, interview)
}

// Whether this names the rule and its permit, and a link by which that leads to the one explained.
pub spec fn is_citation_of(cited: CitedRule, rule: Rule, book: Rulebook, permit: Int) -> Bool {
  cited.name == rule.name
    and leads_to(book.permits, rule.permit, permit)
    and rule.permit < book.permits.size
    and cited.permit == book.permits[rule.permit].name
    and match cited.needed_by {
      none => rule.permit == permit
      some(name) => any at, link in book.permits {
        link.name == name
          and leads_to(book.permits, rule.permit, at)
          and any needed in link.prerequisites { needed == permit }
      }
    }
}

pub spec fn any_applies(rules: [CitedRule], book: Rulebook, case: [Int]) -> Bool {
  any cited in rules { rule_applies(cited, book, case) }
}

pub spec fn rule_applies(cited: CitedRule, book: Rulebook, case: [Int]) -> Bool {
  any rule in book.rules { rule.name == cited.name and holds(rule.condition, case) }
}

// Whether each rule, in some ending, is the only one of them that applies.
pub spec fn has_no_spare_rule(rules: [CitedRule], interview: Interview) -> Bool {
  every alone in 0..rules.size {
    any ending: List<Int> {
      interview.could_end_as(ending) and every at, cited in rules {
        rule_applies(cited, interview.book, ending) == (at == alone)
      }
    }
  }
}

// Whether the owner gave each of these answers, and none is listed twice.
pub spec fn were_given(answers: [CitedAnswer], interview: Interview) -> Bool {
  answers.all_distinct(cited => cited.question) and every cited in answers {
    any at, question in interview.book.questions.list {
      question.name == cited.question and interview.answers[at] == cited.answer
    }
  }
}

// Whether the rules make each of these assumptions, and none is listed twice.
pub spec fn were_made(assumptions: [Text], book: Rulebook) -> Bool {
  assumptions.all_distinct(name => name) and every name in assumptions {
    any assumption in book.assumptions { assumption.name == name }
  }
}

pub spec fn are_just_enough(
  answers: [CitedAnswer],
  assumptions: [Text],
  missing: [Question],
  rules: [CitedRule],
  interview: Interview,
) -> Bool {
  needs_each_answer = every cited in answers {
    fewer = answers.filter(other => other.question != cited.question)
    not are_enough_for(rules, fewer, assumptions, missing, interview)
  }

  needs_each_assumption = every name in assumptions {
    fewer = assumptions.filter(other => other != name)
    not are_enough_for(rules, answers, fewer, missing, interview)
  }

  are_enough_for(rules, answers, assumptions, missing, interview)
    and needs_each_answer
    and needs_each_assumption
    and (assumptions.is_empty() or not would_answers_do(rules, missing, interview))
}

// Whether these rules treat any two businesses alike, if both have these answers, meet these
// assumptions, and answer the missing questions the same way.
pub spec fn are_enough_for(
  rules: [CitedRule],
  answers: [CitedAnswer],
  assumptions: [Text],
  missing: [Question],
  interview: Interview,
) -> Bool {
  every case: List<Int> {
    every other: List<Int> {
      if goes_with(answers, assumptions, interview, case)
          and goes_with(answers, assumptions, interview, other)
          and answer_alike(missing, interview.book, case, other) {
        any_applies(rules, interview.book, case) == any_applies(rules, interview.book, other)
      }
    }
  }
}

// The same, for all of the owner's answers and no assumption.
pub spec fn would_answers_do(
  rules: [CitedRule],
  missing: [Question],
  interview: Interview,
) -> Bool {
  every case: List<Int> {
    every other: List<Int> {
      if fills_in(case, interview.book, interview.answers)
          and fills_in(other, interview.book, interview.answers)
          and answer_alike(missing, interview.book, case, other) {
        any_applies(rules, interview.book, case) == any_applies(rules, interview.book, other)
      }
    }
  }
}

// Whether a case keeps the cited answers and meets the cited assumptions. It may have any valid
// answer to the other questions, even those that the owner answered, and break any other
// assumption.
pub spec fn goes_with(
  answers: [CitedAnswer],
  assumptions: [Text],
  interview: Interview,
  case: [Int],
) -> Bool {
  keeps_answers = is_valid(case, interview.book.questions)
    and every at, question in interview.book.questions.list {
      if has_answer_to(question.name, answers) {
        is_possible_answer(question.kind, interview.answers[at], case[at])
      }
    }

  keeps_answers and every assumption in interview.book.assumptions {
    if assumptions.has(assumption.name) { holds(assumption.condition, case) }
  }
}

// Whether the permit comes out the same in any two endings that answer these questions alike.
pub spec fn would_settle_permit(asked: [Question], interview: Interview, permit: Int) -> Bool {
  every case: List<Int> {
    every other: List<Int> {
      if interview.could_end_as(case)
          and interview.could_end_as(other)
          and answer_alike(asked, interview.book, case, other) {
        interview.book.requires(permit, case) == interview.book.requires(permit, other)
      }
    }
  }
}

pub spec fn answer_alike(asked: [Question], book: Rulebook, case: [Int], other: [Int]) -> Bool {
  every at, question in book.questions.list {
    if asked.has(question) { answer_in(case, at) == answer_in(other, at) }
  }
}
