// What makes an explanation right. These definitions are only for claims. They speak of the
// interview and of the names that a reason cites, and not of how the reasons are found.
import ./conditions { Condition, holds }
import ./interview { Interview, allows }
import ./reasons { CitedAnswer, CitedRule, Reason }
import ./rulebook { Rule, Rulebook, leads_to }

// `is_required` is none for a permit that's undetermined.
pub spec fn explains(
  reasons: [Reason],
  interview: Interview,
  permit: Int,
  is_required: Bool?,
) -> Bool {
  are_right = every reason in reasons { is_right_reason(reason, interview, permit, is_required) }

  // Rules are only cited as a group where none settles the permit by itself.
  group_stands_alone = every reason in reasons {
    if reason is :one_must_apply(_, _) | :may_apply(_, _) { reasons.size == 1 }
  }

  are_right
    and group_stands_alone
    and (is_required == false or not reasons.is_empty())
    and cites_each_rule_that_agrees(reasons, interview, permit, is_required)
}

// A required permit cites each rule that's sure to apply. One that isn't required cites each rule
// that could have called for it, since all of those are sure not to.
pub spec fn cites_each_rule_that_agrees(
  reasons: [Reason],
  interview: Interview,
  permit: Int,
  is_required: Bool?,
) -> Bool {
  value = is_required else return true
  every rule in interview.book.rules {
    if leads_to(interview.book.permits, rule.permit, permit)
        and is_always(value, rule.condition, interview) {
      any reason in reasons { is_about(reason, rule.name) }
    }
  }
}

pub spec fn is_always(value: Bool, condition: Condition, interview: Interview) -> Bool {
  every ending: List<Int> {
    if interview.could_end_as(ending) { holds(condition, ending) == value }
  }
}

pub spec fn is_about(reason: Reason, rule: Str) -> Bool {
  reason is :applies(cited, _) | :does_not_apply(cited, _) and cited.name == rule
}

// Whether the reason cites enough to bear out the permit's status, and nothing else.
pub spec fn is_right_reason(
  reason: Reason,
  interview: Interview,
  permit: Int,
  is_required: Bool?,
) -> Bool {
  match reason {
    :applies(rule, answers) => is_required == true and bears_out([rule], answers, interview, permit)
    :does_not_apply(rule, answers) =>
      is_required == false and bears_out([rule], answers, interview, permit)
    :one_must_apply(rules, answers) => is_required == true
      and bears_out(rules, answers, interview, permit)
      and has_no_spare_rule(rules, interview)
    :may_apply(rules, answers) => is_required is none
      and bears_out(rules, answers, interview, permit)
      and has_no_spare_rule(rules, interview)
  }
}

// However the interview ends, the permit is required just if one of these rules applies, and the
// answers are those that it takes to see that.
pub spec fn bears_out(
  rules: [CitedRule],
  answers: [CitedAnswer],
  interview: Interview,
  permit: Int,
) -> Bool {
  are_real = every cited in rules {
    any rule in interview.book.rules { is_citation_of(cited, rule, interview.book, permit) }
  }

  decide_permit = every ending: List<Int> {
    if interview.could_end_as(ending) {
      any_applies(rules, interview.book, ending) == interview.book.requires(permit, ending)
    }
  }

  are_real
    and decide_permit
    and were_given(answers, interview)
    and are_just_enough(answers, rules, interview)
}

// Whether this names the rule and its permit, and a link by which that leads to the one explained.
pub spec fn is_citation_of(cited: CitedRule, rule: Rule, book: Rulebook, permit: Int) -> Bool {
  cited.name == rule.name
    and leads_to(book.permits, rule.permit, permit)
    and rule.permit < book.permits.size
    and cited.permit == book.permits[rule.permit].name
    and match cited.needed_by {
      none => rule.permit == permit
      some(name) => any at, link in book.permits {
        link.name == name
          and leads_to(book.permits, rule.permit, at)
          and any needed in link.prerequisites { needed == permit }
      }
    }
}

pub spec fn any_applies(rules: [CitedRule], book: Rulebook, case: [Int]) -> Bool {
  any cited in rules { is_met(cited, book, case) }
}

pub spec fn is_met(cited: CitedRule, book: Rulebook, case: [Int]) -> Bool {
  any rule in book.rules { rule.name == cited.name and holds(rule.condition, case) }
}

// Whether each rule, in some ending, is the only one of them that applies.
pub spec fn has_no_spare_rule(rules: [CitedRule], interview: Interview) -> Bool {
  every alone in 0..rules.size {
    any ending: List<Int> {
      interview.could_end_as(ending)
        and every at, cited in rules { is_met(cited, interview.book, ending) == (at == alone) }
    }
  }
}

// Whether the owner gave each of these answers, and none is listed twice.
pub spec fn were_given(answers: [CitedAnswer], interview: Interview) -> Bool {
  answers.all_distinct(cited => cited.question) and every cited in answers {
    any at, question in interview.book.questions.list {
      question.name == cited.question and interview.answers[at] == cited.answer
    }
  }
}

pub spec fn are_just_enough(
  answers: [CitedAnswer],
  rules: [CitedRule],
  interview: Interview,
) -> Bool {
  are_enough_for(rules, answers, interview) and every cited in answers {
    not are_enough_for(rules, answers.filter(other => other.question != cited.question), interview)
  }
}

// Whether the owner could have answered anything else differently, to no effect on these rules.
pub spec fn are_enough_for(
  rules: [CitedRule],
  answers: [CitedAnswer],
  interview: Interview,
) -> Bool {
  every ending: List<Int> {
    every changed: List<Int> {
      if changes_only_others(answers, interview, ending, changed) {
        any_applies(rules, interview.book, changed) == any_applies(rules, interview.book, ending)
      }
    }
  }
}

// Whether `changed` is this ending of the interview, except that the answers which were given but
// aren't cited may be anything.
pub spec fn changes_only_others(
  answers: [CitedAnswer],
  interview: Interview,
  ending: [Int],
  changed: [Int],
) -> Bool {
  interview.could_end_as(ending)
    and changed.size == ending.size
    and every at, question in interview.book.questions.list {
      if interview.answers[at] is none or has_answer_to(question.name, answers) {
        changed[at] == ending[at]
      } else {
        allows(question.kind, none, changed[at])
      }
    }
}

pub spec fn has_answer_to(question: Str, answers: [CitedAnswer]) -> Bool {
  any cited in answers { cited.question == question }
}
