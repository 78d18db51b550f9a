// Says which rules, answers and assumptions are behind a permit's status.
part lemmas/reasons

import ./assumptions { are_names_in, names_in }
import ./conditions { Condition, agree_on, all_of, any_of, holds }
import ./decisions
import ./explanations {
  answer_alike, any_applies, are_just_enough, are_unanswered, bears_out,
  cites_each_rule_that_agrees, explains, goes_with, has_answer_to, has_no_spare_rule, is_about,
  is_always, is_citation_of, is_met, is_right_reason, were_given, were_made, would_settle,
}
import ./interview { Interview, answers_in, are_answers_in, fills_in, is_setting_of }
import ./premises { Premise, Setting }
import ./questions { Answer, Question }
import ./rulebook { Rule, Rulebook, leads_to }

pub data CitedAnswer { question: Text, answer: Answer }

pub data CitedRule {
  name: Text,
  permit: Text,  // The permit that the rule is written for.

  // If that's another permit, a chain of prerequisites leads from it to the one being explained.
  // This is the last permit on the way, which names that one as its prerequisite.
  needed_by: Text? = none,
}

// Each reason holds on the strength of its own answers and assumptions, and needs all of them. The
// assumptions are named in the file's order.
pub type Reason =
  | applies(rule: CitedRule, answers: List<CitedAnswer>, assumptions: List<Text>)
  | does_not_apply(rule: CitedRule, answers: List<CitedAnswer>, assumptions: List<Text>)

  // No one of these is settled, but however the missing questions are answered, one will apply.
  | one_must_apply(rules: List<CitedRule>, answers: List<CitedAnswer>, assumptions: List<Text>)

  // The permit turns on these rules. The answers and assumptions are those that it takes for the
  // missing answers to decide whether one applies.
  | may_apply(rules: List<CitedRule>, answers: List<CitedAnswer>, assumptions: List<Text>)

// The owner's answers and the assumptions, in the form that `premises` takes them.
type Evidence { interview: read Interview, setting: Setting }
  claim is_setting_of(@setting, @interview.book, @interview.answers)

data Grounds { answers: List<CitedAnswer>, assumptions: List<Text> }

fn Evidence.cite(self, condition: Condition, missing: [Question]) -> Grounds {
  proved require are_unanswered(missing, @interview)
  proved require would_answers_settle(missing, condition, @interview)
  claim rests_on(condition, result, missing, @interview)

  book = @interview.book
  asked = missing.map(it => book.questions.find(it.name) else panic("it's one of the book's"))
  proof asking_by_position(asked, missing, condition, @setting, @interview)
  premises = @setting.grounds_for(condition, asked)
  grounds = Grounds {
    answers: answers_in(premises, book, @interview.answers),
    assumptions: names_in(premises, book.assumptions),
  }

  proof names_stand_for_positions(
    grounds, premises, missing, asked, condition, @setting, @interview,
  )
  grounds
}

data SettledRule { applies: Bool, grounds: Grounds }

fn Evidence.settle(self, condition: Condition) -> SettledRule? {
  claim is_settled_as(result, condition, @interview)

  SettledRule { applies: try @setting.settled_value(condition), grounds: @cite(condition, []) }
}

// Holds what's the same for every permit, since one rule can be a reason for many.
pub type Explainer { evidence: Evidence, settled_rules: List<SettledRule?> }
  claim @settled_rules.size == @evidence.interview.book.rules.size
  claim every at, rule in @evidence.interview.book.rules {
    is_settled_as(@settled_rules[at], rule.condition, @evidence.interview)
  }

pub fn Explainer.new(interview: Interview) -> Explainer {
  claim result.is_for(interview)

  evidence = Evidence { interview, setting: interview.setting() }
  settled_rules = interview.book.rules.map(rule => evidence.settle(rule.condition))
  Explainer { evidence, settled_rules }
}

// Whether the permit is required however the interview ends (true), in no ending (false), or in
// some.
pub spec fn is_status_of(permit: Int, is_required: Bool?, interview: Interview) -> Bool {
  is_certain = every case: List<Int> {
    if interview.could_end_as(case) { interview.book.requires(permit, case) }
  }

  is_possible = any case: List<Int> {
    interview.could_end_as(case) and interview.book.requires(permit, case)
  }

  (is_required == true) == is_certain and (is_required == false) == not is_possible
}

pub spec fn Explainer.is_for(self, interview: Interview) -> Bool {
  identical(@evidence.interview, interview)
}

// `is_required` is none for a permit that's undetermined.
pub fn Explainer.reasons(
  self,
  permit: Size,
  is_required: Bool?,
  missing: [Question],
) -> List<Reason> {
  proved require is_status_of(permit, is_required, @evidence.interview)
  proved require are_unanswered(missing, @evidence.interview)
  proved require would_settle(missing, @evidence.interview, permit)
  proved require is_required is none or missing.is_empty()
  claim explains(result, missing, @evidence.interview, permit, is_required)

  rules = rules_for(@evidence.interview.book, permit)
  agreeing = @settled_reasons(permit, rules, is_required)
  if is_required == false or not agreeing.is_empty() { return agreeing }
  [@joint_reason(permit, rules, is_required, missing)]
}

// Returns a reason for each rule that's settled as the permit is. One that was settled the other
// way had no part in the result.
fn Explainer.settled_reasons(
  self,
  permit: Size,
  rules: [(Size, CitedRule)],
  is_required: Bool?,
) -> List<Reason> {
  proved require is_status_of(permit, is_required, @evidence.interview)
  proved require are_rules_for(permit, rules, @evidence.interview.book)
  claim every reason in result {
    reason is :applies(_, _, _) | :does_not_apply(_, _, _)
      and is_right_reason(reason, [], @evidence.interview, permit, is_required)
  }

  claim cites_each_rule_that_agrees(result, @evidence.interview, permit, is_required)

  spec interview = @evidence.interview
  var reasons = List<Reason>()
  for nth, (at, rule) in rules {
    invariant every done in rules[..nth] {
      if @settled_rules[done.0] is some(it) and is_required == it.applies {
        any reason in reasons { is_about(reason, done.1.name) }
      }
    }

    SettledRule { applies, grounds } = @settled_rules[at] else continue
    if is_required != applies { continue }
    proof a_settled_rule_bears_out(
      rule,
      interview.book.rules[at],
      grounds,
      applies,
      interview,
      permit,
    )
    Grounds { answers, assumptions } = grounds
    reasons.push(
      if applies {
        :applies(rule, answers, assumptions)
      } else {
        :does_not_apply(rule, answers, assumptions)
      }
    )
  }

  reasons
}

// Where no rule applies by itself, returns the open rules that the permit turns on.
fn Explainer.joint_reason(
  self,
  permit: Size,
  rules: [(Size, CitedRule)],
  is_required: Bool?,
  missing: [Question],
) -> Reason {
  proved require is_required != false and are_rules_for(permit, rules, @evidence.interview.book)
  proved require every (at, _) in rules {
    not is_always(true, @evidence.interview.book.rules[at].condition, @evidence.interview)
  }

  proved require are_unanswered(missing, @evidence.interview)
  proved require would_settle(missing, @evidence.interview, permit)
  claim is_right_reason(result, missing, @evidence.interview, permit, is_required)

  interview = @evidence.interview
  open = rules.filter(((at, _)) => @settled_rules[at] is none)
  conditions = open.map(((at, _)) => interview.book.rules[at].condition)
  needed = @evidence.setting.alternatives_for(conditions)
  cited = needed.map(at => open[at].1)
  condition = any_of(needed.map(at => conditions[at]))

  prove every nth, it in open {
    every case: List<Int> {
      is_met(it.1, interview.book, case) == holds(conditions[nth], case)
    }
  }

  prove every case: List<Int> {
    any_applies(cited, interview.book, case) == holds(condition, case)
  }

  prove every ending: List<Int> {
    if interview.could_end_as(ending) {
      interview.book.requires(permit, ending) == any it in conditions { holds(it, ending) }
    }
  }

  prove every ending: List<Int> {
    if interview.could_end_as(ending) {
      interview.book.requires(permit, ending) == holds(condition, ending)
    }
  }

  prove has_no_spare_rule(cited, interview)

  grounds = @evidence.cite(condition, missing)
  Grounds { answers, assumptions } = grounds
  proof rules_rest_on(cited, condition, grounds, missing, interview)
  prove bears_out(cited, answers, assumptions, missing, interview, permit)

  if is_required == true {
    :one_must_apply(cited, answers, assumptions)
  } else {
    :may_apply(cited, answers, assumptions)
  }
}

// Returns the rules that could call for the permit, with their positions. Its own come first.
fn rules_for(book: Rulebook, permit: Size) -> List<(Size, CitedRule)> {
  claim are_rules_for(permit, result, book)

  links = book.links_to(permit)
  var rules = List<(Size, CitedRule)>()
  for at, rule in book.rules {
    invariant every it in rules {
      it.0 < at and is_citation_of(it.1, book.rules[it.0], book, permit)
    }

    invariant every done in 0..at {
      if leads_to(book.permits, book.rules[done].permit, permit) {
        any it in rules { it.0 == done }
      }
    }

    link = links[rule.permit] else continue
    needed_by: Text? = if link == permit { none } else { book.permits[link].name }
    rules.push(
      (at, CitedRule { name: rule.name, permit: book.permits[rule.permit].name, needed_by })
    )
  }

  rules.sort_by_int(((at, _)) => book.rules[at].permit)
  rules
}
