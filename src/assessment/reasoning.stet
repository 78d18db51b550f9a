// Builds the reasons for a permit's status from the verdicts on its rules.
part lemmas/reasoning

import ../interview { Interview, are_unanswered }
import ../logic/conditions { Condition, agree_on, any_of, holds }
import ../questions { Question }
import ../rulebook { Rule, Rulebook }
import ./evidence { Evidence, Grounds, rests_on }
import ./explanations {
  answer_alike, any_applies, are_just_enough, bears_out, cites_each_rule_that_agrees, explains,
  has_no_spare_rule, is_about, is_always, is_citation_of, is_right_reason, rule_applies,
  would_settle_permit,
}
import ./reasons { CitedRule, Reason }
import ./statuses { Status, is_status_of }
import ./verdicts { Verdict, are_verdicts_for }

// `missing` has the positions of the questions that the permit still waits for.
pub fn reasons_for(
  evidence: Evidence,
  permit: Size,
  verdicts: [Verdict],
  status: Status,
  missing: [Size],
) -> List<Reason> {
  proved require is_status_of(status, evidence.interview, permit)
  proved require are_verdicts_for(permit, verdicts, evidence.interview)
  proved require are_unanswered(missing, evidence.interview)

  spec questions = questions_at(missing, evidence.interview.book)
  proved require would_settle_permit(questions, evidence.interview, permit)
  proved require status == :undetermined or missing.is_empty()
  claim explains(result, questions, evidence.interview, permit, status)

  agreeing = settled_reasons(evidence, permit, verdicts, status)
  if status == :not_required or not agreeing.is_empty() { return agreeing }
  [joint_reason(evidence, permit, verdicts, status, missing)]
}

// Returns a reason for each rule that's settled as the permit is.
fn settled_reasons(
  evidence: Evidence,
  permit: Size,
  verdicts: [Verdict],
  status: Status,
) -> List<Reason> {
  proved require is_status_of(status, evidence.interview, permit)
  proved require are_verdicts_for(permit, verdicts, evidence.interview)
  claim every reason in result {
    reason is :applies(_, _, _) | :does_not_apply(_, _, _)
      and is_right_reason(reason, [], evidence.interview, permit, status)
  }

  claim cites_each_rule_that_agrees(result, evidence.interview, permit, status)

  var reasons = List<Reason>()
  for nth, verdict in verdicts {
    invariant every done in verdicts[..nth] {
      if done.grounds is not none {
        any reason in reasons { is_about(reason, done.rule.name) }
      }
    }

    grounds = verdict.grounds else continue
    proof a_settled_rule_bears_out(
      verdict.rule,
      evidence.interview.book.rules[verdict.at],
      grounds,
      status,
      evidence.interview,
      permit,
    )
    Grounds { answers, assumptions } = grounds
    reasons.push(
      if status == :required {
        :applies(verdict.rule, answers, assumptions)
      } else {
        :does_not_apply(verdict.rule, answers, assumptions)
      }
    )
  }

  reasons
}

// Where no rule applies by itself, returns the open rules that the permit turns on.
fn joint_reason(
  evidence: Evidence,
  permit: Size,
  verdicts: [Verdict],
  status: Status,
  missing: [Size],
) -> Reason {
  proved require status != :not_required and are_verdicts_for(permit, verdicts, evidence.interview)
  proved require every it in verdicts { it.applies != true }
  proved require are_unanswered(missing, evidence.interview)

  spec questions = questions_at(missing, evidence.interview.book)
  proved require would_settle_permit(questions, evidence.interview, permit)
  claim is_right_reason(result, questions, evidence.interview, permit, status)

  interview = evidence.interview
  open = verdicts.filter(it => it.applies is none)
  conditions = open.map(it => interview.book.rules[it.at].condition)
  needed = evidence.setting.alternatives_for(conditions)
  cited = needed.map(at => open[at].rule)
  condition = any_of(needed.map(at => conditions[at]))

  prove every nth, it in open {
    every case: List<Int> {
      rule_applies(it.rule, interview.book, case) == holds(conditions[nth], case)
    }
  }

  prove every ending: List<Int> {
    if interview.could_end_as(ending) {
      interview.book.requires(permit, ending) == any it in conditions { holds(it, ending) }
    }
  }

  prove every ending: List<Int> {
    if interview.could_end_as(ending) {
      interview.book.requires(permit, ending) == holds(condition, ending)
    }
  }

  prove every alone, at in needed {
    every ending: List<Int> {
      if evidence.setting.admits(ending)
          and every other in needed { holds(conditions[other], ending) == (other == at) } {
        interview.could_end_as(ending)
          and every nth, it in cited { rule_applies(it, interview.book, ending) == (nth == alone) }
      }
    }
  }

  prove has_no_spare_rule(cited, interview)

  proof alike_either_way(missing, questions, interview.book)
  grounds = evidence.cite(condition, missing)
  Grounds { answers, assumptions } = grounds
  proof rules_rest_on(cited, condition, grounds, missing, questions, interview)
  prove bears_out(cited, answers, assumptions, questions, interview, permit)

  if status == :required {
    :one_must_apply(cited, answers, assumptions)
  } else {
    :may_apply(cited, answers, assumptions)
  }
}
