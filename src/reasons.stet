// Says which rules, answers and assumptions are behind a permit's status.
part lemmas/reasons

import ./assumptions { are_assumptions_of, cite_assumptions }
import ./conditions { Condition, agree_on, all_of, any_of, holds }
import ./decisions
import ./explanations {
  answer_alike, any_applies, are_just_enough, bears_out, cites_each_rule_that_agrees, explains,
  goes_with, has_no_spare_rule, is_about, is_always, is_citation_of, is_right_reason, rule_applies,
  were_given, were_made, would_settle_permit,
}
import ./grounds { grounds_for }
import ./interview {
  Interview, are_answers_of, are_unanswered, cite_answers, fills_in, is_setting_of,
}
import ./premises { Premise, Setting }
import ./questions { CitedAnswer, Question, has_answer_to }
import ./rulebook { Rule, Rulebook, leads_to }
import ./statuses { Status, is_status_of }

pub data CitedRule {
  name: Text,
  permit: Text,  // The permit that the rule is written for.

  // If that's another permit, a chain of prerequisites leads from it to the one being explained.
  // This is the last permit on the way, which names that one as its prerequisite.
  needed_by: Text? = none,
}

// Each reason holds on the strength of its own answers and assumptions, and needs all of them. The
// assumptions are named in the file's order.
pub type Reason =
  | applies(rule: CitedRule, answers: List<CitedAnswer>, assumptions: List<Text>)
  | does_not_apply(rule: CitedRule, answers: List<CitedAnswer>, assumptions: List<Text>)

  // No one of these is settled, but however the missing questions are answered, one will apply.
  | one_must_apply(rules: List<CitedRule>, answers: List<CitedAnswer>, assumptions: List<Text>)

  // The permit turns on these rules. The answers and assumptions are those that it takes for the
  // missing answers to decide whether one applies.
  | may_apply(rules: List<CitedRule>, answers: List<CitedAnswer>, assumptions: List<Text>)

// The owner's answers and the assumptions, in the form that `premises` takes them.
pub type Evidence { pub readonly interview: read Interview, pub readonly setting: Setting }
  claim is_setting_of(@setting, @interview.book, @interview.answers)

pub fn Evidence.new(interview: Interview) -> Evidence {
  claim identical(result.interview, interview)

  Evidence { interview, setting: interview.setting() }
}

pub data Grounds { answers: List<CitedAnswer>, assumptions: List<Text> }

fn Evidence.cite(self, condition: Condition, missing: [Size]) -> Grounds {
  proved require are_unanswered(missing, @interview)
  proved require would_answers_settle(missing, condition, @interview)
  claim rests_on(condition, result, missing, @interview)

  book = @interview.book
  premises = grounds_for(@setting, condition, missing)
  grounds = Grounds {
    answers: cite_answers(premises, book, @interview.answers),
    assumptions: cite_assumptions(premises, book.assumptions),
  }

  proof names_stand_for_positions(grounds, premises, missing, condition, @setting, @interview)
  grounds
}

// Returns whether the rule at this position applies, or none if that's still open.
fn Evidence.value_of(self, rule: Size) -> Bool? {
  claim is_settled_as(result, @interview.book.rules[rule].condition, @interview)

  @setting.settled_value(@interview.book.rules[rule].condition)
}

// How things stand with one of the rules that could call for a permit. It has grounds just if it's
// settled as the permit is, since one that was settled the other way had no part in the result.
pub data Verdict { at: Size, rule: CitedRule, applies: Bool?, grounds: Grounds? }

// Works out each rule when it's first wanted, and keeps that, since it can be a reason for many
// permits.
pub type RuleCache {
  pub readonly evidence: read Evidence,
  values: Map<Size, Bool?>,
  grounds: Map<Size, Grounds>,
}
  claim every rule, value in @values { @evidence.gives_value(rule, value) }
  claim every rule, grounds in @grounds { @evidence.gives_grounds(rule, grounds) }

pub fn RuleCache.new(evidence: Evidence) -> RuleCache {
  claim identical(result.evidence, evidence)

  RuleCache { evidence, values: Map(), grounds: Map() }
}

// Returns a verdict on each rule that could call for the permit. Its own come first.
pub fn RuleCache.verdicts(edit self, permit: Size) -> List<Verdict> {
  claim identical(@evidence, old @evidence)
  claim are_verdicts_for(permit, result, @evidence.interview)
  claim @evidence.gives_verdicts(permit, result)

  rules = rules_for(@evidence.interview.book, permit)
  var values = List<Bool?>()
  for done, (at, _) in rules {
    invariant identical(@evidence, old @evidence) and values.size == done
    invariant every nth, value in values { @evidence.gives_value(rules[nth].0, value) }

    values.push(@value_of(at))
  }

  none_applies = values.all(value => value == false)
  var verdicts = List<Verdict>()
  for done, (at, rule) in rules {
    invariant identical(@evidence, old @evidence) and verdicts.size == done
    invariant every nth, it in verdicts {
      it.at == rules[nth].0
        and it.rule == rules[nth].1
        and it.applies == values[nth]
        and (it.grounds is not none) == (none_applies or it.applies == true)
        and if it.grounds is some(grounds) { @evidence.gives_grounds(it.at, grounds) }
    }

    applies = values[done]
    grounds: Grounds? = if none_applies or applies == true { @grounds_of(at) } else { none }
    verdicts.push(Verdict { at, rule, applies, grounds })
  }

  prove none_applies == every it in verdicts { it.applies == false }
  verdicts
}

fn RuleCache.value_of(edit self, rule: Size) -> Bool? {
  claim identical(@evidence, old @evidence) and @evidence.gives_value(rule, result)

  if not @values.has(rule) { @values[rule] = @evidence.value_of(rule) }
  @values[rule]
}

fn RuleCache.grounds_of(edit self, rule: Size) -> Grounds {
  proved require @evidence.settles(rule)
  claim identical(@evidence, old @evidence) and @evidence.gives_grounds(rule, result)

  if not @grounds.has(rule) {
    @grounds[rule] = @evidence.cite(@evidence.interview.book.rules[rule].condition, [])
  }

  @grounds[rule]
}

pub fn Evidence.reasons(
  self,
  permit: Size,
  verdicts: [Verdict],
  status: Status,
  missing: [Size],
) -> List<Reason> {
  proved require is_status_of(status, @interview, permit)
  proved require are_verdicts_for(permit, verdicts, @interview)
  proved require are_unanswered(missing, @interview)
  proved require would_settle_permit(questions_at(missing, @interview.book), @interview, permit)
  proved require status == :undetermined or missing.is_empty()
  claim explains(result, questions_at(missing, @interview.book), @interview, permit, status)

  agreeing = @settled_reasons(permit, verdicts, status)
  if status == :not_required or not agreeing.is_empty() { return agreeing }
  [@joint_reason(permit, verdicts, status, missing)]
}

// Returns a reason for each rule that's settled as the permit is.
fn Evidence.settled_reasons(
  self,
  permit: Size,
  verdicts: [Verdict],
  status: Status,
) -> List<Reason> {
  proved require is_status_of(status, @interview, permit)
  proved require are_verdicts_for(permit, verdicts, @interview)
  claim every reason in result {
    reason is :applies(_, _, _) | :does_not_apply(_, _, _)
      and is_right_reason(reason, [], @interview, permit, status)
  }

  claim cites_each_rule_that_agrees(result, @interview, permit, status)

  var reasons = List<Reason>()
  for nth, verdict in verdicts {
    invariant every done in verdicts[..nth] {
      if done.grounds is not none {
        any reason in reasons { is_about(reason, done.rule.name) }
      }
    }

    grounds = verdict.grounds else continue
    proof a_settled_rule_bears_out(
      verdict.rule,
      @interview.book.rules[verdict.at],
      grounds,
      status,
      @interview,
      permit,
    )
    Grounds { answers, assumptions } = grounds
    reasons.push(
      if status == :required {
        :applies(verdict.rule, answers, assumptions)
      } else {
        :does_not_apply(verdict.rule, answers, assumptions)
      }
    )
  }

  reasons
}

// Where no rule applies by itself, returns the open rules that the permit turns on.
fn Evidence.joint_reason(
  self,
  permit: Size,
  verdicts: [Verdict],
  status: Status,
  missing: [Size],
) -> Reason {
  proved require status != :not_required and are_verdicts_for(permit, verdicts, @interview)
  proved require every it in verdicts { it.applies != true }
  proved require are_unanswered(missing, @interview)
  proved require would_settle_permit(questions_at(missing, @interview.book), @interview, permit)
  claim is_right_reason(result, questions_at(missing, @interview.book), @interview, permit, status)

  interview = @interview
  open = verdicts.filter(it => it.applies is none)
  conditions = open.map(it => interview.book.rules[it.at].condition)
  needed = @setting.alternatives_for(conditions)
  cited = needed.map(at => open[at].rule)
  condition = any_of(needed.map(at => conditions[at]))

  prove every nth, it in open {
    every case: List<Int> {
      rule_applies(it.rule, interview.book, case) == holds(conditions[nth], case)
    }
  }

  prove every ending: List<Int> {
    if interview.could_end_as(ending) {
      interview.book.requires(permit, ending) == any it in conditions { holds(it, ending) }
    }
  }

  prove every ending: List<Int> {
    if interview.could_end_as(ending) {
      interview.book.requires(permit, ending) == holds(condition, ending)
    }
  }

  prove every alone, at in needed {
    every ending: List<Int> {
      if @setting.admits(ending)
          and every other in needed { holds(conditions[other], ending) == (other == at) } {
        interview.could_end_as(ending)
          and every nth, it in cited { rule_applies(it, interview.book, ending) == (nth == alone) }
      }
    }
  }

  prove has_no_spare_rule(cited, interview)

  spec questions = questions_at(missing, interview.book)
  proof alike_either_way(missing, questions, interview.book)
  grounds = @cite(condition, missing)
  Grounds { answers, assumptions } = grounds
  proof rules_rest_on(cited, condition, grounds, missing, questions, interview)
  prove bears_out(cited, answers, assumptions, questions, interview, permit)

  if status == :required {
    :one_must_apply(cited, answers, assumptions)
  } else {
    :may_apply(cited, answers, assumptions)
  }
}

// Returns the rules that could call for the permit, with their positions. Its own come first.
fn rules_for(book: Rulebook, permit: Size) -> List<(Size, CitedRule)> {
  claim are_rules_for(permit, result, book)

  links = book.links_to(permit)
  var rules = List<(Size, CitedRule)>()
  for at, rule in book.rules {
    invariant every it in rules {
      it.0 < at and is_citation_of(it.1, book.rules[it.0], book, permit)
    }

    invariant every done in 0..at {
      if leads_to(book.permits, book.rules[done].permit, permit) {
        any it in rules { it.0 == done }
      }
    }

    link = links[rule.permit] else continue
    needed_by: Text? = if link == permit { none } else { book.permits[link].name }
    rules.push(
      (at, CitedRule { name: rule.name, permit: book.permits[rule.permit].name, needed_by })
    )
  }

  rules.sort_by_int(((at, _)) => book.rules[at].permit)
  rules
}
