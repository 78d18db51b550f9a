// Says which rules and answers are behind a permit's status.
part lemmas/reasons

import ./conditions { Condition, any_of, holds }
import ./decisions { settled_value }
import ./explanations { changes_only_others, has_answer_to, were_given }
import ./interview { Interview, range_of }
import ./questions { Answer }
import ./search { Range, fits }
import ./support {
  are_enough, keeps_answers, narrows, needed_alternatives, needed_answers, with_known,
}

pub data CitedAnswer { question: Text, answer: Answer }

pub data CitedRule {
  name: Text,
  permit: Text,  // The permit that the rule is written for.

  // If that's another permit, a chain of prerequisites leads from it to the one being explained.
  // This is the last permit on the way, which names that one as its prerequisite.
  needed_by: Text? = none,
}

// Each reason holds on the strength of its own answers, and needs all of them.
pub type Reason =
  | applies(rule: CitedRule, answers: List<CitedAnswer>)
  | does_not_apply(rule: CitedRule, answers: List<CitedAnswer>)

  // No one of these is settled, but however the missing questions are answered, one will apply.
  | one_must_apply(rules: List<CitedRule>, answers: List<CitedAnswer>)

  // The permit turns on these rules. The answers are those that have narrowed them so far.
  | may_apply(rules: List<CitedRule>, answers: List<CitedAnswer>)

// The owner's answers, in the form that `support` takes them.
type Evidence { interview: read Interview, known: List<Range>, blank: List<Range> }
  claim are_ranges_of(@interview, @known, @blank)

fn Evidence.new(interview: Interview) -> Evidence {
  claim identical(result.interview, interview)

  blank = interview.book.questions.list.map(question => range_of(question.kind, none))
  Evidence { interview, known: interview.ranges(), blank }
}

fn Evidence.cite_answers(self, condition: Condition) -> List<CitedAnswer> {
  claim rests_on(condition, result, @interview)

  needed = needed_answers(condition, @known, @blank)
  answers = needed.map(at => CitedAnswer {
    question: @interview.book.questions.list[at].name,
    answer: @interview.answers[at] else panic("only an answered question is needed"),
  })

  proof names_stand_for_positions(answers, needed, condition, @interview, @known, @blank)
  answers
}

data SettledRule { applies: Bool, answers: List<CitedAnswer> }

fn Evidence.settle(self, condition: Condition) -> SettledRule? {
  claim is_settled_as(result, condition, @interview)

  SettledRule { applies: try settled_value(condition, @known), answers: @cite_answers(condition) }
}

// Holds what's the same for every permit, since one rule can be a reason for many.
pub type Explainer { evidence: Evidence, settled_rules: List<SettledRule?> }
  claim @settled_rules.size == @evidence.interview.book.rules.size
  claim every at, rule in @evidence.interview.book.rules {
    is_settled_as(@settled_rules[at], rule.condition, @evidence.interview)
  }

pub fn Explainer.new(interview: Interview) -> Explainer {
  evidence = Evidence.new(interview)
  settled_rules = interview.book.rules.map(rule => evidence.settle(rule.condition))
  Explainer { evidence, settled_rules }
}

// `is_required` is none for a permit that's undetermined.
pub fn Explainer.reasons(self, permit: Size, is_required: Bool?) -> List<Reason> {
  rules = @rules_for(permit)

  // A rule that was settled the other way had no part in the result.
  agreeing: List<Reason> = rules.filter_map(((at, rule)) => {
    SettledRule { applies, answers } = try @settled_rules[at]
    if is_required != applies { return none }
    if applies { Reason.applies(rule, answers) } else { Reason.does_not_apply(rule, answers) }
  })

  if is_required == false or not agreeing.is_empty() { return agreeing }

  open = rules.filter(((at, _)) => @settled_rules[at] is none)
  conditions = open.map(((at, _)) => @evidence.interview.book.rules[at].condition)
  needed = needed_alternatives(conditions, @evidence.known)
  cited = needed.map(at => open[at].1)
  answers = @evidence.cite_answers(any_of(needed.map(at => conditions[at])))
  [if is_required == true { :one_must_apply(cited, answers) } else { :may_apply(cited, answers) }]
}

// Returns the rules that could call for the permit, with their positions. Its own come first.
fn Explainer.rules_for(self, permit: Size) -> List<(Size, CitedRule)> {
  book = @evidence.interview.book
  links = book.links_to(permit)
  var rules = List<(Size, CitedRule)>()
  for at, rule in book.rules {
    link = links[rule.permit] else continue
    needed_by: Text? = if link == permit { none } else { book.permits[link].name }
    rules.push(
      (at, CitedRule { name: rule.name, permit: book.permits[rule.permit].name, needed_by })
    )
  }

  rules.sort_by_int(((at, _)) => book.rules[at].permit)
  rules
}
