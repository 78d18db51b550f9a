// Says which rules and answers are behind a permit's status.
import ./conditions { Condition, any_of }
import ./decisions { settled_value }
import ./interview { Interview, range_of }
import ./questions { Answer }
import ./search { Range }
import ./support { narrows, needed_alternatives, needed_answers }

pub data CitedAnswer { question: Text, answer: Answer }

pub data CitedRule {
  name: Text,
  permit: Text,  // The permit that the rule is written for.

  // If that's another permit, a chain of prerequisites leads from it to the one being explained.
  // This is the last permit on the way, which names that one as its prerequisite.
  needed_by: Text? = none,
}

// Each reason holds on the strength of its own answers, and needs all of them.
pub type Reason =
  | applies(rule: CitedRule, answers: List<CitedAnswer>)
  | does_not_apply(rule: CitedRule, answers: List<CitedAnswer>)

  // No one of these is settled, but however the missing questions are answered, one will apply.
  | one_must_apply(rules: List<CitedRule>, answers: List<CitedAnswer>)

  // The permit turns on these rules. The answers are those that have narrowed them so far.
  | may_apply(rules: List<CitedRule>, answers: List<CitedAnswer>)

// Holds what's the same for every permit, since one rule can be a reason for many.
pub type Explainer {
  interview: read Interview,
  known: List<Range>,
  blank: List<Range>,
  settled_rules: List<SettledRule?> = [],
}
  claim narrows(@known, @blank)

data SettledRule { applies: Bool, answers: List<CitedAnswer> }

pub fn Explainer.new(interview: Interview) -> Explainer {
  blank = interview.book.questions.list.map(question => range_of(question.kind, none))
  var explainer = Explainer { interview, known: interview.ranges(), blank }
  explainer.settled_rules = interview.book.rules.map(rule => explainer.settle(rule.condition))
  explainer
}

fn Explainer.settle(self, condition: Condition) -> SettledRule? {
  SettledRule { applies: try settled_value(condition, @known), answers: @cite_answers(condition) }
}

fn Explainer.cite_answers(self, condition: Condition) -> List<CitedAnswer> {
  needed_answers(condition, @known, @blank).map(at => CitedAnswer {
    question: @interview.book.questions.list[at].name,
    answer: @interview.answers[at] else panic("only an answered question is needed"),
  })
}

// `is_required` is none for a permit that's undetermined.
pub fn Explainer.reasons(self, permit: Size, is_required: Bool?) -> List<Reason> {
  rules = @rules_for(permit)

  // A rule that was settled the other way had no part in the result.
  agreeing: List<Reason> = rules.filter_map(((at, rule)) => {
    SettledRule { applies, answers } = try @settled_rules[at]
    if is_required != applies { return none }
    if applies { Reason.applies(rule, answers) } else { Reason.does_not_apply(rule, answers) }
  })

  if is_required == false or not agreeing.is_empty() { return agreeing }

  open = rules.filter(((at, _)) => @settled_rules[at] is none)
  conditions = open.map(((at, _)) => @interview.book.rules[at].condition)
  needed = needed_alternatives(conditions, @known)
  cited = needed.map(at => open[at].1)
  answers = @cite_answers(any_of(needed.map(at => conditions[at])))
  [if is_required == true { :one_must_apply(cited, answers) } else { :may_apply(cited, answers) }]
}

// Returns the rules that could call for the permit, with their positions. Its own come first.
fn Explainer.rules_for(self, permit: Size) -> List<(Size, CitedRule)> {
  book = @interview.book
  links = book.links_to(permit)
  var rules = List<(Size, CitedRule)>()
  for at, rule in book.rules {
    link = links[rule.permit] else continue
    needed_by: Text? = if link == permit { none } else { book.permits[link].name }
    rules.push(
      (at, CitedRule { name: rule.name, permit: book.permits[rule.permit].name, needed_by })
    )
  }

  rules.sort_by_int(((at, _)) => book.rules[at].permit)
  rules
}
