// What the rules say about how questions relate, and each form of that as a condition.
import ./logic/conditions { Condition, all_of, answer_in, any_of, holds }
import ./logic/premises { Premise, Setting }
import ./logic/ranges { Range, fits }
import ./logic/search { find_example }
import ./questions { is_yes }

// Only the cases in which the condition holds are taken into account.
pub data Assumption { name: Text, condition: Condition }

pub spec fn all_hold(assumptions: [Assumption], case: [Int]) -> Bool {
  every assumption in assumptions { holds(assumption.condition, case) }
}

// These assumptions can't all hold, but they could without any one of them.
pub data Clash { assumptions: List<Text> }

Clash is Shown {
  fn text(self) -> Text {
    "there's no way to meet these assumptions: {@assumptions.join(", ")}"
  }
}

// Returns a case that meets every assumption. `blank` has the answers that each question can have.
pub fn example_of(assumptions: [Assumption], blank: [Range]) -> List<Int> fails Clash {
  claim if succeeds { fits(result, blank) and all_hold(assumptions, result) }
  claim if fails {
    every case: List<Int> { not (fits(case, blank) and all_hold(assumptions, case)) }
  }

  assumed = assumptions.map(it => it.condition)
  if find_example(all_of(copy assumed), blank) is some(case) { return case }

  setting = Setting { known: blank, blank, assumed }
  fail Clash { assumptions: cite_assumptions(setting.clash(), assumptions) }
}

// Returns the names of the assumptions that are among the premises.
pub fn cite_assumptions(premises: [Premise], assumptions: [Assumption]) -> List<Text> {
  claim if premises.all_distinct(it => it) and assumptions.all_distinct(it => it.name) {
    are_assumptions_of(result, premises, assumptions)
  }

  premises.filter_map(it => if it is :assumption(at) { assumptions[at].name } else { none })
}

pub spec fn are_assumptions_of(
  names: [Text],
  premises: [Premise],
  assumptions: [Assumption],
) -> Bool {
  has_each = every at: Size {
    if at < assumptions.size {
      names.has(assumptions[at].name) == premises.has(:assumption(at))
    }
  }

  has_each and names.all_distinct(name => name) and every name in names {
    any assumption in assumptions { assumption.name == name }
  }
}

pub fn if_then(premise: Condition, consequence: Condition) -> Condition {
  claim every case: List<Int> {
    holds(result, case) == if holds(premise, case) { holds(consequence, case) } else { true }
  }

  any_of([premise.negated(), consequence])
}

pub fn exactly_one_of(questions: [Size]) -> Condition {
  claim every case: List<Int> { holds(result, case) == (yes_count(questions, case) == 1) }

  all_of([none_of(questions).negated(), at_most_one_of(questions)])
}

// Halves the list, since ruling out each pair would take 19,900 parts for 200 questions.
pub fn at_most_one_of(questions: [Size]) -> Condition {
  claim every case: List<Int> { holds(result, case) == (yes_count(questions, case) <= 1) }

  if questions.size <= 1 { return all_of([]) }
  first = questions[..questions.size / 2]
  second = questions[questions.size / 2..]
  all_of([any_of([none_of(first), none_of(second)]), at_most_one_of(first), at_most_one_of(second)])
}

fn none_of(questions: [Size]) -> Condition {
  claim every case: List<Int> { holds(result, case) == (yes_count(questions, case) == 0) }

  all_of(questions.map(question => is_yes(question).negated()))
}

pub spec fn yes_count(questions: [Size], case: [Int]) -> Int {
  questions.count(question => answer_in(case, question) >= 1)
}
