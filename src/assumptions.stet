// What the rules say about how questions relate, and each form of that as a condition.
import ./conditions { Condition, all_of, answer_in, any_of, holds }
import ./questions { is_yes }

pub fn if_then(premise: Condition, consequence: Condition) -> Condition {
  claim every case: List<Int> {
    holds(result, case) == if holds(premise, case) { holds(consequence, case) } else { true }
  }

  any_of([premise.negated(), consequence])
}

pub fn exactly_one_of(questions: [Size]) -> Condition {
  claim every case: List<Int> { holds(result, case) == (yes_count(questions, case) == 1) }

  all_of([none_of(questions).negated(), at_most_one_of(questions)])
}

// Halves the list, since ruling out each pair would take 19,900 parts for 200 questions.
pub fn at_most_one_of(questions: [Size]) -> Condition {
  claim every case: List<Int> { holds(result, case) == (yes_count(questions, case) <= 1) }

  if questions.size <= 1 { return all_of([]) }
  first = questions[..questions.size / 2]
  second = questions[questions.size / 2..]
  all_of([any_of([none_of(first), none_of(second)]), at_most_one_of(first), at_most_one_of(second)])
}

fn none_of(questions: [Size]) -> Condition {
  claim every case: List<Int> { holds(result, case) == (yes_count(questions, case) == 0) }

  all_of(questions.map(question => is_yes(question).negated()))
}

pub spec fn yes_count(questions: [Size], case: [Int]) -> Int {
  questions.count(question => answer_in(case, question) >= 1)
}
