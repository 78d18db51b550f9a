// The logic of a rule, with the names taken out.
//
// Questions are numbered, and every answer is an Int, so that one kind of comparison serves for
// all of them: no is 0 and yes is 1. A *case* is a list with an answer to every question.

// Passes when the answer is at least the threshold, or if `is_at_least` is false, when it's below.
pub data Comparison { question: Size, threshold: Int, is_at_least: Bool }

// There's no case for "not", since `negated` pushes it down to the comparisons. Parts are shared,
// because a rule goes into many larger conditions.
pub type Condition =
  | compare(Comparison)
  | all(Frozen<List<Condition>>)
  | any(Frozen<List<Condition>>)

pub fn at_least(question: Size, threshold: Int) -> Condition {
  :compare(Comparison { question, threshold, is_at_least: true })
}

pub fn below(question: Size, threshold: Int) -> Condition {
  :compare(Comparison { question, threshold, is_at_least: false })
}

// With no parts, this always holds.
pub fn all_of(take parts: List<Condition>) -> Condition { :all(Frozen.of(parts)) }

// With no parts, this never holds.
pub fn any_of(take parts: List<Condition>) -> Condition { :any(Frozen.of(parts)) }

pub fn Comparison.passes(self, answer: Int) -> Bool { (answer >= @threshold) == @is_at_least }

pub spec fn answer_in(case: [Int], question: Int) -> Int {
  if 0 <= question < case.size { case[question] } else { 0 }
}

// What a condition means: ordinary true-or-false logic, once every question has an answer.
pub spec fn holds(condition: Condition, case: [Int]) -> Bool {
  match condition {
    :compare(it) => if it.is_at_least {
      answer_in(case, it.question) >= it.threshold
    } else {
      answer_in(case, it.question) < it.threshold
    }
    :all(parts) => every part in parts.value { holds(part, case) }
    :any(parts) => any part in parts.value { holds(part, case) }
  }
}

pub fn Condition.is_met(self, case: [Int]) -> Bool {
  claim result == holds(self, case)

  match self {
    :compare(it) => it.passes(case[it.question])
    :all(parts) => parts.value.all(part => part.is_met(case))
    :any(parts) => parts.value.any(part => part.is_met(case))
  }
}

pub fn Condition.negated(self) -> Condition {
  claim every case: List<Int> { holds(result, case) == not holds(self, case) }

  match self {
    :compare(it) => :compare(Comparison { ..it, is_at_least: not it.is_at_least })
    :all(parts) => any_of(parts.value.map(part => part.negated()))
    :any(parts) => all_of(parts.value.map(part => part.negated()))
  }
}

pub fn Condition.mentions(self, question: Int) -> Bool {
  match self {
    :compare(it) => it.question == question
    :all(parts) | :any(parts) => parts.value.any(part => part.mentions(question))
  }
}

// Returns the questions that the condition mentions, in the order that it first does. That order
// decides which answers a reason prefers.
pub fn Condition.questions(self) -> Set<Size> {
  claim every question: Size { result.has(question) == @mentions(question) }

  match self {
    :compare(it) => Set.of([it.question])
    :all(parts) | :any(parts) => {
      var questions = Set<Size>()
      for at, part in parts.value {
        invariant every question: Size {
          questions.has(question) == any i in 0..at { parts.value[i].mentions(question) }
        }

        questions.add_all(part.questions())
      }

      questions
    }
  }
}

pub fn Condition.mentions_only_below(self, limit: Int) -> Bool {
  match self {
    :compare(it) => it.question < limit
    :all(parts) | :any(parts) => parts.value.all(part => part.mentions_only_below(limit))
  }
}

// Returns the same condition, asked about question `to[n]` wherever this one asks about question n.
pub fn Condition.renumbered(self, to: [Size]) -> Condition {
  claim every case: List<Int> { holds(result, case) == holds(self, answers_to(to, case)) }

  match self {
    :compare(it) => :compare(Comparison { ..it, question: to[it.question] })
    :all(parts) => all_of(parts.value.map(part => part.renumbered(to)))
    :any(parts) => any_of(parts.value.map(part => part.renumbered(to)))
  }
}

// Whether `renumbered` would make any difference. This is quicker, since it builds nothing.
pub fn Condition.is_changed_by(self, to: [Size]) -> Bool {
  claim result or every case: List<Int> { holds(self, case) == holds(self, answers_to(to, case)) }

  match self {
    :compare(it) => to[it.question] != it.question
    :all(parts) | :any(parts) => parts.value.any(part => part.is_changed_by(to))
  }
}

pub spec fn answers_to(questions: [Size], case: [Int]) -> [Int] {
  questions.map(question => answer_in(case, question))
}

pub spec fn agree_on(questions: [Size], case: [Int], other: [Int]) -> Bool {
  every question in questions { answer_in(case, question) == answer_in(other, question) }
}

// Whether two cases have the same answers, apart from this question's.
pub spec fn differ_only_in(question: Int, case: [Int], other: [Int]) -> Bool {
  case.size == other.size and every at in 0..case.size { at == question or case[at] == other[at] }
}

// A question that a condition doesn't mention makes no difference to it.
pub proof fn ignores(condition: Condition, question: Int, case: [Int], other: [Int]) {
  require not condition.mentions(question)
  require every at in 0..max(case.size, other.size) {
    at == question or answer_in(case, at) == answer_in(other, at)
  }

  claim holds(condition, case) == holds(condition, other)
}

pub proof fn ignores_later_answers(condition: Condition, count: Size, case: [Int]) {
  require condition.mentions_only_below(count) and count <= case.size
  claim holds(condition, case) == holds(condition, case[..count])
}
