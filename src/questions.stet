// The kinds of question, their answers, and how both are put in terms of conditions.

import ./logic/conditions { Condition, all_of, answer_in, any_of, at_least, below, holds }
import ./logic/ranges { Range }

// Numbers are exact, so that 0.1 is never a little over a threshold of 0.1.
pub type SixPlaces = Decimal(6)
pub type Number = SixPlaces where -1_000_000_000_000 < it < 1_000_000_000_000

pub const number_limits = "at most 12 digits before the point and 6 after it"

const millionths = 1_000_000
const max_count = 999_999_999_999
const max_number = 999_999_999_999_999_999

// In a condition, an answer is an Int from `lowest` to `highest`, which counts steps of `step`
// millionths.
pub table Kind | word: Str | expected: Str               | lowest: Int | highest: Int | step: Int {
  yes_no       | "yes/no"  | "yes or no"                 | 0           | 1            | millionths
  count        | "count"   | "a whole number, 0 or more" | 0           | max_count    | millionths
  number       | "number"  | "a number"                  | -max_number | max_number   | 1
}

// Every answer that a question of this kind can have.
pub fn range_of(kind: Kind) -> Range { Range { low: kind.lowest, high: kind.highest, guess: 0 } }

pub data Question { name: Text, kind: Kind, wording: Text? = none }

// The questions that have been declared, and the position of each name among them.
pub type Questions { pub readonly list: List<Question>, positions: Map<Text, Size> }
  // No two questions share a name.
  claim every later in 0..@list.size {
    every earlier in 0..later { @list[earlier].name != @list[later].name }
  }
  claim every at, question in @list { @positions.get(question.name) == at }
  claim every name, at in @positions { at < @list.size and @list[at].name == name }

pub fn Questions.new() -> Questions {
  claim result.list.is_empty()

  Questions { list: [], positions: Map() }
}

// Returns false if the name is taken.
pub fn Questions.add(edit self, take question: Question) -> Bool {
  claim result == every other in old @list { other.name != (old question).name }
  claim @list == if result { old @list + [old question] } else { old @list }

  if @positions.has(question.name) { return false }
  @positions[question.name] = @list.size
  @list.push(question)
  true
}

// Returns the position of the question that has this name.
pub fn Questions.find(self, name: Str) -> Size? {
  claim match result {
    some(at) => at < @list.size and @list[at].name == name
    none => every question in @list { question.name != name }
  }

  try @positions.get(name)
}

pub type Answer = yes | no | number(Number)

Answer is Shown {
  fn text(self) -> Text {
    match self {
      :yes => "yes"
      :no => "no"
      :number(number) => number.text().without_trailing_zeros()
    }
  }
}

// Returns none for a number that doesn't fit, and never rounds it.
pub fn read_number(word: Str) -> Number? { Number.of(try SixPlaces.read(word)) }

pub data NotAnAnswer { word: Text }

NotAnAnswer is Shown {
  fn text(self) -> Text { "'{@word}' isn't yes, no or a number with {number_limits}" }
}

// This fails, since an interview would take none to mean that the question is unanswered.
pub fn Answer.read(word: Str) -> Answer fails NotAnAnswer {
  match word {
    "yes" => :yes
    "no" => :no
    else => :number(read_number(word) else fail NotAnAnswer { word })
  }
}

// An answer and its question's name, as a reason or a contradiction cites them.
pub data CitedAnswer { question: Text, answer: Answer }

pub spec fn has_answer_to(question: Str, answers: [CitedAnswer]) -> Bool {
  any cited in answers { cited.question == question }
}

// Whether this is an answer to that kind of question, as README.md describes the kinds.
pub spec fn Kind.takes(self, answer: Answer) -> Bool {
  match self {
    :yes_no => answer is :yes | :no
    :count => answer is :number(number) and number.units >= 0 and number.units % 1_000_000 == 0
    :number => answer is :number(_)
  }
}

// Returns the Int that stands for an answer, or none if the answer isn't of this kind.
pub fn Kind.encode(self, answer: Answer) -> Int? {
  claim (result is not none) == @takes(answer)
  claim if result is some(steps) { @lowest <= steps <= @highest }
  claim match answer {
    :yes => result == if self == :yes_no { 1 } else { none }
    :no => result == if self == :yes_no { 0 } else { none }
    :number(number) => if result is some(steps) { steps * @step == number.units }
  }

  match (self, answer) {
    (:yes_no, :yes) => 1
    (:yes_no, :no) => 0
    (:count, :number(n)) if n >= 0 and n.units % millionths == 0 => n.units / millionths
    (:number, :number(n)) => n.units
    else => none
  }
}

// The other way around: each Int in a kind's range stands for an answer that an owner could give.
// So no permit is left undetermined for the sake of an answer that doesn't exist.
pub proof fn each_step_is_an_answer(kind: Kind, steps: Int) {
  require kind.lowest <= steps <= kind.highest
  claim any answer: Answer { kind.encode(answer) == steps }

  if kind == :yes_no {
    prove kind.encode(if steps == 1 { :yes } else { :no }) == steps
  } else {
    prove kind.encode(:number(SixPlaces.units(steps * kind.step))) == steps
  }
}

// A sign that begins another comes after it, so that a parser can try them in order.
pub table Operator | sign: Str {
  at_most          | "<="
  less             | "<"
  at_least         | ">="
  more             | ">"
  equal            | "="
  unequal          | "!="
}

pub fn is_yes(question: Size) -> Condition { at_least(question, 1) }

// Returns the condition that `answer operator threshold`, for a question that takes a number.
pub fn comparison(question: Size, kind: Kind, operator: Operator, threshold: Number) -> Condition {
  claim every case: List<Int> {
    holds(result, case)
      == compares(answer_in(case, question) * kind.step, operator, threshold.units)
  }

  first_reaching = threshold.units.ceil_div(kind.step)
  first_above = threshold.units.floor_div(kind.step) + 1
  match operator {
    :at_most => below(question, first_above)
    :less => below(question, first_reaching)
    :at_least => at_least(question, first_reaching)
    :more => at_least(question, first_above)
    :equal => all_of([at_least(question, first_reaching), below(question, first_above)])
    :unequal => any_of([below(question, first_reaching), at_least(question, first_above)])
  }
}

spec fn compares(answer: Int, operator: Operator, threshold: Int) -> Bool {
  match operator {
    :at_most => answer <= threshold
    :less => answer < threshold
    :at_least => answer >= threshold
    :more => answer > threshold
    :equal => answer == threshold
    :unequal => answer != threshold
  }
}
