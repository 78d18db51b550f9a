// Picks out the answers, assumptions and missing questions that a conclusion really rests on.
//
// An assumption can tie any question to any other, so all three are weighed together here, where
// `support` only has to look at the answers that a condition mentions.
import ./conditions { Condition, agree_on, all_of, answer_in, any_of, holds }
import ./decisions { bears_on, can_hold, is_sure_to_settle, open_questions, would_settle }
import ./search { Range, fits, is_within }
import ./support { narrows, needed_answers }

// `known` has the ranges with the answers given, and `blank` the ranges with none.
pub data Setting { known: List<Range>, blank: List<Range>, assumed: List<Condition> }

// Each holds the position of a question or an assumption.
pub type Premise =
  | answer(Size)      // The question has its known answer.
  | assumption(Size)  // The assumption holds.
  | asked(Size)       // The question will be answered, one way or another.

pub type Conclusion = is_settled(Condition) | is_impossible

// Whether a case has the known answers and meets every assumption.
pub spec fn Setting.admits(self, case: [Int]) -> Bool {
  fits(case, @known) and every condition in @assumed { holds(condition, case) }
}

// Returns the condition's value if the answers and assumptions settle it.
pub fn Setting.settled_value(self, condition: Condition) -> Bool? {
  proved require any case: List<Int> { @admits(case) }
  claim (result == true) == every case: List<Int> {
    if @admits(case) { holds(condition, case) }
  }

  claim (result == false) == every case: List<Int> {
    if @admits(case) { not holds(condition, case) }
  }

  assumed = all_of(copy @assumed)
  if not can_hold(all_of([condition, assumed]), @known) { return false }
  if not can_hold(all_of([condition.negated(), assumed]), @known) { return true }
  none
}

// Returns a premise for each question that's answered, in order.
pub fn Setting.answers(self) -> List<Premise> {
  all: List<Size> = List.filled_by(@known.size, at => at)
  all.filter(at => @known[at] != @blank[at]).map(at => Premise.answer(at))
}

// Returns a premise for each assumption, in order.
pub fn Setting.assumptions(self) -> List<Premise> {
  List.filled_by(@assumed.size, at => Premise.assumption(at))
}

// Whether both of these cases go with the premise.
pub spec fn Setting.allows(self, premise: Premise, case: [Int], other: [Int]) -> Bool {
  match premise {
    :answer(at) => at < @known.size
      and is_within(answer_in(case, at), @known[at])
      and is_within(answer_in(other, at), @known[at])
    :assumption(at) =>
      at < @assumed.size and holds(@assumed[at], case) and holds(@assumed[at], other)
    :asked(at) => answer_in(case, at) == answer_in(other, at)
  }
}

pub spec fn Setting.allows_all(self, premises: [Premise], case: [Int], other: [Int]) -> Bool {
  fits(case, @blank)
    and fits(other, @blank)
    and every premise in premises { @allows(premise, case, other) }
}

// Whether the premises leave no two cases that disagree on the condition, or else no case at all.
pub spec fn Setting.follows(self, conclusion: Conclusion, premises: [Premise]) -> Bool {
  every case: List<Int> {
    every other: List<Int> {
      if @allows_all(premises, case, other) {
        conclusion is :is_settled(condition) and holds(condition, case) == holds(condition, other)
      }
    }
  }
}

pub fn Setting.can_conclude(self, conclusion: Conclusion, premises: [Premise]) -> Bool {
  proved require narrows(@known, @blank)
  claim result == @follows(conclusion, premises)

  var ranges = copy @blank, assumed = List<Condition>(), asked = List<Size>()
  for premise in premises {
    match premise {
      :answer(at) => ranges[at] = @known[at]
      :assumption(at) => assumed.push(@assumed[at])
      :asked(at) => asked.push(at)
    }
  }

  match conclusion {
    :is_settled(condition) => is_sure_to_settle(asked, condition, all_of(assumed), ranges)
    :is_impossible => not can_hold(all_of(assumed), ranges)
  }
}

// Goes from the last candidate to the first, and drops each one that the conclusion can do without,
// given the premises that are granted and the candidates that remain.
pub fn Setting.needed(
  self,
  conclusion: Conclusion,
  candidates: [Premise],
  granted: [Premise] = [],
) -> List<Premise> {
  proved require narrows(@known, @blank) and @follows(conclusion, granted + candidates)
  claim @follows(conclusion, granted + result) and result.all_distinct(it => it)
  claim every premise in result {
    candidates.has(premise)
      and not @follows(conclusion, granted + result.filter(other => other != premise))
  }

  // Most candidates are usually spare, so they're tried in batches, which grow while they can go.
  var untried = candidates.size, needed = List<Premise>(), batch = 1
  while untried > 0 {
    from = max(untried - batch, 0)
    if @can_conclude(conclusion, granted + candidates[..from] + needed[..]) {
      untried = from
      batch *= 2
    } else if untried - from > 1 {
      batch = (untried - from) / 2
    } else {
      needed.insert(0, candidates[from])
      untried = from
    }
  }

  needed
}

// Whether answering these questions is sure to settle the condition.
pub spec fn Setting.is_settled_by(self, asked: [Size], condition: Condition) -> Bool {
  every case: List<Int> {
    every other: List<Int> {
      if @admits(case) and @admits(other) and agree_on(asked, case, other) {
        holds(condition, case) == holds(condition, other)
      }
    }
  }
}

// Starts from the questions that bear on whether any of the alternatives holds, and drops those
// that the assumptions make spare, last first.
pub fn Setting.questions_for(self, alternatives: List<Condition>) -> List<Size> {
  proved require narrows(@known, @blank)
  claim @is_settled_by(result, any_of(alternatives))
  claim every question in result {
    bears_on(question, any_of(alternatives), @known)
      and not @is_settled_by(result.filter(other => other != question), any_of(alternatives))
  }

  open = open_questions(alternatives, @known)
  if @assumed.is_empty() { return open }

  asked = open.map(at => Premise.asked(at))
  needed = @needed(:is_settled(any_of(alternatives)), asked, @answers() + @assumptions())
  needed.filter_map(it => if it is :asked(at) { at } else { none })
}

// Returns the answers and assumptions that it takes to settle the condition, once the missing
// questions are answered. The answers that it mentions come first, and the assumptions last.
pub fn Setting.grounds_for(self, condition: Condition, missing: [Size]) -> List<Premise> {
  settled = Conclusion.is_settled(condition)
  asked = missing.map(at => Premise.asked(at))
  if @assumed.is_empty() or @can_conclude(settled, asked + @answers()) {
    return needed_answers(condition, @known, @blank).map(at => Premise.answer(at))
  }

  mentioned = condition.questions().keys().filter(at => @known[at] != @blank[at])
  answers = Set.of(mentioned.map(at => Premise.answer(at)) + @answers()).keys()
  @needed(settled, answers + @assumptions(), asked)
}
