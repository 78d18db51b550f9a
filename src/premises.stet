// Picks out the answers, assumptions and missing questions that a conclusion really rests on.
//
// An assumption can tie any question to any other, so all three are weighed together here, where
// `support` only has to look at the answers that a condition mentions.
part lemmas/premises

import ./conditions { Condition, agree_on, all_of, answer_in, any_of, at_least, below, holds }
import ./conflicts { has_no_spare, needed_against, rule_out }
import ./decisions {
  bearing_questions_settle, bears_on, can_hold, is_sure_to_settle, open_questions, settled_value,
  would_settle_condition,
}
import ./ranges { Range, fits, is_blank_or_answered, is_within }
import ./support { are_enough, keeps_answers, needed_alternatives, needed_answers, with_known }

// `known` has the ranges with the answers given, and `blank` the ranges with none.
pub data Setting { known: List<Range>, blank: List<Range>, assumed: List<Condition> }

// Each holds the position of a question or an assumption.
pub type Premise =
  | answer(Size)      // The question has its known answer.
  | assumption(Size)  // The assumption holds.
  | asked(Size)       // The question will be answered, one way or another.

pub type Conclusion = is_settled(Condition) | is_impossible

// Whether a case has the known answers and meets every assumption.
pub spec fn Setting.admits(self, case: [Int]) -> Bool {
  fits(case, @known) and every condition in @assumed { holds(condition, case) }
}

// Returns the condition's value if the answers and assumptions settle it.
pub fn Setting.settled_value(self, condition: Condition) -> Bool? {
  proved require any case: List<Int> { @admits(case) }
  claim (result == true) == every case: List<Int> {
    if @admits(case) { holds(condition, case) }
  }

  claim (result == false) == every case: List<Int> {
    if @admits(case) { not holds(condition, case) }
  }

  settled_value(condition, @known, all_of(copy @assumed))
}

pub spec fn Setting.is_answer(self, premise: Premise) -> Bool {
  premise is :answer(at) and at < @known.size and at < @blank.size and @known[at] != @blank[at]
}

pub spec fn Setting.is_assumption(self, premise: Premise) -> Bool {
  premise is :assumption(at) and at < @assumed.size
}

// Returns a premise for each question that's answered, in order.
pub fn Setting.answers(self) -> List<Premise> {
  claim every premise: Premise { result.has(premise) == @is_answer(premise) }

  all: List<Size> = List.filled_by(@known.size, at => at)
  all.filter(at => @known[at] != @blank[at]).map(at => Premise.answer(at))
}

// Returns a premise for each assumption, in order.
pub fn Setting.assumptions(self) -> List<Premise> {
  claim every premise: Premise { result.has(premise) == @is_assumption(premise) }

  List.filled_by(@assumed.size, at => Premise.assumption(at))
}

// Whether both of these cases go with the premise.
pub spec fn Setting.both_meet(self, premise: Premise, case: [Int], other: [Int]) -> Bool {
  match premise {
    :answer(at) => at < @known.size
      and is_within(answer_in(case, at), @known[at])
      and is_within(answer_in(other, at), @known[at])
    :assumption(at) =>
      at < @assumed.size and holds(@assumed[at], case) and holds(@assumed[at], other)
    :asked(at) => answer_in(case, at) == answer_in(other, at)
  }
}

pub spec fn Setting.both_meet_all(self, premises: [Premise], case: [Int], other: [Int]) -> Bool {
  fits(case, @blank)
    and fits(other, @blank)
    and every premise in premises { @both_meet(premise, case, other) }
}

// Whether the premises leave no two cases that disagree on the condition, or else no case at all.
pub spec fn Setting.follows(self, conclusion: Conclusion, premises: [Premise]) -> Bool {
  every case: List<Int> {
    every other: List<Int> {
      if @both_meet_all(premises, case, other) {
        conclusion is :is_settled(condition) and holds(condition, case) == holds(condition, other)
      }
    }
  }
}

pub fn Setting.can_conclude(self, conclusion: Conclusion, premises: [Premise]) -> Bool {
  proved require is_blank_or_answered(@known, @blank)
  claim result == @follows(conclusion, premises)

  var ranges = copy @blank, assumed = List<Condition>(), asked = List<Size>()
  for premise in premises {
    match premise {
      :answer(at) => ranges[at] = @known[at]
      :assumption(at) => assumed.push(@assumed[at])
      :asked(at) => asked.push(at)
    }
  }

  proof gathered_stand_for_premises(self, premises, ranges, assumed, asked)
  match conclusion {
    :is_settled(condition) => is_sure_to_settle(asked, condition, all_of(assumed), ranges)
    :is_impossible => not can_hold(all_of(assumed), ranges)
  }
}

// Goes from the last candidate to the first, and drops each one that the conclusion can do without,
// given the premises that are granted and the candidates that remain.
pub fn Setting.needed(
  self,
  conclusion: Conclusion,
  candidates: [Premise],
  granted: [Premise] = [],
) -> List<Premise> {
  proved require is_blank_or_answered(@known, @blank) and @follows(conclusion, granted + candidates)
  claim @follows(conclusion, granted + result) and result.all_distinct(it => it)
  claim every premise in result {
    candidates.has(premise)
      and not @follows(conclusion, granted + result.filter(other => other != premise))
  }

  // Most candidates are usually spare, so they're tried in batches, which grow while they can go.
  var untried = candidates.size, needed = List<Premise>(), batch = 1
  while untried > 0 {
    invariant untried <= candidates.size and batch >= 1

    // What's left is still enough, and what has been kept still can't go.
    invariant @follows(conclusion, granted + candidates[..untried] + needed)
    invariant every it in needed {
      @needs(conclusion, it, granted + candidates[..untried], needed)
    }

    from = max(untried - batch, 0)
    if @can_conclude(conclusion, granted + candidates[..from] + needed[..]) {
      proof dropping(
        self,
        conclusion,
        granted + candidates[..untried],
        granted + candidates[..from],
        needed,
      )
      untried = from
      batch *= 2
    } else if untried - from > 1 {
      batch = (untried - from) / 2
    } else {
      proof keeping(self, conclusion, candidates[from], granted + candidates[..from], needed)
      needed.insert(0, candidates[from])
      untried = from
    }
  }

  needed
}

// Where no case is left, returns answers and assumptions that clash, with none to spare.
pub fn Setting.clash(self) -> List<Premise> {
  proved require is_blank_or_answered(@known, @blank)
    and every case: List<Int> { not @admits(case) }
  claim @follows(:is_impossible, result)
  claim every premise in result {
    (@is_answer(premise) or @is_assumption(premise))
      and not @follows(:is_impossible, result.filter(other => other != premise))
  }

  all = @answers() + @assumptions()
  proof all_premises_admit(self, all)
  @needed(:is_impossible, all)
}

// Returns the positions of just enough of the alternatives. Those that are spare whatever is
// assumed go first, since the rest may then need no assumption.
pub fn Setting.alternatives_for(self, alternatives: [Condition]) -> List<Size> {
  claim result.all_distinct(at => at)
  claim every at in result {
    at < alternatives.size and any case: List<Int> {
      @admits(case) and every other in result {
        other < alternatives.size and holds(alternatives[other], case) == (other == at)
      }
    }
  }

  claim every case: List<Int> {
    if @admits(case) {
      (any it in alternatives { holds(it, case) })
        == any at in result { at < alternatives.size and holds(alternatives[at], case) }
    }
  }

  first = needed_alternatives(alternatives, @known)
  if @assumed.is_empty() { return first }
  left = first.map(at => alternatives[at])
  needed_alternatives(left, @known, all_of(copy @assumed)).map(at => first[at])
}

// Whether answering these questions is sure to settle the condition.
pub spec fn Setting.is_settled_by(self, asked: [Size], condition: Condition) -> Bool {
  every case: List<Int> {
    every other: List<Int> {
      if @admits(case) and @admits(other) and agree_on(asked, case, other) {
        holds(condition, case) == holds(condition, other)
      }
    }
  }
}

// Starts from the questions that bear on whether any of the alternatives holds, and drops those
// that the assumptions make spare, last first.
pub fn Setting.questions_for(self, alternatives: List<Condition>) -> List<Size> {
  proved require is_blank_or_answered(@known, @blank)
  claim @is_settled_by(result, any_of(alternatives))
  claim every question in result {
    bears_on(question, any_of(alternatives), @known)
      and not @is_settled_by(result.filter(other => other != question), any_of(alternatives))
  }

  open = open_questions(alternatives, @known)
  proof bearing_questions_settle(open, any_of(alternatives), @known)
  if @assumed.is_empty() { return open }

  asked = open.map(at => Premise.asked(at))
  granted = @answers() + @assumptions()
  proof asking_either_way(self, open, granted, asked, any_of(alternatives))
  needed = @needed(:is_settled(any_of(alternatives)), asked, granted)
  left = open.filter(at => needed.has(:asked(at)))
  proof needed_questions(self, left, granted, needed, any_of(alternatives))
  left
}

// Whether the premises leave no two cases that agree on the missing questions, but not the
// condition.
pub spec fn Setting.fixes(
  self,
  condition: Condition,
  premises: [Premise],
  missing: [Size],
) -> Bool {
  every case: List<Int> {
    every other: List<Int> {
      if @both_meet_all(premises, case, other) and agree_on(missing, case, other) {
        holds(condition, case) == holds(condition, other)
      }
    }
  }
}

// Whether these answers and assumptions are enough for that, with none to spare.
pub spec fn Setting.are_grounds(
  self,
  premises: [Premise],
  condition: Condition,
  missing: [Size],
) -> Bool {
  @fixes(condition, premises, missing)
    and premises.all_distinct(it => it)
    and every premise in premises {
      (@is_answer(premise) or @is_assumption(premise))
        and not @fixes(condition, premises.filter(other => other != premise), missing)
    }
}

// Returns the answers and assumptions that it takes to settle the condition, once the missing
// questions are answered. The answers that it mentions come first, and the assumptions last.
pub fn Setting.grounds_for(self, condition: Condition, missing: [Size]) -> List<Premise> {
  proved require is_blank_or_answered(@known, @blank) and @is_settled_by(missing, condition)
  proved require any case: List<Int> { @admits(case) }
  proved require every at in missing { at < @known.size and @known[at].low < @known[at].high }
  claim @are_grounds(result, condition, missing)

  // Where the answers alone would do, there's no assumption among them.
  claim if would_settle_condition(missing, condition, all_of([]), @known) {
    every premise in result { premise is :answer(_) }
  }

  settled = Conclusion.is_settled(condition)
  asked = missing.map(at => Premise.asked(at))
  given = @answers()
  proof answers_alone(self, given, asked, missing, condition)
  if @assumed.is_empty() or @can_conclude(settled, asked + given[..]) {
    needed = needed_answers(condition, @known, @blank)
    premises = needed.map(at => Premise.answer(at))
    proof answers_are_grounds(self, needed, premises, missing, condition)
    return premises
  }

  mentioned = condition.questions().keys().filter(at => @known[at] != @blank[at])
  candidates = Set.of(mentioned.map(at => Premise.answer(at)) + given).keys() + @assumptions()
  if missing.is_empty() { return @needed_to_settle(condition, candidates) }

  proof all_together(self, candidates, asked, missing, condition)
  premises = @needed(settled, candidates, asked)
  proof needed_are_grounds(self, premises, asked, missing, condition)
  premises
}

// Returns what `needed` would for a condition that's settled already, but far sooner. Its value is
// known, so there's only the opposite to rule out.
fn Setting.needed_to_settle(self, condition: Condition, candidates: [Premise]) -> List<Premise> {
  proved require is_blank_or_answered(@known, @blank)
    and @are_all(candidates)
    and candidates.all_distinct(it => it)
  proved require @is_settled_by([], condition) and any case: List<Int> { @admits(case) }
  claim @are_grounds(result, condition, [])

  applies = can_hold(all_of([condition, all_of(copy @assumed)]), @known)
  opposite = if applies { condition.negated() } else { condition }
  conditions = candidates.map(it => @condition_of(it))
  proof all_conditions_admit(self, candidates, conditions)
  needed = needed_against(opposite, @blank, conditions)
  premises = needed.map(at => candidates[at])
  proof ruling_out_settles(self, premises, needed, candidates, conditions, condition, opposite)
  premises
}

fn Setting.condition_of(self, premise: Premise) -> Condition {
  claim @says(premise, result)

  match premise {
    :answer(at) => all_of([at_least(at, @known[at].low), below(at, @known[at].high + 1)])
    :assumption(at) => @assumed[at]
    :asked(_) => panic("a settled condition rests only on answers and assumptions")
  }
}
