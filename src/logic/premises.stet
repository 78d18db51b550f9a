// The answers and assumptions that a conclusion can rest on, and what can be asked of them all
// together: whether they settle a condition or clash, and which rules and questions still matter.
part lemmas/premises

import ./conditions { Condition, agree_on, all_of, answer_in, any_of, holds }
import ./decisions {
  bearing_questions_settle, bears_on, can_hold, is_sure_to_settle, open_questions, settled_value,
  would_settle_condition,
}
import ./ranges { Range, fits, is_blank_or_answered, is_within }
import ./spares { Purpose, without_spares }
import ./support { covering_alternatives }

// `known` has the ranges with the answers given, and `blank` the ranges with none.
pub data Setting { known: List<Range>, blank: List<Range>, assumed: List<Condition> }

// Something that a conclusion can rest on. Each holds the position of a question or an assumption.
pub type Premise =
  | answer(Size)      // The question has its known answer.
  | assumption(Size)  // The assumption holds.

// Whether a case has the known answers and meets every assumption.
pub spec fn Setting.admits(self, case: [Int]) -> Bool {
  fits(case, @known) and every condition in @assumed { holds(condition, case) }
}

// Returns the condition's value if the answers and assumptions settle it.
pub fn Setting.settled_value(self, condition: Condition) -> Bool? {
  proved require any case: List<Int> { @admits(case) }
  claim (result == true) == every case: List<Int> {
    if @admits(case) { holds(condition, case) }
  }

  claim (result == false) == every case: List<Int> {
    if @admits(case) { not holds(condition, case) }
  }

  settled_value(condition, @known, all_of(copy @assumed))
}

pub spec fn Setting.is_answer(self, premise: Premise) -> Bool {
  premise is :answer(at) and at < @known.size and at < @blank.size and @known[at] != @blank[at]
}

pub spec fn Setting.is_assumption(self, premise: Premise) -> Bool {
  premise is :assumption(at) and at < @assumed.size
}

// Whether these premises are all of the answers and assumptions, and nothing else.
pub spec fn Setting.are_all(self, premises: [Premise]) -> Bool {
  every it: Premise { premises.has(it) == (@is_answer(it) or @is_assumption(it)) }
}

// Returns a premise for each question that's answered, in order.
pub fn Setting.answers(self) -> List<Premise> {
  claim every premise: Premise { result.has(premise) == @is_answer(premise) }
  claim result.all_distinct(it => it)

  all: List<Size> = List.filled_by(@known.size, at => at)
  all.filter(at => @known[at] != @blank[at]).map(at => Premise.answer(at))
}

// Returns a premise for each assumption, in order.
pub fn Setting.assumptions(self) -> List<Premise> {
  claim every premise: Premise { result.has(premise) == @is_assumption(premise) }
  claim result.all_distinct(it => it)

  List.filled_by(@assumed.size, at => Premise.assumption(at))
}

// Whether both of these cases go with the premise.
pub spec fn Setting.both_meet(self, premise: Premise, case: [Int], other: [Int]) -> Bool {
  match premise {
    :answer(at) => at < @known.size
      and is_within(answer_in(case, at), @known[at])
      and is_within(answer_in(other, at), @known[at])
    :assumption(at) =>
      at < @assumed.size and holds(@assumed[at], case) and holds(@assumed[at], other)
  }
}

pub spec fn Setting.both_meet_all(self, premises: [Premise], case: [Int], other: [Int]) -> Bool {
  fits(case, @blank)
    and fits(other, @blank)
    and every premise in premises { @both_meet(premise, case, other) }
}

// Returns the ranges with just the answers that are among the premises, and just their assumptions.
pub fn Setting.limited_to(self, premises: [Premise]) -> (List<Range>, Condition) {
  proved require is_blank_or_answered(@known, @blank)
  claim every case: List<Int> {
    every other: List<Int> {
      @both_meet_all(premises, case, other)
        == (fits(case, result.0)
          and fits(other, result.0)
          and holds(result.1, case)
          and holds(result.1, other))
    }
  }

  var ranges = copy @blank, assumed = List<Condition>()
  for premise in premises {
    match premise {
      :answer(at) => ranges[at] = @known[at]
      :assumption(at) => assumed.push(@assumed[at])
    }
  }

  proof gathered_stand_for_premises(self, premises, ranges, assumed)
  (ranges, all_of(assumed))
}

// Whether no case meets all of the premises.
pub spec fn Setting.is_clash(self, premises: [Premise]) -> Bool {
  every case: List<Int> { not @both_meet_all(premises, case, case) }
}

// The purpose of premises that show a clash.
type Clashing { setting: read Setting }
  claim is_blank_or_answered(@setting.known, @setting.blank)

Clashing is Purpose {
  Item = Premise

  spec fn is_served_by(self, items: [Premise]) -> Bool { @setting.is_clash(items) }

  fn can_do_with(self, items: [Premise]) -> Bool {
    (ranges, assumed) = @setting.limited_to(items)
    not can_hold(assumed, ranges)
  }
}

// Where no case is left, returns answers and assumptions that clash, with none to spare.
pub fn Setting.clash(self) -> List<Premise> {
  proved require is_blank_or_answered(@known, @blank)
    and every case: List<Int> { not @admits(case) }
  claim @is_clash(result)
  claim every premise in result {
    (@is_answer(premise) or @is_assumption(premise))
      and not @is_clash(result.filter(other => other != premise))
  }

  all = @answers() + @assumptions()
  proof all_premises_admit(self, all)
  without_spares(all, Clashing { setting: self })
}

// Returns the positions of just enough of the alternatives. Those that are spare whatever is
// assumed go first, since the rest may then need no assumption.
pub fn Setting.alternatives_for(self, alternatives: [Condition]) -> List<Size> {
  claim result.all_distinct(at => at)
  claim every at in result {
    at < alternatives.size and any case: List<Int> {
      @admits(case) and every other in result {
        other < alternatives.size and holds(alternatives[other], case) == (other == at)
      }
    }
  }

  claim every case: List<Int> {
    if @admits(case) {
      (any it in alternatives { holds(it, case) })
        == any at in result { at < alternatives.size and holds(alternatives[at], case) }
    }
  }

  first = covering_alternatives(alternatives, @known)
  if @assumed.is_empty() { return first }
  left = first.map(at => alternatives[at])
  covering_alternatives(left, @known, all_of(copy @assumed)).map(at => first[at])
}

// Whether answering these questions is sure to settle the condition.
pub spec fn Setting.is_settled_by(self, asked: [Size], condition: Condition) -> Bool {
  every case: List<Int> {
    every other: List<Int> {
      if @admits(case) and @admits(other) and agree_on(asked, case, other) {
        holds(condition, case) == holds(condition, other)
      }
    }
  }
}

// The purpose of questions that are asked to settle a condition.
type Settling { condition: Condition, assumed: Condition, ranges: [Range] }

Settling is Purpose {
  Item = Size

  spec fn is_served_by(self, items: [Size]) -> Bool {
    would_settle_condition(items, @condition, @assumed, @ranges)
  }

  fn can_do_with(self, items: [Size]) -> Bool {
    is_sure_to_settle(items, @condition, @assumed, @ranges)
  }
}

// Starts from the questions that bear on whether any of the alternatives holds, and drops those
// that the assumptions make spare, last first.
pub fn Setting.questions_for(self, alternatives: List<Condition>) -> List<Size> {
  proved require is_blank_or_answered(@known, @blank)
  claim @is_settled_by(result, any_of(alternatives))
  claim every question in result {
    bears_on(question, any_of(alternatives), @known)
      and not @is_settled_by(result.filter(other => other != question), any_of(alternatives))
  }

  open = open_questions(alternatives, @known)
  proof bearing_questions_settle(open, any_of(alternatives), @known)
  if @assumed.is_empty() { return open }
  without_spares(open, Settling {
    condition: any_of(alternatives),
    assumed: all_of(copy @assumed),
    ranges: @known,
  })
}

// Whether the premises leave no two cases that agree on the missing questions, but not the
// condition.
pub spec fn Setting.fixes(
  self,
  condition: Condition,
  premises: [Premise],
  missing: [Size],
) -> Bool {
  every case: List<Int> {
    every other: List<Int> {
      if @both_meet_all(premises, case, other) and agree_on(missing, case, other) {
        holds(condition, case) == holds(condition, other)
      }
    }
  }
}

// Whether these answers and assumptions are enough for that, with none to spare. grounds.stet
// chooses such a list.
pub spec fn Setting.are_grounds(
  self,
  premises: [Premise],
  condition: Condition,
  missing: [Size],
) -> Bool {
  @fixes(condition, premises, missing)
    and premises.all_distinct(it => it)
    and every premise in premises {
      (@is_answer(premise) or @is_assumption(premise))
        and not @fixes(condition, premises.filter(other => other != premise), missing)
    }
}
