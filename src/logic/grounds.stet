// Chooses the *grounds* of a reason: the answers and assumptions that it cites.
//
// There's one rule. List the answers and assumptions in order of preference, and from the last to
// the first, drop each one that the reason can do without. `grounds_by_dropping` does just that,
// and would be right for any reason. But each of its tries is a search through all that's left, so
// two kinds of reason have a quicker way to the same grounds:
//
// - If the answers alone would do, every assumption would be dropped, and so would every answer
//   that the condition doesn't mention. `grounds_among_answers` never looks at those.
// - Otherwise, if no question is missing, the condition's value is known, and there's only the
//   opposite to rule out. `grounds_by_ruling_out` does that by halving, without which a report
//   whose reasons cite hundreds of premises would take minutes.
part lemmas/grounds

import ./conditions { Condition, agree_on, all_of, at_least, below, holds }
import ./conflicts { has_no_spare, enough_to_rule_out, rule_out }
import ./decisions { can_hold, is_sure_to_settle, would_settle_condition }
import ./premises { Premise, Setting, all_premises_admit }
import ./ranges { fits, is_blank_or_answered }
import ./spares { Purpose, without_spares }
import ./support { are_enough, keeps_answers, supporting_answers, with_known }

// Returns the answers and assumptions that it takes to settle the condition, once the missing
// questions are answered. They're in order of preference.
pub fn grounds_for(setting: Setting, condition: Condition, missing: [Size]) -> List<Premise> {
  spec known = setting.known

  proved require is_blank_or_answered(known, setting.blank)
    and setting.is_settled_by(missing, condition)
  proved require any case: List<Int> { setting.admits(case) }
  proved require every at in missing { at < known.size and known[at].low < known[at].high }
  claim setting.are_grounds(result, condition, missing)

  // Where the answers alone would do, there's no assumption among them.
  claim if would_settle_condition(missing, condition, all_of([]), known) {
    every premise in result { premise is :answer(_) }
  }

  answers_would_do =
    setting.assumed.is_empty() or is_sure_to_settle(missing, condition, all_of([]), setting.known)
  if answers_would_do { return grounds_among_answers(setting, condition, missing) }

  candidates = in_order_of_preference(setting, condition)
  if missing.is_empty() { return grounds_by_ruling_out(setting, condition, candidates) }
  grounds_by_dropping(setting, condition, missing, candidates)
}

// Returns every answer and assumption. First come the answers that the condition mentions, as it
// first mentions them, then the other answers, and then the assumptions, both in the file's order.
fn in_order_of_preference(setting: Setting, condition: Condition) -> List<Premise> {
  proved require is_blank_or_answered(setting.known, setting.blank)
  claim setting.are_all(result) and result.all_distinct(it => it)

  mentioned = condition.questions()
  answered = mentioned.keys().filter(at => setting.known[at] != setting.blank[at])
  first = answered.map(at => Premise.answer(at))
  others = setting.answers().filter(it => it is :answer(at) and not mentioned.has(at))

  prove (first + others).all_distinct(it => it)
  prove every it in first + others { it is :answer(_) }
  first + others + setting.assumptions()
}

fn grounds_by_dropping(
  setting: Setting,
  condition: Condition,
  missing: [Size],
  candidates: [Premise],
) -> List<Premise> {
  proved require is_blank_or_answered(setting.known, setting.blank) and setting.are_all(candidates)
  proved require setting.is_settled_by(missing, condition)
  claim setting.are_grounds(result, condition, missing)

  proof all_premises_admit(setting, candidates)
  without_spares(candidates, Fixing { setting, condition, missing })
}

// The purpose of the premises that a reason cites.
type Fixing { setting: read Setting, condition: read Condition, missing: [Size] }
  claim is_blank_or_answered(@setting.known, @setting.blank)

Fixing is Purpose {
  Item = Premise

  spec fn is_served_by(self, items: [Premise]) -> Bool {
    @setting.fixes(@condition, items, @missing)
  }

  fn can_do_with(self, items: [Premise]) -> Bool {
    (ranges, assumed) = @setting.limited_to(items)
    is_sure_to_settle(@missing, @condition, assumed, ranges)
  }
}

// Only the claim needs to know which questions are missing.
fn grounds_among_answers(setting: Setting, condition: Condition, missing: [Size]) -> List<Premise> {
  spec known = setting.known

  proved require is_blank_or_answered(known, setting.blank)
  proved require would_settle_condition(missing, condition, all_of([]), known)
  proved require every at in missing { at < known.size and known[at].low < known[at].high }
  claim setting.are_grounds(result, condition, missing)
  claim every premise in result { premise is :answer(_) }

  questions = supporting_answers(condition, setting.known, setting.blank)
  premises = questions.map(at => Premise.answer(at))
  proof answers_are_grounds(setting, questions, premises, missing, condition)
  premises
}

fn grounds_by_ruling_out(
  setting: Setting,
  condition: Condition,
  candidates: [Premise],
) -> List<Premise> {
  proved require is_blank_or_answered(setting.known, setting.blank)
  proved require setting.are_all(candidates) and candidates.all_distinct(it => it)
  proved require setting.is_settled_by([], condition)
    and any case: List<Int> { setting.admits(case) }
  claim setting.are_grounds(result, condition, [])

  applies = can_hold(all_of([condition, all_of(copy setting.assumed)]), setting.known)
  opposite = if applies { condition.negated() } else { condition }
  conditions = candidates.map(it => condition_of(it, setting))
  proof all_conditions_admit(setting, candidates, conditions)
  kept = enough_to_rule_out(opposite, setting.blank, conditions)
  premises = kept.map(at => candidates[at])
  proof ruling_out_settles(setting, premises, kept, candidates, conditions, condition, opposite)
  premises
}

fn condition_of(premise: Premise, setting: Setting) -> Condition {
  claim says(setting, premise, result)

  match premise {
    :answer(at) =>
      all_of([at_least(at, setting.known[at].low), below(at, setting.known[at].high + 1)])
    :assumption(at) => setting.assumed[at]
  }
}
