import random
import ./assumptions { if_then }
import ./questions { is_yes }
import ./samples { no, open, yes }

// Assumption 0 leads from question 0 to 1, and assumption 1 from question 1 to 2.
fn chain(known: [Range]) -> Setting {
  assumed: List<Condition> = [if_then(is_yes(0), is_yes(1)), if_then(is_yes(1), is_yes(2))]
  Setting { known, blank: [open, open, open], assumed }
}

test "the last candidates are the first to go" {
  setting = chain([yes, yes, open])
  fixing = Fixing { setting, condition: is_yes(2), missing: [] }
  expect without_spares([:answer(0), :answer(1), :assumption(0), :assumption(1)], fixing)
    == [:answer(1), :assumption(1)]
  expect without_spares([:answer(0), :assumption(0), :assumption(1), :answer(1)], fixing)
    == [:answer(0), :assumption(0), :assumption(1)]
}

test "a clash can run through an unanswered question" {
  all: List<Premise> = [:answer(0), :answer(2), :assumption(0), :assumption(1)]
  expect chain([yes, open, no]).clash() == all
  expect not Clashing { setting: chain([no, open, no]) }.are_enough(all)
}

test "a question needn't be asked if an assumption lets another stand in for it" {
  setting = chain([open, open, open])
  expect Setting { ..setting, assumed: [all_of([])] }.questions_for([is_yes(0), is_yes(1)])
    == [0, 1]
  expect Setting { ..setting, assumed: setting.assumed[..1] }.questions_for([is_yes(0), is_yes(1)])
    == [1]
}

test "dropping in batches leaves what dropping one at a time would" (groups: [u16; 3]) {
  // The condition is met by all the answers of any one group, each of which is a set of bits.
  all: List<Size> = List.filled_by(16, at => at)
  members = groups.map(bits => all.filter(at => ((Int(bits) >> at) & 1) == 1))
  condition = any_of(members.map(group => all_of(group.map(at => is_yes(at)))))
  var kept = all
  for at in reverse all {
    fewer = kept.filter(other => other != at)
    if members.any(group => group.all(it => fewer.has(it))) { kept = fewer }
  }

  setting = Setting { known: List.filled(16, yes), blank: List.filled(16, open), assumed: [] }
  expect without_spares(all.map(at => Premise.answer(at)), Fixing {
    setting,
    condition,
    missing: [],
  }) == kept.map(at => Premise.answer(at))
}

test "a settled condition gets the same premises by the quick way as by the general one" (
  seed: u64,
) {
  var rng = random.new(seed)
  (known, question) = each(([yes, yes, open], 2), ([open, no, no], 0))
  setting = chain(known)
  condition = is_yes(Size(question))
  var candidates = setting.answers() + setting.assumptions()
  rng.shuffle(edit candidates)
  expect setting.needed_to_settle(condition, candidates)
    == without_spares(candidates, Fixing { setting, condition, missing: [] })
}
