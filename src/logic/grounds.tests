import random
import ../questions { is_yes }
import ./conditions { any_of }
import ./premises { chain }
import ./ranges { Range }
import ./samples { cases_in, no, open, plainly_holds, random_condition, yes, zero_to_three }

test "the answers that a condition mentions are preferred, in the order that it mentions them" {
  setting = Setting {
    known: [yes, no, open, yes, no],
    blank: List.filled(5, open),
    assumed: [all_of([])],
  }

  expect in_order_of_preference(setting, any_of([is_yes(4), is_yes(2), is_yes(1), is_yes(4)]))
    == [:answer(4), :answer(1), :answer(0), :answer(3), :assumption(0)]
}

test "the last candidates are the first to go" {
  setting = chain([yes, yes, open])
  fixing = Fixing { setting, condition: is_yes(2), missing: [] }
  expect without_spares([:answer(0), :answer(1), :assumption(0), :assumption(1)], fixing)
    == [:answer(1), :assumption(1)]
  expect without_spares([:answer(0), :assumption(0), :assumption(1), :answer(1)], fixing)
    == [:answer(0), :assumption(0), :assumption(1)]
}

test "dropping in batches leaves what dropping one at a time would" (groups: [u16; 3]) {
  // The condition is met by all the answers of any one group, each of which is a set of bits.
  all: List<Size> = List.filled_by(16, at => at)
  members = groups.map(bits => all.filter(at => ((Int(bits) >> at) & 1) == 1))
  condition = any_of(members.map(group => all_of(group.map(at => is_yes(at)))))
  var kept = all
  for at in reverse all {
    fewer = kept.filter(other => other != at)
    if members.any(group => group.all(it => fewer.has(it))) { kept = fewer }
  }

  setting = Setting { known: List.filled(16, yes), blank: List.filled(16, open), assumed: [] }
  expect without_spares(all.map(at => Premise.answer(at)), Fixing {
    setting,
    condition,
    missing: [],
  }) == kept.map(at => Premise.answer(at))
}

test "a settled condition gets the same premises by the quick way as by the general one" (
  seed: u64,
) {
  var rng = random.new(seed)
  (known, question) = each(([yes, yes, open], 2), ([open, no, no], 0))
  setting = chain(known)
  condition = is_yes(Size(question))
  var candidates = setting.answers() + setting.assumptions()
  rng.shuffle(edit candidates)
  expect grounds_by_ruling_out(setting, condition, candidates)
    == without_spares(candidates, Fixing { setting, condition, missing: [] })
}

test "whichever way is taken, the grounds are those that plain dropping leaves" (seed: u64) {
  var rng = random.new(seed)
  known = List.filled_by(4, _ => if rng.below(2) == 0 {
    zero_to_three
  } else {
    Range.exactly(rng.below(4))
  })

  example = cases_in(known)[0]
  assumed = List
    .filled_by(rng.below(12), _ => random_condition(edit rng, 2))
    .filter(it => plainly_holds(it, example))
  setting = Setting { known, blank: List.filled(4, zero_to_three), assumed }
  for _ in 0..10 {
    condition = random_condition(edit rng, 1 + rng.below(3))
    missing = setting.questions_for([condition])
    expect grounds_for(setting, condition, missing) == grounds_by_dropping(
      setting,
      condition,
      missing,
      in_order_of_preference(setting, condition),
    )
  }
}
