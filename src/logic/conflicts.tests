import random
import ./samples { cases_in, plainly_holds, random_condition, zero_to_three }

test "halving leaves what dropping one condition at a time would" (seed: u64) {
  var rng = random.new(seed)
  ranges = List.filled(4, zero_to_three)
  goal = random_condition(edit rng, 2)
  cases = cases_in(ranges).filter(case => plainly_holds(goal, case))

  // Conditions that each leave most cases in make for long answers.
  var conditions = List<Condition>(), left = copy cases
  while not left.is_empty() {
    condition = any_of(List.filled_by(3, _ => random_condition(edit rng, 0)))
    conditions.push(condition)
    left.retain(case => plainly_holds(condition, case))
  }

  var kept: List<Size> = List.filled_by(conditions.size, at => at)
  for at in reverse 0..conditions.size {
    fewer = kept.filter(other => other != at)
    if not cases.any(case => fewer.all(it => plainly_holds(conditions[it], case))) { kept = fewer }
  }

  expect enough_to_rule_out(goal, ranges, conditions) == kept
}
