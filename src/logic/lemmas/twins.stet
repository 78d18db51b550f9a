part of twins

spec fn are_twins(twins: [Size], free: [Size], count: Size) -> Bool {
  twins.size == count and every at: Size {
    if at < count {
      if free.has(at) {
        count <= twins[at] < count + free.size and free[twins[at] - count] == at
      } else {
        twins[at] == at
      }
    }
  }
}

proof fn twins_stand_for_another_case(
  free: [Size],
  twins: [Size],
  condition: Condition,
  assumed: Condition,
  goal: Condition,
  ranges: [Range],
  with_twins: List<Range>,
) {
  spec count = ranges.size

  require are_twins(twins, free, count)
  require with_twins.size == count + free.size <= Size.max_items()
  require every at in 0..count { with_twins[at] == ranges[at] }
  require every nth, at in free { at < count and with_twins[count + nth] == ranges[at] }
  require condition.mentions_only_below(count) and assumed.mentions_only_below(count)
  require every both: List<Int> {
    holds(goal, both)
      == (holds(assumed, both)
        and holds(assumed, answers_to(twins, both))
        and not holds(condition, both)
        and holds(condition, answers_to(twins, both)))
  }

  claim could_tip(free, condition, assumed, ranges)
    == any both: List<Int> { fits(both, with_twins) and holds(goal, both) }

  prove every both: List<Int> {
    if fits(both, with_twins) and holds(goal, both) { could_tip(free, condition, assumed, ranges) }
  } by {
    prove is_tipping_pair(free, condition, assumed, ranges, both[..count], answers_to(twins, both))
  }

  prove every before: List<Int> {
    every after: List<Int> {
      if is_tipping_pair(free, condition, assumed, ranges, before, after) {
        any both: List<Int> { fits(both, with_twins) and holds(goal, both) }
      }
    }
  } by {
    spec both = before + free.map(at => after[at])
    prove both[..count] == before
    prove answers_to(twins, both) == after
    prove fits(both, with_twins)
    ignores_later_answers(assumed, count, both)
    prove holds(goal, both)
  }
}
