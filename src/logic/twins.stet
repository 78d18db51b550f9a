// Compares two cases in one search.
//
// Each question that they may answer differently gets a *twin*, which is numbered after all the
// real questions. One case takes the questions' own answers, and the other takes the twins'.
part lemmas/twins

import ./conditions { Condition, all_of, answers_to, any_of, holds, ignores_later_answers }
import ./ranges { Range, fits }
import ./search { find_example }

// Whether changing only the answers to the free questions could make the condition start to hold.
// Both cases have to meet what's assumed.
pub spec fn could_tip(
  free: [Size],
  condition: Condition,
  assumed: Condition,
  ranges: [Range],
) -> Bool {
  any before: List<Int> {
    any after: List<Int> {
      is_tipping_pair(free, condition, assumed, ranges, before, after)
    }
  }
}

pub spec fn is_tipping_pair(
  free: [Size],
  condition: Condition,
  assumed: Condition,
  ranges: [Range],
  before: [Int],
  after: [Int],
) -> Bool {
  fits(before, ranges)
    and fits(after, ranges)
    and (every at: Size { at >= ranges.size or free.has(at) or before[at] == after[at] })
    and holds(assumed, before)
    and holds(assumed, after)
    and not holds(condition, before)
    and holds(condition, after)
}

// Looks for a case where no alternative holds, but one would with the twins' answers. The caller
// passes `none_holds`, since it can often use the same one for many searches.
pub fn can_tip(
  free: [Size],
  alternatives: List<Condition>,
  none_holds: Condition,
  assumed: Condition,
  ranges: [Range],
) -> Bool {
  proved require every at in free { at < ranges.size }
  proved require any_of(alternatives).mentions_only_below(ranges.size)
  proved require assumed.mentions_only_below(ranges.size)
  proved require every case: List<Int> {
    holds(none_holds, case) == not holds(any_of(alternatives), case)
  }

  claim result == could_tip(free, any_of(alternatives), assumed, ranges)

  twins = twins_for(free, ranges.size)
  one_starts_to_hold = any_of(affected(alternatives, twins))
  goal = all_of([one_starts_to_hold, assumed.renumbered(twins), none_holds, assumed])
  with_twins = ranges_with_twins(free, ranges)
  proof twins_stand_for_another_case(
    free,
    twins,
    any_of(alternatives),
    assumed,
    goal,
    ranges,
    with_twins,
  )
  find_example(goal, with_twins) is not none
}

// Returns the twin of each question. One that isn't free is its own.
fn twins_for(free: [Size], question_count: Size) -> List<Size> {
  claim are_twins(result, free, question_count)

  var twins: List<Size> = List.filled_by(question_count, at => at)
  for nth, at in free { twins[at] = question_count + nth }

  twins
}

// A twin has its question's range. This runs for every open question of every permit, so it sizes
// the list once, where `+` would copy it twice.
fn ranges_with_twins(free: [Size], ranges: [Range]) -> List<Range> {
  claim result == ranges + free.map(at => ranges[at])

  var all = List<Range>()
  all.reserve(ranges.size + free.size)
  all.extend(ranges)
  for at in free { all.push(ranges[at]) }
  all
}

// Returns the alternatives with the twins put in, leaving out those that have none. Such a one is
// the same in both cases, so it can't be the one that starts to hold.
fn affected(alternatives: [Condition], twins: [Size]) -> List<Condition> {
  claim every case: List<Int> {
    if every it in alternatives { not holds(it, case) } {
      (any it in result { holds(it, case) })
        == any it in alternatives { holds(it, answers_to(twins, case)) }
    }
  }

  alternatives.filter(it => it.is_changed_by(twins)).map(it => it.renumbered(twins))
}
