// Picks out just enough of some conditions to rule out a goal.
//
// A reason may need hundreds of them, and it takes a search to show that each one can't go. So the
// list is halved again and again, and what the other half says is worked into the goal on the way
// down. Most searches then only see the little that's still open.
import ./conditions { Condition, all_of, any_of, holds }
import ./narrowing { narrow, trimmed }
import ./ranges { Range, fits, guessing }
import ./search { find_example }

// Whether each case that meets the goal breaks one of the conditions at these positions.
pub spec fn rule_out(
  chosen: [Size],
  conditions: [Condition],
  goal: Condition,
  ranges: [Range],
) -> Bool {
  every case: List<Int> {
    if fits(case, ranges) and holds(goal, case) {
      any at in chosen { at < conditions.size and not holds(conditions[at], case) }
    }
  }
}

// Whether, for each of them, some case meets the goal and all of the others.
pub spec fn has_no_spare(
  chosen: [Size],
  conditions: [Condition],
  goal: Condition,
  ranges: [Range],
) -> Bool {
  every at in chosen {
    any case: List<Int> {
      fits(case, ranges) and holds(goal, case) and every other in chosen {
        other == at or (other < conditions.size and holds(conditions[other], case))
      }
    }
  }
}

// Returns the positions that would be left by going from the last condition to the first, and
// dropping each one that it doesn't take to rule out the goal.
pub fn enough_to_rule_out(goal: Condition, ranges: [Range], conditions: [Condition]) -> List<Size> {
  proved require every case: List<Int> {
    if fits(case, ranges) and holds(goal, case) {
      any it in conditions { not holds(it, case) }
    }
  }

  claim result.all_distinct(at => at) and every at in result { at < conditions.size }
  claim rule_out(result, conditions, goal, ranges)
  claim has_no_spare(result, conditions, goal, ranges)

  pool = Pool { conditions, opposites: conditions.map(it => it.negated()) }
  all: List<Size> = List.filled_by(conditions.size, at => at)
  pool.pick_by_halving(all, goal, ranges)
}

// Rewriting a goal costs about as much as a search, so it only pays if many searches will follow.
const min_candidates_to_narrow = 16

type Pool { conditions: [Condition], opposites: List<Condition> }
  claim @opposites.size == @conditions.size and every at, opposite in @opposites {
    every case: List<Int> { holds(opposite, case) == not holds(@conditions[at], case) }
  }

fn Pool.pick_by_halving(self, candidates: [Size], goal: Condition, ranges: [Range]) -> List<Size> {
  proved require candidates.all_distinct(at => at)
    and every at in candidates { at < @conditions.size }
  proved require rule_out(candidates, @conditions, goal, ranges)
  claim result.all_distinct(at => at) and every at in result { candidates.has(at) }
  claim rule_out(result, @conditions, goal, ranges)
  claim has_no_spare(result, @conditions, goal, ranges)

  var narrowed = copy ranges
  if candidates.size >= min_candidates_to_narrow and not narrow(edit narrowed, goal) { return [] }
  left = if narrowed == ranges { goal } else { trimmed(goal, narrowed) }

  // A case that meets the goal has to break a candidate, which tells the search where to look.
  breaks_one = any_of(candidates.map(at => @opposites[at]))
  example = find_example(all_of([left, breaks_one]), narrowed) else return []
  if candidates.size == 1 { return candidates }

  // The same example will often do for one of the halves.
  near = guessing(narrowed, example)
  prove every case: List<Int> {
    (fits(case, near) and holds(left, case)) == (fits(case, ranges) and holds(goal, case))
  }

  first = candidates[..candidates.size / 2]
  second = candidates[candidates.size / 2..]
  later = @pick_by_halving(second, @added_to(left, first), near)
  earlier = @pick_by_halving(first, @added_to(left, later), near)
  prove every at in earlier { first.has(at) and not later.has(at) }
  earlier + later
}

fn Pool.added_to(self, goal: Condition, chosen: [Size]) -> Condition {
  claim every case: List<Int> {
    holds(result, case)
      == (holds(goal, case) and every at in chosen { holds(@conditions[at], case) })
  }

  all_of([all_of(chosen.map(at => @conditions[at])), goal])
}
