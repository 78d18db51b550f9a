// Picks out just enough of some conditions to rule out a goal.
//
// A reason may need hundreds of them, and it takes a search to show that each one can't go. So the
// list is halved again and again, and what the other half says is worked into the goal on the way
// down. Most searches then only see the little that's still open.
import ./conditions { Condition, all_of, any_of, holds }
import ./decisions { can_hold }
import ./narrowing { narrow, trimmed }
import ./search { Range, fits }

// Returns the positions that would be left by going from the last condition to the first, and
// dropping each one that it doesn't take to rule out the goal. Together they have to rule it out.
pub fn needed_against(goal: Condition, ranges: [Range], conditions: [Condition]) -> List<Size> {
  pool = Pool { conditions, opposites: conditions.map(it => it.negated()) }
  all: List<Size> = List.filled_by(conditions.size, at => at)
  pool.needed(all, goal, ranges)
}

type Pool { conditions: [Condition], opposites: List<Condition> }

fn Pool.needed(self, candidates: [Size], goal: Condition, ranges: [Range]) -> List<Size> {
  var narrowed = copy ranges
  if not narrow(edit narrowed, goal) { return [] }
  left = trimmed(goal, narrowed)

  // A case that meets the goal has to break a candidate, which tells the search where to look.
  breaks_one = any_of(candidates.map(at => @opposites[at]))
  if not can_hold(all_of([left, breaks_one]), narrowed) { return [] }
  if candidates.size == 1 { return candidates }

  first = candidates[..candidates.size / 2]
  second = candidates[candidates.size / 2..]
  later = @needed(second, @added_to(left, first), narrowed)
  @needed(first, @added_to(left, later), narrowed) + later
}

fn Pool.added_to(self, goal: Condition, chosen: [Size]) -> Condition {
  all_of([all_of(chosen.map(at => @conditions[at])), goal])
}
