// What can be said of a condition while some answers are missing.
//
// This is stronger than three-valued logic, which would call `late or not late` unknown. A
// condition is settled whenever all the cases that are still possible agree on it.
import ./conditions { Condition, holds }
import ./search { Range, find_example, fits }

pub fn can_hold(condition: Condition, ranges: [Range]) -> Bool {
  claim result == any case: List<Int> { fits(case, ranges) and holds(condition, case) }

  find_example(condition, ranges) is :example(_)
}

// Returns the condition's value if the ranges settle it, and none if it could go either way.
pub fn settled_value(condition: Condition, ranges: [Range]) -> Bool? {
  claim (result == true) == every case: List<Int> {
    if fits(case, ranges) { holds(condition, case) }
  }

  claim (result == false) == every case: List<Int> {
    if fits(case, ranges) { not holds(condition, case) }
  }

  // The guesses are a case, so the condition can't be both always true and always false.
  prove fits(ranges.map(range => range.guess), ranges)
  if not can_hold(condition, ranges) { return false }
  if not can_hold(condition.negated(), ranges) { return true }
  none
}
