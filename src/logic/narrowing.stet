// Draws the plain consequences of a goal, with no search. If `code` has to be 7, then
// `if cart then code = 8` leaves only a no for `cart`, and has nothing more to say.
import ./conditions { Condition, all_of, any_of, holds }
import ./ranges { Range, fits }

// Judges each comparison by itself, so only a false is sure.
fn might_be(value: Bool, condition: Condition, ranges: [Range]) -> Bool {
  claim every case: List<Int> {
    if fits(case, ranges) and holds(condition, case) == value { result }
  }

  match condition {
    :compare(it) => {
      range = ranges[it.question]
      if it.is_at_least == value { range.high >= it.threshold } else { range.low < it.threshold }
    }
    :all(parts) if value => parts.value.all(part => might_be(value, part, ranges))
    :any(parts) if not value => parts.value.all(part => might_be(value, part, ranges))
    :all(parts) | :any(parts) => parts.value.any(part => might_be(value, part, ranges))
  }
}

// Takes answers that can't meet the goal out of the ranges, and returns false if that leaves none.
// This reads the goal once, so another call may find more.
pub fn narrow(edit ranges: [Range], goal: Condition) -> Bool {
  claim every case: List<Int> {
    if fits(case, ranges) { fits(case, old ranges) }
  }

  claim every case: List<Int> {
    if fits(case, old ranges) and holds(goal, case) { result and fits(case, ranges) }
  }

  match goal {
    :compare(it) => {
      range = ranges[it.question]
      low = if it.is_at_least { max(range.low, it.threshold) } else { range.low }
      high = if it.is_at_least { range.high } else { min(range.high, it.threshold - 1) }
      if low > high { return false }
      ranges[it.question] = Range { low, high, guess: range.guess.clamp(low, high) }
      true
    }
    :all(parts) => {
      for part in parts.value {
        if not narrow(edit ranges, part) { return false }
      }

      true
    }
    :any(parts) => {
      first = parts.value.find_where(part => might_be(true, part, ranges)) else return false
      has_choice = parts.value[first + 1..].any(part => might_be(true, part, ranges))
      has_choice or narrow(edit ranges, parts.value[first])
    }
  }
}

// Leaves out the parts that plainly make no difference within the ranges.
pub fn trimmed(condition: Condition, ranges: [Range]) -> Condition {
  claim every case: List<Int> {
    if fits(case, ranges) { holds(result, case) == holds(condition, case) }
  }

  unwrapped(match condition {
    :compare(_) => condition
    :all(parts) => all_of(those_that_might_be(false, parts.value, ranges))
    :any(parts) => any_of(those_that_might_be(true, parts.value, ranges))
  })
}

fn those_that_might_be(value: Bool, parts: [Condition], ranges: [Range]) -> List<Condition> {
  claim every case: List<Int> {
    if fits(case, ranges) {
      (any it in result { holds(it, case) == value })
        == any it in parts { holds(it, case) == value }
    }
  }

  parts.filter(part => might_be(value, part, ranges)).map(part => trimmed(part, ranges))
}

fn unwrapped(take condition: Condition) -> Condition {
  claim every case: List<Int> { holds(result, case) == holds(old condition, case) }

  if condition is :all(parts) | :any(parts) and parts.value is [only] { return only }
  condition
}
