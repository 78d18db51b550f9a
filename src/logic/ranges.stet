// The answers that each question may still have.

// The answers that a question may still have. The guess is tried first, and only affects speed.
pub data Range { low: Int, high: Int, guess: Int } where low <= guess <= high

pub fn Range.exactly(answer: Int) -> Range { Range { low: answer, high: answer, guess: answer } }

pub spec fn is_within(answer: Int, range: Range) -> Bool { range.low <= answer <= range.high }

// Whether a case is one of those that the ranges allow.
pub spec fn fits(case: [Int], ranges: [Range]) -> Bool {
  case.size == ranges.size and every at in 0..ranges.size { is_within(case[at], ranges[at]) }
}

// Whether each question is either still blank, or has one of the answers that it could have.
pub spec fn is_blank_or_answered(known: [Range], blank: [Range]) -> Bool {
  known.size == blank.size and every at, range in known {
    range == blank[at] or (range.low == range.high and is_within(range.low, blank[at]))
  }
}

// Returns the same ranges, with a case as their guesses.
pub fn guessing(ranges: [Range], case: [Int]) -> List<Range> {
  claim result.size == ranges.size
  claim every at in 0..ranges.size {
    result[at].low == ranges[at].low and result[at].high == ranges[at].high
  }

  List.filled_by(ranges.size, at => Range { ..ranges[at], guess: case[at] })
}
