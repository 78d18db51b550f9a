// What a permit can be called, and when each is right.
import ../interview { Interview }

pub type Status = required | not_required | undetermined

// A permit is required, or not required, exactly if it's so however the interview ends.
pub spec fn is_status_of(status: Status, interview: Interview, permit: Int) -> Bool {
  book = interview.book
  is_certain = every case: List<Int> {
    if interview.could_end_as(case) { book.requires(permit, case) }
  }

  is_possible = any case: List<Int> { interview.could_end_as(case) and book.requires(permit, case) }
  match status {
    :required => is_certain
    :not_required => not is_possible
    :undetermined => is_possible and not is_certain
  }
}
