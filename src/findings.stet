// Works out what an interview's answers mean for each permit.
import ./conditions { Condition, any_of, holds }
import ./decisions { settled_value }
import ./interview { Interview }

pub type Status = required | not_required | undetermined

pub data Finding { permit: Text, title: Text?, status: Status }

// Returns a finding for each permit, with prerequisites first.
pub fn assess(interview: Interview) -> List<Finding> {
  claim result.size == interview.book.permits.size
  claim every permit, finding in result {
    finding.permit == interview.book.permits[permit].name
      and has_right_status(finding, interview, permit)
  }

  List.filled_by(interview.book.permits.size, permit => assess_permit(interview, permit))
}

// A permit is required, or not required, exactly if it's so however the interview ends.
pub spec fn has_right_status(finding: Finding, interview: Interview, permit: Int) -> Bool {
  book = interview.book
  is_certain = every case: List<Int> {
    if interview.could_end_as(case) { book.requires(permit, case) }
  }

  is_possible = any case: List<Int> { interview.could_end_as(case) and book.requires(permit, case) }
  match finding.status {
    :required => is_certain
    :not_required => not is_possible
    :undetermined => is_possible and not is_certain
  }
}

fn assess_permit(interview: Interview, permit: Size) -> Finding {
  claim result.permit == interview.book.permits[permit].name
  claim has_right_status(result, interview, permit)

  book = interview.book
  ranges = interview.ranges()
  links = book.links_to(permit)
  conditions = book.rules.filter(rule => links[rule.permit] is not none).map(rule => rule.condition)
  status: Status = match settled_value(any_of(conditions), ranges) {
    some(true) => :required
    some(false) => :not_required
    none => :undetermined
  }

  Finding { permit: book.permits[permit].name, title: book.permits[permit].title, status }
}
