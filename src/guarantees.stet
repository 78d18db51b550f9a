// Harms that must never come to a business owner, stated in terms of the findings alone. Nothing
// calls these functions: each is proved to return true.
import ./interview { Interview }
import ./permits { assess }
import ./rulebook { Permit, leads_to }

// Nobody is told to get a permit but not its prerequisite, or that they can do without the
// prerequisite of a permit that they may still need.
pub fn no_prerequisite_is_left_out(interview: Interview, permit: Size, needed: Size) -> Bool {
  require permit < interview.book.permits.size
  require interview.book.permits[permit].prerequisites.has(needed)
  claim result

  spec listed = interview.book.permits
  prove every from: Size {
    if leads_to(listed, from, permit) { leads_to(listed, from, needed) }
  } by {
    chain_goes_on(listed, from, permit, needed)
  }

  findings = assess(interview)
  needed < permit and match findings[permit].status {
    :required => findings[needed].status == :required
    :undetermined => findings[needed].status != :not_required
    :not_required => true
  }
}

// Answering more questions never takes back a "required" or a "not required".
pub fn no_result_is_taken_back(earlier: Interview, later: Interview, permit: Size) -> Bool {
  proved require identical(earlier.book, later.book) and permit < earlier.book.permits.size
  proved require every at, answer in earlier.answers {
    answer is none or later.answers[at] == answer
  }

  claim result

  prove every case: List<Int> {
    if later.could_end_as(case) { earlier.could_end_as(case) }
  }

  // There's always some way for the later interview to end.
  ending = later.ranges().map(range => range.guess)
  prove later.could_end_as(ending)

  status = assess(earlier)[permit].status
  status == :undetermined or assess(later)[permit].status == status
}

proof fn chain_goes_on(permits: [Permit], from: Size, permit: Size, needed: Size) {
  require needed < permit < permits.size and permits[permit].prerequisites.has(needed)
  decreases from
  claim if leads_to(permits, from, permit) { leads_to(permits, from, needed) }

  prove every next in 0..from {
    if leads_to(permits, next, permit) { leads_to(permits, next, needed) }
  } by {
    chain_goes_on(permits, next, permit, needed)
  }
}
