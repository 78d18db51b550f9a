// Harms that must never come to a business owner, stated in terms of the findings alone. Nothing
// calls these functions: each is proved to return true.
part lemmas/guarantees

import ./assessment/explanations {
  answer_alike, any_applies, bears_out, explains, goes_with, rule_applies, were_given,
  would_settle_permit,
}
import ./assessment/findings { Finding, asks_what_matters }
import ./assessment/reasons { CitedRule, Reason }
import ./assessment/statuses { Status, is_status_of }
import ./interview { Interview }
import ./permits { assess, assess_only }
import ./questions { Answer, CitedAnswer }
import ./rulebook { chain_goes_on, is_valid, leads_to }

// Nobody is told to get a permit but not its prerequisite, or that they can do without the
// prerequisite of a permit that they may still need.
pub fn no_prerequisite_is_left_out(interview: Interview, permit: Size, needed: Size) -> Bool {
  require permit < interview.book.permits.size
  require interview.book.permits[permit].prerequisites.has(needed)
  claim result

  spec listed = interview.book.permits
  prove every from: Size {
    if leads_to(listed, from, permit) { leads_to(listed, from, needed) }
  } by {
    chain_goes_on(listed, from, permit, needed)
  }

  findings = assess(interview)
  needed < permit and match findings[permit].status {
    :required => findings[needed].status == :required
    :undetermined => findings[needed].status != :not_required
    :not_required => true
  }
}

// Nor does naming just some permits hide a prerequisite. Each of a required permit's is above it in
// the report, and is called required.
pub fn no_choice_hides_a_prerequisite(
  interview: Interview,
  names: [Text],
  place: Size,
  step: Size,
) -> Bool {
  claim result

  chosen = assess_only(interview, names) catch _ { return true }
  if place >= chosen.size or chosen[place].status != :required { return true }
  if step >= chosen[place].prerequisites.size { return true }

  listed = interview.book.permits
  permit = listed.find_where(it => it.name == chosen[place].permit) else return false
  prove is_status_of(chosen[place].status, interview, permit)

  needed = listed[permit].prerequisites[step]
  prove every from: Size {
    if leads_to(listed, from, permit) { leads_to(listed, from, needed) }
  } by {
    chain_goes_on(listed, from, permit, needed)
  }

  above = chosen.find_where(it => it.permit == chosen[place].prerequisites[step]) else return false
  prove is_status_of(chosen[above].status, interview, needed)
  prove interview.could_end_as(interview.example)

  above < place and chosen[above].status == :required
}

// Answering more questions never takes back a "required" or a "not required".
pub fn no_result_is_taken_back(earlier: Interview, later: Interview, permit: Size) -> Bool {
  proved require identical(earlier.book, later.book) and permit < earlier.book.permits.size
  proved require every at, answer in earlier.answers {
    answer is none or later.answers[at] == answer
  }

  claim result

  prove every case: List<Int> {
    if later.could_end_as(case) { earlier.could_end_as(case) }
  }

  // There's always some way for the later interview to end.
  prove later.could_end_as(later.example)

  status = assess(earlier)[permit].status
  status == :undetermined or assess(later)[permit].status == status
}

// Nobody who answers the questions that they were asked is left with "undetermined".
pub fn no_question_is_held_back(earlier: Interview, later: Interview, permit: Size) -> Bool {
  proved require identical(earlier.book, later.book) and permit < earlier.book.permits.size
  proved require every at, answer in earlier.answers {
    answer is none or later.answers[at] == answer
  }

  claim result

  missing = assess(earlier)[permit].missing
  is_unanswered = any at, question in later.book.questions.list {
    missing.has(question) and later.answers[at] is none
  }

  if is_unanswered { return true }

  prove every case: List<Int> {
    if later.could_end_as(case) {
      earlier.could_end_as(case) and answer_alike(missing, earlier.book, case, later.example)
    }
  }

  prove earlier.could_end_as(later.example) and would_settle_permit(missing, earlier, permit)
  assess(later)[permit].status != :undetermined
}

// No result rests on an assumption that it kept quiet about. My "required" or "not required" goes
// for any business that has the answers and meets the assumptions that it cites, even if it breaks
// others.
pub proof fn no_result_has_a_hidden_assumption(mine: Interview, permit: Size, business: List<Int>) {
  require permit < mine.book.permits.size and assess(mine)[permit].status != :undetermined
  require every reason in assess(mine)[permit].reasons {
    goes_with(answers_cited_by(reason), assumptions_cited_by(reason), mine, business)
  }

  require is_valid(business, mine.book.questions)
  claim mine.book.requires(permit, business) == (assess(mine)[permit].status == :required)

  finding = assess(mine)[permit]
  nothing_is_missing(finding, mine, permit)  // Without this, the proof takes most of a minute.
  reasons_carry_over(finding.reasons, finding.status, mine, permit, business)
}

// No result rests on an answer that it kept quiet about. Any other owner who gave the answers that
// my "required" or "not required" cites is told the same, whatever else they said.
pub fn no_result_has_a_hidden_reason(mine: Interview, theirs: Interview, permit: Size) -> Bool {
  proved require identical(mine.book, theirs.book) and permit < mine.book.permits.size
  claim result

  finding = assess(mine)[permit]
  if finding.status == :undetermined { return true }
  if not finding.reasons.all(reason => has_given(theirs, answers_cited_by(reason))) { return true }

  // There's always some way for each interview to end.
  prove mine.could_end_as(mine.example) and theirs.could_end_as(theirs.example)

  spec is_required = finding.status == :required
  proof nothing_is_missing(finding, mine, permit)
  prove every case: List<Int> {
    if theirs.could_end_as(case) { mine.book.requires(permit, case) == is_required }
  } by {
    prove every reason in finding.reasons {
      goes_with(answers_cited_by(reason), assumptions_cited_by(reason), mine, case)
    } by {
      both_go_with(answers_cited_by(reason), assumptions_cited_by(reason), mine, theirs, case)
    }

    reasons_carry_over(finding.reasons, finding.status, mine, permit, case)
  }

  assess(theirs)[permit].status == finding.status
}

// Whatever an owner types as an answer, it's either refused or leaves the question answered.
pub fn no_typed_answer_is_dropped(interview: Interview, question: Size, typed: Str) -> Bool {
  require question < interview.answers.size
  claim result

  var after = copy interview
  after.answer(interview.book.questions.list[question].name, Answer.read(typed)) catch _ {
    return after.answers == interview.answers
  }

  after.answers[question] is not none
}

fn answers_cited_by(reason: Reason) -> [CitedAnswer] {
  match reason {
    :applies(_, answers, _) | :does_not_apply(_, answers, _) => answers
    :one_must_apply(_, answers, _) | :may_apply(_, answers, _) => answers
  }
}

fn has_given(interview: Interview, answers: [CitedAnswer]) -> Bool {
  claim if answers.all_distinct(cited => cited.question) {
    result == were_given(answers, interview)
  }

  answers.all(cited => {
    any at, question in interview.book.questions.list {
      question.name == cited.question and interview.answers[at] == cited.answer
    }
  })
}
