// Works out what an interview's answers mean for each permit.
part lemmas/findings

import ../interview { Interview, are_unanswered, fills_in, is_setting_of }
import ../logic/conditions { Condition, agree_on, any_of, differ_only_in, holds }
import ../logic/decisions { bears_on }
import ../logic/premises { Setting }
import ../questions { Question }
import ../rulebook { Permit, are_named }
import ./evidence { Evidence }
import ./explanations { answer_alike, explains, would_settle_permit }
import ./reasoning { questions_at, reasons_for }
import ./reasons { Reason }
import ./statuses { Status, is_status_of }
import ./verdicts {
  RuleCache, Verdict, are_uncached_verdicts, are_verdicts_for, verdicts_are_unique,
}

pub data Finding {
  permit: Text,
  title: Text?,
  prerequisites: List<Text>,
  status: Status,
  reasons: List<Reason>,    // Empty only if no rule could call for the permit.
  missing: List<Question>,  // Just enough unanswered questions to be sure of settling it.
}

// Returns a finding for each permit, with prerequisites first.
pub fn assess(interview: Interview) -> List<Finding> {
  claim are_right_findings(result, interview)
  claim every permit, finding in result {
    is_uncached_finding(finding, Evidence.new(interview), permit)
  }

  evidence = Evidence.new(interview)
  var cache = RuleCache.new(evidence), found = List<Finding>()
  for permit in 0..interview.book.permits.size {
    invariant identical(cache.evidence, evidence) and found.size == permit

    found.push(assess_permit(permit, edit cache))
  }

  found
}

// Works out no more than this permit's finding needs.
pub fn assess_permit(permit: Size, edit cache: RuleCache) -> Finding {
  claim identical(cache.evidence, old cache.evidence)
  claim is_right_finding(result, cache.evidence.interview, permit)
  claim is_uncached_finding(result, cache.evidence, permit)

  verdicts = cache.verdicts(permit)
  finding_from_verdicts(cache.evidence, permit, verdicts)
}

// Whether there's one finding for each permit, in the book's order, and every part of it is right.
pub spec fn are_right_findings(found: [Finding], interview: Interview) -> Bool {
  found.size == interview.book.permits.size
    and every permit, finding in found { is_right_finding(finding, interview, permit) }
}

pub spec fn is_right_finding(finding: Finding, interview: Interview, permit: Int) -> Bool {
  describes_permit(finding, interview.book.permits, permit)
    and is_status_of(finding.status, interview, permit)
    and asks_what_matters(finding, interview, permit)
    and explains(finding.reasons, finding.missing, interview, permit, finding.status)
}

pub spec fn describes_permit(finding: Finding, permits: [Permit], permit: Int) -> Bool {
  0 <= permit < permits.size
    and finding.permit == permits[permit].name
    and finding.title == permits[permit].title
    and are_named(permits[permit].prerequisites, permits, finding.prerequisites)
}

// A finding asks enough questions to settle the permit, and none that could be left off the list.
pub spec fn asks_what_matters(finding: Finding, interview: Interview, permit: Int) -> Bool {
  questions = interview.book.questions.list
  asks_no_other = every asked in finding.missing {
    any at in 0..questions.size {
      asked == questions[at] and could_change(interview, permit, at)
    }
  }

  needs_each = every asked in finding.missing {
    not would_settle_permit(finding.missing.filter(other => other != asked), interview, permit)
  }

  would_settle_permit(finding.missing, interview, permit) and needs_each and asks_no_other
}

// Whether, with no assumptions, the interview could end in two ways that differ only in this
// question's answer, and the permit is required in just one of them.
pub spec fn could_change(interview: Interview, permit: Int, question: Int) -> Bool {
  any before: List<Int> {
    any after: List<Int> {
      fills_in(before, interview.book, interview.answers)
        and fills_in(after, interview.book, interview.answers)
        and differ_only_in(question, before, after)
        and not interview.book.requires(permit, before)
        and interview.book.requires(permit, after)
    }
  }
}

fn finding_from_verdicts(evidence: Evidence, permit: Size, verdicts: [Verdict]) -> Finding {
  proved require are_verdicts_for(permit, verdicts, evidence.interview)
  claim describes_permit(result, evidence.interview.book.permits, permit)
  claim is_status_of(result.status, evidence.interview, permit)
  claim asks_what_matters(result, evidence.interview, permit)
  claim explains(result.reasons, result.missing, evidence.interview, permit, result.status)

  interview = evidence.interview
  setting = evidence.setting
  book = interview.book

  // These go back into the file's order. Another gives the same finding, but can change its speed.
  conditions = verdicts.map(it => it.at).sorted().map(at => book.rules[at].condition)
  prove every case: List<Int> {
    holds(any_of(conditions), case) == book.requires(permit, case)
  }

  prove every at: Size {
    bears_on(at, any_of(conditions), setting.known) == could_change(interview, permit, at)
  }

  status: Status = match setting.settled_value(any_of(conditions)) {
    some(true) => :required
    some(false) => :not_required
    none => :undetermined
  }

  asked: List<Size> = if status == :undetermined { setting.questions_for(conditions) } else { [] }

  missing = asked.map(at => book.questions.list[at])
  prove missing == questions_at(asked, book)
  proof questions_by_name(missing, asked, any_of(conditions), setting, interview, permit)
  Finding {
    permit: book.permits[permit].name,
    title: book.permits[permit].title,
    prerequisites: book.permits[permit].prerequisites.map(at => book.permits[at].name),
    status,
    reasons: reasons_for(evidence, permit, verdicts, status, asked),
    missing,
  }
}
