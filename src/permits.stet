// Works out which permits a business needs, and why. This is the library's whole interface, and it
// reads no files and prints nothing.
//
//     var interview = permits.Interview.new(permits.read_rules(rules_text))
//     interview.answer("serves_food", :yes)
//     for finding in permits.assess(interview) { … }
pub module

import scan
import ./assessment/findings
import ./assessment/reasons
import ./assessment/selection
import ./assessment/statuses
import ./assumptions
import ./interview as interviews
import ./questions
import ./rulebook
import ./text/answer_file
import ./text/report as reports
import ./text/rule_file

pub type Rulebook = rulebook.Rulebook
pub type Permit = rulebook.Permit
pub type Questions = questions.Questions
pub type Question = questions.Question
pub type Kind = questions.Kind
pub type Answer = questions.Answer
pub type CitedAnswer = questions.CitedAnswer
pub type Number = questions.Number
pub type SixPlaces = questions.SixPlaces
pub type Interview = interviews.Interview

pub type Finding = findings.Finding
pub type Status = statuses.Status
pub type Reason = reasons.Reason
pub type CitedRule = reasons.CitedRule

// A mistake in the text of the rules or the answers, with its line and column.
pub type Mistake = scan.ParseError
pub type Circle = rulebook.Circle
pub type Clash = assumptions.Clash
pub type AnswerError = interviews.AnswerError
pub type NotAnAnswer = questions.NotAnAnswer
pub type UnknownPermit = selection.UnknownPermit

pub fn read_rules(text: Str) -> Rulebook fails Mistake | Circle | Clash { rule_file.parse(text) }

// Starts an interview with the answers in a text. It can take more afterward.
pub fn read_answers(take book: Rulebook, text: Str) -> Interview fails Mistake {
  claim if succeeds { identical(result.book.value, old book) }

  answer_file.parse(book, text)
}

// Returns a finding for each permit, with prerequisites first.
pub fn assess(interview: Interview) -> List<Finding> {
  claim findings.are_right_findings(result, interview)

  findings.assess(interview)
}

// Returns the findings for the named permits, once each and in that order, except that a required
// permit comes after all of its prerequisites, whether or not they're named. It fails with the
// first name that isn't a permit's.
pub fn assess_only(interview: Interview, names: [Text]) -> List<Finding> fails UnknownPermit {
  claim succeeds == every name in names { selection.is_permit(name, interview.book) }
  claim if fails unknown {
    selection.is_first_unknown(unknown.name, names, interview.book)
  }

  claim if succeeds { selection.are_chosen(result, names, interview) }
  claim if succeeds and assess(interview) returns all {
    every finding in result {
      any same in all { identical(finding, same) }
    }
  }

  selection.assess_only(interview, names)
}

// Puts findings into words, as the command prints them.
pub fn report(found: [Finding]) -> Text { reports.report(found) }
