// Says how a rule or a condition stands in an interview, and names what that rests on.
part lemmas/evidence

import ../assumptions { are_assumptions_of, cite_assumptions }
import ../interview {
  Interview, are_answers_of, are_unanswered, cite_answers, fills_in, is_setting_of,
}
import ../logic/conditions { Condition, agree_on, all_of, holds }
import ../logic/decisions { would_settle_condition }
import ../logic/grounds { grounds_for }
import ../logic/premises { Premise, Setting }
import ../questions { CitedAnswer, has_answer_to }
import ../rulebook { Rulebook }
import ./explanations { goes_with, is_always, were_given, were_made }

// The owner's answers and the assumptions, in the form that `premises` takes them.
pub type Evidence { pub readonly interview: read Interview, pub readonly setting: Setting }
  claim is_setting_of(@setting, @interview.book, @interview.answers)

pub fn Evidence.new(interview: Interview) -> Evidence {
  claim identical(result.interview, interview)

  Evidence { interview, setting: interview.setting() }
}

// What a reason rests on, by name.
pub data Grounds { answers: List<CitedAnswer>, assumptions: List<Text> }

// Returns what it takes to settle the condition, once the questions at these positions are
// answered.
pub fn Evidence.cite(self, condition: Condition, missing: [Size]) -> Grounds {
  proved require are_unanswered(missing, @interview)
  proved require would_answers_settle(missing, condition, @interview)
  claim rests_on(condition, result, missing, @interview)

  book = @interview.book
  premises = grounds_for(@setting, condition, missing)
  grounds = Grounds {
    answers: cite_answers(premises, book, @interview.answers),
    assumptions: cite_assumptions(premises, book.assumptions),
  }

  proof names_stand_for_positions(grounds, premises, missing, condition, @setting, @interview)
  grounds
}

// Returns whether the rule at this position applies, or none if that's still open.
pub fn Evidence.value_of(self, rule: Size) -> Bool? {
  claim is_settled_as(result, @interview.book.rules[rule].condition, @interview)

  @setting.settled_value(@interview.book.rules[rule].condition)
}
