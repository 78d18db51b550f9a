// What a finding cites, as a caller gets it. explanations.stet defines when a reason is right.
import ../questions { CitedAnswer }

pub data CitedRule {
  name: Text,
  permit: Text,  // The permit that the rule is written for.

  // If that's another permit, a chain of prerequisites leads from it to the one being explained.
  // This is the last permit on the way, which names that one as its prerequisite.
  needed_by: Text? = none,
}

// Each reason holds on the strength of its own answers and assumptions, and needs all of them. The
// assumptions are named in the file's order.
pub type Reason =
  | applies(rule: CitedRule, answers: List<CitedAnswer>, assumptions: List<Text>)
  | does_not_apply(rule: CitedRule, answers: List<CitedAnswer>, assumptions: List<Text>)

  // No one of these is settled, but however the missing questions are answered, one will apply.
  | one_must_apply(rules: List<CitedRule>, answers: List<CitedAnswer>, assumptions: List<Text>)

  // The permit turns on these rules. The answers and assumptions are those that it takes for the
  // missing answers to decide whether one applies.
  | may_apply(rules: List<CitedRule>, answers: List<CitedAnswer>, assumptions: List<Text>)
