// What the tests of several modules share.
import scan
import ./permits { CitedAnswer, CitedRule, Reason, Status }

// Returns the mistake that reading the text fails with, as "line:column: message".
pub fn mistake_in<T, E>(read: fn(Str) -> T fails E | scan.ParseError, text: Str) -> Text {
  _ = read(text) catch scan.ParseError(e) { return "{e.line}:{e.column}: {e.message}" }
  "none"
}

// What a reason cites, whatever its kind, and the status that it's a reason for.
pub data Parts {
  status: Status,
  rules: List<CitedRule>,
  answers: List<CitedAnswer>,
  assumed: List<Text>,
}

pub fn parts_of(reason: Reason) -> Parts {
  match reason {
    :applies(rule, answers, assumed) => Parts { status: :required, rules: [rule], answers, assumed }
    :does_not_apply(rule, answers, assumed) => Parts {
      status: :not_required,
      rules: [rule],
      answers,
      assumed,
    }
    :one_must_apply(rules, answers, assumed) => Parts { status: :required, rules, answers, assumed }
    :may_apply(rules, answers, assumed) => Parts { status: :undetermined, rules, answers, assumed }
  }
}
