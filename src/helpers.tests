// What the tests of several modules share.
import scan
import ./model { Asked, unanswered }
import ./permits { CitedAnswer, CitedRule, Reason, Status }

// Returns the mistake that reading the text fails with, as "line:column: message".
pub fn mistake_in<T, E>(read: fn(Str) -> T fails E | scan.ParseError, text: Str) -> Text {
  _ = read(text) catch scan.ParseError(e) { return "{e.line}:{e.column}: {e.message}" }
  "none"
}

// What a reason cites, whatever its kind, and the status that it's a reason for.
pub data Parts {
  status: Status,
  rules: List<CitedRule>,
  answers: List<CitedAnswer>,
  assumed: List<Text>,
}

pub fn parts_of(reason: Reason) -> Parts {
  match reason {
    :applies(rule, answers, assumed) => Parts { status: :required, rules: [rule], answers, assumed }
    :does_not_apply(rule, answers, assumed) => Parts {
      status: :not_required,
      rules: [rule],
      answers,
      assumed,
    }
    :one_must_apply(rules, answers, assumed) => Parts { status: :required, rules, answers, assumed }
    :may_apply(rules, answers, assumed) => Parts { status: :undetermined, rules, answers, assumed }
  }
}

// Keeps just the answers that are cited, each of which has to be one that was given.
pub fn only_cited(cited: [CitedAnswer], answers: [Int?]) -> List<Int?> {
  var kept = unanswered
  for it in cited {
    asked = Asked.from_name(it.question) else panic("only the model's questions are declared")
    expect kept[Int(asked)] is none
    expect answers[Int(asked)] is some(value) and asked.written(value) == "{it.answer}"
    kept[Int(asked)] = answers[Int(asked)]
  }

  kept
}

// Expects the answers and the assumptions to pass the test, but not without any one of them.
pub fn expect_just_enough(answers: [Int?], assumed: [Text], passes: fn([Int?], [Text]) -> Bool) {
  expect passes(answers, assumed)
  expect assumed == Set.of(assumed).keys().sorted()
  for name in assumed {
    expect not passes(answers, assumed.filter(other => other != name))
  }

  for at, answer in answers {
    var fewer = copy answers
    fewer[at] = none
    expect answer is none or not passes(fewer, assumed)
  }
}
