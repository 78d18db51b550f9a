// Puts findings into words.
import printf
import ../assessment/findings { Finding }
import ../assessment/reasons { CitedRule, Reason }
import ../assessment/statuses { Status }
import ../questions { CitedAnswer }

// Returns a paragraph for each finding.
pub fn report(findings: [Finding]) -> Text { findings.map(paragraph).join("\n") }

table wording(status: Status) -> Str {
  :required     => "required"
  :not_required => "not required"
  :undetermined => "undetermined"
}

fn paragraph(finding: Finding) -> Text {
  var text = "{labeled(finding.permit, finding.title)}: {wording(finding.status)}\n"
  if not finding.prerequisites.is_empty() {
    text.add("  prerequisites: {finding.prerequisites.join(", ")}\n")
  }

  if finding.reasons.is_empty() { text.add("  no rule calls for it\n") }
  for reason in finding.reasons { text.add("  {explanation(reason)}\n") }
  for question in finding.missing {
    text.add("  missing answer: {labeled(question.name, question.wording)}\n")
  }

  text
}

// A label is free text from the rules, so it's kept from sending codes to the terminal.
fn labeled(name: Str, label: Text?) -> Text {
  if label is some(text) { "{name} ({printf.replace_control_chars(text)})" } else { name }
}

fn explanation(reason: Reason) -> Text {
  match reason {
    :applies(rule, [], []) => "{cited(rule)} always applies"
    :applies(rule, answers, assumed) => "{cited(rule)} applies{grounds(answers, assumed)}"
    :does_not_apply(rule, [], []) => "{cited(rule)} can never apply"
    :does_not_apply(rule, answers, assumed) =>
      "{cited(rule)} doesn't apply{grounds(answers, assumed)}"
    :one_must_apply(rules, answers, assumed) =>
      "one of these is sure to apply{grounds(answers, assumed)}:{listed(rules)}"
    :may_apply([rule], answers, assumed) => "{cited(rule)} may apply{grounds(answers, assumed)}"
    :may_apply(rules, answers, assumed) =>
      "any of these may apply{grounds(answers, assumed)}:{listed(rules)}"
  }
}

fn cited(rule: CitedRule) -> Text {
  link = rule.needed_by else return "rule {rule.name}"
  through = if link == rule.permit { "" } else { " through {link}" }
  "rule {rule.name} (for {rule.permit}, which needs this{through})"
}

fn listed(rules: [CitedRule]) -> Text { rules.map(rule => "\n    {cited(rule)}").join("") }

fn grounds(answers: [CitedAnswer], assumptions: [Text]) -> Text {
  if assumptions.is_empty() { return given(answers) }
  "{given(answers)}, assuming {assumptions.join(", ")}"
}

fn given(answers: [CitedAnswer]) -> Text {
  if answers.is_empty() { return "" }
  ", given " + answers.map(it => "{it.question} = {it.answer}").join(", ")
}
