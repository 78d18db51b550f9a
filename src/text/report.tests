import ../assessment/findings { assess }
import ../helpers { parts_of }
import ../model { random_world }
import ./answer_file
import ./rule_file

fn report_on(rules: Str, answers: Str = "") -> Text {
  book = rule_file.parse("question a: yes/no \"Is it A?\" question area: number {rules}")
  report(assess(answer_file.parse(book, answers)))
}

test "a settled rule is shown with its answers" {
  rule = "permit p \"The P permit\" rule r: a and area > 2"
  expect report_on(rule, "a = yes\narea = 2.50")
    == "p (The P permit): required\n  rule r applies, given a = yes, area = 2.5\n"
  expect report_on(rule, "a = yes\narea = -100")
    == "p (The P permit): not required\n  rule r doesn't apply, given area = -100\n"
}

test "a result that rests on no answer says so" {
  expect report_on("permit p rule r: always permit q rule s: a and not a permit z") == """
    p: required
      rule r always applies

    q: not required
      rule s can never apply

    z: not required
      no rule calls for it

    """
}

test "a rule for another permit says how it leads here" {
  rules = """
    permit top needs middle rule r: a and area > 2
    permit middle needs base rule s: area < 0
    permit base rule t: area >= 0
    """
  expect report_on(rules) == """
    base: required
      one of these is sure to apply:
        rule t
        rule s (for middle, which needs this)

    middle: undetermined
      prerequisites: base
      any of these may apply:
        rule s
        rule r (for top, which needs this)
      missing answer: a (Is it A?)
      missing answer: area

    top: undetermined
      prerequisites: middle
      rule r may apply
      missing answer: a (Is it A?)
      missing answer: area

    """
  expect report_on(
    "permit top needs middle rule r: a permit middle needs base permit base",
    "a = no",
  ).contains("rule r (for top, which needs this through middle) doesn't apply, given a = no")
}

test "a title can't send codes to the terminal" {
  expect report_on("permit p \"\u{1B}[2J\"").starts_with("p (\u{FFFD}[2J): not required")
}

// The word after each place where the marker appears.
fn words_after(marker: Str, text: Str) -> List<Text> {
  text.split_text(marker).list()[1..].map(rest => "{rest.words().first() else ""}")
}

test "a paragraph names all that its finding holds, and nothing more" (seed: u64) {
  world = random_world(seed)
  found = assess(answer_file.parse(rule_file.parse(world.rules_text()), world.answers_text()))
  paragraphs = report(found).split_text("\n\n").map(it => "{it.trim_end()}\n")
  expect paragraphs.size == found.size
  for at, finding in found {
    text = paragraphs[at]
    expect text.starts_with("{finding.permit}: {finding.status.name.replace("_", " ")}\n")
    expect words_after("missing answer: ", text) == finding.missing.map(question => question.name)

    parts = finding.reasons.map(parts_of)
    rules = parts.flat_map(it => it.rules)
    answers = parts
      .filter(it => not it.answers.is_empty())
      .map(it => it.answers.map(said => "{said.question} = {said.answer}").join(", "))

    expect words_after("  rule ", text) == rules.map(rule => rule.name)
    shown = text.lines().filter_map(line => line.cut_text(", given ").1)
    expect shown.map(rest => "{rest.trim_suffix(":")}") == answers
  }
}

test "a group names its assumptions after its answers" {
  rules = """
    question b: yes/no question c: yes/no
    assume z: if a then area > 5 assume y: if area > 5 then b
    permit p rule r: b and c rule s: area > 9
    """
  expect report_on(rules, "a = yes")
    .contains("  any of these may apply, given a = yes, assuming z, y:\n    rule r\n    rule s\n")
}
