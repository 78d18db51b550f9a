// Slips that would leave a file making sense, but not the sense that its writer meant. Each kind is
// drawn in many forms, and tried through the library's interface.
import random
import ./model { assuming_world, random_world }
import ./permits { Answer, Interview, Mistake, assess, read_answers, read_rules, report }

fn findings(rules: Str, answers: Str) -> Text {
  report(assess(read_answers(read_rules(rules), answers)))
}

fn pick(edit rng: random.Rng, choices: [Text]) -> Text { choices[rng.below(choices.size)] }

test "a permit can't be further in than the one before it, and no other layout matters" (
  seed: u64,
) {
  world = random_world(seed)
  var rng = random.new(~seed), text = pick(edit rng, ["", "\u{FEFF}"])
  var line = 1, column = 1, indent = 0, permits_at = List<(Int, Int, Int)>()
  words_per_line = 1 + rng.below(12)
  for word in world.rules_text().words() {
    if rng.below(words_per_line) == 0 {
      for _ in 0..1 + rng.below(2) {
        text.add(pick(edit rng, ["", "\t", "     # permit"]))
        text.add(pick(edit rng, ["\n", "\r\n", "\u{C}", "\u{2028}"]))
        line += 1
      }

      if rng.below(3) == 0 { indent = rng.below(4) }
      for _ in 0..indent { text.add(pick(edit rng, [" ", "\t"])) }
      column = indent + 1
    }

    if word == "permit" { permits_at.push((line, column, indent)) }
    text.add("{word} ")
    column += word.size + 1
  }

  for at in 1..permits_at.size {
    if permits_at[at].2 <= permits_at[at - 1].2 { continue }
    expect read_rules(text) fails Mistake(e)
      and (e.line, e.column) == (permits_at[at].0, permits_at[at].1)
      and e.message.contains("indented further")
    return
  }

  expect findings(text, world.answers_text()) == findings(world.rules_text(), world.answers_text())
}

test "the first line's indentation counts too, after any byte order mark" {
  start = each("", "\u{FEFF}")
  expect read_rules("{start} \tpermit a\n  permit b").permits.size == 2
  expect read_rules("{start} \tpermit a\n   permit b") fails Mistake { line: 2, column: 4, .. }
}

// Returns the column at which reading is refused for a thousands separator, if it is.
fn separator_column(rules: Str, answers: Str) -> Int? {
  _ = findings(rules, answers) catch Mistake(e) {
    if e.message.contains("write thousands without a separator") { return e.column }
  }

  none
}

test "a count never meets a number that ends in three decimals, and no other is blamed" (
  seed: u64,
) {
  var rng = random.new(seed)
  places = each(0..6)
  decimals = List.filled_by(places, _ => pick(edit rng, ["0", "0", "5", "9"])).join("")
  whole = pick(edit rng, ["", "", "+", "-"]) + pick(edit rng, ["", "0", "1", "012", "1234"])
  exponent = pick(edit rng, ["", "", "", "e3", "e03", "e003"])
  number = "{whole}.{decimals}{exponent}"
  kind = each("count", "number", "yes/no")
  is_refused = kind == "count" and places == 3 and exponent == ""

  declared = "question other: count question a: yes/no question n: {kind} permit p\n"
  sign = pick(edit rng, ["<", "<=", ">", ">=", "=", "!="])
  for form in [
    "rule r: _",
    "rule r: a or not (a and _)",
    "assume s: a or _",
    "assume s: if _ then a",
    "assume s: if a then _",
  ] {
    line = form.replace("_", "n {sign} {number}")
    column = separator_column(declared + line, "")
    expect column == if is_refused { line.cut_text(number).0.size + 1 } else { none }
  }

  expect separator_column(declared, "other = 1\nn =  {number} # or so")
    == if is_refused { 6 } else { none }
}

test "an answer that's read by itself has no question, so its point is a decimal point" {
  var interview = Interview.new(read_rules("question seats: count permit p"))
  interview.answer("seats", Answer.read("1.000"))
  expect interview.answers == [:number(1)]
}

test "however rules are cut short or commented out, they're refused or give a finding" (seed: u64) {
  lines = assuming_world(seed).rules_text().lines()
  for kept in 0..=lines.size {
    has_permit = lines[..kept].any(line => line.starts_with("permit"))
    start = lines[..kept].join("\n")
    for rules in [start, start + "\n# " + lines[kept..].join("\n# ")] {
      book = read_rules(rules) catch e {
        expect (e is Mistake(it) and it.message.contains("declare no permit")) == not has_permit
        continue
      }

      expect not assess(Interview.new(book)).is_empty()
    }
  }
}
