// What a `#` means in either file, by README.md's rule, tried through the library's interface.
import ./model { random_world }
import ./permits { Mistake, assess, read_answers, read_rules, report }

// The findings, or the fault. Only a misplaced sign is given with its place, since taking a comment
// out can move a fault that's at the end of the file.
fn outcome(rules: Str, answers: Str) -> Text {
  interview = read_answers(read_rules(rules), answers) catch e {
    return match e {
      Mistake(m) if m.message.starts_with("misplaced '#'") => "misplaced at {m.line}:{m.column}"
      Mistake(m) => m.message
      permits.Circle(circle) => "{circle}"
      permits.Clash(clash) => "{clash}"
    }
  }

  report(assess(interview))
}

// Expects the first misplaced sign to be reported, and otherwise that the comments make no
// difference. This shares nothing with the library's reader.
fn expect_signs_are_heeded(text: Str, outcome_of: fn(Str) -> Text) {
  var bare = List<Text>()
  for index, line in text.split('\n').list() {
    signs = List.filled_by(line.size, at => at).filter(at => line[at] == '#')
    at = signs.first_where(sign => line[..sign].count("\"") % 2 == 0) else line.size
    before = line[..at]
    is_first = before.bytes.all(byte => byte is ' ' | '\t')
    is_apart = before.ends_with(" ") or before.ends_with("\t")
    is_numbered = "0123456789".char_list().any(digit => line[at..].starts_with("#{digit}"))
    if at < line.size and not (is_first or (is_apart and not is_numbered)) {
      expect (text, outcome_of(text))
        == (text, "misplaced at {index + 1}:{before.char_count() + 1}")
      return
    }

    bare.push(before)
  }

  expect (text, outcome_of(text)) == (text, outcome_of(bare.join("\n")))
}

fn with_inserted(piece: Str, text: Str, position: u16) -> Text {
  at = Int(position) % (text.size + 1)
  "{text[..at]}{piece}{text[at..]}"
}

test "a sign anywhere in either file starts a proper comment, or is reported" (
  seed: u64,
  position: u16,
) {
  world = random_world(seed)
  (rules, answers) = (world.rules_text(), world.answers_text())
  sign = each("#", " #", "\t#", " #7", " # ")
  expect_signs_are_heeded(with_inserted(sign, rules, position), text => outcome(text, answers))
  expect_signs_are_heeded(with_inserted(sign, answers, position), text => outcome(rules, text))
}

test "so does each sign in every short run of blanks, quotes, words and line breaks" {
  var runs: List<Text> = [""]
  for _ in 0..5 {
    runs = runs.flat_map(run => "# \t\"\n7é".char_list().map(c => "{run}{c}"))
    for run in runs {
      expect_signs_are_heeded("permit p{run}", text => outcome(text, ""))
      expect_signs_are_heeded("n ={run}", text => outcome("question n: count permit p", text))
    }
  }
}

test "only a space or a tab sets a comment apart, and only 0 to 9 make it a number" {
  for c in List.filled_by(128, code => Char(u8(code))) + "\u{A0}\u{3000}\u{FEFF}²٣３".char_list() {
    if c is '\r' | '\u{B}' | '\u{C}' { continue }  // The next test has the other line breaks.
    for line in ["permit p{c}#b", "permit p #{c}", "permit p\n{c}#1"] {
      expect_signs_are_heeded(line, text => outcome(text, ""))
    }
  }
}

test "neither a byte order mark nor the kind of line break moves a sign" {
  start = each("", "\u{FEFF}")
  line_break = each("\n", "\r\n", "\r", "\u{B}", "\u{C}", "\u{85}", "\u{2028}", "\u{2029}")
  expect outcome("{start}permit p#1", "") == "misplaced at 1:9"
  expect outcome("{start} #1{line_break}#2{line_break}permit p#3", "") == "misplaced at 3:9"
  expect outcome("question n: count permit p", "{start}#1{line_break}n = #2") == "misplaced at 2:5"
}

test "a misplaced sign is reported ahead of other faults in its file" {
  expect outcome("permit form permit form#2", "") == "misplaced at 1:24"
  expect outcome("typo\npermit p#1 permit p#2", "") == "misplaced at 2:9"
  expect outcome("permit p \"Form#1", "") == "expected a closing quote before the end of the line"
}

// Ends each line with a comment, and puts another on a line of its own above it.
fn with_comments(text: Str, remark: Str) -> Text {
  text.lines().map(line => "#{remark}\n{line} # {remark}\n").join("")
}

test "adding comments never changes a finding" (seed: u64, words: Text) {
  world = random_world(seed)
  (rules, answers) = (world.rules_text(), world.answers_text())
  on_one_line = words.char_list().filter(c => not c.is_space()).map(c => "{c}").join("")
  remark = each("", "12", "a 5\" pipe, as in form#12", "or always") + on_one_line

  // Rules can be broken between any two words, so they get comments there too.
  commented = with_comments(rules.replace(" ", "\n"), remark)
  expect outcome(commented, with_comments(answers, remark))
    == report(assess(read_answers(read_rules(rules), answers)))
}
