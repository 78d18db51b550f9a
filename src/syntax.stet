// Reads the pieces that the rules and the answers are written in: names, quoted text,
// conditions and the forms of an assumption.
import scan { ParseError, Scanner }
import ./assumptions { at_most_one_of, exactly_one_of, if_then }
import ./conditions { Condition, all_of, any_of }
import ./questions { Kind, Operator, Questions, comparison, is_yes, number_limits, read_number }

const keywords: List<Text> = ["question", "permit", "needs", "rule", "and", "or", "not", "always"]

pub const blanks = ascii_set(" \t")

// Only the stack limits how deeply parentheses and `not` can nest.
const max_nesting = 200

// The scanner only ends a comment at a line feed. After any other line break, it would skip the
// lines that follow as if they were part of the comment.
pub fn with_line_feeds(text: Str) -> Text {
  var plain: Text = text
  for line_break in ["\r\n", "\r", "\u{B}", "\u{C}", "\u{85}", "\u{2028}", "\u{2029}"] {
    plain = plain.replace(line_break, "\n")
  }

  plain
}

// A scanner takes any `#` between tokens for a comment, so a text with a misplaced one is refused
// before it's read. Checking later could blame a name that the sign had cut short.
pub fn scanner(text: Str) -> Scanner {
  input = scan.new(text.trim_prefix("\u{FEFF}"), scan.Comments { line: "#" })
  at = find_misplaced_sign(input.text) else return input
  advice = "take it out of a name or a value, or put a space on each side of it to start a comment"
  fail input.error_at(at, "misplaced '#': {advice}")
}

// Finds the first `#` that's outside quoted text and comments, and can't start a comment.
fn find_misplaced_sign(text: Str) -> Size? {
  var line_start = 0, is_quoted = false, is_comment = false
  for at, byte in text.bytes {
    match byte {
      '\n' => {
        line_start = at + 1
        is_quoted = false
        is_comment = false
      }
      '"' => is_quoted = not is_quoted
      '#' if not is_quoted and not is_comment => {
        if not starts_comment(text.bytes[line_start..at], text.bytes[at + 1..]) { return at }
        is_comment = true
      }
      else => {}
    }
  }

  none
}

// Whether a `#` starts a comment, given what's before it on its line and what follows it.
fn starts_comment(before: [u8], after: [u8]) -> Bool {
  if before.all(byte => blanks.has(byte)) { return true }
  blanks.has(before[before.size - 1]) and after.first() is not some('0'..='9')
}

// A name, a keyword or a number, and where it starts. It's empty if something else came next.
pub data Word { text: Text, at: Size }

fn is_in_word(c: Char) -> Bool {
  if Int(c) >= 128 { return not c.is_space() and not c.is_unsafe_to_print() }
  c is 'a'..='z' | 'A'..='Z' | '0'..='9' | '_' | '-' | '+' | '.'
}

pub fn read_word(edit input: Scanner) -> Word {
  _ = input.skip_to_token()
  at = input.offset()
  Word { text: input.eat_chars_while(is_in_word), at }
}

pub fn eat_keyword(edit input: Scanner, keyword: Str) -> Bool {
  var ahead = input
  if read_word(edit ahead).text != keyword { return false }
  input = ahead
  true
}

fn expect_keyword(edit input: Scanner, keyword: Str) {
  word = read_word(edit input)
  if word.text != keyword { fail word.is_not("'{keyword}'", input) }
}

// Returns the error for finding this word where something else should be.
pub fn Word.is_not(self, expected: Str, input: Scanner) -> ParseError {
  found = if @text.is_empty() { "" } else { ", but found '{@text}'" }
  input.error_at(@at, "expected {expected}{found}")
}

pub fn read_name(edit input: Scanner, of: Str) -> Word {
  word = read_word(edit input)
  if word.text.is_empty() or keywords.has(word.text) { fail word.is_not("the name of {of}", input) }
  word
}

// Reads text in double quotes, if that comes next.
pub fn read_quoted(edit input: Scanner) -> Text? {
  if not input.eat_token("\"") { return none }
  text: Text = input.eat_chars_while(c => c != '"' and c != '\n')
  if not input.eat("\"") {
    fail input.error("expected a closing quote before the end of the line")
  }

  text
}

// `not` binds most tightly, then `and`, and then `or`.
pub fn read_condition(edit input: Scanner, declared: Questions) -> Condition {
  read_alternatives(edit input, declared, 0)
}

fn read_alternatives(edit input: Scanner, declared: Questions, depth: Int) -> Condition {
  var parts: List<Condition> = [read_conjunction(edit input, declared, depth)]
  while eat_keyword(edit input, "or") { parts.push(read_conjunction(edit input, declared, depth)) }
  if parts is [only] { only } else { any_of(parts) }
}

fn read_conjunction(edit input: Scanner, declared: Questions, depth: Int) -> Condition {
  var parts: List<Condition> = [read_operand(edit input, declared, depth)]
  while eat_keyword(edit input, "and") { parts.push(read_operand(edit input, declared, depth)) }
  if parts is [only] { only } else { all_of(parts) }
}

fn read_operand(edit input: Scanner, declared: Questions, depth: Int) -> Condition {
  if depth > max_nesting {
    fail input.error("this is nested more than {max_nesting} levels deep")
  }

  if eat_keyword(edit input, "always") { return all_of([]) }
  if eat_keyword(edit input, "not") {
    return read_operand(edit input, declared, depth + 1).negated()
  }

  if not input.eat_token("(") { return read_test(edit input, declared) }

  inner = read_alternatives(edit input, declared, depth + 1)
  input.expect_token(")")
  inner
}

// Reads a yes/no question by itself, or a question that's compared with a number.
fn read_test(edit input: Scanner, declared: Questions) -> Condition {
  word = read_name(edit input, "a question")
  name = word.text
  question = find_question(word, declared, input)
  kind = declared.list[question].kind
  operator = read_operator(edit input)
  if kind == :yes_no {
    if operator is none { return is_yes(question) }
    fail input.error_at(word.at, "'{name}' is a yes/no question: write '{name}' or 'not {name}'")
  }

  sign = operator
    else fail input.error_at(word.at, "'{name}' takes a number: compare it, as in '{name} > 0'")
  digits = read_word(edit input)
  threshold =
    read_number(digits.text) else fail digits.is_not("a number with {number_limits}", input)
  expect_no_separator(digits, kind, input)
  comparison(question, kind, sign, threshold)
}

// Many people write a thousand as 1.000, and a count has no use for three decimals.
pub fn expect_no_separator(number: Word, kind: Kind, input: Scanner) {
  (_, some(decimals)) = number.text.cut('.') else return
  if kind == :count and decimals.size == 3 and decimals.bytes.all(byte => byte.is_digit()) {
    advice = "write thousands without a separator"
    fail input.error_at(number.at, "'{number.text}' is ambiguous for a count: {advice}")
  }
}

fn find_question(name: Word, declared: Questions, input: Scanner) -> Size {
  declared.find(name.text)
    else fail input.error_at(name.at, "no question named '{name.text}' is declared above this line")
}

fn read_operator(edit input: Scanner) -> Operator? {
  for operator in Operator.all {
    if input.eat_token(operator.sign) { return operator }
  }

  none
}

// Reads what follows an assumption's colon. Its words aren't reserved, so a form is told from a
// question of the same name by what comes next.
pub fn read_assumed(edit input: Scanner, declared: Questions) -> Condition {
  var ahead = input
  first = read_word(edit ahead).text
  if first == "exactly" and eat_keyword(edit ahead, "one") {
    input = ahead
    return exactly_one_of(read_list(edit input, declared))
  }

  if first == "at" and eat_keyword(edit ahead, "most") {
    input = ahead
    expect_keyword(edit input, "one")
    return at_most_one_of(read_list(edit input, declared))
  }

  if first == "if" and (declared.find("if") is none or starts_condition(ahead)) {
    input = ahead
    premise = read_condition(edit input, declared)
    expect_keyword(edit input, "then")
    return if_then(premise, read_condition(edit input, declared))
  }

  read_condition(edit input, declared)
}

// Whether a condition comes next, and not the rest of one, a declaration or the end of the text.
fn starts_condition(input: Scanner) -> Bool {
  var ahead = input
  word = read_word(edit ahead).text
  match word[..] {
    "" => ahead.eat_token("(")
    "not" | "always" => true
    "assume" => read_word(edit ahead).text.is_empty() or not ahead.eat_token(":")
    else => not keywords.has(word)
  }
}

// Reads `of`, and then two or more different yes/no questions.
fn read_list(edit input: Scanner, declared: Questions) -> List<Size> {
  expect_keyword(edit input, "of")
  var listed = Set<Size>()
  loop {
    name = read_name(edit input, "a question")
    question = find_question(name, declared, input)
    if declared.list[question].kind != :yes_no {
      fail input.error_at(name.at, "'{name.text}' takes a number: list only yes/no questions")
    }

    if listed.has(question) {
      fail input.error_at(name.at, "'{name.text}' is listed twice")
    }

    listed.add(question)
    if input.eat_token(",") { continue }
    if listed.size >= 2 { return listed.keys() }
    fail input.error_at(name.at, "a list needs two or more questions, with commas between them")
  }
}
