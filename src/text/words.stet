// Reads names, keywords and quoted text.
import scan { ParseError, Scanner }

pub const keywords: List<Text> = [
  "question", "permit", "needs", "rule", "and", "or", "not", "always",
]

// A name, a keyword or a number, and where it starts. It's empty if something else came next.
pub data Word { text: Text, at: Size }

fn is_in_word(c: Char) -> Bool {
  if Int(c) >= 128 { return not c.is_space() and not c.is_unsafe_to_print() }
  c is 'a'..='z' | 'A'..='Z' | '0'..='9' | '_' | '-' | '+' | '.'
}

pub fn read_word(edit input: Scanner) -> Word {
  _ = input.skip_to_token()
  at = input.offset()
  Word { text: input.eat_chars_while(is_in_word), at }
}

pub fn eat_keyword(edit input: Scanner, keyword: Str) -> Bool {
  var ahead = input
  if read_word(edit ahead).text != keyword { return false }
  input = ahead
  true
}

pub fn expect_keyword(edit input: Scanner, keyword: Str) {
  word = read_word(edit input)
  if word.text != keyword { fail word.is_not("'{keyword}'", input) }
}

// Returns the error for finding this word where something else should be.
pub fn Word.is_not(self, expected: Str, input: Scanner) -> ParseError {
  found = if @text.is_empty() { "" } else { ", but found '{@text}'" }
  input.error_at(@at, "expected {expected}{found}")
}

pub fn read_name(edit input: Scanner, of: Str) -> Word {
  word = read_word(edit input)
  if word.text.is_empty() or keywords.has(word.text) { fail word.is_not("the name of {of}", input) }
  word
}

// Reads text in double quotes, if that comes next.
pub fn read_quoted(edit input: Scanner) -> Text? {
  if not input.eat_token("\"") { return none }
  text: Text = input.eat_chars_while(c => c != '"' and c != '\n')
  if not input.eat("\"") {
    fail input.error("expected a closing quote before the end of the line")
  }

  text
}
