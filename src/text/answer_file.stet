// Reads a file of answers, with a line such as `seats = 24` for each.
import scan { Scanner }
import ../interview { AnswerError, Interview }
import ../questions { Answer, Questions, number_limits }
import ../rulebook { Rulebook }
import ./source { Source, blanks }
import ./thousands { expect_no_separator }
import ./words { Word, read_name, read_word }

pub fn parse(take book: Rulebook, text: Str) -> Interview {
  source = Source.new(text)
  var input = source.scanner(), interview = Interview.new(book), listed = Set<Text>()
  while input.skip_to_token() is not none {
    name = read_name(edit input, "a question")
    if listed.has(name.text) {
      fail input.error_at(name.at, "'{name.text}' is listed twice")
    }

    listed.add(name.text)

    // The whole line is checked before its answer is weighed against the others. The 1 of `1,000`
    // isn't what the owner meant, so it's no contradiction of theirs.
    input.expect_token("=")
    value = read_value(edit input)
    expect_to_suit(name, value, interview.book.questions, input)
    if not is_at_line_end(edit input) { fail input.error("expected the end of the line") }
    interview.answer(name.text, value?.answer) catch e { fail refusal(e, name, input) }
  }

  interview
}

// An answer, and how it was written.
data Value { answer: Answer, word: Word }

// Returns none for a blank or a question mark, which leave the question unanswered.
fn read_value(edit input: Scanner) -> Value? {
  if is_at_line_end(edit input) or input.eat("?") { return none }
  word = read_word(edit input)
  answer = Answer.read(word.text) catch _ {
    fail word.is_not("yes, no, ? or a number with {number_limits}", input)
  }

  Value { answer, word }
}

// Refuses a name that isn't a question's, and a value that the question can't take.
fn expect_to_suit(name: Word, value: Value?, declared: Questions, input: Scanner) {
  at = declared.find(name.text) else fail refusal(:unknown_question(name.text), name, input)
  kind = declared.list[at].kind
  given = value else return
  expect_no_separator(given.word, kind, input)
  if kind.encode(given.answer) is none { fail refusal(:wrong_kind(name.text, kind), name, input) }
}

fn refusal(error: AnswerError, name: Word, input: Scanner) -> scan.ParseError {
  input.error_at(name.at, "{error}")
}

fn is_at_line_end(edit input: Scanner) -> Bool {
  input.skip_while(blanks)
  input.peek() is none | some('\n' | '#')
}
