// Reads a file of answers, with a line such as `seats = 24` for each.
import scan { Scanner }
import ./interview { Interview }
import ./questions { Answer, Kind, number_limits }
import ./rulebook { Rulebook }
import ./source { Source, blanks }
import ./thousands { expect_no_separator }
import ./words { read_name, read_word }

pub fn parse(take book: Rulebook, text: Str) -> Interview {
  source = Source.new(text)
  var input = source.scanner(), interview = Interview.new(book), listed = Set<Text>()
  while input.skip_to_token() is not none {
    name = read_name(edit input, "a question")
    if listed.has(name.text) {
      fail input.error_at(name.at, "'{name.text}' is listed twice")
    }

    listed.add(name.text)

    input.expect_token("=")
    declared = interview.book.questions
    answer = read_answer(edit input, declared.find(name.text).map(at => declared.list[at].kind))
    is_whole = is_at_line_end(edit input)
    interview.answer(name.text, answer) catch e {
      // The 1 of `1,000` isn't what the owner meant, so it's no contradiction of theirs.
      if is_whole or e is not :contradiction(_, _) { fail input.error_at(name.at, "{e}") }
    }

    if not is_whole { fail input.error("expected the end of the line") }
  }

  interview
}

// Returns none for a blank or a question mark, which leave the question unanswered. The kind is
// none for a question that the rules don't have.
fn read_answer(edit input: Scanner, kind: Kind?) -> Answer? {
  if is_at_line_end(edit input) or input.eat("?") { return none }
  word = read_word(edit input)
  answer = Answer.read(word.text) catch _ {
    fail word.is_not("yes, no, ? or a number with {number_limits}", input)
  }

  if kind is some(known) { expect_no_separator(word, known, input) }
  answer
}

fn is_at_line_end(edit input: Scanner) -> Bool {
  input.skip_while(blanks)
  input.peek() is none | some('\n' | '#')
}
