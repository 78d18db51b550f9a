// Reads the four forms of an assumption.
import scan { Scanner }
import ../assumptions { at_most_one_of, exactly_one_of, if_then }
import ../logic/conditions { Condition }
import ../questions { Questions }
import ./condition_syntax { find_question, read_condition }
import ./words { eat_keyword, expect_keyword, keywords, read_name, read_word }

// Reads what follows an assumption's colon. Its words aren't reserved, so a form is told from a
// question of the same name by what comes next.
pub fn read_assumed(edit input: Scanner, declared: Questions) -> Condition {
  var ahead = input
  first = read_word(edit ahead).text
  if first == "exactly" and eat_keyword(edit ahead, "one") {
    input = ahead
    return exactly_one_of(read_list(edit input, declared))
  }

  if first == "at" and eat_keyword(edit ahead, "most") {
    input = ahead
    expect_keyword(edit input, "one")
    return at_most_one_of(read_list(edit input, declared))
  }

  if first == "if" and (declared.find("if") is none or starts_condition(ahead)) {
    input = ahead
    premise = read_condition(edit input, declared)
    expect_keyword(edit input, "then")
    return if_then(premise, read_condition(edit input, declared))
  }

  read_condition(edit input, declared)
}

// Whether a condition comes next, and not the rest of one, a declaration or the end of the text.
fn starts_condition(input: Scanner) -> Bool {
  var ahead = input
  word = read_word(edit ahead).text
  match word[..] {
    "" => ahead.eat_token("(")
    "not" | "always" => true
    "assume" => read_word(edit ahead).text.is_empty() or not ahead.eat_token(":")
    else => not keywords.has(word)
  }
}

// Reads `of`, and then two or more different yes/no questions.
fn read_list(edit input: Scanner, declared: Questions) -> List<Size> {
  expect_keyword(edit input, "of")
  var listed = Set<Size>()
  loop {
    name = read_name(edit input, "a question")
    question = find_question(name, declared, input)
    if declared.list[question].kind != :yes_no {
      fail input.error_at(name.at, "'{name.text}' takes a number: list only yes/no questions")
    }

    if listed.has(question) {
      fail input.error_at(name.at, "'{name.text}' is listed twice")
    }

    listed.add(question)
    if input.eat_token(",") { continue }
    if listed.size >= 2 { return listed.keys() }
    fail input.error_at(name.at, "a list needs two or more questions, with commas between them")
  }
}
