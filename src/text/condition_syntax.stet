// Reads a condition.
import scan { Scanner }
import ../logic/conditions { Condition, all_of, any_of }
import ../questions { Operator, Questions, comparison, is_yes, number_limits, read_number }
import ./thousands { expect_no_separator }
import ./words { Word, eat_keyword, read_name, read_word }

// Only the stack limits how deeply parentheses and `not` can nest.
const max_nesting = 200

// `not` binds most tightly, then `and`, and then `or`.
pub fn read_condition(edit input: Scanner, declared: Questions) -> Condition {
  read_alternatives(edit input, declared, 0)
}

fn read_alternatives(edit input: Scanner, declared: Questions, depth: Int) -> Condition {
  var parts: List<Condition> = [read_conjunction(edit input, declared, depth)]
  while eat_keyword(edit input, "or") { parts.push(read_conjunction(edit input, declared, depth)) }
  if parts is [only] { only } else { any_of(parts) }
}

fn read_conjunction(edit input: Scanner, declared: Questions, depth: Int) -> Condition {
  var parts: List<Condition> = [read_operand(edit input, declared, depth)]
  while eat_keyword(edit input, "and") { parts.push(read_operand(edit input, declared, depth)) }
  if parts is [only] { only } else { all_of(parts) }
}

fn read_operand(edit input: Scanner, declared: Questions, depth: Int) -> Condition {
  if depth > max_nesting {
    fail input.error("this is nested more than {max_nesting} levels deep")
  }

  if eat_keyword(edit input, "always") { return all_of([]) }
  if eat_keyword(edit input, "not") {
    return read_operand(edit input, declared, depth + 1).negated()
  }

  if not input.eat_token("(") { return read_test(edit input, declared) }

  inner = read_alternatives(edit input, declared, depth + 1)
  input.expect_token(")")
  inner
}

// Reads a yes/no question by itself, or a question that's compared with a number.
fn read_test(edit input: Scanner, declared: Questions) -> Condition {
  word = read_name(edit input, "a question")
  name = word.text
  question = find_question(word, declared, input)
  kind = declared.list[question].kind
  operator = read_operator(edit input)
  if kind == :yes_no {
    if operator is none { return is_yes(question) }
    fail input.error_at(word.at, "'{name}' is a yes/no question: write '{name}' or 'not {name}'")
  }

  sign = operator
    else fail input.error_at(word.at, "'{name}' takes a number: compare it, as in '{name} > 0'")
  digits = read_word(edit input)
  threshold =
    read_number(digits.text) else fail digits.is_not("a number with {number_limits}", input)
  expect_no_separator(digits, kind, input)
  comparison(question, kind, sign, threshold)
}

pub fn find_question(name: Word, declared: Questions, input: Scanner) -> Size {
  declared.find(name.text)
    else fail input.error_at(name.at, "no question named '{name.text}' is declared above this line")
}

fn read_operator(edit input: Scanner) -> Operator? {
  for operator in Operator.all {
    if input.eat_token(operator.sign) { return operator }
  }

  none
}
