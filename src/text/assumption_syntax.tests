import scan { ParseError }
import ../helpers { mistake_in }
import ../logic/conditions { all_of, any_of, at_least, below }
import ../questions { Question, is_yes }
import ./source { Source }

// Reads an assumption on the count seats, which is question 0, and these yes/no questions. Returns
// it with the text that's left.
fn assumed(text: Str, names: Str = "a b c") -> (Condition, Text) {
  var declared = Questions.new()
  _ = declared.add(Question { name: "seats", kind: :count })
  for name in names.words() { _ = declared.add(Question { name, kind: :yes_no }) }

  source = Source.new(text)
  var input = source.scanner()
  condition = read_assumed(edit input, declared)
  (condition, input.rest.trim())
}

test "an assumption has one of four forms" {
  expect assumed("exactly one of c, a,b") == (exactly_one_of([3, 1, 2]), "")
  expect assumed("at most # of these\n one of a, b permit p")
    == (at_most_one_of([1, 2]), "permit p")
  expect assumed("if a or b then c and seats > 5")
    == (if_then(any_of([is_yes(1), is_yes(2)]), all_of([is_yes(3), at_least(0, 6)])), "")
  expect assumed("seats > 0") == (at_least(0, 1), "")
}

test "a mistake in an assumption is named" {
  expect mistake_in(assumed, "exactly one of a b")
    == "1:16: a list needs two or more questions, with commas between them"
  expect mistake_in(assumed, "exactly one of a, b, a") == "1:22: 'a' is listed twice"
  expect mistake_in(assumed, "at most one of a, seats")
    == "1:19: 'seats' takes a number: list only yes/no questions"
  expect mistake_in(assumed, "at most one of a, d")
    == "1:19: no question named 'd' is declared above this line"
  expect mistake_in(assumed, "exactly one of a, not b")
    == "1:19: expected the name of a question, but found 'not'"
  expect mistake_in(assumed, "exactly one of a, b,") == "1:21: expected the name of a question"
  expect mistake_in(assumed, "exactly one a, b") == "1:13: expected 'of', but found 'a'"
  expect mistake_in(assumed, "at most two of a, b") == "1:9: expected 'one', but found 'two'"
  expect mistake_in(assumed, "if a b") == "1:6: expected 'then', but found 'b'"
  expect mistake_in(assumed, "if") == "1:3: expected the name of a question"
}

test "the forms don't nest" {
  inner = each("exactly one of a, b", "at most one of a, b", "if a then b")
  outer = each("if c then _", "if _ then c", "(_)", "not _", "c and _")
  expect assumed(outer.replace("_", inner)) fails ParseError { .. }
}

test "the words of the forms can be questions in them" {
  names = "if then assume exactly at one of"
  expect assumed("if if then then", names) == (if_then(is_yes(1), is_yes(2)), "")
  expect assumed("if assume then if", names) == (if_then(is_yes(3), is_yes(1)), "")
  expect assumed("if (then) then at", names) == (if_then(is_yes(2), is_yes(5)), "")
  expect assumed("if not if then at", names) == (if_then(below(1, 1), is_yes(5)), "")
  expect assumed("exactly one of of, one", names) == (exactly_one_of([7, 6]), "")
  expect assumed("if or then", names) == (any_of([is_yes(1), is_yes(2)]), "")

  (name, question) = each(("if", 1), ("exactly", 4), ("at", 5))
  rest = each("", "permit p", "question q: count", "assume then: if")
  expect assumed("{name} {rest}", names) == (is_yes(Size(question)), "{rest}")
}
