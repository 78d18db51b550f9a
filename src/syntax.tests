import ./conditions { at_least, below }
import ./helpers { mistake_in }
import ./questions { Question }

// Reads a condition on the yes/no questions a, b and order, and the count seats.
fn parsed(text: Str) -> Condition {
  var declared = Questions.new()
  for name in ["a", "b", "order"] { _ = declared.add(Question { name, kind: :yes_no }) }
  _ = declared.add(Question { name: "seats", kind: :count })

  var input = scanner(text)
  condition = read_condition(edit input, declared)
  input.expect_end()
  condition
}

test "not binds most tightly, then and, then or" {
  expect parsed("a or not b and order")
    == any_of([at_least(0, 1), all_of([below(1, 1), at_least(2, 1)])])
  expect parsed("not (a or b) and order")
    == all_of([all_of([below(0, 1), below(1, 1)]), at_least(2, 1)])
  expect parsed("not seats > 5") == below(3, 6)
  expect parsed("always") == all_of([])
}

test "each sign has its own meaning" {
  expect parsed("seats < 5") == below(3, 5) and parsed("seats<=5") == below(3, 6)
  expect parsed("seats > 5") == at_least(3, 6) and parsed("seats>=5") == at_least(3, 5)
  expect parsed("seats = 5") == all_of([at_least(3, 5), below(3, 6)])
  expect parsed("seats != 5") == any_of([below(3, 5), at_least(3, 6)])
}

test "a condition may have line breaks and comments" {
  expect parsed("a # or order\r\n  and b") == parsed("a and b")
}

test "a mistake in a condition is named" {
  expect mistake_in(parsed, "a and") == "1:6: expected the name of a question"
  expect mistake_in(parsed, "a and or b") == "1:7: expected the name of a question, but found 'or'"
  expect mistake_in(parsed, "a or c") == "1:6: no question named 'c' is declared above this line"
  expect mistake_in(parsed, "a = no") == "1:1: 'a' is a yes/no question: write 'a' or 'not a'"
  expect mistake_in(parsed, "seats") == "1:1: 'seats' takes a number: compare it, as in 'seats > 0'"
  expect mistake_in(parsed, "seats > 0.1234567")
    == "1:9: expected a number with at most 12 digits before the point and 6 after it, "
      + "but found '0.1234567'"
  expect parsed(each("(a", "a order", "seats > 1,000", "1 < seats")) fails ParseError { .. }
}

test "deep nesting is refused before it can fill the stack" {
  expect parsed("(".repeat(200) + "a" + ")".repeat(200)) == parsed("a")
  expect mistake_in(parsed, each("(", "not ").repeat(100_000))
    .ends_with("more than 200 levels deep")
}

test "quoted text ends on its own line" {
  var input = scanner("\u{FEFF} \"Café # 1\" \"open\nend\"")
  expect read_quoted(edit input) == "Café # 1"
  expect read_quoted(edit input) fails ParseError { line: 1, .. }
}

// Reads an assumption on the count seats, which is question 0, and these yes/no questions. Returns
// it with the text that's left.
fn assumed(text: Str, names: Str = "a b c") -> (Condition, Text) {
  var declared = Questions.new()
  _ = declared.add(Question { name: "seats", kind: :count })
  for name in names.words() { _ = declared.add(Question { name, kind: :yes_no }) }

  var input = scanner(text)
  condition = read_assumed(edit input, declared)
  (condition, input.rest.trim())
}

test "an assumption has one of four forms" {
  expect assumed("exactly one of c, a,b") == (exactly_one_of([3, 1, 2]), "")
  expect assumed("at most # of these\n one of a, b permit p")
    == (at_most_one_of([1, 2]), "permit p")
  expect assumed("if a or b then c and seats > 5")
    == (if_then(any_of([is_yes(1), is_yes(2)]), all_of([is_yes(3), at_least(0, 6)])), "")
  expect assumed("seats > 0") == (at_least(0, 1), "")
}

test "a mistake in an assumption is named" {
  expect mistake_in(assumed, "exactly one of a b")
    == "1:16: a list needs two or more questions, with commas between them"
  expect mistake_in(assumed, "exactly one of a, b, a") == "1:22: 'a' is listed twice"
  expect mistake_in(assumed, "at most one of a, seats")
    == "1:19: 'seats' takes a number: list only yes/no questions"
  expect mistake_in(assumed, "at most one of a, d")
    == "1:19: no question named 'd' is declared above this line"
  expect mistake_in(assumed, "exactly one of a, not b")
    == "1:19: expected the name of a question, but found 'not'"
  expect mistake_in(assumed, "exactly one of a, b,") == "1:21: expected the name of a question"
  expect mistake_in(assumed, "exactly one a, b") == "1:13: expected 'of', but found 'a'"
  expect mistake_in(assumed, "at most two of a, b") == "1:9: expected 'one', but found 'two'"
  expect mistake_in(assumed, "if a b") == "1:6: expected 'then', but found 'b'"
  expect mistake_in(assumed, "if") == "1:3: expected the name of a question"
}

test "the forms don't nest" {
  inner = each("exactly one of a, b", "at most one of a, b", "if a then b")
  outer = each("if c then _", "if _ then c", "(_)", "not _", "c and _")
  expect assumed(outer.replace("_", inner)) fails ParseError { .. }
}

test "the words of the forms can be questions in them" {
  names = "if then assume exactly at one of"
  expect assumed("if if then then", names) == (if_then(is_yes(1), is_yes(2)), "")
  expect assumed("if assume then if", names) == (if_then(is_yes(3), is_yes(1)), "")
  expect assumed("if (then) then at", names) == (if_then(is_yes(2), is_yes(5)), "")
  expect assumed("if not if then at", names) == (if_then(below(1, 1), is_yes(5)), "")
  expect assumed("exactly one of of, one", names) == (exactly_one_of([7, 6]), "")
  expect assumed("if or then", names) == (any_of([is_yes(1), is_yes(2)]), "")

  (name, question) = each(("if", 1), ("exactly", 4), ("at", 5))
  rest = each("", "permit p", "question q: count", "assume then: if")
  expect assumed("{name} {rest}", names) == (is_yes(Size(question)), "{rest}")
}
