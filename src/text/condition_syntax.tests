import scan { ParseError }
import ../helpers { mistake_in }
import ../logic/conditions { at_least, below }
import ../questions { Question }
import ./source { Source }

// Reads a condition on the yes/no questions a, b and order, and the count seats.
fn parsed(text: Str) -> Condition {
  var declared = Questions.new()
  for name in ["a", "b", "order"] { _ = declared.add(Question { name, kind: :yes_no }) }
  _ = declared.add(Question { name: "seats", kind: :count })

  source = Source.new(text)
  var input = source.scanner()
  condition = read_condition(edit input, declared)
  input.expect_end()
  condition
}

test "not binds most tightly, then and, then or" {
  expect parsed("a or not b and order")
    == any_of([at_least(0, 1), all_of([below(1, 1), at_least(2, 1)])])
  expect parsed("not (a or b) and order")
    == all_of([all_of([below(0, 1), below(1, 1)]), at_least(2, 1)])
  expect parsed("not seats > 5") == below(3, 6)
  expect parsed("always") == all_of([])
}

test "each sign has its own meaning" {
  expect parsed("seats < 5") == below(3, 5) and parsed("seats<=5") == below(3, 6)
  expect parsed("seats > 5") == at_least(3, 6) and parsed("seats>=5") == at_least(3, 5)
  expect parsed("seats = 5") == all_of([at_least(3, 5), below(3, 6)])
  expect parsed("seats != 5") == any_of([below(3, 5), at_least(3, 6)])
}

test "a condition may have line breaks and comments" {
  expect parsed("a # or order\r\n  and b") == parsed("a and b")
}

test "a mistake in a condition is named" {
  expect mistake_in(parsed, "a and") == "1:6: expected the name of a question"
  expect mistake_in(parsed, "a and or b") == "1:7: expected the name of a question, but found 'or'"
  expect mistake_in(parsed, "a or c") == "1:6: no question named 'c' is declared above this line"
  expect mistake_in(parsed, "a = no") == "1:1: 'a' is a yes/no question: write 'a' or 'not a'"
  expect mistake_in(parsed, "seats") == "1:1: 'seats' takes a number: compare it, as in 'seats > 0'"
  expect mistake_in(parsed, "seats > 0.1234567")
    == "1:9: expected a number with at most 12 digits before the point and 6 after it, "
      + "but found '0.1234567'"
  expect parsed(each("(a", "a order", "seats > 1,000", "1 < seats")) fails ParseError { .. }
}

test "deep nesting is refused before it can fill the stack" {
  expect parsed("(".repeat(200) + "a" + ")".repeat(200)) == parsed("a")
  expect mistake_in(parsed, each("(", "not ").repeat(100_000))
    .ends_with("more than 200 levels deep")
}
