import ./rule_file

fn answers_in(text: Str, assumed: Str = "") -> List<Answer?> {
  asked = "question food: yes/no question seats: count question area: number"
  parse(rule_file.parse("{asked} {assumed} permit p"), text).answers
}

fn mistake_in(text: Str, assumed: Str = "") -> Text {
  _ = answers_in(text, assumed) catch scan.ParseError(e) {
    return "{e.line}:{e.column}: {e.message}"
  }

  "none"
}

test "answers may come in any order, with comments" {
  expect answers_in("\u{FEFF}# Ann's café\r\narea = -1.5 # odd\r\n\r\nfood=no\nseats = 12")
    == [:no, :number(12), :number(-1.5)]
}

test "a question that's left out, left blank or marked ? is unanswered" {
  first = each("", "food =", "food = ?", "food = # ask Ann", "food = \r")
  expect answers_in("{first}\nseats = 0") == [none, :number(0), none]
}

test "a mistake in the answers is reported where it is" {
  expect mistake_in("food = yes\nfod = no") == "2:1: the rules have no question named 'fod'"
  expect mistake_in("food = yes\nfood = no") == "2:1: 'food' is listed twice"
  expect mistake_in("food = 0") == "1:1: the answer to 'food' has to be yes or no"
  expect mistake_in("seats = 2.5")
    == "1:1: the answer to 'seats' has to be a whole number, 0 or more"
  expect mistake_in("seats = 1,000") == "1:10: expected the end of the line"
  expect mistake_in("food = yes?") == "1:11: expected the end of the line"
  expect mistake_in("food = maybe").starts_with("1:8: expected yes, no, ? or a number")
  expect answers_in(each("food", "= yes", "area = 0.0000001")) fails scan.ParseError { .. }
}

test "a comment or a blank ends with its line, however lines are broken" {
  line_break = each("\r", "\r\n", "\u{85}", "\u{2028}", "\u{2029}")
  text = "food = no # for now\nseats =\narea = 1".replace("\n", line_break)
  expect answers_in(text) == [:no, none, :number(1)]
}

test "the first answer that can't hold with those above it is reported" {
  assumed = "assume size: area > 0 assume seated: if food then seats >= 20"
  expect mistake_in("seats = 1\n  food = yes\narea = 0", assumed)
    == "2:3: there's no way to have food = yes, seats = 1, assuming seated"
  expect mistake_in("area = 0\ntypo", assumed)
    == "1:1: there's no way to have area = 0, assuming size"
}

test "a mistyped answer isn't taken for a contradiction" {
  expect mistake_in("seats = 1,000", "assume big: seats > 500")
    == "1:10: expected the end of the line"
  expect mistake_in("food = 1,000") == "1:1: the answer to 'food' has to be yes or no"
}
