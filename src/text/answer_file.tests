import ../helpers { mistake_in }
import ./rule_file

fn parsed(text: Str, assumed: Str = "") -> List<Answer?> {
  asked = "question food: yes/no question seats: count question area: number"
  parse(rule_file.parse("{asked} {assumed} permit p"), text).answers
}

test "answers may come in any order, with comments" {
  expect parsed("\u{FEFF}# Ann's café\r\narea = -1.5 # odd\r\n\r\nfood=no\nseats = 12")
    == [:no, :number(12), :number(-1.5)]
}

test "a question that's left out, left blank or marked ? is unanswered" {
  first = each("", "food =", "food = ?", "food = # ask Ann", "food = \r")
  expect parsed("{first}\nseats = 0") == [none, :number(0), none]
}

test "a mistake in the answers is reported where it is" {
  expect mistake_in(parsed, "food = yes\nfod = no") == "2:1: the rules have no question named 'fod'"
  expect mistake_in(parsed, "food = yes\nfood = no") == "2:1: 'food' is listed twice"
  expect mistake_in(parsed, "food = 0") == "1:1: the answer to 'food' has to be yes or no"
  expect mistake_in(parsed, "seats = 2.5")
    == "1:1: the answer to 'seats' has to be a whole number, 0 or more"
  expect mistake_in(parsed, "seats = 1,000") == "1:10: expected the end of the line"
  expect mistake_in(parsed, "food = yes?") == "1:11: expected the end of the line"
  expect mistake_in(parsed, "food = maybe").starts_with("1:8: expected yes, no, ? or a number")
  expect parsed(each("food", "= yes", "area = 0.0000001")) fails scan.ParseError { .. }
}

test "a comment or a blank ends with its line, however lines are broken" {
  line_break = each("\r", "\r\n", "\u{85}", "\u{2028}", "\u{2029}")
  text = "food = no # for now\nseats =\narea = 1".replace("\n", line_break)
  expect parsed(text) == [:no, none, :number(1)]
}

test "the first answer that can't hold with those above it is reported" {
  assumed = "assume size: area > 0 assume seated: if food then seats >= 20"
  expect mistake_in(text => parsed(text, assumed), "seats = 1\n  food = yes\narea = 0")
    == "2:3: there's no way to have food = yes, seats = 1, assuming seated"
  expect mistake_in(text => parsed(text, assumed), "area = 0\ntypo")
    == "1:1: there's no way to have area = 0, assuming size"
}

test "a mistyped answer isn't taken for a contradiction" {
  expect mistake_in(text => parsed(text, "assume big: seats > 500"), "seats = 1,000")
    == "1:10: expected the end of the line"
  expect mistake_in(parsed, "food = 1,000") == "1:1: the answer to 'food' has to be yes or no"
}

test "of several mistakes on a line, the value's comes first and stray text last" {
  expect mistake_in(parsed, "fod = maybe x").starts_with("1:7: expected yes, no, ? or a number")
  expect mistake_in(parsed, each("fod = 1.000 x", "fod = ? x"))
    == "1:1: the rules have no question named 'fod'"
  expect mistake_in(parsed, "seats = 1.500 x").starts_with("1:9: '1.500' is ambiguous for a count")
  expect mistake_in(parsed, "seats = 1.5 x").starts_with("1:1: the answer to 'seats' has to be")
  expect mistake_in(parsed, "seats = ? x") == "1:11: expected the end of the line"
}
