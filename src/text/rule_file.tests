import ../assumptions { Clash }
import ../helpers { mistake_in }
import ../logic/conditions { all_of, at_least }
import ../rulebook { Circle }

const cafe = """
  # Rules for a café.
  question food: yes/no "Will you serve food?"
  question tables: count
  question größe: number

  permit sidewalk "Sidewalk café permit"
    needs food_service, business
    rule 12.4-b: tables > 0
      and food

  permit food_service
    rule serving: food
    needs business

  permit business
  """

test "a file declares questions, and permits with their prerequisites and rules" {
  book = parse(each(cafe, "\u{FEFF}" + cafe.replace("\n", "\r\n")))
  expect book.questions.list == [
    Question { name: "food", kind: :yes_no, wording: "Will you serve food?" },
    Question { name: "tables", kind: :count },
    Question { name: "größe", kind: :number },
  ]
  expect book.permits == [
    Permit { name: "business" },
    Permit { name: "food_service", prerequisites: [0] },
    Permit { name: "sidewalk", title: "Sidewalk café permit", prerequisites: [1, 0] },
  ]
  expect book.rules == [
    Rule { name: "12.4-b", permit: 2, condition: all_of([at_least(1, 1), at_least(0, 1)]) },
    Rule { name: "serving", permit: 1, condition: at_least(0, 1) },
  ]
}

test "a file with no permit is refused, after any other mistake and ahead of a clash" {
  expect mistake_in(parse, each("", "# Nothing yet", "assume x: not always"))
    == "1:1: these rules declare no permit"
  expect mistake_in(parse, "# permit p\n  rule r: always") == "2:3: 'rule' has to follow a permit"
}

test "a mistake in a declaration is reported where it is" {
  expect mistake_in(parse, "question a: count\nquestion a: number")
    == "2:10: there's already a question named 'a'"
  expect mistake_in(parse, "permit p\npermit p") == "2:8: there's already a permit named 'p'"
  expect mistake_in(parse, "permit p rule r: always\npermit q rule r: always")
    == "2:15: there's already a rule named 'r'"
  expect mistake_in(parse, "permit p\n  needs q") == "2:9: no permit named 'q' is declared"
  expect mistake_in(parse, "question a: text")
    == "1:13: expected 'yes/no', 'count' or 'number', but found 'text'"
  expect mistake_in(parse, "permit p\nquestion a: yes/no\nrule r: a")
    == "3:1: 'rule' has to follow a permit"
  expect mistake_in(parse, "question a: yes/no\npermit p rule r: a a")
    == "2:20: expected 'question', 'assume', 'permit', 'needs' or 'rule', but found 'a'"
}

test "names that only look alike are different names" {
  twin = each("Caf\u{E9}", "cafe\u{301}", "caf\u{200D}\u{E9}")
  expect parse("permit caf\u{E9} permit {twin}").permits.size == 2
  expect mistake_in(parse, "permit caf\u{E9} needs {twin}")
    == "1:19: no permit named '{twin}' is declared"
}

test "circular prerequisites are a fault, even if no rule calls for those permits" {
  expect parse("permit a needs b permit b needs a") fails Circle { permits: ["a", "b"] }
}

test "a damaged file is read or refused, without a panic" (position: u16, new_byte: u8?) {
  var bytes = copy cafe.bytes
  at = Int(position) % bytes.size
  if new_byte is some(byte) { bytes[at] = byte } else { bytes.truncate(at) }
  _ = parse(bytes.utf8_lossy()) catch _ { return }
}

test "a comment ends with its line, however lines are broken" {
  line_break = each("\r", "\r\n", "\u{85}", "\u{2028}", "\u{2029}")
  expect parse(cafe.replace("\n", line_break)).rules == parse(cafe).rules
  expect mistake_in(parse, "permit p # note{line_break}  needs q")
    == "2:9: no permit named 'q' is declared"
}

test "an assumption goes wherever a question may, below the questions that it uses" {
  book = parse("""
    question a: yes/no assume a: a
    permit p needs q assume p: always
    permit q rule r: a assume last: a
    """)
  expect book.assumptions.map(it => it.name) == ["a", "p", "last"]
  expect mistake_in(parse, "assume x: a question a: yes/no")
    == "1:11: no question named 'a' is declared above this line"
  expect mistake_in(parse, "permit p assume x: always\nrule r: always")
    == "2:1: 'rule' has to follow a permit"
  expect mistake_in(parse, "assume: always") == "1:7: expected the name of an assumption"
}

test "an assumption can't share its name with a rule or another assumption" {
  expect mistake_in(parse, "assume x: always\nassume x: always")
    == "2:8: there's already an assumption named 'x'"
  expect mistake_in(parse, "permit p rule x: always\nassume x: always")
    == "2:8: there's already a rule named 'x'"
  expect mistake_in(parse, "assume x: always\npermit p rule x: always")
    == "2:15: there's already an assumption named 'x'"
}

test "assumptions that can't all hold are a fault, which names none to spare" {
  asked = "question a: yes/no question b: yes/no question n: count permit p"
  expect parse(
    "{asked} assume z: a assume idle: n > 3 assume y: if a then b assume x: not b"
  ) fails Clash { assumptions: ["z", "y", "x"] }
  impossible = each("n < 0", "n > 1 and n < 2", "not always")
  expect parse("{asked} assume idle: a assume x: {impossible}") fails Clash { assumptions: ["x"] }
  expect parse("permit p needs p assume x: not always") fails Circle { .. }
}
