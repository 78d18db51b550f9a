import ./logic/samples { open }
import ./text/rule_file

fn new_interview() -> Interview {
  Interview.new(rule_file.parse("question food: yes/no question seats: count permit p"))
}

test "an answer can be given, changed and taken back" {
  var interview = new_interview()
  interview.answer("seats", :number(12))
  interview.answer("seats", :number(30))
  expect interview.setting().known == [open, Range.exactly(30)]
  interview.answer("seats", none)
  expect interview.setting().known == new_interview().setting().known
}

test "an answer that doesn't suit its question is refused" {
  var interview = new_interview()
  interview.answer("food", :yes)
  expect interview.answer("fod", :no) fails :unknown_question("fod")
  expect interview.answer("food", :number(0)) fails :wrong_kind("food", :yes_no)
  expect interview.answer("seats", each(Answer.no, :number(-1), :number(0.5))) fails :wrong_kind(
    "seats",
    :count,
  )
  expect interview.answers == [:yes, none]
}

fn bar_interview() -> Interview {
  Interview.new(rule_file.parse("""
    question spirits: yes/no question alcohol: yes/no question seats: count question area: number
    assume seated: if alcohol then seats >= 20
    assume size: area > 0
    assume drinks: if spirits then alcohol
    permit p
    """))
}

test "an answer that contradicts the assumptions is refused, and the earlier ones are kept" {
  var interview = bar_interview()
  interview.answer("seats", :number(12))
  interview.answer("area", :number(80))
  expect interview.answer("spirits", :yes) fails :contradiction(
    [CitedAnswer { question: "spirits", answer: :yes }, CitedAnswer { question: "seats", .. }],
    ["seated", "drinks"],
  )
  expect interview.answer("area", :number(0)) fails :contradiction([_], ["size"])
  expect interview.answers == [none, none, :number(12), :number(80)]
  interview.answer("spirits", :no)
}

test "an answer that replaces another is judged without it" {
  var interview = bar_interview()
  interview.answer("alcohol", :no)
  interview.answer("alcohol", :yes)
  interview.answer("spirits", :yes)
  expect interview.answer("alcohol", :no) fails :contradiction([_, _], ["drinks"])
  interview.answer("spirits", none)
  interview.answer("alcohol", :no)
  expect interview.answers == [none, :no, none, none]
}
