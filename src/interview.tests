import ./rule_file

fn new_interview() -> Interview {
  Interview.new(rule_file.parse("question food: yes/no question seats: count"))
}

test "an answer can be given, changed and taken back" {
  var interview = new_interview()
  interview.answer("seats", :number(12))
  interview.answer("seats", :number(30))
  expect interview.ranges() == [Range { low: 0, high: 1, guess: 0 }, Range.exactly(30)]
  interview.answer("seats", none)
  expect interview.ranges() == new_interview().ranges()
}

test "an answer that doesn't suit its question is refused" {
  var interview = new_interview()
  interview.answer("food", :yes)
  expect interview.answer("fod", :no) fails :unknown_question("fod")
  expect interview.answer("food", :number(0)) fails :wrong_kind("food", :yes_no)
  expect interview.answer("seats", each(Answer.no, :number(-1), :number(0.5))) fails :wrong_kind(
    "seats",
    :count,
  )
  expect interview.answers == [:yes, none]
}
