test "an interview closes its questions one answer at a time" {
  book = read_rules("""
    question serves_food: yes/no
    question seats: count
    permit restaurant
      rule dining: serves_food and seats > 10
    """)
  var interview = Interview.new(book)
  interview.answer("serves_food", :yes)
  expect assess(interview)[0].status == :undetermined
  expect assess(interview)[0].missing.map(question => question.name) == ["seats"]

  interview.answer("seats", :number(24))
  expect report(assess(interview))
    == "restaurant: required\n  rule dining applies, given serves_food = yes, seats = 24\n"

  interview.answer("serves_food", none)
  expect assess(interview)[0].status == :undetermined
}

test "a circle is described link by link" {
  _ = read_rules("permit a needs b permit b needs c permit c needs a") catch Circle(circle) {
    expect "{circle}" == "circular prerequisites: a needs b, which needs c, which needs a"
    return
  }

  expect false
}
