test "answers are read exactly, or not at all" {
  expect Answer.read("yes") == :yes and Answer.read("no") == :no
  expect Answer.read("-12.50") == :number(-12.5) and Answer.read("1e3") == :number(1000)
  expect Answer.read(each("0.1000000", "0000000000000.1")) == :number(0.1)
  expect Answer.read("999999999999.999999") == :number(999_999_999_999.999999)
  wrong = each("", "maybe", "1,000", "1e-7", "0.0000001", "1000000000000", "-")
  expect Answer.read(wrong) fails NotAnAnswer { .. }
}

test "an answer prints as it's read" (answer: Answer) { expect Answer.read("{answer}") == answer }

test "each kind of question takes only its own kind of answer" {
  expect Kind.yes_no.encode(:number(1)) is none
  expect each(Kind.count, Kind.number).encode(each(Answer.yes, Answer.no)) is none
  expect Kind.count.encode(:number(each(-1, 2.5))) is none
  expect Kind.count.encode(:number(0)) == 0 and Kind.count.encode(:number(12)) == 12
  expect Kind.number.encode(:number(-2.5)) == -2_500_000
}

test "a count is compared with a threshold that falls between two counts" {
  expect comparison(0, :count, each(:more, :at_least), 2.5) == at_least(0, 3)
  expect comparison(0, :count, each(:less, :at_most), 2.5) == below(0, 3)
  expect comparison(0, :count, :more, 2) == at_least(0, 3)
  expect comparison(0, :count, :at_least, 2) == at_least(0, 2)
}

test "a question is found by its exact name, which no other can take" {
  var declared = Questions.new()
  for name in ["seats", "Seats", "seat"] { expect declared.add(Question { name, kind: :count }) }
  expect not declared.add(Question { name: "Seats", kind: :yes_no })
  expect declared.list.size == 3 and declared.list[1].kind == :count
  expect ["seats", "Seats", "seat", "SEATS", ""].map(name => declared.find(name))
    == [0, 1, 2, none, none]
}

test "the largest and smallest answers are taken" {
  expect Kind.count.encode(:number(999_999_999_999)) == Kind.count.highest
  expect Kind.number.encode(:number(999_999_999_999.999999)) == Kind.number.highest
  expect Kind.number.encode(:number(-999_999_999_999.999999)) == Kind.number.lowest
}
