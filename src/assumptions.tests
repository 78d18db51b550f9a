test "a list is met by just the answers that have the right number of yeses" {
  size = each(2..10)
  questions: List<Size> = List.filled_by(size, at => at)
  for bits in 0..(1 << size) {
    case = questions.map(at => (bits >> at) & 1)
    expect at_most_one_of(questions).is_met(case) == (case.sum() <= 1)
    expect exactly_one_of(questions).is_met(case) == (case.sum() == 1)
  }
}

test "an if is only broken when its premise holds and its consequence doesn't" {
  case = [each(0, 1), each(0, 1)]
  expect if_then(is_yes(0), is_yes(1)).is_met(case) == (case != [1, 0])
}
