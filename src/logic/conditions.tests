test "negation swaps and with or, and turns each comparison around" {
  condition = all_of([at_least(0, 1), any_of([below(1, 20), at_least(2, 1)])])
  expect condition.negated() == any_of([below(0, 1), all_of([at_least(1, 20), below(2, 1)])])
  expect all_of([]).negated() == any_of([])
}

test "negating twice changes nothing" (condition: Condition) {
  expect condition.negated().negated() == condition
}

test "a threshold itself counts as reached" {
  comparison = Comparison { question: 0, threshold: 20, is_at_least: true }
  expect comparison.passes(20) and not comparison.passes(19)
}
