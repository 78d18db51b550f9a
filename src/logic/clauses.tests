import random

fn plainly_meets(values: [Bool], clauses: [Clause]) -> Bool {
  clauses.all(clause => clause.any(literal => values[literal.variable] == literal.value))
}

test "the solver agrees with trying every assignment" (seed: u64) {
  // Around 35 clauses of three literals is where eight variables stop being enough.
  var rng = random.new(seed), clauses = List<Clause>()
  for _ in 0..rng.below(60) {
    size = if rng.below(10) == 0 { 1 + rng.below(5) } else { 3 }
    clauses.push(List.filled_by(size, _ => Literal {
      variable: rng.below(8),
      value: rng.below(2) == 0,
    }))
  }

  if solve(clauses, List.filled_by(8, _ => rng.below(2) == 0)) is some(values) {
    expect plainly_meets(values, clauses)
  } else {
    for bits in 0..256 {
      expect not plainly_meets(List.filled_by(8, at => ((bits >> at) & 1) == 1), clauses)
    }
  }
}

test "clauses that were built around a solution are solved" (seed: u64) {
  // This many take conflicts at many levels, and some of the clauses repeat a literal.
  var rng = random.new(seed), clauses = List<Clause>()
  solution = List.filled_by(40, _ => rng.below(2) == 0)
  while clauses.size < 220 {
    size = if rng.below(5) == 0 { 1 + rng.below(12) } else { 3 }
    clause =
      List.filled_by(size, _ => Literal { variable: rng.below(40), value: rng.below(2) == 0 })
    if plainly_meets(solution, [clause]) { clauses.push(clause) }
  }

  expect solve(clauses, List.filled(40, false)) is some(values) and plainly_meets(values, clauses)
}

test "guesses that meet the clauses are kept, and an empty clause can't be met" {
  expect solve([[Literal { variable: 1, value: true }]], [false, true, true]) == [false, true, true]
  expect solve([], []) == []
  expect solve([[]], [true]) is none
}

// Whether each pigeon can have a hole to itself.
fn can_house(pigeons: Size, holes: Size) -> Bool {
  var clauses = List<Clause>()
  for pigeon in 0..pigeons {
    places = List.filled_by(holes, hole => Literal { variable: pigeon * holes + hole, value: true })
    clauses.push(places)
    for other in 0..pigeon {
      for hole, place in places {
        clauses.push([place.negated(), Literal { variable: other * holes + hole, value: false }])
      }
    }
  }

  solve(clauses, List.filled(pigeons * holes, false)) is not none
}

test "a problem that takes many conflicts is solved" {
  expect can_house(6, 6) and not can_house(6, 5)
}
