// Turns conditions into clauses, with a variable for each threshold and each "and" or "or".
import ./clauses { Clause, Literal, meets_all }
import ./conditions { Condition, at_least, holds }

pub type Encoding {
  meanings: List<Condition>,  // What it means for each variable to be true.
  clauses: List<Clause>,
  pub readonly thresholds: Map<(Size, Int), Size>,  // The variable for each question and threshold.
}
  claim every key, variable in @thresholds {
    variable < @meanings.size and @meanings[variable] == at_least(key.0, key.1)
  }

// Whether the variables have the values that their meanings give them in this case.
spec fn describes(values: [Bool], meanings: [Condition], case: [Int]) -> Bool {
  meanings.size <= values.size
    and every at in 0..meanings.size { values[at] == holds(meanings[at], case) }
}

// Whether the clauses leave this case in.
pub spec fn Encoding.leaves_in(self, case: [Int]) -> Bool {
  every values: List<Bool> {
    if describes(values, @meanings, case) { meets_all(values, @clauses) }
  }
}

pub fn Encoding.new() -> Encoding {
  claim every case: List<Int> { result.leaves_in(case) }

  Encoding { meanings: [], clauses: [], thresholds: Map() }
}

// Returns a value for each variable, close to what the guess gives it, or none if no case is left.
pub fn Encoding.solve(take self, guess: [Int]) -> List<Bool>? {
  claim if result is none {
    every case: List<Int> { not (old self).leaves_in(case) }
  }

  prove every case: List<Int> {
    describes(@meanings.map(it => holds(it, case)), @meanings, case)
  }

  guesses = @meanings.map(meaning => meaning.is_met(guess))
  clauses.solve(take @clauses, guesses)
}

pub fn Encoding.add_goal(edit self, goal: Condition) {
  claim every case: List<Int> {
    if (old self).leaves_in(case) and holds(goal, case) { @leaves_in(case) }
  }

  // A plain "or" is a clause already, and needs no variable of its own.
  clause = if goal is :any(parts) { @literals_for(parts.value) } else { @literals_for([goal]) }
  @clauses.push(clause)
}

// Says that an answer which reaches a threshold reaches the lower ones too.
pub fn Encoding.add_order(edit self) {
  claim every case: List<Int> {
    if (old self).leaves_in(case) { @leaves_in(case) }
  }

  keys = @thresholds.keys().sorted()
  for at in 1..keys.size {
    lower = keys[at - 1]
    higher = keys[at]
    if lower.0 == higher.0 and lower.1 < higher.1 {
      @clauses.push([
        Literal { variable: @thresholds[higher], value: false },
        Literal { variable: @thresholds[lower], value: true },
      ])
    }
  }
}

// Whether the literal is true in just the cases where the condition holds.
spec fn stands_for(literal: Literal, condition: Condition, meanings: [Condition]) -> Bool {
  literal.variable < meanings.size and every case: List<Int> {
    holds(condition, case) == (holds(meanings[literal.variable], case) == literal.value)
  }
}

fn Encoding.literals_for(edit self, parts: [Condition]) -> List<Literal> {
  claim (old @meanings).is_prefix_of(@meanings)
  claim every case: List<Int> {
    if (old self).leaves_in(case) { @leaves_in(case) }
  }

  claim result.size == parts.size
  claim every at in 0..parts.size { stands_for(result[at], parts[at], @meanings) }

  var literals = List<Literal>()
  for part in parts { literals.push(@literal_for(part)) }

  literals
}

// Conditions have no "not" above a comparison, so it's enough that a variable implies its meaning.
fn Encoding.literal_for(edit self, condition: Condition) -> Literal {
  claim (old @meanings).is_prefix_of(@meanings)
  claim every case: List<Int> {
    if (old self).leaves_in(case) { @leaves_in(case) }
  }

  claim stands_for(result, condition, @meanings)

  match condition {
    :compare(it) => {
      variable = @thresholds.get_or_insert((it.question, it.threshold), @meanings.size)
      if variable == @meanings.size { @meanings.push(at_least(it.question, it.threshold)) }
      Literal { variable, value: it.is_at_least }
    }
    :all(parts) => {
      literals = @literals_for(parts.value)
      whole = @new_literal(condition)
      @clauses.append(literals.map(literal => List.filled(1, whole.negated()) + [literal]))
      whole
    }
    :any(parts) => {
      literals = @literals_for(parts.value)
      whole = @new_literal(condition)
      @clauses.push(literals + [whole.negated()])
      whole
    }
  }
}

fn Encoding.new_literal(edit self, take meaning: Condition) -> Literal {
  @meanings.push(meaning)
  Literal { variable: @meanings.size - 1, value: true }
}
