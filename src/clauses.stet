// A small solver for true-or-false variables, by conflict-driven clause learning.
//
// It starts from a guess at each variable, and only works on the clauses that the guesses break.

pub data Literal { variable: Size, value: Bool }

// A clause is met if any of its literals is true.
pub type Clause = List<Literal>

pub fn Literal.negated(self) -> Literal { Literal { variable: @variable, value: not @value } }

pub spec fn is_true(literal: Literal, values: [Bool]) -> Bool {
  (literal.variable < values.size and values[literal.variable]) == literal.value
}

pub spec fn meets(values: [Bool], clause: [Literal]) -> Bool {
  any literal in clause { is_true(literal, values) }
}

pub spec fn meets_all(values: [Bool], clauses: [Clause]) -> Bool {
  every clause in clauses { meets(values, clause) }
}

// Returns values that meet every clause, or none if there are no such values.
pub fn solve(given: [Clause], take guesses: List<Bool>) -> List<Bool>? {
  claim if result is none {
    every values: List<Bool> { not meets_all(values, given) }
  }

  var clauses = copy given, solver = Solver.new(guesses)
  for at, clause in clauses { solver.index(at, clause) }
  loop {
    invariant every values: List<Bool> {
      if meets_all(values, given) { meets_all(values, clauses) }
    }

    if solver.propagate(clauses) is some(conflict) {
      learned = solver.learn(clauses, conflict)
      if learned.is_empty() { return none }
      solver.back_up(learned)
      solver.index(clauses.size, learned)
      clauses.push(learned)
    } else {
      // The newest clauses come from the latest conflicts, which keeps the search where it's hard.
      broken = clauses.last_where(clause => not solver.meets(clause)) else return solver.values
      solver.choose_from(broken)
    }
  }
}

// How a variable was fixed: after `level` choices, and forced by a clause unless it was the choice.
data Assignment { level: Size, forced_by: Size? }

type Solver {
  values: List<Bool>,  // For a variable that isn't assigned, this is a guess.
  assignments: List<Assignment?>,
  appears_in: List<List<Size>>,  // The clauses that have each literal, by its slot.
  newest_clause: List<Size>,     // The last of those, for each variable.
  trail: List<Literal> = [],     // The assigned literals, oldest first.
  pending: List<Size> = [],      // The clauses that may now force a literal.
  level: Size = 0,
}

fn Literal.slot(self) -> Size {
  2 * @variable + if @value { 1 } else { 0 }
}

fn Solver.new(take guesses: List<Bool>) -> Solver {
  Solver {
    assignments: List<Assignment?>.filled(guesses.size, none),
    appears_in: List.filled(2 * guesses.size, List<Size>()),
    newest_clause: List<Size>.filled(guesses.size, 0),
    values: guesses,
  }
}

fn Solver.index(edit self, at: Size, clause: [Literal]) {
  for literal in clause {
    @appears_in[literal.slot()].push(at)
    @newest_clause[literal.variable] = at
  }

  @pending.push(at)
}

fn Solver.meets(self, clause: [Literal]) -> Bool {
  clause.any(literal => @values[literal.variable] == literal.value)
}

fn Solver.is_free(self, literal: Literal) -> Bool { @assignments[literal.variable] is none }

fn Solver.assignment(self, literal: Literal) -> Assignment {
  @assignments[literal.variable] else panic("the literals of a conflict are all assigned")
}

fn Solver.assign(edit self, literal: Literal, forced_by: Size?) {
  @values[literal.variable] = literal.value
  @assignments[literal.variable] = Assignment { level: @level, forced_by }
  @trail.push(literal)
  @pending.extend(@appears_in[literal.negated().slot()])
}

fn Solver.choose_from(edit self, broken: [Literal]) {
  choice = broken
      .filter(literal => @is_free(literal))
      .max_by(literal => @newest_clause[literal.variable])
    else panic("a clause with no free literal is met, or is a conflict")
  @level += 1
  @assign(choice, none)
}

// Assigns each literal that's the last hope of a clause. Returns a clause that has none left.
fn Solver.propagate(edit self, clauses: [Clause]) -> Size? {
  while @pending.pop() is some(at) {
    clause = clauses[at]
    first = clause.find_where(literal => @could_be_true(literal)) else return at
    hope = clause[first]
    if @is_free(hope) and clause[first..].all(other => other == hope or not @could_be_true(other)) {
      @assign(hope, at)
    }
  }

  none
}

fn Solver.could_be_true(self, literal: Literal) -> Bool {
  @values[literal.variable] == literal.value or @is_free(literal)
}

// Replaces the conflict's literals with what forced them, newest first, until just one is left from
// the latest choice. If no choice had a part in the conflict, nothing is left.
fn Solver.learn(self, clauses: [Clause], conflict: Size) -> Clause {
  claim every values: List<Bool> {
    if meets_all(values, clauses) { meets(values, result) }
  }

  var learned = clauses[conflict]
  for literal in reverse @trail {
    if not learned.has(literal.negated()) { continue }
    Assignment { level, forced_by } = @assignment(literal)
    is_last =
      learned.all(other => other.variable == literal.variable or @assignment(other).level < level)
    if is_last and level > 0 { break }
    reason = forced_by else panic("a choice is the oldest literal of its level")
    learned = resolve(learned, clauses[reason], literal)
  }

  learned
}

// If one clause is met by the literal being false, and another by its being true, then one of them
// has to be met by something else.
fn resolve(if_true: [Literal], if_false: [Literal], literal: Literal) -> Clause {
  claim every values: List<Bool> {
    if meets(values, if_true) and meets(values, if_false) { meets(values, result) }
  }

  var merged = if_true.filter(other => other != literal.negated())
  for other in if_false {
    if other != literal { merged.push_unique(other) }
  }

  merged
}

// Undoes choices until the learned clause forces its newest literal the other way.
fn Solver.back_up(edit self, learned: [Literal]) {
  levels = learned.map(literal => @assignment(literal).level)
  newest = levels.max()
  @level = levels.filter(level => level != newest).max() else 0
  while @trail.last() is some(literal) and @assignment(literal).level > @level {
    @assignments[literal.variable] = none
    _ = @trail.pop()
  }

  @pending.clear()
}
