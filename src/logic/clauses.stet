// A small solver for true-or-false variables, by conflict-driven clause learning.
//
// It starts from a guess at each variable, and only works on the clauses that the guesses break.

pub data Literal { variable: Size, value: Bool }

// A clause is met if any of its literals is true.
pub type Clause = List<Literal>

pub fn Literal.negated(self) -> Literal { Literal { variable: @variable, value: not @value } }

pub spec fn is_true(literal: Literal, values: [Bool]) -> Bool {
  (literal.variable < values.size and values[literal.variable]) == literal.value
}

pub spec fn meets(values: [Bool], clause: [Literal]) -> Bool {
  any literal in clause { is_true(literal, values) }
}

pub spec fn meets_all(values: [Bool], clauses: [Clause]) -> Bool {
  every clause in clauses { meets(values, clause) }
}

// Returns values that meet every clause, or none if there are no such values.
pub fn solve(take clauses: List<Clause>, take guesses: List<Bool>) -> List<Bool>? {
  claim if result is none {
    every values: List<Bool> { not meets_all(values, old clauses) }
  }

  var solver = Solver.new(guesses)
  for at, clause in clauses { solver.index(at, clause) }
  loop {
    invariant every values: List<Bool> {
      if meets_all(values, old clauses) { meets_all(values, clauses) }
    }

    if solver.propagate(clauses) is some(conflict) {
      learned = solver.learn(clauses, conflict)
      if learned.is_empty() { return none }
      solver.back_up(learned)
      solver.index(clauses.size, learned)
      clauses.push(learned)
    } else {
      // The newest clauses come from the latest conflicts, which keeps the search where it's hard.
      broken = clauses.last_where(clause => not solver.meets(clause)) else return solver.values
      solver.choose_from(broken)
    }
  }
}

// How a variable was fixed: after `level` choices, and forced by a clause unless it was the choice.
data Assignment { level: Size, forced_by: Size? }

// A clause can't force a literal while two of them could be true. So each clause has two watches,
// and is only looked at when the literal under one of them becomes false.
data Watch { clause: Size, position: Size }

type Solver {
  values: List<Bool>,  // For a variable that isn't assigned, this is a guess.
  assignments: List<Assignment?>,
  newest_clause: List<Size>,  // The last clause that has each variable.
  trail: List<Literal> = [],  // The assigned literals, oldest first.
  level: Size = 0,
  watches: List<Watch> = [],   // Those of clause n are numbers 2n and 2n + 1.
  watching: List<List<Size>>,  // The watches that rest on each literal, by its slot.
  pending: List<Size> = [],    // The other watches, which may have to move.
}

fn Literal.slot(self) -> Size {
  2 * @variable + if @value { 1 } else { 0 }
}

fn Solver.new(take guesses: List<Bool>) -> Solver {
  Solver {
    assignments: List<Assignment?>.filled(guesses.size, none),
    watching: List.filled(2 * guesses.size, List<Size>()),
    newest_clause: List<Size>.filled(guesses.size, 0),
    values: guesses,
  }
}

fn Solver.index(edit self, at: Size, clause: [Literal]) {
  for literal in clause { @newest_clause[literal.variable] = at }
  for _ in 0..2 {
    @pending.push(@watches.size)
    @watches.push(Watch { clause: at, position: 0 })
  }
}

fn Solver.meets(self, clause: [Literal]) -> Bool {
  clause.any(literal => @values[literal.variable] == literal.value)
}

fn Solver.is_free(self, literal: Literal) -> Bool { @assignments[literal.variable] is none }

fn Solver.assignment(self, literal: Literal) -> Assignment {
  @assignments[literal.variable] else panic("the literals of a conflict are all assigned")
}

fn Solver.assign(edit self, literal: Literal, forced_by: Size?) {
  @values[literal.variable] = literal.value
  @assignments[literal.variable] = Assignment { level: @level, forced_by }
  @trail.push(literal)
  @pending.extend(@watching[literal.negated().slot()])
  @watching[literal.negated().slot()].clear()
}

fn Solver.choose_from(edit self, broken: [Literal]) {
  choice = broken
      .filter(literal => @is_free(literal))
      .max_by(literal => @newest_clause[literal.variable])
    else panic("a clause with no free literal is met, or is a conflict")
  @level += 1
  @assign(choice, none)
}

// Assigns each literal that's the last hope of a clause. Returns a clause that has none left.
fn Solver.propagate(edit self, clauses: [Clause]) -> Size? {
  while @pending.pop() is some(watch) {
    Watch { clause: at, position } = @watches[watch]
    clause = clauses[at]
    other = clause.get(@watches[watch ^ 1].position) else return at  // The clause is empty.
    is_met = @could_be_true(other) and not @is_free(other)
    hope: Size? = if is_met { none } else { @next_hope(clause, position, other) }

    resting_place = hope else position
    @watches[watch].position = resting_place
    @watching[clause[resting_place].slot()].push(watch)
    if is_met or hope is not none { continue }
    if not @is_free(other) { return at }
    @assign(other, at)
  }

  none
}

// Finds another literal that could be true. It goes round from where the last search stopped, so
// that a long clause is read once as its literals fail, and not once for each.
fn Solver.next_hope(self, clause: [Literal], from: Size, other: Literal) -> Size? {
  for steps in 0..clause.size {
    position = (from + steps) % clause.size
    if clause[position] != other and @could_be_true(clause[position]) { return position }
  }

  none
}

fn Solver.could_be_true(self, literal: Literal) -> Bool {
  @values[literal.variable] == literal.value or @is_free(literal)
}

// Replaces the conflict's literals with what forced them, newest first, until just one is left from
// the latest choice. If no choice had a part in the conflict, nothing is left.
fn Solver.learn(self, clauses: [Clause], conflict: Size) -> Clause {
  claim every values: List<Bool> {
    if meets_all(values, clauses) { meets(values, result) }
  }

  var learned = clauses[conflict]
  for literal in reverse @trail {
    if not learned.has(literal.negated()) { continue }
    Assignment { level, forced_by } = @assignment(literal)
    is_last =
      learned.all(other => other.variable == literal.variable or @assignment(other).level < level)
    if is_last and level > 0 { break }
    reason = forced_by else panic("a choice is the oldest literal of its level")
    learned = resolve(learned, clauses[reason], literal)
  }

  learned
}

// If one clause is met by the literal being false, and another by its being true, then one of them
// has to be met by something else.
fn resolve(if_true: [Literal], if_false: [Literal], literal: Literal) -> Clause {
  claim every values: List<Bool> {
    if meets(values, if_true) and meets(values, if_false) { meets(values, result) }
  }

  var merged = if_true.filter(other => other != literal.negated())
  for other in if_false {
    if other != literal { merged.push_unique(other) }
  }

  merged
}

// Undoes choices until the learned clause forces its newest literal the other way.
fn Solver.back_up(edit self, learned: [Literal]) {
  levels = learned.map(literal => @assignment(literal).level)
  newest = levels.max()
  @level = levels.filter(level => level != newest).max() else 0
  while @trail.last() is some(literal) and @assignment(literal).level > @level {
    @assignments[literal.variable] = none
    _ = @trail.pop()
  }
}
