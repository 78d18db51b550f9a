// Small random rulebooks, and what they mean according to the spec, found by trying every way to
// answer. This calls nothing of the library's, which only gets to see the text.
import random

// Numbers here are in halves. Thresholds are whole, from 0 to 2, so these values stand for all.
pub table Asked | kind: Str | lowest: Int | highest: Int | step: Int {
  a             | "yes/no"  | 0           | 1            | 1
  b             | "yes/no"  | 0           | 1            | 1
  c             | "yes/no"  | 0           | 1            | 1
  seats         | "count"   | 0           | 6            | 2
  area          | "number"  | -1          | 5            | 1
}

fn Asked.values(self) -> List<Int> {
  List.filled_by((@highest - @lowest) / @step + 1, n => @lowest + n * @step)
}

pub fn Asked.written(self, value: Int) -> Text {
  if @kind != "yes/no" { "{F64(value) / 2.0}" } else if value == 1 { "yes" } else { "no" }
}

pub type Formula =
  | fact(Asked)
  | compare(Asked, sign: Text, threshold: Int)
  | opposite(Formula)
  | both(Formula, Formula)
  | either(Formula, Formula)

fn Formula.written(self) -> Text {
  match self {
    :fact(asked) => asked.name
    :compare(asked, sign, threshold) => "{asked.name} {sign} {asked.written(threshold)}"
    :opposite(inner) => "not {inner.written()}"
    :both(left, right) => "({left.written()} and {right.written()})"
    :either(left, right) => "({left.written()} or {right.written()})"
  }
}

pub fn Formula.is_true(self, ending: [Int]) -> Bool {
  match self {
    :fact(asked) => ending[Int(asked)] == 1
    :compare(asked, sign, threshold) => {
      value = ending[Int(asked)]
      if sign == "!=" { return value != threshold }
      sign.has(if value < threshold { '<' } else if value > threshold { '>' } else { '=' })
    }
    :opposite(inner) => not inner.is_true(ending)
    :both(left, right) => left.is_true(ending) and right.is_true(ending)
    :either(left, right) => left.is_true(ending) or right.is_true(ending)
  }
}

const signs: List<Text> = ["<", "<=", ">", ">=", "=", "!="]

fn random_formula(edit rng: random.Rng, depth: Int) -> Formula {
  match if depth == 0 { 0 } else { rng.below(6) } {
    0 => {
      asked = Asked.all[rng.below(Asked.all.size)]
      if asked.kind == "yes/no" { return :fact(asked) }
      :compare(asked, signs[rng.below(signs.size)], 2 * rng.below(3))
    }
    1 | 2 => :opposite(random_formula(edit rng, depth - 1))
    3 | 4 => :both(random_formula(edit rng, depth - 1), random_formula(edit rng, depth - 1))
    else => :either(random_formula(edit rng, depth - 1), random_formula(edit rng, depth - 1))
  }
}

pub const permit_count = 4

// Permits are named p0, p1 and so on, and rules r0, r1 and so on.
pub data World {
  needs: List<(Int, Int)> = [],
  rules: List<(Int, Formula)> = [],
  answers: List<Int?> = [],
}

pub fn random_world(seed: u64) -> World {
  var rng = random.new(seed), world = World {}
  var order = List.filled_by(permit_count, n => Int(n))
  rng.shuffle(edit order)
  for later in 0..permit_count {
    for earlier in 0..later {
      if rng.below(5) < 2 { world.needs.push((order[later], order[earlier])) }
    }
  }

  for _ in 0..rng.below(8) {
    permit = rng.below(permit_count)
    depth = rng.below(4)
    world.rules.push((permit, random_formula(edit rng, depth)))
  }

  for asked in Asked.all {
    values = asked.values()
    world.answers.push(if rng.below(2) == 0 { none } else { values[rng.below(values.size)] })
  }

  world
}

pub fn World.rules_text(self) -> Text {
  var text = ""
  for asked in Asked.all { text.add("question {asked.name}: {asked.kind}\n") }
  for permit in 0..permit_count {
    text.add("permit p{permit}\n")
    for (from, to) in @needs {
      if from == permit { text.add("  needs p{to}\n") }
    }

    for number, (owner, formula) in @rules {
      if owner == permit { text.add("  rule r{number}: {formula.written()}\n") }
    }
  }

  text
}

pub fn World.answers_text(self) -> Text {
  var text = ""
  for asked in Asked.all {
    if @answers[Int(asked)] is some(value) { text.add("{asked.name} = {asked.written(value)}\n") }
  }

  text
}

// Every way to fill in the missing answers.
pub fn endings(answers: [Int?]) -> List<List<Int>> {
  var all: List<List<Int>> = [[]]
  for asked in Asked.all {
    values: List<Int> = if answers[Int(asked)] is some(value) { [value] } else { asked.values() }
    all = all.flat_map(start => values.map(value => start + [value]))
  }

  all
}

pub fn World.leads_to(self, from: Int, to: Int) -> Bool {
  from == to or @needs.any(((permit, needed)) => permit == from and @leads_to(needed, to))
}

pub fn World.is_required(self, permit: Int, ending: [Int]) -> Bool {
  @rules.any(((owner, formula)) => owner == permit and formula.is_true(ending))
    or @needs.any(((other, needed)) => needed == permit and @is_required(other, ending))
}
