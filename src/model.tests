// Small random rulebooks, and what they mean according to the spec, found by trying every way to
// answer. This calls nothing of the library's, which only gets to see the text.
import random

// Numbers here are in millionths, and README.md gives their limit.
const one = 1_000_000
const largest = 999_999_999_999_999_999

pub table Asked | kind: Str | lowest: Int | highest: Int      | step: Int {
  a             | "yes/no"  | 0           | 1                 | 1
  b             | "yes/no"  | 0           | 1                 | 1
  c             | "yes/no"  | 0           | 1                 | 1
  seats         | "count"   | 0           | largest - one + 1 | one
  area          | "number"  | -largest    | largest           | 1
}

// The valid answers that are at a threshold, or next to it on either side.
fn Asked.values_near(self, thresholds: [Int]) -> List<Int> {
  if @kind == "yes/no" { return [0, 1] }
  thresholds.flat_map(threshold => [-1, 0, 1].map(steps => {
    ((threshold.floor_div(@step) + steps) * @step).clamp(@lowest, @highest)
  }))
}

// One answer for each way that an answer can compare with the thresholds, so these stand for all.
fn Asked.values(self, thresholds: [Int]) -> List<Int> {
  var values = @values_near(thresholds).sorted()
  if @kind != "yes/no" {
    values.dedup_by(value => thresholds.map(it => (value - it).sign()))
  }

  values
}

pub fn Asked.written(self, value: Int) -> Text {
  if @kind == "yes/no" {
    return if value == 1 { "yes" } else { "no" }
  }

  sign = if value < 0 { "-" } else { "" }
  digits = "{value.abs() / one}.{(value.abs() % one).zero_pad(6)}"
  var end = digits.size
  while digits[end - 1] == '0' { end -= 1 }

  // A count can't be compared with 1.125, which might mean 1125, but it can with 1.1250.
  if @kind == "count" and end == digits.size - 3 { end += 1 }
  "{sign}{digits[..end].trim_suffix(".")}"
}

pub type Formula =
  | always
  | fact(Asked)
  | compare(Asked, sign: Text, threshold: Int)
  | opposite(Formula)
  | both(Formula, Formula)
  | either(Formula, Formula)
  | bracketed(Formula)

// Adds parentheses only where README.md's order of `not`, `and` and `or` calls for them.
fn Formula.written(self) -> Text {
  match self {
    :always => "always"
    :fact(asked) => asked.name
    :compare(asked, sign, threshold) => "{asked.name} {sign} {asked.written(threshold)}"
    :opposite(inner) => "not {inner.written_after_not()}"
    :both(left, right) => "{left.written_beside_and()} and {right.written_beside_and()}"
    :either(left, right) => "{left.written()} or {right.written()}"
    :bracketed(inner) => "({inner.written()})"
  }
}

fn Formula.written_after_not(self) -> Text {
  if self is :both(_, _) { "({@written()})" } else { @written_beside_and() }
}

fn Formula.written_beside_and(self) -> Text {
  if self is :either(_, _) { "({@written()})" } else { @written() }
}

pub fn Formula.is_true(self, ending: [Int]) -> Bool {
  match self {
    :always => true
    :fact(asked) => ending[Int(asked)] == 1
    :compare(asked, sign, threshold) => {
      value = ending[Int(asked)]
      if sign == "!=" { return value != threshold }
      sign.has(if value < threshold { '<' } else if value > threshold { '>' } else { '=' })
    }
    :opposite(inner) => not inner.is_true(ending)
    :both(left, right) => left.is_true(ending) and right.is_true(ending)
    :either(left, right) => left.is_true(ending) or right.is_true(ending)
    :bracketed(inner) => inner.is_true(ending)
  }
}

// The questions that it asks, in the order that it first mentions them.
pub fn Formula.mentions(self) -> List<Asked> {
  match self {
    :always => []
    :fact(asked) | :compare(asked, _, _) => [asked]
    :opposite(inner) | :bracketed(inner) => inner.mentions()
    :both(left, right) | :either(left, right) => Set.of(left.mentions() + right.mentions()).keys()
  }
}

const signs: List<Text> = ["<", "<=", ">", ">=", "=", "!="]

const landmarks: List<Int> = [0, 0, one, 5 * one / 2, -one, largest - one + 1, largest, -largest]
const gaps: List<Int> = [0, 1, 2, one / 2, one, 2 * one]

// Three thresholds, usually so close together that few answers, or none, lie between them.
fn random_thresholds(edit rng: random.Rng) -> List<Int> {
  if rng.below(4) == 0 { return [0, one, 2 * one] }
  var thresholds = List<Int>(), near = 0
  for n in 0..3 {
    if n == 0 or rng.below(4) == 0 {
      near = landmarks.get(rng.below(landmarks.size + 2)) else (rng.below(2 * largest) - largest)
    }

    gap = gaps[rng.below(gaps.size)]
    thresholds.push(
      (if rng.below(2) == 0 { near + gap } else { near - gap }).clamp(-largest, largest)
    )
  }

  thresholds
}

fn World.random_formula(self, edit rng: random.Rng, depth: Int) -> Formula {
  match if depth == 0 { 0 } else { rng.below(8) } {
    0 => {
      if rng.below(16) == 0 { return :always }
      asked = Asked.all[rng.below(Asked.all.size)]
      if asked.kind == "yes/no" { return :fact(asked) }
      :compare(asked, signs[rng.below(signs.size)], @thresholds[rng.below(@thresholds.size)])
    }
    1 | 2 => :opposite(@random_formula(edit rng, depth - 1))
    3 | 4 => :both(@random_formula(edit rng, depth - 1), @random_formula(edit rng, depth - 1))
    5 | 6 => :either(@random_formula(edit rng, depth - 1), @random_formula(edit rng, depth - 1))
    else => :bracketed(@random_formula(edit rng, depth))
  }
}

pub type Assumed =
  | exactly_one(List<Asked>)
  | at_most_one(List<Asked>)
  | implies(Formula, Formula)
  | plainly(Formula)

fn Assumed.written(self) -> Text {
  match self {
    :exactly_one(listed) => "exactly one of {listed.map(it => it.name).join(", ")}"
    :at_most_one(listed) => "at most one of {listed.map(it => it.name).join(", ")}"
    :implies(first, second) => "if {first.written()} then {second.written()}"
    :plainly(formula) => formula.written()
  }
}

pub fn Assumed.is_true(self, ending: [Int]) -> Bool {
  match self {
    :exactly_one(listed) => listed.sum(it => ending[Int(it)]) == 1
    :at_most_one(listed) => listed.sum(it => ending[Int(it)]) <= 1
    :implies(first, second) => second.is_true(ending) or not first.is_true(ending)
    :plainly(formula) => formula.is_true(ending)
  }
}

fn World.random_assumption(self, edit rng: random.Rng) -> Assumed {
  var listed: List<Asked> = [:a, :b, :c]
  rng.shuffle(edit listed)
  listed.truncate(2 + rng.below(2))
  depth = rng.below(2)
  match rng.below(6) {
    0 => :exactly_one(listed)
    1 => :at_most_one(listed)
    2 => :plainly(@random_formula(edit rng, depth + 1))
    else => :implies(@random_formula(edit rng, depth), @random_formula(edit rng, depth))
  }
}

// Permits are named p0, p1 and so on, rules r0, r1 and so on, and assumptions s0, s1 and so on.
pub data World {
  permit_count: Size = 4,
  thresholds: List<Int> = [],
  needs: List<(Int, Int)> = [],
  rules: List<(Int, Formula)> = [],
  assumptions: List<Assumed> = [],
  answers: List<Int?> = [],
}

pub fn random_world(seed: u64, permit_count: Size = 4) -> World {
  var rng = random.new(seed), world = World { permit_count }
  var order = List.filled_by(permit_count, n => Int(n))
  rng.shuffle(edit order)
  for later in 0..permit_count {
    for earlier in 0..later {
      if rng.below(5) < 2 { world.needs.push((order[later], order[earlier])) }
    }
  }

  world.thresholds = random_thresholds(edit rng)
  for _ in 0..rng.below(8) {
    permit = rng.below(permit_count)
    depth = rng.below(4)
    world.rules.push((permit, world.random_formula(edit rng, depth)))
  }

  for asked in Asked.all {
    values = asked.values_near(world.thresholds)
    world.answers.push(if rng.below(2) == 0 { none } else { values[rng.below(values.size)] })
  }

  world
}

// A world with fewer answers and a few assumptions, which may contradict them or each other.
pub fn assuming_world(seed: u64) -> World {
  var rng = random.new(~seed), world = random_world(seed)
  for _ in 0..1 + rng.below(4) { world.assumptions.push(world.random_assumption(edit rng)) }
  for edit answer in world.answers {
    if rng.below(3) == 0 { answer = none }
  }

  world
}

// A larger world, with a few more prerequisites that may repeat one or close a circle.
pub fn tangled_world(seed: u64) -> World {
  var rng = random.new(~seed)
  var world = random_world(seed, 1 + rng.below(10))
  for _ in 0..rng.below(4) {
    world.needs.push((rng.below(world.permit_count), rng.below(world.permit_count)))
  }

  rng.shuffle(edit world.needs)
  world
}

// Worlds whose one rule is a comparison. There's one for each sign, each threshold that's at or
// just off a landmark, and each answer around that, or none.
pub fn comparison_worlds(asked: Asked) -> List<World> {
  var worlds = List<World>()
  for threshold in Asked.area.values_near(landmarks) {
    for sign in signs {
      var world = World {
        thresholds: [threshold],
        rules: [(0, :compare(asked, sign, threshold))],
        answers: List<Int?>.filled(Asked.all.size, none),
      }

      worlds.push(world)
      for answer in asked.values_near([threshold]) {
        world.answers[Int(asked)] = answer
        worlds.push(world)
      }
    }
  }

  worlds
}

pub fn World.rules_text(self) -> Text {
  var text = ""
  for asked in Asked.all { text.add("question {asked.name}: {asked.kind}\n") }
  for number, assumed in @assumptions { text.add("assume s{number}: {assumed.written()}\n") }
  for permit in 0..@permit_count {
    text.add("permit p{permit}\n")
    for (from, to) in @needs {
      if from == permit { text.add("  needs p{to}\n") }
    }

    for number, (owner, formula) in @rules {
      if owner == permit { text.add("  rule r{number}: {formula.written()}\n") }
    }
  }

  text
}

pub fn World.answers_text(self) -> Text {
  var text = ""
  for asked in Asked.all {
    if @answers[Int(asked)] is some(value) { text.add("{asked.name} = {asked.written(value)}\n") }
  }

  text
}

// Every way to fill in the missing answers, whether or not it meets the assumptions.
pub fn World.endings(self, answers: [Int?]) -> List<List<Int>> {
  var all: List<List<Int>> = [[]]
  for asked in Asked.all {
    values: List<Int> = if answers[Int(asked)] is some(value) {
      [value]
    } else {
      asked.values(@thresholds)
    }

    all = all.flat_map(start => values.map(value => start + [value]))
  }

  all
}

pub const unanswered: List<Int?> = [none, none, none, none, none]

pub fn World.assumed(self) -> List<Text> { List.filled_by(@assumptions.size, n => "s{n}") }

// Every way to fill in these answers that meets the named assumptions.
pub fn World.ways(self, answers: [Int?], assumed: [Text]) -> List<List<Int>> {
  @endings(answers).filter(way => assumed.all(name => @assumptions[number_in(name)].is_true(way)))
}

pub fn World.can_hold(self, answers: [Int?], assumed: [Text]) -> Bool {
  not @ways(answers, assumed).is_empty()
}

pub fn World.leads_to(self, from: Int, to: Int) -> Bool {
  from == to or @needs.any(((permit, needed)) => permit == from and @leads_to(needed, to))
}

pub fn World.is_required(self, permit: Int, ending: [Int]) -> Bool {
  @rules.any(((owner, formula)) => owner == permit and formula.is_true(ending))
    or @needs.any(((other, needed)) => needed == permit and @is_required(other, ending))
}

// Whether any two of the ways that answer these questions alike have the same outcome.
pub fn decide(asked: [Asked], ways: [List<Int>], outcome: fn([Int]) -> Bool) -> Bool {
  passing = Set.of(ways.filter(way => outcome(way)).map(way => asked.map(it => way[Int(it)])))
  ways.all(way => outcome(way) or not passing.has(asked.map(it => way[Int(it)])))
}

// The questions whose answer alone could change whether the permit is required.
pub fn World.listed_without_assumptions(self, permit: Int) -> List<Asked> {
  all = @endings(@answers)
  Asked.all.filter(asked => {
    not decide(Asked.all.filter(other => other != asked), all, way => @is_required(permit, way))
  })
}

// Takes away permits that need none of the others. It takes a circle for any to be left.
pub fn World.has_circle(self) -> Bool {
  var left = List.filled_by(@permit_count, n => Int(n))
  for _ in 0..@permit_count {
    left = left.filter(permit => left.any(other => @needs.has((permit, other))))
  }

  not left.is_empty()
}

// Each is listed once, in the order that the file first names it.
pub fn World.prerequisites(self, permit: Int) -> List<Int> {
  var listed = List<Int>()
  for (from, to) in @needs {
    if from == permit { listed.push_unique(to) }
  }

  listed
}

// The file's order, except that prerequisites move ahead of what needs them.
pub fn World.order(self) -> List<Int> {
  var order = List<Int>()
  for permit in 0..@permit_count { @place(permit, edit order) }
  order
}

fn World.place(self, permit: Int, edit order: List<Int>) {
  if order.has(permit) { return }
  for needed in @prerequisites(permit) { @place(needed, edit order) }
  order.push(permit)
}

// The number in one of the model's names, such as p2.
pub fn number_in(name: Str) -> Int { name[1..].to_int() else panic("the model numbers its names") }
