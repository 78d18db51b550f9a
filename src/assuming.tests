// What assumptions do to the findings, in the ticket's words, tried through the library's
// interface.
import random
import ./helpers { Parts, parts_of }
import ./model { Asked, World, assuming_world, number_in }
import ./permits {
  AnswerError, Answer, CitedAnswer, CitedRule, Clash, Finding, Interview, Mistake, Reason, Status,
  assess, read_answers, read_rules,
}

const unanswered: List<Int?> = [none, none, none, none, none]

fn World.assumed(self) -> List<Text> { List.filled_by(@assumptions.size, n => "s{n}") }

// Every way to fill in these answers that meets the named assumptions.
fn World.ways(self, answers: [Int?], assumed: [Text]) -> List<List<Int>> {
  @endings(answers).filter(way => assumed.all(name => @assumptions[number_in(name)].is_true(way)))
}

fn World.can_hold(self, answers: [Int?], assumed: [Text]) -> Bool {
  not @ways(answers, assumed).is_empty()
}

// Keeps just the answers that are cited, each of which has to be one that was given.
fn only(cited: [CitedAnswer], answers: [Int?]) -> List<Int?> {
  var kept = unanswered
  for it in cited {
    asked = Asked.from_name(it.question) else panic("only the model's questions are declared")
    expect kept[Int(asked)] is none
    expect answers[Int(asked)] is some(value) and asked.written(value) == "{it.answer}"
    kept[Int(asked)] = answers[Int(asked)]
  }

  kept
}

// Expects the answers and the assumptions to pass the test, but not without any one of them.
fn expect_just_enough(answers: [Int?], assumed: [Text], passes: fn([Int?], [Text]) -> Bool) {
  expect passes(answers, assumed)
  expect assumed == Set.of(assumed).keys().sorted()
  for name in assumed {
    expect not passes(answers, assumed.filter(other => other != name))
  }

  for at, answer in answers {
    var fewer = copy answers
    fewer[at] = none
    expect answer is none or not passes(fewer, assumed)
  }
}

test "rules are refused just if their assumptions clash, with none named to spare" (seed: u64) {
  world = assuming_world(seed)
  _ = read_rules(world.rules_text()) catch Clash(clash) {
    expect_just_enough(unanswered, clash.assumptions, (given, it) => not world.can_hold(given, it))
    return
  }

  expect world.can_hold(unanswered, world.assumed())
}

test "an answer is refused just if it can't hold with the others as they stand" (seed: u64) {
  world = assuming_world(seed)
  if not world.can_hold(unanswered, world.assumed()) { return }
  var interview = Interview.new(read_rules(world.rules_text()))
  var rng = random.new(seed), answers = unanswered
  all = world.endings(unanswered)
  for _ in 0..12 {
    asked = Asked.all[rng.below(Asked.all.size)]
    var tried = answers
    tried[Int(asked)] = if rng.below(5) == 0 { none } else { all[rng.below(all.size)][Int(asked)] }
    before = copy interview.answers
    answer: Answer? = if tried[Int(asked)] is some(it) {
      Answer.read(asked.written(it))
    } else {
      none
    }

    interview.answer(asked.name, answer) catch AnswerError.contradiction(cited, assumed) {
      expect_just_enough(only(cited, tried), assumed, (given, it) => not world.can_hold(given, it))
      expect interview.answers == before
      continue
    }

    expect world.can_hold(tried, world.assumed()) and interview.answers[Int(asked)] == answer
    answers = tried
  }
}

test "a file of answers is refused at the first that can't hold with those above it" (seed: u64) {
  world = assuming_world(seed)
  if not world.can_hold(unanswered, world.assumed()) { return }
  var rng = random.new(seed), order = Asked.all.filter(it => world.answers[Int(it)] is not none)
  rng.shuffle(edit order)
  var text = "", above = unanswered, first_line: Int? = none
  for index, asked in order {
    value = world.answers[Int(asked)] else panic("it was answered")
    text.add("{asked.name} = {asked.written(value)}\n")
    above[Int(asked)] = value
    if first_line is none and not world.can_hold(above, world.assumed()) { first_line = index + 1 }
  }

  _ = read_answers(read_rules(world.rules_text()), text) catch Mistake(mistake) {
    expect first_line == mistake.line and mistake.column == 1
    return
  }

  expect first_line is none
}

// There are none where something is contradicted, which the tests above cover.
fn World.findings(self) -> List<Finding> {
  if not @can_hold(@answers, @assumed()) { return [] }
  assess(read_answers(read_rules(@rules_text()), @answers_text()))
}

test "each status is the one in every way that meets the assumptions" (seed: u64) {
  world = assuming_world(seed)
  all = world.ways(world.answers, world.assumed())
  for finding in world.findings() {
    count = all.count(way => world.is_required(number_in(finding.permit), way))
    expect (finding.status == :required) == (count == all.size)
    expect (finding.status == :not_required) == (count == 0)
  }
}

// Whether any two of the ways that answer these questions alike have the same outcome.
fn decide(asked: [Asked], ways: [List<Int>], outcome: fn([Int]) -> Bool) -> Bool {
  passing = Set.of(ways.filter(way => outcome(way)).map(way => asked.map(it => way[Int(it)])))
  ways.all(way => outcome(way) or not passing.has(asked.map(it => way[Int(it)])))
}

fn missing_in(finding: Finding) -> List<Asked> {
  finding.missing.filter_map(question => Asked.from_name(question.name))
}

fn World.listed_without_assumptions(self, permit: Int) -> List<Asked> {
  all = @endings(@answers)
  Asked.all.filter(asked => {
    not decide(Asked.all.filter(other => other != asked), all, way => @is_required(permit, way))
  })
}

test "the missing answers are what's left of the plain list, dropping last first" (seed: u64) {
  world = assuming_world(seed)
  all = world.ways(world.answers, world.assumed())
  for finding in world.findings() {
    permit = number_in(finding.permit)
    listed = world.listed_without_assumptions(permit)
    var kept = listed
    for asked in reverse listed {
      fewer = kept.filter(other => other != asked)
      if decide(fewer, all, way => world.is_required(permit, way)) { kept = fewer }
    }

    expect missing_in(finding) == kept
  }
}

fn World.any_applies(self, rules: [CitedRule], way: [Int]) -> Bool {
  rules.any(rule => @rules[number_in(rule.name)].1.is_true(way))
}

test "every reason bears out the status, and has no rule, answer or assumption to spare" (
  seed: u64,
) {
  world = assuming_world(seed)
  all = world.ways(world.answers, world.assumed())
  for finding in world.findings() {
    permit = number_in(finding.permit)
    missing = missing_in(finding)
    for reason in finding.reasons {
      Parts { status, rules, answers, assumed } = parts_of(reason)
      expect status == finding.status
      expect all.all(way => world.any_applies(rules, way) == world.is_required(permit, way))
      for rule in rules {
        others = rules.filter(other => other != rule)
        expect status == :not_required
          or all.any(way => world.any_applies([rule], way) and not world.any_applies(others, way))
      }

      expect_just_enough(only(answers, world.answers), assumed, (given, names) => {
        decide(missing, world.ways(given, names), way => world.any_applies(rules, way))
      })

      expect assumed.is_empty()
        == decide(missing, world.endings(world.answers), way => world.any_applies(rules, way))
    }

    rule_count = world.rules.count(((owner, _)) => world.leads_to(owner, permit))
    if finding.status == :not_required {
      expect finding.reasons.size == rule_count
    } else {
      expect not finding.reasons.is_empty()
    }
  }
}

test "an assumption that says nothing changes no finding" (seed: u64) {
  world = World { ..assuming_world(seed), assumptions: [] }
  expect World { ..world, assumptions: [:plainly(:always)] }.findings() == world.findings()
}

// The tests above would pass on dull worlds too, so this says what they have to be drawn with.
test "the drawn worlds have both contradictions, and every use of an assumption" {
  worlds = List.filled_by(1000, seed => assuming_world(u64(seed)))
  with_clash = worlds.count(world => not world.can_hold(unanswered, world.assumed()))
  refused = worlds.count(world => not world.can_hold(world.answers, world.assumed()))
  expect with_clash >= 50 and refused - with_clash >= 50 and refused <= 500

  reasons = worlds.flat_map(world => world.findings().flat_map(finding => finding.reasons))
  expect reasons.any(reason => reason is :applies(_, [_, ..], [_, _, ..]))
  expect reasons.any(reason => reason is :does_not_apply(_, [_, _, ..], [_, ..]))
  expect reasons.any(reason => reason is :one_must_apply(_, _, [_, ..]))
  expect reasons.any(reason => reason is :may_apply([_, _, ..], [_, ..], [_, ..]))
}
