// Compares the findings for random rulebooks, with assumptions and without, with those of a model
// that tries every way of answering. It all goes through the library's interface.
import ./helpers { Parts, expect_just_enough, only_cited, parts_of }
import ./model {
  Asked, World, assuming_world, comparison_worlds, decide, number_in, random_world, unanswered,
}
import ./permits { CitedRule, Finding, Status, assess, read_answers, read_rules }

// A world with no assumptions, and one with some unless they're contradicted. That gives no
// findings, and is tried in contradictions.tests.
fn worlds_from(seed: u64) -> List<World> {
  [random_world(seed), assuming_world(seed)].filter(world => world.has_findings())
}

fn World.has_findings(self) -> Bool { @can_hold(@answers, @assumed()) }

fn World.findings(self) -> List<Finding> {
  assess(read_answers(read_rules(@rules_text()), @answers_text()))
}

fn World.status(self, permit: Int) -> Status {
  all = @ways(@answers, @assumed())
  count = all.count(way => @is_required(permit, way))
  if count == all.size { :required } else if count == 0 { :not_required } else { :undetermined }
}

fn World.any_applies(self, rules: [CitedRule], way: [Int]) -> Bool {
  rules.any(rule => @rules[number_in(rule.name)].1.is_true(way))
}

fn missing_in(finding: Finding) -> List<Asked> {
  finding.missing.filter_map(question => Asked.from_name(question.name))
}

test "each permit comes after its prerequisites, with the status that every way gives" (seed: u64) {
  for world in worlds_from(seed) {
    findings = world.findings()
    order = findings.map(finding => number_in(finding.permit))
    expect order.sorted() == [0, 1, 2, 3]
    for (permit, needed) in world.needs {
      expect order.find(needed) is some(first) and order[first..].has(permit)
    }

    for finding in findings {
      expect finding.status == world.status(number_in(finding.permit))
    }
  }
}

test "each sign is exact at fractional, negative and extreme thresholds" {
  for world in comparison_worlds(each(Asked.seats, Asked.area)) {
    expect world.findings()[0].status == world.status(0)
  }
}

test "the missing answers are those that could change the result, less any to spare" (seed: u64) {
  for world in worlds_from(seed) {
    all = world.ways(world.answers, world.assumed())
    for finding in world.findings() {
      permit = number_in(finding.permit)
      listed = world.listed_without_assumptions(permit)
      var kept = listed
      for asked in reverse listed {
        fewer = kept.filter(other => other != asked)
        if decide(fewer, all, way => world.is_required(permit, way)) { kept = fewer }
      }

      expect finding.missing.map(it => it.name) == kept.map(it => "{it.name}")
      expect kept == listed or not world.assumptions.is_empty()
      expect finding.missing.is_empty() == (finding.status != :undetermined)
    }
  }
}

// Expects the rule to be cited for its own permit, with a real link from there to this one.
fn World.expect_link(self, rule: CitedRule, permit: Int) {
  owner = @rules[number_in(rule.name)].0
  expect number_in(rule.permit) == owner
  if rule.needed_by is some(link) {
    expect @leads_to(owner, number_in(link)) and @needs.has((number_in(link), permit))
  } else {
    expect owner == permit
  }
}

fn World.expect_right_reason(self, reason: Parts, finding: Finding) {
  Parts { status, rules, answers, assumed } = reason
  permit = number_in(finding.permit)
  all = @ways(@answers, @assumed())
  expect status == finding.status
  expect all.all(way => @any_applies(rules, way) == @is_required(permit, way))
  for rule in rules {
    @expect_link(rule, permit)
    others = rules.filter(other => other != rule)
    expect status == :not_required
      or all.any(way => @any_applies([rule], way) and not @any_applies(others, way))
  }

  missing = missing_in(finding)
  expect_just_enough(only_cited(answers, @answers), assumed, (given, names) => {
    decide(missing, @ways(given, names), way => @any_applies(rules, way))
  })

  expect assumed.is_empty() == decide(missing, @endings(@answers), way => @any_applies(rules, way))
}

test "every reason bears out the status, and has no rule, answer or assumption to spare" (
  seed: u64,
) {
  for world in worlds_from(seed) {
    for finding in world.findings() {
      for reason in finding.reasons { world.expect_right_reason(parts_of(reason), finding) }

      // It takes every rule to show that a permit isn't required.
      permit = number_in(finding.permit)
      rule_count = world.rules.count(((owner, _)) => world.leads_to(owner, permit))
      if finding.status == :not_required {
        expect finding.reasons.size == rule_count
      } else {
        expect not finding.reasons.is_empty()
      }
    }
  }
}

test "a permit's own rules are cited first, and none is cited twice" (seed: u64) {
  for finding in worlds_from(seed).flat_map(world => world.findings()) {
    rules = finding.reasons.flat_map(reason => parts_of(reason).rules)
    expect rules.map(rule => rule.permit != finding.permit).is_sorted()
    expect Set.of(rules.map(rule => rule.name)).size == rules.size
  }
}

test "a rule that applies cites the answers that it mentions first, where others would do" (
  seed: u64,
) {
  world = random_world(seed)
  for reason in world.findings().flat_map(finding => finding.reasons) {
    :applies(rule, answers, _) = reason else continue
    mentioned = world.rules[number_in(rule.name)].1.mentions()
    var kept = mentioned
    for asked in reverse mentioned {
      fewer = kept.filter(other => other != asked)
      var given = unanswered
      for it in fewer { given[Int(it)] = world.answers[Int(it)] }
      if world.endings(given).all(way => world.any_applies([rule], way)) { kept = fewer }
    }

    expect answers.map(cited => cited.question) == kept.map(it => "{it.name}")
  }
}

test "an assumption that says nothing changes no finding" (seed: u64) {
  world = World { ..assuming_world(seed), assumptions: [] }
  expect World { ..world, assumptions: [:plainly(:always)] }.findings() == world.findings()
}

// The tests above would pass on dull worlds too, so this says what they have to be drawn with.
test "the drawn worlds have every kind of condition, threshold and reason" {
  worlds = List.filled_by(300, seed => random_world(u64(seed)))
  rules = worlds.flat_map(world => world.rules_text().lines().map(line => "{line}\n"))
  for part in [
    "not always",
    "not not",
    "not (",
    "((",
    " -1\n",
    ".000001",
    " -999999999999.999999",
  ] {
    expect rules.any(rule => rule.contains(part))
  }

  expect rules.any(rule => rule.contains(" and ") and rule.contains(" or ") and not rule.has('('))

  reasons = worlds.flat_map(world => world.findings().flat_map(finding => finding.reasons))
  expect reasons.any(reason => reason is :applies(_, [_, _, ..], []))
  expect reasons.any(reason => reason is :does_not_apply(_, [_, _, ..], []))
  expect reasons.any(reason => reason is :one_must_apply(_, [_, ..], []))
  expect reasons.any(reason => reason is :may_apply([_, _, ..], [_, ..], []))
}

test "the worlds with assumptions have every use of one" {
  worlds = List.filled_by(1000, seed => assuming_world(u64(seed))).filter(it => it.has_findings())
  reasons = worlds.flat_map(world => world.findings().flat_map(finding => finding.reasons))
  expect reasons.any(reason => reason is :applies(_, [_, ..], [_, _, ..]))
  expect reasons.any(reason => reason is :does_not_apply(_, [_, _, ..], [_, ..]))
  expect reasons.any(reason => reason is :one_must_apply(_, _, [_, ..]))
  expect reasons.any(reason => reason is :may_apply([_, _, ..], [_, ..], [_, ..]))
}
