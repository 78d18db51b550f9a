import random
import ../model { World, number_in, random_world }
import ../text/answer_file
import ../text/rule_file

const town = """
  question food: yes/no
  permit cafe needs kitchen, fire rule r: food
  permit kitchen needs license
  permit fire
  permit license
  permit sign rule s: always
  """

fn names_given(names: [Text], answers: Str = "food = yes") -> List<Text> {
  interview = answer_file.parse(rule_file.parse(town), answers)
  assess_only(interview, names).map(finding => finding.permit)
}

test "permits are given in the order that they're first named" {
  expect names_given(["sign", "license", "sign", "fire"]) == ["sign", "license", "fire"]
  expect names_given([]) == []
}

test "the first name that isn't exactly a permit's is reported" {
  name = each("Sign", "sig", " sign", "", "food", "s", "sign,fire")
  expect names_given(["sign", name, "awning"]) fails UnknownPermit(e) and e.name == name
}

test "a required permit comes after all of its prerequisites, named or not" {
  expect names_given(["sign", "cafe"]) == ["sign", "license", "kitchen", "fire", "cafe"]
  expect names_given(["kitchen", "sign", "license"]) == ["license", "kitchen", "sign"]
  expect names_given(["fire", "sign", "cafe"]) == ["fire", "sign", "license", "kitchen", "cafe"]
}

test "a permit that isn't known to be required brings in no other, and moves none" {
  answers = each("food = no", "")
  expect names_given(["cafe"], answers) == ["cafe"]
  expect names_given(["cafe", "license", "kitchen"], answers) == ["cafe", "license", "kitchen"]
}

fn expected_permits(world: World, named: [Int]) -> List<Int> {
  endings = world.endings(world.answers)
  var expected = List<Int>()
  for permit in named {
    is_required = endings.all(ending => world.is_required(permit, ending))
    for other in world.order() {
      if other == permit or (is_required and world.leads_to(permit, other)) {
        expected.push_unique(other)
      }
    }
  }

  expected
}

test "the findings are the model's choice, and are those of the full report" (seed: u64) {
  world = random_world(seed, 7)
  var rng = random.new(~seed)
  named = List.filled_by(rng.below(6), _ => Int(rng.below(world.permit_count)))
  interview = answer_file.parse(rule_file.parse(world.rules_text()), world.answers_text())
  chosen = assess_only(interview, named.map(permit => "p{permit}"))
  expect chosen.map(finding => number_in(finding.permit)) == expected_permits(world, named)
  expect chosen.all(finding => assess(interview).has(finding))
}
