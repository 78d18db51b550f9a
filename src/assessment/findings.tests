// Findings for rules that were written by hand. against_model.tests has the random ones.
import ../questions { Answer, CitedAnswer }
import ../text/answer_file
import ../text/rule_file
import ./reasons { CitedRule }

const asked = """
  question a: yes/no
  question b: yes/no
  question c: yes/no
  question seats: count
  question area: number

  """

// Answers are separated by semicolons.
fn findings_for(rules: Str, answers: Str = "") -> List<Finding> {
  assess(answer_file.parse(rule_file.parse(asked + rules), answers.replace(";", "\n")))
}

fn finding_for(condition: Str, answers: Str = "") -> Finding {
  findings_for("permit p rule r: {condition}", answers)[0]
}

test "an unanswered question isn't a no, even under negation" {
  expect finding_for(each("a", "not a", "not not a", "seats > 0", "not seats > 0")).status
    == :undetermined
  expect finding_for("not a", "a = no").status == :required
  expect finding_for("not a", "a = yes").status == :not_required
}

test "an unanswered question stays open through a chain of prerequisites" {
  chain = "permit top needs middle rule r: not a permit middle needs base permit base"
  expect findings_for(chain).map(it => it.permit) == ["base", "middle", "top"]
  expect findings_for(chain).all(it => it.status == :undetermined)
  expect findings_for(chain, "a = no").all(it => it.status == :required)
  expect findings_for(chain, "a = yes").all(it => it.status == :not_required)
}

test "needing a prerequisite doesn't mean needing what depends on it" {
  expect findings_for("permit top needs base permit base rule r: always").map(it => it.status)
    == [:required, :not_required]
}

test "a permit is settled when the missing answers can't change it" {
  expect finding_for("a or b", "a = yes").status == :required
  expect finding_for("a and b", "a = no").status == :not_required
  expect finding_for("a and b or a and not b", "a = yes").status == :required
  expect finding_for(each("area > 10 or area <= 10", "seats >= 0")).status == :required
  expect finding_for(each("a and not a", "area > 50 and area < 20")).status == :not_required
}

test "no count lies between two whole numbers, but a number can" {
  expect finding_for("seats <= 10 or seats >= 11").status == :required
  expect finding_for("area <= 10 or area >= 11").status == :undetermined
}

test "a shared prerequisite can be settled while the permits that need it aren't" {
  rules = "permit base permit small needs base rule s: seats < 50 permit large needs base rule l: seats >= 50"
  expect findings_for(rules).map(it => it.status) == [:required, :undetermined, :undetermined]
}

fn missing_for(condition: Str, answers: Str = "") -> List<Text> {
  finding_for(condition, answers).missing.map(question => question.name)
}

test "only the missing answers that still matter are named" {
  expect missing_for("seats > 5 and b or a") == ["a", "b", "seats"]
  expect missing_for("a and b or c", "a = no") == ["c"]
  expect missing_for("a and b or c", "a = yes") == ["b", "c"]
  expect missing_for("a or b", "a = yes").is_empty()
}

test "a question that a rule mentions to no effect isn't named" {
  expect missing_for(each("a or a and b", "a and b or a and not b", "a and seats >= 0")) == ["a"]
  expect missing_for("seats > 10 or seats > 20 and b") == ["seats"]
}

test "a question can matter to a permit, and not to its prerequisite" {
  findings = findings_for("permit top needs base rule t: a and b permit base rule r: a")
  expect findings.map(it => it.missing.map(question => question.name)) == [["a"], ["a", "b"]]
}

// Fills in the pattern's # with each of 0 to 39, and joins the copies.
fn forty(pattern: Str, joiner: Str) -> Text {
  List.filled_by(40, n => pattern.replace("#", "{n}")).join(joiner)
}

fn wide_finding(rules: Str, answers: Str = "") -> Finding {
  questions = forty("question x#: yes/no question y#: yes/no", " ")
  findings_for("{questions} permit p {rules}", answers)[0]
}

// Trying each way to meet or break the forty pairs would take 2^40 steps.
test "wide rules that overlap are compared without trying every combination" {
  wide = each(forty("x# and y#", " or "), forty("(x# or y#)", " and "))
  expect wide_finding("rule r: {wide} rule s: not ({wide})").status == :required
  expect wide_finding("rule r: {wide} rule s: a and ({wide})").missing.size == 80
  expect wide_finding("rule r: (a or b) and {wide}", "a = yes").missing.size == 80
  expect wide_finding(forty("rule r#: x# and y# rule s#: a and x# and y#", " ")).missing.size == 80
}

// Each run takes a second or two. If the work grew with the cube of a list's length, it would go
// past stet's limit on a test's steps, so don't lift that by `set_time_limit`.
test "rules that share a long list of codes or bands are compared quickly" {
  part = each("seats = #7", "area >= #2 and area < #6", "seats >= # and area <= #")
  listed = List.filled_by(2500, n => part.replace("#", "{n}")).join(" or ")
  expect findings_for("permit p rule r: {listed} rule s: not ({listed})")[0].status == :required
  expect findings_for("permit p rule r: {listed} rule s: a and ({listed})")[0].reasons
    == [:may_apply([own("r")], [], [])]
}

fn own(name: Str) -> CitedRule { CitedRule { name, permit: "p" } }

fn said(question: Str, answer: Answer) -> CitedAnswer { CitedAnswer { question, answer } }

test "a required permit cites the rules that apply, and not those that failed or are open" {
  rules = "permit p rule r: a or b rule s: not a rule t: c rule u: seats > 5"
  expect findings_for(rules, "a = yes; b = no; seats = 9; area = 1")[0].reasons == [
    :applies(own("r"), [said("a", :yes)], []),
    :applies(own("u"), [said("seats", :number(9))], []),
  ]
}

test "a permit that isn't required cites what rules out each rule" {
  expect findings_for(
    "permit p rule r: a and b rule s: c and not c",
    "a = yes; b = no; c = no",
  )[0].reasons
    == [:does_not_apply(own("r"), [said("b", :no)], []), :does_not_apply(own("s"), [], [])]
  expect findings_for("permit p")[0].reasons.is_empty()
}

test "rules that settle a permit between them are cited together" {
  rules = "permit p rule r: a and b rule s: c rule t: a and not b"
  expect findings_for(rules, "a = yes; seats = 1")[0].reasons
    == [:one_must_apply([own("r"), own("t")], [said("a", :yes)], [])]
}

test "an undetermined permit cites the rules that it turns on" {
  rules = "permit p rule r: a and b rule s: b and c rule t: not a"
  expect findings_for(rules, "a = yes")[0].reasons
    == [:may_apply([own("r")], [said("a", :yes)], [])]
}

test "a prerequisite cites the rule at the far end of its chain, after its own" {
  rules = "permit top needs middle rule r: a permit middle needs p permit p rule s: a"
  far = CitedRule { name: "r", permit: "top", needed_by: "middle" }
  expect findings_for(rules, "a = yes")[0].reasons
    == [:applies(own("s"), [said("a", :yes)], []), :applies(far, [said("a", :yes)], [])]
}

test "a reason cites no assumption where the answers alone would do" {
  rules = "assume x: if a then b and c permit p rule r: b and c"
  expect findings_for(rules, "a = yes; b = yes; c = yes")[0].reasons
    == [:applies(own("r"), [said("b", :yes), said("c", :yes)], [])]
  expect findings_for(rules, "a = yes; c = yes")[0].reasons
    == [:applies(own("r"), [said("a", :yes)], ["x"])]
}

test "rules that settle a permit whatever is assumed are preferred as a group" {
  rules = "assume x: b or c permit p rule r: b rule s: c rule t: a rule u: not a"
  expect findings_for(rules)[0].reasons == [:one_must_apply([own("t"), own("u")], [], [])]
}

test "a rule that the assumptions rule out, or let another cover, isn't cited as open" {
  rules = "assume x: not c assume y: if a then b permit p rule r: a rule s: b rule t: c"
  expect findings_for(rules)[0].reasons == [:may_apply([own("s")], [], [])]
}

fn missing_assuming(assumed: Str, condition: Str, answers: Str = "") -> List<Text> {
  finding_for("{condition} assume x: {assumed}", answers).missing.map(question => question.name)
}

test "the last questions are dropped while the rest would still settle the permit" {
  expect missing_assuming("exactly one of b, a", "b or a and seats > 10") == ["a", "seats"]
  expect missing_assuming("if a then b", "a or b") == ["b"]
  expect missing_assuming("at most one of a, b", "b or c", "a = yes") == ["c"]
  expect missing_assuming("at most one of a, b", "a or b") == ["a", "b"]
}

test "a question that wouldn't be listed without the assumptions isn't listed with them" {
  expect missing_assuming("exactly one of a, b, c", "b or c") == ["b", "c"]
}

test "an undetermined permit cites what lets a question go unasked" {
  expect finding_for("b or c assume x: at most one of a, b", "a = yes").reasons
    == [:may_apply([own("r")], [said("a", :yes)], ["x"])]
}
