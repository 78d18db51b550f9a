// These tests run the real main on a simulated machine. The files named main_*.tests each take one
// more subject, and share the helpers here.
import server/scenarios { CommandResult, run_command, start_command, write_file }

// Starts with small files named `rules` and `answers`.
pub fn with_tool(scene: fn()) {
  rules = "question food: yes/no\npermit cafe needs business\n  rule r: food\npermit business\n"
  scenarios.run(main, autostart: false, files: [("rules", rules), ("answers", "food = yes")], scene)
}

// Starts with these rules in `town`, and these answers in `owner`.
pub fn with_files(rules: Str, answers: Str, scene: fn()) {
  scenarios.run(main, autostart: false, files: [("town", rules), ("owner", answers)], scene)
}

pub fn expect_findings(rules: Str, answers: Str, expected: Str) {
  with_files(rules, answers, () => {
    expect run_command("town owner") == CommandResult { stdout: expected }
  })
}

pub fn refused(exit_code: u8, message: Str) -> CommandResult {
  CommandResult { exit_code, stderr: "permits: {message}\n" }
}

test "the findings are printed with prerequisites first" with scenarios {
  expected = """
    business: required
      rule r (for cafe, which needs this) applies, given food = yes

    cafe: required
      prerequisites: business
      rule r applies, given food = yes

    """
  with_tool(() => {
    expect run_command("rules answers") == CommandResult { stdout: expected }
  })
}

test "with no file of answers, every question is open" with scenarios {
  with_tool(() => {
    result = run_command("rules")
    expect result.exit_code == 0 and result.stdout.count("missing answer: food") == 2
  })
}

test "an open permit cites the rules of all that need it, however far up the chain" with scenarios {
  rules = """
    question home: yes/no "Will you work from home?"
    question seats: count
    question music: yes/no
    permit cafe
      needs occupancy
      rule 8.10: not home
    permit occupancy
      needs zoning
      rule 14.10: music and seats > 20
    permit zoning
    """
  expected = """
    zoning: undetermined
      any of these may apply, given music = yes:
        rule 14.10 (for occupancy, which needs this)
        rule 8.10 (for cafe, which needs this through occupancy)
      missing answer: home (Will you work from home?)
      missing answer: seats

    occupancy: undetermined
      prerequisites: zoning
      any of these may apply, given music = yes:
        rule 14.10
        rule 8.10 (for cafe, which needs this)
      missing answer: home (Will you work from home?)
      missing answer: seats

    cafe: undetermined
      prerequisites: occupancy
      rule 8.10 may apply
      missing answer: home (Will you work from home?)

    """
  expect_findings(rules, "music = yes\nhome = ?\n", expected)
}

test "a permit can be settled with no answers, and only a count has no gap from 10 to 11"
    with scenarios {
  rules = """
    question seats: count
    question area: number
    question late: yes/no
    permit seating
      rule small: seats <= 10
      rule large: seats >= 11
    permit floor
      rule size: area <= 10 or area >= 11
    permit noise
      rule hours: late and not late
    """
  expected = """
    seating: required
      one of these is sure to apply:
        rule small
        rule large

    floor: undetermined
      rule size may apply
      missing answer: area

    noise: not required
      rule hours can never apply

    """
  with_files(rules, "", () => {
    expect run_command("town") == CommandResult { stdout: expected }
  })
}

test "numbers are exact and are printed plainly, in files with CR LF" with scenarios {
  rules = """
    question cost: number
    question chill: number
    question seats: count
    permit building
      rule works: cost > 999999999999.999998
    permit freezer
      rule cold: chill < -18.5
    permit arena
      rule crowd: seats = 1000
    """
  expected = """
    building: required
      rule works applies, given cost = 999999999999.999999

    freezer: not required
      rule cold doesn't apply, given chill = -18.5

    arena: required
      rule crowd applies, given seats = 1000

    """
  answers = "cost = 999999999999.999999\r\nchill = -18.50\r\nseats = 1e3\r\n"
  expect_findings(rules.replace("\n", "\r\n") + "\r\n", answers, expected)
}

test "a fault in either file is reported in place of any findings" with scenarios {
  with_tool(() => {
    write_file("typo", "food = yes\nfod = no")
    expect run_command("rules typo")
      == refused(1, "typo:2:1: the rules have no question named 'fod'")
    write_file("broken", "permit a\n  needs b")
    expect run_command("broken answers")
      == refused(1, "broken:2:9: no permit named 'b' is declared")
    write_file("circle", "permit a needs a")
    expect run_command("circle") == refused(1, "circle: circular prerequisites: a needs a")
  })
}

test "a circle is reported even if the answers call for none of its permits" with scenarios {
  rules = """
    question food: yes/no
    permit sign
      rule s: always
    permit cafe
      needs fire
      rule r: food
    permit fire
      needs occupancy
    permit occupancy
      needs cafe
    """
  circle = "cafe needs fire, which needs occupancy, which needs cafe"
  with_files(rules, "food = no\n", () => {
    expect run_command("town owner") == refused(1, "town: circular prerequisites: {circle}")
  })
}

test "an answer of the wrong kind is refused, even if no rule asks for it" with scenarios {
  rules = "question food: yes/no\nquestion seats: count\npermit cafe\n  rule r: food\n"
  with_files(rules, "food = yes\nseats = 2.5\n", () => {
    expect run_command("town owner")
      == refused(1, "owner:2:1: the answer to 'seats' has to be a whole number, 0 or more")
  })
}

test "a file that can't be read isn't taken as empty" with scenarios {
  with_tool(() => {
    expect run_command(each("x", "rules x")) == refused(2, "\"x\": no such file or folder")
    expect run_command("").exit_code == 2
    expect run_command("--help").stdout.contains("usage")
  })
}

test "a reader that goes away ends the tool with 141" with scenarios {
  with_tool(() => {
    process = start_command("rules")
    process.close_output()
    expect process.wait_for_exit(1m) == 141
  })
}
