// These tests run the real main on a simulated machine. The files named main_*.tests each take one
// more subject, and share the helpers here.
import server/scenarios { CommandResult, run_command, start_command, write_file }

// Starts with small files named `rules` and `answers`.
pub fn with_tool(scene: fn()) {
  rules = "question food: yes/no\npermit cafe needs business\n  rule r: food\npermit business\n"
  scenarios.run(main, autostart: false, files: [("rules", rules), ("answers", "food = yes")], scene)
}

// Starts with these rules in `town`, and these answers in `owner`.
pub fn with_files(rules: Str, answers: Str, scene: fn()) {
  scenarios.run(main, autostart: false, files: [("town", rules), ("owner", answers)], scene)
}

pub fn expect_findings(rules: Str, answers: Str, expected: Str) {
  with_files(rules, answers, () => {
    expect run_command("town owner") == CommandResult { stdout: expected }
  })
}

pub fn refused(exit_code: u8, message: Str) -> CommandResult {
  CommandResult { exit_code, stderr: "permits: {message}\n" }
}

test "the findings are printed with prerequisites first" with scenarios {
  expected = """
    business: required
      rule r (for cafe, which needs this) applies, given food = yes

    cafe: required
      prerequisites: business
      rule r applies, given food = yes

    """
  with_tool(() => {
    expect run_command("rules answers") == CommandResult { stdout: expected }
  })
}

test "with no file of answers, every question is open" with scenarios {
  with_tool(() => {
    result = run_command("rules")
    expect result.exit_code == 0 and result.stdout.count("missing answer: food") == 2
  })
}

test "a fault in either file is reported in place of any findings" with scenarios {
  with_tool(() => {
    write_file("typo", "food = yes\nfod = no")
    expect run_command("rules typo")
      == refused(1, "typo:2:1: the rules have no question named 'fod'")
    write_file("broken", "permit a\n  needs b")
    expect run_command("broken answers")
      == refused(1, "broken:2:9: no permit named 'b' is declared")
    write_file("circle", "permit a needs a")
    expect run_command("circle") == refused(1, "circle: circular prerequisites: a needs a")
  })
}

test "a file that can't be read isn't taken as empty" with scenarios {
  with_tool(() => {
    expect run_command(each("x", "rules x")) == refused(2, "\"x\": no such file or folder")
    expect run_command("").exit_code == 2
    expect run_command("--help").stdout.contains("usage")
  })
}

test "a reader that goes away ends the tool with 141" with scenarios {
  with_tool(() => {
    process = start_command("rules")
    process.close_output()
    expect process.wait_for_exit(1m) == 141
  })
}
