// The slips that the command refuses: a misplaced `#`, an indented permit, a count like 1.000 and
// rules with no permit. Each is followed by what looks like it, but is allowed.
import server/scenarios { CommandResult, run_command, write_file }
import ./main { expect_findings, refused, with_tool }

fn misplaced_sign_at(place: Str) -> CommandResult {
  advice = "take it out of a name or a value, or put a space on each side of it to start a comment"
  refused(1, "{place}: misplaced '#': {advice}")
}

fn separator_at(place: Str, number: Str) -> CommandResult {
  advice = "write thousands without a separator"
  refused(1, "{place}: '{number}' is ambiguous for a count: {advice}")
}

test "a number sign in a name is refused, and doesn't hide the rest of its line" with scenarios {
  (form, column) = each(("form#12", 13), ("form #12", 14))
  rules = """
    permit cafe
      needs {form}, fire
      rule everyone: always
    permit {form} "Form 12"
    permit fire "Fire inspection"
    """
  with_tool(() => {
    write_file("town", rules)
    expect run_command("town") == misplaced_sign_at("town:2:{column}")
  })
}

test "a number sign doesn't cut a condition short" with scenarios {
  rules =
    "question zone: yes/no\nquestion late: yes/no\npermit noise\n  rule hours: zone#b or late\n"
  with_tool(() => {
    write_file("town", rules)
    write_file("owner", "zone = no\nlate = yes\n")
    expect run_command("town owner") == misplaced_sign_at("town:4:19")
  })
}

test "a number sign that touches an answer is refused" with scenarios {
  (answers, place) = each(("# Ann\nseats = 12#note\n", "2:11"), ("seats = #12\n", "1:9"))
  with_tool(() => {
    write_file("town", "question seats: count\npermit assembly\n  rule crowd: seats > 10\n")
    write_file("owner", answers)
    expect run_command("town owner") == misplaced_sign_at("owner:{place}")
  })
}

test "comments and quoted text in the rules may have number signs" with scenarios {
  rules = """
    \u{FEFF}#1 of 2 files
    permit cafe #the main one, see form#12
      #2 is the old clause
      needs form-12, fire\t# 12 is the form
      rule everyone: always #
    permit form-12 "Form#12, or #13"
    permit fire "Fire inspection"

    """
  expected = """
    form-12 (Form#12, or #13): required
      rule everyone (for cafe, which needs this) always applies

    fire (Fire inspection): required
      rule everyone (for cafe, which needs this) always applies

    cafe: required
      prerequisites: form-12, fire
      rule everyone always applies

    """
  with_tool(() => {
    write_file("town", rules)
    expect run_command("town") == CommandResult { stdout: expected }
  })
}

test "a comment may stand before, after or in place of an answer" with scenarios {
  rules = """
    question music: yes/no
    question seats: count
    permit assembly
      rule band: music
      rule crowd: seats > 10
    """
  expected = "assembly: undetermined\n  rule crowd may apply\n  missing answer: seats\n"
  with_tool(() => {
    write_file("town", rules)
    write_file("owner", "#1 visit\r\nmusic = no #for now\r\nseats = # 12 or so\r\n")
    expect run_command("town owner") == CommandResult { stdout: expected }
  })
}

test "a permit that's indented inside another doesn't take its rules" with scenarios {
  (inside, place) = each(
    ("  needs fire\n    permit fire\n  rule r: food\n", "4:5"),
    ("\tneeds fire\n\t# the fire code\n\tpermit fire\n\trule r: food\n", "5:2"),
  )
  message = "this permit is indented further than the one before it: permits don't nest, so line "
    + "them up, each above its own rules and prerequisites"
  with_tool(() => {
    write_file("town", "question food: yes/no\npermit cafe\n{inside}")
    expect run_command("town answers") == refused(1, "town:{place}: {message}")
  })
}

test "any other layout is free" with scenarios {
  rules = """
    question food: yes/no
        permit cafe
    needs fire
      rule r: food
        permit fire permit sign
    permit tax_id
            rule everyone: always
    """
  expected = """
    fire: required
      rule r (for cafe, which needs this) applies, given food = yes

    cafe: required
      prerequisites: fire
      rule r applies, given food = yes

    sign: not required
      no rule calls for it

    tax_id: required
      rule everyone always applies

    """
  expect_findings(rules, "food = yes\n", expected)
}

test "a thousand that's written with a point isn't read as one" with scenarios {
  with_tool(() => {
    write_file("town", "question seats: count\npermit assembly\n  rule crowd: seats >= 50\n")
    write_file("owner", "seats = 1.000\n")
    expect run_command("town owner") == separator_at("owner:1:9", "1.000")
    write_file("town", "question seats: count\npermit arena\n  rule crowd: seats >= 1.500\n")
    write_file("owner", "seats = 20\n")
    expect run_command("town owner") == separator_at("town:3:24", "1.500")
  })
}

test "any other point is a decimal point" with scenarios {
  rules = """
    question seats: count
    question strength: number
    question cost: number
    permit seating
      rule few: seats > 2.5
    permit liquor
      rule strong: strength > 3.125
    permit building
      rule works: cost > 500
    """
  expected = """
    seating: required
      rule few applies, given seats = 12

    liquor: required
      rule strong applies, given strength = 4.875

    building: not required
      rule works doesn't apply, given cost = 1

    """
  expect_findings(rules, "seats = 12.0\nstrength = 4.875\ncost = 1.000", expected)
}

test "rules with no permit don't pass for needing none" with scenarios {
  rules = each("", "# Town rules\nquestion food: yes/no\n")
  command = each("town", "town answers", "--only cafe town")
  with_tool(() => {
    write_file("town", rules)
    expect run_command(command) == refused(1, "town:1:1: these rules declare no permit")
  })
}
