// These tests run the real main on a simulated machine.
import server/scenarios { CommandResult, run_command, start_command, write_file }

fn with_tool(scene: fn()) {
  rules = "question food: yes/no\npermit cafe needs business\n  rule r: food\npermit business\n"
  scenarios.run(main, autostart: false, files: [("rules", rules), ("answers", "food = yes")], scene)
}

fn refused(exit_code: u8, message: Str) -> CommandResult {
  CommandResult { exit_code, stderr: "permits: {message}\n" }
}

test "the findings are printed with prerequisites first" with scenarios {
  expected = """
    business: required
      rule r (for cafe, which needs this) applies, given food = yes

    cafe: required
      prerequisites: business
      rule r applies, given food = yes

    """
  with_tool(() => {
    expect run_command("rules answers") == CommandResult { stdout: expected }
  })
}

test "with no file of answers, every question is open" with scenarios {
  with_tool(() => {
    result = run_command("rules")
    expect result.exit_code == 0 and result.stdout.count("missing answer: food") == 2
  })
}

test "a fault in either file is reported in place of any findings" with scenarios {
  with_tool(() => {
    write_file("typo", "food = yes\nfod = no")
    expect run_command("rules typo")
      == refused(1, "typo:2:1: the rules have no question named 'fod'")
    write_file("broken", "permit a\n  needs b")
    expect run_command("broken answers")
      == refused(1, "broken:2:9: no permit named 'b' is declared")
    write_file("circle", "permit a needs a")
    expect run_command("circle") == refused(1, "circle: circular prerequisites: a needs a")
  })
}

fn misplaced_sign_at(place: Str) -> CommandResult {
  advice = "take it out of a name or a value, or put a space on each side of it to start a comment"
  refused(1, "{place}: misplaced '#': {advice}")
}

test "a number sign in a name is refused, and doesn't hide the rest of its line" with scenarios {
  (form, column) = each(("form#12", 13), ("form #12", 14))
  rules = """
    permit cafe
      needs {form}, fire
      rule everyone: always
    permit {form} "Form 12"
    permit fire "Fire inspection"
    """
  with_tool(() => {
    write_file("town", rules)
    expect run_command("town") == misplaced_sign_at("town:2:{column}")
  })
}

test "a number sign doesn't cut a condition short" with scenarios {
  rules =
    "question zone: yes/no\nquestion late: yes/no\npermit noise\n  rule hours: zone#b or late\n"
  with_tool(() => {
    write_file("town", rules)
    write_file("owner", "zone = no\nlate = yes\n")
    expect run_command("town owner") == misplaced_sign_at("town:4:19")
  })
}

test "a number sign that touches an answer is refused" with scenarios {
  (answers, place) = each(("# Ann\nseats = 12#note\n", "2:11"), ("seats = #12\n", "1:9"))
  with_tool(() => {
    write_file("town", "question seats: count\npermit assembly\n  rule crowd: seats > 10\n")
    write_file("owner", answers)
    expect run_command("town owner") == misplaced_sign_at("owner:{place}")
  })
}

test "comments and quoted text in the rules may have number signs" with scenarios {
  rules = """
    \u{FEFF}#1 of 2 files
    permit cafe #the main one, see form#12
      #2 is the old clause
      needs form-12, fire\t# 12 is the form
      rule everyone: always #
    permit form-12 "Form#12, or #13"
    permit fire "Fire inspection"

    """
  expected = """
    form-12 (Form#12, or #13): required
      rule everyone (for cafe, which needs this) always applies

    fire (Fire inspection): required
      rule everyone (for cafe, which needs this) always applies

    cafe: required
      prerequisites: form-12, fire
      rule everyone always applies

    """
  with_tool(() => {
    write_file("town", rules)
    expect run_command("town") == CommandResult { stdout: expected }
  })
}

test "a comment may stand before, after or in place of an answer" with scenarios {
  rules = """
    question music: yes/no
    question seats: count
    permit assembly
      rule band: music
      rule crowd: seats > 10
    """
  expected = "assembly: undetermined\n  rule crowd may apply\n  missing answer: seats\n"
  with_tool(() => {
    write_file("town", rules)
    write_file("owner", "#1 visit\r\nmusic = no #for now\r\nseats = # 12 or so\r\n")
    expect run_command("town owner") == CommandResult { stdout: expected }
  })
}

test "a file that can't be read isn't taken as empty" with scenarios {
  with_tool(() => {
    expect run_command(each("x", "rules x")) == refused(2, "\"x\": no such file or folder")
    expect run_command("").exit_code == 2
    expect run_command("--help").stdout.contains("usage")
  })
}

test "a reader that goes away ends the tool with 141" with scenarios {
  with_tool(() => {
    process = start_command("rules")
    process.close_output()
    expect process.wait_for_exit(1m) == 141
  })
}

test "assumptions that clash, or are mistaken, are reported in place of findings" with scenarios {
  clashing = """
    question is_storefront: yes/no
    question is_truck: yes/no
    question is_cart: yes/no
    assume premises: exactly one of is_storefront, is_truck, is_cart
    assume mobile: is_truck or is_cart
    assume base: if is_truck or is_cart then is_storefront
    permit license
      rule everyone: always
    """
  mistaken = """
    question is_truck: yes/no
    question seats: count
    assume kind: exactly one of is_truck, seats
    permit license
      rule everyone: always
    """
  with_tool(() => {
    write_file("town", clashing)
    expect run_command(each("town", "town answers"))
      == refused(1, "town: there's no way to meet these assumptions: premises, mobile, base")
    write_file("town", mistaken)
    expect run_command("town")
      == refused(1, "town:3:39: 'seats' takes a number: list only yes/no questions")
  })
}

fn expect_findings(rules: Str, answers: Str, expected: Str) {
  with_tool(() => {
    write_file("town", rules)
    write_file("owner", answers)
    expect run_command("town owner") == CommandResult { stdout: expected }
  })
}

test "the words of an assumption can still be names" with scenarios {
  rules = """
    question if: yes/no
    question one: yes/no
    permit exactly
      needs assume
      rule then: if and not one
    permit assume
    """
  expect_findings(
    rules,
    "if = yes\none = no\n",
    """
      assume: required
        rule then (for exactly, which needs this) applies, given if = yes, one = no

      exactly: required
        prerequisites: assume
        rule then applies, given if = yes, one = no

      """,
  )
}

const bar = """
  question serves_spirits: yes/no
  question serves_alcohol: yes/no
  question seats: count
  question floor_area: number
  assume seated: if serves_alcohol then seats >= 20
  assume size: floor_area > 0
  assume drinks: if serves_spirits then serves_alcohol
  permit seating
    rule 15.01: seats > 10
  permit kiosk
    rule 4.20: seats < 5 and floor_area < 20
  permit assembly
    rule 15.05: seats >= 50
  """

test "answers that contradict the assumptions are reported in place of findings" with scenarios {
  message = "there's no way to have serves_spirits = yes, seats = 12, assuming seated, drinks"
  with_tool(() => {
    write_file("town", bar)
    write_file("owner", "seats = 12\nfloor_area = 80\nserves_spirits = yes\nserves_alcohol = yes\n")
    expect run_command("town owner") == refused(1, "owner:3:1: {message}")
  })
}

test "one yes in a list rules out the others, for prerequisites too" with scenarios {
  rules = """
    question serves_food: yes/no
    question is_storefront: yes/no
    question is_truck: yes/no
    question is_cart: yes/no
    question is_home: yes/no
    assume premises: exactly one of is_storefront, is_truck, is_cart, is_home
    permit food_service
      needs license
      rule 8.10: serves_food and not is_home
    permit license
    permit mobile_vendor
      needs commissary
      rule 8.40: is_truck or is_cart
    permit commissary
    permit occupancy
      rule 14.10: is_storefront
    """
  expected = """
    license: required
      rule 8.10 (for food_service, which needs this) applies, given serves_food = yes, is_storefront = yes, assuming premises

    food_service: required
      prerequisites: license
      rule 8.10 applies, given serves_food = yes, is_storefront = yes, assuming premises

    commissary: not required
      rule 8.40 (for mobile_vendor, which needs this) doesn't apply, given is_storefront = yes, assuming premises

    mobile_vendor: not required
      prerequisites: commissary
      rule 8.40 doesn't apply, given is_storefront = yes, assuming premises

    occupancy: required
      rule 14.10 applies, given is_storefront = yes

    """
  expect_findings(rules, "serves_food = yes\nis_storefront = yes\n", expected)
}

test "the noes in a list can leave one yes" with scenarios {
  rules = """
    question is_storefront: yes/no
    question is_truck: yes/no
    question is_cart: yes/no
    question beer_only: yes/no
    question serves_spirits: yes/no
    assume premises: exactly one of is_storefront, is_truck, is_cart
    assume bar: at most one of beer_only, serves_spirits
    permit mobile_vendor
      rule 8.40: is_truck or is_cart
    permit occupancy
      rule 14.10: is_storefront
    permit liquor
      rule 9.02: serves_spirits
    """
  expected = """
    mobile_vendor: not required
      rule 8.40 doesn't apply, given is_truck = no, is_cart = no

    occupancy: required
      rule 14.10 applies, given is_truck = no, is_cart = no, assuming premises

    liquor: undetermined
      rule 9.02 may apply
      missing answer: serves_spirits

    """
  expect_findings(rules, "is_truck = no\nis_cart = no\nbeer_only = no\n", expected)
}

test "assumptions lead through unanswered questions, and are named in order" with scenarios {
  expected = """
    seating: required
      rule 15.01 applies, given serves_spirits = yes, assuming seated, drinks

    kiosk: not required
      rule 4.20 doesn't apply, given serves_spirits = yes, assuming seated, drinks

    assembly: undetermined
      rule 15.05 may apply
      missing answer: seats

    """
  expect_findings(bar, "serves_spirits = yes\n", expected)
}

test "assumptions can settle a permit, or spare a question, before any answer" with scenarios {
  rules = """
    question is_storefront: yes/no
    question is_truck: yes/no
    question seats: count
    question floor_area: number
    assume premises: exactly one of is_storefront, is_truck
    assume size: floor_area > 0
    permit license
      rule shop: is_storefront
      rule truck: is_truck
    permit fire
      rule crowd: is_truck or is_storefront and seats > 10
    permit zoning
      rule area: floor_area >= 0
    permit hybrid
      rule both: is_storefront and is_truck
    permit tax_id
      rule everyone: always
    """
  expected = """
    license: required
      one of these is sure to apply, assuming premises:
        rule shop
        rule truck

    fire: undetermined
      rule crowd may apply, assuming premises
      missing answer: is_storefront
      missing answer: seats

    zoning: required
      rule area applies, assuming size

    hybrid: not required
      rule both doesn't apply, assuming premises

    tax_id: required
      rule everyone always applies

    """
  expect_findings(rules, "", expected)
}

fn with_town(scene: fn()) {
  rules = """
    question serves_food: yes/no "Will you serve food?"
    question is_truck: yes/no
    question is_storefront: yes/no
    question sign_area: number "How large is the sign?"
    question works_cost: number
    assume premises: exactly one of is_truck, is_storefront
    permit building "Building permit"
      rule 14.02: works_cost > 5000
    permit food_service
      needs license
      rule 8.10: serves_food
    permit license "Business license"
    permit mobile_vendor
      rule 8.40: is_truck
    permit sign "Sign permit"
      rule 17.50: sign_area > 6
    """
  answers = "serves_food = yes\nis_storefront = yes\nsign_area = 12\nworks_cost = 800\n"
  scenarios.run(main, autostart: false, files: [("town", rules), ("owner", answers)], scene)
}

const sign_and_building = """
  sign (Sign permit): required
    rule 17.50 applies, given sign_area = 12

  building (Building permit): not required
    rule 14.02 doesn't apply, given works_cost = 800

  """

const license = """
  license (Business license): required
    rule 8.10 (for food_service, which needs this) applies, given serves_food = yes

  """

test "--only gives the named permits in order, wherever it stands" with scenarios {
  command = each(
    "--only sign,building town owner",
    "town owner --only sign,building",
    "--only sign --only building town owner",
    "town --only=sign owner --only building,sign",
  )
  with_town(() => {
    expect run_command(command) == CommandResult { stdout: sign_and_building }
  })
}

test "a named permit still cites the rule of one that's left out" with scenarios {
  with_town(() => {
    expect run_command("town owner --only license") == CommandResult { stdout: license }
  })
}

test "--only works with no file of answers" with scenarios {
  expected = """
    sign (Sign permit): undetermined
      rule 17.50 may apply
      missing answer: sign_area (How large is the sign?)

    """
  with_town(() => {
    expect run_command("--only sign town") == CommandResult { stdout: expected }
  })
}

test "a permit that's named twice is given once, at its first place" with scenarios {
  expected = """
    mobile_vendor: not required
      rule 8.40 doesn't apply, given is_storefront = yes, assuming premises

    {sign_and_building}
    """
  with_town(() => {
    expect run_command("--only mobile_vendor,sign --only building,mobile_vendor town owner")
      == CommandResult { stdout: expected }
  })
}

test "--only doesn't part a required permit from its prerequisite" with scenarios {
  names = each("food_service", "food_service,license", "license,food_service")
  expected = """
    {license}
    food_service: required
      prerequisites: license
      rule 8.10 applies, given serves_food = yes

    """
  with_town(() => {
    expect run_command("--only {names} town owner") == CommandResult { stdout: expected }
  })
}

test "--only brings in the prerequisites of a required permit, and of no other" with scenarios {
  rules = """
    question food: yes/no
    question alcohol: yes/no
    permit license
    permit fire
    permit police_check
    permit food_service
      needs license, fire
      rule 8.10: food
    permit liquor
      needs police_check
      rule 9.01: alcohol
    """
  expected = """
    liquor: undetermined
      prerequisites: police_check
      rule 9.01 may apply
      missing answer: alcohol

    license: required
      rule 8.10 (for food_service, which needs this) applies, given food = yes

    fire: required
      rule 8.10 (for food_service, which needs this) applies, given food = yes

    food_service: required
      prerequisites: license, fire
      rule 8.10 applies, given food = yes

    """
  with_tool(() => {
    write_file("town", rules)
    expect run_command("--only liquor,food_service,license town answers")
      == CommandResult { stdout: expected }
  })
}

test "the first unknown or empty name is refused, with no findings" with scenarios {
  (names, unknown) = each(
    ("building,Sign", "Sign"),
    ("awning,tent --only kiosk", "awning"),
    ("'sign, building'", " building"),
    ("sign,", ""),
    (",sign", ""),
    ("sign,,building", ""),
    ("''", ""),
    ("sign --only=", ""),
  )
  with_town(() => {
    expect run_command("--only {names} town owner")
      == refused(2, "--only: the rules have no permit named '{unknown}'")
  })
}

test "a fault in either file is reported as ever, and ahead of an unknown name" with scenarios {
  names = each("sign", "sign,awning", "sign,")
  message = "there's no way to have is_truck = yes, is_storefront = yes, assuming premises"
  with_town(() => {
    write_file("owner", "sign_area = 12\nis_truck = yes\nis_storefront = yes\n")
    expect run_command("--only {names} town owner") == refused(1, "owner:3:1: {message}")
    write_file("town", "permit sign permit a needs a")
    expect run_command("--only {names} town")
      == refused(1, "town: circular prerequisites: a needs a")
  })
}

test "--only takes any name that a permit may have" with scenarios {
  name = each("-a", "--help", "§12.4-b")
  with_tool(() => {
    write_file("town", "permit other permit {name}")
    expect run_command("--only {name} town")
      == CommandResult { stdout: "{name}: not required\n  no rule calls for it\n" }
  })
}

test "--only is in the help, and needs its names" with scenarios {
  with_town(() => {
    expect run_command("--help").stdout.contains("--only NAME,NAME")
    result = run_command("town owner --only")
    expect result.exit_code == 2 and result.stdout == ""
  })
}

test "a permit that's indented inside another doesn't take its rules" with scenarios {
  (inside, place) = each(
    ("  needs fire\n    permit fire\n  rule r: food\n", "4:5"),
    ("\tneeds fire\n\t# the fire code\n\tpermit fire\n\trule r: food\n", "5:2"),
  )
  message = "this permit is indented further than the one before it: permits don't nest, so line "
    + "them up, each above its own rules and prerequisites"
  with_tool(() => {
    write_file("town", "question food: yes/no\npermit cafe\n{inside}")
    expect run_command("town answers") == refused(1, "town:{place}: {message}")
  })
}

test "any other layout is free" with scenarios {
  rules = """
    question food: yes/no
        permit cafe
    needs fire
      rule r: food
        permit fire permit sign
    permit tax_id
            rule everyone: always
    """
  expected = """
    fire: required
      rule r (for cafe, which needs this) applies, given food = yes

    cafe: required
      prerequisites: fire
      rule r applies, given food = yes

    sign: not required
      no rule calls for it

    tax_id: required
      rule everyone always applies

    """
  expect_findings(rules, "food = yes\n", expected)
}

fn separator_at(place: Str, number: Str) -> CommandResult {
  advice = "write thousands without a separator"
  refused(1, "{place}: '{number}' is ambiguous for a count: {advice}")
}

test "a thousand that's written with a point isn't read as one" with scenarios {
  with_tool(() => {
    write_file("town", "question seats: count\npermit assembly\n  rule crowd: seats >= 50\n")
    write_file("owner", "seats = 1.000\n")
    expect run_command("town owner") == separator_at("owner:1:9", "1.000")
    write_file("town", "question seats: count\npermit arena\n  rule crowd: seats >= 1.500\n")
    write_file("owner", "seats = 20\n")
    expect run_command("town owner") == separator_at("town:3:24", "1.500")
  })
}

test "any other point is a decimal point" with scenarios {
  rules = """
    question seats: count
    question strength: number
    question cost: number
    permit seating
      rule few: seats > 2.5
    permit liquor
      rule strong: strength > 3.125
    permit building
      rule works: cost > 500
    """
  expected = """
    seating: required
      rule few applies, given seats = 12

    liquor: required
      rule strong applies, given strength = 4.875

    building: not required
      rule works doesn't apply, given cost = 1

    """
  expect_findings(rules, "seats = 12.0\nstrength = 4.875\ncost = 1.000", expected)
}

test "rules with no permit don't pass for needing none" with scenarios {
  rules = each("", "# Town rules\nquestion food: yes/no\n")
  command = each("town", "town answers", "--only cafe town")
  with_tool(() => {
    write_file("town", rules)
    expect run_command(command) == refused(1, "town:1:1: these rules declare no permit")
  })
}
