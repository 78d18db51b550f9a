// What the command does with --only.
import server/scenarios { CommandResult, run_command, write_file }
import ./main { refused, with_files, with_tool }

fn with_town(scene: fn()) {
  rules = """
    question serves_food: yes/no "Will you serve food?"
    question is_truck: yes/no
    question is_storefront: yes/no
    question sign_area: number "How large is the sign?"
    question works_cost: number
    assume premises: exactly one of is_truck, is_storefront
    permit building "Building permit"
      rule 14.02: works_cost > 5000
    permit food_service
      needs license
      rule 8.10: serves_food
    permit license "Business license"
    permit mobile_vendor
      rule 8.40: is_truck
    permit sign "Sign permit"
      rule 17.50: sign_area > 6
    """
  answers = "serves_food = yes\nis_storefront = yes\nsign_area = 12\nworks_cost = 800\n"
  with_files(rules, answers, scene)
}

const sign_and_building = """
  sign (Sign permit): required
    rule 17.50 applies, given sign_area = 12

  building (Building permit): not required
    rule 14.02 doesn't apply, given works_cost = 800

  """

const license = """
  license (Business license): required
    rule 8.10 (for food_service, which needs this) applies, given serves_food = yes

  """

test "--only is in the help, and needs its names" with scenarios {
  with_town(() => {
    expect run_command("--help").stdout.contains("--only NAME,NAME")
    result = run_command("town owner --only")
    expect result.exit_code == 2 and result.stdout == ""
  })
}

test "--only gives the named permits in order, wherever it stands" with scenarios {
  command = each(
    "--only sign,building town owner",
    "town owner --only sign,building",
    "--only sign --only building town owner",
    "town --only=sign owner --only building,sign",
  )
  with_town(() => {
    expect run_command(command) == CommandResult { stdout: sign_and_building }
  })
}

test "--only works with no file of answers" with scenarios {
  expected = """
    sign (Sign permit): undetermined
      rule 17.50 may apply
      missing answer: sign_area (How large is the sign?)

    """
  with_town(() => {
    expect run_command("--only sign town") == CommandResult { stdout: expected }
  })
}

test "--only takes any name that a permit may have" with scenarios {
  name = each("-a", "--help", "§12.4-b")
  with_tool(() => {
    write_file("town", "permit other permit {name}")
    expect run_command("--only {name} town")
      == CommandResult { stdout: "{name}: not required\n  no rule calls for it\n" }
  })
}

test "a named permit still cites the rule of one that's left out" with scenarios {
  with_town(() => {
    expect run_command("town owner --only license") == CommandResult { stdout: license }
  })
}

test "a permit that's named twice is given once, at its first place" with scenarios {
  expected = """
    mobile_vendor: not required
      rule 8.40 doesn't apply, given is_storefront = yes, assuming premises

    {sign_and_building}
    """
  with_town(() => {
    expect run_command("--only mobile_vendor,sign --only building,mobile_vendor town owner")
      == CommandResult { stdout: expected }
  })
}

test "--only doesn't part a required permit from its prerequisite" with scenarios {
  names = each("food_service", "food_service,license", "license,food_service")
  expected = """
    {license}
    food_service: required
      prerequisites: license
      rule 8.10 applies, given serves_food = yes

    """
  with_town(() => {
    expect run_command("--only {names} town owner") == CommandResult { stdout: expected }
  })
}

test "--only brings in the prerequisites of a required permit, and of no other" with scenarios {
  rules = """
    question food: yes/no
    question alcohol: yes/no
    permit license
    permit fire
    permit police_check
    permit food_service
      needs license, fire
      rule 8.10: food
    permit liquor
      needs police_check
      rule 9.01: alcohol
    """
  expected = """
    liquor: undetermined
      prerequisites: police_check
      rule 9.01 may apply
      missing answer: alcohol

    license: required
      rule 8.10 (for food_service, which needs this) applies, given food = yes

    fire: required
      rule 8.10 (for food_service, which needs this) applies, given food = yes

    food_service: required
      prerequisites: license, fire
      rule 8.10 applies, given food = yes

    """
  with_tool(() => {
    write_file("town", rules)
    expect run_command("--only liquor,food_service,license town answers")
      == CommandResult { stdout: expected }
  })
}

test "the first unknown or empty name is refused, with no findings" with scenarios {
  (names, unknown) = each(
    ("building,Sign", "Sign"),
    ("awning,tent --only kiosk", "awning"),
    ("'sign, building'", " building"),
    ("sign,", ""),
    (",sign", ""),
    ("sign,,building", ""),
    ("''", ""),
    ("sign --only=", ""),
  )
  with_town(() => {
    expect run_command("--only {names} town owner")
      == refused(2, "--only: the rules have no permit named '{unknown}'")
  })
}

test "a fault in either file is reported as ever, and ahead of an unknown name" with scenarios {
  names = each("sign", "sign,awning", "sign,")
  message = "there's no way to have is_truck = yes, is_storefront = yes, assuming premises"
  with_town(() => {
    write_file("owner", "sign_area = 12\nis_truck = yes\nis_storefront = yes\n")
    expect run_command("--only {names} town owner") == refused(1, "owner:3:1: {message}")
    write_file("town", "permit sign permit a needs a")
    expect run_command("--only {names} town")
      == refused(1, "town: circular prerequisites: a needs a")
  })
}
