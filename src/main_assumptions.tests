// What the command prints for rules that have assumptions.
import server/scenarios { CommandResult, run_command, write_file }
import ./main { expect_findings, refused, with_files, with_tool }

const bar = """
  question serves_spirits: yes/no
  question serves_alcohol: yes/no
  question seats: count
  question floor_area: number
  assume seated: if serves_alcohol then seats >= 20
  assume size: floor_area > 0
  assume drinks: if serves_spirits then serves_alcohol
  permit seating
    rule 15.01: seats > 10
  permit kiosk
    rule 4.20: seats < 5 and floor_area < 20
  permit assembly
    rule 15.05: seats >= 50
  """

test "one yes in a list rules out the others, for prerequisites too" with scenarios {
  rules = """
    question serves_food: yes/no
    question is_storefront: yes/no
    question is_truck: yes/no
    question is_cart: yes/no
    question is_home: yes/no
    assume premises: exactly one of is_storefront, is_truck, is_cart, is_home
    permit food_service
      needs license
      rule 8.10: serves_food and not is_home
    permit license
    permit mobile_vendor
      needs commissary
      rule 8.40: is_truck or is_cart
    permit commissary
    permit occupancy
      rule 14.10: is_storefront
    """
  expected = """
    license: required
      rule 8.10 (for food_service, which needs this) applies, given serves_food = yes, is_storefront = yes, assuming premises

    food_service: required
      prerequisites: license
      rule 8.10 applies, given serves_food = yes, is_storefront = yes, assuming premises

    commissary: not required
      rule 8.40 (for mobile_vendor, which needs this) doesn't apply, given is_storefront = yes, assuming premises

    mobile_vendor: not required
      prerequisites: commissary
      rule 8.40 doesn't apply, given is_storefront = yes, assuming premises

    occupancy: required
      rule 14.10 applies, given is_storefront = yes

    """
  expect_findings(rules, "serves_food = yes\nis_storefront = yes\n", expected)
}

test "the noes in a list can leave one yes" with scenarios {
  rules = """
    question is_storefront: yes/no
    question is_truck: yes/no
    question is_cart: yes/no
    question beer_only: yes/no
    question serves_spirits: yes/no
    assume premises: exactly one of is_storefront, is_truck, is_cart
    assume bar: at most one of beer_only, serves_spirits
    permit mobile_vendor
      rule 8.40: is_truck or is_cart
    permit occupancy
      rule 14.10: is_storefront
    permit liquor
      rule 9.02: serves_spirits
    """
  expected = """
    mobile_vendor: not required
      rule 8.40 doesn't apply, given is_truck = no, is_cart = no

    occupancy: required
      rule 14.10 applies, given is_truck = no, is_cart = no, assuming premises

    liquor: undetermined
      rule 9.02 may apply
      missing answer: serves_spirits

    """
  expect_findings(rules, "is_truck = no\nis_cart = no\nbeer_only = no\n", expected)
}

test "assumptions lead through unanswered questions, and are named in order" with scenarios {
  expected = """
    seating: required
      rule 15.01 applies, given serves_spirits = yes, assuming seated, drinks

    kiosk: not required
      rule 4.20 doesn't apply, given serves_spirits = yes, assuming seated, drinks

    assembly: undetermined
      rule 15.05 may apply
      missing answer: seats

    """
  expect_findings(bar, "serves_spirits = yes\n", expected)
}

test "assumptions can settle a permit, or spare a question, before any answer" with scenarios {
  rules = """
    question is_storefront: yes/no
    question is_truck: yes/no
    question seats: count
    question floor_area: number
    assume premises: exactly one of is_storefront, is_truck
    assume size: floor_area > 0
    permit license
      rule shop: is_storefront
      rule truck: is_truck
    permit fire
      rule crowd: is_truck or is_storefront and seats > 10
    permit zoning
      rule area: floor_area >= 0
    permit hybrid
      rule both: is_storefront and is_truck
    permit tax_id
      rule everyone: always
    """
  expected = """
    license: required
      one of these is sure to apply, assuming premises:
        rule shop
        rule truck

    fire: undetermined
      rule crowd may apply, assuming premises
      missing answer: is_storefront
      missing answer: seats

    zoning: required
      rule area applies, assuming size

    hybrid: not required
      rule both doesn't apply, assuming premises

    tax_id: required
      rule everyone always applies

    """
  expect_findings(rules, "", expected)
}

test "a reason prefers the answers that its rule mentions first" with scenarios {
  rules = """
    question spirits: yes/no
    question alcohol: yes/no
    question music: yes/no
    question late: yes/no
    question patio: yes/no
    assume drinks: if spirits then alcohol
    permit noise
      rule loud: late or music
    permit club
      rule night: late and alcohol
    permit beer_garden
      rule outdoors: alcohol and patio
    """
  expected = """
    noise: required
      rule loud applies, given late = yes

    club: required
      rule night applies, given late = yes, spirits = yes, assuming drinks

    beer_garden: undetermined
      rule outdoors may apply, given spirits = yes, assuming drinks
      missing answer: patio

    """
  expect_findings(rules, "spirits = yes\nmusic = yes\nlate = yes\n", expected)
}

test "the words of an assumption can still be names" with scenarios {
  rules = """
    question if: yes/no
    question one: yes/no
    permit exactly
      needs assume
      rule then: if and not one
    permit assume
    """
  expect_findings(
    rules,
    "if = yes\none = no\n",
    """
      assume: required
        rule then (for exactly, which needs this) applies, given if = yes, one = no

      exactly: required
        prerequisites: assume
        rule then applies, given if = yes, one = no

      """,
  )
}

test "assumptions that clash, or are mistaken, are reported in place of findings" with scenarios {
  clashing = """
    question is_storefront: yes/no
    question is_truck: yes/no
    question is_cart: yes/no
    assume premises: exactly one of is_storefront, is_truck, is_cart
    assume mobile: is_truck or is_cart
    assume base: if is_truck or is_cart then is_storefront
    permit license
      rule everyone: always
    """
  mistaken = """
    question is_truck: yes/no
    question seats: count
    assume kind: exactly one of is_truck, seats
    permit license
      rule everyone: always
    """
  with_tool(() => {
    write_file("town", clashing)
    expect run_command(each("town", "town answers"))
      == refused(1, "town: there's no way to meet these assumptions: premises, mobile, base")
    write_file("town", mistaken)
    expect run_command("town")
      == refused(1, "town:3:39: 'seats' takes a number: list only yes/no questions")
  })
}

test "answers that contradict the assumptions are reported in place of findings" with scenarios {
  message = "there's no way to have serves_spirits = yes, seats = 12, assuming seated, drinks"
  with_tool(() => {
    write_file("town", bar)
    write_file("owner", "seats = 12\nfloor_area = 80\nserves_spirits = yes\nserves_alcohol = yes\n")
    expect run_command("town owner") == refused(1, "owner:3:1: {message}")
  })
}

test "a thousand with a comma is a mistake, and not a contradiction" with scenarios {
  rules =
    "question seats: count\nassume big: seats > 500\npermit arena\n  rule crowd: seats >= 1000\n"
  with_files(rules, "seats = 1,000\n", () => {
    expect run_command("town owner") == refused(1, "owner:1:10: expected the end of the line")
  })
}
