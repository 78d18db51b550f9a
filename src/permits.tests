import unicode
import ./model { number_in, random_world, tangled_world }

test "an interview closes its questions one answer at a time" {
  book = read_rules("""
    question serves_food: yes/no
    question seats: count
    permit restaurant
      rule dining: serves_food and seats > 10
    """)
  var interview = Interview.new(book)
  interview.answer("serves_food", :yes)
  expect assess(interview)[0].status == :undetermined
  expect assess(interview)[0].missing.map(question => question.name) == ["seats"]

  interview.answer("seats", :number(24))
  expect report(assess(interview))
    == "restaurant: required\n  rule dining applies, given serves_food = yes, seats = 24\n"

  interview.answer("serves_food", none)
  expect assess(interview)[0].status == :undetermined
}

test "a circle is described link by link" {
  _ = read_rules("permit a needs b permit b needs c permit c needs a") catch Circle(circle) {
    expect "{circle}" == "circular prerequisites: a needs b, which needs c, which needs a"
    return
  }

  expect false
}

test "a file is refused for a circle just if it has one, and is otherwise put in order" (
  seed: u64,
) {
  world = tangled_world(seed)
  book = read_rules(world.rules_text()) catch Circle(circle) {
    ring = circle.permits.map(name => number_in(name))
    expect world.has_circle() and Set.of(ring).size == ring.size
    for at, permit in ring { expect world.needs.has((permit, ring[(at + 1) % ring.size])) }
    return
  }

  expect not world.has_circle()
  found = assess(read_answers(book, world.answers_text()))
  expect found.map(finding => number_in(finding.permit)) == world.order()
  all = world.endings(world.answers)
  for finding in found {
    permit = number_in(finding.permit)
    expect finding.prerequisites.map(name => number_in(name)) == world.prerequisites(permit)
    expect (finding.status == :required) == all.all(ending => world.is_required(permit, ending))
    expect (finding.status != :not_required) == all.any(ending => world.is_required(permit, ending))
  }
}

test "the tangled worlds come both with circles and without" {
  count = List.filled_by(100, seed => tangled_world(u64(seed))).count(world => world.has_circle())
  expect 25 <= count <= 75
}

// Puts a word of its own into the text, at one of the spaces or line breaks.
fn with_stray(word: Str, text: Str, position: u16) -> Text {
  gaps = List.filled_by(text.size, at => at).filter(at => text[at] is ' ' | '\n')
  at = gaps.get(Int(position) % (gaps.size + 1)) else text.size
  "{text[..at]} {word} {text[at..]}"
}

test "a stray word anywhere in either file is reported, and never skipped" (
  seed: u64,
  position: u16,
) {
  world = random_world(seed)
  stray = each("typo", "7", ")", "!", "or", "\u{0}")
  expect read_rules(with_stray(stray, world.rules_text(), position)) fails Mistake { .. }

  book = read_rules(world.rules_text())
  expect read_answers(book, with_stray(stray, world.answers_text(), position)) fails Mistake { .. }
}

// Word breaks a line with a vertical tab, and text from a PDF has a form feed between its pages.
test "a rule that follows a comment on a new line or page isn't lost" {
  line_break = each("\u{B}", "\u{C}")
  book = read_rules("permit p # See page 2.{line_break}rule r: always")
  expect assess(Interview.new(book))[0].status == :required
}

// By Unicode's own tables, white space either leaves a gap in the line or ends it.
fn ends_line(c: Char) -> Bool {
  c.is_space() and c != '\t' and unicode.category(c) != :space_separator
}

test "a comment in either file ends with its line, and no sooner, whatever character is in it" {
  for code in 0..0x11_0000 {
    c = Char.of(u32(code)) else continue
    if unicode.is_printable(c) and not c.is_space() { continue }
    if unicode.category(c) is :unassigned | :private_use { continue }

    book = read_rules("question a: yes/no permit p # note{c}rule r: a")
    expect (code, book.rules.size == 1) == (code, ends_line(c))
    expect (read_answers(book, "# note{c}a = yes").answers == [:yes]) == ends_line(c)
  }
}

test "a mistyped answer is reported, and doesn't erase the earlier one" {
  var interview = Interview.new(read_rules("question seats: count permit p"))
  interview.answer("seats", Answer.read("24"))
  interview.answer("seats", Answer.read("1,000")) catch NotAnAnswer(e) {
    expect "{e}".starts_with("'1,000' isn't yes, no or a number")
    expect interview.answers == [:number(24)]
    return
  }

  expect false
}

test "a caller can name the permits that it wants, and is told of an unknown one" {
  interview = Interview.new(read_rules("permit a permit b permit c rule r: always"))
  expect assess_only(interview, ["c", "a"]) == [assess(interview)[2], assess(interview)[0]]
  expect assess_only(interview, ["c", "d"]) fails UnknownPermit { name: "d" }
}
