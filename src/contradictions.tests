// Compares what's refused as a contradiction with what a model says, on random rulebooks. It all
// goes through the library's interface.
import random
import ./helpers { expect_just_enough, only_cited }
import ./model { Asked, assuming_world, unanswered }
import ./permits { Answer, AnswerError, Clash, Interview, Mistake, read_answers, read_rules }

test "rules are refused just if their assumptions clash, with none named to spare" (seed: u64) {
  world = assuming_world(seed)
  _ = read_rules(world.rules_text()) catch Clash(clash) {
    expect_just_enough(unanswered, clash.assumptions, (given, it) => not world.can_hold(given, it))
    return
  }

  expect world.can_hold(unanswered, world.assumed())
}

test "an answer is refused just if it can't hold with the others as they stand" (seed: u64) {
  world = assuming_world(seed)
  if not world.can_hold(unanswered, world.assumed()) { return }
  var interview = Interview.new(read_rules(world.rules_text()))
  var rng = random.new(seed), answers = unanswered
  all = world.endings(unanswered)
  for _ in 0..12 {
    asked = Asked.all[rng.below(Asked.all.size)]
    var tried = answers
    tried[Int(asked)] = if rng.below(5) == 0 { none } else { all[rng.below(all.size)][Int(asked)] }
    before = copy interview.answers
    answer: Answer? = if tried[Int(asked)] is some(it) {
      Answer.read(asked.written(it))
    } else {
      none
    }

    interview.answer(asked.name, answer) catch AnswerError.contradiction(cited, assumed) {
      expect_just_enough(
        only_cited(cited, tried),
        assumed,
        (given, it) => not world.can_hold(given, it),
      )
      expect interview.answers == before
      continue
    }

    expect world.can_hold(tried, world.assumed()) and interview.answers[Int(asked)] == answer
    answers = tried
  }
}

test "a file of answers is refused at the first that can't hold with those above it" (seed: u64) {
  world = assuming_world(seed)
  if not world.can_hold(unanswered, world.assumed()) { return }
  var rng = random.new(seed), order = Asked.all.filter(it => world.answers[Int(it)] is not none)
  rng.shuffle(edit order)
  var text = "", above = unanswered, first_line: Int? = none
  for index, asked in order {
    value = world.answers[Int(asked)] else panic("it was answered")
    text.add("{asked.name} = {asked.written(value)}\n")
    above[Int(asked)] = value
    if first_line is none and not world.can_hold(above, world.assumed()) { first_line = index + 1 }
  }

  _ = read_answers(read_rules(world.rules_text()), text) catch Mistake(mistake) {
    expect first_line == mistake.line and mistake.column == 1
    return
  }

  expect first_line is none
}

// The tests above would pass on dull worlds too, so this says what they have to be drawn with.
test "the drawn worlds have both kinds of contradiction" {
  worlds = List.filled_by(1000, seed => assuming_world(u64(seed)))
  with_clash = worlds.count(world => not world.can_hold(unanswered, world.assumed()))
  refused = worlds.count(world => not world.can_hold(world.answers, world.assumed()))
  expect with_clash >= 50 and refused - with_clash >= 50 and refused <= 500
}
