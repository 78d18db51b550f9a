// What one business owner has said so far, in answer to a rulebook's questions.
import ./assumptions { all_hold, cite_assumptions }
import ./logic/conditions { all_of }
import ./logic/premises { Premise, Setting }
import ./logic/ranges { Range, fits, is_blank_or_answered }
import ./logic/search { find_example }
import ./questions { Answer, CitedAnswer, Kind, has_answer_to, range_of }
import ./rulebook { Rulebook }

pub type Interview {
  pub readonly book: Frozen<Rulebook>,
  pub readonly answers: List<Answer?>,  // One for each question, and none where it's unanswered.
  internal readonly example: List<Int>,
} where answers.size == book.questions.list.size
  // Each answer is of the kind that its question takes.
  claim every at, answer in @answers { suits(answer, @book.questions.list[at].kind) }
  // The answers never contradict the assumptions.
  claim is_ending(@example, @book, @answers)

pub spec fn suits(given: Answer?, kind: Kind) -> Bool {
  if given is some(answer) { kind.takes(answer) } else { true }
}

pub type AnswerError =
  | unknown_question(Text)
  | wrong_kind(question: Text, kind: Kind)

  // These can't all hold, but they could without any one of them. The refused answer is among them.
  | contradiction(answers: List<CitedAnswer>, assumptions: List<Text>)

AnswerError is Shown {
  fn text(self) -> Text {
    match self {
      :unknown_question(name) => "the rules have no question named '{name}'"
      :wrong_kind(name, kind) => "the answer to '{name}' has to be {kind.expected}"
      :contradiction(answers, assumptions) => {
        given = answers.map(it => "{it.question} = {it.answer}").join(", ")
        "there's no way to have {given}, assuming {assumptions.join(", ")}"
      }
    }
  }
}

// Starts with every question unanswered.
pub fn Interview.new(take book: Rulebook) -> Interview {
  claim identical(result.book.value, old book)
  claim every answer in result.answers { answer is none }

  answers = List<Answer?>.filled(book.questions.list.size, none)
  Interview { answers, example: book.example, book: Frozen.of(book) }
}

// Records an answer in place of any earlier one. With none, the question is unanswered again.
pub fn Interview.answer(edit self, question: Str, answer: Answer?) fails AnswerError {
  claim identical(@book, old @book)
  claim if fails { @answers == old @answers }

  // An answer is recorded for the question of that name, just if it suits that question and leaves
  // a way to meet the assumptions.
  claim every at, asked in @book.questions.list {
    if asked.name == question {
      if not suits(answer, asked.kind) {
        fails AnswerError.wrong_kind(_, _)
      } else if can_end(@book, (old @answers).with_item_at(at, answer)) {
        succeeds and @answers == (old @answers).with_item_at(at, answer)
      } else {
        fails AnswerError.contradiction(_, _)
      }
    }
  }

  claim if @book.questions.list.all(asked => asked.name != question) {
    fails AnswerError.unknown_question(_)
  }

  at = @book.questions.find(question) else fail AnswerError.unknown_question(question)
  kind = @book.questions.list[at].kind
  if answer is some(given) {
    value = kind.encode(given) else fail AnswerError.wrong_kind(question, kind)

    // The example can usually take the new answer as it is, and then there's nothing to search for.
    previous = replace(edit @example[at], value)
    if not @book.assumptions.all(it => it.condition.is_met(@example)) {
      @example[at] = previous
      var answers = copy @answers
      answers[at] = answer
      @example = find_ending(@book, answers)
    }
  }

  @answers[at] = answer
}

fn find_ending(book: Rulebook, answers: [Answer?]) -> List<Int> fails AnswerError {
  proved require answers.size == book.questions.list.size
  proved require every at, answer in answers { suits(answer, book.questions.list[at].kind) }
  claim if succeeds { is_ending(result, book, answers) }
  claim if fails {
    fails AnswerError.contradiction(_, _) and not can_end(book, answers)
  }

  setting = setting_of(book, answers)
  if find_example(all_of(copy setting.assumed), setting.known) is some(case) { return case }

  clash = setting.clash()
  fail AnswerError.contradiction(
    cite_answers(clash, book, answers),
    cite_assumptions(clash, book.assumptions),
  )
}

// Returns the answers that are among the premises.
pub fn cite_answers(premises: [Premise], book: Rulebook, answers: [Answer?]) -> List<CitedAnswer> {
  claim if premises.all_distinct(it => it) { are_answers_of(result, premises, book, answers) }

  premises.filter_map(it => {
    :answer(at) = it else return none
    answer = answers[at] else panic("only an answered question is a premise")
    CitedAnswer { question: book.questions.list[at].name, answer }
  })
}

pub spec fn are_answers_of(
  cited: [CitedAnswer],
  premises: [Premise],
  book: Rulebook,
  answers: [Answer?],
) -> Bool {
  questions = book.questions.list
  has_each = every at: Size {
    if at < questions.size {
      has_answer_to(questions[at].name, cited) == premises.has(:answer(at))
    }
  }

  has_each and cited.all_distinct(it => it.question) and every it in cited {
    any at, question in questions {
      question.name == it.question and at < answers.size and answers[at] == it.answer
    }
  }
}

// Whether this is a way for the interview to end: it keeps each answer that was given, has a valid
// answer to each of the other questions, and meets every assumption.
pub spec fn Interview.could_end_as(self, case: [Int]) -> Bool { is_ending(case, @book, @answers) }

pub spec fn is_ending(case: [Int], book: Rulebook, answers: [Answer?]) -> Bool {
  fills_in(case, book, answers) and all_hold(book.assumptions, case)
}

pub spec fn can_end(book: Rulebook, answers: [Answer?]) -> Bool {
  any case: List<Int> { is_ending(case, book, answers) }
}

// Whether it would be a way to end if there were no assumptions.
pub spec fn fills_in(case: [Int], book: Rulebook, answers: [Answer?]) -> Bool {
  case.size == answers.size == book.questions.list.size and every at in 0..case.size {
    is_possible_answer(book.questions.list[at].kind, answers[at], case[at])
  }
}

pub spec fn is_possible_answer(kind: Kind, given: Answer?, value: Int) -> Bool {
  if given is some(answer) {
    kind.encode(answer) == value
  } else {
    kind.lowest <= value <= kind.highest
  }
}

internal fn Interview.setting(self) -> Setting {
  claim is_setting_of(result, @book, @answers)

  setting_of(@book, @answers)
}

// Whether the setting has just the answers that each question may still have, and the assumptions.
pub spec fn is_setting_of(setting: Setting, book: Rulebook, answers: [Answer?]) -> Bool {
  Setting { known, blank, assumed } = setting
  has_assumptions = assumed.size == book.assumptions.size
    and every at, assumption in book.assumptions { assumed[at] == assumption.condition }

  has_assumptions
    and known.size == answers.size == book.questions.list.size
    and is_blank_or_answered(known, blank)
    and (every case: List<Int> { fits(case, known) == fills_in(case, book, answers) })
    and (every case: List<Int> { setting.admits(case) == is_ending(case, book, answers) })
    and every at, question in book.questions.list {
      blank[at].low == question.kind.lowest
        and blank[at].high == question.kind.highest
        and (known[at] == blank[at]) == (answers[at] is none)
        and (known[at].low == known[at].high) == (answers[at] is not none)
        and is_possible_answer(question.kind, answers[at], known[at].low)
    }
}

fn setting_of(book: Rulebook, answers: [Answer?]) -> Setting {
  proved require answers.size == book.questions.list.size
  claim is_setting_of(result, book, answers)

  questions = book.questions.list
  Setting {
    known: List.filled_by(questions.size, at => known_range(questions[at].kind, answers[at])),
    blank: questions.map(question => range_of(question.kind)),
    assumed: book.assumptions.map(assumption => assumption.condition),
  }
}

fn known_range(kind: Kind, given: Answer?) -> Range {
  answer = given else return range_of(kind)
  Range.exactly(kind.encode(answer) else panic("an answer is checked when it's given"))
}

pub spec fn are_unanswered(questions: [Size], interview: Interview) -> Bool {
  every at in questions {
    at < interview.answers.size and interview.answers[at] is none
  }
}
