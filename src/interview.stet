// What one business owner has said so far, in answer to a rulebook's questions.
import ./questions { Answer, Kind }
import ./rulebook { Rulebook }
import ./search { Range, fits }

pub type Interview {
  pub readonly book: Frozen<Rulebook>,
  pub readonly answers: List<Answer?>,  // One for each question, and none where it's unanswered.
} where answers.size == book.questions.list.size
  // Each answer is of the kind that its question takes.
  claim every at, answer in @answers { suits(answer, @book.questions.list[at].kind) }

pub spec fn suits(given: Answer?, kind: Kind) -> Bool {
  if given is some(answer) { kind.takes(answer) } else { true }
}

pub type AnswerError = unknown_question(Text) | wrong_kind(question: Text, kind: Kind)

AnswerError is Shown {
  fn text(self) -> Text {
    match self {
      :unknown_question(name) => "the rules have no question named '{name}'"
      :wrong_kind(name, kind) => "the answer to '{name}' has to be {kind.expected}"
    }
  }
}

// Starts with every question unanswered.
pub fn Interview.new(take book: Rulebook) -> Interview {
  claim identical(result.book.value, old book)
  claim every answer in result.answers { answer is none }

  Interview { answers: List<Answer?>.filled(book.questions.list.size, none), book: Frozen.of(book) }
}

// Records an answer in place of any earlier one. With none, the question is unanswered again.
pub fn Interview.answer(edit self, question: Str, answer: Answer?) fails AnswerError {
  claim identical(@book, old @book)
  claim if fails { @answers == old @answers }

  // An answer that suits the question of that name is recorded there, and any other is refused.
  claim every at, asked in @book.questions.list {
    if asked.name == question {
      if suits(answer, asked.kind) {
        succeeds and @answers == (old @answers).with_item_at(at, answer)
      } else {
        fails AnswerError.wrong_kind(_, _)
      }
    }
  }

  claim if @book.questions.list.all(asked => asked.name != question) {
    fails AnswerError.unknown_question(_)
  }

  at = @book.questions.find(question) else fail AnswerError.unknown_question(question)
  kind = @book.questions.list[at].kind
  if answer is some(given) and kind.encode(given) is none {
    fail AnswerError.wrong_kind(question, kind)
  }

  @answers[at] = answer
}

// Whether this is a way for the interview to end: it keeps each answer that was given, and has any
// valid answer at all for each of the other questions.
pub spec fn Interview.could_end_as(self, case: [Int]) -> Bool {
  case.size == @answers.size and every at in 0..case.size {
    allows(@book.questions.list[at].kind, @answers[at], case[at])
  }
}

pub spec fn allows(kind: Kind, given: Answer?, value: Int) -> Bool {
  if given is some(answer) {
    kind.encode(answer) == value
  } else {
    kind.lowest <= value <= kind.highest
  }
}

// The answers that each question may still have.
internal fn Interview.ranges(self) -> List<Range> {
  claim every case: List<Int> { fits(case, result) == @could_end_as(case) }

  List.filled_by(@answers.size, at => range_of(@book.questions.list[at].kind, @answers[at]))
}

pub fn range_of(kind: Kind, given: Answer?) -> Range {
  answer = given else return Range { low: kind.lowest, high: kind.highest, guess: 0 }
  Range.exactly(kind.encode(answer) else panic("an answer is checked when it's given"))
}
