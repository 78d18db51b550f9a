part of reasoning

pub spec fn questions_at(positions: [Size], book: Rulebook) -> [Question] {
  require every at in positions { at < book.questions.list.size }

  positions.map(at => book.questions.list[at])
}

// Whether the questions at these positions are just the missing ones.
spec fn are_at(asked: [Size], missing: [Question], book: Rulebook) -> Bool {
  (every at in asked { at < book.questions.list.size }) and every at: Size {
    if at < book.questions.list.size { asked.has(at) == missing.has(book.questions.list[at]) }
  }
}

proof fn alike_either_way(asked: [Size], missing: [Question], book: Rulebook) {
  require are_at(asked, missing, book)
  claim every case: List<Int> {
    every other: List<Int> {
      agree_on(asked, case, other) == answer_alike(missing, book, case, other)
    }
  }
}

proof fn rules_rest_on(
  rules: [CitedRule],
  condition: Condition,
  grounds: Grounds,
  asked: [Size],
  missing: [Question],
  interview: Interview,
) {
  require every case: List<Int> {
    any_applies(rules, interview.book, case) == holds(condition, case)
  }

  require rests_on(condition, grounds, asked, interview) and are_at(asked, missing, interview.book)
  claim are_just_enough(grounds.answers, grounds.assumptions, missing, rules, interview)

  alike_either_way(asked, missing, interview.book)
}

proof fn a_settled_rule_bears_out(
  cited: CitedRule,
  rule: Rule,
  grounds: Grounds,
  status: Status,
  interview: Interview,
  permit: Size,
) {
  require interview.book.rules.has(rule) and is_citation_of(cited, rule, interview.book, permit)
  require status != :undetermined and is_status_of(status, interview, permit)
  require is_always(status == :required, rule.condition, interview)
  require rests_on(rule.condition, grounds, [], interview)
  claim bears_out([cited], grounds.answers, grounds.assumptions, [], interview, permit)

  rules_rest_on([cited], rule.condition, grounds, [], [], interview)
}
