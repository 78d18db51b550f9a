part of verdicts

// Whether these are all the rules that could call for the permit, each beside its position.
spec fn are_rules_for(permit: Int, rules: [(Size, CitedRule)], book: Rulebook) -> Bool {
  are_real = every it in rules {
    it.0 < book.rules.size and is_citation_of(it.1, book.rules[it.0], book, permit)
  }

  are_real and every at, rule in book.rules {
    if leads_to(book.permits, rule.permit, permit) {
      any it in rules { it.0 == at }
    }
  }
}

// Whether there's a right verdict on each rule that could call for the permit, and on no other.
pub spec fn are_verdicts_for(permit: Int, verdicts: [Verdict], interview: Interview) -> Bool {
  book = interview.book
  none_applies = every it in verdicts { it.applies == false }
  are_right = every it in verdicts {
    it.at < book.rules.size
      and is_citation_of(it.rule, book.rules[it.at], book, permit)
      and is_settled_as(it.applies, book.rules[it.at].condition, interview)
      and (it.grounds is not none) == (none_applies or it.applies == true)
      and if it.grounds is some(grounds) {
        rests_on(book.rules[it.at].condition, grounds, [], interview)
      }
  }

  are_right and every at, rule in book.rules {
    if leads_to(book.permits, rule.permit, permit) {
      any it in verdicts { it.at == at }
    }
  }
}

// Whether these are just the verdicts that working them out with no cache would give.
pub spec fn are_uncached_verdicts(permit: Size, verdicts: [Verdict], evidence: Evidence) -> Bool {
  rules = rules_for(evidence.interview.book, permit)
  verdicts.size == rules.size and every nth, it in verdicts {
    it.at == rules[nth].0
      and it.rule == rules[nth].1
      and evidence.gives_value(it.at, it.applies)
      and if it.grounds is some(grounds) { evidence.gives_grounds(it.at, grounds) }
  }
}

// So a permit's verdicts don't depend on which permits were worked out before it.
pub proof fn verdicts_are_unique(
  evidence: Evidence,
  permit: Size,
  one: [Verdict],
  other: [Verdict],
) {
  require are_verdicts_for(permit, one, evidence.interview)
    and are_uncached_verdicts(permit, one, evidence)
  require are_verdicts_for(permit, other, evidence.interview)
    and are_uncached_verdicts(permit, other, evidence)
  claim identical(one, other)

  prove every nth in 0..one.size { one[nth].applies == other[nth].applies }
}
