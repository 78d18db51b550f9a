// Finds the rules that could call for a permit, and how things stand with each.
part lemmas/verdicts

import ../interview { Interview }
import ../rulebook { Rulebook, leads_to }
import ./evidence { Evidence, Grounds, is_settled_as, rests_on }
import ./explanations { is_citation_of }
import ./reasons { CitedRule }

// How things stand with one of the rules that could call for a permit. It has grounds just if it's
// settled as the permit is, since one that was settled the other way had no part in the result.
pub data Verdict { at: Size, rule: CitedRule, applies: Bool?, grounds: Grounds? }

// Works out each rule when it's first wanted, and keeps that, since it can be a reason for many
// permits.
pub type RuleCache {
  pub readonly evidence: read Evidence,
  values: Map<Size, Bool?>,
  grounds: Map<Size, Grounds>,
}
  claim every rule, value in @values { @evidence.gives_value(rule, value) }
  claim every rule, grounds in @grounds { @evidence.gives_grounds(rule, grounds) }

pub fn RuleCache.new(evidence: Evidence) -> RuleCache {
  claim identical(result.evidence, evidence)

  RuleCache { evidence, values: Map(), grounds: Map() }
}

// Returns a verdict on each rule that could call for the permit. Its own come first.
pub fn RuleCache.verdicts(edit self, permit: Size) -> List<Verdict> {
  claim identical(@evidence, old @evidence)
  claim are_verdicts_for(permit, result, @evidence.interview)
  claim are_uncached_verdicts(permit, result, @evidence)

  rules = rules_for(@evidence.interview.book, permit)
  var values = List<Bool?>()
  for done, (at, _) in rules {
    invariant identical(@evidence, old @evidence) and values.size == done
    invariant every nth, value in values { @evidence.gives_value(rules[nth].0, value) }

    values.push(@value_of(at))
  }

  none_applies = values.all(value => value == false)
  var verdicts = List<Verdict>()
  for done, (at, rule) in rules {
    invariant identical(@evidence, old @evidence) and verdicts.size == done
    invariant every nth, it in verdicts {
      it.at == rules[nth].0
        and it.rule == rules[nth].1
        and it.applies == values[nth]
        and (it.grounds is not none) == (none_applies or it.applies == true)
        and if it.grounds is some(grounds) { @evidence.gives_grounds(it.at, grounds) }
    }

    applies = values[done]
    grounds: Grounds? = if none_applies or applies == true { @grounds_of(at) } else { none }
    verdicts.push(Verdict { at, rule, applies, grounds })
  }

  prove none_applies == every it in verdicts { it.applies == false }
  verdicts
}

fn RuleCache.value_of(edit self, rule: Size) -> Bool? {
  claim identical(@evidence, old @evidence) and @evidence.gives_value(rule, result)

  if not @values.has(rule) { @values[rule] = @evidence.value_of(rule) }
  @values[rule]
}

fn RuleCache.grounds_of(edit self, rule: Size) -> Grounds {
  proved require @evidence.settles(rule)
  claim identical(@evidence, old @evidence) and @evidence.gives_grounds(rule, result)

  if not @grounds.has(rule) {
    @grounds[rule] = @evidence.cite(@evidence.interview.book.rules[rule].condition, [])
  }

  @grounds[rule]
}

// Returns the rules that could call for the permit, with their positions. Its own come first.
fn rules_for(book: Rulebook, permit: Size) -> List<(Size, CitedRule)> {
  claim are_rules_for(permit, result, book)

  links = book.links_to(permit)
  var rules = List<(Size, CitedRule)>()
  for at, rule in book.rules {
    invariant every it in rules {
      it.0 < at and is_citation_of(it.1, book.rules[it.0], book, permit)
    }

    invariant every done in 0..at {
      if leads_to(book.permits, book.rules[done].permit, permit) {
        any it in rules { it.0 == done }
      }
    }

    link = links[rule.permit] else continue
    needed_by: Text? = if link == permit { none } else { book.permits[link].name }
    rules.push(
      (at, CitedRule { name: rule.name, permit: book.permits[rule.permit].name, needed_by })
    )
  }

  rules.sort_by_int(((at, _)) => book.rules[at].permit)
  rules
}
