// Picks out the findings for the permits that someone names.
part lemmas/selection

import ../interview { Interview }
import ../rulebook { Rulebook, are_named, chain_goes_on, leads_to }
import ./evidence { Evidence }
import ./findings {
  Finding, assess, assess_permit, findings_are_unique, is_uncached_finding, is_right_finding,
}
import ./verdicts { RuleCache }

pub data UnknownPermit { name: Text }

UnknownPermit is Shown {
  fn text(self) -> Text { "the rules have no permit named '{@name}'" }
}

// Returns the findings for the named permits, once each and in that order, except that a required
// permit comes after all of its prerequisites, whether or not they're named.
pub fn assess_only(interview: Interview, names: [Text]) -> List<Finding> fails UnknownPermit {
  claim succeeds == every name in names { is_permit(name, interview.book) }
  claim if fails unknown { is_first_unknown(unknown.name, names, interview.book) }
  claim if succeeds { are_chosen(result, names, interview) }
  claim if succeeds and assess(interview) returns all {
    every finding in result {
      any same in all { identical(finding, same) }
    }
  }

  named = names.map(name => position_of(name, interview.book))
  evidence = Evidence.new(interview)
  var cache = RuleCache.new(evidence), found = Map<Size, Finding>()
  fill_in(edit found, named, edit cache)
  required = Set.of(named.filter(at => found[at].status == :required))
  given = positions_to_give(named, required, interview.book)
  fill_in(edit found, given, edit cache)
  chosen = given.map(at => found[at])
  proof chosen_by_name(chosen, given, names, named, required, interview)
  proof as_in_full_report(chosen, given, evidence)
  chosen
}

// Adds the findings for these permits, if they aren't there already.
fn fill_in(edit found: Map<Size, Finding>, permits: [Size], edit cache: RuleCache) {
  proved require are_right_and_uncached(found, cache.evidence)
  claim identical(cache.evidence, old cache.evidence)
    and are_right_and_uncached(found, cache.evidence)
  claim every permit in permits { found.has(permit) }
  claim every permit, finding in old found {
    found.has(permit) and identical(found[permit], finding)
  }

  for permit in permits {
    if not found.has(permit) { found[permit] = assess_permit(permit, edit cache) }
  }
}

pub spec fn is_permit(name: Str, book: Rulebook) -> Bool {
  any permit in book.permits { permit.name == name }
}

pub spec fn is_first_unknown(unknown: Str, names: [Text], book: Rulebook) -> Bool {
  not is_permit(unknown, book) and any at, name in names {
    name == unknown and every earlier in 0..at { is_permit(names[earlier], book) }
  }
}

// Whether each named permit is there once, with a right finding, and the only others are those that
// a named and required one needs.
pub spec fn are_chosen(chosen: [Finding], names: [Text], interview: Interview) -> Bool {
  has_each = every name in names {
    any finding in chosen { finding.permit == name }
  }

  has_no_other = every finding in chosen {
    any at in 0..interview.book.permits.size {
      is_right_finding(finding, interview, at) and is_asked_for(at, names, chosen, interview.book)
    }
  }

  has_each
    and has_no_other
    and chosen.all_distinct(finding => finding.permit)
    and has_prerequisites_first(chosen)
}

pub spec fn has_prerequisites_first(chosen: [Finding]) -> Bool {
  every place, finding in chosen {
    if finding.status == :required {
      every needed in finding.prerequisites {
        any above in 0..place { chosen[above].permit == needed }
      }
    }
  }
}

pub spec fn is_asked_for(permit: Int, names: [Text], chosen: [Finding], book: Rulebook) -> Bool {
  any from, named in book.permits {
    is_required = any it in chosen { it.permit == named.name and it.status == :required }
    names.has(named.name)
      and (from == permit or (is_required and leads_to(book.permits, from, permit)))
  }
}

fn position_of(name: Str, book: Rulebook) -> Size {
  claim succeeds == is_permit(name, book)
  claim if succeeds {
    result < book.permits.size and book.permits[result].name == name
  }

  claim if fails unknown { unknown.name == name }

  book.permits.find_where(permit => permit.name == name) else fail UnknownPermit { name }
}

// `required` has those of the named permits that are.
fn positions_to_give(named: [Size], required: Set<Size>, book: Rulebook) -> List<Size> {
  proved require every permit in named { permit < book.permits.size }
  claim result.all_distinct(at => at) and every permit in named { result.has(permit) }
  claim every at in result { is_called_for(at, named, required, book) }
  claim follow_prerequisites(result, named, required, book)

  var given = Set<Size>()
  for done, permit in named {
    invariant every at in 0..done { given.has(named[at]) }
    invariant every at in given.keys() { is_called_for(at, named, required, book) }
    invariant follow_prerequisites(given.keys(), named, required, book)

    if given.has(permit) { continue }
    if required.has(permit) {
      needs = prerequisite_flags(permit, book)
      for at, is_needed in needs {
        invariant every earlier in 0..at {
          if needs[earlier] { given.has(earlier) }
        }

        invariant every other in given.keys() { is_called_for(other, named, required, book) }
        invariant follow_prerequisites(given.keys(), named, required, book)

        if is_needed { given.add(at) }
      }
    }

    given.add(permit)
  }

  given.keys()
}

spec fn is_called_for(permit: Size, named: [Size], required: Set<Size>, book: Rulebook) -> Bool {
  permit < book.permits.size
    and (named.has(permit)
      or any from in named { required.has(from) and leads_to(book.permits, from, permit) })
}

// Whether each of these comes after its prerequisites, unless it's named and isn't required.
spec fn follow_prerequisites(
  given: [Size],
  named: [Size],
  required: Set<Size>,
  book: Rulebook,
) -> Bool {
  every place, at in given {
    if at < book.permits.size and (required.has(at) or not named.has(at)) {
      every needed in book.permits[at].prerequisites {
        any earlier in 0..place { given[earlier] == needed }
      }
    }
  }
}

// For each permit up to this one, returns whether needing this one means needing it. Prerequisites
// come first in a rulebook, so one pass backward finds them all.
fn prerequisite_flags(permit: Size, book: Rulebook) -> List<Bool> {
  proved require permit < book.permits.size
  claim result.size == permit + 1 and result[permit]
  claim every at, is_needed in result {
    if is_needed {
      leads_to(book.permits, permit, at)
        and every needed in book.permits[at].prerequisites { result[needed] }
    }
  }

  var is_needed = List.filled(permit + 1, false)
  is_needed[permit] = true
  for at in reverse 0..permit + 1 {
    invariant every done in at..permit + 1 {
      if is_needed[done] {
        every needed in book.permits[done].prerequisites { is_needed[needed] }
      }
    }

    if not is_needed[at] { continue }
    for needed in book.permits[at].prerequisites {
      proof chain_goes_on(book.permits, permit, at, needed)
      is_needed[needed] = true
    }
  }

  is_needed
}
