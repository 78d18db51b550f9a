part of selection

spec fn are_right_and_uncached(found: Map<Size, Finding>, evidence: Evidence) -> Bool {
  every permit, finding in found {
    is_right_finding(finding, evidence.interview, permit)
      and is_uncached_finding(finding, evidence, permit)
  }
}

proof fn chosen_by_name(
  chosen: [Finding],
  given: [Size],
  names: [Text],
  named: [Size],
  required: Set<Size>,
  interview: Interview,
) {
  spec book = interview.book

  require chosen.size == given.size and are_named(named, book.permits, names)
  require every place, at in given {
    is_right_finding(chosen[place], interview, at)
      and is_called_for(at, named, required, book)
      and if named.has(at) { required.has(at) == (chosen[place].status == :required) }
  }

  require given.all_distinct(at => at) and every permit in named { given.has(permit) }
  require follow_prerequisites(given, named, required, book)

  claim are_chosen(chosen, names, interview)

  prove has_prerequisites_first(chosen)
}

proof fn as_in_full_report(chosen: [Finding], given: [Size], evidence: Evidence) {
  require chosen.size == given.size
  require every place, at in given { is_uncached_finding(chosen[place], evidence, at) }
  claim every place, at in given {
    every same: Finding {
      if is_uncached_finding(same, evidence, at) { identical(chosen[place], same) }
    }
  } by {
    // It makes no difference that the full report works the permits out in another order.
    findings_are_unique(chosen[place], same, evidence, at)
  }
}
