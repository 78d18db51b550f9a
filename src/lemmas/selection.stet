part of selection

proof fn prerequisites_by_name(
  chosen: [Finding],
  given: [Size],
  named: [Size],
  required: Set<Size>,
  found: [Finding],
  book: Rulebook,
) {
  require chosen.size == given.size and follow_prerequisites(given, named, required, book)
  require every at in named {
    at < found.size and required.has(at) == (found[at].status == :required)
  }

  require every place, at in given { at < found.size and identical(chosen[place], found[at]) }
  require every at, finding in found { describes(finding, book.permits, at) }
  claim has_prerequisites_first(chosen)
}
