part of spares

// Whether the purpose would be lost if this one of the kept items were dropped.
spec fn cannot_go<P: Purpose>(item: P.Item, purpose: P, others: [P.Item], kept: [P.Item]) -> Bool {
  not purpose.is_served_by(others + kept.filter(it => it != item))
}

// This is proved for each type that's used as a purpose.
proof fn more_items_do_no_harm<P: Purpose>(purpose: P, fewer: [P.Item], more: [P.Item]) {
  require every it in fewer { more.has(it) }
  claim if purpose.is_served_by(fewer) { purpose.is_served_by(more) }
}

proof fn dropping<P: Purpose>(purpose: P, more: [P.Item], fewer: [P.Item], kept: [P.Item]) {
  require every it in fewer { more.has(it) }
  require every it in kept { cannot_go(it, purpose, more, kept) }
  claim every it in kept { cannot_go(it, purpose, fewer, kept) }
}

proof fn keeping<P: Purpose>(purpose: P, item: P.Item, others: [P.Item], kept: [P.Item]) {
  require purpose.is_served_by(others + [item] + kept)
  require not purpose.is_served_by(others + kept)
  require every it in kept { cannot_go(it, purpose, others + [item], kept) }
  claim not kept.has(item) and purpose.is_served_by(others + ([item] + kept))
  claim every it in [item] + kept { cannot_go(it, purpose, others, [item] + kept) }

  if kept.has(item) {
    more_items_do_no_harm(purpose, others + [item] + kept, others + kept)
  }
}
