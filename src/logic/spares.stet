// Drops whatever a list can do without.
part lemmas/spares

// Something that a list of items may be enough for. Adding items must never stop it being enough.
pub trait Purpose {
  type Item: Plain + Equal + Key

  spec is_served_by(self, items: [Self.Item]) -> Bool

  can_do_with(self, items: [Self.Item]) -> Bool
    claim result == @is_served_by(items)
}

// Goes from the last candidate to the first, and drops each one that the purpose can do without,
// given those that remain. So the earlier a candidate comes, the more it's preferred.
pub fn without_spares<P: Purpose>(candidates: [P.Item], purpose: P) -> List<P.Item> {
  proved require purpose.is_served_by(candidates)
  claim purpose.is_served_by(result) and result.all_distinct(it => it)
  claim every item in result {
    candidates.has(item) and not purpose.is_served_by(result.filter(other => other != item))
  }

  // Most candidates are usually spare, so they're tried in batches, which grow while they can go.
  var untried = candidates.size, kept = List<P.Item>(), batch = 1
  while untried > 0 {
    invariant untried <= candidates.size and batch >= 1

    // What's left is still enough, and what has been kept still can't go.
    invariant purpose.is_served_by(candidates[..untried] + kept)
    invariant every it in kept { cannot_go(it, purpose, candidates[..untried], kept) }

    from = max(untried - batch, 0)
    if purpose.can_do_with(candidates[..from] + kept[..]) {
      proof dropping(purpose, candidates[..untried], candidates[..from], kept)
      untried = from
      batch *= 2
    } else if untried - from > 1 {
      batch = (untried - from) / 2
    } else {
      proof keeping(purpose, candidates[from], candidates[..from], kept)
      kept.insert(0, candidates[from])
      untried = from
    }
  }

  kept
}
