# Notes

## Open questions about the spec

- **Which way does a prerequisite work?** We take "may depend on holding a third" to mean that
  whoever needs a permit also needs its prerequisites. A prerequisite is never a condition that
  switches a permit off, and the program doesn't track which permits a business already holds.
- **When do the known answers "settle" a permit?** We take it at its word: when every way of
  answering the rest gives the same result. So `late or not late` is settled with no answer at all.
  Questions are taken to be independent, since the rules can't say that one answer implies another.

## Rules that must always hold

1. An unanswered question is never taken as a no. I'm told "required" or "not required" only if
   that stays true however I answer the rest.
2. If my answers already settle a permit, I'm told so, and not left with "undetermined".
3. For an undetermined permit, I'm asked every missing question that could change it, and no other.
4. If I need a permit, I'm told that I need its prerequisites too, and they're listed before it.
5. An explanation cites only rules and answers that supported the result, and enough of them to
   bear it out.
6. Circular prerequisites are reported as a fault in the rules, whatever the answers are.
7. A mistake in the rules or the answers is reported. It's never skipped, rounded or guessed at.
