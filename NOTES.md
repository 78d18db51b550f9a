# Notes

## Open questions about the spec

None.

## Rules that must always hold

1. An unanswered question is never taken as a no. I'm told "required" or "not required" exactly when
   that's true in every way of answering the rest that meets the assumptions.
2. Answering the questions listed for an undetermined permit always settles it, and none of them
   could be left off the list.
3. If I need a permit, I'm told that I need its prerequisites too, and they're listed before it.
   That goes for `--only` too, whether or not I name them.
4. An explanation cites only rules, answers and assumptions that supported the result, and enough
   of them to bear it out. A "required" or a "not required" names each assumption that it rests on.
5. Circular prerequisites are reported as a fault in the rules, whatever the answers are.
6. A mistake in the rules or the answers is never skipped, rounded or guessed at. I'm told what's
   wrong and where, and get no findings. That includes these slips, which README.md defines: a
   misplaced `#`, a permit that's indented inside another, a count like `1.000`, and rules that
   declare no permit.
7. Adding or removing a proper comment never changes a finding.
8. I never get findings from answers or assumptions that contradict each other, and I'm never
   refused for a contradiction that isn't there.
9. Every permit that I name with `--only` is in the report exactly once, with the same paragraph as
   in the full report, or else I get no findings and am told why.

## Other rules that a user would notice

### What's cited

- Where several sets of answers would do, a reason prefers the answers that its rules mention first,
  and then those whose questions were declared first. They're cited in that order.
- Where a reason needs assumptions, it does without each one that it can, from the last to the first,
  even if it then has to cite more answers.
- A group loses the rules that are spare without the assumptions, and then those that are spare with
  them. So it may cite an assumption that a longer list of rules wouldn't need.

### Order

- Permits keep the file's order, except that prerequisites move ahead of what needs them. Those that
  `--only` brings in ahead of a permit are in the full report's order.
- A permit's own rules are cited first.
- Missing questions, and answers that clash, are in the order that the questions were declared.

### Which fault is reported

- Only the first fault or circle is reported, and the rules are read before the answers.
- A misplaced `#` comes ahead of any other fault in its file. One that follows a quote that's never
  closed on its line counts as quoted, so it isn't the fault.
- Having no permit is reported at line 1, column 1, and only if the rules have no other mistake.
- Assumptions that clash are reported after any other fault in the rules.
- An answer with stray text after it, as in `seats = 1,000`, is never reported as a contradiction.

### Reading

- The argument after `--only` is always its names, even if it starts with a dash, as a name may.
  Spaces around a comma are part of a name.
- A prerequisite that a permit names twice counts once.
- An assumption's leading `if` is a question only if one has that name and no condition follows it.
- A question or an assumption ends the permit above it.
- A permit has its line's indentation even if it isn't first on that line, and is compared with the
  permit before it even if a question or an assumption comes between them.
- A line, and so a comment, ends at LF, CR LF, CR, a vertical tab, a form feed, or Unicode's U+0085,
  U+2028 or U+2029. Each of those counts as a line in a fault's position.
- A byte order mark at the start of a file isn't part of its first line.
