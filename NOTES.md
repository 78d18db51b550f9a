# Notes

## Open questions about the spec

None.

## Rules that must always hold

1. An unanswered question is never taken as a no. I'm told "required" or "not required" only if
   that stays true in every way of answering the rest that meets the assumptions.
2. If my answers and the assumptions already settle a permit, I'm told so, and not left with
   "undetermined".
3. Answering the questions listed for an undetermined permit always settles it, and none of them
   could be left off the list.
4. If I need a permit, I'm told that I need its prerequisites too, and they're listed before it.
   That goes for `--only` too, whether or not I name them.
5. An explanation cites only rules, answers and assumptions that supported the result, and enough
   of them to bear it out. A "required" or a "not required" names each assumption that it rests on.
6. Circular prerequisites are reported as a fault in the rules, whatever the answers are.
7. A mistake in the rules or the answers is reported. It's never skipped, rounded or guessed at.
8. A misplaced `#` never hides the rest of my line. I'm told where it is, and get no findings.
   README.md gives the rule for where a `#` may start a comment.
9. Adding or removing a comment that follows that rule never changes a finding.
10. I never get findings from answers or assumptions that contradict each other, and I'm never
    refused for a contradiction that isn't there.
11. Every permit that I name with `--only` is in the report exactly once, or else I get no findings
    and am told why.
12. A permit's paragraph is the same with `--only` as without it.
13. A file with one of these mistakes never gets findings, and I'm told what's wrong and where:
    - a permit whose line is indented further than the line of the permit before it
    - a count that's answered or compared with a number that ends in a point and three digits
    - rules that declare no permit

## Other rules that a user would notice

- Whoever needs a permit also needs its prerequisites. A prerequisite never switches a permit off,
  and the program doesn't track which permits a business already holds.
- A permit is settled when every way of answering the rest gives the same result, so `late or not
  late` is settled with no answer at all. Questions are independent, apart from the assumptions.
- A search never gives up, however long it takes, so no result depends on the machine's speed.
- A required permit cites every rule that applies, each with one set of answers from which none can
  be dropped. Where several sets would do, it prefers the answers that the rule mentions first,
  and then those whose questions were declared first. They're cited in that order.
- Where a reason needs assumptions, it does without each one that it can, from the last to the first,
  even if it then has to cite more answers.
- If no single rule applies but one of several must, just enough of them are cited, as one reason.
- A group loses the rules that are spare without the assumptions, and then those that are spare with
  them. So it may cite an assumption that a longer list of rules wouldn't need.
- A permit that isn't required cites every rule that could have called for it, including the rules
  of permits that need it.
- An undetermined permit cites only the rules that it still turns on, apart from any that the other
  cited ones cover, and the answers that narrowed them. Rules that were ruled out aren't listed.
- A permit's own rules are cited first. Missing questions are in the order that they were declared.
- Permits keep the file's order, or with `--only` the order that they're named in, except that
  prerequisites move ahead of what needs them. With `--only`, just a required permit's do.
- The prerequisites that `--only` brings in ahead of a permit are in the full report's order.
- An empty name after `--only` is an unknown name like any other, so a fault in a file comes first.
- The argument after `--only` is always its names, even if it starts with a dash, as a name may.
  Spaces around a comma are part of a name.
- A prerequisite that a permit names twice counts once.
- Numbers are exact, with at most 12 digits before the point and 6 after it, and "however the rest
  is answered" ranges over those. A longer number is refused, unless the extra digits are just
  leading or trailing zeros. `1e3` is read as 1000.
- `1.000.000` is refused as not being a number at all, whatever its question's kind.
- Parentheses and `not` can nest 200 deep.
- Names are compared exactly, even if they look alike, and so are `yes` and `no`.
- The names of rules and assumptions are unique across the whole file. An assumption may share its
  name with a question or a permit.
- A name can't be `question`, `permit`, `needs`, `rule`, `and`, `or`, `not` or `always`.
- The words of an assumption aren't reserved, even inside one. A leading `if` is a question only if
  one has that name and no condition follows it.
- An assumption ends the permit above it, as a question does.
- A permit has its line's indentation even if it isn't first on that line, and is compared with the
  permit before it even if a question or an assumption comes between them.
- A line, and so a comment, ends at LF, CR LF, CR, a vertical tab, a form feed, or Unicode's U+0085,
  U+2028 or U+2029. Each of those counts as a line in a fault's position.
- An answer to an unknown question, of the wrong kind, or listed twice is a fault.
- Only the first fault or circle is reported, and then no findings are printed. A misplaced `#` is
  reported ahead of any other fault in its file, and the rules are read before the answers.
- Having no permit is reported at line 1, column 1, and only if the rules have no other mistake.
- Assumptions that clash are reported after any other fault in the rules, by name and with no place.
- Answers that clash are named in the order that their questions were declared. An answer with stray
  text after it, as in `seats = 1,000`, is reported for that, and never as a contradiction.
- A `#` after a quote that's never closed on its line counts as quoted, so it isn't the fault.
- A byte order mark at the start of a file isn't part of its first line.
