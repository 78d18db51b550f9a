# Reviews

## 2027-01-06, of 9c616e4

**No bug found.**

### What was tried

- About 72,000 random rulebooks with assumptions, through the built program, against a model written
  for this review that tries every way of answering. It checked results, missing answers, that each
  reason is enough, clashes, contradictions and their lines, and a random `--only` list for each one
  that had findings. There was no difference and no panic.
- Numbers at their limits and with exponents, 200 and 201 levels of nesting, an assumption's words as
  names, odd spaces and quotes, byte order marks, text that isn't UTF-8, and empty, swapped and piped
  files.
- `--only` with empty, repeated, unknown and dashed names, and with names that aren't UTF-8.
- The library from another project: replacing, refusing and withdrawing answers, and `assess_only`.
- Speed. Towns of up to 200 permits, 350 questions and 165 assumptions, tables of zones or bands, and
  lists of 1,000 codes each took under a second.

### For the owner to decide

Each of these is as README.md or NOTES.md describes it, but could hurt a user.

1. **`--only` can give permits that weren't named, and change the order of those that were.** Its
   ticket asks for the named permits in the order named, and to leave out the rest. With the cafe
   example, `--only food_service` gives `business_license` and then `food_service`, and so does
   `--only food_service,business_license`. So an owner may be sent more than they asked about. This
   keeps rule 4, and is the open question in NOTES.md.
2. **A `#` meant as part of a name can still drop a prerequisite without warning.** You accepted that
   for `form #b`. It also happens with `form # 12`, and with a line that wraps just before `#12, fire`.
   These rules give `fire: not required`, and exit with 0:

       permit cafe
         needs form # 12, fire
         rule everyone: always
       permit form # 12
       permit fire

3. **A thousand written with a point is read as one, even for a count.** Against
   `rule crowd: seats >= 50`, the answer `seats = 1.000` gives "not required", citing `seats = 1`.
   `seats = 1,000` is refused.
4. **Some large rules take minutes, with no sign of progress, and `--only` doesn't avoid them.** You
   said that you'd rather wait than have a search give up. These times are with no answers, and some
   runs shared the machine:
   - One rule of 1,000 terms, `code = 0 and q0 or code = 7 and q1 or …`, took 42 seconds, and 300
     terms took 2. README.md didn't list that. Two such rules behind one prerequisite took 3 minutes.
   - 600 random three-term rules over 140 questions, for one permit, took 58 seconds. 900 over 200 were
     stopped after 200 seconds. `--only sign` took 56 seconds beside the 600, though `sign` had one rule
     of one question and no link to that permit.

## 2027-01-06, of be255d6

**No bug found.** The code is the same as in the review above, so this one looked elsewhere.

### What was tried

- 30,000 random rulebooks, through the built program, against a new model that writes the whole
  report. It checked the wording, the order of permits and reasons, that nothing cited is spare, and
  which set is cited where several would do. About 1,000 had a circle and 5,000 a contradiction, and
  each of those messages named a real one, with none to spare. There was no difference.
- 6,000 pairs of files with comments and all eight kinds of line break put in. No finding changed.
- 24,000 rule files that were cut short, or had a word dropped, doubled or replaced. There was no
  panic, and a dropped or doubled word was refused unless it was a `not`.
- About 100 odd lines and likely slips, such as `n = 5 or 6`, `n => 5`, `n = 5+` and stray quotes.
- Each file given twice over, the report piped back in as either file, good and broken links, a
  folder, and a full or closed output.
- Speed where assumptions tie 200 business types to codes, zones, sectors or activities, with and
  without answers. Most runs took under 2 seconds, and the worst took 12. A table of 4,000
  assumptions, and 300 permits that each need all the earlier ones, took under a second.

### For the owner to decide

The four points above still stand. These too are within what README.md says, but could hurt a user.

1. **A rule can go to the wrong permit without warning, since indentation means nothing.** These
   rules, with `food = yes`, give `cafe: not required` and "no rule calls for it", and exit with 0:

       question food: yes/no
       permit cafe
         needs fire
           permit fire
         rule r: food

   Commenting out just a `permit` line does likewise. In the cafe example, put `# ` before
   `permit liquor`, and answer `serves_alcohol = yes` and `sidewalk_tables = 0`. Then `sidewalk_cafe`
   is required, by rule `alcohol`.
2. **A file that's cut short is accepted if what's left makes sense.** `seats = 120` cut to
   `seats = 12`, with no line break after it, gives "not required" against `seats >= 50`. An empty
   file of rules prints nothing and exits with 0, which could pass for needing no permits.
3. **Many more than 200 business types take minutes, if an assumption gives each one a code.**
   README.md says that 1,000 types take about three seconds, and doesn't list this among the slow
   cases. It isn't counted as a bug, since you asked for 200 types and would rather wait than have a
   search give up. Each trial had `exactly one of t0, t1, …`, assumptions such as
   `if t0 then code = 1000` and `if t1 then code = 1007`, and a permit for each type, all needing one
   license. Each ran alone:

   | Types | Each permit's rule is like | Answers | Seconds |
   |-|-|-|-|
   | 1,000 | `t0` | none | 4 |
   | 1,000 | `t0` | `code = 1700` | 60 |
   | 1,000 | `code = 1000` | none | 163 |
   | 400 | `code = 1000` | no to the first 200 types | 89 |
