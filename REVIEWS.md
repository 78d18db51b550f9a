# Reviews

## 2027-01-06, of 9c616e4

**No bug found.**

### What was tried

- About 72,000 random rulebooks with assumptions, through the built program, against a model written
  for this review that tries every way of answering. It checked results, missing answers, that each
  reason is enough, clashes, contradictions and their lines, and a random `--only` list for each one
  that had findings. There was no difference and no panic.
- Numbers at their limits and with exponents, 200 and 201 levels of nesting, an assumption's words as
  names, odd spaces and quotes, byte order marks, text that isn't UTF-8, and empty, swapped and piped
  files.
- `--only` with empty, repeated, unknown and dashed names, and with names that aren't UTF-8.
- The library from another project: replacing, refusing and withdrawing answers, and `assess_only`.
- Speed. Towns of up to 200 permits, 350 questions and 165 assumptions, tables of zones or bands, and
  lists of 1,000 codes each took under a second.

### For the owner to decide

Each of these is as README.md or NOTES.md describes it, but could hurt a user.

1. **`--only` can give permits that weren't named, and change the order of those that were.** Its
   ticket asks for the named permits in the order named, and to leave out the rest. With the cafe
   example, `--only food_service` gives `business_license` and then `food_service`, and so does
   `--only food_service,business_license`. So an owner may be sent more than they asked about. This
   keeps rule 4, and is the open question in NOTES.md.
2. **A `#` meant as part of a name can still drop a prerequisite without warning.** You accepted that
   for `form #b`. It also happens with `form # 12`, and with a line that wraps just before `#12, fire`.
   These rules give `fire: not required`, and exit with 0:

       permit cafe
         needs form # 12, fire
         rule everyone: always
       permit form # 12
       permit fire

3. **A thousand written with a point is read as one, even for a count.** Against
   `rule crowd: seats >= 50`, the answer `seats = 1.000` gives "not required", citing `seats = 1`.
   `seats = 1,000` is refused.
4. **Some large rules take minutes, with no sign of progress, and `--only` doesn't avoid them.** You
   said that you'd rather wait than have a search give up. These times are with no answers, and some
   runs shared the machine:
   - One rule of 1,000 terms, `code = 0 and q0 or code = 7 and q1 or …`, took 42 seconds, and 300
     terms took 2. README.md didn't list that. Two such rules behind one prerequisite took 3 minutes.
   - 600 random three-term rules over 140 questions, for one permit, took 58 seconds. 900 over 200 were
     stopped after 200 seconds. `--only sign` took 56 seconds beside the 600, though `sign` had one rule
     of one question and no link to that permit.
