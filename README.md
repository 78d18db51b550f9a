# permits

A library and a command that work out which permits a business needs, from an adviser's rules and
the owner's answers. Each permit is **required**, **not required** or **undetermined**, and comes with
the rules, answers and assumptions behind that. An undetermined one names the missing answers that it
takes to settle it.

## The command

    stet build
    tmp/main examples/cafe.rules examples/cafe.answers

That prints [examples/cafe.findings](examples/cafe.findings), with prerequisites first. It ends:

    assembly (Place of assembly permit): undetermined
      rule crowd may apply, given live_music = no
      missing answer: seats (How many seats are indoors?)

Leave out the answers to see what to ask first. The exit code is 0 whatever the findings are, 1 for a
fault in the rules or the answers, such as circular prerequisites or a contradiction, 2 for a wrong
command line or a file that can't be read, 3 if output was lost, and 141 if its reader closed the pipe.

### Just some permits

    tmp/main --only assembly,liquor examples/cafe.rules examples/cafe.answers

`--only` gives the permits that you name, in that order, and each paragraph is word for word as in the
full report. It may come before or after the files, and giving it again adds to the list. A permit
that's named twice is given once, at its first place.

The rest are left out, with one exception: **a required permit always comes after all of its
prerequisites,** even if you didn't name them, or named them later. So in this example
`--only food_service` gives `business_license` and then `food_service`. A permit that's not required,
or is undetermined, brings in no others.

Names are compared exactly. One that's empty, or isn't a permit's, is a wrong command line: there are
no findings, the message names the first such one, and the exit code is 2. Both files are still checked
in full, and a fault in either is reported ahead of that. Only the permits in the report are
worked out, from their own rules and those of the permits that need them, so no other holds it up.

## Rules

    question serves_food: yes/no "Will you serve food?"
    question seats: count          # a whole number, 0 or more
    question floor_area: number    # may have decimals, or be negative

    permit restaurant "Restaurant permit"
      needs business_license, fire_inspection
      rule dining-room: serves_food and (seats >= 10 or floor_area > 92.5)

    permit fire_inspection
      rule crowd: not seats < 50

    permit business_license
      rule everyone: always

- A permit is required if any of its rules applies, or if a required permit `needs` it.
- A condition has `not`, `and` and `or`, which bind in that order, and parentheses. A number is
  compared by `<`, `<=`, `>`, `>=`, `=` or `!=`.
- Declare a question above the rules that use it. Permits may come in any order.
- Rules that declare no permit are refused.
- Names have letters, digits, `_ - + .` and symbols from outside ASCII, so a rule can be named for its
  clause, as in `§12.4-b`.
- Names are compared exactly, even if they look alike. Two that differ only in case, by an invisible
  character or in how an accent is encoded are different names.
- Quoted text is optional.
- A permit's line can't be indented further than the line of the permit before it. Each leading space
  or tab counts as one. Otherwise, line breaks and indentation are free.

A `rule` or a `needs` belongs to the nearest permit above it, so a permit that's declared inside another
is refused. That can't catch every slip: commenting out just a `permit` line hands its rules and
prerequisites to the permit above.

## Assumptions

An assumption says how questions relate. It has one of four forms:

    assume premises: exactly one of is_storefront, is_truck, is_cart, is_home
    assume bar: at most one of beer_only, serves_spirits
    assume drinks: if serves_spirits then serves_alcohol
    assume size: floor_area > 0

- A list has two or more different yes/no questions. `if` and `then` each take any condition, and the
  last form is any condition. The forms don't nest.
- An assumption goes wherever a question may, below the questions that it uses. It can't share its
  name with a rule or another assumption. Its words, such as `if` and `one`, can still be names.

**Results.** A permit is required, or not required, if that's so in every way of answering the rest
that meets all of the assumptions.

**Missing answers.** An undetermined permit starts from the questions that could change it if there
were no assumptions. From the last declared to the first, each is dropped if answering those that
remain would still be sure to settle the permit. So declare first the questions that you'd rather ask.

**Explanations.** A reason names the assumptions that it relies on, in the file's order:

    rule 8.40 doesn't apply, given is_storefront = yes, assuming premises

Its answers and assumptions are enough to decide whether any of its rules applies, along with the
missing answers if the permit is undetermined, and none could be left out. It cites only answers that
were given, and no assumption where the answers alone would do.

**Contradictions** are faults, so there are no findings. Assumptions that can't all hold are a fault in
the rules. An answer is at fault if it's the first that leaves no way to meet the assumptions, even if
no permit turns on it. Each message names a set that clashes, with none to spare:

    town.rules: there's no way to meet these assumptions: premises, mobile, base
    owner.answers:2:1: there's no way to have serves_spirits = yes, serves_alcohol = no, assuming drinks

## Answers

    serves_food = yes
    floor_area = 80.5
    seats = ?

A question that's left out, left blank or marked `?` is unanswered.

## Thousands

Write thousands without a separator, as in `1000`. A number that ends in a point and exactly three
digits is refused wherever a file answers a count with it, or a rule or an assumption compares a count
with it. So `seats = 1.000` and `seats >= 1.500` are mistakes, but `seats = 12.0` and `seats > 2.5` are
fine.

The rule only covers counts in files. For a `number` question, and for an answer that the library reads
by itself with `Answer.read`, `1.000` is still one.

## Comments

In both files, a comment runs from a `#` to the end of its line. Outside quoted text and comments, a
`#` starts one only if:

- nothing but spaces and tabs comes before it on its line, or
- it has a space or a tab just before it, and no digit from 0 to 9 just after it.

Any other `#` is a mistake, which is reported with its line and column in place of any findings. So
`form#12`, `form #12`, `seats = 12#note` and `seats = #12` are all refused. Write `form-12` for a name,
or `seats = 12 # note` for a comment.

The rule can't catch every `#` that was meant as part of a name: `form #b` is still `form` and a
comment, so `needs form #b, fire` doesn't need `fire`.

## The library

[src/permits.stet](src/permits.stet) is the whole interface. To use it in another project, run
`stet add DIR/src adviser/permits` there, where DIR is this folder. Then:

    import adviser/permits

    fn main() {
      book = permits.read_rules("""
        question serves_food: yes/no
        question seats: count
        permit restaurant
          rule dining: serves_food and seats > 10
        """)
      var interview = permits.Interview.new(book)
      interview.answer("serves_food", :yes)
      for finding in permits.assess(interview) {
        for question in finding.missing { Console.print("{finding.permit}: ask {question.name}") }
      }

      interview.answer("seats", permits.Answer.read("24"))  // This fails for a mistyped answer.
      Console.print(permits.report(permits.assess(interview)))
    }

A [`Finding`](src/assessment/findings.stet) holds the status, the [reasons](src/assessment/reasons.stet) and the missing
questions as data, so you can word them your own way. Each reason has its rules, its answers and the
names of its assumptions.

`permits.assess_only(interview, ["sign", "building"])` returns the findings that `--only` would give, or
fails with `UnknownPermit { name }` for the first name that isn't a permit's. With no names, it returns
no findings.

`read_rules` and `read_answers` fail with a `Mistake`, which has a line and a column, for any mistake in
their text, just as the command reports it.

`read_rules` fails with a `Clash` for assumptions that can't all hold. `Interview.answer` fails with
`AnswerError.contradiction(answers, assumptions)` for an answer that can't hold with the others, and
keeps those. An answer that replaces another is judged without the one that it replaces. `read_answers`
reports a contradiction as a `Mistake`, with its line and column.

## How sure is it?

The proofs cover working out the findings, as data. Reading your text before that, and putting the
findings into words afterward, are only tested.

**Proved of `permits.assess`,** for any rules and answers, whenever it returns. Here "however the rest
is answered" means every way of answering all the unanswered questions that meets the assumptions.

- Each permit has one finding, with its own name, title and prerequisites, and those come before it.
- A permit is called required, or not required, exactly when that holds however the rest is answered.
  So a missing answer is never a no, and a settled permit is never left undetermined.
- Answering the questions named as missing always settles the permit, and none could be left off the
  list. Each is one that could change the permit if there were no assumptions.
- A required permit's prerequisites are required, and an undetermined one's are never "not required".
- Answering more questions never takes back a "required" or a "not required".
- Each reason cites real rules, for the permit or for one that needs it, real assumptions, and answers
  that were given. However the rest is answered, the permit is required if one of those rules applies,
  and not otherwise.
- A reason's answers and assumptions are enough, with the permit's missing answers, to decide whether
  one of its rules applies. None of them could be left out, and nor could any rule of a group. It
  cites no assumption if the owner's answers would do for those rules.
- A required permit cites every rule that's sure to apply or, if there's none, a group of rules of
  which one must. One that isn't required cites every rule that could have called for it. An
  undetermined one cites a group of rules that it still turns on.
- Any other owner who gave the answers that a "required" or a "not required" cites is told the same.
  That doesn't go for "undetermined", which doesn't cite the rules that were ruled out.
- A "required" or a "not required" is true of any business that has the answers and meets the
  assumptions that it cites, even if it breaks the other assumptions.

[src/assessment/explanations.stet](src/assessment/explanations.stet) defines a right explanation exactly.

**Proved of `permits.assess_only`,** for any list of names, whenever it returns or fails:

- If a name isn't a permit's, it fails with the first such name.
- Otherwise each named permit is there exactly once. Every finding has the right status, reasons and
  missing questions, and is the same as `assess` gives.
- A required permit's prerequisites are there too, above it, and are required. No other permit is there
  unless it's named.

**Proved of the steps around it,** for calls that return:

- Putting permits in order keeps each one's title, prerequisites and rules, and is refused if there's
  a circle. This starts from what the parser hands over, and relies on the graph library's own proofs.
- The assumptions that the parser hands over are kept, and are refused as a clash only if they can't
  all hold. Every rulebook and every interview leaves some way to meet them all, so there are never
  findings from a contradiction.
- `Interview.answer` records every answer of the right kind that leaves a way to meet the assumptions,
  for the question of that name and no other. It refuses any other answer, and then changes no answer.
  Text that's passed to it through `Answer.read` is never dropped silently: it's refused, or the
  question is answered.
- Once a comparison's sign and number have been read, it's exact, even for a count against 2.5. Once
  the parts of a list or an `if` have been read, the assumption means just what it says.
- The command prints a report only after it has read its files without a fault. If it then exits with
  0, it has printed all of the library's report on the findings from `assess` or `assess_only`. If
  `assess_only` refuses a name, it prints no report.

**Checked on every call:** that each example which the solver finds really meets its condition, and
that a circle which is about to be reported really is one. The proofs about findings rely on the
first check. The second is why a circle is reported *only* if there is one. Either would stop the
program rather than let it give a wrong result.

**Only tested:**

- Reading the two files, including numbers, how `not`, `and` and `or` bind, the forms of an
  assumption, and reporting mistakes. Likewise that `Answer.read` gives the answer that was typed.
- That the report has a paragraph for each finding, which says what the finding does, in the same words
  with `--only` as without it.
- That a contradiction in the answers is reported at the right line, and that either kind's message
  names a set that clashes, with none to spare.
- That a misplaced `#` is reported where it is, and that proper comments never change a finding.
- That an indented permit, a count like `1.000` and rules with no permit are each refused where they
  are, and that no other layout or number is.
- That `--only` doesn't wait for the permits that it leaves out.
- That permits otherwise keep the file's order, the order of reasons, assumptions and missing
  questions, and that no reason or missing question is listed twice.
- Which rules, answers and assumptions are cited, and which questions are asked, where several sets
  would do.
- That `--only` calls `assess_only` with just the names that were typed, and that the named permits
  come in that order, apart from prerequisites.
- That the command opens the right two files, and the exit codes for failures.
- That reading and assessing finish, and don't panic.

Besides hand-written cases, the tests draw small rulebooks as text, with circles, assumptions, mixed
binding and fractional, negative and extreme thresholds. They compare the findings with a model that
tries every way of answering.

Settling a permit exactly is a satisfiability problem, and there's no limit on the time that it takes.
A thousand permits that share a prerequisite, or two rules that share a list of 4,000 codes, take
about a second. A list of 200 business types, with a permit for each, takes less, and one of 1,000
takes about two seconds. If an assumption gives each of those 1,000 types a code, and each rule asks
for one type or one code, it takes one to four. These are slow:

- A chain of a thousand permits, each with an open rule of its own, takes about 8 seconds and prints
  40 MB.
- Hundreds of open rules behind one permit, if they ask the same questions and half of their terms
  have a `not`. 600 such rules over 140 questions took 25 seconds, and 900 over 200 took more than
  three minutes.
- Hundreds of assumptions that tie the same questions together in no pattern. With 500 of three terms
  each, over 100 questions, 20 permits took about 10 seconds.
- A rule that lists a thousand codes and pairs each code with a question of its own took about 40
  seconds. Two rules that share such a list took three minutes or more.
- 200 business types whose permits form one chain of prerequisites take about 7 seconds.
- Hundreds of reasons that each cite hundreds of answers and assumptions. With 1,000 coded types, rules
  like `code = 1000` and a no to 500 of the types, that took about 15 seconds. It's slower for their
  size if the assumptions form a long chain: 67 reasons along a shuffled chain of 200 took 3 seconds.
- 1,000 coded types whose rules ask for more than one thing, with no answers. Rules like
  `t0 or code = 1000` took 35 seconds, `code = 1000 or code = 1700` took 60, and `code = 1000 and big`
  took about 100.
