# permits

This program helps a business adviser work out which permits a business needs. It takes the adviser's
rules and the owner's answers so far, and calls each permit **required**, **not required** or
**undetermined**, with the reasons why. It never takes an unanswered question as a no, and it names
the answers that are still missing. You can run it as a command, or call it as a library.

## An example

The adviser writes the rules in [examples/cafe.rules](examples/cafe.rules):

    # Made-up rules for opening a cafe.

    question serves_food: yes/no "Will you serve food?"
    question prepackaged_only: yes/no "Is all of it sold in sealed packages?"
    question serves_alcohol: yes/no "Will you serve alcohol?"
    question live_music: yes/no "Will there be live music?"
    question seats: count "How many seats are indoors?"
    question sidewalk_tables: count "How many tables are on the sidewalk?"
    question floor_area: number "What is the floor area, in square meters?"

    permit food_service "Food service permit"
      needs business_license
      rule food-prep: serves_food and not prepackaged_only

    permit sidewalk_cafe "Sidewalk cafe permit"
      needs business_license
      rule outdoor-tables: sidewalk_tables > 0

    permit liquor "Liquor license"
      needs food_service
      rule alcohol: serves_alcohol

    permit assembly "Place of assembly permit"
      rule crowd: seats >= 50 or (live_music and floor_area > 92.5)

    permit business_license "General business license"

The owner's answers are in [examples/cafe.answers](examples/cafe.answers):

    serves_food = yes
    prepackaged_only = no
    serves_alcohol = no
    live_music = no
    sidewalk_tables = 0
    seats = ?  # The layout isn't final.

Build the command in this folder, and give it both files:

    stet build
    tmp/main examples/cafe.rules examples/cafe.answers

It prints a finding for each permit, with prerequisites first:

    business_license (General business license): required
      rule food-prep (for food_service, which needs this) applies, given serves_food = yes, prepackaged_only = no

    food_service (Food service permit): required
      prerequisites: business_license
      rule food-prep applies, given serves_food = yes, prepackaged_only = no

    sidewalk_cafe (Sidewalk cafe permit): not required
      prerequisites: business_license
      rule outdoor-tables doesn't apply, given sidewalk_tables = 0

    liquor (Liquor license): not required
      prerequisites: food_service
      rule alcohol doesn't apply, given serves_alcohol = no

    assembly (Place of assembly permit): undetermined
      rule crowd may apply, given live_music = no
      missing answer: seats (How many seats are indoors?)

The business license has no rule of its own, but it's required because food service needs it. The
assembly permit waits for the number of seats. It doesn't ask for the floor area, which can't matter
without live music. To see what to ask first, leave out the file of answers.

## What the findings mean

A permit is called for if any of its rules applies, or if a required permit needs it. A prerequisite
never switches a permit off, and the program doesn't track which permits a business already holds.

A permit is required, or not required, if that's so *however the rest is answered*. That means in
every way of answering the unanswered questions that meets the rules' [assumptions](#assumptions).
So a rule like `late or not late` settles its permit with no answer at all.

Any other permit is undetermined. Its missing answers start as the questions that could change it if
there were no assumptions. From the last declared to the first, each is dropped if the others would
still be sure to settle the permit. So declare first the questions that you'd rather ask.

The reasons cite a permit's own rules, and those of the permits that need it:

- A required permit cites every rule that's sure to apply. If there's none, it cites a group of rules
  of which one must.
- A permit that isn't required cites every rule that could have called for it.
- An undetermined permit cites a group of rules that it still turns on, and none that was ruled out.

Each reason also gives the answers that it rests on, and any assumptions, in the file's order.

## The command

    tmp/main [--only NAME,NAME] RULES [ANSWERS]

`--only` gives just the permits that you name, in that order, and doesn't wait for the others to be
worked out. It may come before or after the files, and giving it again adds to the list. A permit
that's named twice is given at its first place.

There's one exception: a required permit always comes after all of its prerequisites, even if you
didn't name them, or named them later. In the example, `--only food_service` gives `business_license`
and then `food_service`.

The first name that's empty, or isn't a permit's, is refused. Both files are still checked in full, and
a fault in either is reported ahead of that.

| Exit code | Meaning |
|-|-|
| 0 | The findings were printed, whatever they are. |
| 1 | A file has a fault, such as a mistake, circular prerequisites or a contradiction. |
| 2 | The command line is wrong, as with a refused name, or a file can't be read. |
| 3 | Some of the output was lost. |
| 141 | The output's reader closed the pipe. |

## The files

### Rules

- A `question` takes `yes/no`, a `count`, which is a whole number from 0 up, or any `number`. Declare
  it above the rules that use it.
- A `permit` is followed by its rules and by the prerequisites that it `needs`, as in
  `needs license, fire`. Permits may come in any order, and there has to be at least one.
- A `rule` has a condition. That's made of yes/no questions, comparisons with a number by `<`, `<=`,
  `>`, `>=`, `=` or `!=`, and the word `always`. They're combined by `not`, `and` and `or`, which bind
  in that order. Parentheses and `not` can nest 200 deep.
- The quoted text after a question or a permit is optional.

Line breaks and indentation are free, except that a permit's line can't be indented further than the
line of the permit before it. Each leading space or tab counts as one. That refuses a permit that's
declared inside another, but it can't catch every slip: commenting out just a `permit` line hands its
rules and prerequisites to the permit above.

### Assumptions

Questions are independent unless an assumption says how they relate. It goes wherever a question may,
below the questions that it uses, and has one of four forms, which don't nest:

    assume premises: exactly one of is_storefront, is_truck, is_cart, is_home
    assume bar: at most one of beer_only, serves_spirits
    assume drinks: if serves_spirits then serves_alcohol
    assume size: floor_area > 0

A list has two or more different yes/no questions. `if`, `then` and the last form take any condition.

Assumptions that can't all hold are a fault in the rules. An answer is at fault if it's the first that
leaves no way to meet them, even if no permit turns on it. Each message names a set that clashes:

    town.rules: there's no way to meet these assumptions: premises, mobile, base
    owner.answers:2:1: there's no way to have serves_spirits = yes, serves_alcohol = no, assuming drinks

### Answers

Each line gives one question `yes`, `no` or a number. A question that's left out, left blank or marked
`?` is unanswered. It's a fault to list a question twice, to list one that the rules don't have, or to
give the wrong kind of answer.

### Names

A name has letters, digits, `_ - + .` and symbols from outside ASCII, as in `§12.4-b`. It can't be
`question`, `permit`, `needs`, `rule`, `and`, `or`, `not` or `always`, but it can be one of an
assumption's words, such as `if`. Rules and assumptions share one set of names across the whole file,
while questions and permits each have their own.

Names are compared exactly, and so are `yes` and `no`. Two names that differ only in case, by an
invisible character or in how an accent is encoded are different names.

### Numbers

Numbers are exact, with at most 12 digits before the point and 6 after it, and an unanswered question
ranges over just those. A longer number is refused, unless the extra digits are leading or trailing
zeros. `1e3` is read as 1000.

Write thousands without a separator. A number that ends in a point and exactly three digits is refused
wherever a file answers or compares a count with it. So `seats = 1.000` and `seats >= 1.500` are
mistakes, but `seats = 12.0` and `seats > 2.5` are fine. For a `number` question, and in the library's
`Answer.read`, `1.000` is one.

### Comments

In both files, a comment runs from a `#` to the end of its line. Outside quoted text and comments, a
`#` has to meet one of these conditions, or else it's a mistake:

- Nothing but spaces and tabs comes before it on its line.
- It has a space or a tab just before it, and no digit from 0 to 9 just after it.

So `form#12`, `form #12` and `seats = 12#note` are all refused. But `form #b` is still `form` and a
comment, so `needs form #b, fire` doesn't need `fire`.

## The library

[src/permits.stet](src/permits.stet) is the whole interface. To use it in another project, run
`stet add DIR/src adviser/permits` there, where DIR is this folder. Then this program will run:

    import adviser/permits

    fn main() {
      book = permits.read_rules("""
        question serves_food: yes/no
        question seats: count
        permit restaurant
          rule dining: serves_food and seats > 10
        """)
      var interview = permits.Interview.new(book)
      interview.answer("serves_food", :yes)
      for finding in permits.assess(interview) {
        for question in finding.missing { Console.print("{finding.permit}: ask {question.name}") }
      }

      interview.answer("seats", permits.Answer.read("24"))  // This fails for a mistyped answer.
      Console.print(permits.report(permits.assess(interview)))
    }

A [`Finding`](src/assessment/findings.stet) holds the status, the
[reasons](src/assessment/reasons.stet) and the missing questions as data, so you can word them your
own way.

- `read_rules` and `read_answers` fail with a `Mistake`, which has a line and a column. That includes
  a contradiction in the answers. `read_rules` can also fail with a `Circle` of prerequisites or a
  `Clash` of assumptions.
- `Interview.answer` fails with an `AnswerError`, such as `contradiction(answers, assumptions)`, and
  then keeps the earlier answers. An answer that replaces another is judged without the old one.
- `assess_only(interview, ["sign", "building"])` returns the findings that `--only` would give, or
  fails with `UnknownPermit { name }`. With no names, it returns no findings.

## What's proved, and what's only tested

The proofs cover working out the findings, as data. Reading your text before that, and putting the
findings into words afterward, are only tested. Each proof is for any rules and answers, but only for
calls that finish without a panic.

### Proved

These hold for the findings from `assess`:

- Each permit has one finding, with its own name, title and prerequisites, and those come before it.
- A permit is called required, or not required, exactly when that holds however the rest is answered.
  Answering more questions never takes that back.
- Answering the missing questions always settles the permit, and none could be left off the list. Each
  is one that could change the permit if there were no assumptions.
- A required permit's prerequisites are required, and an undetermined one's are never "not required".
- The reasons cite the rules [described above](#what-the-findings-mean), real assumptions, and answers
  that were given. However the rest is answered, the permit is required just if a cited rule applies.
- A reason's answers and assumptions are enough, with the missing answers, to decide whether one of its
  rules applies. None of them could be left out, and nor could any rule of a group. It cites no
  assumption if the answers alone would do.
  [explanations.stet](src/assessment/explanations.stet) defines this exactly.
- A "required" or a "not required" is true of any business that has the answers and meets the
  assumptions that it cites, even if it breaks the other assumptions. Any other owner who gave those
  answers is told the same.

`assess_only` fails with the first name that isn't a permit's. Otherwise it gives each named permit
once, with the same finding as `assess`. A required permit's prerequisites are above it and are
required, and no other permit is there.

These hold for the steps on either side:

- Putting the parsed permits in order keeps each one's title, prerequisites and rules, and is refused
  if there's a circle. This relies on the graph library's own proofs.
- The parsed assumptions are kept, and are refused as a clash only if they can't all hold. Every
  interview leaves some way to meet them, so there are never findings from a contradiction.
- `Interview.answer` records every answer of the right kind that leaves a way to meet the assumptions,
  for the question of that name and no other. It refuses any other, and then changes no answer. Text
  that's passed to it through `Answer.read` is either refused or answers the question.
- Once their parts have been read, a comparison is exact, even for a count against 2.5, and a list or
  an `if` means just what it says.
- The command prints a report only after it has read its files without a fault, and never if a name is
  refused. If it then exits with 0, it has printed all of the library's report.

### Checked on every call

The program checks that each example from its solver really meets its condition, which the proofs
about findings rely on. It also checks that a circle really is one before reporting it. If either
check failed, it would stop rather than give a wrong result.

### Only tested

The tests use hand-written cases, and also compare small random rulebooks with a model that tries every
way of answering. They alone cover these things:

- The files and `Answer.read` are read as described above, and each mistake is reported where it is.
  Proper comments never change a finding.
- A contradiction is reported at the right line, and names a set that clashes, with none to spare.
- The report says what each finding does, in the same words with `--only` as without it.
- Permits, reasons, assumptions and missing questions come in the right order, and no reason or
  missing question is listed twice.
- The preferred rules, answers, assumptions and questions are chosen where several sets would do.
- `--only` passes on just the names that were typed, and doesn't wait for the permits it leaves out.
- The command opens the right two files, and has the right exit code when it fails.
- Reading and assessing finish, and don't panic.

## What's slow

Settling a permit exactly is a satisfiability problem, and the search never gives up, however long it
takes. Most large rulebooks are still quick. A thousand permits that share a prerequisite, a list of
4,000 codes, or 1,000 business types that each have a code and a permit take a few seconds at most.
These shapes take longer:

| Shape | Rough time |
|-|-|
| A chain of 1,000 permits, each with an open rule of its own | 8 seconds, and it prints 40 MB |
| 200 business types whose permits form one chain | 7 seconds |
| Hundreds of open rules behind one permit, on the same questions, with `not` in half of their terms | 25 seconds for 600 rules on 140 questions, and over three minutes for 900 on 200 |
| Hundreds of assumptions that tie the same questions together in no pattern | 10 seconds for 500 on 100 questions, with 20 permits |
| A rule that pairs each of 1,000 codes with a question of its own | 40 seconds, and three minutes or more if two rules share the list |
| Hundreds of reasons that each cite hundreds of answers and assumptions | 15 seconds for 1,000 coded types and 500 noes, and 3 seconds for 67 reasons along a shuffled chain of 200 assumptions |
| 1,000 coded types with no answers, whose rules ask for more than one thing, like `code = 1000 and big` | 25 to 100 seconds |
