import ./conditions { any_of, at_least }
import ./samples { no, open, yes }

fn a() -> Condition { at_least(0, 1) }
fn b() -> Condition { at_least(1, 1) }
fn c() -> Condition { at_least(2, 1) }

fn supporting(condition: Condition, known: [Range]) -> List<Size> {
  supporting_answers(condition, known, [open, open, open])
}

test "a settled condition needs only the answers that settle it" {
  expect supporting(all_of([c(), a()]), [yes, yes, yes]) == [2, 0]
  expect supporting(all_of([a(), b()]), [yes, no, yes]) == [1]
  expect supporting(any_of([a(), b()]), [yes, yes, yes]) == [0]
  expect supporting(all_of([any_of([a(), b()]), b()]), [yes, yes, yes]) == [1]
  expect supporting(any_of([a(), a().negated()]), [yes, yes, yes]).is_empty()
}

test "an open condition needs only the answers that have narrowed it" {
  expect supporting(all_of([any_of([a(), b()]), c()]), [yes, yes, open]) == [0]
  expect supporting(all_of([any_of([a(), b()]), c()]), [no, yes, open]) == [1]
  expect supporting(any_of([c(), all_of([a(), c()])]), [yes, yes, open]).is_empty()
}

test "an alternative that the others cover isn't needed" {
  expect covering_alternatives([all_of([a(), b()]), a(), c()], [open, open, open]) == [1, 2]
  expect covering_alternatives([a(), a()], [open, open, open]) == [0]
  expect covering_alternatives([b(), a(), c(), a().negated()], [open, open, open]) == [1, 3]
}
