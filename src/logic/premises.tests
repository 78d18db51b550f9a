import ../assumptions { if_then }
import ../questions { is_yes }
import ./samples { no, open, yes }

// Assumption 0 leads from question 0 to 1, and assumption 1 from question 1 to 2.
pub fn chain(known: [Range]) -> Setting {
  assumed: List<Condition> = [if_then(is_yes(0), is_yes(1)), if_then(is_yes(1), is_yes(2))]
  Setting { known, blank: [open, open, open], assumed }
}

test "a clash can run through an unanswered question" {
  all: List<Premise> = [:answer(0), :answer(2), :assumption(0), :assumption(1)]
  expect chain([yes, open, no]).clash() == all
  expect not Clashing { setting: chain([no, open, no]) }.can_do_with(all)
}

test "a question needn't be asked if an assumption lets another stand in for it" {
  setting = chain([open, open, open])
  expect Setting { ..setting, assumed: [all_of([])] }.questions_for([is_yes(0), is_yes(1)])
    == [0, 1]
  expect Setting { ..setting, assumed: setting.assumed[..1] }.questions_for([is_yes(0), is_yes(1)])
    == [1]
}
