part of premises

// Whether the ranges and the conditions say just what these premises do.
spec fn Setting.gathers(self, premises: [Premise], ranges: [Range], assumed: [Condition]) -> Bool {
  are_real = every premise in premises {
    match premise {
      :answer(at) => at < @known.size
      :assumption(at) => at < @assumed.size
    }
  }

  has_ranges = ranges.size == @known.size == @blank.size and every at: Size {
    if at < ranges.size {
      ranges[at] == if premises.has(:answer(at)) { @known[at] } else { @blank[at] }
    }
  }

  has_assumed = every case: List<Int> {
    (every it in assumed { holds(it, case) }) == every premise in premises {
      if premise is :assumption(at) and at < @assumed.size { holds(@assumed[at], case) }
    }
  }

  are_real and has_ranges and has_assumed
}

proof fn gathered_stand_for_premises(
  setting: Setting,
  premises: [Premise],
  ranges: [Range],
  assumed: List<Condition>,
) {
  require is_blank_or_answered(setting.known, setting.blank)
    and setting.gathers(premises, ranges, assumed)
  claim every case: List<Int> {
    every other: List<Int> {
      setting.both_meet_all(premises, case, other)
        == (fits(case, ranges)
          and fits(other, ranges)
          and holds(all_of(assumed), case)
          and holds(all_of(assumed), other))
    }
  }
}

proof fn answers_give_known(
  setting: Setting,
  premises: [Premise],
  case: List<Int>,
  other: List<Int>,
) {
  require is_blank_or_answered(setting.known, setting.blank)
    and setting.both_meet_all(premises, case, other)
  require every it: Premise {
    if setting.is_answer(it) { premises.has(it) }
  }

  claim fits(case, setting.known) and fits(other, setting.known)

  prove every at: Size {
    if at < setting.known.size and setting.known[at] != setting.blank[at] {
      setting.is_answer(:answer(at)) and setting.both_meet(:answer(at), case, other)
    }
  }
}

pub proof fn all_premises_admit(setting: Setting, premises: [Premise]) {
  require is_blank_or_answered(setting.known, setting.blank) and setting.are_all(premises)
  claim every case: List<Int> {
    every other: List<Int> {
      setting.both_meet_all(premises, case, other)
        == (setting.admits(case) and setting.admits(other))
    }
  }

  prove every case: List<Int> {
    every other: List<Int> {
      if setting.both_meet_all(premises, case, other) {
        setting.admits(case) and setting.admits(other)
      }
    }
  } by {
    answers_give_known(setting, premises, case, other)
    prove every at: Size {
      if at < setting.assumed.size {
        setting.is_assumption(:assumption(at)) and setting.both_meet(:assumption(at), case, other)
      }
    }
  }
}
