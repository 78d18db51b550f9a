part of grounds

// Where the answers alone would do, `support` means the same by their being enough.
proof fn enough_either_way(
  setting: Setting,
  questions: [Size],
  premises: [Premise],
  missing: [Size],
  condition: Condition,
) {
  spec known = setting.known
  spec blank = setting.blank

  require is_blank_or_answered(known, blank)
    and would_settle_condition(missing, condition, all_of([]), known)
  require every at in missing { at < known.size and known[at].low < known[at].high }
  require every it in premises { it is :answer(at) and questions.has(at) }
  require every at in questions { at < known.size and premises.has(:answer(at)) }

  claim are_enough(questions, condition, known, blank)
    == setting.fixes(condition, premises, missing)

  prove every case: List<Int> {
    every other: List<Int> {
      setting.both_meet_all(premises, case, other)
        == (keeps_answers(case, questions, known, blank)
          and keeps_answers(other, questions, known, blank))
    }
  }

  prove every case: List<Int> {
    if keeps_answers(case, questions, known, blank) {
      fits(with_known(case, known), known)
        and keeps_answers(with_known(case, known), questions, known, blank)
        and agree_on(missing, case, with_known(case, known))
    }
  }

  if are_enough(questions, condition, known, blank) {
    prove every case: List<Int> {
      every other: List<Int> {
        if setting.both_meet_all(premises, case, other) and agree_on(missing, case, other) {
          holds(condition, case) == holds(condition, other)
        }
      }
    } by {
      prove agree_on(missing, with_known(case, known), with_known(other, known))
    }
  }
}

proof fn answers_are_grounds(
  setting: Setting,
  questions: [Size],
  premises: [Premise],
  missing: [Size],
  condition: Condition,
) {
  spec known = setting.known
  spec blank = setting.blank

  require is_blank_or_answered(known, blank)
    and would_settle_condition(missing, condition, all_of([]), known)
  require every at in missing { at < known.size and known[at].low < known[at].high }
  require premises.size == questions.size
    and every nth, at in questions { premises[nth] == :answer(at) }
  require questions.all_distinct(at => at) and are_enough(questions, condition, known, blank)
  require every at in questions {
    at < known.size
      and known[at] != blank[at]
      and not are_enough(questions.filter(other => other != at), condition, known, blank)
  }

  claim setting.are_grounds(premises, condition, missing)

  prove every nth, premise in premises {
    not setting.fixes(condition, premises.filter(other => other != premise), missing)
  } by {
    enough_either_way(
      setting,
      questions.filter(other => other != questions[nth]),
      premises.filter(other => other != premise),
      missing,
      condition,
    )
  }
}

// Whether the premise is met by just the cases in which the condition holds.
spec fn says(setting: Setting, premise: Premise, condition: Condition) -> Bool {
  every case: List<Int> {
    every other: List<Int> {
      setting.both_meet(premise, case, other)
        == (holds(condition, case) and holds(condition, other))
    }
  }
}

spec fn all_say(setting: Setting, premises: [Premise], conditions: [Condition]) -> Bool {
  premises.size == conditions.size
    and every at in 0..premises.size { says(setting, premises[at], conditions[at]) }
}

proof fn all_conditions_admit(setting: Setting, premises: [Premise], conditions: [Condition]) {
  require is_blank_or_answered(setting.known, setting.blank) and setting.are_all(premises)
  require all_say(setting, premises, conditions)
  claim every case: List<Int> {
    setting.admits(case)
      == (fits(case, setting.blank) and every it in conditions { holds(it, case) })
  } by {
    all_premises_admit(setting, premises)
  }
}

proof fn ruling_out_settles(
  setting: Setting,
  premises: [Premise],
  needed: [Size],
  candidates: [Premise],
  conditions: [Condition],
  condition: Condition,
  opposite: Condition,
) {
  require setting.are_all(candidates) and candidates.all_distinct(it => it)
  require all_say(setting, candidates, conditions) and needed.all_distinct(at => at)
  require premises.size == needed.size
    and every nth, at in needed { at < candidates.size and premises[nth] == candidates[at] }
  require rule_out(needed, conditions, opposite, setting.blank)
  require has_no_spare(needed, conditions, opposite, setting.blank)
  require any case: List<Int> {
    fits(case, setting.blank) and every it in conditions { holds(it, case) }
  }

  require every case: List<Int> {
    every other: List<Int> {
      (holds(condition, case) == holds(condition, other))
        == (holds(opposite, case) == holds(opposite, other))
    }
  }

  claim setting.are_grounds(premises, condition, [])

  prove every nth, premise in premises {
    not setting.fixes(condition, premises.filter(other => other != premise), [])
  } by {
    prove every case: List<Int> {
      every other: List<Int> {
        if fits(case, setting.blank)
            and fits(other, setting.blank)
            and holds(opposite, case)
            and (every at in needed { at == needed[nth] or holds(conditions[at], case) })
            and (every it in conditions { holds(it, other) }) {
          setting.both_meet_all(premises.filter(it => it != premise), case, other)
            and not holds(opposite, other)
        }
      }
    }
  }
}
