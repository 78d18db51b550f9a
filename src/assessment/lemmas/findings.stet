part of findings

proof fn settles_either_way(
  missing: [Question],
  asked: [Size],
  condition: Condition,
  setting: Setting,
  interview: Interview,
  permit: Size,
) {
  spec questions = interview.book.questions.list

  require is_setting_of(setting, interview.book, interview.answers)
  require every case: List<Int> {
    holds(condition, case) == interview.book.requires(permit, case)
  }

  require every at in asked { at < questions.size }
  require every at: Size {
    if at < questions.size { asked.has(at) == missing.has(questions[at]) }
  }

  claim would_settle_permit(missing, interview, permit) == setting.is_settled_by(asked, condition)

  prove every case: List<Int> {
    every other: List<Int> {
      agree_on(asked, case, other) == answer_alike(missing, interview.book, case, other)
    }
  }
}

proof fn questions_by_name(
  missing: [Question],
  asked: [Size],
  condition: Condition,
  setting: Setting,
  interview: Interview,
  permit: Size,
) {
  spec questions = interview.book.questions.list

  require is_setting_of(setting, interview.book, interview.answers)
  require every case: List<Int> {
    holds(condition, case) == interview.book.requires(permit, case)
  }

  require missing.size == asked.size
    and every nth, at in asked { at < questions.size and missing[nth] == questions[at] }
  require setting.is_settled_by(asked, condition)
  require every at in asked {
    bears_on(at, condition, setting.known)
      and not setting.is_settled_by(asked.filter(other => other != at), condition)
  }

  claim are_unanswered(asked, interview) and would_settle_permit(missing, interview, permit)
  claim every it in missing {
    not would_settle_permit(missing.filter(other => other != it), interview, permit)
  }

  settles_either_way(missing, asked, condition, setting, interview, permit)
  prove every nth, it in missing {
    not would_settle_permit(missing.filter(other => other != it), interview, permit)
  } by {
    settles_either_way(
      missing.filter(other => other != it),
      asked.filter(other => other != asked[nth]),
      condition,
      setting,
      interview,
      permit,
    )
  }
}

// Several findings may be right for a permit. This is the one that's given, whatever was cached.
pub spec fn is_uncached_finding(finding: Finding, evidence: Evidence, permit: Size) -> Bool {
  any verdicts: List<Verdict> {
    are_verdicts_for(permit, verdicts, evidence.interview)
      and are_uncached_verdicts(permit, verdicts, evidence)
      and identical(finding, finding_from_verdicts(evidence, permit, verdicts))
  }
}

pub proof fn findings_are_unique(one: Finding, other: Finding, evidence: Evidence, permit: Size) {
  require is_uncached_finding(one, evidence, permit)
    and is_uncached_finding(other, evidence, permit)
  claim identical(one, other)

  // A finding depends on the cache only through its verdicts.
  prove every first: List<Verdict> {
    every second: List<Verdict> {
      if are_verdicts_for(permit, first, evidence.interview)
          and are_uncached_verdicts(permit, first, evidence)
          and are_verdicts_for(permit, second, evidence.interview)
          and are_uncached_verdicts(permit, second, evidence) {
        identical(first, second)
      }
    }
  } by {
    verdicts_are_unique(evidence, permit, first, second)
  }
}
