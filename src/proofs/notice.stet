// Why notice changes no award. Nothing that decides an award reads the plan's notice.

part of harms

spec fn differ_only_in_notice(a: Inputs, b: Inputs) -> Bool {
  b == Inputs { ..a, plan: Plan { ..a.plan, notice_days: b.plan.notice_days } }
}

pub proof fn awards_ignore_notice(
  a: Inputs,
  b: Inputs,
  for_a: [Statement],
  for_b: [Statement],
  one: Statement,
  other: Statement,
) {
  require differ_only_in_notice(a, b) and one.manager == other.manager
  require are_statements_for(for_a, a) and for_a.has(one)
  require are_statements_for(for_b, b) and for_b.has(other)
  claim have_same_awards(one, other)

  postings_recur(one, a, other, for_b, b)
  postings_recur(other, b, one, for_a, a)
  postings_line_up(one.awards, other.awards)
  prove every at, award in one.awards { is_same_award(award, other.awards[at]) } by {
    award_ignores_notice(award, other.awards[at], a, b)
  }
}

proof fn award_ignores_notice(one: Award, other: Award, a: Inputs, b: Inputs) {
  require differ_only_in_notice(a, b) and key_of(one.posting) == key_of(other.posting)
  require is_right(one, a) and is_right(other, b)
  claim is_same_award(one, other)

  posting = one.posting
  past = a.past()
  prove one.posting == other.posting
  prove has_right_history(one, a) and has_right_history(other, b)
  due_ignores_notice(posting, past, a.restated, a, b)
}

proof fn due_ignores_notice(
  posting: Posting,
  past: [[Figures]],
  rows: [Figures],
  a: Inputs,
  b: Inputs,
) {
  require differ_only_in_notice(a, b)
  claim cents_due(posting, past, rows, a.plan, a.tenures)
    == cents_due(posting, past, rows, b.plan, a.tenures)
}
