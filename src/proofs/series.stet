// Why a protected manager's guarantee is just what they'd have kept, unprotected, if a whole series
// of restatements had corrected only their own hotels. The awards of that series take the same
// course as the ones that the guarantee is worked out from.

part of harms

pub proof fn guarantee_is_own_series(
  own: Inputs,
  all: Inputs,
  for_own: [Statement],
  for_all: [Statement],
  alone: Statement,
  together: Statement,
) {
  require is_own_series(own, all, alone.manager) and alone.manager == together.manager
  require all.plan.protected.has(alone.manager)
  require are_statements_for(for_own, own) and for_own.has(alone)
  require are_statements_for(for_all, all) and for_all.has(together)
  claim cents_kept(together) >= cents_kept(alone)
  claim together.settlement.for_protection == 0 or cents_kept(together) == cents_kept(alone)

  postings_recur(alone, own, together, for_all, all)
  postings_recur(together, all, alone, for_own, own)
  postings_line_up(alone.awards, together.awards)
  prove every at, award in alone.awards { is_own_course(award, together.awards[at]) } by {
    award_takes_own_course(award, together.awards[at], own, all)
  }

  own_courses_give_guarantee(alone, together, own, all)
  nothing_is_counted_twice(alone, own)
  nothing_is_counted_twice(together, all)
}

spec fn is_own_course(alone: Award, together: Award) -> Bool {
  alone.posting == together.posting
    and not alone.is_protected()
    and together.is_protected()
    and alone.first == together.first
    and alone.earlier == together.own_hotels_only.earlier
    and alone.revised_cents() == together.own_hotels_only.revised.units
}

proof fn award_takes_own_course(alone: Award, together: Award, own: Inputs, all: Inputs) {
  require is_own_series(own, all, alone.posting.manager)
  require all.plan.protected.has(alone.posting.manager)
  require key_of(alone.posting) == key_of(together.posting)
  require has_no_repeats(all.original) and has_no_repeats(all.restated)
  require is_right(alone, own) and is_right(together, all)
  claim is_own_course(alone, together)

  posting = alone.posting
  prove alone.posting == together.posting
  prove has_right_history(alone, own) and has_right_history(together, all)
  prove has_right_own_amounts(together, all)
  own_rows_give_own_amount(posting, own.past(), own.restated, all.restated, own, all)
  prove every step in 1..all.past().size {
    cents_due(posting, own.past()[..step], own.past()[step], own.plan, own.tenures)
      == cents_if_own_only(posting, all.past()[step], all)
  } by {
    prove has_no_repeats(all.past()[step])
    own_rows_give_own_amount(
      posting,
      own.past()[..step],
      own.past()[step],
      all.past()[step],
      own,
      all,
    )
  }
}

proof fn own_rows_give_own_amount(
  posting: Posting,
  past: [[Figures]],
  mixed: [Figures],
  rows: [Figures],
  own: Inputs,
  all: Inputs,
) {
  require own.plan == Plan { ..all.plan, protected: [] } and has_no_repeats(rows)
  require is_permutation(mixed, with_own_rows(all.original, rows, posting.manager, all.tenures))
  require ran(all.tenures, posting.manager, posting.hotel, posting.year)
  claim cents_due(posting, past, mixed, own.plan, own.tenures)
    == cents_if_own_only(posting, rows, all)

  prove row_for(posting, mixed) == row_for(posting, rows)

  if row_for(posting, rows) is some(hotel) {
    prove rank_among(mixed, hotel, all.plan.terms.rank_by)
      == rank_together(hotel, posting.manager, all.original, rows, all.plan, all.tenures)
  }

  prove cents_on(posting, mixed, own.plan) == cents_if_own_only(posting, rows, all)
}

spec fn cents_due_and_written_off(statement: Statement) -> Int {
  statement.awards.sum(award => award.revised_cents())
    + statement.settlement.still_written_off.units
}

proof fn own_courses_give_guarantee(
  alone: Statement,
  together: Statement,
  own: Inputs,
  all: Inputs,
) {
  spec days = all.earlier_days()

  require own.plan == Plan { ..all.plan, protected: [] }
  require alone.is_under(own.plan, days, all.today) and together.is_under(all.plan, days, all.today)
  require alone.awards.size == together.awards.size > 0
  require every at, award in alone.awards { is_own_course(award, together.awards[at]) }

  claim cents_due_and_written_off(together) >= cents_due_and_written_off(alone)
  claim together.settlement.for_protection == 0
    or cents_due_and_written_off(together) == cents_due_and_written_off(alone)

  prove alone.awards.sum(award => award.revised_cents())
    == alone.accounts.sum(account => account.revised).units
  prove together.awards.sum(award => award.revised_cents())
    == together.accounts.sum(account => account.revised).units
  prove alone.is_outcome(own.plan, days, all.today)
    and together.is_outcome(all.plan, days, all.today)
  if guarantees_of(alone.awards, own.plan, days, all.today) returns no_guarantees
      and guarantees_of(together.awards, all.plan, days, all.today) returns guarantees
      and courses_of(alone.awards) returns courses {
    prove courses == together.awards.map(award => award.own_course())
    prove no_guarantees == List<Money>.filled(days.size + 1, 0)
    prove carry_out(courses, no_guarantees, own.plan, days, all.today) returns outcome
      and outcome.kept.last()
        == alone.accounts.sum(account => account.revised) + alone.settlement.still_written_off
      and guarantees == outcome.kept
    prove guarantees[days.size].units == cents_due_and_written_off(alone)
    prove together.settlement.keeps(guarantees[days.size], together.accounts)
  }
}

proof fn others_have_no_guarantee(statement: Statement, inputs: Inputs) {
  require is_sound(statement, inputs) and not inputs.plan.protected.has(statement.manager)
  claim statement.settlement.for_protection == 0

  prove every award in statement.awards { is_right(award, inputs) and not award.is_protected() }
  prove statement.is_outcome(inputs.plan, inputs.earlier_days(), inputs.today)
  prove statement.settlement.keeps(0, statement.accounts)
}
