// Why an award is kept when its manager's own hotels have the same figures as last time.

part of harms

spec fn are_matched(inputs: Inputs) -> Bool {
  has_no_repeats(inputs.original)
    and has_no_repeats(inputs.restated)
    and have_same_hotels(inputs.original, inputs.restated)
}

proof fn latest_is_matched(inputs: Inputs) {
  require are_matched(inputs)
  claim has_no_repeats(inputs.latest()) and have_same_hotels(inputs.latest(), inputs.restated)
}

// Putting the manager's own rows into results that already have them changes nothing.
proof fn alternative_from_itself(posting: Posting, rows: [Figures], inputs: Inputs) {
  claim alternative(posting, rows, rows, inputs.plan, inputs.tenures)
    == cents_on(posting, rows, inputs.plan)

  if row_for(posting, rows) is some(hotel) {
    rank = rank_among(rows, hotel, inputs.plan.terms.rank_by)
    prove rank_alone(hotel, rows, rows, inputs.plan) == rank
    prove rank_together(hotel, posting.manager, rows, rows, inputs.plan, inputs.tenures) == rank
  }
}

// If the last restatement had its year, an award stands at what that one gave.
spec fn cents_due_last_time(posting: Posting, inputs: Inputs) -> Int {
  cents_due(
    posting,
    inputs.past()[..inputs.earlier.size],
    inputs.latest(),
    inputs.plan,
    inputs.tenures,
  )
}

// Today's alternatives are last time's, and last time's fully restated award.
proof fn protection_carries_over(posting: Posting, inputs: Inputs) {
  require have_same_own_rows(inputs.latest(), inputs.restated, posting.manager, inputs.tenures)
  require ran(inputs.tenures, posting.manager, posting.hotel, posting.year)
  require inputs.plan.protected.has(posting.manager)
  claim cents_due(posting, inputs.past(), inputs.restated, inputs.plan, inputs.tenures)
    == max(cents_on(posting, inputs.restated, inputs.plan), cents_due_last_time(posting, inputs))

  same_alternatives(posting, inputs.past(), inputs.latest(), inputs.restated, inputs)
  alternative_from_itself(posting, inputs.latest(), inputs)
}

proof fn uncorrected_award_is_kept(award: Award, inputs: Inputs) {
  require is_right(award, inputs) and are_matched(inputs)
  require inputs.plan.protected.has(award.posting.manager)
    and is_uncorrected(award.posting.manager, inputs)
  claim award.revised_cents() >= award.before().units

  posting = award.posting
  latest_is_matched(inputs)
  if award.earlier.is_empty() {
    // No earlier restatement had its year, so the alternative from the original results is the
    // same.
    first_award_is_an_alternative(posting, inputs)
  } else {
    protection_carries_over(posting, inputs)
  }
}

proof fn first_award_is_an_alternative(posting: Posting, inputs: Inputs) {
  require have_same_own_rows(inputs.latest(), inputs.restated, posting.manager, inputs.tenures)
  require ran(inputs.tenures, posting.manager, posting.hotel, posting.year)
  require inputs.plan.protected.has(posting.manager)
  require results.count_before_year(inputs.earlier, posting.year) == inputs.earlier.size
  claim cents_due(posting, inputs.past(), inputs.restated, inputs.plan, inputs.tenures)
    >= cents_on(posting, inputs.original, inputs.plan)

  protection_carries_over(posting, inputs)
  other_years_are_ignored(posting, inputs.original, inputs.latest(), inputs.plan)
}

proof fn other_years_are_ignored(posting: Posting, a: [Figures], b: [Figures], plan: Plan) {
  require are_lined_up(a, b) and every at, row in a { row.year != posting.year or b[at] == row }
  claim cents_on(posting, a, plan) == cents_on(posting, b, plan)

  prove row_for(posting, a) == row_for(posting, b)

  if row_for(posting, a) is some(hotel) {
    prove rank_among(a, hotel, plan.terms.rank_by) == rank_among(b, hotel, plan.terms.rank_by)
  }
}

spec fn is_repeat(inputs: Inputs) -> Bool {
  inputs.earlier.last() is some(last) and is_permutation(last.results, inputs.restated)
}

proof fn repeated_award_is_kept(award: Award, inputs: Inputs) {
  require is_right(award, inputs) and are_matched(inputs) and is_repeat(inputs)
  claim award.revised_cents() == award.before().units

  posting = award.posting
  latest_is_matched(inputs)
  prove every row in inputs.latest() { inputs.restated.has(row) }
  same_rows_are_a_permutation(inputs.latest(), inputs.restated)
  same_row(posting, inputs.latest(), inputs.restated, inputs)
  prove cents_on(posting, inputs.latest(), inputs.plan)
    == cents_on(posting, inputs.restated, inputs.plan)
  prove has_right_history(award, inputs)
  if inputs.plan.protected.has(posting.manager) { protection_carries_over(posting, inputs) }
}

proof fn repeats_change_nothing(statement: Statement, inputs: Inputs) {
  require is_sound(statement, inputs) and are_matched(inputs)
  claim changes_nothing_if_repeated(statement, inputs)

  if is_repeat(inputs) {
    prove every award in statement.awards { award.revised_cents() == award.before().units } by {
      repeated_award_is_kept(award, inputs)
    }

    same_awards_change_nothing(statement.settlement, statement.accounts)
  }
}
