// Why other hotels' corrections cost a protected manager nothing. The two restatements give them
// the same postings and the same histories, and each revised award is at least as high.

part of harms

// The same inputs, but with only this protected manager's corrections.
spec fn is_own_part(own: Inputs, all: Inputs, manager: Str) -> Bool {
  own.plan == all.plan
    and own.original == all.original
    and own.tenures == all.tenures
    and own.today == all.today
    and own.earlier == all.earlier
    and is_permutation(own.restated, own_corrections_only(manager, all))
    and all.plan.protected.has(manager)
}

pub proof fn others_corrections_cost_nothing(
  own: Inputs,
  all: Inputs,
  for_own: [Statement],
  for_all: [Statement],
  alone: Statement,
  together: Statement,
) {
  require is_own_part(own, all, alone.manager) and alone.manager == together.manager
  require are_statements_for(for_own, own) and for_own.has(alone)
  require are_statements_for(for_all, all) and for_all.has(together)
  claim is_no_worse_off(alone, together)

  // Each statement has every posting of the other, and both are in order.
  postings_recur(alone, own, together, for_all, all)
  postings_recur(together, all, alone, for_own, own)
  postings_line_up(alone.awards, together.awards)
  prove every at, lower in alone.awards { is_raised(lower, together.awards[at]) } by {
    award_is_no_lower(lower, together.awards[at], own, all)
  }

  raised_awards_cost_nothing(alone, together, all)
}

proof fn raised_awards_cost_nothing(a: Statement, b: Statement, inputs: Inputs) {
  spec days = inputs.earlier_days()
  spec plan = inputs.plan
  spec today = inputs.today

  require a.is_under(plan, days, today) and b.is_under(plan, days, today)
  require a.awards.size == b.awards.size
    and every at, lower in a.awards { is_raised(lower, b.awards[at]) }

  claim is_no_worse_off(a, b)

  pasts = a.awards.map(award => award.past())
  prove pasts == b.awards.map(award => award.past())
  prove a.awards.map(award => award.own_course()) == b.awards.map(award => award.own_course())
  prove a.is_outcome(plan, days, today) and b.is_outcome(plan, days, today)
  if guarantees_of(a.awards, plan, days, today) returns guarantees
      and guarantees_of(b.awards, plan, days, today) returns same {
    prove guarantees == same
    same_history_same_start(a, b, pasts, guarantees, inputs)
    higher_awards_never_cost_more(
      a.accounts,
      b.accounts,
      a.settlement,
      b.settlement,
      guarantees[days.size],
    )
  }
}

proof fn same_history_same_start(
  a: Statement,
  b: Statement,
  pasts: [Course],
  guarantees: [Money],
  inputs: Inputs,
) {
  spec days = inputs.earlier_days()

  require start_from_ledger(
    a.accounts, a.settlement, pasts, guarantees, inputs.plan, days, inputs.today,
  )
  require start_from_ledger(
    b.accounts, b.settlement, pasts, guarantees, inputs.plan, days, inputs.today,
  )

  claim a.settlement.cents_written_off_before() == b.settlement.cents_written_off_before()
  claim a.accounts.size == b.accounts.size and every at, account in a.accounts {
    account.planned == b.accounts[at].planned and account.moved == b.accounts[at].moved
  }
}

spec fn has_postings_of(awards: [Award], others: [Award]) -> Bool {
  every other in others {
    any award in awards { key_of(award.posting) == key_of(other.posting) }
  }
}

proof fn postings_recur(
  first: Statement,
  before: Inputs,
  second: Statement,
  all: [Statement],
  after: Inputs,
) {
  require before.original == after.original and before.tenures == after.tenures
  require is_sound(first, before) and first.manager == second.manager
  require are_statements_for(all, after) and all.has(second)
  claim has_postings_of(second.awards, first.awards)

  prove every other in first.awards {
    any award in second.awards { key_of(award.posting) == key_of(other.posting) }
  } by {
    posting = other.posting
    prove is_right(other, before) and posting.manager == second.manager
    prove has_own_figures(other, before) and are_lined_up(before.original, before.latest())
    prove rules.needs_awards(posting.year, after)
  }
}

proof fn postings_line_up(a: [Award], b: [Award]) {
  require rules.are_in_order(a)
    and rules.are_in_order(b)
    and has_postings_of(a, b)
    and has_postings_of(b, a)
  claim a.size == b.size and every at, award in a { key_of(award.posting) == key_of(b[at].posting) }

  same_members_sorted(
    a.map(award => key_of(award.posting)),
    b.map(award => key_of(award.posting)),
    (x, y) => x < y,
  )
}

spec fn is_raised(lower: Award, higher: Award) -> Bool {
  lower.posting == higher.posting
    and lower.first == higher.first
    and lower.earlier == higher.earlier
    and lower.is_protected()
    and higher.is_protected()
    and lower.own_hotels_only == higher.own_hotels_only
    and lower.revised_cents() <= higher.revised_cents()
}

proof fn award_is_no_lower(lower: Award, higher: Award, own: Inputs, all: Inputs) {
  require is_own_part(own, all, lower.posting.manager)
    and key_of(lower.posting) == key_of(higher.posting)
  require has_no_repeats(own.restated) and has_no_repeats(all.restated)
  require is_right(lower, own) and is_right(higher, all)
  claim is_raised(lower, higher)

  posting = lower.posting
  prove lower.posting == higher.posting
  prove has_right_history(lower, own) and has_right_history(higher, all)
  prove lower.first == higher.first and lower.earlier == higher.earlier
  same_alternatives(posting, all.past(), own.restated, all.restated, all)
  same_row(posting, own.restated, all.restated, all)
  same_own_amounts(lower, higher, own, all)

  // Correcting only their own hotels is one of the alternatives.
  hotel = higher.restated.figures
  count_own_part(own, all, posting.manager, row => is_ahead(row, hotel, all.plan.terms.rank_by))
  prove cents_on(posting, own.restated, all.plan)
    <= alternative(posting, all.latest(), all.restated, all.plan, all.tenures)
  prove all.past()
      .map(
        base => alternative(posting, base, all.restated, all.plan, all.tenures)
      )[all.earlier.size]
    == alternative(posting, all.latest(), all.restated, all.plan, all.tenures)
}

proof fn same_own_amounts(lower: Award, higher: Award, own: Inputs, all: Inputs) {
  spec posting = lower.posting

  require own == Inputs { ..all, restated: own.restated } and posting == higher.posting
  require have_same_own_rows(own.restated, all.restated, posting.manager, all.tenures)
  require ran(all.tenures, posting.manager, posting.hotel, posting.year)
  require has_right_own_amounts(lower, own) and has_right_own_amounts(higher, all)

  claim lower.own_hotels_only == higher.own_hotels_only

  same_row(posting, own.restated, all.restated, all)
  if row_for(posting, all.restated) is some(hotel) {
    count_own_rows(
      own.restated,
      all.restated,
      posting.manager,
      all.tenures,
      row => ran(all.tenures, posting.manager, row.hotel, row.year)
        and is_ahead(row, hotel, all.plan.terms.rank_by),
    )
  }

  prove cents_if_own_only(posting, own.restated, own)
    == cents_if_own_only(posting, all.restated, all)
}

// The two sets of results agree on the hotels that this manager ran.
spec fn have_same_own_rows(a: [Figures], b: [Figures], manager: Str, tenures: [Tenure]) -> Bool {
  has_no_repeats(a)
    and has_no_repeats(b)
    and (every row in a {
      if ran(tenures, manager, row.hotel, row.year) { b.has(row) }
    })
    and every row in b {
      if ran(tenures, manager, row.hotel, row.year) { a.has(row) }
    }
}

proof fn same_row(posting: Posting, a: [Figures], b: [Figures], inputs: Inputs) {
  require have_same_own_rows(a, b, posting.manager, inputs.tenures)
  require ran(inputs.tenures, posting.manager, posting.hotel, posting.year)
  claim row_for(posting, a) == row_for(posting, b)
}

// An alternative takes only the manager's own rows from the restated results.
proof fn same_alternative(
  posting: Posting,
  base: [Figures],
  a: [Figures],
  b: [Figures],
  inputs: Inputs,
) {
  require have_same_own_rows(a, b, posting.manager, inputs.tenures)
  require ran(inputs.tenures, posting.manager, posting.hotel, posting.year)
  claim alternative(posting, base, a, inputs.plan, inputs.tenures)
    == alternative(posting, base, b, inputs.plan, inputs.tenures)

  same_row(posting, a, b, inputs)
  if row_for(posting, a) is some(hotel) {
    measure = inputs.plan.terms.rank_by
    count_own_rows(
      a,
      b,
      posting.manager,
      inputs.tenures,
      row => row.is_for(hotel.hotel, hotel.year) and is_ahead(row, hotel, measure),
    )
    count_own_rows(
      a,
      b,
      posting.manager,
      inputs.tenures,
      row => ran(inputs.tenures, posting.manager, row.hotel, row.year)
        and is_ahead(row, hotel, measure),
    )
  }
}

proof fn same_alternatives(
  posting: Posting,
  past: [[Figures]],
  a: [Figures],
  b: [Figures],
  inputs: Inputs,
) {
  require have_same_own_rows(a, b, posting.manager, inputs.tenures)
  require ran(inputs.tenures, posting.manager, posting.hotel, posting.year)
  claim past.map(base => alternative(posting, base, a, inputs.plan, inputs.tenures))
    == past.map(base => alternative(posting, base, b, inputs.plan, inputs.tenures))

  prove every base in past {
    alternative(posting, base, a, inputs.plan, inputs.tenures)
      == alternative(posting, base, b, inputs.plan, inputs.tenures)
  } by {
    same_alternative(posting, base, a, b, inputs)
  }
}

// A count of only the manager's rows is the same in both sets of results.
proof fn count_own_rows(
  a: [Figures],
  b: [Figures],
  manager: Str,
  tenures: [Tenure],
  is_counted: fn(Figures) -> Bool,
) {
  require have_same_own_rows(a, b, manager, tenures)
  require every row in a + b {
    if is_counted(row) { ran(tenures, manager, row.hotel, row.year) }
  }

  claim a.count(is_counted) == b.count(is_counted)

  same_rows_are_a_permutation(a.filter(is_counted), b.filter(is_counted))
}

proof fn count_own_part(own: Inputs, all: Inputs, manager: Str, is_counted: fn(Figures) -> Bool) {
  require is_own_part(own, all, manager)
  claim own.restated.count(is_counted)
    == all.latest()
        .count(row => not ran(all.tenures, manager, row.hotel, row.year) and is_counted(row))
      + all.restated.count(
        row => ran(all.tenures, manager, row.hotel, row.year) and is_counted(row)
      )
}
