// Why other hotels' corrections cost a protected manager nothing. The two restatements give them
// the same postings and the same original awards, and each revised award is at least as high.

part of harms

// The same inputs, but with only this protected manager's corrections.
spec fn is_own_part(own: Inputs, all: Inputs, manager: Str) -> Bool {
  own.plan == all.plan
    and own.original == all.original
    and own.tenures == all.tenures
    and own.today == all.today
    and is_permutation(own.restated, own_corrections_only(manager, all))
    and all.plan.protected.has(manager)
}

pub proof fn others_corrections_cost_nothing(
  own: Inputs,
  all: Inputs,
  for_own: [Statement],
  for_all: [Statement],
  alone: Statement,
  together: Statement,
) {
  require is_own_part(own, all, alone.manager) and alone.manager == together.manager
  require are_statements_for(for_own, own) and for_own.has(alone)
  require are_statements_for(for_all, all) and for_all.has(together)
  claim is_no_worse_off(alone, together)

  // Each statement has every posting of the other, and both are in order.
  postings_recur(alone, own, together, for_all, all)
  postings_recur(together, all, alone, for_own, own)
  postings_line_up(alone.awards, together.awards)
  prove every at, lower in alone.awards { is_raised(lower, together.awards[at]) } by {
    award_is_no_lower(lower, together.awards[at], own, all)
  }

  higher_awards_never_cost_more(
    alone.accounts, together.accounts, alone.settlement, together.settlement,
  )
}

spec fn has_postings_of(awards: [Award], others: [Award]) -> Bool {
  every other in others {
    any award in awards { key_of(award.posting) == key_of(other.posting) }
  }
}

proof fn postings_recur(
  first: Statement,
  before: Inputs,
  second: Statement,
  all: [Statement],
  after: Inputs,
) {
  require before.original == after.original and before.tenures == after.tenures
  require is_sound(first, before) and first.manager == second.manager
  require are_statements_for(all, after) and all.has(second)
  claim has_postings_of(second.awards, first.awards)

  prove every other in first.awards {
    any award in second.awards { key_of(award.posting) == key_of(other.posting) }
  } by {
    posting = other.posting
    prove is_right(other, before) and posting.manager == second.manager
  }
}

proof fn postings_line_up(a: [Award], b: [Award]) {
  require rules.are_in_order(a)
    and rules.are_in_order(b)
    and has_postings_of(a, b)
    and has_postings_of(b, a)
  claim a.size == b.size and every at, award in a { key_of(award.posting) == key_of(b[at].posting) }

  same_members_sorted(
    a.map(award => key_of(award.posting)),
    b.map(award => key_of(award.posting)),
    (x, y) => x < y,
  )
}

spec fn is_raised(lower: Award, higher: Award) -> Bool {
  lower.posting == higher.posting
    and lower.original.cents() == higher.original.cents()
    and lower.revised_cents() <= higher.revised_cents()
}

proof fn award_is_no_lower(lower: Award, higher: Award, own: Inputs, all: Inputs) {
  require is_own_part(own, all, lower.posting.manager)
    and key_of(lower.posting) == key_of(higher.posting)
  require has_no_repeats(all.original) and has_no_repeats(all.restated)
  require is_right(lower, own) and is_right(higher, all)
  claim is_raised(lower, higher)

  manager = lower.posting.manager
  hotel = lower.restated.figures
  prove lower.posting == higher.posting
  prove has_own_figures(lower, own) and has_own_figures(higher, all)
  prove all.restated.has(hotel)
  own_ranks_agree(hotel, manager, own, all)
}

proof fn own_ranks_agree(hotel: Figures, manager: Str, own: Inputs, all: Inputs) {
  require is_own_part(own, all, manager) and ran(all.tenures, manager, hotel.hotel, hotel.year)

  claim rank_among(own.restated, hotel, all.plan.terms.rank_by)
    == rank_together(hotel, manager, all)
  claim rank_together(hotel, manager, own) == rank_together(hotel, manager, all)
  claim rank_alone(hotel, own) == rank_alone(hotel, all)

  // Each rank is a count over `own.restated`, which splits into the manager's rows and the rest.
  measure = all.plan.terms.rank_by
  count_own_part(own, all, manager, row => is_ahead(row, hotel, measure))
  count_own_rows(
    own,
    all,
    manager,
    row => row.is_for(hotel.hotel, hotel.year) and is_ahead(row, hotel, measure),
  )
  count_own_rows(
    own,
    all,
    manager,
    row => ran(all.tenures, manager, row.hotel, row.year) and is_ahead(row, hotel, measure),
  )
}

// A count of only the manager's rows is the same in both sets of restated results.
proof fn count_own_rows(own: Inputs, all: Inputs, manager: Str, is_counted: fn(Figures) -> Bool) {
  require is_own_part(own, all, manager)
  require every row in all.original + all.restated {
    if is_counted(row) { ran(all.tenures, manager, row.hotel, row.year) }
  }

  claim own.restated.count(is_counted) == all.restated.count(is_counted)
}

proof fn count_own_part(own: Inputs, all: Inputs, manager: Str, is_counted: fn(Figures) -> Bool) {
  require is_own_part(own, all, manager)
  claim own.restated.count(is_counted)
    == all.original.count(
      row => not ran(all.tenures, manager, row.hotel, row.year) and is_counted(row)
    )
      + all.restated.count(
        row => ran(all.tenures, manager, row.hotel, row.year) and is_counted(row)
      )
}
