// Why the awards keep the rules in rules.stet.

part of recalculation

spec fn are_positions(
  found: Set<Int>?,
  key: (Text, Year),
  all: [Posting],
  results: MatchedResults,
) -> Bool {
  (manager, year) = key
  every at, row in results.restated.hotels {
    (found is some(own) and own.has(at))
      == (row.year == year and any posting in all { posting.is_for(manager, row.hotel, year) })
  }
}

// These are the positions of the hotels that the posting's manager ran in its year.
spec fn are_own_hotels(
  own: Set<Int>,
  posting: Posting,
  results: MatchedResults,
  tenures: [Tenure],
) -> Bool {
  every at, row in results.restated.hotels {
    own.has(at) == (row.year == posting.year and ran(tenures, posting.manager, row.hotel, row.year))
  }
}

proof fn own_hotels_are_found(
  own: Set<Int>,
  posting: Posting,
  results: MatchedResults,
  all: [Posting],
  inputs: Inputs,
) {
  require are_positions(own, (posting.manager, posting.year), all, results)
  require inputs.plan.first_year <= posting.year < inputs.today.year
  require every other in all { other.is_from(inputs.tenures) }
  require has_every_posting(all, inputs.tenures, inputs.plan.first_year, inputs.today.year - 1)
  claim are_own_hotels(own, posting, results, inputs.tenures)
}

// `recalculate` speaks of positions, and this restates its claims in terms of the inputs.
proof fn recalculation_is_right(
  award: Award,
  results: MatchedResults,
  at: Int,
  own_hotels: Set<Int>?,
  inputs: Inputs,
) {
  require results.is_of(inputs.original, inputs.earlier, inputs.restated, inputs.plan.terms.rank_by)
  require 0 <= at < results.restated.hotels.size
  require results.restated.hotels[at].is_for(award.posting.hotel, award.posting.year)
  require award.posting.is_from(inputs.tenures)
  require (own_hotels is not none) == inputs.plan.protected.has(award.posting.manager)
  require if own_hotels is some(own) { are_own_hotels(own, award.posting, results, inputs.tenures) }
  require award.is_recalculated(inputs.plan.terms, results, at, own_hotels)
  claim rules.is_right(award, inputs)

  posting = award.posting
  past = results.past
  hotel = award.restated.figures
  prove past[past.size - 1].hotels == inputs.latest() and past[0].hotels == inputs.original
  prove is_row_of(posting, at, results.restated, own_hotels, inputs.tenures)
  prove every base in past { is_row_of(posting, at, base, own_hotels, inputs.tenures) }
  one_is_corrected(past[past.size - 1], results.restated, inputs.restated, at, hotel)
  prove rules.has_own_figures(award, inputs)
  dues_agree(
    posting,
    past,
    results.restated,
    inputs.past(),
    inputs.restated,
    at,
    own_hotels,
    inputs,
  )
  prove every step in 1..past.size {
    cents_due_at(inputs.plan.terms, past[..step], past[step], at, posting, own_hotels)
      == rules.cents_due(
        posting,
        inputs.past()[..step],
        inputs.past()[step],
        inputs.plan,
        inputs.tenures,
      )
  } by {
    dues_agree(
      posting,
      past[..step],
      past[step],
      inputs.past()[..step],
      inputs.past()[step],
      at,
      own_hotels,
      inputs,
    )
  }

  prove rules.has_right_history(award, inputs)
  if own_hotels is some(own) { own_amounts_are_right(award, results, at, own, inputs) }
}

proof fn own_amounts_are_right(
  award: Award,
  results: MatchedResults,
  at: Int,
  own: Set<Int>,
  inputs: Inputs,
) {
  require results.is_of(inputs.original, inputs.earlier, inputs.restated, inputs.plan.terms.rank_by)
  require is_row_of(award.posting, at, results.restated, own, inputs.tenures)
  require every base in results.past { is_row_of(award.posting, at, base, own, inputs.tenures) }
  require award.own_hotels_only.are_for_own_hotels(
    inputs.plan.terms, results, at, award.posting, own,
  )
  claim rules.has_right_own_amounts(award, inputs)

  past = results.past
  own_amounts_agree(award.posting, past[0], results.restated, inputs.restated, at, own, inputs)
  prove every step in 1..past.size {
    cents_together(inputs.plan.terms, past[0], past[step], at, award.posting, own)
      == rules.cents_if_own_only(award.posting, inputs.past()[step], inputs)
  } by {
    own_amounts_agree(award.posting, past[0], past[step], inputs.past()[step], at, own, inputs)
  }
}

proof fn own_amounts_agree(
  posting: Posting,
  base: Standings,
  restated: Standings,
  rows: [Figures],
  at: Int,
  own: Set<Int>,
  inputs: Inputs,
) {
  require is_row_of(posting, at, restated, own, inputs.tenures) and are_comparable(base, restated)
  require is_permutation(restated.hotels, rows) and restated.measure == inputs.plan.terms.rank_by
  require base.hotels == inputs.original
  claim cents_together(inputs.plan.terms, base, restated, at, posting, own)
    == rules.cents_if_own_only(posting, rows, inputs)

  amounts_agree(posting, restated, rows, at, own, inputs)
  some_are_corrected(
    base,
    restated,
    rows,
    own.keys(),
    row => ran(inputs.tenures, posting.manager, row.hotel, row.year),
    restated.hotels[at],
  )
  prove rank_among_mix(base, restated, own.keys(), restated.hotels[at]) == rules.rank_together(
    restated.hotels[at],
    posting.manager,
    inputs.original,
    rows,
    inputs.plan,
    inputs.tenures,
  )
}

// The posting's row is at this position and no other, and its manager's hotels are at those.
spec fn is_row_of(
  posting: Posting,
  at: Int,
  results: Standings,
  own_hotels: Set<Int>?,
  tenures: [Tenure],
) -> Bool {
  0 <= at < results.hotels.size and every other, row in results.hotels {
    row.is_for(posting.hotel, posting.year) == (other == at)
      and if own_hotels is some(own) {
        own.has(other)
          == (row.year == posting.year and ran(tenures, posting.manager, row.hotel, row.year))
      }
  }
}

proof fn amounts_agree(
  posting: Posting,
  results: Standings,
  rows: [Figures],
  at: Int,
  own_hotels: Set<Int>?,
  inputs: Inputs,
) {
  require is_row_of(posting, at, results, own_hotels, inputs.tenures)
  require is_permutation(results.hotels, rows) and results.measure == inputs.plan.terms.rank_by
  claim rules.row_for(posting, rows) == results.hotels[at]
  claim cents_in(inputs.plan.terms, results, at, posting)
    == rules.cents_on(posting, rows, inputs.plan)
}

proof fn alternatives_agree(
  posting: Posting,
  base: Standings,
  restated: Standings,
  rows: [Figures],
  at: Int,
  own: Set<Int>,
  inputs: Inputs,
) {
  require is_row_of(posting, at, restated, own, inputs.tenures) and are_comparable(base, restated)
  require is_permutation(restated.hotels, rows) and restated.measure == inputs.plan.terms.rank_by
  claim alternative_at(inputs.plan.terms, base, restated, at, posting, own)
    == rules.alternative(posting, base.hotels, rows, inputs.plan, inputs.tenures)

  hotel = restated.hotels[at]
  amounts_agree(posting, restated, rows, at, own, inputs)
  one_is_corrected(base, restated, rows, at, hotel)
  some_are_corrected(
    base,
    restated,
    rows,
    own.keys(),
    row => ran(inputs.tenures, posting.manager, row.hotel, row.year),
    hotel,
  )
}

proof fn dues_agree(
  posting: Posting,
  past: [Standings],
  restated: Standings,
  past_rows: [[Figures]],
  rows: [Figures],
  at: Int,
  own_hotels: Set<Int>?,
  inputs: Inputs,
) {
  require is_row_of(posting, at, restated, own_hotels, inputs.tenures)
  require past.size == past_rows.size and every step, base in past {
    base.hotels == past_rows[step] and are_comparable(base, restated)
  }

  require is_permutation(restated.hotels, rows) and restated.measure == inputs.plan.terms.rank_by
  require (own_hotels is not none) == inputs.plan.protected.has(posting.manager)
  claim cents_due_at(inputs.plan.terms, past, restated, at, posting, own_hotels)
    == rules.cents_due(posting, past_rows, rows, inputs.plan, inputs.tenures)

  amounts_agree(posting, restated, rows, at, own_hotels, inputs)
  if own_hotels is some(own) {
    prove every step, base in past {
      alternative_at(inputs.plan.terms, base, restated, at, posting, own)
        == rules.alternative(posting, past_rows[step], rows, inputs.plan, inputs.tenures)
    } by {
      alternatives_agree(posting, base, restated, rows, at, own, inputs)
    }
  }
}

spec fn are_awarded(all: [Posting], awards: [Award], results: MatchedResults) -> Bool {
  every posting in all {
    if has_row(results, posting) {
      any award in awards { award.posting == posting }
    }
  }
}

proof fn postings_cover_tenures(
  all: [Posting],
  awards: [Award],
  results: MatchedResults,
  inputs: Inputs,
) {
  require has_every_posting(all, inputs.tenures, inputs.plan.first_year, inputs.today.year - 1)
  require every row in inputs.original { inputs.plan.first_year <= row.year < inputs.today.year }
  require have_rows(all, results, inputs) and are_awarded(all, awards, results)
  claim rules.has_every_award(awards, inputs)
}
