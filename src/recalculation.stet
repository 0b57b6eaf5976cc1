// Recalculates everyone's awards.

part proofs/recalculation

import time { Year }
import ./awards { Award, alternative_at, cents_due_at, cents_in, cents_together, recalculate }
import ./matched_results {
  MatchedResults, are_comparable, one_is_corrected, rank_among_mix, some_are_corrected,
}
import ./plan { Plan }
import ./ranking { Standings }
import ./results { Figures }
import ./rules { Inputs }
import ./tenures { Posting, Tenure, has_every_posting, ran }

// Returns an award for each posting that has a row in the results, in the same order.
pub fn recalculate_all(
  all: [Posting],
  results: MatchedResults,
  plan: Plan,
  inputs: ProofOnly<Inputs>,
) -> List<Award> {
  proved require plan == inputs.plan and rules.are_postings_for(all, inputs)
  proved require results.is_of(inputs.original, inputs.earlier, inputs.restated, plan.terms.rank_by)
  proved require have_rows(all, results, inputs)
  proved require every row in inputs.original { plan.first_year <= row.year < inputs.today.year }

  claim every award in result { rules.is_right(award, inputs) }
  claim rules.are_in_order(result) and rules.has_every_award(result, inputs)

  protected = Set.of(plan.protected)
  hotels_run = positions_by_manager(all, results)
  var awards = List<Award>()
  for done, posting in all {
    invariant every award in awards { rules.is_right(award, inputs) }
    invariant every award in awards { all[..done].has(award.posting) }
    invariant rules.are_in_order(awards)
    invariant are_awarded(all[..done], awards, results)

    at = results.position(posting.hotel, posting.year) else continue
    own_hotels: Set<Int>? = if protected.has(posting.manager) {
      hotels_run[(posting.manager, posting.year)]
    } else {
      none
    }

    prove if own_hotels is some(own) { are_own_hotels(own, posting, results, inputs.tenures) } by {
      if own_hotels is some(own) { own_hotels_are_found(own, posting, results, all, inputs) }
    }

    award = recalculate(plan.terms, results, at, posting, own_hotels)
    proof recalculation_is_right(award, results, at, own_hotels, inputs)
    awards.push(award)
  }

  proof postings_cover_tenures(all, awards, results, inputs)
  awards
}

// Each of these postings that needs an award has a row to work it out from.
pub spec fn have_rows(all: [Posting], results: MatchedResults, inputs: Inputs) -> Bool {
  every posting in all {
    if rules.needs_awards(posting.year, inputs) { has_row(results, posting) }
  }
}

spec fn has_row(results: MatchedResults, posting: Posting) -> Bool {
  any row in results.restated.hotels { row.is_for(posting.hotel, posting.year) }
}

// Where the results have the hotels that each manager ran in each year.
fn positions_by_manager(all: [Posting], results: MatchedResults) -> Map<(Text, Year), Set<Int>> {
  claim every key: (Text, Year) { are_positions(result.get(key), key, all, results) }

  var positions = Map<(Text, Year), Set<Int>>()
  for done, posting in all {
    invariant every key: (Text, Year) {
      are_positions(positions.get(key), key, all[..done], results)
    }

    at = results.position(posting.hotel, posting.year) else continue
    positions.get_or_insert((posting.manager, posting.year), Set()).add(at)
  }

  positions
}
