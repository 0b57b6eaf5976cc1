// Works out an award before and after a restatement, and applies the plan's protection.

import ./ranking { rank_among }
import ./restatement { Restatement }
import ./results { Figures, Measure }
import ./tenures { Posting, Target }
import ./terms { Hurdle, Place, Rate, Terms, cents_at }
import ./units { Money }

// What a posting earns on one set of figures.
pub data Assessment {
  figures: Figures,
  rank: Int,
  missed_hurdles: List<Hurdle>,
  for_profit: Money,
  for_guests: Money,
  for_rank: Money,
}

pub fn Assessment.total(self) -> Money { @for_profit + @for_guests + @for_rank }

// The amount is what the terms pay for these figures and this rank.
pub spec fn Assessment.is_earned(self, terms: Terms, posting: Posting) -> Bool {
  @for_profit.units + @for_guests.units + @for_rank.units
    == terms.cents_earned(posting.target, posting.days, @figures, @rank)
}

fn assess(terms: Terms, posting: Posting, figures: Figures, rank: Int) -> Assessment {
  claim result.figures == figures and result.rank == rank and result.total() >= 0
  claim terms.hurdles.are_met(figures, posting.days) or result.total() == 0
  claim result.is_earned(terms, posting)

  missed_hurdles = terms.hurdles.missed(figures, posting.days)
  target: Target = if missed_hurdles.is_empty() { posting.target } else { 0 }
  Assessment {
    figures,
    rank,
    missed_hurdles,
    for_profit: share(target, terms.profit_rate(figures)),
    for_guests: share(target, terms.guest_rate(figures)),
    for_rank: share(target, terms.rank_rate(rank)),
  }
}

// Half a cent is rounded up.
fn share(target: Target, rate: Rate) -> Money {
  claim result.units == cents_at(target, rate.units)

  target.mul_div(rate.units, 10_000, :half_up) else panic("ten times a target fits in Money")
}

// One manager's bonus for one hotel and year.
pub data Award {
  posting: Posting,
  original: Assessment,
  own_correction_only: Assessment,  // If this hotel had been corrected, and no other.
  restated: Assessment,
  protected_floor: Assessment?,  // The least that they get, if the manager is protected.
}

pub fn Award.is_protected(self) -> Bool { @protected_floor is not none }

// What the manager is entitled to now.
pub fn Award.revised(self) -> Money {
  claim result >= @restated.total() and (@is_protected() or result == @restated.total())

  floor = @protected_floor else return @restated.total()
  max(floor.total(), @restated.total())
}

// The difference has three causes, which add up to `revised() - original.total()`.
pub fn Award.own_effect(self) -> Money { @own_correction_only.total() - @original.total() }
pub fn Award.peer_effect(self) -> Money { @restated.total() - @own_correction_only.total() }

pub fn Award.protection(self) -> Money { @revised() - @restated.total() }

pub proof fn causes_add_up(award: Award) {
  claim award.own_effect() + award.peer_effect() + award.protection()
    == award.revised() - award.original.total()
}

// `at` is the position of the posting's hotel and year in `results`. For a protected manager,
// `own_hotels` has the positions of all the hotels that they ran in that year.
pub fn recalculate(
  terms: Terms,
  results: Restatement,
  at: Int,
  posting: Posting,
  own_hotels: Set<Int>?,
) -> Award {
  require 0 <= at < results.original.hotels.size

  claim result.posting == posting and result.is_protected() == (own_hotels is not none)
  claim result.original.figures == results.original.hotels[at]
  claim result.restated.figures == results.restated.hotels[at]
  claim result.is_ranked_by(results) and result.keeps_protection() and result.keeps_hurdles(terms)
  claim result.original.total() >= 0 and result.revised() >= 0

  // A protected manager gets at least what they would if only this hotel had been corrected, and at
  // least what they would if only their own hotels had been.
  claim if own_hotels is some(own) {
    corrected = results.restated.hotels[at]
    mixed = results.original.hotels.with_item_at(at, corrected)
    every rank: Place {
      if rank == rank_among(mixed, corrected, results.original.measure)
          or rank == results.rank_among_mix(own.keys(), corrected) {
        result.revised() >= assess(terms, posting, corrected, rank).total()
      }
    }
  }

  before = results.original.hotels[at]
  after = results.restated.hotels[at]
  alone = assess(terms, posting, after, results.original.rank_if_corrected(at, after))
  var protected_floor: Assessment? = none
  if own_hotels is some(own) {
    // One of a manager's hotels can gain a place that another of theirs loses. A stranger's
    // correction mustn't take the gain and leave them with the loss.
    together = assess(terms, posting, after, results.rank_if_only(own, after))
    protected_floor = if together.total() > alone.total() { together } else { alone }
  }

  Award {
    posting,
    original: assess(terms, posting, before, results.original.rank(before)),
    own_correction_only: alone,
    restated: assess(terms, posting, after, results.restated.rank(after)),
    protected_floor,
  }
}

internal spec fn Award.is_ranked_by(self, results: Restatement) -> Bool {
  measure = results.original.measure
  @original.rank == rank_among(results.original.hotels, @original.figures, measure)
    and @restated.rank == rank_among(results.restated.hotels, @restated.figures, measure)
}

// Peers with equal results have equal rank, both before and after the restatement.
pub proof fn equal_results_rank_equally(a: Award, b: Award, results: Restatement) {
  require a.is_ranked_by(results) and b.is_ranked_by(results)

  spec measure = results.original.measure
  claim if are_tied(a.original.figures, b.original.figures, measure) {
    a.original.rank == b.original.rank
  }

  claim if are_tied(a.restated.figures, b.restated.figures, measure) {
    a.restated.rank == b.restated.rank
  }
}

spec fn are_tied(a: Figures, b: Figures, measure: Measure) -> Bool {
  a.year == b.year and a.peer_group == b.peer_group and match measure {
    :profit => a.profit == b.profit
    :percent_of_budget => a.percent_of_budget() == b.percent_of_budget()
    :guest_score => a.guest_score == b.guest_score
  }
}

// A protected manager whose own hotel wasn't corrected loses nothing.
pub spec fn Award.keeps_protection(self) -> Bool {
  if @is_protected() and @original.figures == @restated.figures { @revised() >= @original.total() }
}

// Not even protection pays for a year that misses a hurdle.
pub spec fn Award.keeps_hurdles(self, terms: Terms) -> Bool {
  terms.hurdles.are_met(@restated.figures, @posting.days) or @revised() == 0
}
