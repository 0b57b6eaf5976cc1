// Works out an award before and after a restatement, and applies the plan's protection.

import ./ranking { rank_among }
import ./restatement { Restatement }
import ./results { Figures }
import ./tenures { Posting, Target }
import ./terms { Hurdle, Rate, Terms, cents_at }
import ./units { Money }

// What a posting earns on one set of figures.
pub data Assessment {
  figures: Figures,
  rank: Int,
  missed_hurdles: List<Hurdle>,
  for_profit: Money,
  for_guests: Money,
  for_rank: Money,
}

pub fn Assessment.total(self) -> Money {
  claim result.units == @cents()

  @for_profit + @for_guests + @for_rank
}

internal spec fn Assessment.cents(self) -> Int {
  @for_profit.units + @for_guests.units + @for_rank.units
}

// The amount is what the terms pay for these figures and this rank.
internal spec fn Assessment.is_earned(self, terms: Terms, posting: Posting) -> Bool {
  @cents() == terms.cents_earned(posting.target, posting.days, @figures, @rank)
}

fn assess(terms: Terms, posting: Posting, figures: Figures, rank: Int) -> Assessment {
  claim result.figures == figures and result.rank == rank and result.total() >= 0
  claim terms.hurdles.are_met(figures, posting.days) or result.total() == 0
  claim result.is_earned(terms, posting)

  missed_hurdles = terms.hurdles.missed(figures, posting.days)
  target: Target = if missed_hurdles.is_empty() { posting.target } else { 0 }
  Assessment {
    figures,
    rank,
    missed_hurdles,
    for_profit: share(target, terms.profit_rate(figures)),
    for_guests: share(target, terms.guest_rate(figures)),
    for_rank: share(target, terms.rank_rate(rank)),
  }
}

// Half a cent is rounded up.
fn share(target: Target, rate: Rate) -> Money {
  claim result.units == cents_at(target, rate.units)

  target.mul_div(rate.units, 10_000, :half_up) else panic("ten times a target fits in Money")
}

// One manager's bonus for one hotel and year.
pub data Award {
  posting: Posting,
  original: Assessment,
  own_correction_only: Assessment,  // If this hotel had been corrected, and no other.
  restated: Assessment,
  protected_floor: Assessment?,  // The least that they get, if the manager is protected.
}

pub fn Award.is_protected(self) -> Bool { @protected_floor is not none }

// What the manager is entitled to now.
pub fn Award.revised(self) -> Money {
  claim result >= @restated.total() and (@is_protected() or result == @restated.total())
  claim result.units == @revised_cents()

  floor = @protected_floor else return @restated.total()
  max(floor.total(), @restated.total())
}

internal spec fn Award.revised_cents(self) -> Int {
  max(@restated.cents(), (@protected_floor else @restated).cents())
}

// The difference has three causes, which add up to `revised() - original.total()`.
pub fn Award.own_effect(self) -> Money { @own_correction_only.total() - @original.total() }
pub fn Award.peer_effect(self) -> Money { @restated.total() - @own_correction_only.total() }

pub fn Award.protection(self) -> Money { @revised() - @restated.total() }

pub proof fn causes_add_up(award: Award) {
  claim award.own_effect() + award.peer_effect() + award.protection()
    == award.revised() - award.original.total()
}

// `at` is the position of the posting's hotel and year in `results`. For a protected manager,
// `own_hotels` has the positions of all the hotels that they ran in that year.
pub fn recalculate(
  terms: Terms,
  results: Restatement,
  at: Int,
  posting: Posting,
  own_hotels: Set<Int>?,
) -> Award {
  require 0 <= at < results.original.hotels.size

  claim result.posting == posting and result.is_recalculated(terms, results, at, own_hotels)
  claim result.original.total() >= 0 and result.revised() >= 0

  before = results.original.hotels[at]
  after = results.restated.hotels[at]
  alone = assess(terms, posting, after, results.original.rank_if_corrected(at, after))
  var protected_floor: Assessment? = none
  if own_hotels is some(own) {
    // One of a manager's hotels can gain a place that another of theirs loses. A stranger's
    // correction mustn't take the gain and leave them with the loss.
    together = assess(terms, posting, after, results.rank_if_only(own, after))
    protected_floor = if together.total() > alone.total() { together } else { alone }
  }

  Award {
    posting,
    original: assess(terms, posting, before, results.original.rank(before)),
    own_correction_only: alone,
    restated: assess(terms, posting, after, results.restated.rank(after)),
    protected_floor,
  }
}

internal spec fn Award.is_recalculated(
  self,
  terms: Terms,
  results: Restatement,
  at: Int,
  own_hotels: Set<Int>?,
) -> Bool {
  opaque
  corrected = results.restated.hotels[at]
  alone = results.original.hotels.with_item_at(at, corrected)
  @original.figures == results.original.hotels[at]
    and @restated.figures == corrected
    and @is_ranked_by(results)
    and @own_correction_only.rank == rank_among(alone, corrected, results.original.measure)
    and @is_earned(terms)
    and @keeps_hurdles(terms)
    and @is_protected() == (own_hotels is not none)
    and @keeps_protection()
    and if own_hotels is some(own) {
      @is_best_of_three(terms, results.rank_among_mix(own.keys(), corrected))
    }
}

internal spec fn Award.is_earned(self, terms: Terms) -> Bool {
  @original.is_earned(terms, @posting)
    and @own_correction_only.is_earned(terms, @posting)
    and @restated.is_earned(terms, @posting)
    and @own_correction_only.figures == @restated.figures
}

// `rank_together` is the rank if only the manager's own hotels had been corrected.
internal spec fn Award.is_best_of_three(self, terms: Terms, rank_together: Int) -> Bool {
  together = terms.cents_earned(@posting.target, @posting.days, @restated.figures, rank_together)
  @revised_cents() == max(@restated.cents(), max(@own_correction_only.cents(), together))
}

internal spec fn Award.is_ranked_by(self, results: Restatement) -> Bool {
  measure = results.original.measure
  @original.rank == rank_among(results.original.hotels, @original.figures, measure)
    and @restated.rank == rank_among(results.restated.hotels, @restated.figures, measure)
}

// A protected manager whose own hotel wasn't corrected loses nothing.
pub spec fn Award.keeps_protection(self) -> Bool {
  if @is_protected() and @original.figures == @restated.figures {
    @revised_cents() >= @original.cents()
  }
}

// Not even protection pays for a year that misses a hurdle.
pub spec fn Award.keeps_hurdles(self, terms: Terms) -> Bool {
  terms.hurdles.are_met(@restated.figures, @posting.days) or @revised_cents() == 0
}
