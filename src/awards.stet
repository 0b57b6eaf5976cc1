// Works out an award before and after a restatement, and applies the plan's protection.

import ./courses { Course }
import ./matched_results { MatchedResults, are_comparable, rank_among_mix, rank_if_restated }
import ./ranking { Standings, rank_among }
import ./results { Figures }
import ./tenures { Posting, Target }
import ./terms { Hurdle, Rate, Terms, best_of, cents_at }
import ./units { Money }

// What a posting earns on one set of figures.
pub data Assessment {
  figures: Figures,
  rank: Int,
  missed_hurdles: List<Hurdle>,
  for_profit: Money,
  for_guests: Money,
  for_rank: Money,
}

pub fn Assessment.total(self) -> Money {
  claim result.units == @cents()

  @for_profit + @for_guests + @for_rank
}

internal spec fn Assessment.cents(self) -> Int {
  @for_profit.units + @for_guests.units + @for_rank.units
}

// The amount is what the terms pay for these figures and this rank.
internal spec fn Assessment.is_earned(self, terms: Terms, posting: Posting) -> Bool {
  @cents() == terms.cents_earned(posting.target, posting.days, @figures, @rank)
}

fn assess(terms: Terms, posting: Posting, figures: Figures, rank: Int) -> Assessment {
  claim result.figures == figures and result.rank == rank and result.total() >= 0
  claim terms.hurdles.are_met(figures, posting.days) or result.total() == 0
  claim result.is_earned(terms, posting)

  missed_hurdles = terms.hurdles.missed(figures, posting.days)
  target: Target = if missed_hurdles.is_empty() { posting.target } else { 0 }
  Assessment {
    figures,
    rank,
    missed_hurdles,
    for_profit: at_rate(target, terms.profit_rate(figures)),
    for_guests: at_rate(target, terms.guest_rate(figures)),
    for_rank: at_rate(target, terms.rank_rate(rank)),
  }
}

// Half a cent is rounded up.
fn at_rate(target: Target, rate: Rate) -> Money {
  claim result.units == cents_at(target, rate.units)

  target.mul_div(rate.units, 10_000, :half_up) else panic("ten times a target fits in Money")
}

// One manager's bonus for one hotel and year.
pub data Award {
  posting: Posting,
  original: Assessment,             // On the results as they stood before this restatement.
  own_correction_only: Assessment,  // If this hotel had been corrected, and no other.
  restated: Assessment,
  protected_floor: Assessment?,  // This award's least amount, if its manager is protected.
  first: Money,  // What the original results gave.
  earlier: List<Money>,  // What it became at each earlier restatement that had its year, in order.
  own_hotels_only: Amounts,  // This is only worked out if the manager is protected.
}

// What an award would have become, at each earlier restatement that had its year and at today's, if
// they had corrected only the hotels that its manager ran, and there was no protection.
pub data Amounts { earlier: List<Money> = [], revised: Money = 0 }

// What the manager was entitled to before this restatement, with any protection.
pub fn Award.before(self) -> Money { @earlier.last() else @first }

pub fn Award.is_protected(self) -> Bool { @protected_floor is not none }

// What the manager is entitled to now.
pub fn Award.revised(self) -> Money {
  claim result >= @restated.total() and (@is_protected() or result == @restated.total())
  claim result.units == @revised_cents()

  amount_due(@restated, @protected_floor)
}

fn amount_due(restated: Assessment, protected_floor: Assessment?) -> Money {
  claim result.units == max(restated.cents(), (protected_floor else restated).cents())

  floor = protected_floor else return restated.total()
  max(floor.total(), restated.total())
}

internal spec fn Award.revised_cents(self) -> Int {
  max(@restated.cents(), (@protected_floor else @restated).cents())
}

// Every amount that it has had, up to today's.
internal fn Award.course(self) -> Course { @course_through(@earlier, @revised()) }

// The same, if only its manager's hotels had been corrected. The manager has to be protected.
internal fn Award.own_course(self) -> Course {
  @course_through(@own_hotels_only.earlier, @own_hotels_only.revised)
}

fn Award.course_through(self, earlier: [Money], revised: Money) -> Course {
  Course {
    hotel: @posting.hotel,
    year: @posting.year,
    first: @first,
    restated: earlier + [revised],
  }
}

// Its course before today.
internal spec fn Award.past(self) -> Course {
  Course { hotel: @posting.hotel, year: @posting.year, first: @first, restated: @earlier }
}

// The difference has three causes, which add up to `revised() - before()`.
pub fn Award.own_effect(self) -> Money { @own_correction_only.total() - @original.total() }
pub fn Award.peer_effect(self) -> Money { @restated.total() - @own_correction_only.total() }
pub fn Award.protection_effect(self) -> Money { @protection() - (@before() - @original.total()) }

// How much protection holds the award up by.
pub fn Award.protection(self) -> Money { @revised() - @restated.total() }

pub proof fn causes_add_up(award: Award) {
  claim award.own_effect() + award.peer_effect() + award.protection_effect()
    == award.revised() - award.before()
}

// `at` is the position of the posting's hotel and year in `results`. For a protected manager,
// `own_hotels` has the positions of all the hotels that they ran in that year.
pub fn recalculate(
  terms: Terms,
  results: MatchedResults,
  at: Int,
  posting: Posting,
  own_hotels: Set<Int>?,
) -> Award {
  require 0 <= at < results.restated.hotels.size

  claim result.posting == posting and result.is_recalculated(terms, results, at, own_hotels)
  claim result.original.total() >= 0 and result.revised() >= 0

  past = results.past
  var earlier = List<Money>(), own_hotels_only = Amounts {}
  start = results.count_before(posting.year) + 1
  for step in start..past.size {
    invariant earlier.size == step - start
    invariant every done in start..step {
      earlier[done - start].units
        == cents_due_at(terms, past[..done], past[done], at, posting, own_hotels)
    }

    invariant if own_hotels is some(own) {
      own_hotels_only.earlier.size == step - start and every done in start..step {
        own_hotels_only.earlier[done - start].units
          == cents_together(terms, past[0], past[done], at, posting, own)
      }
    }

    then = revise(terms, past[..step], past[step], at, posting, own_hotels)
    earlier.push(amount_due(then.restated, then.protected_floor))
    if then.own_hotels_only is some(amount) { own_hotels_only.earlier.push(amount) }
  }

  now = revise(terms, past, results.restated, at, posting, own_hotels)
  if now.own_hotels_only is some(amount) { own_hotels_only.revised = amount }

  latest = past[past.size - 1]
  after = results.restated.hotels[at]
  Award {
    posting,
    original: assess_in(terms, latest, at, posting),
    own_correction_only: assess(terms, posting, after, latest.rank_if_corrected(at, after)),
    restated: now.restated,
    protected_floor: now.protected_floor,
    first: assess_in(terms, past[0], at, posting).total(),
    earlier,
    own_hotels_only,
  }
}

// What one restatement makes of an award. Only a protected manager has the last two.
data Revision {
  restated: Assessment,
  protected_floor: Assessment? = none,
  own_hotels_only: Money? = none,  // With only their hotels corrected, in the original results.
}

// `past` is the original results, and then those of each restatement before this one.
fn revise(
  terms: Terms,
  past: [Standings],
  restated: Standings,
  at: Int,
  posting: Posting,
  own_hotels: Set<Int>?,
) -> Revision {
  require past.size > 0 and 0 <= at < restated.hotels.size
  proved require every base in past { are_comparable(base, restated) }

  claim result.restated.is_assessed_in(terms, restated, at, posting)
    and result.restated.cents() >= 0
  claim (result.protected_floor is none) == (own_hotels is none)
  claim (result.own_hotels_only is none) == (own_hotels is none)
  claim max(result.restated.cents(), (result.protected_floor else result.restated).cents())
    == cents_due_at(terms, past, restated, at, posting, own_hotels)
  claim terms.hurdles.are_met(restated.hotels[at], posting.days)
    or (result.restated.cents() == 0 and (result.protected_floor else result.restated).cents() == 0)
  claim if result.own_hotels_only is some(amount) and own_hotels is some(own) {
    amount.units == cents_together(terms, past[0], restated, at, posting, own)
  }

  in_full = assess_in(terms, restated, at, posting)
  own = own_hotels else return Revision { restated: in_full }
  from_each = past.map(base => alternatives(terms, base, restated, at, posting, own))
  prove from_each.map(both => both.best_cents())
    == past.map(base => alternative_at(terms, base, restated, at, posting, own))
  Revision {
    restated: in_full,
    protected_floor: best_alternative(from_each),
    own_hotels_only: from_each[0].together.total(),
  }
}

fn assess_in(terms: Terms, results: Standings, at: Int, posting: Posting) -> Assessment {
  require 0 <= at < results.hotels.size

  claim result.is_assessed_in(terms, results, at, posting) and result.total() >= 0
  claim result.cents() == cents_in(terms, results, at, posting)

  assess(terms, posting, results.hotels[at], results.rank(results.hotels[at]))
}

// What a protected manager would get by putting their own restated figures into past results. One
// of their hotels can gain a place that another of theirs loses, and a stranger's correction
// mustn't take the gain and leave them with the loss. So there are two ways to do it.
data Alternatives {
  alone: Assessment,     // With only this hotel's figures.
  together: Assessment,  // With those of all the hotels that they ran.
}

spec fn Alternatives.best_cents(self) -> Int { max(@alone.cents(), @together.cents()) }

fn alternatives(
  terms: Terms,
  base: Standings,
  restated: Standings,
  at: Int,
  posting: Posting,
  own: Set<Int>,
) -> Alternatives {
  require 0 <= at < restated.hotels.size
  proved require are_comparable(base, restated)

  claim result.best_cents() == alternative_at(terms, base, restated, at, posting, own)
  claim result.together.cents() == cents_together(terms, base, restated, at, posting, own)
  claim result.best_cents() >= 0
  claim terms.hurdles.are_met(restated.hotels[at], posting.days) or result.best_cents() == 0

  after = restated.hotels[at]
  Alternatives {
    alone: assess(terms, posting, after, base.rank_if_corrected(at, after)),
    together: assess(terms, posting, after, rank_if_restated(base, restated, own, after)),
  }
}

// Of those that pay the most, this is the first.
fn best_alternative(from_each: [Alternatives]) -> Assessment {
  require from_each.size > 0
  proved require every both in from_each { both.best_cents() >= 0 }

  claim result.cents() == best_of(from_each.map(both => both.best_cents()))

  var best = from_each[0].alone
  for done, both in from_each {
    invariant done == 0 or best.cents() == best_of(from_each[..done].map(seen => seen.best_cents()))
    invariant done > 0 or best == from_each[0].alone

    if both.alone.total() > best.total() { best = both.alone }
    if both.together.total() > best.total() { best = both.together }
  }

  best
}

internal spec fn Award.is_recalculated(
  self,
  terms: Terms,
  results: MatchedResults,
  at: Int,
  own_hotels: Set<Int>?,
) -> Bool {
  opaque
  past = results.past
  latest = past[past.size - 1]
  corrected = results.restated.hotels[at]
  alone = latest.hotels.with_item_at(at, corrected)
  skipped = results.count_before(@posting.year) + 1
  @original.is_assessed_in(terms, latest, at, @posting)
    and @restated.is_assessed_in(terms, results.restated, at, @posting)
    and @own_correction_only.rank == rank_among(alone, corrected, latest.measure)
    and @is_earned(terms)
    and @keeps_hurdles(terms)
    and @is_protected() == (own_hotels is not none)
    and @revised_cents() == cents_due_at(terms, past, results.restated, at, @posting, own_hotels)
    and @first.units == cents_in(terms, past[0], at, @posting)
    and (if own_hotels is some(own) {
      @own_hotels_only.are_for_own_hotels(terms, results, at, @posting, own)
    })
    and @earlier.size == past.size - skipped
    and every step in skipped..past.size {
      @earlier[step - skipped].units
        == cents_due_at(terms, past[..step], past[step], at, @posting, own_hotels)
    }
}

internal spec fn Amounts.are_for_own_hotels(
  self,
  terms: Terms,
  results: MatchedResults,
  at: Int,
  posting: Posting,
  own: Set<Int>,
) -> Bool {
  opaque
  past = results.past
  skipped = results.count_before(posting.year) + 1
  @revised.units == cents_together(terms, past[0], results.restated, at, posting, own)
    and @earlier.size == past.size - skipped
    and every step in skipped..past.size {
      @earlier[step - skipped].units == cents_together(terms, past[0], past[step], at, posting, own)
    }
}

internal spec fn Assessment.is_assessed_in(
  self,
  terms: Terms,
  results: Standings,
  at: Int,
  posting: Posting,
) -> Bool {
  results.hotels.get(at) == @figures
    and @rank == rank_among(results.hotels, @figures, results.measure)
    and @is_earned(terms, posting)
}

internal spec fn Award.is_earned(self, terms: Terms) -> Bool {
  @original.is_earned(terms, @posting)
    and @own_correction_only.is_earned(terms, @posting)
    and @restated.is_earned(terms, @posting)
    and @own_correction_only.figures == @restated.figures
}

// The next four go by positions. rules.stet says the same of the rows as they were given.
pub spec fn cents_in(terms: Terms, results: Standings, at: Int, posting: Posting) -> Int {
  hotel = results.hotels.get(at) else return 0
  rank = rank_among(results.hotels, hotel, results.measure)
  terms.cents_earned(posting.target, posting.days, hotel, rank)
}

pub spec fn cents_due_at(
  terms: Terms,
  past: [Standings],
  restated: Standings,
  at: Int,
  posting: Posting,
  own_hotels: Set<Int>?,
) -> Int {
  full = cents_in(terms, restated, at, posting)
  own = own_hotels else return full
  max(full, best_of(past.map(base => alternative_at(terms, base, restated, at, posting, own))))
}

pub spec fn alternative_at(
  terms: Terms,
  base: Standings,
  restated: Standings,
  at: Int,
  posting: Posting,
  own: Set<Int>,
) -> Int {
  opaque
  hotel = restated.hotels.get(at) else return 0
  if at >= base.hotels.size { return 0 }
  alone = rank_among(base.hotels.with_item_at(at, hotel), hotel, base.measure)
  together = rank_among_mix(base, restated, own.keys(), hotel)
  max(
    terms.cents_earned(posting.target, posting.days, hotel, alone),
    terms.cents_earned(posting.target, posting.days, hotel, together),
  )
}

pub spec fn cents_together(
  terms: Terms,
  base: Standings,
  restated: Standings,
  at: Int,
  posting: Posting,
  own: Set<Int>,
) -> Int {
  hotel = restated.hotels.get(at) else return 0
  rank = rank_among_mix(base, restated, own.keys(), hotel)
  terms.cents_earned(posting.target, posting.days, hotel, rank)
}

// Not even protection pays for a year that misses a hurdle.
pub spec fn Award.keeps_hurdles(self, terms: Terms) -> Bool {
  terms.hurdles.are_met(@restated.figures, @posting.days) or @revised_cents() == 0
}
