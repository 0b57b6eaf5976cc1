// The part of a plan that decides how much is earned: its hurdles and its three scales.

import ./results { Figures, Measure }
import ./units { GuestScore, Money, Percent }

// A percentage of the manager's target bonus. The limit keeps every award within Money's range.
pub type Rate = Percent where 0 <= it <= 1000
pub type Place = Int where it >= 1
pub type Days = Int where 0 <= it <= 366

// Each scale pays the best rate of the bands that are reached, so their order doesn't matter.
pub data Terms {
  hurdles: Hurdles = Hurdles {},
  profit_bands: List<ProfitBand>,
  guest_bands: List<GuestBand>,
  rank_by: Measure,
  rank_bands: List<RankBand>,
}

pub data ProfitBand { from_percent_of_budget: Percent, pays: Rate }
pub data GuestBand { from_score: GuestScore, pays: Rate }
pub data RankBand { down_to_rank: Place, pays: Rate }

// The least that qualifies for any bonus at all.
pub data Hurdles {
  percent_of_budget: Percent? = none,
  guest_score: GuestScore? = none,
  days_in_post: Days = 0,
}

pub type Hurdle = profit | guest_score | days_in_post

internal fn Hurdles.missed(self, hotel: Figures, days_in_post: Int) -> List<Hurdle> {
  claim result.is_empty() == @are_met(hotel, days_in_post)

  var missed = List<Hurdle>()
  if @percent_of_budget is some(least) and hotel.percent_of_budget() < least {
    missed.push(:profit)
  }

  if @guest_score is some(least) and hotel.guest_score < least { missed.push(:guest_score) }
  if days_in_post < @days_in_post { missed.push(:days_in_post) }
  missed
}

// The hurdles in exact arithmetic, with no rounded percentage.
pub spec fn Hurdles.are_met(self, hotel: Figures, days_in_post: Int) -> Bool {
  (if @percent_of_budget is some(least) {
    hotel.profit.units * 10_000 >= least.units * hotel.budget.units
  } else {
    true
  })
    and (if @guest_score is some(least) { hotel.guest_score >= least } else { true })
    and days_in_post >= @days_in_post
}

internal fn Terms.profit_rate(self, hotel: Figures) -> Rate {
  claim result.units == best_of(@profit_rates(hotel))

  achieved = hotel.percent_of_budget()
  best_rate(@profit_bands.filter(band => achieved >= band.from_percent_of_budget).map(b => b.pays))
}

internal fn Terms.guest_rate(self, hotel: Figures) -> Rate {
  claim result.units == best_of(@guest_rates(hotel))

  best_rate(@guest_bands.filter(band => hotel.guest_score >= band.from_score).map(b => b.pays))
}

internal fn Terms.rank_rate(self, rank: Int) -> Rate {
  claim result.units == best_of(@rank_rates(rank))

  best_rate(@rank_bands.filter(band => rank <= band.down_to_rank).map(b => b.pays))
}

// A scale pays nothing if none of its bands is reached.
fn best_rate(reached: [Rate]) -> Rate { reached.max() else 0 }

// What these terms pay in cents, for a target, the days in post, a hotel's figures and its rank.
internal spec fn Terms.cents_earned(
  self,
  target: Money,
  days: Int,
  hotel: Figures,
  rank: Int,
) -> Int {
  opaque
  if not @hurdles.are_met(hotel, days) { return 0 }
  cents_at(target, best_of(@profit_rates(hotel)))
    + cents_at(target, best_of(@guest_rates(hotel)))
    + cents_at(target, best_of(@rank_rates(rank)))
}

// The rate is in hundredths of a percent, and half a cent is rounded up.
pub spec fn cents_at(target: Money, rate: Int) -> Int { (target.units * rate + 5000) / 10_000 }

// What each band of a scale pays, which is 0 if it isn't reached.
spec fn Terms.profit_rates(self, hotel: Figures) -> [Int] {
  @profit_bands.map(band => {
    is_reached =
      hotel.profit.units * 10_000 >= band.from_percent_of_budget.units * hotel.budget.units
    if is_reached { band.pays.units } else { 0 }
  })
}

spec fn Terms.guest_rates(self, hotel: Figures) -> [Int] {
  @guest_bands.map(band => if hotel.guest_score >= band.from_score { band.pays.units } else { 0 })
}

spec fn Terms.rank_rates(self, rank: Int) -> [Int] {
  @rank_bands.map(band => if rank <= band.down_to_rank { band.pays.units } else { 0 })
}

pub spec fn best_of(rates: [Int]) -> Int {
  claim result >= 0 and (result == 0 or rates.has(result))
  claim every rate in rates { rate <= result }

  last = rates.last() else return 0
  max(best_of(rates[..rates.size - 1]), last)
}
