// Ranks hotels among their peers. Ties share the better place, as in 1, 2, 2, 4.

import time { Year }
import ./results { Figures, Measure }

// Whether `other` is a peer that did strictly better than `hotel`.
pub fn is_ahead(other: Figures, hotel: Figures, measure: Measure) -> Bool {
  other.year == hotel.year
    and other.peer_group == hotel.peer_group
    and other.score(measure) > hotel.score(measure)
}

// The claims on ranks rely on `is_ahead`, so this checks it against the figures themselves.
pub proof fn ahead_means_better(other: Figures, hotel: Figures, measure: Measure) {
  claim is_ahead(other, hotel, measure)
    == (other.year == hotel.year and other.peer_group == hotel.peer_group and match measure {
      :profit => other.profit > hotel.profit
      :percent_of_budget => other.percent_of_budget() > hotel.percent_of_budget()
      :guest_score => other.guest_score > hotel.guest_score
    })
}

// What a rank means.
pub spec fn rank_among(hotels: [Figures], hotel: Figures, measure: Measure) -> Int {
  1 + hotels.count(other => is_ahead(other, hotel, measure))
}

// The rank if only some hotels' years had been corrected. The two lists may be in any order.
pub spec fn rank_if_only(
  original: [Figures],
  restated: [Figures],
  is_corrected: fn(Figures) -> Bool,
  hotel: Figures,
  measure: Measure,
) -> Int {
  1
    + original.count(other => not is_corrected(other) and is_ahead(other, hotel, measure))
    + restated.count(other => is_corrected(other) and is_ahead(other, hotel, measure))
}

// The hotels that are ranked together: a year and a peer group.
type League = (Year, Text)

fn league_of(hotel: Figures) -> League { (hotel.year, hotel.peer_group) }

// One set of results, arranged so that a rank takes a binary search.
pub type Standings {
  pub readonly hotels: List<Figures>,
  pub readonly measure: Measure,
  scores: Map<League, List<Int>>,
}
  claim every hotel in @hotels { @scores.has(league_of(hotel)) }
  claim every league, scores in @scores {
    scores.is_sorted() and is_permutation(scores, scores_in(@hotels, league, @measure))
  }

spec fn scores_in(hotels: [Figures], league: League, measure: Measure) -> [Int] {
  hotels.filter(hotel => league_of(hotel) == league).map(hotel => hotel.score(measure))
}

pub fn Standings.new(take hotels: List<Figures>, measure: Measure) -> Standings {
  var scores = Map<League, List<Int>>()
  for league, members in hotels.group_by(hotel => league_of(hotel)) {
    scores[league] = members.map(hotel => hotel.score(measure)).sorted()
  }

  Standings { hotels, measure, scores }
}

// The place that these figures earn, where 1 is the best.
pub fn Standings.rank(self, hotel: Figures) -> Int {
  claim result == rank_among(@hotels, hotel, @measure)

  scores = @scores.get(league_of(hotel)) else return 1
  own_score = hotel.score(@measure)
  not_ahead = scores.partition_point(score => score <= own_score)

  proof higher_scores_come_last(scores, own_score, not_ahead)
  proof order_is_ignored(scores, scores_in(@hotels, league_of(hotel), @measure), own_score)

  1 + scores.size - not_ahead
}

// The place that a hotel would have if its figures were corrected, and no other hotel's were.
pub fn Standings.rank_if_corrected(self, at: Int, corrected: Figures) -> Int {
  require 0 <= at < @hotels.size
  claim result == rank_among(@hotels.with_item_at(at, corrected), corrected, @measure)

  // A hotel can't be behind its own old figures.
  @rank(corrected) - Int(is_ahead(@hotels[at], corrected, @measure))
}

spec fn count_above(scores: [Int], limit: Int) -> Int { scores.count(score => score > limit) }

proof fn higher_scores_come_last(scores: [Int], limit: Int, at: Int) {
  require 0 <= at <= scores.size, every i, score in scores { (score > limit) == (i >= at) }
  claim count_above(scores, limit) == scores.size - at
}

proof fn order_is_ignored(a: [Int], b: [Int], limit: Int) {
  require is_permutation(a, b)
  claim count_above(a, limit) == count_above(b, limit)
}
