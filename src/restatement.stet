// The original and the restated results, matched up hotel by hotel.

import time { Year }
import ./problem { Problem, ResultSet }
import ./ranking { Standings, is_ahead, rank_among }
import ./results { Figures, Measure }

// A hotel's year is at the same position in both sets.
pub type Restatement {
  pub readonly original: Standings,
  pub readonly restated: Standings,
  positions: Map<(Year, Text), Int>,
}
  claim @original.hotels.size == @restated.hotels.size and @original.measure == @restated.measure

// Both sets have to be complete. A row that was dropped by accident would move its peers' ranks.
pub fn Restatement.new(original: [Figures], restated: [Figures], measure: Measure) -> Restatement {
  positions = index(original, :original)
  restated_positions = index(restated, :restated)
  if restated.first_where(row => not positions.has((row.year, row.hotel))) is some(extra) {
    fail Problem.missing_results(:original, extra.hotel, extra.year)
  }

  var matched = List<Figures>()
  for row in original {
    at = restated_positions.get((row.year, row.hotel))
      else fail Problem.missing_results(:restated, row.hotel, row.year)
    matched.push(restated[at])
  }

  Restatement {
    original: Standings(original, measure),
    restated: Standings(matched, measure),
    positions,
  }
}

pub fn Restatement.position(self, hotel: Str, year: Year) -> Int? { @positions.get((year, hotel)) }

// The place that these figures would earn if only the hotels at these positions were restated.
pub fn Restatement.rank_if_only(self, corrected: Set<Int>, hotel: Figures) -> Int {
  claim result == @rank_among_mix(corrected.keys(), hotel)

  measure = @original.measure
  positions = corrected.keys()
  var rank = @original.rank(hotel)
  proof nothing_corrected(self, hotel)
  for done, at in positions {
    // Each pass swaps one more hotel's original figures for its restated ones.
    invariant rank == @rank_among_mix(positions[..done], hotel)

    rank += Int(is_ahead(@restated.hotels[at], hotel, measure))
      - Int(is_ahead(@original.hotels[at], hotel, measure))
    proof one_more_corrected(self, positions, done, hotel)
  }

  rank
}

pub spec fn Restatement.rank_among_mix(self, corrected: [Int], hotel: Figures) -> Int {
  1 + range_list(0, @original.hotels.size).count(at => {
    other = if corrected.has(at) { @restated.hotels[at] } else { @original.hotels[at] }
    is_ahead(other, hotel, @original.measure)
  })
}

proof fn nothing_corrected(results: Restatement, hotel: Figures) {
  claim results.rank_among_mix([], hotel)
    == rank_among(results.original.hotels, hotel, results.original.measure)
}

proof fn one_more_corrected(results: Restatement, positions: [Int], done: Int, hotel: Figures) {
  require 0 <= done < positions.size and 0 <= positions[done] < results.original.hotels.size
  require not positions[..done].has(positions[done])

  spec measure = results.original.measure
  claim results.rank_among_mix(positions[..done + 1], hotel)
    == results.rank_among_mix(positions[..done], hotel)
      + Int(is_ahead(results.restated.hotels[positions[done]], hotel, measure))
      - Int(is_ahead(results.original.hotels[positions[done]], hotel, measure))
}

fn index(rows: [Figures], set: ResultSet) -> Map<(Year, Text), Int> {
  var positions = Map<(Year, Text), Int>()
  for at, row in rows {
    key = (row.year, Text(row.hotel))
    if positions.has(key) { fail Problem.repeated_results(set, row.hotel, row.year) }
    positions[key] = at
  }

  positions
}
