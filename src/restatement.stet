// The original and the restated results, matched up hotel by hotel.

import time { Year }
import ./problem { Problem, ResultSet }
import ./ranking { Standings, is_ahead, rank_among, rank_if_only }
import ./results { Figures, Measure, has_no_repeats }

// A hotel's year is at the same position in both sets.
pub type Restatement {
  pub readonly original: Standings,
  pub readonly restated: Standings,
  positions: Map<(Year, Text), Int>,
}
  claim @original.hotels.size == @restated.hotels.size and @original.measure == @restated.measure
  claim are_lined_up(@original.hotels, @restated.hotels)
  claim is_index_of(@positions, @original.hotels)

spec fn are_lined_up(original: [Figures], restated: [Figures]) -> Bool {
  original.size == restated.size
    and every at, row in original { restated[at].is_for(row.hotel, row.year) }
}

// It holds these rows, and no others. Each hotel has one row for a year in each set.
pub spec fn Restatement.is_of(
  self,
  original: [Figures],
  restated: [Figures],
  measure: Measure,
) -> Bool {
  @original.hotels == original
    and is_permutation(@restated.hotels, restated)
    and @original.measure == measure
    and has_no_repeats(original)
    and has_no_repeats(restated)
}

// Both sets have to be complete. A row that was dropped by accident would move its peers' ranks.
pub fn Restatement.new(original: [Figures], restated: [Figures], measure: Measure) -> Restatement {
  claim if succeeds { result.is_of(original, restated, measure) }
  claim if succeeds { have_same_hotels(original, restated) }
  claim if fails problem { is_mismatch(problem, original, restated) }

  positions = index(original, :original)
  restated_positions = index(restated, :restated)
  if restated.first_where(row => not positions.has((row.year, row.hotel))) is some(extra) {
    fail Problem.missing_results(:original, extra.hotel, extra.year)
  }

  var matched = List<Figures>()
  for done, row in original {
    invariant are_lined_up(original[..done], matched)

    at = restated_positions.get((row.year, row.hotel))
      else fail Problem.missing_results(:restated, row.hotel, row.year)
    matched.push(restated[at])
  }

  // Each restated row was matched exactly once.
  prove has_no_repeats(matched)

  proof same_rows_are_a_permutation(matched, restated)
  Restatement {
    original: Standings(original, measure),
    restated: Standings(matched, measure),
    positions,
  }
}

pub fn Restatement.position(self, hotel: Str, year: Year) -> Int? {
  claim if result is some(at) { 0 <= at < @original.hotels.size }
  claim every at, row in @original.hotels { row.is_for(hotel, year) == (result == at) }

  @positions.get((year, hotel))
}

// The place that these figures would earn if only the hotels at these positions were restated.
pub fn Restatement.rank_if_only(self, corrected: Set<Int>, hotel: Figures) -> Int {
  claim result == @rank_among_mix(corrected.keys(), hotel)

  measure = @original.measure
  positions = corrected.keys()
  var rank = @original.rank(hotel)
  proof nothing_corrected(self, hotel)
  for done, at in positions {
    // Each pass swaps one more hotel's original figures for its restated ones.
    invariant rank == @rank_among_mix(positions[..done], hotel)

    rank += Int(is_ahead(@restated.hotels[at], hotel, measure))
      - Int(is_ahead(@original.hotels[at], hotel, measure))
    proof one_more_corrected(self, positions, done, hotel)
  }

  rank
}

pub spec fn Restatement.rank_among_mix(self, corrected: [Int], hotel: Figures) -> Int {
  1 + range_list(0, @original.hotels.size).count(at => @is_ahead_in_mix(corrected, at, hotel))
}

spec fn Restatement.is_ahead_in_mix(self, corrected: [Int], at: Int, hotel: Figures) -> Bool {
  rows = if corrected.has(at) { @restated.hotels } else { @original.hotels }
  rows.get(at) is some(other) and is_ahead(other, hotel, @original.measure)
}

// The next three give ranks in terms of the rows as they were given, and not their positions.
pub proof fn Restatement.rank_ignores_order(
  self,
  original: [Figures],
  restated: [Figures],
  hotel: Figures,
) {
  spec measure = @original.measure

  require @is_of(original, restated, measure)

  claim rank_among(@restated.hotels, hotel, measure) == rank_among(restated, hotel, measure)
}

pub proof fn Restatement.one_is_corrected(
  self,
  original: [Figures],
  restated: [Figures],
  at: Int,
  hotel: Figures,
) {
  require @is_of(original, restated, @original.measure) and @restated.hotels.get(at) == hotel

  spec measure = @original.measure
  claim rank_among(original.with_item_at(at, hotel), hotel, measure)
    == rank_if_only(original, restated, row => row.is_for(hotel.hotel, hotel.year), hotel, measure)

  @some_are_corrected(original, restated, [at], row => row.is_for(hotel.hotel, hotel.year), hotel)
  one_more_corrected(self, [at], 0, hotel)
}

pub proof fn Restatement.some_are_corrected(
  self,
  original: [Figures],
  restated: [Figures],
  positions: [Int],
  is_corrected: fn(Figures) -> Bool,
  hotel: Figures,
) {
  require @is_of(original, restated, @original.measure)
  require every at, row in original {
    is_corrected(row) == is_corrected(@restated.hotels[at])
      and (row.year != hotel.year or positions.has(at) == is_corrected(row))
  }

  spec measure = @original.measure
  claim @rank_among_mix(positions, hotel)
    == rank_if_only(original, restated, is_corrected, hotel, measure)

  prove @rank_among_mix(positions, hotel)
    == rank_if_only(original, @restated.hotels, is_corrected, hotel, measure)
}

proof fn nothing_corrected(results: Restatement, hotel: Figures) {
  claim results.rank_among_mix([], hotel)
    == rank_among(results.original.hotels, hotel, results.original.measure)
}

proof fn one_more_corrected(results: Restatement, positions: [Int], done: Int, hotel: Figures) {
  require 0 <= done < positions.size and 0 <= positions[done] < results.original.hotels.size
  require not positions[..done].has(positions[done])

  spec measure = results.original.measure
  claim results.rank_among_mix(positions[..done + 1], hotel)
    == results.rank_among_mix(positions[..done], hotel)
      + Int(is_ahead(results.restated.hotels[positions[done]], hotel, measure))
      - Int(is_ahead(results.original.hotels[positions[done]], hotel, measure))

  // The two mixes differ at just one position.
  after = positions[..done + 1]
  before = positions[..done]
  count_differs_at(
    range_list(0, results.original.hotels.size),
    positions[done],
    at => results.is_ahead_in_mix(after, at, hotel),
    at => results.is_ahead_in_mix(before, at, hotel),
  )
}

fn index(rows: [Figures], set: ResultSet) -> Map<(Year, Text), Int> {
  claim if succeeds { is_index_of(result, rows) and has_no_repeats(rows) }
  claim if fails problem {
    problem is :repeated_results(named, hotel, year)
      and named == set
      and rows_for(rows, hotel, year) >= 2
  }

  var positions = Map<(Year, Text), Int>()
  for at, row in rows {
    invariant is_index_of(positions, rows[..at])

    key = (row.year, Text(row.hotel))
    if positions.has(key) { fail Problem.repeated_results(set, row.hotel, row.year) }
    positions[key] = at
  }

  positions
}

// The row that the problem names really is repeated, or is in one set and not the other.
pub spec fn is_mismatch(problem: Problem, original: [Figures], restated: [Figures]) -> Bool {
  match problem {
    :repeated_results(:original, hotel, year) => rows_for(original, hotel, year) >= 2
    :repeated_results(:restated, hotel, year) => rows_for(restated, hotel, year) >= 2
    :missing_results(:original, hotel, year) =>
      rows_for(original, hotel, year) == 0 and rows_for(restated, hotel, year) > 0
    :missing_results(:restated, hotel, year) =>
      rows_for(restated, hotel, year) == 0 and rows_for(original, hotel, year) > 0
    else => false
  }
}

pub spec fn have_same_hotels(original: [Figures], restated: [Figures]) -> Bool {
  (every row in original {
    any other in restated { other.is_for(row.hotel, row.year) }
  })
    and every row in restated {
      any other in original { other.is_for(row.hotel, row.year) }
    }
}

pub spec fn rows_for(rows: [Figures], hotel: Str, year: Int) -> Int {
  rows.count(row => row.is_for(hotel, year))
}

spec fn is_index_of(positions: Map<(Year, Text), Int>, rows: [Figures]) -> Bool {
  (every at, row in rows { positions.get((row.year, row.hotel)) == at })
    and every key, at in positions { 0 <= at < rows.size and rows[at].is_for(key.1, key.0) }
}

proof fn same_rows_are_a_permutation(a: [Figures], b: [Figures]) {
  require has_no_repeats(a) and has_no_repeats(b)
  require (every row in a { b.has(row) }) and every row in b { a.has(row) }
  claim is_permutation(a, b)
}
