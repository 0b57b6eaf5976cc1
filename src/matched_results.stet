// The original, the earlier and the restated results, matched up hotel by hotel.

part proofs/matched_results

import time { Year }
import ./problem { Problem, ResultSet }
import ./ranking { Standings, is_ahead, rank_among, rank_if_only }
import ./results { Figures, Measure, has_no_repeats }

// A hotel's year is at the same position in every set.
pub type MatchedResults {
  // The original results, and then the results as they stood after each earlier restatement.
  pub readonly past: List<Standings>,
  pub readonly restated: Standings,
  earlier_years: List<Set<Year>>,
  positions: Map<(Year, Text), Int>,
}
  claim @past.size == @earlier_years.size + 1
  claim every base in @past { are_comparable(base, @restated) }
  claim is_index_of(@positions, @restated.hotels)

pub spec fn are_comparable(base: Standings, restated: Standings) -> Bool {
  base.measure == restated.measure and are_lined_up(base.hotels, restated.hotels)
}

pub spec fn are_lined_up(original: [Figures], restated: [Figures]) -> Bool {
  original.size == restated.size
    and every at, row in original { restated[at].is_for(row.hotel, row.year) }
}

// It holds these rows, and no others. Each hotel has one row for a year in each set.
pub spec fn MatchedResults.is_of(
  self,
  original: [Figures],
  earlier: [results.EarlierRestatement],
  restated: [Figures],
  measure: Measure,
) -> Bool {
  @past.map(base => base.hotels) == results.past_results(original, earlier)
    and (every year: Year {
      @count_before(year) == results.count_before_year(earlier, year)
    })
    and are_lined_up(original, @restated.hotels)
    and is_permutation(@restated.hotels, restated)
    and @restated.measure == measure
    and has_no_repeats(original)
    and has_no_repeats(restated)
}

// Both sets have to be complete. A row that was dropped by accident would move its peers' ranks.
// The earlier restatements have to be in order, and to have been checked.
pub fn MatchedResults.new(
  original: [Figures],
  restated: [Figures],
  measure: Measure,
  earlier: [results.EarlierRestatement] = [],
) -> MatchedResults {
  claim if succeeds { result.is_of(original, earlier, restated, measure) }
  claim if succeeds { have_same_hotels(original, restated) }
  claim if fails problem { is_mismatch(problem, original, restated) }

  positions = index(original, :original)
  restated_positions = index(restated, :restated)
  if restated.first_where(row => not positions.has((row.year, row.hotel))) is some(extra) {
    fail Problem.missing_results(:original, extra.hotel, extra.year)
  }

  var matched = List<Figures>()
  for done, row in original {
    invariant are_lined_up(original[..done], matched)

    at = restated_positions.get((row.year, row.hotel))
      else fail Problem.missing_results(:restated, row.hotel, row.year)
    matched.push(restated[at])
  }

  // Each restated row was matched exactly once.
  prove has_no_repeats(matched)

  proof same_rows_are_a_permutation(matched, restated)
  var past: List<Standings> = [Standings(original, measure)]
  for done, restatement in earlier {
    invariant past.map(base => base.hotels) == results.past_results(original, earlier[..done])
    invariant every base in past {
      base.measure == measure and are_lined_up(base.hotels, original)
    }

    past.push(Standings(put_in(original, restatement.results, positions), measure))
  }

  MatchedResults {
    past,
    restated: Standings(matched, measure),
    earlier_years: earlier.map(restatement => Set.of(restatement.results.map(row => row.year))),
    positions,
  }
}

fn put_in(
  original: [Figures],
  rows: [Figures],
  positions: Map<(Year, Text), Int>,
) -> List<Figures> {
  proved require is_index_of(positions, original)

  claim result == results.with_rows(original, rows)

  var found = copy original
  for done, row in rows {
    invariant found == results.with_rows(original, rows[..done])

    found[positions[(row.year, row.hotel)]] = row
  }

  found
}

pub fn MatchedResults.position(self, hotel: Str, year: Year) -> Int? {
  claim if result is some(at) { 0 <= at < @restated.hotels.size }
  claim every at, row in @restated.hotels { row.is_for(hotel, year) == (result == at) }

  @positions.get((year, hotel))
}

// How many of the earlier restatements came before the first that has this year.
pub fn MatchedResults.count_before(self, year: Year) -> Int {
  claim 0 <= result < @past.size

  @earlier_years.find_where(years => years.has(year)) else @earlier_years.size
}

// The place that these figures would earn if only the hotels at these positions were restated.
pub fn rank_if_restated(
  base: Standings,
  restated: Standings,
  corrected: Set<Int>,
  hotel: Figures,
) -> Int {
  proved require are_comparable(base, restated)

  claim result == rank_among_mix(base, restated, corrected.keys(), hotel)

  positions = corrected.keys()
  var rank = base.rank(hotel)
  proof nothing_corrected(base, restated, hotel)
  for done, at in positions {
    // Each pass swaps one more hotel's figures for its restated ones.
    invariant rank == rank_among_mix(base, restated, positions[..done], hotel)

    rank += Int(is_ahead(restated.hotels[at], hotel, base.measure))
      - Int(is_ahead(base.hotels[at], hotel, base.measure))
    proof one_more_corrected(base, restated, positions, done, hotel)
  }

  rank
}

pub spec fn rank_among_mix(
  base: Standings,
  restated: Standings,
  corrected: [Int],
  hotel: Figures,
) -> Int {
  1 + range_list(0, base.hotels.size)
    .count(at => is_ahead_in_mix(base, restated, corrected, at, hotel))
}

spec fn is_ahead_in_mix(
  base: Standings,
  restated: Standings,
  corrected: [Int],
  at: Int,
  hotel: Figures,
) -> Bool {
  rows = if corrected.has(at) { restated.hotels } else { base.hotels }
  rows.get(at) is some(other) and is_ahead(other, hotel, base.measure)
}

fn index(rows: [Figures], set: ResultSet) -> Map<(Year, Text), Int> {
  claim if succeeds { is_index_of(result, rows) and has_no_repeats(rows) }
  claim if fails problem {
    problem is :repeated_results(named, hotel, year)
      and named == set
      and rows_for(rows, hotel, year) >= 2
  }

  var positions = Map<(Year, Text), Int>()
  for at, row in rows {
    invariant is_index_of(positions, rows[..at])

    key = (row.year, Text(row.hotel))
    if positions.has(key) { fail Problem.repeated_results(set, row.hotel, row.year) }
    positions[key] = at
  }

  positions
}

// The row that the problem names really is repeated, or is in one set and not the other.
pub spec fn is_mismatch(problem: Problem, original: [Figures], restated: [Figures]) -> Bool {
  match problem {
    :repeated_results(:original, hotel, year) => rows_for(original, hotel, year) >= 2
    :repeated_results(:restated, hotel, year) => rows_for(restated, hotel, year) >= 2
    :missing_results(:original, hotel, year) =>
      rows_for(original, hotel, year) == 0 and rows_for(restated, hotel, year) > 0
    :missing_results(:restated, hotel, year) =>
      rows_for(restated, hotel, year) == 0 and rows_for(original, hotel, year) > 0
    else => false
  }
}

pub spec fn have_same_hotels(original: [Figures], restated: [Figures]) -> Bool {
  (every row in original {
    any other in restated { other.is_for(row.hotel, row.year) }
  })
    and every row in restated {
      any other in original { other.is_for(row.hotel, row.year) }
    }
}

pub spec fn rows_for(rows: [Figures], hotel: Str, year: Int) -> Int {
  rows.count(row => row.is_for(hotel, year))
}

spec fn is_index_of(positions: Map<(Year, Text), Int>, rows: [Figures]) -> Bool {
  (every at, row in rows { positions.get((row.year, row.hotel)) == at })
    and every key, at in positions { 0 <= at < rows.size and rows[at].is_for(key.1, key.0) }
}
