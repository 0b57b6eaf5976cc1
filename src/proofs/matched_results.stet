// Why a rank that's worked out by position is the rank among the rows as they were given.

part of matched_results

// The next two give ranks in terms of the rows as they were given, and not their positions.
pub proof fn one_is_corrected(
  base: Standings,
  restated: Standings,
  rows: [Figures],
  at: Int,
  hotel: Figures,
) {
  require are_comparable(base, restated) and is_permutation(restated.hotels, rows)
  require restated.hotels.get(at) == hotel
  require every other, row in restated.hotels {
    row.is_for(hotel.hotel, hotel.year) == (other == at)
  }

  claim rank_among(base.hotels.with_item_at(at, hotel), hotel, base.measure) == rank_if_only(
    base.hotels,
    rows,
    row => row.is_for(hotel.hotel, hotel.year),
    hotel,
    base.measure,
  )

  some_are_corrected(base, restated, rows, [at], row => row.is_for(hotel.hotel, hotel.year), hotel)
  one_more_corrected(base, restated, [at], 0, hotel)
}

pub proof fn some_are_corrected(
  base: Standings,
  restated: Standings,
  rows: [Figures],
  positions: [Int],
  is_corrected: fn(Figures) -> Bool,
  hotel: Figures,
) {
  require are_comparable(base, restated) and is_permutation(restated.hotels, rows)
  require every at, row in base.hotels {
    is_corrected(row) == is_corrected(restated.hotels[at])
      and (row.year != hotel.year or positions.has(at) == is_corrected(row))
  }

  claim rank_among_mix(base, restated, positions, hotel)
    == rank_if_only(base.hotels, rows, is_corrected, hotel, base.measure)

  prove rank_among_mix(base, restated, positions, hotel)
    == rank_if_only(base.hotels, restated.hotels, is_corrected, hotel, base.measure)
}

proof fn nothing_corrected(base: Standings, restated: Standings, hotel: Figures) {
  claim rank_among_mix(base, restated, [], hotel) == rank_among(base.hotels, hotel, base.measure)
}

proof fn one_more_corrected(
  base: Standings,
  restated: Standings,
  positions: [Int],
  done: Int,
  hotel: Figures,
) {
  require base.hotels.size == restated.hotels.size
  require 0 <= done < positions.size and 0 <= positions[done] < base.hotels.size
  require not positions[..done].has(positions[done])

  claim rank_among_mix(base, restated, positions[..done + 1], hotel)
    == rank_among_mix(base, restated, positions[..done], hotel)
      + Int(is_ahead(restated.hotels[positions[done]], hotel, base.measure))
      - Int(is_ahead(base.hotels[positions[done]], hotel, base.measure))

  // The two mixes differ at just one position.
  after = positions[..done + 1]
  before = positions[..done]
  count_differs_at(
    range_list(0, base.hotels.size),
    positions[done],
    at => is_ahead_in_mix(base, restated, after, at, hotel),
    at => is_ahead_in_mix(base, restated, before, at, hotel),
  )
}

pub proof fn same_rows_are_a_permutation(a: [Figures], b: [Figures]) {
  require has_no_repeats(a) and has_no_repeats(b)
  require (every row in a { b.has(row) }) and every row in b { a.has(row) }
  claim is_permutation(a, b)
}
