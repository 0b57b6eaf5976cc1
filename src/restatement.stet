// The original and the restated results, matched up hotel by hotel.

import time { Year }
import ./problem { Problem, ResultSet }
import ./ranking { Standings }
import ./results { Figures, Measure }

// A hotel's year is at the same position in both sets.
pub type Restatement {
  pub readonly original: Standings,
  pub readonly restated: Standings,
  positions: Map<(Year, Text), Int>,
}
  claim @original.hotels.size == @restated.hotels.size and @original.measure == @restated.measure

// Both sets have to be complete. A row that was dropped by accident would move its peers' ranks.
pub fn Restatement.new(original: [Figures], restated: [Figures], measure: Measure) -> Restatement {
  positions = index(original, :original)
  restated_positions = index(restated, :restated)
  if restated.first_where(row => not positions.has((row.year, row.hotel))) is some(extra) {
    fail Problem.missing_results(:original, extra.hotel, extra.year)
  }

  var matched = List<Figures>()
  for row in original {
    at = restated_positions.get((row.year, row.hotel))
      else fail Problem.missing_results(:restated, row.hotel, row.year)
    matched.push(restated[at])
  }

  Restatement {
    original: Standings(original, measure),
    restated: Standings(matched, measure),
    positions,
  }
}

pub fn Restatement.position(self, hotel: Str, year: Year) -> Int? { @positions.get((year, hotel)) }

fn index(rows: [Figures], set: ResultSet) -> Map<(Year, Text), Int> {
  var positions = Map<(Year, Text), Int>()
  for at, row in rows {
    key = (row.year, Text(row.hotel))
    if positions.has(key) { fail Problem.repeated_results(set, row.hotel, row.year) }
    positions[key] = at
  }

  positions
}
