// Checks the earlier restatements, and puts them in order.

import time { Date }
import ./plan { Plan }
import ./problem { Problem }
import ./reopening
import ./restatement { EarlierRestatement }
import ./results { Figures }
import ./tenures { Tenure }

pub fn in_order(
  plan: Plan,
  original: [Figures],
  tenures: [Tenure],
  today: Date,
  earlier: [EarlierRestatement],
) -> List<EarlierRestatement> {
  ordered = earlier.sorted_by(restatement => restatement.day)
  for at, restatement in ordered {
    if restatement.day >= today {
      fail Problem.earlier_not_before_today(restatement.day, today)
    }

    if at > 0 { refuse_if_not_next(ordered[at - 1], restatement) }
    refuse_as_on_its_day(plan, original, tenures, restatement)
  }

  ordered
}

fn refuse_if_not_next(before: EarlierRestatement, next: EarlierRestatement) {
  if next.day == before.day { fail Problem.earlier_on_same_day(next.day) }
  if year_not_in(next.results, before.results) is some(year) {
    fail Problem.earlier_lacks_year(next.day, year)
  }
}

fn refuse_as_on_its_day(
  plan: Plan,
  original: [Figures],
  tenures: [Tenure],
  restatement: EarlierRestatement,
) {
  EarlierRestatement { day, results } = restatement
  if year_not_in(original, results) is some(year) { fail Problem.earlier_has_extra_year(day, year) }

  years = Set.of(results.map(row => row.year))
  awarded = original.filter(row => years.has(row.year))
  _ = reopening.restate(plan, awarded, results, tenures, day) catch problem {
    fail Problem.earlier_refused(day, problem)
  }
}

// A year that `wanted` has and `rows` doesn't.
fn year_not_in(rows: [Figures], wanted: [Figures]) -> Int? {
  years = Set.of(rows.map(row => row.year))
  wanted.first_where(row => not years.has(row.year))?.year
}
