// Checks the earlier restatements, and puts them in order.

import time { Date }
import ./matched_results
import ./mistakes
import ./plan { Plan }
import ./problem { Problem }
import ./reopening
import ./results { Figures }
import ./rules { Inputs }
import ./tenures { Tenure }

pub fn in_order(
  plan: Plan,
  original: [Figures],
  tenures: [Tenure],
  today: Date,
  earlier: [results.EarlierRestatement],
) -> List<results.EarlierRestatement> {
  spec inputs = Inputs { plan, original, restated: [], tenures, today, earlier: by_day(earlier) }
  claim if succeeds {
    result == by_day(earlier) and mistakes.earlier_ones_fit(inputs)
  }

  claim if fails problem { mistakes.is_earlier_mistake(problem, inputs) }

  ordered = by_day(earlier)
  for at, restatement in ordered {
    invariant mistakes.earlier_ones_fit(Inputs { ..inputs, earlier: ordered[..at] })

    if restatement.day >= today {
      fail Problem.earlier_not_before_today(restatement.day, today)
    }

    if at > 0 { refuse_if_not_next(ordered[at - 1], restatement) }
    refuse_as_on_its_day(plan, original, tenures, restatement)
  }

  ordered
}

pub fn by_day(earlier: [results.EarlierRestatement]) -> List<results.EarlierRestatement> {
  claim is_permutation(result, earlier)
  claim every at in 1..result.size { result[at - 1].day <= result[at].day }

  earlier.sorted_by(restatement => restatement.day)
}

fn refuse_if_not_next(before: results.EarlierRestatement, next: results.EarlierRestatement) {
  if next.day == before.day { fail Problem.earlier_on_same_day(next.day) }
  if year_not_in(next.results, before.results) is some(year) {
    fail Problem.earlier_lacks_year(next.day, year)
  }
}

fn refuse_as_on_its_day(
  plan: Plan,
  original: [Figures],
  tenures: [Tenure],
  restatement: results.EarlierRestatement,
) {
  spec inputs = Inputs {
    plan,
    original,
    restated: [],
    tenures,
    today: restatement.day,
    earlier: [restatement],
  }

  spec then = mistakes.on_its_day(restatement, inputs)
  claim if succeeds {
    mistakes.is_acceptable(then) and every row in restatement.results {
      any other in original { other.year == row.year }
    }
  }

  claim if fails problem {
    match problem {
      :earlier_has_extra_year(day, year) => day == restatement.day
        and restatement.has_year(year)
        and every row in original { row.year != year }
      :earlier_refused(day, cause) =>
        day == restatement.day and mistakes.is_own_mistake(cause, then)
      else => false
    }
  }

  results.EarlierRestatement { day, results } = restatement
  if year_not_in(original, results) is some(year) { fail Problem.earlier_has_extra_year(day, year) }

  years = Set.of(results.map(row => row.year))
  awarded = original.filter(row => years.has(row.year))
  prove awarded == then.original
  statements = reopening.restate(plan, awarded, results, tenures, day) catch problem {
    fail Problem.earlier_refused(day, problem)
  }

  proof mistakes.statements_show_acceptance(statements, then)
}

// A year that `wanted` has and `rows` doesn't.
fn year_not_in(rows: [Figures], wanted: [Figures]) -> Int? {
  years = Set.of(rows.map(row => row.year))
  wanted.first_where(row => not years.has(row.year))?.year
}
