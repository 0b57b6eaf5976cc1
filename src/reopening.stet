// Checks that the inputs fit together, recalculates every award, and settles with each manager.

part proofs/reopening

import time { Date, Year }
import ./awards { Award, recalculate }
import ./plan { Plan }
import ./problem { Problem }
import ./restatement { Restatement }
import ./results { Figures }
import ./rules {
  Inputs, has_own_figures, has_right_protection, has_right_ranks, is_right, rank_alone,
  rank_together,
}
import ./statements { Statement }
import ./tenures { Posting, Tenure, has_every_posting, postings, ran }
import ./units { Money }

pub fn restate(
  plan: Plan,
  original: [Figures],
  restated: [Figures],
  tenures: [Tenure],
  today: Date,
) -> List<Statement> {
  spec inputs = Inputs { plan, original, restated, tenures, today }
  claim if succeeds {
    every statement in result {
      statement.is_under(plan, today)
        and every award in statement.awards { is_right(award, inputs) }
    }
  }

  awards = recalculate_all(plan, original, restated, tenures, today)
  refuse_overflow(awards)

  var statements = List<Statement>()
  for manager, own in awards.group_by(award => award.posting.manager) {
    invariant every statement in statements {
      statement.is_under(plan, today)
        and every award in statement.awards { is_right(award, inputs) }
    }

    prove every award in own { awards.has(award) }
    prove every award in own { is_right(award, inputs) }
    next = Statement(manager, own, plan, today)
    prove every award in next.awards { is_right(award, inputs) }
    statements.push(next)
  }

  statements
}

fn recalculate_all(
  plan: Plan,
  original: [Figures],
  restated: [Figures],
  tenures: [Tenure],
  today: Date,
) -> List<Award> {
  spec inputs = Inputs { plan, original, restated, tenures, today }
  claim if succeeds {
    every award in result { is_right(award, inputs) }
  }

  results = Restatement(original, restated, plan.terms.rank_by)
  years = Set.of(original.map(row => row.year))
  refuse_years_outside(plan, years, today)
  refuse_unknown_protected(plan, tenures)

  protected = Set.of(plan.protected)
  all_postings = postings(tenures, plan.first_year, today.year - 1)
  hotels_run = positions_by_manager(all_postings, results)
  var awards = List<Award>()
  for posting in all_postings {
    invariant every award in awards { is_right(award, inputs) }

    if results.position(posting.hotel, posting.year) is some(at) {
      own_hotels: Set<Int>? = if protected.has(posting.manager) {
        hotels_run[(posting.manager, posting.year)]
      } else {
        none
      }

      prove if own_hotels is some(own) { are_own_hotels(own, posting, results, tenures) } by {
        if own_hotels is some(own) {
          own_hotels_are_found(own, posting, results, all_postings, inputs)
        }
      }

      award = recalculate(plan.terms, results, at, posting, own_hotels)
      proof recalculation_is_right(award, results, at, own_hotels, inputs)
      awards.push(award)
    } else if years.has(posting.year) {
      fail Problem.missing_results(:original, posting.hotel, posting.year)
    } else if plan.is_partly_paid(posting.year, today) {
      // Without this year's unpaid portions, cash could be reclaimed too soon.
      fail Problem.missing_year(posting.year)
    }
  }

  awards
}

// Where the results have the hotels that each manager ran in each year.
fn positions_by_manager(all: [Posting], results: Restatement) -> Map<(Text, Year), Set<Int>> {
  claim every key: (Text, Year) { are_positions(result.get(key), key, all, results) }

  var positions = Map<(Text, Year), Set<Int>>()
  for done, posting in all {
    invariant every key: (Text, Year) {
      are_positions(positions.get(key), key, all[..done], results)
    }

    at = results.position(posting.hotel, posting.year) else continue
    positions.get_or_insert((posting.manager, posting.year), Set()).add(at)
  }

  positions
}

fn refuse_years_outside(plan: Plan, years: Set<Year>, today: Date) {
  for year in years {
    if year < plan.first_year { fail Problem.year_before_plan(year) }
    if year >= today.year { fail Problem.year_not_over(year, today) }
  }
}

// A misspelled name would silently leave someone unprotected.
fn refuse_unknown_protected(plan: Plan, tenures: [Tenure]) {
  managers = Set.of(tenures.map(tenure => tenure.manager))
  if plan.protected.first_where(name => not managers.has(name)) is some(unknown) {
    fail Problem.unknown_protected_manager(unknown)
  }
}

// Every total in a statement, or across them, is no larger than this one.
fn refuse_overflow(awards: [Award]) {
  var total: Money = 0
  for award in awards {
    total = total.checked_add(max(award.original.total(), award.revised()))
      else fail Problem.total_too_large
  }
}
