// Checks that the inputs fit together, recalculates every award, and settles with each manager.

import time { Date, Year }
import ./awards { Award, recalculate }
import ./plan { Plan }
import ./problem { Problem }
import ./restatement { Restatement }
import ./results { Figures }
import ./statements { Statement }
import ./tenures { Posting, Tenure, postings }
import ./units { Money }

pub fn restate(
  plan: Plan,
  original: [Figures],
  restated: [Figures],
  tenures: [Tenure],
  today: Date,
) -> List<Statement> {
  claim if succeeds {
    results = Restatement(original, restated, plan.terms.rank_by)
    every statement in result {
      statement.is_under(plan, today)
        and every award in statement.awards { follows_the_plan(award, plan, results) }
    }
  }

  results = Restatement(original, restated, plan.terms.rank_by)
  awards = recalculate_all(plan, results, tenures, today)
  refuse_overflow(awards)

  var statements = List<Statement>()
  for manager, own in awards.group_by(award => award.posting.manager) {
    invariant every statement in statements {
      statement.is_under(plan, today)
        and every award in statement.awards { follows_the_plan(award, plan, results) }
    }

    prove every award in own { awards.has(award) }
    prove every award in own { follows_the_plan(award, plan, results) }
    next = Statement(manager, own, plan, today)
    prove every award in next.awards { follows_the_plan(award, plan, results) }
    statements.push(next)
  }

  statements
}

fn recalculate_all(
  plan: Plan,
  results: Restatement,
  tenures: [Tenure],
  today: Date,
) -> List<Award> {
  claim if succeeds {
    every award in result { follows_the_plan(award, plan, results) }
  }

  years = Set.of(results.original.hotels.map(row => row.year))
  refuse_years_outside(plan, years, today)
  refuse_unknown_protected(plan, tenures)

  protected = Set.of(plan.protected)
  all_postings = postings(tenures, plan.first_year, today.year - 1)
  hotels_run = positions_by_manager(all_postings, results)
  var awards = List<Award>()
  for posting in all_postings {
    invariant every award in awards { follows_the_plan(award, plan, results) }

    if results.position(posting.hotel, posting.year) is some(at) {
      own_hotels: Set<Int>? = if protected.has(posting.manager) {
        hotels_run[(posting.manager, posting.year)]
      } else {
        none
      }

      awards.push(recalculate(plan.terms, results, at, posting, own_hotels))
    } else if years.has(posting.year) {
      fail Problem.missing_results(:original, posting.hotel, posting.year)
    } else if plan.is_partly_paid(posting.year, today) {
      // Without this year's unpaid portions, cash could be reclaimed too soon.
      fail Problem.missing_year(posting.year)
    }
  }

  awards
}

// Where the results have the hotels that each manager ran in each year.
fn positions_by_manager(all: [Posting], results: Restatement) -> Map<(Text, Year), Set<Int>> {
  var positions = Map<(Text, Year), Set<Int>>()
  for posting in all {
    at = results.position(posting.hotel, posting.year) else continue
    positions.get_or_insert((posting.manager, posting.year), Set()).add(at)
  }

  positions
}

spec fn follows_the_plan(award: Award, plan: Plan, results: Restatement) -> Bool {
  award.is_protected() == plan.protected.has(award.posting.manager)
    and award.is_ranked_by(results)
    and award.keeps_protection()
    and award.keeps_hurdles(plan.terms)
}

fn refuse_years_outside(plan: Plan, years: Set<Year>, today: Date) {
  for year in years {
    if year < plan.first_year { fail Problem.year_before_plan(year) }
    if year >= today.year { fail Problem.year_not_over(year, today) }
  }
}

// A misspelled name would silently leave someone unprotected.
fn refuse_unknown_protected(plan: Plan, tenures: [Tenure]) {
  managers = Set.of(tenures.map(tenure => tenure.manager))
  if plan.protected.first_where(name => not managers.has(name)) is some(unknown) {
    fail Problem.unknown_protected_manager(unknown)
  }
}

// Every total in a statement, or across them, is no larger than this one.
fn refuse_overflow(awards: [Award]) {
  var total: Money = 0
  for award in awards {
    total = total.checked_add(max(award.original.total(), award.revised()))
      else fail Problem.total_too_large
  }
}
