// Checks that the inputs fit together, recalculates every award, and settles with each manager.

part proofs/reopening

import time { Date, Year }
import ./awards { Award }
import ./courses { Course }
import ./matched_results { MatchedResults, are_lined_up }
import ./mistakes
import ./plan { Plan }
import ./problem { Problem }
import ./recalculation { have_rows, recalculate_all }
import ./results { EarlierRestatement, Figures }
import ./rules { Inputs }
import ./schedule { is_past_calendar }
import ./spellings { refuse_lookalikes }
import ./statements { Statement }
import ./tenures { Posting, Tenure, postings }
import ./uncounted_years { find_uncounted_years }
import ./units { Money }

// The earlier restatements have to have been checked, and be in order of day.
pub fn restate(
  plan: Plan,
  original: [Figures],
  restated: [Figures],
  tenures: [Tenure],
  today: Date,
  earlier: [results.EarlierRestatement] = [],
) -> List<Statement> {
  spec inputs = Inputs { plan, original, restated, tenures, today, earlier }
  claim if succeeds {
    rules.are_statements_for(result, inputs) and mistakes.fit_together(inputs)
  }

  claim if succeeds {
    every statement in result { rules.lists_uncounted_years(statement, inputs) }
  }

  claim if succeeds { mistakes.spell_each_name_one_way(inputs) }
  claim if fails problem { mistakes.is_own_mistake(problem, inputs) }

  // This comes first, since "Zoë has no tenure" would puzzle someone who can see that she has one.
  refuse_second_spellings(plan, original + restated + earlier.flat_map(one => one.results), tenures)
  results = MatchedResults(original, restated, plan.terms.rank_by, earlier)
  years = Set.of(original.map(row => row.year))
  refuse_years_outside(plan, years, today)
  refuse_unknown_protected(plan, tenures)
  all_postings = postings(tenures, plan.first_year, today.year - 1)
  refuse_missing_rows(all_postings, results, years, plan, today, proof_only(inputs))
  awards = recalculate_all(all_postings, results, plan, proof_only(inputs))
  refuse_overflow(awards)
  by_manager = find_uncounted_years(all_postings, years, plan, today, proof_only(inputs))

  // This loop took 30% more memory on a large input when it was a function of its own.
  spec all = awards
  days = earlier.map(restatement => restatement.day)
  var statements = List<Statement>()
  for manager, own in awards.group_by(award => award.posting.manager) {
    prove every award in own { all.has(award) }
    proof awarded_years_were_worked(own, inputs)
    uncounted = by_manager.get(manager) else []
    statements.push(Statement(manager, own, uncounted, plan, days, today))
  }

  prove rules.are_one_each(statements)

  prove every statement in statements { rules.is_sound(statement, inputs) } by {
    own_awards_are_sound(statement, all, inputs)
  }

  proof gathering_loses_nothing(statements, all, inputs)
  statements
}

// Every hotel that had a manager needs a row in each of the results' years. A whole year can be
// left out only if it has been paid in full, or hasn't been awarded.
fn refuse_missing_rows(
  all: [Posting],
  results: MatchedResults,
  years: Set<Year>,
  plan: Plan,
  today: Date,
  inputs: ProofOnly<Inputs>,
) {
  proved require plan == inputs.plan and today == inputs.today
  proved require rules.are_postings_for(all, inputs) and rules.are_years_of(years, inputs.original)
  proved require are_lined_up(inputs.original, results.restated.hotels)

  claim if succeeds { have_rows(all, results, inputs) }
  claim if fails problem { mistakes.is_own_mistake(problem, inputs) }

  for done, posting in all {
    invariant have_rows(all[..done], results, inputs)

    if results.position(posting.hotel, posting.year) is not none { continue }
    if years.has(posting.year) {
      fail Problem.missing_results(:original, posting.hotel, posting.year)
    }

    // Without this year's unpaid portions, cash could be reclaimed too soon.
    if is_still_owed(posting.year, plan, years, today) { fail Problem.missing_year(posting.year) }
  }
}

// Years are awarded in order, so a later year's results show that an unpaid one is owed.
fn is_still_owed(year: Year, plan: Plan, years: Set<Year>, today: Date) -> Bool {
  spec was_awarded = plan.has_begun_paying(year, today) or any listed in years { listed > year }
  claim if succeeds {
    result == (was_awarded and plan.has_more_to_pay(year, today))
  }

  claim if fails problem { is_past_calendar(problem, plan.schedule, year) }

  match plan.progress(year, today) {
    :unpaid => years.any(listed => listed > year)
    :partly_paid => true
    :paid => false
  }
}

fn refuse_second_spellings(plan: Plan, rows: [Figures], tenures: [Tenure]) {
  refuse_lookalikes(tenures.map(tenure => tenure.manager) + plan.protected)
  refuse_lookalikes(rows.map(row => row.hotel) + tenures.map(tenure => tenure.hotel))
  refuse_lookalikes(rows.map(row => row.peer_group))
}

fn refuse_years_outside(plan: Plan, years: Set<Year>, today: Date) {
  claim succeeds == every year in years { plan.first_year <= year < today.year }
  claim if fails problem {
    match problem {
      :year_before_plan(year) => (any listed in years { listed == year }) and year < plan.first_year
      :year_not_over(year, day) =>
        (any listed in years { listed == year }) and year >= today.year and day == today
      else => false
    }
  }

  for year in years {
    if year < plan.first_year { fail Problem.year_before_plan(year) }
    if year >= today.year { fail Problem.year_not_over(year, today) }
  }
}

// A misspelled name would silently leave someone unprotected.
fn refuse_unknown_protected(plan: Plan, tenures: [Tenure]) {
  managers = Set.of(tenures.map(tenure => tenure.manager))
  if plan.protected.first_where(name => not managers.has(name)) is some(unknown) {
    fail Problem.unknown_protected_manager(unknown)
  }
}

// Every total in a statement, or across them, is no larger than one of these: each award as it was
// first made and all of its rises, either as they were or with only its manager's corrections.
fn refuse_overflow(awards: [Award]) {
  claim if fails problem { problem == :total_too_large }

  var total: Money = 0, own_only: Money = 0
  for award in awards {
    add_rises(edit total, award.course())
    if award.is_protected() { add_rises(edit own_only, award.own_course()) }
  }
}

fn add_rises(edit total: Money, course: Course) {
  total = total.checked_add(course.first) else fail Problem.total_too_large
  var before = course.first
  for amount in course.restated {
    total = total.checked_add(max(amount - before, 0)) else fail Problem.total_too_large
    before = amount
  }
}
