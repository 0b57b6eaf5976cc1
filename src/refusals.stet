// Refuses inputs that have a mistake. Only the first that's found is reported, so a user sees the
// order of these checks. `accept` and `accept_one` have all of it.

import time { Date, Year }
import ./awards { Award }
import ./courses { Course }
import ./matched_results { MatchedResults, are_lined_up }
import ./mistakes
import ./peer_groups { refuse_renames }
import ./plan { Plan }
import ./problem { Problem }
import ./recalculation { have_rows, recalculate_all }
import ./results { EarlierRestatement, Figures, by_day, has_no_repeats }
import ./rules { Inputs }
import ./schedule { is_past_calendar, payments }
import ./spellings { refuse_lookalikes }
import ./tenures { Posting, Tenure, postings }
import ./units { Money }

// What the checks had to work out on the way, which is all that the statements need.
pub data Accepted {
  earlier_days: List<Date>,  // In order.
  years: Set<Year>,          // Those that the results have.
  postings: List<Posting>,
  awards: List<Award>,
}

pub spec fn Accepted.is_for(self, inputs: Inputs) -> Bool {
  @earlier_days == inputs.earlier_days()
    and rules.are_years_of(@years, inputs.original)
    and rules.are_postings_for(@postings, inputs)
    and rules.are_in_order(@awards)
    and rules.has_every_award(@awards, inputs)
    and (every award in @awards { rules.is_right(award, inputs) })
    and mistakes.fit_together(inputs)
    and has_no_repeats(inputs.original)
    and has_no_repeats(inputs.restated)
}

pub fn accept(
  plan: Plan,
  original: [Figures],
  restated: [Figures],
  tenures: [Tenure],
  today: Date,
  earlier: [EarlierRestatement],
) -> Accepted {
  spec inputs = Inputs { plan, original, restated, tenures, today, earlier: by_day(earlier) }
  claim if succeeds { result.is_for(inputs) and mistakes.earlier_ones_fit(inputs) }
  claim if succeeds { mistakes.spell_each_name_one_way(inputs) }
  claim if succeeds { mistakes.rename_no_group(original, inputs.earlier, restated) }
  claim if fails problem { mistakes.is_justified(problem, inputs) }

  in_order = by_day(earlier)
  for at, restatement in in_order {
    invariant mistakes.earlier_ones_fit(Inputs { ..inputs, earlier: in_order[..at] })

    if restatement.day >= today {
      fail Problem.earlier_not_before_today(restatement.day, today)
    }

    if at > 0 { refuse_if_not_next(in_order[at - 1], restatement) }
    refuse_as_on_its_day(plan, original, tenures, restatement)
  }

  accepted = accept_one(plan, original, restated, tenures, today, in_order)

  // This comes last, since a slip in capitals or a missing row has a more helpful message.
  refuse_renames(original, in_order, restated)
  accepted
}

// Checks one restatement, which is made on `day`. The `earlier` ones have to have been checked, and
// be in order.
fn accept_one(
  plan: Plan,
  original: [Figures],
  restated: [Figures],
  tenures: [Tenure],
  day: Date,
  earlier: [EarlierRestatement],
) -> Accepted {
  spec inputs = Inputs { plan, original, restated, tenures, today: day, earlier }
  claim if succeeds { result.is_for(inputs) and mistakes.is_acceptable(inputs) }
  claim if succeeds { mistakes.spell_each_name_one_way(inputs) }
  claim if fails problem { mistakes.is_own_mistake(problem, inputs) }

  // This comes first, since "Zoë has no tenure" would puzzle someone who can see that she has one.
  refuse_second_spellings(plan, original + restated + earlier.flat_map(one => one.results), tenures)

  // This refuses a row that's repeated, or that's in only one set of results.
  results = MatchedResults(original, restated, plan.terms.rank_by, earlier)
  years = Set.of(original.map(row => row.year))
  refuse_years_outside(plan, years, day)
  refuse_unknown_protected(plan, tenures)

  // This refuses tenures that overlap.
  all_postings = postings(tenures, plan.first_year, day.year - 1)
  refuse_missing_rows(all_postings, results, years, plan, day, proof_only(inputs))

  awards = recalculate_all(all_postings, results, plan, proof_only(inputs))
  refuse_overflow(awards)
  proof mistakes.awarded_years_were_worked(awards, inputs)
  refuse_payments_after_9999(awards, plan)

  proof mistakes.awards_show_acceptance(awards, inputs)
  Accepted { earlier_days: earlier.map(one => one.day), years, postings: all_postings, awards }
}

fn refuse_if_not_next(before: results.EarlierRestatement, next: results.EarlierRestatement) {
  if next.day == before.day { fail Problem.earlier_on_same_day(next.day) }
  if year_not_in(next.results, before.results) is some(year) {
    fail Problem.earlier_lacks_year(next.day, year)
  }
}

fn refuse_as_on_its_day(
  plan: Plan,
  original: [Figures],
  tenures: [Tenure],
  restatement: results.EarlierRestatement,
) {
  spec inputs = Inputs {
    plan,
    original,
    restated: [],
    tenures,
    today: restatement.day,
    earlier: [restatement],
  }

  spec then = mistakes.on_its_day(restatement, inputs)
  claim if succeeds {
    mistakes.is_acceptable(then) and every row in restatement.results {
      any other in original { other.year == row.year }
    }
  }

  claim if fails problem {
    match problem {
      :earlier_has_extra_year(day, year) => day == restatement.day
        and restatement.has_year(year)
        and every row in original { row.year != year }
      :earlier_refused(day, cause) =>
        day == restatement.day and mistakes.is_own_mistake(cause, then)
      else => false
    }
  }

  results.EarlierRestatement { day, results } = restatement
  if year_not_in(original, results) is some(year) { fail Problem.earlier_has_extra_year(day, year) }

  years = Set.of(results.map(row => row.year))
  awarded = original.filter(row => years.has(row.year))
  prove awarded == then.original

  // The awards aren't needed here, but only working them out shows whether they were too large.
  _ = accept_one(plan, awarded, results, tenures, day, []) catch problem {
    fail Problem.earlier_refused(day, problem)
  }
}

// A year that `wanted` has and `rows` doesn't.
fn year_not_in(rows: [Figures], wanted: [Figures]) -> Int? {
  years = Set.of(rows.map(row => row.year))
  wanted.first_where(row => not years.has(row.year))?.year
}

fn refuse_second_spellings(plan: Plan, rows: [Figures], tenures: [Tenure]) {
  refuse_lookalikes(tenures.map(tenure => tenure.manager) + plan.protected)
  refuse_lookalikes(rows.map(row => row.hotel) + tenures.map(tenure => tenure.hotel))
  refuse_lookalikes(rows.map(row => row.peer_group))
}

fn refuse_years_outside(plan: Plan, years: Set<Year>, today: Date) {
  claim succeeds == every year in years { plan.first_year <= year < today.year }
  claim if fails problem {
    match problem {
      :year_before_plan(year) => (any listed in years { listed == year }) and year < plan.first_year
      :year_not_over(year, day) =>
        (any listed in years { listed == year }) and year >= today.year and day == today
      else => false
    }
  }

  for year in years {
    if year < plan.first_year { fail Problem.year_before_plan(year) }
    if year >= today.year { fail Problem.year_not_over(year, today) }
  }
}

// A misspelled name would silently leave someone unprotected.
fn refuse_unknown_protected(plan: Plan, tenures: [Tenure]) {
  managers = Set.of(tenures.map(tenure => tenure.manager))
  if plan.protected.first_where(name => not managers.has(name)) is some(unknown) {
    fail Problem.unknown_protected_manager(unknown)
  }
}

// Every hotel that had a manager needs a row in each of the results' years. A whole year can be
// left out only if it has been paid in full, or hasn't been awarded.
fn refuse_missing_rows(
  all: [Posting],
  results: MatchedResults,
  years: Set<Year>,
  plan: Plan,
  today: Date,
  inputs: ProofOnly<Inputs>,
) {
  proved require plan == inputs.plan and today == inputs.today
  proved require rules.are_postings_for(all, inputs) and rules.are_years_of(years, inputs.original)
  proved require are_lined_up(inputs.original, results.restated.hotels)

  claim if succeeds { have_rows(all, results, inputs) }
  claim if fails problem { mistakes.is_own_mistake(problem, inputs) }

  for done, posting in all {
    invariant have_rows(all[..done], results, inputs)

    if results.position(posting.hotel, posting.year) is not none { continue }
    if years.has(posting.year) {
      fail Problem.missing_results(:original, posting.hotel, posting.year)
    }

    // Without this year's unpaid portions, cash could be reclaimed too soon.
    if is_still_owed(posting.year, plan, years, today) { fail Problem.missing_year(posting.year) }
    prove (any listed in years { listed > posting.year })
      == any row in inputs.original { row.year > posting.year }
    prove not rules.needs_awards(posting.year, inputs)
  }
}

// Years are awarded in order, so a later year's results show that an unpaid one is owed.
fn is_still_owed(year: Year, plan: Plan, years: Set<Year>, today: Date) -> Bool {
  spec was_awarded = plan.has_begun_paying(year, today) or any listed in years { listed > year }
  claim if succeeds {
    result == (was_awarded and plan.has_more_to_pay(year, today))
  }

  claim if fails problem { is_past_calendar(problem, plan.schedule, year) }

  match plan.progress(year, today) {
    :unpaid => years.any(listed => listed > year)
    :partly_paid => true
    :paid => false
  }
}

// Every total in a statement, or across them, is no larger than one of these: each award as it was
// first made and all of its rises, either as they were or with only its manager's corrections.
fn refuse_overflow(awards: [Award]) {
  claim if fails problem { problem == :total_too_large }

  var total: Money = 0, own_only: Money = 0
  for award in awards {
    add_rises(edit total, award.course())
    if award.is_protected() { add_rises(edit own_only, award.own_course()) }
  }
}

fn add_rises(edit total: Money, course: Course) {
  total = total.checked_add(course.first) else fail Problem.total_too_large
  var before = course.first
  for amount in course.restated {
    total = total.checked_add(max(amount - before, 0)) else fail Problem.total_too_large
    before = amount
  }
}

fn refuse_payments_after_9999(awards: [Award], plan: Plan) {
  claim if fails problem {
    any award in awards { is_past_calendar(problem, plan.schedule, award.posting.year) }
  }

  for year in Set.of(awards.map(award => award.posting.year)) {
    _ = payments(plan.schedule, year, 0)
  }
}
