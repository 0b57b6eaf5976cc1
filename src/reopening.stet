// Checks that the inputs fit together, recalculates every award, and settles with each manager.

part proofs/reopening

import time { Date, Year }
import ./awards { Award, alternative_at, cents_due_at, cents_in, cents_together, recalculate }
import ./courses { Course }
import ./matched_results {
  MatchedResults, are_comparable, are_lined_up, one_is_corrected, rank_among_mix,
  some_are_corrected,
}
import ./mistakes
import ./plan { Plan }
import ./problem { Problem }
import ./ranking { Standings }
import ./results { Figures, has_no_repeats }
import ./rules { Inputs }
import ./schedule { is_past_calendar }
import ./spellings { refuse_lookalikes }
import ./statements { Statement }
import ./tenures { Posting, Tenure, has_every_posting, key_of, postings, ran }
import ./units { Money }

// The earlier restatements have to have been checked, and be in order of day.
pub fn restate(
  plan: Plan,
  original: [Figures],
  restated: [Figures],
  tenures: [Tenure],
  today: Date,
  earlier: [results.EarlierRestatement] = [],
) -> List<Statement> {
  spec inputs = Inputs { plan, original, restated, tenures, today, earlier }
  claim if succeeds {
    rules.are_statements_for(result, inputs) and mistakes.fit_together(inputs)
  }

  claim if succeeds {
    every statement in result { rules.lists_uncounted_years(statement, inputs) }
  }

  claim if succeeds { mistakes.spell_each_name_one_way(inputs) }
  claim if fails problem {
    mistakes.is_todays_mistake(problem, inputs) and problem is not :renamed_group(_, _, _)
  }

  // This comes first, since "Zoë has no tenure" would puzzle someone who can see that she has one.
  refuse_second_spellings(plan, original + restated + earlier.flat_map(one => one.results), tenures)
  Recalculation { awards, uncounted_years } =
    recalculate_all(plan, original, restated, tenures, today, earlier)
  refuse_overflow(awards)

  // This loop took 30% more memory on a large input when it was a function of its own.
  spec all = awards
  days = earlier.map(restatement => restatement.day)
  var statements = List<Statement>()
  for manager, own in awards.group_by(award => award.posting.manager) {
    prove every award in own { all.has(award) }
    proof awarded_years_were_worked(own, inputs)
    uncounted = uncounted_years.get(manager) else []
    statements.push(Statement(manager, own, uncounted, plan, days, today))
  }

  prove rules.are_one_each(statements)

  prove every statement in statements { rules.is_sound(statement, inputs) } by {
    own_awards_are_sound(statement, all, inputs)
  }

  proof gathering_loses_nothing(statements, all, inputs)
  statements
}

// Everyone's awards, and the uncounted years of each manager who has any.
data Recalculation { awards: List<Award>, uncounted_years: Map<Text, List<Year>> }

fn recalculate_all(
  plan: Plan,
  original: [Figures],
  restated: [Figures],
  tenures: [Tenure],
  today: Date,
  earlier: [results.EarlierRestatement],
) -> Recalculation {
  spec inputs = Inputs { plan, original, restated, tenures, today, earlier }
  claim if succeeds {
    every award in result.awards { rules.is_right(award, inputs) }
  }

  claim if succeeds { rules.are_in_order(result.awards) }
  claim if succeeds { has_every_award(result.awards, inputs) }
  claim if succeeds { has_uncounted_years(result.uncounted_years, inputs) }
  claim if succeeds { has_no_repeats(original) and has_no_repeats(restated) }
  claim if succeeds { mistakes.fit_together(inputs) }
  claim if fails problem {
    mistakes.is_todays_mistake(problem, inputs) and problem is not :renamed_group(_, _, _)
  }

  results = MatchedResults(original, restated, plan.terms.rank_by, earlier)
  years = Set.of(original.map(row => row.year))
  refuse_years_outside(plan, years, today)
  refuse_unknown_protected(plan, tenures)

  protected = Set.of(plan.protected)
  all_postings = postings(tenures, plan.first_year, today.year - 1)
  hotels_run = positions_by_manager(all_postings, results)
  var awards = List<Award>(), uncounted_years = Map<Text, List<Year>>()
  for done, posting in all_postings {
    invariant every award in awards { rules.is_right(award, inputs) }
    invariant every award in awards { all_postings[..done].has(award.posting) }
    invariant rules.are_in_order(awards)
    invariant are_awarded(all_postings[..done], awards, inputs)
    invariant are_noted(all_postings[..done], uncounted_years, inputs)

    spec noted = uncounted_years
    if results.position(posting.hotel, posting.year) is some(at) {
      own_hotels: Set<Int>? = if protected.has(posting.manager) {
        hotels_run[(posting.manager, posting.year)]
      } else {
        none
      }

      prove if own_hotels is some(own) { are_own_hotels(own, posting, results, tenures) } by {
        if own_hotels is some(own) {
          own_hotels_are_found(own, posting, results, all_postings, inputs)
        }
      }

      award = recalculate(plan.terms, results, at, posting, own_hotels)
      proof recalculation_is_right(award, results, at, own_hotels, inputs)
      awards.push(award)
    } else if years.has(posting.year) {
      prove are_lined_up(original, results.restated.hotels)
      fail Problem.missing_results(:original, posting.hotel, posting.year)
    } else {
      match absence_of(posting.year, plan, years, today) {
        // Without this year's unpaid portions, cash could be reclaimed too soon.
        :still_owed => fail Problem.missing_year(posting.year)
        :uncounted => uncounted_years.get_or_insert(posting.manager, []).push_unique(posting.year)
        :paid_in_full => {}
      }
    }

    proof one_more_is_noted(all_postings, done, noted, uncounted_years, inputs)
  }

  proof postings_cover_tenures(all_postings, awards, inputs)
  proof postings_give_uncounted_years(all_postings, uncounted_years, inputs)
  Recalculation { awards, uncounted_years }
}

// What it means that the results leave out a year.
type Absence = uncounted | still_owed | paid_in_full

// Years are awarded in order, so a later year's results show that an unpaid one is owed.
fn absence_of(year: Year, plan: Plan, years: Set<Year>, today: Date) -> Absence {
  spec was_awarded = plan.has_begun_paying(year, today) or any listed in years { listed > year }
  claim if succeeds { (result != :uncounted) == was_awarded }
  claim if succeeds {
    (result != :paid_in_full) == plan.has_more_to_pay(year, today)
  }

  claim if fails problem { is_past_calendar(problem, plan.schedule, year) }

  match plan.progress(year, today) {
    :unpaid => if years.any(listed => listed > year) { :still_owed } else { :uncounted }
    :partly_paid => :still_owed
    :paid => :paid_in_full
  }
}

// Where the results have the hotels that each manager ran in each year.
fn positions_by_manager(all: [Posting], results: MatchedResults) -> Map<(Text, Year), Set<Int>> {
  claim every key: (Text, Year) { are_positions(result.get(key), key, all, results) }

  var positions = Map<(Text, Year), Set<Int>>()
  for done, posting in all {
    invariant every key: (Text, Year) {
      are_positions(positions.get(key), key, all[..done], results)
    }

    at = results.position(posting.hotel, posting.year) else continue
    positions.get_or_insert((posting.manager, posting.year), Set()).add(at)
  }

  positions
}

fn refuse_second_spellings(plan: Plan, rows: [Figures], tenures: [Tenure]) {
  refuse_lookalikes(tenures.map(tenure => tenure.manager) + plan.protected)
  refuse_lookalikes(rows.map(row => row.hotel) + tenures.map(tenure => tenure.hotel))
  refuse_lookalikes(rows.map(row => row.peer_group))
}

fn refuse_years_outside(plan: Plan, years: Set<Year>, today: Date) {
  claim succeeds == every year in years { plan.first_year <= year < today.year }
  claim if fails problem {
    match problem {
      :year_before_plan(year) => (any listed in years { listed == year }) and year < plan.first_year
      :year_not_over(year, day) =>
        (any listed in years { listed == year }) and year >= today.year and day == today
      else => false
    }
  }

  for year in years {
    if year < plan.first_year { fail Problem.year_before_plan(year) }
    if year >= today.year { fail Problem.year_not_over(year, today) }
  }
}

// A misspelled name would silently leave someone unprotected.
fn refuse_unknown_protected(plan: Plan, tenures: [Tenure]) {
  managers = Set.of(tenures.map(tenure => tenure.manager))
  if plan.protected.first_where(name => not managers.has(name)) is some(unknown) {
    fail Problem.unknown_protected_manager(unknown)
  }
}

// Every total in a statement, or across them, is no larger than one of these: each award as it was
// first made and all of its rises, either as they were or with only its manager's corrections.
fn refuse_overflow(awards: [Award]) {
  claim if fails problem { problem == :total_too_large }

  var total: Money = 0, own_only: Money = 0
  for award in awards {
    add_rises(edit total, award.course())
    if award.is_protected() { add_rises(edit own_only, award.own_course()) }
  }
}

fn add_rises(edit total: Money, course: Course) {
  total = total.checked_add(course.first) else fail Problem.total_too_large
  var before = course.first
  for amount in course.restated {
    total = total.checked_add(max(amount - before, 0)) else fail Problem.total_too_large
    before = amount
  }
}
