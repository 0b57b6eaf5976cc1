// What `restate` promises, in terms of only its arguments and the statements that it returns.

import time { Date, Year }
import ./awards { Award }
import ./matched_results
import ./plan { Plan }
import ./ranking { rank_among, rank_if_only }
import ./results { Figures, has_no_repeats }
import ./statements { Statement }
import ./tenures { Posting, Tenure, has_every_posting, key_of, ran }
import ./terms { best_of }

pub spec data Inputs {
  plan: Plan,
  original: List<Figures>,
  restated: List<Figures>,
  tenures: List<Tenure>,
  today: Date,
  earlier: List<results.EarlierRestatement>,  // In order of day.
}

pub spec fn Inputs.earlier_days(self) -> [Date] { @earlier.map(restatement => restatement.day) }

// The original results, and then the results as they stood after each earlier restatement.
pub spec fn Inputs.past(self) -> [[Figures]] { results.past_results(@original, @earlier) }

// The results as they stood before today.
pub spec fn Inputs.latest(self) -> [Figures] { @past()[@earlier.size] }

pub spec fn are_statements_for(statements: [Statement], inputs: Inputs) -> Bool {
  are_one_each(statements)
    and leave_nothing_out(statements, inputs)
    and (every statement in statements { is_sound(statement, inputs) })
    and has_no_repeats(inputs.original)
    and has_no_repeats(inputs.restated)
}

// Nobody has two statements.
pub spec fn are_one_each(statements: [Statement]) -> Bool {
  statements.all_distinct(statement => statement.manager)
}

// It has only its manager's awards, once each and in order. Each is right, and is in the
// settlement.
pub spec fn is_sound(statement: Statement, inputs: Inputs) -> Bool {
  opaque
  statement.awards.size > 0
    and are_in_order(statement.awards)
    and statement.is_under(inputs.plan, inputs.earlier_days(), inputs.today)
    and every award in statement.awards {
      award.posting.manager == statement.manager and is_right(award, inputs)
    }
}

// By manager, year and hotel, with no two the same.
pub spec fn are_in_order(awards: [Award]) -> Bool {
  awards.strictly_sorted((a, b) => key_of(a.posting) < key_of(b.posting))
}

// Each year of each tenure has an award in its manager's statement, unless it may be left out.
pub spec fn leave_nothing_out(statements: [Statement], inputs: Inputs) -> Bool {
  every tenure in inputs.tenures {
    every year: Year {
      if tenure.reaches(year) and needs_awards(year, inputs) {
        any statement in statements {
          statement.manager == tenure.manager and has_award(statement.awards, tenure, year)
        }
      }
    }
  }
}

// The same of everyone's awards, before they're gathered into statements.
pub spec fn has_every_award(awards: [Award], inputs: Inputs) -> Bool {
  every tenure in inputs.tenures {
    every year: Year {
      if tenure.reaches(year) and needs_awards(year, inputs) { has_award(awards, tenure, year) }
    }
  }
}

// These are all the postings, in order, in the plan's years that are over.
pub spec fn are_postings_for(all: [Posting], inputs: Inputs) -> Bool {
  first = inputs.plan.first_year
  last = inputs.today.year - 1
  has_every_posting(all, inputs.tenures, first, last)
    and all.strictly_sorted((a, b) => key_of(a) < key_of(b))
    and every posting in all {
      posting.is_from(inputs.tenures) and first <= posting.year <= last
    }
}

pub spec fn are_years_of(years: Set<Year>, rows: [Figures]) -> Bool {
  every year: Year {
    years.has(year) == any row in rows { row.year == year }
  }
}

// The results have this year, or its bonuses have been awarded and haven't all been paid.
pub spec fn needs_awards(year: Int, inputs: Inputs) -> Bool {
  (any row in inputs.original { row.year == year })
    or (inputs.plan.first_year <= year < inputs.today.year
      and was_awarded(year, inputs)
      and inputs.plan.has_more_to_pay(year, inputs.today))
}

// Years are awarded in order, so either a payment or a later year's results show that this one was.
spec fn was_awarded(year: Int, inputs: Inputs) -> Bool {
  inputs.plan.has_begun_paying(year, inputs.today) or any row in inputs.original { row.year > year }
}

// It lists just the uncounted years in which its manager ran a hotel, once each and in order.
pub spec fn lists_uncounted_years(statement: Statement, inputs: Inputs) -> Bool {
  are_uncounted_years(statement.uncounted_years, statement.manager, inputs)
}

pub spec fn are_uncounted_years(years: [Year], manager: Str, inputs: Inputs) -> Bool {
  opaque
  years.strictly_sorted((a, b) => a < b) and every year: Year {
    years.has(year) == (is_uncounted(year, inputs) and was_in_post(manager, year, inputs))
  }
}

// The plan covers this year and it's over, but it isn't in the results and has had no payment.
pub spec fn is_uncounted(year: Int, inputs: Inputs) -> Bool {
  inputs.plan.first_year <= year < inputs.today.year
    and (every row in inputs.original { row.year != year })
    and not inputs.plan.has_begun_paying(year, inputs.today)
}

pub spec fn was_in_post(manager: Str, year: Int, inputs: Inputs) -> Bool {
  any tenure in inputs.tenures { tenure.manager == manager and tenure.reaches(year) }
}

pub spec fn has_award(awards: [Award], tenure: Tenure, year: Int) -> Bool {
  any award in awards { award.posting.is_for(tenure.manager, tenure.hotel, year) }
}

pub spec fn is_right(award: Award, inputs: Inputs) -> Bool {
  opaque
  award.posting.is_from(inputs.tenures)
    and has_own_figures(award, inputs)
    and has_right_ranks(award, inputs)
    and award.is_earned(inputs.plan.terms)
    and award.keeps_hurdles(inputs.plan.terms)
    and has_right_protection(award, inputs)
    and has_right_history(award, inputs)
    and if award.is_protected() { has_right_own_amounts(award, inputs) }
}

// Its figures are the rows that were given for its own hotel and year.
pub spec fn has_own_figures(award: Award, inputs: Inputs) -> Bool {
  posting = award.posting
  inputs.latest().has(award.original.figures)
    and inputs.restated.has(award.restated.figures)
    and award.original.figures.is_for(posting.hotel, posting.year)
    and award.restated.figures.is_for(posting.hotel, posting.year)
}

pub spec fn has_right_ranks(award: Award, inputs: Inputs) -> Bool {
  measure = inputs.plan.terms.rank_by
  award.original.rank == rank_among(inputs.latest(), award.original.figures, measure)
    and award.restated.rank == rank_among(inputs.restated, award.restated.figures, measure)
    and award.own_correction_only.rank
      == rank_alone(award.restated.figures, inputs.latest(), inputs.restated, inputs.plan)
}

pub spec fn has_right_protection(award: Award, inputs: Inputs) -> Bool {
  award.is_protected() == inputs.plan.protected.has(award.posting.manager)
    and award.revised_cents()
      == cents_due(award.posting, inputs.past(), inputs.restated, inputs.plan, inputs.tenures)
}

// It has what the original results gave, and what each earlier restatement gave by today's rules,
// from the first one that had its year.
pub spec fn has_right_history(award: Award, inputs: Inputs) -> Bool {
  opaque
  past = inputs.past()
  start = results.count_before_year(inputs.earlier, award.posting.year) + 1
  award.first.units == cents_on(award.posting, inputs.original, inputs.plan)
    and award.earlier.size == past.size - start
    and every step in start..past.size {
      award.earlier[step - start].units
        == cents_due(award.posting, past[..step], past[step], inputs.plan, inputs.tenures)
    }
}

// It has what each restatement would have given, if only its manager's hotels had been corrected.
pub spec fn has_right_own_amounts(award: Award, inputs: Inputs) -> Bool {
  opaque
  past = inputs.past()
  start = results.count_before_year(inputs.earlier, award.posting.year) + 1
  own = award.own_hotels_only
  own.revised.units == cents_if_own_only(award.posting, inputs.restated, inputs)
    and own.earlier.size == past.size - start
    and every step in start..past.size {
      own.earlier[step - start].units == cents_if_own_only(award.posting, past[step], inputs)
    }
}

// What the plan pays on the original results, with these rows for the hotels that the manager ran.
pub spec fn cents_if_own_only(posting: Posting, rows: [Figures], inputs: Inputs) -> Int {
  opaque
  hotel = row_for(posting, rows) else return 0
  rank = rank_together(hotel, posting.manager, inputs.original, rows, inputs.plan, inputs.tenures)
  inputs.plan.terms.cents_earned(posting.target, posting.days, hotel, rank)
}

// What a restatement to these results gives. A protected manager gets the best of the fully
// restated award and the alternatives from each of the past results. Anyone else gets the restated
// award.
pub spec fn cents_due(
  posting: Posting,
  past: [[Figures]],
  restated: [Figures],
  plan: Plan,
  tenures: [Tenure],
) -> Int {
  opaque
  full = cents_on(posting, restated, plan)
  if not plan.protected.has(posting.manager) { return full }
  max(full, best_of(past.map(base => alternative(posting, base, restated, plan, tenures))))
}

// What the plan pays on these results.
pub spec fn cents_on(posting: Posting, rows: [Figures], plan: Plan) -> Int {
  opaque
  hotel = row_for(posting, rows) else return 0
  plan.terms.cents_earned(
    posting.target,
    posting.days,
    hotel,
    rank_among(rows, hotel, plan.terms.rank_by),
  )
}

// The better of the awards for correcting only this hotel, and only the hotels that its manager
// ran.
pub spec fn alternative(
  posting: Posting,
  base: [Figures],
  restated: [Figures],
  plan: Plan,
  tenures: [Tenure],
) -> Int {
  opaque
  hotel = row_for(posting, restated) else return 0
  alone = rank_alone(hotel, base, restated, plan)
  together = rank_together(hotel, posting.manager, base, restated, plan, tenures)
  max(
    plan.terms.cents_earned(posting.target, posting.days, hotel, alone),
    plan.terms.cents_earned(posting.target, posting.days, hotel, together),
  )
}

pub spec fn row_for(posting: Posting, rows: [Figures]) -> Figures? {
  rows.first_where(row => row.is_for(posting.hotel, posting.year))
}

// A hotel's rank if it had been corrected, and no other had.
pub spec fn rank_alone(hotel: Figures, base: [Figures], restated: [Figures], plan: Plan) -> Int {
  rank_if_only(
    base,
    restated,
    row => row.is_for(hotel.hotel, hotel.year),
    hotel,
    plan.terms.rank_by,
  )
}

// A hotel's rank if only the hotels that this manager ran had been corrected.
pub spec fn rank_together(
  hotel: Figures,
  manager: Str,
  base: [Figures],
  restated: [Figures],
  plan: Plan,
  tenures: [Tenure],
) -> Int {
  rank_if_only(
    base,
    restated,
    row => ran(tenures, manager, row.hotel, row.year),
    hotel,
    plan.terms.rank_by,
  )
}
