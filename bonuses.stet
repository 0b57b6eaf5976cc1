// Reopens hotel managers' bonuses when results are restated. This module is the library's whole
// interface. It reads no files and no clock.
//
//     statements = bonuses.restate(plan, original, restated, tenures, today)
//     for statement in statements { Console.print(bonuses.explain(statement)) }

pub module

import csv
import json
import time { Date }
import ./src/accounts
import ./src/awards
import ./src/explain as wording
import ./src/harms
import ./src/mistakes
import ./src/notice
import ./src/plan as plans
import ./src/problem
import ./src/refusals
import ./src/reopening
import ./src/results { by_day }
import ./src/rows
import ./src/rules
import ./src/schedule
import ./src/settlement
import ./src/statements
import ./src/tenures as staffing
import ./src/terms
import ./src/units

// Returns a statement for every manager who has an award in the results' years, in order of name.
// `today` is the day on which the restatement takes effect. A statement shows the change since the
// latest of the `earlier` restatements, which may be in any order.
pub fn restate(
  plan: Plan,
  original: [Figures],
  restated: [Figures],
  tenures: [Tenure],
  today: Date,
  earlier: [EarlierRestatement] = [],
) -> List<Statement> fails Problem {
  spec inputs = rules.Inputs { plan, original, restated, tenures, today, earlier: by_day(earlier) }

  // Each manager has one statement, which settles all of their awards and nobody else's.
  claim if succeeds { rules.are_statements_for(result, inputs) }
  claim if succeeds {
    every statement in result { rules.lists_uncounted_years(statement, inputs) }
  }

  // It only refuses a mistake that the inputs really have, or a total that's too large.
  claim if succeeds {
    mistakes.fit_together(inputs) and mistakes.earlier_ones_fit(inputs)
  }

  claim if succeeds { mistakes.spell_each_name_one_way(inputs) }
  claim if succeeds { mistakes.rename_no_group(original, inputs.earlier, restated) }
  claim if fails problem { mistakes.is_justified(problem, inputs) }

  // The statements do none of the harms that NOTES.md rules out.
  claim if succeeds { harms.ties_rank_equally(result, inputs) }
  claim if succeeds {
    every statement in result {
      harms.asks_only_for_recent_cash(statement, inputs)
        and harms.asks_for_cash_last(statement, inputs)
        and harms.spares_the_protected(statement, inputs)
        and harms.accounts_for_every_cent(statement)
        and harms.pays_nothing_for_missed_hurdles(statement, inputs)
        and harms.hides_no_year(statement, inputs)
        and harms.counts_nothing_twice(statement)
        and harms.changes_nothing_if_repeated(statement, inputs)
        and harms.gives_fair_notice(statement, inputs)
        and harms.recovers_what_is_spared(statement, inputs)
    }
  }

  accepted = refusals.accept(plan, original, restated, tenures, today, earlier)
  found = reopening.reopen(accepted, plan, today, proof_only(inputs))
  proof harms.none_is_done(found, inputs)
  found
}

// A protected manager repays no more, and has no less to come, than if only the hotels that they
// ran had been corrected since the last restatement.
pub proof fn others_corrections_cost_the_protected_nothing(
  plan: Plan,
  original: [Figures],
  restated: [Figures],
  own_only: [Figures],
  tenures: [Tenure],
  today: Date,
  earlier: [EarlierRestatement],
  alone: Statement,
  together: Statement,
) {
  spec all = rules.Inputs { plan, original, restated, tenures, today, earlier: by_day(earlier) }

  require alone.manager == together.manager and plan.protected.has(alone.manager)
  require is_permutation(own_only, harms.own_corrections_only(alone.manager, all))
  require restate(plan, original, own_only, tenures, today, earlier) returns found
    and found.has(alone)
  require restate(plan, original, restated, tenures, today, earlier) returns found
    and found.has(together)

  claim harms.is_no_worse_off(alone, together)

  own = rules.Inputs { ..all, restated: own_only }
  if restate(plan, original, own_only, tenures, today, earlier) returns for_own
      and restate(plan, original, restated, tenures, today, earlier) returns for_all {
    harms.others_corrections_cost_nothing(own, all, for_own, for_all, alone, together)
  }
}

// Over any number of restatements, a protected manager ends with at least what they'd have,
// unprotected, if those restatements had corrected only the hotels that they ran.
pub proof fn the_protected_never_end_with_less(
  plan: Plan,
  original: [Figures],
  restated: [Figures],
  own_restated: [Figures],
  tenures: [Tenure],
  today: Date,
  earlier: [EarlierRestatement],
  own_earlier: [EarlierRestatement],
  alone: Statement,
  together: Statement,
) {
  spec unprotected = Plan { ..plan, protected: [] }
  spec all = rules.Inputs { plan, original, restated, tenures, today, earlier: by_day(earlier) }
  spec own = rules.Inputs {
    ..all,
    plan: unprotected,
    restated: own_restated,
    earlier: by_day(own_earlier),
  }

  require alone.manager == together.manager and plan.protected.has(alone.manager)
  require harms.is_own_series(own, all, alone.manager)
  require restate(unprotected, original, own_restated, tenures, today, own_earlier) returns found
    and found.has(alone)
  require restate(plan, original, restated, tenures, today, earlier) returns found
    and found.has(together)

  claim harms.cents_kept(together) >= harms.cents_kept(alone)

  // Protection writes off no more than that takes.
  claim together.settlement.for_protection == 0
    or harms.cents_kept(together) == harms.cents_kept(alone)

  if restate(unprotected, original, own_restated, tenures, today, own_earlier) returns for_own
      and restate(plan, original, restated, tenures, today, earlier) returns for_all {
    harms.guarantee_is_own_series(own, all, for_own, for_all, alone, together)
  }
}

// A manager's awards, before and after, are the same whatever notice the plan gives.
pub proof fn notice_changes_no_award(
  plan: Plan,
  notice_days: NoticeDays,
  original: [Figures],
  restated: [Figures],
  tenures: [Tenure],
  today: Date,
  earlier: [EarlierRestatement],
  one: Statement,
  other: Statement,
) {
  spec changed = Plan { ..plan, notice_days }

  require one.manager == other.manager
  require restate(plan, original, restated, tenures, today, earlier) returns found
    and found.has(one)
  require restate(changed, original, restated, tenures, today, earlier) returns found
    and found.has(other)

  claim harms.have_same_awards(one, other)

  a = rules.Inputs { plan, original, restated, tenures, today, earlier: by_day(earlier) }
  if restate(plan, original, restated, tenures, today, earlier) returns for_a
      and restate(changed, original, restated, tenures, today, earlier) returns for_b {
    harms.awards_ignore_notice(a, rules.Inputs { ..a, plan: changed }, for_a, for_b, one, other)
  }
}

// Says what changed in each of a manager's awards and why, and how the difference is settled.
pub fn explain(statement: Statement) -> Text { wording.explain(statement) }

// An unknown name is refused, since a misspelled hurdle would otherwise be no hurdle at all.
pub fn read_plan(text: Str) -> Plan fails json.Error { json.decode_strict<Plan>(text) }

pub fn read_results(text: Str) -> List<Figures> fails csv.ParseError | csv.RecordError {
  rows.read<Figures>(text, numbers: ["year", "profit", "budget", "guest_score"])
}

pub fn read_tenures(text: Str) -> List<Tenure> fails csv.ParseError | csv.RecordError {
  rows.read<Tenure>(text, numbers: ["target_bonus"])
}

// The plan.
pub type Plan = plans.Plan
pub type Terms = terms.Terms
pub type Hurdles = terms.Hurdles
pub type ProfitBand = terms.ProfitBand
pub type GuestBand = terms.GuestBand
pub type RankBand = terms.RankBand
pub type Measure = results.Measure
pub type Schedule = schedule.Schedule
pub type Instalment = schedule.Instalment

// The results, and who ran each hotel when.
pub type Figures = results.Figures
pub type EarlierRestatement = results.EarlierRestatement
pub type Tenure = staffing.Tenure

// What comes back.
pub type Statement = statements.Statement
pub type Award = awards.Award
pub type Amounts = awards.Amounts
pub type Posting = staffing.Posting
pub type Assessment = awards.Assessment
pub type Hurdle = terms.Hurdle
pub type Account = accounts.Account
pub type Moved = accounts.Moved
pub type Payment = schedule.Payment
pub type Portion = accounts.Portion
pub type Settlement = settlement.Settlement
pub type Problem = problem.Problem
pub type ResultSet = problem.ResultSet

// Names and numbers.
pub type Name = units.Name
pub type Money = units.Money
pub type Percent = units.Percent
pub type GuestScore = units.GuestScore
pub type Profit = results.Profit
pub type Budget = results.Budget
pub type Target = staffing.Target
pub type Rate = terms.Rate
pub type Place = terms.Place
pub type Days = terms.Days
pub type Share = schedule.Share
pub type Months = schedule.Months
pub type NoticeDays = notice.NoticeDays
