// The harms that NOTES.md rules out, each worded from the manager's side.

part proofs/harms, proofs/notice, proofs/protection, proofs/repeats, proofs/series

import time { Date, Year }
import ./accounts { Account, lists_payments_to_come, recent_cash, still_to_pay, was_to_pay }
import ./awards { Assessment, Award }
import ./courses { Course }
import ./matched_results { are_lined_up, have_same_hotels, same_rows_are_a_permutation }
import ./plan { Plan }
import ./ranking { is_ahead, rank_among }
import ./results { Figures, Measure, has_no_repeats }
import ./rules {
  Inputs, alternative, are_statements_for, cents_due, cents_if_own_only, cents_on, has_own_figures,
  has_right_history, has_right_own_amounts, has_right_ranks, is_right, is_sound, rank_alone,
  rank_together, row_for,
}
import ./series { carry_out, cents_beyond_original, start_from_ledger }
import ./settlement {
  has_each_portion, higher_awards_cost_nothing, higher_awards_never_cost_more,
  same_awards_change_nothing,
}
import ./statements { Statement, courses_of, guarantees_of }
import ./tenures { Posting, Tenure, key_of, ran }
import ./units { Money }

// Rule 1. Peers with equal results have equal rank, both before and after the restatement.
pub spec fn ties_rank_equally(statements: [Statement], inputs: Inputs) -> Bool {
  measure = inputs.plan.terms.rank_by
  all = statements.flat_map(statement => statement.awards)
  every a in all {
    every b in all {
      rank_equally_if_tied(a.original, b.original, measure)
        and rank_equally_if_tied(a.restated, b.restated, measure)
    }
  }
}

spec fn rank_equally_if_tied(a: Assessment, b: Assessment, measure: Measure) -> Bool {
  if are_tied(a.figures, b.figures, measure) { a.rank == b.rank }
}

spec fn are_tied(a: Figures, b: Figures, measure: Measure) -> Bool {
  a.year == b.year and a.peer_group == b.peer_group and match measure {
    :profit => a.profit == b.profit
    :percent_of_budget => a.percent_of_budget() == b.percent_of_budget()
    :guest_score => a.guest_score == b.guest_score
  }
}

// Rule 2. No more is asked for than was really paid within the time limit and hasn't been repaid.
// Each award adds no more to that than was overpaid on it, and no more than its own recent cash,
// counting what earlier restatements moved to it or from it.
pub spec fn asks_only_for_recent_cash(statement: Statement, inputs: Inputs) -> Bool {
  cash = statement.settlement.cash_reclaimed.units
  cash <= statement.accounts.sum(account => recent_cents(account, inputs))
    and cash <= statement.accounts.sum(account => cents_open_to_reclaim(account, inputs))
}

spec fn recent_cents(account: Account, inputs: Inputs) -> Int {
  limit = inputs.plan.reclaim_within_months
  account.planned.sum(payment => recent_cash(payment, limit, inputs.today)).units
}

spec fn cents_open_to_reclaim(account: Account, inputs: Inputs) -> Int {
  min(
    recent_cents(account, inputs) + account.moved.paid_within_limit.units,
    max(account.paid.units + account.moved.paid.units - account.revised.units, 0),
  )
}

// Rule 3. If cash is asked for, every payment that any of the awards still had to make is in the
// statement, and has gone to zero.
pub spec fn asks_for_cash_last(statement: Statement, inputs: Inputs) -> Bool {
  portions = statement.settlement.portions
  if statement.settlement.cash_reclaimed > 0 {
    (every portion in portions { portion.after == 0 }) and every at, award in statement.awards {
      statement.accounts.get(at) is some(account)
        and lists_payments_to_come(
          portions, account.planned, award.posting.hotel, award.posting.year, inputs.today,
        )
    }
  }
}

// Rule 4. A protected manager whose own hotels weren't corrected since the last restatement repays
// nothing, and has at least as much still to come.
pub spec fn spares_the_protected(statement: Statement, inputs: Inputs) -> Bool {
  settled = statement.settlement
  if inputs.plan.protected.has(statement.manager) and is_uncorrected(statement.manager, inputs) {
    settled.cash_reclaimed == 0
      and still_to_pay(settled.portions) >= settled.portions.sum(portion => portion.before)
  }
}

spec fn is_uncorrected(manager: Str, inputs: Inputs) -> Bool {
  every row in inputs.restated {
    if ran(inputs.tenures, manager, row.hotel, row.year) { inputs.latest().has(row) }
  }
}

// Rule 4, whatever happened to their own hotels. It compares two restatements: `alone` has only the
// corrections to the hotels that this manager ran, and `together` has everyone's.
pub spec fn is_no_worse_off(alone: Statement, together: Statement) -> Bool {
  together.settlement.cash_reclaimed <= alone.settlement.cash_reclaimed
    and still_to_pay(together.settlement.portions) >= still_to_pay(alone.settlement.portions)
}

// The results if only the hotels that this manager ran had been corrected.
pub spec fn own_corrections_only(manager: Str, inputs: Inputs) -> [Figures] {
  with_own_rows(inputs.latest(), inputs.restated, manager, inputs.tenures)
}

spec fn with_own_rows(
  base: [Figures],
  rows: [Figures],
  manager: Str,
  tenures: [Tenure],
) -> [Figures] {
  base.filter(row => not ran(tenures, manager, row.hotel, row.year))
    + rows.filter(row => ran(tenures, manager, row.hotel, row.year))
}

// Rule 4, over any number of restatements. `own` has the same restatements as `all`, but they
// correct only the hotels that this manager ran, and its plan protects nobody.
pub spec fn is_own_series(own: Inputs, all: Inputs, manager: Str) -> Bool {
  own == Inputs {
    ..all,
    plan: Plan { ..all.plan, protected: [] },
    restated: own.restated,
    earlier: own.earlier,
  }
    and own.earlier_days() == all.earlier_days()
    and (every year: Year {
      results.count_before_year(own.earlier, year) == results.count_before_year(all.earlier, year)
    })
    and (every step, rows in all.past() {
      own.past().get(step) is some(own_rows)
        and is_permutation(own_rows, with_own_rows(all.original, rows, manager, all.tenures))
    })
    and is_permutation(
      own.restated,
      with_own_rows(all.original, all.restated, manager, all.tenures),
    )
}

// The cash received, less the cash repaid, plus the unpaid portions.
pub spec fn cents_kept(statement: Statement) -> Int {
  settled = statement.settlement
  statement.accounts.sum(account => account.paid.units + account.used_up.units)
    - statement.repaid_earlier.units
    - settled.cash_reclaimed.units
    + still_to_pay(settled.portions).units
}

// Rule 5. The change in portions, the cash, the write-off and what's set against earlier write-offs
// add up to the change in the awards. So nobody gives up more than their awards fell by.
pub spec fn accounts_for_every_cent(statement: Statement) -> Bool {
  settled = statement.settlement
  change_in_portions = settled.portions.sum(portion => portion.after.units - portion.before.units)
  change = statement.awards.sum(award => award.revised_cents() - award.before().units)
  change_in_portions
        + settled.set_against_write_off.units
        - settled.cash_reclaimed.units
        - settled.written_off.units
      == change
    and 0 <= settled.set_against_write_off.units <= max(change, 0)
    and settled.cash_reclaimed >= 0
    and settled.written_off >= 0
}

// Rule 6. An award is zero if the restated row for its hotel and year, or its days, miss a hurdle.
pub spec fn pays_nothing_for_missed_hurdles(statement: Statement, inputs: Inputs) -> Bool {
  every award in statement.awards {
    every row in inputs.restated {
      if row.is_for(award.posting.hotel, award.posting.year) {
        inputs.plan.terms.hurdles.are_met(row, award.posting.days) or award.revised_cents() == 0
      }
    }
  }
}

// Rule 8. No bonus that's still to come is hidden from a manager. If they worked in a year that's
// over and has a payment to come, their statement has that award, or lists the year as uncounted.
pub spec fn hides_no_year(statement: Statement, inputs: Inputs) -> Bool {
  every tenure in inputs.tenures {
    every year: Year {
      if tenure.manager == statement.manager
          and tenure.reaches(year)
          and inputs.plan.first_year <= year < inputs.today.year
          and inputs.plan.has_more_to_pay(year, inputs.today) {
        rules.has_award(statement.awards, tenure, year) or statement.uncounted_years.has(year)
      }
    }
  }
}

// Rule 9. Over all restatements, the cash received, less the cash repaid, plus the unpaid portions,
// equals the awards plus what's still written off. Nobody repays more than they received.
pub spec fn counts_nothing_twice(statement: Statement) -> Bool {
  settled = statement.settlement
  received = statement.accounts.sum(account => account.paid.units + account.used_up.units)
  repaid = statement.repaid_earlier.units + settled.cash_reclaimed.units
  received - repaid + still_to_pay(settled.portions).units
      == statement.awards.sum(award => award.revised_cents()) + settled.still_written_off.units
    and repaid <= received
    and settled.still_written_off >= 0
}

// Rule 10. Restating to the same results as last time changes no award and no portion, and nothing
// is repaid, written off or set against a write-off.
pub spec fn changes_nothing_if_repeated(statement: Statement, inputs: Inputs) -> Bool {
  settled = statement.settlement
  if inputs.earlier.last() is some(last) and is_permutation(last.results, inputs.restated) {
    (every award in statement.awards { award.revised_cents() == award.before().units })
      and (every portion in settled.portions { portion.after == portion.before })
      and settled.cash_reclaimed == 0
      and settled.written_off == 0
      and settled.set_against_write_off == 0
  }
}

// A payment that's due within the notice is lowered only if none on a later day is raised, and none
// beyond the notice has anything left.
pub spec fn gives_fair_notice(statement: Statement, inputs: Inputs) -> Bool {
  portions = statement.settlement.portions
  today = inputs.today.day_number()
  end = today + inputs.plan.notice_days
  every soon in portions {
    if today <= soon.due.day_number() < end and soon.after < soon.before {
      every later in portions {
        (later.due <= soon.due or later.after <= later.before)
          and (later.due.day_number() < end or later.after == 0)
      }
    }
  }
}

// Rule 11. It compares one manager's statements under two plans that differ only in their notice.
pub spec fn have_same_awards(one: Statement, other: Statement) -> Bool {
  one.awards.size == other.awards.size
    and every at, award in one.awards { is_same_award(award, other.awards[at]) }
}

spec fn is_same_award(one: Award, other: Award) -> Bool {
  one.posting == other.posting
    and one.before() == other.before()
    and one.revised_cents() == other.revised_cents()
}

// Rule 12. If anything is spared, nothing is repaid, and nothing is written off unless protection
// undid a cut. So by rule 5 the portions cover the rest of the fall. Nothing is spared with no
// notice.
pub spec fn recovers_what_is_spared(statement: Statement, inputs: Inputs) -> Bool {
  settled = statement.settlement
  if settled.spared != 0 {
    inputs.plan.notice_days > 0
      and settled.cash_reclaimed == 0
      and (settled.written_off == 0
        or (settled.for_protection > 0 and inputs.plan.protected.has(statement.manager)))
  }
}
