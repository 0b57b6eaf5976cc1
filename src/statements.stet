// What a restatement means for one manager.

import time { Date, Year }
import ./accounts { Account }
import ./awards { Award }
import ./courses { Course }
import ./ledger { Outcome }
import ./plan { Plan }
import ./problem { Problem }
import ./schedule { is_past_calendar }
import ./series { add_up, carry_out, follow_on, start_from_ledger }
import ./settlement { Settlement }
import ./units { Money, Name }

pub type Statement {
  pub readonly manager: Name,
  pub readonly awards: List<Award>,      // In order of year and hotel.
  pub readonly accounts: List<Account>,  // One for each award.
  pub readonly settlement: Settlement,

  // The years that the manager worked and that are over, but that the results don't have and that
  // have had no payment, earliest first. Their bonuses could lower the cash to repay.
  pub readonly uncounted_years: List<Year>,

  pub readonly since: Date?,           // The day of the latest earlier restatement.
  pub readonly repaid_earlier: Money,  // The cash that the earlier restatements asked for.
}
  claim add_up(@accounts, @settlement, @repaid_earlier)

// `earlier_days` are those of the earlier restatements, in order.
internal fn Statement.new(
  manager: Name,
  take awards: List<Award>,
  take uncounted_years: List<Year>,
  plan: Plan,
  earlier_days: [Date],
  today: Date,
) -> Statement {
  claim if succeeds { result.manager == manager and result.awards == awards }
  claim if succeeds { result.uncounted_years == uncounted_years }
  claim if succeeds { result.is_under(plan, earlier_days, today) }
  claim if fails problem { is_too_late(problem, awards, plan) }

  guarantees = guarantees_of(awards, plan, earlier_days, today)
  Outcome { accounts, settlement, repaid_earlier, .. } =
    carry_out(courses_of(awards), guarantees, plan, earlier_days, today)
  Statement {
    manager,
    awards,
    accounts,
    settlement,
    uncounted_years,
    since: earlier_days.last(),
    repaid_earlier,
  }
}

// The least that each restatement, up to today's, has to leave the manager with. If they're
// protected, that's what it would have left had only their own hotels been corrected.
pub fn guarantees_of(
  awards: [Award],
  plan: Plan,
  earlier_days: [Date],
  today: Date,
) -> List<Money> {
  no_guarantees = List<Money>.filled(earlier_days.size + 1, 0)
  if not awards.any(award => award.is_protected()) { return no_guarantees }

  own_courses = awards.map(award => award.own_course())
  carry_out(own_courses, no_guarantees, Plan { ..plan, protected: [] }, earlier_days, today).kept
}

pub fn courses_of(awards: [Award]) -> List<Course> { awards.map(award => award.course()) }

// The settlement takes in every award, by this plan's schedule and time limit. It starts from what
// the restatements on these days left.
pub spec fn Statement.is_under(self, plan: Plan, earlier_days: [Date], today: Date) -> Bool {
  pasts = @awards.map(award => award.past())
  follow_on(@accounts, @settlement, @repaid_earlier, pasts, plan, earlier_days, today)
    and (every at, account in @accounts { account.revised.units == @awards[at].revised_cents() })
    and @since == earlier_days.last()
    and @is_outcome(plan, earlier_days, today)
}

// It's what the series gives, under the guarantees for these awards. Only `returns _` says that
// working those out doesn't panic.
pub spec fn Statement.is_outcome(self, plan: Plan, earlier_days: [Date], today: Date) -> Bool {
  opaque
  pasts = @awards.map(award => award.past())
  earlier_days.size < Size.max_items()
    and @accounts.size == @awards.size
    and guarantees_of(@awards, plan, earlier_days, today) returns _
    and guarantees_of(@awards, plan, earlier_days, today) returns guarantees
    and guarantees.size == earlier_days.size + 1
    and @settlement.keeps(guarantees[earlier_days.size], @accounts)
    and start_from_ledger(@accounts, @settlement, pasts, guarantees, plan, earlier_days, today)
    and courses_of(@awards) returns _
    and carry_out(courses_of(@awards), guarantees, plan, earlier_days, today) returns outcome
    and outcome.kept.last()
      == @accounts.sum(account => account.revised) + @settlement.still_written_off
}

// One of these awards would have a payment after the end of the calendar.
spec fn is_too_late(problem: Problem, awards: [Award], plan: Plan) -> Bool {
  any award in awards { is_past_calendar(problem, plan.schedule, award.posting.year) }
}

// The manager's awards before this restatement, and after it.
pub fn Statement.original(self) -> Money { @accounts.sum(account => account.original) }
pub fn Statement.revised(self) -> Money { @accounts.sum(account => account.revised) }

pub fn Statement.difference(self) -> Money {
  claim result
    == @change_in_portions()
      + @settlement.set_against_write_off
      - @settlement.cash_reclaimed
      - @settlement.written_off

  @revised() - @original()
}

// This is negative if the unpaid portions were reduced.
pub fn Statement.change_in_portions(self) -> Money {
  @settlement.portions.sum(portion => portion.after - portion.before)
}
