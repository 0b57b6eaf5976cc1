// What a restatement means for one manager.

import time { Date, Year }
import ./accounts { Account, Balance }
import ./awards { Award }
import ./ledger { History, Ledger }
import ./plan { Plan }
import ./problem { Problem }
import ./schedule { is_past_calendar }
import ./settlement { Settlement, settle }
import ./units { Money, Name }

pub type Statement {
  pub readonly manager: Name,
  pub readonly awards: List<Award>,      // In order of year and hotel.
  pub readonly accounts: List<Account>,  // One for each award.
  pub readonly settlement: Settlement,

  // The years that the manager worked and that are over, but that the results don't have and that
  // have had no payment, earliest first. Their bonuses could lower the cash to repay.
  pub readonly uncounted_years: List<Year>,

  pub readonly since: Date?,           // The day of the latest earlier restatement.
  pub readonly repaid_earlier: Money,  // The cash that the earlier restatements asked for.
}
  claim @settlement.is_fair_to(@accounts)

// `earlier_days` are those of the earlier restatements, in order.
internal fn Statement.new(
  manager: Name,
  take awards: List<Award>,
  take uncounted_years: List<Year>,
  plan: Plan,
  earlier_days: [Date],
  today: Date,
) -> Statement {
  claim if succeeds { result.manager == manager and result.awards == awards }
  claim if succeeds { result.uncounted_years == uncounted_years }
  claim if succeeds { result.is_under(plan, today) }
  claim if fails problem { is_too_late(problem, awards, plan) }

  ledger = Ledger(awards.map(award => history_of(award)), earlier_days, plan)
  var accounts = List<Account>()
  for at, balance in ledger.balances {
    accounts.push(
      Account(balance, awards[at].revised(), plan.schedule, plan.reclaim_within_months, today)
    )
  }

  settlement = settle(accounts, ledger.written_off)
  Statement {
    manager,
    awards,
    accounts,
    settlement,
    uncounted_years,
    since: earlier_days.last(),
    repaid_earlier: ledger.repaid,
  }
}

fn history_of(award: Award) -> History {
  History {
    hotel: award.posting.hotel,
    year: award.posting.year,
    first: award.first,
    earlier: award.earlier,
  }
}

// The settlement takes in every award, by this plan's schedule and time limit.
pub spec fn Statement.is_under(self, plan: Plan, today: Date) -> Bool {
  @accounts.size == @awards.size
    and every at, account in @accounts { is_account_of(account, @awards[at], plan, today) }
}

// One of these awards would have a payment after the end of the calendar.
spec fn is_too_late(problem: Problem, awards: [Award], plan: Plan) -> Bool {
  any award in awards { is_past_calendar(problem, plan.schedule, award.posting.year) }
}

spec fn is_account_of(account: Account, award: Award, plan: Plan, today: Date) -> Bool {
  balance = Balance {
    hotel: award.posting.hotel,
    year: award.posting.year,
    amount: account.original,
    planned: account.planned,
    used_up: account.used_up,
  }

  account.original.units == award.original.cents()
    and account.revised.units == award.revised_cents()
    and balance.is_as_first_awarded(plan.schedule)
    and account.starts_from(balance, plan.reclaim_within_months, today)
}

// The manager's awards before this restatement, and after it.
pub fn Statement.original(self) -> Money { @accounts.sum(account => account.original) }
pub fn Statement.revised(self) -> Money { @accounts.sum(account => account.revised) }

pub fn Statement.difference(self) -> Money {
  claim result
    == @change_in_portions()
      + @settlement.set_against_write_off
      - @settlement.cash_reclaimed
      - @settlement.written_off

  @revised() - @original()
}

// This is negative if the unpaid portions were reduced.
pub fn Statement.change_in_portions(self) -> Money {
  @settlement.portions.sum(portion => portion.after - portion.before)
}
