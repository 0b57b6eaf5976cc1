// What a restatement means for one manager.

import time { Date, Year }
import ./accounts { Account, Balance, Moved }
import ./awards { Award }
import ./ledger { History, Ledger, cents_beyond_award, is_balance_of }
import ./plan { Plan }
import ./problem { Problem }
import ./schedule { is_past_calendar }
import ./settlement { Settlement, settle }
import ./units { Money, Name }

pub type Statement {
  pub readonly manager: Name,
  pub readonly awards: List<Award>,      // In order of year and hotel.
  pub readonly accounts: List<Account>,  // One for each award.
  pub readonly settlement: Settlement,

  // The years that the manager worked and that are over, but that the results don't have and that
  // have had no payment, earliest first. Their bonuses could lower the cash to repay.
  pub readonly uncounted_years: List<Year>,

  pub readonly since: Date?,           // The day of the latest earlier restatement.
  pub readonly repaid_earlier: Money,  // The cash that the earlier restatements asked for.
}
  claim @settlement.is_fair_to(@accounts)

  // What's paid or planned beyond the awards is what earlier restatements took back or wrote off.
  claim @accounts.sum(account => cents_beyond_original(account))
    == @repaid_earlier.units + @settlement.cents_written_off_before()
  claim 0 <= @repaid_earlier.units <= @accounts.sum(account => account.used_up.units)

pub spec fn cents_beyond_original(account: Account) -> Int {
  account.planned.sum(payment => payment.amount).units
    + account.used_up.units
    - account.original.units
}

// `earlier_days` are those of the earlier restatements, in order.
internal fn Statement.new(
  manager: Name,
  take awards: List<Award>,
  take uncounted_years: List<Year>,
  plan: Plan,
  earlier_days: [Date],
  today: Date,
) -> Statement {
  claim if succeeds { result.manager == manager and result.awards == awards }
  claim if succeeds { result.uncounted_years == uncounted_years }
  claim if succeeds { result.is_under(plan, earlier_days, today) }
  claim if fails problem { is_too_late(problem, awards, plan) }

  ledger = Ledger(awards.map(award => history_of(award)), earlier_days, plan)
  limit = plan.reclaim_within_months
  moved = ledger.moved(limit, today)
  var accounts = List<Account>()
  for at, balance in ledger.balances {
    invariant accounts.size == at
    invariant every done, account in accounts {
      account.revised.units == awards[done].revised_cents()
        and account.starts_from(ledger.balances[done], limit, today)
        and account.moved == moved[done]
    }

    invariant accounts.sum(account => cents_beyond_original(account))
      == ledger.balances[..at].sum(done => cents_beyond_award(done))
    invariant accounts.sum(account => account.used_up.units)
      == ledger.balances[..at].sum(done => done.used_up.units)

    accounts.push(Account(balance, awards[at].revised(), plan.schedule, limit, today, moved[at]))
  }

  prove accounts.map(account => account.moved) == moved
  settlement =
    settle(accounts, ledger.written_off).with_notice(plan.notice_from(today), proof_only(accounts))
  Statement {
    manager,
    awards,
    accounts,
    settlement,
    uncounted_years,
    since: earlier_days.last(),
    repaid_earlier: ledger.repaid,
  }
}

pub fn history_of(award: Award) -> History {
  History {
    hotel: award.posting.hotel,
    year: award.posting.year,
    first: award.first,
    earlier: award.earlier,
  }
}

// The settlement takes in every award, by this plan's schedule and time limit. It starts from what
// the restatements on these days left.
pub spec fn Statement.is_under(self, plan: Plan, earlier_days: [Date], today: Date) -> Bool {
  @accounts.size == @awards.size
    and (every at, account in @accounts {
      is_account_of(account, @awards[at], plan, earlier_days, today)
    })
    and @settlement.gives(plan.notice_from(today))
    and @since == earlier_days.last()
    and (if earlier_days.is_empty() {
      @repaid_earlier == 0
        and @settlement.cents_written_off_before() == 0
        and every account in @accounts { account.moved == Moved {} }
    })
    and @starts_from_ledger(plan, earlier_days, today)
}

pub spec fn Statement.starts_from_ledger(
  self,
  plan: Plan,
  earlier_days: [Date],
  today: Date,
) -> Bool {
  opaque
  histories = @awards.map(award => history_of(award))
  earlier_days.size <= Size.max_items()
    and (every history in histories { history.earlier.size <= earlier_days.size })
    and Ledger(histories, earlier_days, plan) returns ledger
    and @accounts.map(account => account.planned) == ledger.balances.map(balance => balance.planned)
    and @accounts.map(account => account.moved) == ledger.moved(plan.reclaim_within_months, today)
    and @settlement.cents_written_off_before() == ledger.written_off.units
}

// One of these awards would have a payment after the end of the calendar.
spec fn is_too_late(problem: Problem, awards: [Award], plan: Plan) -> Bool {
  any award in awards { is_past_calendar(problem, plan.schedule, award.posting.year) }
}

spec fn is_account_of(
  account: Account,
  award: Award,
  plan: Plan,
  earlier_days: [Date],
  today: Date,
) -> Bool {
  balance = Balance {
    hotel: award.posting.hotel,
    year: award.posting.year,
    amount: account.original,
    planned: account.planned,
    used_up: account.used_up,
  }

  account.revised.units == award.revised_cents()
    and is_balance_of(balance, history_of(award), earlier_days, plan)
    and account.starts_from(balance, plan.reclaim_within_months, today)
}

// The manager's awards before this restatement, and after it.
pub fn Statement.original(self) -> Money { @accounts.sum(account => account.original) }
pub fn Statement.revised(self) -> Money { @accounts.sum(account => account.revised) }

pub fn Statement.difference(self) -> Money {
  claim result
    == @change_in_portions()
      + @settlement.set_against_write_off
      - @settlement.cash_reclaimed
      - @settlement.written_off

  @revised() - @original()
}

// This is negative if the unpaid portions were reduced.
pub fn Statement.change_in_portions(self) -> Money {
  @settlement.portions.sum(portion => portion.after - portion.before)
}
