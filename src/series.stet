// Settles a series of restatements for one manager, from what their awards became at each.

import time { Date }
import ./accounts { Account, Balance, Moved }
import ./courses { Course }
import ./ledger { Ledger, cents_beyond_award, is_balance_of }
import ./plan { Plan }
import ./schedule { is_past_calendar }
import ./settlement { Settlement, settle }
import ./units { Money }

pub data Outcome {
  accounts: List<Account>,  // Today's, one for each award.
  settlement: Settlement,
  repaid_earlier: Money,
  kept: List<Money>,  // What each restatement, up to today's, left the manager with in all.
}

// Carries out the earlier restatements, and settles today's, with which each course ends.
// `guarantees` has the least that each of them has to leave the manager with.
pub fn carry_out(
  courses: [Course],
  guarantees: [Money],
  plan: Plan,
  earlier_days: [Date],
  today: Date,
) -> Outcome {
  require guarantees.size == earlier_days.size + 1

  spec pasts = courses.map(course => course.without_latest())
  spec revised = courses.map(course => course.latest())
  claim if succeeds {
    result.is_for(pasts, revised, plan, earlier_days, today) and result.adds_up()
  }

  claim if succeeds {
    start_from_ledger(
      result.accounts, result.settlement, pasts, guarantees, plan, earlier_days, today,
    )
  }

  claim if succeeds {
    result.settlement.keeps(guarantees[earlier_days.size], result.accounts)
      and result.kept.size == guarantees.size
      and result.kept.last()
        == result.accounts.sum(account => account.revised) + result.settlement.still_written_off
  }

  claim if fails problem {
    any course in courses { is_past_calendar(problem, plan.schedule, course.year) }
  }

  ledger = Ledger(courses.map(course => course.without_latest()), earlier_days, guarantees, plan)
  limit = plan.reclaim_within_months
  moved = ledger.moved(limit, today)
  var accounts = List<Account>()
  for at, balance in ledger.balances {
    invariant accounts.size == at
    invariant every done, account in accounts {
      account.revised == revised[done]
        and account.starts_from(ledger.balances[done], limit, today)
        and account.moved == moved[done]
    }

    invariant accounts.sum(account => cents_beyond_original(account))
      == ledger.balances[..at].sum(done => cents_beyond_award(done))
    invariant accounts.sum(account => account.used_up.units)
      == ledger.balances[..at].sum(done => done.repaid.units)

    accounts.push(Account(balance, courses[at].latest(), plan.schedule, limit, today, moved[at]))
  }

  prove accounts.map(account => account.moved) == moved
  settlement = settle(accounts, ledger.written_off, guarantees[earlier_days.size])
    .with_notice(plan.notice_from(today), proof_only(accounts))
  kept = ledger.kept + [settlement.kept(accounts)]
  Outcome { accounts, settlement, repaid_earlier: ledger.repaid, kept }
}

// What's paid or planned beyond the awards is what earlier restatements took back or wrote off.
internal spec fn Outcome.adds_up(self) -> Bool {
  @settlement.is_fair_to(@accounts)
    and @accounts.sum(account => cents_beyond_original(account))
      == @repaid_earlier.units + @settlement.cents_written_off_before()
    and 0 <= @repaid_earlier.units <= @accounts.sum(account => account.used_up.units)
}

pub spec fn cents_beyond_original(account: Account) -> Int {
  account.planned.sum(payment => payment.amount).units
    + account.used_up.units
    - account.original.units
}

internal spec fn Outcome.is_for(
  self,
  courses: [Course],
  revised: [Money],
  plan: Plan,
  earlier_days: [Date],
  today: Date,
) -> Bool {
  @accounts.size == courses.size == revised.size
    and (every at, account in @accounts {
      account.revised == revised[at]
        and is_account_of(account, courses[at], plan, earlier_days, today)
    })
    and @settlement.gives(plan.notice_from(today))
    and if earlier_days.is_empty() {
      @repaid_earlier == 0
        and @settlement.cents_written_off_before() == 0
        and every account in @accounts { account.moved == Moved {} }
    }
}

pub spec fn is_account_of(
  account: Account,
  course: Course,
  plan: Plan,
  earlier_days: [Date],
  today: Date,
) -> Bool {
  balance = Balance {
    hotel: course.hotel,
    year: course.year,
    amount: account.original,
    planned: account.planned,
    repaid: account.used_up,
  }

  is_balance_of(balance, course, earlier_days, plan)
    and account.starts_from(balance, plan.reclaim_within_months, today)
}

// Today's amounts don't change what the accounts and the settlement start from.
pub spec fn start_from_ledger(
  accounts: [Account],
  settlement: Settlement,
  courses: [Course],
  guarantees: [Money],
  plan: Plan,
  earlier_days: [Date],
  today: Date,
) -> Bool {
  opaque
  max(max(earlier_days.size, guarantees.size), courses.size) <= Size.max_items()
    and (every course in courses { course.restated.size <= earlier_days.size })
    and Ledger(courses, earlier_days, guarantees, plan) returns ledger
    and accounts.map(account => account.planned) == ledger.balances.map(balance => balance.planned)
    and accounts.map(account => account.moved) == ledger.moved(plan.reclaim_within_months, today)
    and settlement.cents_written_off_before() == ledger.written_off.units
}
