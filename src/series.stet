// Settles a series of restatements for one manager, from what their awards became at each.

import time { Date }
import ./accounts { Account, Balance, Moved }
import ./courses { Course }
import ./ledger { Ledger, Outcome, cents_beyond_award, is_balance_of }
import ./plan { Plan }
import ./schedule { is_past_calendar }
import ./settlement { Settlement }
import ./units { Money }

// Carries out the earlier restatements, and settles today's, with which each course ends.
// `guarantees` has the least that each of them has to leave the manager with.
pub fn carry_out(
  courses: [Course],
  guarantees: [Money],
  plan: Plan,
  earlier_days: [Date],
  today: Date,
) -> Outcome {
  require guarantees.size == earlier_days.size + 1

  spec pasts = courses.map(course => course.without_latest())
  claim if succeeds {
    result.accounts.map(account => account.revised) == courses.map(course => course.latest())
      and add_up(result.accounts, result.settlement, result.repaid_earlier)
      and follow_on(
        result.accounts, result.settlement, result.repaid_earlier, pasts, plan, earlier_days, today,
      )
  }

  claim if succeeds {
    start_from_ledger(
      result.accounts, result.settlement, pasts, guarantees, plan, earlier_days, today,
    )
  }

  claim if succeeds {
    result.settlement.keeps(guarantees[earlier_days.size], result.accounts)
      and result.kept.size == guarantees.size
      and result.kept.last()
        == result.accounts.sum(account => account.revised) + result.settlement.still_written_off
  }

  claim if fails problem {
    any course in courses { is_past_calendar(problem, plan.schedule, course.year) }
  }

  ledger = Ledger(courses.map(course => course.without_latest()), earlier_days, guarantees, plan)
  amounts = courses.map(course => course.amount_at(0))
  outcome = ledger.settle(amounts, guarantees[earlier_days.size], plan, today)
  prove outcome.accounts.map(account => cents_beyond_original(account))
    == ledger.balances.map(balance => cents_beyond_award(balance))
  prove outcome.accounts.map(account => account.used_up.units)
    == ledger.balances.map(balance => balance.repaid.units)
  outcome
}

// What's paid or planned beyond the awards is what earlier restatements took back or wrote off.
pub spec fn add_up(accounts: [Account], settlement: Settlement, repaid_earlier: Money) -> Bool {
  settlement.is_fair_to(accounts)
    and accounts.sum(account => cents_beyond_original(account))
      == repaid_earlier.units + settlement.cents_written_off_before()
    and 0 <= repaid_earlier.units <= accounts.sum(account => account.used_up.units)
}

pub spec fn cents_beyond_original(account: Account) -> Int {
  account.planned.sum(payment => payment.amount).units
    + account.used_up.units
    - account.original.units
}

// Each award has an account that follows on from its course before today, by this plan's schedule,
// time limit and notice. With no earlier restatement, nothing was repaid, written off or moved.
pub spec fn follow_on(
  accounts: [Account],
  settlement: Settlement,
  repaid_earlier: Money,
  pasts: [Course],
  plan: Plan,
  earlier_days: [Date],
  today: Date,
) -> Bool {
  accounts.size == pasts.size
    and (every at, account in accounts {
      is_account_of(account, pasts[at], plan, earlier_days, today)
    })
    and settlement.gives(plan.notice_from(today))
    and if earlier_days.is_empty() {
      repaid_earlier == 0
        and settlement.cents_written_off_before() == 0
        and every account in accounts { account.moved == Moved {} }
    }
}

spec fn is_account_of(
  account: Account,
  course: Course,
  plan: Plan,
  earlier_days: [Date],
  today: Date,
) -> Bool {
  balance = Balance {
    hotel: course.hotel,
    year: course.year,
    amount: account.original,
    planned: account.planned,
    repaid: account.used_up,
  }

  is_balance_of(balance, course, earlier_days, plan)
    and account.starts_from(balance, plan.reclaim_within_months, today)
}

// Today's amounts don't change what the accounts and the settlement start from.
pub spec fn start_from_ledger(
  accounts: [Account],
  settlement: Settlement,
  courses: [Course],
  guarantees: [Money],
  plan: Plan,
  earlier_days: [Date],
  today: Date,
) -> Bool {
  opaque
  max(max(earlier_days.size, guarantees.size), courses.size) <= Size.max_items()
    and (every course in courses { course.restated.size <= earlier_days.size })
    and Ledger(courses, earlier_days, guarantees, plan) returns ledger
    and accounts.map(account => account.planned) == ledger.balances.map(balance => balance.planned)
    and accounts.map(account => account.moved) == ledger.moved(plan.reclaim_within_months, today)
    and settlement.cents_written_off_before() == ledger.written_off.units
}
