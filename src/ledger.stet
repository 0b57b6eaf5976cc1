// Carries out the earlier restatements for one manager, to find what today's starts from.

part proofs/ledger

import time { Date, Year }
import ./accounts { Account, Balance, Portion, back_pay_is_due_on, still_to_pay, was_to_pay }
import ./plan { Plan }
import ./schedule { Payment, is_past_calendar }
import ./settlement { Settlement, settle }
import ./units { Money, Name }

// What one award has been.
pub data History {
  hotel: Name,
  year: Year,
  first: Money,          // On the original results.
  earlier: List<Money>,  // After each earlier restatement that had its year, in order.
}

// What it became this many restatements ago, or none if that one didn't have its year. No
// restatement drops a year, so those that had it are the latest ones.
fn History.amount_at(self, ago: Int) -> Money? { @earlier.get(@earlier.size - ago) }

pub type Ledger {
  pub readonly balances: List<Balance>,  // One for each award.
  pub readonly repaid: Money,
  pub readonly written_off: Money,  // Less what has been set against it since.
}
  // Nothing has been paid or taken twice.
  claim @balances.sum(balance => cents_beyond_award(balance)) == @repaid.units + @written_off.units
  claim 0 <= @repaid.units <= @balances.sum(balance => balance.used_up.units) and @written_off >= 0

// All that has been or will be paid on an award, less the award itself.
pub spec fn cents_beyond_award(balance: Balance) -> Int {
  balance.planned.sum(payment => payment.amount).units
    + balance.used_up.units
    - balance.amount.units
}

// The balance is for this award, and has the amount that the last restatement gave it.
pub spec fn is_balance_of(balance: Balance, history: History, days: [Date], plan: Plan) -> Bool {
  balance.hotel == history.hotel
    and balance.year == history.year
    and balance.amount == (history.earlier.last() else history.first)
    and balance.has_right_days(plan.schedule, days)
    and if days.is_empty() { balance.is_as_first_awarded(plan.schedule) }
}

// `days` are those of the earlier restatements, in order.
internal fn Ledger.new(histories: [History], days: [Date], plan: Plan) -> Ledger {
  require histories.all(history => history.earlier.size <= days.size)

  claim if succeeds {
    result.balances.size == histories.size
      and every at, balance in result.balances { is_balance_of(balance, histories[at], days, plan) }
  }

  claim if succeeds and days.is_empty() { result.repaid == 0 and result.written_off == 0 }
  claim if fails problem {
    any history in histories { is_past_calendar(problem, plan.schedule, history.year) }
  }

  var balances = List<Balance>()
  for done, history in histories {
    invariant balances.size == done

    balances.push(Balance(history.hotel, history.year, history.first, plan.schedule))
  }

  var ledger = Ledger { balances, repaid: 0, written_off: 0 }
  for step, day in days {
    invariant every at, balance in ledger.balances {
      is_replayed_to(step, balance, histories[at], days, plan)
    }

    invariant if step == 0 {
      (every balance in ledger.balances { balance.is_as_first_awarded(plan.schedule) })
        and ledger.repaid == 0
        and ledger.written_off == 0
    }

    ledger = ledger.after(histories.map(history => history.amount_at(days.size - step)), plan, day)
  }

  ledger
}

// Settles a restatement that gave these amounts, and does what its statement said.
fn Ledger.after(self, revised: [Money?], plan: Plan, day: Date) -> Ledger {
  require revised.size == @balances.size

  claim if succeeds {
    result.balances.size == @balances.size and every at, balance in result.balances {
      balance.amount == (revised[at] else @balances[at].amount)
        and continues(@balances[at], balance, day)
    }
  }

  claim if fails problem {
    any balance in @balances { is_past_calendar(problem, plan.schedule, balance.year) }
  }

  var balances = List<Balance>(), accounts = List<Account>()
  for at, balance in @balances {
    invariant balances.size == at
    invariant every done, next in balances {
      next.amount == (revised[done] else @balances[done].amount)
        and continues(@balances[done], next, day)
    }

    invariant every account in accounts { back_pay_is_due_on(day, account.unpaid) }
    invariant balances.sum(next => cents_beyond_award(next))
      == @balances[..at].sum(last => cents_beyond_award(last))
        - accounts.sum(account => account.revised - account.original).units
    invariant balances.sum(next => next.used_up.units)
      == @balances[..at].sum(last => last.used_up.units)
        + accounts.sum(account => account.reclaimable).units

    if revised[at] is some(amount) {
      account = Account(balance, amount, plan.schedule, plan.reclaim_within_months, day)
      balances.push(Balance {
        ..balance,
        amount,
        planned: less_latest_cash(balance.planned, account.reclaimable, day),
        used_up: balance.used_up + account.reclaimable,
      })

      accounts.push(account)
    } else {
      balances.push(balance)
    }
  }

  settled = settle(accounts, @written_off, plan.notice_from(day))
  proof back_pay_keeps_its_day(settled, accounts, day)
  record_portions(edit balances, settled.portions, proof_only(day))
  Ledger {
    balances,
    repaid: @repaid + settled.cash_reclaimed,
    written_off: settled.still_written_off,
  }
}

// Takes an amount out of the payments that were made before this day, latest first.
fn less_latest_cash(take planned: List<Payment>, amount: Money, day: Date) -> List<Payment> {
  require amount >= 0

  claim result.sum(payment => payment.amount)
    == (old planned).sum(payment => payment.amount) - amount
  claim result.size == (old planned).size
    and every at, payment in result { payment.due == (old planned)[at].due }

  var left = amount
  for at in List.filled_by(planned.size, at => at).sorted_by(at => planned[at].due).reversed() {
    invariant left >= 0
      and planned.sum(payment => payment.amount) - left
        == (old planned).sum(payment => payment.amount) - amount

    if planned[at].is_paid(day) {
      used = min(left, planned[at].amount)
      planned[at].amount -= used
      left -= used
    }
  }

  if left > 0 { panic("no more can be reclaimed than was paid") }
  planned
}

// Gives each portion's change to the payment that it stands for. Back pay becomes a new payment.
fn record_portions(edit balances: List<Balance>, portions: [Portion], day: ProofOnly<Date>) {
  proved require back_pay_is_due_on(day, portions)

  claim are_recorded(old balances, balances, portions, day)

  var positions = Map<(Year, Text), Int>()
  for at, balance in balances { positions[(balance.year, balance.hotel)] = at }

  for done, portion in portions {
    invariant are_recorded(old balances, balances, portions[..done], day)

    record(edit balances[positions[(portion.year, portion.hotel)]], portion)
  }
}

fn record(edit balance: Balance, portion: Portion) {
  claim cents_beyond_award(balance)
    == cents_beyond_award(old balance) + portion.after.units - portion.before.units
  claim balance.amount == old balance.amount and balance.used_up == old balance.used_up
  claim every day: Date {
    if portion.instalment is not none or portion.due == day { continues(old balance, balance, day) }
  }

  change = portion.after - portion.before
  if portion.instalment is some(at) {
    balance.planned[at].amount += change
  } else {
    balance.planned.push(Payment { due: portion.due, amount: change })
  }
}
