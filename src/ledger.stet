// Carries out the earlier restatements for one manager, to find what today's starts from.

import time { Date, Year }
import ./accounts { Account, Balance, Portion }
import ./plan { Plan }
import ./schedule { Payment }
import ./settlement { settle }
import ./units { Money, Name }

// What one award has been.
pub data History {
  hotel: Name,
  year: Year,
  first: Money,          // On the original results.
  earlier: List<Money>,  // After each earlier restatement that had its year, in order.
}

// What it became this many restatements ago, or none if that one didn't have its year. No
// restatement drops a year, so those that had it are the latest ones.
fn History.amount_at(self, ago: Int) -> Money? { @earlier.get(@earlier.size - ago) }

pub type Ledger {
  pub readonly balances: List<Balance>,  // One for each award.
  pub readonly repaid: Money,
  pub readonly written_off: Money,  // Less what has been set against it since.
}

// `days` are those of the earlier restatements, in order.
internal fn Ledger.new(histories: [History], days: [Date], plan: Plan) -> Ledger {
  var balances = List<Balance>()
  for history in histories {
    balances.push(Balance(history.hotel, history.year, history.first, plan.schedule))
  }

  var ledger = Ledger { balances, repaid: 0, written_off: 0 }
  for step, day in days {
    ledger = ledger.after(histories.map(history => history.amount_at(days.size - step)), plan, day)
  }

  ledger
}

// Settles a restatement that gave these amounts, and does what its statement said.
fn Ledger.after(self, revised: [Money?], plan: Plan, day: Date) -> Ledger {
  require revised.size == @balances.size

  var balances = List<Balance>(), accounts = List<Account>()
  for at, balance in @balances {
    if revised[at] is some(amount) {
      account = Account(balance, amount, plan.schedule, plan.reclaim_within_months, day)
      balances.push(Balance {
        ..balance,
        amount,
        planned: less_latest_cash(balance.planned, account.reclaimable, day),
        used_up: balance.used_up + account.reclaimable,
      })

      accounts.push(account)
    } else {
      balances.push(balance)
    }
  }

  settled = settle(accounts, @written_off)
  record_portions(edit balances, settled.portions)
  Ledger {
    balances,
    repaid: @repaid + settled.cash_reclaimed,
    written_off: settled.still_written_off,
  }
}

// Takes an amount out of the payments that were made before this day, latest first.
fn less_latest_cash(take planned: List<Payment>, amount: Money, day: Date) -> List<Payment> {
  require amount >= 0

  var left = amount
  for at in List.filled_by(planned.size, at => at).sorted_by(at => planned[at].due).reversed() {
    if planned[at].is_paid(day) {
      used = min(left, planned[at].amount)
      planned[at].amount -= used
      left -= used
    }
  }

  if left > 0 { panic("no more can be reclaimed than was paid") }
  planned
}

// Gives each portion's change to the payment that it stands for.
fn record_portions(edit balances: List<Balance>, portions: [Portion]) {
  var positions = Map<(Year, Text), Int>()
  for at, balance in balances { positions[(balance.year, balance.hotel)] = at }

  for portion in portions {
    edit planned = balances[positions[(portion.year, portion.hotel)]].planned
    change = portion.after - portion.before
    if portion.instalment is some(at) {
      planned[at].amount += change
    } else {
      planned.push(Payment { due: portion.due, amount: change })
    }
  }
}
