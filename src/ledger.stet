// Carries out the earlier restatements for one manager, to find what today's starts from.

part proofs/ledger

import time { Date, Year }
import ./accounts {
  Account, Balance, Moved, Portion, moves_cancel_out, back_pay_is_due_on, still_to_pay, was_to_pay,
}
import ./plan { Plan }
import ./schedule { Months, Payment, is_past_calendar }
import ./settlement { Settlement, settle }
import ./shares { Share, Slot, follow_cuts, follow_notice, own_share, release }
import ./units { Money, Name }

// What one award has been.
pub data History {
  hotel: Name,
  year: Year,
  first: Money,          // On the original results.
  earlier: List<Money>,  // After each earlier restatement that had its year, in order.
}

// What it became this many restatements ago, or none if that one didn't have its year. No
// restatement drops a year, so those that had it are the latest ones.
fn History.amount_at(self, ago: Int) -> Money? { @earlier.get(@earlier.size - ago) }

pub type Ledger {
  pub readonly balances: List<Balance>,  // One for each award.
  pub readonly shares: List<Share>,  // The balances' payments, by the award that they count toward.
  pub readonly repaid: Money,
  pub readonly written_off: Money,  // Less what has been set against it since.
  pub readonly kept: List<Money>,   // What each restatement left the manager with in all.
}
  // Nothing has been paid or taken twice.
  claim @balances.sum(balance => cents_beyond_award(balance)) == @repaid.units + @written_off.units
  claim 0 <= @repaid.units <= @balances.sum(balance => balance.used_up.units) and @written_off >= 0

// All that has been or will be paid on an award, less the award itself.
pub spec fn cents_beyond_award(balance: Balance) -> Int {
  balance.planned.sum(payment => payment.amount).units
    + balance.used_up.units
    - balance.amount.units
}

// The balance is for this award, and has the amount that the last restatement gave it.
pub spec fn is_balance_of(balance: Balance, history: History, days: [Date], plan: Plan) -> Bool {
  balance.hotel == history.hotel
    and balance.year == history.year
    and balance.amount == (history.earlier.last() else history.first)
    and balance.has_right_days(plan.schedule, days)
    and if days.is_empty() { balance.is_as_first_awarded(plan.schedule) }
}

// `days` are those of the earlier restatements, in order. `floors` has the least that each had to
// leave the manager with.
internal fn Ledger.new(histories: [History], days: [Date], floors: [Money], plan: Plan) -> Ledger {
  require histories.all(history => history.earlier.size <= days.size)

  claim if succeeds {
    result.kept.size == days.size
      and result.balances.size == histories.size
      and every at, balance in result.balances { is_balance_of(balance, histories[at], days, plan) }
  }

  claim if succeeds and days.is_empty() {
    result.repaid == 0 and result.written_off == 0 and none_is_moved(result.shares)
  }

  claim if fails problem {
    any history in histories { is_past_calendar(problem, plan.schedule, history.year) }
  }

  var balances = List<Balance>()
  for done, history in histories {
    invariant balances.size == done

    balances.push(Balance(history.hotel, history.year, history.first, plan.schedule))
  }

  shares = own_shares(balances)
  var ledger = Ledger { balances, shares, repaid: 0, written_off: 0, kept: [] }
  for step, day in days {
    invariant every at, balance in ledger.balances {
      is_replayed_to(step, balance, histories[at], days, plan)
    }

    invariant ledger.kept.size == step
    invariant if step == 0 {
      (every balance in ledger.balances { balance.is_as_first_awarded(plan.schedule) })
        and ledger.repaid == 0
        and ledger.written_off == 0
        and none_is_moved(ledger.shares)
    }

    revised = histories.map(history => history.amount_at(days.size - step))
    ledger = ledger.after(revised, floors[step], plan, day)
  }

  ledger
}

pub spec fn none_is_moved(shares: [Share]) -> Bool {
  every share in shares { share.owner == share.slot.award }
}

fn own_shares(balances: [Balance]) -> List<Share> {
  claim none_is_moved(result)

  var shares = List<Share>()
  for award, balance in balances {
    for payment, Payment { due, amount } in balance.planned {
      shares.push(own_share(Slot { due, award, payment }, amount))
    }
  }

  shares
}

// What has moved to or from each award, as it stands on this day.
internal fn Ledger.moved(self, limit: Months, day: Date) -> List<Moved> {
  claim result.size == @balances.size and moves_cancel_out(result)
  claim if none_is_moved(@shares) {
    every one in result { one == Moved {} }
  }

  var moved = List.filled(@balances.size, Moved {})
  for share in @shares {
    invariant moved.size == @balances.size and moves_cancel_out(moved)
    invariant if none_is_moved(@shares) {
      every one in moved { one == Moved {} }
    }

    if share.owner == share.slot.award { continue }
    payment = Payment { due: share.slot.due, amount: share.amount }
    unpaid: Money = if payment.is_paid(day) { 0 } else { share.amount }
    recent: Money = if payment.is_within(limit, day) { share.amount - unpaid } else { 0 }
    moved[share.owner].add(unpaid, share.amount - unpaid, recent)
    moved[share.slot.award].add(-unpaid, unpaid - share.amount, -recent)
  }

  moved
}

// Settles a restatement that gave these amounts, and does what its statement said.
fn Ledger.after(take self, revised: [Money?], floor: Money, plan: Plan, day: Date) -> Ledger {
  require revised.size == @balances.size

  claim if succeeds {
    result.balances.size == @balances.size and every at, balance in result.balances {
      balance.amount == (revised[at] else @balances[at].amount)
        and continues(@balances[at], balance, day)
    }
  }

  claim if succeeds { result.kept.size == @kept.size + 1 }
  claim if fails problem {
    any balance in @balances { is_past_calendar(problem, plan.schedule, balance.year) }
  }

  limit = plan.reclaim_within_months
  moved = @moved(limit, day)
  var balances = List<Balance>(), accounts = List<Account>(), falls = Map<Int, Money>()
  for at, balance in @balances {
    invariant balances.size == at
    invariant every done, next in balances {
      next.amount == (revised[done] else @balances[done].amount)
        and continues(@balances[done], next, day)
    }

    invariant every account in accounts { back_pay_is_due_on(day, account.unpaid) }
    invariant balances.sum(next => cents_beyond_award(next))
      == @balances[..at].sum(last => cents_beyond_award(last))
        - accounts.sum(account => account.revised - account.original).units
    invariant balances.sum(next => next.used_up.units)
      == @balances[..at].sum(last => last.used_up.units)
    invariant accounts.sum(account => account.moved.unpaid) == moved[..at].sum(one => one.unpaid)
    invariant accounts.sum(account => account.moved.paid_within_limit)
      == moved[..at].sum(one => one.paid_within_limit)

    if revised[at] is some(amount) {
      account = Account(balance, amount, plan.schedule, limit, day, moved[at])
      if amount < balance.amount { falls[at] = balance.amount - amount - account.too_old }
      balances.push(Balance { ..balance, amount })
      accounts.push(account)
    } else {
      if moved[at] != Moved {} {
        panic("a year's money can't move until a restatement has it")
      }

      balances.push(balance)
    }
  }

  unspared = settle(accounts, @written_off, floor)
  settled = unspared.with_notice(plan.notice_from(day), proof_only(accounts))
  slots = slots_of(settled.portions, balances)
  var shares = take @shares
  free = release(edit shares, falls, day)
  repaid = follow_cuts(edit shares, free, slots, unspared)
  follow_notice(edit shares, slots, unspared.portions, settled.portions)

  proof back_pay_keeps_its_day(settled, accounts, day)
  record_portions(edit balances, slots, settled.portions, proof_only(day))
  record_repayment(edit balances, repaid, settled.cash_reclaimed, proof_only(day))
  Ledger {
    balances,
    shares,
    repaid: @repaid + settled.cash_reclaimed,
    written_off: settled.still_written_off,
    kept: @kept + [settled.kept(accounts)],
  }
}

// The payment that each portion stands for. Back pay will be its award's next.
fn slots_of(portions: [Portion], balances: [Balance]) -> List<Slot> {
  var positions = Map<(Year, Text), Int>()
  for at, balance in balances { positions[(balance.year, balance.hotel)] = at }

  portions.map(portion => {
    award = positions[(portion.year, portion.hotel)]
    Slot { due: portion.due, award, payment: portion.instalment else balances[award].planned.size }
  })
}

// Takes the cash out of the payments that these shares are part of.
fn record_repayment(
  edit balances: List<Balance>,
  repaid: [Share],
  cash: Money,
  day: ProofOnly<Date>,
) {
  claim are_continued(old balances, balances, day)
  claim balances.sum(balance => cents_beyond_award(balance))
    == (old balances).sum(balance => cents_beyond_award(balance))
  claim balances.sum(balance => balance.used_up.units)
    == (old balances).sum(balance => balance.used_up.units) + cash.units

  var left = cash
  for share in repaid {
    invariant balances.sum(balance => balance.used_up.units) + left.units
      == (old balances).sum(balance => balance.used_up.units) + cash.units

    use_up(edit balances[share.slot.award], share)
    left -= share.amount
  }

  if left != 0 { panic("no more can be reclaimed than was paid") }
}

fn use_up(edit balance: Balance, share: Share) {
  claim cents_beyond_award(balance) == cents_beyond_award(old balance)
  claim balance.amount == old balance.amount
    and balance.used_up == old balance.used_up + share.amount
  claim every day: Date { continues(old balance, balance, day) }

  balance.planned[share.slot.payment].amount -= share.amount
  balance.used_up += share.amount
}

// Gives each portion's change to the payment that it stands for. Back pay becomes a new payment.
fn record_portions(
  edit balances: List<Balance>,
  slots: [Slot],
  portions: [Portion],
  day: ProofOnly<Date>,
) {
  proved require back_pay_is_due_on(day, portions)

  claim are_recorded(old balances, balances, portions, day)

  for done, portion in portions {
    invariant are_recorded(old balances, balances, portions[..done], day)

    record(edit balances[slots[done].award], portion)
  }
}

fn record(edit balance: Balance, portion: Portion) {
  claim cents_beyond_award(balance)
    == cents_beyond_award(old balance) + portion.after.units - portion.before.units
  claim balance.amount == old balance.amount and balance.used_up == old balance.used_up
  claim every day: Date {
    if portion.instalment is not none or portion.due == day { continues(old balance, balance, day) }
  }

  change = portion.after - portion.before
  if portion.instalment is some(at) {
    balance.planned[at].amount += change
  } else {
    balance.planned.push(Payment { due: portion.due, amount: change })
  }
}
