// One manager's payments, as the restatements so far have left them. Each restatement is settled
// from the ledger, and an earlier one is then recorded in it.

part proofs/ledger

import time { Date, Year }
import ./accounts {
  Account, Balance, Moved, Portion, moves_cancel_out, back_pay_is_due_on, still_to_pay, was_to_pay,
}
import ./courses { Course }
import ./pieces { Piece, Slot, follow, own_piece }
import ./plan { Plan }
import ./schedule { Months, Payment, is_past_calendar }
import ./settlement { Settlement }
import ./units { Money }

pub type Ledger {
  pub readonly balances: List<Balance>,  // One for each award.
  pub readonly pieces: List<Piece>,  // The balances' payments, by the award that they count toward.
  pub readonly repaid: Money,
  pub readonly written_off: Money,  // Less what has been set against it since.
  pub readonly kept: List<Money>,   // What each restatement left the manager with in all.
}
  // Nothing has been paid or taken twice.
  claim @balances.sum(balance => cents_beyond_award(balance)) == @repaid.units + @written_off.units
  claim 0 <= @repaid.units <= @balances.sum(balance => balance.repaid.units) and @written_off >= 0

// All that has been or will be paid on an award, less the award itself.
pub spec fn cents_beyond_award(balance: Balance) -> Int {
  balance.planned.sum(payment => payment.amount).units + balance.repaid.units - balance.amount.units
}

// The balance is for this award, and has the amount that the last restatement gave it.
pub spec fn is_balance_of(balance: Balance, course: Course, days: [Date], plan: Plan) -> Bool {
  balance.hotel == course.hotel
    and balance.year == course.year
    and balance.amount == course.latest()
    and balance.has_right_days(plan.schedule, days)
    and if days.is_empty() { balance.is_as_first_awarded(plan.schedule) }
}

// `days` are those of the earlier restatements, in order. `guarantees` has the least that each had
// to leave the manager with.
internal fn Ledger.new(courses: [Course], days: [Date], guarantees: [Money], plan: Plan) -> Ledger {
  require courses.all(course => course.restated.size <= days.size)

  claim if succeeds {
    result.kept.size == days.size
      and result.balances.size == courses.size
      and every at, balance in result.balances { is_balance_of(balance, courses[at], days, plan) }
  }

  claim if succeeds and days.is_empty() {
    result.repaid == 0 and result.written_off == 0 and none_is_moved(result.pieces)
  }

  claim if fails problem {
    any course in courses { is_past_calendar(problem, plan.schedule, course.year) }
  }

  var balances = List<Balance>()
  for done, course in courses {
    invariant balances.size == done

    balances.push(Balance(course.hotel, course.year, course.first, plan.schedule))
  }

  pieces = own_pieces(balances)
  var ledger = Ledger { balances, pieces, repaid: 0, written_off: 0, kept: [] }
  for step, day in days {
    invariant every at, balance in ledger.balances {
      is_replayed_to(step, balance, courses[at], days, plan)
    }

    invariant ledger.kept.size == step
    invariant if step == 0 {
      (every balance in ledger.balances { balance.is_as_first_awarded(plan.schedule) })
        and ledger.repaid == 0
        and ledger.written_off == 0
        and none_is_moved(ledger.pieces)
    }

    amounts = courses.map(course => course.amount_at(days.size - 1 - step))
    outcome = ledger.settle(amounts, guarantees[step], plan, day)
    ledger = ledger.after(amounts, outcome, day)
  }

  ledger
}

pub spec fn none_is_moved(pieces: [Piece]) -> Bool {
  every piece in pieces { piece.owner == piece.slot.award }
}

fn own_pieces(balances: [Balance]) -> List<Piece> {
  claim none_is_moved(result)

  var pieces = List<Piece>()
  for award, balance in balances {
    for payment, Payment { due, amount } in balance.planned {
      pieces.push(own_piece(Slot { due, award, payment }, amount))
    }
  }

  pieces
}

// What has moved to or from each award, as it stands on this day.
internal fn Ledger.moved(self, limit: Months, day: Date) -> List<Moved> {
  claim result.size == @balances.size and moves_cancel_out(result)
  claim if none_is_moved(@pieces) {
    every one in result { one == Moved {} }
  }

  var moved = List.filled(@balances.size, Moved {})
  for piece in @pieces {
    if piece.owner == piece.slot.award { continue }
    payment = Payment { due: piece.slot.due, amount: piece.amount }
    unpaid: Money = if payment.is_paid(day) { 0 } else { piece.amount }
    recent: Money = if payment.is_within(limit, day) { piece.amount - unpaid } else { 0 }
    moved[piece.owner].add(unpaid, piece.amount - unpaid, recent)
    moved[piece.slot.award].add(-unpaid, unpaid - piece.amount, -recent)
  }

  moved
}

// What one restatement comes to.
pub data Outcome {
  accounts: List<Account>,  // One for each award whose year it has.
  settlement: Settlement,
  before_notice: List<Money>,  // What each of the settlement's portions would be with no notice.
  repaid_earlier: Money,
  kept: List<Money>,  // What each restatement, up to this one, left the manager with in all.
}

// Settles a restatement, whether it's today's or an earlier one. `amounts` has what each award
// becomes, or none if the restatement doesn't have its year.
internal fn Ledger.settle(
  self,
  amounts: [Money?],
  guarantee: Money,
  plan: Plan,
  day: Date,
) -> Outcome {
  require amounts.size == @balances.size

  claim if succeeds {
    result.can_follow(self, amounts, day) and result.repaid_earlier == @repaid
  }

  claim if succeeds {
    result.settlement.keeps(guarantee, result.accounts)
      and result.settlement.gives(plan.notice_from(day))
      and result.kept.last()
        == result.accounts.sum(account => account.revised) + result.settlement.still_written_off
  }

  claim if succeeds and has_every_year(amounts) {
    @opens_as(result.accounts, amounts, plan.reclaim_within_months, day)
  }

  claim if fails problem {
    any balance in @balances { is_past_calendar(problem, plan.schedule, balance.year) }
  }

  accounts = @open_accounts(amounts, plan, day)
  unspared = settlement.settle(accounts, @written_off, guarantee)
  before_notice = unspared.portions.map(portion => portion.after)
  settled = unspared.with_notice(plan.notice_from(day), proof_only(accounts))
  proof back_pay_keeps_its_day(settled, accounts, day)
  kept = @kept + [settled.kept(accounts)]
  Outcome { accounts, settlement: settled, before_notice, repaid_earlier: @repaid, kept }
}

fn Ledger.open_accounts(self, amounts: [Money?], plan: Plan, day: Date) -> List<Account> {
  require amounts.size == @balances.size

  claim if succeeds {
    moves_cancel_out(result.map(account => account.moved))
      and (every account in result { back_pay_is_due_on(day, account.unpaid) })
      and result.sum(account => account.revised - account.original).units
        == cents_changed(@balances, amounts, amounts.size)
  }

  claim if succeeds and has_every_year(amounts) {
    @opens_as(result, amounts, plan.reclaim_within_months, day)
  }

  claim if fails problem {
    any balance in @balances { is_past_calendar(problem, plan.schedule, balance.year) }
  }

  limit = plan.reclaim_within_months
  moved = @moved(limit, day)
  var accounts = List<Account>()
  for at, balance in @balances {
    invariant accounts.sum(account => account.revised - account.original).units
      == cents_changed(@balances, amounts, at)
    invariant accounts.sum(account => account.moved.unpaid) == moved[..at].sum(one => one.unpaid)
    invariant accounts.sum(account => account.moved.paid_within_limit)
      == moved[..at].sum(one => one.paid_within_limit)
    invariant if has_every_year(amounts) {
      accounts.size == at and every done, account in accounts {
        amounts[done] == account.revised
          and account.starts_from(@balances[done], limit, day)
          and account.moved == moved[done]
      }
    }

    if amounts[at] is some(amount) {
      accounts.push(Account(balance, amount, plan.schedule, limit, day, moved[at]))
    } else if moved[at] != Moved {} {
      panic("a year's money can't move until a restatement has it")
    }
  }

  accounts
}

pub spec fn has_every_year(amounts: [Money?]) -> Bool {
  every amount in amounts { amount is not none }
}

// Each award has an account, which takes its balance and its moves as they stand on this day.
internal spec fn Ledger.opens_as(
  self,
  accounts: [Account],
  amounts: [Money?],
  limit: Months,
  day: Date,
) -> Bool {
  accounts.size == @balances.size == amounts.size
    and (every at, account in accounts {
      amounts[at] == account.revised and account.starts_from(@balances[at], limit, day)
    })
    and accounts.map(account => account.moved) == @moved(limit, day)
}

// Does what an earlier restatement's statement said.
fn Ledger.after(take self, amounts: [Money?], take outcome: Outcome, day: Date) -> Ledger {
  require amounts.size == @balances.size
  proved require outcome.can_follow(self, amounts, day)

  claim result.balances.size == @balances.size and every at, balance in result.balances {
    balance.amount == (amounts[at] else @balances[at].amount)
      and continues(@balances[at], balance, day)
  }

  claim result.kept.size == @kept.size + 1

  settled = outcome.settlement
  slots = slots_of(settled.portions, @balances)
  falls = recoverable_falls(amounts, outcome.accounts)
  var balances = take @balances, pieces = take @pieces
  repaid = follow(edit pieces, falls, slots, settled, outcome.before_notice, day)

  record_amounts(edit balances, amounts, proof_only(day))
  record_portions(edit balances, slots, settled.portions, proof_only(day))
  record_repayment(edit balances, repaid, settled.cash_reclaimed, proof_only(day))
  Ledger {
    balances,
    pieces,
    repaid: @repaid + settled.cash_reclaimed,
    written_off: settled.still_written_off,
    kept: outcome.kept,
  }
}

// The part of each fall that isn't too old, by the position of its award.
fn recoverable_falls(amounts: [Money?], accounts: [Account]) -> Map<Int, Money> {
  var falls = Map<Int, Money>(), opened = 0
  for award, amount in amounts {
    if amount is none { continue }
    account = accounts[opened]
    opened += 1
    if account.revised < account.original {
      falls[award] = account.original - account.revised - account.too_old
    }
  }

  falls
}

fn record_amounts(edit balances: List<Balance>, amounts: [Money?], day: ProofOnly<Date>) {
  require amounts.size == balances.size

  claim are_revised(old balances, balances, amounts, amounts.size, day)

  for at, amount in amounts {
    if amount is some(revised) { balances[at].amount = revised }
  }
}

// The payment that each portion stands for. Back pay will be its award's next.
fn slots_of(portions: [Portion], balances: [Balance]) -> List<Slot> {
  var positions = Map<(Year, Text), Int>()
  for at, balance in balances { positions[(balance.year, balance.hotel)] = at }

  portions.map(portion => {
    award = positions[(portion.year, portion.hotel)]
    Slot { due: portion.due, award, payment: portion.instalment else balances[award].planned.size }
  })
}

// Takes the cash out of the payments that these pieces are part of.
fn record_repayment(
  edit balances: List<Balance>,
  repaid: [Piece],
  cash: Money,
  day: ProofOnly<Date>,
) {
  claim are_continued(old balances, balances, day)
  claim balances.sum(balance => cents_beyond_award(balance))
    == (old balances).sum(balance => cents_beyond_award(balance))
  claim balances.sum(balance => balance.repaid.units)
    == (old balances).sum(balance => balance.repaid.units) + cash.units

  var left = cash
  for piece in repaid {
    invariant balances.sum(balance => balance.repaid.units) + left.units
      == (old balances).sum(balance => balance.repaid.units) + cash.units

    repay(edit balances[piece.slot.award], piece)
    left -= piece.amount
  }

  if left != 0 { panic("no more can be reclaimed than was paid") }
}

fn repay(edit balance: Balance, piece: Piece) {
  claim cents_beyond_award(balance) == cents_beyond_award(old balance)
  claim balance.amount == old balance.amount and balance.repaid == old balance.repaid + piece.amount
  claim every day: Date { continues(old balance, balance, day) }

  balance.planned[piece.slot.payment].amount -= piece.amount
  balance.repaid += piece.amount
}

// Gives each portion's change to the payment that it stands for. Back pay becomes a new payment.
fn record_portions(
  edit balances: List<Balance>,
  slots: [Slot],
  portions: [Portion],
  day: ProofOnly<Date>,
) {
  proved require back_pay_is_due_on(day, portions)

  claim are_recorded(old balances, balances, portions, day)

  for done, portion in portions {
    invariant are_recorded(old balances, balances, portions[..done], day)

    record(edit balances[slots[done].award], portion)
  }
}

fn record(edit balance: Balance, portion: Portion) {
  claim cents_beyond_award(balance)
    == cents_beyond_award(old balance) + portion.after.units - portion.before.units
  claim balance.amount == old balance.amount and balance.repaid == old balance.repaid
  claim every day: Date {
    if portion.instalment is not none or portion.due == day { continues(old balance, balance, day) }
  }

  change = portion.after - portion.before
  if portion.instalment is some(at) {
    balance.planned[at].amount += change
  } else {
    balance.planned.push(Payment { due: portion.due, amount: change })
  }
}
