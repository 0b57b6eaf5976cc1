// Sets one revised award against what has been paid of it.

import time { Date, Year }
import ./schedule {
  Months, Payment, Schedule, are_due_by, are_shares, is_day_of, is_no_older_than, is_past_calendar,
  payments,
}
import ./units { Money, Name }

// Money that the manager hasn't been paid yet.
pub data Portion {
  hotel: Name,
  year: Year,
  due: Date,
  before: Money,
  rise: Money,       // Its share of any increase in its award.
  after: Money,      // What's left of those two, once any fall has been taken out.
  instalment: Int?,  // Its position in the schedule. It's none for back pay.

  // Back pay is the part of a rise that would have been paid already. This is true just when
  // `instalment` is none.
  is_back_pay: Bool = false,
}

pub spec fn still_to_pay(portions: [Portion]) -> Money { portions.sum(portion => portion.after) }

pub spec fn was_to_pay(portions: [Portion]) -> Money { portions.sum(portion => portion.before) }

pub spec fn none_is_negative(portions: [Portion]) -> Bool {
  every portion in portions {
    portion.before >= 0 and portion.rise >= 0 and portion.after >= 0
  }
}

// The portions with their cuts blanked out, to compare them before and after a cut.
pub spec fn ignoring_cuts(portions: [Portion]) -> [Portion] {
  portions.map(portion => Portion { ..portion, after: 0 })
}

// Each of the uncut portions is there, whatever has been cut from it.
pub spec fn includes(portions: [Portion], uncut: [Portion]) -> Bool {
  every wanted in uncut {
    any portion in portions {
      Portion { ..portion, after: 0 } == Portion { ..wanted, after: 0 }
    }
  }
}

pub proof fn cuts_lose_no_portion(uncut: [Portion], cut: [Portion]) {
  require is_permutation(ignoring_cuts(cut), ignoring_cuts(uncut))
  claim includes(cut, uncut)
}

pub spec fn none_has_grown(portions: [Portion]) -> Bool {
  every portion in portions { portion.after <= portion.before + portion.rise }
}

pub spec fn are_by_due_date(portions: [Portion]) -> Bool {
  every j in 0..portions.size {
    every i in 0..j { portions[i].due <= portions[j].due }
  }
}

// One award, as it was first made or as the earlier restatements left it.
pub data Balance {
  hotel: Name,
  year: Year,
  amount: Money,

  // One payment for each instalment, and then any back pay. They leave out what was cut from them,
  // and what has been repaid.
  planned: List<Payment>,
  repaid: Money,  // The cash that has been repaid out of them.
}

internal fn Balance.new(hotel: Name, year: Year, amount: Money, schedule: Schedule) -> Balance {
  require amount >= 0

  claim if succeeds {
    result.hotel == hotel and result.year == year and result.amount == amount
  }

  claim if succeeds { result.is_as_first_awarded(schedule) }
  claim if fails problem { is_past_calendar(problem, schedule, year) }

  Balance { hotel, year, amount, planned: payments(schedule, year, amount), repaid: 0 }
}

pub spec fn Balance.is_as_first_awarded(self, schedule: Schedule) -> Bool {
  are_due_by(@planned, schedule, @year)
    and are_shares(@planned, schedule, @amount)
    and @planned.sum(payment => payment.amount) == @amount
    and @repaid == 0
}

// The instalments keep their days, and back pay was due on the day of an earlier restatement.
pub spec fn Balance.has_right_days(self, schedule: Schedule, days: [Date]) -> Bool {
  @planned.size >= schedule.size and every at, payment in @planned {
    if at < schedule.size {
      is_day_of(payment.due, schedule[at], @year)
    } else {
      days.has(payment.due)
    }
  }
}

pub spec fn back_pay_is_due_on(day: Date, portions: [Portion]) -> Bool {
  every portion in portions { portion.instalment is not none or portion.due == day }
}

// How much of other awards' payments counts toward an award, less how much of its own counts toward
// them. pieces.stet says why.
pub data Moved { unpaid: Money = 0, paid: Money = 0, paid_within_limit: Money = 0 }

internal fn Moved.add(edit self, unpaid: Money, paid: Money, paid_within_limit: Money) {
  @unpaid += unpaid
  @paid += paid
  @paid_within_limit += paid_within_limit
}

// Over all of a manager's awards, moving money makes no more of it, and makes none of it younger.
pub spec fn moves_cancel_out(all: [Moved]) -> Bool {
  all.sum(moved => moved.unpaid) == 0 and all.sum(moved => moved.paid_within_limit) == 0
}

// One award on the day of the restatement, before it's combined with the manager's others.
pub type Account {
  pub readonly original: Money,  // The award before this restatement.
  pub readonly revised: Money,

  // Its payments before this restatement, less what has been repaid out of them.
  pub readonly planned: List<Payment>,

  // The cash that earlier restatements had the manager repay out of those payments. Despite its
  // name, it's only that, and has none of the cash that a cut portion covered.
  pub readonly used_up: Money,

  pub readonly paid: Money,  // The cash that was really paid and hasn't been repaid.
  pub readonly paid_within_limit: Money,
  pub readonly unpaid: List<Portion>,
  pub readonly overpaid: Money,  // The part of a fall that its own portions don't cover.
  pub readonly moved: Moved,

  // These add up to the part of a fall that's beyond the unpaid money that counts toward it.
  pub readonly reclaimable: Money,  // What can be asked back.
  pub readonly too_old: Money,
}
  claim @revised >= 0 and 0 <= @paid_within_limit <= @paid
  claim @planned.sum(payment => payment.amount) == @paid + was_to_pay(@unpaid)
  claim none_is_negative(@unpaid) and none_has_grown(@unpaid) and was_to_pay(@unpaid) >= 0
  claim still_to_pay(@unpaid) == max(was_to_pay(@unpaid) + @revised - @original, 0)
  claim @revised > @original or every portion in @unpaid { portion.rise == 0 }
  claim @overpaid == max(@original - @revised - was_to_pay(@unpaid), 0)
  claim @reclaimable + @too_old == max(@original - @revised - @counted_unpaid(), 0)
  claim @reclaimable == min(@reclaimable + @too_old, @open_to_reclaim())
  claim @counted_unpaid() >= 0 and @open_to_reclaim() >= 0

internal spec fn Account.counted_unpaid(self) -> Money { was_to_pay(@unpaid) + @moved.unpaid }

// Its counted cash within the time limit, as far as all its counted cash exceeds the new award.
internal spec fn Account.open_to_reclaim(self) -> Money {
  min(@paid_within_limit + @moved.paid_within_limit, max(@paid + @moved.paid - @revised, 0))
}

// A fall comes out of the award's own unpaid portions. A rise is spread over the schedule, and
// the part that would have been paid already is due today.
internal fn Account.new(
  balance: Balance,
  revised: Money,
  schedule: Schedule,
  limit: Months,
  today: Date,
  moved: Moved = Moved {},
) -> Account {
  require balance.amount >= 0 and revised >= 0 and balance.planned.size >= schedule.size

  claim if succeeds {
    result.revised == revised
      and result.moved == moved
      and result.starts_from(balance, limit, today)
  }

  claim if succeeds { back_pay_is_due_on(today, result.unpaid) }

  claim if fails problem { is_past_calendar(problem, schedule, balance.year) }

  planned = balance.planned
  rises = payments(schedule, balance.year, max(revised - balance.amount, 0))
  var paid: Money = 0, paid_within_limit: Money = 0, back_pay: Money = 0
  var unpaid = List<Portion>()
  for at, payment in planned {
    invariant paid + was_to_pay(unpaid) == planned[..at].sum(p => p.amount)
    invariant back_pay + still_to_pay(unpaid)
      == was_to_pay(unpaid) + rises[..min(at, rises.size)].sum(p => p.amount)
    invariant back_pay >= 0 and none_is_negative(unpaid) and none_has_grown(unpaid)
    invariant was_to_pay(unpaid) >= 0 and back_pay_is_due_on(today, unpaid)
    invariant revised > balance.amount
      or (back_pay == 0 and every portion in unpaid { portion.rise == 0 })

    rise: Money = if at < rises.size { rises[at].amount } else { 0 }
    if payment.is_paid(today) {
      paid += payment.amount
      back_pay += rise
      if payment.is_within(limit, today) { paid_within_limit += payment.amount }
    } else {
      unpaid.push(balance.portion(at, payment.due, payment.amount, rise))
    }
  }

  if back_pay > 0 { unpaid.push(balance.portion(none, today, 0, back_pay)) }

  counted_unpaid = unpaid.sum(portion => portion.before) + moved.unpaid
  counted_recent = paid_within_limit + moved.paid_within_limit
  if counted_unpaid < 0 or counted_recent < 0 { panic("no more is moved than a payment holds") }

  fall = max(balance.amount - revised, 0)
  beyond = max(fall - counted_unpaid, 0)
  reclaimable = min(min(beyond, counted_recent), max(paid + moved.paid - revised, 0))

  spec uncut = unpaid
  overpaid = reduce(edit unpaid, fall)
  proof cuts_lose_no_portion(uncut, unpaid)
  proof cuts_keep_payments_listed(uncut, unpaid, planned, balance.hotel, balance.year, today)
  Account {
    original: balance.amount,
    revised,
    planned,
    used_up: balance.repaid,
    paid,
    paid_within_limit,
    unpaid,
    overpaid,
    moved,
    reclaimable,
    too_old: beyond - reclaimable,
  }
}

// The account takes the balance as it is. What it counts as paid, as within the time limit and as
// still to come agrees with the calendar.
internal spec fn Account.starts_from(self, balance: Balance, limit: Int, today: Date) -> Bool {
  @original == balance.amount
    and @planned == balance.planned
    and @used_up == balance.repaid
    and @paid == @planned.sum(payment => if payment.due < today { payment.amount } else { 0 })
    and @paid_within_limit == @planned.sum(payment => recent_cash(payment, limit, today))
    and lists_payments_to_come(@unpaid, @planned, balance.hotel, balance.year, today)
}

// Each planned payment that hasn't been made has a portion, with its award, day and amount.
pub spec fn lists_payments_to_come(
  portions: [Portion],
  planned: [Payment],
  hotel: Str,
  year: Int,
  today: Date,
) -> Bool {
  every payment in planned {
    payment.due < today or any portion in portions {
      portion.hotel == hotel
        and portion.year == year
        and portion.due == payment.due
        and portion.before == payment.amount
    }
  }
}

proof fn cuts_keep_payments_listed(
  uncut: [Portion],
  cut: [Portion],
  planned: [Payment],
  hotel: Str,
  year: Int,
  today: Date,
) {
  require lists_payments_to_come(uncut, planned, hotel, year, today)
  require includes(cut, uncut)
  claim lists_payments_to_come(cut, planned, hotel, year, today)
}

// The payment's amount if it has been made and the time limit hasn't passed, and otherwise 0.
pub spec fn recent_cash(payment: Payment, limit: Int, today: Date) -> Money {
  if payment.due < today and is_no_older_than(payment.due, limit, today) {
    payment.amount
  } else {
    0
  }
}

fn Balance.portion(self, instalment: Int?, due: Date, before: Money, rise: Money) -> Portion {
  Portion {
    hotel: @hotel,
    year: @year,
    due,
    before,
    rise,
    after: before + rise,
    instalment,
    is_back_pay: instalment is none,
  }
}

// Undoes this much of the cuts in the portions that are due last.
pub fn restore(edit portions: List<Portion>, amount: Money) {
  proved require none_is_negative(portions) and none_has_grown(portions)
  proved require 0 <= amount <= net_fall(portions) and are_by_due_date(portions)

  claim still_to_pay(portions) == still_to_pay(old portions) + amount
  claim none_is_negative(portions) and none_has_grown(portions) and are_by_due_date(portions)
  claim ignoring_cuts(portions) == ignoring_cuts(old portions)
  claim was_to_pay(portions) == was_to_pay(old portions)

  var left = amount
  for at, edit portion in reverse portions {
    invariant still_to_pay(portions) + left == still_to_pay(old portions) + amount
    invariant 0 <= left <= net_fall((old portions)[..at])

    undone = min(left, portion.before + portion.rise - portion.after)
    portion.after += undone
    left -= undone
  }
}

pub spec fn net_fall(portions: [Portion]) -> Money {
  max(was_to_pay(portions) - still_to_pay(portions), 0)
}

// Takes an amount out of the portions that are due soonest, and returns what they couldn't cover.
pub fn reduce(edit portions: List<Portion>, amount: Money) -> Money {
  proved require amount >= 0 and none_is_negative(portions)

  claim result == max(amount - still_to_pay(old portions), 0)
  claim still_to_pay(portions) == max(still_to_pay(old portions) - amount, 0)
  claim none_is_negative(portions) and are_by_due_date(portions)
  claim if none_has_grown(old portions) { none_has_grown(portions) }
  claim is_permutation(ignoring_cuts(portions), ignoring_cuts(old portions))
  claim was_to_pay(portions) == was_to_pay(old portions)

  portions.sort_by(portion => portion.due)
  spec in_order = portions
  proof permutation_map(in_order, old portions, portion => Portion { ..portion, after: 0 })
  var left = amount
  for at, edit portion in portions {
    invariant ignoring_cuts(portions) == ignoring_cuts(in_order)
    invariant left >= 0 and none_is_negative(portions)
    invariant still_to_pay(portions) - left == still_to_pay(old portions) - amount
    invariant left == 0 or portions[..at].all(done => done.after == 0)

    cut = min(left, portion.after)
    portion.after -= cut
    left -= cut
  }

  left
}
