// Sets one revised award against what has been paid of it.

import time { Date, Year }
import ./schedule {
  Months, Payment, Schedule, are_due_by, are_shares, is_no_older_than, is_past_calendar, payments,
}
import ./units { Money, Name }

// Money that the manager hasn't been paid yet.
pub data Portion {
  hotel: Name,
  year: Year,
  due: Date,
  before: Money,
  rise: Money,                // Its share of any increase in its award.
  after: Money,               // What's left of those two, once any fall has been taken out.
  is_back_pay: Bool = false,  // It's the part of a rise that would have been paid already.
}

pub spec fn still_to_pay(portions: [Portion]) -> Money { portions.sum(portion => portion.after) }

pub spec fn none_is_negative(portions: [Portion]) -> Bool {
  every portion in portions { portion.after >= 0 }
}

// The portions with their cuts blanked out, to compare them before and after a cut.
pub spec fn ignoring_cuts(portions: [Portion]) -> [Portion] {
  portions.map(portion => Portion { ..portion, after: 0 })
}

// Each of the uncut portions is there, whatever has been cut from it.
pub spec fn includes(portions: [Portion], uncut: [Portion]) -> Bool {
  every wanted in uncut {
    any portion in portions {
      Portion { ..portion, after: 0 } == Portion { ..wanted, after: 0 }
    }
  }
}

pub proof fn cuts_lose_no_portion(uncut: [Portion], cut: [Portion]) {
  require is_permutation(ignoring_cuts(cut), ignoring_cuts(uncut))
  claim includes(cut, uncut)
}

pub spec fn none_has_grown(portions: [Portion]) -> Bool {
  every portion in portions { portion.after <= portion.before + portion.rise }
}

// One award on the day of the restatement, before it's combined with the manager's others.
pub type Account {
  pub readonly original: Money,
  pub readonly revised: Money,
  pub readonly planned: List<Payment>,  // The original award's payments.
  pub readonly paid: Money,
  pub readonly paid_within_limit: Money,
  pub readonly unpaid: List<Portion>,
  pub readonly overpaid: Money,
  pub readonly reclaimable: Money,  // The part of `overpaid` that the time limit leaves open.
}
  claim @revised >= 0 and 0 <= @paid_within_limit <= @paid
  claim @original == @paid + @unpaid.sum(portion => portion.before) and @paid <= @original
  claim none_is_negative(@unpaid) and still_to_pay(@unpaid) == max(@revised - @paid, 0)
  claim none_has_grown(@unpaid)
  claim @overpaid == max(@paid - @revised, 0)
  claim @reclaimable == min(@overpaid, @paid_within_limit)

pub data Revision { hotel: Name, year: Year, original: Money, revised: Money }

// A fall comes out of the award's own unpaid portions. A rise is spread over the schedule, and
// the part that would have been paid already is due today.
internal fn Account.new(
  award: Revision,
  schedule: Schedule,
  limit: Months,
  today: Date,
) -> Account {
  require award.original >= 0 and award.revised >= 0

  claim if succeeds {
    result.original == award.original and result.revised == award.revised
  }

  claim if fails problem { is_past_calendar(problem, schedule, award.year) }
  claim if succeeds { result.follows(schedule, award.year, limit, today) }
  claim if succeeds {
    lists_payments_to_come(result.unpaid, result.planned, award.hotel, award.year, today)
  }

  planned = payments(schedule, award.year, award.original)
  rises = payments(schedule, award.year, max(award.revised - award.original, 0))
  var paid: Money = 0, paid_within_limit: Money = 0, back_pay: Money = 0
  var unpaid = List<Portion>()
  for at, payment in planned {
    invariant paid + unpaid.sum(portion => portion.before) == planned[..at].sum(p => p.amount)
    invariant paid + back_pay + still_to_pay(unpaid)
      == planned[..at].sum(p => p.amount) + rises[..at].sum(p => p.amount)
    invariant back_pay >= 0 and none_is_negative(unpaid) and none_has_grown(unpaid)

    rise = rises[at].amount
    if payment.is_paid(today) {
      paid += payment.amount
      back_pay += rise
      if payment.is_within(limit, today) { paid_within_limit += payment.amount }
    } else {
      unpaid.push(award.portion(payment.due, payment.amount, rise))
    }
  }

  if back_pay > 0 {
    unpaid.push(Portion { ..award.portion(today, 0, back_pay), is_back_pay: true })
  }

  prove paid + still_to_pay(unpaid) == max(award.original, award.revised)
  spec uncut = unpaid
  overpaid = reduce(edit unpaid, max(award.original - award.revised, 0))
  proof cuts_lose_no_portion(uncut, unpaid)
  proof cuts_keep_payments_listed(uncut, unpaid, planned, award.hotel, award.year, today)
  Account {
    original: award.original,
    revised: award.revised,
    planned,
    paid,
    paid_within_limit,
    unpaid,
    overpaid,
    reclaimable: min(overpaid, paid_within_limit),
  }
}

// What the account counts as paid, and as within the time limit, agrees with the calendar.
pub spec fn Account.follows(self, schedule: Schedule, year: Year, limit: Int, today: Date) -> Bool {
  (payments(schedule, year, @original) returns planned and @planned == planned)
    and are_due_by(@planned, schedule, year)
    and are_shares(@planned, schedule, @original)
    and @planned.sum(payment => payment.amount) == @original
    and @paid == @planned.sum(payment => if payment.due < today { payment.amount } else { 0 })
    and @paid_within_limit == @planned.sum(payment => recent_cash(payment, limit, today))
}

// Each planned payment that hasn't been made has a portion, with its award, day and amount.
pub spec fn lists_payments_to_come(
  portions: [Portion],
  planned: [Payment],
  hotel: Str,
  year: Int,
  today: Date,
) -> Bool {
  every payment in planned {
    payment.due < today or any portion in portions {
      portion.hotel == hotel
        and portion.year == year
        and portion.due == payment.due
        and portion.before == payment.amount
    }
  }
}

proof fn cuts_keep_payments_listed(
  uncut: [Portion],
  cut: [Portion],
  planned: [Payment],
  hotel: Str,
  year: Int,
  today: Date,
) {
  require lists_payments_to_come(uncut, planned, hotel, year, today)
  require includes(cut, uncut)
  claim lists_payments_to_come(cut, planned, hotel, year, today)
}

// The payment's amount if it has been made and the time limit hasn't passed, and otherwise 0.
pub spec fn recent_cash(payment: Payment, limit: Int, today: Date) -> Money {
  if payment.due < today and is_no_older_than(payment.due, limit, today) {
    payment.amount
  } else {
    0
  }
}

fn Revision.portion(self, due: Date, before: Money, rise: Money) -> Portion {
  Portion { hotel: @hotel, year: @year, due, before, rise, after: before + rise }
}

// Takes an amount out of the portions that are due soonest, and returns what they couldn't cover.
pub fn reduce(edit portions: List<Portion>, amount: Money) -> Money {
  proved require amount >= 0 and none_is_negative(portions)

  claim result == max(amount - still_to_pay(old portions), 0)
  claim still_to_pay(portions) == max(still_to_pay(old portions) - amount, 0)
  claim none_is_negative(portions)
  claim if none_has_grown(old portions) { none_has_grown(portions) }
  claim is_permutation(ignoring_cuts(portions), ignoring_cuts(old portions))
  claim portions.sum(portion => portion.before) == (old portions).sum(portion => portion.before)

  portions.sort_by(portion => portion.due)
  spec in_order = portions
  proof permutation_map(in_order, old portions, portion => Portion { ..portion, after: 0 })
  var left = amount
  for at, edit portion in portions {
    invariant ignoring_cuts(portions) == ignoring_cuts(in_order)
    invariant if none_has_grown(in_order) { none_has_grown(portions) }
    invariant left >= 0 and none_is_negative(portions)
    invariant still_to_pay(portions) - left == still_to_pay(old portions) - amount
    invariant left == 0 or portions[..at].all(done => done.after == 0)

    cut = min(left, portion.after)
    portion.after -= cut
    left -= cut
  }

  left
}
