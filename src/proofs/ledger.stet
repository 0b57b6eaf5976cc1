// Why a ledger keeps each award's amount and the days of its payments.

part of ledger

// The first `done` of the earlier restatements have been carried out on this balance.
spec fn is_replayed_to(
  done: Int,
  balance: Balance,
  course: Course,
  days: [Date],
  plan: Plan,
) -> Bool {
  latest = course.restated.size - (days.size - done) - 1
  balance.hotel == course.hotel
    and balance.year == course.year
    and balance.amount
      == (if 0 <= latest < course.restated.size { course.restated[latest] } else { course.first })
    and balance.has_right_days(plan.schedule, days)
}

// It's the same award, its payments keep their days, and any new one is due on this day.
spec fn continues(before: Balance, after: Balance, day: Date) -> Bool {
  after.hotel == before.hotel
    and after.year == before.year
    and after.planned.size >= before.planned.size
    and every at, payment in after.planned {
      payment.due == if at < before.planned.size { before.planned[at].due } else { day }
    }
}

spec fn are_continued(before: [Balance], after: [Balance], day: Date) -> Bool {
  after.size == before.size and every at, balance in after {
    balance.amount == before[at].amount and continues(before[at], balance, day)
  }
}

// How much the first `count` awards change by.
spec fn cents_changed(balances: [Balance], amounts: [Money?], count: Int) -> Int {
  range_list(0, count).sum(at => change_at(balances, amounts, at))
}

spec fn change_at(balances: [Balance], amounts: [Money?], at: Int) -> Int {
  if not (0 <= at < balances.size and at < amounts.size) { return 0 }
  amount = amounts[at] else return 0
  amount.units - balances[at].amount.units
}

// It settles just these changes, and starts from what the ledger has written off.
spec fn Outcome.can_follow(self, ledger: Ledger, amounts: [Money?], day: Date) -> Bool {
  @settlement.is_fair_to(@accounts)
    and @settlement.cents_written_off_before() == ledger.written_off.units
    and back_pay_is_due_on(day, @settlement.portions)
    and @accounts.sum(account => account.revised - account.original).units
      == cents_changed(ledger.balances, amounts, amounts.size)
    and @kept.size == ledger.kept.size + 1
}

// The first `count` balances have their new amounts, and nothing else has changed.
spec fn are_revised(
  before: [Balance],
  after: [Balance],
  amounts: [Money?],
  count: Int,
  day: Date,
) -> Bool {
  after.size == before.size == amounts.size
    and (every at, balance in after {
      balance.amount
          == (if at < count { amounts[at] else before[at].amount } else { before[at].amount })
        and continues(before[at], balance, day)
    })
    and after.sum(balance => balance.repaid.units) == before.sum(balance => balance.repaid.units)
    and after.sum(balance => cents_beyond_award(balance))
      == before.sum(balance => cents_beyond_award(balance)) - cents_changed(before, amounts, count)
}

spec fn are_recorded(before: [Balance], after: [Balance], portions: [Portion], day: Date) -> Bool {
  are_continued(before, after, day)
    and after.sum(balance => balance.repaid.units) == before.sum(balance => balance.repaid.units)
    and after.sum(balance => cents_beyond_award(balance))
      == before.sum(balance => cents_beyond_award(balance))
        + still_to_pay(portions).units
        - was_to_pay(portions).units
}

proof fn back_pay_keeps_its_day(settled: Settlement, accounts: [Account], day: Date) {
  require settled.is_fair_to(accounts)
  require every account in accounts { back_pay_is_due_on(day, account.unpaid) }
  claim back_pay_is_due_on(day, settled.portions)
}
