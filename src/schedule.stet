// The part of a plan that decides when a bonus is paid, and how long cash can be asked back.

import time { Date, Year }
import ./problem { Problem }
import ./tenures { last_day }
import ./units { Money, Percent }

pub type Months = Int where it >= 0

// The percentage of a bonus that one instalment pays.
pub type Share = Percent where 0 < it <= 100

// A share of each bonus, which is due on the last day of a month.
pub data Instalment { months_after_year_end: Months, percent: Share }

pub type Schedule = List<Instalment>
  where it.sum(instalment => instalment.percent) == 100, "must add up to 100 percent"

pub data Payment { due: Date, amount: Money } where amount >= 0

// Splits an amount of the bonus for `year` into payments, without losing a cent to rounding.
pub fn payments(schedule: Schedule, year: Year, amount: Money) -> List<Payment> {
  require amount >= 0

  claim if succeeds {
    are_due_by(result, schedule, year) and are_shares(result, schedule, amount)
  }

  claim if succeeds { result.sum(payment => payment.amount) == amount }
  claim if fails problem { is_past_calendar(problem, schedule, year) }

  shares = amount.split_by_weights(schedule.map(instalment => instalment.percent.units))
    else panic("a schedule's shares are positive")
  var found = List<Payment>()
  for at, share in shares {
    due = last_day(year).plus_months(schedule[at].months_after_year_end)
      else fail Problem.due_after_9999(year)
    found.push(Payment { due, amount: share })
  }

  found
}

pub spec fn are_due_by(planned: [Payment], schedule: [Instalment], year: Int) -> Bool {
  planned.size == schedule.size
    and every at, payment in planned { is_day_of(payment.due, schedule[at], year) }
}

pub spec fn is_day_of(due: Date, instalment: Instalment, year: Int) -> Bool {
  (due.year - year - 1) * 12 + due.month == instalment.months_after_year_end
    and due.day == time.month_length(due.year, due.month)
}

pub spec fn is_past_calendar(problem: Problem, schedule: [Instalment], year: Int) -> Bool {
  problem is :due_after_9999(named)
    and named == year
    and any instalment in schedule { instalment.months_after_year_end > (9999 - year) * 12 }
}

// Each payment is less than a cent from its percentage of the amount.
pub spec fn are_shares(planned: [Payment], schedule: [Instalment], amount: Money) -> Bool {
  planned.size == schedule.size and every at, payment in planned {
    -10_000 < payment.amount.units * 10_000 - amount.units * schedule[at].percent.units < 10_000
  }
}

// A payment that's due on the day of the restatement can still be held back.
pub fn Payment.is_paid(self, today: Date) -> Bool { @due < today }

// Whether no more than `limit` calendar months have passed since the payment.
pub fn Payment.is_within(self, limit: Months, today: Date) -> Bool {
  claim result == is_no_older_than(@due, limit, today)

  deadline = @due.plus_months(limit) else return true  // It's past the end of the calendar.
  today <= deadline
}

pub spec fn is_no_older_than(paid_on: Date, limit: Int, today: Date) -> Bool {
  months = (today.year - paid_on.year) * 12 + today.month - paid_on.month
  months < limit or (months == limit and today.day <= paid_on.day)
}
