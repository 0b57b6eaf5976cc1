// A bonus plan, which applies to every year from its first.

import json { Json }
import time { Date, Year }
import ./notice { Notice, NoticeDays }
import ./schedule { Months, Schedule, is_past_calendar, payments }
import ./terms { Terms }
import ./units { Name }

pub data Plan {
  first_year: Year,
  terms: Terms,
  schedule: Schedule,
  reclaim_within_months: Months,  // Of each payment.
  protected: List<Name>,          // The managers who can't lose by another hotel's correction.
  notice_days: NoticeDays = 0,    // A portion that's due in fewer days than this is spared.
}

pub Plan is Json

internal fn Plan.notice_from(self, day: Date) -> Notice { Notice { from: day, days: @notice_days } }

// How much of a year's bonus the schedule has paid.
pub type Progress = unpaid | partly_paid | paid

internal fn Plan.progress(self, year: Year, today: Date) -> Progress {
  claim if succeeds { (result != :unpaid) == @has_begun_paying(year, today) }
  claim if succeeds { (result != :paid) == @has_more_to_pay(year, today) }
  claim if fails problem { is_past_calendar(problem, @schedule, year) }

  planned = payments(@schedule, year, 0)
  if planned.all(payment => payment.is_paid(today)) { return :paid }
  if planned.any(payment => payment.is_paid(today)) { :partly_paid } else { :unpaid }
}

// An instalment is due at the end of its month, so it has been paid once a later month has begun.
internal spec fn Plan.has_begun_paying(self, year: Int, today: Date) -> Bool {
  any instalment in @schedule { instalment.months_after_year_end < month_after(year, today) }
}

internal spec fn Plan.has_more_to_pay(self, year: Int, today: Date) -> Bool {
  any instalment in @schedule { instalment.months_after_year_end >= month_after(year, today) }
}

// This is 1 in the January after the year.
spec fn month_after(year: Int, today: Date) -> Int { (today.year - year - 1) * 12 + today.month }
