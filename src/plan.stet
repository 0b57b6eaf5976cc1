// A bonus plan, which applies to every year from its first.

import json { Json }
import time { Date, Year }
import ./schedule { Months, Schedule, payments }
import ./terms { Terms }
import ./units { Name }

pub data Plan {
  first_year: Year,
  terms: Terms,
  schedule: Schedule,
  reclaim_within_months: Months,  // Of each payment.
  protected: List<Name>,          // The managers who can't lose by another hotel's correction.
}

pub Plan is Json

// Whether a bonus for this year would have some portions paid and some still to come.
internal fn Plan.is_partly_paid(self, year: Year, today: Date) -> Bool {
  planned = payments(@schedule, year, 0)
  planned.any(payment => payment.is_paid(today))
    and not planned.all(payment => payment.is_paid(today))
}
