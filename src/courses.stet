// The course of an award is every amount that it has had. Settling needs to know nothing more of
// it.

import time { Year }
import ./units { Money, Name }

pub data Course {
  hotel: Name,
  year: Year,
  first: Money,           // On the original results.
  restated: List<Money>,  // After each restatement that had its year, in order.
}

pub fn Course.latest(self) -> Money { @restated.last() else @first }

// What it became this many restatements before the latest, or none if that one didn't have its
// year. No restatement drops a year, so those that had it are the latest ones.
pub fn Course.amount_at(self, ago: Int) -> Money? { @restated.get(@restated.size - 1 - ago) }

// The course as it stood before the latest restatement.
pub fn Course.without_latest(self) -> Course {
  require not @restated.is_empty()

  Course { ..self, restated: @restated[..@restated.size - 1] }
}
