// Who ran each hotel when, and how much of each year's target bonus that gives them.

import csv
import time { Date, Year }
import ./problem { Problem }
import ./units { Money, Name }

// The limit keeps every award within Money's range.
pub type Target = Money where 0 <= it <= 1_000_000_000_000

// Both dates are included. To change a manager's target, end one tenure and start another.
pub data Tenure {
  manager: Name,
  hotel: Name,
  from: Date,
  to: Date?,             // This is none if they're still there.
  target_bonus: Target,  // For a whole year.
} where from <= (to else from), "a tenure can't end before it starts"

pub Tenure is csv.Csv

// All the time that one manager spent at one hotel in one year. Each posting gets one award.
pub data Posting {
  manager: Name,
  year: Year,
  hotel: Name,
  days: Int,
  target: Target,  // For those days.
}

// The postings in the years `first..=last`, in order of manager, year and hotel.
pub fn postings(tenures: [Tenure], first: Int, last: Int) -> List<Posting> {
  refuse_overlaps(tenures)

  var stays = Map<(Name, Year, Name), List<Stay>>()
  for tenure in tenures {
    for year in max(first, tenure.from.year)..=min(last, tenure.to?.year else last) {
      stay = Stay { days: tenure.days_in(year), target_bonus: tenure.target_bonus }
      stays.get_or_insert((tenure.manager, year, tenure.hotel), []).push(stay)
    }
  }

  var found = stays.map(((manager, year, hotel), parts) => Posting {
    manager,
    year,
    hotel,
    days: parts.sum(stay => stay.days),
    target: prorated_target(parts, year),
  })

  found.sort_by(posting => (posting.manager[..], posting.year, posting.hotel[..]))
  found
}

// The part of a tenure that falls in one year.
data Stay { days: Int, target_bonus: Target }

// This rounds once, so that splitting a tenure in two doesn't change the target.
fn prorated_target(stays: [Stay], year: Year) -> Target {
  weighted: Money = stays.sum(stay => stay.target_bonus * stay.days)
  weighted.div(last_day(year).day_of_year(), :half_up)
}

// The tenure has to reach into the year.
fn Tenure.days_in(self, year: Year) -> Int {
  start = max(@from, Date { year, month: 1, day: 1 })
  end = min(@to else last_day(year), last_day(year))
  time.days_between(start, end) + 1
}

pub fn last_day(year: Year) -> Date { Date { year, month: 12, day: 31 } }

// A hotel has one manager at a time, or else a day's bonus would be earned twice.
fn refuse_overlaps(tenures: [Tenure]) {
  ordered = tenures.sorted_by(tenure => (tenure.hotel[..], tenure.from))
  for at in 1..ordered.size {
    earlier = ordered[at - 1]
    later = ordered[at]
    if earlier.hotel == later.hotel and later.from <= (earlier.to else later.from) {
      fail Problem.overlapping_tenures(later.hotel, later.from)
    }
  }
}
