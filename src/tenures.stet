// Who ran each hotel when, and how much of each year's target bonus that gives them.

import csv
import time { Date, Year }
import ./problem { Problem }
import ./units { Money, Name }

// The limit keeps every award within Money's range.
pub type Target = Money where 0 <= it <= 1_000_000_000_000

// Both dates are included. To change a manager's target, end one tenure and start another.
pub data Tenure {
  manager: Name,
  hotel: Name,
  from: Date,
  to: Date?,             // This is none if they're still there.
  target_bonus: Target,  // For a whole year.
} where from <= (to else from), "a tenure can't end before it starts"

pub Tenure is csv.Csv

// All the time that one manager spent at one hotel in one year. Each posting gets one award.
pub data Posting {
  manager: Name,
  year: Year,
  hotel: Name,
  days: Int,
  target: Target,  // For those days.
}

internal spec fn Posting.is_for(self, manager: Str, hotel: Str, year: Int) -> Bool {
  @manager == manager and @hotel == hotel and @year == year
}

// The postings in the years `first..=last`, in order of manager, year and hotel.
pub fn postings(tenures: [Tenure], first: Int, last: Int) -> List<Posting> {
  claim if succeeds {
    every posting in result { posting.is_from(tenures) and first <= posting.year <= last }
  }

  claim if succeeds { result.all_distinct(posting => key_of(posting)) }
  claim if succeeds {
    has_every_posting(result, tenures, first, last) and never_overlap(tenures)
  }

  claim if fails problem { is_overlap(problem, tenures) }
  claim if succeeds { result.strictly_sorted((a, b) => key_of(a) < key_of(b)) }

  refuse_overlaps(tenures)

  services = total_service(tenures, first, last)
  var found = services.map(((manager, year, hotel), service) => Posting {
    manager,
    year,
    hotel,
    days: service.days,
    target: prorated_target(service.target_days, year),
  })

  spec unsorted = found
  prove every at, entry in services.entry_list() {
    key_of(unsorted[at]) == entry.key and unsorted[at].is_from(tenures)
  }

  prove every posting in unsorted { posting.is_from(tenures) and first <= posting.year <= last }
  prove unsorted.all_distinct(posting => key_of(posting))
  prove every tenure in tenures {
    every year: Year {
      if first <= year <= last and tenure.reaches(year) {
        services.has((tenure.manager, year, tenure.hotel))
      }
    }
  }

  prove has_every_posting(unsorted, tenures, first, last)

  found.sort_by(posting => (posting.manager[..], posting.year, posting.hotel[..]))
  proof permutation_distinct(found, unsorted, posting => key_of(posting))
  prove every posting in unsorted { found.has(posting) }
  found
}

// A manager, a year and a hotel.
pub type PostingKey = (Name, Year, Name)

pub spec fn key_of(posting: Posting) -> PostingKey {
  (posting.manager, posting.year, posting.hotel)
}

// The days of a posting, and the sum of the yearly target on each of them.
data Service { days: Int = 0, target_days: Money = 0 }

fn total_service(tenures: [Tenure], first: Int, last: Int) -> Map<PostingKey, Service> {
  claim are_totals(result, tenures, first, last)

  var services = Map<PostingKey, Service>()
  for at, tenure in tenures {
    invariant are_totals(services, tenures[..at], first, last)

    add_service(edit services, tenure, first, last)
  }

  services
}

fn add_service(edit services: Map<PostingKey, Service>, tenure: Tenure, first: Int, last: Int) {
  claim is_added(old services, services, tenure, first, last)

  for year in max(first, tenure.from.year)..min(last, tenure.to?.year else last) + 1 {
    invariant is_added(old services, services, tenure, first, min(year - 1, last))

    days = tenure.days_in(year)
    edit service = services.get_or_insert((tenure.manager, year, tenure.hotel), Service {})
    service.days += days
    service.target_days += tenure.target_bonus * days
  }
}

// This rounds once, so that splitting a tenure in two doesn't change the target.
fn prorated_target(target_days: Money, year: Year) -> Target {
  claim is_prorated(result, target_days.units, year)

  target_days.div(last_day(year).day_of_year(), :half_up)
}

// The tenure has to reach into the year.
fn Tenure.days_in(self, year: Year) -> Int {
  claim result == days_served(self, year)

  start = max(@from, Date { year, month: 1, day: 1 })
  end = min(@to else last_day(year), last_day(year))
  time.days_between(start, end) + 1
}

pub fn last_day(year: Year) -> Date { Date { year, month: 12, day: 31 } }

// A hotel has one manager at a time, or else a day's bonus would be earned twice.
fn refuse_overlaps(tenures: [Tenure]) {
  claim if succeeds { never_overlap(tenures) }
  claim if fails problem { is_overlap(problem, tenures) }

  ordered = tenures.sorted_by(tenure => (tenure.hotel[..], tenure.from))
  for at in 1..ordered.size {
    invariant every j in 0..min(at, ordered.size) {
      every i in 0..j {
        ordered[i].hotel != ordered[j].hotel or (ordered[i].to is some(to) and to < ordered[j].from)
      }
    }

    earlier = ordered[at - 1]
    later = ordered[at]
    if earlier.hotel == later.hotel and later.from <= (earlier.to else later.from) {
      prove earlier.includes(later.hotel, later.from) and later.includes(later.hotel, later.from)
      prove ordered.count(tenure => tenure.includes(later.hotel, later.from)) >= 2
      prove tenures.count(tenure => tenure.includes(later.hotel, later.from)) >= 2
      fail Problem.overlapping_tenures(later.hotel, later.from)
    }
  }

  proof permutation_all_pairs(ordered, tenures, (a, b) => are_apart(a, b))
}

// The rest is what the claims above mean.

internal spec fn Tenure.reaches(self, year: Int) -> Bool {
  @from.year <= year <= (@to?.year else year)
}

// Whether this tenure has the manager at the hotel at any time in the year.
spec fn Tenure.places(self, manager: Str, hotel: Str, year: Int) -> Bool {
  @manager == manager and @hotel == hotel and @reaches(year)
}

pub spec fn ran(tenures: [Tenure], manager: Str, hotel: Str, year: Int) -> Bool {
  any tenure in tenures { tenure.places(manager, hotel, year) }
}

// The manager really was there, and the days and the target are from all of their tenures there.
internal spec fn Posting.is_from(self, tenures: [Tenure]) -> Bool {
  ran(tenures, @manager, @hotel, @year)
    and @days == days_in_post(tenures, key_of(self))
    and is_prorated(@target, target_cent_days(tenures, key_of(self)), @year)
}

pub spec fn has_every_posting(all: [Posting], tenures: [Tenure], first: Int, last: Int) -> Bool {
  every tenure in tenures {
    every year: Year {
      if first <= year <= last and tenure.reaches(year) {
        any posting in all { posting.is_for(tenure.manager, tenure.hotel, year) }
      }
    }
  }
}

spec fn days_in_post(tenures: [Tenure], key: PostingKey) -> Int {
  tenures.sum(tenure => days_toward(tenure, key))
}

spec fn target_cent_days(tenures: [Tenure], key: PostingKey) -> Int {
  tenures.sum(tenure => cent_days_toward(tenure, key))
}

spec fn days_toward(tenure: Tenure, key: PostingKey) -> Int {
  (manager, year, hotel) = key
  if tenure.places(manager, hotel, year) { days_served(tenure, year) } else { 0 }
}

spec fn cent_days_toward(tenure: Tenure, key: PostingKey) -> Int {
  tenure.target_bonus.units * days_toward(tenure, key)
}

spec fn days_served(tenure: Tenure, year: Year) -> Int {
  opaque
  year_end = time.epoch_day(Date { year, month: 12, day: 31 })
  end = if tenure.to is some(to) { min(time.epoch_day(to), year_end) } else { year_end }
  end - max(time.epoch_day(tenure.from), time.epoch_day(Date { year, month: 1, day: 1 })) + 1
}

// The target is the average over the year's days, to the nearest cent, with a half rounded up.
spec fn is_prorated(target: Money, cent_days: Int, year: Int) -> Bool {
  length = if time.is_leap_year(year) { 366 } else { 365 }
  -length < 2 * (target.units * length - cent_days) <= length
}

spec fn are_totals(
  services: Map<PostingKey, Service>,
  tenures: [Tenure],
  first: Int,
  last: Int,
) -> Bool {
  every key: PostingKey {
    (manager, year, hotel) = key
    service = services.get(key) else Service {}
    services.has(key) == (first <= year <= last and ran(tenures, manager, hotel, year))
      and if first <= year <= last {
        service.days == days_in_post(tenures, key)
          and service.target_days.units == target_cent_days(tenures, key)
      }
  }
}

spec fn is_added(
  before: Map<PostingKey, Service>,
  after: Map<PostingKey, Service>,
  tenure: Tenure,
  first: Int,
  last: Int,
) -> Bool {
  every key: PostingKey {
    (manager, year, hotel) = key
    was = before.get(key) else Service {}
    if first <= year <= last and tenure.places(manager, hotel, year) {
      after.get(key) is some(now)
        and now.days == was.days + days_toward(tenure, key)
        and now.target_days.units == was.target_days.units + cent_days_toward(tenure, key)
    } else {
      after.get(key) == before.get(key)
    }
  }
}

pub spec fn never_overlap(tenures: [Tenure]) -> Bool {
  every j in 0..tenures.size {
    every i in 0..j { are_apart(tenures[i], tenures[j]) }
  }
}

spec fn are_apart(a: Tenure, b: Tenure) -> Bool {
  a.hotel != b.hotel or (a.to is some(to) and to < b.from) or (b.to is some(to) and to < a.from)
}

pub spec fn is_overlap(problem: Problem, tenures: [Tenure]) -> Bool {
  problem is :overlapping_tenures(hotel, day)
    and tenures.count(tenure => tenure.includes(hotel, day)) >= 2
}

spec fn Tenure.includes(self, hotel: Str, day: Date) -> Bool {
  @hotel == hotel and @from <= day and day <= (@to else day)
}
