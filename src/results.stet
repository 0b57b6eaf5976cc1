// What each hotel reported for each year, and how earlier restatements corrected it.

import csv
import time { Date, Year }
import ./units { GuestScore, Money, Name, Percent }

// A trillion is as much as can be divided by a budget of one cent and still fit in a Percent.
pub type Profit = Money where -1_000_000_000_000 <= it <= 1_000_000_000_000
pub type Budget = Money where 0 < it <= 1_000_000_000_000

// One hotel's results for one calendar year.
pub data Figures {
  year: Year,
  hotel: Name,
  peer_group: Name,  // It's ranked among the hotels that have the same group in that year.
  profit: Profit,
  budget: Budget,  // The profit that was expected of it.
  guest_score: GuestScore,
}

pub Figures is csv.Csv

internal spec fn Figures.is_for(self, hotel: Str, year: Int) -> Bool {
  @hotel == hotel and @year == year
}

pub spec fn has_no_repeats(rows: [Figures]) -> Bool {
  rows.all_distinct(row => (row.year, row.hotel))
}

// The profit as a percentage of the budget. It's rounded down, so a near miss is still a miss.
pub fn Figures.percent_of_budget(self) -> Percent {
  claim result.units * @budget.units <= @profit.units * 10_000 < (result.units + 1) * @budget.units

  Percent.units((@profit.units * 10_000).floor_div(@budget.units))
}

// What a plan can rank hotels by.
pub type Measure = profit | percent_of_budget | guest_score

// The result that's ranked, in hundredths. Higher is better.
internal fn Figures.score(self, measure: Measure) -> Int {
  match measure {
    :profit => @profit.units
    :percent_of_budget => @percent_of_budget().units
    :guest_score => @guest_score.units
  }
}

// A restatement that has been carried out. It covers only the years that its results have.
pub data EarlierRestatement { day: Date, results: List<Figures> }

internal spec fn EarlierRestatement.has_year(self, year: Int) -> Bool {
  any row in @results { row.year == year }
}

pub fn by_day(earlier: [EarlierRestatement]) -> List<EarlierRestatement> {
  claim is_permutation(result, earlier)
  claim every at in 1..result.size { result[at - 1].day <= result[at].day }

  earlier.sorted_by(restatement => restatement.day)
}

// The original results, and then those results with each earlier restatement's rows put in.
pub spec fn past_results(original: [Figures], earlier: [EarlierRestatement]) -> [[Figures]] {
  [original] + earlier.map(restatement => with_rows(original, restatement.results))
}

pub spec fn with_rows(original: [Figures], rows: [Figures]) -> [Figures] {
  original.map(row => rows.last_where(other => other.is_for(row.hotel, row.year)) else row)
}

// How many of the earlier restatements came before the first that has this year.
pub spec fn count_before_year(earlier: [EarlierRestatement], year: Int) -> Int {
  earlier.find_where(restatement => restatement.has_year(year)) else earlier.size
}
