// Inputs that several modules' tests use.

import time { Date, Year }
import ./plan { Plan }
import ./results { Figures, Profit }
import ./schedule { Instalment, Schedule }
import ./tenures { Target, Tenure }
import ./terms { GuestBand, Hurdles, ProfitBand, RankBand, Terms }
import ./units { GuestScore, Name }
import ./worlds { Inputs }

pub fn figures(
  hotel: Name,
  profit: Profit,
  guest_score: GuestScore = 8,
  year: Year = 2024,
  peer_group: Name = "city",
) -> Figures {
  Figures { year, hotel, peer_group, profit, budget: 1000, guest_score }
}

// A hotel that's on budget, scores 8 and comes first earns exactly its manager's target.
pub fn sample_terms() -> Terms {
  Terms {
    hurdles: Hurdles { percent_of_budget: 80, guest_score: 6, days_in_post: 90 },
    profit_bands: [
      ProfitBand { from_percent_of_budget: 90, pays: 20 },
      ProfitBand { from_percent_of_budget: 100, pays: 40 },
    ],
    guest_bands: [GuestBand { from_score: 9, pays: 30 }, GuestBand { from_score: 8, pays: 20 }],
    rank_by: :profit,
    rank_bands: [RankBand { down_to_rank: 1, pays: 40 }, RankBand { down_to_rank: 2, pays: 10 }],
  }
}

pub fn date(text: Str) -> Date { Date.read(text) else panic("a test's date is valid") }

pub fn earlier(day: Str, results: [Figures]) -> results.EarlierRestatement {
  results.EarlierRestatement { day: date(day), results }
}

// An empty `to` means that the manager is still there.
pub fn tenure(
  manager: Name,
  hotel: Name,
  from: Str = "2020-01-01",
  to: Str = "",
  target_bonus: Target = 10_000,
) -> Tenure {
  end: Date? = if to.is_empty() { none } else { date(to) }
  Tenure { manager, hotel, from: date(from), to: end, target_bonus }
}

// Pays 60% on the next 31 March, and 20% on each of the two after that.
pub fn sample_schedule() -> Schedule {
  [
    Instalment { months_after_year_end: 3, percent: 60 },
    Instalment { months_after_year_end: 15, percent: 20 },
    Instalment { months_after_year_end: 27, percent: 20 },
  ]
}

pub fn sample_plan(protected: List<Name> = []) -> Plan {
  Plan {
    first_year: 2024,
    terms: sample_terms(),
    schedule: sample_schedule(),
    reclaim_within_months: 12,
    protected,
  }
}

// A restatement that corrects nothing.
pub fn unchanged(
  rows: [Figures],
  tenures: [Tenure],
  today: Str = "2026-01-08",
  plan: Plan = sample_plan(),
) -> Inputs {
  Inputs { plan, original: rows, restated: rows, tenures, today: date(today) }
}

// Ann's hotel A is ahead of Bo's hotel B.
pub fn both_hotels(year: Year) -> List<Figures> {
  [figures("A", 1200, year: year), figures("B", 1100, year: year)]
}

pub fn both_managers() -> List<Tenure> { [tenure("Bo", "B"), tenure("Ann", "A")] }
