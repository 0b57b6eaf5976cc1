// Each test starts from the inputs in example/. In an earlier restatement, one award's portion is
// cut for another's sake. Today, the cut portion's own award falls.

import ../bonuses { GuestScore, Money, NoticeDays }
import ./answers { statements, totals }
import ./example { add_year, set_score, uncorrected }
import ./samples { earlier }
import ./worlds { Inputs }

// York's guest score for 2025 was corrected on 2027-02-01, and nothing more has changed.
fn after_2025(score: GuestScore, notice_days: NoticeDays, today: Str) -> Inputs {
  var inputs = uncorrected(today, notice_days)
  add_year(edit inputs, 2026)
  set_score(edit inputs.restated, "York", 2025, score)
  Inputs { ..inputs, earlier: [earlier("2027-02-01", inputs.restated)] }
}

// Chloe's settlement, if York misses the hurdle for guests in these years.
fn missing_hurdle(take inputs: Inputs, years: [Int]) -> List<Money> {
  for year in years { set_score(edit inputs.restated, "York", year, 6) }
  totals(statements(inputs)[2])
}

test "cash that a portion covered can be reclaimed when that portion's award falls" {
  inputs = after_2025(6, 0, each("2027-02-02", "2027-03-31"))
  expect missing_hurdle(inputs, [2026]) == [-6000, 5000, 0, 0]
}

test "covered cash is too old once its own payment is" {
  expect missing_hurdle(after_2025(6, 0, "2027-04-01"), [2026]) == [-4400, 1600, 5000, 0]
}

test "cash that was spared can be reclaimed when the cut portion's award falls" {
  expect missing_hurdle(after_2025(7.5, 60, "2027-04-01"), [2026]) == [-3600, 7400, 0, 0]
}

test "spared cash is reclaimed only once, though both awards fall" {
  // She was paid 2,200 for 2025 and 6,600 for 2026 within the limit.
  expect missing_hurdle(after_2025(7.5, 60, "2027-04-01"), [2025, 2026]) == [-3600, 8800, 6600, 0]
}

test "a spared portion that's still unpaid is cut when the award that spared it falls" {
  inputs = after_2025(7.5, 60, "2027-03-01")
  expect missing_hurdle(inputs, [2026]) == [-11_000, 0, 0, 0]

  // Every portion goes, and then the 6,600 that she was paid for 2025 in March 2026.
  expect missing_hurdle(inputs, [2024, 2025, 2026]) == [-14_000, 8200, 4800, 0]
}

// It has been recovered once, from the cut portion, so only that portion's award can reclaim it.
test "the spared part of a payment no longer counts toward the award that it's paid on" {
  accounts = statements(after_2025(7.5, 60, "2027-04-01"))[2].accounts
  expect accounts.map(account => account.moved.paid_within_limit) == [0, -800, 800]

  // So 1,400 can be reclaimed for 2025 and 1,600 for 2024, and her portions cover both.
  expect missing_hurdle(after_2025(7.5, 60, "2027-04-01"), [2024, 2025]) == [-3600, 0, 12_400, 0]
}
