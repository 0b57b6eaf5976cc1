import time { Year }
import ./accounts { Revision }
import ./samples { date, sample_schedule }

// An award that was 1,000, seen on 1 June 2026 with a time limit of a year. So all of 2021's is out
// of time, 200 of 2023's and of 2024's is within it, and 200 of 2024's and 400 of 2025's is unpaid.
fn account(year: Year, revised: Money) -> Account {
  award = Revision { hotel: "A", year, original: 1000, revised }
  Account(award, sample_schedule(), 12, date("2026-06-01"))
}

// What's still to pay in each portion, the cash reclaimed and the amount written off.
fn outcome(accounts: [Account]) -> (List<Money>, Money, Money) {
  settled = settle(accounts)
  (settled.portions.map(portion => portion.after), settled.cash_reclaimed, settled.written_off)
}

test "a loss takes the unpaid portions, then recent cash, and the rest is written off" {
  expect outcome([account(2024, 850)]) == ([50], 0, 0)
  expect outcome([account(2024, 800)]) == ([0], 0, 0)
  expect outcome([account(2024, 799.99)]) == ([0], 0.01, 0)
  expect outcome([account(2024, 0)]) == ([0], 200, 600)
}

test "another year's portions are reduced before cash is reclaimed" {
  expect outcome([account(2023, 850)]) == ([], 150, 0)
  expect outcome([account(2023, 850), account(2025, 1000)]) == ([50, 200], 0, 0)
}

test "back pay for one year is set against an overpayment for another" {
  expect outcome([account(2021, 1100), account(2023, 850)]) == ([0], 50, 0)
  expect outcome([account(2021, 1200), account(2023, 850)]) == ([50], 0, 0)
}

test "an overpayment that's out of time reduces portions, but never causes a request for cash" {
  expect outcome([account(2021, 0), account(2025, 1000)]) == ([0, 0], 0, 600)
  expect outcome([account(2021, 0), account(2023, 850), account(2025, 1000)]) == ([0, 0], 0, 750)
}

expect outcome([]) == ([], 0, 0)
