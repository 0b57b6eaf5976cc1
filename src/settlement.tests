import time { Year }
import ./accounts { Balance }
import ./samples { date, sample_schedule }

// An award that was 1,000, seen on 1 June 2026 with a time limit of a year. So all of 2021's is out
// of time, 200 of 2023's and of 2024's is within it, and 200 of 2024's and 400 of 2025's is unpaid.
fn account(year: Year, revised: Money) -> Account {
  balance = Balance("A", year, 1000, sample_schedule())
  Account(balance, revised, sample_schedule(), 12, date("2026-06-01"))
}

// What's still to pay in each portion, the cash reclaimed and the amount written off.
fn outcome(accounts: [Account], guarantee: Money = 0) -> (List<Money>, Money, Money) {
  settled = settle(accounts, 0, guarantee)
  (settled.portions.map(portion => portion.after), settled.cash_reclaimed, settled.written_off)
}

test "a loss takes the unpaid portions, then recent cash, and the rest is written off" {
  expect outcome([account(2024, 850)]) == ([50], 0, 0)
  expect outcome([account(2024, 800)]) == ([0], 0, 0)
  expect outcome([account(2024, 799.99)]) == ([0], 0.01, 0)
  expect outcome([account(2024, 0)]) == ([0], 200, 600)
}

test "another year's portions are reduced before cash is reclaimed" {
  expect outcome([account(2023, 850)]) == ([], 150, 0)
  expect outcome([account(2023, 850), account(2025, 1000)]) == ([50, 200], 0, 0)
}

test "back pay for one year is set against an overpayment for another" {
  expect outcome([account(2021, 1100), account(2023, 850)]) == ([0], 50, 0)
  expect outcome([account(2021, 1200), account(2023, 850)]) == ([50], 0, 0)
}

test "an overpayment that's out of time reduces portions, but never causes a request for cash" {
  expect outcome([account(2021, 0), account(2025, 1000)]) == ([0, 0], 0, 600)
  expect outcome([account(2021, 0), account(2023, 850), account(2025, 1000)]) == ([0, 0], 0, 750)
}

test "a guarantee lowers the cash first, and then undoes cuts" {
  expect outcome([account(2024, 0)], guarantee: 600) == ([0], 200, 600)
  expect outcome([account(2024, 0)], guarantee: 600.01) == ([0], 199.99, 600.01)
  expect outcome([account(2024, 0)], guarantee: 900) == ([100], 0, 900)
}

test "the last cuts are undone first, so those for another award go before an award's own" {
  accounts = [account(2024, 1000), account(2025, 0)]
  expect outcome(accounts, guarantee: 1000) == ([0, 0, 0], 400, 0)
  expect outcome(accounts, guarantee: 1500) == ([100, 0, 0], 0, 500)
  expect outcome(accounts, guarantee: 1700) == ([200, 0, 100], 0, 700)
  expect outcome(accounts, guarantee: 2000) == ([200, 200, 200], 0, 1000)
}

// What's still to pay in each portion, what's set against the write-off and what's left of it.
fn after_write_off(written_off: Money, accounts: [Account]) -> (List<Money>, Money, Money) {
  settled = settle(accounts, written_off)
  to_pay = settled.portions.map(portion => portion.after)
  (to_pay, settled.set_against_write_off, settled.still_written_off)
}

test "a rise is set against an earlier write-off, out of the portions that are due soonest" {
  expect after_write_off(70, [account(2025, 1100)]) == ([0, 210, 220], 70, 0)
  expect after_write_off(500, [account(2025, 1100)]) == ([0, 180, 220], 100, 400)
}

test "only a rise in the manager's total is set against a write-off" {
  expect after_write_off(500, [account(2025, 1000)]) == ([200, 200], 0, 500)
  expect after_write_off(500, [account(2021, 1100), account(2023, 930)]) == ([0], 30, 470)
  expect after_write_off(500, [account(2021, 1100), account(2023, 850)]) == ([0], 0, 500)
  expect after_write_off(500, [account(2024, 0)]) == ([0], 0, 1100)
}

expect outcome([]) == ([], 0, 0)
