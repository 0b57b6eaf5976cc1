import ./answers { listed }
import ./samples { date, sample_schedule }

// An award of 1,000 for 2024, which pays 600, 200 and 200 in March 2025, 2026 and 2027.
fn account(revised: Money, today: Str, limit: Months = 24) -> Account {
  Account(
    Balance("A", 2024, 1000, sample_schedule()),
    revised,
    sample_schedule(),
    limit,
    date(today),
  )
}

test "a small fall comes out of the next portion" {
  small = account(750, "2025-06-01")
  expect listed(small.unpaid)
    == ["2024 A 2026-03-31: 200.00 to 0.00", "2024 A 2027-03-31: 200.00 to 150.00"]
  expect small.paid == 600 and small.overpaid == 0
}

test "a fall beyond the unpaid portions is an overpayment" {
  large = account(500, "2026-06-01")
  expect listed(large.unpaid) == ["2024 A 2027-03-31: 200.00 to 0.00"]
  expect large.overpaid == 300 and large.reclaimable == 300
}

test "only payments within the time limit can be reclaimed" {
  expect account(100, "2026-03-31", 12).reclaimable == 500
  expect account(100, "2026-04-01", 12).reclaimable == 200
  expect account(100, "2028-04-01", 12).reclaimable == 0
}

test "a rise is paid now for the past, and on schedule for the rest" {
  expect listed(account(1100, "2025-06-01").unpaid) == [
    "2024 A 2025-06-01: 0.00 to 60.00",
    "2024 A 2026-03-31: 200.00 to 220.00",
    "2024 A 2027-03-31: 200.00 to 220.00",
  ]
  expect listed(account(1100, "2040-01-01").unpaid) == ["2024 A 2040-01-01: 0.00 to 100.00"]
}

// The same award on 1 June 2026, after earlier restatements have changed its three payments.
fn reopened(amounts: [Money; 3], revised: Money) -> Account {
  var balance = Balance("A", 2024, 1000, sample_schedule())
  for at, amount in amounts { balance.planned[at].amount = amount }
  Account(balance, revised, sample_schedule(), 12, date("2026-06-01"))
}

test "a portion that was cut before can't be cut again, and a rise is added to what's left" {
  expect listed(reopened([600, 200, 50], 900).unpaid) == ["2024 A 2027-03-31: 50.00 to 0.00"]
  expect reopened([600, 200, 50], 900).overpaid == 50
  expect listed(reopened([600, 200, 50], 1100).unpaid)
    == ["2024 A 2026-06-01: 0.00 to 80.00", "2024 A 2027-03-31: 50.00 to 70.00"]
}

test "cash can be reclaimed only as far as all of it exceeds the new award" {
  expect reopened([600, 200, 0], 800).reclaimable == 0
  expect reopened([600, 200, 0], 799.99).reclaimable == 0.01
  expect reopened([600, 200, 0], 0).reclaimable == 200
  expect reopened([600, 30, 0], 0).reclaimable == 30
}
