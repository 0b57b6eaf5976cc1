import ./samples { date, sample_schedule }

fn planned(schedule: Schedule, year: Year, amount: Money) -> List<Text> {
  payments(schedule, year, amount).map(payment => "{payment.due} {payment.amount}")
}

fn all_after(months: Months) -> Schedule {
  [Instalment { months_after_year_end: months, percent: 100 }]
}

test "a bonus is split to the cent" {
  expect planned(sample_schedule(), 2024, 100.03)
    == ["2025-03-31 60.02", "2026-03-31 20.01", "2027-03-31 20.00"]
}

test "a payment is due at the end of its month" {
  expect planned(all_after(0), 2023, 1) == ["2023-12-31 1.00"]
  expect planned(all_after(2), 2023, 1) == ["2024-02-29 1.00"]
  expect planned(all_after(each(96_000, Int.max_value())), 2023, 1) fails :due_after_9999(2023)
}

test "a payment counts as paid from the day after it's due" {
  payment = Payment { due: date("2025-03-31"), amount: 1 }
  expect not payment.is_paid(date("2025-03-31"))
  expect payment.is_paid(date("2025-04-01"))
}

test "the time limit includes its last day" {
  payment = Payment { due: date("2024-02-29"), amount: 1 }
  expect payment.is_within(12, date("2025-02-28"))
  expect not payment.is_within(12, date("2025-03-01"))
  expect not payment.is_within(0, date("2024-03-01"))
  expect payment.is_within(Int.max_value(), date("9999-12-31"))
}
