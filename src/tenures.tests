import ./samples { date, tenure }

fn summary(tenures: [Tenure]) -> List<Text> {
  postings(tenures, 2024, 2025).map(p => "{p.manager} {p.year} {p.hotel} {p.days} {p.target}")
}

test "a whole year earns the whole target, whether or not it's a leap year" {
  expect summary([tenure("Ann", "A")]) == ["Ann 2024 A 366 10000.00", "Ann 2025 A 365 10000.00"]
}

test "a handover shares the year by days" {
  handover = [tenure("Bo", "A", "2025-04-01"), tenure("Ann", "A", "2024-12-31", "2025-03-31")]
  expect summary(handover)
    == ["Ann 2024 A 1 27.32", "Ann 2025 A 90 2465.75", "Bo 2025 A 275 7534.25"]
}

test "two tenures at one hotel in a year make one posting" {
  raise = [
    tenure("Ann", "A", "2024-01-01", "2024-07-01"),
    tenure("Ann", "A", "2024-07-02", "2024-12-31", 20_000),
  ]
  expect summary(raise) == ["Ann 2024 A 366 15000.00"]
}

test "a manager may run two hotels at once" {
  expect summary([tenure("Ann", "B", "2025-01-01"), tenure("Ann", "A", "2025-01-01")])
    == ["Ann 2025 A 365 10000.00", "Ann 2025 B 365 10000.00"]
}

test "tenures outside the years have no postings" {
  expect summary([tenure("Ann", "A", to: "2023-12-31"), tenure("Bo", "A", "9999-12-31")]) == []
}

test "a hotel can't have two managers on one day" {
  ann = tenure("Ann", "A", to: each("2024-06-30", "2030-01-01", ""))
  others = [tenure("Bo", "A", "2024-06-30"), tenure("Cy", "B", "2022-01-01"), ann]
  expect summary(others) fails :overlapping_tenures("A", day) and day == date("2024-06-30")
}
