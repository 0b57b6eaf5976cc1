import ../bonuses { restate }
import ./answers { summary }
import ./samples { both_hotels, both_managers, date, figures, sample_plan, tenure }

test "one hotel's correction moves another manager's award, unless they're protected" {
  restated = [figures("A", 1200), figures("B", 1300)]
  today = date("2026-03-31")
  expect summary(restate(sample_plan(), both_hotels(2024), restated, both_managers(), today))
    == ["Ann -3000.00 = -3000.00 0.00 0.00", "Bo 3000.00 = 3000.00 0.00 0.00"]
  expect summary(restate(sample_plan(["Ann"]), both_hotels(2024), restated, both_managers(), today))
    == ["Ann 0.00 = 0.00 0.00 0.00", "Bo 3000.00 = 3000.00 0.00 0.00"]
}

test "a protected manager with two hotels keeps the place that passed from one to the other" {
  ann = [tenure("Ann", "A"), tenure("Ann", "B")]
  original = [figures("A", 1200), figures("B", 1100), figures("C", 1000)]
  restated = [figures("A", 1050), figures("B", 1100), figures("C", each(1000, 1075, 1300))]
  expect summary(restate(sample_plan(["Ann"]), original, restated, ann, date("2025-06-01")))
    == ["Ann 0.00 = 0.00 0.00 0.00"]
}

test "a correction follows the manager who was there, to their next hotel" {
  swapped = [
    tenure("Ann", "A", to: "2024-12-31"),
    tenure("Bo", "B", to: "2024-12-31"),
    tenure("Ann", "B", "2025-01-01"),
    tenure("Bo", "A", "2025-01-01"),
  ]
  original = both_hotels(2024) + both_hotels(2025)
  var restated = copy original
  restated[0].guest_score = 5

  // Ann has 2,000 unpaid from hotel A and 2,800 from B, which more than covers the 2,000 that
  // she was paid for A within the time limit.
  expect summary(restate(sample_plan(), original, restated, swapped, date("2026-06-01")))
    == ["Ann -10000.00 = -4800.00 0.00 5200.00", "Bo 0.00 = 0.00 0.00 0.00"]
}
