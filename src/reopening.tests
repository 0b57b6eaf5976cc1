import time { Year }
import ../bonuses { EarlierRestatement, Figures, Tenure, restate }
import ./samples { date, figures, sample_plan, tenure }
import ./schedule { Instalment }

fn both_hotels(year: Year) -> List<Figures> {
  [figures("A", 1200, year: year), figures("B", 1100, year: year)]
}

fn both_managers() -> List<Tenure> { [tenure("Bo", "B"), tenure("Ann", "A")] }

// Each manager's difference, the change in their portions, the cash and the write-off.
fn summary(statements: [Statement]) -> List<Text> {
  statements.map(s => {
    settled = "{s.change_in_portions()} {s.settlement.cash_reclaimed} {s.settlement.written_off}"
    "{s.manager} {s.difference()} = {settled}"
  })
}

fn unchanged(plan: Plan, rows: [Figures], tenures: [Tenure], today: Str) -> List<Text> {
  summary(restate(plan, rows, rows, tenures, date(today)))
}

test "one hotel's correction moves another manager's award, unless they're protected" {
  restated = [figures("A", 1200), figures("B", 1300)]
  today = date("2026-03-31")
  expect summary(restate(sample_plan(), both_hotels(2024), restated, both_managers(), today))
    == ["Ann -3000.00 = -3000.00 0.00 0.00", "Bo 3000.00 = 3000.00 0.00 0.00"]
  expect summary(restate(sample_plan(["Ann"]), both_hotels(2024), restated, both_managers(), today))
    == ["Ann 0.00 = 0.00 0.00 0.00", "Bo 3000.00 = 3000.00 0.00 0.00"]
}

test "a protected manager with two hotels keeps the place that passed from one to the other" {
  ann = [tenure("Ann", "A"), tenure("Ann", "B")]
  original = [figures("A", 1200), figures("B", 1100), figures("C", 1000)]
  restated = [figures("A", 1050), figures("B", 1100), figures("C", each(1000, 1075, 1300))]
  expect summary(restate(sample_plan(["Ann"]), original, restated, ann, date("2025-06-01")))
    == ["Ann 0.00 = 0.00 0.00 0.00"]
}

test "a correction follows the manager who was there, to their next hotel" {
  swapped = [
    tenure("Ann", "A", to: "2024-12-31"),
    tenure("Bo", "B", to: "2024-12-31"),
    tenure("Ann", "B", "2025-01-01"),
    tenure("Bo", "A", "2025-01-01"),
  ]
  original = both_hotels(2024) + both_hotels(2025)
  var restated = copy original
  restated[0].guest_score = 5

  // Ann has 2,000 unpaid from hotel A and 2,800 from B, which more than covers the 2,000 that
  // she was paid for A within the time limit.
  expect summary(restate(sample_plan(), original, restated, swapped, date("2026-06-01")))
    == ["Ann -10000.00 = -4800.00 0.00 5200.00", "Bo 0.00 = 0.00 0.00 0.00"]
}

test "a year can be left out only before its first payment or after its last" {
  rows = both_hotels(2024)
  expect unchanged(sample_plan(), rows, both_managers(), "2026-03-31").size == 2
  expect unchanged(sample_plan(), rows, both_managers(), "2026-04-01") fails :missing_year(2025)

  later = both_hotels(2025)
  expect unchanged(sample_plan(), later, both_managers(), "2027-03-31") fails :missing_year(2024)
  expect unchanged(sample_plan(), later + both_hotels(2026), both_managers(), "2027-04-01").size
    == 2
}

test "a year that's wholly unpaid can't be left out once a later one has been awarded" {
  var plan = sample_plan()
  plan.schedule = [
    Instalment { months_after_year_end: 15, percent: 50 },
    Instalment { months_after_year_end: 27, percent: 50 },
  ]
  original = [figures("A", 1200), figures("A", 700, year: 2026)]
  restated = [figures("A", 700), figures("A", 700, year: 2026)]
  between: List<Figures> = [figures("A", 1200, year: 2025)]
  ann = [tenure("Ann", "A")]
  today = date("2027-01-08")
  expect summary(restate(plan, original + between, restated + between, ann, today))
    == ["Ann -10000.00 = -10000.00 0.00 0.00"]
  expect restate(plan, original, restated, ann, today) fails :missing_year(2025)
}

test "inputs that don't fit together are refused" {
  rows = both_hotels(2024)
  expect unchanged(
    sample_plan(["Anne"]),
    rows,
    both_managers(),
    "2025-06-01",
  ) fails :unknown_protected_manager("Anne")
  expect unchanged(sample_plan(), rows, [tenure("Cy", "C")], "2025-06-01") fails :missing_results(
    :original,
    "C",
    2024,
  )
  expect unchanged(sample_plan(), both_hotels(2023), [], "2025-06-01") fails :year_before_plan(2023)
  expect unchanged(sample_plan(), rows, [], "2024-12-31") fails :year_not_over(2024, _)
}

// Ann runs this many hotels, and each earns her 10.6 trillion.
fn with_huge_awards(count: Int) -> List<Text> {
  var plan = sample_plan()
  plan.terms.rank_bands[0].pays = 1000
  rows = List.filled_by(count, n => figures("H{n}", 1000))
  tenures = rows.map(row => tenure("Ann", row.hotel, target_bonus: 1_000_000_000_000))
  unchanged(plan, rows, tenures, "2025-06-01")
}

test "awards are refused only when they're too large to add up" {
  expect with_huge_awards(8701) == ["Ann 0.00 = 0.00 0.00 0.00"]
  expect with_huge_awards(each(8702, 9000)) fails :total_too_large
}

expect unchanged(sample_plan(), [], both_managers(), "0000-01-01") == []

test "awards that would be paid again and again are refused before their total overflows" {
  var plan = sample_plan()
  plan.terms.rank_bands[0].pays = 1000
  rows = List.filled_by(5000, n => figures("H{n}", 1000))
  tenures = rows.map(row => tenure("Ann", row.hotel, target_bonus: 1_000_000_000_000))
  today = date("2025-06-01")
  var earlier: List<EarlierRestatement> = [
    EarlierRestatement { day: date("2025-05-01"), results: rows },
  ]
  expect restate(plan, rows, rows, tenures, today, earlier)[0].difference() == 0

  for edit row in earlier[0].results { row.guest_score = 0 }
  expect restate(plan, rows, rows, tenures, today, earlier) fails :total_too_large
}
