import ./answers { statements, summary }
import ./example { again }
import ./samples {
  both_hotels, both_managers, date, earlier, figures, sample_plan, tenure, unchanged,
}
import ./schedule { Instalment }
import ./worlds

test "a year can be left out only before its first payment or after its last" {
  rows = both_hotels(2024)
  expect statements(unchanged(rows, both_managers(), "2026-03-31")).size == 2
  expect statements(unchanged(rows, both_managers(), "2026-04-01")) fails :missing_year(2025)

  later = both_hotels(2025)
  expect statements(unchanged(later, both_managers(), "2027-03-31")) fails :missing_year(2024)
  expect statements(unchanged(later + both_hotels(2026), both_managers(), "2027-04-01")).size == 2
}

test "a year that's wholly unpaid can't be left out once a later one has been awarded" {
  rows = [figures("A", 1200), figures("A", 700, year: 2026)]
  var inputs = unchanged(rows, [tenure("Ann", "A")], "2027-01-08")
  inputs.restated[0].profit = 700
  inputs.plan.schedule = [
    Instalment { months_after_year_end: 15, percent: 50 },
    Instalment { months_after_year_end: 27, percent: 50 },
  ]
  expect statements(inputs) fails :missing_year(2025)

  between = figures("A", 1200, year: 2025)
  inputs.original.push(between)
  inputs.restated.push(between)
  expect summary(statements(inputs)) == ["Ann -10000.00 = -10000.00 0.00 0.00"]
}

test "inputs that don't fit together are refused" {
  rows = both_hotels(2024)
  misspelled = unchanged(rows, both_managers(), "2025-06-01", sample_plan(["Anne"]))
  expect statements(misspelled) fails :unknown_protected_manager("Anne")

  unlisted = unchanged(rows, [tenure("Cy", "C")], "2025-06-01")
  expect statements(unlisted) fails :missing_results(:original, "C", 2024)
  expect statements(unchanged(both_hotels(2023), [], "2025-06-01")) fails :year_before_plan(2023)
  expect statements(unchanged(rows, [], "2024-12-31")) fails :year_not_over(2024, _)
}

expect statements(unchanged([], both_managers(), "0000-01-01")).is_empty()

// Ann runs this many hotels, and each earns her 10.6 trillion.
fn with_huge_awards(count: Int) -> worlds.Inputs {
  var plan = sample_plan()
  plan.terms.rank_bands[0].pays = 1000
  rows = List.filled_by(count, n => figures("H{n}", 1000))
  tenures = rows.map(row => tenure("Ann", row.hotel, target_bonus: 1_000_000_000_000))
  unchanged(rows, tenures, "2025-06-01", plan)
}

test "awards are refused only when they're too large to add up" {
  expect summary(statements(with_huge_awards(8701))) == ["Ann 0.00 = 0.00 0.00 0.00"]
  expect statements(with_huge_awards(each(8702, 9000))) fails :total_too_large
}

test "awards that would be paid again and again are refused before their total overflows" {
  var inputs = with_huge_awards(5000)
  inputs.earlier = [earlier("2025-05-01", inputs.original)]
  expect statements(inputs)[0].difference() == 0

  for edit row in inputs.earlier[0].results { row.guest_score = 0 }
  expect statements(inputs) fails :total_too_large
}

test "an earlier restatement whose awards were too large is refused by its day" {
  var inputs = with_huge_awards(8702)
  inputs.earlier = [earlier("2025-05-01", inputs.original)]
  expect statements(inputs) fails :earlier_refused(_, :total_too_large)
}

// In the order in which they're reported.
type Slip =
  | late_earlier
  | short_earlier
  | capitals
  | repeated_row
  | dropped_row
  | early_year
  | unknown_protected
  | overlap
  | unlisted_hotel
  | rename

fn make(slip: Slip, edit inputs: worlds.Inputs) {
  match slip {
    :late_earlier => inputs.earlier[0].day = date("2027-02-01")
    :short_earlier => inputs.earlier[0].results.retain(row => row.hotel != "Corby")
    :capitals => inputs.restated[1].peer_group = "City"
    :repeated_row => inputs.restated.push(inputs.restated[0])
    :dropped_row => inputs.restated.remove(2)
    :early_year => inputs.plan.first_year = 2025
    :unknown_protected => inputs.plan.protected.push("Eve Novak")
    :overlap => inputs.tenures.push(tenure("Finn Berg", "York", "2025-01-01"))
    :unlisted_hotel => inputs.tenures.push(tenure("Finn Berg", "Hull", "2025-01-01"))
    :rename => for edit row in inputs.restated {
      if row.peer_group == "roadside" { row.peer_group = "motorway" }
    }
  }
}

// The earlier restatement is left out unless it has a mistake, as it would share some of today's.
fn problem_with(slips: [Slip]) -> Problem? {
  var inputs = again()
  if not slips.has(:late_earlier) and not slips.has(:short_earlier) { inputs.earlier.clear() }
  for slip in slips { make(slip, edit inputs) }
  _ = statements(inputs) catch problem { return problem }
  none
}

test "of two mistakes, the same one is always reported" {
  first = each(Slip.all)
  alone = problem_with([first])
  expect alone is not none
  for second in Slip.all[Int(first) + 1..] {
    expect problem_with([second]) != alone and problem_with([second, first]) == alone
  }
}

test "a payment after the year 9999 is reported before a rename, today or on an earlier day" {
  var inputs = again()
  inputs.plan.schedule[2].months_after_year_end = 99_999
  for edit held in inputs.tenures { held.to = held.to else date("2025-12-31") }
  make(:rename, edit inputs)
  expect statements(worlds.Inputs { ..inputs, earlier: [] }) fails :due_after_9999(2024)

  inputs.earlier = [earlier("2027-01-08", inputs.restated)]
  expect statements(inputs) fails :earlier_refused(_, :due_after_9999(2024))
}
