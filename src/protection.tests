// Protection over several restatements.

import time { Year }
import ../bonuses { Figures, Statement }
import ./example { example, statements }
import ./restating_again { earlier, set_score, totals }
import ./samples { date }
import ./worlds { Inputs }

// The example's restated figures for 2025, as another year's.
fn copy_of_2025(year: Year) -> List<Figures> {
  example().restated.filter(row => row.year == 2025).map(row => Figures { ..row, year })
}

// After the example's restatement, York and Derby fall behind Leeds for 2026. Amir's gain is set
// against his write-off. A year later, Leeds misses a hurdle for 2026.
fn gain_then_fall(protected: Bool) -> Inputs {
  var inputs = example()
  if protected { inputs.plan.protected.push("Amir Shah") }
  inputs.original += copy_of_2025(2026) + copy_of_2025(2027)

  var rivals_fall = copy_of_2025(2026)
  rivals_fall[1].profit = 360_000  // York
  rivals_fall[2].profit = 270_000  // Derby
  second = inputs.restated + rivals_fall
  inputs.earlier = [earlier("2027-01-08", inputs.restated), earlier("2027-02-01", second)]

  inputs.today = date("2028-02-01")
  inputs.restated = second + copy_of_2025(2027)
  set_score(edit inputs.restated, "Leeds", 2026, 6.9)
  inputs
}

fn listed(statement: Statement) -> List<Text> {
  statement.settlement.portions.map(p => "{p.year} {p.due}: {p.before} to {p.after}")
}

test "a protected manager isn't charged for a gain that was set against their write-off" {
  amir = statements(gain_then_fall(protected: true))[0]
  expect amir.difference() == -7200 and totals(amir) == [-2400, 0, 4800, 0]
  expect amir.settlement.still_written_off == 7200
  expect listed(amir) == [
    "2025 2028-03-31: 0.00 to 0.00",
    "2026 2028-03-31: 960.00 to 0.00",
    "2027 2028-03-31: 1440.00 to 1440.00",
    "2026 2029-03-31: 1440.00 to 0.00",
    "2027 2029-03-31: 480.00 to 480.00",
    "2027 2030-03-31: 480.00 to 480.00",
  ]
}

test "a manager who isn't protected is charged for it" {
  amir = statements(gain_then_fall(protected: false))[0]
  expect amir.difference() == -7200 and totals(amir) == [-4800, 0, 2400, 0]
}
