// Protection over several restatements.

import ../bonuses { explain }
import ./answers { listed, statements, totals }
import ./example { add_year, again, set_profit, set_score }
import ./samples { date, earlier, figures, sample_plan, tenure }
import ./worlds { Inputs }

// After the example's restatement, York and Derby fall behind Leeds for 2026. Amir's gain is set
// against his write-off. A year later, Leeds misses a hurdle for 2026.
fn gain_then_fall(protected: Bool) -> Inputs {
  var inputs = again()
  if protected { inputs.plan.protected.push("Amir Shah") }

  add_year(edit inputs, 2026)
  set_profit(edit inputs.restated, "York", 2026, 360_000)
  set_profit(edit inputs.restated, "Derby", 2026, 270_000)
  inputs.earlier.push(earlier("2027-02-01", inputs.restated))

  inputs.today = date("2028-02-01")
  add_year(edit inputs, 2027)
  set_score(edit inputs.restated, "Leeds", 2026, 6.9)
  inputs
}

test "a protected manager isn't charged for a gain that was set against their write-off" {
  amir = statements(gain_then_fall(protected: true))[0]
  expect amir.difference() == -7200 and totals(amir) == [-2400, 0, 4800, 0]
  expect amir.settlement.still_written_off == 7200
  expect listed(amir.settlement.portions) == [
    "2025 Leeds 2028-03-31: 0.00 to 0.00",
    "2026 Leeds 2028-03-31: 960.00 to 0.00",
    "2027 Leeds 2028-03-31: 1440.00 to 1440.00",
    "2026 Leeds 2029-03-31: 1440.00 to 0.00",
    "2027 Leeds 2029-03-31: 480.00 to 480.00",
    "2027 Leeds 2030-03-31: 480.00 to 480.00",
  ]
}

test "a manager who isn't protected is charged for it" {
  amir = statements(gain_then_fall(protected: false))[0]
  expect amir.difference() == -7200 and totals(amir) == [-4800, 0, 2400, 0]
}

test "the statement says how much of the write-off is for protection" {
  expect explain(statements(gain_then_fall(protected: true))[0]).lines().last_items(3) == [
    "    -2,400.00  in unpaid portions",
    "    -4,800.00  written off, as it's too late to reclaim or is protected",
    "    Protected from other hotels' corrections: 2,400.00 of the write-off.",
  ]
}

test "notice applies to the cuts that remain" {
  var inputs = gain_then_fall(protected: true)
  inputs.plan.notice_days = 60
  inputs.earlier[1].day = date("2027-01-20")  // This one is too early to spare anything.
  amir = statements(inputs)[0]
  expect totals(amir) == [-2400, 0, 4800, 0] and amir.settlement.spared == 960
  expect amir.settlement.portions.map(portion => portion.after) == [0, 960, 1440, 0, 0, 0]
}

// Rule 4 of NOTES.md wins here over rule 13.
test "protection holds even if the payment that would have been too old was cut to nothing" {
  // Ann's award goes from 1,000 to 4,000 by B's correction, and back by her own, which takes all of
  // her first payment. Without B's, she'd have been paid 600 that's now too old to reclaim.
  inputs = Inputs {
    plan: sample_plan(["Ann"]),
    original: [figures("A", 850, 7), figures("B", 1200)],
    earlier: [
      earlier("2025-01-08", [figures("A", 850, 7), figures("B", 840)]),
      earlier("2025-02-01", [figures("A", 830, 7), figures("B", 840)]),
    ],
    restated: [figures("A", 830, 5), figures("B", 840)],
    tenures: [tenure("Ann", "A", to: "2024-12-31")],
    today: date("2026-04-01"),
  }

  ann = statements(inputs)[0]
  expect ann.accounts[0].planned.map(payment => payment.amount) == [0, 200, 800]
  expect totals(ann) == [-400, 0, 600, 0] and ann.settlement.for_protection == 600
}
