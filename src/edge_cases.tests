// Cases on either side of a hurdle, a tie or zero. Each starts from the inputs in example/.

import ../bonuses { explain }
import ./answers { listed, statements, totals }
import ./example { example, set_profit, uncorrected }
import ./samples { date }

test "an award that misses the hurdle for days is shown in full, and one more day earns it" {
  var inputs = example()
  inputs.tenures[2].to = date("2025-03-30")  // Ben's
  expect explain(statements(inputs)[1]).contains("""
      2025 at Derby: unchanged at 0.00
        89 days in post, for a target of 2,194.52
                               original      restated
        Profit               325,500.00    347,200.00
        Budget               310,000.00    310,000.00
        Percent of budget        105.00        112.00
        Guest score                8.30          8.30
        Rank                  2 in city     1 in city
        Hurdles missed     days in post  days in post

    """)

  inputs.tenures[2].to = date("2025-03-31")
  expect explain(statements(inputs)[1])
    .contains("  2025 at Derby: up 443.83, from 1,775.35 to 2,219.18\n")
}

test "a corrected budget can share first place, or take it" {
  var inputs = uncorrected()
  inputs.restated[1].budget = 385_700  // York in 2024
  [amir, _, chloe, _] = statements(inputs) else panic("there are four managers")
  for tied in [amir.awards[0].restated, chloe.awards[0].restated] {
    expect tied.figures.percent_of_budget() == 112 and tied.rank == 1
  }

  expect chloe.difference() == 2000 and amir.difference() == 0

  inputs.restated[1].budget = 385_000
  overtaken = statements(inputs)[0]
  expect overtaken.difference() == -2400
  expect explain(overtaken).contains("-2,400.00  from other hotels' corrections")
  expect listed(overtaken.settlement.portions)[0] == "2024 Leeds 2027-03-31: 2400.00 to 0.00"
}

test "a loss of a cent is shown with its sign, and the fall comes out of both hotels' portions" {
  var inputs = uncorrected()
  set_profit(edit inputs.restated, "Corby", 2025, -0.01)
  dana = statements(inputs)[3]
  expect explain(dana).contains("""
        Profit                210,000.00          -0.01
        Budget                200,000.00     200,000.00
        Percent of budget         105.00          -0.01

    """)
  expect dana.difference() == -3967.12 and totals(dana) == [-3967.12, 0, 0, 0]
  expect listed(dana.settlement.portions) == [
    "2024 Corby 2027-03-31: 960.00 to 0.00",
    "2025 Corby 2027-03-31: 793.43 to 0.00",
    "2025 Derby 2027-03-31: 725.92 to 0.00",
    "2025 Corby 2028-03-31: 793.42 to 0.00",
    "2025 Derby 2028-03-31: 725.92 to 31.57",
  ]
}
