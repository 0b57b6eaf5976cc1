// Each test changes the inputs in example/, whose results stop at 2025, and restates on 2027-01-08.

import time { Year }
import ../bonuses { Instalment, Statement, explain }
import ./answers { statements }
import ./example { add_year, example }
import ./samples { date, tenure }
import ./worlds

fn uncounted(inputs: worlds.Inputs) -> List<List<Year>> {
  statements(inputs).map(statement => statement.uncounted_years)
}

fn last_lines(statement: Statement, count: Size) -> List<Text> {
  explain(statement).lines().last_items(count).map(line => Text(line))
}

const ending_without_2026: List<Text> = [
  "    -3,360.00  in unpaid portions",
  "    -1,440.00  in cash to repay, as nothing awarded so far is left unpaid",
  "    -7,200.00  written off, as it's too late to reclaim",
  "    Not counted: 2026. A bonus not yet awarded could lower the cash to repay.",
]

test "a manager who is asked for cash is told of the year that wasn't counted" {
  found = statements(example())
  expect last_lines(found[0], 4) == ending_without_2026
  expect found[1..].all(other => not explain(other).contains("Not counted"))
  expect uncounted(example()) == [[2026], [], [2026], [2026]]
}

test "one day in post is enough for a year to be uncounted" {
  var inputs = example()
  inputs.tenures[0].to = date("2025-12-31")
  expect uncounted(inputs)[0] == []
  expect last_lines(statements(inputs)[0], 2) == [
    "    -1,440.00  in cash to repay, as nothing is left unpaid",
    "    -7,200.00  written off, as it's too late to reclaim",
  ]

  inputs.tenures[0].to = date("2026-01-01")
  expect last_lines(statements(inputs)[0], 4) == ending_without_2026
}

test "several uncounted years are named, earliest first" {
  var inputs = example()
  inputs.original.retain(row => row.year != 2025)
  inputs.restated.retain(row => row.year != 2025)
  inputs.plan.schedule = [
    Instalment { months_after_year_end: 15, percent: 50 },
    Instalment { months_after_year_end: 27, percent: 50 },
  ]
  found = statements(inputs)
  expect found[0].change_in_portions() == -6000 and found[0].settlement.cash_reclaimed == 6000
  expect last_lines(found[0], 1)
    == ["    Not counted: 2025, 2026. A bonus not yet awarded could lower the cash to repay."]
  expect uncounted(inputs) == [[2025, 2026], [2025], [2025, 2026], [2025, 2026]]
}

test "a year isn't uncounted if the results have it, or it has been paid" {
  var inputs = example()
  add_year(edit inputs, 2026)
  inputs.plan.first_year = each(2024, 2021)
  expect uncounted(inputs) == [[], [], [], []]
  found = statements(inputs)
  expect last_lines(found[0], 2) == [
    "    -5,760.00  in unpaid portions",
    "    -6,240.00  written off, as it's too late to reclaim",
  ]
}

test "a hotel that's in no results gives an uncounted year, but no statement by itself" {
  var inputs = example()
  inputs.tenures.push(tenure("Ben Okafor", "Hull", "2026-12-31"))
  inputs.tenures.push(tenure("Eve Novak", "Bath", "2026-01-01"))
  expect uncounted(inputs) == [[2026], [2026], [2026], [2026]]
}

test "a year is uncounted from the day after it ends until its first payment has been made" {
  expect uncounted(worlds.Inputs { ..example(), today: date("2026-12-31") })[0] == []
  today = date(each("2027-01-01", "2027-03-31"))
  expect uncounted(worlds.Inputs { ..example(), today })[0] == [2026]
  expect uncounted(worlds.Inputs { ..example(), today: date("2027-04-01") }) fails :missing_year(
    2026
  )
}
