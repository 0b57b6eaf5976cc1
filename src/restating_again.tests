// Each test starts from the inputs in example/. Its restated results are an earlier restatement on
// 2027-01-08, and today is 2027-02-01.

import ../bonuses { Figures, Problem, Statement, explain }
import ./answers { listed, refusal, statements, totals }
import ./example { add_year, again, example, set_score, uncorrected }
import ./samples { date, earlier }
import ./worlds { Inputs }

test "restating to the same results changes nothing" {
  found = statements(again())
  expect found.map(statement => statement.revised()) == [2400, 11_663, 21_000, 13_304.12]
  expect found.all(statement => statement.difference() == 0 and totals(statement) == [0, 0, 0, 0])
  expect found.map(statement => statement.settlement.still_written_off) == [7200, 0, 0, 0]
  expect found[0].repaid_earlier == 1440 and found[0].since == date("2027-01-08")
}

test "undoing a restatement doesn't pay again what was written off" {
  [amir, ben, chloe, _] = statements(Inputs { ..again(), restated: example().original })
    else panic("there are four managers")
  expect amir.original() == 2400 and amir.revised() == 14_400
  expect totals(amir) == [4800, 0, 0, 7200] and amir.settlement.still_written_off == 0
  expect listed(amir.settlement.portions) == [
    "2024 Leeds 2027-02-01: 0.00 to 2400.00",
    "2024 Leeds 2027-03-31: 0.00 to 2400.00",
    "2025 Leeds 2027-03-31: 0.00 to 0.00",
    "2025 Leeds 2028-03-31: 0.00 to 0.00",
  ]
  expect chloe.original() == 21_000 and chloe.revised() == 21_000
  expect ben.difference() == -2692.60 and totals(ben) == [-2692.60, 0, 0, 0]
  expect listed(ben.settlement.portions) == [
    "2024 Derby 2027-03-31: 1440.00 to 0.00",
    "2025 Derby 2027-03-31: 892.60 to 0.00",
    "2025 Derby 2028-03-31: 892.60 to 532.60",
  ]
}

test "a protected manager bears their own later correction, and keeps their protection" {
  var inputs = again()
  set_score(edit inputs.restated, "York", 2025, 8.5)
  chloe = statements(inputs)[2]
  award = chloe.awards[1]
  expect award.before() == 11_000 and award.revised() == 10_000 and award.protection() == 2000
  expect listed(chloe.settlement.portions) == [
    "2024 York 2027-03-31: 2000.00 to 2000.00",
    "2025 York 2027-03-31: 2200.00 to 1200.00",
    "2025 York 2028-03-31: 2200.00 to 2200.00",
  ]
}

test "a portion that was cut for another award isn't cut again, but reopens the cash that it covered" {
  var inputs = again()
  set_score(edit inputs.restated, "Leeds", 2025, 6.9)
  inputs.today = date(each("2027-02-01", "2027-03-31"))
  expect statements(inputs)[0].difference() == -2400
  expect totals(statements(inputs)[0]) == [0, 2400, 0, 0]

  inputs = again()
  add_year(edit inputs, 2026)
  set_score(edit inputs.restated, "Leeds", 2025, 6.9)
  inputs.today = date("2027-04-01")
  expect totals(statements(inputs)[0]) == [-960, 0, 1440, 0]
}

test "cash that an earlier restatement could reclaim isn't asked for again" {
  var milder = example().restated
  milder[0].profit = 480_000
  expect totals(statements(Inputs { ..example(), restated: milder })[0]) == [-3360, 1440, 2400, 0]

  amir = statements(Inputs { ..again(), earlier: [earlier("2027-01-08", milder)] })[0]
  expect amir.difference() == -4800 and totals(amir) == [0, 0, 4800, 0]
}

test "an earlier restatement never touched a year that was awarded since" {
  var inputs = again()
  add_year(edit inputs, 2026)
  amir = statements(inputs)[0]
  expect amir.original() == 4800 and amir.revised() == 4800
  expect listed(amir.settlement.portions) == [
    "2024 Leeds 2027-03-31: 0.00 to 0.00",
    "2025 Leeds 2027-03-31: 0.00 to 0.00",
    "2026 Leeds 2027-03-31: 1440.00 to 1440.00",
    "2025 Leeds 2028-03-31: 0.00 to 0.00",
    "2026 Leeds 2028-03-31: 480.00 to 480.00",
    "2026 Leeds 2029-03-31: 480.00 to 480.00",
  ]

  set_score(edit inputs.restated, "Leeds", 2026, 9)
  risen = statements(inputs)[0]
  expect risen.difference() == 1200 and totals(risen) == [0, 0, 0, 1200]
  expect risen.settlement.still_written_off == 6000
  expect listed(risen.settlement.portions) == [
    "2024 Leeds 2027-03-31: 0.00 to 0.00",
    "2025 Leeds 2027-03-31: 0.00 to 0.00",
    "2026 Leeds 2027-03-31: 1440.00 to 960.00",
    "2025 Leeds 2028-03-31: 0.00 to 0.00",
    "2026 Leeds 2028-03-31: 480.00 to 720.00",
    "2026 Leeds 2029-03-31: 480.00 to 720.00",
  ]
}

// Amir's statement on 2027-03-01, after a second earlier restatement that's given first.
fn third(second: [Figures]) -> Statement {
  inputs = again()
  both = [earlier("2027-02-01", second)] + inputs.earlier
  statements(Inputs { ..inputs, today: date("2027-03-01"), earlier: both })[0]
}

test "back pay can be reclaimed by a later restatement" {
  amir = third(example().original)
  expect amir.difference() == -12_000 and totals(amir) == [-2400, 2400, 7200, 0]
  expect amir.since == date("2027-02-01")
}

test "a rise that was set against a write-off isn't cash to reclaim" {
  var second = example().restated
  set_score(edit second, "Leeds", 2025, 9)
  amir = third(second)
  expect amir.difference() == -1200 and totals(amir) == [0, 0, 1200, 0]
  expect amir.settlement.still_written_off == 7200
}

test "undoing two restatements gives back pay, and leaves another year's cut as it was" {
  var inputs = uncorrected("2027-02-03")
  add_year(edit inputs, 2026)
  var results = copy inputs.original
  set_score(edit results, "York", 2025, 6)
  inputs.earlier.push(earlier("2027-02-01", results))
  set_score(edit results, "York", 2026, 6)
  inputs.earlier.push(earlier("2027-02-02", results))

  chloe = statements(inputs)[2]
  expect chloe.difference() == 22_000 and totals(chloe) == [22_000, 0, 0, 0]
  expect chloe.settlement.portions[0].is_back_pay
  expect listed(chloe.settlement.portions) == [
    "2025 York 2027-02-03: 0.00 to 6600.00",
    "2024 York 2027-03-31: 0.00 to 0.00",
    "2025 York 2027-03-31: 0.00 to 2200.00",
    "2026 York 2027-03-31: 0.00 to 6600.00",
    "2025 York 2028-03-31: 0.00 to 2200.00",
    "2026 York 2028-03-31: 0.00 to 2200.00",
    "2026 York 2029-03-31: 0.00 to 2200.00",
  ]
}

test "a statement shows only the change since the latest earlier restatement" {
  expect explain(statements(again())[2]) == """
    Chloe Park (protected): unchanged at 21,000.00
      Since the restatement of 2027-01-08
      2024 at York: unchanged at 10,000.00
      2025 at York: unchanged at 11,000.00

    """
  expect explain(statements(Inputs { ..again(), restated: example().original })[0]) == """
    Amir Shah: up 12,000.00, from 2,400.00 to 14,400.00
      Since the restatement of 2027-01-08
      2024 at Leeds: up 12,000.00, from 0.00 to 12,000.00
        366 days in post, for a target of 12,000.00
                               before    restated
        Profit             410,000.00  560,000.00
        Budget             500,000.00  500,000.00
        Percent of budget       82.00      112.00
        Guest score              8.20        8.20
        Rank                3 in city   1 in city
        Hurdles missed         profit        none
        Earned for profit        0.00    4,800.00
        Earned for guests        0.00    2,400.00
        Earned for rank          0.00    4,800.00
        +12,000.00  from this hotel's correction, which alone leaves it at rank 1
      2025 at Leeds: unchanged at 2,400.00
      Settlement
        Unpaid portion           due          was     added       cut       now
        2024 at Leeds, back pay  2027-02-01  0.00  9,600.00  7,200.00  2,400.00
        2024 at Leeds            2027-03-31  0.00  2,400.00      0.00  2,400.00
        2025 at Leeds            2027-03-31  0.00      0.00      0.00      0.00
        2025 at Leeds            2028-03-31  0.00      0.00      0.00      0.00
        +4,800.00  in unpaid portions
        +7,200.00  set against what was written off before

    """
}

fn titles_and_causes(statement: Statement) -> List<Text> {
  explain(statement)
    .lines()
    .filter(
      line => line.starts_with("  20") or line.contains("  from ") or line.contains("protection")
    )
    .map(line => Text(line.trim()))
}

test "protection shows its change among the causes, and how much it holds an award up by" {
  expect titles_and_causes(statements(Inputs { ..again(), restated: example().original })[2]) == [
    "2024 at York: unchanged at 10,000.00",
    "-2,000.00  from other hotels' corrections, which move it to rank 2",
    "+2,000.00  from the plan's protection, which pays as for rank 1",
    "The plan's protection holds this award up by 2,000.00.",
    "2025 at York: unchanged at 11,000.00",
    "+2,000.00  from other hotels' corrections, which move it to rank 1",
    "-2,000.00  from the plan's protection, which is no longer needed",
  ]

  var inputs = again()
  set_score(edit inputs.restated, "York", 2025, 8.5)
  expect titles_and_causes(statements(inputs)[2]) == [
    "2024 at York: unchanged at 10,000.00",
    "2025 at York: down 1,000.00, from 11,000.00 to 10,000.00",
    "-1,000.00  from this hotel's correction, which alone leaves it at rank 2",
    "The plan's protection holds this award up by 2,000.00.",
  ]
}

test "each earlier restatement needs a day of its own, before today" {
  today = date(each("2027-01-08", "2027-01-07"))
  expect refusal(Inputs { ..again(), today })
    == "the earlier restatement of 2027-01-08 isn't before the one of {today}"
  expect refusal(Inputs { ..again(), today: date("2027-01-09") }) == "accepted"

  var inputs = again()
  inputs.earlier += [earlier("2027-01-20", inputs.original), earlier("2027-01-08", inputs.original)]
  expect refusal(inputs) == "two earlier restatements are both on 2027-01-08"
}

test "an earlier restatement can gain a year, but not lose one or have one that wasn't awarded" {
  var inputs = again()
  add_year(edit inputs, 2026)
  inputs.earlier.push(earlier("2027-01-20", inputs.restated))
  expect refusal(inputs) == "accepted"
  expect refusal(Inputs { ..again(), earlier: inputs.earlier })
    == "the restatement of 2027-01-20 has 2026, which the original results don't have"

  inputs.earlier[1].day = date("2027-01-02")
  expect refusal(inputs)
    == "the restatement of 2027-01-08 doesn't have 2026, which the one before it has"
}

// Why the only earlier restatement would have been refused.
fn cause(day: Str, results: [Figures]) -> Problem? {
  _ = statements(Inputs { ..again(), earlier: [earlier(day, results)] }) catch problem {
    :earlier_refused(named, found) = problem else return none
    expect named == date(day)
    return found
  }

  none
}

test "an earlier restatement is judged as it would have been on its day" {
  rows = example().restated
  only_2024 = rows.filter(row => row.year == 2024)
  expect cause("2026-03-31", only_2024) is none
  expect cause("2026-04-01", only_2024) == :missing_year(2025)
  expect cause("2027-01-08", []) == :missing_year(2024)
  expect cause("2025-12-31", rows) == :year_not_over(2025, date("2025-12-31"))
  expect cause("2027-01-08", rows[1..]) == :missing_results(:restated, "Leeds", 2024)
  expect cause("2027-01-08", rows + rows[..1]) == :repeated_results(:restated, "Leeds", 2024)
  expect cause("2027-01-08", rows + [Figures { ..rows[0], hotel: "Hull" }])
    == :missing_results(:original, "Hull", 2024)
}
