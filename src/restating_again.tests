// Each test starts from the inputs in example/. Its restated results are an earlier restatement on
// 2027-01-08, and today is 2027-02-01.

import time { Year }
import ../bonuses { EarlierRestatement, Figures, GuestScore, Money, Statement }
import ./example { example, statements }
import ./samples { date }
import ./worlds { Inputs }

fn earlier(day: Str, results: [Figures]) -> EarlierRestatement {
  EarlierRestatement { day: date(day), results }
}

fn again() -> Inputs {
  first = example()
  Inputs { ..first, today: date("2027-02-01"), earlier: [earlier("2027-01-08", first.restated)] }
}

fn set_score(edit rows: List<Figures>, hotel: Str, year: Year, score: GuestScore) {
  for edit row in rows {
    if row.hotel == hotel and row.year == year { row.guest_score = score }
  }
}

// The original and today's results gain 2026, with the example's restated figures for 2025.
fn add_2026(edit inputs: Inputs) {
  rows = example().restated.filter(row => row.year == 2025)
  added = rows.map(row => Figures { ..row, year: 2026 })
  inputs.original += added
  inputs.restated += added
}

// The change in portions, the cash to repay, the new write-off and what's set against older ones.
fn totals(statement: Statement) -> List<Money> {
  settled = statement.settlement
  [
    statement.change_in_portions(),
    settled.cash_reclaimed,
    settled.written_off,
    settled.set_against_write_off,
  ]
}

fn to_come(statement: Statement) -> List<Text> {
  statement.settlement.portions
    .filter(portion => portion.after > 0)
    .map(portion => "{portion.year}: {portion.after} on {portion.due}")
}

test "restating to the same results changes nothing" {
  found = statements(again())
  expect found.map(statement => statement.revised()) == [2400, 11_663, 21_000, 13_304.12]
  expect found.all(statement => statement.difference() == 0 and totals(statement) == [0, 0, 0, 0])
  expect found.map(statement => statement.settlement.still_written_off) == [7200, 0, 0, 0]
  expect found[0].repaid_earlier == 1440 and found[0].since == date("2027-01-08")
}

test "undoing a restatement doesn't pay again what was written off" {
  [amir, ben, chloe, _] = statements(Inputs { ..again(), restated: example().original })
    else panic("there are four managers")
  expect amir.original() == 2400 and amir.revised() == 14_400
  expect totals(amir) == [4800, 0, 0, 7200] and amir.settlement.still_written_off == 0
  expect to_come(amir) == ["2024: 2400.00 on 2027-02-01", "2024: 2400.00 on 2027-03-31"]
  expect chloe.original() == 21_000 and chloe.revised() == 21_000
  expect ben.difference() == -2692.60 and totals(ben) == [-2692.60, 0, 0, 0]
  expect to_come(ben) == ["2025: 532.60 on 2028-03-31"]
}

test "a protected manager bears their own later correction, and keeps their protection" {
  var inputs = again()
  set_score(edit inputs.restated, "York", 2025, 8.5)
  chloe = statements(inputs)[2]
  award = chloe.awards[1]
  expect award.before() == 11_000 and award.revised() == 10_000 and award.protection() == 2000
  expect to_come(chloe)
    == ["2024: 2000.00 on 2027-03-31", "2025: 1200.00 on 2027-03-31", "2025: 2200.00 on 2028-03-31"]
}

test "a portion that was cut for another award is neither cut again nor counted as cash" {
  var inputs = again()
  set_score(edit inputs.restated, "Leeds", 2025, 6.9)
  inputs.today = date(each("2027-02-01", "2027-03-31"))
  expect statements(inputs)[0].difference() == -2400
  expect totals(statements(inputs)[0]) == [0, 1440, 960, 0]

  add_2026(edit inputs)
  inputs.today = date("2027-04-01")
  expect totals(statements(inputs)[0]) == [-960, 0, 1440, 0]
}

test "cash that an earlier restatement could reclaim isn't asked for again" {
  var milder = example().restated
  milder[0].profit = 480_000
  expect totals(statements(Inputs { ..example(), restated: milder })[0]) == [-3360, 1440, 2400, 0]

  amir = statements(Inputs { ..again(), earlier: [earlier("2027-01-08", milder)] })[0]
  expect amir.difference() == -4800 and totals(amir) == [0, 0, 4800, 0]
}

test "an earlier restatement never touched a year that was awarded since" {
  var inputs = again()
  add_2026(edit inputs)
  amir = statements(inputs)[0]
  expect amir.original() == 4800 and amir.revised() == 4800
  expect to_come(amir)
    == ["2026: 1440.00 on 2027-03-31", "2026: 480.00 on 2028-03-31", "2026: 480.00 on 2029-03-31"]

  set_score(edit inputs.restated, "Leeds", 2026, 9)
  risen = statements(inputs)[0]
  expect risen.difference() == 1200 and totals(risen) == [0, 0, 0, 1200]
  expect risen.settlement.still_written_off == 6000
  expect to_come(risen)
    == ["2026: 960.00 on 2027-03-31", "2026: 720.00 on 2028-03-31", "2026: 720.00 on 2029-03-31"]
}

// Amir's statement on 2027-03-01, after a second earlier restatement that's given first.
fn third(second: [Figures]) -> Statement {
  inputs = again()
  both = [earlier("2027-02-01", second)] + inputs.earlier
  statements(Inputs { ..inputs, today: date("2027-03-01"), earlier: both })[0]
}

test "back pay can be reclaimed by a later restatement" {
  amir = third(example().original)
  expect amir.difference() == -12_000 and totals(amir) == [-2400, 2400, 7200, 0]
  expect amir.since == date("2027-02-01")
}

test "a rise that was set against a write-off isn't cash to reclaim" {
  var second = example().restated
  set_score(edit second, "Leeds", 2025, 9)
  amir = third(second)
  expect amir.difference() == -1200 and totals(amir) == [0, 0, 1200, 0]
  expect amir.settlement.still_written_off == 7200
}
