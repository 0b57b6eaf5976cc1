// Most tests start from the inputs in example/, with 60 days' notice. Today is 2027-02-01, which is
// 58 days before a pay day.

import ../bonuses { GuestScore, Instalment, Schedule, Statement, explain }
import ./answers { listed, statements }
import ./example { add_year, again, example, set_score, uncorrected }
import ./samples { date, earlier }
import ./worlds { Inputs }

fn with_notice(days: NoticeDays = 60) -> Inputs { uncorrected("2027-02-01", days) }

// Chloe's award for 2025 was 11,000. It falls by 1,000 at 8.5, and by 3,000 at 7.5.
fn york_scores(score: GuestScore, take inputs: Inputs = with_notice()) -> Inputs {
  set_score(edit inputs.restated, "York", 2025, score)
  inputs
}

fn chloe(inputs: Inputs) -> Statement { statements(inputs)[2] }

fn amounts(statement: Statement) -> List<Money> {
  statement.settlement.portions.map(portion => portion.after)
}

test "a portion that's due soon is spared, and a later one is cut instead" {
  found = chloe(york_scores(8.5, with_notice(each(59, 60))))
  expect found.difference() == -1000 and found.settlement.spared == 1000
  expect listed(found.settlement.portions) == [
    "2024 York 2027-03-31: 1600.00 to 1600.00",
    "2025 York 2027-03-31: 2200.00 to 2200.00",
    "2025 York 2028-03-31: 2200.00 to 1200.00",
  ]
}

test "a portion that has had its full notice is cut" {
  var inputs = york_scores(8.5)
  inputs.plan = each(with_notice(58).plan, with_notice(0).plan, example().plan)
  expect amounts(chloe(inputs)) == [1600, 1200, 2200] and chloe(inputs).settlement.spared == 0
}

test "a portion that's due today is spared by a day's notice, and not by none" {
  (days, expected): (NoticeDays, List<Money>) =
    each((1, [1600, 2200, 6600, 1200, 2200, 2200]), (0, [1600, 1200, 6600, 2200, 2200, 2200]))
  var inputs = uncorrected("2027-03-31", days)
  add_year(edit inputs, 2026)
  expect amounts(chloe(york_scores(8.5, inputs))) == expected
}

test "what's spared comes out of any award's later portions, in order" {
  var inputs = with_notice()
  add_year(edit inputs, 2026)
  found = chloe(york_scores(7.5, inputs))
  expect found.difference() == -3000 and found.settlement.spared == 2200
  expect listed(found.settlement.portions) == [
    "2024 York 2027-03-31: 1600.00 to 1600.00",
    "2025 York 2027-03-31: 2200.00 to 2200.00",
    "2026 York 2027-03-31: 6600.00 to 6600.00",
    "2025 York 2028-03-31: 2200.00 to 0.00",
    "2026 York 2028-03-31: 2200.00 to 1400.00",
    "2026 York 2029-03-31: 2200.00 to 2200.00",
  ]
}

test "back pay and rises are cut as they would be with no notice" {
  var inputs = with_notice()
  inputs.restated[3].profit = 189_000  // Corby in 2024
  inputs.restated[6].profit = 347_200  // Derby in 2025
  [_, ben, _, dana] = statements(inputs) else panic("there are four managers")
  expect dana.difference() == -692.60 and dana.settlement.spared == 1055.56
  expect dana.settlement.portions[0].rise == 544.44
  expect listed(dana.settlement.portions) == [
    "2025 Derby 2027-02-01: 0.00 to 0.00",
    "2024 Corby 2027-03-31: 960.00 to 960.00",
    "2025 Corby 2027-03-31: 793.43 to 793.43",
    "2025 Derby 2027-03-31: 725.92 to 907.40",
    "2025 Corby 2028-03-31: 793.42 to 0.00",
    "2025 Derby 2028-03-31: 725.92 to 645.26",
  ]

  inputs.plan.notice_days = 0
  expect explain(ben) == explain(statements(inputs)[1])
}

test "a rise that's set against a write-off doesn't lower the next payment" {
  var inputs = again()
  inputs.plan.notice_days = 60
  add_year(edit inputs, 2026)
  set_score(edit inputs.restated, "Leeds", 2026, 9)
  amir = statements(inputs)[0]
  expect amir.difference() == 1200 and amir.settlement.set_against_write_off == 1200
  expect amir.settlement.spared == 480
  expect listed(amir.settlement.portions).filter(line => line.starts_with("2026")) == [
    "2026 Leeds 2027-03-31: 1440.00 to 1440.00",
    "2026 Leeds 2028-03-31: 480.00 to 240.00",
    "2026 Leeds 2029-03-31: 480.00 to 720.00",
  ]
  expect explain(amir).lines().last_items(2) == [
    "    +1,200.00  set against what was written off before",
    "    Spared for short notice: 480.00, taken from later portions instead.",
  ]
}

// Amir is up 1,200, and all of it is set against his write-off.
fn amirs_rise(days: NoticeDays, schedule: Schedule) -> Statement {
  var inputs = again()
  inputs.plan.notice_days = days
  inputs.plan.schedule = schedule
  add_year(edit inputs, 2026)
  set_score(edit inputs.restated, "Leeds", 2026, 9)
  amir = statements(inputs)[0]
  expect amir.difference() == 1200 and amir.settlement.set_against_write_off == 1200
  amir
}

test "a later portion gives up its rise to spare another, even if it's due soon itself" {
  schedule = [
    Instalment { months_after_year_end: 3, percent: 60 },
    Instalment { months_after_year_end: 9, percent: 40 },
  ]
  amir = amirs_rise(each(241, 242, 365), schedule)
  expect listed(amir.settlement.portions)
    == ["2026 Leeds 2027-03-31: 1440.00 to 1440.00", "2026 Leeds 2027-09-30: 960.00 to 960.00"]
  expect amir.settlement.spared == 480

  quarters = [3, 6, 9, 12].map(months => Instalment { months_after_year_end: months, percent: 25 })
  quarterly = amirs_rise(365, quarters)
  expect amounts(quarterly) == [600, 600, 600, 600] and quarterly.settlement.spared == 600
}

// Goes back to the original results, some time after the restatement `first`.
fn undoing(first: Inputs, today: Str) -> Inputs {
  then = earlier("{first.today}", first.restated)
  Inputs { ..first, restated: first.original, today: date(today), earlier: [then] }
}

test "an earlier restatement gave the same notice" {
  found = chloe(undoing(york_scores(8.5), "2027-03-01"))
  expect found.difference() == 1000 and found.settlement.spared == 0
  expect listed(found.settlement.portions) == [
    "2025 York 2027-03-01: 0.00 to 600.00",
    "2024 York 2027-03-31: 1600.00 to 1600.00",
    "2025 York 2027-03-31: 2200.00 to 2400.00",
    "2025 York 2028-03-31: 1200.00 to 1400.00",
  ]
}

test "an earlier restatement's notice is counted from its own day" {
  first = Inputs { ..york_scores(8.5), today: date("2027-01-30") }
  expect amounts(chloe(undoing(first, "2027-03-01"))) == [600, 1600, 1400, 2400]
}

test "no more is spared than the later portions can cover" {
  found = chloe(york_scores(7.5))
  expect amounts(found) == [1600, 1400, 0] and found.settlement.spared == 1400
  expect found.settlement.cash_reclaimed == 0 and found.settlement.written_off == 0
}

test "if they can't cover it all, the portion that's listed first is spared first" {
  var inputs = york_scores(8.5)
  set_score(edit inputs.restated, "York", 2024, 7.5)

  // With no notice, they would be 0, 800 and 2,200.
  expect amounts(chloe(inputs)) == [1600, 1400, 0] and chloe(inputs).settlement.spared == 2200
}

test "nothing is spared for someone who has to repay cash" {
  inputs = Inputs { ..with_notice(), restated: example().restated }
  amir = statements(inputs)[0]
  expect amir.settlement.cash_reclaimed == 1440 and amounts(amir) == [0, 0, 0]
  expect amir.settlement == statements(Inputs { ..inputs, plan: example().plan })[0].settlement
}

test "back pay isn't cut to spare a portion, even if there's no later one" {
  var inputs = york_scores(8.5)
  inputs.plan.schedule = [
    Instalment { months_after_year_end: 3, percent: 60 },
    Instalment { months_after_year_end: 15, percent: 40 },
  ]
  set_score(edit inputs.restated, "York", 2024, 9)
  expect listed(chloe(inputs).settlement.portions)
    == ["2024 York 2027-02-01: 0.00 to 1000.00", "2025 York 2027-03-31: 4400.00 to 3400.00"]
}

test "notice can run past the end of the calendar" {
  notice = Notice { from: date("9999-12-01"), days: 365 }
  due = date("9999-12-31")
  expect notice.is_due_soon(Portion {
    hotel: "A",
    year: 9998,
    due,
    before: 1,
    rise: 0,
    after: 1,
    instalment: 0,
  })
}
