// The inputs in example/, and the changes that tests make to them.

import time { Year }
import ../bonuses { Figures, GuestScore, NoticeDays, Profit }
import ./samples { date, earlier }
import ./worlds { Inputs }

const plan_text: Str = embed "../example/plan.json"
const original_text: Str = embed "../example/original.csv"
const restated_text: Str = embed "../example/restated.csv"
const tenures_text: Str = embed "../example/tenures.csv"

// The first tenure is Amir's. The statements are Amir's, Ben's, Chloe's and Dana's.
pub fn example() -> Inputs {
  Inputs {
    plan: bonuses.read_plan(plan_text),
    original: bonuses.read_results(original_text),
    restated: bonuses.read_results(restated_text),
    tenures: bonuses.read_tenures(tenures_text),
    today: date("2027-01-08"),
  }
}

// Today's results are still the original ones.
pub fn uncorrected(today: Str = "2027-01-08", notice_days: NoticeDays = 0) -> Inputs {
  var inputs = example()
  inputs.plan.notice_days = notice_days
  Inputs { ..inputs, restated: inputs.original, today: date(today) }
}

// The example's restatement has been carried out, and is made again on 2027-02-01.
pub fn again() -> Inputs {
  first = example()
  Inputs { ..first, today: date("2027-02-01"), earlier: [earlier("2027-01-08", first.restated)] }
}

// The original and today's results both gain this year, with today's figures for 2025.
pub fn add_year(edit inputs: Inputs, year: Year) {
  added = inputs.restated.filter(row => row.year == 2025).map(row => Figures { ..row, year })
  inputs.original += added
  inputs.restated += added
}

pub fn set_score(edit rows: List<Figures>, hotel: Str, year: Year, score: GuestScore) {
  for edit row in rows {
    if row.hotel == hotel and row.year == year { row.guest_score = score }
  }
}

pub fn set_profit(edit rows: List<Figures>, hotel: Str, year: Year, profit: Profit) {
  for edit row in rows {
    if row.hotel == hotel and row.year == year { row.profit = profit }
  }
}
