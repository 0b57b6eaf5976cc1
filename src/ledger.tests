import ./samples { date, sample_plan }
import ./schedule { Instalment }

// An award of 1,000. For 2024, it pays 600, 200 and 200 in March 2025, 2026 and 2027.
fn course(year: Year, restated: List<Money>) -> Course {
  Course { hotel: "A", year, first: 1000, restated }
}

fn replayed(courses: [Course], days: [Str], plan: Plan = sample_plan()) -> Ledger {
  Ledger(courses, days.map(day => date(day)), List.filled(days.size, 0), plan)
}

fn Ledger.amounts(self) -> List<List<Money>> {
  @balances.map(balance => balance.planned.map(payment => payment.amount))
}

test "cash that was repaid leaves its payment, and what was too old stays" {
  ledger = replayed([course(2024, [0])], ["2026-06-01"])
  expect ledger.amounts() == [[600, 0, 0]] and ledger.balances[0].repaid == 200
  expect ledger.repaid == 200 and ledger.written_off == 600
}

// The money that counts toward each award, by the day that it was due.
fn Ledger.counted(self, award: Int) -> List<Text> {
  own = @pieces.filter(piece => piece.owner == award).sorted_by(piece => piece.slot)
  own
    .group_by(piece => piece.slot.due)
    .map((due, pieces) => "{pieces.sum(piece => piece.amount)} on {due}")
}

test "cash that another award's portion covered counts toward that award instead" {
  ledger = replayed([course(2024, [650]), course(2025, [1000])], ["2026-06-01"])
  expect ledger.amounts() == [[600, 200, 0], [600, 50, 200]]
  expect ledger.counted(0) == ["600.00 on 2025-03-31", "50.00 on 2026-03-31"]
  expect ledger.counted(1)
    == ["750.00 on 2026-03-31", "50.00 on 2027-03-31", "200.00 on 2028-03-31"]
  expect ledger.repaid == 0 and ledger.written_off == 0
}

test "portions cover the earliest cash that can be reclaimed, and the latest is repaid" {
  var plan = sample_plan()
  plan.reclaim_within_months = 24
  ledger = replayed([course(2024, [0]), course(2025, [1000])], ["2026-06-01"], plan)
  expect ledger.amounts() == [[400, 0, 0], [600, 0, 0]] and ledger.repaid == 400
  expect ledger.counted(1) == ["400.00 on 2025-03-31", "600.00 on 2026-03-31"]
}

test "a cut for an overpayment that's too old reopens nothing" {
  ledger = replayed([course(2024, [0]), course(2025, [1000])], ["2026-06-01"])
  expect ledger.counted(1) == ["800.00 on 2026-03-31"] and ledger.written_off == 400
}

test "a cut that spares a payment reopens it, even if that one's cut was for an old overpayment" {
  var plan = sample_plan()
  plan.reclaim_within_months = 0
  plan.notice_days = 60
  courses = [course(2024, [0]), course(2025, [1000]), course(2026, [1000])]
  ledger = replayed(courses, ["2027-02-01"], plan)
  expect ledger.amounts() == [[600, 200, 200], [600, 200, 0], [200, 0, 0]]
  expect ledger.counted(1) == ["600.00 on 2026-03-31", "200.00 on 2027-03-31"]
  expect ledger.counted(2) == ["400.00 on 2027-03-31"]
}

test "the latest payment is repaid first, and back pay is a payment" {
  expect replayed([course(2024, [550])], ["2026-03-31"]).amounts() == [[550, 0, 0]]

  ledger = replayed([course(2024, [2000, 700])], ["2026-06-01", "2026-07-01"])
  expect ledger.amounts() == [[600, 100, 0, 0]] and ledger.repaid == 900
  expect ledger.balances[0].planned[3].due == date("2026-06-01")
}

test "a restatement that didn't have an award's year leaves its portions alone" {
  ledger = replayed([course(2024, [0]), course(2025, [])], ["2026-01-08"])
  expect ledger.amounts() == [[0, 0, 0], [600, 200, 200]] and ledger.repaid == 600
}

test "a later fall doesn't undo what was set against a write-off" {
  days: List<Str> = ["2026-06-01", "2026-07-01", "2026-08-01"]
  risen = replayed([course(2024, [0, 500])], days[..2])
  expect risen.amounts() == [[600, 0, 0, 0]] and risen.written_off == 100

  fallen = replayed([course(2024, [0, 500, 0])], days)
  expect fallen.amounts() == [[600, 0, 0, 0]] and fallen.written_off == 600
  expect fallen.repaid == 200
}

test "two instalments that are due on one day keep their own amounts" {
  var plan = sample_plan()
  plan.schedule = [
    Instalment { months_after_year_end: 27, percent: 50 },
    Instalment { months_after_year_end: 15, percent: 30 },
    Instalment { months_after_year_end: 15, percent: 20 },
  ]
  expect replayed([course(2024, [650])], ["2026-01-08"], plan).amounts() == [[500, 0, 150]]
}
