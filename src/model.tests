// Compares the library with a slow model of the rules, on small hotel groups that are full of ties,
// handovers and missed hurdles. The model counts in whole dollars and calls none of the library.

import ./reopening { restate }
import ./results { Figures }
import ./samples { date, figures, sample_plan, tenure }
import ./tenures { Tenure }
import ./units { GuestScore, Money }

// The rates are what the sample plan pays, against a budget of 1,000.
table Trading | profit: Int | rate: Int | qualifies: Bool {
  on_budget   | 1000        | 40        | true
  strong      | 1200        | 40        | true
  slow        | 950         | 20        | true
  poor        | 800         | 0         | true
  loss        | -100        | 0         | false
}

table Reviews | score: Int | rate: Int | qualifies: Bool {
  good        | 8          | 20        | true
  great       | 9          | 30        | true
  bad         | 5          | 0         | false
}

type Person = ann | bo | cy
type Group = city | road
data Reported { trading: Trading, reviews: Reviews, group: Group }

// One hotel's year. `winter` ran it in January and February, which is too short to qualify.
data Cell { before: Reported, after: Reported?, winter: Person, rest: Person }

// Each is on or just after a payment's day, which is also when a time limit runs out.
table Today | text: Str    | payment_days_passed: Int {
  early     | "2027-01-08" | 2
  pay_day   | "2027-03-31" | 2
  day_after | "2027-04-01" | 3
  later     | "2028-06-30" | 4
  long_ago  | "2031-01-01" | 6
}

// There are four hotels in each of the years 2024 to 2026.
data World { cells: [Cell; 12], protected: [Bool; 3], today: Today, limit_years: LimitYears }

type LimitYears = Int where 0 <= it <= 3

fn year_of(at: Int) -> Int { 2024 + at / 4 }

fn days_in(year: Int) -> Int {
  if year == 2024 { 366 } else { 365 }
}

fn World.originals(self) -> List<Reported> { @cells.map(cell => cell.before) }

fn World.restatements(self) -> List<Reported> { @cells.map(cell => cell.after else cell.before) }

fn Cell.days_of(self, person: Person, year: Int) -> Int {
  (if @winter == person { days_in(year) - 306 } else { 0 }) + if @rest == person { 306 } else { 0 }
}

// The results if only the hotels that this person ran had been corrected.
fn World.own_only(self, person: Person) -> List<Reported> {
  @cells.map(cell => if cell.was_run_by(person) {
    cell.after else cell.before
  } else {
    cell.before
  })
}

fn Cell.was_run_by(self, person: Person) -> Bool { @winter == person or @rest == person }

// The target bonus is 100 for each day.
fn earned(reported: [Reported], at: Int, days: Int) -> Int {
  own = reported[at]
  if days < 90 or not own.trading.qualifies or not own.reviews.qualifies { return 0 }

  peers = reported[at / 4 * 4..at / 4 * 4 + 4].filter(other => other.group == own.group)
  ahead = peers.count(other => other.trading.profit > own.trading.profit)
  days * (own.trading.rate + own.reviews.rate + [40, 10, 0, 0][ahead])
}

data Outcome { revised: Int, still_to_pay: Int, cash: Int, written_off: Int }

fn World.expected(self, person: Person) -> Outcome {
  var total = 0, unpaid = 0, reclaimable = 0, too_old = 0
  for at, cell in @cells {
    days = cell.days_of(person, year_of(at))
    original = earned(@originals(), at, days)
    var revised = earned(@restatements(), at, days)
    if @protected[Int(person)] {
      var alone = @originals()
      alone[at] = @restatements()[at]
      revised = max(revised, max(earned(alone, at, days), earned(@own_only(person), at, days)))
    }

    var paid = 0, recent = 0
    for step, percent in [60, 20, 20] {
      payment_day = at / 4 + step  // This counts each 31 March from 2025.
      if payment_day >= @today.payment_days_passed { continue }
      paid += original * percent / 100
      if payment_day + @limit_years >= @today.payment_days_passed {
        recent += original * percent / 100
      }
    }

    total += revised
    if revised >= paid {
      unpaid += revised - paid
    } else {
      reclaimable += min(paid - revised, recent)
      too_old += max(paid - revised - recent, 0)
    }
  }

  Outcome {
    revised: total,
    still_to_pay: max(unpaid - reclaimable - too_old, 0),
    cash: max(reclaimable - unpaid, 0),
    written_off: max(too_old - max(unpaid - reclaimable, 0), 0),
  }
}

fn rows(reported: [Reported]) -> List<Figures> {
  List.filled_by(reported.size, at => {
    Reported { trading, reviews, group } = reported[at]
    figures("H{at % 4}", Money(trading.profit), GuestScore(reviews.score), year_of(at), group.name)
  })
}

// What the library gives this person, if these are the restated results.
fn World.actual(self, person: Person, restated: [Reported]) -> Outcome {
  var tenures = List<Tenure>()
  for at, cell in @cells {
    year = year_of(at)
    target = Money(days_in(year) * 100)
    february = "{year}-02-{days_in(year) - 337}"
    tenures.push(tenure(cell.winter.name, "H{at % 4}", "{year}-01-01", february, target))
    tenures.push(tenure(cell.rest.name, "H{at % 4}", "{year}-03-01", "{year}-12-31", target))
  }

  var plan = sample_plan()
  plan.reclaim_within_months = 12 * @limit_years
  for someone in Person.all {
    if @protected[Int(someone)] and tenures.any(t => t.manager == someone.name) {
      plan.protected.push(someone.name)
    }
  }

  statements =
    restate(plan, rows(@originals()), rows(restated).reversed(), tenures, date(@today.text))
  statement = statements.first_where(found => found.manager == person.name)
    else return Outcome { revised: 0, still_to_pay: 0, cash: 0, written_off: 0 }
  Outcome {
    revised: dollars(statement.revised()),
    still_to_pay: dollars(statement.settlement.portions.sum(portion => portion.after)),
    cash: dollars(statement.settlement.cash_reclaimed),
    written_off: dollars(statement.settlement.written_off),
  }
}

fn dollars(amount: Money) -> Int {
  expect amount.units % 100 == 0
  amount.units / 100
}

test "every manager's outcome matches the model" (world: World) {
  for person in Person.all {
    expect world.actual(person, world.restatements()) == world.expected(person)
  }
}

test "correcting hotels that a protected manager didn't run costs them nothing" (
  world: World,
  person: Person,
) {
  shielded = World { ..world, protected: [true; 3] }
  var others_only = world.originals()
  for at, cell in world.cells {
    if not cell.was_run_by(person) { others_only[at] = cell.after else cell.before }
  }

  before = shielded.actual(person, world.originals())
  after = shielded.actual(person, others_only)
  expect after.cash == 0 and after.still_to_pay >= before.still_to_pay
}

test "a protected manager's own correction costs no more when other hotels are corrected too" (
  world: World,
  person: Person,
) {
  shielded = World { ..world, protected: [true; 3] }
  alone = shielded.actual(person, world.own_only(person))
  together = shielded.actual(person, world.restatements())
  expect together.cash <= alone.cash and together.still_to_pay >= alone.still_to_pay
}
