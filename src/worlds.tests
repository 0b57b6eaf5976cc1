// Small hotel groups for generated tests. Each figure has a few values, on and around the plan's
// thresholds, so that ties, near misses and odd cents are common.

import time { Date }
import ./notice { NoticeDays }
import ./plan { Plan }
import ./results { Budget, Figures, Measure, Profit }
import ./samples { date, figures, sample_plan, tenure }
import ./schedule { Instalment, Months, Schedule, Share }
import ./tenures { Target, Tenure }
import ./terms { GuestBand, Hurdles, ProfitBand, RankBand, Rate, Terms }
import ./units { GuestScore }

// Four hotels, in each of the years 2024 to 2026.
pub data World {
  cells: [Cell; 12],
  rosters: [[Spell; 4]; 4],
  rules: Rules,
  protected: [Bool; 3],
  today: Today,
  gap: Gap,
}

// The results may lack 2024, 2025, 2026, the last two, or the years after 2026 in which managers
// stayed on.
pub type Gap = complete | first_year | middle_year | last_year | last_two_years | later_years

// One hotel's year.
data Cell { before: Reported, after: Reported? }
data Reported { takings: Takings, forecast: Forecast, reviews: Reviews, group: Group }
type Group = city | road

table Takings | profit: Profit {
  even        | 1000
  strong      | 1200
  just_short  | 999.99
  slow        | 950
  poor        | 800
  loss        | -100.01
}

table Forecast | budget: Budget {
  usual        | 1000
  low          | 800
  odd          | 999.99
  high         | 1200
}

table Reviews | score: GuestScore {
  good        | 8
  great       | 9
  nearly      | 8.99
  enough      | 6
  bad         | 5.99
}

// A hotel's spells follow one another from July 2023, and the last runs to the end.
data Spell { manager: Person?, length: Length, grade: Grade }
pub type Person = ann | bo | cy

table Length | days: Int {
  year       | 365
  long       | 600
  half       | 184  // As a first spell, this ends on New Year's Eve.
  enough     | 90
  too_few    | 89
  day        | 1
}

table Grade | target: Target {
  usual     | 10_000
  odd       | 7777.77
  tiny      | 0.55
  largest   | 1_000_000_000_000
}

data Rules {
  rank_by: Measure,
  waived_hurdles: [Bool; 3],
  rates: [Pays; 7],
  split: Split,
  waits: [Wait; 3],
  limit: Wait,
  notice: Warning,
}

table Pays | rate: Rate {
  fair     | 20
  high     | 40
  odd      | 33.33
  least    | 0.01
  most     | 1000
}

table Split | shares: [Share] {
  usual     | [60, 20, 20]
  thirds    | [33.33, 33.34, 33.33]
  halves    | [50, 50]
  lopsided  | [0.01, 99.99]
  whole     | [100]
}

table Wait | months: Months {
  spring   | 3
  second   | 15
  third    | 27
  year     | 12
  february | 2
  at_once  | 0
  decade   | 120
}

// From 8 January to a pay day on 31 March is 82 days.
table Warning | days: NoticeDays {
  no_notice   | 0
  longest     | 365
  past_spring | 83
  to_spring   | 82
  month       | 31
  day         | 1
}

// Most are on or just after a day on which a payment is due or a time limit ends.
table Today    | text: Str {
  early        | "2027-01-08"
  new_year     | "2027-01-01"
  february_end | "2027-02-28"
  march_start  | "2027-03-01"
  pay_day      | "2027-03-31"
  day_after    | "2027-04-01"
  limit_day    | "2027-05-28"
  past_limit   | "2027-05-29"
  year_end     | "2027-12-31"
  leap_day     | "2028-02-29"
  much_later   | "2040-01-01"
}

// A world that may have been restated before.
pub data Saga { world: World, earlier: [Redo; 4] }

// Each change is to the results as the one before left them.
data Redo { day: Then, changes: [Change; 12], years: Years }
type Change = kept | undone | corrected(Reported)
type Years = all_over | not_the_last | not_the_first

table Then     | text: Str {
  new_year     | "2027-01-01"
  spring       | "2026-04-01"
  pay_day      | "2026-03-31"
  winter       | "2026-01-08"
  year_end     | "2026-12-31"
  first_summer | "2025-05-28"
  first_winter | "2025-02-28"
  early        | "2027-01-08"
  last_pay_day | "2027-03-31"
}

// The earlier restatements aren't in order, and some may have to be refused.
pub fn Saga.inputs(self) -> Inputs {
  var inputs = @world.inputs()
  var reported = @world.cells.map(cell => cell.before)
  for redo in @earlier {
    for at, change in redo.changes {
      match change {
        :kept => {}
        :undone => reported[at] = @world.cells[at].before
        :corrected(corrected) => reported[at] = corrected
      }
    }

    day = date(redo.day.text)
    results = @world.rows(reported).filter(
      row => row.year < day.year and match redo.years {
        :all_over => true
        :not_the_last => row.year != day.year - 1
        :not_the_first => row.year != 2024
      }
    )
    inputs.earlier.push(results.EarlierRestatement { day, results: results.reversed() })
  }

  inputs
}

// One manager's awards, restated again and again within a few months. Few sagas cut a portion and
// then lower its award while the cash is still in time, and most careers do.
pub data Career {
  first: [Form; 3],
  steps: [Step; 5],
  split: Split,
  waits: [Soon; 3],
  limit: Soon,
  notice: Warning,
  is_protected: Bool,
}

// How Ann's hotel did in one year, and whether its rival beat it.
data Form { reviews: Reviews, is_on_budget: Bool, is_beaten: Bool }
data Step { pause: Pause, changes: [Form?; 3] }

table Pause | days: Int {
  day       | 1
  month     | 31
  spring    | 82
  half_year | 183
}

table Soon | months: Months {
  spring   | 3
  autumn   | 9
  year     | 12
  second   | 15
  third    | 27
  decade   | 120
}

pub fn Career.inputs(self) -> Inputs {
  var forms = @first, day = date("2027-01-07"), earlier = List<results.EarlierRestatement>()
  for step in @steps {
    for at, change in step.changes { forms[at] = change else forms[at] }
    day = day.plus_days(step.pause.days) else panic("a career lasts a few years")
    earlier.push(results.EarlierRestatement { day, results: rivals(forms) })
  }

  last = earlier.pop() else panic("a career has steps")
  Inputs {
    plan: Plan {
      ..sample_plan(if @is_protected { ["ann"] } else { [] }),
      schedule: schedule_of(@split, @waits.map(wait => wait.months)),
      reclaim_within_months: @limit.months,
      notice_days: @notice.days,
    },
    original: rivals(@first),
    restated: last.results,
    tenures: [tenure("ann", "H0", to: "2026-12-31")],
    today: last.day,
    earlier,
  }
}

fn rivals(forms: [Form]) -> List<Figures> {
  var rows = List<Figures>()
  for at, form in forms {
    rows.push(
      figures("H0", if form.is_on_budget { 1000 } else { 850 }, form.reviews.score, 2024 + at)
    )
    rows.push(figures("H1", if form.is_beaten { 1200 } else { 800 }, year: 2024 + at))
  }

  rows
}

// The arguments of one call of `restate`.
pub data Inputs {
  plan: Plan,
  original: List<Figures>,
  restated: List<Figures>,
  tenures: List<Tenure>,
  today: Date,
  earlier: List<results.EarlierRestatement> = [],
}

// The two sets of results are in opposite orders, and each hotel's tenures are newest first.
pub fn World.inputs(self) -> Inputs {
  tenures = @tenures().reversed()
  protected = Person.all.filter(person => {
    @protected[Int(person)] and tenures.any(tenure => tenure.manager == person.name)
  })

  Inputs {
    plan: Plan {
      first_year: 2024,
      terms: @rules.terms(),
      schedule: schedule_of(@rules.split, @rules.waits.map(wait => wait.months)),
      reclaim_within_months: @rules.limit.months,
      protected: protected.map(person => person.name),
      notice_days: @rules.notice.days,
    },
    original: @rows(@cells.map(cell => cell.before)),
    restated: @rows(@cells.map(cell => cell.after else cell.before)).reversed(),
    tenures,
    today: date(@today.text),
  }.without_renames()
}

// Today's results, with one hotel back in its group in any year in which all of them would move.
// With only two groups, that's just when a restatement is refused as a rename.
pub fn Inputs.without_renames(take self) -> Inputs {
  before = @latest().filter(row => row.hotel == "H0")
  for year in @renamed_years() {
    was = before.first_where(row => row.year == year) else panic("every hotel has a row")
    for edit row in @restated {
      if row.hotel == "H0" and row.year == year { row.peer_group = was.peer_group }
    }
  }

  self
}

// The years in which a hotel changes group, and none stays in its old group or its new one.
pub fn Inputs.renamed_years(self) -> List<Int> {
  var years = List<Int>()
  for year in 2024..=2026 {
    moves = @latest().filter(row => row.year == year).filter_map(was => {
      now = try @restated.first_where(row => row.year == year and row.hotel == was.hotel)
      (was.peer_group, now.peer_group)
    })

    if moves.any(((from, to)) => not moves.has((from, from)) and not moves.has((to, to))) {
      years.push(year)
    }
  }

  years
}

fn World.rows(self, reported: [Reported]) -> List<Figures> {
  rows = List.filled_by(reported.size, at => Figures {
    year: 2024 + at / 4,
    hotel: "H{at % 4}",
    peer_group: reported[at].group.name,
    profit: reported[at].takings.profit,
    budget: reported[at].forecast.budget,
    guest_score: reported[at].reviews.score,
  })

  match @gap {
    :first_year => rows.filter(row => row.year != 2024)
    :middle_year => rows.filter(row => row.year != 2025)
    :last_year => rows.filter(row => row.year < 2026)
    :last_two_years => rows.filter(row => row.year < 2025)
    :complete | :later_years => rows
  }
}

fn World.tenures(self) -> List<Tenure> {
  var tenures = List<Tenure>()
  for hotel, roster in @rosters {
    var from = date("2023-07-01")
    for at, spell in roster {
      to: Date? = if at + 1 < roster.size { from.plus_days(spell.length.days - 1) } else { none }
      if spell.manager is some(person) {
        target_bonus = spell.grade.target
        tenures.push(Tenure { manager: person.name, hotel: "H{hotel}", from, to, target_bonus })
      }

      from = from.plus_days(spell.length.days) else panic("a roster lasts a few years")
    }
  }

  if @gap == :later_years { return tenures }
  end = date("2026-12-31")
  tenures
    .filter(tenure => tenure.from <= end)
    .map(tenure => Tenure { ..tenure, to: min(tenure.to else end, end) })
}

// The bands aren't in order, and a harder one may pay less.
fn Rules.terms(self) -> Terms {
  Terms {
    hurdles: Hurdles {
      percent_of_budget: if @waived_hurdles[0] { none } else { 80 },
      guest_score: if @waived_hurdles[1] { none } else { 6 },
      days_in_post: if @waived_hurdles[2] { 0 } else { 90 },
    },
    profit_bands: [
      ProfitBand { from_percent_of_budget: 95, pays: @rates[0].rate },
      ProfitBand { from_percent_of_budget: 100, pays: @rates[1].rate },
    ],
    guest_bands: [
      GuestBand { from_score: 9, pays: @rates[2].rate },
      GuestBand { from_score: 8, pays: @rates[3].rate },
    ],
    rank_by: @rank_by,
    rank_bands: [
      RankBand { down_to_rank: 2, pays: @rates[4].rate },
      RankBand { down_to_rank: 1, pays: @rates[5].rate },
      RankBand { down_to_rank: 3, pays: @rates[6].rate },
    ],
  }
}

// The instalments aren't in order, and two may be due on one day.
fn schedule_of(split: Split, waits: [Months]) -> Schedule {
  List.filled_by(split.shares.size, at => Instalment {
    months_after_year_end: waits[at],
    percent: split.shares[at],
  })
}

pub fn has_year(rows: [Figures], year: Int) -> Bool { rows.any(row => row.year == year) }

// The call that was made for an earlier restatement, on its day.
pub fn Inputs.on_day_of(self, then: results.EarlierRestatement) -> Inputs {
  Inputs {
    ..self,
    original: @original.filter(row => has_year(then.results, row.year)),
    restated: then.results,
    today: then.day,
    earlier: @earlier.filter(other => other.day < then.day),
  }
}

// Every call, from the first restatement's to today's.
pub fn Inputs.calls(self) -> List<Inputs> {
  @earlier.sorted_by(then => then.day).map(then => @on_day_of(then)) + [self]
}

// The results before today's restatement.
pub fn Inputs.latest(self) -> List<Figures> {
  then = @earlier.max_by(other => other.day) else return @original
  @original.filter(row => not has_year(then.results, row.year)) + then.results
}

// These results, if only the chosen hotels' years had today's figures.
pub fn Inputs.correcting_only(
  self,
  base: [Figures],
  is_chosen: fn(Figures) -> Bool,
) -> List<Figures> {
  base.filter(row => not is_chosen(row)) + @restated.filter(row => is_chosen(row))
}

// The same restatements, if they had corrected only this manager's hotels and nobody was protected.
pub fn Inputs.with_own_corrections(self, manager: Str) -> Inputs {
  calls = @calls().map(call => results.EarlierRestatement {
    day: call.today,
    results: call.correcting_only(call.original, row => @was_run_by(row, manager)),
  })

  Inputs {
    ..self,
    plan: Plan { ..@plan, protected: [] },
    restated: calls[calls.size - 1].results,
    earlier: calls[..calls.size - 1],
  }
}

// Whether the manager ran this hotel at any time in this year.
pub fn Inputs.was_run_by(self, row: Figures, manager: Str) -> Bool {
  @tenures.any(tenure => {
    tenure.manager == manager
      and tenure.hotel == row.hotel
      and tenure.from.year <= row.year <= (tenure.to?.year else 9999)
  })
}
