// Compares the library with a slow model of the rules, on generated hotel groups and plans. The
// model counts day by day and in cents, and shares only its records with the library.

import time { Date, Year }
import ../bonuses {
  Amounts, Assessment, Award, Figures, Hurdle, Instalment, Money, Payment, Portion,
}
import ../bonuses { Posting, Settlement, explain }
import ./answers { statements }
import ./terms { Rate }
import ./worlds { Career, Inputs, Person, Saga, World, has_year }

// The part of a statement that isn't just working.
data Outcome { manager: Text, awards: List<Award>, settlement: Settlement, uncounted: List<Year> }

// What a manager has been awarded, paid and promised so far.
data Book {
  amounts: Map<(Year, Text), List<Money>> = Map(),  // All that each award has been.
  pieces: List<Piece> = [],  // All that's unpaid, and all that was paid and hasn't been repaid.
  unpaid: List<Portion> = [],
  written_off: Money = 0,
}

// Some of a portion, the award that it counts toward, and whether that award's fall has freed it.
data Piece { of: Portion, toward: (Year, Text), amount: Money, is_free: Bool = false }

fn piece_of(portion: Portion, amount: Money) -> Piece {
  Piece { of: portion, toward: (portion.year, portion.hotel), amount }
}

fn Piece.is_moved(self) -> Bool { @toward != (@of.year, @of.hotel) }

// Where a portion comes in a table. An award's back pay is after its instalments.
fn place(portion: Portion) -> (Date, Year, Text, Int) {
  (portion.due, portion.year, portion.hotel, portion.instalment else 99)
}

fn expected(inputs: Inputs) -> List<Outcome> {
  var outcomes = List<Outcome>()
  for person in Person.all {
    is_protected = inputs.plan.protected.has(person.name)
    own_calls = inputs.with_own_corrections(person.name).calls()
    var book = Book {}, own_book = Book {}
    for step, call in inputs.calls() {
      if is_protected {
        own = own_calls[step]
        own_awards = own.original.filter_map(row => award_for(own, person.name, row, own_book))
        _ = settled(own, own_awards, 0, edit own_book)
      }

      var awards = call.original.filter_map(row => award_for(call, person.name, row, book))
      for edit award in awards {
        amounts = own_book.amounts.get((award.posting.year, award.posting.hotel)) else continue
        last = amounts.size - 1
        award.own_hotels_only = Amounts { earlier: amounts[1..last], revised: amounts[last] }
      }

      settlement = settled(call, awards, own_book.kept(), edit book)
      if call.today == inputs.today and not awards.is_empty() {
        uncounted = uncounted_for(inputs, person.name)
        outcomes.push(Outcome { manager: person.name, awards, settlement, uncounted })
      }
    }
  }

  outcomes
}

fn Book.kept(self) -> Money { @pieces.sum(piece => piece.amount) }

fn award_for(inputs: Inputs, manager: Str, row: Figures, book: Book) -> Award? {
  posting = try posting_for(inputs, manager, row)
  earlier = inputs.earlier.sorted_by(then => then.day).map(then => then.results)
  bases = [inputs.original] + earlier.filter(rows => has_year(rows, row.year))
  var alternatives = List<Assessment>()
  for base in bases {
    only_this =
      inputs.correcting_only(base, other => (other.hotel, other.year) == (row.hotel, row.year))
    only_theirs = inputs.correcting_only(base, other => inputs.was_run_by(other, manager))
    alternatives += [earned(inputs, posting, only_this), earned(inputs, posting, only_theirs)]
  }

  floor = alternatives.sorted_by(alternative => -cents(alternative))[0]
  first = Money.units(cents(earned(inputs, posting, inputs.original)))
  amounts = book.amounts.get((row.year, row.hotel)) else [first]
  Award {
    posting,
    original: earned(inputs, posting, bases[bases.size - 1]),
    own_correction_only: alternatives[alternatives.size - 2],
    restated: earned(inputs, posting, inputs.restated),
    protected_floor: if inputs.plan.protected.has(manager) { floor } else { none },
    first,
    earlier: amounts[1..],
    own_hotels_only: Amounts {},
  }
}

fn posting_for(inputs: Inputs, manager: Str, row: Figures) -> Posting? {
  Figures { year, hotel, .. } = row
  calendar = Date { year, month: 1, day: 1 }.through(Date { year, month: 12, day: 31 })
  var days = 0, weighted = 0
  for tenure in inputs.tenures.filter(held => held.manager == manager and held.hotel == hotel) {
    worked = calendar.count(day => tenure.from <= day and day <= (tenure.to else day))
    days += worked
    weighted += worked * tenure.target_bonus.units
  }

  if days == 0 { return none }
  Posting { manager, year, hotel, days, target: Money.units(nearest(weighted, calendar.size)) }
}

fn nearest(numerator: i128, denominator: Int) -> Int {
  Int((2 * numerator + denominator) / (2 * denominator))
}

fn earned(inputs: Inputs, posting: Posting, rows: [Figures]) -> Assessment {
  terms = inputs.plan.terms
  year = rows.filter(row => row.year == posting.year)
  own = year.first_where(row => row.hotel == posting.hotel) else panic("every hotel has a row")
  league = year.filter(row => row.peer_group == own.peer_group).map(row => result_of(inputs, row))
  rank = 1 + (league.sorted().reversed().find(result_of(inputs, own)) else panic("it's listed"))

  var missed_hurdles = List<Hurdle>()
  if terms.hurdles.percent_of_budget is some(least) and not reaches(own, least.units) {
    missed_hurdles.push(:profit)
  }

  if own.guest_score < (terms.hurdles.guest_score else 0) { missed_hurdles.push(:guest_score) }
  if posting.days < terms.hurdles.days_in_post { missed_hurdles.push(:days_in_post) }

  target = if missed_hurdles.is_empty() { posting.target.units } else { 0 }
  var for_profit: Money = 0, for_guests: Money = 0, for_rank: Money = 0
  for band in terms.profit_bands {
    if reaches(own, band.from_percent_of_budget.units) { raise(edit for_profit, target, band.pays) }
  }

  for band in terms.guest_bands {
    if own.guest_score >= band.from_score { raise(edit for_guests, target, band.pays) }
  }

  for band in terms.rank_bands {
    if rank <= band.down_to_rank { raise(edit for_rank, target, band.pays) }
  }

  Assessment { figures: own, rank, missed_hurdles, for_profit, for_guests, for_rank }
}

fn result_of(inputs: Inputs, row: Figures) -> Int {
  match inputs.plan.terms.rank_by {
    :profit => row.profit.units
    :percent_of_budget => (row.profit.units * 10_000).floor_div(row.budget.units)
    :guest_score => row.guest_score.units
  }
}

fn reaches(row: Figures, hundredths_of_a_percent: Int) -> Bool {
  row.profit.units * 10_000 >= hundredths_of_a_percent * row.budget.units
}

fn raise(edit best: Money, target: Int, rate: Rate) {
  best = max(best, Money.units(nearest(i128(target) * rate.units, 10_000)))
}

fn cents(earnings: Assessment) -> Int {
  earnings.for_profit.units + earnings.for_guests.units + earnings.for_rank.units
}

// Brings the book up to the day of this restatement, settles it, and carries it out.
fn settled(inputs: Inputs, awards: [Award], guarantee: Money, edit book: Book) -> Settlement {
  today = inputs.today
  for award in awards.filter(award => award.earlier.is_empty()) { open(inputs, award, edit book) }
  book.unpaid.retain(portion => portion.due >= today)

  var portions = List<Portion>(), overpaid: Money = 0, too_old: Money = 0, change: Money = 0
  for award in awards {
    Posting { hotel, year, .. } = award.posting
    revised =
      Money.units(max(cents(award.restated), cents(award.protected_floor else award.restated)))
    edit amounts = book.amounts[(year, hotel)]
    difference = revised - amounts[amounts.size - 1]
    amounts.push(revised)
    change += difference

    var own = raised(inputs, award.posting, book.unpaid, max(difference, 0))
    book.pieces += own.map(portion => piece_of(portion, portion.rise))
    overpaid += cut(edit own, max(-difference, 0))
    too_old += set_free(inputs, (year, hotel), edit book.pieces, max(-difference, 0), revised)
    portions.extend(own)
  }

  // The portions cover the reclaimable cash first, so what's left is written off as far as it can
  // be.
  portions.sort_by(place)
  after_own_falls = portions.map(portion => portion.after)
  left = cut(edit portions, overpaid)
  var written_off = min(left, too_old), cash = left - written_off
  set_against_write_off: Money = if change > 0 { min(change, book.written_off) } else { 0 }
  expect cut(edit portions, set_against_write_off) == 0

  // What would take them below the guarantee is written off too.
  cash_held = book.pieces.filter(piece => piece.of.due < today).sum(piece => piece.amount)
  for_protection = max(guarantee - (cash_held - cash + portions.sum(portion => portion.after)), 0)
  var to_undo = max(for_protection - cash, 0)
  cash = max(cash - for_protection, 0)
  for most in [after_own_falls, portions.map(portion => portion.before + portion.rise)] {
    for row, edit portion in reverse portions {
      undone = min(to_undo, most[row] - portion.after)
      portion.after += undone
      to_undo -= undone
    }
  }

  expect to_undo == 0
  written_off += for_protection
  book.written_off += written_off - set_against_write_off
  make_up(edit book.pieces, portions.map(p => piece_of(p, p.before + p.rise - p.after)))
  repay(edit book.pieces, cash)
  for edit piece in book.pieces { piece.is_free = false }

  unspared = copy portions
  spared = spare(inputs, edit portions)
  var given = List<Piece>()
  for row, portion in portions {
    gain = portion.after - unspared[row].after
    book.pieces.push(Piece { ..piece_of(portion, max(gain, 0)), is_free: true })
    given.push(piece_of(portion, max(-gain, 0)))
  }

  make_up(edit book.pieces, given)
  book.unpaid = portions
  Settlement {
    portions,
    cash_reclaimed: cash,
    written_off,
    for_protection,
    set_against_write_off,
    still_written_off: book.written_off,
    spared,
  }
}

// Enters an award that no restatement has touched.
fn open(inputs: Inputs, award: Award, edit book: Book) {
  Posting { hotel, year, .. } = award.posting
  book.amounts[(year, hotel)] = [award.first]
  for at, Payment { due, amount } in scheduled(inputs, year, award.first.units) {
    portion = Portion { hotel, year, due, before: 0, rise: 0, after: amount, instalment: at }
    book.unpaid.push(portion)
    book.pieces.push(piece_of(portion, amount))
  }
}

// One award's unpaid portions, with a rise added.
fn raised(inputs: Inputs, posting: Posting, unpaid: [Portion], by: Money) -> List<Portion> {
  Posting { hotel, year, .. } = posting
  var own = List<Portion>(), back_pay: Money = 0
  for at, share in scheduled(inputs, year, by.units) {
    if unpaid.first_where(p => is_of(p, posting) and p.instalment == at) is some(left) {
      own.push(Portion {
        ..left,
        before: left.after,
        rise: share.amount,
        after: left.after + share.amount,
      })
    } else {
      back_pay += share.amount
    }
  }

  if back_pay > 0 {
    own.push(Portion {
      hotel,
      year,
      due: inputs.today,
      before: 0,
      rise: back_pay,
      after: back_pay,
      instalment: none,
      is_back_pay: true,
    })
  }

  own
}

fn is_of(portion: Portion, posting: Posting) -> Bool {
  portion.hotel == posting.hotel and portion.year == posting.year
}

// Takes up to this amount out of one piece, and returns it.
fn chip(edit pieces: List<Piece>, at: Int, most: Money) -> Piece {
  piece = Piece { ..pieces[at], amount: min(most, pieces[at].amount) }
  pieces[at].amount -= piece.amount
  pieces.retain(other => other.amount > 0)
  piece
}

// Frees what counts toward the award: its unpaid pieces, and then its latest cash while that's in
// time and more than `revised` is left. It returns the rest of the fall, which is too old.
fn set_free(
  inputs: Inputs,
  award: (Year, Text),
  edit pieces: List<Piece>,
  fall: Money,
  revised: Money,
) -> Money {
  var left = fall
  while left > 0 {
    own = List
      .filled_by(pieces.size, at => at)
      .filter(at => pieces[at].toward == award and not pieces[at].is_free)
    unpaid = own.filter(at => pieces[at].of.due >= inputs.today)
    excess = own.sum(at => pieces[at].amount) - revised
    freed = if unpaid.min_by(at => (pieces[at].is_moved(), place(pieces[at].of))) is some(next) {
      chip(edit pieces, next, left)
    } else {
      latest = own.max_by(at => pieces[at].of.due) else break
      deadline = pieces[latest].of.due.plus_months(inputs.plan.reclaim_within_months)
      if excess <= 0 or inputs.today > (deadline else inputs.today) { break }
      chip(edit pieces, latest, min(left, excess))
    }

    left -= freed.amount
    pieces.push(Piece { ..freed, is_free: true })
  }

  left
}

// Takes each cut out of its portion's pieces. Those that weren't free are then made up to their
// awards, in the same order, out of the earliest that are.
fn make_up(edit pieces: List<Piece>, cuts: [Piece]) {
  var lost = List<Piece>()
  for wanted in cuts {
    var left = wanted.amount
    while left > 0 {
      at = pieces.find_min_by(
        p => (place(p.of) != place(wanted.of), not p.is_free, p.is_moved(), p.toward)
      ) else panic("a portion's pieces add up to it")
      piece = chip(edit pieces, at, left)
      left -= piece.amount
      if not piece.is_free { lost.push(piece) }
    }
  }

  for piece in lost {
    var left = piece.amount
    while left > 0 and pieces.any(p => p.is_free) {
      at = pieces.find_min_by(p => (not p.is_free, place(p.of))) else break
      given = chip(edit pieces, at, left)
      left -= given.amount
      pieces.push(Piece { ..given, toward: piece.toward, is_free: false })
    }
  }
}

fn repay(edit pieces: List<Piece>, cash: Money) {
  var left = cash
  while left > 0 {
    at = pieces.find_max_by(p => (p.is_free, p.of.due)) else panic("the cash was freed")
    left -= chip(edit pieces, at, left).amount
  }
}

// Each share is rounded down, and the spare cents go to those that lost the most.
fn scheduled(inputs: Inputs, year: Year, total: Int) -> List<Payment> {
  schedule = inputs.plan.schedule
  exact = schedule.map(instalment => i128(total) * instalment.percent.units)
  var shares = exact.map(share => Int(share / 10_000))
  neediest = List.filled_by(shares.size, at => at).sorted_by(at => -Int(exact[at] % 10_000))
  for at in neediest.first_items(total - shares.sum()) { shares[at] += 1 }

  List.filled_by(shares.size, at => {
    months = schedule[at].months_after_year_end
    next_month = Date.of(year + 1 + months / 12, 1 + months % 12, 1)
    due = next_month?.plus_days(-1) else panic("a wait is ten years at most")
    Payment { due, amount: Money.units(shares[at]) }
  })
}

// Empties the soonest portion again and again, and returns what the portions couldn't cover.
fn cut(edit portions: List<Portion>, amount: Money) -> Money {
  var left = amount
  while left > 0 and portions.any(portion => portion.after > 0) {
    at = portions.find_min_by(portion => (portion.after == 0, portion.due)) else break
    taken = min(left, portions[at].after)
    portions[at].after -= taken
    left -= taken
  }

  left
}

// Goes down the table, and tops up each portion that's due soon with what it can cut from those due
// on a later day. It returns the total.
fn spare(inputs: Inputs, edit portions: List<Portion>) -> Money {
  end = inputs.today.plus_days(inputs.plan.notice_days) else panic("it's within the calendar")
  var spared: Money = 0
  for soon in 0..portions.size {
    for later in 0..portions.size {
      if portions[soon].due >= end or portions[later].due <= portions[soon].due { continue }
      kept: Money = if portions[later].due < end { portions[later].before } else { 0 }
      moved = min(portions[soon].before - portions[soon].after, portions[later].after - kept)
      if moved <= 0 { continue }
      portions[soon].after += moved
      portions[later].after -= moved
      spared += moved
    }
  }

  spared
}

// The years that someone worked, that aren't fully paid, and that the results don't have. The only
// excuse is that nothing has been paid, and the results stop before that year.
fn years_wrongly_left_out(inputs: Inputs) -> List<Int> {
  var years = List<Int>()
  for year in 2024..inputs.today.year {
    was_worked = inputs.tenures.any(held => held.from.year <= year <= (held.to?.year else year))
    paid = scheduled(inputs, year, 0).count(payment => payment.due < inputs.today)
    is_listed = inputs.original.any(row => row.year == year)
    is_excused = paid == 0 and inputs.original.all(row => row.year < year)
    if was_worked and paid < inputs.plan.schedule.size and not is_listed and not is_excused {
      years.push(year)
    }
  }

  years
}

fn uncounted_for(inputs: Inputs, manager: Str) -> List<Year> {
  own = inputs.tenures.filter(held => held.manager == manager)
  var years = List<Year>()
  for year in inputs.plan.first_year..inputs.today.year {
    was_worked = own.any(held => held.from.year <= year <= (held.to?.year else year))
    has_payment = scheduled(inputs, year, 0).any(payment => payment.due < inputs.today)
    is_listed = inputs.original.any(row => row.year == year)
    if was_worked and not has_payment and not is_listed { years.push(year) }
  }

  years
}

fn actual(inputs: Inputs) -> List<Outcome> {
  statements(inputs).map(found => Outcome {
    manager: found.manager,
    awards: found.awards,
    settlement: found.settlement,
    uncounted: found.uncounted_years,
  })
}

test "every manager's awards and settlement match the model" (world: World) {
  inputs = world.inputs()
  missing = years_wrongly_left_out(inputs)
  if missing.is_empty() {
    expect actual(inputs) == expected(inputs)
  } else {
    expect actual(inputs) fails :missing_year(year) and missing.has(year)
  }
}

// The days of the earlier restatements that have to be refused.
fn wrong_days(inputs: Inputs) -> List<Date> {
  inputs.earlier
    .filter(then => {
      then.day >= inputs.today
        or inputs.earlier.count(other => other.day == then.day) > 1
        or inputs.earlier.any(other => {
          other.day < then.day and other.results.any(row => not has_year(then.results, row.year))
        })
        or not years_wrongly_left_out(inputs.on_day_of(then)).is_empty()
    })
    .map(then => then.day)
}

// The saga's inputs, with as many of its earlier restatements as fit together.
pub fn acceptable(saga: Saga) -> Inputs {
  all = Saga { ..saga, world: World { ..saga.world, gap: :complete } }.inputs()
  var inputs = Inputs { ..all, earlier: [] }
  for then in all.earlier {
    inputs.earlier.push(then)
    is_rename = inputs.earlier.any(one => not inputs.on_day_of(one).renamed_years().is_empty())
    if is_rename or not wrong_days(inputs).is_empty() { _ = inputs.earlier.pop() }
  }

  inputs.without_renames()
}

test "awards and settlements match the model after earlier restatements" (saga: Saga) {
  inputs = acceptable(saga)
  expect actual(inputs) == expected(inputs)
}

test "awards and settlements match the model over a career" (career: Career) {
  for call in career.inputs().calls() { expect actual(call) == expected(call) }
}

test "an earlier restatement is refused, by its day, just when the model refuses it" (
  saga: Saga,
  count: u8,
) {
  var inputs = saga.inputs()
  inputs.earlier.truncate(1 + Int(count) % 4)
  wrong = wrong_days(inputs)
  missing = years_wrongly_left_out(inputs)
  if not wrong.is_empty() {
    expect actual(inputs) fails problem and wrong.any(day => problem.text().contains("{day}"))
  } else if not missing.is_empty() {
    expect actual(inputs) fails :missing_year(year) and missing.has(year)
  } else if inputs.calls().any(call => not call.renamed_years().is_empty()) {
    expect actual(inputs) fails :renamed_group(_, _, _)
      | :earlier_refused(_, :renamed_group(_, _, _))
  } else {
    expect actual(inputs) == expected(inputs)
  }
}

test "a statement names its uncounted years just when it asks for cash" (world: World) {
  // Few worlds would both ask for cash and have uncounted years. So here 2024 has just been paid in
  // full and no later year has, and one hotel's profit is corrected to nothing.
  var inputs = world.inputs()
  inputs.today = Date { year: 2027, month: 1, day: 8 }
  inputs.plan.schedule = [Instalment { months_after_year_end: 24, percent: 100 }]
  for edit row in inputs.restated {
    if row.hotel == "H0" { row.profit = 0 }
  }

  if not years_wrongly_left_out(inputs).is_empty() { return }
  for found in statements(inputs) {
    text = explain(found)
    years = uncounted_for(inputs, found.manager).map(year => "{year}").join(", ")
    asks_for_cash = found.settlement.cash_reclaimed > 0
    is_told = asks_for_cash and years != ""
    last_line =
      "\n    Not counted: {years}. A bonus not yet awarded could lower the cash to repay.\n"
    expect text.count("Not counted") == Int(is_told)
    expect text.count("to repay, as nothing awarded so far is left unpaid\n") == Int(is_told)
    expect text.contains("to repay, as nothing is left unpaid\n") == (asks_for_cash and not is_told)
    if is_told { expect text.ends_with(last_line) }
  }
}

// The cash that a protected person repays and what they have still to come, if only the chosen
// hotels' years are corrected.
fn when_protected(world: World, person: Person, is_chosen: fn(Figures) -> Bool) -> (Money, Money) {
  inputs = World { ..world, protected: [true; 3], gap: :complete }.inputs()
  outcomes =
    actual(Inputs { ..inputs, restated: inputs.correcting_only(inputs.original, is_chosen) })
  own = outcomes.first_where(outcome => outcome.manager == person.name) else return (0, 0)
  (own.settlement.cash_reclaimed, own.settlement.portions.sum(portion => portion.after))
}

test "correcting hotels that a protected manager didn't run costs them nothing" (
  world: World,
  person: Person,
) {
  inputs = world.inputs()
  (_, to_come_before) = when_protected(world, person, _ => false)
  (cash, to_come) = when_protected(world, person, row => not inputs.was_run_by(row, person.name))
  expect cash == 0 and to_come >= to_come_before
}

test "a protected manager's own correction costs no more when other hotels are corrected too" (
  world: World,
  person: Person,
) {
  inputs = world.inputs()
  (cash_alone, to_come_alone) =
    when_protected(world, person, row => inputs.was_run_by(row, person.name))
  (cash, to_come) = when_protected(world, person, _ => true)
  expect cash <= cash_alone and to_come >= to_come_alone
}
