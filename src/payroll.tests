// Does what each statement of a generated series says, as a payroll office would, and checks what
// must hold over the whole series. It knows nothing of how a settlement is worked out.

import ../bonuses { EarlierRestatement, Money, Payment, Plan, Portion, Settlement, Statement }
import ../bonuses { explain }
import ./answers { statements }
import ./model { acceptable }
import ./schedule { payments }
import ./worlds { Career, Inputs, Person, Saga, World }

data Payroll {
  received: List<Payment> = [],
  unrepaid: List<Payment> = [],  // What's left of those, if the oldest that can be is repaid first.
  to_come: List<Payment> = [],
  repaid: Money = 0,
  written_off: Money = 0,
}

fn total(listed: [Payment]) -> Money { listed.sum(payment => payment.amount) }

fn statement_of(person: Person, inputs: Inputs) -> Statement? {
  statements(inputs).first_where(statement => statement.manager == person.name)
}

// Returns the cash received, less the cash repaid, plus the unpaid portions, after each statement.
fn follow(inputs: Inputs, person: Person) -> List<Money> {
  var payroll = Payroll {}, kept = List<Money>()
  for call in inputs.calls() {
    statement = statement_of(person, call) else continue
    for award in statement.awards.filter(award => award.earlier.is_empty()) {
      payroll.to_come += payments(call.plan.schedule, award.posting.year, award.original.total())
    }

    paid = payroll.to_come.filter(payment => payment.due < call.today)
    payroll.received += paid
    payroll.unrepaid += paid
    payroll.to_come.retain(payment => payment.due >= call.today)

    // It starts from the portions that were left.
    settled = statement.settlement
    was = settled.portions.filter(portion => not portion.is_back_pay)
    expect was.map(portion => (portion.due, portion.before)).sorted()
      == payroll.to_come.map(payment => (payment.due, payment.amount)).sorted()
    expect statement.repaid_earlier == payroll.repaid

    // It asks only for recent cash that they still have, and writes nothing off if it's all recent.
    limit = call.plan.reclaim_within_months
    var to_repay = settled.cash_reclaimed
    payroll.unrepaid.sort_by(payment => payment.due)
    for edit payment in payroll.unrepaid {
      if not payment.is_within(limit, call.today) { continue }
      repaid = min(to_repay, payment.amount)
      payment.amount -= repaid
      to_repay -= repaid
    }

    expect to_repay == 0
    old_payments = payroll.received.filter(payment => not payment.is_within(limit, call.today))
    if old_payments.is_empty() { expect settled.written_off == 0 }
    if total(old_payments) == 0 { expect settled.written_off == settled.for_protection }

    payroll.to_come =
      settled.portions.map(portion => Payment { due: portion.due, amount: portion.after })
    payroll.repaid += settled.cash_reclaimed
    payroll.written_off += settled.written_off - settled.set_against_write_off
    expect settled.cash_reclaimed == 0 or total(payroll.to_come) == 0
    expect settled.still_written_off == payroll.written_off and payroll.written_off >= 0
    kept.push(total(payroll.received) - payroll.repaid + total(payroll.to_come))
    expect kept.last() == statement.revised() + payroll.written_off
  }

  kept
}

test "nothing is paid or taken twice, over all restatements" (saga: Saga, person: Person) {
  _ = follow(acceptable(saga), person)
}

test "over a career, only old payments cause a write-off, and only recent ones are reclaimed" (
  career: Career,
) {
  _ = follow(career.inputs(), :ann)
}

fn expect_protection(inputs: Inputs, person: Person) {
  alone = follow(inputs.with_own_corrections(person.name), person)
  kept = follow(inputs, person)
  for at, statement in inputs.calls().filter_map(call => statement_of(person, call)) {
    expect kept[at] >= alone[at]
    if statement.settlement.for_protection != 0 { expect kept[at] == alone[at] }
  }
}

test "after every restatement, a protected manager has what their own corrections would leave" (
  saga: Saga,
  person: Person,
) {
  expect_protection(
    acceptable(Saga { ..saga, world: World { ..saga.world, protected: [true; 3] } }),
    person,
  )
}

test "over a career, a protected manager has what their own corrections would leave" (
  career: Career,
) {
  expect_protection(Career { ..career, is_protected: true }.inputs(), :ann)
}

test "restating to the same results as last time changes no amount" (saga: Saga, days: u8) {
  last = acceptable(saga)
  today = last.today.plus_days(1 + Int(days)) else panic("it's within the calendar")
  earlier = last.earlier + [EarlierRestatement { day: last.today, results: last.restated }]
  before = statements(last)
  for at, found in statements(Inputs { ..last, today, earlier }) {
    settled = found.settlement
    expect found.awards.map(award => award.revised())
      == before[at].awards.map(award => award.revised())
    expect settled.portions.all(portion => portion.after == portion.before)
    expect settled.cash_reclaimed == 0
    expect settled.still_written_off == before[at].settlement.still_written_off
    expect explain(found).lines().size == 2 + found.awards.size
  }
}

// The cash that a protected person repays today, what they have still to come and their awards.
fn position(person: Person, inputs: Inputs) -> (Money, Money, Money) {
  found = statement_of(person, inputs) else return (0, 0, 0)
  settled = found.settlement
  (settled.cash_reclaimed, settled.portions.sum(portion => portion.after), found.revised())
}

test "other hotels' corrections since the last restatement cost a protected manager nothing" (
  saga: Saga,
  person: Person,
) {
  all = acceptable(Saga { ..saga, world: World { ..saga.world, protected: [true; 3] } })
  own_are_corrected = each(true, false)
  latest = all.latest()
  alone = all.correcting_only(latest, row => own_are_corrected and all.was_run_by(row, person.name))
  together =
    all.correcting_only(latest, row => own_are_corrected or not all.was_run_by(row, person.name))
  (cash_alone, to_come_alone, awards_alone) = position(person, Inputs { ..all, restated: alone })
  (cash, to_come, awards) = position(person, Inputs { ..all, restated: together })
  expect cash <= cash_alone and to_come >= to_come_alone and awards >= awards_alone
  if not own_are_corrected { expect cash == 0 }
}

fn without_notice(inputs: Inputs) -> Inputs {
  Inputs { ..inputs, plan: Plan { ..inputs.plan, notice_days: 0 } }
}

test "notice changes no award, over all restatements" (saga: Saga) {
  inputs = acceptable(saga)
  expect statements(inputs).map(statement => statement.awards)
    == statements(without_notice(inputs)).map(statement => statement.awards)
}

test "notice only moves what was spared from sooner portions to later ones" (world: World) {
  inputs = World { ..world, gap: :complete }.inputs()
  plain = statements(without_notice(inputs))
  for at, found in statements(inputs) {
    settled = found.settlement
    unspared = plain[at].settlement
    expect Settlement { ..settled, portions: unspared.portions, spared: 0 } == unspared

    var gained: Money = 0, lost: Money = 0
    for row, portion in settled.portions {
      other = unspared.portions[row]
      expect Portion { ..portion, after: other.after } == other
      is_due_soon = inputs.today.through(portion.due).size <= inputs.plan.notice_days
      if portion.after > other.after {
        expect is_due_soon and portion.after <= portion.before
        gained += portion.after - other.after
      } else if portion.after < other.after {
        lost += other.after - portion.after
        expect portion.after >= if is_due_soon { portion.before } else { 0 }
        expect lost <= gained and not portion.is_back_pay
      }
    }

    expect gained == settled.spared and lost == settled.spared
  }
}
