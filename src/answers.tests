// Calls the library, and puts its answers in forms that tests can compare.

import ../bonuses { Money, Portion, Statement, restate }
import ./worlds { Inputs }

pub fn statements(inputs: Inputs) -> List<Statement> {
  restate(
    inputs.plan, inputs.original, inputs.restated, inputs.tenures, inputs.today, inputs.earlier,
  )
}

pub fn refusal(inputs: Inputs) -> Text {
  _ = statements(inputs) catch problem { return problem.text() }
  "accepted"
}

// The change in portions, the cash to repay, the new write-off and what's set against older ones.
pub fn totals(statement: Statement) -> List<Money> {
  settled = statement.settlement
  [
    statement.change_in_portions(),
    settled.cash_reclaimed,
    settled.written_off,
    settled.set_against_write_off,
  ]
}

// Each manager's difference, the change in their portions, the cash and the write-off.
pub fn summary(found: [Statement]) -> List<Text> {
  found.map(s => {
    settled = "{s.change_in_portions()} {s.settlement.cash_reclaimed} {s.settlement.written_off}"
    "{s.manager} {s.difference()} = {settled}"
  })
}

pub fn listed(portions: [Portion]) -> List<Text> {
  portions.map(p => "{p.year} {p.hotel} {p.due}: {p.before} to {p.after}")
}
