// The inputs in example/, for tests that change them.

import ../bonuses { Statement, restate }
import ./samples { date }
import ./worlds { Inputs }

const plan_text: Str = embed "../example/plan.json"
const original_text: Str = embed "../example/original.csv"
const restated_text: Str = embed "../example/restated.csv"
const tenures_text: Str = embed "../example/tenures.csv"

// The first tenure is Amir's.
pub fn example() -> Inputs {
  Inputs {
    plan: bonuses.read_plan(plan_text),
    original: bonuses.read_results(original_text),
    restated: bonuses.read_results(restated_text),
    tenures: bonuses.read_tenures(tenures_text),
    today: date("2027-01-08"),
  }
}

// Amir's, Ben's, Chloe's and Dana's.
pub fn statements(inputs: Inputs) -> List<Statement> {
  restate(
    inputs.plan, inputs.original, inputs.restated, inputs.tenures, inputs.today, inputs.earlier,
  )
}
