import ../bonuses { Figures, Money, restate }
import ./worlds { Inputs, World }

// Each looks like the plain one.
table Spelling     | ending: Str {
  plain            | " é fi"
  separate_accent  | " e\u{301} fi"
  ligature         | " é \u{fb01}"
  two_spaces       | "  é fi"
  no_break_space   | "\u{a0}é fi"
  wide_space       | " é\u{3000}fi"
  zero_width       | " é fi\u{200b}"
  soft_hyphen      | " é f\u{ad}i"
  hidden_in_accent | " e\u{2060}\u{301} fi"
}

// Gives every name an ending. The one at position `odd_one` gets another spelling of it.
fn spelled(take inputs: Inputs, usual: Spelling, odd: Spelling, odd_one: Int) -> Inputs {
  var endings = List.filled(name_count(inputs), usual)
  endings[odd_one] = odd
  for edit name in inputs.plan.protected { name = "{name}{next(edit endings)}" }
  for edit tenure in inputs.tenures {
    tenure.manager = "{tenure.manager}{next(edit endings)}"
    tenure.hotel = "{tenure.hotel}{next(edit endings)}"
  }

  respell(edit inputs.original, edit endings)
  respell(edit inputs.restated, edit endings)
  inputs
}

fn respell(edit rows: List<Figures>, edit endings: List<Spelling>) {
  for edit row in rows {
    row.hotel = "{row.hotel}{next(edit endings)}"
    row.peer_group = "{row.peer_group}{next(edit endings)}"
  }
}

fn next(edit endings: List<Spelling>) -> Text {
  (endings.pop() else panic("every name was counted")).ending
}

fn name_count(inputs: Inputs) -> Int {
  inputs.plan.protected.size
    + 2 * (inputs.tenures.size + inputs.original.size + inputs.restated.size)
}

// Each manager's ranks, revised total and cash to repay.
fn outcome(inputs: Inputs) -> List<(List<(Int, Int)>, Money, Money)> {
  restate(inputs.plan, inputs.original, inputs.restated, inputs.tenures, inputs.today).map(
    found => (
      found.awards.map(award => (award.original.rank, award.restated.rank)),
      found.revised(),
      found.settlement.cash_reclaimed,
    )
  )
}

test "one name in another spelling is refused, or else changes nothing" (
  world: World,
  usual: Spelling,
  odd: Spelling,
  position: u16,
) {
  inputs = World { ..world, gap: :complete }.inputs()
  mixed = spelled(inputs, usual, odd, Int(position) % name_count(inputs))
  found = outcome(mixed) catch _ { return }
  expect found == outcome(inputs)
}

test "any spelling is accepted if it's used throughout" (world: World, spelling: Spelling) {
  inputs = World { ..world, gap: :complete }.inputs()
  expect outcome(spelled(inputs, spelling, spelling, 0)) == outcome(inputs)
}
