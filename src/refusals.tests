import ./answers { statements }
import ./example { again }
import ./samples { date, earlier, tenure }
import ./worlds

// In the order in which they're reported.
type Slip =
  | late_earlier
  | short_earlier
  | capitals
  | repeated_row
  | dropped_row
  | early_year
  | unknown_protected
  | overlap
  | unlisted_hotel
  | rename

fn make(slip: Slip, edit inputs: worlds.Inputs) {
  match slip {
    :late_earlier => inputs.earlier[0].day = date("2027-02-01")
    :short_earlier => inputs.earlier[0].results.retain(row => row.hotel != "Corby")
    :capitals => inputs.restated[1].peer_group = "City"
    :repeated_row => inputs.restated.push(inputs.restated[0])
    :dropped_row => inputs.restated.remove(2)
    :early_year => inputs.plan.first_year = 2025
    :unknown_protected => inputs.plan.protected.push("Eve Novak")
    :overlap => inputs.tenures.push(tenure("Finn Berg", "York", "2025-01-01"))
    :unlisted_hotel => inputs.tenures.push(tenure("Finn Berg", "Hull", "2025-01-01"))
    :rename => for edit row in inputs.restated {
      if row.peer_group == "roadside" { row.peer_group = "motorway" }
    }
  }
}

// The earlier restatement is left out unless it has a mistake, as it would share some of today's.
fn problem_with(slips: [Slip]) -> Problem? {
  var inputs = again()
  if not slips.has(:late_earlier) and not slips.has(:short_earlier) { inputs.earlier.clear() }
  for slip in slips { make(slip, edit inputs) }
  _ = statements(inputs) catch problem { return problem }
  none
}

test "of two mistakes, the same one is always reported" {
  first = each(Slip.all)
  alone = problem_with([first])
  expect alone is not none
  for second in Slip.all[Int(first) + 1..] {
    expect problem_with([second]) != alone and problem_with([second, first]) == alone
  }
}

test "a payment after the year 9999 is reported before a rename, today or on an earlier day" {
  var inputs = again()
  inputs.plan.schedule[2].months_after_year_end = 99_999
  for edit held in inputs.tenures { held.to = held.to else date("2025-12-31") }
  make(:rename, edit inputs)
  expect statements(worlds.Inputs { ..inputs, earlier: [] }) fails :due_after_9999(2024)

  inputs.earlier = [earlier("2027-01-08", inputs.restated)]
  expect statements(inputs) fails :earlier_refused(_, :due_after_9999(2024))
}
