// Most tests start from the inputs in example/, and change the original results' peer groups.

import ../bonuses { Money, Name }
import ./answers { refusal, statements }
import ./example { example, uncorrected }
import ./samples { date, earlier }
import ./worlds { Inputs, World }

fn regrouped(rows: [Figures], group_of: fn(Figures) -> Name) -> List<Figures> {
  rows.map(row => Figures { ..row, peer_group: group_of(row) })
}

fn renamed(rows: [Figures], city: Name, roadside: Name = "roadside") -> List<Figures> {
  regrouped(rows, row => if row.peer_group == "city" { city } else { roadside })
}

fn moved(rows: [Figures], hotel: Str, year: Int, group: Name) -> List<Figures> {
  regrouped(rows, row => if row.hotel == hotel and row.year == year {
    group
  } else {
    row.peer_group
  })
}

fn message(year: Int, from: Str, to: Str) -> Text {
  "a hotel moves from the peer group '{from}' to '{to}' for {year}, and none stays in either."
    + " If the group was renamed, use one name in all the files"
}

test "a renamed peer group is refused, today or in an earlier restatement" {
  original = example().original
  (restated, name) = each(
    (renamed(original, "urban"), "urban"),
    (moved(renamed(original, "urban"), "Derby", 2024, "roadside"), "urban"),
    (renamed(original, "roadside", "city"), "roadside"),
  )
  expect refusal(Inputs { ..example(), restated }) == message(2024, "city", name)

  first = earlier("2027-01-08", restated)
  expect refusal(Inputs { ..example(), restated, today: date("2027-02-01"), earlier: [first] })
    == "the restatement of 2027-01-08 would have been refused: {message(2024, "city", name)}"
}

test "a missing year is reported before a rename" {
  inputs = uncorrected("2027-04-01")
  expect refusal(Inputs { ..inputs, restated: renamed(inputs.original, "urban") })
    == "the results don't have 2026, whose bonuses are still being paid"
}

fn differences(original: [Figures], restated: [Figures]) -> List<Money> {
  statements(Inputs { ..example(), original, restated }).map(statement => statement.difference())
}

test "a group may have a new name in all the files, and a hotel may move to another" {
  Inputs { original, restated, .. } = example()
  expect differences(renamed(original, "urban"), renamed(restated, "urban"))
    == differences(original, restated)
  expect differences(original, moved(original, "Corby", 2025, "city")) == [0, 0, 0, -793.43]
  expect differences(original, moved(original, "York", 2024, "north")) == [0, 1800, 2000, 0]
}

// The results of restatements on 2027-01-08, 2027-01-20 and today.
fn in_turn(first: [Figures], second: [Figures], restated: [Figures]) -> Text {
  both = [earlier("2027-01-20", second), earlier("2027-01-08", first)]
  refusal(Inputs { ..example(), restated, today: date("2027-02-01"), earlier: both })
}

test "each year is compared with its results as they last stood" {
  original = example().original
  north = moved(original, "York", 2025, "north")
  south = moved(original, "York", 2025, "south")
  expect in_turn(north, north, south) == message(2025, "north", "south")
  expect in_turn(north, south, south)
    == "the restatement of 2027-01-20 would have been refused: {message(2025, "north", "south")}"

  // York's peers join it, so none is left in the group that they were all in at first.
  joined = moved(moved(north, "Leeds", 2025, "north"), "Derby", 2025, "north")
  expect in_turn(north, each(north, joined), joined) == "accepted"
}

type Label = city | road | urban

fn awards(inputs: Inputs) -> List<List<Money>> {
  statements(inputs).map(statement => statement.awards.map(award => award.revised()))
}

test "if every hotel keeps its peers, new names for the groups are refused or change no award" (
  world: World,
  for_city: Label,
  for_road: Label,
) {
  if for_city == for_road { return }
  year = each(2024, 2026)
  var inputs = World { ..world, gap: :complete }.inputs()
  inputs.restated = regrouped(inputs.restated, row => {
    first =
      inputs.original.first_where(other => other.hotel == row.hotel and other.year == row.year)
    first?.peer_group else panic("both sets have every row")
  })

  restated = regrouped(inputs.restated, row => {
    label = if row.peer_group == "city" { for_city } else { for_road }
    if row.year == year { label.name } else { row.peer_group }
  })

  found = awards(Inputs { ..inputs, restated }) catch _ {
    expect restated != inputs.restated
    return
  }

  expect found == awards(inputs)
}

test "a series of moves is refused just when the model finds a rename, and for its day and year" (
  moves: [[Label?; 8]; 2],
) {
  var inputs = Inputs { ..example(), restated: example().original, today: date("2027-02-01") }
  for step, labels in moves {
    if step > 0 { inputs.earlier.push(earlier("2027-01-08", inputs.restated)) }
    for at, edit row in inputs.restated {
      if labels[at] is some(label) { row.peer_group = label.name }
    }
  }

  [first, second] = inputs.calls().map(call => call.renamed_years()) else panic("there are two")
  if not first.is_empty() {
    expect statements(inputs) fails :earlier_refused(day, :renamed_group(year, _, _))
      and day == date("2027-01-08")
      and first.has(year)
  } else if not second.is_empty() {
    expect statements(inputs) fails :renamed_group(year, _, _) and second.has(year)
  } else {
    expect refusal(inputs) == "accepted"
  }
}
