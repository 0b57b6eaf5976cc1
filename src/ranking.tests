import ./samples { figures }

fn ranks(hotels: List<Figures>, measure: Measure) -> List<Int> {
  standings = Standings(hotels, measure)
  hotels.map(hotel => standings.rank(hotel))
}

test "ties share the better place, and the next place is skipped" {
  hotels = [figures("A", 900), figures("B", -50), figures("C", 1200), figures("D", 900)]
  expect ranks(hotels, :profit) == [2, 4, 1, 2]
}

test "a hotel is ranked only within its own year and peer group" {
  hotels = [figures("A", 1), figures("A", 2, year: 2025), figures("B", 3, peer_group: "road")]
  expect ranks(hotels, :profit) == [1, 1, 1]
}

test "each measure ranks by its own figure" {
  hotels = [
    Figures { ..figures("A", 3000, 7), budget: 3000 },
    Figures { ..figures("B", 2000, 8), budget: 1000 },
    Figures { ..figures("C", 1000, 9), budget: 1000 },
  ]
  expect ranks(hotels, :profit) == [1, 2, 3]
  expect ranks(hotels, :percent_of_budget) == [2, 1, 2]
  expect ranks(hotels, :guest_score) == [3, 2, 1]
}

test "a percentage of budget is rounded down, even for a loss" {
  expect figures("A", 999.99).percent_of_budget() == 99.99
  expect figures("A", -0.01).percent_of_budget() == -0.01
  expect Figures { ..figures("A", 1_000_000_000_000), budget: 0.01 }.percent_of_budget()
    == 10_000_000_000_000_000
}

test "a corrected hotel is ranked against the others' old figures, and not its own" {
  standings = Standings([figures("A", 300), figures("B", 200), figures("C", 100)], :profit)
  expect standings.rank_if_corrected(0, figures("A", each(250, 200))) == 1
  expect standings.rank_if_corrected(0, figures("A", 50)) == 3
  expect standings.rank_if_corrected(2, figures("C", 100, peer_group: "road")) == 1
}
