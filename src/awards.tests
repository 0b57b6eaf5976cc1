import ./matched_results
import ./samples { date, figures, sample_terms }

// The award for hotel A, which first came top of three and earned its whole target.
fn award_after(
  restated: [Figures],
  is_protected: Bool,
  earlier_results: [List<Figures>] = [],
) -> Award {
  original = [figures("A", 1200), figures("B", 1100), figures("C", 950)]
  posting = Posting { manager: "Ann", year: 2024, hotel: "A", days: 366, target: 10_000 }
  own_hotels: Set<Int>? = if is_protected { Set.of([0]) } else { none }
  earlier =
    earlier_results.map(results => results.EarlierRestatement { day: date("2026-01-08"), results })
  results = MatchedResults(original, restated, :profit, earlier)
  recalculate(sample_terms(), results, 0, posting, own_hotels)
}

// The effects of the hotel's own correction, its peers' and protection, and then the new award.
fn Award.breakdown(self) -> List<Money> {
  [@own_effect(), @peer_effect(), @protection_effect(), @revised()]
}

test "being overtaken costs only an unprotected manager" {
  restated = [figures("A", 1200), figures("B", 1300), figures("C", 950)]
  expect award_after(restated, false).breakdown() == [0, -3000, 0, 7000]
  expect award_after(restated, true).breakdown() == [0, -3000, 3000, 10_000]
  expect award_after(restated, true).restated.rank == 2
}

test "being caught up with costs nothing" {
  restated = [figures("A", 1200), figures("B", 1200), figures("C", 1200)]
  expect award_after(restated, false).breakdown() == [0, 0, 0, 10_000]
}

test "a protected manager bears their own correction, and no more" {
  restated = [figures("A", 990), figures("B", 1100), figures("C", 1000)]
  expect award_after(restated, false).breakdown() == [-5000, -1000, 0, 4000]
  expect award_after(restated, true).breakdown() == [-5000, -1000, 1000, 5000]
}

test "a protected manager still gains when a peer falls" {
  restated = [figures("A", 1050), figures("B", 1000), figures("C", 950)]
  expect award_after(restated, true).breakdown() == [-3000, 3000, 0, 10_000]
}

test "missing a hurdle forfeits the whole award, even in first place" {
  restated = [figures("A", 1200, 5.99), figures("B", 1100), figures("C", 950)]
  award = award_after(restated, each(false, true))
  expect award.breakdown() == [-10_000, 0, 0, 0]
  expect award.restated.missed_hurdles == [:guest_score]
}

test "a hotel that misses a hurdle still takes its place" {
  restated = [figures("A", 1200), figures("B", 1300, 1), figures("C", 950)]
  expect award_after(restated, false).restated.rank == 2
}

test "an award starts from the latest earlier restatement that had its year" {
  second: List<Figures> = [figures("B", 1300), figures("A", 1200), figures("C", 950)]
  third: List<Figures> = [figures("A", 1200), figures("B", 1300), figures("C", 1300)]
  award = award_after(second, false, [[], second, third])
  expect award.first == 10_000 and award.earlier == [7000, 6000]
  expect award.original.rank == 3 and award.breakdown() == [0, 1000, 0, 7000]
  expect award_after(second, false, [[]]).breakdown() == [0, -3000, 0, 7000]
}

test "protection isn't forgotten, and a cause shows only its change" {
  overtaken: List<Figures> = [figures("A", 1200), figures("B", 1300), figures("C", 950)]
  again = award_after(overtaken, true, [overtaken])
  expect again.breakdown() == [0, 0, 0, 10_000] and again.protection() == 3000

  undone =
    award_after([figures("A", 1200), figures("B", 1100), figures("C", 950)], true, [overtaken])
  expect undone.breakdown() == [0, 3000, -3000, 10_000] and undone.protection() == 0
}

test "a protected manager's own figures are put into every earlier restatement" {
  peers_fell: List<Figures> = [figures("A", 1200), figures("B", 900), figures("C", 900)]
  peers_rose: List<Figures> = [figures("A", 1200), figures("B", 1300), figures("C", 1300)]
  restated = [figures("A", 1000), figures("B", 1300), figures("C", 1300)]
  expect award_after(restated, true, [peers_rose]).revised() == 7000
  expect award_after(restated, true, [peers_fell, peers_rose]).revised() == 10_000
}

expect at_rate(0.05, 10) == 0.01 and at_rate(0.04, 10) == 0
expect at_rate(1_000_000_000_000, 1000) == 10_000_000_000_000
