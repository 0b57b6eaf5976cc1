import ./samples { figures }

test "rows are matched by hotel and year, in any order" {
  original = [figures("A", 1), figures("A", 2, year: 2025), figures("B", 3)]
  restated = [figures("B", 30), figures("A", 10), figures("A", 20, year: 2025)]
  both = MatchedResults(original, restated, :profit)
  expect both.restated.hotels.map(hotel => hotel.profit) == [10, 20, 30]
  expect both.position("A", 2025) == 1
  expect both.position("B", 2025) is none
}

test "a row that's repeated, or in only one set, is refused" {
  a = figures("A", 1)
  b = figures("B", 1)
  expect MatchedResults([a, a], [a], :profit) fails :repeated_results(:original, "A", 2024)
  expect MatchedResults([a], [a, a], :profit) fails :repeated_results(:restated, "A", 2024)
  expect MatchedResults([a], [a, b], :profit) fails :missing_results(:original, "B", 2024)
  expect MatchedResults([a, b], [a], :profit) fails :missing_results(:restated, "B", 2024)
}
