import ./samples { figures, sample_terms }

test "a band starts exactly at its threshold" {
  terms = sample_terms()
  expect terms.profit_rate(figures("A", 899.99)) == 0
  expect terms.profit_rate(figures("A", each(900, 999.99))) == 20
  expect terms.profit_rate(figures("A", 1000)) == 40
  expect terms.guest_rate(figures("A", 0, 7.99)) == 0
  expect terms.guest_rate(figures("A", 0, 8)) == 20
  expect terms.guest_rate(figures("A", 0, 9)) == 30
  expect [1, 2, 3].map(rank => terms.rank_rate(rank)) == [40, 10, 0]
}

test "a better rank never pays less, however the bands are listed" (
  rank_bands: List<RankBand>,
  rank: u8,
) {
  terms = Terms { ..sample_terms(), rank_bands }
  expect terms.rank_rate(rank) >= terms.rank_rate(Int(rank) + 1)
}

test "a hurdle is met exactly at its threshold" {
  hurdles = sample_terms().hurdles
  expect hurdles.missed(figures("A", 800, 6), 90) == []
  expect hurdles.missed(figures("A", 799.99, 6), 90) == [:profit]
  expect hurdles.missed(figures("A", 800, 5.99), 89) == [:guest_score, :days_in_post]
}

test "a plan without hurdles lets a loss qualify" {
  expect Hurdles {}.missed(figures("A", -5000, 0), 1) == []
}
