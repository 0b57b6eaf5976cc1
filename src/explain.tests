import ./answers { statements }
import ./model { acceptable }
import ./results { Figures, Profit }
import ./samples { date, figures, sample_plan, tenure }
import ./units { Name }
import ./worlds { Inputs, Saga, World }

// Ann's hotel A first came top of three in 2024, and was alone in 2025.
fn explained(
  restated: List<Figures>,
  protected: List<Name> = [],
  profit_in_2025: Profit = 950,
) -> Text {
  original = [
    figures("A", 1200),
    figures("B", 1100),
    figures("C", 950),
    figures("A", 950, year: 2025),
  ]
  inputs = Inputs {
    plan: sample_plan(protected),
    original,
    restated: restated + [figures("A", profit_in_2025, year: 2025)],
    tenures: [tenure("Ann", "A")],
    today: date("2026-06-01"),
  }

  explain(statements(inputs)[0])
}

test "an award that nothing touched takes one line" {
  restated = [figures("A", 1200), figures("B", 1101), figures("C", 950)]
  expect explained(restated) == """
    Ann: unchanged at 18,000.00
      2024 at A: unchanged at 10,000.00
      2025 at A: unchanged at 8,000.00

    """
}

test "each cause is named, and a rise is set against a fall" {
  restated = [figures("A", 990), figures("B", 1100), figures("C", 1000)]
  expect explained(restated, ["Ann"], 1000) == """
    Ann (protected): down 3,000.00, from 18,000.00 to 15,000.00
      2024 at A: down 5,000.00, from 10,000.00 to 5,000.00
        366 days in post, for a target of 10,000.00
                            original   restated
        Profit              1,200.00     990.00
        Budget              1,000.00   1,000.00
        Percent of budget     120.00      99.00
        Guest score             8.00       8.00
        Rank               1 in city  3 in city
        Hurdles missed          none       none
        Earned for profit   4,000.00   2,000.00
        Earned for guests   2,000.00   2,000.00
        Earned for rank     4,000.00       0.00
        -5,000.00  from this hotel's correction, which alone leaves it at rank 2
        -1,000.00  from other hotels' corrections, which move it to rank 3
        +1,000.00  from the plan's protection, which pays as for rank 2
      2025 at A: up 2,000.00, from 8,000.00 to 10,000.00
        365 days in post, for a target of 10,000.00
                            original   restated
        Profit                950.00   1,000.00
        Budget              1,000.00   1,000.00
        Percent of budget      95.00     100.00
        Guest score             8.00       8.00
        Rank               1 in city  1 in city
        Hurdles missed          none       none
        Earned for profit   2,000.00   4,000.00
        Earned for guests   2,000.00   2,000.00
        Earned for rank     4,000.00   4,000.00
        +2,000.00  from this hotel's correction, which alone leaves it at rank 1
      Settlement
        Unpaid portion       due              was     added       cut       now
        2025 at A, back pay  2026-06-01      0.00  1,200.00  1,200.00      0.00
        2024 at A            2027-03-31  2,000.00      0.00  2,000.00      0.00
        2025 at A            2027-03-31  1,600.00    400.00  1,800.00    200.00
        2025 at A            2028-03-31  1,600.00    400.00      0.00  2,000.00
        -3,000.00  in unpaid portions

    """
}

test "missed hurdles, cash and a write-off are explained" {
  restated = [figures("A", 700, 5), figures("B", 1100), figures("C", 950)]
  expect explained(restated, [], 0) == """
    Ann: down 18,000.00, from 18,000.00 to 0.00
      2024 at A: down 10,000.00, from 10,000.00 to 0.00
        366 days in post, for a target of 10,000.00
                            original             restated
        Profit              1,200.00               700.00
        Budget              1,000.00             1,000.00
        Percent of budget     120.00                70.00
        Guest score             8.00                 5.00
        Rank               1 in city            3 in city
        Hurdles missed          none  profit, guest score
        Earned for profit   4,000.00                 0.00
        Earned for guests   2,000.00                 0.00
        Earned for rank     4,000.00                 0.00
        -10,000.00  from this hotel's correction, which alone leaves it at rank 3
      2025 at A: down 8,000.00, from 8,000.00 to 0.00
        365 days in post, for a target of 10,000.00
                            original   restated
        Profit                950.00       0.00
        Budget              1,000.00   1,000.00
        Percent of budget      95.00       0.00
        Guest score             8.00       8.00
        Rank               1 in city  1 in city
        Hurdles missed          none     profit
        Earned for profit   2,000.00       0.00
        Earned for guests   2,000.00       0.00
        Earned for rank     4,000.00       0.00
        -8,000.00  from this hotel's correction, which alone leaves it at rank 1
      Settlement
        Unpaid portion  due              was  added       cut   now
        2024 at A       2027-03-31  2,000.00   0.00  2,000.00  0.00
        2025 at A       2027-03-31  1,600.00   0.00  1,600.00  0.00
        2025 at A       2028-03-31  1,600.00   0.00  1,600.00  0.00
        -5,200.00  in unpaid portions
        -6,800.00  in cash to repay, as nothing is left unpaid
        -6,000.00  written off, as it's too late to reclaim

    """
}

test "protection is explained even though no money moves" {
  text = explained([figures("A", 1200), figures("B", 1300), figures("C", 950)], ["Ann"])
  expect text.starts_with("Ann (protected): unchanged at 18,000.00\n")
  expect text.contains("-3,000.00  from other hotels' corrections, which move it to rank 2\n")
  expect text.contains("+3,000.00  from the plan's protection, which pays as for rank 1\n")
  expect not text.contains("Settlement")
}

// The sum of the amounts that begin the lines which have this phrase.
fn printed(text: Str, phrase: Str) -> Money {
  text.lines().filter(line => line.contains(phrase)).sum(line => {
    word = line.trim().cut(' ').0
    Money.read(word.trim_prefix("+").replace(",", "")) else panic("the line begins with an amount")
  })
}

test "the printed causes and settlement are the statement's, and add up" (world: World) {
  inputs = World { ..world, gap: :complete }.inputs()
  for found in statements(inputs) {
    text = explain(found)
    cash = -printed(text, "in cash to repay")
    written_off = -printed(text, "written off")
    expect cash == found.settlement.cash_reclaimed and written_off == found.settlement.written_off

    difference = found.awards.sum(award => award.revised() - award.original.total())
    expect printed(text, "  from ") == difference
    expect printed(text, "in unpaid portions") - cash - written_off == difference
    expect found.awards.all(
      award => text.contains("{award.posting.year} at {award.posting.hotel}:")
    )
  }
}

test "the printed causes and settlement add up to the change since the last restatement" (
  saga: Saga,
) {
  for found in statements(acceptable(saga)) {
    text = explain(found)
    expect printed(text, "set against") == found.settlement.set_against_write_off
    expect printed(text, "  from ") == found.difference()
    totals = ["in unpaid portions", "in cash to repay", "written off, as", "set against"]
    expect totals.sum(phrase => printed(text, phrase)) == found.difference()
  }
}
