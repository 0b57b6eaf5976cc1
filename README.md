# Manager bonuses after restatement

A Stet library that reopens hotel managers' bonuses when results are restated, with a small command
that drives it. It ranks each hotel among its peers again, recalculates every award, and explains
each manager's difference. A fall comes out of unpaid portions first, then out of cash that's within
the plan's time limit, and the rest is written off. NOTES.md has the rules and the open questions.

## The command

    stet build
    cd example
    ../tmp/main plan.json original.csv restated.csv tenures.csv --on 2027-01-08 --manager 'Amir Shah'

`--on` is the day on which the restatement takes effect. Leave out `--manager` to see everyone.

    Amir Shah: down 12,000.00, from 14,400.00 to 2,400.00
      2024 at Leeds: down 12,000.00, from 12,000.00 to 0.00
        ...
        Rank                1 in city   3 in city
        Hurdles missed           none      profit
        ...
        -3,360.00  in unpaid portions
        -1,440.00  in cash to repay, as nothing is left unpaid
        -7,200.00  written off, as it's too late to reclaim

It exits with 1 if an input is refused, 2 for a wrong option or an unreadable file, and 3 if output
was lost. If the reader closes the pipe, it exits with the usual 141.

## The library

Add it to a program with `stet add PATH_TO_THIS_FOLDER hotels/bonuses`. Its whole interface is in
bonuses.stet. The inputs are plain records, which you can also build yourself. For this program, list
the four files after `may read` in package.stet.

```stet
import io
import time { Date }
import hotels/bonuses

fn main() {
  statements = bonuses.restate(
    bonuses.read_plan(io.read_text("plan.json")),
    bonuses.read_results(io.read_text("original.csv")),
    bonuses.read_results(io.read_text("restated.csv")),
    bonuses.read_tenures(io.read_text("tenures.csv")),
    Date { year: 2027, month: 1, day: 8 },
  )
  for statement in statements {
    Console.print("{statement.manager} repays {statement.settlement.cash_reclaimed}")
  }
}
```

`bonuses.explain(statement)` gives the text that the command prints.

## The inputs

example/ has one of each. Amounts, percentages and scores have up to two decimal places.

| In the plan | Meaning |
|-|-|
| `first_year` | The first calendar year that earned bonuses. |
| `terms.hurdles` | The least `percent_of_budget`, `guest_score` and `days_in_post` that earn anything. Each is optional. |
| `terms.profit_bands`, `guest_bands`, `rank_bands` | Three scales, which are added up. Each `pays` the best band that's reached, as a percentage of the manager's target, up to 1,000. |
| `terms.rank_by` | `profit`, `percent_of_budget` (rounded down to two places) or `guest_score`. Ties rank as 1, 2, 2, 4. |
| `schedule` | The percentage that's paid at the end of each given month after the year. They add up to 100. |
| `reclaim_within_months` | How long after each payment it can be asked back. |
| `protected` | The managers who can't lose by another hotel's correction. |

**Results** have a row for each hotel and year, with its `peer_group`, `profit`, `budget` (the
expected profit, above 0) and `guest_score`. Include every year whose bonuses are still being paid.
**Tenures** have a `manager`, a `hotel`, the days `from` and `to` (both included, and `to` is empty
if they're still there) and a yearly `target_bonus`, which is shared out by days. A profit, a budget
or a target can be up to a trillion.

## What's proved and what's tested

These are proved of the statements that `restate` returns:

- A rank is one more than the number of peers that did strictly better, so equal results get equal
  rank, both before and after the restatement.
- The cash that's reclaimed is no more than the manager was paid within the time limit, and is
  nothing unless every unpaid portion in their statement has gone to zero.
- A protected manager whose own hotels weren't corrected repays nothing, and has at least as much
  still to come. If they were corrected, each award is at least what that hotel's correction alone
  would give, and a higher award never leads to more cash or less still to come.
- The change in portions, the cash and the write-off add up to the manager's difference, and nobody
  gives up more than their awards fell by.
- An award whose restated figures miss a hurdle is zero.

These are only tested: reading the files, matching the two sets of results, counting days in post,
finding each manager's hotels and gathering all their awards into one statement, the amounts that
the bands pay, each portion's size and day of the month, the order of cuts, and the wording. The
tests compare whole outcomes with a separate model on generated hotel groups, and run the command on
5,000 hotels over ten years, which takes about a second. Arithmetic is checked for overflow as it
runs.
