# Manager bonuses after restatement

A hotel group pays its managers a yearly bonus for profit, for guest scores and for their rank among
similar hotels. Sometimes a hotel's results are *restated*, which means that they're corrected after
the bonuses were worked out. That can change its own manager's bonus, and the ranks of other hotels.

This Stet library works out every bonus again, and gives each manager a statement of what changed,
why it changed, and how the difference is settled. A small command runs it on files.

## How a bonus is paid and corrected

- An *award* is one manager's bonus for one hotel and year.
- A hotel is ranked among the hotels in its *peer group*.
- A *hurdle* is the least profit, guest score or time in the job that earns any award at all.
- An award is paid in instalments, over months or years. A *portion* is a payment that hasn't been
  made yet.
- When an award falls, the manager's portions are cut first. They're then asked to repay cash, but
  only cash that was paid within the plan's time limit. The rest is *written off*, so they keep it.
- When an award rises, its portions rise too. The part that would have been paid already is *back
  pay*, and is due at once. If something was written off before, the rise is set against that first.
- A plan can name *protected* managers. They bear corrections to the hotels that they ran, but never
  lose money because another hotel's figures changed.

NOTES.md has the exact rules, such as which portion is cut first.

## Running a restatement

The command takes four files: the bonus plan, the original results, the restated results, and the
*tenures*, which say who ran each hotel when. example/ has one of each. In it, Leeds's profit for
2024 is corrected from 560,000 to 410,000. To see what that means for its manager, run this from the
top of the project:

```sh
stet build
cd example
../tmp/main plan.json original.csv restated.csv tenures.csv --on 2027-01-08 \
  --manager 'Amir Shah'
```

```text
Amir Shah: down 12,000.00, from 14,400.00 to 2,400.00
  2024 at Leeds: down 12,000.00, from 12,000.00 to 0.00
    366 days in post, for a target of 12,000.00
                         original    restated
    Profit             560,000.00  410,000.00
    Budget             500,000.00  500,000.00
    Percent of budget      112.00       82.00
    Guest score              8.20        8.20
    Rank                1 in city   3 in city
    Hurdles missed           none      profit
    Earned for profit    4,800.00        0.00
    Earned for guests    2,400.00        0.00
    Earned for rank      4,800.00        0.00
    -12,000.00  from this hotel's correction, which alone leaves it at rank 3
  2025 at Leeds: unchanged at 2,400.00
  Settlement
    Unpaid portion  due              was  added       cut   now
    2024 at Leeds   2027-03-31  2,400.00   0.00  2,400.00  0.00
    2025 at Leeds   2027-03-31    480.00   0.00    480.00  0.00
    2025 at Leeds   2028-03-31    480.00   0.00    480.00  0.00
    -3,360.00  in unpaid portions
    -1,440.00  in cash to repay, as nothing awarded so far is left unpaid
    -7,200.00  written off, as it's too late to reclaim
    Not counted: 2026. A bonus not yet awarded could lower the cash to repay.
```

Leeds now misses the hurdle for profit, so Amir loses his award for 2024. His portions cover
3,360.00 of that, he repays 1,440.00, and the rest was paid too long ago to reclaim.

The last line names his *uncounted years*. Those are years that he worked and that are over, but
that have no results and no payment yet. It's only printed when cash is asked for.

`--on` is the day on which the restatement takes effect. Leave out `--manager` to see everyone. The
command exits with 1 if an input is refused, 2 for a wrong option or an unreadable file, and 3 if
output was lost. If the reader closes the pipe, it exits with the usual 141.

### Restating again

Results can be restated any number of times. Give each earlier restatement's results with
`--earlier`, and its day with `--earlier-on`. The files and days are paired in order, and the pairs
may be in any order. The original results are still those on which each year was first awarded.
This undoes the restatement above, by going back to them:

```sh
../tmp/main plan.json original.csv original.csv tenures.csv --on 2027-02-01 \
  --earlier restated.csv --earlier-on 2027-01-08 --manager 'Amir Shah'
```

```text
Amir Shah: up 12,000.00, from 2,400.00 to 14,400.00
  Since the restatement of 2027-01-08
  2024 at Leeds: up 12,000.00, from 0.00 to 12,000.00
    366 days in post, for a target of 12,000.00
                           before    restated
    Profit             410,000.00  560,000.00
    Budget             500,000.00  500,000.00
    Percent of budget       82.00      112.00
    Guest score              8.20        8.20
    Rank                3 in city   1 in city
    Hurdles missed         profit        none
    Earned for profit        0.00    4,800.00
    Earned for guests        0.00    2,400.00
    Earned for rank          0.00    4,800.00
    +12,000.00  from this hotel's correction, which alone leaves it at rank 1
  2025 at Leeds: unchanged at 2,400.00
  Settlement
    Unpaid portion           due          was     added       cut       now
    2024 at Leeds, back pay  2027-02-01  0.00  9,600.00  7,200.00  2,400.00
    2024 at Leeds            2027-03-31  0.00  2,400.00      0.00  2,400.00
    2025 at Leeds            2027-03-31  0.00      0.00      0.00      0.00
    2025 at Leeds            2028-03-31  0.00      0.00      0.00      0.00
    +4,800.00  in unpaid portions
    +7,200.00  set against what was written off before
```

The statement shows only the change since the latest earlier restatement. Amir kept the 7,200.00
that was written off, so he isn't paid it again.

If one award's portion is cut in place of cash that could have been reclaimed on another, that cash
*counts toward* the cut portion's award from then on. So if that award falls later, the cash can
still be reclaimed, until its own payment's time limit passes.

A protected manager never ends with less than they'd have, unprotected, if the restatements had
corrected only the hotels that they ran. Whatever a settlement would take beyond that is written
off, and the statement says how much of its write-off is for protection.

There are three limits:

- Earlier statements are assumed to have been carried out, under the same plan and tenures. There's
  no record of payments, so each counts as made on the day that it was due.
- Each restatement's cuts stand. So those for an old overpayment can leave less to cover a later
  fall, and raise its cash.
- Protection can pay for a rank that was never held, when a whole group's figures move together or a
  hotel moves to a new group.

### Giving notice

A plan can give managers notice of a cut, by setting `notice_days`. A portion that's due fewer than
that many days after the restatement is then *spared*. It keeps at least the amount that it had, and
its cut comes out of the manager's later portions, from any award.

Say the example's plan has `"notice_days": 60`, and the only correction, on 2027-02-01, lowers
York's guest score for 2025 to 8.5. Chloe's award falls by 1,000.00, and her statement ends:

    Unpaid portion  due              was  added       cut       now
    2024 at York    2027-03-31  1,600.00   0.00      0.00  1,600.00
    2025 at York    2027-03-31  2,200.00   0.00      0.00  2,200.00
    2025 at York    2028-03-31  2,200.00   0.00  1,000.00  1,200.00
    -1,000.00  in unpaid portions
    Spared for short notice: 1,000.00, taken from later portions instead.

A portion is spared in the same way when a rise is set against a write-off. Notice has these limits:

- Back pay, and anything else that the restatement adds, isn't spared.
- What's spared comes out of portions that are due on a later day, and one that's due soon itself
  gives only what it holds above its amount before. Only as much is spared as those can give. So a
  portion that's due soon can still be cut, even while the manager gets back pay, or a portion
  that's due no later rises.
- Each earlier restatement is taken to have given the same notice, from its own day. So adding or
  changing the setting also changes what they're taken to have cut.

## The inputs

The plan is in JSON, and the results and tenures are in CSV. Amounts, percentages and scores have up
to two decimal places. In results and tenures, a third is refused even if it's a zero, since 560.000
may mean 560,000.

| In the plan | Meaning |
|-|-|
| `first_year` | The first calendar year that earned bonuses. |
| `terms.hurdles` | The least `percent_of_budget`, `guest_score` and `days_in_post` that earn anything. Each is optional. |
| `terms.profit_bands`, `guest_bands`, `rank_bands` | Three scales, which are added up. Each `pays` the best band that's reached, as a percentage of the manager's target, up to 1,000. |
| `terms.rank_by` | `profit`, `percent_of_budget` (rounded down to two places) or `guest_score`. Ties rank as 1, 2, 2, 4. |
| `schedule` | The percentage that's paid at the end of each given month after the year. They add up to 100. |
| `reclaim_within_months` | How long after each payment it can be asked back. |
| `protected` | The managers who can't lose by another hotel's correction. |
| `notice_days` | A portion that's due in fewer days than this is spared. It's a whole number from 0 to 365, and 0 if it's left out. |

**Results** have a row for each hotel and year, with its `peer_group`, `profit`, `budget` (the
expected profit, above 0) and `guest_score`. Include every year whose bonuses are still being paid.
An earlier restatement's results have just the years that it covered.

**Tenures** have a `manager`, a `hotel`, the days `from` and `to` (both included, and `to` is empty
if they're still there) and a yearly `target_bonus`, which is shared out by days. A profit, a budget
or a target can be up to a trillion.

Spell each manager, hotel and peer group in one way, in all the files. Two spellings that look the
same, or that would but for their capitals, are refused. So is a restatement that renames a peer
group: one in which a hotel changes group, and none stays in its old group or its new one. These
mistakes may go unnoticed:

- Any other slip in a name, such as a missing accent or a look-alike letter from another alphabet,
  makes a different name. So does another kind of apostrophe or hyphen. It can split a manager's
  awards, or a peer group's ranks, with no warning.
- A tenures file that has lost a row can look like one in which that hotel had no manager.
- A plan that has changed since an earlier restatement is taken to have been the plan then too.
- A CSV file needs no final line end, so one that's cut inside its last number can't be told from a
  whole one.

## The library

Add it to a program with `stet add PATH_TO_THIS_FOLDER hotels/bonuses`. Its whole interface is in
bonuses.stet. The inputs are plain records, which you can also build yourself. For this program,
list the four files after `may read` in package.stet.

```stet
import io
import time { Date }
import hotels/bonuses

fn main() {
  statements = bonuses.restate(
    bonuses.read_plan(io.read_text("plan.json")),
    bonuses.read_results(io.read_text("original.csv")),
    bonuses.read_results(io.read_text("restated.csv")),
    bonuses.read_tenures(io.read_text("tenures.csv")),
    Date { year: 2027, month: 1, day: 8 },
  )
  for statement in statements {
    Console.print("{statement.manager} repays {statement.settlement.cash_reclaimed}")
  }
}
```

`bonuses.explain(statement)` gives the text that the command prints. `statement.uncounted_years`
lists the uncounted years, earliest first, whether or not cash is asked for.
`statement.settlement.spared` is the amount that was spared for short notice, and
`statement.settlement.for_protection` is the part of the write-off that protection called for.

To restate again, pass a list of `bonuses.EarlierRestatement { day, results }` as a last argument.
A statement then has the change since the latest of them, whose day is `statement.since`. So
`statement.original()` and `award.before()` are the amounts that it left, and `award.original` is
worked out on its figures. The settlement has `set_against_write_off` and `still_written_off`.
An account's `moved` is what counts toward it from other awards' payments, less what counts toward
them from its own.

## What's proved and what's tested

### Proved

The compiler proves these of the library's `restate`, for any records that it's given, with or
without earlier restatements. They're about calls that return or refuse, since overflow and indexes
are checked as the program runs. bonuses.stet has the claims, and src/rules.stet, src/harms.stet and
src/mistakes.stet have their exact terms.

- **Every award is there, and is what the plan pays.** Each manager who ran a hotel in the results'
  years has one statement, with an award for each of those hotels and years, and a list of just
  their uncounted years. An award that misses a hurdle is zero, and notice changes no award.
- **Equal results get equal rank.** A rank is one more than the number of peers that did better.
- **Cash comes last, and stays within the time limit.** It's asked for only when all of the
  manager's portions have gone to zero. It's never more than their statement counts as paid within
  the limit and not yet repaid.
- **Every cent is accounted for, once.** A settlement adds up to the change in the manager's awards.
  The cash that their statement counts as received, less what they've repaid, plus their portions,
  equals their awards plus what's still written off. Restating to the same results as last time
  changes no amount.
- **A protected manager loses nothing by others' corrections.** In each restatement, they repay no
  more, and have no less to come in total, than if it had corrected only their own hotels. A single
  payment can still fall. Over all restatements, they end with at least what their own hotels'
  corrections would leave them, unprotected. Protection writes off no more than that takes.
- **Notice puts cuts on later portions first.** A portion that's due within the notice period is
  lowered only if all of those beyond that period have gone to zero, and none on a later day has
  risen. A statement that spares anything asks for no cash, and writes nothing off unless protection
  does.
- **A refusal names a mistake that the inputs really have.** Overlapping tenures, rows that don't
  match, unknown protected names, renamed peer groups and two spellings that look the same or differ
  only in capitals are always refused. So is a missing year that someone worked and that has a
  payment to come, apart from the gap below. So is an earlier restatement that has a wrong day or
  wrong years, or that had such a mistake on its day.

These rules have a gap. If the results stop before a year that has had no payment yet, its bonus
doesn't count as unpaid. So cash can be asked for, or a portion cut at short notice, that it would
have covered. The printed statement names the year only if it asks for cash.

### Checked on every call

The program stops, and gives no statements, if one of these is ever false:

- An award's payments cover what earlier restatements recovered on it.
- An earlier restatement moved no money of a year that was awarded since.
- A settlement has taken enough to give back what protection calls for.

### Only tested

- Reading the files, the command, and the wording and order of the statements are only tested.
- So are which spellings count as one name, when a total is too large, and which of several mistakes
  is reported.
- In an award, only tests check how it divides into its three parts, which hurdles it lists as
  missed, and which payment gets an odd cent.
- In a settlement, only tests check which portion a cut or a rise falls on, which cuts protection
  undoes, that `spared` is the amount that was moved, and that nothing is written off while every
  payment is in time.
- After earlier restatements, only tests check that a statement starts from just what their
  statements said: the amount left in each payment, which cash was repaid, and which award each
  payment counts toward.

The tests compare whole awards and settlements with a separate model, on generated hotel groups,
plans and series of restatements, and follow each series' statements as a payroll office would. They
also run the two commands above, and one on 5,000 hotels over ten years. That takes about a second,
or 10 to 20 seconds with twenty earlier restatements. Protection compares every pair of
restatements, so its cost grows with the square of their number.

To check it all, run `stet prove` and then `stet test --scripts`.

## Finding your way in the code

`restate` in bonuses.stet has two steps. src/refusals.stet checks the inputs, in the order that a
user sees, and has src/recalculation.stet work out the awards. src/reopening.stet then makes each
manager's statement. For that, src/ledger.stet settles each restatement in turn, by the steps in
src/settlement.stet. The lemmas are in src/proofs/.

Tests share the hand-made inputs in src/samples.tests, the example in src/example.tests, the
generated inputs in src/worlds.tests, and the ways to read an answer in src/answers.tests.
