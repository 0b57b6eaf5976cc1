# Manager bonuses after restatement

A Stet library that reopens hotel managers' bonuses when results are restated, with a small command
that drives it. It ranks each hotel among its peers again, recalculates every award, and explains
each manager's difference. A fall comes out of unpaid portions first, then out of cash that's within
the plan's time limit, and the rest is written off. It can take in any number of earlier
restatements. NOTES.md has the rules.

## The command

    stet build
    cd example
    ../tmp/main plan.json original.csv restated.csv tenures.csv --on 2027-01-08 \
      --manager 'Amir Shah'

`--on` is the day on which the restatement takes effect. Leave out `--manager` to see everyone.

    Amir Shah: down 12,000.00, from 14,400.00 to 2,400.00
      2024 at Leeds: down 12,000.00, from 12,000.00 to 0.00
        ...
        Rank                1 in city   3 in city
        Hurdles missed           none      profit
        ...
        -3,360.00  in unpaid portions
        -1,440.00  in cash to repay, as nothing awarded so far is left unpaid
        -7,200.00  written off, as it's too late to reclaim
        Not counted: 2026. A bonus not yet awarded could lower the cash to repay.

The last line names the manager's *uncounted years*: those that they worked and that are over, but
that have no results and no payment yet. It's only printed when cash is asked for.

It exits with 1 if an input is refused, 2 for a wrong option or an unreadable file, and 3 if output
was lost. If the reader closes the pipe, it exits with the usual 141.

### Restating again

Give each earlier restatement's results with `--earlier`, and its day with `--earlier-on`. They're
paired in order, and the pairs may be in any order. The original results are still those on which
each year was first awarded. This undoes the restatement above, by going back to them:

    ../tmp/main plan.json original.csv original.csv tenures.csv --on 2027-02-01 \
      --earlier restated.csv --earlier-on 2027-01-08 --manager 'Amir Shah'

    Amir Shah: up 12,000.00, from 2,400.00 to 14,400.00
      Since the restatement of 2027-01-08
      2024 at Leeds: up 12,000.00, from 0.00 to 12,000.00
        ...
        +4,800.00  in unpaid portions
        +7,200.00  set against what was written off before

Amir kept the 7,200.00 that was written off, so he isn't paid it again.

If a portion is cut to cover another award's reclaimable cash, or to spare its payment, that money
counts toward the cut portion's award from then on. So if that award falls, the money can be
reclaimed, until its own payment's time limit passes.

A protected manager never ends with less than they'd have, unprotected, if the restatements had
corrected only the hotels that they ran. Whatever a settlement would take beyond that is written
off:

    -2,400.00  in unpaid portions
    -4,800.00  written off, as it's too late to reclaim or is protected
    Protected from other hotels' corrections: 2,400.00 of the write-off.

There are three limits:

- Earlier statements are assumed to have been carried out, under the same plan and tenures. There's
  no record of payments, so each counts as made on the day that it was due.
- Each restatement's cuts stand. So those for an old overpayment can leave less to cover a later
  fall, and raise its cash.
- Protection can pay for a rank that was never held, when a whole group's figures move together or a
  hotel moves to a new group.

### Giving notice

If the plan has `notice_days`, a portion that's due fewer than that many days after the restatement
is *spared*: it keeps at least the amount that it had, and its cut comes out of the manager's later
portions, from any award. With `"notice_days": 60`, a fall of 1,000.00 on 2027-02-01 is settled so:

    Unpaid portion  due              was  added       cut       now
    2024 at York    2027-03-31  1,600.00   0.00      0.00  1,600.00
    2025 at York    2027-03-31  2,200.00   0.00      0.00  2,200.00
    2025 at York    2028-03-31  2,200.00   0.00  1,000.00  1,200.00
    -1,000.00  in unpaid portions
    Spared for short notice: 1,000.00, taken from later portions instead.

That also goes for a rise that's set against a write-off. Back pay, and anything else that the
restatement adds, isn't spared. Each earlier restatement gave the same notice, from its own day, so
adding or changing the setting also changes what they're taken to have cut.

What's spared comes out of portions that are due on a later day. One that's due soon itself gives
only what it holds above its amount before. Only as much is spared as those can give, so a portion
that's due soon can still be cut, even while the manager gets back pay, or a portion that's due no
later rises.

## The library

Add it to a program with `stet add PATH_TO_THIS_FOLDER hotels/bonuses`. Its whole interface is in
bonuses.stet. The inputs are plain records, which you can also build yourself. For this program,
list the four files after `may read` in package.stet.

```stet
import io
import time { Date }
import hotels/bonuses

fn main() {
  statements = bonuses.restate(
    bonuses.read_plan(io.read_text("plan.json")),
    bonuses.read_results(io.read_text("original.csv")),
    bonuses.read_results(io.read_text("restated.csv")),
    bonuses.read_tenures(io.read_text("tenures.csv")),
    Date { year: 2027, month: 1, day: 8 },
  )
  for statement in statements {
    Console.print("{statement.manager} repays {statement.settlement.cash_reclaimed}")
  }
}
```

`bonuses.explain(statement)` gives the text that the command prints. `statement.uncounted_years`
lists the uncounted years, earliest first, whether or not cash is asked for.
`statement.settlement.spared` is the amount that was spared for short notice, and
`statement.settlement.for_protection` is the part of the write-off that protection called for.

To restate again, pass a list of `bonuses.EarlierRestatement { day, results }` as a last argument.
A statement then has the change since the latest of them, whose day is `statement.since`. So
`statement.original()` and `award.before()` are the amounts that it left, and `award.original` is
worked out on its figures. The settlement has `set_against_write_off` and `still_written_off`.
An account's `moved` is what counts toward it from other awards' payments, less what counts toward
them from its own.

## The inputs

example/ has one of each. Amounts, percentages and scores have up to two decimal places. In results
and tenures, a third is refused even if it's a zero, since 560.000 may mean 560,000.

| In the plan | Meaning |
|-|-|
| `first_year` | The first calendar year that earned bonuses. |
| `terms.hurdles` | The least `percent_of_budget`, `guest_score` and `days_in_post` that earn anything. Each is optional. |
| `terms.profit_bands`, `guest_bands`, `rank_bands` | Three scales, which are added up. Each `pays` the best band that's reached, as a percentage of the manager's target, up to 1,000. |
| `terms.rank_by` | `profit`, `percent_of_budget` (rounded down to two places) or `guest_score`. Ties rank as 1, 2, 2, 4. |
| `schedule` | The percentage that's paid at the end of each given month after the year. They add up to 100. |
| `reclaim_within_months` | How long after each payment it can be asked back. |
| `protected` | The managers who can't lose by another hotel's correction. |
| `notice_days` | A portion that's due in fewer days than this is spared. It's a whole number from 0 to 365, and 0 if it's left out. |

**Results** have a row for each hotel and year, with its `peer_group`, `profit`, `budget` (the
expected profit, above 0) and `guest_score`. Include every year whose bonuses are still being paid.
An earlier restatement's results have just the years that it covered.
**Tenures** have a `manager`, a `hotel`, the days `from` and `to` (both included, and `to` is empty
if they're still there) and a yearly `target_bonus`, which is shared out by days. A profit, a budget
or a target can be up to a trillion.

Spell each manager, hotel and peer group in one way, in all the files. Two spellings that look the
same, or that would but for their capitals, are refused. So is a restatement that renames a peer
group: one in which a hotel changes group, and none stays in its old group or its new one. These
mistakes may go unnoticed:

- Any other slip in a name, such as a missing accent or a look-alike letter from another alphabet,
  makes a different name. So does another kind of apostrophe or hyphen. It can split a manager's
  awards, or a peer group's ranks, with no warning.
- A tenures file that has lost a row can look like one in which that hotel had no manager.
- A plan that has changed since an earlier restatement is taken to have been the plan then too.
- A CSV file needs no final line end, so one that's cut inside its last number can't be told from a
  whole one.

## What's proved and what's tested

These are proved of `restate` in bonuses.stet, for any records that it's given, with or without
earlier restatements. src/rules.stet, src/harms.stet and src/mistakes.stet have the exact terms.

- **Nobody is left out.** Each manager who ran a hotel in the results' years has one statement, with
  one award for each of those hotels and years, and nobody else's. A year that someone worked can't
  be missing from the results while it has a payment to come, apart from the gap below.
- **Each award is what the plan pays,** on the rows for its own hotel and year, and for the days and
  target that the tenures give. It's zero if the restated figures or the days miss a hurdle. Its
  amount before is what the same rules gave at the last restatement that had its year, if any did.
- **Equal results get equal rank,** both before and after the restatement. A rank is one more than
  the number of peers that did strictly better. Percent of budget is compared to two places.
- **Cash stays within the time limit.** No more is asked back than the statement counts as paid to
  the manager within the limit and not repaid. Nor does an award add more to that than was overpaid
  on it, or than the recent cash that counts toward it. A payment dates from the end of its month,
  or from an earlier restatement's day if it's back pay. With no earlier restatement, each payment
  is within a cent of its percentage of the award, and counts only toward that award.
- **Cash comes last.** It's asked for only when every payment that the manager's awards still had to
  make is in their statement, and has gone to zero.
- **No year is hidden.** `uncounted_years` has all of that manager's uncounted years and no others,
  once each and in order. Printing them is only tested.
- **In any one restatement, a protected manager loses nothing by others' corrections.** They repay
  no more, and have no less to come in total, than if only the hotels that they ran had been
  corrected since the last restatement. If none of those was, they repay nothing, and their total to
  come doesn't fall, though a single payment can. Each award is at least what they'd get if only
  that hotel's figures had changed, from the original or from any earlier results.
- **Nor do they over any number of restatements.** Their cash received, less cash repaid, plus
  unpaid portions, is at least what the same series would leave them, unprotected, if it had
  corrected only the hotels that they ran. If protection writes anything off, they have exactly that
  much. That the settlement has taken enough to give back is checked on every call.
- **Every cent is accounted for.** The change in portions, the cash, the write-off and what's set
  against earlier write-offs add up to the change in the manager's awards, and nobody gives up more
  than their awards fell by. Only a rise in their total is set against a write-off.
- **Nothing is paid or taken twice.** Over all restatements, the cash that a statement counts as
  received, less the cash repaid, plus its unpaid portions, equals the awards plus what's still
  written off. Nobody repays more than they received. That an award's payments cover what earlier
  restatements recovered on it is checked on every call. That these amounts are just what the
  earlier statements said is only tested, and needs the same plan, including its `notice_days`.
- **Restating to the same results as last time changes nothing.** No award or portion changes, and
  nothing is repaid, written off or set against a write-off.
- **Notice changes no award.** A manager's awards, before and after, are the same for any notice.
- **Later portions go first.** A portion that's due within the notice period ends below what it had
  only if all of the manager's portions beyond that period have gone to zero, and none that's due on
  a later day has risen.
- **What's spared is recovered in the same statement.** A statement that spares anything asks for no
  cash, and every cent is still accounted for. It writes nothing off, unless protection does. With
  no notice, it spares nothing. That `spared` is the amount that was moved is only tested.
- **A refusal names a mistake that the inputs really have.** Overlapping tenures, rows that don't
  match, unknown protected names, renamed peer groups and two spellings that look the same or differ
  only in capitals are always refused. So is an earlier restatement that has a wrong day or wrong
  years, or that had such a mistake on its day. Which spellings those are, and when a total is too
  large, are only tested.

Those rules have a gap. If the results stop before a year that has had no payment yet, its bonus
doesn't count as unpaid. So cash can be asked for, or a portion cut at short notice, that it would
have covered. The printed statement names the year only if it asks for cash.

These are only tested: reading the files, the wording, the command, the order of the statements, how
an award divides into its three parts, which hurdles are listed as missed, which portion a cut or a
rise falls on, which cuts protection undoes, and which payment gets an odd cent. So are the amounts
that earlier restatements left in each payment, which cash they recovered, which award each payment
counts toward, and that nothing is written off while every payment is in time. That they moved no
money of a year awarded since is checked on every call. The tests compare whole awards and
settlements with a separate model, on generated hotel groups, rosters, plans and series of
restatements, and follow each series' statements as a payroll office would.

They also run the command on 5,000 hotels over ten years. That takes about a second, and about half
a second more for each of the first twenty earlier restatements. Protection compares every pair of
restatements, so its cost grows with the square of their number.

The proofs are about calls that return or refuse. Overflow and indexes are checked as the program
runs.
