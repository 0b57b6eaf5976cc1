# Notes

README.md explains the terms, and gives the rules that aren't here.

## Rules that must always hold
1. Hotels with equal results get equal rank.
2. Nobody is asked for more cash than they were really paid within the plan's time limit and haven't
   repaid.
3. Nobody is asked for cash while they still have an unpaid portion, from any hotel or year.
4. A protected manager never loses money because another hotel's figures changed. After every
   restatement, their cash received, less cash repaid, plus unpaid portions, is at least what they'd
   have, unprotected, if those restatements had corrected only the hotels that they ran, in the
   years in which they ran them.
5. Nobody gives up more than their awards fell by, and every cent of a difference is accounted for.
6. Nobody earns a bonus for a year in which they missed a hurdle.
7. No statements are given if the files spell a manager, a hotel or a peer group in two ways that
   differ only in capitals, in invisible characters, in the kind or number of their spaces, in how
   an accent or a ligature was typed, or in several of those. Names are never merged. Capitals are
   compared letter for letter, so "STRAUSS" and "Strauß" are two names. Turkish capitals count too,
   so "KIR" is refused beside either "Kir" or "Kır", though those are two names.
8. A statement that asks for cash names all of that manager's uncounted years, and no other year as
   uncounted.
9. Nothing is paid or taken twice. Over all restatements, a manager's cash received, less cash
   repaid, plus unpaid portions, equals their awards plus what's still written off.
10. Restating to the same results as last time changes no amount for anyone.
11. Notice changes no award.
12. What's spared for short notice is still recovered, and never written off.
13. Nothing is written off while all of a manager's payments are within the time limit, unless rule
    4 calls for it. Protection wins if an old payment was cut to nothing, but would have been paid
    with only the manager's own corrections, and be too old to reclaim now.

## Other rules

### Inputs
- A hotel has one manager on any day. A manager may run several hotels at once.
- A protected name has to have a tenure.
- Both sets of results list the same hotels and years, once each. Any other column may be corrected,
  including the budget and the peer group.
- Results are for whole calendar years, from the plan's first, and each has to be over. A year
  that's included has to have every hotel that had a manager then.
- A year that someone worked may be left out of the results if all of its payments have been made.
  It may also be left out if none has and the results stop before it, when it counts as not yet
  awarded. One that's in the results has been awarded, even before its first payment.
- An earlier restatement is refused, by its day, if it isn't before today's, shares a day with
  another, lacks a year that the one before it has, has one that the original results lack, or would
  have been refused on its day, given the original's rows for its years.
- To find a renamed peer group, each year is compared with its results as they last stood. An
  earlier restatement that renames one is refused by its day. Any other mistake in the inputs is
  reported before a rename.

### Awards
- A manager's tenures at one hotel in one year make one award. The hurdle for days in post is per
  hotel, so it counts only those days.
- A hotel that misses a hurdle is still ranked, and so is one that has no manager.
- An award's three parts, and the target for part of a year, are each rounded to the nearest cent,
  with half a cent rounded up.
- A protected manager bears their own hotel's correction, and keeps gains from others' corrections.
  Each award is the best of the fully restated one and two alternatives: what they'd get if only
  that hotel had today's figures, and if only the hotels that they ran that year had. Both are
  worked out from the original results, and from each earlier restatement that has the year.

### Settling, in the order of its steps
- A fall comes out of that award's own unpaid portions first, and then the manager's others. Within
  each, the portion that's due soonest goes first. Back pay counts as a portion that's due today.
- Once the unpaid money that counts toward an award is gone, the rest of its fall can be reclaimed
  up to its counted cash within the time limit, latest first, and only as far as all its counted
  cash exceeds the new award. Anything more is treated as too old. A recent payment that counts
  toward another award doesn't raise that.
- The time limit runs from the day that each payment or back pay was due, and includes its last day.
  It shields only cash. So an overpayment that's too old to reclaim still reduces the manager's
  unpaid portions of any year, after those have covered what could be reclaimed. It never raises the
  cash that the same restatement asks for.
- A rise has no time limit. If a manager's awards rise in total, that rise is set against what's
  still written off for them. This comes after any falls, out of the portions that are due soonest,
  and a later fall doesn't undo it. A write-off is never collected in any other way.
- Whatever a settlement would take beyond rule 4 is written off, and no award changes. The cash is
  lowered first. Then cuts are undone, from the end of the table: first those for another award's
  overpayment, and then those for a portion's own award.
- Notice applies to the cuts that remain. The portion that's first in the statement's table is
  spared first, and later ones give in the table's order. One that isn't due soon gives up to all
  that it holds. Back pay isn't cut to spare another portion.

### Which award a payment counts toward
- A payment counts toward its own award until it's repaid, with one exception. If a portion is cut
  to cover another award's reclaimable cash, or to spare its payment, that money counts only toward
  the cut portion's award, even if that never falls, and keeps its own payment's time limit. Say
  800.00 of a payment of 2,200.00 was spared in this way. If its own award then falls to nothing,
  that can reclaim 1,400.00 of it.
- A cut for an overpayment that's too old, or for a write-off, moves nothing to another award, and
  nor does what protection writes off. But if such a cut is spared, the spared money does count
  toward the award of the later portion that's cut instead.
- Cuts are matched with payments in the table's order, earliest payment first. So it's the latest
  reclaimable cash that's repaid.
- A cut in a spared portion takes its own award's part first. Another award's part that it takes is
  like a cut in one of that award's portions.

### Statements
- A manager who has left keeps their deferred portions, and is treated like any other.
- One day in post is enough for a year to be uncounted, whatever the hurdles, but a year before the
  plan's first never is. Someone who has no award in the results gets no statement.
- A statement names the latest earlier restatement's day even if the manager had no award then.
  Where protection holds up an award that's shown in full, the statement then says by how much.
  What's still written off isn't printed.
