# Notes

## Open questions about the spec
1. **May protection write something off when all the cash that was really paid is in time?** Rules
   4 and 13 clash if a protected manager's old payment was cut to nothing, but would have been paid
   with only their own corrections, and be too old to reclaim now. Rule 4 wins, as SPEC.md says
   "never". So rule 13 counts a payment that was cut to nothing, where protection is concerned.
2. **May the award that a spared payment is paid on still reclaim all of it?** Rule 14 lets only one
   award reclaim the spared part, and it has already been recovered once, from the other award's
   portion. So, like covered cash, it counts only toward that other award, even if that never falls.
   Say 800.00 of a payment of 2,200.00 was spared in this way. If its own award then falls to
   nothing, that can reclaim 1,400.00 of it, and not 2,200.00.

## Rules that must always hold
1. Hotels with equal results get equal rank.
2. Nobody is asked for cash that was paid longer ago than the plan's time limit.
3. Nobody is asked for cash while they still have an unpaid portion, from any hotel or year.
4. A protected manager never loses money because another hotel's figures changed. After every
   restatement, their cash received, less cash repaid, plus unpaid portions, is at least what they'd
   have, unprotected, if those restatements had corrected only the hotels that they ran.
5. Nobody gives up more than their awards fell by, and every cent of a difference is accounted for.
6. Nobody earns a bonus for a year in which they missed a hurdle.
7. No statements are given for inputs that spell a name in two ways that differ only in capitals.
8. A statement that asks for cash names all of that manager's uncounted years, and no other year as
   uncounted.
9. Nothing is paid or taken twice. Over all restatements, a manager's cash received, less cash
   repaid, plus unpaid portions, equals their awards plus what's still written off.
10. Restating to the same results as last time changes no amount for anyone.
11. Notice changes no award.
12. What's spared for short notice is still recovered, and never written off.
13. Nothing is written off while all of a manager's payments are within the time limit.
14. Nobody is asked for more cash than they were really paid within the limit and haven't repaid.

## Other rules
- A hotel has one manager on any day. A manager may run several hotels at once.
- A manager's tenures at one hotel in one year make one award. The hurdle for days in post is per
  hotel, so it counts only those days.
- Both sets of results list the same hotels and years, once each. Any other column may be corrected,
  including the budget and the peer group.
- A restatement is refused as a rename if a hotel changes group, and no hotel stays in either its
  old group or its new one. Each year is compared with its results as they last stood, and an
  earlier restatement is refused by its day. Any other mistake in the inputs is reported first.
- A hotel that misses a hurdle is still ranked, and so is one that has no manager.
- An award's three parts, and the target for part of a year, are each rounded to the nearest cent,
  with half a cent rounded up.
- A manager who has left keeps their deferred portions, and is treated like any other.
- The time limit runs from each payment, and includes its last day. Back pay's runs from the day
  that it was due.
- The time limit shields only cash. So an overpayment that's too old to reclaim still reduces the
  manager's unpaid portions of any year, after those have covered what could be reclaimed. It never
  raises the cash that the same restatement asks for.
- Once the unpaid money that counts toward an award is gone, the rest of its fall can be reclaimed
  up to its counted cash within the time limit, latest first, and only as far as all its counted
  cash exceeds the new award. Anything more is treated as too old. A recent payment that counts
  toward another award doesn't raise that.
- A payment counts toward its own award until it's repaid, with one exception. If a portion is cut
  to cover another award's reclaimable cash, or to spare its payment, that money counts toward the
  cut portion's award instead, and keeps its own payment's time limit.
- A cut for an overpayment that's too old, or for a write-off, reopens nothing. But if that cut is
  spared, the later portion that's cut instead does reopen the spared payment.
- Cuts are matched with payments in the table's order, earliest payment first. So it's the latest
  reclaimable cash that's repaid.
- A cut in a spared portion takes its own award's part first. Another award's part that it takes is
  like a cut in one of that award's portions.
- If a manager's awards rise in total, that rise is set against what's still written off for them.
  This comes after any falls, out of the portions that are due soonest, and a later fall doesn't
  undo it. A write-off is never collected in any other way.
- A protected manager bears their own hotel's correction, and keeps gains from others' corrections.
  Each award is the best of the fully restated one and two alternatives: what they'd get if only
  that hotel had today's figures, and if only the hotels that they ran that year had. Both are
  worked out from the original results, and from each earlier restatement that has the year.
- Whatever a settlement would take beyond rule 4 is written off, and no award changes. The cash is
  lowered first. Then cuts are undone, from the end of the table: first those for another award's
  overpayment, and then those for a portion's own award. Notice applies to the cuts that remain.
- For rule 4, a manager ran a hotel only in the years in which they had a tenure there.
- Money that protection writes off still counts toward the award that it did before.
- A rise has no time limit.
- A fall comes out of that award's own unpaid portions first, and then the manager's others. Within
  each, the portion that's due soonest goes first. Back pay counts as a portion that's due today.
- A portion is due soon if it's due fewer than the plan's `notice_days` after the restatement's day.
  Once the cuts for falls and for an earlier write-off are worked out, it's spared: it goes back up
  to the amount that it had before.
- What's spared from a portion comes out of those due on a later day, from any award, in the order
  of the statement's table. One that isn't due soon gives up to all that it holds, and one that is
  gives only what it holds above its amount before.
- Only as much is spared as those can give, and the portion that's first in the table is spared
  first. The rest of the cut stays, with no notice. Back pay is neither spared nor cut to spare
  another, and a rise isn't spared.
- Each earlier restatement gave the same notice, counted from its own day.
- Results are for whole calendar years, from the plan's first, and each has to be over.
- A year that someone worked may be left out of the results if all of its payments have been made.
  It may also be left out if none has and the results stop before it, when it counts as not yet
  awarded. A year that's included has to have every hotel that had a manager then.
- A bonus that hasn't been awarded isn't an unpaid portion, so cash can be asked for that it would
  have covered. One whose year is in the results has been awarded, even before its first payment.
- A manager's uncounted years are those, from the plan's first, that are over on the day of the
  restatement, aren't in the results, have had no payment, and in which they ran a hotel for at
  least a day, whatever the hurdles. Someone who has no award in the results gets no statement.
- An earlier restatement was carried out as its statements said: cash was repaid, and portions, back
  pay included, were paid when due. It covers only the years in its file.
- An earlier restatement is refused, by its day, if it isn't before today's, shares a day with
  another, lacks a year that the one before it has, has one that the original results lack, or would
  have been refused on its day, given the original's rows for its years.
- A statement shows only the change since the latest earlier restatement, and names its day even if
  the manager had no award then. Where protection holds up an award that's shown in full, the
  statement then says by how much. What's still written off isn't printed.
- Names are compared exactly. A protected name has to have a tenure.
- Two names of managers, of hotels or of peer groups are refused if they differ only in capitals, in
  invisible characters, in the kind or number of their spaces, in how an accent or a ligature was
  typed, or in several of those. That's checked across all the files. Names are never merged.
- Any other slip in a name, such as a missing accent or a look-alike letter from another alphabet,
  makes a different name.
- Capitals are compared letter for letter, so "STRAUSS" and "Strauß" are two names. Turkish capitals
  count too, so "KIR" is refused beside either "Kir" or "Kır", though those are two names.
- A CSV file needs no final line end.
