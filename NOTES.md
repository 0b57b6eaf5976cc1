# Notes

## Open question about the spec
**What has been paid by the time of a second restatement?** The spec gives no record of payments. So
every portion that fell due before the day of the restatement counts as paid, on its due date, at
the amount that the original results gave. A second restatement doesn't know what the first one cut,
reclaimed, wrote off or protected. This is for a later ticket.

## Rules that must always hold
1. Hotels with equal results get equal rank.
2. Nobody is asked for cash that was paid longer ago than the plan's time limit.
3. Nobody is asked for cash while they still have an unpaid portion, from any hotel or year.
4. A protected manager never loses money because another hotel's figures changed.
5. Nobody gives up more than their awards fell by, and every cent of a difference is accounted for.
6. Nobody earns a bonus for a year in which they missed a hurdle.
7. No statements are given for inputs that spell a name in two ways that differ only in capitals.
8. A statement that asks for cash names all of that manager's uncounted years, and no other year as
   uncounted.

## Other rules
- A hotel has one manager on any day. A manager may run several hotels at once.
- A manager's tenures at one hotel in one year make one award. The hurdle for days in post is per
  hotel, so it counts only those days.
- Both sets of results list the same hotels and years, once each. Any other column may be corrected,
  including the budget and the peer group.
- A hotel that misses a hurdle is still ranked, and so is one that has no manager.
- An award's three parts, and the target for part of a year, are each rounded to the nearest cent,
  with half a cent rounded up.
- A manager who has left keeps their deferred portions, and is treated like any other.
- The time limit runs from each payment, and includes its last day.
- The time limit shields only cash. So an overpayment that's too old to reclaim still reduces the
  manager's unpaid portions of any year, after those have covered what could be reclaimed. It never
  raises the cash that's asked for.
- The whole of a payment that's within the time limit can be asked back, up to what was overpaid on
  its award. A recent payment on another award doesn't raise that.
- A protected manager bears their own hotel's correction, and keeps gains from others' corrections.
  Each award is the best of three: the fully restated one, the one that they'd get if only that
  hotel had been corrected, and the one that they'd get if only the hotels that they ran that year
  had been.
- A rise has no time limit.
- A fall comes out of that award's own unpaid portions first, and then the manager's others. Within
  each, the portion that's due soonest goes first. Back pay counts as a portion that's due today.
- Results are for whole calendar years, from the plan's first, and each has to be over.
- A year that someone worked may be left out of the results if all of its payments have been made.
  It may also be left out if none has and the results stop before it, when it counts as not yet
  awarded. A year that's included has to have every hotel that had a manager then.
- A bonus that hasn't been awarded isn't an unpaid portion, so cash can be asked for that it would
  have covered. One whose year is in the results has been awarded, even before its first payment.
- A manager's uncounted years are those, from the plan's first, that are over on the day of the
  restatement, aren't in the results, have had no payment, and in which they ran a hotel for at
  least a day, whatever the hurdles. Someone who has no award in the results gets no statement.
- Names are compared exactly. A protected name has to have a tenure.
- Two names of managers, of hotels or of peer groups are refused if they differ only in capitals, in
  invisible characters, in the kind or number of their spaces, in how an accent or a ligature was
  typed, or in several of those. Names are never merged.
- Any other slip in a name, such as a missing accent or a look-alike letter from another alphabet,
  makes a different name.
- Capitals are compared letter for letter, so "STRAUSS" and "Strauß" are two names. Turkish capitals
  count too, so "KIR" is refused beside either "Kir" or "Kır", though those are two names.
- A CSV file needs no final line end.
