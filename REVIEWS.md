# Reviews

## 2027-01-08, independent review

I read the spec, the code, the claims and the guards, and ran the built command on about 150 inputs:
odd encodings and line ends, repeated and cut files, numbers and dates at their limits, names that
resemble each other, pay days, a full disk, and up to 20,000 hotels with many ties. I also called the
library from another project, with the README's program. Nothing panicked, and nothing took more than
two seconds. I found no fault in the ranks, awards or settlements of inputs that are complete.

### Bugs
Both have been fixed. They use the example's plan, a budget of 1,000, a guest score of 8 and a
target of 10,000.

1. **Two spellings that look the same count as two names, with no warning.** Zoë Ruiz ran hotel A in
   2024 and B in 2025, and each made 1,200. A is restated to 700 on 2026-01-08. Her second tenure has
   the ë as e and a separate accent, or has a no-break, zero-width or doubled space.
   - Right: no cash, since 10,000 for B is unpaid, or else a refusal.
   - Got: two statements for "Zoë Ruiz", and one asks for 6,000 "as nothing is left unpaid".
   - In the same way, a protected manager lost 2,200 by another hotel's correction, and two hotels
     with equal profit in the peer group "Côte" were ranked first and second.
2. **A year can be missing from the middle of the results while all of its bonus is unpaid.** The
   schedule pays half at 15 months and half at 27. Ann has run A since 2024. The results have 2024
   (1,200, restated to 700) and 2026 (700), but not 2025 (1,200). The day is 2027-01-08.
   - Right: a refusal. 2025 can't be "not yet awarded" when 2026 has been, and with it she repays
     nothing.
   - Got: she's asked for 5,000 "as nothing is left unpaid".

### For the owner to decide
Each of these could cost someone money. The owner has since settled them all, and NOTES.md has
today's rules. The numbers are those that its questions had then.

- **The latest year can be left out until its first payment** (question 5). The example leaves out
  2026, and asks Amir for 1,440. If 2026 is added with 2025's figures, he repays nothing. Refusing
  would hold up every restatement from New Year until the year's results are in.
- **Only one restatement of a year is right** (question 4). Run again from the first results, the
  example asks Amir for the same 1,440 again. Run from the restated results, it forgets protection:
  a manager who had kept 10,000 is shown at 8,000. A cure needs a record of what was paid and cut.
- **The time limit shields little** (questions 1 and 2). With a limit of 0 months, an old
  overpayment still took 4,000 from another year's unpaid portions. And when an award fell by 40%,
  the whole of its one recent payment was asked back, and not 40% of it.
- **Protection keeps gains too** (question 3). In the example, others' corrections give Chloe 2,000
  for 2024, and their 2,000 loss for 2025 isn't set against it.
- **A visible slip in a name makes a new manager or peer group** (question 6). "zoë ruiz" on one
  tenure had the effect of bug 1, and "City" on one row of the example gave Ben 1,800 more.
- **The hurdle for days is per hotel.** A manager who worked 153 days without a break, 76 at one
  hotel and 77 at the next, earned nothing under a hurdle of 90.
- **A CSV file that's cut inside its last number is accepted.** A target of 9000 was read as 90.
  Requiring a final line end would catch that, but would refuse files that some programs write.
