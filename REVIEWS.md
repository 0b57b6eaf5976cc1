# Reviews

## 2027-01-08, independent review

I read the spec, the code, the claims and the guards, and ran the built command on about 150 inputs:
odd encodings and line ends, repeated and cut files, numbers and dates at their limits, names that
resemble each other, pay days, a full disk, and up to 20,000 hotels with many ties. I also called the
library from another project, with the README's program. Nothing panicked, and nothing took more than
two seconds. I found no fault in the ranks, awards or settlements of inputs that are complete.

### Bugs
Both have been fixed. They use the example's plan, a budget of 1,000, a guest score of 8 and a
target of 10,000.

1. **Two spellings that look the same count as two names, with no warning.** Zoë Ruiz ran hotel A in
   2024 and B in 2025, and each made 1,200. A is restated to 700 on 2026-01-08. Her second tenure has
   the ë as e and a separate accent, or has a no-break, zero-width or doubled space.
   - Right: no cash, since 10,000 for B is unpaid, or else a refusal.
   - Got: two statements for "Zoë Ruiz", and one asks for 6,000 "as nothing is left unpaid".
   - In the same way, a protected manager lost 2,200 by another hotel's correction, and two hotels
     with equal profit in the peer group "Côte" were ranked first and second.
2. **A year can be missing from the middle of the results while all of its bonus is unpaid.** The
   schedule pays half at 15 months and half at 27. Ann has run A since 2024. The results have 2024
   (1,200, restated to 700) and 2026 (700), but not 2025 (1,200). The day is 2027-01-08.
   - Right: a refusal. 2025 can't be "not yet awarded" when 2026 has been, and with it she repays
     nothing.
   - Got: she's asked for 5,000 "as nothing is left unpaid".

### For the owner to decide
Each of these could cost someone money. The owner has since settled them all, and NOTES.md has
today's rules. The numbers are those that its questions had then.

- **The latest year can be left out until its first payment** (question 5). The example leaves out
  2026, and asks Amir for 1,440. If 2026 is added with 2025's figures, he repays nothing. Refusing
  would hold up every restatement from New Year until the year's results are in.
- **Only one restatement of a year is right** (question 4). Run again from the first results, the
  example asks Amir for the same 1,440 again. Run from the restated results, it forgets protection:
  a manager who had kept 10,000 is shown at 8,000. A cure needs a record of what was paid and cut.
- **The time limit shields little** (questions 1 and 2). With a limit of 0 months, an old
  overpayment still took 4,000 from another year's unpaid portions. And when an award fell by 40%,
  the whole of its one recent payment was asked back, and not 40% of it.
- **Protection keeps gains too** (question 3). In the example, others' corrections give Chloe 2,000
  for 2024, and their 2,000 loss for 2025 isn't set against it.
- **A visible slip in a name makes a new manager or peer group** (question 6). "zoë ruiz" on one
  tenure had the effect of bug 1, and "City" on one row of the example gave Ben 1,800 more.
- **The hurdle for days is per hotel.** A manager who worked 153 days without a break, 76 at one
  hotel and 77 at the next, earned nothing under a hurdle of 90.
- **A CSV file that's cut inside its last number is accepted.** A target of 9000 was read as 90.
  Requiring a final line end would catch that, but would refuse files that some programs write.

## 2027-01-09, independent review

I read the spec, the last three tickets, the code and the claims, looking hardest at notice and at
earlier restatements. I compared the built command with a model of my own, written from NOTES.md's
rules, on 5,000 generated series (21,278 restatements), with ties, pay days, unsorted schedules and
shuffled files. They agreed on every manager's total and every settlement. I also tried odd values
of `notice_days`, empty, cut and doubled earlier files, the ends of the calendar, targets of a
trillion, a full disk, README.md's two commands, and its program from another project. Nothing
panicked. 5,000 hotels over ten years took 0.8 seconds, or 13 with twenty earlier restatements.

The bug has been fixed, and the owner has since settled the gaps. NOTES.md has today's rules.

Each case below starts from the files in example/. "With 2026" means that the results gain rows for
2026, with the original figures for 2025 unless it says otherwise.

### Bug
1. **Longer notice can spare less, so that a rise still lowers the next payment.** This is the
   ticket's case 5, with a schedule of 60% at 3 months and 40% at 9, and `"notice_days": 365`.
   restated.csv is an earlier restatement on 2027-01-08. The original and today's results gain 2026,
   with the restated figures for 2025. Today is 2027-02-01, and its results are the restated ones
   with Leeds's guest score for 2026 at 9.0. Amir is up 1,200.00, all set against his write-off.
   - Right: his portions stay at 1,440.00 on 2027-03-31 and 960.00 on 2027-09-30, and 480.00 is
     spared. The ticket says that a portion that's due soon keeps at least what it had, and both can,
     with no cash and no write-off. It's what the program gives with 60 or 241 days' notice.
   - Got, with 242 or 365 days: March's falls to 960.00, September's rises to 1,440.00, and nothing
     is spared or said about notice. README.md said that such a fall needs every later portion to be
     at zero.
   - It's the same with 90 days and payments at 3 and 4 months. With 365 days and four equal
     quarterly payments, March's goes from 600.00 to 0.00.
   - NOTES.md describes this ("a rise in a portion that's due soon" isn't cut to spare another), and
     the ticket's "cut as now" can be read that way. I count it as a bug since it's the harm that the
     ticket opens with, and its cases 4 and 5 do cut a later portion's rise to spare an earlier one.

### For the owner to decide
Each follows a rule or a gap that's written down, and each can cost someone money. I've left out the
gaps that were settled after the first review.

- **A protected manager can lose by others' corrections, over several restatements.** Protect Amir,
  and add 2026 and then 2027, with the restated figures for 2025. After the example's restatement,
  York's and Derby's profits for 2026 fall to 360,000 and 270,000 on 2027-02-01. He gains 4,800.00,
  all set against his write-off, and his next payment goes from 1,440.00 to 0.00. On 2028-02-01,
  Leeds's guest score for 2026 falls to 6.9, and the gain is charged to him though he never got it.
  He ends with nothing for those two years. Without the others' corrections he gets 2,400.00.
  SPEC.md says "never", but the ticket on restating again judges each restatement by itself.
- **Two corrections in turn write off what one would reclaim.** With 2026, York's guest score for
  2025 falls to 6 on 2027-02-01, and that for 2026 on the next day. 5,000.00 is "written off, as it's
  too late to reclaim", though Chloe was paid 6,600.00 for 2025 within the limit and has repaid none
  of it. It's the same with a limit of 120 months. Made together, they reclaim the 5,000.00.
- **What's spared can be written off later** (question 2), though the ticket says "never". After
  its case 3, York's guest score for 2026 falls to 6.9 on 2027-04-01. 800.00 is written off as "too
  late", even with a limit of 120 months. With no notice, nothing is.
- **Adding notice to a plan can take a cut twice.** The ticket's case 2 is carried out, so Chloe is
  paid 1,000.00 less in March 2027. The plan then gains 60 days' notice. With 2026, on 2027-06-01,
  York's guest score for 2024 rises to 9. Her last portion for 2025 is shown as 1,200.00 with no cut,
  though she's owed 2,200.00. There's no way to say that an earlier restatement gave no notice.
- **A portion can be cut the day before it's due** (question 1). With 60 days' notice, York's guest
  score for 2025 falls to 7.5 on 2027-03-30, and Chloe loses 800.00 of the next day's pay. With 2026
  she'd lose none of it, but her statement doesn't say that 2026 wasn't counted.

## 2027-01-09, third independent review

I looked where the last review didn't: corrections to peer groups, corrections that move every hotel
together, and the printed text. On 1,500 generated series (4,112 statements), with hotels that change
groups and names in several alphabets, every printed cause, row and total added up. I also tried
numbers and dates as spreadsheets write them, files given by pipes and links, and a caller that
builds its own records and catches a refusal. Nothing panicked. One protected manager of 5,000 hotels
took 2.7 seconds, and 800 hotels with 120 earlier restatements took 22, both over ten years.

Each case starts from the files in example/, on 2027-01-08 unless it gives a day. The bug has been
fixed, and the owner has since settled the gaps. NOTES.md has today's rules.

### Bug
1. **Renaming a peer group pays its protected managers as if they'd come first.** The restated
   results are original.csv with "city" changed to "urban" on every row. No figure changes, and every
   hotel has the same peers and the same rank.
   - Right: everyone is unchanged, or else a refusal. NOTES.md lets a peer group be corrected, and
     protection is there to prevent a loss, which nobody has had.
   - Got: Chloe is up 2,000.00, with 1,600.00 due at once. Her rank for 2024 goes from "2 in city" to
     "2 in urban", and protection "pays as for rank 1". If Ben is protected he's up 4,492.60, though
     he was last in 2024. There's no warning, and restating back to "city" leaves Chloe the money.
   - It also cancels a manager's own correction, which NOTES.md says that they bear. With York's
     profit for 2025 at 420,000, her award for that year falls by 2,000.00. With the new name too, it
     doesn't fall.
   - It can take protection away, which SPEC.md rules out. Put Corby's profit for 2025 at 240,000 in
     original.csv and restated.csv, and swap the names "city" and "roadside" in restated.csv. Chloe's
     award for 2025 falls by 2,000.00, "from this hotel's correction", though it's Derby's profit that
     passed hers. Without the swap she keeps it.
   - Unprotected managers' amounts are right, but their reasons aren't. In the first input, Amir is
     told of +4,800.00 from a correction that "alone leaves it at rank 1", and -4,800.00 from others'.
   - NOTES.md's "if only that hotel had today's figures" gives these amounts if the group's name is
     one of the figures. I count it as a bug since no owner would pay for a change of label. The
     generated series agree: new names changed 442 statements' totals, all of protected managers.

### For the owner to decide
Each follows a rule or a gap that's written down, and each can cost someone money.

- **Undoing a mistake can pay a protected manager for a rank that they never had.** The three city
  hotels' profits for 2024 are all restated 5% lower, to 532,000, 410,400 and 296,400. No rank moves,
  and Chloe is unchanged. On 2027-02-01 that's undone, by going back to original.csv. She's up
  2,000.00, "as for rank 1", though York was second in all three sets of results.
- **An overpayment that's too old to reclaim can raise the cash in a later restatement,** though
  NOTES.md says "never". Add rows for 2026, with the original figures for 2025. York's guest score
  for 2024 falls to 6.9 on 2027-04-01, and its old overpayment empties Chloe's portions. The score
  for 2025 falls to 6.9 on the next day, and she's asked for 2,200.00. She repays nothing if the two
  are made together, or if only the second is made.
- **Protecting someone later rewrites what they were paid.** With nobody protected, the example cuts
  Chloe's portion for 2025 by 2,000.00, and leaves her 19,000.00 in all. The plan then protects her,
  and the same results are restated on 2027-02-01. She's "unchanged at 21,000.00", with no settlement
  to pay the difference. README.md says that the plan has to stay the same, but nothing checks it.
- **A tenures file that has lost its last row is accepted.** Corby's guest scores for both years
  fall to 6.9. Dana is asked for 1,888.43, but without the last row she's asked for 3,340.27, "as
  nothing is left unpaid". A hotel may have no manager, so nothing says that Derby has had none since
  June 2025. README.md's "two mistakes" that can't be caught don't include this one.
- **A curly apostrophe, or another kind of hyphen, makes a second manager.** Split Amir's tenure at
  the end of 2024, between "Amir O'Shea" and "Amir O’Shea". He's asked for 2,400.00 and not 1,440.00.
  It's the same for "Al-Din" with a no-break hyphen (U+2011), which looks no different. "Any other
  slip" was settled, but editors make these two by themselves, and README.md says that spellings that
  look the same are refused.
- **A point between thousands is read as a decimal point, if the number ends in 0.** The restated
  results are original.csv with Leeds's profit for 2024 written as 560.000. That's read as 560.00,
  and Amir is down 12,000.00. A target of 12.000 is read as 12.00. README.md allows two decimal
  places, and 560.001 is refused.
