# Notes

## Open questions
None.

## Rules that must always hold
1. Every watt-hour that I export is credited under exactly one rate, and none earns the old rate by
   the rules once the old terms are over.
2. My small additions count together: I never have more counted watts on the old rate than my
   original system plus the allowed expansion.
3. A like-for-like repair never ends my old terms, and nothing extends them.
4. The largest addition that I'm quoted keeps the old rate, and one more watt doesn't.
5. My banked credits keep their original expiry dates, and each cent is spent, lapsed or still there.
6. A bill that I've settled is reopened only because a change was reported late. A late report that
   moves no exports between the rates reopens no bill, whatever else is wrong with my statements.
7. Where the utility made no slip, reporting late costs just what reporting on time would have.
8. I'm warned whenever I have an unchecked day, earlier or later, and never otherwise. The warnings'
   dates cover them all.
9. No trimmed plan ever splits or ends my old terms, and a cut one would with one more watt.
10. A forecast bill is just what the same changes, meter total and banked credit would give as a real one.
11. Asking for a forecast changes no other figure in my report.
12. A close match never ends my old terms.
13. No report rests on a statement that was issued, or an opening credit that was earned, after today.

## Other rules
README.md gives the main ones, and these are the rest.

### Changes
- A change counts for the whole of its day.
- An allowance that's a percentage is rounded down to a whole watt.
- An addition that's over the allowance goes wholly on the new rate, and still uses up the allowance.
  So once one has gone over, no later one keeps the old rate.
- Each watt beyond like for like is judged as an addition, unless it's forgiven as a close match. A close
  match needn't remove anything, and it raises the size that's like for like.
- An array with watts on both rates gives up its new-rate watts first when it shrinks.
- For a system connected on 29 February, the new rate starts on the 28th if that year has no 29th.
- The watts that plans are said to add leave out any that only put back what was down. They take in
  those of a plan that splits or ends the terms.

### Bills and credit
- Exports are rounded between the rates first, with half a watt-hour going to the old rate. What's then
  left over at a rate goes to its shares that lost the most, in a tie the older.
- The energy charge and each rate's credit are rounded separately, with half a cent going up.
- A credit can pay a bill whose period ends on or before its expiry date, whether or not the old terms
  have ended. Credit earned on the last day of a month expires on the last day of a month.

### Statements
- A statement that uses more credit than was banked is refused. The opening credits are probably missing.
- Bills are reopened back to the day of a late change, and in full, however little it moved. What's owed
  is money, with no interest or penalty, and isn't taken from credit that was earned later.
- If a statement emptied the bank, its rebilling spends all the credit that it can.
- A repriced statement names each late change that ended the terms or changed the watts that share the
  exports, even one that would have been harmless alone. It also names a late repair that resized a
  battery, if a later one that's reported or named resized it again. An uncounted exporting battery's
  watts share the exports only in a period with no counted watts, so that's where adding one is named.
- Wrong watt-hours alone don't list a statement to query, though the shares that are shown are always
  the rules' own.

### The forecast
- A repair that's cut still removes all the watts that it was going to. That equipment's later repairs
  are left out even if they could still have been done.
- Credit that expires between today and the end of the first month lapses on that month's bill.
- The limits apply to each outlook's monthly imports and exports, and to the dates of its months and
  credits. What the panels make, and an outlook's totals, have no limit.
