# Reviews

## 2027-01-07, after the repair tolerance (1d0580f)

**No bug found.**

### What I tried
- 16,000 random records through the built command, against a separate day-by-day model written for this
  review. They mix close matches, batteries, panels taken down, late reports, odd periods, terms that
  run out, and plans. Verdicts, reasons, bills, what's owed, today's credit, the trimmed plans and each
  outlook's `billed` all agreed. The named late changes explained every repricing.
- Odd input: repeated and misspelled fields, numbers and dates at and past their limits, names with
  control characters or wide letters, a file that's cut short or doubled, a repeated statement or meter
  total, the report fed back in, and a full disk. Each was read correctly or refused.
- Size, each with a 600-month forecast: 30 years of daily statements with 2,000 changes took 4 s, and
  100,000 changes took 6 s.

### For the owner to decide
These all follow README.md or NOTES.md, but could hurt a user. The worst are first. Unless one names a
sample, it starts from late-garage's rules and system, and "June" is June 2026, with 300,000 Wh imported
and 400,000 exported.

1. **Missing bills get a warning only if they're before the first meter total.** Keep just April's meter
   total and statement in late-garage.json. The summary says "No statement is rebilled", with no warning,
   though the late garage leaves 31.80 owed on later bills. Keeping every meter total and leaving out the
   statements also gives no warning, and shows them all as "Not billed yet".
2. **The verdict depends on how a job is cut up.** With a limit of 5,000 W and a tolerance of 20, twelve
   swaps of 400 W for 415 W on one day keep the terms. The same job as one repair, of 4,800 W for 4,980 W,
   ends them. And with a tolerance of 1,000 and `over_allowance` set to `end`, six "repairs" that each
   remove nothing and install 1,000 W are all forgiven, taking the system to 11,000 W. If the utility
   sees it otherwise, she's been told that her terms are safe when they aren't.
3. **A tiny late change makes her pay for the utility's own slip.** A 3,000 W garage was reported on
   time, but June's statement credits everything at the old rate: 120.00, of which 90.00 is used. It
   stands. Add an unreported swap of 400 W for 415 W on 30 June, which is worth under a cent. The credit
   falls to 82.50, she owes 7.50, and the summary blames the swap alone.
4. **Leaving out `new_rate_wh` can lose her a correction.** A reported 2,000 W garage comes down,
   unreported, on 1 June, and June's statement credits 91.43. With `new_rate_wh` of 114,286, it's repriced
   to 120.00. With the field left out it stands, under "no late change explains them", though one does.
5. **A forecast can spend credit that's long gone.** In barn.json, drop the plan, forecast 12 months, and
   give one meter total, for March 2026, that exports 1,000,000 Wh and imports none. Its 300.00 is shown as
   banked on 15 September, and the forecast bills 540.00 in place of 840.00. Nothing says that six months
   of bills were skipped.
6. **`trimmed` can look better than it is.** In barn.json, plan a repair of 500 W for 2,000 W in October
   2026, costing 1,000, and an even swap of 5,000 W in 2030, costing 6,000. The first is cut, so the swap
   and its cost are left out. `trimmed` shows a saving of 3,925.00, which would be -2,075.00 with the swap.
7. **There's no warning while only an uncounted battery runs.** With `batteries` set to `end`, all the
   panels down and an exporting battery in the original system, an unreported second battery ends the
   terms. With no meter totals, the summary doesn't warn that the bills since then may be wrong.
8. **A price change waits for the next period.** If the old rate falls to 0.10 on 2 June, all of June
   still earns 0.30.

NOTES.md's open question still stands: a forgiven 15 W that's over the allowance earns the new rate.

## 2027-01-07, a second look (47ac16b)

**No bug found.** I looked where the review above didn't.

### What I tried
- 5,000 random records, with statements from a utility that billed by what it knew. For the 4,915 that
  were accepted, the summary's bills, shares, bank and forecast totals matched the JSON. Late reporting
  gave the same bills, credit and forecast as having no statements. Reissued statements all stood, the
  revised bank carried into new records, trimming twice changed nothing, and nor did a new inverter.
- About half of them had no tolerance. Their output matched the build from before that ticket (205a70a),
  byte for byte, as it did with a tolerance of 0.
- The library from another project: its reports match the command's, records and reports survive a round
  trip through JSON, and a refusal can be matched by its case.
- Links, folders, pipes, closed streams, a byte-order mark, UTF-16, nulls, numbers as text, and a change
  with both `add` and `repair`. Each was read correctly or refused.
- Size: 5,000 late changes with no meter totals, 11,000 unspent credits and prices, and 500 late changes
  over 360 statements. Each took under 2 s.

### For the owner to decide
These are new, and the worst are first. They start from the same records as the list above.

1. **There's no warning for a missing bill in which the old terms ended.** The system was connected on
   2006-06-16, and she adds an unreported 5,000 W garage on 2026-06-16, the day that the terms run out.
   June's statement has `new_rate_wh` of 200,000, and 70.00 earned and used. It's repriced, and 16.67 is
   owed. Start the records in July, and the summary says "No statement is rebilled", with no warning.
   This follows rule 8, since the garage changes no one day's proportion, only how much each day weighs.
   But README.md says that `unchecked_days` "say when that matters", and here they don't. Either the rule
   or that sentence should change.
2. **There's no way to record that a rebilling was settled.** In late-garage.json, add an August statement
   whose energy charge of 121.80 includes the 31.80. The summary still says that 31.80 is owed. And if the
   utility banks a refund and a later statement spends it, all the records are refused, as using "more
   credit than was banked". She has to rewrite the old statements, which README.md doesn't tell her.
3. **One day of panels can put a battery's whole month on the old rate.** The terms run out on 2 June,
   the panels come down that day, and an exempt battery goes on exporting. All of June earns the old
   rate, 120.00. If they come down a day sooner, it earns 23.33. This is as the owner asked, but it sits
   badly with rule 1.
4. **Dates that can't be right are accepted.** In late-garage.json, mistype May's `issued` as 2027-06-05,
   which is after today. The garage then counts as reported in time for it, the total falls from 31.80 to
   24.30, and May is listed under "no late change explains them". And with no meter totals, an opening
   credit that's earned in 2030 and expires in 2029 is shown as banked today.
5. **The quote leaves no room for her plans, and doesn't say so.** With `over_allowance` set to `end` and
   a 1,000 W barn planned for October, the summary says that the barn keeps the terms, and that 1,000 W
   more would keep the old rate. If she does both, the barn ends them.
6. **A like-for-like job can end the terms if it's listed backwards.** With `over_allowance` set to `end`,
   list a repair that installs 5,000 W, and then one of the same day that removes 5,000 W. The first ends
   the terms, though the roof is the size that it was.
7. **A wrong energy charge is never queried.** June's statement charges 900.00 where the prices give
   90.00, and 120.00 of credit pays toward it. The summary says only "No statement is rebilled".
