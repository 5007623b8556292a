# Reviews

## 2027-01-07, after the repair tolerance (1d0580f)

**No bug found.**

### What I tried
- 16,000 random records through the built command, against a separate day-by-day model written for this
  review. They mix close matches, batteries, panels taken down, late reports, odd periods, terms that
  run out, and plans. Verdicts, reasons, bills, what's owed, today's credit, the trimmed plans and each
  outlook's `billed` all agreed. The named late changes explained every repricing.
- Odd input: repeated and misspelled fields, numbers and dates at and past their limits, names with
  control characters or wide letters, a file that's cut short or doubled, a repeated statement or meter
  total, the report fed back in, and a full disk. Each was read correctly or refused.
- Size, each with a 600-month forecast: 30 years of daily statements with 2,000 changes took 4 s, and
  100,000 changes took 6 s.

### For the owner to decide
These all follow README.md or NOTES.md, but could hurt a user. The worst are first. Unless one names a
sample, it starts from late-garage's rules and system, and "June" is June 2026, with 300,000 Wh imported
and 400,000 exported.

1. **Missing bills get a warning only if they're before the first meter total.** Keep just April's meter
   total and statement in late-garage.json. The summary says "No statement is rebilled", with no warning,
   though the late garage leaves 31.80 owed on later bills. Keeping every meter total and leaving out the
   statements also gives no warning, and shows them all as "Not billed yet".
2. **The verdict depends on how a job is cut up.** With a limit of 5,000 W and a tolerance of 20, twelve
   swaps of 400 W for 415 W on one day keep the terms. The same job as one repair, of 4,800 W for 4,980 W,
   ends them. And with a tolerance of 1,000 and `over_allowance` set to `end`, six "repairs" that each
   remove nothing and install 1,000 W are all forgiven, taking the system to 11,000 W. If the utility
   sees it otherwise, she's been told that her terms are safe when they aren't.
3. **A tiny late change makes her pay for the utility's own slip.** A 3,000 W garage was reported on
   time, but June's statement credits everything at the old rate: 120.00, of which 90.00 is used. It
   stands. Add an unreported swap of 400 W for 415 W on 30 June, which is worth under a cent. The credit
   falls to 82.50, she owes 7.50, and the summary blames the swap alone.
4. **Leaving out `new_rate_wh` can lose her a correction.** A reported 2,000 W garage comes down,
   unreported, on 1 June, and June's statement credits 91.43. With `new_rate_wh` of 114,286, it's repriced
   to 120.00. With the field left out it stands, under "no late change explains them", though one does.
5. **A forecast can spend credit that's long gone.** In barn.json, drop the plan, forecast 12 months, and
   give one meter total, for March 2026, that exports 1,000,000 Wh and imports none. Its 300.00 is shown as
   banked on 15 September, and the forecast bills 540.00 in place of 840.00. Nothing says that six months
   of bills were skipped.
6. **`trimmed` can look better than it is.** In barn.json, plan a repair of 500 W for 2,000 W in October
   2026, costing 1,000, and an even swap of 5,000 W in 2030, costing 6,000. The first is cut, so the swap
   and its cost are left out. `trimmed` shows a saving of 3,925.00, which would be -2,075.00 with the swap.
7. **There's no warning while only an uncounted battery runs.** With `batteries` set to `end`, all the
   panels down and an exporting battery in the original system, an unreported second battery ends the
   terms. With no meter totals, the summary doesn't warn that the bills since then may be wrong.
8. **A price change waits for the next period.** If the old rate falls to 0.10 on 2 June, all of June
   still earns 0.30.

NOTES.md's open question still stands: a forgiven 15 W that's over the allowance earns the new rate.
