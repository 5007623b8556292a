# Notes

## Open questions
The spec leaves these open. Each says what the program does today.

- **Does an addition that was split off still use up the allowance?** Yes, so once one addition has
  gone over, no later one keeps the old rate. Wrongly promising the old rate is the costlier mistake.
- **When an addition goes over the allowance, does the part that fits keep the old rate?** No. The
  whole addition goes on the new rate.
- **How much bigger may a like-for-like repair be?** Not at all. Each watt beyond the largest size
  that the equipment has had is judged as an addition.
- **How far back may bills be reopened?** To the day of the change, with no interest or penalty.
- **What if a statement disagrees with the rules, and no late change explains it?** It stands, and
  the difference is pointed out.

## Rules that must always hold
1. Every watt-hour that I export is credited under exactly one rate.
2. My small additions count together: I never have more on the old rate than my original system
   plus the allowed expansion.
3. A like-for-like repair never ends my old terms, and nothing extends them.
4. The largest addition that I'm quoted keeps the old rate, and one more watt doesn't.
5. My banked credits keep their original expiry dates, and each cent is spent, lapsed or still there.
6. A bill that I've settled is reopened only because a change was reported late, and then I pay what
   I would have paid had it been reported on time.
