# Expanding a solar roof

This is a library, with a small command, for a homeowner who wants to add solar panels or a battery
without losing a good deal. Her utility pays her for the power that she *exports* to the grid. It pays a
generous *old rate* for a set number of years after her system was connected, and that arrangement is her
*old terms*. Exports that they don't cover earn the *new rate*. Either way she's paid in credit, which
is *banked* until it pays a bill or expires.

The utility lets her system grow a little and stay on the old rate, and the total that it permits is her
*allowance*. While the old terms last, the utility's rules give each addition or repair one of three
verdicts:

- It *keeps* the old terms if it puts nothing on the new rate.
- It *splits* them if its added watts earn the new rate, while the rest of the system keeps the old one.
- It *ends* them if the whole system earns the new rate from that day on.

She gives the program the utility's rules, the history of her equipment, her meter totals and her
*statements*, which are the bills that she has already settled. It tells her each verdict, the largest
addition that still keeps the old rate, and what her plans would save. If she told the utility of a
change late, it also works out which statements are rebilled, what she owes and what credit is left.

## Running it

Can she put 3,000 W of panels on the barn and keep her old rate?
[examples/barn.json](examples/barn.json) has her records and that plan. Run these from this folder:

```sh
stet build
tmp/main examples/barn.json
```

This part of [the summary](examples/barn.txt) answers her. The barn would earn only the new rate, and
the most that she can add at the old rate is 1,000 W.

```text
Changes
  Date               Work                        Old terms  Why
  2026-10-01 (plan)  add barn (panels, 3,000 W)  splits     over the allowance, so on the new rate

Old terms on 2026-09-15
  They end on 2038-05-01.
  The original 5,000 W may grow by 1,000 W. Added so far: 0 W.
  The largest addition that keeps the old rate:
    panels: 1,000 W
```

The summary ends with a forecast. Over twenty years, the barn saves 206.25 as she planned it, and
2,675.00 if it's *trimmed* to the 1,000 W that keep the old rate.

```text
                      As is     Planned     Trimmed
  Billed           24375.00    18168.75    19700.00
  Cost of plans        0.00     6000.00     2000.00
  Saving               0.00      206.25     2675.00
```

For a change that was reported late, run `tmp/main examples/late-garage.json`. That
[summary](examples/late-garage.txt) rebills three statements, and shows that she owes 31.80. To ask your
own question, copy either file and edit it as [The records](#the-records) describes.

With `--json`, the command prints the whole report. With no file, it reads standard input. It exits with
1 if the records are refused, with 2 for a wrong option or a file that can't be read, and with 3 if
output was lost.

To call it from another Stet project, run `stet add DIR home/solar` there, where DIR is this folder,
and write `import home/solar`. `solar.assess(records)` returns a `Report`, or fails with a `Problem`.
[solar.stet](solar.stet) lists the types, and [examples/quote.stet](examples/quote.stet) is a whole
program.

## What's proved, and what's only tested

These are proved of every report that the library returns:

- Each watt-hour that her meter totals show as exported is credited under exactly one rate.
- The panels that are added at the old rate, and any batteries that count as panels do, fit the allowance
  together.
- A repair that puts in no more watts than it takes out never ends the old terms, and nothing extends
  them.
- An addition that's made today keeps the old rate if it's no larger than the report says, and not
  otherwise.
- Each cent of credit is spent, has expired or is still banked, and none gets a new expiry date.
- If she reported every change in time, her statements all stand and she owes nothing more.
- The verdicts, the bills, what's owed and the forecast agree with a second, plain statement of the
  rules. A rule that was misread in both would still be wrong.

It's only tested that good records are accepted and most bad ones refused, that the right late changes
are named, and that the JSON and the printed summary show what the report says. Nothing covers a bill
that the records leave out, so read the [limits](#limits) before you rely on an answer.
[The proofs in detail](#the-proofs-in-detail) has the full lists, and `stet prove` and
`stet test --scripts` check them.

The rest of this page gives the finer points, and [NOTES.md](NOTES.md) has a few more.

## The records

The records are one JSON object, such as [examples/late-garage.json](examples/late-garage.json). Fields
marked `?` can be left out.

| Field | What it holds |
|-|-|
| `today` | The day to report on. A change after it is a plan, which is judged but affects nothing else, other than a forecast. |
| `rules.old_terms_years` | How long the old terms last, from the day of connection. |
| `rules.credit_months` | How long a credit lasts, from the end of the period that earned it. |
| `rules.expansion.allowance` | The growth that keeps the old rate: `watts`, a `percent` of the original size, and `whichever` is `greater` or `lesser`. |
| `rules.expansion.over_allowance` | `split` puts a larger addition on the new rate, and `end` puts the whole system on it. |
| `rules.expansion.batteries` | `exempt`, `counted` (one that exports counts as panels do) or `end` (adding any battery ends the terms). |
| `rules.expansion.max_system_watts?` | An addition that takes the system past this ends the terms. |
| `rules.expansion.repair_tolerance_watts?` | How far a repair may go beyond like for like and be a [close match](#close-matches). It's a whole number from 0 to 1,000, and 0 if left out. |
| `rules.prices` | A list of `from`, `fixed_charge?`, and per kWh `import_price`, `old_rate` and `new_rate`. |
| `system` | The day that it was `connected`, and its `equipment` as approved under the old terms. Each piece has a `name`, `watts` and a `kind?`: `panels` (the default), `exporting_battery` or `backup_battery`. |
| `changes?` | A list of `date`, `reported?` (left out if the utility hasn't been told, and it may be after today), `cost?` (0 if left out, and only a plan's matters) and `work`. That's `add` with a piece of equipment, or `repair` with its `name`, `removed_watts?` and `installed_watts?`. |
| `opening_credits?` | What was banked before the first meter total: `amount`, `expires` and `earned?`. One that's earned after today, or after it expires, is refused. |
| `meter_totals?` | One for each billing period, with no gaps: `from`, `to` (included), `imported_wh` and `exported_wh`. Go back as far as the earliest late change, since what's owed leaves out any earlier bills. The report's `unchecked_days` warn of those, though [not in every case](#what-the-warnings-miss). |
| `statements?` | The settled bills, from the first period on: `to`, `issued`, `energy_charge`, `fixed_charge?`, `credit_earned`, `credit_used`, `credit_expires?` and `new_rate_wh?` (the exports that it credited at the new rate, taken as 0 if left out). One that's issued after today is refused. |
| `forecast?` | `months`, from 1 to 600, and a `typical_year` of twelve entries, January first. Each has `wh_per_kw` (what 1,000 W of panels make that month), `day_wh` (what's used while the sun shines) and `night_wh` (the rest), in whole watt-hours up to a gigawatt-hour. |

All arithmetic is exact. It takes up to a gigawatt for a piece of equipment or the original system,
a gigawatt-hour for a period, 10,000 for a price and 10,000,000,000.00 for an amount.

## Changes

- **Changes** are additions and repairs. They're judged in the order that they were made, whenever they
  were reported.
- **A repair is like for like** if it leaves the equipment no larger than it has been before.
- **Counted watts** are those of panels and counted batteries. Any that are taken down still count
  toward the allowance and the limit on the system's size, since they may go back up. **So record
  equipment that replaces them as a `repair` of what it replaces, wherever it's mounted,** and not as an
  `add`. Each decision's `down_watts` says how many are down, as does the summary for a change that splits
  or ends the terms by going over the allowance or the limit.
- **Quotes ignore plans.** A quote is the largest addition of one kind that keeps the old rate. It goes
  by the changes up to today, so making it and carrying out the plans too can split or end the old terms.
  If at least 1 W of panels is quoted and the plans add counted watts, the summary says so under the
  quotes, and how many. That leaves out any plan whose verdict is `already_ended`.

## Close matches

A `repair` of panels or a battery is a close match if it goes beyond like for like by at least 1 W, and
by no more than `repair_tolerance_watts`. With a tolerance of 20, swapping a 400 W panel for a 415 W
one is a close match. An `add` never is, however small.

**A close match never ends the old terms.** Where it would have, the summary says "forgiven as a close
match", and its decision is one of these. Every other change is judged as if there were no tolerance.

| Its extra watts | `verdict` | `reason` |
|-|-|-|
| fit what's left of the allowance, and earn the old rate | `keeps` | `close_match` |
| are a battery's that don't count | `keeps` | `close_match` |
| are over the allowance, and earn the new rate, even if `over_allowance` is `end` | `splits` | `close_match_split` |

The extra watts are shown in `added_watts`. If they count, they use up the allowance and share the
exports. Rebilling, unchecked days and the forecast all go by the forgiven verdict, so `trimmed` may cut
a repair to a close match. The largest addition is for an `add`, and gains nothing from the tolerance.

## Exports, bills and credit

- **Exports** come through one meter, so a period's total is shared by watt-days. Those are the watts of
  each piece of equipment, or *generation*, times the days that they ran. Only counted watts take a
  share, unless a period has exports and none ran on any of its days. Then the exporting batteries share
  them, at the old rate on the days that the old terms last and the new rate after that. They still count
  toward neither the allowance nor the limit. If no exporting battery ran either, the records are refused.
- **A period has the prices** that were in force on its first day.
- **Credit** pays the energy charge but not the fixed charge. What expires soonest is spent first, and
  what expires unspent has *lapsed*.

## Rebilling

- **A statement is repriced** only if both of these are true:
  - Late reporting moved some of its period's exports between the rates. That is, the rules give a
    different number of new-rate watt-hours from all the changes than from only those reported before
    its day of issue. A reported repair that couldn't have been done without an unreported change
    counts as unreported. Exports count as moved if the utility knew of no panels or exporting
    battery running.
  - It credited a different number of new-rate watt-hours than the rules give from all the changes.
- **Repricing starts afresh** from the rules, so any other slip in that statement's credit is
  corrected too. What's owed can then be more or less than the late report alone accounts for.
- **Any other statement keeps its credit,** and if that differs from the rules', it's listed to query
  with the utility. It's still adjusted if an earlier rebilling changed the credit that there was to pay
  it.
- **Rebilling doesn't spend credit** that a statement chose to leave banked.

## Warnings

- **A day is unchecked** if it's before the first meter total (with none, no later than today), some
  counted watts ran on it, and the proportion of them on the new rate differs between all the changes
  and just those reported on or before that day. It differs too if the utility knew of none running.
  The report's `unchecked_days` has the `first` and `last` such day, and the summary warns that the
  figures leave out those bills. With no such day it's none, and is left out of the JSON.
- **A later day is unchecked** by the same test, if it's after the last statement's period (with no
  statements, from the first meter total's first day) and no later than today. For a day that a meter
  total covers, changes reported on or before that total's last day count as known, since no bill comes
  sooner. `later_unchecked_days` has the `first` and `last` such day, and the summary warns that what's
  owed leaves out any bills issued for them. With no such day, or no meter totals, it's none, and is
  left out of the JSON.
- **If the last meter total ended more than 31 days before today,** the report's `unmetered_from` is
  the day after it. The summary warns that the banked credit, and any forecast, leave out what was earned
  and spent from then until today. Otherwise, or with no meter totals, it's none, and is left out of the
  JSON.

## Limits

### What the warnings miss

**A missing bill can be wrong with no `unchecked_days` or `later_unchecked_days`.** The records can't
tell which days it covered, so both warnings test one day at a time. But a bill weighs its days by the
watts that ran. If the rates changed partway through it, a late change can move its exports between
them without changing any one day's proportion.

Say that the old terms run out on 16 June, and an unreported garage doubles the system that day. Each
day is wholly on one rate, with the garage or without. Yet two thirds of June's exports now earn the new
rate, and not half, so its statement is repriced. If the records leave that statement out, nothing warns
of it. Nor is a day unchecked if only an uncounted battery ran, though its exports earn credit. To be
sure, give every meter total and statement since the earliest late change.

### Record one job as one repair

The tolerance is for each repair, and changes of one day are judged in the order listed. So one job that's
entered as several repairs can get another verdict. For a system at its size limit with a tolerance of
20, twelve swaps of 400 W for 415 W all keep the old terms, but one of 4,800 W for 4,980 W ends them. And
if a repair that installs the new panels is listed before one that removes the old, it's judged as growth.

### Replace the statements that are reissued

Nothing records that a rebilling was settled, so the same amount goes on being shown as owed. Once the
utility has reissued the statements, put those in the records in place of the old ones.

### Check a statement's charges yourself

A statement's charges are taken as given, and are never changed or queried. If one charges 900.00 for
energy where the prices give 90.00, the report doesn't say so.

### Give `new_rate_wh` wherever a statement has it

If it's left out, it's taken as 0. A statement that wrongly credited exports at the new rate can then
seem to have the right watt-hours. It isn't repriced, and the correction may only be listed to query.

## The forecast

It covers calendar months, starting with the one after today's. The days before then aren't billed.

- **Each month** the panels make their watt-days times `wh_per_kw`, divided by 1,000 and by the month's
  days, to the nearest watt-hour with half going up. What they make beyond `day_wh` is exported. Any
  shortfall is imported, along with `night_wh`. That meter total is shared, priced and paid as any
  period without a statement is. The bank starts as today's, after rebilling.
- **Batteries make and store nothing here,** so a forecast shows what a battery costs and does to the
  rates, and none of what it would save.
- **The report's `forecast` has three outlooks.** In `as_is` no plan is carried out, and in `planned`
  every plan is. In `trimmed`, each plan is judged after the earlier ones were trimmed. One that would
  split or end the old terms is cut to the most installed watts that keep them, or left out if that's
  none. Its cost shrinks in proportion, to the nearest cent with half going up. Later repairs of
  equipment that was cut or left out are left out too.
- **The records are refused** if the first month has no prices, or an estimate passes one of the limits
  above or the year 9999.

| An outlook's | What it holds |
|-|-|
| `plans`, `old_terms_end` | The plans as they're carried out, and the end of the old terms after them all. |
| `bills`, `billed` | One bill a month, and the total due. |
| `cost` | That of its plans up to the forecast's last day. |
| `credit_lapsed`, `credit_left` | What lapses on those bills, and what's left after the last. Neither counts as money. |
| `saving` | What `as_is` is billed, less this outlook's `billed` and `cost`. It can be negative. |
| `pays_back` | The last day of the first month from which the saving so far is above 0 at every month's end. A cost counts from its plan's date. With no such month it's none, and is left out of the JSON. |

The summary sets the outlooks side by side, and names each plan that was cut or left out. With no
plans, it shows only `as_is`.

## The proofs in detail

The proofs go from the `Records` to the `Report`, and cover every call of `assess` that returns one.
They don't say that good records are accepted. **They cover only the bills that you supply.** Rule 8
warns about days before the first meter total and after the last statement, but
[not of every wrong bill](#what-the-warnings-miss).

**The rules in [NOTES.md](NOTES.md).** Their claims are on `assess` in [src/solar.stet](src/solar.stet),
and in [src/promises.stet](src/promises.stet).

1. Each meter total is on exactly one bill, and no two bills share a day. On each bill, the generations'
   shares add up to the exports, and so do the two rates' watt-hours. From the day that the old terms
   end, the rules give no watts the old rate. A statement that isn't repriced keeps its credit even so,
   and may still show exports at the old rate.
2. All the counted watts that are added at the old rate fit the allowance together, including those of
   close matches. On no day do more counted watts earn the old rate than the original system plus the
   allowance.
3. The old terms never run past their full term, and stop sooner only on the day of a change that's
   shown as ending them. A repair that puts in no more watts than it takes out never ends them.
   Swapping watts for the same number, on any day, leaves the end date and the allowance as they were.
4. An addition of any kind that's made today keeps the old rate if it's within today's quote, and
   not otherwise.
5. Each cent of credit is spent, lapsed or still there. Of today's credit, none has expired, and no
   more expires on any date than was banked to expire then.
6. If every change was reported before each statement that it could bear on, they all stand as issued
   and nothing is owed. A statement is never repriced if the same proportion of its watt-days earns the
   new rate with and without the late changes. Those before the first repriced one stand as issued.
7. A statement ends up with the credit that the rules give from all the changes, unless it has a
   slip: wrong credit for its watt-hours, or wrong watt-hours where late reporting moved none. Leaving
   out a `new_rate_wh` that wasn't 0 can be such a slip. What was paid and what's now owed add up to
   the revised bill. That reporting late costs the same in all as reporting on time is only tested.
8. The report has `unchecked_days` just when some earlier day is unchecked, and `later_unchecked_days`
   just when some later day is. The `first` and `last` of each are both unchecked, and every other such
   day is between them. That the summary then warns is only tested.
9. No trimmed plan splits or ends the old terms, so they end on the same date as with no plans. A plan
   that was cut would split or end them with one more watt.
10. If an outlook's changes and meter totals and today's credit are given as real records, with no
    statements, each bill has the figures that were forecast. That those records are accepted, and
    that the shares match to the last watt-hour, is only tested.
11. The report on the same records without their `forecast` is the same, apart from its `forecast`.
12. A close match never ends the old terms, though its extra watts may earn the new rate. It's called
    forgiven exactly when it would otherwise have ended them. Every other change is judged as if there
    were no tolerance, with the earlier close matches still forgiven and their watts still added.
13. There's no report if a statement was issued after today, or an opening credit was earned after today
    or after it expires. What the refusal says is only tested.

**The figures.** These are proved against plain statements of the rules, mostly in
[src/rulebook.stet](src/rulebook.stet), [src/passbook.stet](src/passbook.stet)
and the files in src/ whose names end in `_claims.stet`. A rule that's misread there would be wrong in
both.

- Each verdict and its `down_watts`, the allowance, today's terms and the quotes are what the rules give
  from the changes, taken in order of date. Plans count toward none of today's terms, quotes or shares.
- Each rate gets its proportion of the watt-days, counted a day at a time, to the nearest watt-hour.
  Those are the counted watts', or the exporting batteries' if there were exports and no counted watts
  ran. That holds from all the changes and from just the reported ones. Each share is within a
  watt-hour of its own proportion. Which of a rate's shares are rounded up is only tested.
- A period with no statement is charged and credited at the prices of its first day, to the nearest
  cent. A credit has the expiry date that its statement gives, or else that `credit_months` does.
- A statement is repriced just when some change was late for it and both conditions above hold. Its
  charges stand, and if it left credit banked, a rebilling spends no more than it did. What's owed is
  the total change in the amounts due.
- Each bill spends what expires soonest, and lapses just the credit that has expired. The banks as
  issued, as revised and today hold what their bills leave, date for date.
- The report has `unmetered_from` just when the last meter total ended more than 31 days before today,
  and it's the day after that total.
- There's a forecast just when one is asked for. Each outlook's plans, their cut sizes and costs, its
  end of terms, months, meter totals, totals and payback are as described above. Its bills are shared,
  priced and paid by the same rules as a period with no statement, starting from today's credit.

**These are only tested:** accepting good records and refusing other bad ones, the reason that's given beside a
verdict (other than "within the allowance" and the two for a close match), which late changes are
named, each credit's `earned` date, reading and writing JSON, and the printed summary, with its count of
the watts that the plans add. Besides examples worked by hand, the tests compare generated years with a
day-by-day model, in [src/model/slow.tests](src/model/slow.tests). Those have odd periods, price changes,
opening credits, plans, forecasts, close matches and months with the panels down. Their statements come
late, give their own expiry dates, leave credit unspent and have slips.

**These are checked at run time:** overflow, the ranges of amounts, and that each trimmed plan can still
be done.
