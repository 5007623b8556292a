# Expanding a solar roof

A library, with a small command, that shows what adding panels or a battery does to a homeowner's
grandfathered export rate, banked credits and settled bills. From the utility's rules and her own
records, it works out:

- whether each repair or addition keeps, splits or ends the old terms
- each generation of equipment's share of the exports, and the rate that it earns
- the rebilled statements, where a change was reported late, and the revised credit balances
- the largest addition that still keeps the old rate

## Running it

    stet build
    tmp/main examples/late-garage.json          # prints examples/late-garage.txt
    tmp/main --json examples/late-garage.json   # the whole report

With no file, it reads standard input. It exits with 1 if the records are refused, with 2 for a wrong
option or a file that can't be read, and with 3 if output was lost.

From Stet, call `solar.assess(records)` in [src/solar.stet](src/solar.stet). It returns a `Report`, or
fails with a `Problem`. [examples/quote.stet](examples/quote.stet) is a whole program that does so.

## The records

Start from [examples/late-garage.json](examples/late-garage.json). Fields marked `?` can be left out.

| Field | What it holds |
|-|-|
| `today` | The day to report on. A change after it is a plan, which is judged but affects nothing else. |
| `rules.old_terms_years` | How long the old terms last, from the day of connection. |
| `rules.credit_months` | How long a credit lasts, from the end of the period that earned it. |
| `rules.expansion.allowance` | The growth that keeps the old rate: `watts`, a `percent` of the original size, and `whichever` is `greater` or `lesser`. |
| `rules.expansion.over_allowance` | `split` puts a larger addition on the new rate, and `end` puts the whole system on it. |
| `rules.expansion.batteries` | `exempt`, `counted` (one that exports counts as panels do) or `end` (adding any battery ends the terms). |
| `rules.expansion.max_system_watts?` | An addition that takes the system past this ends the terms. |
| `rules.prices` | A list of `from`, `fixed_charge?`, and per kWh `import_price`, `old_rate` and `new_rate`. |
| `system` | The day that it was `connected`, and its `equipment` as approved under the old terms. Each piece has a `name`, `watts` and a `kind?`: `panels` (the default), `exporting_battery` or `backup_battery`. |
| `changes?` | A list of `date`, `reported?` (left out if the utility hasn't been told) and `work`. That's `add` with a piece of equipment, or `repair` with its `name`, `removed_watts?` and `installed_watts?`. |
| `opening_credits?` | What was banked before the first meter total: `amount`, `expires` and `earned?`. |
| `meter_totals?` | One for each billing period, with no gaps: `from`, `to` (included), `imported_wh` and `exported_wh`. Go back as far as the earliest late change. |
| `statements?` | The settled bills, from the first period on: `to`, `issued`, `energy_charge`, `fixed_charge?`, `credit_earned`, `credit_used`, `credit_expires?` and `new_rate_wh?` (the exports that it credited at the new rate). |

All arithmetic is exact. It takes up to a gigawatt for a piece of equipment or the original system,
a gigawatt-hour for a period, 10,000 for a price and 10,000,000,000.00 for an amount.

## How it works

- **Changes** are judged in the order that they were made, whenever they were reported.
- **Exports** come through one meter, so a period's total is shared by watt-days: each generation's
  watts times the days that they ran. A battery takes a share only if it's counted.
- **Credit** pays the energy charge but not the fixed charge. What expires soonest is spent first.
- **A statement is repriced** only if both of these are true:
  - Late reporting moved some of its period's exports between the rates. That is, the rules give a
    different number of new-rate watt-hours from all the changes than from only those reported before
    its day of issue. A reported repair that couldn't have been done without an unreported change
    counts as unreported. Exports count as moved if nothing that the utility knew of was running.
  - It credited a different number of new-rate watt-hours than the rules give from all the changes.
- **Repricing starts afresh** from the rules, so any other slip in that statement's credit is
  corrected too. What's owed can then be more or less than the late report alone accounts for.
- **Any other statement keeps its credit,** and a difference from the rules is listed to query. It's
  still adjusted if an earlier rebilling changed the credit that there was to pay it.

[NOTES.md](NOTES.md) has the open questions and the finer rules.

## What's proved, and what's tested

Proved, for every call that returns:

- Each meter total is on exactly one bill. There the generations' shares add up to the exports, and so
  do the two rates' watt-hours. Each share is within a watt-hour of its proportion of the watt-days.
  Counting the watt-days, and so which rate a share gets, is only tested.
- The watts that the old terms cover never exceed the original system plus the allowance, however
  the additions are cut up. Working out the allowance from the rules is only tested.
- No work makes the old terms end later, and a repair that puts in no more watts than it takes out
  leaves them exactly as they were.
- Every addition up to the quoted size is judged to keep the old rate, and no larger one is.
- When a bill is paid from the bank, each cent of credit is spent, lapsed or still there, none moves
  to another expiry date, and none that had expired stays banked. A rebilled credit has the expiry
  date that its statement gives. Working one out from `credit_months` is only tested.
- A statement keeps its credit if every change was reported before it or made after its period, or if
  the reported changes give the same new-rate watt-hours as all of them do. If rebilling hasn't
  changed the bank by then either, nothing more is owed. Otherwise it's repriced to the rules' credit
  just when its own new-rate watt-hours differ from theirs. Working out the watt-hours that the
  reported changes give is only tested.

Only tested: the verdicts themselves, prices and rounding, the order of spending, refusing bad
records, which late changes are named, the printed summary, and that reporting late costs just what
reporting on time would have where the utility made no slip. Besides examples worked by hand, the
tests compare generated years, with and without slips in their statements, with a day-by-day model.
Overflow is checked at run time.
