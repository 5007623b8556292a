// `assess` takes a homeowner's records, and returns the whole report. Other projects reach it
// through ../solar.stet. The rules' numbers are those in NOTES.md, and promises.stet has the rest.

import time { Date }
import ./accounts { Accounts }
import ./outlooks
import ./periods
import ./records { Records, history_of, periods_of }
import ./refusals
import ./report { LargestAddition, Report, Standing }
import ./unchecked

pub fn assess(records: Records) -> Report {
  // Rule 1. On every bill, the generations' shares and the two rates each add up to what was
  // exported.
  claim if succeeds {
    result.bills.all(bill => accounts.credits_each_export_once(bill))
  }

  // No meter total is left out or billed twice, and nor is any day.
  claim if succeeds {
    is_permutation(result.bills.map(bill => bill.meter), records.meter_totals)
      and periods.are_consecutive(result.bills.map(bill => bill.meter))
  }

  // Rule 13. No report rests on a statement or a credit from the future, or a credit earned once
  // expired.
  claim if succeeds { records.has_possible_dates() }

  // The verdicts, today's terms, the quote and each bill's shares are those of the rulebook.
  spec story = records.story(none)
  claim if succeeds { story.is_decided_as(result.decisions) }
  claim if succeeds {
    result.shows(story.on(time.epoch_day(records.today)), records.today)
  }

  claim if succeeds {
    result.bills.all(bill => accounts.is_apportioned(bill, story))
  }

  // Each bill is priced by the rules or by its statement, and what's owed is the total difference.
  claim if succeeds { result.bills.all(bill => accounts.is_charged(bill, records)) }
  claim if succeeds { accounts.stand_until_repriced(result.bills) }
  claim if succeeds {
    result.owed.units == result.bills.sum(bill => bill.cents_owed())
  }

  // Each of the three banks is what its bills leave of the opening credits, date for date.
  claim if succeeds { result.keeps_books(records) }

  // Rule 8. There's a warning just when some day is unchecked, and its dates cover them all.
  claim if succeeds { records.has_unchecked_days(result.unchecked_days) }
  claim if succeeds {
    records.has_later_unchecked_days(result.later_unchecked_days)
  }

  // It says so just when the meter totals stopped over 31 days ago.
  claim if succeeds { records.is_unmetered_from(result.unmetered_from) }

  // There's a forecast just if one is asked for, and it starts from today's credit.
  claim if succeeds {
    match records.forecast {
      some(forecast) =>
        result.forecast is some(found) and found.answer(forecast, records, result.credits.today)
      none => result.forecast is none
    }
  }

  // The rest of the report is worked out without sight of the forecast.
  claim if succeeds {
    assess_to_date(records.without_forecast()) returns rest
      and rest == Report { ..result, forecast: none }
  }

  var report = assess_to_date(records.without_forecast())
  if records.forecast is some(forecast) {
    report.forecast = outlooks.look_ahead(forecast, records, report.credits.today)
  }

  report
}

// The report, apart from any forecast.
fn assess_to_date(records: Records) -> Report {
  proved require records.forecast is none

  // The other claims on `assess` follow from those of its steps, without being repeated here.
  claim if succeeds { result.keeps_books(records) and result.forecast is none }

  // Records that have several faults are refused for the first that these steps find.
  past = history_of(records)
  all_periods = periods_of(records)
  meters = all_periods.map(period => period.meter)
  refusals.check_opening_credits(records, meters.first()?.from)

  today = records.today
  Accounts { bills, owed, credits } = accounts.draw_up(all_periods, past, records)
  Report {
    today,
    decisions: past.decisions,
    old_terms: Standing {
      end: past.terms.end,
      original_watts: past.terms.original_watts,
      allowance_watts: past.terms.allowance_watts(),
      added_watts: past.terms.added_watts,
    },
    largest_addition: LargestAddition {
      panels: past.terms.largest_addition(today, :panels),
      exporting_battery: past.terms.largest_addition(today, :exporting_battery),
      backup_battery: past.terms.largest_addition(today, :backup_battery),
    },
    bills,
    owed,
    unchecked_days: unchecked.earlier_days(records, past, meters),
    later_unchecked_days: unchecked.later_days(records, past, meters),
    credits,
    unmetered_from: unchecked.unmetered_from(records),
    forecast: none,
  }
}
