// `assess` takes a homeowner's records, and returns the whole report. Other projects reach it
// through ../solar.stet.

part solar_claims, proofs/solar

import time { Date }
import ./bank { Bank }
import ./billing { Charges, MeterTotal }
import ./estimate
import ./exports { ByRate, Share }
import ./history { Change, History }
import ./ledger { Ledger, Statement }
import ./outlooks
import ./passbook { Entry, Passbook }
import ./periods { Period }
import ./records { Records, history_of, new_rate_wh_in, periods_of }
import ./refusals { Problem }
import ./report { Bill, Credits, LargestAddition, Report, Standing }
import ./rulebook { Story }
import ./unchecked
import ./units { Money }

pub fn assess(records: Records) -> Report {
  // On every bill, the generations' shares and the two rates each add up to what was exported.
  claim if succeeds { result.bills.all(bill => credits_each_export_once(bill)) }

  // No meter total is left out or billed twice, and nor is any day.
  claim if succeeds {
    is_permutation(result.bills.map(bill => bill.meter), records.meter_totals)
      and periods.are_consecutive(result.bills.map(bill => bill.meter))
  }

  // No report rests on a statement or a credit from the future, or a credit earned once expired.
  claim if succeeds { records.has_possible_dates() }

  // The verdicts, today's terms, the quote and each bill's shares are those of the rulebook.
  spec story = records.story(none)
  claim if succeeds { story.is_decided_as(result.decisions) }
  claim if succeeds {
    result.shows(story.on(time.epoch_day(records.today)), records.today)
  }

  claim if succeeds { result.bills.all(bill => is_apportioned(bill, story)) }

  // Each bill is priced by the rules or by its statement, and what's owed is the total difference.
  claim if succeeds { result.bills.all(bill => is_charged(bill, records)) }
  claim if succeeds { stand_until_repriced(result.bills) }
  claim if succeeds {
    result.owed.units == result.bills.sum(bill => bill.cents_owed())
  }

  // Each of the three banks is what its bills leave of the opening credits, date for date.
  claim if succeeds { result.keeps_books(records) }

  // There's a warning just when some day is unchecked, and its dates cover them all.
  claim if succeeds { records.has_unchecked_days(result.unchecked_days) }
  claim if succeeds {
    records.has_later_unchecked_days(result.later_unchecked_days)
  }

  // It says so just when the meter totals stopped over 31 days ago.
  claim if succeeds { records.is_unmetered_from(result.unmetered_from) }

  // There's a forecast just if one is asked for, and it starts from today's credit.
  claim if succeeds {
    match records.forecast {
      some(forecast) =>
        result.forecast is some(found) and found.answer(forecast, records, result.credits.today)
      none => result.forecast is none
    }
  }

  // The rest of the report is worked out without sight of the forecast.
  claim if succeeds {
    assess_to_date(records.without_forecast()) returns rest
      and rest == Report { ..result, forecast: none }
  }

  var report = assess_to_date(records.without_forecast())
  if records.forecast is some(forecast) {
    report.forecast = outlooks.look_ahead(forecast, records, report.credits.today)
  }

  report
}

// The report, apart from any forecast.
internal fn assess_to_date(records: Records) -> Report {
  proved require records.forecast is none

  // The other claims on `assess` follow from the loops below without being repeated here.
  claim if succeeds { result.keeps_books(records) and result.forecast is none }

  spec story = records.story(none)
  today = records.today
  past = history_of(records)
  all_periods = periods_of(records)
  meters = all_periods.map(period => period.meter)
  refusals.check_opening_credits(records, meters.first()?.from)

  var bills = List<Bill>(), books = Ledger.new(records.opening_credits), owed: Money = 0
  for at, period in all_periods {
    invariant bills.size == at and every i in 0..at { bills[i].meter == all_periods[i].meter }

    // The bills so far meet the claims above.
    invariant bills.all(bill => is_apportioned(bill, story) and is_charged(bill, records))

    // They all have statements, which stand until one is repriced.
    invariant bills.all(bill => bill.rebilling is not none) and stand_until_repriced(bills)
    invariant books.as_issued == books.revised or bills.any(bill => bill.is_repriced())
    invariant owed.units == bills.sum(bill => bill.cents_owed())

    // One bank follows the statements as they were issued.
    invariant passbook_as_issued(records, bills).leaves(books.as_issued.credits)

    // The other follows the revised bills.
    invariant passbook_of(records, bills).leaves(books.revised.credits)

    statement = period.statement else break
    spec before = books
    bill = rebill_period(edit books, period, statement, past, records)
    proof enters_statement(records, bills, bill, before, books)
    owed += bill.rebilling?.owed else 0
    bills.push(bill)
  }

  spec settled = bills
  var bank = copy books.revised
  for at in bills.size..all_periods.size {
    // Each period so far has one bill.
    invariant bills.size == at and every i in 0..at { bills[i].meter == all_periods[i].meter }

    // Those bills meet the claims above.
    invariant bills.all(bill => is_apportioned(bill, story) and is_charged(bill, records))
    invariant bills.filter(bill => bill.rebilling is not none) == settled

    // The revised bank carries on from the last statement.
    invariant passbook_of(records, bills).leaves(bank.credits)

    spec before = bank
    bill = bill_period(edit bank, all_periods[at], past, records)
    proof enters(records, bills, bill, before, bank)
    bills.push(bill)
  }

  prove bills.map(bill => bill.meter) == meters
  lapsed_since_last_period = bank.lapse(today)
  Report {
    today,
    decisions: past.decisions,
    old_terms: Standing {
      end: past.terms.end,
      original_watts: past.terms.original_watts,
      allowance_watts: past.terms.allowance_watts(),
      added_watts: past.terms.added_watts,
    },
    largest_addition: LargestAddition {
      panels: past.terms.largest_addition(today, :panels),
      exporting_battery: past.terms.largest_addition(today, :exporting_battery),
      backup_battery: past.terms.largest_addition(today, :backup_battery),
    },
    bills,
    owed,
    unchecked_days: unchecked.earlier_days(records, past, meters),
    later_unchecked_days: unchecked.later_days(records, past, meters),
    credits: Credits {
      as_issued: books.as_issued.credits,
      revised: books.revised.credits,
      today: bank.credits,
      lapsed_since_last_period,
    },
    unmetered_from: unchecked.unmetered_from(records),
    forecast: none,
  }
}

// The bill for a period that has a statement.
fn rebill_period(
  edit books: Ledger,
  period: Period,
  statement: Statement,
  past: History,
  records: Records,
) -> Bill {
  proved require is_ready(period, past, records) and period.statement == statement

  claim if succeeds { is_charged(result, records) }
  claim if succeeds and old books.as_issued == old books.revised and not result.is_repriced() {
    result.figures == result.rebilling?.as_issued and books.as_issued == books.revised
  }

  claim if succeeds {
    result.meter == period.meter
      and is_apportioned(result, records.story(none))
      and billing.is_settled(
        old books.revised.credits,
        books.revised.credits,
        period.meter.to,
        result.figures,
      )
      and result.rebilling is some(rebilling)
      and billing.is_settled(
        old books.as_issued.credits,
        books.as_issued.credits,
        period.meter.to,
        rebilling.as_issued,
      )
  }

  proof has_every_change(records, past, statement)
  (shares, by_rules) = apply_rules(period, past, records)
  batteries = batteries_behind(shares, past)
  (figures, rebilling) = books.rebill(statement, by_rules, past.decisions, batteries, () => {
    exports_as_reported(records, period.meter, statement.issued)
  }) catch e {
    fail Problem.in_statement(e)
  }

  Bill { meter: period.meter, shares, figures, rebilling }
}

// If the uncounted batteries have these shares, returns all of their names, even one that was down.
fn batteries_behind(shares: [Share], past: History) -> Set<Text> {
  var names = Set<Text>()
  share = shares.first() else return names
  if past.timelines.any(each => each.name == share.equipment and each.is_uncounted_battery()) {
    for timeline in past.timelines {
      if timeline.is_uncounted_battery() { names.add(timeline.name) }
    }
  }

  names
}

// The bill for a period that has none yet.
internal fn bill_period(edit bank: Bank, period: Period, past: History, records: Records) -> Bill {
  proved require is_ready(period, past, records) and period.statement is none

  claim if succeeds { is_charged(result, records) }
  claim if succeeds {
    result.meter == period.meter
      and is_apportioned(result, records.story(none))
      and billing.is_settled(old bank.credits, bank.credits, period.meter.to, result.figures)
      and result.rebilling is none
  }

  (shares, charges) = apply_rules(period, past, records)
  figures = billing.settle(edit bank, period.meter.to, charges, limit: charges.energy_charge)
  Bill { meter: period.meter, shares, figures, rebilling: none }
}

// Apportions a period's exports by the changes that were reported before `issued`. Returns none if
// there were exports, but nothing that the utility knew of could have made them.
internal fn exports_as_reported(records: Records, meter: MeterTotal, issued: Date) -> ByRate? {
  spec known_stakes = records.story(issued).stakes(meter)
  claim if meter.to <= records.today {
    match result {
      none => meter.exported_wh > 0 and known_stakes.is_empty()
      some(by_rate) => any shares: List<Share> {
        exports.are_fair(shares, meter.exported_wh, known_stakes)
          and by_rate.new_rate_wh == exports.watt_hours_at(:new_rate, shares)
      }
    }
  }

  known = history_of(records, reported_before: issued) catch _ {
    panic("the whole history was accepted")
  }

  proof counts_the_story(known, records.story(issued), records.today, meter)
  stakes = exports.stakes_in(known.timelines, known.terms.end, meter)
  exports.by_rate(try exports.apportion(meter.exported_wh, stakes))
}

// Works out a period by the utility's rules, given the whole history.
fn apply_rules(period: Period, past: History, records: Records) -> (List<Share>, Charges) {
  proved require is_ready(period, past, records)

  spec exported = period.meter.exported_wh
  claim if succeeds {
    exports.are_fair(result.0, exported, records.story(none).stakes(period.meter))
  }

  claim if succeeds {
    records.rules.charges(period.meter, result.0, result.1) and result.1.exports.total() == exported
  }

  meter = period.meter
  proof counts_the_story(past, records.story(none), records.today, meter)
  stakes = exports.stakes_in(past.timelines, past.terms.end, meter)
  shares =
    exports.apportion(meter.exported_wh, stakes) else fail Problem.exports_from_nothing(meter.to)
  expires =
    billing.expiry(meter.to, records.rules.credit_months) else fail Problem.past_the_calendar
  charges = billing.charges_for(period.prices, meter.imported_wh, exports.by_rate(shares), expires)
  (shares, charges)
}
