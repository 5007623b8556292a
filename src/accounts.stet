// Takes the periods in order. It rebills those that have statements, bills the rest by the rules,
// and carries the credit from each to the next.

part accounts_claims, proofs/accounts

import time { Date }
import ./bank { Bank, Credit }
import ./billing { Charges, MeterTotal }
import ./causes
import ./exports { ByRate, Share, Sharing, Source }
import ./history { Change, History }
import ./ledger { Ledger, Statement }
import ./passbook { Entry, passbook_as_issued, passbook_of }
import ./periods { Period }
import ./records { Records, history_of, new_rate_wh_in }
import ./refusals { Problem }
import ./report { Bill, Credits }
import ./rulebook { Story }
import ./units { Money }

pub data Accounts { bills: List<Bill>, owed: Money, credits: Credits }

// Gives each period its bill, and brings the bank up to today. Those with statements come first.
pub fn draw_up(all_periods: [Period], past: History, records: Records) -> Accounts {
  proved require all_periods.all(period => is_ready(period, past, records))
  proved require every i, period in all_periods {
    (period.statement is not none) == (i < records.statements.size)
  }

  // Each period has one bill, which is shared and priced as the rules or its statement say.
  spec story = records.story(none)
  claim if succeeds {
    result.bills.map(bill => bill.meter) == all_periods.map(period => period.meter)
      and result.bills.all(bill => is_apportioned(bill, story) and is_charged(bill, records))
  }

  claim if succeeds {
    stand_until_repriced(result.bills)
      and result.owed.units == result.bills.sum(bill => bill.cents_owed())
  }

  claim if succeeds {
    settled_bills = result.bills.filter(bill => bill.rebilling is not none)
    are_left_by(result.credits, result.bills, settled_bills, records)
  }

  opening = records.opening_credits
  var bills = List<Bill>(), books = Ledger.new(opening), owed: Money = 0
  for at, period in all_periods {
    invariant bills.size == at and every i in 0..at { bills[i].meter == all_periods[i].meter }

    // The bills so far meet the claims above.
    invariant bills.all(bill => is_apportioned(bill, story) and is_charged(bill, records))

    // They all have statements, which stand until one is repriced.
    invariant bills.all(bill => bill.rebilling is not none) and stand_until_repriced(bills)
    invariant books.as_issued == books.revised or bills.any(bill => bill.is_repriced())
    invariant owed.units == bills.sum(bill => bill.cents_owed())

    // One bank follows the statements as they were issued.
    invariant passbook_as_issued(opening, bills).leaves(books.as_issued.credits)

    // The other follows the revised bills.
    invariant passbook_of(opening, bills).leaves(books.revised.credits)

    statement = period.statement else break
    spec before = books
    bill = rebill_period(edit books, period, statement, past, records)
    proof enters_statement(opening, bills, bill, before, books)
    owed += bill.rebilling?.owed else 0
    bills.push(bill)
  }

  spec settled = bills
  var bank = copy books.revised
  for at in bills.size..all_periods.size {
    // Each period so far has one bill.
    invariant bills.size == at and every i in 0..at { bills[i].meter == all_periods[i].meter }

    // Those bills meet the claims above.
    invariant bills.all(bill => is_apportioned(bill, story) and is_charged(bill, records))
    invariant bills.filter(bill => bill.rebilling is not none) == settled

    // The revised bank carries on from the last statement.
    invariant passbook_of(opening, bills).leaves(bank.credits)

    spec before = bank
    bill = bill_period(edit bank, all_periods[at], past, records)
    proof passbook.enters(opening, bills, bill, before.credits, bank.credits)
    bills.push(bill)
  }

  lapsed_since_last_period = bank.lapse(records.today)
  credits = Credits {
    as_issued: books.as_issued.credits,
    revised: books.revised.credits,
    today: bank.credits,
    lapsed_since_last_period,
  }

  Accounts { bills, owed, credits }
}

// The bill for a period that has a statement.
fn rebill_period(
  edit books: Ledger,
  period: Period,
  statement: Statement,
  past: History,
  records: Records,
) -> Bill {
  proved require is_ready(period, past, records) and period.statement == statement

  claim if succeeds { is_charged(result, records) }
  claim if succeeds and old books.as_issued == old books.revised and not result.is_repriced() {
    result.figures == result.rebilling?.as_issued and books.as_issued == books.revised
  }

  claim if succeeds {
    result.meter == period.meter
      and is_apportioned(result, records.story(none))
      and billing.is_settled(
        old books.revised.credits,
        books.revised.credits,
        period.meter.to,
        result.figures,
      )
      and result.rebilling is some(rebilling)
      and billing.is_settled(
        old books.as_issued.credits,
        books.as_issued.credits,
        period.meter.to,
        rebilling.as_issued,
      )
  }

  proof has_every_change(records, past, statement)
  ByRules { source, shares, charges } = apply_rules(period, past, records)
  (figures, rebilling) = books.rebill(
    statement,
    charges,
    past.decisions,
    as_reported: () => exports_as_reported(records, period.meter, statement.issued),
    causes: () => causes.late_changes(past.decisions, past.timelines, source, statement),
  ) catch e {
    fail Problem.in_statement(e)
  }

  Bill { meter: period.meter, shares, figures, rebilling }
}

// The bill for a period that has none yet.
internal fn bill_period(edit bank: Bank, period: Period, past: History, records: Records) -> Bill {
  proved require is_ready(period, past, records) and period.statement is none

  claim if succeeds { is_charged(result, records) }
  claim if succeeds {
    result.meter == period.meter
      and is_apportioned(result, records.story(none))
      and billing.is_settled(old bank.credits, bank.credits, period.meter.to, result.figures)
      and result.rebilling is none
  }

  ByRules { shares, charges, .. } = apply_rules(period, past, records)
  figures = billing.settle(edit bank, period.meter.to, charges, limit: charges.energy_charge)
  Bill { meter: period.meter, shares, figures, rebilling: none }
}

// Apportions a period's exports by the changes that were reported before `issued`. Returns none if
// there were exports, but nothing that the utility knew of could have made them.
internal fn exports_as_reported(records: Records, meter: MeterTotal, issued: Date) -> ByRate? {
  spec known_stakes = records.story(:reported_before(issued)).stakes(meter)
  claim if meter.to <= records.today {
    match result {
      none => meter.exported_wh > 0 and known_stakes.is_empty()
      some(by_rate) => any shares: List<Share> {
        exports.are_fair(shares, meter.exported_wh, known_stakes)
          and by_rate.new_rate_wh == exports.watt_hours_at(:new_rate, shares)
      }
    }
  }

  known = history_of(records, knowledge: :reported_before(issued)) catch _ {
    panic("the whole history was accepted")
  }

  proof counts_the_story(known, records.story(:reported_before(issued)), records.today, meter)
  stakes = exports.stakes_in(known.timelines, known.terms.end, meter).stakes
  exports.by_rate(try exports.apportion(meter.exported_wh, stakes))
}

// `source` says whose watts the shares go by.
data ByRules { source: Source, shares: List<Share>, charges: Charges }

// Works out a period by the utility's rules, given the whole history.
fn apply_rules(period: Period, past: History, records: Records) -> ByRules {
  proved require is_ready(period, past, records)

  spec exported = period.meter.exported_wh
  claim if succeeds {
    exports.are_fair(result.shares, exported, records.story(none).stakes(period.meter))
  }

  claim if succeeds {
    records.rules.charges(period.meter, result.shares, result.charges)
      and result.charges.exports.total() == exported
  }

  meter = period.meter
  proof counts_the_story(past, records.story(none), records.today, meter)
  Sharing { source, stakes } = exports.stakes_in(past.timelines, past.terms.end, meter)
  shares =
    exports.apportion(meter.exported_wh, stakes) else fail Problem.exports_from_nothing(meter.to)
  expires =
    billing.expiry(meter.to, records.rules.credit_months) else fail Problem.past_the_calendar
  charges = billing.charges_for(period.prices, meter.imported_wh, exports.by_rate(shares), expires)
  ByRules { source, shares, charges }
}
