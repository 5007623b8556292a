// What the plans are worth: the coming months' bills with them and without them.

part outlooks_claims, proofs/outlooks

import time { Date }
import ./accounts
import ./bank { Bank, Credit }
import ./billing { MeterTotal }
import ./estimate { Forecast }
import ./history { Change }
import ./passbook { passbook_of }
import ./periods
import ./records { Records, Rules, history_of, story_is_by_date }
import ./refusals { Problem }
import ./report { Bill }
import ./rulebook { State, Story }
import ./trimming
import ./units { Money }

pub data Outlook {
  plans: List<Change>,  // As they're carried out, in order of date.
  old_terms_end: Date,  // After all of the plans, even those beyond the forecast.
  bills: List<Bill>,    // One for each month.
  billed: Money,
  cost: Money,  // That of the plans up to the forecast's last day.
  credit_lapsed: Money,
  credit_left: Money,
  saving: Money,     // What's billed with no plans, less `billed` and `cost`.
  pays_back: Date?,  // The first month's end from which the saving so far stays above 0.
}

pub data Outlooks {
  as_is: Outlook,    // No plan is carried out.
  planned: Outlook,  // Every plan is.
  trimmed: Outlook,  // The plans are cut to what keeps the old terms.
}

// The months ahead, if some plans are carried out.
internal data Future { plans: List<Change>, old_terms_end: Date, bills: List<Bill> }

const end_of_calendar = Date { year: 9999, month: 12, day: 31 }

// `banked` is today's credit.
pub fn look_ahead(forecast: Forecast, records: Records, banked: [Credit]) -> Outlooks {
  claim if succeeds { result.answer(forecast, records, banked) }

  past = history_of(records)
  changes = past.decisions.map(each => each.change)
  made = changes.filter(each => each.date <= records.today)
  plans = changes.filter(each => each.date > records.today)
  proof story_is_by_date(records)
  prove changes == rulebook.by_date(records.changes)
  proof split_at_today(changes, records.today)

  as_is = future_of(records, forecast, made, [], banked)
  planned = future_of(records, forecast, made, plans, banked)
  trimmed = future_of(records, forecast, made, trimming.trim(past.approved, made, plans), banked)
  Outlooks {
    as_is: weigh(as_is, as_is.bills),
    planned: weigh(planned, as_is.bills),
    trimmed: weigh(trimmed, as_is.bills),
  }
}

fn future_of(
  records: Records,
  forecast: Forecast,
  made: [Change],
  plans: [Change],
  banked: [Credit],
) -> Future {
  proved require made == made_in(records) and rulebook.are_by_date(made + plans)

  claim if succeeds {
    result.plans == plans and is_foreseen(result, forecast, records, banked)
  }

  // Seen from the end of the calendar, the plans are history, and the months are real periods that
  // have no statements.
  later = Records {
    today: end_of_calendar,
    rules: records.rules,
    system: records.system,
    changes: made + plans,
  }

  spec story = story_with(records, plans)
  proof stay_in_order(made + plans)
  prove later.story(none) == story

  past = history_of(later)
  meters = estimate.meter_totals(forecast, records.today, past) catch e {
    fail Problem.in_forecast(e)
  }

  proof accounts.counts_the_panels(past, story, end_of_calendar)
  months = periods.line_up(meters, later.rules.prices, later.statements, later.today) catch e {
    fail Problem.in_periods(e)
  }

  var bills = List<Bill>(), bank = Bank.new(banked)
  proof lined_up_alike(months.map(month => month.meter), meters)
  for at, month in months {
    invariant bills.map(bill => bill.meter) == meters[..at]
    invariant bills.all(bill => is_by_the_rules(bill, story, records.rules))
    invariant passbook_of(banked, bills).leaves(bank.credits)

    spec before = bank
    bill = accounts.bill_period(edit bank, month, past, later)
    proof passbook.enters(banked, bills, bill, before.credits, bank.credits)
    bills.push(bill)
  }

  proof history.all_by(story.start, story.changes, time.epoch_day(end_of_calendar))
  Future { plans, old_terms_end: past.terms.end, bills }
}

// Sets a future against the bills that there would be with no plans.
fn weigh(future: Future, as_is: [Bill]) -> Outlook {
  proved require as_is.size == future.bills.size

  claim result.future() == future and result.is_weighed_against(as_is)

  Future { plans, old_terms_end, bills } = future
  var avoided: Money = 0, pays_back: Date? = none
  for i, bill in bills {
    invariant avoided.units == cents_due(as_is[..i]) - cents_due(bills[..i])
    invariant future.pays_back_on(pays_back, as_is, i)

    avoided += as_is[i].figures.amount_due - bill.figures.amount_due
    is_ahead = avoided > cost_by(bill.meter.to, plans)
    pays_back = if is_ahead { pays_back else bill.meter.to } else { none }
  }

  last = bills.last() else panic("a forecast has at least one month")
  cost = cost_by(last.meter.to, plans)
  Outlook {
    plans,
    old_terms_end,
    bills,
    billed: bills.sum(bill => bill.figures.amount_due),
    cost,
    credit_lapsed: bills.sum(bill => bill.figures.credit_lapsed),
    credit_left: last.figures.balance,
    saving: avoided - cost,
    pays_back,
  }
}

fn cost_by(day: Date, plans: [Change]) -> Money {
  claim result.units == cents_spent_by(day, plans)

  plans.sum(plan => if plan.date <= day { plan.cost } else { 0 })
}
