// What the plans are worth: the coming months' bills with them and without them.
import time { Date }
import ./bank { Credit }
import ./estimate { Forecast }
import ./history { Change }
import ./ledger { Ledger }
import ./periods
import ./solar { Bill, Problem, Records }
import ./trimming
import ./units { Money }

pub data Outlook {
  plans: List<Change>,  // As they're carried out, in order of date.
  old_terms_end: Date,  // After all of the plans, even those beyond the forecast.
  bills: List<Bill>,    // One for each month.
  billed: Money,
  cost: Money,  // That of the plans up to the forecast's last day.
  credit_lapsed: Money,
  credit_left: Money,
  saving: Money,     // What's billed with no plans, less `billed` and `cost`.
  pays_back: Date?,  // The first month's end from which the saving so far stays above 0.
}

pub data Outlooks {
  as_is: Outlook,    // No plan is carried out.
  planned: Outlook,  // Every plan is.
  trimmed: Outlook,  // The plans are cut to what keeps the old terms.
}

// The months ahead, if some plans are carried out.
data Future { plans: List<Change>, old_terms_end: Date, bills: List<Bill> }

const end_of_calendar = Date { year: 9999, month: 12, day: 31 }

// `banked` is today's credit.
pub fn look_ahead(forecast: Forecast, records: Records, banked: [Credit]) -> Outlooks {
  past = solar.history_of(records)
  changes = past.decisions.map(each => each.change)
  made = changes.filter(each => each.date <= records.today)
  plans = changes.filter(each => each.date > records.today)

  as_is = future_of(records, forecast, made, [], banked)
  planned = future_of(records, forecast, made, plans, banked)
  trimmed = future_of(records, forecast, made, trimming.trim(past.approved, made, plans), banked)
  Outlooks {
    as_is: weigh(as_is, as_is.bills),
    planned: weigh(planned, as_is.bills),
    trimmed: weigh(trimmed, as_is.bills),
  }
}

fn future_of(
  records: Records,
  forecast: Forecast,
  made: [Change],
  plans: [Change],
  banked: [Credit],
) -> Future {
  // Seen from the end of the calendar, the plans are history, and the months are real periods that
  // have no statements.
  later = Records {
    today: end_of_calendar,
    rules: records.rules,
    system: records.system,
    changes: made + plans,
  }

  history = solar.history_of(later)
  meters = estimate.meter_totals(forecast, records.today, history) catch e {
    fail Problem.in_forecast(e)
  }

  months = periods.line_up(meters, later.rules.prices, later.statements, later.today) catch e {
    fail Problem.in_periods(e)
  }

  var bills = List<Bill>(), bank = Ledger.new(banked).revised
  for month in months {
    bills.push(solar.bill_period(edit bank, month, history, later))
  }

  Future { plans, old_terms_end: history.terms.end, bills }
}

// Sets a future against the bills that there would be with no plans.
fn weigh(future: Future, as_is: [Bill]) -> Outlook {
  Future { plans, old_terms_end, bills } = future
  var avoided: Money = 0, pays_back: Date? = none
  for i, bill in bills {
    avoided += as_is[i].figures.amount_due - bill.figures.amount_due
    is_ahead = avoided > cost_by(bill.meter.to, plans)
    pays_back = if is_ahead { pays_back else bill.meter.to } else { none }
  }

  last = bills.last() else panic("a forecast has at least one month")
  cost = cost_by(last.meter.to, plans)
  Outlook {
    plans,
    old_terms_end,
    bills,
    billed: bills.sum(bill => bill.figures.amount_due),
    cost,
    credit_lapsed: bills.sum(bill => bill.figures.credit_lapsed),
    credit_left: last.figures.balance,
    saving: avoided - cost,
    pays_back,
  }
}

fn cost_by(day: Date, plans: [Change]) -> Money {
  plans.sum(plan => if plan.date <= day { plan.cost } else { 0 })
}
