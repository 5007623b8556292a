// What the claims on a forecast mean. None of this is built.

part of outlooks

// The changes up to today, and those after it, in order of date.
pub spec fn made_in(records: Records) -> [Change] {
  rulebook.by_date(records.changes).filter(each => each.date <= records.today)
}

pub spec fn plans_in(records: Records) -> [Change] {
  rulebook.by_date(records.changes).filter(each => each.date > records.today)
}

// The system's story if these are the only plans.
internal spec fn story_with(records: Records, plans: [Change]) -> Story {
  Story { ..records.story(none), changes: made_in(records) + plans }
}

internal spec fn state_today(records: Records) -> State {
  records.story(none).start.after_all(made_in(records))
}

// Whether a bill is shared, priced and paid as a period with no statement is.
pub spec fn is_by_the_rules(bill: Bill, story: Story, rules: Rules) -> Bool {
  bill.rebilling is none
    and accounts.is_apportioned(bill, story)
    and rules.charges(bill.meter, bill.shares, bill.figures.charges)
    and bill.figures.spends_up_to(bill.figures.charges.energy_charge)
}

// Whether these are the bills and the end of the terms that the plans lead to.
internal spec fn is_foreseen(
  future: Future,
  forecast: Forecast,
  records: Records,
  banked: [Credit],
) -> Bool {
  Future { plans, old_terms_end, bills } = future
  story = story_with(records, plans)
  rulebook.are_by_date(story.changes)
    and old_terms_end == story.start.after_all(story.changes).end
    and forecast.estimates(bills.map(bill => bill.meter), records.today, story)
    and bills.all(bill => is_by_the_rules(bill, story, records.rules))
    and passbook_of(banked, bills).adds_up()
}

internal spec fn Outlook.future(self) -> Future {
  Future { plans: @plans, old_terms_end: @old_terms_end, bills: @bills }
}

spec fn cents_due(bills: [Bill]) -> Int { bills.sum(bill => bill.figures.amount_due.units) }

spec fn cents_spent_by(day: Date, plans: [Change]) -> Int {
  plans.sum(plan => if plan.date <= day { plan.cost.units } else { 0 })
}

// The saving so far, at the end of the month at position `at`.
spec fn Future.cents_saved(self, as_is: [Bill], at: Int) -> Int {
  bill = @bills.get(at) else return 0
  cents_due(as_is.first_items(at + 1))
    - cents_due(@bills[..=at])
    - cents_spent_by(bill.meter.to, @plans)
}

// Whether, of the first `count` months, `found` ends the first from which the saving stays above 0.
spec fn Future.pays_back_on(self, found: Date?, as_is: [Bill], count: Int) -> Bool {
  date = found else return @cents_saved(as_is, count - 1) <= 0
  any first in 0..count {
    @bills.get(first)?.meter.to == date
      and @cents_saved(as_is, first - 1) <= 0
      and every at in first..count { @cents_saved(as_is, at) > 0 }
  }
}

// Whether the totals and the payback follow from the bills and the plans.
pub spec fn Outlook.is_weighed_against(self, as_is: [Bill]) -> Bool {
  last = @bills.last() else return false
  @billed.units == cents_due(@bills)
    and @cost.units == cents_spent_by(last.meter.to, @plans)
    and @credit_lapsed.units == @bills.sum(bill => bill.figures.credit_lapsed.units)
    and @credit_left == last.figures.balance
    and @saving.units == cents_due(as_is) - @billed.units - @cost.units
    and @future().pays_back_on(@pays_back, as_is, @bills.size)
}

// Whether each outlook has the right plans, and all that follows from them.
pub spec fn Outlooks.answer(self, forecast: Forecast, records: Records, banked: [Credit]) -> Bool {
  @as_is.plans.is_empty()
    and @planned.plans == plans_in(records)
    and state_today(records).trims(plans_in(records), @trimmed.plans)
    and every outlook in [@as_is, @planned, @trimmed] {
      is_foreseen(outlook.future(), forecast, records, banked)
        and outlook.is_weighed_against(@as_is.bills)
    }
}
