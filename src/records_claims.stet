// What follows from the records, said plainly for claims to use. None of this is built.

part of records

// The day that the old terms run out, if no change ends them sooner.
pub spec fn Records.full_term(self) -> Date {
  @system.connected.plus_months(@rules.old_terms_years * 12) else @system.connected
}

internal spec fn Records.story(self, knowledge: Knowledge?) -> Story {
  rulebook.story_of(@rules.expansion, @system, @full_term(), @changes, knowledge)
}

// Whether all that the records give as having happened can have happened by today.
pub spec fn Records.has_possible_dates(self) -> Bool {
  @system.connected <= @today
    and @meter_totals.all(meter => meter.to <= @today)
    and @statements.all(statement => statement.issued <= @today)
    and every credit in @opening_credits {
      if credit.earned is some(earned) { earned <= @today and earned <= credit.expires }
    }
}

pub spec fn Records.is_unchecked(self, day: Int) -> Bool {
  is_unmetered = if @meter_totals.is_empty() {
    day <= time.epoch_day(@today)
  } else {
    @meter_totals.all(meter => day < time.epoch_day(meter.from))
  }

  is_unmetered and @story(none).is_misjudged_on(day)
}

pub spec fn Records.has_unchecked_days(self, found: UncheckedDays?) -> Bool {
  unchecked.spans(found, day => @is_unchecked(day))
}

// Whether a day is from the first meter total on, after every statement, and no later than today.
pub spec fn Records.is_unbilled(self, day: Int) -> Bool {
  @meter_totals.any(meter => time.epoch_day(meter.from) <= day)
    and @statements.all(statement => time.epoch_day(statement.to) < day)
    and day <= time.epoch_day(@today)
}

pub spec fn Records.is_later_unchecked(self, day: Int) -> Bool {
  @is_unbilled(day)
    and @story(none).is_misjudged_as_of(day, unchecked.soonest_bill(day, @meter_totals))
}

pub spec fn Records.has_later_unchecked_days(self, found: UncheckedDays?) -> Bool {
  unchecked.spans(found, day => @is_later_unchecked(day))
}

// Whether this is the day after the last meter total, or none just if there's no meter total or one
// ended within 31 days of today.
pub spec fn Records.is_unmetered_from(self, found: Date?) -> Bool {
  are_all_old = @meter_totals.all(meter => time.days_between(meter.to, @today) > 31)
  day = found else return @meter_totals.is_empty() or not are_all_old
  are_all_old
    and @meter_totals.all(meter => meter.to < day)
    and @meter_totals.any(meter => time.days_between(meter.to, day) == 1)
}

pub spec fn new_rate_wh_in(shares: [Share]) -> Int { exports.watt_hours_at(:new_rate, shares) }

// Whether these charges have the watt-hours and the credit that the rules give for these shares.
pub spec fn Rules.credits(self, meter: MeterTotal, shares: [Share], charges: Charges) -> Bool {
  charges.exports.new_rate_wh == new_rate_wh_in(shares)
    and charges.credit_earned.units == @credit_for(meter, new_rate_wh_in(shares))
}

// The cents that a period's exports earn, if so many of them have the new rate.
pub spec fn Rules.credit_for(self, meter: MeterTotal, new_rate_wh: Int) -> Int {
  prices = periods.prices_on(meter.from, @prices) else return 0
  prices.credit_for(meter.exported_wh - new_rate_wh, new_rate_wh)
}

// Whether these are, in full, the charges that the rules give.
pub spec fn Rules.charges(self, meter: MeterTotal, shares: [Share], charges: Charges) -> Bool {
  prices = periods.prices_on(meter.from, @prices) else return false
  @credits(meter, shares, charges)
    and charges.energy_charge.units == billing.cents_for(meter.imported_wh, prices.import_price)
    and charges.fixed_charge == prices.fixed_charge
    and billing.is_months_after(charges.credit_expires, meter.to, @credit_months)
}

// Whether late reporting moved some of a bill's exports between the rates.
pub spec fn Records.has_moved(self, bill: Bill, statement: Statement) -> Bool {
  @changes.any(change => statement.missed(change))
    and exports_as_reported(@without_forecast(), bill.meter, statement.issued) returns _
    and exports_as_reported(@without_forecast(), bill.meter, statement.issued)?.new_rate_wh
      != new_rate_wh_in(bill.shares)
}

pub proof fn story_is_by_date(records: Records) {
  claim records.story(none).changes == rulebook.by_date(records.changes)
}
