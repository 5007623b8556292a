// What the claims on the bills and the banks mean. None of this is built.

part of accounts

pub spec fn credits_each_export_once(bill: Bill) -> Bool {
  by_rate = bill.figures.charges.exports
  bill.shares.sum(share => share.watt_hours) == bill.meter.exported_wh
    and by_rate.old_rate_wh + by_rate.new_rate_wh == bill.meter.exported_wh
}

pub spec fn is_apportioned(bill: Bill, story: Story) -> Bool {
  exports.are_fair(bill.shares, bill.meter.exported_wh, story.stakes(bill.meter))
    and credits_each_export_once(bill)
}

// Whether each bank is what its bills leave of the opening credits. `settled` is those of the bills
// that have statements.
pub spec fn are_left_by(
  credits: Credits,
  bills: [Bill],
  settled: [Bill],
  records: Records,
) -> Bool {
  book = passbook_of(records.opening_credits, bills)
  today = time.epoch_day(records.today)
  passbook_as_issued(records.opening_credits, settled).leaves(credits.as_issued)
    and passbook_of(records.opening_credits, settled).leaves(credits.revised)
    and book.adds_up()
    and credits.lapsed_since_last_period.units == book.balance() - book.good_on(today)
    and bank.cents_in(credits.today) == book.good_on(today)
    and every day: Int {
      bank.cents_good_on(credits.today, day) == book.good_on(max(day, today))
    }
}

// A period with no statement is billed by the rules. One that has a statement is repriced just when
// late reporting moved its exports, and it has the wrong watt-hours.
pub spec fn is_charged(bill: Bill, records: Records) -> Bool {
  Bill { meter, shares, figures, .. } = bill
  if meter.to > records.today { return false }

  rules = records.rules
  charges = figures.charges
  statement = periods.statement_for(meter, records.statements)
    else return bill.rebilling is none
      and rules.charges(meter, shares, charges)
      and figures.spends_up_to(charges.energy_charge)

  rebilling = bill.rebilling else return false
  is_repriced =
    statement.new_rate_wh != new_rate_wh_in(shares) and records.has_moved(bill, statement)
  rebilling.leads_to(figures, statement)
    and (rebilling.status == :repriced) == is_repriced
    and (not is_repriced or rules.credits(meter, shares, charges))
    and charges.credit_earned.units + rebilling.unexplained_credit.units
      == rules.credit_for(meter, new_rate_wh_in(shares))
    and (statement.credit_expires is not none
      or billing.is_months_after(charges.credit_expires, meter.to, rules.credit_months))
}

// Whether each statement before the first repriced one is just as it was issued.
pub spec fn stand_until_repriced(bills: [Bill]) -> Bool {
  every i, bill in bills {
    if bill.rebilling is some(rebilling) and every j in 0..=i { not bills[j].is_repriced() } {
      bill.figures == rebilling.as_issued
    }
  }
}
