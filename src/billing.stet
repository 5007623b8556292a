// One period's bill: what the meter totals come to, and how much of that the bank pays.
import json { Json }
import time { Date }
import ./bank { Bank, Credit }
import ./exports { ByRate }
import ./units { Amount, Money, Price, WattHours }

// The prices for periods that begin on or after `from`.
pub data Prices {
  from: Date,
  import_price: Price,
  old_rate: Price,
  new_rate: Price,
  fixed_charge: Amount = 0,  // For each period. Credits can't pay it.
}

// A billing period, with both of its days included.
pub data MeterTotal { from: Date, to: Date, imported_wh: WattHours, exported_wh: WattHours }
  where from <= to, "`to` is before `from`"

// What a period comes to before any credit is spent.
pub data Charges {
  exports: ByRate,
  energy_charge: Amount,
  fixed_charge: Amount,
  credit_earned: Amount,
  credit_expires: Date,
}

pub spec fn Charges.cents_good_on(self, day: Int) -> Int {
  if day <= time.epoch_day(@credit_expires) { @credit_earned.units } else { 0 }
}

pub data Figures {
  charges: Charges,
  credit_lapsed: Money,
  credit_used: Amount,
  amount_due: Money,
  balance: Money,  // The credit that's left after this bill.
}

// Whether the bill spends all the credit that it can, up to `limit`, and asks for the rest.
pub spec fn Figures.spends_up_to(self, limit: Amount) -> Bool {
  most = min(limit, @charges.energy_charge)
  @amount_due == @charges.fixed_charge + @charges.energy_charge - @credit_used
    and @credit_used <= most
    and (@credit_used == most or @balance == 0)
}

pub Prices is Json
pub MeterTotal is Json
pub Figures is Json

// Rounds to the nearest cent, and half a cent up.
pub spec fn cents_for(watt_hours: Int, price: Price) -> Int {
  (watt_hours * price.units + 5_000_000) / 10_000_000
}

fn cost(watt_hours: WattHours, price: Price) -> Amount {
  claim result.units == cents_for(watt_hours, price)

  // The price's units are millionths for 1,000 watt-hours, and 10,000 of them make a cent.
  cents = watt_hours.mul_div(price.units, 10_000_000, :half_up) else panic("a cost fits an Amount")
  Money.units(cents)
}

// Whether `expires` is the same day of the month as `earned`, so many months later. It's the
// month's last day if it has no such day, or if `earned` was a last day.
pub spec fn is_months_after(expires: Date, earned: Date, months: Int) -> Bool {
  last_day = expires.year_month().last_day().day
  day = if earned == earned.year_month().last_day() { last_day } else { min(earned.day, last_day) }
  expires.year * 12 + expires.month == earned.year * 12 + earned.month + months
    and expires.day == day
}

// Credit from the end of a month lasts to the end of a month, so that it reaches that month's bill.
// Returns none if that's past the year 9999.
pub fn expiry(earned: Date, credit_months: Size) -> Date? {
  claim (result is none) == (earned.year * 12 + earned.month + credit_months > 120_000)
  claim if result is some(expires) {
    is_months_after(expires, earned, credit_months) and earned <= expires
  }

  later = try earned.plus_months(credit_months)
  if earned == earned.year_month().last_day() { later.year_month().last_day() } else { later }
}

// The cents that exports earn. Each rate's credit is rounded by itself.
pub spec fn Prices.credit_for(self, old_rate_wh: Int, new_rate_wh: Int) -> Int {
  cents_for(old_rate_wh, @old_rate) + cents_for(new_rate_wh, @new_rate)
}

pub fn charges_for(
  prices: Prices,
  imported_wh: WattHours,
  exports: ByRate,
  credit_expires: Date,
) -> Charges {
  claim result.exports == exports and result.credit_expires == credit_expires
  claim result.fixed_charge == prices.fixed_charge
  claim result.energy_charge.units == cents_for(imported_wh, prices.import_price)
  claim result.credit_earned.units == prices.credit_for(exports.old_rate_wh, exports.new_rate_wh)

  Charges {
    exports,
    energy_charge: cost(imported_wh, prices.import_price),
    fixed_charge: prices.fixed_charge,
    credit_earned: cost(exports.old_rate_wh, prices.old_rate)
      + cost(exports.new_rate_wh, prices.new_rate),
    credit_expires,
  }
}

// Whether a bill with these figures takes the bank's credits from `before` to `after`.
pub spec fn is_settled(before: [Credit], after: [Credit], date: Date, figures: Figures) -> Bool {
  Figures { charges, credit_lapsed, credit_used, balance, .. } = figures
  carried = bank.cents_good_on(before, time.epoch_day(date))
  credit_lapsed.units == bank.cents_in(before) - carried
    and balance.units == carried + charges.credit_earned.units - credit_used.units
    and balance.units == bank.cents_in(after)
    and every day: Int {
      lasting =
        bank.cents_good_on(before, max(day, time.epoch_day(date))) + charges.cents_good_on(day)
      bank.cents_good_on(after, day) == min(lasting, balance.units)
    }
}

// Banks the credit of a period that ends on `date`, and spends up to `limit` on its energy charge.
pub fn settle(edit bank: Bank, date: Date, charges: Charges, limit: Amount) -> Figures {
  claim result.charges == charges and result.balance.units == bank.cents()
  claim result.spends_up_to(limit)

  // Each cent of credit is spent, lapsed or still there.
  claim (old bank).cents() + charges.credit_earned.units
    == result.credit_used.units + result.credit_lapsed.units + bank.cents()

  // No credit moves to another expiry date, and none outlives its own.
  claim is_settled(old bank.credits, bank.credits, date, result)

  credit_lapsed = bank.lapse(date)
  bank.deposit(Credit {
    earned: date,
    expires: charges.credit_expires,
    amount: charges.credit_earned,
  })

  credit_used: Amount = min(min(limit, charges.energy_charge), bank.balance())
  bank.spend(credit_used)
  Figures {
    charges,
    credit_lapsed,
    credit_used,
    amount_due: charges.fixed_charge + charges.energy_charge - credit_used,
    balance: bank.balance(),
  }
}
