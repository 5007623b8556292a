// Banked credits. Only this module can change them, and it never moves an expiry date.
import json { Json }
import time { Date }
import ./units { Amount, Money }

pub data Credit {
  earned: Date? = none,  // The last day of the period that earned it, if that's known.
  expires: Date,         // The last day that it can be spent.
  amount: Amount,
}

pub Credit is Json

pub type Bank { pub readonly credits: List<Credit> }
  claim every j in 0..@credits.size {
    every i in 0..j { @credits[i].expires <= @credits[j].expires }
  }

pub fn Bank.new(credits: [Credit]) -> Bank {
  claim result.cents() == cents_in(credits)
  claim every day: Int {
    cents_good_on(result.credits, day) == cents_good_on(credits, day)
  }

  var bank = Bank { credits: [] }
  for credit in credits { bank.deposit(credit) }
  bank
}

pub fn Bank.balance(self) -> Money { @credits.sum(credit => credit.amount) }

pub spec fn Bank.cents(self) -> Int { cents_in(@credits) }

pub spec fn cents_in(credits: [Credit]) -> Int { credits.sum(credit => credit.amount.units) }

// The cents that can still be spent on a day, which is counted as by `time.epoch_day`.
pub spec fn cents_good_on(credits: [Credit], day: Int) -> Int {
  credits.sum(credit => if day <= time.epoch_day(credit.expires) { credit.amount.units } else { 0 })
}

pub fn Bank.deposit(edit self, credit: Credit) {
  claim @cents() == (old self).cents() + credit.amount.units
  claim every day: Int {
    cents_good_on(@credits, day) == cents_good_on(old @credits, day) + cents_good_on([credit], day)
  }

  if credit.amount == 0 { return }
  at = @credits.find_where(each => each.expires > credit.expires) else @credits.size
  @credits.insert(at, credit)
}

// Removes the credits that can no longer be spent on this date, and returns what they came to.
pub fn Bank.lapse(edit self, date: Date) -> Money {
  claim @cents() == (old self).cents() - result.units
  claim @cents() == cents_good_on(old @credits, time.epoch_day(date))
  claim every day: Int {
    cents_good_on(@credits, day) == cents_good_on(old @credits, max(day, time.epoch_day(date)))
  }

  before = @balance()
  @credits.retain(credit => credit.expires >= date)
  before - @balance()
}

// Spends the credits that expire soonest, so that as little as possible lapses.
pub fn Bank.spend(edit self, amount: Amount) {
  require amount <= @balance()

  claim @cents() == (old self).cents() - amount.units

  // Credit that lasts longer is touched only once the rest is gone.
  claim every day: Int {
    cents_good_on(@credits, day) == min(cents_good_on(old @credits, day), @cents())
  }

  var owed: Money = amount
  while owed > 0 {
    invariant 0 <= owed and @cents() == (old self).cents() - amount.units + owed.units

    // So far, only the credit that expires soonest has gone.
    invariant every day: Int {
      cents_good_on(@credits, day) == min(cents_good_on(old @credits, day), @cents())
    }

    prove every day: Int {
      day > time.epoch_day(@credits[0].expires) or cents_good_on(@credits, day) == @cents()
    }

    if @credits[0].amount > owed {
      @credits[0].amount -= owed
      return
    }

    owed -= @credits.remove(0).amount
  }
}
