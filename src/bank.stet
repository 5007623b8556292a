// Banked credits. Only this module can change them, and it never moves an expiry date.
import json { Json }
import time { Date }
import ./units { Amount, Money }

pub data Credit {
  earned: Date? = none,  // The last day of the period that earned it, if that's known.
  expires: Date,         // The last day that it can be spent.
  amount: Amount,
}

pub Credit is Json

pub type Bank { pub readonly credits: List<Credit> }
  claim every j in 0..@credits.size {
    every i in 0..j { @credits[i].expires <= @credits[j].expires }
  }

pub fn Bank.new() -> Bank { Bank { credits: [] } }

pub fn Bank.balance(self) -> Money { @credits.sum(credit => credit.amount) }

pub spec fn Bank.cents_expiring_on(self, day: Date) -> Int {
  @credits.sum(credit => if credit.expires == day { credit.amount.units } else { 0 })
}

pub spec fn Bank.cents(self) -> Int { @credits.sum(credit => credit.amount.units) }

pub fn Bank.deposit(edit self, credit: Credit) {
  claim @cents() == (old self).cents() + credit.amount.units
  claim every day: Date {
    @cents_expiring_on(day)
      == (old self).cents_expiring_on(day)
        + if day == credit.expires { credit.amount.units } else { 0 }
  }

  if credit.amount == 0 { return }
  at = @credits.find_where(each => each.expires > credit.expires) else @credits.size
  @credits.insert(at, credit)
}

// Removes the credits that can no longer be spent on this date, and returns what they came to.
pub fn Bank.lapse(edit self, date: Date) -> Money {
  claim @cents() == (old self).cents() - result.units
  claim every day: Date {
    @cents_expiring_on(day) == if day < date { 0 } else { (old self).cents_expiring_on(day) }
  }

  before = @balance()
  @credits.retain(credit => credit.expires >= date)
  before - @balance()
}

// Spends the credits that expire soonest, so that as little as possible lapses.
pub fn Bank.spend(edit self, amount: Amount) {
  require amount <= @balance()

  claim @cents() == (old self).cents() - amount.units
  claim every day: Date { @cents_expiring_on(day) <= (old self).cents_expiring_on(day) }

  var owed: Money = amount
  while owed > 0 {
    invariant 0 <= owed and @cents() == (old self).cents() - amount.units + owed.units
    invariant every day: Date { @cents_expiring_on(day) <= (old self).cents_expiring_on(day) }

    if @credits[0].amount > owed {
      @credits[0].amount -= owed
      return
    }

    owed -= @credits.remove(0).amount
  }
}
