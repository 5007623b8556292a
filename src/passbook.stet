// What a run of bills leaves in the bank, said plainly for claims to use. None of it is built. Days
// are counted as by `time.epoch_day`.
import time { Date }
import ./bank { Credit }
import ./billing { Figures }
import ./report { Bill }

// A bill, with the last day of its period.
pub spec data Entry { date: Date, figures: Figures }
pub spec data Passbook { opening: List<Credit>, entries: List<Entry> }

pub spec fn passbook_of(opening: [Credit], bills: [Bill]) -> Passbook {
  entries = bills.map(bill => Entry { date: bill.meter.to, figures: bill.figures })
  Passbook { opening, entries }
}

pub spec fn passbook_as_issued(opening: [Credit], bills: [Bill]) -> Passbook {
  entries = bills.map(bill => Entry {
    date: bill.meter.to,
    figures: bill.rebilling?.as_issued else bill.figures,
  })

  Passbook { opening, entries }
}

pub spec fn Passbook.earlier(self) -> Passbook {
  Passbook { ..self, entries: @entries[..max(@entries.size - 1, 0)] }
}

pub spec fn Passbook.balance(self) -> Int {
  last = @entries.last() else return bank.cents_in(@opening)
  last.figures.balance.units
}

// The cents of the balance that can still be spent on a day. Spending takes what expires soonest,
// so it only touches these once the rest is gone.
pub spec fn Passbook.good_on(self, day: Int) -> Int {
  decreases @entries.size

  Entry { date, figures } = @entries.last() else return bank.cents_good_on(@opening, day)
  carried = @earlier().good_on(max(day, time.epoch_day(date)))
  min(carried + figures.charges.cents_good_on(day), figures.balance.units)
}

// Whether each bill lapses just the credit that has expired, spends no more than there is, and
// carries over the rest.
pub spec fn Passbook.adds_up(self) -> Bool {
  decreases @entries.size

  Entry { date, figures } = @entries.last() else return true
  carried = @earlier().good_on(time.epoch_day(date))
  @earlier().adds_up()
    and figures.balance >= 0
    and figures.credit_lapsed.units == @earlier().balance() - carried
    and figures.balance.units
      == carried + figures.charges.credit_earned.units - figures.credit_used.units
}

// Whether these credits are what's left, date for date.
pub spec fn Passbook.leaves(self, credits: [Credit]) -> Bool {
  @adds_up()
    and bank.cents_in(credits) == @balance()
    and every day: Int { bank.cents_good_on(credits, day) == @good_on(day) }
}

pub proof fn enter(book: Passbook, entry: Entry, before: [Credit], after: [Credit]) {
  require book.leaves(before) and billing.is_settled(before, after, entry.date, entry.figures)

  spec next = Passbook { ..book, entries: book.entries + [entry] }
  claim next.leaves(after)

  prove next.earlier() == book
  time.epoch_day_round_trip(entry.date)
}

// One more bill takes the passbook from the credits `before` it to those `after`.
pub proof fn enters(
  opening: [Credit],
  bills: [Bill],
  bill: Bill,
  before: [Credit],
  after: [Credit],
) {
  require passbook_of(opening, bills).leaves(before)
  require billing.is_settled(before, after, bill.meter.to, bill.figures)

  claim passbook_of(opening, bills + [bill]).leaves(after)

  entry = Entry { date: bill.meter.to, figures: bill.figures }
  enter(passbook_of(opening, bills), entry, before, after)
}
