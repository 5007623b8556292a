import ./samples { day }

fn bank_of(credits: [(Str, Amount)]) -> Bank {
  Bank.new(credits.map(((expires, amount)) => Credit { expires: day(expires), amount }))
}

fn Bank.listing(self) -> Text {
  @credits.map(credit => "{credit.amount} to {credit.expires}").join(", ")
}

test "the credit that expires soonest is spent first, whenever it was deposited" {
  var bank = bank_of([("2026-03-31", 30), ("2026-01-31", 10), ("2026-02-28", 20)])
  bank.spend(15)
  expect bank.listing() == "15.00 to 2026-02-28, 30.00 to 2026-03-31"
  bank.spend(45)
  expect bank.listing() == ""
}

test "a credit lasts through its expiry date" {
  var bank = bank_of([("2026-01-31", 10), ("2026-01-31", 5), ("2026-02-28", 20)])
  expect bank.lapse(day("2026-01-31")) == 0
  expect bank.lapse(day("2026-02-01")) == 15
  expect bank.listing() == "20.00 to 2026-02-28"
}

test "an empty credit isn't kept" { expect bank_of([("2026-01-31", 0)]).listing() == "" }
