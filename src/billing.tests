import ./samples { day, usual_prices }

fn charges_of(imported_wh: WattHours, old_rate_wh: WattHours, new_rate_wh: WattHours) -> Charges {
  charges_for(usual_prices(), imported_wh, ByRate { old_rate_wh, new_rate_wh }, day("2026-06-30"))
}

test "each rate pays for its own watt-hours" {
  charges = charges_of(100_000, 200_000, 300_000)
  expect charges.energy_charge == 30 and charges.credit_earned == 75
}

test "half a cent rounds up" {
  expect cost(99, 0.05) == 0
  expect cost(100, 0.05) == 0.01
  expect cost(1_000_000_000, 10_000) == 10_000_000_000
}

test "credit from the end of a month lasts to the end of a month" {
  expect expiry(day("2025-06-14"), 12) == day("2026-06-14")
  expect expiry(day("2025-04-30"), 1) == day("2025-05-31")
  expect expiry(day("2027-02-28"), 12) == day("2028-02-29")
  expect expiry(day("2025-01-30"), 1) == day("2025-02-28")
  expect expiry(day("2025-01-30"), 0) == day("2025-01-30")
  expect expiry(day("9999-01-31"), 12) is none
}

test "credit pays the energy charge but not the fixed charge, and the rest is banked" {
  var bank = Bank.new([])
  figures = settle(edit bank, day("2025-06-30"), charges_of(100_000, 150_000, 0), limit: 1000)
  expect figures.credit_used == 30 and figures.amount_due == 10 and figures.balance == 15
  expect bank.credits
    == [Credit { earned: day("2025-06-30"), expires: day("2026-06-30"), amount: 15 }]
}

test "credit that expires during a period can't pay for it" {
  var bank = Bank.new([])
  bank.deposit(Credit { expires: day("2025-06-29"), amount: 7 })
  bank.deposit(Credit { expires: day("2025-06-30"), amount: 5 })
  figures = settle(edit bank, day("2025-06-30"), charges_of(100_000, 0, 0), limit: 1000)
  expect figures.credit_lapsed == 7 and figures.credit_used == 5 and figures.amount_due == 35
}
