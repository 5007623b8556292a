// The whole report on the samples, and the records that are refused.
import ./bank { Credit }
import ./refusals { Problem }
import ./samples { barn_with, change_on, day, late_garage, swap_panels, without_bills }

// The figures here were worked out by hand.
test "a small addition that was reported late, and took the total over the allowance" {
  report = assess(late_garage())
  expect report.decisions.map(each => each.reason)
    == [:within_allowance, :like_for_like, :split_off, :battery_exempt]
  expect report.old_terms == Standing {
    end: day("2038-05-01"),
    original_watts: 5000,
    allowance_watts: 1000,
    added_watts: 1400,
  }

  // In May the garage has 800 W for 15 days, against 5,600 W for 31. After that it has an eighth.
  expect report.bills.map(bill => bill.figures.charges.exports.new_rate_wh)
    == [0, 30_000, 60_000, 50_000, 55_000]
  expect report.bills.map(bill => bill.rebilling?.status.name else "open")
    == ["stands", "repriced", "repriced", "repriced", "open"]

  // 140 kWh lost 25 cents each. The bank had 3.20 of that, and July's bill bears the rest.
  expect report.owed == 31.80
  expect report.credits.as_issued.map(credit => credit.amount) == [3.20]
  expect report.credits.revised.is_empty()
  expect report.credits.today
    == [Credit { earned: day("2026-08-31"), expires: day("2027-08-31"), amount: 28.25 }]
}

test "before the garage, 400 W were left" {
  records = Records { ..without_bills(late_garage()), today: day("2026-05-16") }
  expect assess(records).largest_addition == LargestAddition {
    panels: :up_to(400),
    exporting_battery: :any_size,
    backup_battery: :any_size,
  }
}

test "ending the old terms leaves banked credit as it was" {
  var records = late_garage()
  records.changes[2].date = day("2026-09-01")
  records.rules.expansion.over_allowance = :end
  report = assess(records)
  expect report.old_terms.end == day("2026-09-01") and report.owed == 0

  _ = records.changes.remove(2)
  expect report.credits == assess(records).credits
}

test "terms that began on 29 February end on the 28th, unless that year has a 29th" {
  (years, end) = each((10, "2030-02-28"), (12, "2032-02-29"))
  var records = barn_with([])
  records.system.connected = day("2020-02-29")
  records.rules.old_terms_years = years
  expect assess(records).old_terms.end == day(end)
}

test "a swap that's entered as two repairs ends the terms if the new panels are listed first" {
  var records = barn_with([
    change_on("2026-06-01", swap_panels("south", 5000, 0)),
    change_on("2026-06-01", swap_panels("south", 0, 5000)),
  ])

  records.rules.expansion.over_allowance = :end
  expect assess(records).decisions.map(each => each.verdict) == [:keeps, :keeps]
  records.changes.reverse()
  expect assess(records).decisions.map(each => each.verdict) == [:ends, :already_ended]
}

test "credit that has run out by today isn't shown as banked" {
  credits = assess(Records { ..late_garage(), today: day("2027-09-01") }).credits
  expect credits.today.is_empty() and credits.lapsed_since_last_period == 28.25
}

test "records that can't be right are refused" {
  expect assess(Records {
    ..late_garage(),
    today: day("2018-04-30"),
  }) fails Problem.not_connected_yet

  expect assess(Records { ..late_garage(), opening_credits: [] }) fails Problem.in_statement(
    :overdrawn(day("2026-07-31"))
  )

  counted_twice = Credit { earned: day("2026-04-30"), expires: day("2027-04-30"), amount: 15 }
  expect assess(Records {
    ..late_garage(),
    opening_credits: [counted_twice],
  }) fails Problem.not_an_opening_credit(day("2026-04-30"))

  var unplugged = Records { ..late_garage(), changes: [] }
  unplugged.system.connected = day("2026-05-01")
  expect assess(unplugged) fails Problem.exports_from_nothing(day("2026-04-30"))
}

test "terms and credits have to end within the calendar" {
  var long_terms = late_garage(), long_credits = late_garage()
  long_terms.rules.old_terms_years = each(8000, 1 << 56)
  long_credits.rules.credit_months = each(96_000, 1 << 56)
  expect assess(long_terms) fails Problem.past_the_calendar
  expect assess(long_credits) fails Problem.past_the_calendar
}
