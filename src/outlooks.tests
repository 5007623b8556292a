// The figures here are the owner's, or were worked out by hand.
import ./billing { Prices }
import ./estimate { TypicalMonth }
import ./report { Report }
import ./roof { Work }
import ./samples {
  add_panels, barn, day, late_garage, month, steady_forecast, swap_panels, with_forecast,
}
import ./solar
import ./units { Amount }

fn costing(cost: Amount, date: Str, work: Work) -> Change { Change { date: day(date), work, cost } }

fn outlooks_of(records: Records) -> Outlooks {
  solar.assess(records).forecast else panic("the records ask for a forecast")
}

fn Outlook.dues(self) -> List<Money> { @bills.map(bill => bill.figures.amount_due) }

fn Outlook.totals(self) -> Text { "billed {@billed}, cost {@cost}, {@worth()}" }

fn Outlook.worth(self) -> Text {
  "saves {@saving}, pays back {@pays_back.map(date => "{date}") else "never"}"
}

fn Outlook.credit(self) -> Text {
  "billed {@billed}, lapsed {@credit_lapsed}, left {@credit_left}"
}

fn expect_every_month(outlook: Outlook, exported_wh: Int, new_rate_wh: Int, due: Money) {
  months = day("2026-10-01").year_month().through(day("2027-09-01").year_month())
  expect outlook.bills.map(bill => bill.meter)
    == months.map(each => month("{each}", 500_000, exported_wh))
  expect outlook.bills.all(bill => bill.figures.charges.exports.new_rate_wh == new_rate_wh)
  expect outlook.dues() == List.filled(12, due)
}

test "a year with the barn" {
  Outlooks { as_is, planned, trimmed } = outlooks_of(with_forecast(barn()))
  expect as_is.plans.is_empty() and planned.plans == barn().changes
  expect_every_month(as_is, 300_000, 0, 70)
  expect_every_month(planned, 600_000, 225_000, 36.25)
  expect as_is.totals() == "billed 840.00, cost 0.00, saves 0.00, pays back never"
  expect planned.totals() == "billed 435.00, cost 6000.00, saves -5595.00, pays back never"

  expect trimmed.plans == [costing(2000, "2026-10-01", add_panels("barn", 1000))]
  expect_every_month(trimmed, 400_000, 0, 40)
  expect trimmed.totals() == "billed 480.00, cost 2000.00, saves -1640.00, pays back never"
}

test "twenty years with the barn" {
  split = outlooks_of(with_forecast(barn(), months: 240))
  expect split.planned.worth() == "saves 206.25, pays back 2045-08-31"
  expect split.trimmed.worth() == "saves 2675.00, pays back 2032-04-30"

  var records = with_forecast(barn(), months: 240)
  records.rules.expansion.over_allowance = :end
  ended = outlooks_of(records)
  expect ended.planned.old_terms_end == day("2026-10-01")
  expect ended.planned.dues() == List.filled(240, Money.units(13_000))
  expect ended.planned.worth() == "saves -12825.00, pays back never"
  expect ended.as_is == split.as_is and ended.trimmed == split.trimmed
  expect solar.assess(records).old_terms.end == day("2038-05-01")
}

test "a plan, the end of the terms and new prices, each in the middle of a month" {
  var records = with_forecast(barn(), months: 3)
  records.changes[0].date = day("2026-11-16")
  records.system.connected = day("2006-12-11")
  dearer = Prices { ..records.rules.prices[0], from: day("2026-11-20"), import_price: 0.40 }
  records.rules.prices.push(dearer)

  Outlooks { as_is, planned, trimmed } = outlooks_of(records)
  expect as_is.dues() == [70, 70, 170.81]
  expect planned.dues() == [70, 50.96, 149.76]
  expect trimmed.dues() == [70, 55, 157.74]

  november = planned.bills[1]
  expect november.meter.exported_wh == 450_000
  expect november.shares.map(share => "{share.equipment} {share.rate.name} {share.watt_hours}")
    == ["south old_rate 346154", "barn new_rate 103846"]
}

// October spends today's credit, and the other eleven bills are alike.
fn after_october(due: Money) -> List<Money> { [Money.units(1350)] + List.filled(11, due) }

test "the forecast starts from today's credit, and leaves the rest of the report alone" {
  Outlooks { as_is, planned, trimmed } = outlooks_of(with_forecast(late_garage()))
  for outlook in [as_is, planned, trimmed] {
    expect outlook.dues() == after_october(41.75) and outlook.billed == 472.75
  }

  report = solar.assess(with_forecast(late_garage()))
  expect report.owed == 31.80
  expect solar.assess(late_garage()) == Report { ..report, forecast: none }
}

test "a battery that ends the terms, or takes a share at the new rate" {
  var ending = with_forecast(late_garage()), counted = with_forecast(late_garage())
  ending.rules.expansion.batteries = :end
  ending.changes[3].cost = 9000
  counted.rules.expansion.batteries = :counted
  counted.rules.expansion.max_system_watts = 20_000

  expect outlooks_of(ending).planned.dues() == after_october(138)
  expect outlooks_of(ending).planned.saving == -10_058.75
  expect outlooks_of(counted).planned.dues() == after_october(83.97)
  for records in [ending, counted] {
    trimmed = outlooks_of(records).trimmed
    expect trimmed.plans.is_empty() and trimmed.saving == 0
  }
}

test "summer's credit lapses or is left over, and isn't counted as money" {
  typical_year = List.filled_by(12, i => TypicalMonth {
    wh_per_kw: if 3 <= i <= 8 { 160_000 } else { 30_000 },
    day_wh: 200_000,
    night_wh: 500_000,
  })

  var records = Records { ..barn(), forecast: Forecast { months: 12, typical_year } }
  records.rules.credit_months = 1
  Outlooks { as_is, planned, trimmed } = outlooks_of(records)
  expect as_is.bills[0].meter == month("2026-10", 550_000, 0)
  expect as_is.credit() == "billed 1110.00, lapsed 0.00, left 180.00"
  expect planned.credit() == "billed 970.50, lapsed 141.00, left 295.50"
  expect trimmed.credit() == "billed 1056.00, lapsed 162.00, left 306.00"
  expect planned.saving == -5860.50
}

test "the days before the first month aren't billed, though credit expires in them" {
  var records = with_forecast(barn(), months: 1)
  records.opening_credits = [
    Credit { expires: day("2026-09-14"), amount: 1 },
    Credit { expires: day("2026-09-20"), amount: 2 },
    Credit { expires: day("2026-10-31"), amount: 4 },
  ]

  expect outlooks_of(records).as_is.credit() == "billed 66.00, lapsed 2.00, left 0.00"
}

test "each plan is judged after the earlier ones were trimmed" {
  var records = with_forecast(barn())
  records.rules.expansion.over_allowance = :end
  records.changes = [
    costing(1200, "2026-10-01", add_panels("porch", 600)),
    costing(2000, "2026-11-01", add_panels("barn", 900)),
    costing(100, "2026-12-01", swap_panels("barn", 900, 900)),
    costing(300, "2027-01-01", add_panels("shed", 100)),
    costing(1000, "2027-02-01", swap_panels("south", 500, 800)),
    costing(9000, "2038-05-01", add_panels("field", 9000)),
  ]

  Outlooks { planned, trimmed, .. } = outlooks_of(records)
  expect planned.old_terms_end == day("2026-11-01")
  expect planned.billed == 1548 and planned.cost == 4600
  expect trimmed.old_terms_end == day("2038-05-01")
  expect trimmed.billed == 492 and trimmed.cost == 2713.89
  expect trimmed.plans == [
    records.changes[0],
    costing(888.89, "2026-11-01", add_panels("barn", 400)),
    costing(625, "2027-02-01", swap_panels("south", 500, 500)),
    records.changes[5],
  ]
}

test "it pays back once the saving is above 0 and stays there" {
  var records = Records {
    ..with_forecast(barn()),
    changes: [costing(60, "2026-09-20", add_panels("shed", 1000))],
  }

  expect outlooks_of(records).planned.worth() == "saves 300.00, pays back 2026-12-31"

  records.changes.push(costing(200, "2027-03-01", swap_panels("south", 500, 500)))
  expect outlooks_of(records).planned.worth() == "saves 100.00, pays back 2027-06-30"

  records.changes[1].cost = 300
  expect outlooks_of(records).planned.worth() == "saves 0.00, pays back never"
}

test "panels that are down make nothing, and the cost of a past change doesn't count" {
  changes = [
    costing(500, each("2026-09-01", "2026-09-15"), swap_panels("south", 5000, 0)),
    costing(0, "2026-11-01", swap_panels("south", 0, 5000)),
  ]

  Outlooks { as_is, planned, trimmed } =
    outlooks_of(Records { ..with_forecast(barn(), months: 2), changes })
  expect as_is.bills.all(bill => bill.meter.imported_wh == 700_000) and as_is.dues() == [220, 220]
  expect planned.dues() == [220, 70]
  expect planned.totals() == "billed 290.00, cost 0.00, saves 150.00, pays back 2026-11-30"
  expect trimmed == planned
}

test "a plan after the last day costs nothing yet, but can end the terms" {
  var records = with_forecast(barn(), months: 1)
  records.rules.expansion.over_allowance = :end
  records.changes[0].date = day("2026-10-31")
  expect outlooks_of(records).planned.cost == 6000

  records.changes[0].date = day("2026-11-01")
  planned = outlooks_of(records).planned
  expect planned.cost == 0 and planned.plans == records.changes
  expect planned.old_terms_end == day("2026-11-01")
}

test "a forecast needs prices from its first day, and credit that ends within the calendar" {
  var records = with_forecast(barn())
  records.rules.prices[0].from = day("2026-10-01")
  expect outlooks_of(records).as_is.billed == 840
  records.rules.prices[0].from = day("2026-10-02")
  expect solar.assess(records) fails Problem.in_periods(:no_prices(day("2026-10-01")))

  expect solar.assess(Records {
    ..with_forecast(barn()),
    today: day("9998-06-01"),
  }) fails Problem.past_the_calendar
}

test "a forecast is refused if just the plans take it over a gigawatt-hour" {
  var forecast = steady_forecast(12)
  forecast.typical_year[9].wh_per_kw = 150_000_000
  expect outlooks_of(Records { ..barn(), forecast, changes: [] }).as_is.bills[0].meter.exported_wh
    == 749_800_000
  expect solar.assess(Records { ..barn(), forecast }) fails Problem.in_forecast(
    :exports_too_much(day("2026-10-31"))
  )
}

test "a planned repair that would end the terms is trimmed to a close match" {
  var records = with_forecast(barn())
  records.changes = [costing(1000, "2026-10-01", swap_panels("south", 500, 800))]
  records.rules.expansion.max_system_watts = 5000
  records.rules.expansion.repair_tolerance_watts = 20

  Outlooks { as_is, planned, trimmed } = outlooks_of(records)
  expect planned.old_terms_end == day("2026-10-01")
  expect trimmed.plans == [costing(650, "2026-10-01", swap_panels("south", 500, 520))]
  expect trimmed.old_terms_end == day("2038-05-01")
  expect_every_month(as_is, 300_000, 0, 70)
  expect_every_month(planned, 330_000, 330_000, 143.50)
  expect_every_month(trimmed, 302_000, 0, 69.40)
}
