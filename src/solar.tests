import ./roof { Equipment }
import ./samples {
  add_panels, change_on, day, late_garage, month, swap_panels, with_statement, without_bills,
}

// The figures here were worked out by hand.
test "a small addition that was reported late, and took the total over the allowance" {
  report = assess(late_garage())
  expect report.decisions.map(each => each.reason)
    == [:within_allowance, :like_for_like, :split_off, :battery_exempt]
  expect report.old_terms == Standing {
    end: day("2038-05-01"),
    original_watts: 5000,
    allowance_watts: 1000,
    added_watts: 1400,
  }

  // In May the garage has 800 W for 15 days, against 5,600 W for 31. After that it has an eighth.
  expect report.bills.map(bill => bill.figures.charges.exports.new_rate_wh)
    == [0, 30_000, 60_000, 50_000, 55_000]
  expect report.bills.map(bill => bill.rebilling?.status.name else "open")
    == ["stands", "repriced", "repriced", "repriced", "open"]

  // 140 kWh lost 25 cents each. The bank had 3.20 of that, and July's bill bears the rest.
  expect report.owed == 31.80
  expect report.credits.as_issued.map(credit => credit.amount) == [3.20]
  expect report.credits.revised.is_empty()
  expect report.credits.today
    == [Credit { earned: day("2026-08-31"), expires: day("2027-08-31"), amount: 28.25 }]
}

test "before the garage, 400 W were left" {
  records = Records { ..without_bills(late_garage()), today: day("2026-05-16") }
  expect assess(records).largest_addition == LargestAddition {
    panels: :up_to(400),
    exporting_battery: :any_size,
    backup_battery: :any_size,
  }
}

test "ending the old terms leaves banked credit as it was" {
  var records = late_garage()
  records.changes[2].date = day("2026-09-01")
  records.rules.expansion.over_allowance = :end
  report = assess(records)
  expect report.old_terms.end == day("2026-09-01") and report.owed == 0

  _ = records.changes.remove(2)
  expect report.credits == assess(records).credits
}

test "credit that has run out by today isn't shown as banked" {
  credits = assess(Records { ..late_garage(), today: day("2027-09-01") }).credits
  expect credits.today.is_empty() and credits.lapsed_since_last_period == 28.25
}

test "records that can't be right are refused" {
  expect assess(Records {
    ..late_garage(),
    today: day("2018-04-30"),
  }) fails Problem.not_connected_yet

  expect assess(Records { ..late_garage(), opening_credits: [] }) fails Problem.in_statement(
    :overdrawn(day("2026-07-31"))
  )

  counted_twice = Credit { earned: day("2026-04-30"), expires: day("2027-04-30"), amount: 15 }
  expect assess(Records {
    ..late_garage(),
    opening_credits: [counted_twice],
  }) fails Problem.not_an_opening_credit(day("2026-04-30"))

  var unplugged = Records { ..late_garage(), changes: [] }
  unplugged.system.connected = day("2026-05-01")
  expect assess(unplugged) fails Problem.exports_from_nothing(day("2026-04-30"))
}

test "terms and credits have to end within the calendar" {
  var long_terms = late_garage(), long_credits = late_garage()
  long_terms.rules.old_terms_years = each(8000, 1 << 56)
  long_credits.rules.credit_months = each(96_000, 1 << 56)
  expect assess(long_terms) fails Problem.past_the_calendar
  expect assess(long_credits) fails Problem.past_the_calendar
}

fn reported_at_once(change: Change) -> Change { Change { ..change, reported: change.date } }

fn backup_battery(name: Str) -> Equipment { Equipment { name, kind: :backup_battery, watts: 5000 } }

// What became of each statement: its status, its credit, and the rules' credit if that's to query.
fn outcomes(report: Report) -> List<Text> {
  report.bills.filter_map(bill => {
    rebilling = try bill.rebilling
    credit = bill.figures.charges.credit_earned
    gap = rebilling.unexplained_credit
    "{rebilling.status.name} {credit}" + if gap == 0 { "" } else { ", query {credit + gap}" }
  })
}

fn late_work(bill: Bill) -> List<Text> {
  rebilling = bill.rebilling else return []
  rebilling.late_changes.map(change => "{change.work.name()} {change.date}")
}

// The old terms are over from May, but the statements still credit the old rate.
fn expect_slips_left_to_query(report: Report) {
  expect outcomes(report) == [
    "stands 105.00",
    "stands 139.20, query 23.20",
    "stands 144.00, query 24.00",
    "stands 120.00, query 20.00",
  ]

  expect report.owed == 0 and report.bills[4].figures.amount_due == 74.80
  expect report.bills.all(bill => late_work(bill).is_empty())
}

test "an unreported porch isn't blamed for the utility's slip" {
  var records = late_garage()
  records.system.connected = day("2006-05-01")
  porch = change_on("2023-04-10", add_panels("porch", 100))
  records.changes = [each(porch, reported_at_once(porch))]
  expect_slips_left_to_query(assess(records))
}

test "an unreported repair after the terms have ended reopens nothing" {
  var records = late_garage()
  records.rules.expansion.over_allowance = :end
  records.changes = [
    reported_at_once(change_on("2026-05-01", add_panels("garage", 2000))),
    change_on("2026-06-10", swap_panels("south", 250, 245)),
  ]

  expect_slips_left_to_query(assess(records))
}

test "statements that only leave out their new-rate watt-hours aren't rebilled" {
  var records = late_garage()
  records.system.connected = day("2005-05-01")
  records.opening_credits = []
  records.changes = [change_on("2026-01-10", add_panels("porch", 400))]
  credits: List<Money> = [17.50, 23.20, 24, 20]
  for i, credit in credits {
    records.statements[i] = Statement {
      ..records.statements[i],
      credit_earned: credit,
      credit_used: credit,
    }
  }

  report = assess(records)
  expect outcomes(report) == ["stands 17.50", "stands 23.20", "stands 24.00", "stands 20.00"]
  expect report.owed == 0
}

test "a late change reprices only the periods whose exports it moved" {
  var records = late_garage()
  records.system.connected = day("2006-07-01")
  report = assess(records)
  expect outcomes(report) == [
    "stands 105.00",
    "repriced 131.70",
    "repriced 129.00",
    "credit_adjusted 120.00, query 20.00",
  ]
  expect report.bills[3].figures.amount_due == 29.30 and report.owed == 19.30
}

fn expect_garage_repriced(report: Report) {
  expect outcomes(report)
    == ["stands 105.00", "repriced 131.70", "repriced 129.00", "repriced 107.50"]
  expect report.owed == 31.80
}

test "an unreported porch that puts a reported garage over the allowance" {
  var records = late_garage()
  records.changes[0].reported = none
  records.changes[2].reported = day("2026-05-17")
  report = assess(records)
  expect_garage_repriced(report)
  expect late_work(report.bills[3]) == ["porch 2023-04-10"]
}

test "a reported repair of an unreported garage is accepted" {
  var records = late_garage()
  records.changes.push(reported_at_once(change_on("2026-06-10", swap_panels("garage", 400, 400))))
  report = assess(records)
  expect_garage_repriced(report)
  expect late_work(report.bills[3]) == ["garage 2026-05-17"]
}

test "two unreported batteries, either of which would end the terms" {
  var records = late_garage()
  records.rules.expansion.batteries = :end
  records.changes = [
    change_on("2026-05-01", :add(backup_battery("wall"))),
    change_on("2026-05-20", :add(backup_battery("cellar"))),
  ]

  report = assess(records)
  expect outcomes(report) == ["stands 105.00", "repriced 23.20", "repriced 24.00", "repriced 20.00"]
  expect report.owed == 332.80 and late_work(report.bills[3]) == ["wall 2026-05-01"]
}

// The utility heard that south came down, but not that the garage had gone up.
test "exports from nothing that the utility knew of count as moved" {
  var records = late_garage()
  records.changes = [
    change_on("2026-03-01", add_panels("garage", 2000)),
    reported_at_once(change_on("2026-03-01", swap_panels("south", 5000, 0))),
  ]

  records.statements.truncate(2)
  records.statements[1].new_rate_wh = 464_000
  expect outcomes(assess(records)) == ["repriced 17.50", "stands 139.20, query 23.20"]
}

test "a reported repair that removes unreported watts counts as unreported" {
  var records = late_garage()
  records.changes = [
    change_on("2026-03-01", swap_panels("south", 0, 1000)),
    reported_at_once(change_on("2026-04-01", swap_panels("south", 6000, 7500))),
  ]

  // A fifth of the array is on the new rate.
  records.statements.truncate(1)
  expect outcomes(assess(records)) == ["repriced 87.50"]
}

test "each statement goes by what was reported before its own day of issue" {
  var records = late_garage()
  records.statements[1].issued = day("2026-08-21")
  records.statements[2].issued = day("2026-08-20")
  expect outcomes(assess(records))
    == ["stands 105.00", "stands 139.20, query 131.70", "repriced 129.00", "repriced 107.50"]
}

test "repricing corrects any other slip in the statement's credit" {
  var records = late_garage()
  records.statements[1].credit_earned = 150
  expect_garage_repriced(assess(records))
}

// The porch has the same rate as the rest of the roof on every day.
test "an unreported porch reopens nothing, whichever day of a period the terms run out" {
  var records = late_garage()
  records.system.connected = Date { year: 2006, month: 5, day: each(1..32) }
  records.changes = [change_on("2023-04-10", add_panels("porch", 100))]
  late = assess(records)
  expect late.owed == 0 and late.bills.all(bill => late_work(bill).is_empty())

  records.changes = [reported_at_once(records.changes[0])]
  expect late.bills == assess(records).bills
}

// The utility heard only of the second repair, so it saw the battery grow and ended the terms.
fn with_a_misjudged_battery() -> Records {
  var records = late_garage()
  records.rules.expansion.batteries = :end
  records.system.equipment = records.system.equipment + [backup_battery("wall")]
  records.changes = [
    change_on("2026-02-01", swap_panels("south", 500, 500)),
    change_on("2026-03-01", swap_panels("wall", 1000, 0)),
    reported_at_once(change_on("2026-04-01", swap_panels("wall", 0, 1000))),
  ]

  records.statements = [
    Statement {
      ..records.statements[0],
      new_rate_wh: 350_000,
      credit_earned: 17.50,
      credit_used: 37.50,
    },
  ]

  records
}

test "an unreported repair that takes no share of the exports can still move them" {
  report = assess(with_a_misjudged_battery())
  expect outcomes(report) == ["repriced 105.00"] and report.owed == -52.50
  expect late_work(report.bills[0]) == ["wall 2026-03-01"]
}

test "a harmless porch doesn't hide the repair that a statement was repriced for" {
  var records = with_a_misjudged_battery()
  records.changes.push(change_on("2025-01-01", add_panels("porch", 100)))
  expect late_work(assess(records).bills[0]) == ["porch 2025-01-01", "wall 2026-03-01"]
}

fn dates_of(found: UncheckedDays?) -> Text {
  days = found else return "none"
  "{days.first} to {days.last}"
}

fn unchecked_in(records: Records) -> Text { dates_of(assess(records).unchecked_days) }
fn later_unchecked_in(records: Records) -> Text { dates_of(assess(records).later_unchecked_days) }

test "the days from a late garage to the meter totals, or to its report, are unchecked" {
  var records = late_garage()
  records.changes[2].date = day("2024-05-17")
  expect unchecked_in(records) == "2024-05-17 to 2026-03-31" and assess(records).owed == 49.73

  records.changes[2].reported = day("2026-03-20")
  expect unchecked_in(records) == "2024-05-17 to 2026-03-19"
  expect assess(records).bills.all(bill => (bill.rebilling?.status else :stands) == :stands)
}

test "an unreported porch leaves days unchecked only once it puts the garage over" {
  var records = late_garage()
  records.changes[0].reported = none
  expect unchecked_in(records) == "none"

  records.changes[2].date = day("2024-05-17")
  records.changes[2].reported = day("2024-05-17")
  expect unchecked_in(records) == "2024-05-17 to 2026-03-31"
}

test "the unchecked days stop with the old terms" {
  var records = late_garage()
  records.system.connected = day("2005-05-01")
  records.changes[2].date = day("2024-05-17")
  expect unchecked_in(records) == "2024-05-17 to 2025-04-30"
}

test "with no meter totals, the unchecked days can run to today" {
  expect unchecked_in(late_garage()) == "none"

  var records = without_bills(late_garage())
  expect unchecked_in(records) == "2026-05-17 to 2026-08-19"
  records.changes[2].reported = none
  expect unchecked_in(records) == "2026-05-17 to 2026-09-15"
  records.today = day("2026-05-16")
  expect unchecked_in(records) == "none"
}

test "a day is unchecked if the utility knew of no counted watts, unless none ran" {
  var records = without_bills(late_garage())
  records.changes = [
    reported_at_once(change_on("2026-02-01", swap_panels("south", 5000, 0))),
    change_on("2026-03-01", swap_panels("south", 0, 5000)),
    change_on("2026-04-01", swap_panels("south", 5000, 0)),
  ]

  expect unchecked_in(records) == "2026-03-01 to 2026-03-31"

  // An exempt battery has no counted watts.
  wall = Equipment { name: "wall", kind: :exporting_battery, watts: 5000 }
  records.system.equipment = records.system.equipment + [wall]
  expect unchecked_in(records) == "2026-03-01 to 2026-03-31"
}

test "unchecked days at both ends of the calendar" {
  var records = Records { ..without_bills(late_garage()), today: day("9999-12-31") }
  records.rules.old_terms_years = 9999
  records.system.connected = day("0000-01-01")
  records.changes = [change_on("0000-01-01", add_panels("garage", 2000))]
  expect unchecked_in(records) == "0000-01-01 to 9998-12-31"

  records.rules.prices[0].from = day("0000-01-01")
  expect unchecked_in(Records { ..records, meter_totals: [month("0000-01")] }) == "none"

  records.changes = [
    reported_at_once(change_on("9999-12-30", swap_panels("south", 5000, 0))),
    change_on("9999-12-31", add_panels("garage", 2000)),
  ]

  expect unchecked_in(records) == "9999-12-31 to 9999-12-31"
  records.changes[1].reported = records.today
  expect unchecked_in(records) == "none"
}

fn with_only_april() -> Records {
  var records = late_garage()
  records.meter_totals.truncate(1)
  records.statements.truncate(1)
  records
}

test "the days from a late garage to its report are unchecked, if the bills stop before them" {
  var records = with_only_april()
  expect later_unchecked_in(records) == "2026-05-17 to 2026-08-19"
  expect unchecked_in(records) == "none"

  report = assess(records)
  expect report.owed == 0 and report.credits.today.map(credit => credit.amount) == [35.00]
  expect report.unmetered_from == day("2026-05-01")

  records.changes[2].work = add_panels("garage", 400)
  expect later_unchecked_in(records) == "none"
}

test "the later unchecked days begin after the last statement, in whatever order they're listed" {
  var records = late_garage()
  expect later_unchecked_in(records) == "none"
  records.statements = [records.statements[1], records.statements[0]]
  records.meter_totals.reverse()
  expect later_unchecked_in(records) == "2026-06-01 to 2026-07-31"
  records.statements = []
  expect later_unchecked_in(records) == "2026-05-17 to 2026-07-31"
}

test "a report by a meter total's last day is in time for all of its days" {
  (reported, days) = each(
    ("2026-08-31", "none"),
    ("2026-09-01", "2026-08-01 to 2026-08-31"),
    ("2026-09-15", "2026-08-01 to 2026-09-14"),
    ("2026-09-16", "2026-08-01 to 2026-09-15"),
    ("never", "2026-08-01 to 2026-09-15"),
  )

  var records = late_garage()
  records.changes[2].reported = Date.parse(reported)
  expect later_unchecked_in(records) == days and assess(records).owed == 31.80
}

test "there can be unchecked days both earlier and later, but none later with no meter totals" {
  var records = Records { ..late_garage(), statements: [] }
  records.meter_totals = [records.meter_totals[2]]
  expect unchecked_in(records) == "2026-05-17 to 2026-05-31"
  expect later_unchecked_in(records) == "2026-06-01 to 2026-08-19"

  records.meter_totals = []
  expect unchecked_in(records) == "2026-05-17 to 2026-08-19"
  expect later_unchecked_in(records) == "none" and assess(records).unmetered_from is none
}

test "later unchecked days at the end of the calendar" {
  last = day("9999-12-31")
  var records = Records {
    ..without_bills(late_garage()),
    today: last,
    meter_totals: [month("9999-12")],
  }

  records.rules.credit_months = 0
  records.changes = [
    reported_at_once(change_on("9999-12-30", swap_panels("south", 5000, 0))),
    change_on("9999-12-31", add_panels("garage", 2000)),
  ]

  expect later_unchecked_in(records) == "9999-12-31 to 9999-12-31"
  records.statements = [
    Statement { to: last, issued: last, energy_charge: 0, credit_earned: 0, credit_used: 0 },
  ]
  expect later_unchecked_in(records) == "none"
}

// The garage changes no day's proportion, only how much each of June's days weighs.
test "neither warning covers a missing bill that's wrong only because the terms ended within it" {
  var records = Records {
    ..without_bills(late_garage()),
    changes: [change_on("2026-06-16", add_panels("garage", 5000))],
    meter_totals: [month("2026-06", imported_wh: 300_000, exported_wh: 400_000)],
  }

  records.system.connected = day("2006-06-16")
  expect assess(with_statement(records, 70, new_rate_wh: 200_000)).owed == 16.67

  records.meter_totals = [month(each("2026-05", "2026-06", "2026-07"))]
  expect unchecked_in(records) == "none" and later_unchecked_in(records) == "none"
}

// The panels are down for all of April, and the wall is exempt.
fn with_a_new_roof(wall: Kind = :exporting_battery) -> Records {
  changes = [
    change_on("2025-06-01", :add(Equipment { name: "wall", kind: wall, watts: 5000 })),
    change_on("2026-03-25", swap_panels("south", 5000, 0)),
    change_on("2026-05-01", swap_panels("south", 0, 5000)),
  ]

  Records {
    ..without_bills(late_garage()),
    changes: changes.map(change => reported_at_once(change)),
    meter_totals: [month("2026-04", imported_wh: 300_000, exported_wh: 30_000)],
  }
}

fn april(records: Records) -> Text {
  Bill { shares, figures, .. } = assess(records).bills[0]
  listed = shares.map(share => "{share.equipment} {share.rate.name} {share.watt_hours}").join(", ")
  "{listed}; earns {figures.charges.credit_earned}, pays {figures.amount_due}"
}

test "with the panels down, an exempt battery's exports earn the old rate while it lasts" {
  var records = with_a_new_roof()
  expect april(records) == "wall old_rate 30000; earns 9.00, pays 91.00"
  expect assess(records).largest_addition.panels == :up_to(1000)

  records.system.connected = day("2006-04-11")
  expect april(records) == "wall old_rate 10000, wall new_rate 20000; earns 4.00, pays 96.00"
}

test "an exempt battery has no share if the panels ran on any day, or nothing was exported" {
  var one_day = with_a_new_roof(), idle = with_a_new_roof()
  one_day.changes[2] = reported_at_once(Change { ..one_day.changes[2], date: day("2026-04-30") })
  expect april(one_day) == "south old_rate 30000; earns 9.00, pays 91.00"

  idle.meter_totals[0].exported_wh = 0
  expect assess(idle).bills[0].shares.is_empty()
}

test "exports with only a backup battery running are refused, for that reason" {
  problem = Problem.exports_from_nothing(day("2026-04-30"))
  expect assess(with_a_new_roof(:backup_battery)) fails Problem.exports_from_nothing(
    day("2026-04-30")
  )
  expect problem.text()
    == "the period to 2026-04-30 has exports, but no panels or exporting battery to credit them to"
}

test "a battery that the utility knew of keeps a late porch from reopening the bill" {
  var records = with_a_new_roof()
  records.changes.push(change_on("2026-04-10", add_panels("porch", 100)))
  expect outcomes(assess(with_statement(records, 1.50, new_rate_wh: 30_000)))
    == ["stands 1.50, query 9.00"]
}

test "an unreported battery is named only where the batteries share the exports" {
  var records = with_a_new_roof()
  records.changes[0].reported = none
  records.changes.push(change_on("2026-01-01", :add(backup_battery("cellar"))))
  alone = assess(with_statement(records, 1.50, new_rate_wh: 30_000))
  expect outcomes(alone) == ["repriced 9.00"] and late_work(alone.bills[0]) == ["wall 2025-06-01"]

  records.changes.push(change_on("2026-04-10", add_panels("porch", 100)))
  expect late_work(assess(with_statement(records, 1.50, new_rate_wh: 30_000)).bills[0])
    == ["porch 2026-04-10"]
}

// The utility thought that the cellar ran all month, and the wall from the day that the terms
// ended.
test "a battery whose removal wasn't reported is named, though it has no share" {
  var records = with_a_new_roof()
  records.system.connected = day("2006-04-16")
  records.changes[0] = reported_at_once(Change { ..records.changes[0], date: day("2026-04-16") })
  cellar = Equipment { name: "cellar", kind: :exporting_battery, watts: 5000 }
  records.system.equipment = records.system.equipment + [cellar]
  records.changes.push(change_on("2026-03-01", swap_panels("cellar", 5000, 0)))
  report = assess(with_statement(records, 4, new_rate_wh: 20_000))
  expect outcomes(report) == ["repriced 1.50"]
    and late_work(report.bills[0]) == ["cellar 2026-03-01"]
}

fn south_swap(installed_watts: Int = 415) -> Change {
  change_on("2026-06-01", swap_panels("south", 400, installed_watts))
}

// The system is at its limit. The cases that start from here are the owner's, unless they go over
// the allowance.
fn at_the_limit(changes: List<Change>, tolerance: Int = 20) -> Records {
  var records = Records {
    ..without_bills(late_garage()),
    changes,
    meter_totals: [month("2026-06", imported_wh: 300_000, exported_wh: 400_000)],
  }

  records.rules.expansion.max_system_watts = 5000
  records.rules.expansion.repair_tolerance_watts = tolerance
  records
}

fn judged(records: Records) -> List<Text> {
  assess(records).decisions.map(each => "{each.verdict.name} {each.reason.name} {each.added_watts}")
}

test "a close match keeps the old terms, and its watts are added at the old rate" {
  records = at_the_limit([south_swap()])
  expect judged(records) == ["keeps close_match 15"]

  report = assess(records)
  expect report.old_terms.end == day("2038-05-01") and report.old_terms.added_watts == 15
  expect report.largest_addition.panels == :nothing
  expect report.bills[0].figures.charges.exports == ByRate { old_rate_wh: 400_000, new_rate_wh: 0 }
  expect report.bills[0].figures.charges.credit_earned == 120

  strict = assess(at_the_limit([south_swap()], tolerance: 0))
  expect strict.old_terms.end == day("2026-06-01")
  expect strict.bills[0].figures.charges.credit_earned == 20
}

test "a close match goes up to the tolerance, and an addition is never one" {
  expect judged(at_the_limit([south_swap(420)])) == ["keeps close_match 20"]
  expect judged(at_the_limit([south_swap(421)])) == ["ends over_system_limit 21"]
  expect judged(at_the_limit([south_swap(1400)], tolerance: 1000)) == ["keeps close_match 1000"]
  expect judged(at_the_limit([change_on("2026-06-01", add_panels("shed", 15))]))
    == ["ends over_system_limit 15"]
}

test "there's nothing to forgive under the limit, or once the terms are over" {
  var roomy = at_the_limit([south_swap()]), over = copy roomy
  roomy.rules.expansion.max_system_watts = 10_000
  expect judged(roomy) == ["keeps within_allowance 15"]
  expect assess(roomy).largest_addition.panels == :up_to(985)

  over.system.connected = day("2006-06-01")
  expect judged(over) == ["already_ended terms_over 15"]
}

test "a close match can replace panels that came down earlier" {
  records = at_the_limit([
    change_on("2026-05-01", swap_panels("south", 400, 0)),
    change_on("2026-06-01", swap_panels("south", 0, 415)),
  ])

  expect judged(records) == ["keeps like_for_like 0", "keeps close_match 15"]
}

fn cellar_swapped_for(watts: Int) -> Records {
  var records = at_the_limit([change_on("2026-06-01", swap_panels("cellar", 3000, watts))])
  records.rules.expansion.batteries = :end
  cellar = Equipment { name: "cellar", kind: :backup_battery, watts: 3000 }
  records.system.equipment = records.system.equipment + [cellar]
  records
}

test "a battery can be a close match, and uses no allowance unless it counts" {
  expect judged(cellar_swapped_for(3020)) == ["keeps close_match 20"]
  expect assess(cellar_swapped_for(3020)).old_terms.added_watts == 0
  expect judged(cellar_swapped_for(3021)) == ["ends battery_not_allowed 21"]
}

test "an unreported close match reopens no bill, and leaves no day unchecked" {
  forgiven = at_the_limit([south_swap()])
  expect outcomes(assess(with_statement(forgiven, 120))) == ["stands 120.00"]
  expect assess(with_statement(forgiven, 120)).owed == 0
  expect unchecked_in(Records { ..forgiven, meter_totals: [] }) == "none"

  strict = at_the_limit([south_swap()], tolerance: 0)
  expect outcomes(assess(with_statement(strict, 120))) == ["repriced 20.00"]
  expect assess(with_statement(strict, 120)).owed == 70
  expect unchecked_in(Records { ..strict, meter_totals: [] }) == "2026-06-01 to 2026-09-15"
}

test "close matches count together, and those beyond the allowance earn the new rate" {
  var records = at_the_limit([south_swap(900), south_swap(900), south_swap()], tolerance: 500)
  records.rules.expansion.over_allowance = each(:split, :end)
  expect judged(records)
    == ["keeps close_match 500", "keeps close_match 500", "splits close_match_split 15"]

  // 15 W of 6,015 are on the new rate.
  report = assess(with_statement(records, 120))
  expect report.old_terms.end == day("2038-05-01") and report.old_terms.added_watts == 1015
  expect report.bills[0].figures.charges.exports.new_rate_wh == 998
  expect outcomes(report) == ["repriced 119.75"]
}
