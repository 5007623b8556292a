import ./ledger { Statement }
import ./readings { later_unchecked_in, unchecked_in }
import ./roof { Equipment }
import ./samples {
  add_panels, change_on, day, late_garage, month, reported_at_once, swap_panels, with_statement,
  without_bills,
}
import ./solar { assess }

test "the days from a late garage to the meter totals, or to its report, are unchecked" {
  var records = late_garage()
  records.changes[2].date = day("2024-05-17")
  expect unchecked_in(records) == "2024-05-17 to 2026-03-31" and assess(records).owed == 49.73

  records.changes[2].reported = day("2026-03-20")
  expect unchecked_in(records) == "2024-05-17 to 2026-03-19"
  expect assess(records).bills.all(bill => (bill.rebilling?.status else :stands) == :stands)
}

test "an unreported porch leaves days unchecked only once it puts the garage over" {
  var records = late_garage()
  records.changes[0].reported = none
  expect unchecked_in(records) == "none"

  records.changes[2].date = day("2024-05-17")
  records.changes[2].reported = day("2024-05-17")
  expect unchecked_in(records) == "2024-05-17 to 2026-03-31"
}

test "the unchecked days stop with the old terms" {
  var records = late_garage()
  records.system.connected = day("2005-05-01")
  records.changes[2].date = day("2024-05-17")
  expect unchecked_in(records) == "2024-05-17 to 2025-04-30"
}

test "with no meter totals, the unchecked days can run to today" {
  expect unchecked_in(late_garage()) == "none"

  var records = without_bills(late_garage())
  expect unchecked_in(records) == "2026-05-17 to 2026-08-19"
  records.changes[2].reported = none
  expect unchecked_in(records) == "2026-05-17 to 2026-09-15"
  records.today = day("2026-05-16")
  expect unchecked_in(records) == "none"
}

test "a day is unchecked if the utility knew of no counted watts, unless none ran" {
  var records = without_bills(late_garage())
  records.changes = [
    reported_at_once(change_on("2026-02-01", swap_panels("south", 5000, 0))),
    change_on("2026-03-01", swap_panels("south", 0, 5000)),
    change_on("2026-04-01", swap_panels("south", 5000, 0)),
  ]

  expect unchecked_in(records) == "2026-03-01 to 2026-03-31"

  // An exempt battery has no counted watts.
  wall = Equipment { name: "wall", kind: :exporting_battery, watts: 5000 }
  records.system.equipment = records.system.equipment + [wall]
  expect unchecked_in(records) == "2026-03-01 to 2026-03-31"
}

test "unchecked days at both ends of the calendar" {
  var records = Records { ..without_bills(late_garage()), today: day("9999-12-31") }
  records.rules.old_terms_years = 9999
  records.system.connected = day("0000-01-01")
  records.changes = [change_on("0000-01-01", add_panels("garage", 2000))]
  expect unchecked_in(records) == "0000-01-01 to 9998-12-31"

  records.rules.prices[0].from = day("0000-01-01")
  expect unchecked_in(Records { ..records, meter_totals: [month("0000-01")] }) == "none"

  records.changes = [
    reported_at_once(change_on("9999-12-30", swap_panels("south", 5000, 0))),
    change_on("9999-12-31", add_panels("garage", 2000)),
  ]

  expect unchecked_in(records) == "9999-12-31 to 9999-12-31"
  records.changes[1].reported = records.today
  expect unchecked_in(records) == "none"
}

fn with_only_april() -> Records {
  var records = late_garage()
  records.meter_totals.truncate(1)
  records.statements.truncate(1)
  records
}

test "the days from a late garage to its report are unchecked, if the bills stop before them" {
  var records = with_only_april()
  expect later_unchecked_in(records) == "2026-05-17 to 2026-08-19"
  expect unchecked_in(records) == "none"

  report = assess(records)
  expect report.owed == 0 and report.credits.today.map(credit => credit.amount) == [35.00]
  expect report.unmetered_from == day("2026-05-01")

  records.changes[2].work = add_panels("garage", 400)
  expect later_unchecked_in(records) == "none"
}

test "the later unchecked days begin after the last statement, in whatever order they're listed" {
  var records = late_garage()
  expect later_unchecked_in(records) == "none"
  records.statements = [records.statements[1], records.statements[0]]
  records.meter_totals.reverse()
  expect later_unchecked_in(records) == "2026-06-01 to 2026-07-31"
  records.statements = []
  expect later_unchecked_in(records) == "2026-05-17 to 2026-07-31"
}

test "a report by a meter total's last day is in time for all of its days" {
  (reported, days) = each(
    ("2026-08-31", "none"),
    ("2026-09-01", "2026-08-01 to 2026-08-31"),
    ("2026-09-15", "2026-08-01 to 2026-09-14"),
    ("2026-09-16", "2026-08-01 to 2026-09-15"),
    ("never", "2026-08-01 to 2026-09-15"),
  )

  var records = late_garage()
  records.changes[2].reported = Date.parse(reported)
  expect later_unchecked_in(records) == days and assess(records).owed == 31.80
}

test "there can be unchecked days both earlier and later, but none later with no meter totals" {
  var records = Records { ..late_garage(), statements: [] }
  records.meter_totals = [records.meter_totals[2]]
  expect unchecked_in(records) == "2026-05-17 to 2026-05-31"
  expect later_unchecked_in(records) == "2026-06-01 to 2026-08-19"

  records.meter_totals = []
  expect unchecked_in(records) == "2026-05-17 to 2026-08-19"
  expect later_unchecked_in(records) == "none" and assess(records).unmetered_from is none
}

test "later unchecked days at the end of the calendar" {
  last = day("9999-12-31")
  var records = Records {
    ..without_bills(late_garage()),
    today: last,
    meter_totals: [month("9999-12")],
  }

  records.rules.credit_months = 0
  records.changes = [
    reported_at_once(change_on("9999-12-30", swap_panels("south", 5000, 0))),
    change_on("9999-12-31", add_panels("garage", 2000)),
  ]

  expect later_unchecked_in(records) == "9999-12-31 to 9999-12-31"
  records.statements = [
    Statement { to: last, issued: last, energy_charge: 0, credit_earned: 0, credit_used: 0 },
  ]
  expect later_unchecked_in(records) == "none"
}

// The garage changes no day's proportion, only how much each of June's days weighs.
test "neither warning covers a missing bill that's wrong only because the terms ended within it" {
  var records = Records {
    ..without_bills(late_garage()),
    changes: [change_on("2026-06-16", add_panels("garage", 5000))],
    meter_totals: [month("2026-06", imported_wh: 300_000, exported_wh: 400_000)],
  }

  records.system.connected = day("2006-06-16")
  expect assess(with_statement(records, 70, new_rate_wh: 200_000)).owed == 16.67

  records.meter_totals = [month(each("2026-05", "2026-06", "2026-07"))]
  expect unchecked_in(records) == "none" and later_unchecked_in(records) == "none"
}
