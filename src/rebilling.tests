// Which statements a late change reprices, and which changes are named for it.
import time { Date }
import ./ledger { Statement }
import ./readings { late_work, outcomes }
import ./records { Records }
import ./report { Report }
import ./samples {
  add_panels, backup_battery, barn_with, change_on, day, late_garage, month, month,
  reported_at_once, swap_panels, with_statement,
}
import ./solar { assess }
import ./units { Money }

// The old terms are over from May, but the statements still credit the old rate.
fn expect_slips_left_to_query(report: Report) {
  expect outcomes(report) == [
    "stands 105.00",
    "stands 139.20, query 23.20",
    "stands 144.00, query 24.00",
    "stands 120.00, query 20.00",
  ]

  expect report.owed == 0 and report.bills[4].figures.amount_due == 74.80
  expect report.bills.all(bill => late_work(bill).is_empty())
}

test "an unreported porch isn't blamed for the utility's slip" {
  var records = late_garage()
  records.system.connected = day("2006-05-01")
  porch = change_on("2023-04-10", add_panels("porch", 100))
  records.changes = [each(porch, reported_at_once(porch))]
  expect_slips_left_to_query(assess(records))
}

test "an unreported repair after the terms have ended reopens nothing" {
  var records = late_garage()
  records.rules.expansion.over_allowance = :end
  records.changes = [
    reported_at_once(change_on("2026-05-01", add_panels("garage", 2000))),
    change_on("2026-06-10", swap_panels("south", 250, 245)),
  ]

  expect_slips_left_to_query(assess(records))
}

test "statements that only leave out their new-rate watt-hours aren't rebilled" {
  var records = late_garage()
  records.system.connected = day("2005-05-01")
  records.opening_credits = []
  records.changes = [change_on("2026-01-10", add_panels("porch", 400))]
  credits: List<Money> = [17.50, 23.20, 24, 20]
  for i, credit in credits {
    records.statements[i] = Statement {
      ..records.statements[i],
      credit_earned: credit,
      credit_used: credit,
    }
  }

  report = assess(records)
  expect outcomes(report) == ["stands 17.50", "stands 23.20", "stands 24.00", "stands 20.00"]
  expect report.owed == 0
}

test "a late change reprices only the periods whose exports it moved" {
  var records = late_garage()
  records.system.connected = day("2006-07-01")
  report = assess(records)
  expect outcomes(report) == [
    "stands 105.00",
    "repriced 131.70",
    "repriced 129.00",
    "credit_adjusted 120.00, query 20.00",
  ]
  expect report.bills[3].figures.amount_due == 29.30 and report.owed == 19.30
}

fn expect_garage_repriced(report: Report) {
  expect outcomes(report)
    == ["stands 105.00", "repriced 131.70", "repriced 129.00", "repriced 107.50"]
  expect report.owed == 31.80
}

test "an unreported porch that puts a reported garage over the allowance" {
  var records = late_garage()
  records.changes[0].reported = none
  records.changes[2].reported = day("2026-05-17")
  report = assess(records)
  expect_garage_repriced(report)
  expect late_work(report.bills[3]) == ["porch 2023-04-10"]
}

test "a reported repair of an unreported garage is accepted" {
  var records = late_garage()
  records.changes.push(reported_at_once(change_on("2026-06-10", swap_panels("garage", 400, 400))))
  report = assess(records)
  expect_garage_repriced(report)
  expect late_work(report.bills[3]) == ["garage 2026-05-17"]
}

test "two unreported batteries, either of which would end the terms" {
  var records = late_garage()
  records.rules.expansion.batteries = :end
  records.changes = [
    change_on("2026-05-01", :add(backup_battery("wall"))),
    change_on("2026-05-20", :add(backup_battery("cellar"))),
  ]

  report = assess(records)
  expect outcomes(report) == ["stands 105.00", "repriced 23.20", "repriced 24.00", "repriced 20.00"]
  expect report.owed == 332.80 and late_work(report.bills[3]) == ["wall 2026-05-01"]
}

// The utility heard that south came down, but not that the garage had gone up.
test "exports from nothing that the utility knew of count as moved" {
  var records = late_garage()
  records.changes = [
    change_on("2026-03-01", add_panels("garage", 2000)),
    reported_at_once(change_on("2026-03-01", swap_panels("south", 5000, 0))),
  ]

  records.statements.truncate(2)
  records.statements[1].new_rate_wh = 464_000
  expect outcomes(assess(records)) == ["repriced 17.50", "stands 139.20, query 23.20"]
}

test "a reported repair that removes unreported watts counts as unreported" {
  var records = late_garage()
  records.changes = [
    change_on("2026-03-01", swap_panels("south", 0, 1000)),
    reported_at_once(change_on("2026-04-01", swap_panels("south", 6000, 7500))),
  ]

  // A fifth of the array is on the new rate.
  records.statements.truncate(1)
  expect outcomes(assess(records)) == ["repriced 87.50"]
}

test "each statement goes by what was reported before its own day of issue" {
  var records = late_garage()
  records.statements[1].issued = day("2026-08-21")
  records.statements[2].issued = day("2026-08-20")
  expect outcomes(assess(records))
    == ["stands 105.00", "stands 139.20, query 131.70", "repriced 129.00", "repriced 107.50"]
}

test "repricing corrects any other slip in the statement's credit" {
  var records = late_garage()
  records.statements[1].credit_earned = 150
  expect_garage_repriced(assess(records))
}

// The porch has the same rate as the rest of the roof on every day.
test "an unreported porch reopens nothing, whichever day of a period the terms run out" {
  var records = late_garage()
  records.system.connected = Date { year: 2006, month: 5, day: each(1..32) }
  records.changes = [change_on("2023-04-10", add_panels("porch", 100))]
  late = assess(records)
  expect late.owed == 0 and late.bills.all(bill => late_work(bill).is_empty())

  records.changes = [reported_at_once(records.changes[0])]
  expect late.bills == assess(records).bills
}

// The utility heard only of the second repair, so it saw the battery grow and ended the terms.
fn with_a_misjudged_battery() -> Records {
  var records = late_garage()
  records.rules.expansion.batteries = :end
  records.system.equipment = records.system.equipment + [backup_battery("wall")]
  records.changes = [
    change_on("2026-02-01", swap_panels("south", 500, 500)),
    change_on("2026-03-01", swap_panels("wall", 1000, 0)),
    reported_at_once(change_on("2026-04-01", swap_panels("wall", 0, 1000))),
  ]

  records.statements = [
    Statement {
      ..records.statements[0],
      new_rate_wh: 350_000,
      credit_earned: 17.50,
      credit_used: 37.50,
    },
  ]

  records
}

test "an unreported repair that takes no share of the exports can still move them" {
  report = assess(with_a_misjudged_battery())
  expect outcomes(report) == ["repriced 105.00"] and report.owed == -52.50
  expect late_work(report.bills[0]) == ["wall 2026-03-01"]
}

test "a harmless porch doesn't hide the repair that a statement was repriced for" {
  var records = with_a_misjudged_battery()
  records.changes.push(change_on("2025-01-01", add_panels("porch", 100)))
  expect late_work(assess(records).bills[0]) == ["porch 2025-01-01", "wall 2026-03-01"]
}

fn banked_today(report: Report) -> Money { report.credits.today.sum(credit => credit.amount) }

// The utility still gave the garage two sevenths of June's exports.
test "a statement that leaves out its new-rate watt-hours may only be listed to query" {
  var records = barn_with([
    reported_at_once(change_on("2026-01-01", add_panels("garage", 2000))),
    change_on("2026-06-01", swap_panels("garage", 2000, 0)),
  ])

  records.meter_totals = [month("2026-06", imported_wh: 300_000, exported_wh: 400_000)]
  given = assess(with_statement(records, 91.43, new_rate_wh: 114_286))
  expect outcomes(given) == ["repriced 120.00"] and banked_today(given) == 30.00

  left_out = assess(with_statement(records, 91.43))
  expect outcomes(left_out) == ["stands 91.43, query 120.00"] and banked_today(left_out) == 1.43
}

fn Statement.reissue(edit self, new_rate_wh: Int, credit_earned: Money) {
  self = Statement { ..self, issued: day("2026-09-01"), new_rate_wh, credit_earned }
}

test "once the reissued statements replace the old ones, nothing is owed" {
  var records = late_garage()
  records.statements[1].reissue(30_000, 131.70)
  records.statements[2].reissue(60_000, 129.00)
  records.statements[3].reissue(50_000, 107.50)
  records.statements[3].credit_used = 238.20
  report = assess(records)
  expect outcomes(report) == ["stands 105.00", "stands 131.70", "stands 129.00", "stands 107.50"]
  expect report.owed == 0 and banked_today(report) == 28.25
}

test "a statement's charges are taken as given, and never queried" {
  var records = late_garage()
  records.statements[2].energy_charge = 900
  report = assess(records)
  expect_garage_repriced(report)

  june = report.bills[2]
  expect june.rebilling?.as_issued.amount_due == 820.00 and june.figures.amount_due == 820.00
}
