// Periods in which the panels are down, and a battery that isn't counted makes the exports.
import ./history { Change }
import ./readings { late_work, outcomes }
import ./records { Records }
import ./refusals { Problem }
import ./report { Bill }
import ./roof { Equipment }
import ./samples {
  add_panels, backup_battery, change_on, day, late_garage, month, reported_at_once, swap_panels,
  with_statement, without_bills,
}
import ./solar { assess }
import ./terms { Kind }

// The panels are down for all of April, and the wall is exempt.
fn with_a_new_roof(wall: Kind = :exporting_battery) -> Records {
  changes = [
    change_on("2025-06-01", :add(Equipment { name: "wall", kind: wall, watts: 5000 })),
    change_on("2026-03-25", swap_panels("south", 5000, 0)),
    change_on("2026-05-01", swap_panels("south", 0, 5000)),
  ]

  Records {
    ..without_bills(late_garage()),
    changes: changes.map(change => reported_at_once(change)),
    meter_totals: [month("2026-04", imported_wh: 300_000, exported_wh: 30_000)],
  }
}

fn april(records: Records) -> Text {
  Bill { shares, figures, .. } = assess(records).bills[0]
  listed = shares.map(share => "{share.equipment} {share.rate.name} {share.watt_hours}").join(", ")
  "{listed}; earns {figures.charges.credit_earned}, pays {figures.amount_due}"
}

test "with the panels down, an exempt battery's exports earn the old rate while it lasts" {
  var records = with_a_new_roof()
  expect april(records) == "wall old_rate 30000; earns 9.00, pays 91.00"
  expect assess(records).largest_addition.panels == :up_to(1000)

  records.system.connected = day("2006-04-11")
  expect april(records) == "wall old_rate 10000, wall new_rate 20000; earns 4.00, pays 96.00"
}

test "an exempt battery has no share if the panels ran on any day, or nothing was exported" {
  var one_day = with_a_new_roof(), idle = with_a_new_roof()
  one_day.changes[2] = reported_at_once(Change { ..one_day.changes[2], date: day("2026-04-30") })
  expect april(one_day) == "south old_rate 30000; earns 9.00, pays 91.00"

  idle.meter_totals[0].exported_wh = 0
  expect assess(idle).bills[0].shares.is_empty()
}

test "exports with only a backup battery running are refused, for that reason" {
  problem = Problem.exports_from_nothing(day("2026-04-30"))
  expect assess(with_a_new_roof(:backup_battery)) fails Problem.exports_from_nothing(
    day("2026-04-30")
  )
  expect problem.text()
    == "the period to 2026-04-30 has exports, but no panels or exporting battery to credit them to"
}

test "a battery that the utility knew of keeps a late porch from reopening the bill" {
  var records = with_a_new_roof()
  records.changes.push(change_on("2026-04-10", add_panels("porch", 100)))
  expect outcomes(assess(with_statement(records, 1.50, new_rate_wh: 30_000)))
    == ["stands 1.50, query 9.00"]
}

test "an unreported battery is named only where the batteries share the exports" {
  var records = with_a_new_roof()
  records.changes[0].reported = none
  records.changes.push(change_on("2026-01-01", :add(backup_battery("cellar"))))
  alone = assess(with_statement(records, 1.50, new_rate_wh: 30_000))
  expect outcomes(alone) == ["repriced 9.00"] and late_work(alone.bills[0]) == ["wall 2025-06-01"]

  records.changes.push(change_on("2026-04-10", add_panels("porch", 100)))
  expect late_work(assess(with_statement(records, 1.50, new_rate_wh: 30_000)).bills[0])
    == ["porch 2026-04-10"]
}

// The utility thought that the cellar ran all month, and the wall from the day that the terms
// ended.
test "a battery whose removal wasn't reported is named, though it has no share" {
  var records = with_a_new_roof()
  records.system.connected = day("2006-04-16")
  records.changes[0] = reported_at_once(Change { ..records.changes[0], date: day("2026-04-16") })
  cellar = Equipment { name: "cellar", kind: :exporting_battery, watts: 5000 }
  records.system.equipment = records.system.equipment + [cellar]
  records.changes.push(change_on("2026-03-01", swap_panels("cellar", 5000, 0)))
  report = assess(with_statement(records, 4, new_rate_wh: 20_000))
  expect outcomes(report) == ["repriced 1.50"]
    and late_work(report.bills[0]) == ["cellar 2026-03-01"]
}
