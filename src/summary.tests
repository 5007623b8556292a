// No proof covers the summary, so these check that it shows what the report says.
import ./billing { MeterTotal }
import ./history { Change }
import ./ledger { Statement }
import ./readings { summary_of }
import ./roof { Equipment }
import ./samples {
  add_panels, barn, barn_with, change_on, day, late_garage, swap_panels, with_forecast,
  without_bills,
}
import ./solar

// The garage is still a plan, and the opening credit is still banked.
fn before_the_garage() -> Records {
  sample = late_garage()
  Records {
    ..without_bills(sample),
    today: day("2026-05-16"),
    opening_credits: sample.opening_credits,
  }
}

test "each kind of equipment is shown with its own quote" {
  records = before_the_garage()
  var report = solar.assess(records)
  report.largest_addition.exporting_battery = :nothing
  expect terms_section(report, plans.watts_added(records, report.decisions)) == """
    Old terms on 2026-05-16
      They end on 2038-05-01.
      The original 5,000 W may grow by 1,000 W. Added so far: 600 W.
      The largest addition that keeps the old rate:
        panels: 400 W
        exporting battery: none
        backup battery: any size
      These quotes leave no room for the plans. The plans add 800 W toward the allowance.

    """
}

// Going over the allowance ends the terms.
fn without_splitting(changes: List<Change>) -> Records {
  var records = barn_with(changes)
  records.rules.expansion.over_allowance = :end
  records
}

fn small_barn(date: Str = "2026-10-01", kind: Kind = :panels) -> Change {
  change_on(date, :add(Equipment { name: "barn", kind, watts: 1000 }))
}

fn terms_of(records: Records) -> Text {
  report = solar.assess(records)
  terms_section(report, plans.watts_added(records, report.decisions))
}

test "the quotes are said to leave no room for plans that add counted watts" {
  expect terms_of(without_splitting([small_barn()])).ends_with("""
        panels: 1,000 W
        exporting battery: any size
        backup battery: any size
      These quotes leave no room for the plans. The plans add 1,000 W toward the allowance.

    """)

  larger_panel = change_on("2026-11-01", swap_panels("south", 400, 415))
  expect terms_of(without_splitting([small_barn(), larger_panel]))
    .contains("The plans add 1,015 W ")
}

test "there's no such remark if the terms are over by then, or nothing counts, or none is quoted" {
  changes: List<Change> = each(
    [small_barn("2038-05-01")],
    [small_barn(kind: :exporting_battery)],
    [change_on("2023-04-10", add_panels("porch", 1000)), small_barn()],
  )

  expect terms_of(without_splitting(changes)).ends_with("backup battery: any size\n")
}

test "a planned close match adds its watts, unless they're a battery's that don't count" {
  var records = without_splitting([
    change_on("2026-10-01", swap_panels("cellar", 3000, 3020)),
    change_on("2026-10-02", swap_panels("south", 400, 415)),
    small_barn("2026-10-03", :exporting_battery),
  ])

  cellar = Equipment { name: "cellar", kind: :backup_battery, watts: 3000 }
  records.system.equipment = records.system.equipment + [cellar]
  records.rules.expansion.batteries = :end
  records.rules.expansion.max_system_watts = 5010
  records.rules.expansion.repair_tolerance_watts = 20
  expect solar.assess(records).decisions.map(each => each.reason)
    == [:close_match, :close_match, :battery_not_allowed]
  expect terms_of(records).contains("The plans add 15 W ")
}

test "the old terms are shown as ended from their end date on" {
  expect terms_of(Records { ..late_garage(), today: day("2038-04-30") })
    .contains("They end on 2038-05-01.")
  expect terms_of(Records { ..late_garage(), today: day("2038-05-01") })
    == "Old terms on 2038-05-01\n  They ended on 2038-05-01.\n"
}

test "a repair that grows, an ending and a plan" {
  var records = before_the_garage()
  records.rules.expansion.batteries = :end
  records.changes = [
    change_on("2026-01-01", swap_panels("south", 300, 400)),
    change_on("2026-05-16", :add(Equipment { name: "wall", kind: :backup_battery, watts: 3000 })),
    change_on("2026-05-17", swap_panels("south", 400, 400)),
  ]

  expect changes_section(solar.assess(records)) == """
    Changes
      Date               Work                                Old terms  Why
      2026-01-01         repair south (100 W larger)         keeps      within the allowance
      2026-05-16         add wall (backup battery, 3,000 W)  ends       the old terms allow no added battery
      2026-05-17 (plan)  repair south                        over       they had already ended

    """
}

// The garage's 30 kWh of May earn 20 cents more each, and July's bill spends that.
test "a refund is called one, and a bill that's only adjusted is listed" {
  var records = late_garage()
  records.rules.prices[0].new_rate = 0.50
  records.statements[2].issued = day("2026-08-21")
  records.statements[3] = Statement {
    ..records.statements[3],
    issued: day("2026-08-21"),
    energy_charge: 300,
    credit_used: 273.20,
  }

  expect rebilling_section(solar.assess(records)) == """
    Rebilled statements
      Period to   Credit was  Credit now  Bill was  Bill now   Owed
      2026-05-31      139.20      145.20     10.00     10.00   0.00
      2026-07-31      120.00      120.00     36.80     30.80  -6.00
      Refund                                                  -6.00
      Not reported in time: garage (2026-05-17)

    """
}

test "with no bills, nothing is said of rebilling and the opening credit is still banked" {
  report = solar.assess(before_the_garage())
  expect rebilling_section(report) == ""
  expect credits_section(report) == """
    Banked credit on 2026-05-16: 20.00
      Earned   Expires     Amount
      earlier  2026-10-31   20.00

    """
}

test "the credit that lapsed on the bills and since is added up" {
  var records = Records { ..late_garage(), today: day("2027-09-01") }
  records.opening_credits.push(Credit { expires: day("2026-04-29"), amount: 1.50 })
  expect credits_section(solar.assess(records))
    .ends_with("\n  29.75 expired before it could be spent.\n")
}

// The only meter total begins in March, and earns 300.00.
fn metered_until(to: Str) -> Records {
  meter = MeterTotal {
    from: day("2026-03-01"),
    to: day(to),
    imported_wh: 0,
    exported_wh: 1_000_000,
  }

  with_forecast(Records { ..barn_with([]), meter_totals: [meter] })
}

test "credit from a meter total that's long past is shown with a warning, and still counts" {
  report = solar.assess(metered_until("2026-03-31"))
  expect credits_section(report) == """
    Banked credit on 2026-09-15: 300.00
      Earned      Expires     Amount
      2026-03-31  2027-03-31  300.00
      Warning: there are no meter totals from 2026-04-01 on. This credit, and any forecast,
      leave out what was earned and spent from then until today.

    """

  expect report.forecast?.as_is.billed == 540.00
}

test "that warning comes once the last meter total ended more than 31 days ago" {
  expect credits_section(solar.assess(metered_until("2026-08-14")))
    .contains("no meter totals from 2026-08-15 on")
  expect not summary_of(metered_until("2026-08-15")).contains("Warning")
}

test "a garage that's older than the meter totals brings a warning, whatever is rebilled" {
  var records = late_garage()
  records.changes[2].date = day("2024-05-17")
  expect summary_of(records).contains("""
      Total                                                   49.73
      Not reported in time: garage (2024-05-17)

    Warning: bills between 2024-05-17 and 2026-03-31 may be wrong
      The utility hadn't been told of a change that bears on their rates.
      What's owed and the balances leave those bills out.
      Add their meter totals and statements to the records.

    """)

  records.changes[2].reported = day("2026-03-20")
  expect summary_of(records).contains(
    "No statement is rebilled.\n\nWarning: bills between 2024-05-17 and 2026-03-19 may be wrong\n"
  )
}

test "a late garage brings a warning if the bills after the last statement are left out" {
  var records = late_garage()
  records.meter_totals.truncate(1)
  records.statements.truncate(1)
  expect summary_of(records).contains("""
    No statement is rebilled.

    Warning: later bills between 2026-05-17 and 2026-08-19 may be wrong
      The utility hadn't been told of a change that bears on their rates.
      What's owed leaves out any bills that were issued for those days.
      Add any such statements to the records, with their meter totals.

    """)

  expect summary_of(Records { ..late_garage(), statements: [] })
    .contains("\nWarning: later bills between 2026-05-17 and 2026-07-31 may be wrong\n")
}

test "the warnings on earlier and later bills can come together" {
  var records = Records { ..late_garage(), statements: [] }
  records.meter_totals = [records.meter_totals[2]]
  text = summary_of(records)
  expect text.contains("\nWarning: bills between 2026-05-17 and 2026-05-31 may be wrong\n")
  expect text.contains("\nWarning: later bills between 2026-06-01 and 2026-08-19 may be wrong\n")
}

// 4,000 W of the 5,000 come down, and a garage is added on the next day.
fn with_panels_moved(garage: Str, watts: Int) -> Records {
  var records = without_bills(late_garage())
  records.rules.expansion.max_system_watts = 6000
  records.changes = [
    change_on("2026-03-01", swap_panels("south", 4000, 0)),
    change_on("2026-03-02", add_panels(garage, watts)),
  ]

  for edit change in records.changes { change.reported = change.date }
  records
}

test "a change that's over the limit is shown with the watts that were down" {
  expect changes_section(solar.assess(with_panels_moved("garage", 1500))) == """
    Changes
      Date        Work                          Old terms  Why
      2026-03-01  repair south                  keeps      a like-for-like repair
      2026-03-02  add garage (panels, 1,500 W)  ends       over the limit on the system's size
      garage (2026-03-02) was judged with 4,000 W down.
      Watts that are down still count toward the allowance and the limit. Equipment that replaces
      them should be recorded as a repair of what it replaces, wherever it's mounted.

    """
}

fn judgments(report: Report) -> List<(Verdict, Int)> {
  report.decisions.map(each => (each.verdict, each.down_watts))
}

test "watts that are down are in each decision, but bring no remark if the change fits" {
  expect judgments(solar.assess(with_panels_moved("garage", 1500)))
    == [(:keeps, 4000), (:ends, 4000)]

  var records = with_panels_moved("garage", 500)
  small = solar.assess(records)
  expect judgments(small) == [(:keeps, 4000), (:keeps, 4000)]
  expect not summarize(records, small).contains("down")

  records.changes = [Change { ..records.changes[0], work: swap_panels("south", 4000, 1500) }]
  as_a_repair = solar.assess(records)
  expect judgments(as_a_repair) == [(:keeps, 2500)]
  expect not summarize(records, as_a_repair).contains("down")
}

test "a name in a remark can't put control characters on the terminal" {
  expect not summary_of(with_panels_moved("gar\u{1b}age", 1500)).bytes.has(0x1b)
}

fn with_plans(changes: List<Change>) -> Records {
  with_forecast(Records { ..before_the_garage(), changes }, months: 2)
}

test "with no plans, the forecast shows just how things are" {
  report = solar.assess(with_plans([change_on("2026-05-16", add_panels("porch", 500))]))
  expect forecast_section(report) == """
    Forecast for 2026-06-01 to 2026-07-31 (these are estimates)
                          As is
      Billed              90.00
      Cost of plans        0.00
      Saving               0.00
      Credit lapsed        0.00
      Credit left          0.00
      Old terms end  2038-05-01
      Pays back               -

    """
}

test "each of an outlook's figures is in its own row and column" {
  var report = solar.assess(with_plans([change_on("2026-06-01", add_panels("porch", 500))]))
  edit forecast = report.forecast else panic("the records ask for a forecast")
  forecast.planned = Outlook {
    ..forecast.planned,
    old_terms_end: day("2026-06-01"),
    billed: 1,
    cost: 2,
    saving: -3,
    credit_lapsed: 4,
    credit_left: 5,
    pays_back: none,
  }

  expect forecast_section(report) == """
    Forecast for 2026-06-01 to 2026-07-31 (these are estimates)
                          As is      Planned     Trimmed
      Billed             120.00         1.00       90.00
      Cost of plans        0.00         2.00        0.00
      Saving               0.00        -3.00       30.00
      Credit lapsed        0.00         4.00        0.00
      Credit left          0.00         5.00        0.00
      Old terms end  2038-05-01   2026-06-01  2038-05-01
      Pays back               -  not by then  2026-06-30

    """
}

test "each plan that's cut or left out is named, even among repairs of one day" {
  text = summary_of(with_plans([
    change_on("2026-10-01", add_panels("porch", 600)),
    change_on("2026-11-01", add_panels("barn", 900)),
    change_on("2026-12-01", swap_panels("barn", 900, 900)),
    change_on("2027-01-01", add_panels("sh\u{1b}ed", 100)),
    change_on("2027-02-01", swap_panels("south", 1500, 1500)),
    change_on("2027-02-01", swap_panels("south", 1500, 1800)),
    change_on("2027-02-01", swap_panels("south", 1500, 1500)),
    change_on("2038-05-01", add_panels("field", 9000)),
  ]))

  expect text.lines().filter(line => line.contains("Trimming")) == [
    "  Trimming cuts barn (2026-11-01) to 400 W installed.",
    "  Trimming leaves out the repair of barn (2026-12-01).",
    "  Trimming leaves out sh\u{fffd}ed (2027-01-01).",
    "  Trimming cuts the repair of south (2027-02-01) to 1,500 W installed.",
    "  Trimming leaves out the repair of south (2027-02-01).",
  ]
}

test "a close match is said to be forgiven, on either rate" {
  var records = before_the_garage()
  records.rules.expansion.max_system_watts = 5000
  records.rules.expansion.repair_tolerance_watts = 1000
  records.changes = [
    change_on("2026-01-01", swap_panels("south", 400, 415)),
    change_on("2026-02-01", swap_panels("south", 400, 1400)),
  ]

  expect changes_section(solar.assess(records)) == """
    Changes
      Date        Work                           Old terms  Why
      2026-01-01  repair south (15 W larger)     keeps      forgiven as a close match
      2026-02-01  repair south (1,000 W larger)  splits     forgiven as a close match, but on the new rate

    """
}

test "a close match is shown with the watts that were down only if it's put on the new rate" {
  var records = before_the_garage()
  records.rules.expansion.max_system_watts = 5000
  records.rules.expansion.repair_tolerance_watts = 1000
  records.system.equipment = records.system.equipment + [Equipment { name: "porch", watts: 600 }]
  records.changes = [
    change_on("2026-01-01", swap_panels("porch", 600, 0)),
    change_on("2026-02-01", swap_panels("south", 400, 415)),
    change_on("2026-03-01", swap_panels("south", 400, 1400)),
  ]

  expect down_watts_remarks(solar.assess(records).decisions)
    .starts_with("  south (2026-03-01) was judged with 600 W down.\n")
}

test "a report that has every section shows them in this order" {
  var records = Records { ..late_garage(), today: day("2026-10-03"), forecast: barn().forecast }
  records.changes[2] = change_on("2024-05-17", records.changes[2].work)
  records.statements[0].new_rate_wh = 43_750
  text = summary_of(records)
  expect text.lines().filter(line => not line.is_empty() and not line.starts_with(" ")) == [
    "Changes",
    "Old terms on 2026-10-03",
    "Exports",
    "Rebilled statements",
    "Warning: bills between 2024-05-17 and 2026-03-31 may be wrong",
    "Warning: later bills between 2026-08-01 and 2026-10-03 may be wrong",
    "Statements to query (no late change explains them, so they're left as issued)",
    "Not billed yet",
    "Banked credit on 2026-10-03: 28.25",
    "Forecast for 2026-11-01 to 2046-10-31 (these are estimates)",
  ]

  words = text.words().list().join(" ")
  expect words.contains("Total 38.80 Not reported in time")
  expect words.contains("By the rules 2026-04-30 105.00 94.07 Not billed yet")
  expect words.contains("Credit used Bill 2026-08-31 100.00 118.25 90.00 10.00 Banked credit")
  expect words.contains("28.25 Warning: there are no meter totals from 2026-09-01 on.")
}
