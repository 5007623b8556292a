// Checks the bills, the bank and the rebilling on generated years.
import ../bank { Credit }
import ../history { Change }
import ../ledger { Statement }
import ../refusals { Problem }
import ../report { Bill, Report }
import ../samples
import ../solar
import ../terms { Kind }
import ../units { Money }
import ./slow {
  Jar, credit_for, energy_charge_for, expiry_for, fixed_charge_for, model_on, new_rate_wh_from,
}
import ./terms_checks { expect_verdicts_shares_and_quotes_to_match }
import ./utility { Slip, known_new_rate_wh, statements_of }
import ./world {
  DayOfYear, DaysLater, Habit, Job, PeriodCount, Steps, Timing, ToleranceSteps, World, date_of,
  days_after, records_of, reported_in_time,
}

test "bills and banked credit match the model" (world: World) {
  records = records_of(world)
  report = solar.assess(records)
  var jar = Jar { credits: records.opening_credits }, last_looked = date_of(0)
  for i, meter in records.meter_totals {
    figures = report.bills[i].figures
    expect figures.credit_lapsed == jar.worth_on(last_looked) - jar.worth_on(meter.to)
    last_looked = meter.to

    new_wh = new_rate_wh_from(world, records.changes, meter)
      else panic("exports have equipment to come from")
    amount = credit_for(world, meter, new_wh)
    jar.credits.push(Credit { earned: meter.to, expires: expiry_for(world, meter), amount })

    energy_charge = energy_charge_for(world, meter)
    paid = jar.pay(meter.to, energy_charge)
    expect figures.amount_due == fixed_charge_for(world, meter) + energy_charge - paid
    expect figures.balance == jar.worth_on(meter.to)
  }

  expect report.credits.today == jar.good_on(records.today)
  expect report.credits.lapsed_since_last_period
    == jar.worth_on(last_looked) - jar.worth_on(records.today)
}

fn expect_repricing_to_match(world: World, slips: [Slip?]) {
  var records = records_of(world)
  records.statements = statements_of(world, records, slips)
  for i, bill in solar.assess(records).bills {
    statement = records.statements[i]
    by_rules = new_rate_wh_from(world, records.changes, bill.meter)
      else panic("exports have equipment to come from")
    is_repriced =
      known_new_rate_wh(world, records, i) != by_rules and statement.new_rate_wh != by_rules

    rebilling = bill.rebilling else panic("each period has a statement")
    expect (rebilling.status == :repriced) == is_repriced
    expect rebilling.late_changes.is_empty() == not is_repriced
    for change in rebilling.late_changes {
      expect records.changes.has(change) and change.date <= statement.to
      expect (change.reported else statement.issued) >= statement.issued
      expect not (change.work is :repair(repair) and repair.removed_watts == repair.installed_watts)
    }

    credit = bill.figures.charges.credit_earned
    credit_by_rules = credit_for(world, bill.meter, by_rules)
    expect credit == if is_repriced { credit_by_rules } else { statement.credit_earned }
    expect credit + rebilling.unexplained_credit == credit_by_rules
  }
}

test "which statements are repriced matches the model" (world: World, slips: [Slip?; 8]) {
  expect_repricing_to_match(world, slips)
}

// This takes each revised credit from the report, as `expect_repricing_to_match` checks those.
test "what's owed and both banks match the model" (
  world: World,
  slips: [Slip?; 8],
  settled: PeriodCount,
) {
  var records = records_of(world)
  records.statements = statements_of(world, records, slips[..settled])
  report = solar.assess(records)

  var as_issued = Jar { credits: records.opening_credits }, revised = copy as_issued
  var owed: Money = 0, last_day = date_of(0)
  for i, statement in records.statements {
    Bill { meter, figures, rebilling, .. } = report.bills[i]
    last_day = meter.to
    expires = statement.credit_expires else expiry_for(world, meter)
    as_issued.credits.push(Credit { earned: last_day, expires, amount: statement.credit_earned })
    revised.credits.push(Credit {
      earned: last_day,
      expires,
      amount: figures.charges.credit_earned,
    })

    _ = as_issued.pay(last_day, statement.credit_used)
    left = as_issued.worth_on(last_day)
    used =
      revised.pay(last_day, if left > 0 { statement.credit_used } else { statement.energy_charge })
    owed += statement.credit_used - used

    expect figures.amount_due == statement.fixed_charge + statement.energy_charge - used
    expect figures.balance == revised.worth_on(last_day) and rebilling?.as_issued.balance == left
    expect rebilling?.owed == statement.credit_used - used
    expect rebilling?.status == :repriced
      or (rebilling?.status == :stands) == (used == statement.credit_used)
  }

  expect report.owed == owed
  expect report.credits.as_issued == as_issued.good_on(last_day)
  expect report.credits.revised == revised.good_on(last_day)
}

// Had she reported just the named changes in time, the utility would have got the exports right.
fn expect_the_named_changes_to_explain(world: World) {
  var records = records_of(world)
  records.statements = statements_of(world, records, List.filled(8, none))
  for i, bill in solar.assess(records).bills {
    rebilling = bill.rebilling else panic("each period has a statement")
    if rebilling.status != :repriced { continue }

    var told = copy records
    for edit change in told.changes {
      if rebilling.late_changes.has(change) { change.reported = days_after(change.date, -1) }
    }

    expect known_new_rate_wh(world, told, i) == new_rate_wh_from(world, records.changes, bill.meter)
  }
}

test "the late changes that are named explain each repricing" (world: World) {
  expect_the_named_changes_to_explain(world)
}

data Resizing { timing: Timing, removed: Steps, installed: Steps }

// A battery's size bears on the old terms here, though it takes no share of the exports.
test "they explain it too where a battery is repaired, and a larger one ends the terms" (
  world: World,
  repairs: [Resizing; 4],
) {
  events = repairs.map(each => {
    each.timing.event(:repair(which: 1, removed: each.removed, installed: each.installed))
  })

  expect_the_named_changes_to_explain(World {
    ..world,
    batteries: :end,
    second_original: Kind.backup_battery,
    events: events + world.events,
  })
}

// The panels come down, a battery goes in and is resized, and some panels go back up. The repairs
// choose their equipment by its position, so other changes can send them to another piece.
data Reroofing {
  timings: [Timing; 5],
  battery: Steps,
  battery_removed: Steps,
  battery_installed: Steps,
  second_removed: Steps,
  panels_restored: Steps,
}

test "periods with the panels down match the model, and name the changes that reprice them" (
  world: World,
  reroofing: Reroofing,
  slips: [Slip?; 8],
) {
  jobs: List<Job> = [
    :take_down_panels,
    :add(:exporting_battery, reroofing.battery),
    :repair(which: 2, removed: reroofing.battery_removed, installed: reroofing.battery_installed),
    :repair(which: 1, removed: reroofing.second_removed, installed: 0),
    :repair(which: 0, removed: 0, installed: reroofing.panels_restored),
  ]

  // The first two come early in the year.
  var events = List.filled_by(5, i => reroofing.timings[i].event(jobs[i]))
  for edit event in events[..2] { event.on /= 3 }

  reroofed = World { ..world, events: events + world.events }
  expect_verdicts_shares_and_quotes_to_match(reroofed)
  expect_repricing_to_match(reroofed, slips)
  expect_the_named_changes_to_explain(reroofed)
}

data Replacement { timing: Timing, which: u8, removed: Steps, extra: ToleranceSteps }

test "years of slightly larger replacements match the model, and name the changes that reprice them" (
  world: World,
  repairs: [Replacement; 6],
  slips: [Slip?; 8],
) {
  events = repairs.map(each => {
    Replacement { timing, which, removed, extra } = each
    timing.event(:repair(which: which, removed: removed, installed: min(removed + extra, 7)))
  })

  repaired = World { ..world, events: events + world.events }
  expect_verdicts_shares_and_quotes_to_match(repaired)
  expect_repricing_to_match(repaired, slips)
  expect_the_named_changes_to_explain(repaired)
}

fn paid_on(statements: [Statement]) -> Money {
  statements.sum(each => each.fixed_charge + each.energy_charge - each.credit_used)
}

test "reporting late costs just what reporting on time would have" (
  world: World,
  settled: PeriodCount,
) {
  var records = records_of(world)
  records.statements = statements_of(world, records, List.filled(settled, none))
  late = solar.assess(records)

  // A statement that emptied the bank shows no choice to leave credit there.
  var timely_world = copy world, timely = reported_in_time(records)
  for i, bill in late.bills {
    if bill.rebilling?.as_issued.balance == 0 { timely_world.habits[i].spending_cap = none }
  }

  timely.statements = statements_of(timely_world, timely, List.filled(settled, none))
  on_time = solar.assess(timely)
  expect late.bills.map(bill => bill.figures) == on_time.bills.map(bill => bill.figures)
  expect late.credits.today == on_time.credits.today
  expect paid_on(records.statements) + late.owed == paid_on(timely.statements)
}

test "statements that follow the rules give the bills that the rules do" (
  world: World,
  settled: PeriodCount,
) {
  var by_the_book = copy world
  for edit habit in by_the_book.habits {
    habit = Habit { ..habit, own_expiry: none, spending_cap: none }
  }

  var records = records_of(world)
  unbilled = solar.assess(records)
  records.statements = statements_of(by_the_book, records, List.filled(settled, none))
  billed = solar.assess(records)

  expect billed.bills.map(bill => bill.figures) == unbilled.bills.map(bill => bill.figures)
  expect billed.credits.today == unbilled.credits.today
  expect paid_on(records.statements) + billed.owed
    == unbilled.bills[..settled].sum(bill => bill.figures.amount_due)
}

test "until a timely report would have changed a bill, a late one costs nothing" (
  world: World,
  slips: [Slip?; 8],
) {
  var late = records_of(world), on_time = reported_in_time(late)

  var settled = 0
  while settled < 8
      and known_new_rate_wh(world, late, settled) == known_new_rate_wh(world, on_time, settled) {
    settled += 1
  }

  late.statements = statements_of(world, late, slips[..settled])
  on_time.statements = late.statements
  report = solar.assess(late)
  expect report.owed == 0
  expect report == Report {
    ..solar.assess(on_time),
    decisions: report.decisions,
    later_unchecked_days: report.later_unchecked_days,
  }
}

test "an unreported like-for-like repair changes nothing else" (
  world: World,
  on: DayOfYear,
  slips: [Slip?; 6],
) {
  var records = records_of(world)
  records.statements = statements_of(world, records, slips)
  without = solar.assess(records)

  watts = min(200, 200 * model_on(world, records.changes, date_of(on)).rows[0].filled)
  records.changes.push(Change { date: date_of(on), work: samples.swap_panels("0", watts, watts) })
  expect Report { ..solar.assess(records), decisions: without.decisions } == without
}

test "a statement is refused just when it's issued after today" (
  world: World,
  period: u8,
  issue_delay: DaysLater,
) {
  var records = records_of(world)
  records.statements = statements_of(world, records, List.filled(8, none))
  which = Int(period) % 8
  to = records.statements[which].to
  issued = days_after(to, issue_delay)
  records.statements[which].issued = issued
  if issued > records.today {
    expect solar.assess(records) fails Problem.in_periods(:issued_after_today(to, issued))
  } else {
    expect solar.assess(records).bills[which].rebilling is not none
  }
}
