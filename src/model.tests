// Compares the library with a slow model on generated years. The model follows README.md a day at
// a time, and uses none of the library's code.
import time { Date }
import ./billing { MeterTotal, Prices }
import ./history { Change, System }
import ./ledger { Statement }
import ./roof { Equipment, Repair, Work }
import ./samples { day }
import ./solar { Records, Report, Rules }
import ./terms { Allowance, BatteryRule, Expansion, Kind, OverAllowance, Verdict, Whichever }
import ./units { Money }

// Sizes are in steps of 200 W, so that totals often land exactly on a limit.
type Steps = Int where 0 <= it <= 7
type DayOfYear = Int where 0 <= it < 240
type Usage = Int where 0 <= it <= 900_000
type CreditMonths = Int where 0 <= it <= 4
type Job = add(Kind, Steps) | repair(which: u8, removed: Steps, installed: Steps)
data Event { on: DayOfYear, report_delay: DayOfYear?, job: Job }

data World {
  whichever: Whichever,
  over_allowance: OverAllowance,
  batteries: BatteryRule,
  has_limit: Bool,
  has_original_battery: Bool,
  runs_out_on: DayOfYear?,
  is_new_rate_higher: Bool,
  credit_months: CreditMonths,
  events: List<Event>,
  usage: [(Usage, Usage); 8],
}

fn date_of(n: Int) -> Date { day("2025-01-01").plus_days(n) else panic("a near date") }

fn original_equipment(world: World) -> List<Equipment> {
  panels = Equipment { name: "0", watts: 4000 }
  battery = Equipment { name: "1", kind: :backup_battery, watts: 1000 }
  if world.has_original_battery { [panels, battery] } else { [panels] }
}

// Turns the events into changes that can have happened, in order of date.
fn changes_of(world: World) -> List<Change> {
  var changes = List<Change>(), sizes = original_equipment(world).map(each => Int(each.watts))
  for event in world.events.first_items(8).sorted_by(each => each.on) {
    work: Work = match event.job {
      :add(kind, steps) => {
        sizes.push(200 * (steps + 1))
        :add(Equipment { name: "{sizes.size - 1}", kind, watts: 200 * (steps + 1) })
      }
      :repair(which, removed, installed) => {
        at = which % sizes.size

        // Something is always left, so that there's equipment to export from.
        removed_watts = min(200 * removed, sizes[at] - 200)
        sizes[at] += 200 * installed - removed_watts
        :repair(Repair { name: "{at}", removed_watts, installed_watts: 200 * installed })
      }
    }

    reported = event.report_delay.map(delay => date_of(event.on + delay))
    changes.push(Change { date: date_of(event.on), reported, work })
  }

  changes
}

// Eight months of records, with no statements.
fn records_of(world: World) -> Records {
  ends = date_of(world.runs_out_on else 1000)
  prices = Prices {
    from: date_of(0),
    import_price: 0.31,
    old_rate: 0.27,
    new_rate: if world.is_new_rate_higher { 0.41 } else { 0.07 },
    fixed_charge: 9,
  }

  Records {
    today: date_of(250),
    rules: Rules {
      old_terms_years: 20,
      credit_months: world.credit_months,
      expansion: Expansion {
        allowance: Allowance { watts: 1400, percent: 15, whichever: world.whichever },
        over_allowance: world.over_allowance,
        batteries: world.batteries,
        max_system_watts: if world.has_limit { 6000 } else { none },
      },
      prices: [prices],
    },
    system: System {
      connected: Date { ..ends, year: ends.year - 20 },
      equipment: original_equipment(world),
    },
    changes: changes_of(world),
    meter_totals: List.filled_by(8, i => {
      samples.month("2025-0{i + 1}", world.usage[i].0, world.usage[i].1)
    }),
  }
}

// The model holds each piece of equipment as a row of 200 W slots. A slot gets its rate when it's
// first filled, and keeps it.
data Row { name: Text, kind: Kind, is_old: List<Bool>, filled: Int }
data Model { rows: List<Row>, is_over: Bool = false, verdicts: List<Verdict> = [] }

fn takes_part(world: World, kind: Kind) -> Bool {
  kind == :panels or (kind == :exporting_battery and world.batteries == :counted)
}

fn Model.verdict(self, world: World, kind: Kind, new_slots: Int) -> Verdict {
  size = 200
    * (new_slots + @rows.sum(row => if takes_part(world, row.kind) { row.is_old.size } else { 0 }))
  allowed = if world.whichever == :greater { 5400 } else { 4600 }
  if @is_over { return :already_ended }
  if new_slots == 0 { return :keeps }
  if kind != :panels and world.batteries == :end { return :ends }
  if not takes_part(world, kind) { return :keeps }
  if world.has_limit and size > 6000 { return :ends }
  if size <= allowed { :keeps } else if world.over_allowance == :split { :splits } else { :ends }
}

fn Model.change(edit self, world: World, work: Work) {
  (name, step) = match work {
    :add(equipment) => {
      @rows.push(Row { name: equipment.name, kind: equipment.kind, is_old: [], filled: 0 })
      (equipment.name, Int(equipment.watts))
    }
    :repair(repair) => (repair.name, repair.installed_watts - repair.removed_watts)
  }

  at = @rows.find_where(row => row.name == name) else panic("no such row")
  @rows[at].filled += step / 200
  filled = @rows[at].filled
  verdict = @verdict(world, @rows[at].kind, max(filled - @rows[at].is_old.size, 0))
  while @rows[at].is_old.size < filled { @rows[at].is_old.push(verdict == :keeps) }
  if verdict == :ends { @is_over = true }
  @verdicts.push(verdict)
}

// Returns the model after the last day, and each month's slot-days by equipment and rate.
fn run_model(world: World, changes: [Change]) -> (Model, List<Map<(Text, Bool), Int>>) {
  var model = Model {
    rows: original_equipment(world).map(each => {
      filled = each.watts / 200
      Row { name: each.name, kind: each.kind, is_old: List.filled(filled, true), filled }
    }),
  }

  var months = List.filled(9, Map<(Text, Bool), Int>())
  for n in 0..=250 {
    date = date_of(n)
    if world.runs_out_on == n { model.is_over = true }
    for change in changes {
      if change.date == date { model.change(world, change.work) }
    }

    for row in model.rows {
      if not takes_part(world, row.kind) { continue }
      for is_old in row.is_old[..row.filled] {
        months[date.month - 1].increment((row.name, is_old and not model.is_over))
      }
    }
  }

  (model, months)
}

test "verdicts, shares and the largest addition match the model" (world: World) {
  records = records_of(world)
  report = solar.assess(records)
  (model, months) = run_model(world, records.changes)
  expect report.decisions.map(each => each.verdict) == model.verdicts

  for i, bill in report.bills {
    whole = months[i].values().sum()
    expect bill.shares.size == months[i].size
    for share in bill.shares {
      slot_days =
        months[i].get((share.equipment, share.rate == :old_rate)) else panic("no such stake")
      expect (share.watt_hours * whole - bill.meter.exported_wh * slot_days).abs() < whole
    }
  }

  slots = List.filled_by(10, n => n + 1).count(n => model.verdict(world, :panels, n) == :keeps)
  expect report.largest_addition.panels == if slots == 0 { :nothing } else { :up_to(200 * slots) }
}

fn credit_for(world: World, i: Int, new_wh: Int) -> Money {
  new_rate = if world.is_new_rate_higher { 41 } else { 7 }
  Money.units(((world.usage[i].1 - new_wh) * 27 + 500) / 1000 + (new_wh * new_rate + 500) / 1000)
}

// In the model's bank, month i's cents stay in place i, and can be spent for `credit_months` more.
test "bills and banked credit match the model" (world: World) {
  report = solar.assess(records_of(world))
  var cents = List<Int>()
  for i, bill in report.bills {
    old_wh = bill.shares.sum(share => if share.rate == :old_rate { share.watt_hours } else { 0 })
    cents.push(credit_for(world, i, world.usage[i].1 - old_wh).units)

    var unpaid = (world.usage[i].0 * 31 + 500) / 1000
    oldest = max(i - world.credit_months, 0)
    for j in oldest..=i {
      paid = min(unpaid, cents[j])
      cents[j] -= paid
      unpaid -= paid
    }

    expect bill.figures.amount_due.units == 900 + unpaid
    expect bill.figures.balance.units == cents[oldest..].sum()
  }

  // Today is in the ninth month.
  left = List
    .filled_by(8, j => (j + 1 + world.credit_months, cents[j]))
    .filter(((expires, amount)) => expires >= 9 and amount > 0)
  expect report.credits.today.map(credit => (Int(credit.expires.month), credit.amount.units))
    == left
}

// The changes that the utility had been told of, less any repair of something that it didn't know
// was there.
fn known_changes(world: World, changes: [Change], issued: Date) -> List<Change> {
  var known = List<Change>()
  var sizes = Map.of(original_equipment(world), each => (each.name, Int(each.watts)))
  for change in changes {
    if (change.reported else issued) >= issued { continue }
    match change.work {
      :add(equipment) => sizes[equipment.name] = equipment.watts
      :repair(repair) => {
        size = sizes.get(repair.name) else continue
        if size < repair.removed_watts { continue }
        sizes[repair.name] = size - repair.removed_watts + repair.installed_watts
      }
    }

    known.push(change)
  }

  known
}

// Month i's new-rate watt-hours from these changes, or none if it has exports and nothing ran.
fn new_rate_wh_from(world: World, changes: [Change], i: Int) -> Int? {
  (_, months) = run_model(world, changes)
  exported = world.usage[i].1
  whole = months[i].values().sum()
  if whole == 0 {
    return if exported == 0 { 0 } else { none }
  }

  // The watt-hours that are left over go to those that lost the most, and then to the older.
  stakes = months[i].entry_list().sorted_by(each => {
    (-(exported * each.value % whole), each.key.0.to_int() else panic("no number"), not each.key.1)
  })

  left_over = exported - stakes.sum(each => exported * each.value / whole)
  var total = 0
  for at, stake in stakes {
    if stake.key.1 { continue }
    total += exported * stake.value / whole + if at < left_over { 1 } else { 0 }
  }

  total
}

fn day_of_issue(meter: MeterTotal) -> Date { meter.to.plus_days(5) else panic("a near date") }

// Month i's new-rate watt-hours, from the changes that were known when its statement was issued.
fn known_new_rate_wh(world: World, records: Records, i: Int) -> Int? {
  issued = day_of_issue(records.meter_totals[i])
  new_rate_wh_from(world, known_changes(world, records.changes, issued), i)
}

// What can be wrong with a statement, whatever the utility knew.
type Slip = all_old_rate | all_new_rate | new_rate_wh_left_out | extra_cents(u8)

// What a utility would have issued, pricing each month by the changes that it knew of at the time.
// There's a statement for each item of `slips`. If it knew of nothing running, it pays the old
// rate.
fn statements_of(world: World, records: Records, slips: [Slip?]) -> List<Statement> {
  var statements = List<Statement>(), banked = List<Money>()
  for i, slip in slips {
    meter = records.meter_totals[i]
    new_rate_wh = match slip {
      some(:all_old_rate) => 0
      some(:all_new_rate) => Int(meter.exported_wh)
      else => known_new_rate_wh(world, records, i) else 0
    }

    energy_charge = Money.units((meter.imported_wh * 31 + 500) / 1000)
    var credit_earned = credit_for(world, i, new_rate_wh)
    if slip is some(:extra_cents(cents)) { credit_earned += Money.units(cents) }

    banked.push(credit_earned)
    var credit_used: Money = 0
    for j in max(i - records.rules.credit_months, 0)..=i {
      paid = min(energy_charge - credit_used, banked[j])
      banked[j] -= paid
      credit_used += paid
    }

    statements.push(Statement {
      to: meter.to,
      issued: day_of_issue(meter),
      energy_charge,
      fixed_charge: 9,
      new_rate_wh: if slip is some(:new_rate_wh_left_out) { 0 } else { new_rate_wh },
      credit_earned,
      credit_used,
    })
  }

  statements
}

type SettledMonths = Int where 0 <= it <= 8

test "reporting late costs just what reporting on time would have" (
  world: World,
  settled: SettledMonths,
) {
  var records = records_of(world)
  on_time = solar.assess(records)
  records.statements = statements_of(world, records, List.filled(settled, none))
  late = solar.assess(records)

  expect late.bills.map(bill => bill.figures) == on_time.bills.map(bill => bill.figures)
  expect late.credits.today == on_time.credits.today

  paid = records.statements.sum(each => each.fixed_charge + each.energy_charge - each.credit_used)
  expect paid + late.owed == on_time.bills[..settled].sum(bill => bill.figures.amount_due)
}

test "which statements are repriced matches the model" (world: World, slips: [Slip?; 8]) {
  var records = records_of(world)
  records.statements = statements_of(world, records, slips)
  for i, bill in solar.assess(records).bills {
    statement = records.statements[i]
    by_rules = new_rate_wh_from(world, records.changes, i) else panic("something is always left")
    is_repriced =
      known_new_rate_wh(world, records, i) != by_rules and statement.new_rate_wh != by_rules

    rebilling = bill.rebilling else panic("each month has a statement")
    expect (rebilling.status == :repriced) == is_repriced
    expect rebilling.late_changes.is_empty() == not is_repriced

    credit = bill.figures.charges.credit_earned
    credit_by_rules = credit_for(world, i, by_rules)
    expect credit == if is_repriced { credit_by_rules } else { statement.credit_earned }
    expect credit + rebilling.unexplained_credit == credit_by_rules
  }
}

test "until a timely report would have changed a bill, a late one costs nothing" (
  world: World,
  slips: [Slip?; 8],
) {
  var late = records_of(world), on_time = records_of(world)
  for edit change in on_time.changes { change.reported = change.date }

  var settled = 0
  while settled < 8
      and known_new_rate_wh(world, late, settled) == known_new_rate_wh(world, on_time, settled) {
    settled += 1
  }

  late.statements = statements_of(world, late, slips[..settled])
  on_time.statements = late.statements
  report = solar.assess(late)
  expect report.owed == 0
  expect report == Report { ..solar.assess(on_time), decisions: report.decisions }
}

test "an unreported like-for-like repair changes nothing else" (
  world: World,
  on: DayOfYear,
  slips: [Slip?; 6],
) {
  var records = records_of(world)
  records.statements = statements_of(world, records, slips)
  without = solar.assess(records)

  records.changes.push(Change { date: date_of(on), work: samples.swap_panels("0", 200, 200) })
  expect Report { ..solar.assess(records), decisions: without.decisions } == without
}

test "the quoted addition keeps the old rate, and one more watt doesn't" (world: World) {
  records = records_of(world)
  largest = if solar.assess(records).largest_addition.panels is :up_to(watts) { watts } else { 0 }
  for watts in max(largest, 1)..=largest + 1 {
    addition = Change { date: records.today, work: samples.add_panels("next", watts) }
    decisions = solar.assess(Records { ..records, changes: records.changes + [addition] }).decisions
    expect (decisions.last()?.verdict == :keeps) == (watts == largest)
  }
}
