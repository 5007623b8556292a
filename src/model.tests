// Compares the library with a slow model on generated years. The model follows README.md a day at
// a time, and uses none of the library's code.
import time { Date }
import ./bank { Credit }
import ./billing { MeterTotal, Prices }
import ./estimate { Forecast, TypicalMonth }
import ./history { Change, System }
import ./ledger { Statement }
import ./outlooks { Outlook, Outlooks }
import ./readings { summary_of }
import ./records { Records, Rules }
import ./refusals { Problem }
import ./report { Bill, LargestAddition, Report }
import ./roof { Equipment, Repair, Work }
import ./samples
import ./solar
import ./terms { Allowance, BatteryRule, Expansion, Kind, OverAllowance, Room, Verdict, Whichever }
import ./units { Money, Price, Watts }

// Sizes are in steps of 200 W, so that totals often land exactly on a limit.
type Steps = Int where 0 <= it <= 7
type ToleranceSteps = Int where 0 <= it <= 5
type LimitSteps = Int where 0 <= it <= 10

type DayOfYear = Int where 0 <= it < 300
type DaysLater = Int where 0 <= it < 300
type FewDays = Int where 0 <= it <= 45
type CreditMonths = Int where 0 <= it <= 4
type MonthsAhead = Int where 1 <= it <= 8
type PeriodCount = Int where 0 <= it <= 8
type FewPeriods = Int where 1 <= it <= 4

type Energy = Int where 0 <= it <= 900_000    // The watt-hours of one period.
type Sunshine = Int where 0 <= it <= 225_000  // What a kilowatt of panels makes in a month.
type CentsPerKwh = Int where 0 <= it <= 60

type Job = add(Kind, Steps) | repair(which: u8, removed: Steps, installed: Steps) | take_down_panels

data Event { on: DayOfYear, report_delay: DaysLater?, job: Job }
data Reading { imported_wh: Energy, exported_wh: Energy }
data OpeningCredit { expires: DayOfYear, cents: u16 }

data Tariff {
  from: DayOfYear,
  import_price: CentsPerKwh,
  old_rate: CentsPerKwh,
  new_rate: CentsPerKwh,
  fixed_charge: u8,
}

// When a job is done, for a test that chooses the job. It's reported at once or never.
data Timing { on: DayOfYear, is_reported: Bool }

fn Timing.event(self, job: Job) -> Event {
  Event { on: @on, report_delay: if @is_reported { 0 } else { none }, job }
}

// How the utility writes up one period. None of this is a slip.
data Habit {
  issue_delay: DaysLater,
  own_expiry: DaysLater?,  // The days that its credit lasts, if the statement says.
  spending_cap: u16?,      // The most cents of credit that it chooses to spend.
}

data World {
  whichever: Whichever,
  over_allowance: OverAllowance,
  batteries: BatteryRule,
  limit: LimitSteps?,  // How far the limit on the system's size is above its original size.
  tolerance: ToleranceSteps,
  second_original: Kind?,
  runs_out_on: DayOfYear?,
  is_new_rate_higher: Bool,
  credit_months: CreditMonths,
  events: List<Event>,
  readings: [Reading; 8],
  days_short: [FewDays; 8]?,  // How far each period is short of 46 days. With none, they're months.
  days_since: FewDays,        // From the end of the last period to today.
  later_tariffs: List<Tariff>,
  opening_credits: List<OpeningCredit>,
  habits: [Habit; 8],
}

fn days_after(date: Date, n: Int) -> Date { date.plus_days(n) else panic("a near date") }
fn date_of(n: Int) -> Date { days_after(Date { year: 2025, month: 1, day: 1 }, n) }

// If the second piece counts, it makes the percentage the greater of the two allowances.
fn original_equipment(world: World) -> List<Equipment> {
  panels = Equipment { name: "0", watts: 4000 }
  kind = world.second_original else return [panels]
  [panels, Equipment { name: "1", kind, watts: if kind == :backup_battery { 1000 } else { 8000 } }]
}

fn original_watts(world: World) -> Int {
  original_equipment(world).sum(each => if takes_part(world, each.kind) { each.watts } else { 0 })
}

fn size_limit(world: World) -> Watts? { original_watts(world) + 200 * (try world.limit) }

data Piece { name: Text, kind: Kind, watts: Int }

fn Piece.repair(edit self, removed_watts: Int, installed_watts: Int) -> Work {
  @watts += installed_watts - removed_watts
  :repair(Repair { name: @name, removed_watts, installed_watts })
}

// Turns the events into changes that can have happened, in order of date.
fn changes_of(world: World) -> List<Change> {
  var changes = List<Change>()
  var pieces = original_equipment(world)
    .map(each => Piece { name: each.name, kind: each.kind, watts: each.watts })
  for event in world.events.first_items(8).sorted_by(each => each.on) {
    var works = List<Work>()
    match event.job {
      :add(kind, steps) => {
        name = "{pieces.size}"
        pieces.push(Piece { name, kind, watts: 200 * (steps + 1) })
        works.push(:add(Equipment { name, kind, watts: 200 * (steps + 1) }))
      }
      :repair(which, removed, installed) => {
        at = which % pieces.size
        works.push(pieces[at].repair(min(200 * removed, pieces[at].watts), 200 * installed))
      }
      :take_down_panels => for edit piece in pieces {
        if piece.kind == :panels { works.push(piece.repair(piece.watts, 0)) }
      }
    }

    reported = event.report_delay.map(delay => date_of(event.on + delay))
    for work in works {
      changes.push(Change { date: date_of(event.on), reported, work })
    }
  }

  changes
}

fn meter_totals_of(world: World) -> List<MeterTotal> {
  var meters = List<MeterTotal>(), from = date_of(0)
  changes = changes_of(world)
  for i, Reading { imported_wh, exported_wh } in world.readings {
    to = match world.days_short {
      some(short) => days_after(from, 45 - short[i])
      none => from.year_month().last_day()
    }

    // Exports need equipment to come from.
    var meter = MeterTotal { from, to, imported_wh, exported_wh }
    if stakes_in(world, changes, meter).is_empty() { meter.exported_wh = 0 }
    meters.push(meter)
    from = days_after(to, 1)
  }

  meters
}

// The tariffs are in no order, and no two begin on one day.
fn tariffs_of(world: World) -> List<Tariff> {
  new_rate: CentsPerKwh = if world.is_new_rate_higher { 41 } else { 7 }
  first = Tariff { from: 0, import_price: 31, old_rate: 27, new_rate, fixed_charge: 9 }
  var tariffs: List<Tariff> = [first]
  for tariff in world.later_tariffs.first_items(3) {
    if not tariffs.any(each => each.from == tariff.from) { tariffs.push(tariff) }
  }

  tariffs
}

// Eight periods of records, with no statements. The changes after today are plans.
fn records_of(world: World) -> Records {
  ends = date_of(world.runs_out_on else 1000)
  meter_totals = meter_totals_of(world)
  prices = tariffs_of(world).map(tariff => Prices {
    from: date_of(tariff.from),
    import_price: Price.units(10_000 * tariff.import_price),
    old_rate: Price.units(10_000 * tariff.old_rate),
    new_rate: Price.units(10_000 * tariff.new_rate),
    fixed_charge: Money.units(100 * Int(tariff.fixed_charge)),
  })

  Records {
    today: days_after(meter_totals[7].to, world.days_since),
    rules: Rules {
      old_terms_years: 20,
      credit_months: world.credit_months,
      expansion: Expansion {
        allowance: Allowance { watts: 1400, percent: 15, whichever: world.whichever },
        over_allowance: world.over_allowance,
        batteries: world.batteries,
        max_system_watts: size_limit(world),
        repair_tolerance_watts: 200 * world.tolerance,
      },
      prices,
    },
    system: System {
      connected: Date { ..ends, year: ends.year - 20 },
      equipment: original_equipment(world),
    },
    changes: changes_of(world),
    opening_credits: world.opening_credits.first_items(4)
      .map(each => Credit { expires: date_of(each.expires), amount: Money.units(each.cents) }),
    meter_totals,
  }
}

// The model holds each piece of equipment as a row of 200 W slots. A slot gets its rate when it's
// first filled, and keeps it.
data Row { name: Text, kind: Kind, is_old: List<Bool>, filled: Int }

data Model {
  rows: List<Row>,
  is_over: Bool = false,
  verdicts: List<Verdict> = [],
  forgiven: List<Bool> = [],
  down_watts: List<Int> = [],   // After each change, the empty slots that take part.
  added_watts: List<Int> = [],  // Each change's new slots that take part.
}

fn takes_part(world: World, kind: Kind) -> Bool {
  kind == :panels or (kind == :exporting_battery and world.batteries == :counted)
}

fn allowed_size(world: World) -> Int {
  original = original_watts(world)
  limits = [original + 1400, original * 115 / 100].sorted()
  if world.whichever == :greater { limits[1] } else { limits[0] }
}

fn Model.size_with(self, world: World, new_slots: Int) -> Int {
  200
    * (new_slots + @rows.sum(row => if takes_part(world, row.kind) { row.is_old.size } else { 0 }))
}

// The verdict on so many new slots, if they aren't forgiven.
fn Model.verdict(self, world: World, kind: Kind, new_slots: Int) -> Verdict {
  size = @size_with(world, new_slots)
  allowed = allowed_size(world)
  if @is_over { return :already_ended }
  if new_slots == 0 { return :keeps }
  if kind != :panels and world.batteries == :end { return :ends }
  if not takes_part(world, kind) { return :keeps }
  if size_limit(world) is some(limit) and size > limit { return :ends }
  if size <= allowed { :keeps } else if world.over_allowance == :split { :splits } else { :ends }
}

fn Model.change(edit self, world: World, work: Work) {
  (name, step) = match work {
    :add(equipment) => {
      @rows.push(Row { name: equipment.name, kind: equipment.kind, is_old: [], filled: 0 })
      (equipment.name, Int(equipment.watts))
    }
    :repair(repair) => (repair.name, repair.installed_watts - repair.removed_watts)
  }

  at = @rows.find_where(row => row.name == name) else panic("no such row")
  @rows[at].filled += step / 200
  filled = @rows[at].filled
  kind = @rows[at].kind
  new_slots = max(filled - @rows[at].is_old.size, 0)
  var verdict = @verdict(world, kind, new_slots)
  is_forgiven = verdict == :ends and work is :repair(_) and 1 <= new_slots <= world.tolerance
  if is_forgiven {
    is_too_large = takes_part(world, kind) and @size_with(world, new_slots) > allowed_size(world)
    verdict = if is_too_large { :splits } else { :keeps }
  }

  while @rows[at].is_old.size < filled { @rows[at].is_old.push(verdict == :keeps) }
  if verdict == :ends { @is_over = true }
  @verdicts.push(verdict)
  @forgiven.push(is_forgiven)
  @added_watts.push(if takes_part(world, kind) { 200 * new_slots } else { 0 })
  @down_watts.push(
    200
      * @rows.sum(row => if takes_part(world, row.kind) { row.is_old.size - row.filled } else { 0 })
  )
}

// One piece of equipment's slots on one rate.
data Holding { name: Text, is_old: Bool }
type SlotDays = Map<Holding, Int>

fn slot_days_where(slot_days: SlotDays, is_wanted: fn(Holding) -> Bool) -> Int {
  slot_days.entry_list().sum(each => if is_wanted(each.key) { each.value } else { 0 })
}

data Run { model: Model, slot_days: SlotDays }

// Returns the model after the day `last`, and the slot-days from `first` until then. They're those
// of the equipment that takes part, or with `of_batteries`, of the exporting batteries.
fn run_model(
  world: World,
  changes: [Change],
  first: Date,
  last: Date,
  of_batteries: Bool = false,
) -> Run {
  var model = Model {
    rows: original_equipment(world).map(each => {
      filled = each.watts / 200
      Row { name: each.name, kind: each.kind, is_old: List.filled(filled, true), filled }
    }),
  }

  var slot_days = SlotDays()
  for n, date in date_of(0).through(last) {
    if world.runs_out_on == n { model.is_over = true }
    for change in changes {
      if change.date == date { model.change(world, change.work) }
    }

    if date < first { continue }
    for row in model.rows {
      is_wanted = if of_batteries {
        row.kind == :exporting_battery
      } else {
        takes_part(world, row.kind)
      }

      if not is_wanted { continue }
      for is_old in [true, false] {
        slots = row.is_old[..row.filled].count(
          each => ((each or of_batteries) and not model.is_over) == is_old
        )
        if slots > 0 {
          slot_days.get_or_insert(Holding { name: row.name, is_old }, 0) += slots
        }
      }
    }
  }

  Run { model, slot_days }
}

// The slot-days that share a period's exports.
fn stakes_in(world: World, changes: [Change], meter: MeterTotal) -> SlotDays {
  counted = run_model(world, changes, meter.from, meter.to).slot_days
  if meter.exported_wh == 0 or not counted.is_empty() { return counted }
  run_model(world, changes, meter.from, meter.to, of_batteries: true).slot_days
}

fn model_on(world: World, changes: [Change], date: Date) -> Model {
  run_model(world, changes, date, date).model
}

fn expect_verdicts_shares_and_quotes_to_match(world: World) {
  records = records_of(world)
  report = solar.assess(records)
  at_last = model_on(world, records.changes, date_of(300))
  expect report.decisions.map(each => each.verdict) == at_last.verdicts
  expect report.decisions.map(each => each.reason.explanation.contains("forgiven as a close match"))
    == at_last.forgiven
  expect report.decisions.map(each => each.down_watts) == at_last.down_watts

  for bill in report.bills {
    stakes = stakes_in(world, records.changes, bill.meter)
    whole = stakes.values().sum()
    expect bill.shares.size == stakes.size
    for share in bill.shares {
      holding = Holding { name: share.equipment, is_old: share.rate == :old_rate }
      slot_days = stakes.get(holding) else panic("no such stake")
      expect (share.watt_hours * whole - bill.meter.exported_wh * slot_days).abs() < whole
    }
  }

  model = model_on(world, records.changes, records.today)
  expect (report.old_terms.end <= records.today) == model.is_over
  for (kind, room) in quotes(report) {
    slots = List.filled_by(20, n => n + 1).count(n => model.verdict(world, kind, n) == :keeps)
    expect room == match slots {
      0 => Room.nothing
      20 => :any_size
      else => :up_to(200 * slots)
    }
  }
}

test "verdicts, shares and the largest addition match the model" (world: World) {
  expect_verdicts_shares_and_quotes_to_match(world)
}

fn quotes(report: Report) -> List<(Kind, Room)> {
  LargestAddition { panels, exporting_battery, backup_battery } = report.largest_addition
  [(:panels, panels), (:exporting_battery, exporting_battery), (:backup_battery, backup_battery)]
}

fn tariff_for(world: World, meter: MeterTotal) -> Tariff {
  tariffs_of(world).filter(each => date_of(each.from) <= meter.from).max_by(each => each.from)
    else panic("the first tariff begins with the first period")
}

fn fixed_charge_for(world: World, meter: MeterTotal) -> Money {
  Money.units(100 * Int(tariff_for(world, meter).fixed_charge))
}

fn energy_charge_for(world: World, meter: MeterTotal) -> Money {
  Money.units((meter.imported_wh * tariff_for(world, meter).import_price + 500) / 1000)
}

fn credit_for(world: World, meter: MeterTotal, new_wh: Int) -> Money {
  Tariff { old_rate, new_rate, .. } = tariff_for(world, meter)
  old_wh = meter.exported_wh - new_wh
  Money.units((old_wh * old_rate + 500) / 1000 + (new_wh * new_rate + 500) / 1000)
}

// Steps through the calendar a month at a time.
fn expiry_for(world: World, meter: MeterTotal) -> Date {
  var month_end = meter.to.year_month().last_day()
  is_month_end = meter.to == month_end
  for _ in 0..world.credit_months { month_end = days_after(month_end, 1).year_month().last_day() }
  if is_month_end or month_end.day < meter.to.day { return month_end }
  Date { ..month_end, day: meter.to.day }
}

// The model's bank keeps every credit in the order that it came, even once it's spent or expired.
data Jar { credits: List<Credit> }

fn Jar.good_on(self, date: Date) -> List<Credit> {
  @credits.filter(each => each.expires >= date and each.amount > 0).sorted_by(each => each.expires)
}

fn Jar.worth_on(self, date: Date) -> Money { @good_on(date).sum(each => each.amount) }

// Pays as much of `wanted` as it can, and returns what it paid.
fn Jar.pay(edit self, date: Date, wanted: Money) -> Money {
  var paid: Money = 0
  while paid < wanted and @good_on(date).first() is some(soonest) {
    part = min(wanted - paid, soonest.amount)
    at = @credits.find(soonest) else panic("it's one of the credits")
    @credits[at].amount -= part
    paid += part
  }

  paid
}

test "bills and banked credit match the model" (world: World) {
  records = records_of(world)
  report = solar.assess(records)
  var jar = Jar { credits: records.opening_credits }, last_looked = date_of(0)
  for i, meter in records.meter_totals {
    figures = report.bills[i].figures
    expect figures.credit_lapsed == jar.worth_on(last_looked) - jar.worth_on(meter.to)
    last_looked = meter.to

    new_wh = new_rate_wh_from(world, records.changes, meter)
      else panic("exports have equipment to come from")
    amount = credit_for(world, meter, new_wh)
    jar.credits.push(Credit { earned: meter.to, expires: expiry_for(world, meter), amount })

    energy_charge = energy_charge_for(world, meter)
    paid = jar.pay(meter.to, energy_charge)
    expect figures.amount_due == fixed_charge_for(world, meter) + energy_charge - paid
    expect figures.balance == jar.worth_on(meter.to)
  }

  expect report.credits.today == jar.good_on(records.today)
  expect report.credits.lapsed_since_last_period
    == jar.worth_on(last_looked) - jar.worth_on(records.today)
}

// The changes that the utility had been told of, less any repair of something that it didn't know
// was there.
fn known_changes(world: World, changes: [Change], issued: Date) -> List<Change> {
  var known = List<Change>()
  var sizes = Map.of(original_equipment(world), each => (each.name, Int(each.watts)))
  for change in changes {
    if (change.reported else issued) >= issued { continue }
    match change.work {
      :add(equipment) => sizes[equipment.name] = equipment.watts
      :repair(repair) => {
        size = sizes.get(repair.name) else continue
        if size < repair.removed_watts { continue }
        sizes[repair.name] = size - repair.removed_watts + repair.installed_watts
      }
    }

    known.push(change)
  }

  known
}

// A period's new-rate watt-hours from these changes, or none if it has exports and nothing ran.
fn new_rate_wh_from(world: World, changes: [Change], meter: MeterTotal) -> Int? {
  slot_days = stakes_in(world, changes, meter)
  exported = meter.exported_wh
  whole = slot_days.values().sum()
  if whole == 0 {
    return if exported == 0 { 0 } else { none }
  }

  // It's the nearest watt-hour, and half of one goes to the old rate.
  part = slot_days_where(slot_days, each => not each.is_old)
  exported * part / whole + if 2 * (exported * part % whole) > whole { 1 } else { 0 }
}

// One that's issued after today would be refused.
fn day_of_issue(world: World, records: Records, i: Int) -> Date {
  min(days_after(records.meter_totals[i].to, world.habits[i].issue_delay), records.today)
}

// Period i's new-rate watt-hours, from the changes that were known when its statement was issued.
fn known_new_rate_wh(world: World, records: Records, i: Int) -> Int? {
  known = known_changes(world, records.changes, day_of_issue(world, records, i))
  new_rate_wh_from(world, known, records.meter_totals[i])
}

// What can be wrong with a statement, whatever the utility knew.
type Slip = all_old_rate | all_new_rate | new_rate_wh_left_out | extra_cents(u8) | overcharged(u8)

// What a utility would have issued, pricing each period by the changes that it knew of at the time.
// There's a statement for each item of `slips`. If it knew of nothing running, it pays the old
// rate.
fn statements_of(world: World, records: Records, slips: [Slip?]) -> List<Statement> {
  var statements = List<Statement>(), jar = Jar { credits: records.opening_credits }
  for i, slip in slips {
    meter = records.meter_totals[i]
    new_rate_wh = match slip {
      some(:all_old_rate) => 0
      some(:all_new_rate) => Int(meter.exported_wh)
      else => known_new_rate_wh(world, records, i) else 0
    }

    var energy_charge = energy_charge_for(world, meter)
    if slip is some(:overcharged(cents)) { energy_charge += Money.units(cents) }
    var credit_earned = credit_for(world, meter, new_rate_wh)
    if slip is some(:extra_cents(cents)) { credit_earned += Money.units(cents) }

    habit = world.habits[i]
    credit_expires = habit.own_expiry.map(days => days_after(meter.to, days))
    expires = credit_expires else expiry_for(world, meter)
    jar.credits.push(Credit { expires, amount: credit_earned })
    cap = habit.spending_cap.map(cents => Money.units(cents)) else energy_charge
    credit_used = jar.pay(meter.to, min(cap, energy_charge))
    statements.push(Statement {
      to: meter.to,
      issued: day_of_issue(world, records, i),
      energy_charge,
      fixed_charge: fixed_charge_for(world, meter),
      new_rate_wh: if slip is some(:new_rate_wh_left_out) { 0 } else { new_rate_wh },
      credit_earned,
      credit_expires,
      credit_used,
    })
  }

  statements
}

// The day before, since a statement may be issued on the day of a change.
fn reported_in_time(records: Records) -> Records {
  changes =
    records.changes.map(change => Change { ..change, reported: days_after(change.date, -1) })
  Records { ..records, changes }
}

test "reporting late costs just what reporting on time would have" (
  world: World,
  settled: PeriodCount,
) {
  var records = records_of(world)
  records.statements = statements_of(world, records, List.filled(settled, none))
  late = solar.assess(records)

  // A statement that emptied the bank shows no choice to leave credit there.
  var timely_world = copy world, timely = reported_in_time(records)
  for i, bill in late.bills {
    if bill.rebilling?.as_issued.balance == 0 { timely_world.habits[i].spending_cap = none }
  }

  timely.statements = statements_of(timely_world, timely, List.filled(settled, none))
  on_time = solar.assess(timely)
  expect late.bills.map(bill => bill.figures) == on_time.bills.map(bill => bill.figures)
  expect late.credits.today == on_time.credits.today
  expect paid_on(records.statements) + late.owed == paid_on(timely.statements)
}

fn paid_on(statements: [Statement]) -> Money {
  statements.sum(each => each.fixed_charge + each.energy_charge - each.credit_used)
}

test "statements that follow the rules give the bills that the rules do" (
  world: World,
  settled: PeriodCount,
) {
  var by_the_book = copy world
  for edit habit in by_the_book.habits {
    habit = Habit { ..habit, own_expiry: none, spending_cap: none }
  }

  var records = records_of(world)
  unbilled = solar.assess(records)
  records.statements = statements_of(by_the_book, records, List.filled(settled, none))
  billed = solar.assess(records)

  expect billed.bills.map(bill => bill.figures) == unbilled.bills.map(bill => bill.figures)
  expect billed.credits.today == unbilled.credits.today
  expect paid_on(records.statements) + billed.owed
    == unbilled.bills[..settled].sum(bill => bill.figures.amount_due)
}

fn expect_repricing_to_match(world: World, slips: [Slip?]) {
  var records = records_of(world)
  records.statements = statements_of(world, records, slips)
  for i, bill in solar.assess(records).bills {
    statement = records.statements[i]
    by_rules = new_rate_wh_from(world, records.changes, bill.meter)
      else panic("exports have equipment to come from")
    is_repriced =
      known_new_rate_wh(world, records, i) != by_rules and statement.new_rate_wh != by_rules

    rebilling = bill.rebilling else panic("each period has a statement")
    expect (rebilling.status == :repriced) == is_repriced
    expect rebilling.late_changes.is_empty() == not is_repriced
    for change in rebilling.late_changes {
      expect records.changes.has(change) and change.date <= statement.to
      expect (change.reported else statement.issued) >= statement.issued
      expect not (change.work is :repair(repair) and repair.removed_watts == repair.installed_watts)
    }

    credit = bill.figures.charges.credit_earned
    credit_by_rules = credit_for(world, bill.meter, by_rules)
    expect credit == if is_repriced { credit_by_rules } else { statement.credit_earned }
    expect credit + rebilling.unexplained_credit == credit_by_rules
  }
}

test "which statements are repriced matches the model" (world: World, slips: [Slip?; 8]) {
  expect_repricing_to_match(world, slips)
}

// Had she reported just the named changes in time, the utility would have got the exports right.
fn expect_the_named_changes_to_explain(world: World) {
  var records = records_of(world)
  records.statements = statements_of(world, records, List.filled(8, none))
  for i, bill in solar.assess(records).bills {
    rebilling = bill.rebilling else panic("each period has a statement")
    if rebilling.status != :repriced { continue }

    var told = copy records
    for edit change in told.changes {
      if rebilling.late_changes.has(change) { change.reported = days_after(change.date, -1) }
    }

    expect known_new_rate_wh(world, told, i) == new_rate_wh_from(world, records.changes, bill.meter)
  }
}

test "the late changes that are named explain each repricing" (world: World) {
  expect_the_named_changes_to_explain(world)
}

data Resizing { timing: Timing, removed: Steps, installed: Steps }

// A battery's size bears on the old terms here, though it takes no share of the exports.
test "they explain it too where a battery is repaired, and a larger one ends the terms" (
  world: World,
  repairs: [Resizing; 4],
) {
  events = repairs.map(each => {
    each.timing.event(:repair(which: 1, removed: each.removed, installed: each.installed))
  })

  expect_the_named_changes_to_explain(World {
    ..world,
    batteries: :end,
    second_original: Kind.backup_battery,
    events: events + world.events,
  })
}

// This takes each revised credit from the report, as `expect_repricing_to_match` checks those.
test "what's owed and both banks match the model" (
  world: World,
  slips: [Slip?; 8],
  settled: PeriodCount,
) {
  var records = records_of(world)
  records.statements = statements_of(world, records, slips[..settled])
  report = solar.assess(records)

  var as_issued = Jar { credits: records.opening_credits }, revised = copy as_issued
  var owed: Money = 0, last_day = date_of(0)
  for i, statement in records.statements {
    Bill { meter, figures, rebilling, .. } = report.bills[i]
    last_day = meter.to
    expires = statement.credit_expires else expiry_for(world, meter)
    as_issued.credits.push(Credit { earned: last_day, expires, amount: statement.credit_earned })
    revised.credits.push(Credit {
      earned: last_day,
      expires,
      amount: figures.charges.credit_earned,
    })

    _ = as_issued.pay(last_day, statement.credit_used)
    left = as_issued.worth_on(last_day)
    used =
      revised.pay(last_day, if left > 0 { statement.credit_used } else { statement.energy_charge })
    owed += statement.credit_used - used

    expect figures.amount_due == statement.fixed_charge + statement.energy_charge - used
    expect figures.balance == revised.worth_on(last_day) and rebilling?.as_issued.balance == left
    expect rebilling?.owed == statement.credit_used - used
    expect rebilling?.status == :repriced
      or (rebilling?.status == :stands) == (used == statement.credit_used)
  }

  expect report.owed == owed
  expect report.credits.as_issued == as_issued.good_on(last_day)
  expect report.credits.revised == revised.good_on(last_day)
}

test "until a timely report would have changed a bill, a late one costs nothing" (
  world: World,
  slips: [Slip?; 8],
) {
  var late = records_of(world), on_time = reported_in_time(late)

  var settled = 0
  while settled < 8
      and known_new_rate_wh(world, late, settled) == known_new_rate_wh(world, on_time, settled) {
    settled += 1
  }

  late.statements = statements_of(world, late, slips[..settled])
  on_time.statements = late.statements
  report = solar.assess(late)
  expect report.owed == 0
  expect report == Report {
    ..solar.assess(on_time),
    decisions: report.decisions,
    later_unchecked_days: report.later_unchecked_days,
  }
}

test "an unreported like-for-like repair changes nothing else" (
  world: World,
  on: DayOfYear,
  slips: [Slip?; 6],
) {
  var records = records_of(world)
  records.statements = statements_of(world, records, slips)
  without = solar.assess(records)

  watts = min(200, 200 * model_on(world, records.changes, date_of(on)).rows[0].filled)
  records.changes.push(Change { date: date_of(on), work: samples.swap_panels("0", watts, watts) })
  expect Report { ..solar.assess(records), decisions: without.decisions } == without
}

test "the quoted addition keeps the old rate, and one more watt doesn't" (world: World) {
  records = records_of(world)
  for (kind, room) in quotes(solar.assess(records)) {
    trials: List<(Int, Bool)> = match room {
      :nothing => [(1, false)]
      :up_to(largest) => [(largest, true), (largest + 1, false)]
      :any_size => [(1_000_000_000, true)]
    }

    for (watts, keeps) in trials {
      addition = Change { date: records.today, work: :add(Equipment { name: "next", kind, watts }) }
      report = solar.assess(Records { ..records, changes: records.changes + [addition] })
      decision = report.decisions.first_where(each => each.change == addition)
      expect (decision?.verdict == :keeps) == keeps
    }
  }
}

test "a plan is judged, and affects nothing else" (world: World, slips: [Slip?; 6]) {
  var records = records_of(world)
  records.statements = statements_of(world, records, slips)
  with_plans = solar.assess(records)

  records.changes.retain(change => change.date <= records.today)
  decisions = with_plans.decisions[..records.changes.size]
  expect solar.assess(records) == Report { ..with_plans, decisions }
}

test "the order of the records matters only within a day" (world: World, slips: [Slip?; 6]) {
  var records = records_of(world)
  records.statements = statements_of(world, records, slips)
  in_order = solar.assess(records)

  records.changes =
    records.changes.chunks_by(each => each.date).map(day => copy day).reversed().flatten()
  records.rules.prices.reverse()
  records.meter_totals.reverse()
  records.statements.reverse()
  expect solar.assess(records) == in_order
}

// The slots that ran on a day: those on the new rate, and all of them.
fn slots_on(world: World, changes: [Change], date: Date) -> (Int, Int) {
  slots = run_model(world, changes, date, date).slot_days
  (slot_days_where(slots, each => not each.is_old), slots.values().sum())
}

// Whether a day's rates are wrong, going by the changes that were reported on or before `told`.
fn is_misjudged(world: World, changes: [Change], date: Date, told: Date) -> Bool {
  (part, whole) = slots_on(world, changes, date)
  known = known_changes(world, changes, days_after(told, 1))
  (known_part, known_whole) = slots_on(world, known, date)
  whole > 0 and (known_whole == 0 or part * known_whole != known_part * whole)
}

// The model has no change before its first day, so no earlier day is unchecked.
fn unchecked_days(world: World, records: Records) -> List<Date> {
  last = records.meter_totals.first().map(meter => days_after(meter.from, -1)) else records.today
  date_of(0).through(last).filter(date => is_misjudged(world, records.changes, date, date))
}

fn later_unchecked_days(world: World, records: Records) -> List<Date> {
  first_meter = records.meter_totals.first() else return []
  first = records.statements.last().map(each => days_after(each.to, 1)) else first_meter.from
  first.through(records.today).filter(date => {
    told = records.meter_totals.first_where(meter => meter.from <= date <= meter.to)?.to else date
    is_misjudged(world, records.changes, date, told)
  })
}

fn warning_of(bills: Str, days: [Date]) -> Text? {
  "Warning: {bills} between {try days.first()} and {try days.last()} may be wrong"
}

test "there's a warning just when a day is unchecked, from the first such day to the last" (
  quiet: World,
  more_events: [Event; 3],
  left_out: PeriodCount,
  most_kept: FewPeriods?,
  settled: PeriodCount,
  is_reported_ahead: [Bool; 4],
) {
  world = World { ..quiet, events: quiet.events + more_events }
  var records = records_of(world)
  records.meter_totals.remove_range(0, left_out)
  records.meter_totals.truncate(most_kept else 8)
  for i, edit change in records.changes {
    if is_reported_ahead.get(i) == true { change.reported = days_after(change.date, -20) }
  }

  records.statements =
    statements_of(world, records, List.filled(min(settled, records.meter_totals.size), none))
  text = summary_of(records)
  expected = [
    warning_of("bills", unchecked_days(world, records)),
    warning_of("later bills", later_unchecked_days(world, records)),
  ]

  expect text.lines().filter(line => line.starts_with("Warning")).join("\n")
    == expected.filter_map(warning => warning).join("\n")
}

test "the credit comes with a warning just when over 31 days have gone unmetered" (
  world: World,
  kept: PeriodCount,
) {
  var records = records_of(world)
  records.meter_totals.truncate(kept)
  records.meter_totals.reverse()
  unmetered = date_of(0)
    .through(records.today)
    .filter(date => not records.meter_totals.any(meter => meter.from <= date <= meter.to))

  text = summary_of(records)
  if kept > 0 and unmetered.size > 31 {
    expect text.contains("Warning: there are no meter totals from {unmetered[0]} on.")
  } else {
    expect not text.contains("no meter totals")
  }
}

test "each change that's over the allowance or the limit is shown with any watts that were down" (
  world: World,
) {
  records = records_of(world)
  model = model_on(world, records.changes, date_of(300))
  var remarks = ""
  for i, change in records.changes {
    row = model.rows.first_where(each => each.name == change.work.name()) else panic("no such row")
    is_over = model.verdicts[i] is :splits | :ends and takes_part(world, row.kind)
    down = model.down_watts[i]
    if is_over and down > 0 {
      remarks.add("  {row.name} ({change.date}) was judged with {down.with_commas()} W down.\n")
    }
  }

  text = summary_of(records)
  expect text.contains(remarks) and text.count("was judged with") == remarks.lines().size
  expect text.contains("recorded as a repair") == not remarks.is_empty()
}

// The panels come down, a battery goes in and is resized, and some panels go back up. The repairs
// choose their equipment by its position, so other changes can send them to another piece.
data Reroofing {
  timings: [Timing; 5],
  battery: Steps,
  battery_removed: Steps,
  battery_installed: Steps,
  second_removed: Steps,
  panels_restored: Steps,
}

test "periods with the panels down match the model, and name the changes that reprice them" (
  world: World,
  reroofing: Reroofing,
  slips: [Slip?; 8],
) {
  jobs: List<Job> = [
    :take_down_panels,
    :add(:exporting_battery, reroofing.battery),
    :repair(which: 2, removed: reroofing.battery_removed, installed: reroofing.battery_installed),
    :repair(which: 1, removed: reroofing.second_removed, installed: 0),
    :repair(which: 0, removed: 0, installed: reroofing.panels_restored),
  ]

  // The first two come early in the year.
  var events = List.filled_by(5, i => reroofing.timings[i].event(jobs[i]))
  for edit event in events[..2] { event.on /= 3 }

  reroofed = World { ..world, events: events + world.events }
  expect_verdicts_shares_and_quotes_to_match(reroofed)
  expect_repricing_to_match(reroofed, slips)
  expect_the_named_changes_to_explain(reroofed)
}

data Replacement { timing: Timing, which: u8, removed: Steps, extra: ToleranceSteps }

test "years of slightly larger replacements match the model, and name the changes that reprice them" (
  world: World,
  repairs: [Replacement; 6],
  slips: [Slip?; 8],
) {
  events = repairs.map(each => {
    Replacement { timing, which, removed, extra } = each
    timing.event(:repair(which: which, removed: removed, installed: min(removed + extra, 7)))
  })

  repaired = World { ..world, events: events + world.events }
  expect_verdicts_shares_and_quotes_to_match(repaired)
  expect_repricing_to_match(repaired, slips)
  expect_the_named_changes_to_explain(repaired)
}

test "a period's exports are refused just when no panels or exporting battery ran" (
  world: World,
  period: u8,
) {
  var records = records_of(world)
  which = Int(period) % 8
  records.meter_totals[which].exported_wh = 1
  meter = records.meter_totals[which]
  if stakes_in(world, records.changes, meter).is_empty() {
    expect solar.assess(records) fails Problem.exports_from_nothing(meter.to)
  } else {
    expect solar.assess(records).bills[which].shares.sum(share => share.watt_hours) == 1
  }
}

test "a statement is refused just when it's issued after today" (
  world: World,
  period: u8,
  issue_delay: DaysLater,
) {
  var records = records_of(world)
  records.statements = statements_of(world, records, List.filled(8, none))
  which = Int(period) % 8
  to = records.statements[which].to
  issued = days_after(to, issue_delay)
  records.statements[which].issued = issued
  if issued > records.today {
    expect solar.assess(records) fails Problem.in_periods(:issued_after_today(to, issued))
  } else {
    expect solar.assess(records).bills[which].rebilling is not none
  }
}

data Season { wh_per_kw: Sunshine, day_wh: Energy, night_wh: Energy }
data UnreportedJob { on: DayOfYear, job: Job }

// A forecast that's asked for early in the year, so that most of the changes are still plans.
data Inquiry {
  periods: FewPeriods,
  months: MonthsAhead,
  typical_year: [Season; 12],
  costs: [u16; 8],
  jobs: [UnreportedJob; 4],  // These come before the world's own events, which may be none.
}

fn busier(world: World, inquiry: Inquiry) -> World {
  events = inquiry.jobs.map(each => Event { on: each.on, report_delay: none, job: each.job })
  World { ..world, events: events + world.events }
}

fn records_asking(world: World, inquiry: Inquiry) -> Records {
  var records = records_of(world)
  records.meter_totals.truncate(inquiry.periods)
  records.today = days_after(records.meter_totals[inquiry.periods - 1].to, world.days_since)
  records.statements = statements_of(world, records, List.filled(inquiry.periods - 1, none))
  for i, edit change in records.changes { change.cost = Money.units(inquiry.costs[i % 8]) }
  records.forecast = Forecast {
    months: inquiry.months,
    typical_year: inquiry.typical_year.map(season => TypicalMonth {
      wh_per_kw: season.wh_per_kw,
      day_wh: season.day_wh,
      night_wh: season.night_wh,
    }),
  }

  records
}

fn outlooks_in(report: Report) -> List<Outlook> {
  Outlooks { as_is, planned, trimmed } = report.forecast else panic("the records ask for one")
  [as_is, planned, trimmed]
}

fn already_made(records: Records) -> List<Change> {
  records.changes.filter(change => change.date <= records.today)
}

fn installed_by(change: Change) -> Int {
  match change.work {
    :add(equipment) => equipment.watts
    :repair(repair) => repair.installed_watts
  }
}

fn installing(watts: Int, change: Change) -> Change {
  var resized = copy change
  match edit resized.work {
    :add(equipment) => equipment.watts = watts
    :repair(repair) => repair.installed_watts = watts
  }

  resized
}

fn does_harm(world: World, earlier: [Change], change: Change) -> Bool {
  model_on(world, earlier + [change], change.date).verdicts[earlier.size] is :splits | :ends
}

// Takes a slot at a time off each plan, until it does no harm.
fn trimmed_plans(world: World, records: Records) -> List<Change> {
  made = already_made(records)
  var done = copy made, cut_names = List<Text>()
  for plan in records.changes[made.size..] {
    if plan.work is :repair(repair) and cut_names.has(repair.name) { continue }
    if not does_harm(world, done, plan) {
      done.push(plan)
      continue
    }

    cut_names.push(plan.work.name())
    whole = installed_by(plan)
    var watts = whole
    while watts > 0 and does_harm(world, done, installing(watts, plan)) { watts -= 200 }
    if watts > 0 {
      cost = Money.units((2 * plan.cost.units * watts + whole) / (2 * whole))
      done.push(Change { ..installing(watts, plan), cost })
    }
  }

  copy done[made.size..]
}

fn estimated_meters(
  world: World,
  inquiry: Inquiry,
  today: Date,
  changes: [Change],
) -> List<MeterTotal> {
  var meters = List<MeterTotal>(), to = today.year_month().last_day()
  for _ in 0..inquiry.months {
    from = days_after(to, 1)
    to = from.year_month().last_day()
    Run { model, slot_days } = run_model(world, changes, from, to)
    watt_days = 200 * slot_days_where(slot_days, each => {
      model.rows.any(row => row.name == each.name and row.kind == :panels)
    })

    Season { wh_per_kw, day_wh, night_wh } = inquiry.typical_year[from.month - 1]
    divisor = 1000 * from.through(to).size
    spare = (watt_days * wh_per_kw + divisor / 2) / divisor - day_wh
    meters.push(
      if spare > 0 {
        MeterTotal { from, to, imported_wh: night_wh, exported_wh: spare }
      } else {
        MeterTotal { from, to, imported_wh: night_wh - spare, exported_wh: 0 }
      }
    )
  }

  meters
}

fn cost_until(day: Date, plans: [Change]) -> Money {
  plans.filter(plan => plan.date <= day).sum(plan => plan.cost)
}

fn total_due(bills: [Bill]) -> Money { bills.sum(bill => bill.figures.amount_due) }

test "a forecast's plans, meter totals and worth match the model" (quiet: World, inquiry: Inquiry) {
  world = busier(quiet, inquiry)
  records = records_asking(world, inquiry)
  outlooks = outlooks_in(solar.assess(records))
  made = already_made(records)
  expect outlooks.map(outlook => outlook.plans)
    == [[], copy records.changes[made.size..], trimmed_plans(world, records)]

  for outlook in outlooks {
    Outlook { plans, bills, .. } = outlook
    meters = estimated_meters(world, inquiry, records.today, made + plans)
    expect bills.map(bill => bill.meter) == meters

    savings = List.filled_by(bills.size, i => {
      total_due(outlooks[0].bills[..=i]) - total_due(bills[..=i]) - cost_until(meters[i].to, plans)
    })

    last = bills.size - 1
    expect outlook.billed == total_due(bills) and outlook.saving == savings[last]
    expect outlook.cost == cost_until(meters[last].to, plans)
    expect outlook.pays_back
      == List
        .filled_by(bills.size, i => i)
        .first_where(i => savings[i..].all(saving => saving > 0))
        .map(i => meters[i].to)
  }
}

test "a forecast's bills, credit and terms are what they'd be once the months were real" (
  quiet: World,
  inquiry: Inquiry,
) {
  records = records_asking(busier(quiet, inquiry), inquiry)
  report = solar.assess(records)
  for outlook in outlooks_in(report) {
    meter_totals = outlook.bills.map(bill => bill.meter)
    then = Records {
      today: meter_totals[inquiry.months - 1].to,
      rules: records.rules,
      system: records.system,
      changes: already_made(records) + outlook.plans,
      opening_credits: report.credits.today,
      meter_totals,
    }

    real = solar.assess(then)
    expect outlook.bills == real.bills
    expect outlook.credit_lapsed == real.bills.sum(bill => bill.figures.credit_lapsed)
    expect outlook.credit_left == real.credits.today.sum(credit => credit.amount)
    expect outlook.old_terms_end
      == solar.assess(Records { ..then, today: date_of(999) }).old_terms.end
  }
}

// The verdict that the last of these changes would really get.
fn last_verdict(records: Records, changes: List<Change>) -> Verdict {
  decisions = solar.assess(Records { ..records, changes, forecast: none }).decisions
  decisions[decisions.size - 1].verdict
}

test "no trimmed plan harms the old terms, and a cut one would with one more watt" (
  quiet: World,
  inquiry: Inquiry,
) {
  records = records_asking(busier(quiet, inquiry), inquiry)
  report = solar.assess(records)
  trimmed = outlooks_in(report)[2]
  expect trimmed.old_terms_end == report.old_terms.end

  var done = already_made(records)
  for plan in trimmed.plans {
    expect last_verdict(records, done + [plan]) is :keeps | :already_ended
    if not records.changes.has(plan) {
      larger = installing(installed_by(plan) + 1, plan)
      expect last_verdict(records, done + [larger]) is :splits | :ends
    }

    done.push(plan)
  }
}

fn remark_on_plans(records: Records) -> Text? {
  text = summary_of(records)
  copy try text.lines().first_where(line => line.contains("no room"))
}

test "beside a quote for panels, the counted watts that the plans add match the model" (
  quiet: World,
  inquiry: Inquiry,
) {
  world = busier(quiet, inquiry)
  records = records_asking(world, inquiry)
  model = model_on(world, records.changes, date_of(300))
  var planned = 0
  for i, change in records.changes {
    if change.date > records.today and model.verdicts[i] != :already_ended {
      planned += model.added_watts[i]
    }
  }

  is_quoted = model_on(world, records.changes, records.today).verdict(world, :panels, 1) == :keeps
  remark = remark_on_plans(records)
  if is_quoted and planned > 0 {
    expect remark is some(line) and line.contains("The plans add {planned.with_commas()} W ")
  } else {
    expect remark is none
  }
}

fn verdicts_on_plans(report: Report) -> List<Verdict> {
  report.decisions.filter(each => each.change.date > report.today).map(each => each.verdict)
}

test "unless she's told that it leaves no room, taking up the quote for panels harms no plan" (
  quiet: World,
  inquiry: Inquiry,
) {
  var records = records_asking(busier(quiet, inquiry), inquiry)
  before = solar.assess(records)
  :up_to(watts) = before.largest_addition.panels else return
  is_told = remark_on_plans(records) is not none
  records.changes.push(Change { date: records.today, work: samples.add_panels("next", watts) })
  expect is_told or verdicts_on_plans(solar.assess(records)) == verdicts_on_plans(before)
}

test "asking for a forecast changes nothing else" (quiet: World, inquiry: Inquiry) {
  records = records_asking(busier(quiet, inquiry), inquiry)
  unasked = Records { ..records, forecast: none }
  expect solar.assess(unasked) == Report { ..solar.assess(records), forecast: none }
  expect summary_of(records).starts_with(summary_of(unasked))
}
