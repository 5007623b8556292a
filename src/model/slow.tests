// The slow model. It follows README.md a day at a time, in the order of the headings there, and
// uses none of the library's code. The files named *_checks.tests compare the library with it.
import time { Date }
import ../bank { Credit }
import ../billing { MeterTotal }
import ../history { Change }
import ../records { Records }
import ../roof { Work }
import ../terms { Kind, Verdict }
import ../units { Money }
import ./world {
  Inquiry, Season, Tariff, World, date_of, days_after, original_equipment, size_limit, tariffs_of,
}

// README.md, "Changes" and "Close matches".

// The model holds each piece of equipment as a row of 200 W slots. A slot gets its rate when it's
// first filled, and keeps it.
pub data Row { name: Text, kind: Kind, is_old: List<Bool>, filled: Int }

pub data Model {
  rows: List<Row>,
  is_over: Bool = false,
  verdicts: List<Verdict> = [],
  forgiven: List<Bool> = [],
  down_watts: List<Int> = [],   // After each change, the empty slots that take part.
  added_watts: List<Int> = [],  // Each change's new slots that take part.
}

pub fn takes_part(world: World, kind: Kind) -> Bool {
  kind == :panels or (kind == :exporting_battery and world.batteries == :counted)
}

pub fn original_watts(world: World) -> Int {
  original_equipment(world).sum(each => if takes_part(world, each.kind) { each.watts } else { 0 })
}

fn allowed_size(world: World) -> Int {
  original = original_watts(world)
  limits = [original + 1400, original * 115 / 100].sorted()
  if world.whichever == :greater { limits[1] } else { limits[0] }
}

fn Model.size_with(self, world: World, new_slots: Int) -> Int {
  200
    * (new_slots + @rows.sum(row => if takes_part(world, row.kind) { row.is_old.size } else { 0 }))
}

// The verdict on so many new slots, if they aren't forgiven.
pub fn Model.verdict(self, world: World, kind: Kind, new_slots: Int) -> Verdict {
  size = @size_with(world, new_slots)
  allowed = allowed_size(world)
  if @is_over { return :already_ended }
  if new_slots == 0 { return :keeps }
  if kind != :panels and world.batteries == :end { return :ends }
  if not takes_part(world, kind) { return :keeps }
  if size_limit(world) is some(limit) and size > limit { return :ends }
  if size <= allowed { :keeps } else if world.over_allowance == :split { :splits } else { :ends }
}

fn Model.change(edit self, world: World, work: Work) {
  (name, step) = match work {
    :add(equipment) => {
      @rows.push(Row { name: equipment.name, kind: equipment.kind, is_old: [], filled: 0 })
      (equipment.name, Int(equipment.watts))
    }
    :repair(repair) => (repair.name, repair.installed_watts - repair.removed_watts)
  }

  at = @rows.find_where(row => row.name == name) else panic("no such row")
  @rows[at].filled += step / 200
  filled = @rows[at].filled
  kind = @rows[at].kind
  new_slots = max(filled - @rows[at].is_old.size, 0)
  var verdict = @verdict(world, kind, new_slots)
  is_forgiven = verdict == :ends and work is :repair(_) and 1 <= new_slots <= world.tolerance
  if is_forgiven {
    is_too_large = takes_part(world, kind) and @size_with(world, new_slots) > allowed_size(world)
    verdict = if is_too_large { :splits } else { :keeps }
  }

  while @rows[at].is_old.size < filled { @rows[at].is_old.push(verdict == :keeps) }
  if verdict == :ends { @is_over = true }
  @verdicts.push(verdict)
  @forgiven.push(is_forgiven)
  @added_watts.push(if takes_part(world, kind) { 200 * new_slots } else { 0 })
  @down_watts.push(
    200
      * @rows.sum(row => if takes_part(world, row.kind) { row.is_old.size - row.filled } else { 0 })
  )
}

// One piece of equipment's slots on one rate.
pub data Holding { name: Text, is_old: Bool }

pub type SlotDays = Map<Holding, Int>

fn slot_days_where(slot_days: SlotDays, is_wanted: fn(Holding) -> Bool) -> Int {
  slot_days.entry_list().sum(each => if is_wanted(each.key) { each.value } else { 0 })
}

data Run { model: Model, slot_days: SlotDays }

// Returns the model after the day `last`, and the slot-days from `first` until then. They're those
// of the equipment that takes part, or with `of_batteries`, of the exporting batteries.
fn run_model(
  world: World,
  changes: [Change],
  first: Date,
  last: Date,
  of_batteries: Bool = false,
) -> Run {
  var model = Model {
    rows: original_equipment(world).map(each => {
      filled = each.watts / 200
      Row { name: each.name, kind: each.kind, is_old: List.filled(filled, true), filled }
    }),
  }

  var slot_days = SlotDays()
  for n, date in date_of(0).through(last) {
    if world.runs_out_on == n { model.is_over = true }
    for change in changes {
      if change.date == date { model.change(world, change.work) }
    }

    if date < first { continue }
    for row in model.rows {
      is_wanted = if of_batteries {
        row.kind == :exporting_battery
      } else {
        takes_part(world, row.kind)
      }

      if not is_wanted { continue }
      for is_old in [true, false] {
        slots = row.is_old[..row.filled].count(
          each => ((each or of_batteries) and not model.is_over) == is_old
        )
        if slots > 0 {
          slot_days.get_or_insert(Holding { name: row.name, is_old }, 0) += slots
        }
      }
    }
  }

  Run { model, slot_days }
}

pub fn model_on(world: World, changes: [Change], date: Date) -> Model {
  run_model(world, changes, date, date).model
}

// README.md, "Exports, bills and credit".

// The slot-days that share a period's exports.
pub fn stakes_in(world: World, changes: [Change], meter: MeterTotal) -> SlotDays {
  counted = run_model(world, changes, meter.from, meter.to).slot_days
  if meter.exported_wh == 0 or not counted.is_empty() { return counted }
  run_model(world, changes, meter.from, meter.to, of_batteries: true).slot_days
}

// A period's new-rate watt-hours from these changes, or none if it has exports and nothing ran.
pub fn new_rate_wh_from(world: World, changes: [Change], meter: MeterTotal) -> Int? {
  slot_days = stakes_in(world, changes, meter)
  exported = meter.exported_wh
  whole = slot_days.values().sum()
  if whole == 0 {
    return if exported == 0 { 0 } else { none }
  }

  // It's the nearest watt-hour, and half of one goes to the old rate.
  part = slot_days_where(slot_days, each => not each.is_old)
  exported * part / whole + if 2 * (exported * part % whole) > whole { 1 } else { 0 }
}

fn tariff_for(world: World, meter: MeterTotal) -> Tariff {
  tariffs_of(world).filter(each => date_of(each.from) <= meter.from).max_by(each => each.from)
    else panic("the first tariff begins with the first period")
}

pub fn fixed_charge_for(world: World, meter: MeterTotal) -> Money {
  Money.units(100 * Int(tariff_for(world, meter).fixed_charge))
}

pub fn energy_charge_for(world: World, meter: MeterTotal) -> Money {
  Money.units((meter.imported_wh * tariff_for(world, meter).import_price + 500) / 1000)
}

pub fn credit_for(world: World, meter: MeterTotal, new_wh: Int) -> Money {
  Tariff { old_rate, new_rate, .. } = tariff_for(world, meter)
  old_wh = meter.exported_wh - new_wh
  Money.units((old_wh * old_rate + 500) / 1000 + (new_wh * new_rate + 500) / 1000)
}

// Steps through the calendar a month at a time.
pub fn expiry_for(world: World, meter: MeterTotal) -> Date {
  var month_end = meter.to.year_month().last_day()
  is_month_end = meter.to == month_end
  for _ in 0..world.credit_months { month_end = days_after(month_end, 1).year_month().last_day() }
  if is_month_end or month_end.day < meter.to.day { return month_end }
  Date { ..month_end, day: meter.to.day }
}

// The model's bank keeps every credit in the order that it came, even once it's spent or expired.
pub data Jar { credits: List<Credit> }

pub fn Jar.good_on(self, date: Date) -> List<Credit> {
  @credits.filter(each => each.expires >= date and each.amount > 0).sorted_by(each => each.expires)
}

pub fn Jar.worth_on(self, date: Date) -> Money { @good_on(date).sum(each => each.amount) }

// Pays as much of `wanted` as it can, and returns what it paid.
pub fn Jar.pay(edit self, date: Date, wanted: Money) -> Money {
  var paid: Money = 0
  while paid < wanted and @good_on(date).first() is some(soonest) {
    part = min(wanted - paid, soonest.amount)
    at = @credits.find(soonest) else panic("it's one of the credits")
    @credits[at].amount -= part
    paid += part
  }

  paid
}

// README.md, "Rebilling".

// The changes that the utility had been told of, less any repair of something that it didn't know
// was there.
pub fn known_changes(world: World, changes: [Change], issued: Date) -> List<Change> {
  var known = List<Change>()
  var sizes = Map.of(original_equipment(world), each => (each.name, Int(each.watts)))
  for change in changes {
    if (change.reported else issued) >= issued { continue }
    match change.work {
      :add(equipment) => sizes[equipment.name] = equipment.watts
      :repair(repair) => {
        size = sizes.get(repair.name) else continue
        if size < repair.removed_watts { continue }
        sizes[repair.name] = size - repair.removed_watts + repair.installed_watts
      }
    }

    known.push(change)
  }

  known
}

// README.md, "Warnings".

// The slots that ran on a day: those on the new rate, and all of them.
fn slots_on(world: World, changes: [Change], date: Date) -> (Int, Int) {
  slots = run_model(world, changes, date, date).slot_days
  (slot_days_where(slots, each => not each.is_old), slots.values().sum())
}

// Whether a day's rates are wrong, going by the changes that were reported on or before `told`.
fn is_misjudged(world: World, changes: [Change], date: Date, told: Date) -> Bool {
  (part, whole) = slots_on(world, changes, date)
  known = known_changes(world, changes, days_after(told, 1))
  (known_part, known_whole) = slots_on(world, known, date)
  whole > 0 and (known_whole == 0 or part * known_whole != known_part * whole)
}

// The model has no change before its first day, so no earlier day is unchecked.
pub fn unchecked_days(world: World, records: Records) -> List<Date> {
  last = records.meter_totals.first().map(meter => days_after(meter.from, -1)) else records.today
  date_of(0).through(last).filter(date => is_misjudged(world, records.changes, date, date))
}

pub fn later_unchecked_days(world: World, records: Records) -> List<Date> {
  first_meter = records.meter_totals.first() else return []
  first = records.statements.last().map(each => days_after(each.to, 1)) else first_meter.from
  first.through(records.today).filter(date => {
    told = records.meter_totals.first_where(meter => meter.from <= date <= meter.to)?.to else date
    is_misjudged(world, records.changes, date, told)
  })
}

// README.md, "The forecast".

pub fn estimated_meters(
  world: World,
  inquiry: Inquiry,
  today: Date,
  changes: [Change],
) -> List<MeterTotal> {
  var meters = List<MeterTotal>(), to = today.year_month().last_day()
  for _ in 0..inquiry.months {
    from = days_after(to, 1)
    to = from.year_month().last_day()
    Run { model, slot_days } = run_model(world, changes, from, to)
    watt_days = 200 * slot_days_where(slot_days, each => {
      model.rows.any(row => row.name == each.name and row.kind == :panels)
    })

    Season { wh_per_kw, day_wh, night_wh } = inquiry.typical_year[from.month - 1]
    divisor = 1000 * from.through(to).size
    spare = (watt_days * wh_per_kw + divisor / 2) / divisor - day_wh
    meters.push(
      if spare > 0 {
        MeterTotal { from, to, imported_wh: night_wh, exported_wh: spare }
      } else {
        MeterTotal { from, to, imported_wh: night_wh - spare, exported_wh: 0 }
      }
    )
  }

  meters
}

pub fn already_made(records: Records) -> List<Change> {
  records.changes.filter(change => change.date <= records.today)
}

pub fn installed_by(change: Change) -> Int {
  match change.work {
    :add(equipment) => equipment.watts
    :repair(repair) => repair.installed_watts
  }
}

pub fn installing(watts: Int, change: Change) -> Change {
  var resized = copy change
  match edit resized.work {
    :add(equipment) => equipment.watts = watts
    :repair(repair) => repair.installed_watts = watts
  }

  resized
}

fn does_harm(world: World, earlier: [Change], change: Change) -> Bool {
  model_on(world, earlier + [change], change.date).verdicts[earlier.size] is :splits | :ends
}

// Takes a slot at a time off each plan, until it does no harm.
pub fn trimmed_plans(world: World, records: Records) -> List<Change> {
  made = already_made(records)
  var done = copy made, cut_names = List<Text>()
  for plan in records.changes[made.size..] {
    if plan.work is :repair(repair) and cut_names.has(repair.name) { continue }
    if not does_harm(world, done, plan) {
      done.push(plan)
      continue
    }

    cut_names.push(plan.work.name())
    whole = installed_by(plan)
    var watts = whole
    while watts > 0 and does_harm(world, done, installing(watts, plan)) { watts -= 200 }
    if watts > 0 {
      cost = Money.units((2 * plan.cost.units * watts + whole) / (2 * whole))
      done.push(Change { ..installing(watts, plan), cost })
    }
  }

  copy done[made.size..]
}

pub fn cost_until(day: Date, plans: [Change]) -> Money {
  plans.filter(plan => plan.date <= day).sum(plan => plan.cost)
}
