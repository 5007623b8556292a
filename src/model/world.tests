// Generates the records that the library and the slow model are compared on. A World is drawn at
// random, and `records_of` turns it into a year of records that can have happened.
import time { Date }
import ../bank { Credit }
import ../billing { MeterTotal, Prices }
import ../estimate { Forecast, TypicalMonth }
import ../history { Change, System }
import ../records { Records, Rules }
import ../roof { Equipment, Repair, Work }
import ../terms { Allowance, BatteryRule, Expansion, Kind, OverAllowance, Whichever }
import ../units { Money, Price, Watts }
import ./slow { original_watts, stakes_in }
import ./utility { statements_of }

// Sizes are in steps of 200 W, so that totals often land exactly on a limit.
pub type Steps = Int where 0 <= it <= 7
pub type ToleranceSteps = Int where 0 <= it <= 5
pub type LimitSteps = Int where 0 <= it <= 10

pub type DayOfYear = Int where 0 <= it < 300
pub type DaysLater = Int where 0 <= it < 300
pub type FewDays = Int where 0 <= it <= 45
pub type CreditMonths = Int where 0 <= it <= 4
pub type MonthsAhead = Int where 1 <= it <= 8
pub type PeriodCount = Int where 0 <= it <= 8
pub type FewPeriods = Int where 1 <= it <= 4

pub type Energy = Int where 0 <= it <= 900_000    // The watt-hours of one period.
pub type Sunshine = Int where 0 <= it <= 225_000  // What a kilowatt of panels makes in a month.
pub type CentsPerKwh = Int where 0 <= it <= 60

pub type Job =
  | add(Kind, Steps)
  | repair(which: u8, removed: Steps, installed: Steps)
  | take_down_panels

pub data Event { on: DayOfYear, report_delay: DaysLater?, job: Job }
pub data Reading { imported_wh: Energy, exported_wh: Energy }
pub data OpeningCredit { expires: DayOfYear, cents: u16 }

pub data Tariff {
  from: DayOfYear,
  import_price: CentsPerKwh,
  old_rate: CentsPerKwh,
  new_rate: CentsPerKwh,
  fixed_charge: u8,
}

// When a job is done, for a test that chooses the job. It's reported at once or never.
pub data Timing { on: DayOfYear, is_reported: Bool }

pub fn Timing.event(self, job: Job) -> Event {
  Event { on: @on, report_delay: if @is_reported { 0 } else { none }, job }
}

// How the utility writes up one period. None of this is a slip.
pub data Habit {
  issue_delay: DaysLater,
  own_expiry: DaysLater?,  // The days that its credit lasts, if the statement says.
  spending_cap: u16?,      // The most cents of credit that it chooses to spend.
}

pub data World {
  whichever: Whichever,
  over_allowance: OverAllowance,
  batteries: BatteryRule,
  limit: LimitSteps?,  // How far the limit on the system's size is above its original size.
  tolerance: ToleranceSteps,
  second_original: Kind?,
  runs_out_on: DayOfYear?,
  is_new_rate_higher: Bool,
  credit_months: CreditMonths,
  events: List<Event>,
  readings: [Reading; 8],
  days_short: [FewDays; 8]?,  // How far each period is short of 46 days. With none, they're months.
  days_since: FewDays,        // From the end of the last period to today.
  later_tariffs: List<Tariff>,
  opening_credits: List<OpeningCredit>,
  habits: [Habit; 8],
}

pub fn days_after(date: Date, n: Int) -> Date { date.plus_days(n) else panic("a near date") }

pub fn date_of(n: Int) -> Date { days_after(Date { year: 2025, month: 1, day: 1 }, n) }

// If the second piece counts, it makes the percentage the greater of the two allowances.
pub fn original_equipment(world: World) -> List<Equipment> {
  panels = Equipment { name: "0", watts: 4000 }
  kind = world.second_original else return [panels]
  [panels, Equipment { name: "1", kind, watts: if kind == :backup_battery { 1000 } else { 8000 } }]
}

pub fn size_limit(world: World) -> Watts? { original_watts(world) + 200 * (try world.limit) }

data Piece { name: Text, kind: Kind, watts: Int }

fn Piece.repair(edit self, removed_watts: Int, installed_watts: Int) -> Work {
  @watts += installed_watts - removed_watts
  :repair(Repair { name: @name, removed_watts, installed_watts })
}

// Turns the events into changes that can have happened, in order of date.
fn changes_of(world: World) -> List<Change> {
  var changes = List<Change>()
  var pieces = original_equipment(world)
    .map(each => Piece { name: each.name, kind: each.kind, watts: each.watts })
  for event in world.events.first_items(8).sorted_by(each => each.on) {
    var works = List<Work>()
    match event.job {
      :add(kind, steps) => {
        name = "{pieces.size}"
        pieces.push(Piece { name, kind, watts: 200 * (steps + 1) })
        works.push(:add(Equipment { name, kind, watts: 200 * (steps + 1) }))
      }
      :repair(which, removed, installed) => {
        at = which % pieces.size
        works.push(pieces[at].repair(min(200 * removed, pieces[at].watts), 200 * installed))
      }
      :take_down_panels => for edit piece in pieces {
        if piece.kind == :panels { works.push(piece.repair(piece.watts, 0)) }
      }
    }

    reported = event.report_delay.map(delay => date_of(event.on + delay))
    for work in works {
      changes.push(Change { date: date_of(event.on), reported, work })
    }
  }

  changes
}

fn meter_totals_of(world: World) -> List<MeterTotal> {
  var meters = List<MeterTotal>(), from = date_of(0)
  changes = changes_of(world)
  for i, Reading { imported_wh, exported_wh } in world.readings {
    to = match world.days_short {
      some(short) => days_after(from, 45 - short[i])
      none => from.year_month().last_day()
    }

    // Exports need equipment to come from.
    var meter = MeterTotal { from, to, imported_wh, exported_wh }
    if stakes_in(world, changes, meter).is_empty() { meter.exported_wh = 0 }
    meters.push(meter)
    from = days_after(to, 1)
  }

  meters
}

// The tariffs are in no order, and no two begin on one day.
pub fn tariffs_of(world: World) -> List<Tariff> {
  new_rate: CentsPerKwh = if world.is_new_rate_higher { 41 } else { 7 }
  first = Tariff { from: 0, import_price: 31, old_rate: 27, new_rate, fixed_charge: 9 }
  var tariffs: List<Tariff> = [first]
  for tariff in world.later_tariffs.first_items(3) {
    if not tariffs.any(each => each.from == tariff.from) { tariffs.push(tariff) }
  }

  tariffs
}

// Eight periods of records, with no statements. The changes after today are plans.
pub fn records_of(world: World) -> Records {
  ends = date_of(world.runs_out_on else 1000)
  meter_totals = meter_totals_of(world)
  prices = tariffs_of(world).map(tariff => Prices {
    from: date_of(tariff.from),
    import_price: Price.units(10_000 * tariff.import_price),
    old_rate: Price.units(10_000 * tariff.old_rate),
    new_rate: Price.units(10_000 * tariff.new_rate),
    fixed_charge: Money.units(100 * Int(tariff.fixed_charge)),
  })

  Records {
    today: days_after(meter_totals[7].to, world.days_since),
    rules: Rules {
      old_terms_years: 20,
      credit_months: world.credit_months,
      expansion: Expansion {
        allowance: Allowance { watts: 1400, percent: 15, whichever: world.whichever },
        over_allowance: world.over_allowance,
        batteries: world.batteries,
        max_system_watts: size_limit(world),
        repair_tolerance_watts: 200 * world.tolerance,
      },
      prices,
    },
    system: System {
      connected: Date { ..ends, year: ends.year - 20 },
      equipment: original_equipment(world),
    },
    changes: changes_of(world),
    opening_credits: world.opening_credits.first_items(4)
      .map(each => Credit { expires: date_of(each.expires), amount: Money.units(each.cents) }),
    meter_totals,
  }
}

// The day before, since a statement may be issued on the day of a change.
pub fn reported_in_time(records: Records) -> Records {
  changes =
    records.changes.map(change => Change { ..change, reported: days_after(change.date, -1) })
  Records { ..records, changes }
}

pub data Season { wh_per_kw: Sunshine, day_wh: Energy, night_wh: Energy }
pub data UnreportedJob { on: DayOfYear, job: Job }

// A forecast that's asked for early in the year, so that most of the changes are still plans.
pub data Inquiry {
  periods: FewPeriods,
  months: MonthsAhead,
  typical_year: [Season; 12],
  costs: [u16; 8],
  jobs: [UnreportedJob; 4],  // These come before the world's own events, which may be none.
}

pub fn busier(world: World, inquiry: Inquiry) -> World {
  events = inquiry.jobs.map(each => Event { on: each.on, report_delay: none, job: each.job })
  World { ..world, events: events + world.events }
}

pub fn records_asking(world: World, inquiry: Inquiry) -> Records {
  var records = records_of(world)
  records.meter_totals.truncate(inquiry.periods)
  records.today = days_after(records.meter_totals[inquiry.periods - 1].to, world.days_since)
  records.statements = statements_of(world, records, List.filled(inquiry.periods - 1, none))
  for i, edit change in records.changes { change.cost = Money.units(inquiry.costs[i % 8]) }
  records.forecast = Forecast {
    months: inquiry.months,
    typical_year: inquiry.typical_year.map(season => TypicalMonth {
      wh_per_kw: season.wh_per_kw,
      day_wh: season.day_wh,
      night_wh: season.night_wh,
    }),
  }

  records
}
