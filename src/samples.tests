// Values that several modules' tests start from.
import json
import time { Date }
import ./billing { MeterTotal, Prices }
import ./estimate { Forecast, TypicalMonth }
import ./history { Change, System }
import ./ledger { Statement }
import ./records { Records }
import ./roof { Equipment, Repair, Work }
import ./terms { Allowance, Expansion }
import ./units { Money }

pub const late_garage_json: [u8] = embed "../examples/late-garage.json"
pub const barn_json: [u8] = embed "../examples/barn.json"

// The two samples in examples/, just as they are there.
pub fn late_garage() -> Records { json.decode_strict<Records>(late_garage_json) }
pub fn barn() -> Records { json.decode_strict<Records>(barn_json) }

// The barn sample's rules and system, with these changes in place of its plan and its forecast.
pub fn barn_with(changes: List<Change>) -> Records { Records { ..barn(), changes, forecast: none } }

// Leaves out the meter totals and the statements, and the credit that was banked before them.
pub fn without_bills(records: Records) -> Records {
  Records { ..records, opening_credits: [], meter_totals: [], statements: [] }
}

pub fn with_forecast(records: Records, months: Int = 12) -> Records {
  Records { ..records, forecast: steady_forecast(months) }
}

// Settles the first meter total five days after its end, by a statement that charges 90.00 for
// energy and spends all that it can of the credit that it earns.
pub fn with_statement(records: Records, credit_earned: Money, new_rate_wh: Int = 0) -> Records {
  to = records.meter_totals[0].to
  statement = Statement {
    to,
    issued: to.plus_days(5) else panic("a test has a bad date"),
    energy_charge: 90,
    fixed_charge: 10,
    new_rate_wh,
    credit_earned,
    credit_used: min(credit_earned, 90),
  }

  Records { ..records, statements: [statement] }
}

pub fn day(text: Str) -> Date { Date.parse(text) else panic("a test has a bad date") }

// The greater of 1 kW and 10% keeps the old rate, and more is split off.
pub fn usual_expansion() -> Expansion {
  Expansion {
    allowance: Allowance { watts: 1000, percent: 10, whichever: :greater },
    over_allowance: :split,
    batteries: :exempt,
  }
}

pub fn add_panels(name: Str, watts: Int) -> Work { :add(Equipment { name, watts }) }

pub fn swap_panels(name: Str, removed_watts: Int, installed_watts: Int) -> Work {
  :repair(Repair { name, removed_watts, installed_watts })
}

pub fn south_system() -> System {
  System { connected: day("2020-01-01"), equipment: [Equipment { name: "south", watts: 5000 }] }
}

// A change that the utility hasn't been told of.
pub fn change_on(date: Str, work: Work) -> Change { Change { date: day(date), work } }

pub fn reported_at_once(change: Change) -> Change { Change { ..change, reported: change.date } }

pub fn backup_battery(name: Str) -> Equipment {
  Equipment { name, kind: :backup_battery, watts: 5000 }
}

pub fn usual_prices() -> Prices {
  Prices {
    from: day("2020-01-01"),
    import_price: 0.30,
    old_rate: 0.30,
    new_rate: 0.05,
    fixed_charge: 10,
  }
}

// The meter total for a whole month, such as "2025-06".
pub fn month(name: Str, imported_wh: Int = 0, exported_wh: Int = 0) -> MeterTotal {
  from = day("{name}-01")
  MeterTotal { from, to: from.year_month().last_day(), imported_wh, exported_wh }
}

// Each kilowatt of panels makes 100 kWh a month. She uses 200 by day and 500 by night.
pub fn steady_forecast(months: Int) -> Forecast {
  typical = TypicalMonth { wh_per_kw: 100_000, day_wh: 200_000, night_wh: 500_000 }
  Forecast { months, typical_year: List.filled(12, typical) }
}
