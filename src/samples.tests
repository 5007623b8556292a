// Values that several modules' tests start from.
import time { Date }
import ./billing { MeterTotal, Prices }
import ./estimate { Forecast, TypicalMonth }
import ./history { Change, System }
import ./roof { Equipment, Repair, Work }
import ./terms { Allowance, Expansion }

pub fn day(text: Str) -> Date { Date.parse(text) else panic("a test has a bad date") }

// The greater of 1 kW and 10% keeps the old rate, and more is split off.
pub fn usual_expansion() -> Expansion {
  Expansion {
    allowance: Allowance { watts: 1000, percent: 10, whichever: :greater },
    over_allowance: :split,
    batteries: :exempt,
  }
}

pub fn add_panels(name: Str, watts: Int) -> Work { :add(Equipment { name, watts }) }

pub fn swap_panels(name: Str, removed_watts: Int, installed_watts: Int) -> Work {
  :repair(Repair { name, removed_watts, installed_watts })
}

pub fn south_system() -> System {
  System { connected: day("2020-01-01"), equipment: [Equipment { name: "south", watts: 5000 }] }
}

// A change that the utility hasn't been told of.
pub fn change_on(date: Str, work: Work) -> Change { Change { date: day(date), work } }

pub fn usual_prices() -> Prices {
  Prices {
    from: day("2020-01-01"),
    import_price: 0.30,
    old_rate: 0.30,
    new_rate: 0.05,
    fixed_charge: 10,
  }
}

// The meter total for a whole month, such as "2025-06".
pub fn month(name: Str, imported_wh: Int = 0, exported_wh: Int = 0) -> MeterTotal {
  from = day("{name}-01")
  MeterTotal { from, to: from.year_month().last_day(), imported_wh, exported_wh }
}

// Each kilowatt of panels makes 100 kWh a month. She uses 200 by day and 500 by night.
pub fn steady_forecast(months: Int) -> Forecast {
  typical = TypicalMonth { wh_per_kw: 100_000, day_wh: 200_000, night_wh: 500_000 }
  Forecast { months, typical_year: List.filled(12, typical) }
}
