import ./history { Change }
import ./roof { Equipment }
import ./samples { add_panels, change_on, day, month, steady_forecast, swap_panels }
import ./terms { Expansion, Kind }

// The system starts as 5,000 W of panels, and its exporting batteries are counted.
fn estimated(forecast: Forecast, today: Str, changes: [Change] = []) -> List<MeterTotal> {
  expansion = Expansion { ..samples.usual_expansion(), batteries: :counted }
  replayed =
    history.replay(expansion, samples.south_system(), day("2040-01-01"), changes, day("9999-12-31"))
  meter_totals(forecast, day(today), replayed)
}

fn typical(wh_per_kw: Int, day_wh: Int = 0, night_wh: Int = 0) -> TypicalMonth {
  TypicalMonth { wh_per_kw, day_wh, night_wh }
}

fn june(typical: TypicalMonth, watt_days: Int) -> (Int, Int) {
  meter = meter_total(YearMonth { year: 2026, month: 6 }, typical, watt_days)
  (meter.imported_wh, meter.exported_wh)
}

test "the months follow today's, each with its own entry of the typical year" {
  forecast = Forecast { months: 3, typical_year: List.filled_by(12, i => typical(i + 1)) }
  expect estimated(forecast, each("2027-11-01", "2027-11-30"))
    == [month("2027-12", 0, 60), month("2028-01", 0, 5), month("2028-02", 0, 10)]
}

test "panels make energy on the days that they run, on either rate, and batteries make none" {
  wall = Equipment { name: "wall", kind: each(Kind.exporting_battery, :backup_battery), watts: 900 }
  changes = [
    change_on("2026-10-01", :add(wall)),
    change_on("2026-11-16", add_panels("barn", 3000)),
    change_on("2026-12-01", swap_panels("south", 5000, 0)),
  ]

  expect estimated(steady_forecast(3), "2026-09-15", changes) == [
    month("2026-10", 500_000, 300_000),
    month("2026-11", 500_000, 450_000),
    month("2026-12", 500_000, 100_000),
  ]
}

test "what's made is rounded to the nearest watt-hour, with half going up" {
  expect june(typical(1), 14_999) == (0, 0) and june(typical(1), 15_000) == (0, 1)
  expect june(typical(1), 75_000) == (0, 3)
}

test "a shortfall by day is imported, and a surplus doesn't cover the night" {
  expect june(typical(100, day_wh: 130, night_wh: 7), 30_000) == (37, 0)
  expect june(typical(100, day_wh: 100, night_wh: 7), 30_000) == (7, 0)
  expect june(typical(100, day_wh: 60, night_wh: 7), 30_000) == (7, 40)
}

test "an estimate can reach a gigawatt-hour, and not pass it" {
  most = 1_000_000_000
  expect june(typical(most, day_wh: most, night_wh: most), 60_000) == (most, most)
  expect june(typical(most, day_wh: most - 1), 60_000) fails Problem.exports_too_much(_)
  expect june(typical(most), Int.max_value()) fails Problem.exports_too_much(_)
  expect june(typical(0, day_wh: 1, night_wh: most), 60_000) fails Problem.imports_too_much(_)
}

test "the months have to be within the calendar" {
  expect estimated(steady_forecast(1), "9999-11-30") == [month("9999-12", 500_000, 300_000)]
  expect estimated(steady_forecast(2), "9999-11-30") fails Problem.past_the_calendar
}
