// Estimates the meter totals of the coming months, from the panels and a typical year.
import json { Json }
import time { Date, YearMonth }
import ./billing { MeterTotal }
import ./exports
import ./history { History }
import ./rulebook { Story }
import ./units { WattHours }

pub data TypicalMonth {
  wh_per_kw: WattHours,  // What 1,000 W of panels make.
  day_wh: WattHours,     // What's used while the sun shines.
  night_wh: WattHours,   // What's used the rest of the time.
}

pub type Months = Int where 1 <= it <= 600
pub type TypicalYear = List<TypicalMonth> where it.size == 12, "must have twelve entries"

pub data Forecast {
  months: Months,             // Calendar months, starting with the one after today's.
  typical_year: TypicalYear,  // January first.
}

pub Forecast is Json

pub type Problem = past_the_calendar | exports_too_much(Date) | imports_too_much(Date)

pub Problem is Shown {
  fn text(self) -> Text {
    match self {
      :past_the_calendar => "the forecast would run past the year 9999"
      :exports_too_much(to) => "the forecast's month to {to} would export over a gigawatt-hour"
      :imports_too_much(to) => "the forecast's month to {to} would import over a gigawatt-hour"
    }
  }
}

// Whether this is the meter total of the month that's so many after today's, if the panels have
// these watt-days in it.
pub spec fn Forecast.gives(
  self,
  meter: MeterTotal,
  today: Date,
  ahead: Int,
  watt_days: Int,
) -> Bool {
  MeterTotal { from, to, imported_wh, exported_wh } = meter
  TypicalMonth { wh_per_kw, day_wh, night_wh } = @typical_year[from.month - 1]
  made = day_wh + night_wh + exported_wh - imported_wh  // All the energy has to balance.
  divisor = 1000 * to.day
  from.year * 12 + from.month == today.year * 12 + today.month + ahead
    and from.day == 1
    and to == from.year_month().last_day()
    and -divisor < 2 * (made * divisor - watt_days * wh_per_kw) <= divisor
    and exported_wh == max(made - day_wh, 0)
}

internal spec fn Forecast.estimates(self, meters: [MeterTotal], today: Date, story: Story) -> Bool {
  meters.size == @months
    and every i, meter in meters { @gives(meter, today, i + 1, story.panel_watt_days(meter)) }
}

pub fn meter_totals(forecast: Forecast, today: Date, history: History) -> List<MeterTotal> {
  proved require history.is_in_order()

  claim if succeeds {
    result.size == forecast.months and every i, meter in result {
      forecast.gives(meter, today, i + 1, history.panel_watt_days(meter))
    }
  }

  var meters = List<MeterTotal>()
  for done in 0..forecast.months {
    invariant meters.size == done and every i, meter in meters {
      forecast.gives(meter, today, i + 1, history.panel_watt_days(meter))
    }

    month = today.year_month().plus_months(done + 1) else fail Problem.past_the_calendar
    watt_days = exports.panel_watt_days(
      history.timelines,
      history.terms.end,
      month.first_day(),
      month.last_day(),
    )
    meters.push(meter_total(month, forecast.typical_year[month.month - 1], watt_days))
  }

  meters
}

fn meter_total(month: YearMonth, typical: TypicalMonth, watt_days: Int) -> MeterTotal {
  to = month.last_day()
  made = watt_days.mul_div(typical.wh_per_kw, 1000 * to.day, :half_up)
    else fail Problem.exports_too_much(to)
  exported_wh = WattHours.of(max(made - typical.day_wh, 0)) else fail Problem.exports_too_much(to)
  imported_wh = WattHours.of(max(typical.day_wh - made, 0) + typical.night_wh)
    else fail Problem.imports_too_much(to)
  MeterTotal { from: month.first_day(), to, imported_wh, exported_wh }
}
