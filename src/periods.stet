// Lines up the meter totals with their prices and statements, and refuses records that don't fit.

part proofs/periods

import time { Date }
import ./billing { MeterTotal, Prices }
import ./ledger { Statement }

pub data Period { meter: MeterTotal, prices: Prices, statement: Statement? }

pub type Problem =
  | overlap(Date)
  | gap(Date)
  | after_today(Date)
  | no_prices(Date)
  | prices_twice(Date)
  | no_meter_total(Date)
  | statement_twice(Date)
  | statement_missing(Date)
  | issued_after_today(to: Date, issued: Date)

pub Problem is Shown {
  fn text(self) -> Text {
    match self {
      :overlap(day) => "two meter totals cover {day}"
      :gap(day) => "the meter totals skip the day after {day}"
      :after_today(to) => "the meter total to {to} ends after today"
      :no_prices(day) => "no prices are in force on {day}"
      :prices_twice(from) => "two sets of prices begin on {from}"
      :no_meter_total(to) => "the statement to {to} has no meter total that ends that day"
      :statement_twice(to) => "there are two statements to {to}"
      :statement_missing(to) => "the statement to {to} is missing, though a later one is there"
      :issued_after_today(to, issued) =>
        "the statement to {to} was issued on {issued}, which is after today"
    }
  }
}

pub spec fn are_consecutive(meters: [MeterTotal]) -> Bool {
  every i in 1..meters.size { time.days_between(meters[i - 1].to, meters[i].from) == 1 }
}

// The latest prices that had begun by this day.
pub spec fn prices_on(day: Date, prices: [Prices]) -> Prices? {
  prices.first_where(
    one => one.from <= day and prices.all(other => other.from <= one.from or day < other.from)
  )
}

pub spec fn statement_for(meter: MeterTotal, statements: [Statement]) -> Statement? {
  statements.first_where(statement => statement.to == meter.to)
}

pub spec fn Period.is_from(self, prices: [Prices], statements: [Statement], today: Date) -> Bool {
  @meter.to <= today
    and prices_on(@meter.from, prices) == @prices
    and statement_for(@meter, statements) == @statement
}

// The lists may be in any order. An overlap would credit exports twice, and a gap in the meter
// totals or the statements would leave the bank wrong from then on.
pub fn line_up(
  meter_totals: [MeterTotal],
  prices: [Prices],
  statements: [Statement],
  today: Date,
) -> List<Period> {
  claim if succeeds {
    is_permutation(result.map(period => period.meter), meter_totals)
      and are_consecutive(result.map(period => period.meter))
  }

  claim if succeeds {
    result.all(period => period.is_from(prices, statements, today))
  }

  // Every statement is used, and they belong to the earliest periods.
  claim if succeeds {
    statements.size <= result.size
      and every i in 0..result.size { (result[i].statement is not none) == (i < statements.size) }
  }

  claim if succeeds {
    statements.all(statement => result.any(period => period.meter.to == statement.to))
  }

  claim if succeeds { statements.all(statement => statement.issued <= today) }

  meters = in_sequence(meter_totals)
  if meters.last() is some(last) and last.to > today { fail Problem.after_today(last.to) }

  schedule = prices.sorted_by(each => each.from)
  for i in 1..schedule.size {
    invariant every j in 1..i { schedule[j - 1].from < schedule[j].from }

    if schedule[i].from == schedule[i - 1].from { fail Problem.prices_twice(schedule[i].from) }
  }

  settled = statements.sorted_by(each => each.to)
  for i, statement in settled {
    invariant i <= meters.size and every j in 0..i { meters[j].to == settled[j].to }

    if meters.get(i)?.to == statement.to { continue }
    if i > 0 and settled[i - 1].to == statement.to { fail Problem.statement_twice(statement.to) }
    if not meters.any(meter => meter.to == statement.to) {
      fail Problem.no_meter_total(statement.to)
    }

    fail Problem.statement_missing(meters[i].to)
  }

  if settled.first_where(each => each.issued > today) is some(statement) {
    fail Problem.issued_after_today(to: statement.to, issued: statement.issued)
  }

  var periods = List<Period>()
  for i, meter in meters {
    invariant periods.map(period => period.meter) == meters[..i]

    in_force =
      schedule.last_where(each => each.from <= meter.from) else fail Problem.no_prices(meter.from)
    proof finds_the_prices(prices, schedule, meter.from, in_force)
    proof finds_the_statement(statements, settled, meters, i)
    periods.push(Period { meter, prices: in_force, statement: settled.get(i) })
  }

  periods
}

fn in_sequence(meter_totals: [MeterTotal]) -> List<MeterTotal> {
  // No meter total is dropped, and each begins on the day after the one before it.
  claim if succeeds {
    is_permutation(result, meter_totals) and are_consecutive(result)
  }

  claim if succeeds { end_in_order(result) }

  meters = meter_totals.sorted_by(each => each.from)
  for i in 1..meters.size {
    step = time.days_between(meters[i - 1].to, meters[i].from)
    if step < 1 { fail Problem.overlap(meters[i].from) }
    if step > 1 { fail Problem.gap(meters[i - 1].to) }
  }

  meters
}
