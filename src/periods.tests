import ./samples { day, month, usual_prices }

fn statement_to(to: Str) -> Statement {
  Statement { to: day(to), issued: day(to), energy_charge: 0, credit_earned: 0, credit_used: 0 }
}

fn with_meters(meters: [MeterTotal]) -> List<Period> {
  line_up(meters, [usual_prices()], [], day("2025-12-31"))
}

fn with_prices(prices: [Prices]) -> List<Period> {
  line_up([month("2025-06"), month("2025-07")], prices, [], day("2025-12-31"))
}

fn with_statements(ends: [Str]) -> List<Period> {
  meters = [month("2025-08"), month("2025-06"), month("2025-07")]
  line_up(meters, [usual_prices()], ends.map(to => statement_to(to)), day("2025-12-31"))
}

test "records in any order are matched up" {
  periods = with_statements(["2025-07-31", "2025-06-30"])
  expect periods.map(period => period.meter.from.month) == [6, 7, 8]
  expect periods.map(period => period.statement?.to == period.meter.to) == [true, true, false]
  expect with_meters([]).is_empty()
}

test "a period has the prices of its first day" {
  raised = Prices { ..usual_prices(), from: day(each("2025-06-02", "2025-07-01")), import_price: 1 }
  expect with_prices([raised, usual_prices()]).map(period => period.prices)
    == [usual_prices(), raised]
}

test "meter totals can't overlap, skip a day or run past today" {
  june = month("2025-06")
  july = month("2025-07")
  expect with_meters([june, june]) fails Problem.overlap(day("2025-06-01"))
  expect with_meters([june, MeterTotal { ..july, from: june.to }]) fails Problem.overlap(june.to)
  expect with_meters([june, MeterTotal { ..july, from: day("2025-07-02") }]) fails Problem.gap(
    june.to
  )
  expect with_meters([month("2025-12")]).size == 1
  expect with_meters([month("2026-01")]) fails Problem.after_today(day("2026-01-31"))
}

test "each period needs just one set of prices" {
  expect with_prices([]) fails Problem.no_prices(day("2025-06-01"))
  expect with_prices([usual_prices(), usual_prices()]) fails Problem.prices_twice(day("2020-01-01"))
}

test "the statements are those of the earliest periods, once each" {
  expect with_statements(["2025-06-29"]) fails Problem.no_meter_total(day("2025-06-29"))
  expect with_statements([
    "2025-06-30", "2025-07-31", "2025-08-31", "2025-09-30",
  ]) fails Problem.no_meter_total(day("2025-09-30"))
  expect with_statements(["2025-06-30", "2025-06-30"]) fails Problem.statement_twice(
    day("2025-06-30")
  )
  expect with_statements(["2025-06-30", "2025-08-31"]) fails Problem.statement_missing(
    day("2025-07-31")
  )
}
