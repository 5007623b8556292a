// Why searching the sorted lists finds what the records have.

part of periods

spec fn end_in_order(meters: [MeterTotal]) -> Bool {
  every j in 0..meters.size {
    every i in 0..j { meters[i].to < meters[j].to }
  }
}

proof fn finds_the_prices(prices: [Prices], schedule: [Prices], day: Date, found: Prices) {
  require is_permutation(schedule, prices)
  require every j in 1..schedule.size { schedule[j - 1].from < schedule[j].from }
  require schedule.last_where(each => each.from <= day) == found

  claim prices_on(day, prices) == found

  prove every j in 0..schedule.size {
    every i in 0..j { schedule[i].from < schedule[j].from }
  }
}

proof fn finds_the_statement(
  statements: [Statement],
  settled: [Statement],
  meters: [MeterTotal],
  at: Int,
) {
  require is_permutation(settled, statements) and end_in_order(meters)
  require 0 <= at < meters.size and settled.size <= meters.size
  require every i in 0..settled.size { meters[i].to == settled[i].to }

  claim statement_for(meters[at], statements) == settled.get(at)
}
