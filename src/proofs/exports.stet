// Why counting a stretch of days at once comes to the same as counting each day.

part of exports

// The day that a capacity takes effect, kept within `start..=stop`.
spec fn start_of(capacities: [Capacity], at: Int, start: Int, stop: Int) -> Int {
  capacity = capacities.get(at) else return stop
  min(max(time.epoch_day(capacity.from), start), stop)
}

proof fn in_force(capacities: [Capacity], at: Int, day: Int) {
  require -1 <= at < capacities.size
  require at < 0 or time.epoch_day(capacities[at].from) <= day
  require every later in at + 1..capacities.size { day < time.epoch_day(capacities[later].from) }

  claim history.watts_on(capacities, day)
    == if at < 0 {
      (0, 0)
    } else {
      (capacities[at].old_rate_watts, capacities[at].new_rate_watts)
    }

  if at < capacities.size - 1 { in_force(capacities[..capacities.size - 1], at, day) }
}

proof fn nothing_before_the_first(capacities: [Capacity], terms_end: Date, start: Int, stop: Int) {
  require history.are_in_order(capacities)
  require stop <= start or capacities.is_empty() or stop <= time.epoch_day(capacities[0].from)
  decreases stop - start

  claim watt_days_at(:old_rate, capacities, terms_end, start, stop) == 0
  claim watt_days_at(:new_rate, capacities, terms_end, start, stop) == 0

  if start < stop {
    nothing_before_the_first(capacities, terms_end, start, stop - 1)
    in_force(capacities, -1, stop - 1)
  }
}

// What the days `start..stop` add, if the capacity at `at` is in force on all of them.
proof fn steady_stretch(
  capacities: [Capacity],
  at: Int,
  terms_end: Date,
  first: Int,
  start: Int,
  stop: Int,
) {
  require history.are_in_order(capacities) and 0 <= at < capacities.size
  require first <= start <= stop and time.epoch_day(capacities[at].from) <= start
  require at + 1 == capacities.size or stop <= time.epoch_day(capacities[at + 1].from)
  decreases stop - start

  spec capacity = capacities[at]
  spec days_under_terms = max(min(stop, time.epoch_day(terms_end)) - start, 0)
  claim watt_days_at(:old_rate, capacities, terms_end, first, stop)
    == watt_days_at(:old_rate, capacities, terms_end, first, start)
      + capacity.old_rate_watts * days_under_terms
  claim watt_days_at(:new_rate, capacities, terms_end, first, stop)
    == watt_days_at(:new_rate, capacities, terms_end, first, start)
      + capacity.old_rate_watts * (stop - start - days_under_terms)
      + capacity.new_rate_watts * (stop - start)

  if start < stop {
    steady_stretch(capacities, at, terms_end, first, start, stop - 1)
    in_force(capacities, at, stop - 1)
  }
}
