// Why counting a stretch of days at once comes to the same as counting each day, and why each
// rate's shares can be rounded to its total.

part of exports

// The day that a capacity takes effect, kept within `start..=stop`.
spec fn start_of(capacities: [Capacity], at: Int, start: Int, stop: Int) -> Int {
  capacity = capacities.get(at) else return stop
  min(max(time.epoch_day(capacity.from), start), stop)
}

proof fn in_force(source: Source, capacities: [Capacity], at: Int, day: Int) {
  require -1 <= at < capacities.size
  require at < 0 or time.epoch_day(capacities[at].from) <= day
  require every later in at + 1..capacities.size { day < time.epoch_day(capacities[later].from) }

  claim history.watts_on(source, capacities, day)
    == if at < 0 { (0, 0) } else { capacities[at].watts_of(source) }

  if at < capacities.size - 1 { in_force(source, capacities[..capacities.size - 1], at, day) }
}

proof fn nothing_before_the_first(
  source: Source,
  capacities: [Capacity],
  terms_end: Date,
  start: Int,
  stop: Int,
) {
  require history.are_in_order(capacities)
  require stop <= start or capacities.is_empty() or stop <= time.epoch_day(capacities[0].from)
  decreases stop - start

  claim watt_days_at(source, :old_rate, capacities, terms_end, start, stop) == 0
  claim watt_days_at(source, :new_rate, capacities, terms_end, start, stop) == 0

  if start < stop {
    nothing_before_the_first(source, capacities, terms_end, start, stop - 1)
    in_force(source, capacities, -1, stop - 1)
  }
}

// What the days `start..stop` add, if the capacity at `at` is in force on all of them.
proof fn steady_stretch(
  source: Source,
  capacities: [Capacity],
  at: Int,
  terms_end: Date,
  first: Int,
  start: Int,
  stop: Int,
) {
  require history.are_in_order(capacities) and 0 <= at < capacities.size
  require first <= start <= stop and time.epoch_day(capacities[at].from) <= start
  require at + 1 == capacities.size or stop <= time.epoch_day(capacities[at + 1].from)
  decreases stop - start

  spec watts = capacities[at].watts_of(source)
  spec days_under_terms = max(min(stop, time.epoch_day(terms_end)) - start, 0)
  claim watt_days_at(source, :old_rate, capacities, terms_end, first, stop)
    == watt_days_at(source, :old_rate, capacities, terms_end, first, start)
      + watts.0 * days_under_terms
  claim watt_days_at(source, :new_rate, capacities, terms_end, first, stop)
    == watt_days_at(source, :new_rate, capacities, terms_end, first, start)
      + watts.0 * (stop - start - days_under_terms)
      + watts.1 * (stop - start)

  if start < stop {
    steady_stretch(source, capacities, at, terms_end, first, start, stop - 1)
    in_force(source, capacities, at, stop - 1)
  }
}

spec fn given_at(rate: Rate, portions: [Portion]) -> Int {
  portions.sum(each => if each.rate == rate { each.watt_hours } else { 0 })
}

spec fn is_short(portion: Portion, rate: Rate) -> Bool { portion.rate == rate and portion.lost > 0 }

// Whether rounding up some of a rate's portions would give it this total.
spec fn can_reach(portions: [Portion], rate: Rate, total: Int) -> Bool {
  0 <= total - given_at(rate, portions) <= portions.count(each => is_short(each, rate))
}

// Whether the only difference is that some of this rate's portions have been rounded up.
spec fn are_rounded_from(after: [Portion], before: [Portion], rate: Rate) -> Bool {
  after.size == before.size and every i in 0..after.size {
    after[i] == before[i]
      or (is_short(before[i], rate)
        and after[i].rate == rate
        and after[i].watt_hours == before[i].watt_hours + 1
        and after[i].lost == 0)
  }
}

proof fn leaves_alone(after: [Portion], before: [Portion], rate: Rate, other: Rate) {
  require are_rounded_from(after, before, rate) and other != rate

  claim given_at(other, after) == given_at(other, before)
  claim after.count(each => is_short(each, other)) == before.count(each => is_short(each, other))

  if after.size > 0 {
    leaves_alone(after[..after.size - 1], before[..after.size - 1], rate, other)
  }
}

spec fn are_rounded_down(portions: [Portion], stakes: [Stake], exported: Int, whole: Int) -> Bool {
  portions.size == stakes.size and every i in 0..stakes.size {
    portions[i].rate == stakes[i].rate
      and portions[i].watt_hours >= 0
      and 0 <= portions[i].lost < whole
      and portions[i].watt_hours * whole + portions[i].lost == exported * stakes[i].watt_days
  }
}

proof fn each_is_near(
  portions: [Portion],
  half_done: [Portion],
  rounded_down: [Portion],
  stakes: [Stake],
  exported: Int,
) {
  spec whole = stakes.sum(stake => stake.watt_days)

  require are_rounded_down(rounded_down, stakes, exported, whole)
  require are_rounded_from(half_done, rounded_down, :old_rate)
  require are_rounded_from(portions, half_done, :new_rate)

  claim every i in 0..stakes.size {
    portions[i].rate == stakes[i].rate
      and portions[i].watt_hours >= 0
      and -whole < portions[i].watt_hours * whole - exported * stakes[i].watt_days < whole
  }
}

proof fn both_can_be_reached(
  portions: [Portion],
  stakes: [Stake],
  exported: Int,
  new_rate_wh: Int,
) {
  spec whole = stakes.sum(stake => stake.watt_days)

  require are_rounded_down(portions, stakes, exported, whole)
  require is_new_rate_part(new_rate_wh, exported, stakes.map(stake => exact(stake)))

  claim can_reach(portions, :old_rate, exported - new_rate_wh)
  claim can_reach(portions, :new_rate, new_rate_wh)

  spec on_old_rate = stakes.sum(stake => if stake.rate == :old_rate { stake.watt_days } else { 0 })
  spec on_new_rate = stakes.sum(stake => if stake.rate == :new_rate { stake.watt_days } else { 0 })
  prove whole == on_old_rate + on_new_rate
  prove -whole < new_rate_wh * whole - exported * on_new_rate < whole
  prove -whole < (exported - new_rate_wh) * whole - exported * on_old_rate < whole
  within_reach(portions, stakes, exported, whole, :old_rate)
  within_reach(portions, stakes, exported, whole, :new_rate)
}

// A rate's exact part lies between its portions rounded down and the same rounded up.
proof fn within_reach(portions: [Portion], stakes: [Stake], exported: Int, whole: Int, rate: Rate) {
  require are_rounded_down(portions, stakes, exported, whole)

  spec least = given_at(rate, portions)
  claim least * whole
    <= exported * stakes.sum(stake => if stake.rate == rate { stake.watt_days } else { 0 })
    <= (least + portions.count(each => is_short(each, rate))) * whole

  if stakes.size > 0 {
    within_reach(portions[..stakes.size - 1], stakes[..stakes.size - 1], exported, whole, rate)
  }
}

proof fn has_the_same_totals(shares: [Share], portions: [Portion]) {
  require shares.size == portions.size and every i in 0..shares.size {
    shares[i].rate == portions[i].rate and shares[i].watt_hours == portions[i].watt_hours
  }

  claim watt_hours_at(:new_rate, shares) == given_at(:new_rate, portions)
  claim shares.sum(share => share.watt_hours)
    == given_at(:old_rate, portions) + given_at(:new_rate, portions)

  if shares.size > 0 {
    has_the_same_totals(shares[..shares.size - 1], portions[..shares.size - 1])
  }
}
