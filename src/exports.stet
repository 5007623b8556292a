// Apportions a meter total among the generations of equipment, and so between the two rates.

part proofs/exports

import json { Json }
import time { Date }
import ./billing { MeterTotal }
import ./history { Capacity, Timeline }
import ./units { WattHours }

pub type Rate = old_rate | new_rate

// Whose watts are added up. The first two can share a period's exports.
pub type Source =
  | counted    // The panels and the counted batteries.
  | batteries  // The exporting batteries that aren't counted.
  | panels     // Just the panels, which make all of a forecast's energy.

// What one generation had on one rate during a period: its watts, added up over the days.
pub data Stake { equipment: Text, rate: Rate, watt_days: Int }
pub data Share { equipment: Text, rate: Rate, watt_hours: Int }

pub Share is Json

// A generation's watts that earn this rate on a day. Days are counted as by `time.epoch_day`.
pub spec fn watts_at(
  source: Source,
  rate: Rate,
  capacities: [Capacity],
  terms_end: Date,
  day: Int,
) -> Int {
  (old_rate_watts, new_rate_watts) = history.watts_on(source, capacities, day)
  earning_old_rate = if day < time.epoch_day(terms_end) { old_rate_watts } else { 0 }
  if rate == :old_rate {
    earning_old_rate
  } else {
    old_rate_watts + new_rate_watts - earning_old_rate
  }
}

// Adds up those watts a day at a time, from `start` until the day before `stop`.
pub spec fn watt_days_at(
  source: Source,
  rate: Rate,
  capacities: [Capacity],
  terms_end: Date,
  start: Int,
  stop: Int,
) -> Int {
  range_list(start, stop).sum(day => watts_at(source, rate, capacities, terms_end, day))
}

// A Stake as a proof has it, with no limit on its number.
pub spec data ExactStake { equipment: Text, rate: Rate, watt_days: Int }

pub spec fn exact(stake: Stake) -> ExactStake {
  ExactStake { equipment: stake.equipment, rate: stake.rate, watt_days: stake.watt_days }
}

// A generation's stakes, with the old rate first, leaving out any that's empty.
pub spec fn stakes_of(equipment: Text, on_old_rate: Int, on_new_rate: Int) -> [ExactStake] {
  first = ExactStake { equipment, rate: :old_rate, watt_days: on_old_rate }
  second = ExactStake { equipment, rate: :new_rate, watt_days: on_new_rate }
  (if on_old_rate > 0 { [first] } else { [] }) + (if on_new_rate > 0 { [second] } else { [] })
}

pub spec fn daily_stakes(
  source: Source,
  timelines: [Timeline],
  terms_end: Date,
  start: Int,
  stop: Int,
) -> [ExactStake] {
  last = timelines.last() else return []
  daily_stakes(source, timelines[..timelines.size - 1], terms_end, start, stop) + stakes_of(
    last.name,
    watt_days_at(source, :old_rate, last.capacities, terms_end, start, stop),
    watt_days_at(source, :new_rate, last.capacities, terms_end, start, stop),
  )
}

pub spec fn period_stakes(
  timelines: [Timeline],
  terms_end: Date,
  meter: MeterTotal,
) -> [ExactStake] {
  start = time.epoch_day(meter.from)
  stop = time.epoch_day(meter.to) + 1
  usual = daily_stakes(:counted, timelines, terms_end, start, stop)
  if meter.exported_wh == 0 or usual.size > 0 { return usual }
  daily_stakes(:batteries, timelines, terms_end, start, stop)
}

// The stakes in a period's exports, and whose watts they are.
pub data Sharing { source: Source, stakes: List<Stake> }

// Returns the stakes in a period's exports. The uncounted batteries have them only if there were
// exports and no counted watts ran. `terms_end` is the first day without the old rate.
pub fn stakes_in(timelines: [Timeline], terms_end: Date, meter: MeterTotal) -> Sharing {
  proved require timelines.all(each => history.are_in_order(each.capacities))

  claim result.stakes.all(stake => stake.watt_days > 0)
  claim result.stakes.map(stake => exact(stake)) == period_stakes(timelines, terms_end, meter)

  usual = stakes(:counted, timelines, terms_end, meter.from, meter.to)
  if meter.exported_wh == 0 or not usual.is_empty() {
    return Sharing { source: :counted, stakes: usual }
  }

  of_batteries = stakes(:batteries, timelines, terms_end, meter.from, meter.to)
  Sharing { source: :batteries, stakes: of_batteries }
}

// Returns a source's stakes for the days `first` to `last`, leaving out any that are empty.
fn stakes(
  source: Source,
  timelines: [Timeline],
  terms_end: Date,
  first: Date,
  last: Date,
) -> List<Stake> {
  proved require first <= last and timelines.all(each => history.are_in_order(each.capacities))

  claim result.all(stake => stake.watt_days > 0)
  claim result.map(stake => exact(stake))
    == daily_stakes(source, timelines, terms_end, time.epoch_day(first), time.epoch_day(last) + 1)

  var found = List<Stake>()
  for Timeline { name, capacities } in timelines {
    (on_old_rate, on_new_rate) = count_watt_days(source, capacities, terms_end, first, last)
    if on_old_rate > 0 {
      found.push(Stake { equipment: name, rate: :old_rate, watt_days: on_old_rate })
    }

    if on_new_rate > 0 {
      found.push(Stake { equipment: name, rate: :new_rate, watt_days: on_new_rate })
    }
  }

  found
}

// The watt-days of all the panels, on either rate, for the days `first` to `last`.
pub fn panel_watt_days(timelines: [Timeline], terms_end: Date, first: Date, last: Date) -> Int {
  proved require first <= last and timelines.all(each => history.are_in_order(each.capacities))

  spec stop = time.epoch_day(last) + 1
  claim result
    == total_watt_days(daily_stakes(:panels, timelines, terms_end, time.epoch_day(first), stop))

  stakes(:panels, timelines, terms_end, first, last).sum(stake => stake.watt_days)
}

// One generation's watt-days on the old rate and on the new.
fn count_watt_days(
  source: Source,
  capacities: [Capacity],
  terms_end: Date,
  first: Date,
  last: Date,
) -> (Int, Int) {
  proved require first <= last and history.are_in_order(capacities)

  spec first_day = time.epoch_day(first)
  claim result.0
    == watt_days_at(source, :old_rate, capacities, terms_end, first_day, time.epoch_day(last) + 1)
  claim result.1
    == watt_days_at(source, :new_rate, capacities, terms_end, first_day, time.epoch_day(last) + 1)

  var on_old_rate = 0, on_new_rate = 0
  after_last = last.day_number() + 1
  proof nothing_before_the_first(
    source,
    capacities,
    terms_end,
    first_day,
    start_of(capacities, 0, first_day, after_last),
  )
  for at, capacity in capacities {
    spec reached = start_of(capacities, at, first_day, after_last)

    invariant on_old_rate
      == watt_days_at(source, :old_rate, capacities, terms_end, first_day, reached)
    invariant on_new_rate
      == watt_days_at(source, :new_rate, capacities, terms_end, first_day, reached)

    start = max(capacity.from, first).day_number()
    replaced = capacities.get(at + 1)?.from.day_number() else after_last
    stop = min(replaced, after_last)
    if stop <= start { continue }

    proof steady_stretch(source, capacities, at, terms_end, first_day, start, stop)
    (old_rate_watts, new_rate_watts) = capacity.watts_of(source)
    days = stop - start
    days_under_terms = max(min(stop, terms_end.day_number()) - start, 0)
    on_old_rate += old_rate_watts * days_under_terms
    on_new_rate += old_rate_watts * (days - days_under_terms)
    on_new_rate += new_rate_watts * days
  }

  (on_old_rate, on_new_rate)
}

pub spec fn total_watt_days(stakes: [ExactStake]) -> Int { stakes.sum(stake => stake.watt_days) }

pub spec fn new_rate_watt_days(stakes: [ExactStake]) -> Int {
  stakes.sum(stake => if stake.rate == :new_rate { stake.watt_days } else { 0 })
}

// Whether this is the new rate's proportion of the exports, to the nearest watt-hour. Half of one
// goes to the old rate.
pub spec fn is_new_rate_part(watt_hours: Int, exported: Int, stakes: [ExactStake]) -> Bool {
  whole = total_watt_days(stakes)
  -whole <= 2 * (watt_hours * whole - exported * new_rate_watt_days(stakes)) < whole
}

pub spec fn are_fair(shares: [Share], exported: Int, stakes: [ExactStake]) -> Bool {
  whole = total_watt_days(stakes)

  // Every watt-hour is in exactly one share, and so under exactly one rate. Each share is its
  // stake's, and is less than a watt-hour from the exact proportion.
  shares.all(share => share.watt_hours >= 0)
    and shares.sum(share => share.watt_hours) == exported
    and shares.size == stakes.size
    and (stakes.is_empty() or is_new_rate_part(watt_hours_at(:new_rate, shares), exported, stakes))
    and every i in 0..stakes.size {
      shares[i].equipment == stakes[i].equipment
        and shares[i].rate == stakes[i].rate
        and -whole < shares[i].watt_hours * whole - exported * stakes[i].watt_days < whole
    }
}

// Gives each stake its share of the exports. Returns none if there are exports but no stakes.
//
// The exports are rounded between the rates first, so that what each rate gets doesn't depend on
// how its watts are divided among the equipment.
pub fn apportion(exported: WattHours, stakes: [Stake]) -> List<Share>? {
  require stakes.all(stake => stake.watt_days > 0)

  claim (result is none) == (exported > 0 and stakes.is_empty())

  claim if result is some(shares) {
    are_fair(shares, exported, stakes.map(stake => exact(stake)))
  }

  if stakes.is_empty() {
    return if exported == 0 { List<Share>() } else { none }
  }

  whole = stakes.sum(stake => i128(stake.watt_days))
  part = stakes.sum(stake => if stake.rate == :new_rate { i128(stake.watt_days) } else { 0 })
  new_rate_wh = Int((2 * part * exported + whole - 1) / (2 * whole))
  prove whole > 0 and is_new_rate_part(new_rate_wh, exported, stakes.map(stake => exact(stake)))

  var portions = stakes.map(stake => {
    scaled = i128(exported) * stake.watt_days
    Portion { rate: stake.rate, watt_hours: Int(scaled / whole), lost: scaled % whole }
  })

  spec rounded_down = portions
  proof both_can_be_reached(portions, stakes, exported, new_rate_wh)
  round_up(edit portions, :old_rate, exported - new_rate_wh)
  proof leaves_alone(portions, rounded_down, :old_rate, :new_rate)
  spec half_done = portions
  round_up(edit portions, :new_rate, new_rate_wh)
  proof leaves_alone(portions, half_done, :new_rate, :old_rate)
  shares = List.filled_by(stakes.size, i => Share {
    equipment: stakes[i].equipment,
    rate: stakes[i].rate,
    watt_hours: portions[i].watt_hours,
  })

  proof has_the_same_totals(shares, portions)
  proof each_is_near(portions, half_done, rounded_down, stakes, exported)
  shares
}

// A share while it's being rounded. `lost` measures the fraction that it has been rounded down by.
data Portion { rate: Rate, watt_hours: Int, lost: i128 }

// Brings a rate's portions up to `total`, starting with those that lost the most.
fn round_up(edit portions: List<Portion>, rate: Rate, total: Int) {
  proved require can_reach(portions, rate, total)

  claim given_at(rate, portions) == total and are_rounded_from(portions, old portions, rate)

  var left_over = total - portions.sum(each => if each.rate == rate { each.watt_hours } else { 0 })
  order = List.filled_by(portions.size, i => i).sorted_by(i => -portions[i].lost)
  for done, at in order {
    invariant left_over == total - given_at(rate, portions) and can_reach(portions, rate, total)
    invariant are_rounded_from(portions, old portions, rate)
    invariant left_over == 0 or order[..done].all(i => not is_short(portions[i], rate))

    if left_over > 0 and portions[at].rate == rate and portions[at].lost > 0 {
      portions[at] = Portion { rate, watt_hours: portions[at].watt_hours + 1, lost: 0 }
      left_over -= 1
    }
  }
}

pub data ByRate { old_rate_wh: WattHours, new_rate_wh: WattHours }

pub fn ByRate.total(self) -> Int { @old_rate_wh + @new_rate_wh }

pub spec fn watt_hours_at(rate: Rate, shares: [Share]) -> Int {
  shares.sum(share => if share.rate == rate { share.watt_hours } else { 0 })
}

pub fn by_rate(shares: [Share]) -> ByRate {
  claim result.old_rate_wh + result.new_rate_wh == shares.sum(share => share.watt_hours)
  claim result.new_rate_wh == watt_hours_at(:new_rate, shares)

  ByRate {
    old_rate_wh: shares.sum(share => if share.rate == :old_rate { share.watt_hours } else { 0 }),
    new_rate_wh: shares.sum(share => if share.rate == :new_rate { share.watt_hours } else { 0 }),
  }
}
