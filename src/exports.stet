// Apportions a meter total among the generations of equipment, and so between the two rates.
import decimal
import json { Json }
import time { Date }
import ./history { Timeline }
import ./units { WattHours }

pub type Rate = old_rate | new_rate

// What one generation had on one rate during a period: its watts, added up over the days.
pub data Stake { equipment: Text, rate: Rate, watt_days: Int }
pub data Share { equipment: Text, rate: Rate, watt_hours: Int }

pub Share is Json

// Returns the stakes for the days `first` to `last`, leaving out any that are empty. `terms_end` is
// the first day without the old rate.
pub fn stakes(timelines: [Timeline], terms_end: Date, first: Date, last: Date) -> List<Stake> {
  var found = List<Stake>()
  after_last = last.day_number() + 1
  for Timeline { name, capacities } in timelines {
    var on_old_rate = 0, on_new_rate = 0
    for at, capacity in capacities {
      start = max(capacity.from, first).day_number()
      replaced = capacities.get(at + 1)?.from.day_number() else after_last
      stop = min(replaced, after_last)
      if stop <= start { continue }

      days = stop - start
      days_under_terms = max(min(stop, terms_end.day_number()) - start, 0)
      on_old_rate += capacity.old_rate_watts * days_under_terms
      on_new_rate += capacity.old_rate_watts * (days - days_under_terms)
      on_new_rate += capacity.new_rate_watts * days
    }

    if on_old_rate > 0 {
      found.push(Stake { equipment: name, rate: :old_rate, watt_days: on_old_rate })
    }

    if on_new_rate > 0 {
      found.push(Stake { equipment: name, rate: :new_rate, watt_days: on_new_rate })
    }
  }

  found
}

// Gives each stake its share of the exports. Returns none if there are exports but no stakes.
pub fn apportion(exported: WattHours, stakes: [Stake]) -> List<Share>? {
  require stakes.all(stake => stake.watt_days > 0)

  claim (result is none) == (exported > 0 and stakes.is_empty())

  // Every watt-hour is in exactly one share, and so under exactly one rate.
  claim if result is some(shares) {
    shares.all(share => share.watt_hours >= 0) and shares.sum(share => share.watt_hours) == exported
  }

  // Each share is its stake's, and is less than a watt-hour from the exact proportion.
  spec whole = stakes.sum(stake => stake.watt_days)
  claim if result is some(shares) {
    shares.size == stakes.size and every i in 0..stakes.size {
      shares[i].equipment == stakes[i].equipment
        and shares[i].rate == stakes[i].rate
        and -whole < shares[i].watt_hours * whole - exported * stakes[i].watt_days < whole
    }
  }

  if stakes.is_empty() {
    return if exported == 0 { List<Share>() } else { none }
  }

  amounts = decimal.split_by_weights(exported, stakes.map(stake => stake.watt_days))
    else panic("the stakes are positive")
  List.filled_by(stakes.size, i => Share {
    equipment: stakes[i].equipment,
    rate: stakes[i].rate,
    watt_hours: amounts[i],
  })
}

pub data ByRate { old_rate_wh: WattHours, new_rate_wh: WattHours }

pub fn ByRate.total(self) -> Int { @old_rate_wh + @new_rate_wh }

pub fn by_rate(shares: [Share]) -> ByRate {
  claim result.old_rate_wh + result.new_rate_wh == shares.sum(share => share.watt_hours)

  ByRate {
    old_rate_wh: shares.sum(share => if share.rate == :old_rate { share.watt_hours } else { 0 }),
    new_rate_wh: shares.sum(share => if share.rate == :new_rate { share.watt_hours } else { 0 }),
  }
}
