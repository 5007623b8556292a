import ./history { Capacity }
import ./samples { day, month }

fn timeline(name: Str, capacities: [(Str, Int, Int)]) -> Timeline {
  Timeline {
    name,
    capacities: capacities.map(((from, old_rate_watts, new_rate_watts)) => Capacity {
      from: day(from),
      old_rate_watts,
      new_rate_watts,
    }),
  }
}

fn june_shares(timelines: [Timeline], terms_end: Str, exported: WattHours) -> Text {
  in_june = stakes_in(timelines, day(terms_end), month("2025-06", exported_wh: exported))
  shares = apportion(exported, in_june.stakes) else return "refused"
  shares.map(share => "{share.equipment} {share.rate.name} {share.watt_hours}").join(", ")
}

fn south() -> Timeline { timeline("south", [("2020-01-01", 5000, 0)]) }

test "exports are shared by size" {
  expect june_shares([south(), timeline("shed", [("2025-01-01", 0, 2500)])], "2040-01-01", 900)
    == "south old_rate 600, shed new_rate 300"
}

test "an addition shares only from its first day" {
  expect june_shares([south(), timeline("shed", [("2025-06-16", 0, 2500)])], "2040-01-01", 1000)
    == "south old_rate 800, shed new_rate 200"
  expect june_shares([south(), timeline("shed", [("2025-06-30", 0, 5000)])], "2040-01-01", 310)
    == "south old_rate 300, shed new_rate 10"
  expect june_shares([south(), timeline("shed", [("2025-07-01", 0, 5000)])], "2040-01-01", 310)
    == "south old_rate 310"
}

test "the old rate stops on the day that the terms end" {
  expect june_shares([south()], "2025-07-01", 300) == "south old_rate 300"
  expect june_shares([south()], "2025-06-11", 300) == "south old_rate 100, south new_rate 200"
  expect june_shares([south()], "2025-06-01", 300) == "south new_rate 300"
}

test "of two changes on one day, the second holds" {
  changed =
    timeline("south", [("2020-01-01", 100, 0), ("2025-06-16", 0, 0), ("2025-06-16", 100, 200)])
  expect june_shares([changed], "2040-01-01", 10) == "south old_rate 5, south new_rate 5"
}

test "a watt-hour that can't be halved goes to the older generation" {
  expect june_shares([south(), timeline("shed", [("2025-01-01", 0, 5000)])], "2040-01-01", 3)
    == "south old_rate 2, shed new_rate 1"
}

fn stake(rate: Rate, watt_days: Int) -> Stake { Stake { equipment: "any", rate, watt_days } }

fn watt_hours(exported: WattHours, stakes: [Stake]) -> List<Int> {
  shares = apportion(exported, stakes) else panic("there are stakes")
  shares.map(share => share.watt_hours)
}

test "the exports are rounded between the rates, and then among each rate's shares" {
  small = stake(:new_rate, 3)
  expect watt_hours(2, [stake(:old_rate, 7), stake(:old_rate, 4), small, small, small])
    == [1, 0, 1, 0, 0]
  expect watt_hours(10, [stake(:old_rate, 11), stake(:old_rate, 23), stake(:new_rate, 16)])
    == [2, 5, 3]
}

test "a watt-hour that can't be halved between the rates goes to the old one" {
  expect watt_hours(3, [stake(:new_rate, 1), stake(:old_rate, 1)]) == [1, 2]
}

test "within a rate, those that lost the most are rounded up, and in a tie the older" (
  exported: WattHours,
  drawn: List<(Rate, u8)>,
) {
  all = [stake(:old_rate, 1)] + drawn.map(((rate, size)) => stake(rate, Int(size) + 1))
  whole = all.sum(each => each.watt_days)
  amounts = watt_hours(exported, all)
  is_up = List.filled_by(all.size, i => amounts[i] * whole > exported * all[i].watt_days)
  lost = all.map(each => exported * each.watt_days % whole)
  for up in 0..all.size {
    for down in 0..all.size {
      if all[up].rate == all[down].rate and is_up[up] and not is_up[down] {
        expect (-lost[up], up) < (-lost[down], down)
      }
    }
  }
}

test "stakes that add up to more than an Int holds" {
  most = Int.max_value()
  expect watt_hours(1_000_000_000, [stake(:old_rate, most), stake(:new_rate, most)])
    == [500_000_000, 500_000_000]
}

test "exports need equipment to come from" {
  later = timeline("south", [("2025-07-01", 5000, 0)])
  expect june_shares([later], "2040-01-01", 1) == "refused"
  expect june_shares([later], "2040-01-01", 0) == ""
}
