import ./history { Capacity }
import ./samples { day }

fn timeline(name: Str, capacities: [(Str, Int, Int)]) -> Timeline {
  Timeline {
    name,
    capacities: capacities.map(((from, old_rate_watts, new_rate_watts)) => Capacity {
      from: day(from),
      old_rate_watts,
      new_rate_watts,
    }),
  }
}

fn june_shares(timelines: [Timeline], terms_end: Str, exported: WattHours) -> Text {
  in_june = stakes(timelines, day(terms_end), day("2025-06-01"), day("2025-06-30"))
  shares = apportion(exported, in_june) else return "refused"
  shares.map(share => "{share.equipment} {share.rate.name} {share.watt_hours}").join(", ")
}

fn south() -> Timeline { timeline("south", [("2020-01-01", 5000, 0)]) }

test "exports are shared by size" {
  expect june_shares([south(), timeline("shed", [("2025-01-01", 0, 2500)])], "2040-01-01", 900)
    == "south old_rate 600, shed new_rate 300"
}

test "an addition shares only from its first day" {
  expect june_shares([south(), timeline("shed", [("2025-06-16", 0, 2500)])], "2040-01-01", 1000)
    == "south old_rate 800, shed new_rate 200"
  expect june_shares([south(), timeline("shed", [("2025-06-30", 0, 5000)])], "2040-01-01", 310)
    == "south old_rate 300, shed new_rate 10"
  expect june_shares([south(), timeline("shed", [("2025-07-01", 0, 5000)])], "2040-01-01", 310)
    == "south old_rate 310"
}

test "the old rate stops on the day that the terms end" {
  expect june_shares([south()], "2025-07-01", 300) == "south old_rate 300"
  expect june_shares([south()], "2025-06-11", 300) == "south old_rate 100, south new_rate 200"
  expect june_shares([south()], "2025-06-01", 300) == "south new_rate 300"
}

test "of two changes on one day, the second holds" {
  changed =
    timeline("south", [("2020-01-01", 100, 0), ("2025-06-16", 0, 0), ("2025-06-16", 100, 200)])
  expect june_shares([changed], "2040-01-01", 10) == "south old_rate 5, south new_rate 5"
}

test "a watt-hour that can't be halved goes to the older generation" {
  expect june_shares([south(), timeline("shed", [("2025-01-01", 0, 5000)])], "2040-01-01", 3)
    == "south old_rate 2, shed new_rate 1"
}

test "exports need equipment to come from" {
  later = timeline("south", [("2025-07-01", 5000, 0)])
  expect june_shares([later], "2040-01-01", 1) == "refused"
  expect june_shares([later], "2040-01-01", 0) == ""
}
