import ./samples { day, usual_expansion }

fn five_kilowatts(expansion: Expansion) -> Terms { Terms.new(expansion, 5000, day("2040-01-01")) }

test "the allowance is the greater or the lesser of watts and a percentage, rounded down" {
  greater = Allowance { watts: 1000, percent: 10, whichever: :greater }
  expect greater.watts_for(5000) == 1000
  expect greater.watts_for(12_349) == 1234

  lesser = Allowance { watts: 1000, percent: 7.5, whichever: :lesser }
  expect lesser.watts_for(5000) == 375
  expect lesser.watts_for(20_000) == 1000
}

test "small additions count together" {
  var terms = five_kilowatts(usual_expansion())
  expect terms.grow(day("2025-01-01"), :panels, 600) == :within_allowance
  expect terms.largest_addition(day("2025-01-01"), :panels) == :up_to(400)
  expect terms.grow(day("2025-02-01"), :panels, 400) == :within_allowance
  expect terms.grow(day("2025-03-01"), :panels, 1) == :split_off
  expect terms.kept_watts == 1000 and terms.end == day("2040-01-01")
}

test "an addition that was split off uses up the allowance too" {
  var terms = five_kilowatts(usual_expansion())
  expect terms.grow(day("2025-01-01"), :panels, 1001) == :split_off
  expect terms.largest_addition(day("2025-02-01"), :panels) == :nothing
  expect terms.grow(day("2025-02-01"), :panels, 100) == :split_off
}

test "where the utility doesn't split, going over ends the old terms that day" {
  var terms = five_kilowatts(Expansion { ..usual_expansion(), over_allowance: :end })
  expect terms.grow(day("2025-01-01"), :panels, 1001) == :over_allowance
  expect terms.grow(day("2025-06-01"), :panels, 1) == :terms_over
  expect terms.end == day("2025-01-01")
}

test "the limit on the system's size comes before the allowance" {
  terms = five_kilowatts(Expansion { ..usual_expansion(), max_system_watts: 5500 })
  expect terms.largest_addition(day("2025-01-01"), :panels) == :up_to(500)
  expect terms.judge(day("2025-01-01"), :panels, 500) == :within_allowance
  expect terms.judge(day("2025-01-01"), :panels, 501) == :over_system_limit
}

test "a system that began over the limit can still be repaired" {
  terms = five_kilowatts(Expansion { ..usual_expansion(), max_system_watts: 4000 })
  expect terms.judge(day("2025-01-01"), :panels, 0) == :like_for_like
}

fn judge_battery(batteries: BatteryRule, kind: Kind, watts: Watts) -> Reason {
  five_kilowatts(Expansion { ..usual_expansion(), batteries }).judge(day("2025-01-01"), kind, watts)
}

test "each rule for batteries" {
  expect judge_battery(:exempt, each(:exporting_battery, :backup_battery), 5000) == :battery_exempt
  expect judge_battery(:counted, :backup_battery, 5000) == :battery_exempt
  expect judge_battery(:counted, :exporting_battery, 1000) == :within_allowance
  expect judge_battery(:counted, :exporting_battery, 1001) == :split_off
  expect judge_battery(:end, each(:exporting_battery, :backup_battery), 1) == :battery_not_allowed
}

test "there's no room once the old terms have run out" {
  terms = five_kilowatts(usual_expansion())
  expect terms.largest_addition(day("2039-12-31"), :panels) == :up_to(1000)
  expect terms.largest_addition(day("2039-12-31"), :backup_battery) == :any_size
  expect terms.largest_addition(day("2040-01-01"), each(Kind.all)) == :nothing
}

fn judge_repair(expansion: Expansion, kind: Kind, watts: Watts) -> Reason {
  five_kilowatts(Expansion { ..expansion, repair_tolerance_watts: 20 })
    .judge(day("2025-01-01"), kind, watts, is_repair: true)
}

test "a close match is forgiven whichever rule would have ended the terms" {
  watts = each(1, 20)
  limited = Expansion { ..usual_expansion(), batteries: :counted, max_system_watts: 5000 }
  expect judge_repair(limited, each(:panels, :exporting_battery), watts) == :close_match

  no_growth = Allowance { watts: 0, percent: 0, whichever: :greater }
  strict = Expansion { allowance: no_growth, over_allowance: :end, batteries: :end }
  expect judge_repair(strict, each(:exporting_battery, :backup_battery), watts) == :close_match
  expect judge_repair(strict, :panels, watts) == :close_match_split
  expect judge_repair(strict, :panels, 0) == :like_for_like
  expect judge_repair(strict, :panels, 21) == :over_allowance
}

test "a close match that wouldn't have ended the terms is judged as any repair is" {
  expect judge_repair(usual_expansion(), :panels, 15) == :within_allowance
  expect judge_repair(usual_expansion(), :backup_battery, 15) == :battery_exempt

  small = Allowance { watts: 10, percent: 0, whichever: :greater }
  expect judge_repair(Expansion { ..usual_expansion(), allowance: small }, :panels, 15)
    == :split_off
}
