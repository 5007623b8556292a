// Repairs that go a little beyond like for like, from their verdicts to their bills.
import ./exports { ByRate }
import ./history { Change }
import ./readings { outcomes, unchecked_in }
import ./records { Records }
import ./roof { Equipment }
import ./samples { add_panels, barn_with, change_on, day, month, swap_panels, with_statement }
import ./solar { assess }

fn south_swap(installed_watts: Int = 415) -> Change {
  change_on("2026-06-01", swap_panels("south", 400, installed_watts))
}

// The system is at its limit. The cases that start from here are the owner's, unless they go over
// the allowance.
fn at_the_limit(changes: List<Change>, tolerance: Int = 20) -> Records {
  var records = Records {
    ..barn_with(changes),
    meter_totals: [month("2026-06", imported_wh: 300_000, exported_wh: 400_000)],
  }

  records.rules.expansion.max_system_watts = 5000
  records.rules.expansion.repair_tolerance_watts = tolerance
  records
}

fn judged(records: Records) -> List<Text> {
  assess(records).decisions.map(each => "{each.verdict.name} {each.reason.name} {each.added_watts}")
}

test "a close match keeps the old terms, and its watts are added at the old rate" {
  records = at_the_limit([south_swap()])
  expect judged(records) == ["keeps close_match 15"]

  report = assess(records)
  expect report.old_terms.end == day("2038-05-01") and report.old_terms.added_watts == 15
  expect report.largest_addition.panels == :nothing
  expect report.bills[0].figures.charges.exports == ByRate { old_rate_wh: 400_000, new_rate_wh: 0 }
  expect report.bills[0].figures.charges.credit_earned == 120

  strict = assess(at_the_limit([south_swap()], tolerance: 0))
  expect strict.old_terms.end == day("2026-06-01")
  expect strict.bills[0].figures.charges.credit_earned == 20
}

test "a close match goes up to the tolerance, and an addition is never one" {
  expect judged(at_the_limit([south_swap(420)])) == ["keeps close_match 20"]
  expect judged(at_the_limit([south_swap(421)])) == ["ends over_system_limit 21"]
  expect judged(at_the_limit([south_swap(1400)], tolerance: 1000)) == ["keeps close_match 1000"]
  expect judged(at_the_limit([change_on("2026-06-01", add_panels("shed", 15))]))
    == ["ends over_system_limit 15"]
}

test "the tolerance is for each repair, so one job can get two verdicts" {
  panel_by_panel = at_the_limit(List.filled(12, south_swap()))
  expect judged(panel_by_panel) == List.filled(12, "keeps close_match 15")
  expect assess(panel_by_panel).old_terms.added_watts == 180

  all_at_once = at_the_limit([change_on("2026-06-01", swap_panels("south", 4800, 4980))])
  expect judged(all_at_once) == ["ends over_system_limit 180"]
}

test "there's nothing to forgive under the limit, or once the terms are over" {
  var roomy = at_the_limit([south_swap()]), over = copy roomy
  roomy.rules.expansion.max_system_watts = 10_000
  expect judged(roomy) == ["keeps within_allowance 15"]
  expect assess(roomy).largest_addition.panels == :up_to(985)

  over.system.connected = day("2006-06-01")
  expect judged(over) == ["already_ended terms_over 15"]
}

test "a close match can replace panels that came down earlier" {
  records = at_the_limit([
    change_on("2026-05-01", swap_panels("south", 400, 0)),
    change_on("2026-06-01", swap_panels("south", 0, 415)),
  ])

  expect judged(records) == ["keeps like_for_like 0", "keeps close_match 15"]
}

fn cellar_swapped_for(watts: Int) -> Records {
  var records = at_the_limit([change_on("2026-06-01", swap_panels("cellar", 3000, watts))])
  records.rules.expansion.batteries = :end
  cellar = Equipment { name: "cellar", kind: :backup_battery, watts: 3000 }
  records.system.equipment = records.system.equipment + [cellar]
  records
}

test "a battery can be a close match, and uses no allowance unless it counts" {
  expect judged(cellar_swapped_for(3020)) == ["keeps close_match 20"]
  expect assess(cellar_swapped_for(3020)).old_terms.added_watts == 0
  expect judged(cellar_swapped_for(3021)) == ["ends battery_not_allowed 21"]
}

test "an unreported close match reopens no bill, and leaves no day unchecked" {
  forgiven = at_the_limit([south_swap()])
  expect outcomes(assess(with_statement(forgiven, 120))) == ["stands 120.00"]
  expect assess(with_statement(forgiven, 120)).owed == 0
  expect unchecked_in(Records { ..forgiven, meter_totals: [] }) == "none"

  strict = at_the_limit([south_swap()], tolerance: 0)
  expect outcomes(assess(with_statement(strict, 120))) == ["repriced 20.00"]
  expect assess(with_statement(strict, 120)).owed == 70
  expect unchecked_in(Records { ..strict, meter_totals: [] }) == "2026-06-01 to 2026-09-15"
}

test "close matches count together, and those beyond the allowance earn the new rate" {
  var records = at_the_limit([south_swap(900), south_swap(900), south_swap()], tolerance: 500)
  records.rules.expansion.over_allowance = each(:split, :end)
  expect judged(records)
    == ["keeps close_match 500", "keeps close_match 500", "splits close_match_split 15"]

  // 15 W of 6,015 are on the new rate.
  report = assess(with_statement(records, 120))
  expect report.old_terms.end == day("2038-05-01") and report.old_terms.added_watts == 1015
  expect report.bills[0].figures.charges.exports.new_rate_wh == 998
  expect outcomes(report) == ["repriced 119.75"]
}
