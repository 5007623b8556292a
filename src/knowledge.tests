import ./samples { add_panels, change_on, day, reported_at_once, swap_panels }

fn south_roof() -> Roof {
  Roof.new(samples.usual_expansion(), samples.south_system().equipment, day("2040-01-01"))
}

test "a report is too late for a statement of its own day, but counts for that day" {
  shed = reported_at_once(change_on("2025-06-01", add_panels("shed", 600)))
  var roof = south_roof()
  expect Knowledge.reported_before(shed.date).follow(edit roof, shed) is none
  expect roof == south_roof()
  expect Knowledge.reported_by(shed.date).follow(edit roof, shed)?.added_watts == 600
}

test "a reported repair of equipment that the utility didn't know of is skipped" {
  repair = reported_at_once(change_on("2025-06-01", swap_panels("shed", 300, 300)))
  later = day("2026-01-01")
  knowledge: Knowledge = each(:reported_before(later), :reported_by(later))
  var roof = south_roof()
  expect knowledge.follow(edit roof, repair) is none and roof == south_roof()
}
