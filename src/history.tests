import ./samples { add_panels, change_on, day, south_system, swap_panels, usual_expansion }

fn replay_with(expansion: Expansion, changes: [Change]) -> History {
  replay(expansion, south_system(), day("2040-01-01"), changes, today: day("2026-01-01"))
}

fn verdicts(history: History) -> List<Text> {
  history.decisions.map(each => "{each.change.work.name()} {each.verdict.name}")
}

test "changes are judged in the order that they were made, not listed or reported" {
  history = replay_with(usual_expansion(), [
    Change { date: day("2025-06-01"), reported: day("2025-06-01"), work: add_panels("shed", 600) },
    Change { date: day("2025-03-01"), reported: day("2025-12-01"), work: add_panels("porch", 600) },
  ])

  expect verdicts(history) == ["porch keeps", "shed splits"]
}

test "changes of one day are judged as listed" {
  history = replay_with(usual_expansion(), [
    change_on("2025-06-01", add_panels("shed", 600)),
    change_on("2025-06-01", add_panels("porch", 600)),
  ])

  expect verdicts(history) == ["shed keeps", "porch splits"]
}

test "a planned change is judged, but leaves today's terms alone" {
  history = replay_with(Expansion { ..usual_expansion(), over_allowance: :end }, [
    change_on("2026-01-01", add_panels("shed", 600)),
    change_on("2026-01-02", add_panels("porch", 600)),
  ])

  expect verdicts(history) == ["shed keeps", "porch ends"]
  expect history.terms.added_watts == 600 and history.terms.end == day("2040-01-01")
}

test "an array that shrinks gives up its new-rate watts first" {
  history = replay_with(usual_expansion(), [
    change_on("2025-01-01", swap_panels("south", 5000, 7000)),
    change_on("2025-02-01", swap_panels("south", 1500, 0)),
    change_on("2025-03-01", swap_panels("south", 1500, 0)),
  ])

  expect history.timelines[0].capacities.map(each => (each.old_rate_watts, each.new_rate_watts))
    == [(5000, 0), (5000, 2000), (5000, 500), (4000, 0)]
}

test "an even swap and an exempt battery shift no exports" {
  battery = Work.add(Equipment { name: "wall", kind: :exporting_battery, watts: 5000 })
  changes = [
    change_on("2025-01-01", swap_panels("south", 300, 300)),
    change_on("2025-02-01", battery),
    change_on("2025-03-01", add_panels("shed", 1)),
  ]

  exempt = replay_with(usual_expansion(), changes)
  expect exempt.decisions.map(each => each.shifts_exports) == [false, false, true]
  ending = replay_with(Expansion { ..usual_expansion(), batteries: :end }, changes)
  expect ending.decisions.map(each => each.shifts_exports) == [false, true, true]
}

test "a change that can't have happened is refused, with its date" {
  expect replay_with(usual_expansion(), [
    change_on("2019-12-31", add_panels("shed", 1)),
  ]) fails Problem.before_connection(day("2019-12-31"))

  repaired_too_soon = [
    change_on("2025-02-01", add_panels("shed", 300)),
    change_on("2025-01-01", swap_panels("shed", 300, 300)),
  ]

  expect replay_with(usual_expansion(), repaired_too_soon) fails Problem.in_change(
    day("2025-01-01"),
    :unknown_name("shed"),
  )
}
