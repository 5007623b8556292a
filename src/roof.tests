import ./samples { add_panels, day, swap_panels, usual_expansion }

fn south_roof() -> Roof {
  Roof.new(usual_expansion(), [Equipment { name: "south", watts: 5000 }], day("2040-01-01"))
}

fn Roof.do(edit self, work: Work) -> Outcome { @apply(day("2025-01-01"), work) }

test "a like-for-like repair changes nothing, even with the allowance used up" {
  var roof = south_roof()
  _ = roof.do(add_panels("garage", 1000))
  before = copy roof
  watts = each(0, 300, 5000)
  expect roof.do(swap_panels("south", watts, watts))
    == Outcome { reason: :like_for_like, added_watts: 0 }
  expect roof == before
}

test "the extra watts of a repair count with the additions" {
  var roof = south_roof()
  expect roof.do(swap_panels("south", 1000, 1600))
    == Outcome { reason: :within_allowance, added_watts: 600 }
  expect roof.do(add_panels("garage", 401)) == Outcome { reason: :split_off, added_watts: 401 }
  expect roof.generations.map(each => each.old_rate_watts) == [5600, 0]
}

test "panels that were taken down can be put back, and free no room for others" {
  var roof = south_roof()
  expect roof.do(swap_panels("south", 2000, 0)).reason == :like_for_like
  expect roof.terms.largest_addition(day("2025-01-01"), :panels) == :up_to(1000)
  expect roof.do(swap_panels("south", 0, 2000))
    == Outcome { reason: :like_for_like, added_watts: 0 }
}

test "repairing equipment that was split off doesn't win it the old rate" {
  var roof = south_roof()
  _ = roof.do(add_panels("garage", 3000))
  expect roof.do(swap_panels("garage", 3000, 3000)).reason == :like_for_like
  expect roof.generations[1].old_rate_watts == 0
}

test "an original battery is part of the system's size only if it counts" {
  original = [
    Equipment { name: "south", watts: 5000 },
    Equipment { name: "wall", kind: :exporting_battery, watts: 3000 },
  ]

  expect Roof.new(usual_expansion(), original, day("2040-01-01")).terms.original_watts == 5000
  counted = Expansion { ..usual_expansion(), batteries: :counted }
  expect Roof.new(counted, original, day("2040-01-01")).terms.original_watts == 8000
}

test "an original battery can be replaced where a new one would end the terms" {
  original = [Equipment { name: "wall", kind: :backup_battery, watts: 3000 }]
  var roof =
    Roof.new(Expansion { ..usual_expansion(), batteries: :end }, original, day("2040-01-01"))
  expect roof.do(swap_panels("wall", 3000, 3000)).reason == :like_for_like
  expect roof.do(swap_panels("wall", 3000, 3001)).reason == :battery_not_allowed
}

test "work that makes no sense is refused" {
  var roof = south_roof()
  expect roof.do(add_panels("south", 1)) fails Problem.name_taken("south")
  expect roof.do(swap_panels("north", 1, 1)) fails Problem.unknown_name("north")
  expect roof.do(swap_panels("south", 5001, 5001)) fails Problem.removes_too_much("south")
  expect roof.do(swap_panels("south", 0, 1_000_000_000)) fails Problem.too_large("south")

  twins = [Equipment { name: "a", watts: 1 }, Equipment { name: "a", watts: 1 }]
  expect Roof.new(usual_expansion(), twins, day("2040-01-01")) fails Problem.name_taken("a")
}
