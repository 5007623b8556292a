import ./samples { add_panels, change_on, day, swap_panels }
import ./terms { Expansion, Kind }
import ./units { Amount }

// The system is 5,000 W of "south", which may grow by 1,000 W until 2040.
fn trimmed(plans: [Change], expansion: Expansion = samples.usual_expansion()) -> List<Change> {
  trim(Roof.new(expansion, samples.south_system().equipment, day("2040-01-01")), [], plans)
}

fn trimmed_work(works: [Work], expansion: Expansion = samples.usual_expansion()) -> List<Work> {
  trimmed(works.map(work => change_on("2030-01-01", work)), expansion).map(plan => plan.work)
}

fn cost_when_cut(watts: Int, cost: Amount) -> Amount {
  trimmed([Change { ..change_on("2030-01-01", add_panels("barn", watts)), cost }])[0].cost
}

test "an addition is cut to the allowance, or to a lower limit on the system's size" {
  expect trimmed_work([add_panels("barn", each(1000, 1001))]) == [add_panels("barn", 1000)]

  limited = Expansion { ..samples.usual_expansion(), max_system_watts: 5001 }
  expect trimmed_work([add_panels("barn", 900)], limited) == [add_panels("barn", 1)]
}

test "a cut plan's cost is rounded to the nearest cent, with half going up" {
  expect cost_when_cut(2000, 0.01) == 0.01 and cost_when_cut(2001, 0.01) == 0
  expect cost_when_cut(1_000_000_000, 10_000_000_000) == 10_000
}

test "a repair can put back what's down, and use the allowance besides" {
  expect trimmed_work([swap_panels("south", 5000, 0), swap_panels("south", 0, 8000)])
    == [swap_panels("south", 5000, 0), swap_panels("south", 0, 6000)]
}

test "once a repair is cut or left out, so are that equipment's later ones" {
  later = swap_panels("south", each(7000, 500), 500)
  expect trimmed_work([swap_panels("south", 0, 2000), later]) == [swap_panels("south", 0, 1000)]

  barn = add_panels("barn", 1000)
  expect trimmed_work([barn, swap_panels("south", 0, 2000), later, swap_panels("barn", 9, 9)])
    == [barn, swap_panels("barn", 9, 9)]
}

test "a battery is whole if it's exempt, cut if it's counted, and left out if it ends the terms" {
  wall = Equipment { name: "wall", kind: Kind.exporting_battery, watts: 5000 }
  usual = samples.usual_expansion()
  expect trimmed_work([:add(wall)]) == [:add(wall)]
  expect trimmed_work([:add(wall)], Expansion { ..usual, batteries: :counted })
    == [:add(Equipment { ..wall, watts: 1000 })]
  expect trimmed_work([:add(wall)], Expansion { ..usual, batteries: :end }).is_empty()
}

test "a plan is whole from the day that the terms are over" {
  field = add_panels("field", 9000)
  expect trimmed([change_on("2039-12-31", field)])[0].work == add_panels("field", 1000)
  expect trimmed([change_on("2040-01-01", field)])[0].work == field
}

fn forgiving() -> Expansion {
  Expansion { ..samples.usual_expansion(), max_system_watts: 5000, repair_tolerance_watts: 20 }
}

test "a repair is cut to a close match, unless the limit leaves more room" {
  swap = swap_panels("south", 400, each(420, 421, 900))
  expect trimmed_work([swap], forgiving()) == [swap_panels("south", 400, 420)]
  expect trimmed_work([add_panels("shed", 15)], forgiving()).is_empty()

  roomier = Expansion { ..forgiving(), max_system_watts: 5100 }
  expect trimmed_work([swap_panels("south", 400, 900)], roomier) == [swap_panels("south", 400, 500)]
}

test "a close match is cut to what's left of the allowance, since more would split the terms" {
  expansion = Expansion {
    ..forgiving(),
    max_system_watts: 5990,
    over_allowance: each(:split, :end),
  }

  barn = add_panels("barn", 990)
  expect trimmed_work([barn, swap_panels("south", 400, 415)], expansion)
    == [barn, swap_panels("south", 400, 410)]
}

test "a battery's repair is cut to a close match, where a larger one would end the terms" {
  cellar = Equipment { name: "cellar", kind: Kind.backup_battery, watts: 3000 }
  roof = Roof.new(Expansion { ..forgiving(), batteries: :end }, [cellar], day("2040-01-01"))
  plan = change_on("2030-01-01", swap_panels("cellar", 3000, 5000))
  expect trim(roof, [], [plan]).map(each => each.work) == [swap_panels("cellar", 3000, 3020)]
}
