import ./samples { add_panels, change_on, day, swap_panels }
import ./terms { Expansion, Kind }
import ./units { Amount }

// The system is 5,000 W of "south", which may grow by 1,000 W until 2040.
fn trimmed(plans: [Change], expansion: Expansion = samples.usual_expansion()) -> List<Change> {
  trim(Roof.new(expansion, samples.south_system().equipment, day("2040-01-01")), [], plans)
}

fn trimmed_work(works: [Work], expansion: Expansion = samples.usual_expansion()) -> List<Work> {
  trimmed(works.map(work => change_on("2030-01-01", work)), expansion).map(plan => plan.work)
}

fn cost_when_cut(watts: Int, cost: Amount) -> Amount {
  trimmed([Change { ..change_on("2030-01-01", add_panels("barn", watts)), cost }])[0].cost
}

test "an addition is cut to the allowance, or to a lower limit on the system's size" {
  expect trimmed_work([add_panels("barn", each(1000, 1001))]) == [add_panels("barn", 1000)]

  limited = Expansion { ..samples.usual_expansion(), max_system_watts: 5001 }
  expect trimmed_work([add_panels("barn", 900)], limited) == [add_panels("barn", 1)]
}

test "a cut plan's cost is rounded to the nearest cent, with half going up" {
  expect cost_when_cut(2000, 0.01) == 0.01 and cost_when_cut(2001, 0.01) == 0
  expect cost_when_cut(1_000_000_000, 10_000_000_000) == 10_000
}

test "a repair can put back what's down, and use the allowance besides" {
  expect trimmed_work([swap_panels("south", 5000, 0), swap_panels("south", 0, 8000)])
    == [swap_panels("south", 5000, 0), swap_panels("south", 0, 6000)]
}

test "once a repair is cut or left out, so are that equipment's later ones" {
  later = swap_panels("south", each(7000, 500), 500)
  expect trimmed_work([swap_panels("south", 0, 2000), later]) == [swap_panels("south", 0, 1000)]

  barn = add_panels("barn", 1000)
  expect trimmed_work([barn, swap_panels("south", 0, 2000), later, swap_panels("barn", 9, 9)])
    == [barn, swap_panels("barn", 9, 9)]
}

test "a battery is whole if it's exempt, cut if it's counted, and left out if it ends the terms" {
  wall = Equipment { name: "wall", kind: Kind.exporting_battery, watts: 5000 }
  usual = samples.usual_expansion()
  expect trimmed_work([:add(wall)]) == [:add(wall)]
  expect trimmed_work([:add(wall)], Expansion { ..usual, batteries: :counted })
    == [:add(Equipment { ..wall, watts: 1000 })]
  expect trimmed_work([:add(wall)], Expansion { ..usual, batteries: :end }).is_empty()
}

test "a plan is whole from the day that the terms are over" {
  field = add_panels("field", 9000)
  expect trimmed([change_on("2039-12-31", field)])[0].work == add_panels("field", 1000)
  expect trimmed([change_on("2040-01-01", field)])[0].work == field
}
