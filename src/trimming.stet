// Cuts the plans down to what keeps the old terms.
import ./history { Change }
import ./roof { Equipment, Repair, Roof, Work }
import ./rulebook
import ./units { Watts }

// Judges each plan after the earlier ones were trimmed. `approved` is the roof before the changes
// that were `made`. Those and the plans are in order of date, and can all be done as they stand.
pub fn trim(approved: Roof, made: [Change], plans: [Change]) -> List<Change> {
  spec start = approved.state().after_all(made)
  claim start.trims(plans, result)
  claim if rulebook.are_by_date(made + plans) { rulebook.are_by_date(made + result) }

  var roof = copy approved
  history.carry_out(edit roof, made)

  var trimmed = List<Change>(), cut_names = Set<Text>()
  for done, plan in plans {
    invariant roof.state() == start.after_all(trimmed) and start.trims(plans[..done], trimmed)
    invariant if rulebook.are_by_date(made + plans) {
      rulebook.are_by_date(made + trimmed + plans[done..])
    }

    invariant every name: Text {
      spec lost = rulebook.installed_on(name, plans[..done]) - rulebook.installed_on(name, trimmed)
      lost >= 0 and cut_names.has(name) == (lost > 0)
    }

    // This is a repair of equipment that's smaller than was planned, or isn't there.
    if cut_names.has(plan.work.name()) { continue }

    fitted = fit(plan, roof)
    if fitted != plan { cut_names.add(plan.work.name()) }
    if fitted is some(change) {
      // Its equipment wasn't cut before, so it can be done as it could when it was planned.
      history.carry_out(edit roof, [change])
      trimmed.push(change)
    }
  }

  trimmed
}

// Returns the plan with the most of its watts that keep the old terms, or none if none do.
fn fit(plan: Change, roof: Roof) -> Change? {
  claim roof.state().fits(plan, result)

  excess = roof.excess_watts(plan.date, plan.work)
  if excess == 0 { return plan }

  whole = plan.work.installed_watts()
  watts: Watts = whole - excess
  if watts == 0 { return none }

  work: Work = match plan.work {
    :add(equipment) => :add(Equipment { ..equipment, watts })
    :repair(repair) => :repair(Repair { ..repair, installed_watts: watts })
  }

  cost = plan.cost.mul_div(watts, whole, :half_up) else panic("a part costs less than the whole")
  Change { ..plan, work, cost }
}
