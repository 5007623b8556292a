// Generates the statements, as a utility would issue them if it billed by the slow model and by
// what it knew.
import time { Date }
import ../bank { Credit }
import ../ledger { Statement }
import ../records { Records }
import ../units { Money }
import ./slow {
  Jar, credit_for, energy_charge_for, expiry_for, fixed_charge_for, known_changes, new_rate_wh_from,
}
import ./world { World, days_after }

// What can be wrong with a statement, whatever the utility knew.
pub type Slip =
  | all_old_rate
  | all_new_rate
  | new_rate_wh_left_out
  | extra_cents(u8)
  | overcharged(u8)

// One that's issued after today would be refused.
fn day_of_issue(world: World, records: Records, i: Int) -> Date {
  min(days_after(records.meter_totals[i].to, world.habits[i].issue_delay), records.today)
}

// Period i's new-rate watt-hours, from the changes that were known when its statement was issued.
pub fn known_new_rate_wh(world: World, records: Records, i: Int) -> Int? {
  known = known_changes(world, records.changes, day_of_issue(world, records, i))
  new_rate_wh_from(world, known, records.meter_totals[i])
}

// What a utility would have issued, pricing each period by the changes that it knew of at the time.
// There's a statement for each item of `slips`. If it knew of nothing running, it pays the old
// rate.
pub fn statements_of(world: World, records: Records, slips: [Slip?]) -> List<Statement> {
  var statements = List<Statement>(), jar = Jar { credits: records.opening_credits }
  for i, slip in slips {
    meter = records.meter_totals[i]
    new_rate_wh = match slip {
      some(:all_old_rate) => 0
      some(:all_new_rate) => Int(meter.exported_wh)
      else => known_new_rate_wh(world, records, i) else 0
    }

    var energy_charge = energy_charge_for(world, meter)
    if slip is some(:overcharged(cents)) { energy_charge += Money.units(cents) }
    var credit_earned = credit_for(world, meter, new_rate_wh)
    if slip is some(:extra_cents(cents)) { credit_earned += Money.units(cents) }

    habit = world.habits[i]
    credit_expires = habit.own_expiry.map(days => days_after(meter.to, days))
    expires = credit_expires else expiry_for(world, meter)
    jar.credits.push(Credit { expires, amount: credit_earned })
    cap = habit.spending_cap.map(cents => Money.units(cents)) else energy_charge
    credit_used = jar.pay(meter.to, min(cap, energy_charge))
    statements.push(Statement {
      to: meter.to,
      issued: day_of_issue(world, records, i),
      energy_charge,
      fixed_charge: fixed_charge_for(world, meter),
      new_rate_wh: if slip is some(:new_rate_wh_left_out) { 0 } else { new_rate_wh },
      credit_earned,
      credit_expires,
      credit_used,
    })
  }

  statements
}
