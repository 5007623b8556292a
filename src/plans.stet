// What the plans would take of the allowance, which today's quotes leave out.
import ./history { Decision }
import ./records { Records }

// The counted watts that the plans add while the old terms last. `decisions` are the report's.
pub fn watts_added(records: Records, decisions: [Decision]) -> Int {
  uncounted = uncounted_names(records)
  var total = 0
  for Decision { change, verdict, added_watts, .. } in decisions {
    if change.date <= records.today or verdict == :already_ended { continue }
    if not uncounted.has(change.work.name()) { total += added_watts }
  }

  total
}

// A repair gives only its equipment's name, which no other piece shares.
fn uncounted_names(records: Records) -> Set<Text> {
  expansion = records.rules.expansion
  var names = Set<Text>()
  for equipment in records.system.equipment {
    if not expansion.counts(equipment.kind) { names.add(equipment.name) }
  }

  for change in records.changes {
    if change.work is :add(equipment) and not expansion.counts(equipment.kind) {
      names.add(equipment.name)
    }
  }

  names
}
