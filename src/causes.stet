// Which late changes are named as the causes of a repricing. Whether a statement is repriced at all
// is for ledger.stet to say.
import ./exports { Source }
import ./history { Capacity, Change, Decision, Timeline }
import ./ledger { Statement }
import ./terms { Verdict }

// Whether a change ended the terms or changed the counted watts that run. `before` and `after` are
// its equipment's capacities, and an addition has none before. The answer is the same for every
// statement, so the history keeps it in the change's decision.
pub fn shifts_exports(verdict: Verdict, before: Capacity?, after: Capacity) -> Bool {
  verdict == :ends or after.watts_of(:counted) != (before?.watts_of(:counted) else (0, 0))
}

// The late changes to name for a repriced statement, whose exports were shared by `source`.
// Resizing a battery may shift no exports itself, and still change the verdict on a later repair of
// it that's reported or named.
pub fn late_changes(
  decisions: [Decision],
  timelines: [Timeline],
  source: Source,
  statement: Statement,
) -> List<Change> {
  sharing_batteries = if source == :batteries {
    uncounted_batteries(timelines)
  } else {
    Set<Text>()
  }

  var named = List<Change>(), resized_later = Set<Text>()
  for decision in reverse decisions {
    Change { date, work, .. } = decision.change
    if date > statement.to or work.is_even_swap() { continue }

    if ledger.is_late(decision, statement) {
      bears_on_the_shares = decision.shifts_exports or sharing_batteries.has(work.name())
      bears_on_a_repair = work is :repair(repair) and resized_later.has(repair.name)
      if not bears_on_the_shares and not bears_on_a_repair { continue }
      named.push(decision.change)
    }

    if work is :repair(repair) { resized_later.add(repair.name) }
  }

  named.reversed()
}

// It takes in one that was down all period, since the utility may have thought that it ran.
fn uncounted_batteries(timelines: [Timeline]) -> Set<Text> {
  var names = Set<Text>()
  for timeline in timelines {
    if timeline.is_uncounted_battery() { names.add(timeline.name) }
  }

  names
}
