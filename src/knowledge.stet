// What the utility knew of the changes, and what it made of the roof from them. `history.replay`
// goes by this for a statement, and unchecked.stet for a day that has none.
import time { Date }
import ./history { Change }
import ./roof { Outcome, Roof }

pub type Knowledge =
  | reported_before(Date)  // A statement can't go by a report that came on its day of issue.
  | reported_by(Date)      // A day is judged by the reports of that day too.

fn Knowledge.has(self, change: Change) -> Bool {
  match self {
    :reported_before(day) => change.is_reported_before(day)
    :reported_by(day) => change.is_reported_by(day)
  }
}

// Makes a change to the roof as the utility knew it. It does nothing, and returns none, if the
// change wasn't reported in time, or is a repair that couldn't have been done without one that
// wasn't. It's inline for the reason that `Roof.apply` is.
pub inline fn Knowledge.follow(self, edit roof: Roof, change: Change) -> Outcome? {
  if not @has(change) { return none }

  outcome = roof.apply(change.date, change.work) catch _ { return none }
  outcome
}
