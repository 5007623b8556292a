// The system's history: a decision on each change, and what was running on each day.
import json { Json }
import time { Date }
import ./roof { Equipment, Generation, Roof, Work }
import ./terms { Expansion, Reason, Terms, Verdict }
import ./units { Watts }

// The system as it was approved under the old terms.
pub data System { connected: Date, equipment: Original }
pub type Original = List<Equipment> where it.size > 0, "can't be empty"

pub data Change {
  date: Date,              // The first day that the equipment ran as changed.
  reported: Date? = none,  // The day that the utility was told, if it has been.
  work: Work,
}

// A report on the day itself is too late.
pub fn Change.is_reported_before(self, day: Date) -> Bool { (@reported else day) < day }

pub data Decision {
  change: Change,
  verdict: Verdict,
  reason: Reason,
  added_watts: Watts,    // For a repair, the watts beyond like for like.
  shifts_exports: Bool,  // Whether it ended the terms or changed the watts that share the exports.
}

pub System is Json
pub Change is Json
pub Decision is Json

pub type Problem =
  | before_connection(Date)
  | in_original(roof.Problem)
  | in_change(Date, roof.Problem)

pub Problem is Shown {
  fn text(self) -> Text {
    match self {
      :before_connection(date) => "the change of {date} is before the system was connected"
      :in_original(problem) => "in the original system, {problem}"
      :in_change(date, problem) => "in the change of {date}, {problem}"
    }
  }
}

// The watts that share the exports, from this day until the generation's next change. The old
// rate's watts earn the new rate too once the old terms are over.
pub data Capacity { from: Date, old_rate_watts: Watts, new_rate_watts: Watts }
pub data Timeline { name: Text, capacities: List<Capacity> }

pub spec fn are_in_order(capacities: [Capacity]) -> Bool {
  every j in 0..capacities.size {
    every i in 0..j { capacities[i].from <= capacities[j].from }
  }
}

// The old-rate and the new-rate watts on a day, which is counted as by `time.epoch_day`.
pub spec fn watts_on(capacities: [Capacity], day: Int) -> (Int, Int) {
  last = capacities.last() else return (0, 0)
  if time.epoch_day(last.from) <= day { return (last.old_rate_watts, last.new_rate_watts) }
  watts_on(capacities[..capacities.size - 1], day)
}

pub data History {
  decisions: List<Decision>,  // In order of date.
  timelines: List<Timeline>,  // One for each generation, oldest first.
  terms: Terms,               // As they stand today, leaving out changes that are only planned.
}

pub spec fn History.is_in_order(self) -> Bool {
  @timelines.all(each => are_in_order(each.capacities))
}

// Equipment that runs below its peak gives up its new-rate watts first.
fn capacity_of(generation: Generation, expansion: Expansion, from: Date) -> Capacity {
  watts = if expansion.counts(generation.kind) { generation.running_watts } else { 0 }
  old_rate_watts = min(watts, generation.old_rate_watts)
  Capacity { from, old_rate_watts, new_rate_watts: watts - old_rate_watts }
}

// Whether each timeline is in order, and has nothing after this date.
spec fn is_recorded_through(timelines: [Timeline], date: Date) -> Bool {
  every timeline in timelines {
    are_in_order(timeline.capacities) and timeline.capacities.all(each => each.from <= date)
  }
}

// Adds a generation's new capacity to its timeline, and returns whether its watts have changed.
// `at` is the generation's position, which is also its timeline's.
fn record(edit timelines: List<Timeline>, at: Size, name: Str, capacity: Capacity) -> Bool {
  proved require is_recorded_through(timelines, capacity.from)

  claim is_recorded_through(timelines, capacity.from)

  edit timeline = timelines.get(at) else {
    timelines.push(Timeline { name, capacities: [capacity] })
    return capacity.old_rate_watts + capacity.new_rate_watts > 0
  }

  if timeline.capacities.last() is some(last)
      and capacity == (Capacity { ..last, from: capacity.from }) {
    return false
  }

  timeline.capacities.push(capacity)
  true
}

// Judges the changes in the order that they were made, whenever they were reported. Those of one
// day are taken as listed. `end` is the day that the old terms would run out by themselves.
//
// With `reported_before`, it gives the history as the utility knew it on that day. That leaves out
// the unreported changes, and any repair that couldn't have been done without one.
pub fn replay(
  expansion: Expansion,
  system: System,
  end: Date,
  changes: [Change],
  today: Date,
  reported_before: Date? = none,
) -> History {
  claim if succeeds { result.is_in_order() }

  var current = Roof.new(expansion, system.equipment, end) catch e { fail Problem.in_original(e) }
  var history = History { decisions: [], timelines: [], terms: current.terms }
  for generation in current.generations {
    invariant is_recorded_through(history.timelines, system.connected)

    capacity = capacity_of(generation, expansion, system.connected)
    history.timelines.push(Timeline { name: generation.name, capacities: [capacity] })
  }

  in_order = changes.sorted_by(each => each.date)
  for done, change in in_order {
    spec latest = if done == 0 { system.connected } else { in_order[done - 1].date }

    invariant is_recorded_through(history.timelines, latest)

    date = change.date
    if date < system.connected { fail Problem.before_connection(date) }
    if reported_before is some(day) and not change.is_reported_before(day) { continue }
    outcome = current.apply(date, change.work) catch e {
      if reported_before is not none { continue }
      fail Problem.in_change(date, e)
    }

    if date <= today { history.terms = current.terms }

    at = current.find(change.work.name()) else panic("work that was applied has its generation")
    generation = current.generations[at]
    capacity = capacity_of(generation, expansion, date)
    is_resized = record(edit history.timelines, at, generation.name, capacity)
    history.decisions.push(Decision {
      change,
      verdict: outcome.reason.verdict,
      reason: outcome.reason,
      added_watts: outcome.added_watts,
      shifts_exports: is_resized or outcome.reason.verdict == :ends,
    })
  }

  history
}
