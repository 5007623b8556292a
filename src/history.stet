// The system's history: a decision on each change, and what was running on each day.

part proofs/history

import json { Json }
import time { Date }
import ./billing { MeterTotal }
import ./causes
import ./exports { Rate, Source }
import ./knowledge { Knowledge }
import ./roof { Equipment, Generation, Roof, Work }
import ./rulebook { State, Story }
import ./terms { Expansion, Reason, Terms, Verdict }
import ./units { Amount, Watts }

// The system as it was approved under the old terms.
pub data System { connected: Date, equipment: Original }
pub type Original = List<Equipment> where it.size > 0, "can't be empty"

pub data Change {
  date: Date,              // The first day that the equipment ran as changed.
  reported: Date? = none,  // The day that the utility was told, if it has been.
  work: Work,
  cost: Amount = 0,  // Only a plan's matters, and only to a forecast.
}

// A report on the day itself is too late.
pub fn Change.is_reported_before(self, day: Date) -> Bool { (@reported else day) < day }

pub fn Change.is_reported_by(self, day: Date) -> Bool {
  @reported is some(reported) and reported <= day
}

pub data Decision {
  change: Change,
  verdict: Verdict,
  reason: Reason,
  added_watts: Watts,  // For a repair, the watts beyond like for like.
  // The counted watts that are down once it's done. They still count as installed.
  down_watts: Int,
  shifts_exports: Bool,  // Whether it ended the terms or changed the counted watts that run.
}

pub System is Json
pub Change is Json
pub Decision is Json

pub type Problem =
  | before_connection(Date)
  | in_original(roof.Problem)
  | in_change(Date, roof.Problem)

pub Problem is Shown {
  fn text(self) -> Text {
    match self {
      :before_connection(date) => "the change of {date} is before the system was connected"
      :in_original(problem) => "in the original system, {problem}"
      :in_change(date, problem) => "in the change of {date}, {problem}"
    }
  }
}

// The watts that can share the exports, from this day until the generation's next change.
pub data Capacity {
  from: Date,
  old_rate_watts: Watts,
  new_rate_watts: Watts,
  battery_watts: Watts = 0,  // Those of an exporting battery that isn't counted.
  are_panels: Bool = false,
}

// A source's old-rate and new-rate watts. They all earn the new rate once the old terms are over.
pub fn Capacity.watts_of(self, source: Source) -> (Watts, Watts) {
  match source {
    :counted => (@old_rate_watts, @new_rate_watts)
    :batteries => (@battery_watts, 0)
    :panels => if @are_panels { (@old_rate_watts, @new_rate_watts) } else { (0, 0) }
  }
}

pub data Timeline { name: Text, capacities: List<Capacity> }

pub fn Timeline.is_uncounted_battery(self) -> Bool {
  @capacities.any(each => each.battery_watts > 0)
}

pub spec fn are_in_order(capacities: [Capacity]) -> Bool {
  every j in 0..capacities.size {
    every i in 0..j { capacities[i].from <= capacities[j].from }
  }
}

// The old-rate and the new-rate watts on a day, which is counted as by `time.epoch_day`.
pub spec fn watts_on(source: Source, capacities: [Capacity], day: Int) -> (Int, Int) {
  last = capacities.last() else return (0, 0)
  if time.epoch_day(last.from) <= day { return last.watts_of(source) }
  watts_on(source, capacities[..capacities.size - 1], day)
}

pub data History {
  decisions: List<Decision>,  // In order of date.
  timelines: List<Timeline>,  // One for each generation, oldest first.
  approved: Roof,             // As it was before any change.
  terms: Terms,               // As they stand today, leaving out changes that are only planned.
}

pub spec fn History.is_in_order(self) -> Bool {
  @timelines.all(each => are_in_order(each.capacities))
}

pub spec fn History.panel_watt_days(self, meter: MeterTotal) -> Int {
  start = time.epoch_day(meter.from)
  stop = time.epoch_day(meter.to) + 1
  exports.total_watt_days(exports.daily_stakes(:panels, @timelines, @terms.end, start, stop))
}

// Whether the timelines give each rate the story's watts on every day until `today`, and the terms
// are the story's on that day.
pub spec fn History.follows(self, story: Story, today: Date) -> Bool {
  are_those_of(@terms, story.on(time.epoch_day(today)))
    and @approved.state() == story.start
    and @timelines.map(each => each.name)
      == story.start.after_all(story.changes).pieces.map(each => each.name)
    and every at, timeline in @timelines {
      every day: Int {
        every source: Source {
          every rate: Rate {
            if day <= time.epoch_day(today) {
              exports.watts_at(source, rate, timeline.capacities, @terms.end, day)
                == story.watts_at(source, rate, at, day)
            }
          }
        }
      }
    }
}

pub spec fn are_those_of(terms: Terms, state: State) -> Bool {
  terms.expansion == state.expansion
    and terms.original_watts == state.original_watts
    and terms.added_watts == state.added_watts
    and terms.end == state.end
}

// Equipment that runs below its peak gives up its new-rate watts first.
pub fn capacity_of(generation: Generation, expansion: Expansion, from: Date) -> Capacity {
  watts = generation.running_watts
  if not expansion.counts(generation.kind) {
    battery_watts: Watts = if generation.kind == :exporting_battery { watts } else { 0 }
    return Capacity { from, old_rate_watts: 0, new_rate_watts: 0, battery_watts }
  }

  old_rate_watts = min(watts, generation.old_rate_watts)
  are_panels = generation.kind == :panels
  Capacity { from, old_rate_watts, new_rate_watts: watts - old_rate_watts, are_panels }
}

// Adds a generation's new capacity to its timeline, and returns the one that it had before, if any.
// `at` is the generation's position, which is also its timeline's.
fn record(edit timelines: List<Timeline>, at: Size, name: Str, capacity: Capacity) -> Capacity? {
  proved require at <= timelines.size and is_recorded_through(timelines, capacity.from)

  claim is_recorded_through(timelines, capacity.from)
  claim names_of(timelines)
    == names_of(old timelines) + if at < old timelines.size { [] } else { [name] }
  claim every other: Int {
    every day: Int {
      every source: Source {
        recorded(source, timelines, other, day)
          == if other == at and day >= time.epoch_day(capacity.from) {
            capacity.watts_of(source)
          } else {
            recorded(source, old timelines, other, day)
          }
      }
    }
  }

  edit timeline = timelines.get(at) else {
    timelines.push(Timeline { name, capacities: [capacity] })
    return none
  }

  last = timeline.capacities.last() else panic("a timeline begins with a capacity")
  if capacity != (Capacity { ..last, from: capacity.from }) { timeline.capacities.push(capacity) }
  last
}

fn in_order_of_date(changes: [Change]) -> List<Change> {
  claim result == rulebook.by_date(changes)

  sorted = changes.sorted_by(each => each.date)
  proof sorts_as_the_rulebook(sorted, changes)
  sorted
}

// Judges the changes in the order that they were made, whenever they were reported. Those of one
// day are taken as listed. `end` is the day that the old terms would run out by themselves.
//
// With `knowledge`, it gives the history as the utility knew it, without the changes that
// `Knowledge.follow` skips.
pub fn replay(
  expansion: Expansion,
  system: System,
  end: Date,
  changes: [Change],
  today: Date,
  knowledge: Knowledge? = none,
) -> History {
  spec story = rulebook.story_of(expansion, system, end, changes, knowledge)
  claim if succeeds { result.is_in_order() and result.follows(story, today) }
  claim if succeeds and knowledge is none { story.is_decided_as(result.decisions) }

  var current = Roof.new(expansion, system.equipment, end) catch e { fail Problem.in_original(e) }
  var history = History { decisions: [], timelines: [], approved: current, terms: current.terms }
  for at, generation in current.generations {
    invariant history.timelines.size == at
    invariant every i in 0..at {
      history.timelines[i].name == current.generations[i].name
        and history.timelines[i].capacities
          == [capacity_of(current.generations[i], expansion, system.connected)]
    }

    capacity = capacity_of(generation, expansion, system.connected)
    history.timelines.push(Timeline { name: generation.name, capacities: [capacity] })
  }

  in_order = in_order_of_date(changes)
  spec var known = List<Change>()
  for done, change in in_order {
    invariant known == in_order[..done].filter(each => rulebook.is_known(each, knowledge))

    spec so_far = Story { ..story, changes: known }
    spec latest = if done == 0 { system.connected } else { in_order[done - 1].date }

    invariant system.connected <= latest and known.all(each => each.date <= latest)
    invariant rulebook.are_by_date(known)
    invariant is_recorded_through(history.timelines, latest)
    invariant current.state() == story.start.after_all(known)
    invariant current.terms.expansion == expansion and history.approved.state() == story.start
    invariant names_of(history.timelines) == current.state().pieces.map(each => each.name)
    invariant are_those_of(history.terms, story.start.on(time.epoch_day(today), known))
    invariant records_each_day(history.timelines, so_far)
    invariant if knowledge is none { so_far.is_decided_as(history.decisions) }

    date = change.date
    if date < system.connected { fail Problem.before_connection(date) }
    prove latest <= date
    proof one_more(story.start, known, change)
    spec known = if rulebook.is_known(change, knowledge) { known + [change] } else { known }
    spec timelines_before = history.timelines
    outcome = match knowledge {
      none => current.apply(date, change.work) catch e { fail Problem.in_change(date, e) }
      some(told) => told.follow(edit current, change) else {
        proof if rulebook.is_known(change, knowledge) {
          still_recorded(so_far, change, timelines_before, timelines_before)
        }

        continue
      }
    }

    if date <= today { history.terms = current.terms }

    at = current.find(change.work.name()) else panic("work that was applied has its generation")
    generation = current.generations[at]
    capacity = capacity_of(generation, expansion, date)
    replaced = record(edit history.timelines, at, generation.name, capacity)
    proof still_recorded(so_far, change, timelines_before, history.timelines)
    history.decisions.push(Decision {
      change,
      verdict: outcome.reason.verdict,
      reason: outcome.reason,
      added_watts: outcome.added_watts,
      down_watts: current.down_watts,
      shifts_exports: causes.shifts_exports(outcome.reason.verdict, replaced, capacity),
    })
  }

  prove known == story.changes
  proof follows_the_story(history, story, today)
  history
}

// Makes changes that are known to be possible, as they are once `replay` has accepted them. The
// utility may have heard of some that aren't, so `Knowledge.follow` skips where this panics.
pub fn carry_out(edit roof: Roof, changes: [Change]) {
  claim roof.state() == (old roof).state().after_all(changes)

  for change in changes {
    _ = roof.apply(change.date, change.work) catch _ { panic("the change is known to be possible") }
  }
}
