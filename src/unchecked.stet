// Finds the days before the meter totals whose bills a late report may have made wrong.
import json { Json }
import time { Date }
import ./history { Change }
import ./roof { Roof }

// The first and the last unchecked day. Some of those between them may not be.
pub data UncheckedDays { first: Date, last: Date }

pub UncheckedDays is Json

// Looks at the days `first` to `last`. `approved` is the roof before any of the changes, which are
// in order of date.
pub fn find(approved: Roof, changes: [Change], first: Date, last: Date) -> UncheckedDays? {
  var actual = copy approved, known = copy approved, done = 0
  var found: UncheckedDays? = none, day = first
  while day <= last {
    made = changes.partition_point(each => each.date <= day)
    carry_out(edit actual, changes[done..made])

    // A late report can alter the verdict on every change since, so they're all judged again.
    if changes[..done].any(each => each.reported == day) {
      known = approved
      done = 0
    }

    carry_out(edit known, changes[done..made], reported_by: day)
    done = made

    next = next_turn(changes, approved.terms.end, day, last)
    if is_misjudged(actual, known, day) {
      until = next?.plus_days(-1) else last
      found = UncheckedDays { first: found?.first else day, last: until }
    }

    day = next else break
  }

  found
}

// With `reported_by`, it leaves out the changes that the utility hadn't been told of by that day,
// and any repair that couldn't have been done without one.
fn carry_out(edit roof: Roof, changes: [Change], reported_by: Date? = none) {
  for change in changes {
    if reported_by is some(day) and not change.is_reported_by(day) { continue }
    _ = roof.apply(change.date, change.work) catch _ { continue }
  }
}

// The next day, up to `last`, on which a change is made or reported, or the old terms run out. Each
// day until then is just like `day`.
fn next_turn(changes: [Change], full_term: Date, day: Date, last: Date) -> Date? {
  var next = sooner(none, full_term, day, last)
  for change in changes {
    next = sooner(next, change.date, day, last)
    if change.reported is some(reported) { next = sooner(next, reported, day, last) }
  }

  next
}

fn sooner(next: Date?, turn: Date, day: Date, last: Date) -> Date? {
  if day < turn <= (next else last) { turn } else { next }
}

fn is_misjudged(actual: Roof, known: Roof, day: Date) -> Bool {
  (part, whole) = counted_watts(actual, day)
  (known_part, known_whole) = counted_watts(known, day)
  whole > 0 and (known_whole == 0 or i128(part) * known_whole != i128(known_part) * whole)
}

// The counted watts that are running: those that earn the new rate on this day, and all of them.
fn counted_watts(roof: Roof, day: Date) -> (Int, Int) {
  var on_new_rate = 0, total = 0
  for generation in roof.generations {
    capacity = history.capacity_of(generation, roof.terms.expansion, day)
    on_new_rate += capacity.new_rate_watts
    total += capacity.old_rate_watts + capacity.new_rate_watts
  }

  (if day < roof.terms.end { on_new_rate } else { total }, total)
}
