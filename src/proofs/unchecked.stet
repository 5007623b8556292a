// Why looking at the turns comes to the same as looking at every day, and why backdated reports
// give each day what was known by its soonest bill.

part of unchecked

// Whether a history was worked out from these records, and these are their meter totals in order.
spec fn are_from(records: Records, past: History, meters: [MeterTotal]) -> Bool {
  story = records.story(none)
  past.approved.state() == story.start
    and story.is_decided_as(past.decisions)
    and is_permutation(meters, records.meter_totals)
    and periods.are_consecutive(meters)
}

// Whether a day is from `first` to `last`, and was misjudged when it could first be billed.
spec fn is_unchecked_between(records: Records, first: Date, last: Date, day: Int) -> Bool {
  time.epoch_day(first) <= day <= time.epoch_day(last)
    and records.story(none).is_misjudged_as_of(day, soonest_bill(day, records.meter_totals))
}

// Whether these span the story's misjudged days in `from..stop`.
spec fn spans_misjudged(found: UncheckedDays?, story: Story, from: Int, stop: Int) -> Bool {
  spans(found, day => from <= day < stop and story.is_misjudged_on(day))
}

proof fn spans_alike(found: UncheckedDays?, one: fn(Int) -> Bool, other: fn(Int) -> Bool) {
  require spans(found, one) and every day: Int { one(day) == other(day) }

  claim spans(found, other)

  // Both are days of the calendar, so that holds of them.
  if found is some(days) {
    time.epoch_day_round_trip(days.first)
    time.epoch_day_round_trip(days.last)
  }
}

spec fn stop_of(next: Date?, last: Date) -> Int {
  turn = next else return time.epoch_day(last) + 1
  time.epoch_day(turn)
}

spec fn has_every_turn(turns: [Date], changes: [Change], full_term: Date) -> Bool {
  turns.has(full_term) and every change in changes {
    turns.has(change.date) and if change.reported is some(reported) { turns.has(reported) }
  }
}

// Whether no change is made or reported, and the terms don't run out, after `day` and before
// `stop`.
spec fn is_quiet(changes: [Change], full_term: Date, day: Int, stop: Int) -> Bool {
  not (day < time.epoch_day(full_term) < stop) and every change in changes {
    not (day < time.epoch_day(change.date) < stop)
      and not (change.reported is some(reported) and day < time.epoch_day(reported) < stop)
  }
}

// Whether the first `made` changes are just those that were made by this day.
spec fn are_made_by(changes: [Change], made: Int, day: Int) -> Bool {
  0 <= made <= changes.size
    and every i in 0..changes.size { (i < made) == (time.epoch_day(changes[i].date) <= day) }
}

proof fn carries_on(start: State, changes: [Change], done: Int, made: Int, day: Int) {
  require 0 <= done <= made <= changes.size

  spec earlier = rulebook.reported_by(changes[..done], day)
  spec later = rulebook.reported_by(changes[done..made], day)
  claim start.after_all(changes[..made])
    == start.after_all(changes[..done]).after_all(changes[done..made])
  claim start.after_all(rulebook.reported_by(changes[..made], day))
    == start.after_all(earlier).after_all(later)

  history.in_two_parts(start, changes[..done], changes[done..made])
}

proof fn no_news(changes: [Change], day: Int, later: Int) {
  require day <= later and every change in changes {
    not (change.reported is some(reported) and day < time.epoch_day(reported) <= later)
  }

  claim rulebook.reported_by(changes, later) == rulebook.reported_by(changes, day)
}

proof fn none_yet(start: State, earlier: [Change], later: [Change], day: Int) {
  require earlier.all(each => time.epoch_day(each.date) <= day)
  require later.all(each => time.epoch_day(each.date) > day)

  claim start.on(day, earlier + later) == start.after_all(earlier)

  if later.size > 0 {
    none_yet(start, earlier, later[..later.size - 1], day)
  } else {
    history.all_by(start, earlier, day)
  }
}

proof fn states_on(story: Story, made: Int, day: Int) {
  require are_made_by(story.changes, made, day)

  spec earlier = story.changes[..made]
  spec later = story.changes[made..]
  claim story.on(day) == story.start.after_all(earlier)
  claim story.as_known_on(day).on(day) == story.start.after_all(rulebook.reported_by(earlier, day))

  none_yet(story.start, earlier, later, day)
  none_yet(story.start, rulebook.reported_by(earlier, day), rulebook.reported_by(later, day), day)
}

proof fn ends_by(start: State, changes: [Change], day: Int) {
  require changes.all(each => time.epoch_day(each.date) <= day)

  spec end = start.after_all(changes).end
  claim end == start.end or time.epoch_day(end) <= day

  if changes.size > 0 { ends_by(start, changes[..changes.size - 1], day) }
}

proof fn is_like(story: Story, made: Int, day: Int, stop: Int, later: Int) {
  require are_made_by(story.changes, made, day) and time.epoch_day(story.connected) <= day
  require is_quiet(story.changes, story.start.end, day, stop)

  claim if day <= later < stop { story.is_misjudged_on(later) == story.is_misjudged_on(day) }

  if day <= later < stop {
    earlier = story.changes[..made]
    states_on(story, made, day)
    states_on(story, made, later)
    no_news(earlier, day, later)
    ends_by(story.start, earlier, day)
    ends_by(story.start, rulebook.reported_by(earlier, day), day)
  }
}

proof fn all_alike(story: Story, made: Int, day: Int, stop: Int) {
  require are_made_by(story.changes, made, day) and time.epoch_day(story.connected) <= day
  require is_quiet(story.changes, story.start.end, day, stop)

  claim every later: Int {
    if day <= later < stop { story.is_misjudged_on(later) == story.is_misjudged_on(day) }
  } by {
    is_like(story, made, day, stop, later)
  }
}

proof fn extends(
  before: UncheckedDays?,
  after: UncheckedDays?,
  story: Story,
  from: Int,
  day: Int,
  stop: Int,
) {
  require spans_misjudged(before, story, from, day) and from <= day < stop
  require every later: Int {
    if day <= later < stop { story.is_misjudged_on(later) == story.is_misjudged_on(day) }
  }

  require if story.is_misjudged_on(day) {
    after is some(days)
      and time.epoch_day(days.last) == stop - 1
      and if before is some(earlier) {
        days.first == earlier.first
      } else {
        time.epoch_day(days.first) == day
      }
  } else {
    after == before
  }

  claim spans_misjudged(after, story, from, stop)
}

// Whether the meter totals are in order, and no two share a day.
spec fn are_apart(meters: [MeterTotal]) -> Bool {
  every j in 0..meters.size {
    every i in 0..j { meters[i].to < meters[j].from }
  }
}

proof fn begins_with_the_first(meters: [MeterTotal]) {
  require periods.are_consecutive(meters)

  claim every meter in meters { meters[0].from <= meter.from }

  if meters.size > 1 { begins_with_the_first(meters[..meters.size - 1]) }
}

proof fn stay_apart(meters: [MeterTotal]) {
  require periods.are_consecutive(meters)

  claim are_apart(meters)

  if meters.size > 1 { stay_apart(meters[..meters.size - 1]) }
}

// Whether `moved` is the same work, and is known on just the days whose bills could know of it.
spec fn is_backdated(moved: Change, change: Change, meters: [MeterTotal]) -> Bool {
  moved.date == change.date and moved.work == change.work and every day: Int {
    (moved.reported is some(early) and time.epoch_day(early) <= day)
      == (change.reported is some(reported)
        and time.epoch_day(reported) <= soonest_bill(day, meters))
  }
}

spec fn are_backdated(moved: [Change], changes: [Change], meters: [MeterTotal]) -> Bool {
  moved.size == changes.size and every i, change in changes {
    moved.get(i) is some(each) and is_backdated(each, change, meters)
  }
}

proof fn same_states(
  start: State,
  moved: [Change],
  changes: [Change],
  meters: [MeterTotal],
  count: Int,
  day: Int,
) {
  require are_backdated(moved, changes, meters) and 0 <= count <= changes.size

  claim start.on(day, moved[..count]) == start.on(day, changes[..count])
  claim start.on(day, rulebook.reported_by(moved[..count], day))
    == start.on(day, rulebook.reported_by(changes[..count], soonest_bill(day, meters)))

  if count > 0 { same_states(start, moved, changes, meters, count - 1, day) }
}

proof fn judged_as_billed(story: Story, moved: [Change], meters: [MeterTotal], day: Int) {
  require are_backdated(moved, story.changes, meters)

  claim Story { ..story, changes: moved }.is_misjudged_on(day)
    == story.is_misjudged_as_of(day, soonest_bill(day, meters))

  same_states(story.start, moved, story.changes, meters, story.changes.size, day)
}

proof fn in_any_order(meters: [MeterTotal], listed: [MeterTotal]) {
  require are_apart(meters) and is_permutation(meters, listed)

  claim every day: Int { soonest_bill(day, meters) == soonest_bill(day, listed) }
}

// Going by the backdated reports, each day is judged as of its soonest bill.
proof fn finds_the_unchecked_days(
  records: Records,
  moved: [Change],
  meters: [MeterTotal],
  first: Date,
  last: Date,
  found: UncheckedDays?,
) {
  spec story = records.story(none)
  spec searched = Story { ..story, changes: moved }
  spec from = time.epoch_day(first)
  spec stop = time.epoch_day(last) + 1

  require are_backdated(moved, story.changes, meters)
  require is_permutation(meters, records.meter_totals) and are_apart(meters)
  require spans_misjudged(found, searched, from, stop)

  claim spans(found, day => is_unchecked_between(records, first, last, day))

  in_any_order(meters, records.meter_totals)
  prove every day: Int {
    is_unchecked_between(records, first, last, day)
      == (from <= day < stop and searched.is_misjudged_on(day))
  } by {
    judged_as_billed(story, moved, meters, day)
  }

  spans_alike(
    found,
    day => from <= day < stop and searched.is_misjudged_on(day),
    day => is_unchecked_between(records, first, last, day),
  )
}
