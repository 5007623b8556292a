// What replay knows partway through, and why each change keeps it true.

part of history

// Whether each timeline is in order, and has nothing after this date.
spec fn is_recorded_through(timelines: [Timeline], date: Date) -> Bool {
  every timeline in timelines {
    are_in_order(timeline.capacities) and timeline.capacities.all(each => each.from <= date)
  }
}

spec fn names_of(timelines: [Timeline]) -> [Text] { timelines.map(each => each.name) }

spec fn recorded(source: Source, timelines: [Timeline], at: Int, day: Int) -> (Int, Int) {
  timeline = timelines.get(at) else return (0, 0)
  watts_on(source, timeline.capacities, day)
}

spec fn records_each_day(timelines: [Timeline], story: Story) -> Bool {
  every at: Int {
    every day: Int {
      every source: Source {
        recorded(source, timelines, at, day)
          == if day < time.epoch_day(story.connected) {
            (0, 0)
          } else {
            story.on(day).sharing(source, at)
          }
      }
    }
  }
}

spec fn is_earlier(a: Change, b: Change) -> Bool { a.date < b.date }

// Where each item of `rulebook.by_date(changes)` came from.
spec fn sources_of(changes: [Change]) -> [Int] {
  claim result.size == changes.size

  last = changes.last() else return []
  earlier = sources_of(changes[..changes.size - 1])
  at = rulebook.place_for(last.date, rulebook.by_date(changes[..changes.size - 1]))
  earlier[..at] + [changes.size - 1] + earlier[at..]
}

proof fn by_date_is_stable(changes: [Change]) {
  spec sorted = rulebook.by_date(changes)
  spec sources = sources_of(changes)
  claim every i in 0..sorted.size {
    0 <= sources[i] < sorted.size and sorted[i] == changes[sources[i]]
  }

  claim every source in 0..sorted.size { sources.count_of(source) == 1 }
  claim every j in 0..sorted.size {
    every i in 0..j { sources[i] < sources[j] or sorted[i].date < sorted[j].date }
  }

  if changes.size > 0 { by_date_is_stable(changes[..changes.size - 1]) }
}

proof fn sorts_as_the_rulebook(sorted: [Change], changes: [Change]) {
  require sorted.sorted(is_earlier), keeps_ties(sorted, changes, is_earlier)

  claim sorted == rulebook.by_date(changes)

  by_date_is_stable(changes)
  keeps_ties_by_indexes(rulebook.by_date(changes), changes, sources_of(changes), is_earlier)
  stable_sorts_agree(sorted, rulebook.by_date(changes), changes, is_earlier)
}

pub proof fn in_two_parts(start: State, earlier: [Change], later: [Change]) {
  claim start.after_all(earlier + later) == start.after_all(earlier).after_all(later)

  if later.size > 0 { in_two_parts(start, earlier, later[..later.size - 1]) }
}

pub proof fn all_by(start: State, changes: [Change], day: Int) {
  require changes.all(each => time.epoch_day(each.date) <= day)

  claim start.on(day, changes) == start.after_all(changes)
}

// The latest change holds from its own day on, and leaves the days before it alone.
proof fn one_more(start: State, earlier: [Change], change: Change) {
  spec next = start.after_all(earlier).after(change.date, change.work)
  claim start.after_all(earlier + [change]) == next
  claim if earlier.all(each => each.date <= change.date) {
    every day: Int {
      start.on(day, earlier + [change])
          == if day < time.epoch_day(change.date) { start.on(day, earlier) } else { next }
        and (day < time.epoch_day(change.date)
          or start.on(day, earlier) == start.after_all(earlier))
    }
  }

  prove every day: Int {
    if earlier.all(each => each.date <= change.date) and time.epoch_day(change.date) <= day {
      start.on(day, earlier) == start.after_all(earlier)
    }
  } by {
    all_by(start, earlier, day)
  }
}

// A later change can't end the terms on an earlier day, so today's end serves for every past day.
pub proof fn ends_once(start: State, changes: [Change], today: Int) {
  require rulebook.are_by_date(changes)

  claim every day: Int {
    if day <= today {
      (day < time.epoch_day(start.on(day, changes).end))
        == (day < time.epoch_day(start.on(today, changes).end))
    }
  }

  if changes.last() is some(last) {
    earlier = changes[..changes.size - 1]
    ends_once(start, earlier, today)
    one_more(start, earlier, last)
  }
}

proof fn still_recorded(story: Story, change: Change, before: [Timeline], after: [Timeline]) {
  spec next = story.start.after_all(story.changes).after(change.date, change.work)

  require story.connected <= change.date and story.changes.all(each => each.date <= change.date)
  require records_each_day(before, story)
  require every at: Int {
    every day: Int {
      every source: Source {
        recorded(source, after, at, day)
          == if day < time.epoch_day(change.date) {
            recorded(source, before, at, day)
          } else {
            next.sharing(source, at)
          }
      }
    }
  }

  claim records_each_day(after, Story { ..story, changes: story.changes + [change] })

  one_more(story.start, story.changes, change)
}

proof fn follows_the_story(history: History, story: Story, today: Date) {
  require rulebook.are_by_date(story.changes) and records_each_day(history.timelines, story)
  require history.approved.state() == story.start
  require are_those_of(history.terms, story.on(time.epoch_day(today)))
  require names_of(history.timelines)
    == story.start.after_all(story.changes).pieces.map(each => each.name)

  claim history.follows(story, today)

  ends_once(story.start, story.changes, time.epoch_day(today))
}
