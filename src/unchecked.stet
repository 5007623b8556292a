// The warnings on days that the records leave out. A day is unchecked if its bill isn't in the
// records, and a late report may have made that bill wrong. The earlier and the later such days are
// found by one search, and differ only in where it looks.

part proofs/unchecked

import json { Json }
import time { Date }
import ./billing { MeterTotal }
import ./history { Change, Decision, History }
import ./knowledge { Knowledge }
import ./periods
import ./records { Records, story_is_by_date }
import ./roof { Roof }
import ./rulebook { State, Story }

// The first and the last unchecked day. Some of those between them may not be.
pub data UncheckedDays { first: Date, last: Date }

pub UncheckedDays is Json

// Whether these are the first and the last such day, or none just if there's no such day.
pub spec fn spans(found: UncheckedDays?, is_such_a_day: fn(Int) -> Bool) -> Bool {
  days = found else return every day: Int { not is_such_a_day(day) }
  first = time.epoch_day(days.first)
  last = time.epoch_day(days.last)
  is_such_a_day(first) and is_such_a_day(last) and every day: Int {
    if is_such_a_day(day) { first <= day <= last }
  }
}

// The last day of the meter total that covers a day, or else that day itself.
pub spec fn soonest_bill(day: Int, meters: [MeterTotal]) -> Int {
  meter = meters.first_where(each => time.epoch_day(each.from) <= day <= time.epoch_day(each.to))
    else return day
  time.epoch_day(meter.to)
}

// The unchecked days before the first meter total, or up to today if there's none.
pub fn earlier_days(records: Records, past: History, meters: [MeterTotal]) -> UncheckedDays? {
  proved require are_from(records, past, meters)

  claim records.has_unchecked_days(result)

  proof begins_with_the_first(meters)
  first = records.system.connected  // Nothing ran before then.
  last = match meters.first() {
    some(meter) => try meter.from.plus_days(-1)
    none => records.today
  }

  found = search(records, past, meters, first, last)
  proof spans_alike(
    found,
    day => is_unchecked_between(records, first, last, day),
    day => records.is_unchecked(day),
  )
  found
}

// The unchecked days after the last statement, or from the first meter total if there's none.
pub fn later_days(records: Records, past: History, meters: [MeterTotal]) -> UncheckedDays? {
  proved require are_from(records, past, meters)
  proved require records.statements.all(statement => meters.any(meter => meter.to == statement.to))

  claim records.has_later_unchecked_days(result)

  proof stay_apart(meters)
  first_meter = try meters.first()
  first = match records.statements.max_by(each => each.to) {
    some(statement) => try statement.to.plus_days(1)
    none => first_meter.from
  }

  prove every day: Int {
    records.is_unbilled(day) == (time.epoch_day(first) <= day <= time.epoch_day(records.today))
  }

  found = search(records, past, meters, first, records.today)
  proof spans_alike(
    found,
    day => is_unchecked_between(records, first, records.today, day),
    day => records.is_later_unchecked(day),
  )
  found
}

// The day after the meter totals, if they stopped over 31 days ago.
pub fn unmetered_from(records: Records) -> Date? {
  claim records.is_unmetered_from(result)

  last = try records.meter_totals.max_by(meter => meter.to)
  if time.days_between(last.to, records.today) > 31 { last.to.plus_days(1) } else { none }
}

// Judges each day from `first` to `last` by what the utility knew when it could first bill it.
fn search(
  records: Records,
  past: History,
  meters: [MeterTotal],
  first: Date,
  last: Date,
) -> UncheckedDays? {
  proved require are_from(records, past, meters)

  claim spans(result, day => is_unchecked_between(records, first, last, day))

  proof story_is_by_date(records)
  prove past.decisions.map(each => each.change) == records.story(none).changes
  changes = backdate(past.decisions, meters)
  found = find(past.approved, changes, records.system.connected, first, last)
  proof finds_the_unchecked_days(records, changes, meters, first, last, found)
  found
}

// Looks at the days from `first` to `last`. `approved` is the roof as it was `connected`, before
// any of the changes, which are in order of date.
fn find(
  approved: Roof,
  changes: [Change],
  connected: Date,
  first: Date,
  last: Date,
) -> UncheckedDays? {
  proved require rulebook.are_by_date(changes)

  spec start = approved.state()
  spec story = Story { connected, start, changes }
  spec from = time.epoch_day(first)
  claim spans_misjudged(result, story, from, time.epoch_day(last) + 1)

  turns = turns_of(changes, approved.terms.end)
  late_reports = late_report_days(changes)
  var actual = copy approved, known = copy approved, done = 0
  var found: UncheckedDays? = none, day = max(connected, first)
  while day <= last {
    spec n = time.epoch_day(day)

    invariant connected <= day and first <= day
    invariant 0 <= done <= changes.size and changes[..done].all(each => each.date < day)
    invariant actual.state() == start.after_all(changes[..done])
    invariant known.state() == start.after_all(rulebook.reported_by(changes[..done], n - 1))
    invariant spans_misjudged(found, story, from, n)

    made = changes.partition_point(each => each.date <= day)
    proof carries_on(start, changes, done, made, n)
    history.carry_out(edit actual, changes[done..made])

    // A late report can alter the verdict on every change since, so they're all judged again.
    if late_reports.has(day) {
      known = approved
      done = 0
    } else {
      proof no_news(changes[..done], n - 1, n)
    }

    follow_reports(edit known, changes[done..made], day)
    done = made

    next = next_turn(turns, day, last)
    spec stop = stop_of(next, last)
    proof states_on(story, made, n)
    proof all_alike(story, made, n, stop)
    proof no_news(changes[..made], n, stop - 1)
    spec before = found
    if is_misjudged(actual, known, day) {
      until = next?.plus_days(-1) else last
      proof time.epoch_day_round_trip(day)
      found = UncheckedDays { first: found?.first else day, last: until }
    }

    proof extends(before, found, story, from, n, stop)
    day = next else break
  }

  found
}

// No bill comes before its period's last day, so a report on any day of a meter total is as good as
// one on its first. That makes no difference to a day that no meter total covers.
fn backdate(decisions: [Decision], meters: [MeterTotal]) -> List<Change> {
  proved require are_apart(meters)

  claim are_backdated(result, decisions.map(each => each.change), meters)

  decisions.map(decision => {
    change = decision.change
    reported = change.reported else return change
    meter = meters.get(meters.partition_point(each => each.to < reported)) else return change
    Change { ..change, reported: min(reported, meter.from) }
  })
}

// Makes the changes that the utility knew of by the end of this day.
fn follow_reports(edit roof: Roof, changes: [Change], day: Date) {
  spec n = time.epoch_day(day)
  claim roof.state() == (old roof).state().after_all(rulebook.reported_by(changes, n))

  for done, change in changes {
    invariant roof.state() == (old roof).state().after_all(rulebook.reported_by(changes[..done], n))

    _ = Knowledge.reported_by(day).follow(edit roof, change)
  }
}

// The days on which a change is made or reported, or the old terms run out, in order.
fn turns_of(changes: [Change], full_term: Date) -> List<Date> {
  claim result.is_sorted() and has_every_turn(result, changes, full_term)

  var turns: List<Date> = [full_term]
  for change in changes {
    turns.push(change.date)
    if change.reported is some(reported) { turns.push(reported) }
  }

  turns.sorted()
}

// The next turn, up to `last`. Each day until then is just like `day`.
fn next_turn(turns: [Date], day: Date, last: Date) -> Date? {
  proved require turns.is_sorted()

  claim if result is some(turn) { day < turn <= last }
  claim every turn in turns { turn <= day or stop_of(result, last) <= time.epoch_day(turn) }

  turn = try turns.get(turns.partition_point(each => each <= day))
  if turn <= last { turn } else { none }
}

// The days on which a change was reported, other than by the day that it was made.
fn late_report_days(changes: [Change]) -> Set<Date> {
  claim every change in changes {
    if change.reported is some(reported) and change.date < reported { result.has(reported) }
  }

  var days = Set<Date>()
  for change in changes {
    if change.reported is some(reported) and change.date < reported { days.add(reported) }
  }

  days
}

fn is_misjudged(actual: Roof, known: Roof, day: Date) -> Bool {
  (part, whole) = counted_watts(actual, day)
  (known_part, known_whole) = counted_watts(known, day)
  whole > 0 and (known_whole == 0 or i128(part) * known_whole != i128(known_part) * whole)
}

// The counted watts that are running: those that earn the new rate on this day, and all of them.
fn counted_watts(roof: Roof, day: Date) -> (Int, Int) {
  spec state = roof.state()
  claim result == state.counted_watts(time.epoch_day(day))

  var on_new_rate = 0, total = 0
  for done, generation in roof.generations {
    invariant on_new_rate == range_list(0, done).sum(at => state.sharing(:counted, at).1)
    invariant total - on_new_rate == range_list(0, done).sum(at => state.sharing(:counted, at).0)

    capacity = history.capacity_of(generation, roof.terms.expansion, day)
    on_new_rate += capacity.new_rate_watts
    total += capacity.old_rate_watts + capacity.new_rate_watts
  }

  (if day < roof.terms.end { on_new_rate } else { total }, total)
}
