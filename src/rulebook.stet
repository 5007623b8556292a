// What the changes do to the system, said plainly for claims to use. None of it is built.
// It's kept apart from roof.stet and history.stet, which are proved to follow it, so that one slip
// can't change both.
import time { Date }
import ./billing { MeterTotal }
import ./exports { ExactStake, Rate, Source }
import ./history { Change, Decision, System }
import ./knowledge { Knowledge }
import ./roof { Equipment, Work }
import ./terms { Expansion, Kind, Reason, Verdict }

// A piece of equipment, in watts. `kept` is how many of its `peak` were given the old rate.
pub spec data Piece { name: Text, kind: Kind, running: Int, peak: Int, kept: Int }

pub spec data State {
  expansion: Expansion,
  pieces: List<Piece>,  // Oldest first.
  original_watts: Int,
  added_watts: Int,
  end: Date,  // The first day without the old rate.
}

pub spec fn as_approved(expansion: Expansion, equipment: Equipment) -> Piece {
  Equipment { name, kind, watts } = equipment
  kept = if expansion.counts(kind) { watts } else { 0 }
  Piece { name, kind, running: watts, peak: watts, kept }
}

pub spec fn at_connection(expansion: Expansion, original: [Equipment], end: Date) -> State {
  State {
    expansion,
    pieces: original.map(each => as_approved(expansion, each)),
    original_watts: original.sum(each => if expansion.counts(each.kind) { each.watts } else { 0 }),
    added_watts: 0,
    end,
  }
}

// The position of the piece that this work is on, or the next free one if there's no such piece.
pub spec fn State.place_of(self, work: Work) -> Int {
  @pieces.find_where(piece => piece.name == work.name()) else @pieces.size
}

pub spec fn State.can_do(self, work: Work) -> Bool {
  piece = @pieces.get(@place_of(work)) else return work is :add(_)
  work is :repair(repair)
    and repair.removed_watts <= piece.running
    and piece.running - repair.removed_watts + repair.installed_watts <= 1_000_000_000
}

// The piece that this work is on, with its new running watts. Its growth hasn't been judged yet.
pub spec fn State.worked_on(self, work: Work) -> Piece {
  blank = Piece { name: work.name(), kind: :panels, running: 0, peak: 0, kept: 0 }
  piece = @pieces.get(@place_of(work)) else blank
  match work {
    :add(equipment) => Piece { ..blank, kind: equipment.kind, running: equipment.watts }
    :repair(repair) => Piece {
      ..piece,
      running: piece.running - repair.removed_watts + repair.installed_watts,
    }
  }
}

// The watts beyond the most that the piece has had.
pub spec fn State.growth_from(self, work: Work) -> Int {
  piece = @worked_on(work)
  max(piece.running - piece.peak, 0)
}

pub spec fn State.verdict_on(self, date: Date, work: Work) -> Verdict {
  if date >= @end { return :already_ended }

  kind = @worked_on(work).kind
  @expansion.verdict_on(@original_watts, @added_watts, kind, @growth_from(work), work is :repair(_))
}

// The verdict that the work would get with no tolerance.
pub spec fn State.strict_verdict_on(self, date: Date, work: Work) -> Verdict {
  if date >= @end { return :already_ended }

  kind = @worked_on(work).kind
  @expansion.verdict_on(@original_watts, @added_watts, kind, @growth_from(work), is_repair: false)
}

// Whether a reason fits the verdict. It says "forgiven" just if the tolerance saved the terms, and
// "within the allowance" just if the work uses some and keeps them without the tolerance.
pub spec fn State.has_reason(self, date: Date, work: Work, reason: Reason) -> Bool {
  uses_allowance = @growth_from(work) > 0 and @expansion.counts(@worked_on(work).kind)
  strictly = @strict_verdict_on(date, work)
  reason.verdict == @verdict_on(date, work)
    and reason.is_forgiven() == (strictly == :ends and reason.verdict != :ends)
    and (reason == :within_allowance) == (strictly == :keeps and uses_allowance)
}

// Work that can't be done changes nothing.
pub spec fn State.after(self, date: Date, work: Work) -> State {
  if not @can_do(work) { return self }

  piece = @worked_on(work)
  verdict = @verdict_on(date, work)
  counted = if @expansion.counts(piece.kind) { @growth_from(work) } else { 0 }
  judged = Piece {
    ..piece,
    peak: max(piece.peak, piece.running),
    kept: piece.kept + if verdict == :keeps { counted } else { 0 },
  }

  at = @place_of(work)
  State {
    ..self,
    pieces: if at < @pieces.size { @pieces.with_item_at(at, judged) } else { @pieces + [judged] },
    added_watts: @added_watts + counted,
    end: if verdict == :ends { date } else { @end },
  }
}

// A piece's watts in a source: those that have the old rate while the terms last, and the rest.
pub spec fn State.sharing(self, source: Source, at: Int) -> (Int, Int) {
  piece = @pieces.get(at) else return (0, 0)
  if source == :batteries {
    is_uncounted = piece.kind == :exporting_battery and @expansion.batteries != :counted
    return (if is_uncounted { piece.running } else { 0 }, 0)
  }

  if not @expansion.counts(piece.kind) { return (0, 0) }
  if source == :panels and piece.kind != :panels { return (0, 0) }
  (min(piece.running, piece.kept), max(piece.running - piece.kept, 0))
}

// The counted watts by which the pieces are short of the most that they've had.
pub spec fn State.down_watts(self) -> Int {
  @pieces.sum(piece => if @expansion.counts(piece.kind) { piece.peak - piece.running } else { 0 })
}

pub spec fn State.after_all(self, changes: [Change]) -> State {
  last = changes.last() else return self
  @after_all(changes[..changes.size - 1]).after(last.date, last.work)
}

// The state after the changes up to and including a day, which is counted as by `time.epoch_day`.
pub spec fn State.on(self, day: Int, changes: [Change]) -> State {
  last = changes.last() else return self
  before = @on(day, changes[..changes.size - 1])
  if time.epoch_day(last.date) <= day { before.after(last.date, last.work) } else { before }
}

// Where a change of this date goes among changes that are in order: after all those of its day.
pub spec fn place_for(date: Date, changes: [Change]) -> Int {
  changes.find_where(each => each.date > date) else changes.size
}

// The changes in order of date, with those of one day as they were listed.
pub spec fn by_date(changes: [Change]) -> [Change] {
  claim result.size == changes.size and are_by_date(result)

  last = changes.last() else return []
  earlier = by_date(changes[..changes.size - 1])
  at = place_for(last.date, earlier)
  earlier[..at] + [last] + earlier[at..]
}

pub spec fn are_by_date(changes: [Change]) -> Bool {
  every j in 0..changes.size {
    every i in 0..j { changes[i].date <= changes[j].date }
  }
}

// A system from its connection on. The changes are in order of date.
pub spec data Story { connected: Date, start: State, changes: List<Change> }

// With `knowledge`, it's the story as the utility knew it.
pub spec fn story_of(
  expansion: Expansion,
  system: System,
  end: Date,
  changes: [Change],
  knowledge: Knowledge?,
) -> Story {
  Story {
    connected: system.connected,
    start: at_connection(expansion, system.equipment, end),
    changes: by_date(changes).filter(each => is_known(each, knowledge)),
  }
}

pub spec fn is_known(change: Change, knowledge: Knowledge?) -> Bool {
  match knowledge {
    none => true
    some(:reported_before(day)) => change.reported is some(reported) and reported < day
    some(:reported_by(day)) => change.reported is some(reported) and reported <= day
  }
}

pub spec fn Story.on(self, day: Int) -> State { @start.on(day, @changes) }

// Whether these are the story's changes, each of which could be done, and each judged by all that
// came before it.
pub spec fn Story.is_decided_as(self, decisions: [Decision]) -> Bool {
  decisions.size == @changes.size and every i in 0..decisions.size {
    decisions[i].change == @changes[i] and @start.after_all(@changes[..i]).decides(decisions[i])
  }
}

pub spec fn State.decides(self, decision: Decision) -> Bool {
  Change { date, work, .. } = decision.change
  @can_do(work)
    and decision.verdict == @verdict_on(date, work)
    and decision.added_watts == @growth_from(work)
    and decision.down_watts == @after(date, work).down_watts()
    and @has_reason(date, work, decision.reason)
}

// The watts of the piece at `at` that earn this rate on a day.
pub spec fn Story.watts_at(self, source: Source, rate: Rate, at: Int, day: Int) -> Int {
  if day < time.epoch_day(@connected) { return 0 }

  state = @on(day)
  (kept, rest) = state.sharing(source, at)
  match rate {
    :old_rate => if day < time.epoch_day(state.end) { kept } else { 0 }
    :new_rate => if day < time.epoch_day(state.end) { rest } else { kept + rest }
  }
}

// The stakes in a period's exports, oldest first. Exports with no counted watts are the batteries'.
pub spec fn Story.stakes(self, meter: MeterTotal) -> [ExactStake] {
  names = @start.after_all(@changes).pieces.map(each => each.name)
  counted = @stakes_of(:counted, names, meter)
  if meter.exported_wh > 0 and counted.is_empty() {
    @stakes_of(:batteries, names, meter)
  } else {
    counted
  }
}

pub spec fn Story.stakes_of(
  self,
  source: Source,
  names: [Text],
  meter: MeterTotal,
) -> [ExactStake] {
  name = names.last() else return []
  at = names.size - 1
  days = range_list(time.epoch_day(meter.from), time.epoch_day(meter.to) + 1)
  @stakes_of(source, names[..at], meter) + exports.stakes_of(
    name,
    days.sum(day => @watts_at(source, :old_rate, at, day)),
    days.sum(day => @watts_at(source, :new_rate, at, day)),
  )
}

pub spec fn Story.panel_watt_days(self, meter: MeterTotal) -> Int {
  names = @start.after_all(@changes).pieces.map(each => each.name)
  exports.total_watt_days(@stakes_of(:panels, names, meter))
}

pub spec fn reported_by(changes: [Change], day: Int) -> [Change] {
  changes.filter(each => each.reported is some(reported) and time.epoch_day(reported) <= day)
}

pub spec fn Story.as_known_on(self, day: Int) -> Story {
  Story { ..self, changes: reported_by(@changes, day) }
}

// The counted watts that are running: those that earn the new rate on this day, and all of them.
pub spec fn State.counted_watts(self, day: Int) -> (Int, Int) {
  places = range_list(0, @pieces.size)
  kept = places.sum(at => @sharing(:counted, at).0)
  rest = places.sum(at => @sharing(:counted, at).1)
  (if day < time.epoch_day(@end) { rest } else { kept + rest }, kept + rest)
}

pub spec fn Story.is_misjudged_on(self, day: Int) -> Bool { @is_misjudged_as_of(day, told: day) }

// Whether counted watts ran on a day, and by the day `told` the utility knew of none, or had the
// wrong proportion of them on the new rate.
pub spec fn Story.is_misjudged_as_of(self, day: Int, told: Int) -> Bool {
  (part, whole) = @on(day).counted_watts(day)
  (known_part, known_whole) = @as_known_on(told).on(day).counted_watts(day)
  day >= time.epoch_day(@connected)
    and whole > 0
    and (known_whole == 0 or part * known_whole != known_part * whole)
}

pub spec fn installed_by(work: Work) -> Int {
  match work {
    :add(equipment) => equipment.watts
    :repair(repair) => repair.installed_watts
  }
}

// Whether the work would split or end the old terms, if it installed this many watts instead.
pub spec fn State.harms_with(self, date: Date, work: Work, watts: Int) -> Bool {
  piece = @worked_on(work)
  growth = max(piece.running - installed_by(work) + watts - piece.peak, 0)
  verdict =
    @expansion.verdict_on(@original_watts, @added_watts, piece.kind, growth, work is :repair(_))
  date < @end and verdict is :splits | :ends
}

// Whether `cut` is the plan with fewer installed watts, and its cost in proportion to the nearest
// cent, with half of one going up.
pub spec fn is_cut_from(cut: Change, plan: Change) -> Bool {
  whole = installed_by(plan.work)
  part = installed_by(cut.work)
  is_same_work = match plan.work {
    :add(planned) =>
      cut.work is :add(done) and done.name == planned.name and done.kind == planned.kind
    :repair(planned) => cut.work is :repair(done)
      and done.name == planned.name
      and done.removed_watts == planned.removed_watts
  }

  is_same_work
    and cut.date == plan.date
    and cut.reported == plan.reported
    and 0 < part < whole
    and -whole < 2 * (cut.cost.units * whole - plan.cost.units * part) <= whole
}

// Whether a plan is whole if it does no harm, and otherwise cut to the most watts that do none.
pub spec fn State.fits(self, plan: Change, fitted: Change?) -> Bool {
  Change { date, work, .. } = plan
  if not @harms_with(date, work, installed_by(work)) { return fitted == plan }

  cut = fitted else return every watts: Int { watts <= 0 or @harms_with(date, work, watts) }
  is_cut_from(cut, plan) and every watts: Int {
    @harms_with(date, work, watts) == (watts > installed_by(cut.work))
  }
}

pub spec fn installed_on(name: Text, changes: [Change]) -> Int {
  changes.sum(each => if each.work.name() == name { installed_by(each.work) } else { 0 })
}

// Whether trimming these plans gives `trimmed`.
pub spec fn State.trims(self, plans: [Change], trimmed: [Change]) -> Bool {
  decreases plans.size

  plan = plans.last() else return trimmed.is_empty()
  earlier = plans[..plans.size - 1]
  (@trims(earlier, trimmed) and @trims_next(earlier, trimmed, plan, none))
    or (trimmed.last() is some(last)
      and @trims(earlier, trimmed[..trimmed.size - 1])
      and @trims_next(earlier, trimmed[..trimmed.size - 1], plan, last))
}

// Whether `fitted` is what becomes of a plan, after the earlier ones were trimmed.
pub spec fn State.trims_next(
  self,
  earlier: [Change],
  trimmed: [Change],
  plan: Change,
  fitted: Change?,
) -> Bool {
  name = plan.work.name()
  was_cut = installed_on(name, trimmed) < installed_on(name, earlier)
  if was_cut { fitted is none } else { @after_all(trimmed).fits(plan, fitted) }
}
