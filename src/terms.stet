// The old terms: what keeps, splits or ends them, and how much room they leave.
import json { Json }
import time { Date }
import ./units { Percent, Watts }

pub type Kind = panels | exporting_battery | backup_battery
pub type Whichever = greater | lesser

// How much the system may grow, in all, and stay on the old rate. `percent` is of its original
// size.
pub data Allowance { watts: Watts, percent: Percent, whichever: Whichever }

pub type OverAllowance = split | end

pub type BatteryRule =
  | exempt   // No battery affects the old terms.
  | counted  // A battery that exports counts as panels do, and a backup battery is exempt.
  | end      // Adding any battery ends the old terms.

// A repair that goes beyond like for like by no more than this many watts is a close match.
pub type Tolerance = Int where 0 <= it <= 1000

// The utility's rules for enlarging a system.
pub data Expansion {
  allowance: Allowance,
  over_allowance: OverAllowance,
  batteries: BatteryRule,
  max_system_watts: Watts? = none,  // An addition that takes the system past this ends the terms.
  repair_tolerance_watts: Tolerance = 0,  // A close match never ends them.
}

pub type Verdict = keeps | splits | ends | already_ended

pub table Reason      | verdict: Verdict | explanation: Str {
  like_for_like       | :keeps           | "a like-for-like repair"
  battery_exempt      | :keeps           | "this battery is exempt"
  within_allowance    | :keeps           | "within the allowance"
  close_match         | :keeps           | "forgiven as a close match"
  split_off           | :splits          | "over the allowance, so on the new rate"
  close_match_split   | :splits          | "forgiven as a close match, but on the new rate"
  over_allowance      | :ends            | "over the allowance"
  over_system_limit   | :ends            | "over the limit on the system's size"
  battery_not_allowed | :ends            | "the old terms allow no added battery"
  terms_over          | :already_ended   | "they had already ended"
}

pub spec fn Reason.is_forgiven(self) -> Bool { self is :close_match | :close_match_split }

// The largest addition that keeps the old rate.
pub type Room = nothing | up_to(Int) | any_size

pub spec fn Room.admits(self, watts: Int) -> Bool {
  match self {
    :nothing => false
    :up_to(largest) => watts <= largest
    :any_size => true
  }
}

pub Kind is Json
pub Expansion is Json
pub Verdict is Json
pub Reason is Json
pub Room is Json

// Whether a system may grow by this much in all. It's stated without rounding.
pub spec fn Allowance.allows(self, original_watts: Int, added_watts: Int) -> Bool {
  is_within_watts = added_watts <= @watts
  is_within_percent = added_watts * 10_000 <= original_watts * @percent.units
  match @whichever {
    :greater => is_within_watts or is_within_percent
    :lesser => is_within_watts and is_within_percent
  }
}

// A percentage is rounded down to a whole watt.
pub fn Allowance.watts_for(self, original_watts: Watts) -> Int {
  claim @allows(original_watts, result) and not @allows(original_watts, result + 1)

  share = original_watts * @percent.units / 10_000
  match @whichever {
    :greater => max(@watts, share)
    :lesser => min(@watts, share)
  }
}

// Whether equipment of this kind counts toward the system's size, and takes a share of its exports.
pub fn Expansion.counts(self, kind: Kind) -> Bool {
  claim result == (kind == :panels or (kind == :exporting_battery and @batteries == :counted))

  match kind {
    :panels => true
    :exporting_battery => @batteries == :counted
    :backup_battery => false
  }
}

// The verdict on `watts` more of this kind, while the old terms are in force. `added_watts` is all
// that counted before it.
pub spec fn Expansion.verdict_on(
  self,
  original_watts: Int,
  added_watts: Int,
  kind: Kind,
  watts: Int,
  is_repair: Bool,
) -> Verdict {
  if watts == 0 { return :keeps }

  may_end = not is_repair or watts > @repair_tolerance_watts
  if not @counts(kind) {
    return if may_end and @batteries == :end { :ends } else { :keeps }
  }

  growth = added_watts + watts
  if may_end and @max_system_watts is some(limit) and original_watts + growth > limit {
    return :ends
  }

  if @allowance.allows(original_watts, growth) { return :keeps }
  if may_end and @over_allowance == :end { :ends } else { :splits }
}

pub type Terms {
  pub readonly expansion: Expansion,
  pub readonly original_watts: Watts,
  pub readonly added_watts: Int,  // All the additions that count, on either rate.
  pub readonly kept_watts: Int,   // Those of them that kept the old rate.
  pub readonly end: Date,         // The first day without the old rate.
}
  claim 0 <= @kept_watts <= @added_watts
  // However the additions are cut up, no more than the allowance gets the old rate.
  claim @kept_watts <= @expansion.allowance.watts_for(@original_watts)

pub fn Terms.new(expansion: Expansion, original_watts: Watts, end: Date) -> Terms {
  Terms { expansion, original_watts, added_watts: 0, kept_watts: 0, end }
}

pub fn Terms.allowance_watts(self) -> Int { @expansion.allowance.watts_for(@original_watts) }

// Says what growing by `watts` on this date would do. A repair that adds nothing has 0 watts.
pub fn Terms.judge(self, date: Date, kind: Kind, watts: Watts, is_repair: Bool = false) -> Reason {
  claim result.verdict
    == if date >= @end {
      :already_ended
    } else {
      @expansion.verdict_on(@original_watts, @added_watts, kind, watts, is_repair)
    }

  spec as_addition =
    @expansion.verdict_on(@original_watts, @added_watts, kind, watts, is_repair: false)
  claim result.is_forgiven() == (as_addition == :ends and result.verdict is :keeps | :splits)
  claim (result == :within_allowance)
    == (date < @end and as_addition == :keeps and watts > 0 and @expansion.counts(kind))

  reason = @judge_strictly(date, kind, watts)
  is_close_match = is_repair and watts <= @expansion.repair_tolerance_watts
  if reason.verdict != :ends or not is_close_match { return reason }

  // Forgiving it saves the terms, but puts no more than the allowance on the old rate.
  is_over_allowance = @expansion.counts(kind) and @added_watts + watts > @allowance_watts()
  if is_over_allowance { :close_match_split } else { :close_match }
}

fn Terms.judge_strictly(self, date: Date, kind: Kind, watts: Watts) -> Reason {
  if date >= @end { return :terms_over }
  if watts == 0 { return :like_for_like }
  if kind != :panels and @expansion.batteries == :end { return :battery_not_allowed }
  if not @expansion.counts(kind) { return :battery_exempt }

  added = @added_watts + watts
  if @expansion.max_system_watts is some(limit) and @original_watts + added > limit {
    return :over_system_limit
  }

  if added <= @allowance_watts() { return :within_allowance }
  match @expansion.over_allowance {
    :split => :split_off
    :end => :over_allowance
  }
}

// Judges the growth, and records it.
pub fn Terms.grow(
  edit self,
  date: Date,
  kind: Kind,
  watts: Watts,
  is_repair: Bool = false,
) -> Reason {
  claim result == (old self).judge(date, kind, watts, is_repair)
  claim @expansion == old @expansion and @original_watts == old @original_watts
  claim @added_watts == old @added_watts + if @expansion.counts(kind) { watts } else { 0 }
  claim @kept_watts
    == old @kept_watts
      + if result.verdict == :keeps and @expansion.counts(kind) { watts } else { 0 }
  claim @end == if result.verdict == :ends { date } else { old @end }

  // Nothing extends the old terms, and work that adds no watts leaves them as they were.
  claim @end <= old @end
  claim if watts == 0 { self == old self }

  reason = @judge(date, kind, watts, is_repair)
  if @expansion.counts(kind) {
    @added_watts += watts
    if reason.verdict == :keeps { @kept_watts += watts }
  }

  if reason.verdict == :ends { @end = date }
  reason
}

pub fn Terms.largest_addition(self, date: Date, kind: Kind) -> Room {
  claim if result is :up_to(watts) { watts > 0 }

  // Every addition up to the quoted size keeps the old rate, and no larger one does.
  claim every watts: Int {
    if watts > 0 {
      result.admits(watts)
        == (date < @end
          and @expansion.verdict_on(@original_watts, @added_watts, kind, watts, is_repair: false)
            == :keeps)
    }
  }

  if date >= @end or (kind != :panels and @expansion.batteries == :end) { return :nothing }
  if not @expansion.counts(kind) { return :any_size }

  var watts = @allowance_watts() - @added_watts
  if @expansion.max_system_watts is some(limit) {
    watts = min(watts, limit - @original_watts - @added_watts)
  }

  if watts > 0 { :up_to(watts) } else { :nothing }
}

// The most watts beyond like for like with which a repair keeps the old rate.
pub fn Terms.largest_repair(self, date: Date, kind: Kind) -> Room {
  claim if result is :up_to(watts) { watts > 0 }
  claim every watts: Int {
    if watts > 0 {
      verdict = @expansion.verdict_on(@original_watts, @added_watts, kind, watts, is_repair: true)
      result.admits(watts) == (date < @end and verdict == :keeps)
    }
  }

  if date >= @end { return :nothing }

  var forgiven = Int(@expansion.repair_tolerance_watts)
  if @expansion.counts(kind) { forgiven = min(forgiven, @allowance_watts() - @added_watts) }
  match @largest_addition(date, kind) {
    :nothing => if forgiven > 0 { :up_to(forgiven) } else { :nothing }
    :up_to(watts) => :up_to(max(watts, forgiven))
    :any_size => :any_size
  }
}
