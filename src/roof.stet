// The equipment on the roof, and what each addition or repair does to it.
import json { Json }
import time { Date }
import ./rulebook { Piece, State }
import ./terms { Expansion, Kind, Reason, Terms }
import ./units { Watts }

pub type Name = Text where not it.is_blank(), "can't be blank"
pub type Rating = Watts where it > 0

// An array of panels, or a battery. A battery's watts are its output, and not what it stores.
pub data Equipment { name: Name, kind: Kind = :panels, watts: Rating }

// A repair that swaps no panels, such as a new inverter, leaves both sizes at 0.
pub data Repair { name: Name, removed_watts: Watts = 0, installed_watts: Watts = 0 }

pub type Work = add(Equipment) | repair(Repair)

pub Equipment is Json
pub Work is Json

pub fn Work.name(self) -> Str {
  claim if self is :add(equipment) { result == equipment.name }
  claim if self is :repair(repair) { result == repair.name }

  match self {
    :add(equipment) => equipment.name
    :repair(repair) => repair.name
  }
}

pub fn Work.installed_watts(self) -> Watts {
  match self {
    :add(equipment) => equipment.watts
    :repair(repair) => repair.installed_watts
  }
}

pub fn Work.is_even_swap(self) -> Bool {
  self is :repair(repair) and repair.removed_watts == repair.installed_watts
}

pub type Problem = name_taken(Text) | unknown_name(Text) | removes_too_much(Text) | too_large(Text)

pub Problem is Shown {
  fn text(self) -> Text {
    match self {
      :name_taken(name) => "two pieces of equipment are named {name}"
      :unknown_name(name) => "nothing named {name} was there to repair"
      :removes_too_much(name) => "the repair removes more watts than {name} had"
      :too_large(name) => "{name} brings the size to over a gigawatt"
    }
  }
}

// One piece of equipment, from the day that it went in.
pub data Generation {
  name: Name,
  kind: Kind,
  running_watts: Watts,
  peak_watts: Watts,      // The most that it has had. A repair up to this size is like for like.
  old_rate_watts: Watts,  // How many of those watts the old terms cover.
}

pub type Roof {
  pub readonly terms: Terms,
  pub readonly generations: List<Generation>,
  pub readonly down_watts: Int,  // The counted watts by which the equipment is below its peak.
  places: Map<Text, Size>,       // Each name's position in `generations`.
}
  // The old rate covers just the original system and the additions that kept it.
  claim @generations.sum(each => each.old_rate_watts) == @terms.original_watts + @terms.kept_watts
  claim every each in @generations {
    each.running_watts <= each.peak_watts and each.old_rate_watts <= each.peak_watts
  }
  claim are_indexed(@generations, @places)
  // The watts that are down explain all the difference between what's judged and what's running.
  claim @terms.original_watts + @terms.added_watts - @down_watts
    == @generations.sum(each => if @terms.expansion.counts(each.kind) {
      each.running_watts
    } else {
      0
    })
  claim @down_watts == @generations.sum(each => if @terms.expansion.counts(each.kind) {
    each.peak_watts - each.running_watts
  } else {
    0
  })

spec fn are_indexed(generations: [Generation], places: Map<Text, Size>) -> Bool {
  (every at, each in generations { places.get(each.name) == at })
    and every name, at in places { at < generations.size and generations[at].name == name }
}

pub spec fn Generation.piece(self) -> Piece {
  Piece {
    name: @name,
    kind: @kind,
    running: @running_watts,
    peak: @peak_watts,
    kept: @old_rate_watts,
  }
}

// The roof in the rulebook's terms.
pub spec fn Roof.state(self) -> State {
  State {
    expansion: @terms.expansion,
    pieces: @generations.map(each => each.piece()),
    original_watts: @terms.original_watts,
    added_watts: @terms.added_watts,
    end: @terms.end,
  }
}

// `end` is the first day without the old rate, if no change ends it sooner.
pub fn Roof.new(expansion: Expansion, original: [Equipment], end: Date) -> Roof {
  claim if succeeds {
    result.state() == rulebook.at_connection(expansion, original, end)
  }

  var generations = List<Generation>(), places = Map<Text, Size>(), total: Watts = 0
  for at, Equipment { name, kind, watts } in original {
    invariant generations.map(each => each.piece())
      == original[..at].map(each => rulebook.as_approved(expansion, each))

    if places.has(name) { fail Problem.name_taken(name) }
    places[name] = generations.size
    old_rate_watts: Watts = if expansion.counts(kind) { watts } else { 0 }
    total = Watts.of(total + old_rate_watts) else fail Problem.too_large(name)
    generations.push(Generation {
      name,
      kind,
      running_watts: watts,
      peak_watts: watts,
      old_rate_watts,
    })
  }

  Roof { terms: Terms.new(expansion, total, end), generations, down_watts: 0, places }
}

// The position in `generations` of the equipment with this name.
pub fn Roof.find(self, name: Str) -> Size? { @places.get(name) }

// How many fewer watts the work would have to install, so as not to split or end the old terms.
pub fn Roof.excess_watts(self, date: Date, work: Work) -> Int {
  spec state = @state()
  spec whole = rulebook.installed_by(work)
  claim 0 <= result <= whole and (result > 0) == state.harms_with(date, work, whole)
  claim every watts: Int {
    result == 0 or state.harms_with(date, work, watts) == (watts > whole - result)
  }

  if date >= @terms.end { return 0 }

  (room, growth) = match work {
    :add(equipment) => (@terms.largest_addition(date, equipment.kind), Int(equipment.watts))
    :repair(repair) => {
      at = @find(repair.name) else panic("a repair is of equipment that's there")
      Generation { kind, running_watts, peak_watts, .. } = @generations[at]
      watts = running_watts - repair.removed_watts + repair.installed_watts
      (@terms.largest_repair(date, kind), watts - peak_watts)
    }
  }

  match room {
    :nothing => max(growth, 0)
    :up_to(largest) => max(growth - largest, 0)
    :any_size => 0
  }
}

// What a piece of work did.
pub data Outcome {
  reason: Reason,
  added_watts: Watts,  // For a repair, the watts beyond like for like.
}

// Work has to be applied in order of date. It's inline because each late report has the whole
// history judged again, which takes 15% longer with a call for each change.
pub inline fn Roof.apply(edit self, date: Date, work: Work) -> Outcome {
  claim if fails { identical(self, old self) }

  // It refuses just the work that can't be done, and does the rest as the rulebook says.
  spec before = (old self).state()
  claim succeeds == before.can_do(work)
  claim @state() == before.after(date, work)
  claim if succeeds {
    before.has_reason(date, work, result.reason)
      and result.added_watts == before.growth_from(work)
      and @down_watts == @state().down_watts()
      and @find(work.name()) == before.place_of(work)
  }

  // Nothing extends the old terms, and old-rate equipment never outgrows the allowance.
  claim @terms.end <= old @terms.end
  claim @generations.sum(each => each.old_rate_watts)
    <= (old @terms).original_watts + (old @terms).allowance_watts()

  // A repair that puts in no more than it takes out leaves the terms exactly as they were.
  claim if work is :repair(repair) and repair.installed_watts <= repair.removed_watts {
    @terms == old @terms
      and if succeeds {
        result.reason == if date < @terms.end { :like_for_like } else { :terms_over }
      }
  }

  match work {
    :add(equipment) => @add(date, equipment)
    :repair(repair) => @repair(date, repair)
  }
}

fn Roof.add(edit self, date: Date, equipment: Equipment) -> Outcome {
  Equipment { name, kind, watts } = equipment
  if @places.has(name) { fail Problem.name_taken(name) }

  @places[name] = @generations.size
  @generations.push(Generation { name, kind, running_watts: 0, peak_watts: 0, old_rate_watts: 0 })
  @resize(date, @generations.size - 1, watts, is_repair: false)
}

fn Roof.repair(edit self, date: Date, repair: Repair) -> Outcome {
  Repair { name, removed_watts, installed_watts } = repair
  at = @find(name) else fail Problem.unknown_name(name)
  left = @generations[at].running_watts - removed_watts
  if left < 0 { fail Problem.removes_too_much(name) }

  watts = Watts.of(left + installed_watts) else fail Problem.too_large(name)
  @resize(date, at, watts, is_repair: true)
}

// Only growth beyond the peak is judged, so panels that were taken down can be put back, and an
// addition can't pass as a repair.
fn Roof.resize(edit self, date: Date, at: Size, watts: Watts, is_repair: Bool) -> Outcome {
  edit generation = @generations[at]
  added_watts: Watts = max(watts - generation.peak_watts, 0)
  reason = @terms.grow(date, generation.kind, added_watts, is_repair)
  if @terms.expansion.counts(generation.kind) {
    @down_watts += generation.running_watts + added_watts - watts
    if reason.verdict == :keeps { generation.old_rate_watts += added_watts }
  }

  generation.running_watts = watts
  generation.peak_watts += added_watts
  Outcome { reason, added_watts }
}
