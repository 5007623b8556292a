// What each piece of work does to the system, said plainly for claims to use. None of it is built.
// It's kept apart from roof.stet and history.stet, which are proved to follow it, so that one slip
// can't change both.
import time { Date }
import ./roof { Equipment, Work }
import ./terms { Expansion, Kind, Verdict }

// A piece of equipment, in watts. `kept` is how many of its `peak` were given the old rate.
pub spec data Piece { name: Text, kind: Kind, running: Int, peak: Int, kept: Int }

pub spec data State {
  expansion: Expansion,
  pieces: List<Piece>,  // Oldest first.
  original_watts: Int,
  added_watts: Int,
  end: Date,  // The first day without the old rate.
}

pub spec fn as_approved(expansion: Expansion, equipment: Equipment) -> Piece {
  Equipment { name, kind, watts } = equipment
  kept = if expansion.counts(kind) { watts } else { 0 }
  Piece { name, kind, running: watts, peak: watts, kept }
}

pub spec fn at_connection(expansion: Expansion, original: [Equipment], end: Date) -> State {
  State {
    expansion,
    pieces: original.map(each => as_approved(expansion, each)),
    original_watts: original.sum(each => if expansion.counts(each.kind) { each.watts } else { 0 }),
    added_watts: 0,
    end,
  }
}

// The position of the piece that this work is on, or the next free one if there's no such piece.
pub spec fn State.place_of(self, work: Work) -> Int {
  @pieces.find_where(piece => piece.name == work.name()) else @pieces.size
}

pub spec fn State.can_do(self, work: Work) -> Bool {
  piece = @pieces.get(@place_of(work)) else return work is :add(_)
  work is :repair(repair)
    and repair.removed_watts <= piece.running
    and piece.running - repair.removed_watts + repair.installed_watts <= 1_000_000_000
}

// The piece that this work is on, with its new running watts. Its growth hasn't been judged yet.
pub spec fn State.worked_on(self, work: Work) -> Piece {
  blank = Piece { name: work.name(), kind: :panels, running: 0, peak: 0, kept: 0 }
  piece = @pieces.get(@place_of(work)) else blank
  match work {
    :add(equipment) => Piece { ..blank, kind: equipment.kind, running: equipment.watts }
    :repair(repair) => Piece {
      ..piece,
      running: piece.running - repair.removed_watts + repair.installed_watts,
    }
  }
}

// The watts beyond the most that the piece has had.
pub spec fn State.growth_from(self, work: Work) -> Int {
  piece = @worked_on(work)
  max(piece.running - piece.peak, 0)
}

pub spec fn State.verdict_on(self, date: Date, work: Work) -> Verdict {
  if date >= @end { return :already_ended }
  @expansion.verdict_on(@original_watts, @added_watts, @worked_on(work).kind, @growth_from(work))
}

// Work that can't be done changes nothing.
pub spec fn State.after(self, date: Date, work: Work) -> State {
  if not @can_do(work) { return self }

  piece = @worked_on(work)
  verdict = @verdict_on(date, work)
  counted = if @expansion.counts(piece.kind) { @growth_from(work) } else { 0 }
  judged = Piece {
    ..piece,
    peak: max(piece.peak, piece.running),
    kept: piece.kept + if verdict == :keeps { counted } else { 0 },
  }

  at = @place_of(work)
  State {
    ..self,
    pieces: if at < @pieces.size { @pieces.with_item_at(at, judged) } else { @pieces + [judged] },
    added_watts: @added_watts + counted,
    end: if verdict == :ends { date } else { @end },
  }
}
