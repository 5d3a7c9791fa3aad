import json { Json }
import ./dies { DieId, Side }

// One side of a coin. `earlier` has the dies that merges have taken it from, oldest first, which is
// how it finds its way back.
pub data Face { die: DieId, earlier: List<DieId> = [] }

pub fn Face.original(self) -> DieId { @earlier.first() else @die }

fn Face.merged(self, gone: DieId, kept: DieId) -> Face {
  if @die == gone { Face { die: kept, earlier: @earlier + [gone] } } else { self }
}

fn Face.unmerged(self, restored: DieId) -> Face {
  at = @earlier.find(restored) else return self
  Face { die: restored, earlier: @earlier[..at] }
}

// Another die takes the place of the original one, so the face has no merges left to undo.
fn Face.corrected(self, pick: DieId?) -> Face {
  if pick is some(id) and id != @die { Face { die: id } } else { self }
}

// What a coin's sheet saves. A side with no pick stays as it is.
pub data Correction { note: Text, front: DieId? = none, back: DieId? = none }

pub fn Correction.pick(self, side: Side) -> DieId? {
  if side == :front { @front } else { @back }
}

pub fn Correction.picking(self, side: Side, id: DieId?) -> Correction {
  if side == :front { Correction { ..self, front: id } } else { Correction { ..self, back: id } }
}

pub data Coin { key number: Int, front: Face, back: Face, note: Text = "" }
pub Coin is Json

pub fn Coin.die(self, side: Side) -> DieId {
  if side == :front { @front.die } else { @back.die }
}

pub fn Coin.caption(self) -> Text {
  if @note.is_empty() { "No. {@number}" } else { "No. {@number} ({@note})" }
}

pub fn Coin.joins(self, front: DieId, back: DieId) -> Bool {
  @front.die == front and @back.die == back
}

pub fn Coin.is_from(self, die: DieId) -> Bool { @front.die == die or @back.die == die }

// Whether a merge has taken this coin from that die.
pub fn Coin.was_from(self, die: DieId) -> Bool { @front.earlier.has(die) or @back.earlier.has(die) }

pub fn Coin.merged(self, gone: DieId, kept: DieId) -> Coin {
  Coin { ..self, front: @front.merged(gone, kept), back: @back.merged(gone, kept) }
}

pub fn Coin.unmerged(self, restored: DieId) -> Coin {
  Coin { ..self, front: @front.unmerged(restored), back: @back.unmerged(restored) }
}

pub fn Coin.corrected(self, correction: Correction) -> Coin {
  Coin {
    ..self,
    front: @front.corrected(correction.front),
    back: @back.corrected(correction.back),
    note: correction.note,
  }
}

// What makes a coin the same coin, wherever merges have moved it.
pub spec fn is_same_coin(a: Coin, b: Coin) -> Bool {
  a.number == b.number
    and a.note == b.note
    and a.front.original() == b.front.original()
    and a.back.original() == b.back.original()
}

// A face that had been on `restored` is back there, with the history that it had when it left. Any
// other is as it was.
pub spec fn has_returned(before: Face, after: Face, restored: DieId) -> Bool {
  if not before.earlier.has(restored) { return after == before }
  after.die == restored
    and before.earlier.get(after.earlier.size) == restored
    and after.earlier == before.earlier[..after.earlier.size]
}
