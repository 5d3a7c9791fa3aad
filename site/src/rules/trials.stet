// A trial is the coin in the hand. Nothing here can change the collection, which it only reads.
import ./collection { Collection }
import ./dies { Pick, Side }
import ./ladders { Ladder }

// There's one place for each side, so a trial can't have two fronts or two backs.
pub data Trial { front: Pick? = none, back: Pick? = none }

pub fn Trial.pick(self, side: Side) -> Pick? {
  if side == :front { @front } else { @back }
}

pub fn Trial.pair(self) -> (Pick, Pick)? {
  claim (result is none) == (@front is none or @back is none)
  claim if result is some((front, back)) { @front == front and @back == back }

  (try @front, try @back)
}

pub fn Trial.is_empty(self) -> Bool { @front is none and @back is none }

pub fn Trial.picking(self, side: Side, pick: Pick?) -> Trial {
  claim every other: Side {
    result.pick(other) == (if other == side { pick } else { @pick(other) })
  }

  if side == :front { Trial { ..self, front: pick } } else { Trial { ..self, back: pick } }
}

// The trial as it's shown, without a die that has left the diagram or a sketch whose name has been
// taken. Those are only hidden, so an Undo brings them back, unless something's been picked since.
pub fn Trial.within(self, owned: Collection) -> Trial {
  claim every side: Side {
    if @pick(side) is some(pick) and owned.accepts(pick, side) {
      result.pick(side) == pick
    } else {
      result.pick(side) is none
    }
  }

  Trial { front: @accepted_pick(:front, owned), back: @accepted_pick(:back, owned) }
}

fn Trial.accepted_pick(self, side: Side, owned: Collection) -> Pick? {
  pick = try @pick(side)
  if owned.accepts(pick, side) { pick } else { none }
}

// Seats each fresh die at the foot of its partner's ladder, or else with the dies that have no
// coin.
pub fn Trial.seat_fresh_dies(self, take arranged: List<Ladder>) -> List<Ladder> {
  for side in Side.all {
    pick = @pick(side) else continue
    if pick is :known(_) { continue }
    partner = @pick(side.other())
    at = arranged.find_where(ladder => partner is some(seated) and ladder.has(seated))
    arranged[at else (arranged.size - 1)].append(pick, side)
  }

  arranged
}
