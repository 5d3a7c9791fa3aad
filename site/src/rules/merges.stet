// What has to be true of the merges that the dies record, and of the coins that those have moved.
import ./coins { Face }
import ./dies { Die, DieId, Side }

part proofs/merges

// A die stands while it's on the diagram in its own right, and not merged into another.
pub fn stands(all_dies: Map<DieId, Die>, id: DieId, side: Side) -> Bool {
  all_dies.get(id) is some(die) and die.side == side and die.merged_into is none
}

fn is_merged(all_dies: Map<DieId, Die>, id: DieId, side: Side) -> Bool {
  all_dies.get(id) is some(die) and die.side == side and die.merged_into is not none
}

pub fn fits(all_dies: Map<DieId, Die>, face: Face, side: Side) -> Bool {
  stands(all_dies, face.die, side) and face.earlier.all(id => is_merged(all_dies, id, side))
}

// Whether each die that the face has left is merged into the one that it went to next.
pub fn has_followed_merges(all_dies: Map<DieId, Die>, face: Face) -> Bool {
  every at, id in face.earlier {
    all_dies.get(id) is some(die) and die.merged_into == (face.earlier.get(at + 1) else face.die)
  }
}

// Whether following the merges from a die ends at a standing one, after visiting at most `limit`
// dies, all on that side.
pub spec fn reaches_standing(all_dies: Map<DieId, Die>, id: DieId, side: Side, limit: Int) -> Bool {
  die = all_dies.get(id) else return false
  if die.side != side or limit <= 0 { return false }
  next = die.merged_into else return true
  reaches_standing(all_dies, next, side, limit - 1)
}

// Where a die's merges end, after visiting at most `limit` dies.
pub spec fn end_of_merges(all_dies: Map<DieId, Die>, id: DieId, limit: Int) -> DieId {
  claim every side: Side {
    if reaches_standing(all_dies, id, side, limit) { stands(all_dies, result, side) }
  }

  if limit <= 0 { return id }
  next = all_dies.get(id)?.merged_into else return id
  end_of_merges(all_dies, next, limit - 1)
}

// A walk that visits more dies than there are has gone round a loop.
pub fn leads_to_standing(all_dies: Map<DieId, Die>, start: DieId, side: Side) -> Bool {
  claim result == reaches_standing(all_dies, start, side, all_dies.size)

  var id = start
  for visited in 0..all_dies.size {
    invariant reaches_standing(all_dies, start, side, all_dies.size)
      == reaches_standing(all_dies, id, side, all_dies.size - visited)

    die = all_dies.get(id) else return false
    if die.side != side { return false }
    id = die.merged_into else return true
  }

  false
}

// Every die still leads to a standing one after a change, so long as any new merge is into one.
pub proof fn still_lead_to_standing(before: Map<DieId, Die>, after: Map<DieId, Die>) {
  require every id, die in before { reaches_standing(before, id, die.side, before.size) }
  require adds_no_loop(before, after)
  claim every id, die in after { reaches_standing(after, id, die.side, after.size) }

  prove every id, die in after { reaches_standing(after, id, die.side, after.size) } by {
    walk_still_ends(before, after, id, before.size)
    die_count_will_do(after, id, die.side, before.size + 2)
  }
}

pub spec fn adds_no_loop(before: Map<DieId, Die>, after: Map<DieId, Die>) -> Bool {
  every id, die in after {
    if die.merged_into is some(next) {
      after.get(next) is some(target)
        and target.side == die.side
        and (target.merged_into is none
          or (before.get(id) is some(was) and was.merged_into == next))
    }
  }
}
