// Following merges. A merged die records the one that it went into, so the merges form trees, each
// with a die on the diagram at its root. `holder` and `follow_merges` go from any die to its root.
// `merged_dies` and `family_of` go the other way, and list just the dies that a root holds.
//
// After those comes what has to be true of the merges, and of the coins that they have moved.
import ./coins { Face }
import ./collection { Collection }
import ./dies { Die, DieId, Side, spelling }

part proofs/merges

// The die on the diagram that a die is, or has been merged into, however many merges back.
pub spec fn holder(owned: Collection, id: DieId) -> DieId {
  end_of_merges(owned.dies, id, owned.dies.size)
}

// Works out `holder`, which only a claim can call.
pub fn follow_merges(owned: Collection, start: DieId) -> DieId {
  claim result == holder(owned, start)

  var id = start
  for visited in 0..owned.dies.size {
    invariant holder(owned, start) == end_of_merges(owned.dies, id, owned.dies.size - visited)

    id = owned.dies.get(id)?.merged_into else return id
  }

  id
}

// The dies that were merged into a standing one, and then those that had been merged into them.
pub fn merged_dies(owned: Collection, kept: DieId) -> List<DieId> {
  claim every id: DieId {
    result.has(id)
      == (owned.dies.get(id)?.merged_into is some(next) and (next == kept or result.has(next)))
  }

  var direct = List<DieId>()
  for id, die in owned.dies {
    invariant every other: DieId {
      direct.has(other) == (not _rest.has(other) and owned.dies.get(other)?.merged_into == kept)
    }

    if die.merged_into == kept { direct.push(id) }
  }

  var indirect = List<DieId>()
  for at, id in direct {
    invariant every other: DieId {
      indirect.has(other)
        == (owned.dies.get(other)?.merged_into is some(next)
          and (direct[..at].has(next) or indirect.has(next)))
    }

    indirect += merged_dies(owned, id)
  }

  direct + indirect
}

// A die, and then those that have been merged into it, by name.
pub fn family_of(owned: Collection, kept: DieId) -> List<DieId> {
  proved require owned.dies.get(kept) is some(die) and die.merged_into is none
  claim result.first() == kept
  claim every id: DieId {
    result.has(id) == (owned.dies.has(id) and holder(owned, id) == kept)
  }

  merged = merged_dies(owned, kept)
  prove every id, _ in owned.dies {
    (id == kept or merged.has(id)) == (holder(owned, id) == kept)
  } by {
    merges_end_there(owned, kept, merged, id, owned.dies.size)
  }

  [kept] + merged.sorted_by(id => spelling(owned.name(id)))
}

// A die stands while it's on the diagram in its own right, and not merged into another.
pub fn stands(all_dies: Map<DieId, Die>, id: DieId, side: Side) -> Bool {
  all_dies.get(id) is some(die) and die.side == side and die.merged_into is none
}

fn is_merged(all_dies: Map<DieId, Die>, id: DieId, side: Side) -> Bool {
  all_dies.get(id) is some(die) and die.side == side and die.merged_into is not none
}

pub fn fits(all_dies: Map<DieId, Die>, face: Face, side: Side) -> Bool {
  stands(all_dies, face.die, side) and face.earlier.all(id => is_merged(all_dies, id, side))
}

// Whether each die that the face has left is merged into the one that it went to next.
pub fn has_followed_merges(all_dies: Map<DieId, Die>, face: Face) -> Bool {
  every at, id in face.earlier {
    all_dies.get(id) is some(die) and die.merged_into == (face.earlier.get(at + 1) else face.die)
  }
}

// Whether following the merges from a die ends at a standing one, after visiting at most `limit`
// dies, all on that side.
pub spec fn reaches_standing(all_dies: Map<DieId, Die>, id: DieId, side: Side, limit: Int) -> Bool {
  die = all_dies.get(id) else return false
  if die.side != side or limit <= 0 { return false }
  next = die.merged_into else return true
  reaches_standing(all_dies, next, side, limit - 1)
}

// Where a die's merges end, after visiting at most `limit` dies.
spec fn end_of_merges(all_dies: Map<DieId, Die>, id: DieId, limit: Int) -> DieId {
  claim every side: Side {
    if reaches_standing(all_dies, id, side, limit) { stands(all_dies, result, side) }
  }

  if limit <= 0 { return id }
  next = all_dies.get(id)?.merged_into else return id
  end_of_merges(all_dies, next, limit - 1)
}

// A walk that visits more dies than there are has gone round a loop.
pub fn leads_to_standing(all_dies: Map<DieId, Die>, start: DieId, side: Side) -> Bool {
  claim result == reaches_standing(all_dies, start, side, all_dies.size)

  var id = start
  for visited in 0..all_dies.size {
    invariant reaches_standing(all_dies, start, side, all_dies.size)
      == reaches_standing(all_dies, id, side, all_dies.size - visited)

    die = all_dies.get(id) else return false
    if die.side != side { return false }
    id = die.merged_into else return true
  }

  false
}

// Every die still leads to a standing one after a change, so long as any new merge is into one.
pub proof fn still_lead_to_standing(before: Map<DieId, Die>, after: Map<DieId, Die>) {
  require every id, die in before { reaches_standing(before, id, die.side, before.size) }
  require adds_no_loop(before, after)
  claim every id, die in after { reaches_standing(after, id, die.side, after.size) }

  prove every id, die in after { reaches_standing(after, id, die.side, after.size) } by {
    walk_still_ends(before, after, id, before.size)
    die_count_will_do(after, id, die.side, before.size + 2)
  }
}

pub spec fn adds_no_loop(before: Map<DieId, Die>, after: Map<DieId, Die>) -> Bool {
  every id, die in after {
    if die.merged_into is some(next) {
      after.get(next) is some(target)
        and target.side == die.side
        and (target.merged_into is none
          or (before.get(id) is some(was) and was.merged_into == next))
    }
  }
}
