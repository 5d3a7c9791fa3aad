// What each change does, and all that it leaves alone. These are written apart from the code that
// makes the changes, which is proved to agree with them.
import ./coins { Correction, Face, has_returned, is_same_coin }
import ./collection { Collection }
import ./dies { Die, DieId, Pick, Side, Telltale }

spec fn may_pick(owned: Collection, pick: Pick, side: Side) -> Bool {
  match pick {
    :known(id) => owned.dies.get(id) is some(die) and die.side == side and die.merged_into is none
    :fresh(telltale, _) => every _, die in owned.dies { not die.is_called(telltale.name, side) }
  }
}

pub spec fn may_keep(owned: Collection, front: Pick, back: Pick) -> Bool {
  may_pick(owned, front, :front)
    and may_pick(owned, back, :back)
    and owned.has_numbers_for(1, numbers_needed(front) + numbers_needed(back))
}

spec fn numbers_needed(pick: Pick) -> Int {
  if pick is :known(_) { 0 } else { 1 }
}

pub spec fn keeps(before: Collection, after: Collection, front: Pick, back: Pick) -> Bool {
  coin = after.coins.last() else return false
  after.coins == before.coins + [coin]
    and coin.number == before.next_coin
    and coin.note.is_empty()
    and is_struck_from(before, after, coin.front, front, :front)
    and is_struck_from(before, after, coin.back, back, :back)
    and (every id, die in before.dies { after.dies.get(id) == die })
    and (every id, _ in after.dies {
      before.dies.has(id) or id == coin.front.die or id == coin.back.die
    })
}

spec fn is_struck_from(
  before: Collection,
  after: Collection,
  face: Face,
  pick: Pick,
  side: Side,
) -> Bool {
  if not face.earlier.is_empty() { return false }
  match pick {
    :known(id) => face.die == id
    :fresh(telltale, _) => not before.dies.has(face.die)
      and after.dies.get(face.die) == Die { side, telltale }
  }
}

pub spec fn may_merge(owned: Collection, gone: DieId, kept: DieId) -> Bool {
  gone != kept
    and (any side: Side {
      may_pick(owned, :known(gone), side) and may_pick(owned, :known(kept), side)
    })
}

pub spec fn merges(before: Collection, after: Collection, gone: DieId, kept: DieId) -> Bool {
  die = before.dies.get(gone) else return false
  after.dies.get(gone) == Die { ..die, merged_into: kept }
    and spares_other_dies(before, after, gone)
    and after.coins.size == before.coins.size
    and (every at, coin in before.coins {
      is_same_coin(after.coins[at], coin)
        and has_moved(coin.front, after.coins[at].front, gone, kept)
        and has_moved(coin.back, after.coins[at].back, gone, kept)
    })
}

spec fn has_moved(before: Face, after: Face, gone: DieId, kept: DieId) -> Bool {
  if before.die != gone { return after == before }
  after.die == kept and after.earlier == before.earlier + [gone]
}

pub spec fn may_unmerge(owned: Collection, restored: DieId) -> Bool {
  owned.dies.get(restored) is some(die) and die.merged_into is not none
}

pub spec fn unmerges(before: Collection, after: Collection, restored: DieId) -> Bool {
  die = before.dies.get(restored) else return false
  after.dies.get(restored) == Die { ..die, merged_into: none }
    and spares_other_dies(before, after, restored)
    and after.coins.size == before.coins.size
    and (every at, coin in before.coins {
      is_same_coin(after.coins[at], coin)
        and has_returned(coin.front, after.coins[at].front, restored)
        and has_returned(coin.back, after.coins[at].back, restored)
    })
}

pub spec fn may_rename(owned: Collection, id: DieId, telltale: Telltale) -> Bool {
  die = owned.dies.get(id) else return false
  if telltale.name == die.telltale.name { return true }
  every other, rival in owned.dies { other == id or not rival.is_called(telltale.name, die.side) }
}

pub spec fn renames(before: Collection, after: Collection, id: DieId, telltale: Telltale) -> Bool {
  die = before.dies.get(id) else return false
  after.dies.get(id) == Die { ..die, telltale }
    and spares_other_dies(before, after, id)
    and after.coins == before.coins
}

pub spec fn may_remove_die(owned: Collection, id: DieId) -> Bool {
  owned.dies.has(id)
    and (every _, die in owned.dies { die.merged_into != id })
    and (every coin in owned.coins { coin.front.original() != id and coin.back.original() != id })
}

pub spec fn removes_die(before: Collection, after: Collection, id: DieId) -> Bool {
  not after.dies.has(id) and spares_other_dies(before, after, id) and after.coins == before.coins
}

pub spec fn has_coin(owned: Collection, number: Int) -> Bool {
  any coin in owned.coins { coin.number == number }
}

pub spec fn may_correct(owned: Collection, number: Int, correction: Correction) -> Bool {
  has_coin(owned, number)
    and (if correction.front is some(id) { may_pick(owned, :known(id), :front) })
    and (if correction.back is some(id) { may_pick(owned, :known(id), :back) })
}

pub spec fn corrects(
  before: Collection,
  after: Collection,
  number: Int,
  correction: Correction,
) -> Bool {
  identical(after.dies, before.dies)
    and after.coins.size == before.coins.size
    and (every at, coin in before.coins {
      if coin.number == number {
        after.coins[at].number == number
          and after.coins[at].note == correction.note
          and is_put_right(coin.front, after.coins[at].front, correction.front)
          and is_put_right(coin.back, after.coins[at].back, correction.back)
      } else {
        after.coins[at] == coin
      }
    })
}

spec fn is_put_right(before: Face, after: Face, pick: DieId?) -> Bool {
  if pick is none or pick == before.die { return after == before }
  pick == after.die and after.earlier.is_empty()
}

pub spec fn removes_coin(before: Collection, after: Collection, number: Int) -> Bool {
  identical(after.dies, before.dies)
    and (any at, coin in before.coins {
      coin.number == number and after.coins == before.coins[..at] + before.coins[at + 1..]
    })
}

spec fn spares_other_dies(before: Collection, after: Collection, id: DieId) -> Bool {
  every other: DieId {
    other == id or after.dies.get(other) == before.dies.get(other)
  }
}
