// A number can come to mean another die or coin, if another tab restores a backup, starts a series
// or undoes a coin. These compare what was seen under a number with what's there now.
import ./coins { Correction }
import ./collection { Collection }
import ./dies { DieId, Pick, Side }

pub fn recognizes_die(seen: Collection, now: Collection, id: DieId) -> Bool {
  // A die is never taken for one with another name, flaw or spot.
  claim if result {
    seen.dies.has(id) and now.dies.get(id)?.telltale == seen.dies[id].telltale
  }

  was = seen.dies.get(id) else return false
  die = now.dies.get(id) else return false
  seen.series == now.series and was.side == die.side and was.telltale == die.telltale
}

// A fresh die has no number yet.
pub fn recognizes_pick(seen: Collection, now: Collection, pick: Pick) -> Bool {
  :known(id) = pick else return true
  recognizes_die(seen, now, id)
}

pub fn recognizes_coin(seen: Collection, now: Collection, number: Int) -> Bool {
  // A coin is never recognized once a die has changed that it was shown with, or that it began on.
  claim if result {
    any shown in seen.coins {
      shown.number == number
        and (every face in [shown.front, shown.back] {
          recognizes_die(seen, now, face.die) and recognizes_die(seen, now, face.original())
        })
    }
  }

  was = seen.coins.first_where(it => it.number == number) else return false
  coin = now.coins.first_where(it => it.number == number) else return false
  (front, back) = (coin.front.original(), coin.back.original())
  was.note == coin.note
    and (was.front.original(), was.back.original()) == (front, back)
    and recognizes_die(seen, now, front)
    and recognizes_die(seen, now, back)
    and recognizes_die(seen, now, was.front.die)
    and recognizes_die(seen, now, was.back.die)
}

// Lets go of any pick whose die has changed, or has left the diagram.
pub fn without_changed_picks(seen: Collection, now: Collection, draft: Correction) -> Correction {
  claim result.note == draft.note
  claim every side: Side {
    if draft.pick(side) is some(id)
        and recognizes_die(seen, now, id)
        and now.has_standing(id, side) {
      result.pick(side) == id
    } else {
      result.pick(side) is none
    }
  }

  Correction {
    ..draft,
    front: unchanged_pick(seen, now, draft, :front),
    back: unchanged_pick(seen, now, draft, :back),
  }
}

fn unchanged_pick(seen: Collection, now: Collection, draft: Correction, side: Side) -> DieId? {
  id = try draft.pick(side)
  if recognizes_die(seen, now, id) and now.has_standing(id, side) { id } else { none }
}

// A coin is still recognized when a merge moves it, though its dies then have other names.
pub fn is_unmoved(seen: Collection, now: Collection, number: Int) -> Bool {
  now.coins.any(coin => coin.number == number and seen.coins.has(coin))
}
