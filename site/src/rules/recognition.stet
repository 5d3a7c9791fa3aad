// A number can come to mean another die or coin, if another tab restores a backup, starts a series
// or undoes a coin. These compare what was seen under a number with what's there now, and
// work out which picks to let go of.
import ./coins { Correction }
import ./collection { Collection }
import ./dies { DieId, Pick, Side }
import ./trials { Trial }

pub fn recognizes_die(seen: Collection, now: Collection, id: DieId) -> Bool {
  // A die is never taken for one with another name, flaw or spot.
  claim if result {
    seen.dies.has(id) and now.dies.get(id)?.telltale == seen.dies[id].telltale
  }

  was = seen.dies.get(id) else return false
  die = now.dies.get(id) else return false
  seen.series == now.series and was.side == die.side and was.telltale == die.telltale
}

// A die is still recognized once it's merged away, so this also asks that it's on the diagram.
pub fn still_stands(seen: Collection, now: Collection, id: DieId, side: Side) -> Bool {
  recognizes_die(seen, now, id) and now.has_standing(id, side)
}

// A fresh die has no number yet.
pub fn recognizes_pick(seen: Collection, now: Collection, pick: Pick) -> Bool {
  :known(id) = pick else return true
  recognizes_die(seen, now, id)
}

pub fn recognizes_coin(seen: Collection, now: Collection, number: Int) -> Bool {
  // A coin is never recognized once a die has changed that it was shown with, or that it began on.
  claim if result {
    any shown in seen.coins {
      shown.number == number
        and (every face in [shown.front, shown.back] {
          recognizes_die(seen, now, face.die) and recognizes_die(seen, now, face.original())
        })
    }
  }

  was = seen.coins.first_where(it => it.number == number) else return false
  coin = now.coins.first_where(it => it.number == number) else return false
  (front, back) = (coin.front.original(), coin.back.original())
  was.note == coin.note
    and (was.front.original(), was.back.original()) == (front, back)
    and recognizes_die(seen, now, front)
    and recognizes_die(seen, now, back)
    and recognizes_die(seen, now, was.front.die)
    and recognizes_die(seen, now, was.back.die)
}

// A coin is still recognized when a merge moves it, though its dies then have other names.
pub fn is_unmoved(seen: Collection, now: Collection, number: Int) -> Bool {
  now.coins.any(coin => coin.number == number and seen.coins.has(coin))
}

// A trial lets go of any pick whose die has changed. It holds on to one that has only been merged
// away, which `Trial.within` hides for as long as that merge lasts.
pub fn caught_up_trial(seen: Collection, now: Collection, trial: Trial) -> Trial {
  claim every side: Side {
    if trial.pick(side) is some(pick) and recognizes_pick(seen, now, pick) {
      result.pick(side) == pick
    } else {
      result.pick(side) is none
    }
  }

  Trial {
    front: only_if(trial.front, pick => recognizes_pick(seen, now, pick)),
    back: only_if(trial.back, pick => recognizes_pick(seen, now, pick)),
  }
}

// A correction lets go of any pick whose die has changed, or has been merged away.
pub fn caught_up_correction(seen: Collection, now: Collection, draft: Correction) -> Correction {
  claim result.note == draft.note
  claim every side: Side {
    if draft.pick(side) is some(id)
        and recognizes_die(seen, now, id)
        and now.has_standing(id, side) {
      result.pick(side) == id
    } else {
      result.pick(side) is none
    }
  }

  Correction {
    ..draft,
    front: only_if(draft.front, id => still_stands(seen, now, id, :front)),
    back: only_if(draft.back, id => still_stands(seen, now, id, :back)),
  }
}

fn only_if<T: Copy>(pick: T?, holds: fn(T) -> Bool) -> T? {
  if holds(try pick) { pick } else { none }
}
