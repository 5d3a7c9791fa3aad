// Everything that the page can do to the collection.
import ./coins { Correction, is_same_coin }
import ./collection { Collection, Refusal }
import ./dies { DieId, Pick, Side, Telltale, adds_no_namesakes }
import ./outcomes
import ./recognition { is_unmoved, recognizes_coin, recognizes_die, recognizes_pick }
import ./verdicts { judge }

pub type Change =
  | keep(front: Pick, back: Pick)
  | rename(DieId, Telltale)
  | merge(gone: DieId, kept: DieId)
  | unmerge(DieId)
  | remove_die(DieId)
  | correct(number: Int, correction: Correction)
  | remove_coin(number: Int)
  | replace(Collection)

spec fn is_allowed(owned: Collection, change: Change) -> Bool {
  match change {
    :keep(front, back) => outcomes.may_keep(owned, front, back)
    :rename(id, telltale) => outcomes.may_rename(owned, id, telltale)
    :merge(gone, kept) => outcomes.may_merge(owned, gone, kept)
    :unmerge(id) => outcomes.may_unmerge(owned, id)
    :remove_die(id) => outcomes.may_remove_die(owned, id)
    :correct(number, correction) => outcomes.may_correct(owned, number, correction)
    :remove_coin(number) => outcomes.has_coin(owned, number)
    :replace(_) => true
  }
}

spec fn is_made(before: Collection, after: Collection, change: Change) -> Bool {
  match change {
    :keep(front, back) => outcomes.keeps(before, after, front, back)
    :rename(id, telltale) => outcomes.renames(before, after, id, telltale)
    :merge(gone, kept) => outcomes.merges(before, after, gone, kept)
    :unmerge(id) => outcomes.unmerges(before, after, id)
    :remove_die(id) => outcomes.removes_die(before, after, id)
    :correct(number, correction) => outcomes.corrects(before, after, number, correction)
    :remove_coin(number) => outcomes.removes_coin(before, after, number)
    :replace(other) => identical(after, other)
  }
}

// Makes the change, and returns a sentence that says what it did.
pub fn apply(edit owned: Collection, change: Change) -> Text {
  // A change does just what it names, or else is refused for a reason and does nothing.
  claim succeeds == is_allowed(old owned, change)
  claim if succeeds { is_made(old owned, owned, change) }
  claim if fails { identical(owned, old owned) }
  claim change is :replace(_)
    or (owned.series == old owned.series and owned.next_coin >= old owned.next_coin)

  // Nothing that's done to a die can cost a coin.
  claim if change is :rename(_, _) | :merge(_, _) | :unmerge(_) | :remove_die(_) {
    owned.coins.size == old owned.coins.size
      and (every at, coin in old owned.coins { is_same_coin(owned.coins[at], coin) })
  }

  // Only a backup can bring in two dies of one side with the same name.
  claim change is :replace(_) or adds_no_namesakes(old owned.dies, owned.dies)

  match change {
    :keep(front, back) => {
      is_bridge = judge(owned.coins, front, back) == :bridge
      coin = owned.keep(front, back)
      "Kept coin No. {coin.number}{if is_bridge { ", joining two chains" } else { "" }}."
    }
    :rename(id, telltale) => {
      owned.rename(id, telltale)
      "Saved {telltale.name}."
    }
    :merge(gone, kept) => {
      owned.merge(gone, kept)
      "Merged {owned.name(gone)} into {owned.name(kept)}."
    }
    :unmerge(id) => {
      owned.unmerge(id)
      "Made {owned.name(id)} its own die again."
    }
    :remove_die(id) => "Removed {owned.remove_die(id).telltale.name}."
    :correct(number, correction) => {
      coin = owned.correct(number, correction)
      if correction.front is none and correction.back is none {
        return "Saved the note on coin No. {number}."
      }

      "Saved coin No. {number} as {owned.name(coin.front.die)} + {owned.name(coin.back.die)}."
    }
    :remove_coin(number) => {
      owned.remove_coin(number)
      "Removed coin No. {number}."
    }
    :replace(other) => {
      owned = other
      "Opened {other.series}."
    }
  }
}

// The person chose the change while looking at `seen`, and another tab may have saved since.
pub fn apply_as_seen(edit owned: Collection, seen: Collection, change: Change) -> Text {
  claim succeeds == (means_the_same(seen, old owned, change) and is_allowed(old owned, change))
  claim if succeeds { is_made(old owned, owned, change) }
  claim if fails { identical(owned, old owned) }
  claim change is :replace(_) or adds_no_namesakes(old owned.dies, owned.dies)

  // No change crashes, whatever collection was saved.
  claim never panics

  // If no other tab has saved, nothing more is refused.
  claim if identical(seen, old owned) { succeeds == is_allowed(old owned, change) }

  // No note is written over, or removed with its coin, unless it's the one that was seen.
  claim if succeeds and change is :correct(number, _) | :remove_coin(number) {
    any coin in old owned.coins {
      coin.number == number and (any was in seen.coins { is_same_coin(was, coin) })
    }
  }

  // Its dies have to be as they were seen, too.
  claim if succeeds and change is :correct(number, _) | :remove_coin(number) {
    recognizes_coin(seen, old owned, number)
  }

  // Nor is a coin removed if a merge has moved it since.
  claim if succeeds and change is :remove_coin(number) {
    any coin in old owned.coins { coin.number == number and seen.coins.has(coin) }
  }

  // A corrected coin keeps its number and its place, and no other coin or die is altered.
  claim if change is :correct(number, _) {
    identical(owned.dies, old owned.dies)
      and owned.coins.size == old owned.coins.size
      and (every at, coin in old owned.coins {
        owned.coins[at].number == coin.number and (coin.number == number or owned.coins[at] == coin)
      })
  }

  // Nor is it given a die whose name or mark has changed since it was seen.
  claim if succeeds and change is :correct(_, correction) {
    every side: Side {
      if correction.pick(side) is some(id) {
        seen.dies.has(id) and owned.dies.get(id)?.telltale == seen.dies[id].telltale
      }
    }
  }

  if not means_the_same(seen, owned, change) { fail Refusal.changed_elsewhere }
  apply(edit owned, change)
}

fn means_the_same(seen: Collection, now: Collection, change: Change) -> Bool {
  match change {
    :keep(front, back) => recognizes_pick(seen, now, front) and recognizes_pick(seen, now, back)
    :merge(gone, kept) => recognizes_die(seen, now, gone) and recognizes_die(seen, now, kept)
    :rename(id, _) | :unmerge(id) | :remove_die(id) => recognizes_die(seen, now, id)
    :correct(number, correction) => recognizes_coin(seen, now, number)
      and (if correction.front is some(id) { recognizes_die(seen, now, id) } else { true })
      and (if correction.back is some(id) { recognizes_die(seen, now, id) } else { true })
    :remove_coin(number) => recognizes_coin(seen, now, number) and is_unmoved(seen, now, number)
    :replace(_) => seen == now
  }
}
