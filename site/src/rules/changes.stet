// Everything that the page can do to the collection.
import ./coins { Coin, is_same_coin }
import ./collection { Collection }
import ./dies { DieId, Pick, Telltale, adds_no_namesakes }
import ./verdicts { judge }

pub type Change =
  | keep(front: Pick, back: Pick)
  | rename(DieId, Telltale)
  | merge(gone: DieId, kept: DieId)
  | unmerge(DieId)
  | remove_die(DieId)
  | write_note(number: Int, note: Text)
  | remove_coin(number: Int)
  | replace(Collection)

// Makes the change, and returns a sentence that says what it did.
pub fn apply(edit owned: Collection, change: Change) -> Text {
  claim if fails { identical(owned, old owned) }

  // Nothing that's done to a die can cost a coin.
  claim if change is :rename(_, _) | :merge(_, _) | :unmerge(_) | :remove_die(_) {
    owned.coins.size == old owned.coins.size
      and (every at, coin in old owned.coins { is_same_coin(owned.coins[at], coin) })
  }

  // Nor can keeping another coin, or writing a note.
  claim if change is :keep(_, _) | :write_note(_, _) {
    every at, coin in old owned.coins {
      is_same_coin(Coin { ..owned.coins[at], note: coin.note }, coin)
    }
  }

  // Only a backup can bring in two dies of one side with the same name.
  claim change is :replace(_) or adds_no_namesakes(old owned.dies, owned.dies)

  match change {
    :keep(front, back) => {
      is_bridge = judge(owned.coins, front, back) == :bridge
      coin = owned.keep(front, back)
      "Kept coin No. {coin.number}{if is_bridge { ", joining two chains" } else { "" }}."
    }
    :rename(id, telltale) => {
      owned.rename(id, telltale)
      "Saved {telltale.name}."
    }
    :merge(gone, kept) => {
      owned.merge(gone, kept)
      "Merged {owned.name(gone)} into {owned.name(kept)}."
    }
    :unmerge(id) => {
      owned.unmerge(id)
      "Made {owned.name(id)} its own die again."
    }
    :remove_die(id) => "Removed {owned.remove_die(id).telltale.name}."
    :write_note(number, note) => {
      owned.write_note(number, note)
      "Saved the note on coin No. {number}."
    }
    :remove_coin(number) => {
      owned.remove_coin(number)
      "Removed coin No. {number}."
    }
    :replace(other) => {
      owned = other
      "Opened {other.series}."
    }
  }
}
