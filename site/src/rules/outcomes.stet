// What each change does, and all that it leaves alone. These are written apart from the code that
// makes the changes, which is proved to agree with them.
import ./coins { Coin }
import ./collection { Collection }
import ./dies { Die, DieId, Telltale }

pub spec fn may_rename(owned: Collection, id: DieId, telltale: Telltale) -> Bool {
  die = owned.dies.get(id) else return false
  every other, rival in owned.dies { other == id or not rival.is_called(telltale.name, die.side) }
}

pub spec fn renames(before: Collection, after: Collection, id: DieId, telltale: Telltale) -> Bool {
  die = before.dies.get(id) else return false
  after.dies.get(id) == Die { ..die, telltale }
    and spares_other_dies(before, after, id)
    and after.coins == before.coins
}

pub spec fn may_remove_die(owned: Collection, id: DieId) -> Bool {
  owned.dies.has(id)
    and (every _, die in owned.dies { die.merged_into != id })
    and (every coin in owned.coins { coin.front.original() != id and coin.back.original() != id })
}

pub spec fn removes_die(before: Collection, after: Collection, id: DieId) -> Bool {
  not after.dies.has(id) and spares_other_dies(before, after, id) and after.coins == before.coins
}

pub spec fn has_coin(owned: Collection, number: Int) -> Bool {
  any coin in owned.coins { coin.number == number }
}

pub spec fn writes_note(before: Collection, after: Collection, number: Int, note: Str) -> Bool {
  identical(after.dies, before.dies)
    and after.coins.size == before.coins.size
    and (every at, coin in before.coins {
      Coin { ..after.coins[at], note: coin.note } == coin
        and (if coin.number == number {
          after.coins[at].note == note
        } else {
          after.coins[at] == coin
        })
    })
}

pub spec fn removes_coin(before: Collection, after: Collection, number: Int) -> Bool {
  identical(after.dies, before.dies)
    and (any at, coin in before.coins {
      coin.number == number and after.coins == before.coins[..at] + before.coins[at + 1..]
    })
}

spec fn spares_other_dies(before: Collection, after: Collection, id: DieId) -> Bool {
  every other: DieId {
    other == id or after.dies.get(other) == before.dies.get(other)
  }
}
