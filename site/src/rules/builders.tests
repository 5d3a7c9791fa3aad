// These build collections, for the tests of the rules and of the page.
import ./coins { Correction }
import ./collection { Collection }
import ./dies { DieId, Name, Pick, Telltale }
import ./sample { sample_collection }

pub fn fresh(name: Str) -> Pick {
  telltale = Telltale { name: Name.of(name) else panic("that name doesn't fit") }
  :fresh(telltale, is_name_offered: false)
}

pub fn id_of(owned: Collection, name: Str) -> DieId {
  owned.dies.keys().first_where(id => owned.name(id) == name) else panic("no die has that name")
}

pub fn sample_id(name: Str) -> DieId { id_of(sample_collection(), name) }

pub type Label = Int where 1 <= it <= 7

// Fronts and backs are labeled separately, so (1, 1) is a coin from two dies.
pub fn collect(pairs: [(Label, Label)]) -> Collection {
  var made = Collection("Test"), fronts = Map<Int, Pick>(), backs = Map<Int, Pick>()
  for at, (front, back) in pairs {
    new_die = fresh("Die {at}")
    coin = made.keep(fronts.get(front) else new_die, backs.get(back) else new_die)
    fronts[front] = :known(coin.front.die)
    backs[back] = :known(coin.back.die)
  }

  made
}

// The sample, with another Cracked crown + Broken arm for each note. They're numbered from 13.
pub fn sample_with_duplicates(notes: [Text]) -> Collection {
  var owned = sample_collection()
  first = copy owned.coins[0]
  for note in notes {
    kept = owned.keep(:known(first.front.die), :known(first.back.die))
    owned.correct(kept.number, Correction { note })
  }

  owned
}
