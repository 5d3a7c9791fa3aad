import ./collection { Collection }
import ./dies { Name, Pick, Telltale }

pub type Label = Int where 1 <= it <= 7

// Fronts and backs are labeled separately, so (1, 1) is a coin from two dies.
pub fn collect(pairs: [(Label, Label)]) -> Collection {
  var made = Collection("Test"), fronts = Map<Int, Pick>(), backs = Map<Int, Pick>()
  for at, (front, back) in pairs {
    fresh = Pick.fresh(Telltale { name: Name.of("Die {at}") else panic("that name is short") })
    coin = made.keep(fronts.get(front) else fresh, backs.get(back) else fresh)
    fronts[front] = :known(coin.front.die)
    backs[back] = :known(coin.back.die)
  }

  made
}
