import ./dies { Name }

const crown = DieId(1)
const cross = DieId(2)
const curl = DieId(3)

fn fresh(name: Name) -> Pick { :fresh(Telltale { name }) }

fn pairs(collection: Collection) -> List<(DieId, DieId)> {
  collection.coins.map(coin => (coin.front.die, coin.back.die))
}

fn two_coins() -> Collection {
  var collection = Collection("Test pennies")
  _ = collection.keep(fresh("Crown"), fresh("Cross"))
  _ = collection.keep(fresh("Curl"), :known(cross))
  collection
}

test "keeping a coin adds it, with its fresh dies" {
  collection = two_coins()
  expect pairs(collection) == [(crown, cross), (curl, cross)]
  expect collection.dies.values().map(die => die.side) == [:front, :back, :front]
}

test "a coin with two fronts or two backs is refused, and leaves no die behind" {
  var collection = two_coins()
  expect collection.keep(fresh("Eye"), :known(curl)) fails Refusal.no_such_die
  expect collection.keep(:known(cross), :known(cross)) fails Refusal.no_such_die
  expect collection == two_coins()
}

test "a die can be removed only once its coins have gone" {
  var collection = two_coins()
  expect collection.remove_die(curl) fails Refusal.die_in_use
  collection.remove_coin(2)
  collection.remove_die(curl)
  expect collection.dies.keys() == [crown, cross]
  expect collection.keep(:known(crown), :known(cross)).number == 3
}

test "saved text reads back, unless a coin in it has two fronts" {
  text = json.encode(two_coins())
  expect json.try_decode<Collection>(text) == two_coins()
  expect json.try_decode<Collection>(text.replace(`"side":"back"`, `"side":"front"`)) is none
}
