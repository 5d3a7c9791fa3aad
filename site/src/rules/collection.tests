import ./dies { Name }

const crown = DieId(1)
const cross = DieId(2)
const curl = DieId(3)

fn fresh(name: Name) -> Pick { :fresh(Telltale { name }) }

fn pairs(collection: Collection) -> List<(DieId, DieId)> {
  collection.coins.map(coin => (coin.front.die, coin.back.die))
}

fn two_coins() -> Collection {
  var collection = Collection("Test pennies")
  _ = collection.keep(fresh("Crown"), fresh("Cross"))
  _ = collection.keep(fresh("Curl"), :known(cross))
  collection
}

test "keeping a coin adds it, with its fresh dies" {
  collection = two_coins()
  expect pairs(collection) == [(crown, cross), (curl, cross)]
  expect collection.dies.values().map(die => die.side) == [:front, :back, :front]
}

test "a coin with two fronts or two backs is refused, and leaves no die behind" {
  var collection = two_coins()
  expect collection.keep(fresh("Eye"), :known(curl)) fails Refusal.no_such_die
  expect collection.keep(:known(cross), :known(cross)) fails Refusal.no_such_die
  expect collection == two_coins()
}

test "a die can be removed only once its coins have gone" {
  var collection = two_coins()
  expect collection.remove_die(curl) fails Refusal.die_in_use
  collection.remove_coin(2)
  collection.remove_die(curl)
  expect collection.dies.keys() == [crown, cross]
  expect collection.keep(:known(crown), :known(cross)).number == 3
}

test "saved text reads back, unless a coin in it has two fronts" {
  text = json.encode(two_coins())
  expect json.try_decode<Collection>(text) == two_coins()
  expect json.try_decode<Collection>(text.replace(`"side":"back"`, `"side":"front"`)) is none
}

test "a merge moves the coins, even onto a pair that's already owned" {
  var collection = two_coins()
  collection.merge(curl, crown)
  expect pairs(collection) == [(crown, cross), (crown, cross)]
  expect collection.keep(:known(curl), :known(cross)) fails Refusal.no_such_die
  collection.unmerge(curl)
  expect collection == two_coins()
}

test "a die can't be merged with itself, or with one from the other side" {
  var collection = two_coins()
  expect collection.merge(crown, crown) fails Refusal.not_mergeable
  expect collection.merge(crown, cross) fails Refusal.not_mergeable
}

test "a coin that was kept after a merge stays put when that's undone" {
  var collection = two_coins()
  collection.merge(curl, crown)
  _ = collection.keep(:known(crown), :known(cross))
  collection.unmerge(curl)
  expect pairs(collection) == [(crown, cross), (curl, cross), (crown, cross)]
}

test "a merge of a merge comes apart in either order" {
  var collection = two_coins()
  eye = collection.keep(fresh("Eye"), :known(cross)).front.die
  before = copy collection
  collection.merge(eye, curl)
  collection.merge(curl, crown)
  (first, second) = each((curl, eye), (eye, curl))
  collection.unmerge(first)
  halfway = if first == curl { [crown, curl, curl] } else { [crown, crown, eye] }
  expect collection.coins.map(coin => coin.front.die) == halfway
  collection.unmerge(second)
  expect collection == before
}

test "a die that holds a merged one can't be removed, even with no coins" {
  var collection = two_coins()
  collection.merge(curl, crown)
  collection.remove_coin(1)
  collection.remove_coin(2)
  expect collection.remove_die(crown) fails Refusal.die_in_use
}
