import ./builders { fresh }

// The numbers that these dies get in `two_coins`, and have in `first_release_text`.
const crown = DieId(1)
const cross = DieId(2)
const curl = DieId(3)
const unknown_die = DieId(9)

fn pairs(collection: Collection) -> List<(DieId, DieId)> {
  collection.coins.map(coin => (coin.front.die, coin.back.die))
}

fn two_coins() -> Collection {
  var collection = Collection("Test pennies")
  _ = collection.keep(fresh("Crown"), fresh("Cross"))
  _ = collection.keep(fresh("Curl"), :known(cross))
  collection
}

test "keeping a coin adds it, with its fresh dies" {
  collection = two_coins()
  expect pairs(collection) == [(crown, cross), (curl, cross)]
  expect collection.dies.values().map(die => die.side) == [:front, :back, :front]
}

test "a coin with two fronts or two backs is refused, and leaves no die behind" {
  var collection = two_coins()
  expect collection.keep(fresh("Eye"), :known(curl)) fails Refusal.no_such_die
  expect collection.keep(:known(cross), :known(cross)) fails Refusal.no_such_die
  expect collection == two_coins()
}

test "a fresh die is refused if another of its side has its name" {
  var collection = two_coins()
  expect collection.keep(fresh("CURL"), fresh("Halo")) fails Refusal.name_taken
  expect collection.keep(fresh("Eye"), fresh("Cross")) fails Refusal.name_taken
  expect collection == two_coins()
}

test "a die can't be renamed after another of its side, even a merged one" {
  var collection = two_coins()
  if each(true, false) { collection.merge(curl, crown) }
  expect collection.rename(crown, Telltale { name: "CURL" }) fails Refusal.name_taken
  expect collection.rename(crown, Telltale { name: "CROWN" }) succeeds
  expect collection.rename(crown, Telltale { name: "Cross" }) succeeds
}

test "a die can be removed only once its coins have gone" {
  var collection = two_coins()
  expect collection.remove_die(curl) fails Refusal.die_in_use
  collection.remove_coin(2)
  collection.remove_die(curl)
  expect collection.dies.keys() == [crown, cross]
  expect collection.keep(:known(crown), :known(cross)).number == 3
}

test "saved text reads back, unless a coin in it has two fronts" {
  text = json.encode(two_coins())
  expect json.try_decode<Collection>(text) == two_coins()
  expect json.try_decode<Collection>(text.replace(`"side":"back"`, `"side":"front"`)) is none
}

test "a merge moves the coins, even onto a pair that's already owned" {
  var collection = two_coins()
  collection.merge(curl, crown)
  expect pairs(collection) == [(crown, cross), (crown, cross)]
  expect collection.keep(:known(curl), :known(cross)) fails Refusal.no_such_die
  collection.unmerge(curl)
  expect collection == two_coins()
}

test "a die can't be merged with itself, or with one from the other side" {
  var collection = two_coins()
  expect collection.merge(crown, crown) fails Refusal.not_mergeable
  expect collection.merge(crown, cross) fails Refusal.not_mergeable
}

test "a coin that was kept after a merge stays put when that's undone" {
  var collection = two_coins()
  collection.merge(curl, crown)
  _ = collection.keep(:known(crown), :known(cross))
  collection.unmerge(curl)
  expect pairs(collection) == [(crown, cross), (curl, cross), (crown, cross)]
}

test "a merge of a merge comes apart in either order" {
  var collection = two_coins()
  eye = collection.keep(fresh("Eye"), :known(cross)).front.die
  before = copy collection
  collection.merge(eye, curl)
  collection.merge(curl, crown)
  (first, second) = each((curl, eye), (eye, curl))
  collection.unmerge(first)
  halfway = if first == curl { [crown, curl, curl] } else { [crown, crown, eye] }
  expect collection.coins.map(coin => coin.front.die) == halfway
  collection.unmerge(second)
  expect collection == before
}

test "a die that holds a merged one can't be removed, even with no coins" {
  var collection = two_coins()
  collection.merge(curl, crown)
  collection.remove_coin(1)
  collection.remove_coin(2)
  expect collection.remove_die(crown) fails Refusal.die_in_use
}

test "a coin is only corrected to a die on that side of the diagram, or else not even noted" {
  var collection = two_coins()
  collection.merge(curl, crown)
  before = copy collection
  correction = each(
    Correction { note: "Bent", front: cross },
    Correction { note: "Bent", front: curl },
    Correction { note: "Bent", front: unknown_die },
    Correction { note: "Bent", front: crown, back: crown },
  )
  expect collection.correct(1, correction) fails Refusal.no_such_die
  expect collection.correct(3, Correction { note: "Bent" }) fails Refusal.no_such_coin
  expect collection == before
}

test "undoing a merge takes a coin back, unless that side has been given another die" {
  var collection = two_coins()
  third = collection.keep(fresh("Eye"), fresh("Halo"))
  (eye, halo) = (third.front.die, third.back.die)
  collection.merge(curl, crown)
  (front, ends_on) = each<(DieId?, DieId)>((none, curl), (crown, curl), (eye, eye))
  collection.correct(2, Correction { note: "", front, back: halo })
  collection.unmerge(curl)
  expect pairs(collection) == [(crown, cross), (ends_on, halo), (eye, halo)]
}

// This is how the first release saved Eye merged into Curl, and then Curl into Crown.
const first_release_text = [
  `{"series":"Test pennies","dies":[`,
  `[1,{"side":"front","telltale":{"name":"Crown","flaw":"crack","spot":"top"}}],`,
  `[2,{"side":"back","telltale":{"name":"Cross","flaw":"crack","spot":"top"}}],`,
  `[3,{"side":"front","telltale":{"name":"Curl","flaw":"crack","spot":"top"},"merged_into":1}],`,
  `[4,{"side":"front","telltale":{"name":"Eye","flaw":"crack","spot":"top"},"merged_into":3}]],`,
  `"coins":[`,
  `{"number":1,"front":{"die":1,"earlier":[]},"back":{"die":2,"earlier":[]},"note":""},`,
  `{"number":2,"front":{"die":1,"earlier":[3]},"back":{"die":2,"earlier":[]},"note":""},`,
  `{"number":3,"front":{"die":1,"earlier":[4,3]},"back":{"die":2,"earlier":[]},"note":"£85"}],`,
  `"next_coin":4,"next_die":5}`,
].join("")

test "what the first release saved still opens, and its merges come apart" {
  var collection = json.decode<Collection>(first_release_text)
  expect pairs(collection) == [(crown, cross), (crown, cross), (crown, cross)]
  expect collection.coins.map(coin => coin.caption()) == ["No. 1", "No. 2", "No. 3 (£85)"]
  collection.unmerge(curl)
  expect pairs(collection) == [(crown, cross), (curl, cross), (curl, cross)]
}

test "saved text that has a name twice still opens" {
  collection = json.decode<Collection>(first_release_text.replace("Curl", "Crown"))
  expect collection.name(curl) == "Crown" and collection.name(crown) == "Crown"
}

fn opens_with(sound: Str, damaged: Str) -> Bool {
  json.try_decode<Collection>(first_release_text.replace(sound, damaged)) is not none
}

test "saved text is refused if a coin has no die, or a number could be given out twice" {
  expect not opens_with(`"die":2`, `"die":9`)
  expect not opens_with(`"die":1,"earlier":[3]`, `"die":3,"earlier":[]`)
  expect not opens_with(`"number":2`, `"number":1`)
  expect not opens_with(`"next_coin":4`, `"next_coin":3`)
  expect not opens_with(`"next_die":5`, `"next_die":4`)
}

test "saved text is refused if a coin's merges aren't those of its dies" {
  history = each("[4]", "[3,4]", "[4,4,3]", "[4,3,3]")
  expect not opens_with(`"earlier":[4,3]`, "\"earlier\":{history}")
}

test "saved text is refused if a die's merge isn't that of its coins" {
  expect not opens_with(`"merged_into":3`, `"merged_into":1`)
}

// Fronts 1, 2 and so on are merged into these dies. Die 8 is a back, and there are no coins.
fn opens_with_merges(targets: [Str]) -> Bool {
  var saved_dies = `[8,{"side":"back","telltale":{"name":"Cross"}}]`
  for at, target in targets {
    saved_dies += `,[ID,{"side":"front","telltale":{"name":"Die ID"},"merged_into":TARGET}]`
      .replace("ID", "{at + 1}")
      .replace("TARGET", target)
  }

  text = `{"series":"Test","dies":[DIES],"coins":[],"next_coin":1,"next_die":10}`
  json.try_decode<Collection>(text.replace("DIES", saved_dies)) is not none
}

test "saved text opens only if each merged die leads to a standing one of its side" {
  expect opens_with_merges(["2", "3", "4", "5", "6", "7", "null"])
  expect opens_with_merges(["null", "1", "1", "3"])
  expect not opens_with_merges(["2", "1"])
  expect not opens_with_merges(["1"])
  expect not opens_with_merges(["null", "3", "4", "5", "3"])
  expect not opens_with_merges(["8"])
  expect not opens_with_merges(["2", "9"])
}

test "any backup that opens has numbers for more coins and dies" {
  spare = each(0, 1, 100)
  counter = each(`"next_coin":4`, `"next_die":5`)
  number = each(1_000_000, Int.max_value()) - spare
  found = read_backup(first_release_text.replace(counter, "{counter.cut(':').0}:{number}"))
  expect number > 1_000_000 or found is not none

  var collection = found else return
  for at in 0..=spare {
    expect collection.keep(fresh("Die {at}"), :known(cross)) succeeds
  }
}

test "the last numbers are given out, and a coin that needs more leaves nothing behind" {
  last = Int.max_value() - 1
  before = Collection { ..two_coins(), next_coin: last, next_die: last }
  var collection = copy before
  expect collection.keep(fresh("Eye"), fresh("Halo")) fails Refusal.no_die_number
  expect collection == before
  expect collection.keep(:known(crown), fresh("Halo")).number == last
  expect collection.keep(:known(crown), :known(cross)) fails Refusal.no_coin_number
}
