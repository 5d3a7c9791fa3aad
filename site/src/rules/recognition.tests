import ./dies { Side, Telltale }
import ./sample { sample_collection }

test "a merged coin is recognized unless a die is renamed that it began on, or is on now" {
  var seen = sample_collection()
  (first, second) = (copy seen.coins[0], copy seen.coins[1])
  for side in Side.all { seen.merge(first.die(side), second.die(side)) }

  for id, _ in seen.dies {
    var now = copy seen
    now.rename(id, Telltale { name: "Squint" })
    expect recognizes_coin(seen, now, first.number) == not (first.is_from(id) or second.is_from(id))
  }
}
