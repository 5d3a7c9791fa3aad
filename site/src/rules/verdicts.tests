import ./builders { fresh }
import ./coins { Face }

type Front = Int where 1 <= it <= 5
type Back = Int where 11 <= it <= 15

fn struck(pairs: [(Front, Back)]) -> List<Coin> {
  pairs.map(((front, back)) => Coin {
    number: 0,
    front: Face { die: DieId(front) },
    back: Face { die: DieId(back) },
  })
}

fn known(id: Int) -> Pick { :known(DieId(id)) }

test "each verdict, on a zigzag chain and a lone pair" {
  owned = struck([(1, 11), (2, 11), (2, 12), (3, 13)])
  expect judge(owned, known(2), known(11)) == :duplicate
  expect judge(owned, known(1), known(12)) == :new_pairing(:inside_chain)
  expect judge(owned, known(1), known(13)) == :bridge
  expect judge(owned, fresh("New"), known(13)) == :new_pairing(:extends_chain)
  expect judge(owned, known(1), known(15)) == :new_pairing(:extends_chain)
  expect judge([], fresh("New"), fresh("New")) == :new_pairing(:starts_chain)
}

// Counts the chains by flooding each in turn.
fn count_chains(pairs: [(Front, Back)]) -> Int {
  var seen = Set<Int>(), count = 0
  for (start, _) in pairs {
    if not seen.add(start) { continue }
    count += 1
    for _ in pairs {
      for (front, back) in pairs {
        if seen.has(front) { _ = seen.add(back) }
        if seen.has(back) { _ = seen.add(front) }
      }
    }
  }

  count
}

test "a bridge is just a coin that would leave fewer chains" (pairs: List<(Front, Back)>) {
  (front, back) = (each(1..=5), each(11..=15))
  is_bridge = judge(struck(pairs), known(front), known(back)) == :bridge
  expect is_bridge == (count_chains(pairs + [(front, back)]) < count_chains(pairs))
}
