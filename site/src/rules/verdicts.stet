// What the coin in the hand would add to the collection.
import ./chains { Chains, are_linked }
import ./coins { Coin }
import ./dies { DieId, Pick, Side }

// Where a new pairing falls. A die that has no coin isn't in any chain yet.
pub type Reach = inside_chain | extends_chain | starts_chain

pub type Verdict = duplicate | new_pairing(Reach) | bridge

pub fn judge(owned: [Coin], front: Pick, back: Pick) -> Verdict {
  spec owns_front = any coin in owned { front == :known(coin.front.die) }
  spec owns_back = any coin in owned { back == :known(coin.back.die) }
  spec owns_pair = any coin in owned {
    front == :known(coin.front.die) and back == :known(coin.back.die)
  }

  spec are_apart = front is :known(a) and back is :known(b) and not are_linked(owned, a, b)
  claim (result == :duplicate) == owns_pair
  claim (result == :bridge) == (owns_front and owns_back and are_apart)
  claim (result == :new_pairing(:extends_chain)) == (owns_front != owns_back)
  claim (result == :new_pairing(:starts_chain)) == (not owns_front and not owns_back)

  judge_in(owned, Chains(owned), front, back)
}

// For judging many pairs, since finding the chains is the slow part.
pub fn judge_in(owned: [Coin], found: Chains, front: Pick, back: Pick) -> Verdict {
  match (chained_die(owned, front, :front), chained_die(owned, back, :back)) {
    (some(front_die), some(back_die)) => judge_chained(owned, found, front_die, back_die)
    (none, none) => :new_pairing(:starts_chain)
    else => :new_pairing(:extends_chain)
  }
}

// The picked die, if any coin was struck from it.
fn chained_die(owned: [Coin], pick: Pick, side: Side) -> DieId? {
  :known(id) = pick else return none
  if owned.any(coin => coin.die(side) == id) { id } else { none }
}

fn judge_chained(owned: [Coin], found: Chains, front: DieId, back: DieId) -> Verdict {
  if not found.links(front, back) { return :bridge }
  if owned.any(coin => coin.joins(front, back)) { :duplicate } else { :new_pairing(:inside_chain) }
}

// Nobody pays extra for a false bridge: if a finger can follow the lines from one die to the other,
// by any route, the coin isn't called one.
pub proof fn no_false_bridge(owned: [Coin], route: [DieId]) {
  require not route.is_empty()
  require every at in 1..route.size {
    any coin in owned { coin.is_from(route[at - 1]) and coin.is_from(route[at]) }
  }

  claim Chains(owned).links(route[0], route[route.size - 1])
  claim judge(owned, :known(route[0]), :known(route[route.size - 1])) != :bridge

  if route.size > 1 { no_false_bridge(owned, route[..route.size - 1]) }
}
