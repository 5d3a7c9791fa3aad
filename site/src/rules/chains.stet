// A chain is a group of dies that coins join together, directly or through other dies.
import ./coins { Coin }
import ./dies { DieId }

// Two dies are linked if they were before the last coin, or if that coin joins what they reach.
pub spec fn are_linked(owned: [Coin], a: DieId, b: DieId) -> Bool {
  last = owned.last() else return a == b
  (rest, front, back) = (owned[..owned.size - 1], last.front.die, last.back.die)
  are_linked(rest, a, b)
    or (are_linked(rest, a, front) and are_linked(rest, back, b))
    or (are_linked(rest, a, back) and are_linked(rest, front, b))
}

// The dies of a chain share a leader. A die that isn't listed leads itself.
pub type Chains { leaders: Map<DieId, DieId> }

pub fn Chains.leader(self, die: DieId) -> DieId { @leaders.get(die) else die }

pub fn Chains.links(self, a: DieId, b: DieId) -> Bool { @leader(a) == @leader(b) }

pub fn Chains.new(owned: [Coin]) -> Chains {
  claim every a: DieId {
    every b: DieId { result.links(a, b) == are_linked(owned, a, b) }
  }

  claim every coin in owned { result.links(coin.front.die, coin.back.die) }

  var found = Chains { leaders: Map() }
  for at, coin in owned {
    invariant every done in owned[..at] { found.links(done.front.die, done.back.die) }
    invariant every a: DieId {
      every b: DieId { found.links(a, b) == are_linked(owned[..at], a, b) }
    }

    found.join(coin.front.die, coin.back.die)
  }

  found
}

fn Chains.join(edit self, a: DieId, b: DieId) {
  claim every die: DieId {
    @leader(die) == (old self).leader(if (old self).links(die, b) { a } else { die })
  }

  (winner, loser) = (@leader(a), @leader(b))
  if not @leaders.has(loser) { @leaders[loser] = loser }
  for _, edit leader in @leaders {
    if leader == loser { leader = winner }
  }
}
