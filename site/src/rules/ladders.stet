// Each chain is arranged as a ladder, with its fronts down one rail and its backs down the other.
import ./chains { Chains }
import ./coins { Coin }
import ./collection { Collection }
import ./dies { DieId, Pick, Side }

// Heights are counted in steps. A marker and its name take up this many.
pub const marker_steps = 4

// `top` is counted from the top of the ladder.
pub data Seat { pick: Pick, side: Side, top: Int }

// The ladder with no letter holds the dies that have no coin.
pub data Ladder { letter: Text?, seats: List<Seat> = [], coin_count: Int = 0 }

pub fn Ladder.title(self) -> Text {
  if @letter is some(letter) { "Chain {letter}" } else { "No coin yet" }
}

pub fn Ladder.has(self, pick: Pick) -> Bool { @seats.any(seat => seat.pick == pick) }

pub fn Ladder.height(self) -> Int { max(@rail_end(:front), @rail_end(:back)) }

fn Ladder.rail_end(self, side: Side) -> Int {
  lowest = @seats.last_where(seat => seat.side == side) else return 0
  lowest.top + marker_steps
}

pub fn Ladder.append(edit self, pick: Pick, side: Side) {
  @seats.push(Seat { pick, side, top: @rail_end(side) })
}

// The chains come in the order of their oldest coins. The ladder with no letter is always last.
pub fn arrange(owned: Collection) -> List<Ladder> {
  found = Chains(owned.coins)
  var by_leader = Map<DieId, List<Coin>>()
  for coin in owned.coins {
    by_leader.get_or_insert(found.leader(coin.front.die), []).push(coin)
  }

  var arranged = List<Ladder>()
  for _, chain in by_leader {
    arranged.push(arrange_chain(chain, letter_at(arranged.size)))
  }

  arranged + [arrange_loose_dies(owned)]
}

fn letter_at(index: Int) -> Text {
  last = "{Char(u8('A' + index % 26))}"
  if index < 26 { last } else { letter_at(index / 26 - 1) + last }
}

fn arrange_loose_dies(owned: Collection) -> Ladder {
  var loose = Ladder { letter: none }
  for id, die in owned.dies {
    if die.merged_into is none and not owned.coins.any(coin => coin.is_from(id)) {
      loose.append(:known(id), die.side)
    }
  }

  loose
}

// The longer rail is packed tight, and each die of the other sits level with its partners.
fn arrange_chain(chain: [Coin], letter: Str) -> Ladder {
  partners = find_partners(chain)
  fronts = Set.of(chain.map(coin => coin.front.die))
  (long_side, short_side) = if fronts.size * 2 >= partners.size {
    (Side.front, Side.back)
  } else {
    (Side.back, Side.front)
  }

  // A walk from anywhere finishes at one end of the chain, and a walk from there untangles it.
  far_end = walk(partners, chain[0].front.die).last() else panic("a walk includes its start")
  order = walk(partners, far_end).reversed()
  long_rail = order.filter(id => fronts.has(id) == (long_side == :front))
  short_rail = order.filter(id => fronts.has(id) == (short_side == :front))

  var ladder = Ladder { letter, coin_count: chain.size }, tops = Map<DieId, Int>()
  for id in long_rail {
    tops[id] = ladder.rail_end(long_side)
    ladder.append(:known(id), long_side)
  }

  wanted = short_rail.map(id => partners[id].sum(partner => tops[partner]) / partners[id].size)
  for at, top in spread(wanted, ladder.height()) {
    ladder.seats.push(Seat { pick: :known(short_rail[at]), side: short_side, top })
  }

  ladder
}

type Partners = Map<DieId, List<DieId>>

fn find_partners(chain: [Coin]) -> Partners {
  var partners: Partners = Map()
  for (front, back) in Set.of(chain.map(coin => (coin.front.die, coin.back.die))) {
    partners.get_or_insert(front, []).push(back)
    partners.get_or_insert(back, []).push(front)
  }

  partners
}

// Visits the dies breadth first. Dead ends go first, so that the way on doesn't cross their lines.
fn walk(partners: Partners, start: DieId) -> List<DieId> {
  var order: List<DieId> = [start], seen = Set.of([start]), at = 0
  while at < order.size {
    for next in partners[order[at]].sorted_by(id => partners[id].size) {
      if seen.add(next) { order.push(next) }
    }

    at += 1
  }

  order
}

// Moves markers from the tops that they want, just far enough to fit on a rail without touching.
fn spread(wanted: [Int], height: Int) -> List<Int> {
  require wanted.size * marker_steps <= height
  claim result.size == wanted.size
  claim every top in result { 0 <= top <= height - marker_steps }
  claim every at in 1..result.size { result[at - 1] + marker_steps <= result[at] }

  var tops = List<Int>(), first_free = 0
  for at, wish in wanted {
    last_free = height - (wanted.size - at) * marker_steps
    top = min(max(wish, first_free), last_free)
    tops.push(top)
    first_free = top + marker_steps
  }

  tops
}
