import ./builders { Label, collect }
import ./sample { sample_collection }

fn top_of(ladder: Ladder, id: DieId) -> Int {
  ladder.seats.first_where(seat => seat.pick == :known(id))?.top else panic("it has no seat")
}

fn die_count(ladder: Ladder, side: Side) -> Int { ladder.seats.count(seat => seat.side == side) }

expect [0, 25, 26, 27, 702].map(letter_at) == ["A", "Z", "AA", "AB", "AAA"]

test "the sample has three chains" {
  counts = arrange(sample_collection())
    .map(it => (it.letter else "", die_count(it, :front), die_count(it, :back), it.coin_count))
  expect counts == [("A", 2, 2, 4), ("B", 3, 4, 6), ("C", 2, 1, 2), ("", 0, 0, 0)]
}

test "a zigzag with dead ends has no crossing lines, though it was collected out of order" {
  owned = collect([(3, 3), (1, 1), (2, 2), (4, 3), (2, 7), (2, 1), (5, 2), (3, 2), (4, 4)])
  ladder = copy arrange(owned)[0]
  lines = owned.coins.map(coin => (top_of(ladder, coin.front.die), top_of(ladder, coin.back.die)))
  expect not lines.any(a => lines.any(b => a.0 < b.0 and a.1 > b.1))
}

test "every die has one seat, on its own side and clear of the rest" (pairs: List<(Label, Label)>) {
  var owned = collect(pairs)
  if not pairs.is_empty() { owned.remove_coin(1) }
  arranged = arrange(owned)
  seats = arranged.flat_map(ladder => ladder.seats)
  expect seats.size == owned.dies.size
  expect owned.dies.all((id, die) => seats.any(it => it.pick == :known(id) and it.side == die.side))
  for ladder in arranged {
    for seat in ladder.seats {
      expect 0 <= seat.top <= ladder.height() - marker_steps
      expect ladder.seats.count(
        it => it.side == seat.side and (it.top - seat.top).abs() < marker_steps
      ) == 1
    }
  }
}
