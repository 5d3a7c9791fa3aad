// Stacks the ladders into one diagram, and finds the lines. Every height is in steps from its top.
import ./coins { Coin }
import ./collection { Collection }
import ./dies { DieId, Pick, Side, Telltale }
import ./ladders { Ladder }

const heading_steps = 2

pub data Band { title: Text, coin_count: Int, top: Int, height: Int }
pub data Marker { key id: HtmlName, pick: Pick, side: Side, telltale: Telltale, top: Int }

// One line stands for all the coins from a pair of dies.
pub data Line { front: DieId, back: DieId, coin_count: Int, span: Span }
pub data Span { front_top: Int, back_top: Int }

pub data Layout {
  bands: List<Band> = [],
  markers: List<Marker> = [],
  lines: List<Line> = [],
  height: Int = 0,
}

pub fn marker_id(pick: Pick, side: Side) -> HtmlName {
  match pick {
    :known(id) => "die-{Int(id)}"
    :fresh(_, _) => "fresh-{side.name}"
  }
}

pub fn lay_out(owned: Collection, arranged: [Ladder]) -> Layout {
  // One line joins two dies just where a coin is owned of that pair, and counts those coins.
  claim every coin in owned.coins {
    any line in result.lines { coin.joins(line.front, line.back) }
  }

  claim every line in result.lines {
    line.coin_count >= 1
      and line.coin_count == owned.coins.count(coin => coin.joins(line.front, line.back))
  }

  claim result.lines.all_distinct(line => (line.front, line.back))

  var plan = Layout {}
  for ladder in arranged {
    if not ladder.seats.is_empty() { plan.stack(ladder, owned) }
  }

  counts = count_pairs(owned.coins)
  for (front, back), coin_count in counts {
    plan.lines.push(Line { front, back, coin_count, span: plan.span(:known(front), :known(back)) })
  }

  plan
}

fn count_pairs(owned: [Coin]) -> Map<(DieId, DieId), Int> {
  claim every coin in owned { result.has((coin.front.die, coin.back.die)) }
  claim every pair, count in result {
    count >= 1 and count == owned.count(coin => coin.joins(pair.0, pair.1))
  }

  var counts = Map<(DieId, DieId), Int>()
  for at, coin in owned {
    invariant every done in owned[..at] { counts.has((done.front.die, done.back.die)) }
    invariant every _, count in counts { count >= 1 }
    invariant every pair: (DieId, DieId) {
      (counts.get(pair) else 0) == owned[..at].count(done => done.joins(pair.0, pair.1))
    }

    counts.get_or_insert((coin.front.die, coin.back.die), 0) += 1
  }

  counts
}

fn Layout.stack(edit self, ladder: Ladder, owned: Collection) {
  height = heading_steps + ladder.height()
  @bands.push(Band { title: ladder.title(), coin_count: ladder.coin_count, top: @height, height })
  for seat in ladder.seats {
    @markers.push(Marker {
      id: marker_id(seat.pick, seat.side),
      pick: seat.pick,
      side: seat.side,
      telltale: owned.telltale(seat.pick),
      top: @height + heading_steps + seat.top,
    })
  }

  @height += height
}

pub fn Layout.span(self, front: Pick, back: Pick) -> Span {
  Span { front_top: @top_of(front, :front), back_top: @top_of(back, :back) }
}

fn Layout.top_of(self, pick: Pick, side: Side) -> Int {
  @markers.first_where(marker => marker.side == side and marker.pick == pick)?.top
    else panic("every die that can be picked has a marker")
}
