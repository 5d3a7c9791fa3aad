// Stacks the ladders into one diagram, and finds the lines. Every height is in steps from its top.
import ./collection { Collection }
import ./dies { DieId, Pick, Side, Telltale }
import ./ladders { Ladder }

const heading_steps = 2

pub data Band { title: Text, coin_count: Int, top: Int, height: Int }
pub data Marker { key id: HtmlName, pick: Pick, side: Side, telltale: Telltale, top: Int }

// One line stands for all the coins from a pair of dies.
pub data Line { front: DieId, back: DieId, coin_count: Int, span: Span }
pub data Span { front_top: Int, back_top: Int }

pub data Layout {
  bands: List<Band> = [],
  markers: List<Marker> = [],
  lines: List<Line> = [],
  height: Int = 0,
}

pub fn marker_id(pick: Pick, side: Side) -> HtmlName {
  match pick {
    :known(id) => "die-{Int(id)}"
    :fresh(_) => "fresh-{side.name}"
  }
}

pub fn lay_out(owned: Collection, arranged: [Ladder]) -> Layout {
  var plan = Layout {}
  for ladder in arranged {
    if not ladder.seats.is_empty() { plan.stack(ladder, owned) }
  }

  var counts = Map<(DieId, DieId), Int>()
  for coin in owned.coins {
    counts.get_or_insert((coin.front.die, coin.back.die), 0) += 1
  }

  for (front, back), coin_count in counts {
    plan.lines.push(Line { front, back, coin_count, span: plan.span(:known(front), :known(back)) })
  }

  plan
}

fn Layout.stack(edit self, ladder: Ladder, owned: Collection) {
  height = heading_steps + ladder.height()
  @bands.push(Band { title: ladder.title(), coin_count: ladder.coin_count, top: @height, height })
  for seat in ladder.seats {
    @markers.push(Marker {
      id: marker_id(seat.pick, seat.side),
      pick: seat.pick,
      side: seat.side,
      telltale: owned.telltale(seat.pick),
      top: @height + heading_steps + seat.top,
    })
  }

  @height += height
}

pub fn Layout.span(self, front: Pick, back: Pick) -> Span {
  Span { front_top: @top_of(front, :front), back_top: @top_of(back, :back) }
}

fn Layout.top_of(self, pick: Pick, side: Side) -> Int {
  @markers.first_where(marker => marker.side == side and marker.pick == pick)?.top
    else panic("every die that can be picked has a marker")
}
