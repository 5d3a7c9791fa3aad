// What the page works out from a collection is compared with a plain model, after any changes.
import json
import random
import ./builders { fresh }
import ./dies { Flaw, Name, Side, Spot }
import ./findings { examine, headline_for }
import ./ladders { arrange }
import ./layout { lay_out }
import ./listings { list_dies }
import ./merges { merged_dies }
import ./searches { Match, Query, search }
import ./trials { Trial }

// A step picks by position among whatever it could act on, so that few steps are wasted.
type Choice = Int where 0 <= it <= 5

type Step =
  | keep(front: Choice?, back: Choice?)
  | merge(Side, Choice, Choice)
  | unmerge(Choice)
  | correct(Choice, front: Choice?, back: Choice?)
  | remove_coin(Choice)

// No merge moves the model's coins. Where one is now is found by following its dies' merges.
data ModelDie { side: Side, name: Text, twin: DieId? = none }
data ModelCoin { number: Int, front: DieId, back: DieId }
data Model { dies: Map<DieId, ModelDie> = Map(), coins: List<ModelCoin> = [] }

fn Model.holder(self, id: DieId) -> DieId { @holder(@dies[id].twin else return id) }

fn Model.standing(self, side: Side) -> List<DieId> {
  @dies.keys().filter(id => @dies[id].side == side and @dies[id].twin is none)
}

fn Model.pairs(self) -> List<(DieId, DieId)> {
  @coins.map(coin => (@holder(coin.front), @holder(coin.back)))
}

// The dies of the chain that a pick is in, which are none if it has no coin.
fn Model.chain(self, pick: Pick) -> Set<Pick> {
  var reached = Set<Pick>()
  for _ in @coins {
    for (front, back) in @pairs() {
      ends = [Pick.known(front), :known(back)]
      if ends.any(end => end == pick or reached.has(end)) {
        for end in ends { _ = reached.add(end) }
      }
    }
  }

  reached
}

fn choose<T: Copy>(items: [T], choice: Choice?) -> T? {
  if items.is_empty() { none } else { items[(try choice) % items.size] }
}

fn Model.pick(self, side: Side, choice: Choice?) -> Pick {
  if choose(@standing(side), choice) is some(id) { return :known(id) }
  fresh("({@dies.size})")
}

fn take_step(edit owned: Collection, edit model: Model, step: Step) {
  match step {
    :keep(front, back) => {
      _ = apply(edit owned, :keep(model.pick(:front, front), model.pick(:back, back)))
      coin = owned.coins[owned.coins.size - 1]
      model.coins.push(ModelCoin {
        number: coin.number,
        front: coin.front.die,
        back: coin.back.die,
      })

      for side in Side.all {
        model.dies[coin.die(side)] = ModelDie { side, name: owned.name(coin.die(side)) }
      }
    }
    :merge(side, first, second) => {
      gone = choose(model.standing(side), first) else return
      kept = choose(model.standing(side).filter(id => id != gone), second) else return
      _ = apply(edit owned, :merge(gone, kept))
      model.dies[gone].twin = kept
    }
    :unmerge(choice) => {
      id = choose(model.dies.keys().filter(it => model.holder(it) != it), choice) else return
      _ = apply(edit owned, :unmerge(id))
      model.dies[id].twin = none
    }
    :correct(choice, front_choice, back_choice) => {
      if model.coins.is_empty() { return }
      at = choice % model.coins.size
      front = choose(model.standing(:front), front_choice)
      back = choose(model.standing(:back), back_choice)
      _ = apply(edit owned, :correct(model.coins[at].number, Correction { note: "", front, back }))
      (had_front, had_back) = model.pairs()[at]
      if front is some(id) and id != had_front { model.coins[at].front = id }
      if back is some(id) and id != had_back { model.coins[at].back = id }
    }
    :remove_coin(choice) => {
      number = choose(model.coins.map(coin => coin.number), choice) else return
      _ = apply(edit owned, :remove_coin(number))
      model.coins.retain(coin => coin.number != number)
    }
  }
}

// Starts with four separate coins, so that there's something to merge.
fn play(steps: [Step]) -> (Collection, Model) {
  var owned = Collection("Test"), model = Model {}
  for step in List.filled(4, Step.keep(none, none)) + steps {
    take_step(edit owned, edit model, step)
  }

  (owned, model)
}

test "each coin is where its dies' merges lead, and all of it reads back" (steps: List<Step>) {
  (owned, model) = play(steps)
  expect owned.coins.map(coin => (coin.front.die, coin.back.die)) == model.pairs()
  expect json.try_decode<Collection>(json.encode(owned)) == owned
}

test "every merge is listed on one die's sheet, which its name finds" (steps: List<Step>) {
  (owned, model) = play(steps)
  for id, die in model.dies {
    expect search(owned, die.side, Query { words: die.name }).map(it => it.id) == [model.holder(id)]
    if die.twin is none {
      held = model.dies.keys().filter(other => other != id and model.holder(other) == id)
      expect merged_dies(owned, id).sorted_by(it => Int(it)) == held
    }
  }
}

test "each ladder has just the dies and coins of one chain" (steps: List<Step>) {
  (owned, model) = play(steps)
  arranged = arrange(owned)
  for id, die in model.dies {
    seat_count = arranged.sum(it => it.seats.count(seat => seat.pick == :known(id)))
    expect seat_count == (if die.twin is none { 1 } else { 0 })
    ladder = arranged.first_where(it => it.has(:known(id))) else continue
    chain = model.chain(:known(id))
    expect (ladder.letter is none) == chain.is_empty()
    expect chain.is_empty() or Set.of(ladder.seats.map(seat => seat.pick)) == chain
    expect ladder.coin_count == model.pairs().count(pair => chain.has(:known(pair.0)))
  }
}

test "any trial has its two markers, and foretells the chain that keeping it makes" (
  steps: List<Step>,
  front_choice: Choice?,
  back_choice: Choice?,
) {
  (owned, model) = play(steps)
  (front, back) = (model.pick(:front, front_choice), model.pick(:back, back_choice))
  markers = lay_out(owned, Trial { front, back }.seat_fresh_dies(arrange(owned))).markers
  expect markers.count(it => it.pick == front and it.side == :front) == 1
  expect markers.count(it => it.pick == back and it.side == :back) == 1

  (_, later) = play(steps + [Step.keep(front_choice, back_choice)])
  size = later.chain(:known(later.coins[later.coins.size - 1].front)).size
  (front_chain, back_chain) = (model.chain(front), model.chain(back))
  owned_count = model.pairs().count(pair => front == :known(pair.0) and back == :known(pair.1))
  wanted = match (front_chain.is_empty(), back_chain.is_empty()) {
    (true, true) => "It starts a new chain."
    (true, false) | (false, true) => "making {size} dies."
    _ if front_chain != back_chain => "into one chain of {size} dies."
    _ if owned_count == 0 => "you have no coin of this pair."
    else => "You own {owned_count} of this pair"
  }

  expect examine(owned, arrange(owned), front, back).detail.contains(wanted)
}

// Only two flaws are used, so that many dies match. The names are in no order, and in either case.
fn scatter_marks(edit owned: Collection, seed: u16) {
  var rng = random.new(seed)
  for id in owned.dies.keys() {
    name = Name.of("{["a", "B", "c", "D"][rng.below(4)]} {Int(id)}") else panic("it's short")
    owned.rename(id, Telltale { name, flaw: Flaw.all[rng.below(2)], spot: Spot.all[rng.below(9)] })
  }
}

fn is_exact(mark: Telltale, query: Query) -> Bool {
  (query.flaw else mark.flaw) == mark.flaw and (query.spot else mark.spot) == mark.spot
}

fn is_close_by(mark: Telltale, query: Query) -> Bool {
  spot = query.spot else return false
  step = (mark.spot.column - spot.column, mark.spot.row - spot.row)
  query.flaw == mark.flaw and [(0, -1), (0, 1), (-1, 0), (1, 0)].has(step)
}

fn Model.list(self, owned: Collection, side: Side, query: Query, partner: Pick?) -> List<Match> {
  by_name = @dies.keys().sorted_by(id => owned.name(id).lower_ascii())
  chain = if partner is some(pick) { @chain(pick) } else { Set<Pick>() }
  paired = @pairs().filter_map(((front, back)) => {
    if partner == :known(front) {
      some(back)
    } else if partner == :known(back) {
      some(front)
    } else {
      none
    }
  })

  in_order =
    by_name.filter(id => paired.has(id)) + by_name.filter(id => chain.has(:known(id))) + by_name
  var rows = List<Match>()
  for wants_exact in [true, false] {
    for id in in_order {
      if not @standing(side).has(id) or rows.any(row => row.id == id) { continue }
      held = by_name.filter(it => @holder(it) == id)
      if not held.any(it => owned.name(it).lower_ascii().contains(query.words)) { continue }
      marked = held.filter(it => {
        mark = owned.dies[it].telltale
        if wants_exact { is_exact(mark, query) } else { is_close_by(mark, query) }
      })

      if marked.is_empty() { continue }
      alias = if marked.has(id) { none } else { marked.first() }
      rows.push(Match { id, closeness: if wants_exact { :exact } else { :close_by }, alias })
    }
  }

  rows
}

test "a list has just the dies that match, in order, each with the verdict that picking it gives" (
  steps: List<Step>,
  seed: u16,
  side: Side,
  has_partner: Bool,
  partner_choice: Choice?,
  spot: Spot,
) {
  (played, model) = play(steps)
  var owned = played
  scatter_marks(edit owned, seed)
  partner = if has_partner { some(model.pick(side.other(), partner_choice)) } else { none }
  trial = Trial {}.picking(side.other(), partner)
  queries = [
    Query {}, Query { flaw: :crack }, Query { spot }, Query { flaw: :crack, spot },
    Query { flaw: :pellet, spot }, Query { words: "b", flaw: :crack, spot },
  ]

  for query in queries {
    rows = list_dies(owned, side, query, partner)
    expect rows.map(row => row.found) == model.list(owned, side, query, partner)
    for row in rows {
      pair = trial.picking(side, :known(row.found.id)).pair()
      finding = pair.map(((front, back)) => examine(owned, arrange(owned), front, back))
      expect row.forecast.map(it => (headline_for(it.verdict), it.owned_count))
        == finding.map(it => (it.headline, it.duplicates.size))
    }
  }
}
