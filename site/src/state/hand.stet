// The coin in the hand. It isn't saved, and is no part of the collection.
import ../rules/collection { Collection }
import ../rules/dies { Pick, Side }
import ../rules/findings { examine }
import ../rules/layout { lay_out, marker_id }
import ../rules/recognition { caught_up_trial }
import ../rules/tags { place_tags }
import ../rules/trials { Trial }
import ./cabinet
import ./taps

var picks = Trial {}

pub live trial = @picks.within(cabinet.owned)
pub live plan = lay_out(cabinet.owned, @trial.seat_fresh_dies(cabinet.arranged))
pub live trial_span = @trial.pair().map(((front, back)) => @plan.span(front, back))
pub live tags = place_tags(@plan.lines, @trial_span)

pub live finding =
  @trial.pair().map(((front, back)) => examine(cabinet.owned, cabinet.arranged, front, back))

pub fn choose(side: Side, pick: Pick) {
  claim never uses Storage

  cabinet.hide_notice()
  follow.stop()
  @picks = @trial.picking(side, pick)
  Window.scroll_into_view(marker_id(pick, side))
}

pub fn toggle(side: Side, pick: Pick) {
  claim never uses Storage

  if @trial.pick(side) == pick { @picks = @trial.picking(side, none) } else { choose(side, pick) }
}

pub fn dismiss() {
  // Dismissing a trial leaves the collection untouched.
  claim cabinet.make never called and cabinet.step never called
  claim never uses Storage

  @picks = Trial {}
  taps.settle()
}

// Another tab has saved, and this one had been showing `seen`.
pub fn catch_up(seen: Collection) { @picks = caught_up_trial(seen, cabinet.owned, @picks) }

pub fn keep() {
  (front, back) = @trial.pair() else return
  if not cabinet.make(:keep(front, back)) { return }
  dismiss()
  if cabinet.owned.coins.last() is some(coin) { follow(marker_id(:known(coin.back.die), :back)) }
}

// A change may move the markers, so this scrolls to one once it has glided to its place.
pub action follow(id: HtmlName) {
  restart if running

  await sleep(500ms)
  Window.scroll_into_view(id)
}
