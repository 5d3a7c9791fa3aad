// Which sheet is open over the diagram.
import ../rules/coins { Correction }
import ../rules/collection { Collection }
import ../rules/dies { Description, DieId, Pick, Side, Sketch }
import ../rules/recognition { recognizes_coin, recognizes_die, without_changed_picks }
import ./cabinet
import ./hand
import ./taps

pub type Sheet =
  | find_die(Side)
  | fresh_die(Side, Sketch)
  | die(Side, DieId)
  | rename(Side, DieId)
  | find_twin(Side, DieId)
  | merge(Side, DieId, DieId)
  | coins
  | coin(number: Int, draft: Correction)
  | change_die(number: Int, draft: Correction, side: Side)
  | duplicates
  | new_series
  | backup

var requested: Sheet? = none

// What each side's form opens with, while the die that it sketched is in the trial.
var sketches = Map<Side, Sketch>()

// Another tab can take away the very thing that a sheet is about.
live is_stale = match @requested {
  some(:die(side, id) | :rename(side, id) | :find_twin(side, id)) =>
    not cabinet.owned.has_standing(id, side)
  some(:merge(_, first, second)) => not cabinet.owned.can_merge(first, second)
  some(:coin(number, _) | :change_die(number, _, _)) =>
    not cabinet.owned.coins.any(coin => coin.number == number)
  some(:duplicates) => hand.finding?.headline != :duplicate
  else => false
}

pub live current: Sheet? = if @is_stale { none } else { @requested }

task close_when_stale {
  run while @is_stale

  close()
}

// It can also put something else under that thing's number.
pub fn close_if_changed(seen: Collection) {
  is_recognized = match @requested {
    some(:die(_, id) | :rename(_, id) | :find_twin(_, id)) =>
      recognizes_die(seen, cabinet.owned, id)
    some(:merge(_, first, second)) =>
      [first, second].all(id => recognizes_die(seen, cabinet.owned, id))
    some(:coin(number, _) | :change_die(number, _, _)) =>
      recognizes_coin(seen, cabinet.owned, number)
    else => true
  }

  if not is_recognized { close() }
}

pub fn let_go_of_changed_dies(seen: Collection) {
  now = copy cabinet.owned
  if edit @requested is some(:coin(_, draft) | :change_die(_, draft, _)) {
    draft = without_changed_picks(seen, now, draft)
  }
}

pub fn open(sheet: Sheet) {
  claim never uses Storage

  cabinet.hide_notice()
  @requested = sheet
  taps.settle()
}

pub fn close() {
  @requested = none
  taps.settle()
}

// A search that was opened from a coin's sheet returns there.
pub fn leave() {
  claim never uses Storage

  if @requested is some(:change_die(number, draft, _)) {
    open(:coin(number, draft))
  } else {
    close()
  }
}

// Picking the coin's own die lets go of any other, and so leaves that side as it is.
pub fn pick_for_coin(id: DieId) {
  // The collection is untouched until Save.
  claim never uses Storage

  some(:change_die(number, draft, side)) = @requested else return
  is_own = cabinet.owned.coins.any(coin => coin.number == number and coin.die(side) == id)
  open(:coin(number, draft.picking(side, if is_own { none } else { id })))
}

pub fn save_coin(number: Int, correction: Correction) {
  is_saved = cabinet.make(:correct(number, correction))

  // If just a pick has been let go, the sheet stays, to try again. `open` would hide the notice.
  if is_saved or @current is none { @requested = :coins }
  taps.settle()
}

// Puts a sheet's answer in the trial.
pub fn pick(side: Side, picked: Pick) {
  // Picking from a list leaves the collection untouched.
  claim never uses Storage

  hand.choose(side, picked)
  close()
}

pub fn try_sketch(side: Side, described: Description) {
  claim never uses Storage

  @sketches[side] = described.sketch()
  pick(side, :fresh(described.telltale))
}

pub fn edit_pick(side: Side, picked: Pick) {
  open(if picked is :known(id) { :die(side, id) } else { :fresh_die(side, @sketches[side]) })
}
