// Which sheet is open over the diagram.
import ../rules/coins { Correction }
import ../rules/collection { Collection }
import ../rules/dies { DieId, Pick, Side, Sketch }
import ../rules/recognition { caught_up_correction, recognizes_coin, still_stands }
import ./cabinet
import ./hand
import ./taps

pub type Sheet =
  | find_die(Side)
  | fresh_die(Side, Sketch)
  | die(Side, DieId)
  | rename(Side, DieId)
  | find_twin(Side, DieId)
  | merge(Side, DieId, DieId)
  | coins
  | coin(number: Int, draft: Correction)
  | change_die(number: Int, draft: Correction, side: Side)
  | duplicates
  | new_series
  | backup

pub var current: Sheet? = none

// Unlike `open`, this leaves the latest notice on the screen.
fn show(sheet: Sheet?) {
  @current = sheet
  taps.settle()
}

pub fn open(sheet: Sheet) {
  claim never uses Storage

  cabinet.hide_notice()
  show(sheet)
}

pub fn close() { show(none) }

// Another tab has saved, and this one had been showing `seen`.
pub fn catch_up(seen: Collection) {
  now = copy cabinet.owned
  if @current is some(sheet) and not sheet.still_applies(seen, now) { close() }
  if edit @current is some(:coin(_, draft) | :change_die(_, draft, _)) {
    draft = caught_up_correction(seen, now, draft)
  }
}

// Whether what the sheet is about is still there, and is what it was. There's no `else`, so that a
// new sheet has to be given an answer.
fn Sheet.still_applies(self, seen: Collection, now: Collection) -> Bool {
  match self {
    :die(side, id) | :rename(side, id) | :find_twin(side, id) => still_stands(seen, now, id, side)
    :merge(side, first, second) => [first, second].all(id => still_stands(seen, now, id, side))
    :coin(number, _) | :change_die(number, _, _) => recognizes_coin(seen, now, number)
    :duplicates => hand.finding?.headline == :duplicate
    :find_die(_) | :fresh_die(_, _) | :coins | :new_series | :backup => true
  }
}

// A search that was opened from a coin's sheet returns there.
pub fn leave() {
  claim never uses Storage

  if @current is some(:change_die(number, draft, _)) { open(:coin(number, draft)) } else { close() }
}

// Picking the coin's own die lets go of any other, and so leaves that side as it is.
pub fn pick_for_coin(id: DieId) {
  // The collection is untouched until Save.
  claim never uses Storage

  some(:change_die(number, draft, side)) = @current else return
  is_own = cabinet.owned.coins.any(coin => coin.number == number and coin.die(side) == id)
  open(:coin(number, draft.picking(side, if is_own { none } else { id })))
}

pub fn save_coin(number: Int, correction: Correction) {
  seen = copy cabinet.owned
  is_saved = cabinet.make(:correct(number, correction))

  // If another tab has changed only a pick, the sheet stays, to try again.
  can_try_again = not is_saved and recognizes_coin(seen, cabinet.owned, number)
  if can_try_again { taps.settle() } else { show(:coins) }
}

// Puts a sheet's answer in the trial.
pub fn pick(side: Side, picked: Pick) {
  // Picking from a list leaves the collection untouched.
  claim never uses Storage

  hand.choose(side, picked)
  close()
}

pub fn edit_pick(side: Side, picked: Pick) {
  open(match picked {
    :known(id) => :die(side, id)
    :fresh(telltale, is_name_offered) => :fresh_die(side, telltale.sketch(is_name_offered))
  })
}
