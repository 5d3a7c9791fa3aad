// One die of the collection, with its coins and all that can be done to it.
import icons { Icon }
import ../rules/changes { Change }
import ../rules/dies { DieId, Side }
import ../rules/merges { merged_dies }
import ../state/cabinet
import ../state/sheets
import ./sheet_parts { DieSummary, SheetBody }

pub view DieSheet(side: Side, id: DieId) {
  <SheetBody title="{side.title} die">
    <DieSummary id={id}/>
    <ul class="entries">
      for coin in cabinet.owned.coins.filter(it => it.is_from(id)) {
        <li>
          <span>
            <strong>"With {cabinet.owned.name(coin.die(side.other()))}"</strong>
            <small>{coin.caption()}</small>
          </span>
        </li>
      }
    </ul>
    <MergedDies kept={id}/>
    if not cabinet.owned.is_in_use(id) {
      <button class="danger" on.click={make_and_close(:remove_die(id))}>"Remove this die"</button>
    }
    <div class="pair">
      <button on.click={sheets.open(:rename(side, id))}><Icon name={icons.pencil}/>"Rename"</button>
      <button on.click={sheets.open(:find_twin(side, id))}>
        <Icon name={icons.merge}/>"Merge"
      </button>
    </div>
  </SheetBody>
  <div class="pair"><button class="primary" on.click={sheets.close()}>"Done"</button></div>
}

view MergedDies(kept: DieId) {
  merged = merged_dies(cabinet.owned, kept)

  if merged.is_empty() { return }

  <h3>"Merged into this die"</h3>
  <ul class="entries merged">
    for id in merged key Int(id) {
      name = cabinet.owned.name(id)
      coin_count = cabinet.owned.coins.count(coin => coin.was_from(id))
      <li>
        <span>
          <strong>{name}</strong><small>"Brought {coin_count.with_noun("coin", "coins")}"</small>
        </span>
        <button aria-label="Undo merge of {name}" on.click={make_and_close(:unmerge(id))}>
          "Undo merge"
        </button>
      </li>
    }
  </ul>
}

fn make_and_close(change: Change) {
  _ = cabinet.make(change)
  sheets.close()
}
