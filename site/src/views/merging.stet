// Merging takes two steps: find the twin, and then choose whose name lives on.
import icons { Icon }
import ../rules/dies { DieId, Side }
import ../rules/layout { marker_id }
import ../rules/searches { Query }
import ../state/cabinet
import ../state/hand
import ../state/sheets
import ./die_finder { DieList }
import ./sheet_parts { DieSummary, SheetBody }

pub view FindTwin(side: Side, id: DieId) {
  var query = Query {}

  <SheetBody title="Which die is the same as {cabinet.owned.name(id)}?" lists_dies={true}>
    <DieList
      side={side}
      query={edit @query}
      left_out={id}
      on.pick={sheets.open(:merge(side, id, value))}
    />
  </SheetBody>
  <div class="pair"><button on.click={sheets.close()}>"Cancel"</button></div>
}

pub view ConfirmMerge(side: Side, first: DieId, second: DieId) {
  var kept = second

  fn merge() {
    hand.choose(side, :known(@kept))
    _ = cabinet.make(:merge(gone: if @kept == first { second } else { first }, kept: @kept))
    hand.follow(marker_id(:known(@kept), side))
    sheets.close()
  }

  coin_count = cabinet.owned.coins.count(coin => coin.is_from(first) or coin.is_from(second))

  <SheetBody title="Which name stays?">
    for id in [first, second] key Int(id) {
      <button
        class="choice"
        aria-label="Keep the name {cabinet.owned.name(id)}"
        aria-pressed={@kept == id}
        on.click={@kept = id}
      >
        <DieSummary id={id}/>
        if @kept == id { <Icon name={icons.circle_check}/> } else { <Icon name={icons.circle}/> }
      </button>
    }
    <p>
      "{cabinet.owned.name(@kept)} will have {coin_count.with_noun("coin", "coins")}. "
      "You can undo the merge at any time, by editing that die."
    </p>
  </SheetBody>
  <div class="pair">
    <button on.click={sheets.close()}>"Cancel"</button>
    <button class="primary" on.click={merge()}><Icon name={icons.merge}/>"Merge dies"</button>
  </div>
}
