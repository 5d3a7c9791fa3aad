// Finding a die by name, which is quicker than scrolling once the diagram is long.
import icons { Icon }
import widgets/combobox { Combobox }
import ../rules/dies { DieId, Side }
import ../rules/searches { Query, search }
import ../state/cabinet
import ../state/hand
import ../state/sheets
import ./sheet_parts { DieSummary, SheetBody }

pub view FindDie(side: Side) {
  var query = ""

  fn choose(id: DieId) {
    hand.choose(side, :known(id))
    sheets.close()
  }

  <SheetBody title="Which {side.name} die is it?">
    <DieList side={side} query={edit @query} on.pick={choose(value)}/>
  </SheetBody>
  <div class="pair">
    <button on.click={sheets.close()}>"Cancel"</button>
    <button class="primary" on.click={sheets.open(:fresh_die(side, @query))}>
      <Icon name={icons.plus}/>"New die"
    </button>
  </div>
}

pub view DieList(side: Side, edit query: Text, left_out: DieId? = none, on.pick: DieId) {
  live found = search(cabinet.owned, side, Query { words: @query }).map(it => it.id).filter(id => left_out != id)

  <Combobox
    aria-label="Search by telltale"
    placeholder="Search by telltale"
    mode={:always_open}
    text={@query}
    options={@found}
    no_options="No die to show."
    on.input={@query = value}
    on.pick={on.pick(value)}
  >
    view row(id) { <DieSummary id={id}/> }
  </Combobox>
}
