// Finding a die by its mark or its name, which is quicker than scrolling once the diagram is long.
import icons { Icon }
import widgets/combobox { Combobox }
import ../rules/dies { DieId, Side }
import ../rules/searches { Query, search }
import ../state/cabinet
import ../state/hand
import ../state/sheets
import ./mark_picker { MarkPicker }
import ./sheet_parts { DieSummary, SheetBody }

pub view FindDie(side: Side) {
  var query = Query {}

  fn choose(id: DieId) {
    hand.choose(side, :known(id))
    sheets.close()
  }

  <SheetBody title="Which {side.name} die is it?" lists_dies={true}>
    <DieList side={side} query={edit @query} on.pick={choose(value)}/>
  </SheetBody>
  <div class="pair">
    <button on.click={sheets.close()}>"Cancel"</button>
    <button class="primary" on.click={sheets.open(:fresh_die(side, @query.words))}>
      <Icon name={icons.plus}/>"New die"
    </button>
  </div>
}

pub view DieList(side: Side, edit query: Query, left_out: DieId? = none, on.pick: DieId) {
  live found = search(cabinet.owned, side, @query).filter(it => left_out != it.id)
  live first_close_by = @found.find_where(it => it.closeness == :close_by)

  <p>"Pick a telltale, a spot on the penny, or both."</p>
  <MarkPicker
    side={side}
    flaw={@query.flaw}
    spot={@query.spot}
    is_compact={true}
    on.flaw={@query.flaw = if @query.flaw == value { none } else { value }}
    on.spot={@query.spot = if @query.spot == value { none } else { value }}
  />
  <Combobox
    aria-label="Search by telltale"
    placeholder="Search by telltale"
    mode={:always_open}
    text={@query.words}
    options={@found}
    no_options=""
    on.input={@query.words = value}
    on.pick={on.pick(value.id)}
  >
    view heading(_, at) {
      if @first_close_by == at { <h3>"Close by"</h3> }
    }
    view row(listed) { <DieSummary id={listed.id} alias={listed.alias}/> }
  </Combobox>
  // The combobox would only say this once something had been typed.
  <p role="status">if @found.is_empty() { "No die to show." }</p>
}
