// Finding a die by its mark or its name, which is quicker than scrolling once the diagram is long.
import icons { Icon }
import widgets/combobox { Combobox }
import ../rules/dies { DieId, Pick, Side }
import ../rules/listings { list_dies }
import ../rules/searches { Query }
import ../state/cabinet
import ../state/hand
import ../state/sheets
import ./die_row { DieRow }
import ./mark_picker { MarkPicker }
import ./sheet_parts { SheetBody }

pub view FindDie(side: Side) {
  var query = Query {}

  <WhichDie
    side={side}
    query={edit @query}
    partner={hand.trial.pick(side.other())}
    on.pick={sheets.pick(side, :known(value))}
  />
  <div class="pair">
    <button on.click={sheets.close()}>"Cancel"</button>
    <button class="primary" on.click={sheets.open(:fresh_die(side, @query.sketch()))}>
      <Icon name={icons.plus}/>"New die"
    </button>
  </div>
}

// Finds the die that a coin should have been kept with.
pub view ChangeDie(side: Side) {
  var query = Query {}

  <WhichDie side={side} query={edit @query} on.pick={sheets.pick_for_coin(value)}/>
  <div class="pair"><button on.click={sheets.leave()}>"Cancel"</button></div>
}

view WhichDie(side: Side, edit query: Query, partner: Pick? = none, on.pick: DieId) {
  <SheetBody title="Which {side.name} die is it?" lists_dies={true}>
    <p>"Pick a telltale, a spot on the penny, or both."</p>
    <DieList side={side} query={edit @query} partner={partner} on.pick={on.pick(value)}/>
  </SheetBody>
}

pub view DieList(
  side: Side,
  edit query: Query,
  partner: Pick? = none,
  left_out: DieId? = none,
  on.pick: DieId,
) {
  live rows = list_dies(cabinet.owned, side, @query, partner).filter(it => left_out != it.found.id)
  live first_close_by = @rows.find_where(it => it.found.closeness == :close_by)

  // With the keyboard up, the choices could leave no room for the rows.
  fn search_for(words: Text) {
    @query.words = words
    Window.scroll_into_view("die-search")
  }

  <MarkPicker
    side={side}
    flaw={@query.flaw}
    spot={@query.spot}
    is_compact={true}
    on.flaw={@query.flaw = if @query.flaw == value { none } else { value }}
    on.spot={@query.spot = if @query.spot == value { none } else { value }}
  />
  <Combobox
    id="die-search"
    aria-label="Search by telltale"
    placeholder="Search by telltale"
    mode={:always_open}
    text={@query.words}
    options={@rows}
    no_options=""
    on.input={search_for(value)}
    on.pick={on.pick(value.found.id)}
  >
    view heading(_, at) {
      if @first_close_by == at { <h3>"Close by"</h3> }
    }
    view row(listed) { <DieRow row={listed}/> }
  </Combobox>

  // The combobox would only say this once something had been typed.
  <p role="status">
    if @rows.is_empty() { "No die to show." }
  </p>
}
