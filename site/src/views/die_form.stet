// Describing a die: its name, and the mark that's drawn on it.
import ../rules/dies { DieId, Flaw, Side, Sketch, Spot, Telltale }
import ../rules/layout { marker_id }
import ../rules/listings { list_dies }
import ../rules/names { read_name, suggest_name }
import ../rules/searches { Query }
import ../state/cabinet
import ../state/hand
import ../state/sheets
import ./die_row { DieRow }
import ./mark_picker { MarkPicker }
import ./sheet_parts { SheetBody }

pub view FreshDie(side: Side, start: Sketch) {
  var sketch = start

  <DieForm
    title="A new {side.name} die"
    button="Try this die"
    side={side}
    sketch={edit @sketch}
    on.save={sheets.pick(side, :fresh(value, is_name_offered: @sketch.is_unnamed()))}
  />
}

pub view RenameDie(side: Side, id: DieId) {
  var sketch = cabinet.owned.telltale(:known(id)).sketch()

  fn rename(telltale: Telltale) {
    if not cabinet.make(:rename(id, telltale)) { return }
    hand.follow(marker_id(:known(id), side))
    sheets.close()
  }

  <DieForm
    title="Rename this die"
    button="Save"
    side={side}
    sketch={edit @sketch}
    renamed={id}
    on.save={rename(value)}
  />
}

view DieForm(
  title: Str,
  button: Str,
  side: Side,
  edit sketch: Sketch,
  renamed: DieId? = none,
  on.save: Telltale,
) {
  var start = @sketch
  var problem: Text? = none
  live suggestion = suggest_name(@sketch.flaw, @sketch.spot, cabinet.owned, side, renamed: renamed)

  fn save() {
    typed = if @sketch.is_unnamed() { @suggestion } else { @sketch.name }
    name = read_name(typed, cabinet.owned, side, renamed: renamed) catch bad {
      @problem = bad.reason
      Window.focus("die-name")
      return
    }

    on.save(Telltale { name, flaw: @sketch.flaw, spot: @sketch.spot })
  }

  is_fresh = renamed is none

  <form class.edited={@sketch != @start} on.submit={save()} on.input={@problem = none}>
    <SheetBody title={title} lists_dies={is_fresh}>
      <label>
        "Name"
        <input
          id="die-name"
          autocomplete="off"
          placeholder={@suggestion}
          aria-invalid={@problem is not none}
          value={edit @sketch.name}
        />
      </label>
      if @problem is some(problem) { <p class="problem" role="alert">{problem}</p> }
      <p>"Pick its telltale, and tap the penny where you see it."</p>
      <MarkPicker
        side={side}
        flaw={@sketch.flaw}
        spot={@sketch.spot}
        is_compact={is_fresh}
        on.flaw={@sketch.flaw = value}
        on.spot={@sketch.spot = value}
      />
      if is_fresh {
        <Lookalikes side={side} flaw={@sketch.flaw} spot={@sketch.spot}/>
      }
    </SheetBody>
    <div class="pair">
      <button type="button" on.click={sheets.close()}>"Cancel"</button>
      <button class="primary">{button}</button>
    </div>
  </form>
}

// A die that's sketched a second time would make a duplicate read as a new pairing.
view Lookalikes(side: Side, flaw: Flaw, spot: Spot) {
  live rows = list_dies(cabinet.owned, side, Query { flaw, spot }, hand.trial.pick(side.other()))
    .filter(row => row.found.closeness == :exact)

  if @rows.is_empty() {
    <p>"No {side.name} die has this mark yet."</p>
  } else {
    <h3>"Is it one of these?"</h3>
  }
  for row in @rows key Int(row.found.id) {
    <button type="button" class="lookalike" on.click={sheets.pick(side, :known(row.found.id))}>
      <DieRow row={row}/>
    </button>
  }
}
