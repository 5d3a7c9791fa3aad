// Describing a die: its name, and the mark that's drawn on it.
import ../rules/dies { DieId, Flaw, Side, Spot, Telltale, name_key }
import ../rules/layout { marker_id }
import ../rules/names { read_name, suggest_name }
import ../state/cabinet
import ../state/hand
import ../state/sheets
import ./mark_picker { MarkPicker }
import ./sheet_parts { SheetBody }

data Sketch { name: Text, flaw: Flaw = :crack, spot: Spot = :top }

fn sketch_of(telltale: Telltale) -> Sketch {
  Sketch { name: telltale.name, flaw: telltale.flaw, spot: telltale.spot }
}

pub view FreshDie(side: Side, name: Str) {
  fn choose(telltale: Telltale) {
    hand.choose(side, :fresh(telltale))
    sheets.close()
  }

  start = if hand.trial.pick(side) is some(:fresh(telltale)) {
    sketch_of(telltale)
  } else {
    Sketch { name }
  }

  <DieForm
    title="A new {side.name} die"
    button="Try this die"
    side={side}
    start={start}
    on.save={choose(value)}
  />
}

pub view RenameDie(side: Side, id: DieId) {
  fn rename(telltale: Telltale) {
    if not cabinet.make(:rename(id, telltale)) { return }
    hand.follow(marker_id(:known(id), side))
    sheets.close()
  }

  <DieForm
    title="Rename this die"
    button="Save"
    side={side}
    start={sketch_of(cabinet.owned.telltale(:known(id)))}
    renamed={id}
    on.save={rename(value)}
  />
}

view DieForm(
  title: Str,
  button: Str,
  side: Side,
  start: Sketch,
  renamed: DieId? = none,
  on.save: Telltale,
) {
  // `start` itself changes if another tab takes a sketched die's name.
  var opened_with = start
  var sketch = start
  var problem: Text? = none
  live suggestion = suggest_name(@sketch.flaw, @sketch.spot, cabinet.owned, side, renamed: renamed)

  fn save() {
    typed = if name_key(@sketch.name).is_empty() { @suggestion } else { @sketch.name }
    name = read_name(typed, cabinet.owned, side, renamed: renamed) catch bad {
      @problem = bad.reason
      Window.focus("die-name")
      return
    }

    on.save(Telltale { name, flaw: @sketch.flaw, spot: @sketch.spot })
  }

  <form class.edited={@sketch != @opened_with} on.submit={save()} on.input={@problem = none}>
    <SheetBody title={title}>
      <label>
        "Name"
        <input
          id="die-name"
          autocomplete="off"
          placeholder={@suggestion}
          aria-invalid={@problem is not none}
          value={edit @sketch.name}
        />
      </label>
      if @problem is some(problem) { <p class="problem" role="alert">{problem}</p> }
      <p>"Pick its telltale, and tap the penny where you see it."</p>
      <MarkPicker side={side} flaw={@sketch.flaw} spot={@sketch.spot} is_compact={false} on.flaw={@sketch.flaw = value} on.spot={@sketch.spot = value}/>
    </SheetBody>
    <div class="pair">
      <button type="button" on.click={sheets.close()}>"Cancel"</button>
      <button class="primary">{button}</button>
    </div>
  </form>
}
