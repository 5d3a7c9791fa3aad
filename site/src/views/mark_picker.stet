// The six flaws, and a penny whose nine spots can be tapped.
import ../rules/dies { Flaw, Side, Spot }
import ./die_art { DieArt, FlawMark }

// A compact one leaves room for a list below it.
pub view MarkPicker(
  side: Side,
  flaw: Flaw?,
  spot: Spot?,
  is_compact: Bool,
  on.flaw: Flaw,
  on.spot: Spot,
) {
  <div class="mark-picker" class.compact={is_compact}>
    <div class="flaws" role="group" aria-label="Telltale">
      for choice in Flaw.all {
        <button
          type="button"
          aria-label={choice.label}
          aria-pressed={flaw == choice}
          on.click={on.flaw(choice)}
        >
          <svg viewBox="-20 -20 40 40" aria-hidden="true"><FlawMark flaw={choice}/></svg>
        </button>
      }
    </div>
    <div class="penny">
      <DieArt side={side} flaw={flaw} spot={spot}/>
      <div
        class="spots"
        class.unmarked={flaw is none or spot is none}
        role="group"
        aria-label="Where it is"
      >
        for choice in Spot.all {
          <button
            type="button"
            class="plain"
            aria-label={choice.label}
            aria-pressed={spot == choice}
            on.click={on.spot(choice)}
          ></button>
        }
      </div>
    </div>
  </div>
}
