// One die of a list, with the verdict that picking it would give.
import ../rules/findings { headline_for }
import ../rules/listings { Row }
import ./dock { HeadlineIcon }
import ./sheet_parts { DieSummary }

pub view DieRow(row: Row) {
  <span class="die-row">
    <DieSummary id={row.found.id} alias={row.found.alias}/>
    if row.forecast is some(forecast) {
      headline = headline_for(forecast.verdict)
      <span class="forecast" data-headline={headline.name}>
        if headline == :duplicate {
          "{headline.tag} ×{forecast.owned_count}"
        } else {
          <HeadlineIcon headline={headline}/>{headline.tag}
        }
      </span>
    }
  </span>
}
